// Options and files that are refused before anything is sent.
import server/scenarios { CommandResult }
import ../main { Files, demo, replay_on_fakes, run_with }

const unlock_problem: Str =
  "an unlock has to be a step of its own: expected UNLOCK in capitals, a space and a passphrase"

const order_problem: Str =
  "this command comes before its instrument has answered an UNLOCK with status=ok"

fn refusal(message: Str) -> CommandResult {
  CommandResult { exit_code: 2, stderr: "busreplay: {message}\n" }
}

test "wrong input is refused without being quoted" with scenarios {
  expect run_with(demo(), "absent limits --fakes log")
    == refusal("can't read the recording: no such file or folder")
  expect run_with(demo(), "session session --fakes log")
    == refusal("line 2 of the tolerance file: expected an instrument, a field and a tolerance")
  expect run_with(demo(), "session limits --fakes limits")
    == refusal("line 2 of the fakes' log: expected >, an instrument and a command")
  expect replay_on_fakes("> psu READ\n< psu\n> psu UNLOCK sesame\n< psu status=ok", "", "")
    == refusal("line 1 of the recording: {order_problem}")
  expect replay_on_fakes("# nothing yet", "", "") == refusal("the recording has no steps")
}

test "exactly one kind of instrument has to be chosen" with scenarios {
  ran = run_with(demo(), each("session limits", "session limits --fakes log --bus localhost:1"))
  expect ran.exit_code == 2 and ran.stderr.contains("give either --fakes or --bus")
}

test "steps can't hide in a comment that ends with CR" with scenarios {
  step = "> dmm READ\n< dmm ohms=1"
  expect replay_on_fakes("{step}\n# merged\r> dmm READ\r< dmm ohms=2\r", "", step)
    == refusal("line 3 of the recording: a line has to end with LF or CR LF, and not CR")
}

test "a marked field can't have a second line" with scenarios {
  recorded = "> psu IDENTIFY\n< psu firmware=1.10"
  expect replay_on_fakes(
    recorded,
    "psu firmware text\npsu firmware {each("0.1", "text")}",
    recorded,
  ) == refusal("line 2 of the tolerance file: this field already has a tolerance")
}

test "a default can't have a second line" with scenarios {
  recorded = "> psu READ\n< psu volts=5"
  second = each("psu * 1", "psu * ignore", "* volts text")
  expect replay_on_fakes(recorded, "psu * 1\n* volts 1\n{second}", recorded)
    == refusal("line 3 of the tolerance file: this field already has a tolerance")
}

test "even a harmless query can't come before its instrument's unlock" with scenarios {
  recorded = """
    > dmm READ
    < dmm ohms=1
    > psu *IDN?
    < psu model=P1
    > psu UNLOCK sesame
    < psu status=ok
    """
  expect replay_on_fakes(recorded, "", recorded)
    == refusal("line 3 of the recording: {order_problem}")
}

test "an unlock with a no-break space isn't sent as a command" with scenarios {
  unlock = "> psu UNLOCK\u{a0}sesame\n< psu"
  expect replay_on_fakes(
    "{unlock} status=ok\n> psu SET 5\n< psu",
    "",
    "{unlock} status=denied got=sesame\n> psu SET 5\n< psu",
  ) == refusal("line 1 of the recording: {unlock_problem}")
}

test "an unlock inside a longer command isn't sent" with scenarios {
  command = each("*CLS;UNLOCK tiger-lily-42", "SYST:UNLOCK tiger-lily-42", "DOOR UNLOCK 2")
  chained = "> psu {command}\n< psu"
  session = "{chained} status=ok\n> psu OUTPUT ON\n< psu status=ok"
  log = "{chained} status=denied got=tiger-lily-42\n> psu OUTPUT ON\n< psu error=locked"
  instruments = each("--fakes log", "--bus 127.0.0.1:5025")
  expect run_with(Files { session, log }, "session limits {instruments}")
    == refusal("line 1 of the recording: {unlock_problem}")
}

test "an unlock inside a longer command is refused in the fakes' log too" with scenarios {
  history = "> psu HISTORY\n< psu last="
  log = "> psu SYST:unlock=tiger-lily-42\n< psu status=ok\n{history}tiger-lily-42"
  expect replay_on_fakes("{history}none", "", log)
    == refusal("line 1 of the fakes' log: {unlock_problem}")
}

test "commands with no room for a passphrase after UNLOCK are replayed" with scenarios {
  recorded = """
    > psu UNLOCK never unlock; ever
    < psu status=ok
    > oven DOOR UNLOCK
    < oven status=ok
    > dmm SYST:UNLOCK
    < dmm status=ok
    > dmm *CLS;UNLOCK:STATE?
    < dmm state=open
    > oven AUTO_UNLOCK 1
    < oven status=ok
    > oven SHOW UNLOCKED doors
    < oven count=1
    """
  expect replay_on_fakes(recorded, "", recorded)
    == CommandResult { stdout: "PASSED: 6 of 6 steps answered, 0 mismatches\n" }
}
