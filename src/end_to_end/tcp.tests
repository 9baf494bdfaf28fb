// Replays with `--bus`, against a controller that follows a script.
import error
import net
import tasks
import server/scenarios { CommandResult }
import ../main { Files, demo, run_with }

const three_steps: Str =
  "> psu UNLOCK open sesame\n< psu status=ok\n> psu SET 5\n< psu\n> dmm READ\n< dmm volts=5"

const unlock_request: Str = "1 psu UNLOCK open sesame\n"

// Plays a controller that expects exactly these requests. It takes a second to send each answer,
// and fails the test if anything arrives in that time, or after the last one.
fn play_controller(script: [(Str, Str)], hangs_up: Bool) {
  listener = net.listen("127.0.0.1", 5025)
  :ok(connection) = Net.accept(listener) else panic("the program connects")
  for (request, answer) in script {
    expect connection.next()?.utf8_lossy() == request
    if answer.is_empty() { continue }

    expect tasks.limit_waits(1s, () => connection.next()) fails error.Error {
      cause: :timed_out,
      ..,
    }

    connection.add(answer)
  }

  if not hangs_up { expect connection.next() is none }
}

fn replay_over_tcp(
  script: [(Str, Str)],
  hangs_up: Bool = false,
  recorded: Str = three_steps,
  options: Str = "",
) -> CommandResult {
  run_with(
    Files { session: recorded, limits: "dmm volts 1%" },
    "session limits --bus 127.0.0.1:5025 --timeout 5s {options}",
    () => play_controller(script, hangs_up),
  )
}

fn stopped_at_first_step(reason: Str) -> CommandResult {
  stdout = "step 1 (line 1), psu: {reason}\nSTOPPED: 0 of 3 steps answered, 0 mismatches\n"
  CommandResult { exit_code: 3, stdout }
}

test "over TCP, each step waits for the reply to the one before" with scenarios {
  expect replay_over_tcp([
    (unlock_request, "1 psu status=ok\n"),
    ("2 psu SET 5\n", "2 psu\r\n"),
    ("3 dmm READ\n", "3 dmm volts=5.05\n"),
  ]) == CommandResult { stdout: "PASSED: 3 of 3 steps answered, 0 mismatches\n" }
}

test "over TCP, a passphrase and a command are sent with all their spaces" with scenarios {
  script: [(Str, Str)] = [
    ("1 psu UNLOCK  Open  sesame \n", "1 psu status=ok\n"),
    ("2 psu SET\t5 \n", "2 psu\n"),
  ]
  recorded = "> psu UNLOCK  Open  sesame \r\n< psu status=ok\r\n> psu SET\t5 \r\n< psu\r\n"
  expect replay_over_tcp(script, recorded: recorded)
    == CommandResult { stdout: "PASSED: 2 of 2 steps answered, 0 mismatches\n" }
}

test "a controller that repeats a refused passphrase doesn't get it printed" with scenarios {
  stdout = """
    step 1 (line 1), psu: status: expected ok, saw <hidden>
    step 2 (line 3), psu: not sent, because the instrument hasn't accepted its unlock
    STOPPED: 1 of 3 steps answered, 1 mismatch

    """
  expect replay_over_tcp([(unlock_request, "1 psu status=\"bad key: open sesame\"\n")])
    == CommandResult { exit_code: 3, stdout }
}

test "a controller that repeats a passphrase at a later step doesn't get it printed"
    with scenarios {
  recorded = """
    > psu UNLOCK sesame
    < psu status=ok
    > dmm LOG?
    < dmm last=none next=none
    > scope UNLOCK barley
    < scope status=ok
    """
  script: [(Str, Str)] = [
    ("1 psu UNLOCK sesame\n", "1 psu status=ok\n"),
    ("2 dmm LOG?\n", "2 dmm last=sesame next=barley\n"),
    ("3 scope UNLOCK barley\n", "3 scope status=ok\n"),
  ]
  stdout = """
    step 2 (line 3), dmm: last: expected none, saw <hidden>
    step 2 (line 3), dmm: next: expected none, saw <hidden>
    FAILED: 3 of 3 steps answered, 2 mismatches

    """
  expect replay_over_tcp(script, recorded: recorded) == CommandResult { exit_code: 1, stdout }
}

test "a reply that's missing or unfinished stops the replay" with scenarios {
  answer = each("", "1 psu status=ok")
  hangs_up = each(false, true)
  reason = if hangs_up { "the connection to the bus was lost" } else { "no reply came in time" }
  expect replay_over_tcp([(unlock_request, answer)], hangs_up) == stopped_at_first_step(reason)
}

test "a last step that gets no reply isn't a pass" with scenarios {
  hangs_up = each(false, true)
  reason = if hangs_up { "the connection to the bus was lost" } else { "no reply came in time" }
  script: [(Str, Str)] = [
    (unlock_request, "1 psu status=ok\n"),
    ("2 psu SET 5\n", "2 psu\n"),
    ("3 dmm READ\n", ""),
  ]
  stdout = "step 3 (line 5), dmm: {reason}\nSTOPPED: 2 of 3 steps answered, 0 mismatches\n"
  expect replay_over_tcp(script, hangs_up) == CommandResult { exit_code: 3, stdout }
}

test "a line for another step or instrument isn't taken as the reply" with scenarios {
  answer =
    each("2 psu status=ok\n", "1 dmm status=ok\n", "1 psu2 status=ok\n", "open sesame?\n", "\n")
  expect replay_over_tcp([(unlock_request, answer)])
    == stopped_at_first_step("the bus sent a line that isn't the reply to this step")
}

test "a repeated reply doesn't release the next step" with scenarios {
  script: [(Str, Str)] = [
    (unlock_request, "1 psu status=ok\n1 psu status=ok\n"),
    ("2 psu SET 5\n", ""),
  ]
  stdout = """
    step 2 (line 3), psu: the bus sent a line that isn't the reply to this step
    STOPPED: 1 of 3 steps answered, 0 mismatches

    """
  expect replay_over_tcp(script) == CommandResult { exit_code: 3, stdout }
}

test "a controller's echo of a request doesn't release the next step" with scenarios {
  request = each("READ", "UNLOCK open sesame")
  line = "1 psu {request}\n"
  recorded = "> psu {request}\n< psu status=ok\n> dmm READ\n< dmm\n> dmm READ\n< dmm"
  expect replay_over_tcp([(line, line)], recorded: recorded)
    == stopped_at_first_step("the bus sent this step back instead of a reply")
}

test "a malformed reply is one mismatch, and the replay goes on" with scenarios {
  stdout = """
    step 2 (line 3), psu: malformed reply: expected [], saw [a=1 b=2 a=3]
    step 3 (line 5), dmm: malformed reply: expected [volts=5], saw [<hidden>]
    FAILED: 3 of 3 steps answered, 2 mismatches

    """
  expect replay_over_tcp([
    (unlock_request, "1 psu status=ok\n"),
    ("2 psu SET 5\n", "2 psu a=1 b=2 a=3\n"),
    ("3 dmm READ\n", "3 dmm last=open sesame\n"),
  ]) == CommandResult { exit_code: 1, stdout }
}

test "over TCP, --drift sends the same, and adds nothing to a malformed reply" with scenarios {
  script: [(Str, Str)] = [
    (unlock_request, "1 psu status=ok\n"),
    ("2 psu SET 5\n", "2 psu 6\n"),
    ("3 dmm READ\n", "3 dmm volts=4.94\n"),
  ]
  stdout = """
    step 2 (line 3), psu: malformed reply: expected [], saw [6]
    step 3 (line 5), dmm: volts: expected 5 within 1%, saw 4.94, off by -0.06
    FAILED: 3 of 3 steps answered, 2 mismatches

    """
  expect replay_over_tcp(script, options: "--drift") == CommandResult { exit_code: 1, stdout }
}

test "a bus that isn't there is an error" with scenarios {
  ran = run_with(demo(), "session limits --bus 127.0.0.1:5025")
  expect ran.exit_code == 2 and ran.stdout == ""
  expect ran.stderr.starts_with("busreplay: can't reach the bus: ")
}
