// These tests run the real main on a simulated machine.
import server/scenarios { CommandResult, run_command, start_command, write_file }

const session: [u8] = embed "../demo/session.log"
const new_firmware: [u8] = embed "../demo/new-firmware.log"
const demo_tolerances: [u8] = embed "../demo/tolerances.txt"

fn with_demo(scene: fn()) {
  files: [(Str, [u8])] = [("session", session), ("new", new_firmware), ("limits", demo_tolerances)]
  scenarios.run(main, autostart: false, files: files, scene)
}

fn refusal(message: Str) -> CommandResult {
  CommandResult { exit_code: 2, stderr: "busreplay: {message}\n" }
}

test "fakes that answer as recorded pass" with scenarios {
  with_demo(() => {
    expect run_command("session limits --fakes session")
      == CommandResult { stdout: "PASSED: 5 of 5 steps answered, 0 mismatches\n" }
  })
}

test "the demo's new firmware fails" with scenarios {
  stdout = """
    step 3 (line 6), psu: amps: expected 0.250 within 2%, saw 0.262
    step 3 (line 6), psu: mode: expected CV, saw CC
    step 5 (line 10), psu: first: expected <hidden>, saw <hidden>
    FAILED: 5 of 5 steps answered, 3 mismatches

    """
  with_demo(() => {
    expect run_command("session limits --fakes new") == CommandResult { exit_code: 1, stdout }
  })
}

test "a failed unlock stops the replay, and shows neither passphrase" with scenarios {
  stdout = """
    step 1 (line 2), psu: status: expected ok, saw denied
    step 2 (line 4), psu: not sent, because the instrument hasn't accepted its unlock
    STOPPED: 1 of 5 steps answered, 1 mismatch

    """
  with_demo(() => {
    write_file("new", "> psu UNLOCK changed\n< psu status=ok")
    expect run_command("session limits --fakes new") == CommandResult { exit_code: 3, stdout }
  })
}

test "a passphrase that only the fakes have is hidden too" with scenarios {
  with_demo(() => {
    write_file("session", "> dmm READ\n< dmm note=none")
    write_file("new", "> psu UNLOCK sesame\n< psu status=ok\n> dmm READ\n< dmm note=sesame")
    expect run_command("session limits --fakes new").stdout
      .starts_with("step 1 (line 1), dmm: note: expected none, saw <hidden>\n")
  })
}

test "wrong input is refused without being quoted" with scenarios {
  with_demo(() => {
    expect run_command("absent limits --fakes new")
      == refusal("can't read the recording: no such file or folder")
    expect run_command("session session --fakes new")
      == refusal("line 2 of the tolerance file: expected an instrument, a field and a tolerance")
    expect run_command("session limits --fakes limits")
      == refusal("line 2 of the fakes' log: expected >, an instrument and a command")

    write_file("session", "> psu READ\n< psu\n> psu UNLOCK sesame\n< psu status=ok")
    expect run_command("session limits --fakes new") == refusal(
      "line 1 of the recording: this command comes before its instrument has answered an UNLOCK with status=ok"
    )
    write_file("session", "# nothing yet")
    expect run_command("session limits --fakes new") == refusal("the recording has no steps")
  })
}

test "a damaged recording never shows its passphrase" (position: u16, new_byte: u8?)
    with scenarios {
  var damaged = copy "> psu UNLOCK zqzxjx\n< psu status=ok\n> psu READ\n< psu volts=1\n".bytes
  index = Int(position) % damaged.size
  if new_byte is some(byte) { damaged[index] = byte } else { damaged.truncate(index) }
  with_demo(() => {
    write_file("session", damaged)
    ran = run_command("session limits --fakes new")
    expect 1 <= ran.exit_code <= 3
    expect not ["zqz", "xjx"].any(half => (ran.stdout + ran.stderr).contains(half))
  })
}

test "a report that can't be written isn't a pass" with scenarios {
  with_demo(() => {
    process = start_command("session limits --fakes session")
    process.close_output()
    expect process.wait_for_exit(1m) == 4
  })
}
