// Runs the real main on a simulated machine. The tests in end_to_end/ use the same helpers.
import server/scenarios { CommandResult, run_command, start_command }

// The machine's three files, which a command line names as `session`, `limits` and `log`.
pub data Files { session: [u8], limits: [u8] = [], log: [u8] = [] }

pub const demo_session: [u8] = embed "../demo/session.log"
pub const demo_limits: [u8] = embed "../demo/tolerances.txt"
pub const demo_log: [u8] = embed "../demo/new-firmware.log"

pub fn demo() -> Files {
  Files { session: demo_session, limits: demo_limits, log: demo_log }
}

pub fn no_controller() {}

fn on_machine(files: Files, controller: concurrent fn() = no_controller, scene: fn()) {
  named: [(Str, [u8])] = [("session", files.session), ("limits", files.limits), ("log", files.log)]
  scenarios.run(main, autostart: false, files: named, beside: controller, scene)
}

// Runs one command on a new machine. `controller` plays the other end of `--bus`.
pub fn run_with(
  files: Files,
  arguments: Str,
  controller: concurrent fn() = no_controller,
) -> CommandResult {
  var ran = CommandResult {}
  on_machine(files, controller, () => { ran = run_command(arguments) })
  ran
}

pub fn replay_on_fakes(session: [u8], limits: [u8], log: [u8], options: Str = "") -> CommandResult {
  run_with(Files { session, limits, log }, "session limits --fakes log {options}")
}

// Replays a session against fakes that answer as it does, except that a line which starts with `!`
// is their reply in place of the recorded one above it. The recording doesn't have those lines.
pub fn replay_with_changes(session: Str, limits: Str = "", options: Str = "") -> CommandResult {
  var recorded = List<Str>(), log = List<Text>()
  for line in session.lines() {
    if line.strip_prefix("!") is some(reply) {
      log[log.size - 1] = "<{reply}"
    } else {
      recorded.push(line)
      log.push(line)
    }
  }

  replay_on_fakes(recorded.join("\n"), limits, log.join("\n"), options)
}

test "fakes that answer as recorded pass" with scenarios {
  expect run_with(demo(), "session limits --fakes session")
    == CommandResult { stdout: "PASSED: 5 of 5 steps answered, 0 mismatches\n" }
}

test "the demo's new firmware fails" with scenarios {
  stdout = """
    step 3 (line 6), psu: amps: expected 0.250 within 2%, saw 0.262
    step 3 (line 6), psu: mode: expected CV, saw CC
    step 5 (line 10), psu: first: expected <hidden>, saw <hidden>
    FAILED: 5 of 5 steps answered, 3 mismatches

    """
  expect run_with(demo(), "session limits --fakes log") == CommandResult { exit_code: 1, stdout }
}

test "files may have CR LF, comments and escapes, and the log may be in another order"
    with scenarios {
  recorded: [Str] = [
    "# bench 2",
    "",
    "> psu STATE",
    `< psu volts=1.0 mode=CV label="rail \"A\"" dir="C:\\cal"`,
    "  # idle",
    "> psu OFF",
    "< psu",
  ]
  log: [Str] = [
    "> psu OFF",
    "< psu",
    "> psu STATE",
    `< psu dir=C:\cal label="rail \"B\"" mode="CV" volts=1.1`,
  ]
  stdout = """
    step 1 (line 3), psu: label: expected "rail \\"A\\"", saw "rail \\"B\\""
    FAILED: 2 of 2 steps answered, 1 mismatch

    """
  expect replay_on_fakes(recorded.join("\r\n") + "\r\n", "psu volts 0.1\r\n", log.join("\n") + "\n")
    == CommandResult { exit_code: 1, stdout }
}

test "a report that can't be written isn't a pass" with scenarios {
  on_machine(demo(), () => {
    process = start_command("session limits --fakes session")
    process.close_output()
    expect process.wait_for_exit(1m) == 4
  })
}
