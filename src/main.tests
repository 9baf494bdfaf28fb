// These tests run the real main on a simulated machine.
import server/scenarios { CommandResult, run_command, start_command }

// The machine's three files, which a command line names as `session`, `limits` and `log`.
pub data Files { session: [u8], limits: [u8] = [], log: [u8] = [] }

pub const demo_session: [u8] = embed "../demo/session.log"
pub const demo_limits: [u8] = embed "../demo/tolerances.txt"
pub const demo_log: [u8] = embed "../demo/new-firmware.log"

pub fn demo() -> Files {
  Files { session: demo_session, limits: demo_limits, log: demo_log }
}

pub fn no_controller() {}

fn on_machine(files: Files, controller: concurrent fn() = no_controller, scene: fn()) {
  named: [(Str, [u8])] = [("session", files.session), ("limits", files.limits), ("log", files.log)]
  scenarios.run(main, autostart: false, files: named, beside: controller, scene)
}

// Runs one command on a new machine. `controller` plays the other end of `--bus`.
pub fn run_with(
  files: Files,
  arguments: Str,
  controller: concurrent fn() = no_controller,
) -> CommandResult {
  var ran = CommandResult {}
  on_machine(files, controller, () => { ran = run_command(arguments) })
  ran
}

pub fn replay_on_fakes(session: [u8], limits: [u8], log: [u8], options: Str = "") -> CommandResult {
  run_with(Files { session, limits, log }, "session limits --fakes log {options}")
}

// Replays a session against fakes that answer as it does, except that a line which starts with `!`
// is their reply in place of the recorded one above it. The recording doesn't have those lines.
pub fn replay_with_changes(session: Str, limits: Str = "", options: Str = "") -> CommandResult {
  var recorded = List<Str>(), log = List<Text>()
  for line in session.lines() {
    if line.strip_prefix("!") is some(reply) {
      log[log.size - 1] = "<{reply}"
    } else {
      recorded.push(line)
      log.push(line)
    }
  }

  replay_on_fakes(recorded.join("\n"), limits, log.join("\n"), options)
}

test "fakes that answer as recorded pass" with scenarios {
  expect run_with(demo(), "session limits --fakes session")
    == CommandResult { stdout: "PASSED: 5 of 5 steps answered, 0 mismatches\n" }
}

test "the demo's new firmware fails" with scenarios {
  stdout = """
    step 3 (line 6), psu: amps: expected 0.250 within 2%, saw 0.262
    step 3 (line 6), psu: mode: expected CV, saw CC
    step 5 (line 10), psu: first: expected <hidden>, saw <hidden>
    FAILED: 5 of 5 steps answered, 3 mismatches

    """
  expect run_with(demo(), "session limits --fakes log") == CommandResult { exit_code: 1, stdout }
}

test "the wrong firmware fails if its fields are marked as text" with scenarios {
  stdout = """
    step 1 (line 1), psu: firmware: expected 1.10, saw 1.1
    step 1 (line 1), psu: serial: expected 007, saw 7
    step 1 (line 1), psu: build: expected 0e42, saw 0e77
    FAILED: 1 of 1 step answered, 3 mismatches

    """
  expect replay_on_fakes(
    "> psu IDENTIFY\n< psu firmware=1.10 serial=007 build=0e42 volts=5.0",
    "psu firmware text\npsu serial text\npsu build text",
    "> psu IDENTIFY\n< psu firmware=1.1 serial=7 build=0e77 volts=5.00",
  ) == CommandResult { exit_code: 1, stdout }
}

test "a marked field may gain or lose its quotes, but can't be missing or extra" with scenarios {
  session = """
    > psu IDENTIFY
    < psu firmware=1.10 serial="007"
    ! psu firmware="1.10" serial=007
    > dmm IDENTIFY
    < dmm firmware=1.10
    ! dmm firmware=1.1
    > psu VERSION
    < psu firmware=1.10
    ! psu serial=007
    """
  stdout = """
    step 3 (line 5), psu: firmware: expected 1.10, saw <no such field>
    step 3 (line 5), psu: serial: expected <no such field>, saw 007
    FAILED: 3 of 3 steps answered, 2 mismatches

    """
  expect replay_with_changes(session, "psu firmware text\npsu serial text")
    == CommandResult { exit_code: 1, stdout }
}

test "only the tolerance file has comments at the end of a line" with scenarios {
  stdout = """
    step 1 (line 1), psu: volts: expected 5 within 0.1, saw 6
    step 1 (line 1), psu: slot: expected "a #1", saw "a #2"
    FAILED: 1 of 1 step answered, 2 mismatches

    """
  expect replay_on_fakes(
    "> psu READ #1\n< psu volts=5 slot=\"a #1\"",
    "psu volts 0.1  # from the datasheet",
    "> psu READ #2\n< psu\n> psu READ #1\n< psu volts=6 slot=\"a #2\"",
  ) == CommandResult { exit_code: 1, stdout }
}

test "each field is judged by its most specific line" with scenarios {
  others = "> awg READ\n< awg volts=10 amps=10\n> dmm READ\n< dmm volts=10 amps=10"
  stdout = """
    step 1 (line 1), psu: volts: expected 10 within 1, saw 15
    step 1 (line 1), psu: serial: expected 007, saw 7
    step 2 (line 3), awg: volts: expected 10 within 2, saw 15
    step 2 (line 3), awg: amps: expected 10 within 3, saw 15
    step 3 (line 5), dmm: volts: expected 10 within 2, saw 15
    step 3 (line 5), dmm: amps: expected 10 within 4, saw 15
    FAILED: 3 of 3 steps answered, 6 mismatches

    """
  expect replay_on_fakes(
    "> psu READ\n< psu volts=10 amps=10 serial=007\n{others}",
    "awg * 3\n* * 4\npsu volts 1\n* serial text\n* volts 2\npsu * 9",
    "> psu READ\n< psu volts=15 amps=15 serial=7\n{others.replace("10", "15")}",
  ) == CommandResult { exit_code: 1, stdout }
}

// Returns a log in which an instrument gives these replies, to the commands A, B, C and so on.
fn log_of(instrument: Str, answers: [Str]) -> Text {
  List
    .filled_by(
      answers.size,
      at => "> {instrument} {Char(u8(65 + at))}\n< {instrument} {answers[at]}\n",
    )
    .join("")
}

test "a datasheet limit is a percentage plus an amount" with scenarios {
  stdout = """
    step 2 (line 3), dmm: volts: expected -10 within 0.5% + 0.001, saw -9.9489
    step 2 (line 3), dmm: ohms: expected 200 within 1e+1% + 1e+1, saw 169.9
    step 4 (line 7), dmm: volts: expected 0 within 0.5% + 0.001, saw 0.0011
    FAILED: 4 of 4 steps answered, 3 mismatches

    """
  expect replay_on_fakes(
    log_of("dmm", ["volts=-10 ohms=200", "volts=-10 ohms=200", "volts=0", "volts=0"]),
    "dmm volts 0.5% +0.001\ndmm ohms 1e+1%+1e+1",
    log_of("dmm", [
      "volts=-10.051 ohms=230",
      "volts=-9.9489 ohms=169.9",
      "volts=-0.001",
      "volts=0.0011",
    ]),
  ) == CommandResult { exit_code: 1, stdout }
}

test "traces are compared point by point, and anything else as before" with scenarios {
  recorded: [Str] = [
    "wave=1.0,100,-50,0",
    "wave=1,2,3",
    "wave=1,2,3",
    `wave="1,2"`,
    "wave=1,2",
    "wave=1",
    "wave=1,2,",
    "size=1,2 ids=1,2",
  ]
  seen: [Str] = [
    "wave=1.02,102.1,-51,0.001",
    "wave=1,2",
    "wave=1,NaN,3",
    "wave=1,2.0",
    `wave="1,2"`,
    "wave=1,1",
    "wave=1,2.0,",
    "size=1,2.0 ids=1,02",
  ]
  stdout = """
    step 1 (line 1), scope: wave: 2 of 4 points out of tolerance, first at point 2: expected 100 within 2%, saw 102.1
    step 2 (line 3), scope: wave: expected 3 points, saw 2
    step 3 (line 5), scope: wave: expected 1,2,3, saw 1,NaN,3
    step 4 (line 7), scope: wave: expected "1,2", saw 1,2.0
    step 6 (line 11), scope: wave: expected 1 within 2%, saw 1,1
    step 7 (line 13), scope: wave: expected 1,2,, saw 1,2.0,
    step 8 (line 15), scope: size: expected 1,2, saw 1,2.0
    step 8 (line 15), scope: ids: expected 1,2, saw 1,02
    FAILED: 8 of 8 steps answered, 8 mismatches

    """
  expect replay_on_fakes(
    log_of("scope", recorded),
    "scope wave 2%\nscope ids text",
    log_of("scope", seen),
  ) == CommandResult { exit_code: 1, stdout }
}

test "a healthy bench passes, and its ignored differences are counted" with scenarios {
  limits = """
    # bench 2
    *     *     0.1%
    *     time  ignore
    scope *     0.01
    dmm   volts 0.5% + 0.001   # from the datasheet
    psu firmware ignore
    psu fan ignore\t#new
    """
  session = """
    > psu IDENTIFY
    < psu firmware=1.10 time=10:00:01
    ! psu firmware=1.11 time=14:22:09 fan=on
    > dmm READ
    < dmm volts=0.00028 ohms=1000 time=5
    ! dmm volts=0.00036 ohms=1001 time=5.0
    > scope CURVE
    < scope wave=0,0.52,-1.0 time=7
    ! scope wave=0.01,5.1e-1,-0.995 time=9
    """
  expect replay_with_changes(session, limits) == CommandResult {
    stdout: "PASSED: 3 of 3 steps answered, 0 mismatches, 4 differences ignored\n",
  }
}

test "a default of ignore accepts neither a missing field nor a new one" with scenarios {
  stdout = """
    step 1 (line 1), psu: volts: expected 5.0 within 0.1, saw 5.2
    step 1 (line 1), psu: uptime: expected 12, saw <no such field>
    step 1 (line 1), psu: error: expected <no such field>, saw overheat
    FAILED: 2 of 2 steps answered, 3 mismatches, 2 differences ignored

    """
  expect replay_on_fakes(
    log_of("psu", ["volts=5.0 uptime=12 mode=CV", "volts=5.0 uptime=13"]),
    "psu * ignore\npsu volts 0.1\n* fan ignore",
    log_of("psu", ["volts=5.2 mode=CC error=overheat", "volts=5.0 uptime=13.0 fan=on"]),
  ) == CommandResult { exit_code: 1, stdout }
}

test "ignore doesn't accept a refused unlock" with scenarios {
  unlock = "> psu UNLOCK tiger-lily-42\n< psu status="
  command = "> psu OUTPUT ON\n< psu status=ok"
  stdout = """
    step 2 (line 3), psu: status: expected ok, saw denied
    step 3 (line 5), psu: not sent, because the instrument hasn't accepted its unlock
    STOPPED: 2 of 3 steps answered, 1 mismatch, 1 difference ignored

    """
  expect replay_on_fakes(
    "> dmm STATE\n< dmm status=idle\n{unlock}ok\n{command}",
    "* status ignore",
    "> dmm STATE\n< dmm status=busy\n{unlock}denied\n{command}",
  ) == CommandResult { exit_code: 3, stdout }
}

test "--drift says how far off each number is, with or without a tolerance" with scenarios {
  recorded = "> psu MEASURE\n< psu volts=5.000 amps=0.250 mode=CV temp=40 trips=3"
  limits = "psu volts 0.01\npsu amps 2%\npsu temp 1"
  log = "> psu MEASURE\n< psu volts=4.900 amps=0.262 mode=CC temp=41 trips=5"
  with_drift = """
    step 1 (line 1), psu: volts: expected 5.000 within 0.01, saw 4.900, off by -0.1
    step 1 (line 1), psu: amps: expected 0.250 within 2%, saw 0.262, off by +0.012
    step 1 (line 1), psu: mode: expected CV, saw CC
    step 1 (line 1), psu: trips: expected 3, saw 5, off by +2
    FAILED: 1 of 1 step answered, 4 mismatches

    """
  without = """
    step 1 (line 1), psu: volts: expected 5.000 within 0.01, saw 4.900
    step 1 (line 1), psu: amps: expected 0.250 within 2%, saw 0.262
    step 1 (line 1), psu: mode: expected CV, saw CC
    step 1 (line 1), psu: trips: expected 3, saw 5
    FAILED: 1 of 1 step answered, 4 mismatches

    """
  expect replay_on_fakes(recorded, limits, log, "--drift")
    == CommandResult { exit_code: 1, stdout: with_drift }
  expect replay_on_fakes(recorded, limits, log) == CommandResult { exit_code: 1, stdout: without }
}

test "--drift may come first, and takes any spelling of a number" with scenarios {
  stdout = """
    step 1 (line 1), dmm: a: expected -10 within 0.5% + 0.001, saw -9.9489, off by +0.0511
    step 1 (line 1), dmm: b: expected 1.0 within 0.05, saw 1.1, off by +0.1
    step 1 (line 1), dmm: c: expected +2.5E-01, saw -.25, off by -0.5
    step 1 (line 1), dmm: d: expected 0, saw 1.2E3, off by +1200
    step 1 (line 1), dmm: e: expected -113, saw -222, off by -109
    step 1 (line 1), dmm: f: expected 10000000000.0000, saw 10000000000.0012, off by +0.0012
    FAILED: 1 of 1 step answered, 6 mismatches

    """
  files = Files {
    session: "> dmm READ\n< dmm a=-10 b=1.0 c=+2.5E-01 d=0 e=-113 f=10000000000.0000",
    limits: "dmm a 0.5% + 0.001\ndmm b 0.05",
    log: "> dmm READ\n< dmm a=-9.9489 b=1.1 c=-.25 d=1.2E3 e=-222 f=10000000000.0012",
  }

  expect run_with(files, "--drift session limits --fakes log")
    == CommandResult { exit_code: 1, stdout }
}

test "a drift is rounded away from zero" with scenarios {
  stdout = """
    step 1 (line 1), dmm: a: expected 0 within 0.01, saw 0.0100000001, off by +0.0100001
    step 1 (line 1), dmm: b: expected 0, saw -1.2345601, off by -1.23457
    step 1 (line 1), dmm: c: expected 0, saw 0.0001, off by +0.0001
    step 1 (line 1), dmm: d: expected 0, saw -0.00009999, off by -9.999e-5
    step 1 (line 1), dmm: e: expected 0, saw 0.00009999991, off by +0.0001
    step 1 (line 1), dmm: f: expected 0, saw 999999, off by +999999
    step 1 (line 1), dmm: g: expected 0, saw 999999.1, off by +1e6
    FAILED: 1 of 1 step answered, 7 mismatches

    """
  expect replay_on_fakes(
    "> dmm READ\n< dmm a=0 b=0 c=0 d=0 e=0 f=0 g=0",
    "dmm a 0.01",
    "> dmm READ\n< dmm a=0.0100000001 b=-1.2345601 c=0.0001 d=-0.00009999 e=0.00009999991 f=999999 g=999999.1",
    "--drift",
  ) == CommandResult { exit_code: 1, stdout }
}

test "a very small or large drift has an exponent" with scenarios {
  stdout = """
    step 1 (line 1), dmm: amps: expected +1.25E-12 within 2%, saw +1.31E-12, off by +6e-14
    step 1 (line 1), dmm: volts: expected 5.002 within 2%, saw +9.9E+37, off by +9.9e37
    step 1 (line 1), dmm: a: expected 1e-9999 within 2%, saw 1e9999, off by +1e9999
    step 1 (line 1), dmm: b: expected 1e9999 within 2%, saw -1e-9999, off by -1.00001e9999
    FAILED: 1 of 1 step answered, 4 mismatches

    """
  expect replay_on_fakes(
    "> dmm READ\n< dmm amps=+1.25E-12 volts=5.002 a=1e-9999 b=1e9999",
    "* * 2%",
    "> dmm READ\n< dmm amps=+1.31E-12 volts=+9.9E+37 a=1e9999 b=-1e-9999",
    "--drift",
  ) == CommandResult { exit_code: 1, stdout }
}

test "a trace's drift is for the point that its line names" with scenarios {
  session = """
    > scope WAVE 1
    < scope wave=0,0.52,-1.0,2
    ! scope wave=0.01,0.55,-1.0,9
    > scope WAVE 2
    < scope wave=1,2,3
    ! scope wave=1,2
    > scope SIZE
    < scope size=1,2
    ! scope size=1,3
    """
  stdout = """
    step 1 (line 1), scope: wave: 2 of 4 points out of tolerance, first at point 2: expected 0.52 within 0.01, saw 0.55, off by +0.03
    step 2 (line 3), scope: wave: expected 3 points, saw 2
    step 3 (line 5), scope: size: expected 1,2, saw 1,3
    FAILED: 3 of 3 steps answered, 3 mismatches

    """
  expect replay_with_changes(session, "scope wave 0.01", "--drift")
    == CommandResult { exit_code: 1, stdout }
}

test "text, and a missing or unexpected field, have no drift" with scenarios {
  stdout = """
    step 1 (line 1), psu: firmware: expected 1.10, saw 1.11
    step 1 (line 1), psu: build: expected "7", saw "8"
    step 1 (line 1), psu: volts: expected 5 within 0.1, saw NaN
    step 1 (line 1), psu: amps: expected 1 within 0.1, saw <no such field>
    step 1 (line 1), psu: fan: expected <no such field>, saw 1200
    FAILED: 1 of 1 step answered, 5 mismatches, 1 difference ignored

    """
  expect replay_on_fakes(
    "> psu INFO\n< psu firmware=1.10 build=\"7\" volts=5 amps=1 time=10",
    "* * 0.1\n* firmware text\n* time ignore",
    "> psu INFO\n< psu firmware=1.11 build=\"8\" volts=NaN time=99 fan=1200",
    "--drift",
  ) == CommandResult { exit_code: 1, stdout }
}

test "a replay that stops still shows its drifts" with scenarios {
  stdout = """
    step 1 (line 1), dmm: volts: expected 5 within 0.1, saw 5.25, off by +0.25
    step 2 (line 3), awg: there is no fake instrument with that name
    STOPPED: 1 of 2 steps answered, 1 mismatch

    """
  expect replay_on_fakes(
    "> dmm READ\n< dmm volts=5\n> awg READ\n< awg hertz=50",
    "* * 0.1",
    "> dmm READ\n< dmm volts=5.25",
    "--drift",
  ) == CommandResult { exit_code: 3, stdout }
}

test "a log that ends early passes, and its repeated replies are counted" with scenarios {
  step = "> psu MEASURE\n< psu volts=5\n"
  expect replay_on_fakes(step.repeat(4), "", step.repeat(2))
    == CommandResult { stdout: "PASSED: 4 of 4 steps answered, 0 mismatches, 2 replies repeated\n" }
}

test "repeated unlocks and mismatches are counted, after the ignored differences" with scenarios {
  log = """
    > psu UNLOCK open sesame
    < psu status=ok
    > psu MEASURE
    < psu volts=5 time=1
    """
  unlogged = """
    > psu UNLOCK open sesame
    < psu status=ok
    > psu MEASURE
    < psu volts=6 time=2
    > psu SELFTEST
    < psu error=none
    > psu SELFTEST
    < psu error=none
    """
  stdout = """
    step 4 (line 7), psu: volts: expected 6, saw 5
    step 5 (line 9), psu: error: expected none, saw unknown_command
    step 6 (line 11), psu: error: expected none, saw unknown_command
    FAILED: 6 of 6 steps answered, 3 mismatches, 1 difference ignored, 2 replies repeated

    """
  expect replay_on_fakes("{log}\n{unlogged}", "* time ignore", log)
    == CommandResult { exit_code: 1, stdout }
}

test "a replay that stops still counts its repeated replies" with scenarios {
  step = "> psu MEASURE\n< psu volts=5\n"
  recorded = "{step}{step}> dmm READ\n< dmm ohms=1\n{step}"
  stdout = """
    step 3 (line 5), dmm: there is no fake instrument with that name
    STOPPED: 2 of 4 steps answered, 0 mismatches, 1 reply repeated

    """
  expect replay_on_fakes(recorded, "", step) == CommandResult { exit_code: 3, stdout }
}

test "the count of repeated replies has thousands commas" with scenarios {
  step = "> psu MEASURE\n< psu volts=5\n"
  expect replay_on_fakes(step.repeat(1_001), "", step) == CommandResult {
    stdout: "PASSED: 1,001 of 1,001 steps answered, 0 mismatches, 1,000 replies repeated\n",
  }
}

test "the usage gives --drift" with scenarios {
  expect run_with(demo(), "--help").stdout.lines().any(line => {
    line.contains("--drift") and line.ends_with("say how far off each mismatched number is")
  })
}

test "a report that can't be written isn't a pass" with scenarios {
  on_machine(demo(), () => {
    process = start_command("session limits --fakes session")
    process.close_output()
    expect process.wait_for_exit(1m) == 4
  })
}
