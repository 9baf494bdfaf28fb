// What `--drift` adds to a report.
import server/scenarios { CommandResult }
import ../main { Files, demo, replay_on_fakes, replay_with_changes, run_with }

test "--drift says how far off each number is, with or without a tolerance" with scenarios {
  recorded = "> psu MEASURE\n< psu volts=5.000 amps=0.250 mode=CV temp=40 trips=3"
  limits = "psu volts 0.01\npsu amps 2%\npsu temp 1"
  log = "> psu MEASURE\n< psu volts=4.900 amps=0.262 mode=CC temp=41 trips=5"
  with_drift = """
    step 1 (line 1), psu: volts: expected 5.000 within 0.01, saw 4.900, off by -0.1
    step 1 (line 1), psu: amps: expected 0.250 within 2%, saw 0.262, off by +0.012
    step 1 (line 1), psu: mode: expected CV, saw CC
    step 1 (line 1), psu: trips: expected 3, saw 5, off by +2
    FAILED: 1 of 1 step answered, 4 mismatches

    """
  without = """
    step 1 (line 1), psu: volts: expected 5.000 within 0.01, saw 4.900
    step 1 (line 1), psu: amps: expected 0.250 within 2%, saw 0.262
    step 1 (line 1), psu: mode: expected CV, saw CC
    step 1 (line 1), psu: trips: expected 3, saw 5
    FAILED: 1 of 1 step answered, 4 mismatches

    """
  expect replay_on_fakes(recorded, limits, log, "--drift")
    == CommandResult { exit_code: 1, stdout: with_drift }
  expect replay_on_fakes(recorded, limits, log) == CommandResult { exit_code: 1, stdout: without }
}

test "--drift may come first, and takes any spelling of a number" with scenarios {
  stdout = """
    step 1 (line 1), dmm: a: expected -10 within 0.5% + 0.001, saw -9.9489, off by +0.0511
    step 1 (line 1), dmm: b: expected 1.0 within 0.05, saw 1.1, off by +0.1
    step 1 (line 1), dmm: c: expected +2.5E-01, saw -.25, off by -0.5
    step 1 (line 1), dmm: d: expected 0, saw 1.2E3, off by +1200
    step 1 (line 1), dmm: e: expected -113, saw -222, off by -109
    step 1 (line 1), dmm: f: expected 10000000000.0000, saw 10000000000.0012, off by +0.0012
    FAILED: 1 of 1 step answered, 6 mismatches

    """
  files = Files {
    session: "> dmm READ\n< dmm a=-10 b=1.0 c=+2.5E-01 d=0 e=-113 f=10000000000.0000",
    limits: "dmm a 0.5% + 0.001\ndmm b 0.05",
    log: "> dmm READ\n< dmm a=-9.9489 b=1.1 c=-.25 d=1.2E3 e=-222 f=10000000000.0012",
  }

  expect run_with(files, "--drift session limits --fakes log")
    == CommandResult { exit_code: 1, stdout }
}

test "a drift is rounded away from zero" with scenarios {
  stdout = """
    step 1 (line 1), dmm: a: expected 0 within 0.01, saw 0.0100000001, off by +0.0100001
    step 1 (line 1), dmm: b: expected 0, saw -1.2345601, off by -1.23457
    step 1 (line 1), dmm: c: expected 0, saw 0.0001, off by +0.0001
    step 1 (line 1), dmm: d: expected 0, saw -0.00009999, off by -9.999e-5
    step 1 (line 1), dmm: e: expected 0, saw 0.00009999991, off by +0.0001
    step 1 (line 1), dmm: f: expected 0, saw 999999, off by +999999
    step 1 (line 1), dmm: g: expected 0, saw 999999.1, off by +1e6
    FAILED: 1 of 1 step answered, 7 mismatches

    """
  expect replay_on_fakes(
    "> dmm READ\n< dmm a=0 b=0 c=0 d=0 e=0 f=0 g=0",
    "dmm a 0.01",
    "> dmm READ\n< dmm a=0.0100000001 b=-1.2345601 c=0.0001 d=-0.00009999 e=0.00009999991 f=999999 g=999999.1",
    "--drift",
  ) == CommandResult { exit_code: 1, stdout }
}

test "a very small or large drift has an exponent" with scenarios {
  stdout = """
    step 1 (line 1), dmm: amps: expected +1.25E-12 within 2%, saw +1.31E-12, off by +6e-14
    step 1 (line 1), dmm: volts: expected 5.002 within 2%, saw +9.9E+37, off by +9.9e37
    step 1 (line 1), dmm: a: expected 1e-9999 within 2%, saw 1e9999, off by +1e9999
    step 1 (line 1), dmm: b: expected 1e9999 within 2%, saw -1e-9999, off by -1.00001e9999
    FAILED: 1 of 1 step answered, 4 mismatches

    """
  expect replay_on_fakes(
    "> dmm READ\n< dmm amps=+1.25E-12 volts=5.002 a=1e-9999 b=1e9999",
    "* * 2%",
    "> dmm READ\n< dmm amps=+1.31E-12 volts=+9.9E+37 a=1e9999 b=-1e-9999",
    "--drift",
  ) == CommandResult { exit_code: 1, stdout }
}

test "a trace's drift is for the point that its line names" with scenarios {
  session = """
    > scope WAVE 1
    < scope wave=0,0.52,-1.0,2
    ! scope wave=0.01,0.55,-1.0,9
    > scope WAVE 2
    < scope wave=1,2,3
    ! scope wave=1,2
    > scope SIZE
    < scope size=1,2
    ! scope size=1,3
    """
  stdout = """
    step 1 (line 1), scope: wave: 2 of 4 points out of tolerance, first at point 2: expected 0.52 within 0.01, saw 0.55, off by +0.03
    step 2 (line 3), scope: wave: expected 3 points, saw 2
    step 3 (line 5), scope: size: expected 1,2, saw 1,3
    FAILED: 3 of 3 steps answered, 3 mismatches

    """
  expect replay_with_changes(session, "scope wave 0.01", "--drift")
    == CommandResult { exit_code: 1, stdout }
}

test "text, and a missing or unexpected field, have no drift" with scenarios {
  stdout = """
    step 1 (line 1), psu: firmware: expected 1.10, saw 1.11
    step 1 (line 1), psu: build: expected "7", saw "8"
    step 1 (line 1), psu: volts: expected 5 within 0.1, saw NaN
    step 1 (line 1), psu: amps: expected 1 within 0.1, saw <no such field>
    step 1 (line 1), psu: fan: expected <no such field>, saw 1200
    FAILED: 1 of 1 step answered, 5 mismatches, 1 difference ignored

    """
  expect replay_on_fakes(
    "> psu INFO\n< psu firmware=1.10 build=\"7\" volts=5 amps=1 time=10",
    "* * 0.1\n* firmware text\n* time ignore",
    "> psu INFO\n< psu firmware=1.11 build=\"8\" volts=NaN time=99 fan=1200",
    "--drift",
  ) == CommandResult { exit_code: 1, stdout }
}

test "a replay that stops still shows its drifts" with scenarios {
  stdout = """
    step 1 (line 1), dmm: volts: expected 5 within 0.1, saw 5.25, off by +0.25
    step 2 (line 3), awg: there is no fake instrument with that name
    STOPPED: 1 of 2 steps answered, 1 mismatch

    """
  expect replay_on_fakes(
    "> dmm READ\n< dmm volts=5\n> awg READ\n< awg hertz=50",
    "* * 0.1",
    "> dmm READ\n< dmm volts=5.25",
    "--drift",
  ) == CommandResult { exit_code: 3, stdout }
}

test "the usage gives --drift" with scenarios {
  expect run_with(demo(), "--help").stdout.lines().any(line => {
    line.contains("--drift") and line.ends_with("say how far off each mismatched number is")
  })
}
