// How each kind of line in the tolerance file judges a reply.
import server/scenarios { CommandResult }
import ../main { replay_on_fakes, replay_with_changes }

// Returns a log in which an instrument gives these replies, to the commands A, B, C and so on.
fn log_of(instrument: Str, answers: [Str]) -> Text {
  List
    .filled_by(
      answers.size,
      at => "> {instrument} {Char(u8(65 + at))}\n< {instrument} {answers[at]}\n",
    )
    .join("")
}

test "the wrong firmware fails if its fields are marked as text" with scenarios {
  stdout = """
    step 1 (line 1), psu: firmware: expected 1.10, saw 1.1
    step 1 (line 1), psu: serial: expected 007, saw 7
    step 1 (line 1), psu: build: expected 0e42, saw 0e77
    FAILED: 1 of 1 step answered, 3 mismatches

    """
  expect replay_on_fakes(
    "> psu IDENTIFY\n< psu firmware=1.10 serial=007 build=0e42 volts=5.0",
    "psu firmware text\npsu serial text\npsu build text",
    "> psu IDENTIFY\n< psu firmware=1.1 serial=7 build=0e77 volts=5.00",
  ) == CommandResult { exit_code: 1, stdout }
}

test "a marked field may gain or lose its quotes, but can't be missing or extra" with scenarios {
  session = """
    > psu IDENTIFY
    < psu firmware=1.10 serial="007"
    ! psu firmware="1.10" serial=007
    > dmm IDENTIFY
    < dmm firmware=1.10
    ! dmm firmware=1.1
    > psu VERSION
    < psu firmware=1.10
    ! psu serial=007
    """
  stdout = """
    step 3 (line 5), psu: firmware: expected 1.10, saw <no such field>
    step 3 (line 5), psu: serial: expected <no such field>, saw 007
    FAILED: 3 of 3 steps answered, 2 mismatches

    """
  expect replay_with_changes(session, "psu firmware text\npsu serial text")
    == CommandResult { exit_code: 1, stdout }
}

test "only the tolerance file has comments at the end of a line" with scenarios {
  stdout = """
    step 1 (line 1), psu: volts: expected 5 within 0.1, saw 6
    step 1 (line 1), psu: slot: expected "a #1", saw "a #2"
    FAILED: 1 of 1 step answered, 2 mismatches

    """
  expect replay_on_fakes(
    "> psu READ #1\n< psu volts=5 slot=\"a #1\"",
    "psu volts 0.1  # from the datasheet",
    "> psu READ #2\n< psu\n> psu READ #1\n< psu volts=6 slot=\"a #2\"",
  ) == CommandResult { exit_code: 1, stdout }
}

test "each field is judged by its most specific line" with scenarios {
  others = "> awg READ\n< awg volts=10 amps=10\n> dmm READ\n< dmm volts=10 amps=10"
  stdout = """
    step 1 (line 1), psu: volts: expected 10 within 1, saw 15
    step 1 (line 1), psu: serial: expected 007, saw 7
    step 2 (line 3), awg: volts: expected 10 within 2, saw 15
    step 2 (line 3), awg: amps: expected 10 within 3, saw 15
    step 3 (line 5), dmm: volts: expected 10 within 2, saw 15
    step 3 (line 5), dmm: amps: expected 10 within 4, saw 15
    FAILED: 3 of 3 steps answered, 6 mismatches

    """
  expect replay_on_fakes(
    "> psu READ\n< psu volts=10 amps=10 serial=007\n{others}",
    "awg * 3\n* * 4\npsu volts 1\n* serial text\n* volts 2\npsu * 9",
    "> psu READ\n< psu volts=15 amps=15 serial=7\n{others.replace("10", "15")}",
  ) == CommandResult { exit_code: 1, stdout }
}

test "a datasheet limit is a percentage plus an amount" with scenarios {
  stdout = """
    step 2 (line 3), dmm: volts: expected -10 within 0.5% + 0.001, saw -9.9489
    step 2 (line 3), dmm: ohms: expected 200 within 1e+1% + 1e+1, saw 169.9
    step 4 (line 7), dmm: volts: expected 0 within 0.5% + 0.001, saw 0.0011
    FAILED: 4 of 4 steps answered, 3 mismatches

    """
  expect replay_on_fakes(
    log_of("dmm", ["volts=-10 ohms=200", "volts=-10 ohms=200", "volts=0", "volts=0"]),
    "dmm volts 0.5% +0.001\ndmm ohms 1e+1%+1e+1",
    log_of("dmm", [
      "volts=-10.051 ohms=230",
      "volts=-9.9489 ohms=169.9",
      "volts=-0.001",
      "volts=0.0011",
    ]),
  ) == CommandResult { exit_code: 1, stdout }
}

test "traces are compared point by point, and other values whole" with scenarios {
  recorded: [Str] = [
    "wave=1.0,100,-50,0",
    "wave=1,2,3",
    "wave=1,2,3",
    `wave="1,2"`,
    "wave=1,2",
    "wave=1",
    "wave=1,2,",
    "size=1,2 ids=1,2",
  ]
  seen: [Str] = [
    "wave=1.02,102.1,-51,0.001",
    "wave=1,2",
    "wave=1,NaN,3",
    "wave=1,2.0",
    `wave="1,2"`,
    "wave=1,1",
    "wave=1,2.0,",
    "size=1,2.0 ids=1,02",
  ]
  stdout = """
    step 1 (line 1), scope: wave: 2 of 4 points out of tolerance, first at point 2: expected 100 within 2%, saw 102.1
    step 2 (line 3), scope: wave: expected 3 points, saw 2
    step 3 (line 5), scope: wave: expected 1,2,3, saw 1,NaN,3
    step 4 (line 7), scope: wave: expected "1,2", saw 1,2.0
    step 6 (line 11), scope: wave: expected 1 within 2%, saw 1,1
    step 7 (line 13), scope: wave: expected 1,2,, saw 1,2.0,
    step 8 (line 15), scope: size: expected 1,2, saw 1,2.0
    step 8 (line 15), scope: ids: expected 1,2, saw 1,02
    FAILED: 8 of 8 steps answered, 8 mismatches

    """
  expect replay_on_fakes(
    log_of("scope", recorded),
    "scope wave 2%\nscope ids text",
    log_of("scope", seen),
  ) == CommandResult { exit_code: 1, stdout }
}

test "a healthy bench passes, and its ignored differences are counted" with scenarios {
  limits = """
    # bench 2
    *     *     0.1%
    *     time  ignore
    scope *     0.01
    dmm   volts 0.5% + 0.001   # from the datasheet
    psu firmware ignore
    psu fan ignore\t#new
    """
  session = """
    > psu IDENTIFY
    < psu firmware=1.10 time=10:00:01
    ! psu firmware=1.11 time=14:22:09 fan=on
    > dmm READ
    < dmm volts=0.00028 ohms=1000 time=5
    ! dmm volts=0.00036 ohms=1001 time=5.0
    > scope CURVE
    < scope wave=0,0.52,-1.0 time=7
    ! scope wave=0.01,5.1e-1,-0.995 time=9
    """
  expect replay_with_changes(session, limits) == CommandResult {
    stdout: "PASSED: 3 of 3 steps answered, 0 mismatches, 4 differences ignored\n",
  }
}

test "a default of ignore accepts neither a missing field nor a new one" with scenarios {
  stdout = """
    step 1 (line 1), psu: volts: expected 5.0 within 0.1, saw 5.2
    step 1 (line 1), psu: uptime: expected 12, saw <no such field>
    step 1 (line 1), psu: error: expected <no such field>, saw overheat
    FAILED: 2 of 2 steps answered, 3 mismatches, 2 differences ignored

    """
  expect replay_on_fakes(
    log_of("psu", ["volts=5.0 uptime=12 mode=CV", "volts=5.0 uptime=13"]),
    "psu * ignore\npsu volts 0.1\n* fan ignore",
    log_of("psu", ["volts=5.2 mode=CC error=overheat", "volts=5.0 uptime=13.0 fan=on"]),
  ) == CommandResult { exit_code: 1, stdout }
}

test "ignore doesn't accept a refused unlock" with scenarios {
  unlock = "> psu UNLOCK tiger-lily-42\n< psu status="
  command = "> psu OUTPUT ON\n< psu status=ok"
  stdout = """
    step 2 (line 3), psu: status: expected ok, saw denied
    step 3 (line 5), psu: not sent, because the instrument hasn't accepted its unlock
    STOPPED: 2 of 3 steps answered, 1 mismatch, 1 difference ignored

    """
  expect replay_on_fakes(
    "> dmm STATE\n< dmm status=idle\n{unlock}ok\n{command}",
    "* status ignore",
    "> dmm STATE\n< dmm status=busy\n{unlock}denied\n{command}",
  ) == CommandResult { exit_code: 3, stdout }
}
