// Passphrases that have to stay out of the output, and the values beside them that are still shown.
import server/scenarios { CommandResult }
import ../main { demo_limits, demo_log, demo_session, replay_on_fakes, replay_with_changes }

test "a failed unlock stops the replay, and shows neither passphrase" with scenarios {
  stdout = """
    step 1 (line 2), psu: status: expected ok, saw denied
    step 2 (line 4), psu: not sent, because the instrument hasn't accepted its unlock
    STOPPED: 1 of 5 steps answered, 1 mismatch

    """
  expect replay_on_fakes(demo_session, demo_limits, "> psu UNLOCK changed\n< psu status=ok")
    == CommandResult { exit_code: 3, stdout }
}

test "a damaged recording never shows its passphrase" (position: u16, new_byte: u8?)
    with scenarios {
  var damaged = copy "> psu UNLOCK zqzxjx\n< psu status=ok\n> psu READ\n< psu volts=1\n".bytes
  index = Int(position) % damaged.size
  if new_byte is some(byte) { damaged[index] = byte } else { damaged.truncate(index) }
  ran = replay_on_fakes(damaged, demo_limits, demo_log)
  expect 1 <= ran.exit_code <= 3
  expect not ["zqz", "xjx"].any(half => (ran.stdout + ran.stderr).contains(half))
}

test "a passphrase that only the fakes have is hidden too" with scenarios {
  log = "> psu UNLOCK sesame\n< psu status=ok\n> dmm READ\n< dmm note=sesame"
  expect replay_on_fakes("> dmm READ\n< dmm note=none", "", log).stdout
    .starts_with("step 1 (line 1), dmm: note: expected none, saw <hidden>\n")
}

test "a passphrase that only the recording has is hidden, even if it was never sent"
    with scenarios {
  stdout = """
    step 1 (line 1), dmm: note: expected none, saw <hidden>
    step 2 (line 3), psu: there is no fake instrument with that name
    STOPPED: 1 of 2 steps answered, 1 mismatch

    """
  recorded = "> dmm READ\n< dmm note=none\n> psu UNLOCK sesame\n< psu status=ok"
  expect replay_on_fakes(recorded, "", "> dmm READ\n< dmm note=sesame")
    == CommandResult { exit_code: 3, stdout }
}

test "a PIN in a marked field is hidden" with scenarios {
  start = "> psu UNLOCK 4711\n< psu status=ok\n> psu HISTORY\n< psu"
  stdout = """
    step 2 (line 3), psu: last: expected <hidden>, saw <hidden>
    step 2 (line 3), psu: count: expected 01, saw 1
    FAILED: 2 of 2 steps answered, 2 mismatches

    """
  expect replay_on_fakes(
    "{start} last=4711 count=01",
    "psu last text\npsu count text",
    "{start} last=04711 count=1",
  ) == CommandResult { exit_code: 1, stdout }
}

test "a point is hidden if its whole trace would be" with scenarios {
  start = "> safe UNLOCK 31,75,96\n< safe status=ok"
  stdout = """
    step 1 (line 1), safe: tries: 1 of 2 points out of tolerance, first at point 2: expected <hidden> within 0, saw <hidden>
    step 2 (line 3), safe: keys: 3 of 3 points out of tolerance, first at point 1: expected 0 within 0, saw <hidden>
    FAILED: 2 of 2 steps answered, 2 mismatches

    """
  expect replay_on_fakes(
    "{start} tries=0,0\n> safe HISTORY\n< safe keys=0,0,0",
    "* * 0",
    "{start} tries=0,5\n> safe HISTORY\n< safe keys=31,75,96",
  ) == CommandResult { exit_code: 1, stdout }
}

test "a drift never gives away a PIN" with scenarios {
  start = "> psu UNLOCK 4711\n< psu status=ok tries="
  stdout = """
    step 1 (line 1), psu: tries: expected <hidden>, saw <hidden>
    step 2 (line 3), psu: last: expected 1, saw <hidden>
    step 2 (line 3), psu: key: expected <hidden>, saw 1
    step 2 (line 3), psu: echo: expected 0, saw +4.711E+03
    step 2 (line 3), psu: count: expected 1, saw 3, off by +2
    FAILED: 2 of 2 steps answered, 5 mismatches

    """
  expect replay_on_fakes(
    "{start}0\n> psu HISTORY\n< psu last=1 key=4711 echo=0 count=1",
    "",
    "{start}3\n> psu HISTORY\n< psu last=4711 key=1 echo=+4.711E+03 count=3",
    "--drift",
  ) == CommandResult { exit_code: 1, stdout }
}

test "a passphrase is hidden with some of its words joined and others parted" with scenarios {
  session = """
    > psu UNLOCK red fox 42
    < psu status=ok
    > dmm UNLOCK Bob's lab
    < dmm status=ok
    > psu LOG?
    < psu last=none mode=CV
    ! psu last=RedFox_42 mode=CC
    > dmm LOG?
    < dmm last=none
    ! dmm last=bobs-lab
    > psu COLOR?
    < psu led=green
    ! psu led=red
    """
  stdout = """
    step 3 (line 5), psu: last: expected none, saw <hidden>
    step 3 (line 5), psu: mode: expected CV, saw CC
    step 4 (line 7), dmm: last: expected none, saw <hidden>
    step 5 (line 9), psu: led: expected green, saw red
    FAILED: 5 of 5 steps answered, 4 mismatches

    """
  expect replay_with_changes(session) == CommandResult { exit_code: 1, stdout }
}

test "a Turkish passphrase is hidden in capitals" with scenarios {
  session = """
    > psu UNLOCK kırmızı
    < psu status=ok
    > dmm UNLOCK şifre
    < dmm status=ok
    > psu LOG?
    < psu last=none
    ! psu last="UNLOCK KIRMIZI"
    > dmm LOG?
    < dmm last=none led=sarı
    ! dmm last=ŞİFRE led=sari
    """
  stdout = """
    step 3 (line 5), psu: last: expected none, saw <hidden>
    step 4 (line 7), dmm: last: expected none, saw <hidden>
    step 4 (line 7), dmm: led: expected sarı, saw sari
    FAILED: 4 of 4 steps answered, 3 mismatches

    """
  expect replay_with_changes(session) == CommandResult { exit_code: 1, stdout }
}

test "a passphrase is hidden when a display wraps it inside a word" with scenarios {
  session = """
    > psu UNLOCK open sesame
    < psu status=ok
    > dmm UNLOCK hunter2
    < dmm status=ok
    > psu DISP?
    < psu line1=a line2=b
    ! psu line1="UNLOCK open se" line2="same"
    > dmm DISP?
    < dmm line1=a line2=b line3=c
    ! dmm line1=hu line2="nte" line3=r2
    > psu MODE?
    < psu mode=CV
    ! psu mode=CC
    """
  stdout = """
    step 3 (line 5), psu: line1: expected a, saw <hidden>
    step 3 (line 5), psu: line2: expected b, saw <hidden>
    step 4 (line 7), dmm: line1: expected a, saw <hidden>
    step 4 (line 7), dmm: line2: expected b, saw <hidden>
    step 4 (line 7), dmm: line3: expected c, saw <hidden>
    step 5 (line 9), psu: mode: expected CV, saw CC
    FAILED: 5 of 5 steps answered, 6 mismatches

    """
  expect replay_with_changes(session) == CommandResult { exit_code: 1, stdout }
}

test "a wrapped PIN of eight digits is hidden, and readings that make a short one aren't"
    with scenarios {
  session = """
    > psu UNLOCK 1234
    < psu status=ok
    > dmm UNLOCK 90817263
    < dmm status=ok
    > psu READ
    < psu b=1 c=2
    ! psu b=12 c=34
    > dmm READ
    < dmm b=1 c=2
    ! dmm b=90817 c=263
    """
  stdout = """
    step 3 (line 5), psu: b: expected 1, saw 12, off by +11
    step 3 (line 5), psu: c: expected 2, saw 34, off by +32
    step 4 (line 7), dmm: b: expected 1, saw <hidden>
    step 4 (line 7), dmm: c: expected 2, saw <hidden>
    FAILED: 4 of 4 steps answered, 4 mismatches

    """
  expect replay_with_changes(session, options: "--drift") == CommandResult { exit_code: 1, stdout }
}

test "the report doesn't put a passphrase's words back in order" with scenarios {
  session = """
    > psu UNLOCK open sesame
    < psu status=ok
    > psu LOG?
    < psu arg1=none arg2=none
    ! psu arg2=sesame arg1=open
    > psu ARGS?
    < psu arg1=none len1=4 arg2=none
    ! psu arg1=open len1=4 arg2=sesame
    > psu DOOR?
    < psu door=shut
    ! psu door=open
    """
  stdout = """
    step 2 (line 3), psu: arg1: expected none, saw <hidden>
    step 2 (line 3), psu: arg2: expected none, saw <hidden>
    step 3 (line 5), psu: arg1: expected none, saw <hidden>
    step 3 (line 5), psu: arg2: expected none, saw <hidden>
    step 4 (line 7), psu: door: expected shut, saw open
    FAILED: 4 of 4 steps answered, 5 mismatches

    """
  expect replay_with_changes(session) == CommandResult { exit_code: 1, stdout }
}

test "a refused unlock's retry is sent, and both replies' values are hidden" with scenarios {
  recorded = """
    > psu UNLOCK old-key
    < psu status=denied tries=1
    > psu UNLOCK tiger-lily-42
    < psu status=ok level=2
    > psu MEASURE
    < psu volts=5
    """
  log = """
    > psu UNLOCK tiger-lily-42
    < psu status=ok level=3
    > psu MEASURE
    < psu volts=5.0
    """
  stdout = """
    step 1 (line 1), psu: tries: expected <hidden>, saw <no such field>
    step 2 (line 3), psu: level: expected <hidden>, saw <hidden>
    FAILED: 3 of 3 steps answered, 2 mismatches

    """
  expect replay_on_fakes(recorded, "", log) == CommandResult { exit_code: 1, stdout }
}

test "a passphrase in the fakes' log is hidden, even if its fake stays locked" with scenarios {
  recorded = """
    > psu MEASURE
    < psu volts=5
    > dmm NOTE?
    < dmm note=none
    """
  log = """
    > psu UNLOCK barley
    < psu status=ok
    > psu MEASURE
    < psu volts=5
    > dmm NOTE?
    < dmm note=Barley
    """
  stdout = """
    step 1 (line 1), psu: volts: expected 5 within 1%, saw <no such field>
    step 1 (line 1), psu: error: expected <no such field>, saw locked
    step 2 (line 3), dmm: note: expected none, saw <hidden>
    FAILED: 2 of 2 steps answered, 3 mismatches

    """
  expect replay_on_fakes(recorded, "* * 1%", log) == CommandResult { exit_code: 1, stdout }
}

test "eight bytes of a passphrase hide a value, and seven don't" with scenarios {
  session = """
    > psu UNLOCK correct horse battery
    < psu status=ok
    > psu LOG? 1
    < psu last=none
    ! psu last="got correct ..."
    > psu LOG? 2
    < psu last=none
    ! psu last=ECT_HORS
    > psu LOG? 3
    < psu last=none
    ! psu last=correct%20horse
    > psu LOG? 4
    < psu last=none
    ! psu last=orsebatt
    > psu LOG? 5
    < psu last=none
    ! psu last=correct
    > psu LOG? 6
    < psu last=none
    ! psu last="battery low"
    """
  stdout = """
    step 2 (line 3), psu: last: expected none, saw <hidden>
    step 3 (line 5), psu: last: expected none, saw <hidden>
    step 4 (line 7), psu: last: expected none, saw <hidden>
    step 5 (line 9), psu: last: expected none, saw <hidden>
    step 6 (line 11), psu: last: expected none, saw correct
    step 7 (line 13), psu: last: expected none, saw "battery low"
    FAILED: 7 of 7 steps answered, 6 mismatches

    """
  expect replay_with_changes(session) == CommandResult { exit_code: 1, stdout }
}

test "a name or a tolerance with a whole passphrase is hidden, and keeps its drift" with scenarios {
  session = """
    > oven UNLOCK temperature lab
    < oven status=ok
    > dmm UNLOCK 4711
    < dmm status=ok
    > oven READ
    < oven temperature=20 temperature_lab=1
    ! oven temperature=21 temperature_lab=2
    > dmm4711 READ
    < dmm4711 volts=1
    ! dmm4711 volts=2
    """
  stdout = """
    step 3 (line 5), oven: temperature: expected 20, saw 21, off by +1
    step 3 (line 5), oven: <hidden>: expected 1, saw 2, off by +1
    step 4 (line 7), <hidden>: volts: expected 1 within <hidden>, saw 2, off by +1
    FAILED: 4 of 4 steps answered, 3 mismatches

    """
  expect replay_with_changes(session, "* volts 0.4711", "--drift")
    == CommandResult { exit_code: 1, stdout }
}

test "a passphrase that reads as fields hides its own reply, and no other" with scenarios {
  session = """
    > psu UNLOCK user=admin pass=hunter2
    < psu status=ok
    > psu LOG?
    < psu mode=CV
    ! psu mode=CC user=admin pass=hunt
    > psu MODE?
    < psu mode=CV
    ! psu mode=CC
    """
  stdout = """
    step 2 (line 3), psu: mode: expected CV, saw <hidden>
    step 2 (line 3), psu: <hidden>: expected <no such field>, saw <hidden>
    step 2 (line 3), psu: <hidden>: expected <no such field>, saw <hidden>
    step 3 (line 5), psu: mode: expected CV, saw CC
    FAILED: 3 of 3 steps answered, 4 mismatches

    """
  expect replay_with_changes(session) == CommandResult { exit_code: 1, stdout }
}

test "neither a PIN nor a passphrase of symbols hides the drifts beside it" with scenarios {
  session = """
    > psu UNLOCK 4711
    < psu status=ok
    > dmm UNLOCK p@$$
    < dmm status=ok
    > psu LOG?
    < psu last=1 key=4711 count=1
    ! psu last=4711 key=1 count=3
    > dmm LOG?
    < dmm last=none amps=1
    ! dmm last=P@$$ amps=15
    """
  stdout = """
    step 3 (line 5), psu: last: expected 1, saw <hidden>
    step 3 (line 5), psu: key: expected <hidden>, saw 1
    step 3 (line 5), psu: count: expected 1, saw 3, off by +2
    step 4 (line 7), dmm: last: expected none, saw <hidden>
    step 4 (line 7), dmm: amps: expected 1, saw 15, off by +14
    FAILED: 4 of 4 steps answered, 5 mismatches

    """
  expect replay_with_changes(session, options: "--drift") == CommandResult { exit_code: 1, stdout }
}
