// The count of replies that a fake repeats because its log has run out.
import server/scenarios { CommandResult }
import ../main { replay_on_fakes }

test "a log that ends early passes, and its repeated replies are counted" with scenarios {
  step = "> psu MEASURE\n< psu volts=5\n"
  expect replay_on_fakes(step.repeat(4), "", step.repeat(2))
    == CommandResult { stdout: "PASSED: 4 of 4 steps answered, 0 mismatches, 2 replies repeated\n" }
}

test "repeated unlocks and mismatches are counted, after the ignored differences" with scenarios {
  log = """
    > psu UNLOCK open sesame
    < psu status=ok
    > psu MEASURE
    < psu volts=5 time=1
    """
  unlogged = """
    > psu UNLOCK open sesame
    < psu status=ok
    > psu MEASURE
    < psu volts=6 time=2
    > psu SELFTEST
    < psu error=none
    > psu SELFTEST
    < psu error=none
    """
  stdout = """
    step 4 (line 7), psu: volts: expected 6, saw 5
    step 5 (line 9), psu: error: expected none, saw unknown_command
    step 6 (line 11), psu: error: expected none, saw unknown_command
    FAILED: 6 of 6 steps answered, 3 mismatches, 1 difference ignored, 2 replies repeated

    """
  expect replay_on_fakes("{log}\n{unlogged}", "* time ignore", log)
    == CommandResult { exit_code: 1, stdout }
}

test "a replay that stops still counts its repeated replies" with scenarios {
  step = "> psu MEASURE\n< psu volts=5\n"
  recorded = "{step}{step}> dmm READ\n< dmm ohms=1\n{step}"
  stdout = """
    step 3 (line 5), dmm: there is no fake instrument with that name
    STOPPED: 2 of 4 steps answered, 0 mismatches, 1 reply repeated

    """
  expect replay_on_fakes(recorded, "", step) == CommandResult { exit_code: 3, stdout }
}

test "the count of repeated replies has thousands commas" with scenarios {
  step = "> psu MEASURE\n< psu volts=5\n"
  expect replay_on_fakes(step.repeat(1_001), "", step) == CommandResult {
    stdout: "PASSED: 1,001 of 1,001 steps answered, 0 mismatches, 1,000 replies repeated\n",
  }
}
