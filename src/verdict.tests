fn judge_replies(seen: [Str], stop: Stop? = none) -> Verdict {
  steps = recording.parse("> psu READ\n< psu volts=5 mode=CV\n".repeat(3)) catch _ {
    panic("it's valid")
  }

  tolerances = Tolerances.parse("psu volts 0.1") catch _ { panic("it's valid") }
  judge(steps, Transcript { replies: seen.map(reply => copy reply.bytes), stop }, tolerances)
}

const good: Str = "volts=5.1 mode=CV"

test "a replay whose replies all match passes" {
  expect judge_replies([good, good, good]).outcome() == :matched
}

test "each step that differs is found, even after another" {
  verdict = judge_replies(["volts=6 mode=CC", good, "?"])
  expect verdict.outcome() == :mismatched
  expect verdict.findings.map(finding => finding.index) == [0, 2]
  expect verdict.findings[0].difference is :fields(seen, ["volts", "mode"])
    and seen.written == "volts=6 mode=CC"
  expect verdict.findings[1].difference is :malformed(['?'])
}

test "a replay that stopped never passes, and keeps what it had found" {
  expect judge_replies([good], :locked).outcome() == :stopped
  verdict = judge_replies([good, ""], :lost(:timed_out))
  expect verdict.outcome() == :stopped and verdict.findings.size == 1
}
