// Judges a replay: which steps didn't match, and how it went as a whole.
import ./matching
import ./recording { Step }
import ./replay { Stop, Transcript }
import ./replies { Reply }
import ./tolerances { Tolerances }

pub type Difference = malformed(List<u8>) | fields(seen: Reply, names: List<Text>)

// `index` is the step's position in the recording, from 0.
pub data Finding { index: Size, difference: Difference }

pub data Verdict { answered: Size, findings: List<Finding>, stop: Stop? }

pub table Outcome | exit_code: u8 {
  matched         | 0
  mismatched      | 1
  stopped         | 3
}

fn difference(step: Step, reply: [u8], tolerances: Tolerances) -> Difference? {
  claim if Reply.parse(reply) is some(seen) {
    names = matching.mismatched_fields(step.instrument, step.reply, seen, tolerances)
    if names.is_empty() {
      result is none
    } else {
      result is some(:fields(kept, listed)) and identical(kept, seen) and listed == names
    }
  } else {
    result is some(:malformed(kept)) and kept == reply
  }

  seen = Reply.parse(reply) else return :malformed(reply)
  names = matching.mismatched_fields(step.instrument, step.reply, seen, tolerances)
  if names.is_empty() { none } else { :fields(seen, names) }
}

pub fn judge(steps: [Step], transcript: Transcript, tolerances: Tolerances) -> Verdict {
  require transcript.replies.size <= steps.size

  claim result.answered == transcript.replies.size and result.stop == transcript.stop

  // Each answered step that differs has a finding, and no other does.
  claim every index, reply in transcript.replies {
    result.findings.any(finding => finding.index == index)
      == (difference(steps[index], reply, tolerances) is not none)
  }

  // A finding holds its own step's difference, with nothing left out.
  claim every finding in result.findings {
    finding.index < transcript.replies.size
      and difference(steps[finding.index], transcript.replies[finding.index], tolerances)
        is some(found)
      and identical(finding.difference, found)
  }

  // Findings come in the order of their steps, and no step has two.
  claim every at in 1..result.findings.size {
    result.findings[at - 1].index < result.findings[at].index
  }

  var findings = List<Finding>()
  for index, reply in transcript.replies {
    if difference(steps[index], reply, tolerances) is some(found) {
      findings.push(Finding { index, difference: found })
    }
  }

  Verdict { answered: transcript.replies.size, findings, stop: transcript.stop }
}

pub fn Verdict.outcome(self) -> Outcome {
  claim (result is :matched) == (@stop is none and @findings.is_empty())
  claim (result is :stopped) == (@stop is not none)

  if @stop is not none { :stopped } else if @findings.is_empty() { :matched } else { :mismatched }
}
