// Judges a replay: which steps didn't match, and how it went as a whole.
import ./matching
import ./recording { Step }
import ./replay { Stop, Transcript }
import ./replies { Reply }
import ./tolerances { Tolerances }

pub type Difference = malformed(List<u8>) | fields(seen: Reply, names: List<Text>)

// `index` is the step's position in the recording, from 0.
pub data Finding { index: Size, difference: Difference }

pub data Verdict { answered: Size, findings: List<Finding>, ignored: Int, stop: Stop? }

// How one reply differs, if it does, and how many more differences were ignored.
type Judgment { difference: Difference?, ignored: Size }

pub table Outcome | exit_code: u8 {
  matched         | 0
  mismatched      | 1
  stopped         | 3
}

fn judge_reply(step: Step, reply: [u8], tolerances: Tolerances) -> Judgment {
  claim if Reply.parse(reply) is some(seen) {
    compared = matching.compare(step, seen, tolerances)
    result.ignored == compared.ignored.size
      and if compared.mismatched.is_empty() {
        result.difference is none
      } else {
        result.difference is some(:fields(kept, listed))
          and identical(kept, seen)
          and listed == compared.mismatched
      }
  } else {
    result.ignored == 0 and result.difference is some(:malformed(kept)) and kept == reply
  }

  seen = Reply.parse(reply) else return Judgment { difference: :malformed(reply), ignored: 0 }
  matching.DifferingFields { mismatched, ignored } = matching.compare(step, seen, tolerances)
  Judgment {
    difference: if mismatched.is_empty() { none } else { :fields(seen, mismatched) },
    ignored: ignored.size,
  }
}

pub fn judge(steps: [Step], transcript: Transcript, tolerances: Tolerances) -> Verdict {
  require transcript.replies.size <= steps.size

  claim result.answered == transcript.replies.size and result.stop == transcript.stop

  // Each answered step that differs has a finding, and no other does.
  claim every index, reply in transcript.replies {
    result.findings.any(finding => finding.index == index)
      == (judge_reply(steps[index], reply, tolerances).difference is not none)
  }

  // A finding holds its own step's difference, with nothing left out.
  claim every finding in result.findings {
    finding.index < transcript.replies.size
      and judge_reply(
        steps[finding.index],
        transcript.replies[finding.index],
        tolerances,
      ).difference is some(found)
      and identical(finding.difference, found)
  }

  // Findings come in the order of their steps, and no step has two.
  claim every at in 1..result.findings.size {
    result.findings[at - 1].index < result.findings[at].index
  }

  // Every ignored difference is counted, whether or not its step has a finding.
  claim result.ignored == range_list(0, transcript.replies.size)
    .sum(index => judge_reply(steps[index], transcript.replies[index], tolerances).ignored)

  var findings = List<Finding>(), ignored = 0
  for index, reply in transcript.replies {
    judgment = judge_reply(steps[index], reply, tolerances)
    ignored += judgment.ignored
    if take judgment.difference is some(found) {
      findings.push(Finding { index, difference: found })
    }
  }

  Verdict { answered: transcript.replies.size, findings, ignored, stop: transcript.stop }
}

pub fn Verdict.outcome(self) -> Outcome {
  claim (result is :matched) == (@stop is none and @findings.is_empty())
  claim (result is :stopped) == (@stop is not none)

  if @stop is not none { :stopped } else if @findings.is_empty() { :matched } else { :mismatched }
}
