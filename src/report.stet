// Writes the report. All text from a file or the bus goes through `show_name` or `show_value`, and
// a step's command is never shown, since it could be a misspelled unlock.
import error
import ./passphrases { Detector }
import ./recording { Step }
import ./replay { Stop }
import ./replies { Reply, Value }
import ./tolerances { Tolerances }
import ./verdict { Outcome, Verdict }

const hidden: Str = "<hidden>"

table heading(outcome: Outcome) -> Str {
  :matched    => "PASSED"
  :mismatched => "FAILED"
  :stopped    => "STOPPED"
}

pub fn write(verdict: Verdict, steps: [Step], tolerances: Tolerances, detector: Detector) -> Text {
  var report = "", mismatches = 0
  for finding in verdict.findings {
    step = steps[finding.index]
    descriptions = match finding.difference {
      :malformed(reply) => [describe_malformed(step, reply, detector)]
      :fields(seen, names) => describe_fields(step, seen, names, tolerances, detector)
    }

    place = describe_step(finding.index, step, detector)
    for description in descriptions { report.add("{place}: {description}\n") }
    mismatches += descriptions.size
  }

  if verdict.stop is some(stop) {
    place = describe_step(verdict.answered, steps[verdict.answered], detector)
    report.add("{place}: {describe_stop(stop)}\n")
  }

  progress = "{verdict.answered.with_commas()} of {steps.size.with_noun("step", "steps")} answered"
  report.add(
    "{heading(verdict.outcome())}: {progress}, {mismatches.with_noun("mismatch", "mismatches")}\n"
  )
  report
}

fn describe_step(index: Size, step: Step, detector: Detector) -> Text {
  "step {index + 1} (line {step.line}), {show_name(step.instrument, detector)}"
}

fn describe_stop(stop: Stop) -> Str {
  match stop {
    :locked => "not sent, because the instrument hasn't accepted its unlock"
    :lost(loss) => loss.message
  }
}

fn describe_malformed(step: Step, reply: [u8], detector: Detector) -> Text {
  expected = show_value(step.reply.written, step, detector)
  "malformed reply: expected [{expected}], saw [{show_value(reply.utf8_lossy(), step, detector)}]"
}

fn describe_fields(
  step: Step,
  seen: Reply,
  names: [Text],
  tolerances: Tolerances,
  detector: Detector,
) -> List<Text> {
  is_recorded_unsafe = splits_passphrase(step.reply, detector)
  is_seen_unsafe = splits_passphrase(seen, detector)
  names.map(name => {
    recorded = step.reply.fields.get(name)

    // A name that wasn't recorded is the instrument's own text, just as a value is.
    label = if recorded is none {
      if is_seen_unsafe { copy hidden } else { show_value(name, step, detector) }
    } else {
      if is_recorded_unsafe { copy hidden } else { show_name(name, detector) }
    }

    var expected = show_field(recorded, is_recorded_unsafe, step, detector)
    if recorded?.meaning is some(:number(_))
        and tolerances.find(step.instrument, name) is some(entry) {
      expected.add(" within {show_name(entry.written, detector)}")
    }

    "{label}: expected {expected}, saw {show_field(seen.fields.get(name), is_seen_unsafe, step, detector)}"
  })
}

// An unquoted passphrase such as `my key=42` reads as parts of several fields, and none of them
// would be recognized alone.
fn splits_passphrase(reply: Reply, detector: Detector) -> Bool {
  var inside_values = 0
  for _, value in reply.fields { inside_values += detector.count(value.written) }
  detector.count(reply.written) > inside_values
}

fn show_field(value: read Value?, is_unsafe: Bool, step: Step, detector: Detector) -> Text {
  present = value else return "<no such field>"
  if is_unsafe { hidden } else { show_value(present.written, step, detector) }
}

// For the user's own words: an instrument, a recorded field's name or a tolerance. Sharing a few
// letters with a passphrase doesn't hide one.
fn show_name(name: Str, detector: Detector) -> Text {
  if detector.count(name) > 0 { hidden } else { name }
}

fn show_value(written: Str, step: Step, detector: Detector) -> Text {
  // The reply to an unlock may have the passphrase in a form that can't be recognized, such as hex.
  if step.request is :unlock(_) and written is not "ok" | "denied" { return hidden }

  escaped = error.printable(written, Int.max_value())
  if detector.finds_trace(written) or detector.finds_trace(escaped) { hidden } else { escaped }
}
