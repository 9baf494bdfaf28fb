// Writes the report. All text from a file or the bus goes through `show_name` or `show_value`, and
// a step's command is never shown, since it could be a misspelled unlock.
import error
import ./matching
import ./numbers { Number }
import ./pages { Page }
import ./passphrases { Detector, Passphrase }
import ./recording { Step }
import ./replay { Stop }
import ./replies { Reply, Value }
import ./tolerances { Entry, Tolerances }
import ./traces
import ./verdict { Finding, Outcome, Verdict }

const hidden: Literal = "<hidden>"

table heading(outcome: Outcome) -> Literal {
  :matched    => "PASSED"
  :mismatched => "FAILED"
  :stopped    => "STOPPED"
}

pub spec fn is_safe(text: Str, detector: Detector) -> Bool {
  every known: Passphrase {
    if detector.knows(known) { not passphrases.appears_in(known, text) }
  }
}

spec fn mismatch_count(findings: [Finding]) -> Int {
  findings.sum(finding => if finding.difference is :fields(_, names) { names.size } else { 1 })
}

pub fn write(
  verdict: Verdict,
  steps: [Step],
  tolerances: Tolerances,
  detector: Detector,
  shows_drift: Bool = false,
  repeats: Int = 0,
) -> Page {
  claim before Page.quote(_, text) { is_safe(text, detector) }

  claim if not shows_drift { write_drift never called }

  // There's a line for each mismatch and for a stop, and they're counted in the last one.
  claim every finding in verdict.findings {
    match finding.difference {
      :malformed(reply) => write_malformed(index: finding.index, reply: reply) called
      :fields(seen, names) => write_fields(index: finding.index, seen: seen, names: names) called
    }
  }

  claim start_line.calls.size == mismatch_count(verdict.findings) + Int(verdict.stop is not none)
  claim if verdict.stop is some(stop) { write_stop(index: verdict.answered, stop: stop) called }
  claim write_summary called
  claim before write_summary(_, outcome, answered, total, mismatches, ignored, repeated) {
    outcome == verdict.outcome()
      and answered == verdict.answered
      and total == steps.size
      and mismatches == mismatch_count(verdict.findings)
      and ignored == verdict.ignored
      and repeated == repeats
  }

  var page = Page.new(), mismatches = 0
  for finding in verdict.findings {
    index = finding.index
    match finding.difference {
      :malformed(reply) => {
        write_malformed(edit page, index, steps[index], reply, detector)
        mismatches += 1
      }
      :fields(seen, names) => {
        write_fields(edit page, index, steps[index], seen, names, tolerances, detector, shows_drift)
        mismatches += names.size
      }
    }
  }

  if verdict.stop is some(stop) {
    write_stop(edit page, verdict.answered, steps[verdict.answered], stop, detector)
  }

  write_summary(
    edit page,
    verdict.outcome(),
    verdict.answered,
    steps.size,
    mismatches,
    verdict.ignored,
    repeats,
  )
  page
}

fn write_summary(
  edit page: Page,
  outcome: Outcome,
  answered: Int,
  steps: Int,
  mismatches: Int,
  ignored: Int,
  repeats: Int,
) {
  page.say(heading(outcome))
  page.say(": ")
  page.say_count(answered)
  page.say(" of ")
  page.say_count(steps)
  page.say(if steps == 1 { " step answered, " } else { " steps answered, " })
  page.say_count(mismatches)
  page.say(if mismatches == 1 { " mismatch" } else { " mismatches" })
  if ignored > 0 {
    page.say(", ")
    page.say_count(ignored)
    page.say(if ignored == 1 { " difference ignored" } else { " differences ignored" })
  }

  if repeats > 0 {
    page.say(", ")
    page.say_count(repeats)
    page.say(if repeats == 1 { " reply repeated" } else { " replies repeated" })
  }

  page.say("\n")
}

fn start_line(edit page: Page, index: Size, step: Step, detector: Detector) {
  page.say("step ")
  page.say_number(index + 1)
  page.say(" (line ")
  page.say_number(step.line)
  page.say("), ")
  show_name(edit page, step.instrument, detector)
  page.say(": ")
}

fn write_stop(edit page: Page, index: Size, step: Step, stop: Stop, detector: Detector) {
  start_line(edit page, index, step, detector)
  match stop {
    :locked => page.say("not sent, because the instrument hasn't accepted its unlock")
    :lost(loss) => page.say(loss.message)
  }

  page.say("\n")
}

fn write_malformed(edit page: Page, index: Size, step: Step, reply: [u8], detector: Detector) {
  start_line(edit page, index, step, detector)
  page.say("malformed reply: expected [")
  if splits_passphrase(step.reply, detector) {
    page.say(hidden)
  } else {
    _ = show_value(edit page, step.reply.written, step, detector)
  }

  page.say("], saw [")
  _ = show_value(edit page, reply.utf8_lossy(), step, detector)
  page.say("]\n")
}

fn write_fields(
  edit page: Page,
  index: Size,
  step: Step,
  seen: Reply,
  names: [Text],
  tolerances: Tolerances,
  detector: Detector,
  shows_drift: Bool,
) {
  claim start_line.calls.size == names.size

  // A drift only comes from the two values that its own line shows, so it tells nothing new.
  claim before write_drift(_, wanted, got) {
    last write_values returned shown and shown.0 == some(wanted) and shown.1 == some(got)
  }

  comparisons = names.map(name => {
    matching.compare_traces(
      try step.reply.fields.get(name),
      try seen.fields.get(name),
      tolerances.find(step.instrument, name),
    )
  })

  is_recorded_unsafe = splits_passphrase(step.reply, detector)
    or reads_down(listed_values(step.reply, names, comparisons), detector)
  is_seen_unsafe = splits_passphrase(seen, detector)
    or reads_down(listed_values(seen, names, comparisons), detector)
  for at, name in names {
    recorded = step.reply.fields.get(name)
    start_line(edit page, index, step, detector)

    // A name that wasn't recorded is the instrument's own text, just as a value is.
    if recorded is none {
      if is_seen_unsafe {
        page.say(hidden)
      } else {
        _ = show_value(edit page, name, step, detector)
      }
    } else {
      if is_recorded_unsafe { page.say(hidden) } else { show_name(edit page, name, detector) }
    }

    page.say(": ")
    entry = tolerances.find(step.instrument, name)
    shown = write_values(
      edit page,
      Side { value: recorded, is_unsafe: is_recorded_unsafe },
      Side { value: seen.fields.get(name), is_unsafe: is_seen_unsafe },
      comparisons[at],
      entry,
      step,
      detector,
    )

    // With one value and the drift, a reader could work out the other, so both have to be shown.
    if shows_drift and entry?.rule is not some(:as_text) and shown is (some(wanted), some(got)) {
      write_drift(edit page, wanted, got, step, detector)
    }

    page.say("\n")
  }
}

// A field's value in one of the two replies, and whether a passphrase runs across that reply.
type Side { value: read Value?, is_unsafe: Bool }

// Returns the recorded and the seen value or point, each only if the line shows it.
fn write_values(
  edit page: Page,
  recorded: Side,
  seen: Side,
  comparison: traces.Comparison?,
  entry: read Entry?,
  step: Step,
  detector: Detector,
) -> (Text?, Text?) {
  claim if result.0 is some(expected) { Page.quote(text: expected) called }
  claim if result.1 is some(saw) { Page.quote(text: saw) called }

  match comparison {
    some(:other_size(wanted, got)) => {
      page.say("expected ")
      page.say_count(wanted)
      page.say(" points, saw ")
      page.say_count(got)
      (none, none)
    }
    some(:out_of_tolerance(count, total, first)) => {
      page.say_count(count)
      page.say(" of ")
      page.say_count(total)
      page.say(" points out of tolerance, first at point ")
      page.say_number(first + 1)
      page.say(": expected ")
      expected = show_point(edit page, recorded, first, step, detector)
      show_tolerance(edit page, entry, detector)
      page.say(", saw ")
      (expected, show_point(edit page, seen, first, step, detector))
    }
    some(:matched) => panic("only mismatches are reported")
    none => {
      page.say("expected ")
      expected = show_field(edit page, recorded, step, detector)
      if recorded.value?.meaning is some(:number(_)) { show_tolerance(edit page, entry, detector) }
      page.say(", saw ")
      (expected, show_field(edit page, seen, step, detector))
    }
  }
}

// Writes nothing unless both values are numbers. A drift from 0 is the seen number in another
// spelling, so it could have a passphrase that wasn't recognized there.
fn write_drift(edit page: Page, recorded: Str, seen: Str, step: Step, detector: Detector) {
  claim before Page.quote(_, text) {
    Number.parse(recorded) is some(wanted)
      and Number.parse(seen) is some(got)
      and numbers.is_drift(text, wanted, got)
  }

  wanted = Number.parse(recorded) else return
  got = Number.parse(seen) else return
  drift = numbers.drift_between(wanted, got) else panic("equal numbers aren't a mismatch")
  if printable(drift, step, detector) is none { return }
  page.say(", off by ")
  page.quote(drift)
}

// An unquoted passphrase such as `my key=42` reads as parts of several fields, and none of them
// would be recognized alone. Nor would its words in `arg1=my arg2=key arg3=42`.
fn splits_passphrase(reply: Reply, detector: Detector) -> Bool {
  names = reply.fields.map((name, _) => name[..])
  values = reply.fields.values()
  detector.finds_remnant_across(reply.written, names + values.map(value => value.written[..]))
    or runs_through(values, detector)
    or (names.size > 1 and detector.finds_remnant_across(names.join(" "), names))
}

// Returns what a step's lines give of one of its replies, from the top down. Of a trace, that's one
// point at most.
fn listed_values(reply: Reply, names: [Text], comparisons: [traces.Comparison?]) -> List<Value> {
  var listed = List<Value>()
  for at, name in names {
    value = reply.fields.get(name) else continue
    match comparisons[at] {
      none => listed.push(value)
      some(:out_of_tolerance(_, _, first)) => {
        point = traces.point(value.written, first) else panic("the point was compared")
        listed.push(Value { written: point, meaning: :text(point) })
      }
      some(:other_size(_, _) | :matched) => {}
    }
  }

  listed
}

// The report can bring together what a reply kept apart, since it leaves out the fields that match,
// and lists the rest in the recording's order. A reader also skips a value that's hidden anyway.
fn reads_down(listed: [Value], detector: Detector) -> Bool {
  if runs_through(listed, detector) { return true }
  if listed.size < 3 { return false }

  shown = listed.filter(value => not detector.finds_remnant(value.written))
  shown.size < listed.size and runs_through(shown, detector)
}

// Returns whether a passphrase runs through these values, broken between its words or inside one.
fn runs_through(values: [Value], detector: Detector) -> Bool {
  if values.size < 2 { return false }

  written = values.map(value => value.written[..])
  detector.finds_remnant_across(written.join(" "), written)
    or detector.finds_remnant_wrapped(values.map(value => value.as_text()))
}

fn show_field(edit page: Page, side: Side, step: Step, detector: Detector) -> Text? {
  value = side.value else return withhold(edit page, "<no such field>")
  if side.is_unsafe { return withhold(edit page, hidden) }
  show_value(edit page, value.written, step, detector)
}

// A point is hidden if its whole trace would be, since a passphrase may run across several points.
fn show_point(edit page: Page, side: Side, index: Int, step: Step, detector: Detector) -> Text? {
  value = side.value else panic("a field that has a point is there")
  if side.is_unsafe or printable(value.written, step, detector) is none {
    return withhold(edit page, hidden)
  }

  point = traces.point(value.written, index) else panic("the point was compared")
  show_value(edit page, point, step, detector)
}

fn show_tolerance(edit page: Page, entry: read Entry?, detector: Detector) {
  if entry is some(given) and given.rule is :within(_) {
    page.say(" within ")
    show_name(edit page, given.shown(), detector)
  }
}

// For the user's own words: an instrument, a recorded field's name or a tolerance. Sharing a few
// letters with a passphrase doesn't hide one.
fn show_name(edit page: Page, name: Str, detector: Detector) {
  if detector.finds_whole(name) { page.say(hidden) } else { page.quote(name) }
}

// Returns the text that it quoted, if any.
fn show_value(edit page: Page, written: Str, step: Step, detector: Detector) -> Text? {
  text = printable(written, step, detector) else return withhold(edit page, hidden)
  page.quote(text)
  text
}

fn withhold(edit page: Page, placeholder: Literal) -> Text? {
  page.say(placeholder)
  none
}

// Returns a value as the report may show it, or none if it has to be hidden.
fn printable(written: Str, step: Step, detector: Detector) -> Text? {
  // The reply to an unlock may have the passphrase in a form that can't be recognized, such as hex.
  if step.request is :unlock(_) and written is not "ok" | "denied" { return none }

  escaped = error.printable(written, Int.max_value())
  is_unsafe = detector.finds_remnant(written)
    or (escaped != written and detector.finds_remnant(escaped))
    or lists_passphrase(written, detector)
  if is_unsafe { none } else { escaped }
}

// Text that wasn't read as fields may still look like them, as `arg=open arg=sesame` does.
fn lists_passphrase(text: Str, detector: Detector) -> Bool {
  if not text.has('=') { return false }

  pairs = text.words().map(word => word.cut('='))
  values = replies.loose_values(text)
  detector.finds_remnant(pairs.map(((name, _)) => name).join(" "))
    or detector.finds_remnant(pairs.map(((name, value)) => value else name).join(" "))
    or detector.finds_remnant(values.join(" "))
    or detector.finds_remnant_wrapped(values.map(value => value[..]))
}
