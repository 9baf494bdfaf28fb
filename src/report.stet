// Words the report. hiding.stet decides what it may show of the text from a file or the bus, and
// only `show` puts that on the page. A step's command is never shown, since it could be a
// misspelled unlock.
import ./hiding { Screen, is_safe }
import ./listing { FieldMismatch, Listed }
import ./numbers { Number }
import ./pages { Page }
import ./passphrases { Detector }
import ./recording { Step }
import ./replay { Stop }
import ./replies { Reply }
import ./tolerances { Tolerances }
import ./verdict { Finding, Outcome, Verdict }

// What all of a report's lines are written from.
type Writer {
  steps: [Step],
  tolerances: read Tolerances,
  detector: read Detector,
  shows_drift: Bool,
}

// What may be shown of a step's two replies.
type Screens { recorded: Screen, seen: Screen }

table heading(outcome: Outcome) -> Literal {
  :matched    => "PASSED"
  :mismatched => "FAILED"
  :stopped    => "STOPPED"
}

spec fn mismatch_count(findings: [Finding]) -> Int {
  findings.sum(finding => if finding.difference is :fields(_, names) { names.size } else { 1 })
}

pub fn write(
  verdict: Verdict,
  steps: [Step],
  tolerances: Tolerances,
  detector: Detector,
  shows_drift: Bool = false,
  repeats: Int = 0,
) -> Page {
  claim before Page.quote(_, text) { is_safe(text, detector) }
  claim never uses Page.quote except [show]

  claim if not shows_drift { write_drift never called }

  // There's a line for each mismatch and for a stop, and they're counted in the last one.
  claim every finding in verdict.findings {
    match finding.difference {
      :malformed(reply) => Writer.write_malformed(index: finding.index, reply: reply) called
      :fields(seen, names) =>
        Writer.write_fields(index: finding.index, seen: seen, names: names) called
    }
  }

  claim Writer.start_line.calls.size
    == mismatch_count(verdict.findings) + Int(verdict.stop is not none)
  claim if verdict.stop is some(stop) {
    Writer.write_stop(index: verdict.answered, stop: stop) called
  }

  claim write_summary called
  claim before write_summary(_, outcome, answered, total, mismatches, ignored, repeated) {
    outcome == verdict.outcome()
      and answered == verdict.answered
      and total == steps.size
      and mismatches == mismatch_count(verdict.findings)
      and ignored == verdict.ignored
      and repeated == repeats
  }

  writer = Writer { steps, tolerances, detector, shows_drift }
  var page = Page.new(), mismatches = 0
  for finding in verdict.findings {
    match finding.difference {
      :malformed(reply) => {
        writer.write_malformed(edit page, finding.index, reply)
        mismatches += 1
      }
      :fields(seen, names) => {
        writer.write_fields(edit page, finding.index, seen, names)
        mismatches += names.size
      }
    }
  }

  if verdict.stop is some(stop) { writer.write_stop(edit page, verdict.answered, stop) }

  write_summary(
    edit page,
    verdict.outcome(),
    verdict.answered,
    steps.size,
    mismatches,
    verdict.ignored,
    repeats,
  )
  page
}

fn write_summary(
  edit page: Page,
  outcome: Outcome,
  answered: Int,
  steps: Int,
  mismatches: Int,
  ignored: Int,
  repeats: Int,
) {
  page.say(heading(outcome))
  page.say(": ")
  page.say_count(answered)
  page.say(" of ")
  page.say_count_of(steps, "step", "steps")
  page.say(" answered, ")
  page.say_count_of(mismatches, "mismatch", "mismatches")
  if ignored > 0 {
    page.say(", ")
    page.say_count_of(ignored, "difference ignored", "differences ignored")
  }

  if repeats > 0 {
    page.say(", ")
    page.say_count_of(repeats, "reply repeated", "replies repeated")
  }

  page.say("\n")
}

fn Writer.start_line(self, edit page: Page, index: Size) {
  step = @steps[index]
  page.say("step ")
  page.say_number(index + 1)
  page.say(" (line ")
  page.say_number(step.line)
  page.say("), ")
  show(edit page, hiding.shown_label(step.instrument, @detector))
  page.say(": ")
}

fn Writer.write_stop(self, edit page: Page, index: Size, stop: Stop) {
  @start_line(edit page, index)
  match stop {
    :locked => page.say("not sent, because the instrument hasn't accepted its unlock")
    :lost(loss) => page.say(loss.message)
  }

  page.say("\n")
}

fn Writer.write_malformed(self, edit page: Page, index: Size, reply: [u8]) {
  step = @steps[index]
  @start_line(edit page, index)
  page.say("malformed reply: expected [")
  show(edit page, Screen.of_reply(step, step.reply, [], @detector).shown_value(step.reply.written))
  page.say("], saw [")
  show(edit page, Screen.of_malformed_reply(step, @detector).shown_value(reply.utf8_lossy()))
  page.say("]\n")
}

fn Writer.write_fields(self, edit page: Page, index: Size, seen: Reply, names: [Text]) {
  claim Writer.start_line.calls.size == names.size

  // A drift only comes from the two values that its own line shows, so it tells nothing new.
  claim before write_drift(_, wanted, got) {
    last Writer.write_values returned shown and shown.0 == some(wanted) and shown.1 == some(got)
  }

  step = @steps[index]
  fields = names.map(name => FieldMismatch.of(name, step, seen, @tolerances))
  screens = Screens {
    recorded: Screen.of_reply(
      step,
      step.reply,
      fields.filter_map(field => field.recorded),
      @detector,
    ),
    seen: Screen.of_reply(step, seen, fields.filter_map(field => field.seen), @detector),
  }

  for field in fields {
    @start_line(edit page, index)
    write_name(edit page, field, screens)
    shown = @write_values(edit page, field, screens)

    // With one value and the drift, a reader could work out the other, so both have to be shown.
    if @shows_drift and not field.is_marked_as_text() and shown is (some(wanted), some(got)) {
      write_drift(edit page, wanted, got, screens.seen)
    }

    page.say("\n")
  }
}

// A name that wasn't recorded is the instrument's own text, just as a value is.
fn write_name(edit page: Page, field: FieldMismatch, screens: Screens) {
  if field.is_recorded {
    show(edit page, screens.recorded.shown_label(field.name))
  } else {
    show(edit page, screens.seen.shown_value(field.name))
  }

  page.say(": ")
}

// Returns the recorded and the seen value or point, each only if the line shows it.
fn Writer.write_values(
  self,
  edit page: Page,
  field: FieldMismatch,
  screens: Screens,
) -> (Text?, Text?) {
  claim if result.0 is some(expected) { Page.quote(text: expected) called }
  claim if result.1 is some(saw) { Page.quote(text: saw) called }

  if field.comparison is some(:other_size(wanted, got)) {
    page.say("expected ")
    page.say_count(wanted)
    page.say(" points, saw ")
    page.say_count(got)
    return (none, none)
  }

  if field.comparison is some(:out_of_tolerance(count, total, first)) {
    page.say_count(count)
    page.say(" of ")
    page.say_count(total)
    page.say(" points out of tolerance, first at point ")
    page.say_number(first + 1)
    page.say(": ")
  }

  page.say("expected ")
  expected = write_listed(edit page, field.recorded, screens.recorded)
  if field.tolerance() is some(tolerance) {
    page.say(" within ")
    show(edit page, hiding.shown_label(tolerance, @detector))
  }

  page.say(", saw ")
  (expected, write_listed(edit page, field.seen, screens.seen))
}

// Returns the text that it showed, if any.
fn write_listed(edit page: Page, listed: Listed?, screen: Screen) -> Text? {
  value = listed else {
    page.say("<no such field>")
    return none
  }

  text = screen.shown_listed(value)
  show(edit page, text)
  text
}

// Writes nothing unless both values are numbers. There's no `off by <hidden>`, which would tell
// that the drift spells a passphrase.
fn write_drift(edit page: Page, recorded: Str, seen: Str, screen: Screen) {
  claim before Page.quote(_, text) {
    Number.parse(recorded) is some(wanted)
      and Number.parse(seen) is some(got)
      and numbers.is_drift(text, wanted, got)
  }

  wanted = Number.parse(recorded) else return
  got = Number.parse(seen) else return
  drift = numbers.drift_between(wanted, got) else panic("equal numbers aren't a mismatch")
  if screen.shown_drift(drift) is some(text) {
    page.say(", off by ")
    show(edit page, text)
  }
}

fn show(edit page: Page, shown: Str?) {
  if shown is some(text) { page.quote(text) } else { page.say("<hidden>") }
}
