// Decides what the report may show of the text that comes from a file or the bus. Each `shown_`
// function returns the text to print, or none if it has to be hidden.
import error
import ./listing { Listed }
import ./passphrases { Detector, Passphrase }
import ./recording { Step }
import ./replies { Reply }

pub spec fn is_safe(text: Str, detector: Detector) -> Bool {
  every known: Passphrase {
    if detector.knows(known) { not passphrases.appears_in(known, text) }
  }
}

// For the user's own words: an instrument, a recorded field's name or a tolerance. Sharing a few
// letters with a passphrase doesn't hide one.
pub fn shown_label(label: Str, detector: Detector) -> Str? {
  from label

  if detector.finds_whole(label) { none } else { label }
}

// Decides for one side of a step, which is either its recorded reply or the one that was seen.
pub type Screen {
  detector: read Detector,
  is_for_unlock: Bool,
  // A passphrase is spread over several fields, and none alone would give it away.
  hides_all: Bool,
}

// `listed` is what the step's lines give of this reply, from the top down.
pub fn Screen.of_reply(step: Step, reply: Reply, listed: [Listed], detector: Detector) -> Screen {
  from detector

  hides_all = is_spread_over_reply(reply, detector) or is_spread_down_lines(listed, detector)
  Screen { detector, is_for_unlock: step.request is :unlock(_), hides_all }
}

// A malformed reply has no fields, so it's shown or hidden as one value.
pub fn Screen.of_malformed_reply(step: Step, detector: Detector) -> Screen {
  from detector

  Screen { detector, is_for_unlock: step.request is :unlock(_), hides_all: false }
}

pub fn Screen.shown_label(self, label: Str) -> Str? {
  from label

  if @hides_all { none } else { shown_label(label, @detector) }
}

// The value comes back with its control characters escaped.
pub fn Screen.shown_value(self, written: Str) -> Text? {
  if @hides_all { return none }

  // The reply to an unlock may have the passphrase in a form that can't be recognized, such as hex.
  if @is_for_unlock and written is not "ok" | "denied" { return none }

  escaped = error.printable(written, Int.max_value())
  has_remnant = @detector.finds_remnant(written)
    or (escaped != written and @detector.finds_remnant(escaped))
    or is_spread_over_unparsed_fields(written, @detector)
  if has_remnant { none } else { escaped }
}

// A point is hidden if its whole trace would be, since a passphrase may run across several points.
pub fn Screen.shown_listed(self, listed: Listed) -> Text? {
  if listed is :point(_, trace) and @shown_value(trace) is none { return none }
  @shown_value(listed.written())
}

// A drift from 0 is the seen number in another spelling, so it could have a passphrase that wasn't
// recognized there.
pub fn Screen.shown_drift(self, drift: Str) -> Str? {
  from drift

  if @shown_value(drift) is none { none } else { drift }
}

// An unquoted passphrase such as `my key=42` reads as parts of several fields. Its words may also
// be just the values, as in `arg1=my arg2=key arg3=42`, or just the names.
fn is_spread_over_reply(reply: Reply, detector: Detector) -> Bool {
  names = reply.fields.map((name, _) => name[..])
  values = reply.fields.map((_, value) => Listed.whole(value))
  detector.finds_remnant_across(reply.written, names + values.map(value => value.written()))
    or is_spread_over_values(values, detector)
    or (names.size > 1 and detector.finds_remnant_across(names.join(" "), names))
}

// The report can bring together what a reply kept apart, since it leaves out the fields that match,
// and lists the rest in the recording's order. A reader also skips a value that's hidden anyway.
fn is_spread_down_lines(listed: [Listed], detector: Detector) -> Bool {
  if is_spread_over_values(listed, detector) { return true }
  if listed.size < 3 { return false }

  shown = listed.filter(value => not detector.finds_remnant(value.written()))
  shown.size < listed.size and is_spread_over_values(shown, detector)
}

// The breaks may fall between a passphrase's words, or inside one.
fn is_spread_over_values(values: [Listed], detector: Detector) -> Bool {
  if values.size < 2 { return false }

  written = values.map(value => value.written())
  detector.finds_remnant_across(written.join(" "), written)
    or detector.finds_remnant_wrapped(values.map(value => value.without_quotes()))
}

// A malformed reply or a value in quotes may still look like fields, as `arg=open arg=sesame` does.
// There's no telling whether a quote in it holds one value or more fields, so it's divided both
// ways.
fn is_spread_over_unparsed_fields(text: Str, detector: Detector) -> Bool {
  if not text.has('=') { return false }

  // Dividing it at every blank finds `open sesame` in `last="arg=open arg=sesame"`.
  pairs = text.words().map(word => word.cut('='))
  if detector.finds_remnant(pairs.map(((name, _)) => name).join(" "))
      or detector.finds_remnant(pairs.map(((name, value)) => value else name).join(" ")) {
    return true
  }

  // Keeping each value in quotes whole finds `pw=abc 42` in `a="UNLOCK pw=abc" b="42"`.
  values = replies.loose_values(text)
  detector.finds_remnant(values.join(" "))
    or detector.finds_remnant_wrapped(values.map(value => value[..]))
}
