// The loose search, which looks for the passphrases as phrases, so that each gap between two words
// may come back in its own way. detector.stet says why there are two.
import unicode
import ./forms { Forms, fold_case }
import ./phrases { Phrases, is_word_character }
import ./remnants { fragment_size, is_found_across }

// A name with this many bytes of a passphrase's start counts as having all of it. That keeps the
// search quick, however long the passphrase is.
const longest_phrase = 64

// A PIN with fewer digits than this is short, and two readings side by side often make it.
const long_pin_digits = 8

pub type Phrasings {
  wholes: Phrases,
  fragments: Phrases,   // Every phrase has one, so a search for remnants can leave out `wholes`.
  short_pins: Phrases,  // their fragments, which are kept apart since a wrapped one doesn't count
  added: Set<Text>,     // A session may send one passphrase many times.
}

pub fn Phrasings.new() -> Phrasings {
  Phrasings {
    wholes: Phrases.new(),
    fragments: Phrases.new(),
    short_pins: Phrases.new(),
    added: Set(),
  }
}

pub fn Phrasings.add(edit self, passphrase: Forms) {
  if not @added.add(passphrase.plain) { return }

  for phrase in passphrase.phrases() {
    @wholes.add(with_plain_i(phrase.first_bytes(longest_phrase)))
    edit fragments = if is_short_pin(phrase) { @short_pins } else { @fragments }
    for fragment in fragments_of(phrase) { fragments.add(with_plain_i(fragment)) }
  }
}

fn is_short_pin(phrase: Str) -> Bool {
  digits = phrase.replace(" ", "").char_list()
  digits.size < long_pin_digits and digits.all(c => unicode.is_digit(c))
}

// Returns each fragment of a phrase, widened until it neither starts nor ends in a gap or a
// character. A shorter phrase is its own only fragment.
fn fragments_of(phrase: Str) -> List<Str> {
  List.filled_by(max(phrase.size - fragment_size, 0) + 1, at => {
    var start = at, end = min(at + fragment_size, phrase.size)
    while start > 0 and (not phrase.is_boundary(start) or phrase[start] == ' ') { start -= 1 }
    while end < phrase.size and (not phrase.is_boundary(end) or phrase[end - 1] == ' ') { end += 1 }
    phrase[start..end]
  })
}

// Turkish pairs i with İ and ı with I, so all four count as one letter. A phrase is cut into
// fragments before this shortens it.
fn with_plain_i(folded: Str) -> Text { folded.replace("ı", "i") }

// A % may start an escape, as in `open%20sesame`, or be a gap, as in `open%case`, or both may
// happen.
type View = as_written | spaces_decoded | all_decoded

fn views_of(text: Str) -> [View] {
  if text.has('%') { View.all[..] } else { View.all[..1] }
}

fn View.prepare(self, text: Str) -> Text {
  // Most of a report is ASCII, for which this is the same and quicker.
  if self is :as_written and text.is_ascii() { return text.lower_ascii() }

  with_plain_i(match self {
    :as_written => fold_case(text)
    :spaces_decoded => fold_case(text.replace("%20", " "))
    :all_decoded => fold_case(text.bytes.percent_decode_lenient().utf8_lossy())
  })
}

pub fn Phrasings.finds_whole(self, text: Str) -> Bool {
  views_of(text).any(view => @wholes.count_in(view.prepare(text)) > 0)
}

pub fn Phrasings.finds_remnant(self, text: Str) -> Bool {
  views_of(text).any(view => @count_remnants(view.prepare(text), with_short_pins: true) > 0)
}

pub fn Phrasings.finds_remnant_across(
  self,
  text: Str,
  pieces: [Str],
  with_short_pins: Bool = true,
) -> Bool {
  views_of(text).any(view => {
    is_found_across(
      text,
      pieces,
      searched => @count_remnants(view.prepare(searched), with_short_pins),
    )
  })
}

// Punctuation beside a break may be the passphrase's own, or the display's, so the lines are joined
// both with it and without.
pub fn Phrasings.finds_remnant_wrapped(self, lines: [Str]) -> Bool {
  unpadded = lines.map(line => unicode.trim(line))
  if @finds_remnant_across(unpadded.join(""), unpadded, with_short_pins: false) { return true }

  bare = lines.map(line => unicode.trim_where(line, c => not is_word_character(c)))
  bare != unpadded and @finds_remnant_across(bare.join(""), bare, with_short_pins: false)
}

fn Phrasings.count_remnants(self, prepared: Str, with_short_pins: Bool) -> Int {
  @fragments.count_in(prepared) + if with_short_pins { @short_pins.count_in(prepared) } else { 0 }
}
