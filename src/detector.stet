// Recognizes passphrases in other text.
part of passphrases

import unicode
import ./search/phrases { Phrases, is_word_character }
import ./search/forms { Forms, fold_case, words_of }

// This many bytes in a row count as part of a passphrase. With fewer, ordinary words would too.
const fragment_size = 8

// A name with this many bytes of a passphrase's start counts as having all of it. That keeps the
// search quick, however long the passphrase is.
const longest_phrase = 64

// What stands between the names and the values of a reply.
const separators = ascii_set(" \t=")

// The ways that the passphrases may be spelled in a reply, all in lower case. These are searched
// for byte for byte, so a fragment may start or end in a gap or a character.
type Spellings { by_size: Map<Int, Set<List<u8>>> = Map(), fragments: Set<List<u8>> = Set() }

// The passphrases as phrases, in which each gap between two words may come back in its own way.
type Phrasings {
  wholes: Phrases = Phrases.new(),
  parts: Phrases = Phrases.new(),
  short_pins: Phrases = Phrases.new(),  // not in `parts`, since two readings often make one
  added: Set<Text> = Set(),             // A session may send one passphrase many times.
}

spec fn Spellings.has(self, wanted: [u8]) -> Bool {
  @by_size.get(wanted.size) is some(group) and group.has(wanted)
}

// Recognizes passphrases in other text. The seal only protects the copy that we send, and an
// instrument may send one back, as in an error message or a command history.
pub type Detector { spellings: Hidden<Spellings>, phrasings: Hidden<Phrasings> }

spec fn lowered_core(passphrase: Passphrase) -> [u8] { text_of(passphrase).trim().lower_ascii() }

// Whether the text has the passphrase in it, whatever the case of its ASCII letters, and with or
// without the spaces at its ends. A recording can't have a passphrase that's all spaces.
pub spec fn appears_in(passphrase: Passphrase, text: Str) -> Bool {
  core = lowered_core(passphrase)
  core.size > 0 and text.lower_ascii().contains(core)
}

pub spec fn Detector.knows(self, passphrase: Passphrase) -> Bool {
  @revealed().has(lowered_core(passphrase))
}

fn Detector.revealed(self) -> read Spellings { reveal @spellings }

pub fn Detector.new() -> Detector {
  Detector { spellings: Hidden(Spellings {}), phrasings: Hidden(Phrasings {}) }
}

pub fn Detector.add(edit self, passphrase: Passphrase) {
  claim @knows(passphrase)
  claim every other: Passphrase {
    if (old self).knows(other) { @knows(other) }
  }

  ways = Forms.of(reveal passphrase)
  edit spellings = reveal @spellings
  for spelling in ways.spellings() { spellings.add(spelling) }
  edit phrasings = reveal @phrasings
  phrasings.add(ways)
}

fn Phrasings.add(edit self, ways: Forms) {
  if not @added.add(ways.plain) { return }

  for phrase in ways.phrases() {
    @wholes.add(with_plain_i(phrase.first_bytes(longest_phrase)))
    edit parts = if is_short_pin(phrase) { @short_pins } else { @parts }
    for part in parts_of(phrase) { parts.add(with_plain_i(part)) }
  }
}

fn is_short_pin(phrase: Str) -> Bool {
  digits = phrase.replace(" ", "").char_list()
  digits.size < 8 and digits.all(c => unicode.is_digit(c))
}

fn Spellings.add(edit self, spelling: Str) {
  claim @has(spelling.bytes)
  claim every other: Passphrase {
    if (old self).has(lowered_core(other)) { @has(lowered_core(other)) }
  }

  @by_size.get_or_insert(spelling.size, Set()).add(spelling.bytes)
  for end in fragment_size..=spelling.size {
    @fragments.add(spelling.bytes[end - fragment_size..end])
  }
}

// Turkish pairs i with İ and ı with I, so all four count as one letter. A phrase is cut into parts
// before this shortens it.
fn with_plain_i(folded: Str) -> Text { folded.replace("ı", "i") }

// Returns each fragment of a phrase, widened until it neither starts nor ends in a gap or a
// character. A shorter phrase is its own only part.
fn parts_of(phrase: Str) -> List<Str> {
  List.filled_by(max(phrase.size - fragment_size, 0) + 1, at => {
    var start = at, end = min(at + fragment_size, phrase.size)
    while start > 0 and (not phrase.is_boundary(start) or phrase[start] == ' ') { start -= 1 }
    while end < phrase.size and (not phrase.is_boundary(end) or phrase[end - 1] == ' ') { end += 1 }
    phrase[start..end]
  })
}

// A % may start an escape, as in `open%20sesame`, or be a gap, as in `open%case`, or both may
// happen.
type Decoding = as_written | spaces | escapes

fn decodings(text: Str) -> [Decoding] {
  if text.has('%') { Decoding.all[..] } else { Decoding.all[..1] }
}

// Returns a text as it's searched for phrases.
fn Decoding.key(self, text: Str) -> Text {
  // Most of a report is ASCII, for which this is the same and quicker.
  if self is :as_written and text.is_ascii() { return text.lower_ascii() }

  with_plain_i(match self {
    :as_written => fold_case(text)
    :spaces => fold_case(text.replace("%20", " "))
    :escapes => fold_case(text.bytes.percent_decode_lenient().utf8_lossy())
  })
}

// A text is searched as it is, and as words, since `open_sesame` gives away `open sesame`.
fn views(text: Str) -> [Text; 2] {
  words = if text.has('%') {
    words_of(text.bytes.percent_decode_lenient().utf8_lossy())
  } else {
    words_of(text)
  }

  [text.lower_ascii(), words]
}

// Returns how many times a whole passphrase appears in a view.
fn Detector.count_whole(self, view: Str) -> Int {
  claim every known: Passphrase {
    core = lowered_core(known)
    if @knows(known) and core.size > 0 and view.contains(core) { result > 0 }
  }

  var total = 0
  for size, group in reveal @spellings.by_size {
    invariant total >= 0
    invariant every known: Passphrase {
      core = lowered_core(known)
      if @knows(known) and core.size > 0 and view.contains(core) and not _rest.has(core.size) {
        total > 0
      }
    }

    if size > 0 { total += count_any_of(group, size, view) }
  }

  total
}

// Searches for each spelling or looks up each place, whichever is less work, so that neither many
// passphrases nor a long one is slow.
fn count_any_of(spellings: Set<List<u8>>, size: Int, text: Str) -> Int {
  require size > 0
  claim result >= 0
  claim every spelling in spellings {
    if spelling.size == size and text.contains(spelling) { result > 0 }
  }

  var total = 0
  if spellings.size <= size {
    for spelling in spellings {
      total += text.count(spelling.utf8() else panic("a spelling is text"))
    }
  } else {
    for start in 0..text.size - size + 1 {
      invariant every spelling in spellings {
        every earlier in 0..start {
          if spelling.size == size and appears_at(text, spelling, earlier) { total > 0 }
        }
      }

      if spellings.has(text.bytes[start..start + size]) { total += 1 }
    }
  }

  total
}

// Returns how many places in a view have a part of a passphrase that `counts` accepts.
fn Detector.count_fragments(self, view: Str, counts: fn([u8]) -> Bool) -> Int {
  var total = 0
  for end in fragment_size..=view.size {
    part = view.bytes[end - fragment_size..end]
    if counts(part) and reveal @spellings.fragments.has(part) { total += 1 }
  }

  total
}

// Returns whether the text has a whole passphrase.
pub fn Detector.finds_whole(self, text: Str) -> Bool {
  claim every known: Passphrase {
    if @knows(known) and appears_in(known, text) { result }
  }

  views(text).any(view => @count_whole(view) > 0)
    or decodings(text).any(decoding => reveal @phrasings.wholes.count_in(decoding.key(text)) > 0)
}

// Returns whether the text has a passphrase, or a fragment of one, as a truncated echo would.
pub fn Detector.finds_remnant(self, text: Str) -> Bool {
  claim every known: Passphrase {
    if @knows(known) and appears_in(known, text) { result }
  }

  views(text).any(view => {
    @count_whole(view) > 0 or @count_fragments(view, _ => true) > 0
  }) or decodings(text).any(decoding => @count_parts(decoding.key(text)) > 0)
}

fn Detector.count_parts(self, key: Str) -> Int {
  reveal @phrasings.parts.count_in(key) + reveal @phrasings.short_pins.count_in(key)
}

// Returns whether the text has a remnant of a passphrase that isn't inside any one of its pieces.
pub fn Detector.finds_remnant_across(self, text: Str, pieces: [Str]) -> Bool {
  is_found_across(text, pieces, searched => @count_remnants(searched))
    or decodings(text).any(decoding => {
      is_found_across(text, pieces, searched => @count_parts(decoding.key(searched)))
    })
}

// Returns whether a remnant of a passphrase, other than a short PIN, runs on from one line to the
// next, as on a display that wraps. Punctuation beside a break may be the passphrase's own, or the
// display's, so the lines are joined both with it and without.
pub fn Detector.finds_remnant_wrapped(self, lines: [Str]) -> Bool {
  unpadded = lines.map(line => unicode.trim(line))
  bare = lines.map(line => unicode.trim_where(line, c => not is_word_character(c)))
  @finds_part_across(unpadded) or (bare != unpadded and @finds_part_across(bare))
}

fn Detector.finds_part_across(self, pieces: [Str]) -> Bool {
  text = pieces.join("")
  decodings(text).any(decoding => {
    is_found_across(
      text,
      pieces,
      searched => reveal @phrasings.parts.count_in(decoding.key(searched)),
    )
  })
}

fn is_found_across(text: Str, pieces: [Str], count: fn(Str) -> Int) -> Bool {
  found = count(text)
  found > 0 and found > pieces.sum(piece => count(piece))
}

// A part that starts or ends with a separator is left out, since it needn't reach into the next
// piece.
fn Detector.count_remnants(self, text: Str) -> Int {
  views(text).sum(view => {
    @count_whole(view) + @count_fragments(view, part => {
      not separators.has(part[0]) and not separators.has(part[fragment_size - 1])
    })
  })
}
