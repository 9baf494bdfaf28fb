// Recognizes passphrases in other text. The seal only protects the copy that we send, and an
// instrument may send one back, as in an error message or a command history.
//
// There are two searches, and a text has a passphrase if either finds one.
// - `Spellings` is exact, and simple enough to prove, so every claim here rests on it alone. Only
//   it finds a fragment that ends in a gap, as `got correct ...` has of `correct horse`, or one
//   that's made of the symbols between two words.
// - `Phrasings` is loose, and only tested. Only it finds a passphrase whose gaps come back in
//   different ways, as in `RedFox_42`, one with a Turkish i in another case, or one that wraps.
part of passphrases

import ./search/forms { Forms }
import ./search/phrasings { Phrasings }
import ./search/spellings { Spellings }

// Both searches hold the passphrases' text, so they're sealed too.
pub type Detector { spellings: Hidden<Spellings>, phrasings: Hidden<Phrasings> }

spec fn lowered_core(passphrase: Passphrase) -> [u8] { text_of(passphrase).trim().lower_ascii() }

// Whether the text has the passphrase in it, whatever the case of its ASCII letters, and with or
// without the spaces at its ends. A recording can't have a passphrase that's all spaces.
pub spec fn appears_in(passphrase: Passphrase, text: Str) -> Bool {
  core = lowered_core(passphrase)
  core.size > 0 and text.lower_ascii().contains(core)
}

pub spec fn Detector.knows(self, passphrase: Passphrase) -> Bool {
  @revealed().has(lowered_core(passphrase))
}

fn Detector.revealed(self) -> read Spellings { reveal @spellings }

pub fn Detector.new() -> Detector {
  Detector { spellings: Hidden(Spellings.new()), phrasings: Hidden(Phrasings.new()) }
}

pub fn Detector.add(edit self, passphrase: Passphrase) {
  claim @knows(passphrase)
  claim every other: Passphrase {
    if (old self).knows(other) { @knows(other) }
  }

  its_forms = Forms.of(reveal passphrase)
  edit exact = reveal @spellings
  exact.add(its_forms)
  edit loose = reveal @phrasings
  loose.add(its_forms)
}

// Returns whether the text has a whole passphrase.
pub fn Detector.finds_whole(self, text: Str) -> Bool {
  claim every known: Passphrase {
    if @knows(known) and appears_in(known, text) { result }
  }

  reveal @spellings.finds_whole(text) or reveal @phrasings.finds_whole(text)
}

// Returns whether the text has a remnant: a whole passphrase, or eight bytes in a row of one.
pub fn Detector.finds_remnant(self, text: Str) -> Bool {
  claim every known: Passphrase {
    if @knows(known) and appears_in(known, text) { result }
  }

  reveal @spellings.finds_remnant(text) or reveal @phrasings.finds_remnant(text)
}

// Returns whether the text has a remnant that isn't inside any one of its pieces.
pub fn Detector.finds_remnant_across(self, text: Str, pieces: [Str]) -> Bool {
  reveal @spellings.finds_remnant_across(text, pieces)
    or reveal @phrasings.finds_remnant_across(text, pieces)
}

// Returns whether a remnant, other than a short PIN, runs on from one line to the next, as on a
// display that wraps.
pub fn Detector.finds_remnant_wrapped(self, lines: [Str]) -> Bool {
  reveal @phrasings.finds_remnant_wrapped(lines)
}
