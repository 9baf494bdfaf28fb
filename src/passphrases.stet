// The only module that can see inside a passphrase.
import net
import ./bus { Bus }
import ./replies

pub sealed Hidden to Bus.unlock
pub type Passphrase = Hidden<Text>

// Only claims can call this, so it gives the program no way to read a passphrase.
pub spec fn text_of(passphrase: Passphrase) -> Str { revealed(passphrase) }

fn revealed(passphrase: Passphrase) -> Str { reveal passphrase }

pub fn seal(take text: Text) -> Passphrase {
  claim text_of(result) == text

  Hidden(text)
}

pub fn are_same(a: Passphrase, b: Passphrase) -> Bool { reveal a == reveal b }

// This is the only place where a passphrase leaves the program.
pub fn send_unlock(connection: net.Conn, header: Str, passphrase: Passphrase) {
  connection.add("{header} UNLOCK {reveal passphrase}\n")
}

pub fn is_unlock_with(passphrase: Passphrase, request: [u8]) -> Bool {
  claim result == (request == "UNLOCK ".bytes + text_of(passphrase).bytes)

  request == "UNLOCK {reveal passphrase}".bytes
}

// This many bytes in a row count as part of a passphrase. With fewer, ordinary words would too.
const fragment_size = 8

// The ways that the passphrases may be spelled in a reply, all in lower case.
type Spellings { whole: Set<Text> = Set(), fragments: Set<List<u8>> = Set() }

// Recognizes passphrases in other text. The seal only protects the copy that we send, and an
// instrument may send one back, as in an error message or a command history.
pub type Detector { spellings: Hidden<Spellings> }

spec fn lowered_core(passphrase: Passphrase) -> [u8] { text_of(passphrase).trim().lower_ascii() }

// Whether the text has the passphrase in it, whatever the case of its ASCII letters, and with or
// without the spaces at its ends. A recording can't have a passphrase that's all spaces.
pub spec fn appears_in(passphrase: Passphrase, text: Str) -> Bool {
  core = lowered_core(passphrase)
  core.size > 0 and text.lower_ascii().contains(core)
}

pub spec fn Detector.knows(self, passphrase: Passphrase) -> Bool {
  any spelling in @revealed().whole { spelling.bytes == lowered_core(passphrase) }
}

fn Detector.revealed(self) -> read Spellings { reveal @spellings }

pub fn Detector.new() -> Detector { Detector { spellings: Hidden(Spellings {}) } }

pub fn Detector.add(edit self, passphrase: Passphrase) {
  claim @knows(passphrase)
  claim every other: Passphrase {
    if (old self).knows(other) { @knows(other) }
  }

  plain = (reveal passphrase).trim().lower_ascii()
  edit spellings = reveal @spellings
  unquoted = plain.trim_chars(`"`)  // An instrument may take the quotes off `UNLOCK "sesame"`.
  for spelling in [copy plain, copy unquoted, replies.escape(plain), replies.escape(unquoted)] {
    spellings.whole.add(spelling)
    for end in fragment_size..=spelling.size {
      spellings.fragments.add(spelling.bytes[end - fragment_size..end])
    }
  }
}

// Returns how many times a whole passphrase appears.
pub fn Detector.count(self, text: Str) -> Int {
  claim every known: Passphrase {
    if @knows(known) and appears_in(known, text) { result > 0 }
  }

  lowered = text.lower_ascii()
  var total = 0
  for spelling in reveal @spellings.whole {
    invariant total >= 0

    total += lowered.count(spelling)
  }

  total
}

// Returns how many places in the text have a part of a passphrase, which may overlap. A part that
// starts or ends with a separator is left out, since it needn't reach into a neighboring word.
pub fn Detector.count_fragments(self, text: Str, separators: AsciiSet) -> Int {
  lowered = text.lower_ascii()
  var total = 0
  for end in fragment_size..=lowered.size {
    part = lowered.bytes[end - fragment_size..end]
    if separators.has(part[0]) or separators.has(part[fragment_size - 1]) { continue }
    if reveal @spellings.fragments.has(part) { total += 1 }
  }

  total
}

// Returns whether the text has a passphrase, or a part of one, as a truncated echo would.
pub fn Detector.finds_trace(self, text: Str) -> Bool {
  claim every known: Passphrase {
    if @knows(known) and appears_in(known, text) { result }
  }

  lowered = text.lower_ascii()
  for end in fragment_size..=lowered.size {
    if reveal @spellings.fragments.has(lowered.bytes[end - fragment_size..end]) { return true }
  }

  @count(text) > 0
}
