// The forms in which an instrument may send a passphrase back. Both searches get theirs from here.
import unicode
import ../replies
import ./phrases { is_word_character }

pub type Forms {
  pub readonly plain: Text,  // as it was sent, but trimmed and with its ASCII letters in lower case
  written: Set<Text>,        // as a reply may write that: with or without quotes, escaped or not
  words: Text?,              // its words alone, unless it's mostly symbols
}
  claim @written.has(@plain)

pub fn Forms.of(passphrase: Str) -> Forms {
  claim result.plain == passphrase.trim().lower_ascii()

  plain = passphrase.trim().lower_ascii()
  unquoted = plain.trim_chars(`"`)  // An instrument may take the quotes off `UNLOCK "sesame"`.
  written = Set.of([copy plain, copy unquoted, replies.escape(plain), replies.escape(unquoted)])

  // Words don't give away a passphrase that's mostly symbols, and the p of `p@$$` is everywhere.
  words = words_of(plain)
  letters = words.replace(" ", "").char_count()
  is_mostly_words = 2 * letters >= plain.words().list().join("").char_count()
  Forms { plain, written, words: if is_mostly_words { words } else { none } }
}

// Returns the forms to search for byte for byte, so its words are either all parted or all joined.
pub fn Forms.spellings(self) -> List<Text> {
  claim result.has(@plain)

  var spellings = @written.keys()
  if @words is some(words) {
    _ = spellings.push_unique(words)
    _ = spellings.push_unique(words.replace(" ", ""))
  }

  spellings
}

// Returns the forms as phrases, in which a space stands for a gap of any kind.
pub fn Forms.phrases(self) -> Set<Text> {
  var found = Set.of(@written.map(spelling => phrase_of(spelling)))
  if @words is not none { found.add(words_of(fold_case(@plain))) }
  found
}

// Returns a spelling's words, between the symbols that it starts and ends with.
fn phrase_of(spelling: Str) -> Text {
  folded = fold_case(spelling)
  (start, rest) = unicode.split_prefix_where(folded, c => not is_word_character(c))
  (middle, end) = unicode.split_suffix_where(rest, c => not is_word_character(c))
  unicode.words("{start}{words_of(middle)}{end}").join(" ")
}

// Returns just the letters and digits, in lower case, with one space wherever anything else parted
// them.
pub fn words_of(text: Str) -> Text {
  var words = "", is_in_gap = false
  words.reserve(text.size)
  for c in unicode.name_key(text).chars {
    if is_word_character(c) {
      if is_in_gap and not words.is_empty() { words.push(' ') }
      words.push_char(c)
    }

    is_in_gap = not is_word_character(c)
  }

  words
}

// Unicode folds İ to an i and a loose dot, which would part its word.
pub fn fold_case(text: Str) -> Text { unicode.name_key(text).replace("i\u{307}", "ı") }
