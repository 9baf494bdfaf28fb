// The exact search, which looks for the passphrases' spellings byte for byte. detector.stet says
// why there are two.
import ./forms { Forms, words_of }
import ./remnants { fragment_size, is_found_across }

pub type Spellings {
  wholes: Map<Int, Set<List<u8>>>,  // by their size
  fragments: Set<List<u8>>,         // These may start or end in a gap or a character.
}

pub spec fn Spellings.has(self, wanted: [u8]) -> Bool {
  @wholes.get(wanted.size) is some(group) and group.has(wanted)
}

pub fn Spellings.new() -> Spellings { Spellings { wholes: Map(), fragments: Set() } }

pub fn Spellings.add(edit self, passphrase: Forms) {
  claim @has(passphrase.plain.bytes)
  claim every known: [u8] {
    if (old self).has(known) { @has(known) }
  }

  for spelling in passphrase.spellings() { @add_spelling(spelling) }
}

fn Spellings.add_spelling(edit self, spelling: Str) {
  claim @has(spelling.bytes)
  claim every known: [u8] {
    if (old self).has(known) { @has(known) }
  }

  @wholes.get_or_insert(spelling.size, Set()).add(spelling.bytes)
  for end in fragment_size..=spelling.size {
    @fragments.add(spelling.bytes[end - fragment_size..end])
  }
}

// A text is searched as it is, and as words, since `open_sesame` gives away `open sesame`.
fn views_of(text: Str) -> [Text; 2] {
  words = if text.has('%') {
    words_of(text.bytes.percent_decode_lenient().utf8_lossy())
  } else {
    words_of(text)
  }

  [text.lower_ascii(), words]
}

pub fn Spellings.finds_whole(self, text: Str) -> Bool {
  claim every known: [u8] {
    if @has(known) and known.size > 0 and text.lower_ascii().contains(known) { result }
  }

  views_of(text).any(view => @count_wholes(view) > 0)
}

pub fn Spellings.finds_remnant(self, text: Str) -> Bool {
  claim every known: [u8] {
    if @has(known) and known.size > 0 and text.lower_ascii().contains(known) { result }
  }

  views_of(text).any(view => @count_wholes(view) > 0 or @count_fragments(view, _ => true) > 0)
}

pub fn Spellings.finds_remnant_across(self, text: Str, pieces: [Str]) -> Bool {
  is_found_across(text, pieces, searched => {
    views_of(searched)
      .sum(view => @count_wholes(view) + @count_fragments(view, has_no_separator_at_ends))
  })
}

// What stands between the names and the values of a reply.
const separators = ascii_set(" \t=")

// A fragment that starts or ends with a separator needn't reach into the next piece.
fn has_no_separator_at_ends(fragment: [u8]) -> Bool {
  not separators.has(fragment[0]) and not separators.has(fragment[fragment_size - 1])
}

// Returns how many places in a view have a fragment that `counts` accepts.
fn Spellings.count_fragments(self, view: Str, counts: fn([u8]) -> Bool) -> Int {
  var total = 0
  for end in fragment_size..=view.size {
    fragment = view.bytes[end - fragment_size..end]
    if counts(fragment) and @fragments.has(fragment) { total += 1 }
  }

  total
}

fn Spellings.count_wholes(self, view: Str) -> Int {
  claim every known: [u8] {
    if @has(known) and known.size > 0 and view.contains(known) { result > 0 }
  }

  var total = 0
  for size, group in @wholes {
    invariant total >= 0
    invariant every known: [u8] {
      if @has(known) and known.size > 0 and view.contains(known) and not _rest.has(known.size) {
        total > 0
      }
    }

    if size > 0 { total += count_any_of(group, size, view) }
  }

  total
}

// Searches for each spelling or looks up each place, whichever is less work, so that neither many
// passphrases nor a long one is slow.
fn count_any_of(spellings: Set<List<u8>>, size: Int, text: Str) -> Int {
  require size > 0
  claim result >= 0
  claim every spelling in spellings {
    if spelling.size == size and text.contains(spelling) { result > 0 }
  }

  var total = 0
  if spellings.size <= size {
    for spelling in spellings {
      total += text.count(spelling.utf8() else panic("a spelling is text"))
    }
  } else {
    for start in 0..text.size - size + 1 {
      invariant every spelling in spellings {
        every earlier in 0..start {
          if spelling.size == size and appears_at(text, spelling, earlier) { total > 0 }
        }
      }

      if spellings.has(text.bytes[start..start + size]) { total += 1 }
    }
  }

  total
}
