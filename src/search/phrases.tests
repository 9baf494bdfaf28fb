table Symbol | text: Str {
  a          | "a"
  b          | "b"
  hyphen     | "-"
  space      | " "
}

type Short = List<Symbol> where it.size <= 5

fn spell(symbols: [Symbol]) -> Text { symbols.map(symbol => symbol.text).join("") }

// Tries every length for each gap.
fn is_written_as(phrase: Str, text: Str) -> Bool {
  if phrase.is_empty() { return text.is_empty() }
  if phrase[0] != ' ' {
    return text.get(0) == phrase[0] and is_written_as(phrase[1..], text[1..])
  }

  is_written_as(phrase[1..], text)
    or (text.get(0) is some('-' | ' ') and is_written_as(phrase, text[1..]))
}

test "the count agrees with trying each phrase at each place" (
  drawn: List<Short>,
  symbols: List<Symbol>,
) {
  wanted = Set.of(drawn.map(phrase => spell(phrase).words().list().join(" ")))
  text = spell(symbols)
  var phrases = Phrases.new(), total = 0
  for phrase in wanted {
    phrases.add(phrase)
    for end in 1..=text.size {
      starts = List.filled_by(end, start => start)
      total += Int(starts.any(start => is_written_as(phrase, text[start..end])))
    }
  }

  expect phrases.count_in(text) == total
}
