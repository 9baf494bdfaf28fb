// Generates passphrases and their echoes, and expects each echo to stay out of the report.
import unicode
import ./replies { Reply }
import ./report { mismatches, report_on }

table Piece | text: Str {
  letter    | "Q"
  digit     | "7"
  space     | " "
  equals    | "="
  quote     | `"`
  backslash | `\`
  control   | "\u{1b}"
}

// Z is in every passphrase and nowhere else, so even a part of one would be noticed.
test "no echo gets into the report, whatever the passphrase" (
  start: List<Piece>,
  end: List<Piece>,
) {
  passphrase = start.map(piece => piece.text).join("") + "Z" + end.map(piece => piece.text).join("")
  for echo in [
    passphrase,
    "a={passphrase}",
    "{passphrase}=1",
    "a=\"{passphrase}\"",
    "a=\"{replies.escape(passphrase)}\"",
  ] {
    expect not report_on("LOG?", "a=1", echo, passphrase).contains("Z")
    if Reply.parse(echo) is not none {
      expect not report_on("LOG?", echo, "a=1", passphrase).contains("Z")
    }
  }
}

table Word | text: Str {
  short    | "z"
  long     | "zq7zq7z"
  cyrillic | "ж"
}

table Gap    | text: Str {
  space      | " "
  spaces     | "  "
  tab        | "\t"
  no_break   | "\u{a0}"
  hyphen     | "-"
  underscore | "_"
  comma      | ","
  equals     | "="
  apostrophe | "'"
  quote      | `"`
  backslash  | `\`
}

// Each word has a Z or a Ж, which nothing else in the report has.
test "no echo gets into the report, whatever stands between its words" (
  drawn: List<(Gap, Word, Gap)>,
  is_in_capitals: Bool,
) {
  if drawn.is_empty() { return }  // There's no passphrase.

  passphrase = drawn.map(((gap, word, _)) => "{gap.text}{word.text}").join("")
  words = drawn.map(((_, word, _)) => {
    if is_in_capitals { unicode.upper(word.text) } else { copy word.text }
  })

  respelled = List.filled_by(words.size, at => "{words[at]}{drawn[at].2.text}").join("")
  for echo in [
    respelled,
    "a={respelled}",
    "a=\"{replies.escape(respelled)}\"",
    "a={respelled.percent_encode()}",
    "a={words.join("")}",
    List.filled_by(words.size, at => "a{at}={words[at]}").join(" "),
    words.map(word => "{word}=1").join(" "),
  ] {
    var reports = [report_on("LOG?", "a=1", echo, passphrase)].list()
    if Reply.parse(echo) is not none { reports.push(report_on("LOG?", echo, "a=1", passphrase)) }
    shown = unicode.lower(reports.join(""))
    expect not ["z", "ж", "%d0"].any(letter => shown.contains(letter))
  }
}

table Part | text: Str {
  letter   | "z"
  like_hex | "acz"
  digits   | "77"
  long     | "zq7zq7zq"
  cyrillic | "ж"
}

type Parting = plain(Gap) | percent | symbols

fn Parting.text(self) -> Str {
  match self {
    :plain(gap) => gap.text
    :percent => "%"
    :symbols => "@$$! "
  }
}

// A passphrase, and how it comes back. Each later word has the gap that's before it in the
// passphrase, and the one that's there in the echo, if any.
data Echo { first: Part, later: List<(Parting, Parting?, Part)>, ends_in_symbols: Bool }

fn Echo.ending(self) -> Str {
  if @ends_in_symbols { "#!" } else { "" }
}

fn Echo.passphrase(self) -> Text {
  later = @later.map(((gap, _, word)) => "{gap.text()}{word.text}")
  "{@first.text}{later.join("")}{@ending()}"
}

fn Echo.text(self) -> Text {
  later = @later.map(((_, gap, word)) => "{gap?.text() else ""}{word.text}")
  "{@first.text}{later.join("")}{@ending()}"
}

fn quoted(text: Str) -> Text { "\"{replies.escape(text)}\"" }

test "each gap of a passphrase may come back empty, or as any punctuation" (echo: Echo) {
  passphrase = echo.passphrase()
  for text in [echo.text(), unicode.upper(echo.text()), echo.text().percent_encode()] {
    reply = "last={quoted("got{text}...")} n=2"
    expect mismatches("LOG?", "last=none n=1", reply, passphrase)
      == ["last: expected none, saw <hidden>", "n: expected 1, saw 2"]
    expect mismatches("LOG?", reply, "last=none n=1", passphrase)
      == ["last: expected <hidden>, saw none", "n: expected 2, saw 1"]
    expect mismatches("LOG?", "", "? {text}", passphrase)
      == ["malformed reply: expected [], saw [<hidden>]"]
    if replies.is_name(text) {
      expect mismatches("LOG?", "{text}=1", "{text}=2", passphrase)
        == ["<hidden>: expected 1, saw 2"]
    }
  }
}

// Where a display breaks a text, counted in characters, and how it writes the line before that.
data Break { at: u8, is_quoted: Bool, is_padded: Bool }
type Breaks = List<Break> where 1 <= it.size <= 4

// Returns the values that a display makes of a text. The first line has UNLOCK before it.
fn wrap(text: Str, breaks: Breaks) -> List<Text> {
  var lines = List<Text>(), line = "UNLOCK:"
  for index, c in text.char_list() {
    if index > 0
        and breaks.first_where(each => 1 + Int(each.at) % (text.char_count() - 1) == index)
          is some(here) {
      needs_quotes = line.has(' ') or line.has('\t') or line.starts_with(`"`)
      lines.push(
        if here.is_padded {
          quoted("{line}  ")
        } else if here.is_quoted or needs_quotes {
          quoted(line)
        } else {
          copy line
        }
      )
      line = ""
    }

    line.push_char(c)
  }

  lines + [quoted(line)]
}

// The ticket's one exception is a break between two digits of a short PIN.
fn parts_a_short_pin(passphrase: Str, values: [Text]) -> Bool {
  digits = passphrase.bytes.count(byte => byte.is_digit())
  is_short_pin = digits < 8 and not passphrase.char_list().any(c => unicode.is_letter(c))
  is_short_pin and values[..values.size - 1].any(value => value.count("7") % 2 == 1)
}

fn fields_of(values: [Text]) -> List<Text> {
  List.filled_by(values.size, at => "line{at}={values[at]}")
}

test "a passphrase that runs on through values is hidden wherever the breaks fall" (
  echo: Echo,
  breaks: Breaks,
) {
  passphrase = echo.passphrase()
  values = wrap(echo.text(), breaks)
  if parts_a_short_pin(passphrase, values) { return }

  reply = fields_of(values).join(" ")
  blank = fields_of(values.map(_ => "none")).join(" ")
  expect mismatches("LOG?", blank, reply, passphrase)
    == List.filled_by(values.size, at => "line{at}: expected none, saw <hidden>")
  expect mismatches("LOG?", reply, blank, passphrase)
      .count(line => line.ends_with(": expected <hidden>, saw none"))
    == values.size

  // A malformed reply's line shows both replies whole.
  expect mismatches("LOG?", reply, "ERR", passphrase)
    == ["malformed reply: expected [<hidden>], saw [ERR]"]
  expect mismatches("LOG?", "", values.map(value => "line={value}").join(" ") + " ?", passphrase)
    == ["malformed reply: expected [], saw [<hidden>]"]
}

// What's recorded after a field of the echo. None of these adds a seen value to the report.
type Filler = nothing | matching_field | missing_field

test "a passphrase that only reads down the report's lines is hidden" (
  echo: Echo,
  breaks: Breaks,
  places: [u8; 5],
  fillers: [Filler; 5],
) {
  passphrase = echo.passphrase()
  values = wrap(echo.text(), breaks)
  if parts_a_short_pin(passphrase, values) { return }

  var blank = "", ordered = "", shuffled = List<(u8, Text)>(), matching = ""
  for at, field in fields_of(values) {
    filler = fillers[at]
    blank.add(" line{at}=none")
    ordered.add(" {field}")
    shuffled.push((places[at], field))
    if filler is :nothing { continue }

    blank.add(" f{at}=x")
    if filler is :matching_field {
      ordered.add(" f{at}=x")
      shuffled.push((places[at], "f{at}=x"))
      matching.add(" f{at}=x")
    }
  }

  seen = shuffled.sorted_by(((place, _)) => place).map(((_, field)) => field).join(" ")
  expect mismatches("LOG?", blank, seen, passphrase).filter(line => line.starts_with("line"))
    == List.filled_by(values.size, at => "line{at}: expected none, saw <hidden>")

  // The expected side is always in order, but its matching fields aren't listed.
  expect mismatches("LOG?", ordered, matching, passphrase)
      .count(line => line.ends_with(": expected <hidden>, saw <no such field>"))
    == values.size
}
