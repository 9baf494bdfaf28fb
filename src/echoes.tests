// Generates passphrases and their echoes, and expects each echo to stay out of the report. They're
// drawn in two ways:
// - As a run of `Character`s that comes back unchanged. This covers passphrases that upset the
//   reading or the printing of a reply, with quotes, `=` and control codes anywhere in them.
// - As an `Echo`, whose words stay the same while its gaps change. This covers all that an
//   instrument may do to a passphrase: respell it, deal it out to fields or wrap it.
import unicode
import ./replies { Reply }
import ./report { mismatches, report_on }

table Character | text: Str {
  letter        | "Q"
  digit         | "7"
  space         | " "
  equals        | "="
  quote         | `"`
  backslash     | `\`
  control       | "\u{1b}"
}

// Each word but `digits` has a Z or a Ж, which nothing else in the report has.
table Word    | text: Str {
  letter      | "z"
  seven_bytes | "zq7zq7z"  // just too short to be a fragment
  eight_bytes | "zq7zq7zq"
  like_hex    | "acz"  // After a %, this starts like an escape.
  digits      | "77"
  cyrillic    | "ж"
}

table Mark   | text: Str {
  space      | " "
  spaces     | "  "
  tab        | "\t"
  no_break   | "\u{a0}"
  hyphen     | "-"
  underscore | "_"
  comma      | ","
  equals     | "="
  apostrophe | "'"
  quote      | `"`
  backslash  | `\`
}

// A % may pass for an escape, and `symbols` can make a passphrase mostly symbols. They aren't
// Marks, so that each is drawn often.
type Gap = mark(Mark) | percent | symbols

fn Gap.text(self) -> Str {
  match self {
    :mark(mark) => mark.text
    :percent => "%"
    :symbols => "@$$! "
  }
}

// A word, with the gap that's before it in the passphrase and the one that comes back, if any.
data LaterWord { sent_gap: Gap, echoed_gap: Gap?, word: Word }

// A passphrase, and how it comes back.
data Echo { first: Word, later: List<LaterWord>, ends_in_symbols: Bool }

fn Echo.ending(self) -> Str {
  if @ends_in_symbols { "#!" } else { "" }
}

fn Echo.passphrase(self) -> Text {
  rest = @later.map(next => "{next.sent_gap.text()}{next.word.text}")
  "{@first.text}{rest.join("")}{@ending()}"
}

fn Echo.text(self) -> Text {
  rest = @later.map(next => "{next.echoed_gap?.text() else ""}{next.word.text}")
  "{@first.text}{rest.join("")}{@ending()}"
}

// Returns the echo without its gaps. The last word keeps the ending.
fn Echo.words(self) -> List<Text> {
  var words: List<Text> = [@first.text]
  for next in @later { words.push(next.word.text) }
  last_at = words.size - 1
  words[last_at].add(@ending())
  words
}

// Such a passphrase is only recognized with the symbols at its ends.
fn is_mostly_symbols(passphrase: Str) -> Bool {
  characters = passphrase.char_list().filter(c => c is not ' ' | '\t')
  2 * characters.count(c => unicode.is_letter(c) or c.is_digit()) < characters.size
}

fn quoted(text: Str) -> Text { "\"{replies.escape(text)}\"" }

// Where a display breaks a text, counted in characters, and how it writes the line before that.
data Break { at: u8, is_quoted: Bool, is_padded: Bool }
type Breaks = List<Break> where 1 <= it.size <= 4

// Returns the values that a display makes of a text. The first line has UNLOCK before it.
fn wrap(text: Str, breaks: Breaks) -> List<Text> {
  var lines = List<Text>(), line = "UNLOCK:"
  for index, c in text.char_list() {
    if index > 0
        and breaks.first_where(each => 1 + Int(each.at) % (text.char_count() - 1) == index)
          is some(here) {
      needs_quotes = line.has(' ') or line.has('\t') or line.starts_with(`"`)
      lines.push(
        if here.is_padded {
          quoted("{line}  ")
        } else if here.is_quoted or needs_quotes {
          quoted(line)
        } else {
          copy line
        }
      )
      line = ""
    }

    line.push_char(c)
  }

  lines + [quoted(line)]
}

fn fields_of(values: [Text]) -> List<Text> {
  List.filled_by(values.size, at => "line{at}={values[at]}")
}

// A wrapped PIN of under eight digits may be shown if a break parts two of its digits. A drawn
// PIN's words are all 77, so that's when a line ends in half of one, and so has an odd number of
// sevens.
fn breaks_short_pin(echo: Echo, lines: [Text]) -> Bool {
  is_pin = echo.first is :digits and echo.later.all(next => next.word is :digits)
  is_pin and echo.passphrase().count("7") < 8 and lines.any(line => line.count("7") % 2 == 1)
}

// What's recorded after a field of the echo. None of these adds a seen value to the report.
type Filler = nothing | matching_field | missing_field

// Z is in every passphrase and nowhere else, so even a part of one would be noticed.
test "no echo gets into the report, whatever the passphrase" (
  start: List<Character>,
  end: List<Character>,
) {
  passphrase = start.map(character => character.text).join("")
    + "Z"
    + end.map(character => character.text).join("")
  for echo in [
    passphrase,
    "a={passphrase}",
    "{passphrase}=1",
    "a=\"{passphrase}\"",
    "a=\"{replies.escape(passphrase)}\"",
  ] {
    expect not report_on("LOG?", "a=1", echo, passphrase).contains("Z")
    if Reply.parse(echo) is not none {
      expect not report_on("LOG?", echo, "a=1", passphrase).contains("Z")
    }
  }
}

// Here the echo may lack quotes that it needs, and may lose a mark that the passphrase starts with.
test "no echo gets into the report, whatever stands between its words" (
  echo: Echo,
  start: Mark,
  end: Mark,
  is_in_capitals: Bool,
) {
  marked = "{start.text}{echo.passphrase()}"
  passphrase = if is_mostly_symbols(marked) { echo.passphrase() } else { marked }
  respelled = (if is_in_capitals { unicode.upper(echo.text()) } else { echo.text() }) + end.text
  words = echo.words().map(word => if is_in_capitals { unicode.upper(word) } else { copy word })
  for reply in [
    respelled,
    "a={respelled}",
    "a={quoted(respelled)}",
    "a={respelled.percent_encode()}",
    "a={words.join("")}",
    List.filled_by(words.size, at => "a{at}={words[at]}").join(" "),
    words.map(word => "{word}=1").join(" "),
  ] {
    var reports = [report_on("LOG?", "a=1", reply, passphrase)].list()
    if Reply.parse(reply) is not none { reports.push(report_on("LOG?", reply, "a=1", passphrase)) }
    shown = unicode.lower(reports.join(""))
    expect not ["z", "ж", "%d0"].any(letter => shown.contains(letter))
  }
}

// Here the echo is one value, and the fields beside it have to be shown.
test "each gap of a passphrase may come back empty, or as any punctuation" (echo: Echo) {
  passphrase = echo.passphrase()
  for text in [echo.text(), unicode.upper(echo.text()), echo.text().percent_encode()] {
    reply = "last={quoted("got{text}...")} n=2"
    expect mismatches("LOG?", "last=none n=1", reply, passphrase)
      == ["last: expected none, saw <hidden>", "n: expected 1, saw 2"]
    expect mismatches("LOG?", reply, "last=none n=1", passphrase)
      == ["last: expected <hidden>, saw none", "n: expected 2, saw 1"]
    expect mismatches("LOG?", "", "? {text}", passphrase)
      == ["malformed reply: expected [], saw [<hidden>]"]
    if replies.is_name(text) {
      expect mismatches("LOG?", "{text}=1", "{text}=2", passphrase)
        == ["<hidden>: expected 1, saw 2"]
    }
  }
}

test "a passphrase that runs on through values is hidden wherever the breaks fall" (
  echo: Echo,
  breaks: Breaks,
) {
  passphrase = echo.passphrase()
  values = wrap(echo.text(), breaks)
  if breaks_short_pin(echo, values) { return }

  reply = fields_of(values).join(" ")
  blank = fields_of(values.map(_ => "none")).join(" ")
  expect mismatches("LOG?", blank, reply, passphrase)
    == List.filled_by(values.size, at => "line{at}: expected none, saw <hidden>")
  expect mismatches("LOG?", reply, blank, passphrase)
      .count(line => line.ends_with(": expected <hidden>, saw none"))
    == values.size

  // A malformed reply's line shows both replies whole.
  expect mismatches("LOG?", reply, "ERR", passphrase)
    == ["malformed reply: expected [<hidden>], saw [ERR]"]
  expect mismatches("LOG?", "", values.map(value => "line={value}").join(" ") + " ?", passphrase)
    == ["malformed reply: expected [], saw [<hidden>]"]
}

test "a passphrase that only reads down the report's lines is hidden" (
  echo: Echo,
  breaks: Breaks,
  places: [u8; 5],
  fillers: [Filler; 5],
) {
  passphrase = echo.passphrase()
  values = wrap(echo.text(), breaks)
  if breaks_short_pin(echo, values) { return }

  var blank = "", ordered = "", shuffled = List<(u8, Text)>(), matching = ""
  for at, field in fields_of(values) {
    filler = fillers[at]
    blank.add(" line{at}=none")
    ordered.add(" {field}")
    shuffled.push((places[at], field))
    if filler is :nothing { continue }

    blank.add(" f{at}=x")
    if filler is :matching_field {
      ordered.add(" f{at}=x")
      shuffled.push((places[at], "f{at}=x"))
      matching.add(" f{at}=x")
    }
  }

  seen = shuffled.sorted_by(((place, _)) => place).map(((_, field)) => field).join(" ")
  expect mismatches("LOG?", blank, seen, passphrase).filter(line => line.starts_with("line"))
    == List.filled_by(values.size, at => "line{at}: expected none, saw <hidden>")

  // The expected side is always in order, but its matching fields aren't listed.
  expect mismatches("LOG?", ordered, matching, passphrase)
      .count(line => line.ends_with(": expected <hidden>, saw <no such field>"))
    == values.size
}
