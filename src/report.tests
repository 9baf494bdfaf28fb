import unicode
import ./passphrases
import ./recording
import ./replay { Transcript }
import ./verdict { judge }

// Returns the report on a session of one step, whose user also has this passphrase.
fn report_on(
  request: Str,
  recorded: Str,
  seen: [u8],
  passphrase: Str = "open sesame",
  shows_drift: Bool = false,
) -> Text {
  steps = recording.parse("> psu {request}\n< psu {recorded}\n")
  tolerances = Tolerances.parse("psu volts 0.1\npsu amps 2%")
  var detector = Detector.new()
  detector.add(passphrases.seal(passphrase))
  transcript = Transcript { replies: [seen], stop: none }
  write(judge(steps, transcript, tolerances), steps, tolerances, detector, shows_drift).text
}

fn mismatches(
  request: Str,
  recorded: Str,
  seen: [u8],
  passphrase: Str = "open sesame",
) -> List<Text> {
  report = report_on(request, recorded, seen, passphrase)
  report.lines()
    .filter_map(line => line.strip_prefix("step 1 (line 1), psu: ").map(rest => copy rest))
}

test "each mismatch has its step, instrument, field and values" {
  expect report_on(
    "READ",
    "volts=5.00 amps=1 watts=5 mode=CV fan=on",
    `volts=5.2 amps=2 watts=10.4 mode="C C" hot=1`,
  ) == """
    step 1 (line 1), psu: volts: expected 5.00 within 0.1, saw 5.2
    step 1 (line 1), psu: amps: expected 1 within 2%, saw 2
    step 1 (line 1), psu: watts: expected 5, saw 10.4
    step 1 (line 1), psu: mode: expected CV, saw "C C"
    step 1 (line 1), psu: fan: expected on, saw <no such field>
    step 1 (line 1), psu: hot: expected <no such field>, saw 1
    FAILED: 1 of 1 step answered, 6 mismatches

    """
}

test "a malformed reply is shown, and no reply can control the terminal" {
  expect mismatches("READ", "a=1", ['?', 0xff])
    == ["malformed reply: expected [a=1], saw [?\u{fffd}]"]
  expect mismatches("READ", "a=1", "a=\u{1b}[2J") == [`a: expected 1, saw \u{1b}[2J`]
}

test "the reply to an unlock shows only ok or denied" {
  expect mismatches("UNLOCK open sesame", "status=ok got=ope", "status=denied got=6f70656e sesa=me")
    == [
      "status: expected ok, saw denied",
      "got: expected <hidden>, saw <hidden>",
      "<hidden>: expected <no such field>, saw <hidden>",
    ]
  expect mismatches("UNLOCK open sesame", "status=ok", "bad: ope")
    == ["malformed reply: expected [<hidden>], saw [<hidden>]"]
}

test "a later echo is hidden, and the fields beside it are still shown" {
  expect mismatches("LOG?", `last="UNLOCK open sesame" n=1`, `last="unlock OPEN SES..." n=2`)
    == ["last: expected <hidden>, saw <hidden>", "n: expected 1, saw 2"]
}

test "a passphrase that reads as several fields is hidden" {
  expect mismatches("LOG?", "last=none", "last=my key=42", passphrase: "my key=42")
    == ["last: expected none, saw <hidden>", "<hidden>: expected <no such field>, saw <hidden>"]
  expect mismatches("LOG?", "YWI==", "", passphrase: "YWI==")
    == ["<hidden>: expected <hidden>, saw <no such field>"]
}

test "a truncated passphrase that reads as several fields is hidden" {
  passphrase = "user=admin pass=hunter2"
  expect mismatches("LOG?", "", "user=admin pass=hunt", passphrase) == [
    "<hidden>: expected <no such field>, saw <hidden>",
    "<hidden>: expected <no such field>, saw <hidden>",
  ]
  expect mismatches("LOG?", "last=admin pass=hunter", "last=admin", passphrase)
    == ["<hidden>: expected <hidden>, saw <no such field>"]
}

test "a passphrase is hidden when it comes back with other punctuation" {
  (passphrase, echo): (Str, Str) = each(
    ("correct horse battery", "correct_horse_battery"),
    ("correct horse battery", "UNLOCK,correct,horse,ba..."),
    ("correct horse battery", "correct%20horse%20battery"),
    ("correct horse battery", "CorrectHorseBattery"),
    ("open  sesame", `"open sesame"`),
    ("'sesame'", "sesame"),
    ("hunter2,", "hunter2"),
    ("ключ 7", "КЛЮЧ-7"),
  )
  expect mismatches("LOG?", "last=none n=1", "last={echo} n=2", passphrase)
    == ["last: expected none, saw <hidden>", "n: expected 1, saw 2"]
}

test "a passphrase is hidden when it comes back as a word in each field" {
  expect mismatches("LOG?", "arg1=x arg2=y", "arg1=open arg2=sesame")
    == ["arg1: expected x, saw <hidden>", "arg2: expected y, saw <hidden>"]
  expect mismatches("LOG?", "", "arg=open arg=sesame")
    == ["malformed reply: expected [], saw [<hidden>]"]
}

test "a passphrase that wraps is hidden, even if it's mostly symbols or the reply is malformed" {
  (passphrase, reply): (Str, Str) = each(
    ("p@$$ w0#!", `a="UNLOCK p@$$" b="w0#!"`),
    ("!@#$%", `a="!@" b=#$%`),
    ("hunter2!", "a=hunter2 b=!"),
    ("hunter2", `a="| hun- |" b="| ter2 |"`),
    ("cafe\u{301} 1", `a=cafe b="` + "\u{301} 1\""),
    ("12 34 56", "a=1234 b=56"),
    ("pw=abc 42", `a="UNLOCK pw=abc" b="42"`),
  )
  expect mismatches("LOG?", "a=x b=x", reply, passphrase)
    == ["a: expected x, saw <hidden>", "b: expected x, saw <hidden>"]
  expect mismatches("LOG?", reply, "{reply} ?", passphrase)
    == ["malformed reply: expected [<hidden>], saw [<hidden>]"]
}

test "a display that has no quotes around its spaces is hidden, and so is one that's cut short" {
  expect mismatches("LOG?", "", each("a=UNLOCK open se b=same", `a="open se" b="same`))
    == ["malformed reply: expected [], saw [<hidden>]"]
}

test "the points that are listed of traces are read down the lines, and their sizes aren't" {
  expect mismatches("READ", "volts=0,0 amps=0,0", "volts=31,9 amps=0,75", "31 75")
    .all(line => line.ends_with(", saw <hidden>"))
  expect mismatches("READ", "a=x volts=0,0 b=x", "a=open volts=0,0,0 b=sesame") == [
    "a: expected x, saw <hidden>",
    "volts: expected 2 points, saw 3",
    "b: expected x, saw <hidden>",
  ]
}

test "a hidden value between two lines doesn't keep their words apart" {
  expect mismatches("LOG?", "a=x b=x c=x", "a=open b=UNLOCK_open_sesame c=sesame")
    == ["a", "b", "c"].map(name => "{name}: expected x, saw <hidden>")
}

test "neither the two sides together, nor any other order, is searched" {
  expect mismatches("LOG?", "a=open b=x", "a=sesame b=open")
    == ["a: expected open, saw sesame", "b: expected x, saw open"]
}

test "readings that only have a PIN's digits, with something between them, are shown" {
  expect mismatches("READ", "a=12.34 b=12 c=34", "a=1.234 b=123 c=4", passphrase: "1234")
    == ["a: expected 12.34, saw 1.234", "b: expected 12, saw 123", "c: expected 34, saw 4"]
}

test "the few letters among a passphrase's symbols don't hide the report" {
  expect mismatches("READ", "amps=1", "amps=15", passphrase: each("p@$$", "!@#$1", "!@#"))
    == ["amps: expected 1 within 2%, saw 15"]
}

test "a name or a tolerance is hidden only if it has a whole passphrase" {
  expect report_on("READ", "a=1", "a=2", passphrase: "psu")
    .starts_with("step 1 (line 1), <hidden>: a:")
  expect mismatches("READ", "amps=1", "amps=3", passphrase: "2%")
    == ["amps: expected 1 within <hidden>, saw 3"]
  expect mismatches("READ", "temperature=1", "temperature=2", passphrase: "temperature lab")
    == ["temperature: expected 1, saw 2"]
  expect mismatches("READ", "a=1 temperature=1", "a=1 temperature=2", passphrase: "lab temperature")
    == ["temperature: expected 1, saw 2"]
}

test "a trace's counts have thousands commas, and its positions don't" {
  recorded = "volts=0{",0".repeat(2_999)}"
  expect mismatches("READ", recorded, "volts=0{",0".repeat(999)}")
    == ["volts: expected 3,000 points, saw 1,000"]
  expect mismatches("READ", recorded, "volts=0{",0".repeat(1_499)}{",+1.0".repeat(1_500)}") == [
    "volts: 1,500 of 3,000 points out of tolerance, first at point 1501: expected 0 within 0.1, saw +1.0",
  ]
}

test "a point is hidden if a passphrase is anywhere in its trace, or runs across its reply" {
  start = "volts: 1 of 2 points out of tolerance, first at point 1: expected"
  expect mismatches("READ", "volts=1,4711", "volts=2,4711.0", passphrase: "4711")
    == ["{start} <hidden> within 0.1, saw <hidden>"]
  expect mismatches("READ", "volts=31,75", "volts=30,75", passphrase: "31 75")
    == ["{start} <hidden> within 0.1, saw 30"]
  expect mismatches("READ", "volts=30,75 n=96", "volts=31,75 n=96", passphrase: "31 75 96")
    == ["{start} 30 within 0.1, saw <hidden>"]
}

test "a value or a point that's hidden for any reason has no drift" {
  (request, recorded, seen, passphrase): (Str, Str, Str, Str) = each(
    ("UNLOCK 4711", "status=ok got=0", "status=ok got=1267", "4711"),
    ("LOG?", "a=1", "a=12345678", "1234567890"),
    ("LOG?", "a=1 b=1", "a=31 b=75", "31 75"),
    ("LOG?", "a=31 b=75", "a=1 b=1", "31 75"),
    ("READ", "volts=1,1", "volts=31,75", "31 75"),
    ("READ", "volts=31,75", "volts=1,1", "31 75"),
    ("READ", "volts=30,75 n=96", "volts=31,75 n=96", "31 75 96"),
  )
  report = report_on(request, recorded, seen, passphrase, shows_drift: true)
  expect report.contains("<hidden>") and report == report_on(request, recorded, seen, passphrase)
}

test "a hidden name or tolerance doesn't take the drift with it" {
  expect report_on("READ", "amps=1", "amps=4", passphrase: each("amps", "2%"), shows_drift: true)
    .contains(", saw 4, off by +3\n")
}

test "a malformed reply is never ignored, and the ignored count has thousands commas" {
  steps = recording.parse("> psu READ\n< psu time=1\n".repeat(1_001))
  tolerances = Tolerances.parse("* * ignore")
  seen = List.filled(1_000, copy "time=2".bytes) + [copy "time=2 time=3".bytes]
  judged = judge(steps, Transcript { replies: seen, stop: none }, tolerances)
  expect write(judged, steps, tolerances, Detector.new()).text == """
    step 1001 (line 2001), psu: malformed reply: expected [time=1], saw [time=2 time=3]
    FAILED: 1,001 of 1,001 steps answered, 1 mismatch, 1,000 differences ignored

    """
}

table Piece | text: Str {
  letter    | "Q"
  digit     | "7"
  space     | " "
  equals    | "="
  quote     | `"`
  backslash | `\`
  control   | "\u{1b}"
}

// Z is in every passphrase and nowhere else, so even a part of one would be noticed.
test "no echo gets into the report, whatever the passphrase" (
  start: List<Piece>,
  end: List<Piece>,
) {
  passphrase = start.map(piece => piece.text).join("") + "Z" + end.map(piece => piece.text).join("")
  for echo in [
    passphrase,
    "a={passphrase}",
    "{passphrase}=1",
    "a=\"{passphrase}\"",
    "a=\"{replies.escape(passphrase)}\"",
  ] {
    expect not report_on("LOG?", "a=1", echo, passphrase).contains("Z")
    if Reply.parse(echo) is not none {
      expect not report_on("LOG?", echo, "a=1", passphrase).contains("Z")
    }
  }
}

table Word | text: Str {
  short    | "z"
  long     | "zq7zq7z"
  cyrillic | "ж"
}

table Gap    | text: Str {
  space      | " "
  spaces     | "  "
  tab        | "\t"
  no_break   | "\u{a0}"
  hyphen     | "-"
  underscore | "_"
  comma      | ","
  equals     | "="
  apostrophe | "'"
  quote      | `"`
  backslash  | `\`
}

// Each word has a Z or a Ж, which nothing else in the report has.
test "no echo gets into the report, whatever stands between its words" (
  drawn: List<(Gap, Word, Gap)>,
  is_in_capitals: Bool,
) {
  if drawn.is_empty() { return }  // There's no passphrase.

  passphrase = drawn.map(((gap, word, _)) => "{gap.text}{word.text}").join("")
  words = drawn.map(((_, word, _)) => {
    if is_in_capitals { unicode.upper(word.text) } else { copy word.text }
  })

  respelled = List.filled_by(words.size, at => "{words[at]}{drawn[at].2.text}").join("")
  for echo in [
    respelled,
    "a={respelled}",
    "a=\"{replies.escape(respelled)}\"",
    "a={respelled.percent_encode()}",
    "a={words.join("")}",
    List.filled_by(words.size, at => "a{at}={words[at]}").join(" "),
    words.map(word => "{word}=1").join(" "),
  ] {
    var reports = [report_on("LOG?", "a=1", echo, passphrase)].list()
    if Reply.parse(echo) is not none { reports.push(report_on("LOG?", echo, "a=1", passphrase)) }
    shown = unicode.lower(reports.join(""))
    expect not ["z", "ж", "%d0"].any(letter => shown.contains(letter))
  }
}

table Part | text: Str {
  letter   | "z"
  like_hex | "acz"
  digits   | "77"
  long     | "zq7zq7zq"
  cyrillic | "ж"
}

type Parting = plain(Gap) | percent | symbols

fn Parting.text(self) -> Str {
  match self {
    :plain(gap) => gap.text
    :percent => "%"
    :symbols => "@$$! "
  }
}

// A passphrase, and how it comes back. Each later word has the gap that's before it in the
// passphrase, and the one that's there in the echo, if any.
data Echo { first: Part, later: List<(Parting, Parting?, Part)>, ends_in_symbols: Bool }

fn Echo.ending(self) -> Str {
  if @ends_in_symbols { "#!" } else { "" }
}

fn Echo.passphrase(self) -> Text {
  later = @later.map(((gap, _, word)) => "{gap.text()}{word.text}")
  "{@first.text}{later.join("")}{@ending()}"
}

fn Echo.text(self) -> Text {
  later = @later.map(((_, gap, word)) => "{gap?.text() else ""}{word.text}")
  "{@first.text}{later.join("")}{@ending()}"
}

fn quoted(text: Str) -> Text { "\"{replies.escape(text)}\"" }

test "each gap of a passphrase may come back empty, or as any punctuation" (echo: Echo) {
  passphrase = echo.passphrase()
  for text in [echo.text(), unicode.upper(echo.text()), echo.text().percent_encode()] {
    reply = "last={quoted("got{text}...")} n=2"
    expect mismatches("LOG?", "last=none n=1", reply, passphrase)
      == ["last: expected none, saw <hidden>", "n: expected 1, saw 2"]
    expect mismatches("LOG?", reply, "last=none n=1", passphrase)
      == ["last: expected <hidden>, saw none", "n: expected 2, saw 1"]
    expect mismatches("LOG?", "", "? {text}", passphrase)
      == ["malformed reply: expected [], saw [<hidden>]"]
    if replies.is_name(text) {
      expect mismatches("LOG?", "{text}=1", "{text}=2", passphrase)
        == ["<hidden>: expected 1, saw 2"]
    }
  }
}

// Where a display breaks a text, counted in characters, and how it writes the line before that.
data Break { at: u8, is_quoted: Bool, is_padded: Bool }
type Breaks = List<Break> where 1 <= it.size <= 4

// Returns the values that a display makes of a text. The first line has UNLOCK before it.
fn wrap(text: Str, breaks: Breaks) -> List<Text> {
  var lines = List<Text>(), line = "UNLOCK:"
  for index, c in text.char_list() {
    if index > 0
        and breaks.first_where(each => 1 + Int(each.at) % (text.char_count() - 1) == index)
          is some(here) {
      needs_quotes = line.has(' ') or line.has('\t') or line.starts_with(`"`)
      lines.push(
        if here.is_padded {
          quoted("{line}  ")
        } else if here.is_quoted or needs_quotes {
          quoted(line)
        } else {
          copy line
        }
      )
      line = ""
    }

    line.push_char(c)
  }

  lines + [quoted(line)]
}

// The ticket's one exception is a break between two digits of a short PIN.
fn parts_a_short_pin(passphrase: Str, values: [Text]) -> Bool {
  digits = passphrase.bytes.count(byte => byte.is_digit())
  is_short_pin = digits < 8 and not passphrase.char_list().any(c => unicode.is_letter(c))
  is_short_pin and values[..values.size - 1].any(value => value.count("7") % 2 == 1)
}

fn fields_of(values: [Text]) -> List<Text> {
  List.filled_by(values.size, at => "line{at}={values[at]}")
}

test "a passphrase that runs on through values is hidden wherever the breaks fall" (
  echo: Echo,
  breaks: Breaks,
) {
  passphrase = echo.passphrase()
  values = wrap(echo.text(), breaks)
  if parts_a_short_pin(passphrase, values) { return }

  reply = fields_of(values).join(" ")
  blank = fields_of(values.map(_ => "none")).join(" ")
  expect mismatches("LOG?", blank, reply, passphrase)
    == List.filled_by(values.size, at => "line{at}: expected none, saw <hidden>")
  expect mismatches("LOG?", reply, blank, passphrase)
      .count(line => line.ends_with(": expected <hidden>, saw none"))
    == values.size

  // A malformed reply's line shows both replies whole.
  expect mismatches("LOG?", reply, "ERR", passphrase)
    == ["malformed reply: expected [<hidden>], saw [ERR]"]
  expect mismatches("LOG?", "", values.map(value => "line={value}").join(" ") + " ?", passphrase)
    == ["malformed reply: expected [], saw [<hidden>]"]
}

// What's recorded after a field of the echo. None of these adds a seen value to the report.
type Filler = nothing | matching_field | missing_field

test "a passphrase that only reads down the report's lines is hidden" (
  echo: Echo,
  breaks: Breaks,
  places: [u8; 5],
  fillers: [Filler; 5],
) {
  passphrase = echo.passphrase()
  values = wrap(echo.text(), breaks)
  if parts_a_short_pin(passphrase, values) { return }

  var blank = "", ordered = "", shuffled = List<(u8, Text)>(), matching = ""
  for at, field in fields_of(values) {
    filler = fillers[at]
    blank.add(" line{at}=none")
    ordered.add(" {field}")
    shuffled.push((places[at], field))
    if filler is :nothing { continue }

    blank.add(" f{at}=x")
    if filler is :matching_field {
      ordered.add(" f{at}=x")
      shuffled.push((places[at], "f{at}=x"))
      matching.add(" f{at}=x")
    }
  }

  seen = shuffled.sorted_by(((place, _)) => place).map(((_, field)) => field).join(" ")
  expect mismatches("LOG?", blank, seen, passphrase).filter(line => line.starts_with("line"))
    == List.filled_by(values.size, at => "line{at}: expected none, saw <hidden>")

  // The expected side is always in order, but its matching fields aren't listed.
  expect mismatches("LOG?", ordered, matching, passphrase)
      .count(line => line.ends_with(": expected <hidden>, saw <no such field>"))
    == values.size
}
