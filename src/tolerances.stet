// The tolerance file, whose lines are like `psu volts 0.01`, `dmm ohms 0.5%` or `psu serial text`.
// A `*` stands for any instrument or any field.
import ./lines { BadLine, Line }
import ./numbers { Number, Tolerance }
import ./replies

pub type Rule =
  | within(Tolerance)
  | as_text  // The field is text, even where it reads as a number.
  | ignore

pub data Entry {
  written: Text,  // with one space between its words, however many the file had
  rule: Rule,
  names_field: Bool,  // The line has the field's name, and not a *.
}

pub type Tolerances { by_instrument: Map<Text, Map<Text, Entry>> }

spec fn starts_comment(line: [u8], at: Int) -> Bool {
  0 < at < line.size and line[at] == '#' and replies.blanks.has(line[at - 1])
}

fn without_comment(line: Str) -> Str {
  claim line.starts_with(result)
  claim result.size == line.size or starts_comment(line, result.size)
  claim every at in 0..result.size { not starts_comment(line, at) }

  for at in 1..line.size {
    if line[at] == '#' and replies.blanks.has(line[at - 1]) { return line[..at] }
  }

  line
}

spec fn says(line: Line, instrument: Str, field: Str, entry: Entry) -> Bool {
  words = without_comment(line.text).word_list()
  words.size >= 3
    and words[0] == instrument.bytes
    and words[1] == field.bytes
    and entry.names_field == (field != "*")
    and words[2..].join(" ") == entry.written.bytes
}

spec fn Entry.is_as_written(self) -> Bool {
  match @rule {
    :within(:percent(share)) =>
      @written.strip_suffix("%") is some(digits) and Number.parse(digits) == share
    :within(:absolute(amount)) => Number.parse(@written) == amount
    :within(:sum(share, amount)) => @written.cut('%') is (digits, some(rest))
      and Number.parse(digits) == share
      and rest.trim_start().strip_prefix("+") is some(added)
      and Number.parse(added.trim_start()) == amount
    :as_text => @written == "text"
    :ignore => @written == "ignore"
  }
}

pub fn Tolerances.parse(file: [u8]) -> Tolerances {
  // Each line gives its own instrument and field a tolerance, and nothing else has one.
  claim if succeeds {
    lines.significant(file) returns given and every line in given {
      any instrument, by_field in result.by_instrument {
        any field, entry in by_field { says(line, instrument, field, entry) }
      }
    }
  }

  claim if succeeds {
    lines.significant(file) returns given and every instrument, by_field in result.by_instrument {
      every field, entry in by_field {
        entry.is_as_written() and any line in given { says(line, instrument, field, entry) }
      }
    }
  }

  var by_instrument = Map<Text, Map<Text, Entry>>()
  for line in lines.significant(file) {
    number = line.number
    (instrument, field, written) = split(line)
      else fail BadLine { number, problem: "expected an instrument, a field and a tolerance" }

    if not is_name_or_star(instrument) or not is_name_or_star(field) {
      fail BadLine { number, problem: "a name may only have letters, digits and _ - . or be one *" }
    }

    rule = parse_rule(written) else fail BadLine {
      number,
      problem: "a tolerance is 0 or more, as in 0.01, 0.5% or 0.5% + 0.001, or the word text or ignore",
    }

    edit by_field = by_instrument.get_or_insert(instrument, Map())
    if by_field.has(field) {
      fail BadLine { number, problem: "this field already has a tolerance" }
    }

    by_field[field] = Entry { written, rule, names_field: field != "*" }
  }

  Tolerances { by_instrument }
}

// Returns a line's instrument, field and tolerance. Only a sum may be more than one word.
fn split(line: Line) -> (Str, Str, Text)? {
  words = without_comment(line.text).words().list()
  if words.size < 3 { return none }

  written = words[2..].join(" ")
  if words.size > 3 and not written.has('+') { return none }
  (words[0], words[1], written)
}

fn is_name_or_star(text: Str) -> Bool { text == "*" or replies.is_name(text) }

fn parse_rule(written: Str) -> Rule? {
  if written == "text" { return :as_text }
  if written == "ignore" { return :ignore }

  (digits, after_percent) = written.cut('%')
  first = try parse_size(digits)
  rest = after_percent else return :within(:absolute(first))
  if rest.is_empty() { return :within(:percent(first)) }

  added = try rest.trim_start().strip_prefix("+")
  :within(:sum(first, try parse_size(added.trim_start())))
}

fn parse_size(text: Str) -> Number? {
  number = try Number.parse(text)
  if number.is_negative() { none } else { number }
}

// Returns the tolerance as the report shows it, with one space on each side of a sum's +.
pub fn Entry.shown(self) -> Text {
  if @rule is not :within(:sum(_, _)) { return @written }
  @written.replace(" ", "").replace("%+", "% + ")
}

// Returns the one line that decides a field.
pub fn Tolerances.find(self, instrument: Str, field: Str) -> read Entry? {
  @line_for(instrument, field)
    else @line_for("*", field)
    else @line_for(instrument, "*")
    else @line_for("*", "*")
}

spec fn is_for(line: Line, instrument: Str, field: Str) -> Bool {
  words = without_comment(line.text).word_list()
  words.size >= 2 and words[0] == instrument.bytes and words[1] == field.bytes
}

// The first of these pairs that the file has a line for.
spec fn deciding_pair(given: [Line], instrument: Str, field: Str) -> (Str, Str)? {
  pairs: [(Str, Str)] = [(instrument, field), ("*", field), (instrument, "*"), ("*", "*")]
  pairs.first_where(pair => any line in given { is_for(line, pair.0, pair.1) })
}

// Where a line stands in the file plays no part.
pub proof fn most_specific_line_decides(file: [u8], instrument: Str, field: Str) {
  claim if Tolerances.parse(file) returns tolerances and lines.significant(file) returns given {
    match tolerances.find(instrument, field) {
      none => deciding_pair(given, instrument, field) is none
      some(entry) => deciding_pair(given, instrument, field) is some((first, second))
        and any line in given { says(line, first, second, entry) }
    }
  }

  pair_has_its_line(file, instrument, field)
  pair_has_its_line(file, "*", field)
  pair_has_its_line(file, instrument, "*")
  pair_has_its_line(file, "*", "*")
}

proof fn pair_has_its_line(file: [u8], instrument: Str, field: Str) {
  claim if Tolerances.parse(file) returns tolerances and lines.significant(file) returns given {
    match tolerances.line_for(instrument, field) {
      none => every line in given { not is_for(line, instrument, field) }
      some(entry) => any line in given { says(line, instrument, field, entry) }
    }
  }
}

fn Tolerances.line_for(self, instrument: Str, field: Str) -> read Entry? {
  claim result
    == if @by_instrument.get(instrument) is some(by_field) { by_field.get(field) } else { none }

  by_field = try @by_instrument.get(instrument)
  by_field.get(field)
}

test "each instrument and field has its own tolerance" {
  tolerances = Tolerances.parse("# bench 2\npsu volts 0.01\n\ndmm\tvolts   0.5%\npsu id text")
  expect tolerances.find("psu", "volts")?.rule == :within(:absolute(try Number.parse("0.01")))
  expect tolerances.find("dmm", "volts")?.rule == :within(:percent(try Number.parse("0.5")))
  expect tolerances.find("psu", "id")?.rule == :as_text
  expect tolerances.find("psu", "amps") is none
  expect tolerances.find("volts", "psu") is none
}

test "the most specific line decides, wherever it is in the file" (order: [u8; 4]) {
  ranked: [Str] = ["psu volts 0", "* volts 1", "psu * 2", "* * 3"]
  best = each(0..4)
  shuffled = [0, 1, 2, 3][best..].sorted_by(rank => order[rank]).map(rank => ranked[rank])
  tolerances = Tolerances.parse("dmm volts 4\npsu amps 5\n{shuffled.join("\n")}\ndmm * 6")
  expect tolerances.find("psu", "volts")?.written == "{best}"
}

test "blanks around a sum's + are optional" {
  (share, amount): (Str, Str) = each(("0.50", ".001"), ("1e+1", "1e+1"), ("+1", "+2"))
  plus = "{each("", " ", " \t ")}+{each("", " ", "\t ")}"
  tolerances = Tolerances.parse("dmm volts {share}%{plus}{amount} # a + b")
  entry = try tolerances.find("dmm", "volts")
  expect entry.rule == :within(:sum(try Number.parse(share), try Number.parse(amount)))
  expect entry.shown() == "{share}% + {amount}"
}

test "a # after a blank starts a comment" {
  comment = each(" # from the datasheet", "\t#new", "   #", " # 2 # 3")
  expect Tolerances.parse("psu volts 1{comment}") == Tolerances.parse("psu volts 1")
}

test "a wrong line is refused" {
  line = each(
    "psu amps",
    "psu amps 1 2",
    "psu amps -1",
    "psu amps 1%%",
    "psu amps %",
    "psu ch* 1",
    "ps* amps 1",
    "** amps 1",
    "psu volts 1%",
    "psu volts text",
    "psu amps TEXT",
    "psu amps text%",
    "psu amps text 1",
    "psu amps 1# no blank",
    "psu amps 1\u{a0}# no blank",
    "psu amps # 1",
    "psu amps IGNORE",
    "psu amps ignore 1",
    "psu volts ignore",
    "psu amps -1% + 2",
    "psu amps 1% + -2",
    "psu amps 1% - 2",
    "psu amps 2 + 1%",
    "psu amps 1 + 2",
    "psu amps 1% + 2%",
    "psu amps 1% + 2 + 3",
    "psu amps 1% + 2 3",
    "psu amps 1% + + 2",
    "psu amps 1 % + 2",
    "psu amps 1% 2",
    "psu amps 1% 2e+1",
    "psu amps 1% +",
    "psu amps + 2",
    "psu amps 1% + text",
  )
  expect Tolerances.parse("psu volts 1\n{line}") fails BadLine { number: 2, .. }
}
