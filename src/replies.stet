// What an instrument answers: fields such as `volts=5.002 mode=CV label="left rail"`.
import scan
import ./numbers { Number }

pub type Meaning = number(Number) | text(Text)
pub data Value { written: Text, meaning: Meaning }
pub type Reply { pub readonly written: Text, pub readonly fields: Map<Text, Value> }

pub const blanks = ascii_set(" \t")

pub const name_characters =
  ascii_set_where(c => c is 'a'..='z' | 'A'..='Z' | '0'..='9' | '_' | '-' | '.')

const name_ends = ascii_set(" \t=")
const special_in_quotes = ascii_set(`"\`)

// Instruments and fields are named by the same rule.
pub fn is_name(text: Str) -> Bool {
  not text.is_empty() and text.bytes.all(byte => name_characters.has(byte))
}

// Which text a value in quotes stands for is left to the tests.
pub spec fn Value.is_as_written(self) -> Bool {
  if @written.starts_with(`"`) {
    @meaning is :text(_)
  } else if Number.parse(@written) is some(number) {
    @meaning == :number(number)
  } else {
    @meaning == :text(@written)
  }
}

// Returns the text that a value has without its quotes, even if it reads as a number.
pub fn Value.as_text(self) -> Str {
  match @meaning {
    :number(_) => @written
    :text(text) => text
  }
}

spec fn without_blanks(bytes: [u8]) -> [u8] { bytes.filter(byte => not blanks.has(byte)) }

spec fn spelled(fields: Map<Text, Value>) -> [u8] {
  fields.entry_list().flat_map(field => field.key.bytes + "=".bytes + field.value.written.bytes)
}

// Returns none unless the bytes are a list of fields, each with a different name.
pub fn Reply.parse(bytes: [u8]) -> Reply? {
  claim if result is some(reply) { reply.written.bytes == bytes }
  claim if result is some(reply) {
    every _, value in reply.fields { value.is_as_written() }
  }

  // Nothing but blanks is left out, so no field can escape the comparison.
  claim if result is some(reply) {
    without_blanks(spelled(reply.fields)) == without_blanks(bytes)
  }

  written = try bytes.utf8()
  var scanner = scan.new(written), fields = Map<Text, Value>()
  scanner.skip_while(blanks)
  while not scanner.is_at_end() {
    invariant scanner.text == written and scanner.rest.bytes == bytes[scanner.offset()..]
    invariant every _, value in fields { value.is_as_written() }
    invariant without_blanks(spelled(fields)) == without_blanks(bytes[..scanner.offset()])

    spec field_start = scanner.offset()
    spec earlier = fields
    name = scanner.eat_while(name_characters)
    if name.is_empty() or fields.has(name) or not scanner.eat("=") { return none }

    start = scanner.offset()
    meaning = try if scanner.eat(`"`) { read_quoted(edit scanner) } else { read_bare(edit scanner) }
    add_field(edit fields, name, Value { written: scanner.text_since(start), meaning })
    spec field_end = scanner.offset()
    prove bytes[..field_end] == bytes[..field_start] + bytes[field_start..field_end]
    prove bytes[field_start..start] == name.bytes + "=".bytes
    prove fields[name].written.bytes == bytes[start..field_end]
    prove bytes[field_start..field_end] == name.bytes + "=".bytes + fields[name].written.bytes
    prove spelled(fields) == spelled(earlier) + name.bytes + "=".bytes + fields[name].written.bytes
    prove spelled(fields) == spelled(earlier) + bytes[field_start..field_end]
    prove without_blanks(spelled(fields)) == without_blanks(bytes[..field_end])
    gap = scanner.eat_while(blanks)
    if gap.is_empty() and not scanner.is_at_end() { return none }
    prove bytes[..scanner.offset()] == bytes[..field_end] + gap.bytes
    prove without_blanks(gap).size == 0
  }

  Reply { written, fields }
}

fn add_field(edit fields: Map<Text, Value>, name: Str, take value: Value) {
  proved require not fields.has(name)
  claim spelled(fields) == spelled(old fields) + name.bytes + "=".bytes + (old value).written.bytes

  fields[name] = value
  prove fields.size == (old fields).size + 1
  prove identical(fields.entry_list()[..fields.size - 1], (old fields).entry_list())
}

fn read_bare(edit scanner: scan.Scanner) -> Meaning? {
  word = scanner.eat_until_one_of(blanks)
  if word.is_empty() { return none }
  if Number.parse(word) is some(number) { :number(number) } else { :text(word) }
}

// Reads what follows an opening quote.
fn read_quoted(edit scanner: scan.Scanner) -> Meaning? {
  var text = ""
  loop {
    text.add(scanner.eat_until_one_of(special_in_quotes))
    if scanner.eat(`"`) { return :text(text) }
    if scanner.eat(`\"`) {
      text.add(`"`)
    } else if scanner.eat(`\\`) {
      text.add(`\`)
    } else {
      return none
    }
  }
}

// Returns the text of whatever looks like a value, even if the reply is malformed. A word that has
// no name counts as one.
pub fn loose_values(reply: Str) -> List<Text> {
  var scanner = scan.new(reply), values = List<Text>()
  while not scanner.is_at_end() {
    word = scanner.eat_until_one_of(name_ends)
    if not scanner.eat("=") {
      values.push(word)
    } else if scanner.eat(`"`) {
      start = scanner.offset()
      meaning = read_quoted(edit scanner)
      values.push(if meaning is some(:text(text)) { text } else { scanner.text_since(start) })
    } else {
      values.push(scanner.eat_until_one_of(blanks))
    }

    scanner.skip_while(blanks)
  }

  values
}

// Returns text as it's written between quotes.
pub fn escape(text: Str) -> Text { text.replace(`\`, `\\`).replace(`"`, `\"`) }

// Returns whether this reply to an unlock says that the instrument is now unlocked.
pub fn accepts_unlock(reply: [u8]) -> Bool {
  claim result
    == (Reply.parse(reply) is some(parsed)
      and parsed.fields.get("status")?.meaning == some(:text("ok")))

  parsed = Reply.parse(reply) else return false
  parsed.fields.get("status") is some(status) and status.meaning == :text("ok")
}
