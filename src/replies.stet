// What an instrument answers: fields such as `volts=5.002 mode=CV label="left rail"`.
import scan
import ./numbers { Number }

pub type Meaning = number(Number) | text(Text)
pub data Value { written: Text, meaning: Meaning }
pub type Reply { pub readonly written: Text, pub readonly fields: Map<Text, Value> }

pub const blanks = ascii_set(" \t")

const name_characters =
  ascii_set_where(c => c is 'a'..='z' | 'A'..='Z' | '0'..='9' | '_' | '-' | '.')

const special_in_quotes = ascii_set(`"\`)

// Instruments and fields are named by the same rule.
pub fn is_name(text: Str) -> Bool {
  not text.is_empty() and text.bytes.all(byte => name_characters.has(byte))
}

// Returns none unless the bytes are a list of fields, each with a different name.
pub fn Reply.parse(bytes: [u8]) -> Reply? {
  claim if result is some(reply) { reply.written.bytes == bytes }

  written = try bytes.utf8()
  var scanner = scan.new(written), fields = Map<Text, Value>()
  scanner.skip_while(blanks)
  while not scanner.is_at_end() {
    name = scanner.eat_while(name_characters)
    if name.is_empty() or fields.has(name) or not scanner.eat("=") { return none }

    start = scanner.offset()
    meaning = try if scanner.eat(`"`) { read_quoted(edit scanner) } else { read_bare(edit scanner) }
    fields[name] = Value { written: scanner.text_since(start), meaning }
    if scanner.eat_while(blanks).is_empty() and not scanner.is_at_end() { return none }
  }

  Reply { written, fields }
}

fn read_bare(edit scanner: scan.Scanner) -> Meaning? {
  word = scanner.eat_until_one_of(blanks)
  if word.is_empty() { return none }
  if Number.parse(word) is some(number) { :number(number) } else { :text(word) }
}

// Reads what follows an opening quote.
fn read_quoted(edit scanner: scan.Scanner) -> Meaning? {
  var text = ""
  loop {
    text.add(scanner.eat_until_one_of(special_in_quotes))
    if scanner.eat(`"`) { return :text(text) }
    if scanner.eat(`\"`) {
      text.add(`"`)
    } else if scanner.eat(`\\`) {
      text.add(`\`)
    } else {
      return none
    }
  }
}

// Returns text as it's written between quotes.
pub fn escape(text: Str) -> Text { text.replace(`\`, `\\`).replace(`"`, `\"`) }

// Returns whether this reply to an unlock says that the instrument is now unlocked.
pub fn accepts_unlock(reply: [u8]) -> Bool {
  parsed = Reply.parse(reply) else return false
  parsed.fields.get("status") is some(status) and status.meaning == :text("ok")
}
