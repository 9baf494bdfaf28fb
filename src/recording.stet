// A recorded session, in which each step is a request and the reply that it got:
//
//     > psu UNLOCK open sesame
//     < psu status=ok
import scan
import ./lines { BadLine, Line }
import ./passphrases { Passphrase }
import ./replies { Reply }

pub type Request = unlock(Passphrase) | command(Text)
pub data Step { line: Int, instrument: Text, request: Request, reply: Reply }

// A line is an arrow, an instrument and the rest, which is all that follows the blanks after that.
spec fn after_arrow(line: [u8]) -> [u8] {
  line[min(1, line.size)..].trim_start_chars(replies.blanks)
}

spec fn instrument_in(line: [u8]) -> [u8] {
  body = after_arrow(line)
  body[..body.find_in(replies.blanks) else body.size]
}

spec fn rest_of(line: [u8]) -> [u8] {
  after_arrow(line)[instrument_in(line).size..].trim_start_chars(replies.blanks)
}

spec fn Request.written(self) -> [u8] {
  match self {
    :unlock(passphrase) => "UNLOCK ".bytes + passphrases.text_of(passphrase).bytes
    :command(text) => text.bytes
  }
}

// Whether the name UNLOCK starts here, in any case, and not as a part of a longer name.
spec fn has_unlock_at(text: [u8], start: Int) -> Bool {
  0 <= start <= text.size - 6
    and text[start..start + 6].equals_no_case_ascii("UNLOCK")
    and (start == 0 or not replies.name_characters.has(text[start - 1]))
    and (start + 6 == text.size or not replies.name_characters.has(text[start + 6]))
}

// Whether UNLOCK is the first name in the text, whatever stands before and after it.
spec fn begins_with_unlock(text: [u8]) -> Bool {
  text.find_in(replies.name_characters) is some(start) and has_unlock_at(text, start)
}

// A query such as `UNLOCK?` or `UNLOCK:STATE?` has no room for a passphrase.
spec fn is_bare_query(text: [u8]) -> Bool {
  text.ends_with("?")
    and every byte in text { replies.name_characters.has(byte) or byte is ':' | '?' }
}

// Whether any UNLOCK in the text is followed by more than blanks or the rest of a bare query.
pub spec fn has_room_for_passphrase(text: [u8]) -> Bool {
  any start in 0..text.size {
    has_unlock_at(text, start)
      and not is_bare_query(text[start + 6..])
      and any byte in text[start + 6..] { not replies.blanks.has(byte) }
  }
}

spec fn may_be_unlock(text: [u8]) -> Bool {
  has_room_for_passphrase(text) or (begins_with_unlock(text) and not is_bare_query(text))
}

spec fn Request.is_mistaken_unlock(self) -> Bool { self is :command(text) and may_be_unlock(text) }

spec fn Step.is_written_as(self, request: Line, reply: Line) -> Bool {
  @line == request.number
    and request.text.starts_with(">")
    and reply.text.starts_with("<")
    and @instrument.bytes == instrument_in(request.text)
    and @instrument.bytes == instrument_in(reply.text)
    and @request.written() == rest_of(request.text)
    and @reply.written.bytes == rest_of(reply.text)
}

pub fn parse(file: [u8]) -> List<Step> {
  // Each pair of lines is a step, in order, and byte for byte.
  claim if succeeds {
    lines.significant(file) returns written
      and written.size == 2 * result.size
      and every index, step in result {
        step.is_written_as(written[2 * index], written[2 * index + 1])
      }
  }

  // An unlock is never taken for a command, which would leave its passphrase unprotected.
  claim if succeeds {
    every step in result { not step.request.is_mistaken_unlock() }
  }

  var steps = List<Step>()
  for pair in lines.significant(file).chunks(2) {
    number = pair[0].number
    (instrument, sent) = split(pair[0], ">")
      else fail BadLine { number, problem: "expected >, an instrument and a command" }

    request = parse_request(sent, number)
    reply_line = pair.get(1) else fail BadLine { number, problem: "this step has no reply" }
    steps.push(Step {
      line: number,
      instrument,
      request,
      reply: parse_reply(reply_line, instrument),
    })
  }

  steps
}

// Returns the instrument that follows the arrow, and the rest of the line.
fn split(line: Line, arrow: Str) -> (Str, Str)? {
  from line
  require arrow.size == 1
  claim if result is some((instrument, rest)) {
    line.text.starts_with(arrow)
      and instrument.bytes == instrument_in(line.text)
      and rest.bytes == rest_of(line.text)
  }

  var scanner = scan.new(try line.text.strip_prefix(arrow))
  scanner.skip_while(replies.blanks)
  prove scanner.rest.bytes == after_arrow(line.text)
  instrument = scanner.eat_until_one_of(replies.blanks)
  scanner.skip_while(replies.blanks)
  if replies.is_name(instrument) { (instrument, scanner.rest) } else { none }
}

fn parse_request(sent: Str, number: Int) -> Request {
  claim if succeeds { result.written() == sent.bytes }
  claim if succeeds { not result.is_mistaken_unlock() }
  claim if fails { sent.trim().is_empty() or may_be_unlock(sent) }

  if sent.trim().is_empty() { fail BadLine { number, problem: "this step has no command" } }
  if not resembles_unlock(sent) { return :command(sent) }

  // A near miss is refused, since as an ordinary command its passphrase wouldn't be protected.
  if sent.strip_prefix("UNLOCK ") is some(passphrase) and not passphrase.is_blank() {
    return :unlock(passphrases.seal(passphrase))
  }

  fail BadLine {
    number,
    problem: "an unlock has to be a step of its own: expected UNLOCK in capitals, a space and a passphrase",
  }
}

// The first UNLOCK decides, since any later one is a part of what follows it.
fn resembles_unlock(sent: [u8]) -> Bool {
  claim result == may_be_unlock(sent)

  start = find_unlock(sent) else return false
  if sent.find_in(replies.name_characters) == start { return not is_query(sent) }

  rest = sent[start + 6..]
  not rest.all(byte => replies.blanks.has(byte)) and not is_query(rest)
}

// Returns where the name UNLOCK first starts.
fn find_unlock(sent: [u8]) -> Int? {
  claim if result is some(start) { has_unlock_at(sent, start) }
  claim every earlier in 0..(result else sent.size) { not has_unlock_at(sent, earlier) }

  for start, byte in sent {
    if byte is not 'U' | 'u' { continue }
    if start > 0 and replies.name_characters.has(sent[start - 1]) { continue }

    name = sent[start..sent.skip(start, replies.name_characters)]
    if name.equals_no_case_ascii("UNLOCK") { return start }
  }

  none
}

fn is_query(text: [u8]) -> Bool {
  text.ends_with("?") and text.all(byte => replies.name_characters.has(byte) or byte is ':' | '?')
}

fn parse_reply(line: Line, asked: Str) -> Reply {
  claim if succeeds {
    line.text.starts_with("<")
      and instrument_in(line.text) == asked.bytes
      and result.written.bytes == rest_of(line.text)
  }

  number = line.number
  (instrument, fields) = split(line, "<")
    else fail BadLine { number, problem: "expected <, an instrument and its reply" }

  if instrument != asked {
    fail BadLine { number, problem: "this reply isn't from the instrument that was asked" }
  }

  Reply.parse(fields) else fail BadLine {
    number,
    problem: "expected fields such as volts=5 mode=\"a b\", each named once",
  }
}

// The instruments that need a passphrase, which are those that the session ever tries to unlock.
pub fn lockable_instruments(steps: [Step]) -> Set<Text> {
  claim every step in steps {
    if step.request is :unlock(_) { result.has(step.instrument) }
  }

  claim every name in result {
    any step in steps { step.request is :unlock(_) and step.instrument == name }
  }

  var names = Set<Text>()
  for step in steps {
    if step.request is :unlock(_) { names.add(step.instrument) }
  }

  names
}

// Refuses a session that would have to stop at a locked instrument even if every reply matched.
pub fn check_unlocks_come_first(steps: [Step]) {
  var locked = lockable_instruments(steps)
  for step in steps {
    match step.request {
      :unlock(_) if replies.accepts_unlock(step.reply.written) =>
        _ = locked.swap_remove(step.instrument)
      :unlock(_) => locked.add(step.instrument)
      :command(_) => if locked.has(step.instrument) {
        fail BadLine {
          number: step.line,
          problem: "this command comes before its instrument has answered an UNLOCK with status=ok",
        }
      }
    }
  }
}
