// A recorded session, in which each step is a request and the reply that it got:
//
//     > psu UNLOCK open sesame
//     < psu status=ok
import scan
import ./lines { BadLine, Line }
import ./passphrases { Passphrase }
import ./replies { Reply }

pub type Request = unlock(Passphrase) | command(Text)
pub data Step { line: Int, instrument: Text, request: Request, reply: Reply }

pub fn parse(file: [u8]) -> List<Step> {
  var steps = List<Step>()
  for pair in lines.significant(file).chunks(2) {
    number = pair[0].number
    (instrument, sent) = split(pair[0], ">")
      else fail BadLine { number, problem: "expected >, an instrument and a command" }

    request = parse_request(sent, number)
    reply_line = pair.get(1) else fail BadLine { number, problem: "this step has no reply" }
    steps.push(Step {
      line: number,
      instrument,
      request,
      reply: parse_reply(reply_line, instrument),
    })
  }

  steps
}

// Returns the instrument that follows the arrow, and the rest of the line.
fn split(line: Line, arrow: Str) -> (Str, Str)? {
  from line

  var scanner = scan.new(try line.text.strip_prefix(arrow))
  scanner.skip_while(replies.blanks)
  instrument = scanner.eat_until_one_of(replies.blanks)
  scanner.skip_while(replies.blanks)
  if replies.is_name(instrument) { (instrument, scanner.rest) } else { none }
}

fn parse_request(sent: Str, number: Int) -> Request {
  verb = sent.words().first() else fail BadLine { number, problem: "this step has no command" }
  if not verb.equals_no_case_ascii("UNLOCK") { return :command(sent) }

  // A near miss is refused, since as an ordinary command its passphrase wouldn't be protected.
  if sent.strip_prefix("UNLOCK ") is some(passphrase) and not passphrase.is_blank() {
    return :unlock(passphrases.seal(passphrase))
  }

  fail BadLine { number, problem: "expected UNLOCK in capitals, a space and a passphrase" }
}

fn parse_reply(line: Line, asked: Str) -> Reply {
  number = line.number
  (instrument, fields) = split(line, "<")
    else fail BadLine { number, problem: "expected <, an instrument and its reply" }

  if instrument != asked {
    fail BadLine { number, problem: "this reply isn't from the instrument that was asked" }
  }

  Reply.parse(fields) else fail BadLine {
    number,
    problem: "expected fields such as volts=5 mode=\"a b\", each named once",
  }
}

// The instruments that need a passphrase, which are those that the session ever tries to unlock.
pub fn lockable_instruments(steps: [Step]) -> Set<Text> {
  claim every step in steps {
    if step.request is :unlock(_) { result.has(step.instrument) }
  }

  claim every name in result {
    any step in steps { step.request is :unlock(_) and step.instrument == name }
  }

  var names = Set<Text>()
  for step in steps {
    if step.request is :unlock(_) { names.add(step.instrument) }
  }

  names
}

// Refuses a session that would have to stop at a locked instrument even if every reply matched.
pub fn check_unlocks_come_first(steps: [Step]) {
  var locked = lockable_instruments(steps)
  for step in steps {
    match step.request {
      :unlock(_) if replies.accepts_unlock(step.reply.written) =>
        _ = locked.swap_remove(step.instrument)
      :unlock(_) => locked.add(step.instrument)
      :command(_) => if locked.has(step.instrument) {
        fail BadLine {
          number: step.line,
          problem: "this command comes before its instrument has answered an UNLOCK with status=ok",
        }
      }
    }
  }
}
