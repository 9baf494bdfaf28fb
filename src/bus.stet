// The instrument bus. Each operation sends one step, and waits for the reply to that step.
import ./passphrases { Passphrase }

pub port Bus {
  unlock(step: Int, instrument: Str, passphrase: Passphrase) within forever -> Answer
  command(step: Int, instrument: Str, text: Str) within forever -> Answer
}

// A reply is its fields as they arrived, which may be malformed.
pub type Answer = reply(List<u8>) | lost(Loss)

pub table Loss | message: Literal {
  timed_out    | "no reply came in time"
  broken       | "the connection to the bus was lost"
  out_of_turn  | "the bus sent a line that isn't the reply to this step"
  echoed       | "the bus sent this step back instead of a reply"
  too_long     | "the reply is too long"
  no_such_fake | "there is no fake instrument with that name"
}
