// Fake instruments that answer from a log, which has the same format as a recording.
import ./bus { Bus }
import ./passphrases { Numbering, Passphrase }
import ./recording { Request, Step }
import ./replies

// The replies to one request, which are given in turn. The last one repeats.
type Script { replies: List<Text> = [], played: Int = 0 }

type Instrument {
  is_locked: Bool = false,
  passphrases: Numbering,
  unlocks: Map<Int, Script> = Map(),  // by the passphrase's number
  commands: Map<Text, Script> = Map(),
}

pub type Fakes { instruments: Map<Text, Instrument> }

pub fn Fakes.new(take log: List<Step>) -> Fakes {
  var instruments = Map<Text, Instrument>()
  for step in take log {
    Step { instrument, request, reply, .. } = take step
    edit fake = instruments.get_or_insert(instrument, Instrument { passphrases: Numbering.new() })
    fake.learn(request, reply.written)
  }

  Fakes { instruments }
}

// Returns how many steps were answered with a logged reply that had been given already.
pub fn Fakes.repeats(self) -> Int {
  var total = 0
  for _, fake in @instruments {
    for _, script in fake.unlocks { total += script.repeats() }
    for _, script in fake.commands { total += script.repeats() }
  }

  total
}

pub Fakes is Bus {
  fn unlock(edit self, _step: Int, instrument: Str, passphrase: Passphrase) -> Bus.unlock {
    edit fake = @instruments.get(instrument) else return :ok(:lost(:no_such_fake))
    :ok(:reply(fake.unlock(passphrase).into_bytes()))
  }

  fn command(edit self, _step: Int, instrument: Str, text: Str) -> Bus.command {
    edit fake = @instruments.get(instrument) else return :ok(:lost(:no_such_fake))
    :ok(:reply(fake.command(text).into_bytes()))
  }
}

fn Instrument.learn(edit self, take request: Request, reply: Str) {
  match take request {
    :command(text) => @commands.get_or_insert(text, Script {}).replies.push(reply)
    :unlock(passphrase) => {
      @is_locked = true
      number = @passphrases.number_of(passphrase)
      @unlocks.get_or_insert(number, Script {}).replies.push(reply)
    }
  }
}

fn Instrument.unlock(edit self, passphrase: Passphrase) -> Text {
  number = @passphrases.number_of(passphrase)
  reply = if edit @unlocks.get(number) is some(script) { script.play() } else { "status=denied" }

  @is_locked = not replies.accepts_unlock(reply)
  reply
}

fn Instrument.command(edit self, text: Str) -> Text {
  if @is_locked { return "error=locked" }
  edit script = @commands.get(text) else return "error=unknown_command"
  script.play()
}

fn Script.play(edit self) -> Text {
  @played += 1
  @replies[min(@played, @replies.size) - 1]
}

fn Script.repeats(self) -> Int { max(@played - @replies.size, 0) }
