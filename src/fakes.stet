// Fake instruments that answer from a log, which has the same format as a recording.
import ./bus { Bus }
import ./passphrases { Passphrase }
import ./recording { Request, Step }
import ./replies

// The replies to one request, which are given in turn. The last one repeats.
type Script { replies: List<Text> = [], next: Size = 0 }

type Unlock { passphrase: Passphrase, script: Script }

type Instrument {
  is_locked: Bool = false,
  unlocks: List<Unlock> = [],
  commands: Map<Text, Script> = Map(),
}

pub type Fakes { instruments: Map<Text, Instrument> }

pub fn Fakes.new(take log: List<Step>) -> Fakes {
  var instruments = Map<Text, Instrument>()
  for step in take log {
    Step { instrument, request, reply, .. } = take step
    instruments.get_or_insert(instrument, Instrument {}).learn(request, reply.written)
  }

  Fakes { instruments }
}

pub Fakes is Bus {
  fn unlock(edit self, _step: Int, instrument: Str, passphrase: Passphrase) -> Bus.unlock {
    edit fake = @instruments.get(instrument) else return :ok(:lost(:no_such_fake))
    :ok(:reply(fake.unlock(passphrase).into_bytes()))
  }

  fn command(edit self, _step: Int, instrument: Str, text: Str) -> Bus.command {
    edit fake = @instruments.get(instrument) else return :ok(:lost(:no_such_fake))
    :ok(:reply(fake.command(text).into_bytes()))
  }
}

fn Instrument.learn(edit self, take request: Request, reply: Str) {
  match take request {
    :command(text) => @commands.get_or_insert(text, Script {}).replies.push(reply)
    :unlock(passphrase) => {
      @is_locked = true
      match @find_unlock(passphrase) {
        some(at) => @unlocks[at].script.replies.push(reply)
        none => @unlocks.push(Unlock { passphrase, script: Script { replies: [reply] } })
      }
    }
  }
}

fn Instrument.find_unlock(self, passphrase: Passphrase) -> Int? {
  @unlocks.find_where(known => passphrases.are_same(known.passphrase, passphrase))
}

fn Instrument.unlock(edit self, passphrase: Passphrase) -> Text {
  reply = if @find_unlock(passphrase) is some(at) {
    @unlocks[at].script.play()
  } else {
    "status=denied"
  }

  @is_locked = not replies.accepts_unlock(reply)
  reply
}

fn Instrument.command(edit self, text: Str) -> Text {
  if @is_locked { return "error=locked" }
  edit script = @commands.get(text) else return "error=unknown_command"
  script.play()
}

fn Script.play(edit self) -> Text {
  reply = @replies[@next]
  if @next + 1 < @replies.size { @next += 1 }
  reply
}
