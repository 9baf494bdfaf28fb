const log: Str = """
  > psu UNLOCK sesame
  < psu status=ok level=2
  > psu READ
  < psu volts=1
  > dmm READ
  < dmm ohms=1
  > dmm READ
  < dmm ohms=2
  """

with Bus = Fakes.new(recording.parse(log))

fn ask(instrument: Str, text: Str) -> Text? {
  :ok(:reply(reply)) = Bus.command(1, instrument, text) else return none
  reply.utf8_lossy()
}

fn unlock(passphrase: Str) -> Text? {
  :ok(:reply(reply)) = Bus.unlock(1, "psu", passphrases.seal(passphrase)) else return none
  reply.utf8_lossy()
}

test "a command gets its logged replies in turn, and then the last again" {
  expect ask("dmm", "READ") == "ohms=1"
  expect ask("dmm", "READ") == "ohms=2"
  expect ask("dmm", "READ") == "ohms=2"
  expect ask("dmm", "read") == "error=unknown_command"
}

test "a fake is locked unless its latest unlock had the logged passphrase" {
  expect ask("psu", "READ") == "error=locked"
  expect unlock("sesame") == "status=ok level=2"
  expect ask("psu", "READ") == "volts=1"
  expect unlock("Sesame") == "status=denied"
  expect ask("psu", "READ") == "error=locked"
}

test "an instrument that isn't in the log doesn't answer" {
  expect Bus.command(1, "scope", "READ") == :ok(:lost(:no_such_fake))
  expect Bus.unlock(1, "scope", passphrases.seal("sesame")) == :ok(:lost(:no_such_fake))
}
