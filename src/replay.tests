import ./passphrases { Passphrase }

// Every instrument accepts only the passphrase "right".
shared type FakeBus {}

FakeBus is Bus {
  fn unlock(self, _step: Int, _instrument: Str, passphrase: Passphrase) -> Bus.unlock {
    is_right = passphrases.are_same(passphrase, passphrases.seal("right"))
    :ok(:reply(concat([if is_right { "status=ok" } else { "status=denied" }])))
  }

  fn command(self, step: Int, _instrument: Str, _text: Str) -> Bus.command {
    :ok(:reply(concat(["step={step}"])))
  }
}

with Bus = FakeBus {}

type Instrument = psu | dmm

table Action   | sent: Str {
  unlock       | "UNLOCK right"
  wrong_unlock | "UNLOCK wrong"
  command      | "READ"
}

fn session(actions: [(Instrument, Action)]) -> List<Step> {
  steps = actions.map(
    ((instrument, action)) => "> {instrument.name} {action.sent}\n< {instrument.name}\n"
  )
  recording.parse(steps.join(""))
}

fn expect_unlocks_came_first(actions: [(Instrument, Action)]) {
  expect before Bus.command(_, target, _) {
    if actions.any(((instrument, action)) => instrument.name == target and action is not :command) {
      Bus.unlock(instrument: target) returned :ok(:reply(concat(["status=ok"])))
    }
  }
}

test "each step is sent as it was recorded, and its reply is kept" {
  transcript = run(session([(:psu, :unlock), (:dmm, :command), (:psu, :command)]))
  expect transcript.stop is none
  expect transcript.replies.map(reply => reply.utf8_lossy()) == ["status=ok", "step=2", "step=3"]
  expect Bus.command.calls.map(call => "{call.args.instrument} {call.args.text}")
    == ["dmm READ", "psu READ"]
}

test "a refused unlock stops the replay at that instrument's next command" {
  transcript =
    run(session([(:psu, :wrong_unlock), (:dmm, :command), (:psu, :command), (:dmm, :command)]))
  expect transcript.stop == :locked and transcript.replies.size == 2
  expect Bus.command(instrument: "psu") never called
}

test "nothing is sent after a step that got no reply" {
  Bus.command.answer_next(each(:timed_out, :canceled, :malformed, :ok(:lost(:broken))))
  transcript = run(session([(:dmm, :command), (:psu, :unlock), (:dmm, :command)]))
  expect transcript.stop is some(:lost(_)) and transcript.replies.is_empty()
  expect Bus.command.calls.size == 1 and Bus.unlock never called
}

test "a replay goes on until a command is for a locked instrument" (
  actions: List<(Instrument, Action)>,
) {
  first_blocked = List.filled_by(actions.size, index => index).find_where(index => {
    (instrument, action) = actions[index]
    is_its_unlock = actions.map(((other, did)) => other == instrument and did is not :command)
    latest = is_its_unlock[..index].find_last_where(is_unlock => is_unlock)
    is_open = latest is some(at) and actions[at].1 is :unlock
    action is :command and is_its_unlock.has(true) and not is_open
  })

  transcript = run(session(actions))
  expect transcript.replies.size == (first_blocked else actions.size)
  expect transcript.stop == first_blocked.map(_ => Stop.locked)
  expect_unlocks_came_first(actions)
}

test "unlocks and replies come first, even if the bus loses or delays them" {
  actions: List<(Instrument, Action)> = [
    (:psu, :unlock),
    (:psu, :command),
    (:dmm, :wrong_unlock),
    (:dmm, :unlock),
    (:dmm, :command),
  ]
  _ = simulate(() => run(session(actions)))
  expect_unlocks_came_first(actions)
  expect before Bus.command(number, _, _) { Bus.unlock(step: number - 1) returned :ok(:reply(_)) }
}

test "nothing is sent after an unlock that got no reply" {
  Bus.unlock.answer_next(each(:timed_out, :canceled, :malformed, :ok(:lost(:broken))))
  expect run(session([(:psu, :unlock), (:dmm, :command)])).stop is some(:lost(_))
  expect Bus.command never called
}

test "a step that got no reply is never counted as answered, even if it's the last" {
  loss = each(Loss.all)
  is_unlock = each(false, true)
  if is_unlock {
    Bus.unlock.answer_next(:ok(:lost(loss)))
  } else {
    Bus.command.answer_next(:ok(:lost(loss)))
  }

  (first, final): (Action, Action) = if is_unlock {
    (:command, :unlock)
  } else {
    (:unlock, :command)
  }

  transcript = run(session([(:dmm, first), (:psu, final)]))
  expect transcript.stop == :lost(loss) and transcript.replies.size == 1
}
