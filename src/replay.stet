// Sends a recording's steps over the bus, and collects the replies.
import ./bus { Answer, Bus, Loss }
import ./recording { Step }
import ./replies

pub type Stop =
  | locked      // The step wasn't sent, because its instrument hasn't accepted its unlock.
  | lost(Loss)  // The step got no reply.

// Has the replies to the first steps. If that isn't all of them, `stop` is about the next one.
pub data Transcript { replies: List<List<u8>>, stop: Stop? }

spec fn sent_count() -> Int { Bus.unlock.calls.size + Bus.command.calls.size }

spec fn all_were_answered() -> Bool {
  Bus.unlock.calls.all(call => call.result is some(:ok(:reply(_))))
    and Bus.command.calls.all(call => call.result is some(:ok(:reply(_))))
}

spec fn needs_unlock(steps: [Step], instrument: Str) -> Bool {
  any step in steps { step.instrument == instrument and step.request is :unlock(_) }
}

spec fn is_unlocked(target: Str) -> Bool {
  last Bus.unlock(instrument: target) returned :ok(:reply(reply)) and replies.accepts_unlock(reply)
}

// Whether the bus gave this reply when it was sent this step.
pub spec fn was_answered(number: Int, reply: [u8]) -> Bool {
  (any Bus.unlock(step, _, _) returned :ok(:reply(came)) { step == number and came == reply })
    or any Bus.command(step, _, _) returned :ok(:reply(came)) { step == number and came == reply }
}

pub fn run(steps: [Step]) -> Transcript {
  // **In order.** The nth thing that's sent is step n, and everything before it has had its reply.
  claim before Bus.unlock(number, instrument, passphrase) {
    all_were_answered()
      and number == sent_count() + 1
      and number <= steps.size
      and steps[number - 1].instrument == instrument
      and steps[number - 1].request is :unlock(recorded)
      and identical(recorded, passphrase)
  }

  claim before Bus.command(number, instrument, text) {
    all_were_answered()
      and number == sent_count() + 1
      and number <= steps.size
      and steps[number - 1].instrument == instrument
      and steps[number - 1].request is :command(recorded)
      and recorded == text
  }

  // **Unlocked first.** An instrument's latest unlock was accepted whenever it's sent a command.
  claim before Bus.command(_, target, _) {
    if needs_unlock(steps, target) { is_unlocked(target) }
  }

  // The transcript has the replies that came, and says so if any step is without one.
  claim result.replies.size <= steps.size and result.replies.size <= sent_count()
  claim (result.stop is none) == (result.replies.size == steps.size)
  claim every Bus.unlock(number, _, _) returned answer {
    if answer is :ok(:reply(reply)) { result.replies.get(number - 1) == some(reply) }
  }

  claim every Bus.command(number, _, _) returned answer {
    if answer is :ok(:reply(reply)) { result.replies.get(number - 1) == some(reply) }
  }

  // It has no reply that didn't come, so it's only complete if every step was answered.
  claim every index, reply in result.replies { was_answered(index + 1, reply) }

  // It only stops for the cause that it gives.
  claim match result.stop {
    none => all_were_answered() and sent_count() == steps.size
    some(:lost(_)) => not all_were_answered() and sent_count() == result.replies.size + 1
    some(:locked) => {
      held = steps[result.replies.size]
      all_were_answered()
        and sent_count() == result.replies.size
        and held.request is :command(_)
        and needs_unlock(steps, held.instrument)
        and not is_unlocked(held.instrument)
    }
  }

  var locked = recording.lockable_instruments(steps), received = List<List<u8>>()
  for index, step in steps {
    invariant every name: Text {
      locked.has(name) == (needs_unlock(steps, name) and not is_unlocked(name))
    }

    if step.request is :command(_) and locked.has(step.instrument) {
      return Transcript { replies: received, stop: :locked }
    }

    reply = match send(index + 1, step) {
      :reply(fields) => fields
      :lost(loss) => return Transcript { replies: received, stop: :lost(loss) }
    }

    if step.request is :unlock(_) {
      if replies.accepts_unlock(reply) {
        _ = locked.swap_remove(step.instrument)
      } else {
        locked.add(step.instrument)
      }
    }

    received.push(reply)
  }

  Transcript { replies: received, stop: none }
}

fn send(number: Int, step: Step) -> Answer {
  match step.request {
    :unlock(passphrase) => match Bus.unlock(number, step.instrument, passphrase) {
      :ok(answer) => answer
      :timed_out | :canceled => :lost(:timed_out)
      :malformed => :lost(:broken)
    }
    :command(text) => match Bus.command(number, step.instrument, text) {
      :ok(answer) => answer
      :timed_out | :canceled => :lost(:timed_out)
      :malformed => :lost(:broken)
    }
  }
}
