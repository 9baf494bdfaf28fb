// Compares the count of repeated replies with a model's, for a fakes' log that has nothing to do
// with the recording. The model shares no code with the program.
import server/scenarios
import ../main { replay_on_fakes }

type Device = psu | dmm

table Sent     | text: Str       | is_unlock: Bool {
  read_volts   | "READ"          | false
  identify     | "IDENTIFY"      | false
  unlock       | "UNLOCK sesame" | true
  other_unlock | "UNLOCK barley" | true
}

// A log may have the same words that a fake says of its own accord.
table Logged | text: Str {
  ok         | "status=ok"
  denied     | "status=denied"
  locked     | "error=locked"
  unknown    | "error=unknown_command"
}

// Returns how many of these steps, which were all answered, got a logged reply once too often.
fn model_repeats(answered: [(Device, Sent)], log: [(Device, Sent, Logged)]) -> Int {
  var repeats = 0, played = List<(Device, Sent)>()
  var locked = Set.of(log.filter(entry => entry.1.is_unlock).map(entry => entry.0))
  for (device, sent) in answered {
    if not sent.is_unlock and locked.has(device) { continue }

    logged = log.filter(entry => (entry.0, entry.1) == (device, sent)).map(entry => entry.2)
    unused = logged.get(played.count(earlier => earlier == (device, sent)))
    played.push((device, sent))
    if unused is none and not logged.is_empty() { repeats += 1 }
    if sent.is_unlock {
      if (unused else logged.last()) is some(:ok) {
        _ = locked.swap_remove(device)
      } else {
        locked.add(device)
      }
    }
  }

  repeats
}

test "every reply that a fake repeats is counted, and no other" (
  drawn: List<(Device, Sent)>,
  log: List<(Device, Sent, Logged)>,
) with scenarios {
  // An instrument that has an unlock begins with one, or the recording would be refused.
  steps = drawn.filter(step => step.1.is_unlock) + drawn + [(Device.dmm, Sent.read_volts)]
  ran = replay_on_fakes(
    steps
      .map(((device, sent)) => "> {device.name} {sent.text}\n< {device.name} status=ok\n")
      .join(""),
    "",
    log
      .map(((device, sent, reply)) => "> {device.name} {sent.text}\n< {device.name} {reply.text}\n")
      .join(""),
  )

  summary = ran.stdout.lines().last() else panic("a report has a last line")
  answered = summary.replace(",", "").words().get(1)?.to_int()
    else panic("it starts with the steps answered")
  repeats = model_repeats(steps[..answered], log)
  expect summary.split_text(", ").list()[2..].join(", ")
    == if repeats == 0 { "" } else { "{repeats.with_noun("reply", "replies")} repeated" }
}
