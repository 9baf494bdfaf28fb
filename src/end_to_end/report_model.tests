// Compares whole reports with a model of the program, which was written from SPEC.md and NOTES.md
// and shares no code with it.
import server/scenarios { CommandResult }
import ../main { replay_on_fakes }

type Device = psu | dmm
type Volts = Int where 8 <= it <= 12
type Form = plain | padded | quoted
type Points = List<Volts> where 2 <= it.size <= 3
type Reading = absent | volts(Volts, Form) | wave(Points, Form) | word(is_capital: Bool) | echo
data Field { recorded: Reading, seen: Reading }
type Action = unlock(is_accepted: Bool) | read_fields(Field, Field)
type Actions = List<(Device, Action)> where 1 <= it.size <= 6

table Target | written: Str {
  psu        | "psu"
  dmm        | "dmm"
  any_device | "*"
}

table Name  | written: Str {
  a         | "a"
  b         | "b"
  status    | "status"
  any_field | "*"
}

// `volts` and `percent` add up to the drift that a numeric limit allows.
table Limit | written: Str | volts: Int | percent: Int {
  amount    | "1"          | 1          | 0
  share     | "20%"        | 0          | 20
  sum       | "10% + 1"    | 1          | 10
  text      | "text"       | 0          | 0
  ignore    | "ignore"     | 0          | 0
}

type Limits = Map<(Target, Name), Limit>

fn model_tolerances(limits: Limits) -> Text {
  given = limits.map((pair, limit) => "{pair.0.written} {pair.1.written} {limit.written}\n")
  "dmm unused 100\nscope b 100\n{given.join("")}"
}

fn model_limit(limits: Limits, device: Device, name: Str) -> Limit? {
  var best: Limit? = none, best_score = -1
  for (target, field), limit in limits {
    is_for_device = target.written == device.name
    is_for_field = field.written == name
    score = 2 * Int(is_for_field) + Int(is_for_device)
    applies = (is_for_device or target is :any_device) and (is_for_field or field is :any_field)
    if applies and score > best_score {
      best = limit
      best_score = score
    }
  }

  best
}

fn spell(reading: Reading) -> Text? {
  match reading {
    :absent => none
    :volts(volts, :plain) => "{volts}"
    :volts(volts, :padded) => "0{volts}"
    :volts(volts, :quoted) => "\"{volts}\""
    :wave(points, form) => {
      joined = points.map(volts => if form is :padded { "0{volts}" } else { "{volts}" }).join(",")
      if form is :quoted { "\"{joined}\"" } else { joined }
    }
    :word(is_capital) => if is_capital { "CV" } else { "cv" }
    :echo => "sesame"
  }
}

fn reply_line(device: Device, a: Reading, b: Reading) -> Text {
  fields = [("a", a), ("b", b)].filter_map(
    ((name, reading)) => spell(reading).map(value => " {name}={value}")
  )
  "< {device.name}{fields.join("")}\n"
}

// Returns the recording and the fakes' log.
fn model_files(actions: [(Device, Action)]) -> (Text, Text) {
  var recording = "", log = ""
  for (device, action) in actions {
    match action {
      :unlock(is_accepted) => {
        exchange = "> {device.name} UNLOCK sesame\n< {device.name} status="
        recording.add("{exchange}ok\n")
        log.add("{exchange}{if is_accepted { "ok" } else { "denied" }}\n")
      }
      :read_fields(a, b) => {
        recording.add("> {device.name} READ\n" + reply_line(device, a.recorded, b.recorded))
        log.add("> {device.name} READ\n" + reply_line(device, a.seen, b.seen))
      }
    }
  }

  (recording, log)
}

fn model_is_close(limit: Limit?, recorded: Int, seen: Int) -> Bool {
  allowed = if limit is some(given) { 100 * given.volts + given.percent * recorded } else { 0 }
  100 * (seen - recorded).abs() <= allowed
}

fn model_drift(shows_drift: Bool, recorded: Int, seen: Int) -> Text {
  if shows_drift {
    ", off by {if seen > recorded { "+" } else { "" }}{seen - recorded}"
  } else {
    ""
  }
}

fn model_wave_mismatch(
  limit: Limit,
  recorded: (Points, Form),
  seen: (Points, Form),
  shows_drift: Bool,
) -> Text? {
  total = recorded.0.size
  if seen.0.size != total { return "expected {total} points, saw {seen.0.size}" }

  wrong = List
    .filled_by(total, at => at)
    .filter(at => not model_is_close(limit, recorded.0[at], seen.0[at]))
  first = try wrong.first()
  expected = try spell(:volts(recorded.0[first], recorded.1))
  saw = try spell(:volts(seen.0[first], seen.1))
  "{wrong.size} of {total} points out of tolerance, first at point {first + 1}: "
    + "expected {expected} within {limit.written}, saw {saw}"
    + model_drift(shows_drift, recorded.0[first], seen.0[first])
}

fn model_mismatch(limit: Limit?, name: Str, field: Field, shows_drift: Bool) -> Text? {
  var within = "", drift = ""
  if limit is some(:text) {
    texts = [field.recorded, field.seen].map(reading => spell(reading)?.replace(`"`, ""))
    if texts[0] == texts[1] { return none }
  } else if field.recorded is :wave(recorded, recorded_form)
      and field.seen is :wave(seen, seen_form) {
    if limit is some(given) and recorded_form is not :quoted and seen_form is not :quoted {
      found =
        try model_wave_mismatch(given, (recorded, recorded_form), (seen, seen_form), shows_drift)
      return "{name}: {found}"
    }

    if recorded == seen and (recorded_form is :padded) == (seen_form is :padded) { return none }
  } else if field.recorded is :volts(recorded, :plain | :padded) {
    if limit is some(given) { within = " within {given.written}" }
    if field.seen is :volts(seen, :plain | :padded) {
      if model_is_close(limit, recorded, seen) { return none }
      drift = model_drift(shows_drift, recorded, seen)
    }
  }

  if field.recorded == field.seen { return none }
  [expected, saw] = [field.recorded, field.seen].map(reading => {
    if reading is :echo { "<hidden>" } else { spell(reading) else "<no such field>" }
  }) else panic("there are two readings")

  "{name}: expected {expected}{within}, saw {saw}{drift}"
}

fn model_result(actions: [(Device, Action)], limits: Limits, shows_drift: Bool) -> CommandResult {
  var stdout = "", mismatches = 0, ignored = 0, answered = 0, locked = Set<Device>()
  for (device, action) in actions {
    place = "step {answered + 1} (line {2 * answered + 1}), {device.name}"
    var found = List<Text>()
    match action {
      :unlock(true) => _ = locked.swap_remove(device)
      :unlock(false) => {
        locked.add(device)
        found.push("status: expected ok, saw denied")
      }
      :read_fields(_, _) if locked.has(device) => {
        stdout.add("{place}: not sent, because the instrument hasn't accepted its unlock\n")
        break
      }
      :read_fields(a, b) => {
        fields = [("a", a), ("b", b)].sorted_by(((_, field)) => field.recorded is :absent)
        for (name, field) in fields {
          limit = model_limit(limits, device, name)
          is_ignored = limit is some(:ignore)
          mismatch = model_mismatch(if is_ignored { none } else { limit }, name, field, shows_drift)
            else continue
          is_named = limits.any(
            (pair, _) => pair.1.written == name and ["*", device.name].has(pair.0.written)
          )
          if is_ignored
              and field.seen is not :absent
              and (is_named or field.recorded is not :absent) {
            ignored += 1
          } else {
            found.push(mismatch)
          }
        }
      }
    }

    for mismatch in found { stdout.add("{place}: {mismatch}\n") }
    mismatches += found.size
    answered += 1
  }

  (heading, exit_code): (Str, u8) = if answered < actions.size {
    ("STOPPED", 3)
  } else if mismatches > 0 {
    ("FAILED", 1)
  } else {
    ("PASSED", 0)
  }

  progress = "{answered} of {actions.size.with_noun("step")} answered"
  stdout.add("{heading}: {progress}, {mismatches.with_noun("mismatch", "mismatches")}")
  stdout.add(if ignored == 0 { "\n" } else { ", {ignored.with_noun("difference")} ignored\n" })
  CommandResult { exit_code, stdout }
}

// Each instrument that has an unlock begins with one, or the recording would be refused.
fn expect_as_modeled(drawn: Actions, limits: Limits) {
  var actions: List<(Device, Action)> = [(:psu, :unlock(true))]
  if drawn.any(((device, action)) => device is :dmm and action is :unlock(_)) {
    actions.push((:dmm, :unlock(true)))
  }

  actions.extend(drawn)
  (recording, log) = model_files(actions)
  for shows_drift in [false, true] {
    options = if shows_drift { "--drift" } else { "" }
    expect replay_on_fakes(recording, model_tolerances(limits), log, options)
      == model_result(actions, limits, shows_drift)
  }
}

test "the report and the exit code agree with a model" (drawn: Actions) with scenarios {
  limits: Limits = Map.of_pairs([((:psu, :a), :amount), ((:dmm, :a), :share), ((:psu, :b), :text)])
  expect_as_modeled(drawn, limits)
}

test "they agree with the model under any tolerance file" (drawn: Actions, limits: Limits)
    with scenarios {
  expect_as_modeled(drawn, limits)
}
