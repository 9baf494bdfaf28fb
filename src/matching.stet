// Decides which fields of a reply don't match the recording.
import ./numbers { Number }
import ./recording { Step }
import ./replies { Reply, Value }
import ./tolerances { Entry, Tolerances }
import ./traces

pub data DifferingFields {
  mismatched: List<Text>,  // the recorded fields that are wrong or missing, and then any new ones
  ignored: List<Text>,     // the fields that differ, but that `ignore` accepts
}

spec fn is_close_enough(recorded: Number, seen: Number, entry: read Entry?) -> Bool {
  if entry?.rule is some(:within(tolerance)) {
    tolerance.covers(recorded, seen)
  } else {
    seen.exact() == recorded.exact()
  }
}

spec fn agrees(recorded: Value, seen: Value, entry: read Entry?) -> Bool {
  if entry?.rule is some(:as_text) { return seen.as_text() == recorded.as_text() }
  if entry?.rule is some(:within(tolerance))
      and traces.is_trace(recorded.written)
      and traces.is_trace(seen.written) {
    return traces.agree(recorded.written, seen.written, tolerance)
  }

  match recorded.meaning {
    :number(wanted) => seen.meaning is :number(got) and is_close_enough(wanted, got, entry)
    :text(wanted) => seen.meaning is :text(got) and got == wanted
  }
}

spec fn field_agrees(name: Str, recorded: Reply, seen: Reply, entry: read Entry?) -> Bool {
  match (recorded.fields.get(name), seen.fields.get(name)) {
    (some(wanted), some(got)) => agrees(wanted, got, entry)
    (none, none) => true
    else => false
  }
}

spec fn is_ignored(name: Str, step: Step, seen: Reply, entry: read Entry?) -> Bool {
  if not seen.fields.has(name) or (step.request is :unlock(_) and name == "status") { return false }
  entry is some(given)
    and given.rule is :ignore
    and (step.reply.fields.has(name) or given.names_field)
}

fn matches(recorded: Value, seen: Value, entry: read Entry?) -> Bool {
  claim result == agrees(recorded, seen, entry)

  // However close they are as numbers, two bare values that are marked as text have to be the same.
  claim if result
      and entry?.rule is some(:as_text)
      and recorded.is_as_written()
      and seen.is_as_written() {
    recorded.written == seen.written
      or recorded.written.starts_with(`"`)
      or seen.written.starts_with(`"`)
  }

  if entry?.rule is some(:as_text) { return recorded.as_text() == seen.as_text() }
  if compare_traces(recorded, seen, entry) is some(comparison) { return comparison is :matched }

  if recorded.meaning is :number(wanted) and seen.meaning is :number(got) {
    return if entry?.rule is some(:within(tolerance)) {
      tolerance.allows(wanted, got)
    } else {
      wanted.equals(got)
    }
  }

  recorded.meaning == seen.meaning
}

// Returns none unless the tolerance is numeric and both values are traces.
pub fn compare_traces(recorded: Value, seen: Value, entry: read Entry?) -> traces.Comparison? {
  some(:within(tolerance)) = entry?.rule else return none
  traces.compare(recorded.written, seen.written, tolerance)
}

fn field_matches(name: Str, recorded: Reply, seen: Reply, entry: read Entry?) -> Bool {
  claim result == field_agrees(name, recorded, seen, entry)

  wanted = recorded.fields.get(name) else return not seen.fields.has(name)
  got = seen.fields.get(name) else return false
  matches(wanted, got, entry)
}

fn ignores(name: Str, step: Step, seen: Reply, entry: read Entry?) -> Bool {
  given = entry else return false
  given.rule is :ignore
    and seen.fields.has(name)
    and (given.names_field or step.reply.fields.has(name))
    and not (step.request is :unlock(_) and name == "status")
}

pub fn compare(step: Step, seen: Reply, tolerances: Tolerances) -> DifferingFields {
  claim every name: Text {
    entry = tolerances.find(step.instrument, name)
    result.mismatched.has(name)
      == not (is_ignored(name, step, seen, entry) or field_agrees(name, step.reply, seen, entry))
  }

  // An ignored field counts if it would have been a mismatch with no line at all.
  claim every name: Text {
    result.ignored.has(name)
      == (is_ignored(name, step, seen, tolerances.find(step.instrument, name))
        and not field_agrees(name, step.reply, seen, none))
  }

  claim every name: Text {
    result.mismatched.count_of(name) <= 1 and result.ignored.count_of(name) <= 1
  }

  // No tolerance file lets a missing field pass.
  claim every name, _ in step.reply.fields {
    if not seen.fields.has(name) { result.mismatched.has(name) }
  }

  // Nor can `ignore` let an unlock's status change.
  claim if step.request is :unlock(_)
      and tolerances.find(step.instrument, "status")?.rule is some(:ignore) {
    result.mismatched.has("status") == not field_agrees("status", step.reply, seen, none)
  }

  // A field whose line is `ignore` is first compared as if it had none.
  differing = field_names(step.reply, seen).filter(name => {
    not field_matches(name, step.reply, seen, tolerances.find(step.instrument, name))
  })

  DifferingFields {
    mismatched: differing.filter(
      name => not ignores(name, step, seen, tolerances.find(step.instrument, name))
    ),
    ignored: differing.filter(
      name => ignores(name, step, seen, tolerances.find(step.instrument, name))
    ),
  }
}

fn field_names(recorded: Reply, seen: Reply) -> List<Text> {
  claim every name: Text {
    result.has(name) == (recorded.fields.has(name) or seen.fields.has(name))
  }

  claim every name: Text { result.count_of(name) <= 1 }

  known = recorded.fields.keys()
  added = seen.fields.keys().filter(name => not recorded.fields.has(name))
  prove every name: Text { (known + added).count_of(name) <= 1 } by {
    prove known.count_of(name) <= 1
    prove seen.fields.keys().count_of(name) <= 1
    prove added.count_of(name) <= seen.fields.keys().count_of(name)
    prove if recorded.fields.has(name) { added.count_of(name) == 0 }
    prove if not recorded.fields.has(name) { known.count_of(name) == 0 }
  }

  known + added
}
