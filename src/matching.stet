// Decides which fields of a reply don't match the recording.
import ./numbers { Number }
import ./replies { Reply, Value }
import ./tolerances { Entry, Tolerances }
import ./traces

spec fn is_close_enough(recorded: Number, seen: Number, entry: read Entry?) -> Bool {
  if entry?.rule is some(:within(tolerance)) {
    tolerance.covers(recorded, seen)
  } else {
    seen.exact() == recorded.exact()
  }
}

spec fn agrees(recorded: Value, seen: Value, entry: read Entry?) -> Bool {
  if entry?.rule is some(:as_text) { return seen.as_text() == recorded.as_text() }
  if entry?.rule is some(:within(tolerance))
      and traces.is_trace(recorded.written)
      and traces.is_trace(seen.written) {
    return traces.agree(recorded.written, seen.written, tolerance)
  }

  match recorded.meaning {
    :number(wanted) => seen.meaning is :number(got) and is_close_enough(wanted, got, entry)
    :text(wanted) => seen.meaning is :text(got) and got == wanted
  }
}

pub spec fn field_agrees(name: Str, recorded: Reply, seen: Reply, entry: read Entry?) -> Bool {
  match (recorded.fields.get(name), seen.fields.get(name)) {
    (some(wanted), some(got)) => agrees(wanted, got, entry)
    (none, none) => true
    else => false
  }
}

fn matches(recorded: Value, seen: Value, entry: read Entry?) -> Bool {
  claim result == agrees(recorded, seen, entry)

  // However close they are as numbers, two bare values that are marked as text have to be the same.
  claim if result
      and entry?.rule is some(:as_text)
      and recorded.is_as_written()
      and seen.is_as_written() {
    recorded.written == seen.written
      or recorded.written.starts_with(`"`)
      or seen.written.starts_with(`"`)
  }

  if entry?.rule is some(:as_text) { return recorded.as_text() == seen.as_text() }
  if compare_traces(recorded, seen, entry) is some(comparison) { return comparison is :matched }

  if recorded.meaning is :number(wanted) and seen.meaning is :number(got) {
    return if entry?.rule is some(:within(tolerance)) {
      tolerance.allows(wanted, got)
    } else {
      wanted.equals(got)
    }
  }

  recorded.meaning == seen.meaning
}

// Returns none unless the tolerance is numeric and both values are traces.
pub fn compare_traces(recorded: Value, seen: Value, entry: read Entry?) -> traces.Comparison? {
  some(:within(tolerance)) = entry?.rule else return none
  traces.compare(recorded.written, seen.written, tolerance)
}

fn field_matches(name: Str, recorded: Reply, seen: Reply, entry: read Entry?) -> Bool {
  claim result == field_agrees(name, recorded, seen, entry)

  wanted = recorded.fields.get(name) else return not seen.fields.has(name)
  got = seen.fields.get(name) else return false
  matches(wanted, got, entry)
}

// Returns the recorded fields that are wrong or missing, and then the ones that weren't recorded.
pub fn mismatched_fields(
  instrument: Str,
  recorded: Reply,
  seen: Reply,
  tolerances: Tolerances,
) -> List<Text> {
  claim every name: Text {
    result.has(name) == not field_agrees(name, recorded, seen, tolerances.find(instrument, name))
  }

  claim every name: Text { result.count_of(name) <= 1 }

  names = field_names(recorded, seen)
  names.filter(name => not field_matches(name, recorded, seen, tolerances.find(instrument, name)))
}

fn field_names(recorded: Reply, seen: Reply) -> List<Text> {
  claim every name: Text {
    result.has(name) == (recorded.fields.has(name) or seen.fields.has(name))
  }

  claim every name: Text { result.count_of(name) <= 1 }

  known = recorded.fields.keys()
  added = seen.fields.keys().filter(name => not recorded.fields.has(name))
  prove every name: Text { (known + added).count_of(name) <= 1 } by {
    prove known.count_of(name) <= 1
    prove seen.fields.keys().count_of(name) <= 1
    prove added.count_of(name) <= seen.fields.keys().count_of(name)
    prove if recorded.fields.has(name) { added.count_of(name) == 0 }
    prove if not recorded.fields.has(name) { known.count_of(name) == 0 }
  }

  known + added
}
