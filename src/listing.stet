// What the report's line for a mismatched field has to give, before anything is hidden.
import ./matching
import ./recording { Step }
import ./replies { Reply, Value }
import ./tolerances { Entry, Tolerances }
import ./traces

// What a line gives of a field in one of the two replies.
pub type Listed = whole(read Value) | point(written: Str, trace: Str)

pub data FieldMismatch {
  name: Str,
  is_recorded: Bool,
  entry: read Entry?,
  comparison: traces.Comparison?,  // if its values were compared as traces
  recorded: Listed?,               // none for a missing field, and for traces of different sizes
  seen: Listed?,
}

pub fn FieldMismatch.of(
  name: Str,
  step: Step,
  seen: Reply,
  tolerances: Tolerances,
) -> FieldMismatch {
  entry = tolerances.find(step.instrument, name)
  comparison = if step.reply.fields.get(name) is some(wanted)
      and seen.fields.get(name) is some(got) {
    matching.compare_traces(wanted, got, entry)
  } else {
    none
  }

  FieldMismatch {
    name,
    is_recorded: step.reply.fields.has(name),
    entry,
    comparison,
    recorded: listed(step.reply, name, comparison),
    seen: listed(seen, name, comparison),
  }
}

fn listed(reply: Reply, name: Str, comparison: traces.Comparison?) -> Listed? {
  from reply

  value = try reply.fields.get(name)
  match comparison {
    none => :whole(value)
    some(:out_of_tolerance(_, _, first)) => {
      point = traces.point(value.written, first) else panic("the point was compared")
      :point(point, value.written)
    }
    some(:other_size(_, _)) => none
    some(:matched) => panic("only mismatches are reported")
  }
}

// Returns the tolerance that follows `within`. Only a recorded number or point has one.
pub fn FieldMismatch.tolerance(self) -> Text? {
  entry = try @entry
  is_numeric = match try @recorded {
    :whole(value) => value.meaning is :number(_)
    :point(_, _) => true
  }

  if is_numeric and entry.rule is :within(_) { entry.shown() } else { none }
}

pub fn FieldMismatch.is_marked_as_text(self) -> Bool { @entry?.rule is some(:as_text) }

pub fn Listed.written(self) -> Str {
  match self {
    :whole(value) => value.written
    :point(written, _) => written
  }
}

pub fn Listed.without_quotes(self) -> Str {
  match self {
    :whole(value) => value.as_text()
    :point(written, _) => written
  }
}
