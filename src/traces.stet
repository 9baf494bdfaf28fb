// A trace is two or more numbers parted by commas, such as a scope's `0,0.52,-1.0`. Values are
// passed as they're written, so one in quotes is never a trace.
import ./numbers { Number, Tolerance }

pub type Comparison =
  | matched
  | other_size(recorded: Int, seen: Int)
  | out_of_tolerance(count: Int, total: Int, first: Int)  // `first` counts from 0.

spec fn points(written: Str) -> [[u8]] {
  claim every text in result { text.size <= written.size and is_utf8(text) }

  written.split(',').remaining()
}

pub spec fn is_trace(written: Str) -> Bool {
  points(written).size >= 2 and every text in points(written) { Number.parse(text) is not none }
}

spec fn is_point_within(recorded: Str, seen: Str, tolerance: Tolerance, at: Int) -> Bool {
  points(recorded).get(at) is some(wanted_text)
    and points(seen).get(at) is some(got_text)
    and Number.parse(wanted_text) is some(wanted)
    and Number.parse(got_text) is some(got)
    and tolerance.covers(wanted, got)
}

pub spec fn agree(recorded: Str, seen: Str, tolerance: Tolerance) -> Bool {
  points(recorded).size == points(seen).size
    and every at in 0..points(recorded).size { is_point_within(recorded, seen, tolerance, at) }
}

pub proof fn quoted_value_is_no_trace(written: Str) {
  require written.starts_with(`"`)
  claim not is_trace(written)

  prove points(written)[0].starts_with(`"`)
}

pub fn point(trace: Str, index: Int) -> Str? {
  claim result == points(trace).get(index)

  trace.split(',').list().get(index)
}

// Returns none unless both values are traces.
pub fn compare(recorded: Str, seen: Str, tolerance: Tolerance) -> Comparison? {
  claim (result is not none) == (is_trace(recorded) and is_trace(seen))
  claim if result is some(comparison) {
    (comparison is :matched) == agree(recorded, seen, tolerance)
  }

  claim if result is some(:other_size(wanted, got)) {
    wanted == points(recorded).size and got == points(seen).size and wanted != got
  }

  claim if result is some(:out_of_tolerance(count, total, first)) {
    total == points(recorded).size
      and total == points(seen).size
      and count
        == range_list(0, total).count(at => not is_point_within(recorded, seen, tolerance, at))
      and 0 <= first < total
      and not is_point_within(recorded, seen, tolerance, first)
      and every at in 0..first { is_point_within(recorded, seen, tolerance, at) }
  }

  wanted = try parse(recorded)
  got = try parse(seen)
  if wanted.size != got.size { return :other_size(wanted.size, got.size) }

  var count = 0, first = 0
  for at in 0..wanted.size {
    invariant count
      == range_list(0, at).count(earlier => not is_point_within(recorded, seen, tolerance, earlier))
    invariant if count > 0 {
      0 <= first < at and not is_point_within(recorded, seen, tolerance, first)
    }

    invariant every earlier in 0..(if count == 0 { at } else { first }) {
      is_point_within(recorded, seen, tolerance, earlier)
    }

    prove is_point_within(recorded, seen, tolerance, at) == tolerance.covers(wanted[at], got[at])
    if tolerance.allows(wanted[at], got[at]) { continue }
    if count == 0 { first = at }
    count += 1
  }

  if count == 0 { :matched } else { :out_of_tolerance(count, wanted.size, first) }
}

fn parse(written: Str) -> List<Number>? {
  claim (result is not none) == is_trace(written)
  claim if result is some(parsed) {
    parsed.size == points(written).size
      and every at, text in points(written) { Number.parse(text) == parsed[at] }
  }

  if not written.has(',') { return none }

  var parsed = List<Number>()
  for text in written.split(',') {
    invariant parsed.size <= points(written).size
      and _rest.remaining() == points(written)[parsed.size..]
    invariant every at, number in parsed { Number.parse(points(written)[at]) == number }

    parsed.push(try Number.parse(text))
  }

  parsed
}
