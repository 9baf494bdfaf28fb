fn mismatches(instrument: Str, recorded: Str, seen: Str) -> Text {
  tolerances = Tolerances.parse("psu volts 0.1\npsu amps 10%\ndmm volts 0.001\npsu id text")
  wanted = Reply.parse(recorded) else panic("the recorded reply is valid")
  got = Reply.parse(seen) else panic("the seen reply is valid")
  mismatched_fields(instrument, wanted, got, tolerances).join(" ")
}

test "a number gets the tolerance of its own instrument and field" {
  expect mismatches("psu", "volts=5 amps=2", "volts=5.1 amps=2.2") == ""
  expect mismatches("psu", "volts=5 amps=2", "volts=5.2 amps=2.21") == "volts amps"
  expect mismatches("dmm", "volts=5", "volts=5.1") == "volts"
}

test "a number with no tolerance has to have the same value" {
  expect mismatches("psu", "watts=10", "watts=1.00e1") == ""
  expect mismatches("psu", "watts=10", "watts=10.000000000000000000001") == "watts"
}

test "text has to be the same, even in a field that has a tolerance" {
  expect mismatches("psu", "mode=CV", `mode="CV"`) == ""
  expect mismatches("psu", "mode=CV", each("mode=cv", `mode="CV "`)) == "mode"
  expect mismatches("psu", `volts="1.10"`, each(`volts="1.1"`, "volts=1.10")) == "volts"
  expect mismatches("psu", "volts=5", each(`volts="5"`, "volts=nan")) == "volts"
}

test "a field that's marked as text matches only the same text, with or without quotes" {
  recorded = each("id=1.10", `id="1.10"`)
  expect mismatches("psu", recorded, each("id=1.10", `id="1.10"`)) == ""
  expect mismatches("psu", recorded, each("id=1.1", "id=1.100", "id=+1.10", `id="1.1"`, "")) == "id"
  expect mismatches("psu", "id=1e3", "id=1E3") == "id"
}

test "quotes make no difference to any marked text" (text: Text) {
  bare = "1" + text.replace(" ", "").replace("\t", "")
  quoted = "\"{replies.escape(bare)}\""
  expect mismatches("psu", "id={bare}", "id={quoted}") == ""
  expect mismatches("psu", "id={each(copy bare, copy quoted)}", "id=0{bare}") == "id"
}

test "the mark is only for its own instrument and field" {
  expect mismatches("psu", "id=007 count=007", "id=7 count=7") == "id"
  expect mismatches("dmm", "id=007", "id=7") == ""
}

test "fields may come in any order, but none may be missing or new" {
  expect mismatches("psu", "a=1 b=2", "b=2 a=1") == ""
  expect mismatches("psu", "a=1 b=2", "c=3 b=2") == "a c"
}
