import ./passphrases
import ./recording { Request }

fn compare_under(
  limits: Str,
  instrument: Str,
  take request: Request,
  recorded: Str,
  seen: Str,
) -> DifferingFields {
  reply = Reply.parse(recorded) else panic("the recorded reply is valid")
  got = Reply.parse(seen) else panic("the seen reply is valid")
  compare(Step { line: 1, instrument, request, reply }, got, Tolerances.parse(limits))
}

fn mismatches(instrument: Str, recorded: Str, seen: Str) -> Text {
  limits = "psu volts 0.1\npsu amps 10%\ndmm volts 0.001\npsu id text"
  compare_under(limits, instrument, :command("READ"), recorded, seen).mismatched.join(" ")
}

test "a number gets the tolerance of its own instrument and field" {
  expect mismatches("psu", "volts=5 amps=2", "volts=5.1 amps=2.2") == ""
  expect mismatches("psu", "volts=5 amps=2", "volts=5.2 amps=2.21") == "volts amps"
  expect mismatches("dmm", "volts=5", "volts=5.1") == "volts"
}

test "a number with no tolerance has to have the same value" {
  expect mismatches("psu", "watts=10", "watts=1.00e1") == ""
  expect mismatches("psu", "watts=10", "watts=10.000000000000000000001") == "watts"
}

test "text has to be the same, even in a field that has a tolerance" {
  expect mismatches("psu", "mode=CV", `mode="CV"`) == ""
  expect mismatches("psu", "mode=CV", each("mode=cv", `mode="CV "`)) == "mode"
  expect mismatches("psu", `volts="1.10"`, each(`volts="1.1"`, "volts=1.10")) == "volts"
  expect mismatches("psu", "volts=5", each(`volts="5"`, "volts=nan")) == "volts"
}

test "a field that's marked as text matches only the same text, with or without quotes" {
  recorded = each("id=1.10", `id="1.10"`)
  expect mismatches("psu", recorded, each("id=1.10", `id="1.10"`)) == ""
  expect mismatches("psu", recorded, each("id=1.1", "id=1.100", "id=+1.10", `id="1.1"`, "")) == "id"
  expect mismatches("psu", "id=1e3", "id=1E3") == "id"
}

test "quotes make no difference to any marked text" (text: Text) {
  bare = "1" + text.replace(" ", "").replace("\t", "")
  quoted = "\"{replies.escape(bare)}\""
  expect mismatches("psu", "id={bare}", "id={quoted}") == ""
  expect mismatches("psu", "id={each(copy bare, copy quoted)}", "id=0{bare}") == "id"
}

test "the mark is only for its own instrument and field" {
  expect mismatches("psu", "id=007 count=007", "id=7 count=7") == "id"
  expect mismatches("dmm", "id=007", "id=7") == ""
}

test "fields may come in any order, but none may be missing or new" {
  expect mismatches("psu", "a=1 b=2", "b=2 a=1") == ""
  expect mismatches("psu", "a=1 b=2", "c=3 b=2") == "a c"
}

test "ignore accepts any value, and counts those that an empty file would refuse" {
  recorded = `a=1 b=1.0 c=on d=1,2 e=1 f=x`
  seen = `a=2 b=1 c="on" d=1,2.0 e="1" f=y`
  expect compare_under("* * ignore\n* f text", "psu", :command("READ"), recorded, seen)
    == DifferingFields { mismatched: ["f"], ignored: ["a", "d", "e"] }
}

test "ignore accepts a new field only if the deciding line names it" {
  limits = "psu * ignore\npsu fan ignore\n* led ignore\n* hot ignore\npsu hot 1"
  expect compare_under(limits, "psu", :command("READ"), "", "fan=on led=1 hot=1 error=overheat")
    == DifferingFields { mismatched: ["hot", "error"], ignored: ["fan", "led"] }
}

fn unlock() -> Request { :unlock(passphrases.seal("sesame")) }

test "an unlock's ignored status is compared as if it had no line" {
  limits = each("* * ignore", "psu status ignore\n* tries ignore\n* * 9")
  (recorded, seen): (Str, Str) = each(
    ("status=ok", "status=denied"),
    ("status=1", "status=2"),
    ("status=ok", ""),
    ("", "status=ok"),
  )
  expect compare_under(limits, "psu", unlock(), "{recorded} tries=1", "{seen} tries=2")
    == DifferingFields { mismatched: ["status"], ignored: ["tries"] }
  expect compare_under(limits, "psu", unlock(), "status=1", "status=1.0")
    == DifferingFields { mismatched: [], ignored: [] }
}
