fn meaning_of(written: Str) -> Meaning? {
  reply = try Reply.parse("field={written}")
  (try reply.fields.get("field")).meaning
}

test "a reply keeps its fields in order, as they were written" {
  reply = try Reply.parse(" volts=+5.0E0  mode=CV\tlabel=\"left rail\" ")
  expect reply.fields.map((name, value) => "{name}:{value.written}")
    == ["volts:+5.0E0", "mode:CV", `label:"left rail"`]
}

test "a reply may have no fields" { expect (try Reply.parse("")).fields.is_empty() }

test "a value is a number only if it reads as one and has no quotes" {
  expect meaning_of("1.10") is some(:number(_))
  expect meaning_of(`"1.10"`) == some(:text("1.10"))
  expect meaning_of("1.10.2") == some(:text("1.10.2"))
  expect meaning_of(`""`) == some(:text(""))
}

test "any text can be quoted" (text: Text) {
  expect meaning_of("\"{escape(text)}\"") == some(:text(text))
}

test "a malformed reply is refused" {
  text = each("volts", "volts=", "=5", "a=1 a=1", `a="x`, `a="x"b=1`, `a="\n"`, `a="x\"`, "a b=1")
  expect Reply.parse(text) is none
  expect Reply.parse(['a', '=', 0xff]) is none
}

test "only status=ok accepts an unlock" {
  expect accepts_unlock(each("status=ok", `level=2 status="ok"`))
  expect not accepts_unlock(
    each("", "ok", "status=OK", "status=denied", `note="status=ok"`, "status=ok status=denied")
  )
}
