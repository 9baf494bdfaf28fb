// Examples of what a report hides, and what it still shows. echoes.tests generates more.
import ./report { mismatches, report_on }

test "the reply to an unlock shows only ok or denied" {
  expect mismatches("UNLOCK open sesame", "status=ok got=ope", "status=denied got=6f70656e sesa=me")
    == [
      "status: expected ok, saw denied",
      "got: expected <hidden>, saw <hidden>",
      "<hidden>: expected <no such field>, saw <hidden>",
    ]
  expect mismatches("UNLOCK open sesame", "status=ok", "bad: ope")
    == ["malformed reply: expected [<hidden>], saw [<hidden>]"]
}

test "a later echo is hidden, and the fields beside it are still shown" {
  expect mismatches("LOG?", `last="UNLOCK open sesame" n=1`, `last="unlock OPEN SES..." n=2`)
    == ["last: expected <hidden>, saw <hidden>", "n: expected 1, saw 2"]
}

test "a passphrase that reads as several fields is hidden" {
  expect mismatches("LOG?", "last=none", "last=my key=42", passphrase: "my key=42")
    == ["last: expected none, saw <hidden>", "<hidden>: expected <no such field>, saw <hidden>"]
  expect mismatches("LOG?", "YWI==", "", passphrase: "YWI==")
    == ["<hidden>: expected <hidden>, saw <no such field>"]
}

test "a truncated passphrase that reads as several fields is hidden" {
  passphrase = "user=admin pass=hunter2"
  expect mismatches("LOG?", "", "user=admin pass=hunt", passphrase) == [
    "<hidden>: expected <no such field>, saw <hidden>",
    "<hidden>: expected <no such field>, saw <hidden>",
  ]
  expect mismatches("LOG?", "last=admin pass=hunter", "last=admin", passphrase)
    == ["<hidden>: expected <hidden>, saw <no such field>"]
}

test "a passphrase is hidden when it comes back with other punctuation" {
  (passphrase, echo): (Str, Str) = each(
    ("correct horse battery", "correct_horse_battery"),
    ("correct horse battery", "UNLOCK,correct,horse,ba..."),
    ("correct horse battery", "correct%20horse%20battery"),
    ("correct horse battery", "CorrectHorseBattery"),
    ("open  sesame", `"open sesame"`),
    ("'sesame'", "sesame"),
    ("hunter2,", "hunter2"),
    ("ключ 7", "КЛЮЧ-7"),
  )
  expect mismatches("LOG?", "last=none n=1", "last={echo} n=2", passphrase)
    == ["last: expected none, saw <hidden>", "n: expected 1, saw 2"]
}

test "a passphrase is hidden when it comes back as a word in each field" {
  expect mismatches("LOG?", "arg1=x arg2=y", "arg1=open arg2=sesame")
    == ["arg1: expected x, saw <hidden>", "arg2: expected y, saw <hidden>"]
  expect mismatches("LOG?", "", "arg=open arg=sesame")
    == ["malformed reply: expected [], saw [<hidden>]"]
}

test "a passphrase that wraps is hidden, even if it's mostly symbols or the reply is malformed" {
  (passphrase, reply): (Str, Str) = each(
    ("p@$$ w0#!", `a="UNLOCK p@$$" b="w0#!"`),
    ("!@#$%", `a="!@" b=#$%`),
    ("hunter2!", "a=hunter2 b=!"),
    ("hunter2", `a="| hun- |" b="| ter2 |"`),
    ("cafe\u{301} 1", `a=cafe b="` + "\u{301} 1\""),
    ("12 34 56", "a=1234 b=56"),
    ("pw=abc 42", `a="UNLOCK pw=abc" b="42"`),
  )
  expect mismatches("LOG?", "a=x b=x", reply, passphrase)
    == ["a: expected x, saw <hidden>", "b: expected x, saw <hidden>"]
  expect mismatches("LOG?", reply, "{reply} ?", passphrase)
    == ["malformed reply: expected [<hidden>], saw [<hidden>]"]
}

test "a display that has no quotes around its spaces is hidden, and so is one that's cut short" {
  expect mismatches("LOG?", "", each("a=UNLOCK open se b=same", `a="open se" b="same`))
    == ["malformed reply: expected [], saw [<hidden>]"]
}

test "a malformed reply is divided into fields both at every blank and by its quotes" {
  (passphrase, reply): (Str, Str) =
    each(("open sesame", `last="arg=open arg=sesame" ?`), ("12=34 56", `a="UNLOCK 12=34" b="56" ?`))
  expect mismatches("LOG?", "", reply, passphrase)
    == ["malformed reply: expected [], saw [<hidden>]"]
}

test "eight bytes of the symbols between two words are hidden across two values" {
  expect mismatches("LOG?", "a=x b=x", "a=!@#$ b=%^&*", passphrase: "p!@#$ %^&*q")
    == ["a: expected x, saw <hidden>", "b: expected x, saw <hidden>"]
}

test "the points that are listed of traces are read down the lines, and their sizes aren't" {
  expect mismatches("READ", "volts=0,0 amps=0,0", "volts=31,9 amps=0,75", "31 75")
    .all(line => line.ends_with(", saw <hidden>"))
  expect mismatches("READ", "a=x volts=0,0 b=x", "a=open volts=0,0,0 b=sesame") == [
    "a: expected x, saw <hidden>",
    "volts: expected 2 points, saw 3",
    "b: expected x, saw <hidden>",
  ]
}

test "a hidden value between two lines doesn't keep their words apart" {
  expect mismatches("LOG?", "a=x b=x c=x", "a=open b=UNLOCK_open_sesame c=sesame")
    == ["a", "b", "c"].map(name => "{name}: expected x, saw <hidden>")
}

test "neither the two sides together, nor any other order, is searched" {
  expect mismatches("LOG?", "a=open b=x", "a=sesame b=open")
    == ["a: expected open, saw sesame", "b: expected x, saw open"]
}

test "readings that only have a PIN's digits, with something between them, are shown" {
  expect mismatches("READ", "a=12.34 b=12 c=34", "a=1.234 b=123 c=4", passphrase: "1234")
    == ["a: expected 12.34, saw 1.234", "b: expected 12, saw 123", "c: expected 34, saw 4"]
}

test "the few letters among a passphrase's symbols don't hide the report" {
  expect mismatches("READ", "amps=1", "amps=15", passphrase: each("p@$$", "!@#$1", "!@#"))
    == ["amps: expected 1 within 2%, saw 15"]
}

test "a name or a tolerance is hidden only if it has a whole passphrase" {
  expect report_on("READ", "a=1", "a=2", passphrase: "psu")
    .starts_with("step 1 (line 1), <hidden>: a:")
  expect mismatches("READ", "amps=1", "amps=3", passphrase: "2%")
    == ["amps: expected 1 within <hidden>, saw 3"]
  expect mismatches("READ", "temperature=1", "temperature=2", passphrase: "temperature lab")
    == ["temperature: expected 1, saw 2"]
  expect mismatches("READ", "a=1 temperature=1", "a=1 temperature=2", passphrase: "lab temperature")
    == ["temperature: expected 1, saw 2"]
}

test "a point is hidden if a passphrase is anywhere in its trace, or runs across its reply" {
  start = "volts: 1 of 2 points out of tolerance, first at point 1: expected"
  expect mismatches("READ", "volts=1,4711", "volts=2,4711.0", passphrase: "4711")
    == ["{start} <hidden> within 0.1, saw <hidden>"]
  expect mismatches("READ", "volts=31,75", "volts=30,75", passphrase: "31 75")
    == ["{start} <hidden> within 0.1, saw 30"]
  expect mismatches("READ", "volts=30,75 n=96", "volts=31,75 n=96", passphrase: "31 75 96")
    == ["{start} 30 within 0.1, saw <hidden>"]
}

test "a value or a point that's hidden for any reason has no drift" {
  (request, recorded, seen, passphrase): (Str, Str, Str, Str) = each(
    ("UNLOCK 4711", "status=ok got=0", "status=ok got=1267", "4711"),
    ("LOG?", "a=1", "a=12345678", "1234567890"),
    ("LOG?", "a=1 b=1", "a=31 b=75", "31 75"),
    ("LOG?", "a=31 b=75", "a=1 b=1", "31 75"),
    ("READ", "volts=1,1", "volts=31,75", "31 75"),
    ("READ", "volts=31,75", "volts=1,1", "31 75"),
    ("READ", "volts=30,75 n=96", "volts=31,75 n=96", "31 75 96"),
  )
  report = report_on(request, recorded, seen, passphrase, shows_drift: true)
  expect report.contains("<hidden>") and report == report_on(request, recorded, seen, passphrase)
}

test "a hidden name or tolerance doesn't take the drift with it" {
  expect report_on("READ", "amps=1", "amps=4", passphrase: each("amps", "2%"), shows_drift: true)
    .contains(", saw 4, off by +3\n")
}
