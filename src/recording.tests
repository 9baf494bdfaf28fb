const unlock: Str = "> psu UNLOCK open sesame\n< psu status=ok\n"
const refused_unlock: Str = "> psu UNLOCK open barley\n< psu status=denied\n"
const command: Str = "> psu SET 5\n< psu\n"

test "a session is read as steps" {
  [first, second] = parse("# bench 2\n{unlock}\n>dmm\tREAD  DC \n# slow\n<  dmm volts=1\n")
    else panic("there are two steps")
  expect first.line == 2 and first.instrument == "psu" and first.reply.written == "status=ok"
  expect first.request is :unlock(passphrase)
    and passphrases.are_same(passphrase, passphrases.seal("open sesame"))
  expect second.line == 5 and second.instrument == "dmm" and second.reply.written == "volts=1"
  expect second.request is :command("READ  DC ")
}

test "a passphrase keeps its spaces, quotes and capitals" {
  passphrase = each("sesame ", " sesame", "sesame\t", "open  Sesame", `"sesame"`, "# sesame")
  ending = each("\n", "\r\n")
  [step] = parse("> psu UNLOCK {passphrase}{ending}< psu status=ok") else panic("there's one step")
  expect step.request is :unlock(kept) and passphrases.are_same(kept, passphrases.seal(passphrase))
}

test "any passphrase that fits on a line is accepted" (text: Text) {
  words = text.replace("\n", "").replace("\r", "") + "!"
  [step] = parse("> psu UNLOCK {words}\n< psu") else panic("there's one step")
  expect step.request is :unlock(kept) and passphrases.are_same(kept, passphrases.seal(words))
}

test "any command that fits on a line is accepted, unless it names UNLOCK" (text: Text) {
  words = text.replace("\n", "").replace("\r", "") + "!"
  session = "> psu SET {words}\n< psu"
  names = words.bytes.split_where(byte => not replies.name_characters.has(byte))
  if names.any(name => name.equals_no_case_ascii("UNLOCK")) {
    expect parse(session) fails BadLine { number: 1, .. }
  } else {
    [step] = parse(session) else panic("there's one step")
    expect step.request is :command(sent) and sent == "SET {words}"
  }
}

test "a wrong request is refused" {
  line = each(
    "psu SET",
    "< psu a=1",
    ">",
    "> psu",
    "> p/u SET",
    "> psu UNLOCK",
    "> psu UNLOCK  ",
    "> psu unlock x",
    "> psu UNLOCK\tx",
    "> psu :UNLOCK",
    "> psu *UNLOCK?",
    "> psu SET UNLOCK!",
    "> psu DOOR UNLOCK UNLOCK",
    "> psu DOOR UNLOCK\u{a0}",
    "> psu *CLS;UNLOCK x?",
    "> psu *CLS;UNLOCK? ",
    "> psu *CLS;UNLOCK?;*RST",
    "> psu *CLS;UNLOCK:x",
    "> psu UNLOCKED;UNLOCK x",
  )
  expect parse("{command}{line}\n< psu\n") fails BadLine { number: 3, .. }
}

test "only a space can stand between UNLOCK and its passphrase" (separator: Char) {
  if separator is ' ' | '\n' or replies.is_name("{separator}") { return }

  expect parse("> psu UNLOCK{separator}sesame\n< psu") fails BadLine { number: 1, .. }
}

test "no passphrase gets into a command, whatever stands around its UNLOCK" (
  start: Text,
  before: Char,
  after: Char,
  end: Text,
) {
  if replies.is_name("{before}") or replies.is_name("{after}") { return }

  verb = each("UNLOCK", "unLock")
  sent = "*{start}{before}{verb}{after}open sesame{end}".replace("\n", ";").replace("\r", ";")
  expect parse("> psu {sent}\n< psu") fails BadLine { number: 1, .. }
}

test "a command that only mentions an unlock, or asks about one, is accepted" {
  text = each(
    "UNLOCK?",
    "unlock:state?",
    "UNLOCKED",
    "UNLOCK_DOOR 2",
    "DOOR UNLOCK",
    "DOOR UNLOCK \t",
    "*CLS; UNLOCK?",
    "*CLS;UNLOCK:DOOR:UNLOCK?",
    "SYST.UNLOCK 2",
    "*",
  )
  [step] = parse("> psu {text}\n< psu") else panic("there's one step")
  expect step.request is :command(sent) and sent == text
}

test "a wrong or missing reply is refused" {
  line = each("> psu SET", "< dmm a=1", "< a=1", "< psu 5", "<")
  expect parse("> psu SET\n{line}\n") fails BadLine { number: 2, .. }
  expect parse("{command}> psu SET\n") fails BadLine { number: 3, .. }
}

test "commands may follow an accepted unlock, or go to an instrument that has none" {
  session = each(
    command,
    "{unlock}{command}",
    "{refused_unlock}{unlock}{command}",
    "> dmm READ\n< dmm\n{unlock}",
  )
  expect check_unlocks_come_first(parse(session)) succeeds
}

test "a command for a locked instrument is refused" {
  expect check_unlocks_come_first(parse("{command}{unlock}")) fails BadLine { number: 1, .. }
  expect check_unlocks_come_first(parse("{refused_unlock}{command}")) fails BadLine {
    number: 3,
    ..,
  }

  expect check_unlocks_come_first(parse("{unlock}{refused_unlock}{command}")) fails BadLine {
    number: 5,
    ..,
  }
}
