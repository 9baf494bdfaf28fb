import unicode
import ./replies

fn detector_of(texts: [Str]) -> Detector {
  var detector = Detector.new()
  for text in texts { detector.add(seal(text)) }
  detector
}

test "a passphrase is found wherever it is, even in capitals or quotes" (
  before: Text,
  passphrase: Text,
  after: Text,
) {
  if passphrase.is_blank() { return }  // A recording with one is refused.

  detector = detector_of(["another", passphrase])
  for echo in [
    passphrase,
    passphrase.upper_ascii(),
    replies.escape(passphrase),
    copy passphrase.trim(),
  ] {
    expect detector.finds_whole("{before}{echo}{after}")
    expect detector.finds_remnant("{before}{echo}{after}")
  }
}

test "eight bytes of a passphrase are a remnant of it, and seven aren't" {
  detector = detector_of(["correct horse battery"])
  expect detector.finds_remnant(each("got correct ...", " BATTERY", "ect hors"))
  expect not detector.finds_remnant(each("correct", "battery low", ""))
  expect not detector.finds_whole("correct horse batter")
}

// Returns whether the exact search finds a remnant in the text, and whether the loose one does.
fn found_by_each(passphrase: Str, text: Str) -> (Bool, Bool) {
  detector = detector_of([passphrase])
  (reveal detector.spellings.finds_remnant(text), reveal detector.phrasings.finds_remnant(text))
}

test found_by_each {
  "correct horse", "correct_horse"   => (true, true)
  "correct horse", "got correct ..." => (true, false)
  "a!@#$%^&*b", "!@#$%^&*"           => (true, false)
  "red fox 42", "RedFox_42"          => (false, true)
  "kırmızı", "KIRMIZI"               => (false, true)
}

test "a passphrase that was sent in quotes is found without them" {
  expect detector_of([`"sesame"`]).finds_remnant("sesame")
}

test "each of many PINs is found, and no other number is" (number: u16) {
  var detector = Detector.new()
  for pin in 0..100 { detector.add(seal((pin * 601).zero_pad(5))) }
  expect detector.finds_whole("pin={number.zero_pad(5)}") == (number % 601 == 0 and number < 60_100)
  expect detector.finds_whole("x{(Int(number) % 100 * 601).zero_pad(5)}y")
}

test "each gap in a passphrase, or in eight bytes of it, may come back in its own way" {
  (passphrase, echo): (Str, Str) = each(
    ("open case", "open%case"),
    ("10%acid mix", "10%acid_mix"),
    ("10%acid mix", "10%acid%20mix"),
    ("Lab-42!x", "Lab-42x"),
    ("p@$$ w0#!", "P@$$_W0#!"),
    ("!@# $%^", "!@#$%^"),
    ("red fox 42 jumps", "RedFox_4..."),
  )
  expect detector_of([passphrase]).finds_remnant(echo)
}

test "a gap has no letter or digit in it, and a word has no gap" {
  expect not detector_of(["red fox 42"]).finds_remnant(each("redXfox42", "red1fox42", "r_edfo_x42"))
}

test "every letter of a passphrase is found in its other cases" {
  missed = List
    .filled_by(0x2_0000, code => code)
    .filter_map(code => Char.of(u32(code)))
    .filter(c => unicode.upper("{c}") != unicode.lower("{c}") and unicode.is_letter(c))
    .filter(c => {
      detector = detector_of(["1{c}2"])
      not [unicode.upper("1{c}2"), unicode.lower("1{c}2")].all(echo => detector.finds_remnant(echo))
    })

  expect missed == []
}

table Letter     | text: Str {
  dotted         | "i"
  dotless        | "ı"
  capital        | "I"
  dotted_capital | "İ"
  with_loose_dot | "I\u{307}"
}

test "any of the four i's may come back as any other" (drawn: List<(Letter, Letter)>) {
  (start, end): (Str, Str) = each(("ş", "k"), ("", "$$$$$$$$$"))
  passphrase = start + drawn.map(((sent, _)) => sent.text).join("") + end
  echo = unicode.upper(start) + drawn.map(((_, came)) => came.text).join("") + end
  detector = detector_of([passphrase])
  expect detector.finds_whole(echo) and detector.finds_remnant(echo)
}

test "eight bytes of a Turkish passphrase are a remnant of it, even if its capitals are shorter" {
  detector = detector_of(["kırmızı"])
  expect detector.finds_remnant(each("kırmız", "KIRMIZ", "IRMIZI"))
  expect not detector.finds_remnant(each("kırmı", "KIRMI"))
}
