fn detector_of(texts: [Str]) -> Detector {
  var detector = Detector.new()
  for text in texts { detector.add(seal(text)) }
  detector
}

test "a passphrase is found wherever it is, even in capitals or quotes" (
  before: Text,
  passphrase: Text,
  after: Text,
) {
  if passphrase.is_blank() { return }  // A recording with one is refused.

  detector = detector_of(["another", passphrase])
  for echo in [
    passphrase,
    passphrase.upper_ascii(),
    replies.escape(passphrase),
    copy passphrase.trim(),
  ] {
    expect detector.finds_whole("{before}{echo}{after}")
    expect detector.finds_trace("{before}{echo}{after}")
  }
}

test "eight bytes of a passphrase are a trace of it, and seven aren't" {
  detector = detector_of(["correct horse battery"])
  expect detector.finds_trace(each("got correct ...", " BATTERY", "ect hors"))
  expect not detector.finds_trace(each("correct", "battery low", ""))
  expect not detector.finds_whole("correct horse batter")
}

test "a passphrase that was sent in quotes is found without them" {
  expect detector_of([`"sesame"`]).finds_trace("sesame")
}
