import ./passphrases
import ./recording
import ./replay { Transcript }
import ./verdict { judge }

// Returns the report on a session of one step, whose user also has this passphrase.
pub fn report_on(
  request: Str,
  recorded: Str,
  seen: [u8],
  passphrase: Str = "open sesame",
  shows_drift: Bool = false,
) -> Text {
  steps = recording.parse("> psu {request}\n< psu {recorded}\n")
  tolerances = Tolerances.parse("psu volts 0.1\npsu amps 2%")
  var detector = Detector.new()
  detector.add(passphrases.seal(passphrase))
  transcript = Transcript { replies: [seen], stop: none }
  write(judge(steps, transcript, tolerances), steps, tolerances, detector, shows_drift).text
}

// Returns that report's lines about the step, without the place that each starts with.
pub fn mismatches(
  request: Str,
  recorded: Str,
  seen: [u8],
  passphrase: Str = "open sesame",
) -> List<Text> {
  report = report_on(request, recorded, seen, passphrase)
  report.lines()
    .filter_map(line => line.strip_prefix("step 1 (line 1), psu: ").map(rest => copy rest))
}

test "each mismatch has its step, instrument, field and values" {
  expect report_on(
    "READ",
    "volts=5.00 amps=1 watts=5 mode=CV fan=on",
    `volts=5.2 amps=2 watts=10.4 mode="C C" hot=1`,
  ) == """
    step 1 (line 1), psu: volts: expected 5.00 within 0.1, saw 5.2
    step 1 (line 1), psu: amps: expected 1 within 2%, saw 2
    step 1 (line 1), psu: watts: expected 5, saw 10.4
    step 1 (line 1), psu: mode: expected CV, saw "C C"
    step 1 (line 1), psu: fan: expected on, saw <no such field>
    step 1 (line 1), psu: hot: expected <no such field>, saw 1
    FAILED: 1 of 1 step answered, 6 mismatches

    """
}

test "a malformed reply is shown, and no reply can control the terminal" {
  expect mismatches("READ", "a=1", ['?', 0xff])
    == ["malformed reply: expected [a=1], saw [?\u{fffd}]"]
  expect mismatches("READ", "a=1", "a=\u{1b}[2J") == [`a: expected 1, saw \u{1b}[2J`]
}

test "a trace's counts have thousands commas, and its positions don't" {
  recorded = "volts=0{",0".repeat(2_999)}"
  expect mismatches("READ", recorded, "volts=0{",0".repeat(999)}")
    == ["volts: expected 3,000 points, saw 1,000"]
  expect mismatches("READ", recorded, "volts=0{",0".repeat(1_499)}{",+1.0".repeat(1_500)}") == [
    "volts: 1,500 of 3,000 points out of tolerance, first at point 1501: expected 0 within 0.1, saw +1.0",
  ]
}

test "a malformed reply is never ignored, and the ignored count has thousands commas" {
  steps = recording.parse("> psu READ\n< psu time=1\n".repeat(1_001))
  tolerances = Tolerances.parse("* * ignore")
  seen = List.filled(1_000, copy "time=2".bytes) + [copy "time=2 time=3".bytes]
  judged = judge(steps, Transcript { replies: seen, stop: none }, tolerances)
  expect write(judged, steps, tolerances, Detector.new()).text == """
    step 1001 (line 2001), psu: malformed reply: expected [time=1], saw [time=2 time=3]
    FAILED: 1,001 of 1,001 steps answered, 1 mismatch, 1,000 differences ignored

    """
}
