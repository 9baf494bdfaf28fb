fn number(text: Str) -> Number { Number.parse(text) else panic("the test's number is valid") }

fn is_within(amount: Str, recorded: Str, seen: Str) -> Bool {
  Tolerance.absolute(number(amount)).allows(number(recorded), number(seen))
}

fn is_within_percent(share: Str, recorded: Str, seen: Str) -> Bool {
  Tolerance.percent(number(share)).allows(number(recorded), number(seen))
}

fn is_within_sum(share: Str, amount: Str, recorded: Str, seen: Str) -> Bool {
  Tolerance.sum(number(share), number(amount)).allows(number(recorded), number(seen))
}

test "every spelling of a number has the same value" {
  spelling = each("0.5", ".5", "+0.50", "00.5", "5e-1", "+5.000E-01", "0.05e+1", "5.e-1")
  expect number("0.5").equals(number(spelling))
  expect number("0").equals(number("-0.0"))
  expect not number(".5").equals(number("-.5"))
}

test "other text isn't a number" {
  text = each(
    "",
    ".",
    "-",
    "+.",
    "e5",
    "1e",
    "1e+",
    "1e1.5",
    "1e2e3",
    "1.2.3",
    ".-5",
    "--1",
    "1_000",
    " 1",
    "0x10",
    "nan",
    "inf",
    "5V",
    "1e10000",
    "0.1e-9999",
    "0.1e-9223372036854775808",
  )
  expect Number.parse(text) is none
}

test "a number may have 5,000 digits, and no more" {
  (sign, point) = (each("", "-"), each("", "."))
  expect Number.parse("{sign}{point}{"7".repeat(5_000)}") is not none
  expect Number.parse("{sign}{point}{"7".repeat(5_001)}") is none
}

test is_within {
  "0.1", "1.0", "1.1"                         => true
  "0.1", "1.0", "0.9"                         => true
  "0.1", "1.0", "1.1000000000000000000000001" => false
  "0.1", "1.0", "0.8999999999999999999999999" => false
  "1e-12", "-5e-13", "5e-13"                  => true
  "1", "9.9e37", "9.91e37"                    => false
  "1e9999", "1e9999", "1e-9999"               => true
  "1e9999", "1e9999", "-1e-9999"              => false
}

test is_within_percent {
  "10", "100", "110"             => true
  "10", "100", "90"              => true
  "10", "90", "100"              => false
  "10", "-100", "-110"           => true
  "10", "-100", "-110.001"       => false
  "10", "0", "0"                 => true
  "1000", "0", "1e-9999"         => false
  "1e-9999", "1e-9999", "1e9999" => false
}

test is_within_sum {
  "0.5", "0.001", "-10", "-10.051"                   => true
  "0.5", "0.001", "-10", "-9.949"                    => true
  "0.5", "0.001", "-10", "-9.9489999999999999999999" => false
  "0.5", "0.001", "0", "-0.001"                      => true
  "0.5", "0.001", "0", "0.0011"                      => false
  "100", "1e-9999", "1e9999", "-1e-9999"             => true
  "100", "1e-9999", "1e9999", "-2e-9999"             => false
  "1e-9999", "1e9999", "1e-9999", "1e9999"           => true
}

fn hundredths(count: Int) -> Text {
  sign = if count < 0 { "-" } else { "" }
  "{sign}{count.abs() / 100}.{(count.abs() % 100).zero_pad(2)}"
}

test "agrees with arithmetic in whole hundredths" (start: i16, drift: i8, limit: u8) {
  recorded = hundredths(start)
  seen = "{Int(start) + drift}E-2"
  distance = Int(drift).abs()
  expect is_within(hundredths(limit), recorded, seen) == (distance <= limit)
  expect is_within_percent("{limit}", recorded, seen)
    == (distance * 100 <= Int(start).abs() * limit)
}

test "a sum's edge is the percentage plus the amount" (start: i16, share: u8, amount: u8) {
  edge = Int(start).abs() * share + 100 * Int(amount)  // in ten-thousandths
  beyond = each(-1, 0, 1)
  drift = each(-1, 1) * (edge + beyond)
  seen = "{100 * Int(start) + drift}e-4"
  expect is_within_sum("{share}", hundredths(amount), hundredths(start), seen)
    == (drift.abs() <= edge)
}

fn drift_of(recorded: Str, seen: Str) -> Text {
  drift_between(number(recorded), number(seen)) else "none"
}

test drift_of {
  "0.250", "0.262"                       => "+0.012"
  "5.000", "4.900"                       => "-0.1"
  "-113", "-222"                         => "-109"
  "+2.5E-01", "-.25"                     => "-0.5"
  "0", "1.2E3"                           => "+1200"
  "10000000000.0000", "10000000000.0012" => "+0.0012"
  "0", "0.0100000001"                    => "+0.0100001"
  "0", "-1.2345601"                      => "-1.23457"
  "0", "1.2345600000000000000000000000"  => "+1.23456"
  "0", "1.2345600000000000000000000001"  => "+1.23457"
  "0", "0.0001"                          => "+0.0001"
  "0", "-0.00009999"                     => "-9.999e-5"
  "0", "0.00009999991"                   => "+0.0001"
  "0", "100000"                          => "+100000"
  "0", "999999"                          => "+999999"
  "0", "999999.1"                        => "+1e6"
  "0", "1000000.1"                       => "+1.00001e6"
  "+1.25E-12", "+1.31E-12"               => "+6e-14"
  "5.002", "+9.9E+37"                    => "+9.9e37"
  "1e-9999", "1e9999"                    => "+1e9999"
  "1e9999", "-1e-9999"                   => "-1.00001e9999"
  "0e9999", "1e-9999"                    => "+1e-9999"
  "1e9999", "0e-9999"                    => "-1e9999"
  "-9e9999", "9e9999"                    => "+1.8e10000"
  "1.0", "1"                             => "none"
  "0e9999", "-0e-9999"                   => "none"
}

// Rounds and spells a drift from the whole difference's digits, as one would on paper.
fn drift_on_paper(difference: big.Integer, exponent: Int) -> Text {
  if difference.is_zero() { return "none" }

  all = difference.abs().decimal() + "000000"
  head = all[..6].to_int() else panic("these are digits")
  kept = "{head + Int(all[6..].bytes.any(digit => digit != '0'))}"
  before_point = all.size - 6 + exponent + (kept.size - 6)
  (mantissa, ending): (Text, Text) = match before_point {
    -3..=0 => ("0.{"0".repeat(-before_point)}{kept}", "")
    1..=6 => ("{kept[..before_point]}.{kept[before_point..]}", "")
    else => ("{kept[..1]}.{kept[1..]}", "e{before_point - 1}")
  }

  var shown: Str = mantissa
  while shown.ends_with("0") { shown = shown[..shown.size - 1] }
  "{if difference.negative { "-" } else { "+" }}{shown.trim_suffix(".")}{ending}"
}

// Runs of zeros and nines make the borrows and carries that rounding could get wrong.
table Run | digits: Str {
  zero    | "0"
  one     | "1"
  five    | "5"
  nine    | "9"
  zeros   | "00000"
  nines   | "99999"
}

type Shift = Int where 0 <= it <= 40
data Drawn { is_negative: Bool, runs: List<Run>, shift: Shift }

fn Drawn.digits(self) -> Text {
  "{if @is_negative { "-" } else { "" }}0{@runs.map(run => run.digits).join("")}"
}

test "a drift is the one that's worked out on paper" (recorded: Drawn, seen: Drawn) {
  from = try big.Integer.parse_decimal(recorded.digits() + "0".repeat(recorded.shift))
  to = try big.Integer.parse_decimal(seen.digits() + "0".repeat(seen.shift))
  lowest = each(-45, -20, 0)
  expect drift_of(
    "{recorded.digits()}e{lowest + recorded.shift}",
    "{seen.digits()}e{lowest + seen.shift}",
  ) == drift_on_paper(to.sub(from), lowest)
}
