// Exact decimal numbers, and the rule for how far one may drift. Floats would misjudge a reading on
// the edge of its tolerance, since 1.1 - 1.0 is more than 0.1 in binary.
import big

// Comparing two numbers takes as many digits as their exponents are apart, so a reply of a few
// bytes mustn't be able to make that distance endless.
const max_exponent = 9_999

type Exponent = Int where -max_exponent <= it <= max_exponent

// The number digits × 10^exponent.
pub type Number { digits: big.Integer, exponent: Exponent }

pub type Tolerance =
  | absolute(Number)
  | percent(Number)                     // of the recorded value
  | sum(share: Number, amount: Number)  // a percentage and an amount, as on a datasheet

// The digits and the exponent of a decimal, of any size: 1.25E3 has 125 and 1.
spec fn decimal_in(text: [u8]) -> (Int, Int)? {
  (mantissa, after_e) = text.lower_ascii().cut('e')
  (whole, after_point) = mantissa.cut('.')
  fraction = after_point else []
  if fraction.has('+') or fraction.has('-') { return none }

  power = if after_e is some(written) { try parsed_int(written) } else { 0 }
  (try parsed_int(whole + fraction), power - fraction.size)
}

// Reads a number such as 5, -0.25, .5 or +1.25E-09.
pub fn Number.parse(text: Str) -> Number? {
  claim if result is some(number) {
    decimal_in(text) is some((digits, exponent))
      and number.digits.value() == digits
      and number.exponent == exponent
  }

  claim if text.size <= 5_000
      and decimal_in(text) is some((_, exponent))
      and -9_999 <= exponent <= 9_999 {
    result is not none
  }

  lowered = text.lower_ascii()
  (mantissa, written_exponent) = lowered.cut('e')
  (whole, after_point) = mantissa.cut('.')
  fraction = after_point else ""
  if not fraction.bytes.all(byte => byte.is_digit()) { return none }

  power = try (written_exponent else "0").to_int()
  exponent = try Exponent.of(try power.checked_sub(fraction.size))
  Number { digits: try big.Integer.parse_decimal("{whole}{fraction}"), exponent }
}

pub fn Number.is_negative(self) -> Bool { @digits.negative }

// Claims count in units of 10^-places. That's so fine that every number, and every percentage of
// one, is a whole count.
const places = 2 * max_exponent + 2

spec fn units(digits: Int, exponent: Int) -> Int { digits * big.power(10, exponent + places) }
pub spec fn Number.exact(self) -> Int { units(@digits.value(), @exponent) }

spec fn magnitude(n: Int) -> Int {
  if n < 0 { -n } else { n }
}

pub spec fn Tolerance.covers(self, recorded: Number, seen: Number) -> Bool {
  difference = magnitude(seen.exact() - recorded.exact())
  match self {
    :absolute(amount) => difference <= amount.exact()
    :percent(share) => difference * units(100, 0) <= magnitude(recorded.exact()) * share.exact()
    :sum(share, amount) =>
      (difference - amount.exact()) * units(100, 0) <= magnitude(recorded.exact()) * share.exact()
  }
}

pub fn Number.equals(self, other: Number) -> Bool {
  claim result == (other.exact() == @exact())

  differ_by_at_most(self, other, big.Integer.from_int(0), 0)
}

pub fn Tolerance.allows(self, recorded: Number, seen: Number) -> Bool {
  claim result == @covers(recorded, seen)

  match self {
    :absolute(amount) => differ_by_at_most(recorded, seen, amount.digits, amount.exponent)
    :percent(share) => {
      (limit, exponent) = percentage_of(recorded, share)
      proof scaling_keeps_order(
        magnitude(seen.exact() - recorded.exact()),
        units(limit.value(), exponent),
        units(100, 0),
      )
      differ_by_at_most(recorded, seen, limit, exponent)
    }
    :sum(share, amount) => {
      (part, exponent) = percentage_of(recorded, share)
      common = min(exponent, amount.exponent)
      limit = rescaled(part, exponent, common).add(rescaled(amount.digits, amount.exponent, common))
      differ_by_at_most(recorded, seen, limit, common)
    }
  }
}

// Returns the digits and the exponent of a percentage of a number's size.
fn percentage_of(whole: Number, share: Number) -> (big.Integer, Int) {
  claim -places <= result.1 <= places
  claim units(result.0.value(), result.1) * units(100, 0)
    == magnitude(whole.exact()) * share.exact()

  proof percentage_in_units(
    whole.digits.value(),
    whole.exponent,
    share.digits.value(),
    share.exponent,
  )
  (whole.digits.abs().mul(share.digits), whole.exponent + share.exponent - 2)
}

// Returns whether a and b are no more than limit × 10^exponent apart.
fn differ_by_at_most(a: Number, b: Number, limit: big.Integer, exponent: Int) -> Bool {
  require -places <= exponent <= places
  claim result == (magnitude(b.exact() - a.exact()) <= units(limit.value(), exponent))

  common = min(exponent, min(a.exponent, b.exponent))
  difference = rescaled(b.digits, b.exponent, common).sub(rescaled(a.digits, a.exponent, common))
  allowed = rescaled(limit, exponent, common)
  proof scaling_keeps_order(
    magnitude(difference.value()),
    allowed.value(),
    big.power(10, common + places),
  )
  difference.abs().compare(allowed) <= 0
}

// Returns the digits that give the same number with a lower exponent.
fn rescaled(digits: big.Integer, from: Int, to: Int) -> big.Integer {
  require -places <= to <= from <= places
  claim units(result.value(), to) == units(digits.value(), from)

  proof powers_multiply(from - to, to + places)
  digits.mul(big.Integer.from_int(10).pow(from - to))
}

proof fn powers_multiply(m: Int, n: Int) {
  require m >= 0, n >= 0
  claim big.power(10, m) * big.power(10, n) == big.power(10, m + n)

  if m > 0 { powers_multiply(m - 1, n) }
}

proof fn scaling_keeps_order(a: Int, b: Int, factor: Int) {
  require factor > 0
  claim (a <= b) == (a * factor <= b * factor)
}

proof fn percentage_in_units(
  whole: Int,
  whole_exponent: Exponent,
  share: Int,
  share_exponent: Exponent,
) {
  claim units(magnitude(whole) * share, whole_exponent + share_exponent - 2) * units(100, 0)
    == magnitude(units(whole, whole_exponent)) * units(share, share_exponent)

  whole_scale = big.power(10, whole_exponent + places)
  share_scale = big.power(10, share_exponent + places)
  product_scale = big.power(10, whole_exponent + share_exponent - 2 + places)
  prove product_scale * units(100, 0) == whole_scale * share_scale by {
    powers_multiply(whole_exponent + places, share_exponent + places)
    powers_multiply(whole_exponent + share_exponent - 2 + places, places + 2)
    powers_multiply(2, places)
  }
}
