// How far one number is from another, as `--drift` shows it.
part of numbers

// The number ±digits × 10^exponent. Its digits are kept above 100,000, so that each size has one
// form, and the next smaller number of six significant digits is always one step down.
type Drift { is_negative: Bool, digits: SixDigits, exponent: Place }
type SixDigits = Int where 100_000 < it <= 1_000_000

spec fn Drift.exact(self) -> Int {
  units(if @is_negative { -@digits } else { @digits }, @exponent)
}

spec fn Drift.is_rounding_of(self, difference: Int) -> Bool {
  @is_negative == (difference < 0)
    and units(@digits - 1, @exponent) < magnitude(difference) <= units(@digits, @exponent)
}

spec fn reads_as(text: [u8], value: Int) -> Bool {
  decimal_in(text) is some((digits, exponent))
    and exponent >= -places
    and units(digits, exponent) == value
}

pub spec fn is_drift(text: [u8], recorded: Number, seen: Number) -> Bool {
  any drift: Drift {
    drift.is_rounding_of(seen.exact() - recorded.exact()) and reads_as(text, drift.exact())
  }
}

// Returns `seen` minus `recorded`, as in +0.012 or -9.999e-5, or none if they're equal.
pub fn drift_between(recorded: Number, seen: Number) -> Text? {
  claim (result is none) == (seen.exact() == recorded.exact())
  claim if result is some(text) { is_drift(text, recorded, seen) }

  // A miss never looks smaller than it is, nor 0.001% larger, nor as if it went the other way.
  claim if result is some(text) {
    difference = seen.exact() - recorded.exact()
    decimal_in(text) is some((digits, exponent))
      and (digits < 0) == (difference < 0)
      and magnitude(units(digits, exponent)) >= magnitude(difference)
      and 100_000 * magnitude(units(digits, exponent)) < 100_001 * magnitude(difference)
  }

  (a, b) = (seen.term(), recorded.term().negated())
  drift = try if a.exponent >= b.exponent { rounded_sum(a, b) } else { rounded_sum(b, a) }
  drift.written()
}

fn rounded_sum(high: Term, low: Term) -> Drift? {
  claim (result is none) == (high.exact() + low.exact() == 0)
  claim if result is some(drift) { drift.is_rounding_of(high.exact() + low.exact()) }

  // The whole of 1e9999 - 1 has thousands of digits, which is too slow for each line of a report.
  // A term that's so far below the other can only tip the rounding.
  step = Term { digits: big.Integer.from_int(1), exponent: high.exponent - 6 }
  if not high.digits.is_zero() and step.dwarfs(low) {
    tip = Int(low.digits.sign() == high.digits.sign())
    steps = rescaled(high.digits.abs(), high.exponent, step.exponent).add_int(tip)
    return rounded(high.digits.negative, steps, step.exponent)
  }

  sum = high.plus(low)
  if sum.digits.is_zero() { return none }

  exponent = sum.exponent - 6
  rounded(sum.digits.negative, rescaled(sum.digits.abs(), sum.exponent, exponent), exponent)
}

// Drops digits from the end, rounding up, until six are left.
fn rounded(is_negative: Bool, take digits: big.Integer, take exponent: Int) -> Drift {
  require exponent >= -places
  proved require digits.value() > 100_000
  claim result.is_negative == is_negative
  claim units(result.digits - 1, result.exponent) <= units((old digits).value() - 1, old exponent)
  claim units(result.digits, result.exponent) >= units((old digits).value(), old exponent)

  loop {
    // Any size that rounded up to the first digits still rounds up to these.
    invariant units(digits.value() - 1, exponent) <= units((old digits).value() - 1, old exponent)
      and units(digits.value(), exponent) >= units((old digits).value(), old exponent)

    if digits.to_int() is some(left) and left <= 1_000_000 {
      return Drift { is_negative, digits: left, exponent }
    }

    // A digit takes under 4 bits, and 21 bits hold more than six digits.
    dropped = max((digits.magnitude.bit_length() - 21) / 4, 1)
    proof digits_to_spare(digits.value(), digits.magnitude.bit_length(), dropped)
    fewer = digits.div_rounded(big.Integer.from_int(10).pow(dropped), :ceiling)
      else panic("a power of 10 isn't 0")
    proof fewer_digits_enclose(digits.value(), fewer.value(), exponent, dropped)
    digits = fewer
    exponent += dropped
  }
}

fn Drift.written(self) -> Text {
  claim reads_as(result, @exact())

  first_place = @exponent + if @digits == 1_000_000 { 6 } else { 5 }
  power = if -4 <= first_place <= 5 { 0 } else { first_place }
  var digits: Int = @digits, decimals = power - @exponent
  while decimals > 0 and digits % 10 == 0 {
    invariant units(digits, power - decimals) == units(@digits, @exponent)

    digits /= 10
    decimals -= 1
  }

  spelled(@is_negative, digits, decimals, power)
}

// Puts a point before the last `decimals` digits, so 12 and 3 give 0.012. A power of 0 is left out.
fn spelled(is_negative: Bool, digits: Int, decimals: Int, power: Int) -> Text {
  require digits > 0, decimals >= 0
  claim decimal_in(result) is some((read_digits, exponent))
    and read_digits == (if is_negative { -digits } else { digits })
    and exponent == power - decimals

  padded = digits.zero_pad(decimals + 1)
  sign = if is_negative { "-" } else { "+" }
  whole = "{sign}{padded[..padded.size - decimals]}"
  fraction = padded[padded.size - decimals..]
  proof number_reads_back(digits, decimals + 1)
  var text = copy whole
  if decimals > 0 { text.add(".{fraction}") }
  if power != 0 { text.add("e{power}") }
  proof decimal_reads_back(text, whole, fraction, power)
  text
}

spec fn with_point(whole: [u8], fraction: [u8]) -> [u8] {
  if fraction.size == 0 { whole } else { whole + ['.'] + fraction }
}

proof fn decimal_reads_back(text: [u8], whole: [u8], fraction: [u8], power: Int) {
  require every c in whole { c is '0'..='9' | '+' | '-' }
  require every c in fraction { c is '0'..='9' }
  require text
    == if power == 0 {
      with_point(whole, fraction)
    } else {
      with_point(whole, fraction) + ['e'] + signed_decimal(power)
    }

  claim if parsed_int(whole + fraction) is some(digits) {
    decimal_in(text) is some((read_digits, exponent))
      and read_digits == digits
      and exponent == power - fraction.size
  }

  prove text.lower_ascii() == text
}

proof fn fewer_digits_enclose(digits: Int, fewer: Int, exponent: Int, dropped: Int) {
  require exponent >= -places, dropped >= 0
  require (fewer - 1) * big.power(10, dropped) < digits <= fewer * big.power(10, dropped)
  claim units(fewer - 1, exponent + dropped) <= units(digits - 1, exponent)
  claim units(digits, exponent) <= units(fewer, exponent + dropped)

  powers_multiply(dropped, exponent + places)
}

proof fn digits_to_spare(n: Int, bits: Int, dropped: Int) {
  require n > 1_000_000, big.power(2, bits - 1) <= n, dropped == max((bits - 21) / 4, 1)
  claim n > 100_000 * big.power(10, dropped)

  if dropped > 1 { twos_outgrow_tens(dropped, bits - 1) }
}

proof fn twos_outgrow_tens(tens: Int, twos: Int) {
  require tens >= 0, twos >= 4 * tens + 20
  claim big.power(2, twos) > 100_000 * big.power(10, tens)

  if twos > 4 * tens + 20 {
    twos_outgrow_tens(tens, twos - 1)
  } else if tens > 0 {
    twos_outgrow_tens(tens - 1, twos - 4)
  }
}
