// How far one number is from another, as `--drift` shows it.
part of numbers

// The number ±digits × 10^exponent. Its digits are kept above 100,000, so that each size has one
// form, and the next smaller number of six significant digits is always one step down.
type Drift { is_negative: Bool, digits: SixDigits, exponent: Int }
type SixDigits = Int where 100_000 < it <= 1_000_000

// Returns `seen` minus `recorded`, as in +0.012 or -9.999e-5, or none if they're equal.
pub fn drift_between(recorded: Number, seen: Number) -> Text? {
  (a, b) = (seen.term(), recorded.term().negated())
  drift = try if a.exponent >= b.exponent { rounded_sum(a, b) } else { rounded_sum(b, a) }
  drift.written()
}

fn rounded_sum(high: Term, low: Term) -> Drift? {
  // The whole of 1e9999 - 1 has thousands of digits, which is too slow for each line of a report.
  // A term that's so far below the other can only tip the rounding.
  step = Term { digits: big.Integer.from_int(1), exponent: high.exponent - 6 }
  if not high.digits.is_zero() and step.dwarfs(low) {
    tip = Int(low.digits.sign() == high.digits.sign())
    steps = rescaled(high.digits.abs(), high.exponent, step.exponent).add_int(tip)
    return rounded(high.digits.negative, steps, step.exponent)
  }

  sum = high.plus(low)
  if sum.digits.is_zero() { return none }

  exponent = sum.exponent - 6
  rounded(sum.digits.negative, rescaled(sum.digits.abs(), sum.exponent, exponent), exponent)
}

// Drops digits from the end, rounding up, until six are left.
fn rounded(is_negative: Bool, take digits: big.Integer, take exponent: Int) -> Drift {
  loop {
    if digits.to_int() is some(left) and left <= 1_000_000 {
      return Drift { is_negative, digits: left, exponent }
    }

    // A digit takes under 4 bits, and 21 bits hold more than six digits.
    dropped = max((digits.magnitude.bit_length() - 21) / 4, 1)
    digits = digits.div_rounded(big.Integer.from_int(10).pow(dropped), :ceiling)
      else panic("a power of 10 isn't 0")
    exponent += dropped
  }
}

fn Drift.written(self) -> Text {
  var digits: Int = @digits, exponent = @exponent
  while digits % 10 == 0 {
    digits /= 10
    exponent += 1
  }

  sign = if @is_negative { "-" } else { "+" }
  after_first = "{digits}".size - 1
  first_place = exponent + after_first
  if not -4 <= first_place <= 5 {
    return "{sign}{with_point(digits, after_first)}e{first_place}"
  }

  if exponent < 0 { return "{sign}{with_point(digits, -exponent)}" }
  "{sign}{digits * Int(10).pow(exponent)}"
}

// Writes digits with this many of them after a point, so 12 and 3 give 0.012.
fn with_point(digits: Int, decimals: Int) -> Text {
  padded = digits.zero_pad(decimals + 1)
  if decimals == 0 { return padded }

  point = padded.size - decimals
  "{padded[..point]}.{padded[point..]}"
}
