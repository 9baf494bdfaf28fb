// Exact decimal numbers, and the rule for how far one may drift. Floats would misjudge a reading on
// the edge of its tolerance, since 1.1 - 1.0 is more than 0.1 in binary.
part drift

import big

// This bounds the digits that a comparison can take, and gives the claims a smallest unit.
const max_exponent = 9_999

type Exponent = Int where -max_exponent <= it <= max_exponent

// The number digits × 10^exponent.
pub type Number { digits: big.Integer, exponent: Exponent }

pub type Tolerance =
  | absolute(Number)
  | percent(Number)                     // of the recorded value
  | sum(share: Number, amount: Number)  // a percentage and an amount, as on a datasheet

// The digits and the exponent of a decimal, of any size: 1.25E3 has 125 and 1.
spec fn decimal_in(text: [u8]) -> (Int, Int)? {
  (mantissa, after_e) = text.lower_ascii().cut('e')
  (whole, after_point) = mantissa.cut('.')
  fraction = after_point else []
  if fraction.has('+') or fraction.has('-') { return none }

  power = if after_e is some(written) { try parsed_int(written) } else { 0 }
  (try parsed_int(whole + fraction), power - fraction.size)
}

// Reads a number such as 5, -0.25, .5 or +1.25E-09.
pub fn Number.parse(text: Str) -> Number? {
  claim if result is some(number) {
    decimal_in(text) is some((digits, exponent))
      and number.digits.value() == digits
      and number.exponent == exponent
  }

  claim if text.size <= 5_000
      and decimal_in(text) is some((_, exponent))
      and -9_999 <= exponent <= 9_999 {
    result is not none
  }

  lowered = text.lower_ascii()
  (mantissa, written_exponent) = lowered.cut('e')
  (whole, after_point) = mantissa.cut('.')
  fraction = after_point else ""
  if not fraction.bytes.all(byte => byte.is_digit()) { return none }

  power = try (written_exponent else "0").to_int()
  exponent = try Exponent.of(try power.checked_sub(fraction.size))
  Number { digits: try big.Integer.parse_decimal("{whole}{fraction}"), exponent }
}

pub fn Number.is_negative(self) -> Bool { @digits.negative }

// Claims count in units of 10^-places. That's so fine that every number, and every percentage of
// one, is a whole count.
const places = 2 * max_exponent + 2

spec fn units(digits: Int, exponent: Int) -> Int { digits * big.power(10, exponent + places) }
pub spec fn Number.exact(self) -> Int { units(@digits.value(), @exponent) }

spec fn magnitude(n: Int) -> Int {
  if n < 0 { -n } else { n }
}

pub spec fn Tolerance.covers(self, recorded: Number, seen: Number) -> Bool {
  difference = magnitude(seen.exact() - recorded.exact())
  match self {
    :absolute(amount) => difference <= amount.exact()
    :percent(share) => difference * units(100, 0) <= magnitude(recorded.exact()) * share.exact()
    :sum(share, amount) =>
      (difference - amount.exact()) * units(100, 0) <= magnitude(recorded.exact()) * share.exact()
  }
}

pub fn Number.equals(self, other: Number) -> Bool {
  claim result == (other.exact() == @exact())

  if self == other { return true }
  sign_of_sum([@term(), other.term().negated()]) == 0
}

pub fn Tolerance.allows(self, recorded: Number, seen: Number) -> Bool {
  claim result == @covers(recorded, seen)

  spec difference = magnitude(seen.exact() - recorded.exact())
  match self {
    :absolute(amount) => differ_by_at_most(recorded, seen, [amount.term()])
    :percent(share) => {
      part = percentage_of(recorded, share)
      proof scaling_keeps_order(difference, part.exact(), units(100, 0))
      differ_by_at_most(recorded, seen, [part])
    }
    :sum(share, amount) => {
      part = percentage_of(recorded, share)
      proof scaling_keeps_order(difference - amount.exact(), part.exact(), units(100, 0))
      differ_by_at_most(recorded, seen, [part, amount.term()])
    }
  }
}

// A number in a calculation, whose exponent may be as far out as a percentage's.
type Term { digits: big.Integer, exponent: Place }
type Place = Int where -places <= it <= places

spec fn Term.exact(self) -> Int { units(@digits.value(), @exponent) }
spec fn sum_of(terms: [Term]) -> Int { terms.sum(term => term.exact()) }

fn Number.term(self) -> Term { Term { digits: @digits, exponent: @exponent } }
fn Term.negated(self) -> Term { Term { digits: @digits.neg(), exponent: @exponent } }

fn percentage_of(whole: Number, share: Number) -> Term {
  claim result.exact() * units(100, 0) == magnitude(whole.exact()) * share.exact()

  proof percentage_in_units(
    whole.digits.value(),
    whole.exponent,
    share.digits.value(),
    share.exponent,
  )
  Term {
    digits: whole.digits.abs().mul(share.digits),
    exponent: whole.exponent + share.exponent - 2,
  }
}

fn differ_by_at_most(a: Number, b: Number, limit: [Term]) -> Bool {
  require limit.size <= 2
  claim result == (magnitude(b.exact() - a.exact()) <= sum_of(limit))

  sign_of_sum(limit + [a.term(), b.term().negated()]) >= 0
    and sign_of_sum(limit + [b.term(), a.term().negated()]) >= 0
}

// Adds from the highest exponent down, and stops when the rest can't change the sign. The whole of
// 1e9999 - 1 has thousands of digits, which is too slow for each point of a trace.
fn sign_of_sum(take terms: List<Term>) -> Int {
  require terms.size <= 10
  claim (result < 0) == (sum_of(old terms) < 0) and (result == 0) == (sum_of(old terms) == 0)

  spec unsorted = terms
  terms.sort_by(term => -term.exponent)
  prove sum_of(terms) == sum_of(unsorted) by {
    permutation_sum(terms, unsorted, term => term.exact())
  }

  var total = Term { digits: big.Integer.from_int(0), exponent: 0 }
  for at, term in terms {
    invariant total.exact() == sum_of(terms[..at])

    if terms[at..].all(later => total.dwarfs(later)) {
      prove sum_of(terms) == total.exact() + sum_of(terms[at..])
      proof small_terms_add_up(terms[at..], magnitude(total.exact()))
      break
    }

    total = total.plus(term)
  }

  proof scaling_keeps_order(total.digits.value(), 0, big.power(10, total.exponent + places))
  proof scaling_keeps_order(0, total.digits.value(), big.power(10, total.exponent + places))
  total.digits.sign()
}

fn Term.dwarfs(self, other: Term) -> Bool {
  claim if result { 10 * magnitude(other.exact()) < magnitude(@exact()) }

  if @digits.is_zero() { return false }

  bits = other.digits.magnitude.bit_length()
  if @exponent - other.exponent <= bits { return false }

  proof higher_place_dwarfs(@digits.value(), @exponent, other.digits.value(), other.exponent, bits)
  true
}

fn Term.plus(self, other: Term) -> Term {
  claim result.exact() == @exact() + other.exact()

  if @digits.is_zero() { return other }

  exponent = min(@exponent, other.exponent)
  digits = if @exponent == other.exponent {
    @digits.add(other.digits)
  } else if @exponent > other.exponent {
    rescaled(@digits, @exponent, exponent).add(other.digits)
  } else {
    rescaled(other.digits, other.exponent, exponent).add(@digits)
  }

  Term { digits, exponent }
}

// Returns the digits that give the same number with a lower exponent.
fn rescaled(digits: big.Integer, from: Int, to: Int) -> big.Integer {
  require -places <= to <= from <= places
  claim units(result.value(), to) == units(digits.value(), from)

  proof powers_multiply(from - to, to + places)
  digits.mul(big.Integer.from_int(10).pow(from - to))
}

proof fn powers_multiply(m: Int, n: Int) {
  require m >= 0, n >= 0
  claim big.power(10, m) * big.power(10, n) == big.power(10, m + n)

  if m > 0 { powers_multiply(m - 1, n) }
}

proof fn small_terms_add_up(terms: [Term], bound: Int) {
  require 1 <= terms.size <= 10, every term in terms { 10 * magnitude(term.exact()) < bound }
  claim magnitude(sum_of(terms)) < bound

  most = (bound - 1) / 10
  sum_bounds(terms, term => term.exact(), -most, most)
}

proof fn higher_place_dwarfs(high: Int, high_place: Int, low: Int, low_place: Int, bits: Int) {
  require high != 0, bits >= 0, magnitude(low) < big.power(2, bits)
  require low_place >= -places, high_place - low_place > bits
  claim 10 * magnitude(units(low, low_place)) < magnitude(units(high, high_place))

  gap = high_place - low_place
  tens_outgrow_twos(bits, gap - 1)
  powers_multiply(gap, low_place + places)
}

proof fn tens_outgrow_twos(m: Int, n: Int) {
  require 0 <= m <= n
  claim big.power(2, m) <= big.power(10, n)

  if m > 0 { tens_outgrow_twos(m - 1, n - 1) }
}

proof fn scaling_keeps_order(a: Int, b: Int, factor: Int) {
  require factor > 0
  claim (a <= b) == (a * factor <= b * factor)
}

proof fn percentage_in_units(
  whole: Int,
  whole_exponent: Exponent,
  share: Int,
  share_exponent: Exponent,
) {
  claim units(magnitude(whole) * share, whole_exponent + share_exponent - 2) * units(100, 0)
    == magnitude(units(whole, whole_exponent)) * units(share, share_exponent)

  whole_scale = big.power(10, whole_exponent + places)
  share_scale = big.power(10, share_exponent + places)
  product_scale = big.power(10, whole_exponent + share_exponent - 2 + places)
  prove product_scale * units(100, 0) == whole_scale * share_scale by {
    powers_multiply(whole_exponent + places, share_exponent + places)
    powers_multiply(whole_exponent + share_exponent - 2 + places, places + 2)
    powers_multiply(2, places)
  }
}
