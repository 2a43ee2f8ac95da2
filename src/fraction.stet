// Exact fractions whose denominator is a power of two. Every chance in a pedigree is one, since a
// parent passes on each gene copy half of the time. They have no limit on their size, so a line of
// descent still counts however long it is.
part proofs/fraction

import big { Nat, power }
import ./chance { Chance }

// This is numerator / 2^halvings, in its lowest terms, so that `==` compares values.
pub type Fraction { numerator: Nat, halvings: Size }

Fraction is Equal

pub spec fn Fraction.top(self) -> Int { @numerator.value() }
pub spec fn Fraction.bottom(self) -> Int { power(2, @halvings) }

// Whether this fraction is top / bottom.
pub spec fn Fraction.equals(self, top: Int, bottom: Int) -> Bool {
  opaque
  @top() * bottom == top * @bottom()
}

pub spec fn Fraction.is_sum(self, a: Fraction, b: Fraction) -> Bool {
  opaque
  @equals(a.top() * b.bottom() + b.top() * a.bottom(), a.bottom() * b.bottom())
}

pub spec fn Fraction.is_difference(self, a: Fraction, b: Fraction) -> Bool {
  opaque

  @equals(a.top() * b.bottom() - b.top() * a.bottom(), a.bottom() * b.bottom())
}

pub spec fn Fraction.is_product(self, a: Fraction, b: Fraction) -> Bool {
  opaque
  @equals(a.top() * b.top(), a.bottom() * b.bottom())
}

pub spec fn Fraction.is_half(self, a: Fraction) -> Bool {
  opaque
  @equals(a.top(), 2 * a.bottom())
}

pub fn Fraction.zero() -> Fraction {
  claim result.top() == 0

  Fraction { numerator: Nat.zero(), halvings: 0 }
}

pub fn Fraction.whole(number: Size) -> Fraction {
  claim result.top() == number and result.bottom() == 1

  Fraction { numerator: Nat.from_u64(u64(number)), halvings: 0 }
}

fn in_lowest_terms(take numerator: Nat, halvings: Size) -> Fraction {
  claim result.equals((old numerator).value(), power(2, halvings))

  if numerator.is_zero() { return Fraction.zero() }

  // `trailing_zeros` would do, but it has no claim for the proof to use.
  var shared: Size = 0
  while shared < halvings and not numerator.has_bit(shared) {
    invariant shared <= halvings and numerator.value() % power(2, shared) == 0

    proof one_more_two(numerator.value(), shared)
    shared += 1
  }

  if shared == 0 { return Fraction { numerator, halvings } }
  Fraction { numerator: numerator.shr(shared), halvings: halvings - shared }
}

pub fn Fraction.is_zero(self) -> Bool {
  claim result == (@top() == 0)

  @numerator.is_zero()
}

pub fn Fraction.half(take self) -> Fraction {
  claim result.is_half(old self)

  in_lowest_terms(take @numerator, @halvings + 1)
}

pub fn Fraction.plus(self, other: Fraction) -> Fraction {
  claim result.is_sum(self, other)

  if @halvings < other.halvings { return other.plus(self) }
  sum = in_lowest_terms(@numerator.add(other.numerator_over(@halvings)), @halvings)
  proof adds_over(sum, self, other, @halvings)
  sum
}

// `other` must not be the larger.
pub fn Fraction.minus(self, other: Fraction) -> Fraction {
  claim result.is_difference(self, other)

  halvings = max(@halvings, other.halvings)
  difference = @numerator_over(halvings).checked_sub(other.numerator_over(halvings))
    else panic("a fraction is never negative")
  left = in_lowest_terms(difference, halvings)
  proof subtracts_over(left, self, other, halvings)
  left
}

pub fn Fraction.times(self, other: Fraction) -> Fraction {
  claim result.is_product(self, other)

  proof powers_multiply(@halvings, other.halvings)
  in_lowest_terms(@numerator.mul(other.numerator), @halvings + other.halvings)
}

pub fn Fraction.is_more_than(self, other: Fraction) -> Bool {
  halvings = max(@halvings, other.halvings)
  @numerator_over(halvings).compare(other.numerator_over(halvings)) > 0
}

fn Fraction.numerator_over(self, halvings: Size) -> Nat {
  claim result.value() == top_over(self, halvings)

  @numerator.shl(halvings - @halvings)
}

// Whether `figure` is top / bottom, rounded up to a billionth.
pub spec fn rounds_up_to(top: Int, bottom: Int, figure: Int) -> Bool {
  opaque
  (figure - 1) * bottom < top * chance.certain <= figure * bottom
}

// Returns this fraction divided by `divisor`, which must come to 1 at most. It rounds up, so that
// the result is within a limit just when the exact value is, and is 0 just when that is.
pub fn Fraction.to_chance(self, divisor: Size = 1) -> Chance {
  claim rounds_up_to(@top(), divisor * @bottom(), result)

  division = @numerator.mul(Nat.from_u64(chance.certain))
      .div_rem(Nat.from_u64(u64(divisor)).shl(@halvings))
    else panic("the divisor isn't 0")
  billionths = division.quotient.to_u64() else panic("a chance is at most 1")
  Int(billionths) + if division.remainder.is_zero() { 0 } else { 1 }
}
