// Exact fractions whose denominator is a power of two. Every chance in a pedigree is one, since a
// parent passes on each gene copy half of the time. They have no limit on their size, so a line of
// descent still counts however long it is.
import big { Nat }
import ./chance { Chance }

// This is numerator / 2^halvings, in its lowest terms, so that `==` compares values.
pub type Fraction { numerator: Nat, halvings: Size }

Fraction is Equal

pub fn Fraction.zero() -> Fraction { Fraction { numerator: Nat.zero(), halvings: 0 } }

pub fn Fraction.whole(number: Size) -> Fraction {
  Fraction { numerator: Nat.from_u64(u64(number)), halvings: 0 }
}

fn in_lowest_terms(take numerator: Nat, halvings: Size) -> Fraction {
  twos = numerator.trailing_zeros() else return Fraction.zero()
  shared = min(twos, halvings)
  if shared == 0 { return Fraction { numerator, halvings } }
  Fraction { numerator: numerator.shr(shared), halvings: halvings - shared }
}

pub fn Fraction.is_zero(self) -> Bool { @numerator.is_zero() }

pub fn Fraction.half(take self) -> Fraction { in_lowest_terms(take @numerator, @halvings + 1) }

pub fn Fraction.plus(self, other: Fraction) -> Fraction {
  if @halvings < other.halvings { return other.plus(self) }
  in_lowest_terms(@numerator.add(other.numerator_over(@halvings)), @halvings)
}

// `other` must not be the larger.
pub fn Fraction.minus(self, other: Fraction) -> Fraction {
  halvings = max(@halvings, other.halvings)
  difference = @numerator_over(halvings).checked_sub(other.numerator_over(halvings))
    else panic("a fraction is never negative")
  in_lowest_terms(difference, halvings)
}

pub fn Fraction.times(self, other: Fraction) -> Fraction {
  in_lowest_terms(@numerator.mul(other.numerator), @halvings + other.halvings)
}

pub fn Fraction.is_more_than(self, other: Fraction) -> Bool {
  halvings = max(@halvings, other.halvings)
  @numerator_over(halvings).compare(other.numerator_over(halvings)) > 0
}

fn Fraction.numerator_over(self, halvings: Size) -> Nat { @numerator.shl(halvings - @halvings) }

// Returns this fraction divided by `divisor`, which must come to 1 at most. It rounds up, so that
// the result is within a limit just when the exact value is, and is 0 just when that is.
pub fn Fraction.to_chance(self, divisor: Size = 1) -> Chance {
  division = @numerator.mul(Nat.from_u64(chance.certain))
      .div_rem(Nat.from_u64(u64(divisor)).shl(@halvings))
    else panic("the divisor isn't 0")
  billionths = division.quotient.to_u64() else panic("a chance is at most 1")
  Int(billionths) + if division.remainder.is_zero() { 0 } else { 1 }
}
