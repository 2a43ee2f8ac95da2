// Lemmas about fractions.
part of fraction

proof fn powers_multiply(m: Int, n: Int) {
  require m >= 0, n >= 0
  claim power(2, m + n) == power(2, m) * power(2, n)

  if n > 0 { powers_multiply(m, n - 1) }
}

proof fn one_more_two(number: Int, twos: Int) {
  require number >= 0, twos >= 0
  require number % power(2, twos) == 0, number / power(2, twos) % 2 == 0
  claim number % power(2, twos + 1) == 0
}

// The numerator that the fraction has over 2^halvings.
spec fn top_over(fraction: Fraction, halvings: Int) -> Int {
  opaque
  fraction.top() * power(2, halvings - fraction.halvings)
}

proof fn over_a_larger_bottom(fraction: Fraction, halvings: Int) {
  require halvings >= fraction.halvings
  claim fraction.equals(top_over(fraction, halvings), power(2, halvings))

  powers_multiply(fraction.halvings, halvings - fraction.halvings)
}

proof fn adds_over(sum: Fraction, a: Fraction, b: Fraction, halvings: Int) {
  require halvings >= a.halvings, halvings >= b.halvings
  require sum.equals(top_over(a, halvings) + top_over(b, halvings), power(2, halvings))
  claim sum.is_sum(a, b)

  over_a_larger_bottom(a, halvings)
  over_a_larger_bottom(b, halvings)
}

proof fn subtracts_over(left: Fraction, a: Fraction, b: Fraction, halvings: Int) {
  require halvings >= a.halvings, halvings >= b.halvings
  require left.equals(top_over(a, halvings) - top_over(b, halvings), power(2, halvings))
  claim left.is_difference(a, b)

  over_a_larger_bottom(a, halvings)
  over_a_larger_bottom(b, halvings)
}

pub proof fn either_ratio(fraction: Fraction, t1: Int, b1: Int, t2: Int, b2: Int) {
  require b1 > 0, b2 > 0, t1 * b2 == t2 * b1
  claim fraction.equals(t1, b1) == fraction.equals(t2, b2)
}

// The lemmas below count fractions in parts of a `whole`, so that a proof only needs whole numbers.
pub proof fn sum_in_parts(sum: Fraction, a: Fraction, b: Fraction, x: Int, y: Int, whole: Int) {
  require whole > 0, a.equals(x, whole), b.equals(y, whole)
  claim sum.is_sum(a, b) == sum.equals(x + y, whole)

  either_ratio(
    sum,
    a.top() * b.bottom() + b.top() * a.bottom(),
    a.bottom() * b.bottom(),
    x + y,
    whole,
  )
}

pub proof fn half_in_parts(half: Fraction, a: Fraction, x: Int, whole: Int) {
  require whole > 0, a.equals(x, whole), half.is_half(a)
  claim half.equals(x, 2 * whole)
}

pub proof fn zero_in_parts(fraction: Fraction, x: Int, whole: Int) {
  require whole > 0
  claim if fraction.top() == 0 { fraction.equals(x, whole) == (x == 0) }
}

pub proof fn whole_in_parts(fraction: Fraction, whole: Int) {
  require fraction.top() == 1, fraction.bottom() == 1
  claim fraction.equals(whole, whole)
}

pub proof fn product_in_parts(
  product: Fraction,
  a: Fraction,
  b: Fraction,
  x: Int,
  x_whole: Int,
  y: Int,
  y_whole: Int,
) {
  require x_whole > 0, y_whole > 0, a.equals(x, x_whole), b.equals(y, y_whole)
  require product.is_product(a, b)
  claim product.equals(x * y, x_whole * y_whole)

  either_ratio(product, a.top() * b.top(), a.bottom() * b.bottom(), x * y, x_whole * y_whole)
}

pub proof fn difference_in_parts(
  left: Fraction,
  a: Fraction,
  b: Fraction,
  x: Int,
  y: Int,
  whole: Int,
) {
  require whole > 0, a.equals(x, whole), b.equals(y, whole)
  claim left.is_difference(a, b) == left.equals(x - y, whole)

  either_ratio(
    left,
    a.top() * b.bottom() - b.top() * a.bottom(),
    a.bottom() * b.bottom(),
    x - y,
    whole,
  )
}

pub proof fn rounds_in_parts(fraction: Fraction, x: Int, whole: Int, figure: Int) {
  require whole > 0, fraction.equals(x, whole)
  require rounds_up_to(fraction.top(), fraction.bottom(), figure)
  claim rounds_up_to(x, whole, figure)
}

// Rounding never takes a figure across a limit, in either direction.
pub proof fn rounding_keeps_limits(top: Int, bottom: Int, figure: Int, limit: Int) {
  require bottom > 0, rounds_up_to(top, bottom, figure)
  claim (figure <= limit) == (top * chance.certain <= limit * bottom)
}
