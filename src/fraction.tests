fn halved(number: Size, times: Size) -> Fraction {
  var fraction = Fraction.whole(number)
  for _ in 0..times { fraction = fraction.half() }
  fraction
}

test "arithmetic agrees with whole numbers of 256ths" (a: u8, b: u8) {
  (x, y) = (halved(a, 8), halved(b, 8))
  expect x.plus(y) == halved(Int(a) + b, 8)
  expect x.times(y) == halved(Int(a) * b, 16)
  expect x.is_more_than(y) == (a > b)
  if a >= b { expect x.minus(y) == halved(a - b, 8) }
}

test "a tiny part is never lost" {
  (sixteenth, speck) = (halved(1, 4), halved(1, 3000))
  expect sixteenth.plus(speck).minus(sixteenth) == speck
  expect sixteenth.to_chance() == 62_500_000
  expect sixteenth.plus(speck).to_chance() == 62_500_001
  expect speck.to_chance() == 1 and Fraction.zero().to_chance() == 0
}

expect Fraction.whole(1).to_chance(3) == 333_333_334
expect Fraction.whole(4).to_chance(4) == chance.certain
