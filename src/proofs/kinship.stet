// Why Colleau's method gives the kinship that heredity.stet defines.
part of kinship

spec fn is_inbreeding(figure: Fraction, pedigree: Pedigree, animal: Int) -> Bool {
  pedigree.has(animal) and is_kinship(figure, pedigree, pedigree.sire(animal), pedigree.dam(animal))
}

spec fn are_calves_of(pedigree: Pedigree, sire: Size, calves: [(Size, Size)]) -> Bool {
  every (calf, dam) in calves { pedigree.sire(calf) == sire and pedigree.dam(calf) == dam }
}

proof fn unknown_is_unrelated(zero: Fraction, pedigree: Pedigree, sire: Int, dam: Int) {
  require zero.top() == 0, sire == unknown or dam == unknown
  claim is_kinship(zero, pedigree, sire, dam)
}

proof fn kinship_with_itself(pedigree: Pedigree, animal: Size, inbreeding: Fraction) {
  require is_inbreeding(inbreeding, pedigree, animal)
  claim if inbreeding.plus(Fraction.whole(1)).half() returns half {
    is_kinship(half, pedigree, animal, animal)
  }

  if Fraction.whole(1) returns one
      and inbreeding.plus(one) returns sum
      and sum.half() returns half {
    (whole, own) = (all_ways(pedigree), matching_ways(pedigree, animal, animal))
    of_parents = matching_ways(pedigree, pedigree.sire(animal), pedigree.dam(animal))
    rules_of_kinship(pedigree, animal, animal)
    sum_in_parts(sum, inbreeding, one, of_parents, whole, whole)
    half_in_parts(half, sum, 2 * own, whole)
  }
}

spec fn is_quarter(figure: Fraction, pedigree: Pedigree, parent: Int) -> Bool {
  figure.equals(matching_ways(pedigree, parent, parent), 4 * all_ways(pedigree))
}

// The sampling variance of a calf of these parents, out of 4 × `all_ways`.
spec fn variance_ways(pedigree: Pedigree, sire: Int, dam: Int) -> Int {
  2 * all_ways(pedigree) - matching_ways(pedigree, sire, sire) - matching_ways(pedigree, dam, dam)
}

spec fn is_variance(figure: Fraction, pedigree: Pedigree, sire: Int, dam: Int) -> Bool {
  figure.equals(variance_ways(pedigree, sire, dam), 4 * all_ways(pedigree))
}

proof fn quarter_in_parts(pedigree: Pedigree, parent: Size, itself: Fraction) {
  require is_kinship(itself, pedigree, parent, parent)
  claim if itself.half().half() returns quarter { is_quarter(quarter, pedigree, parent) }

  if itself.half() returns half and half.half() returns quarter {
    (whole, own) = (all_ways(pedigree), matching_ways(pedigree, parent, parent))
    half_in_parts(quarter, half, own, 2 * whole)
  }
}

proof fn variance_in_parts(
  pedigree: Pedigree,
  sire: Int,
  dam: Int,
  by_sire: Fraction,
  by_dam: Fraction,
) {
  require is_quarter(by_sire, pedigree, sire), is_quarter(by_dam, pedigree, dam)
  claim if Fraction.whole(1).half().minus(by_sire).minus(by_dam) returns variance {
    is_variance(variance, pedigree, sire, dam)
  }

  if Fraction.whole(1) returns one
      and one.half() returns half
      and half.minus(by_sire) returns rest
      and rest.minus(by_dam) returns variance {
    whole = all_ways(pedigree)
    (x, y) = (matching_ways(pedigree, sire, sire), matching_ways(pedigree, dam, dam))
    whole_in_parts(one, 2 * whole)
    difference_in_parts(rest, half, by_sire, 2 * whole, x, 4 * whole)
    difference_in_parts(variance, rest, by_dam, 2 * whole - x, y, 4 * whole)
  }
}

// The kinship of `animal` with `other` has two parts, each out of 2 × `all_ways`. This one is the
// mean of its kinships with the parents of `other`.
spec fn inherited_ways(pedigree: Pedigree, animal: Int, other: Int) -> Int {
  matching_ways(pedigree, animal, pedigree.sire(other))
    + matching_ways(pedigree, animal, pedigree.dam(other))
}

// And this is the rest.
spec fn own_ways(pedigree: Pedigree, animal: Int, other: Int) -> Int {
  opaque
  2 * matching_ways(pedigree, animal, other) - inherited_ways(pedigree, animal, other)
}

proof fn no_own_part_for_an_elder(pedigree: Pedigree, animal: Int, other: Int) {
  require pedigree.birth(animal) < pedigree.birth(other)
  claim own_ways(pedigree, animal, other) == 0

  rules_of_kinship(pedigree, other, animal)
}

proof fn own_part_with_itself(pedigree: Pedigree, animal: Int) {
  require pedigree.has(animal)

  spec (sire, dam) = (pedigree.sire(animal), pedigree.dam(animal))
  claim 2 * own_ways(pedigree, animal, animal) == variance_ways(pedigree, sire, dam)

  parents_are_born_first(pedigree, animal)
  rules_of_kinship(pedigree, animal, animal)
  rules_of_kinship(pedigree, animal, dam)
}

// The rest starts as the variance of `other`, and halves at each step down a line of descent.
proof fn own_part_is_passed_down(pedigree: Pedigree, animal: Int, other: Int) {
  require pedigree.has(animal), pedigree.has(other)

  spec (sire, dam) = (pedigree.sire(animal), pedigree.dam(animal))
  claim 2 * own_ways(pedigree, animal, other)
    == own_ways(pedigree, sire, other)
      + own_ways(pedigree, dam, other)
      + if animal == other { variance_ways(pedigree, sire, dam) } else { 0 }

  if pedigree.birth(animal) > pedigree.birth(other) {
    rules_of_kinship(pedigree, animal, other)
    rules_of_kinship(pedigree, animal, pedigree.sire(other))
    rules_of_kinship(pedigree, animal, pedigree.dam(other))
    return
  }

  no_own_part_for_an_elder(pedigree, sire, other)
  if animal == other { own_part_with_itself(pedigree, animal) }
}

// So the rest is the share of the animal's genes that come from `other`, times that variance.
proof fn colleau(pedigree: Pedigree, animal: Int, other: Size, tosses: Int) {
  decreases max(tosses, 0)
  require pedigree.has(other), tosses >= pedigree.birth(animal)

  spec variance = variance_ways(pedigree, pedigree.sire(other), pedigree.dam(other))
  claim ways_to(pedigree, animal, other, tosses) * variance
    == 2 * own_ways(pedigree, animal, other) * power(2, tosses)

  if not pedigree.has(animal) { return }

  own_part_is_passed_down(pedigree, animal, other)
  colleau(pedigree, pedigree.sire(animal), other, tosses - 1)
  colleau(pedigree, pedigree.dam(animal), other, tosses - 1)
}

spec fn is_entry(figure: Fraction, figures: Map<Size, Fraction>, animal: Int) -> Bool {
  if Size.of(animal) is some(key) and figures.get(key) is some(entry) {
    figure == entry
  } else {
    figure.top() == 0
  }
}

// The map has the animal's kinship with each of `done`, unless that's 0, and nothing else.
spec fn are_kinships(
  pedigree: Pedigree,
  animal: Size,
  done: [Size],
  kinships: Map<Size, Fraction>,
) -> Bool {
  (every other in done {
    has_figure(kinships, other, matching_ways(pedigree, animal, other), all_ways(pedigree))
  }) and every other, _ in kinships { done.has(other) }
}

proof fn entry_is_kinship(
  pedigree: Pedigree,
  animal: Size,
  done: [Size],
  kinships: Map<Size, Fraction>,
  other: Int,
  figure: Fraction,
) {
  require are_kinships(pedigree, animal, done, kinships), is_entry(figure, kinships, other)
  require other == unknown or is_in(done, other)
  claim is_kinship(figure, pedigree, animal, other)
}

proof fn inherited_part(
  pedigree: Pedigree,
  animal: Size,
  lineage: [Size],
  at: Int,
  kinships: Map<Size, Fraction>,
  with_sire: Fraction,
  with_dam: Fraction,
) {
  require pedigree.is_lineage(lineage), 0 <= at < lineage.size

  spec (sire, dam) = (pedigree.sire(lineage[at]), pedigree.dam(lineage[at]))

  require are_kinships(pedigree, animal, lineage[..at], kinships)
  require is_entry(with_sire, kinships, sire), is_entry(with_dam, kinships, dam)

  claim if with_sire.plus(with_dam).half() returns half {
    half.equals(inherited_ways(pedigree, animal, lineage[at]), 2 * all_ways(pedigree))
  }

  if with_sire.plus(with_dam) returns sum and sum.half() returns half {
    (x, y) = (matching_ways(pedigree, animal, sire), matching_ways(pedigree, animal, dam))
    sum_in_parts(sum, with_sire, with_dam, x, y, all_ways(pedigree))
    half_in_parts(half, sum, x + y, all_ways(pedigree))
  }
}

proof fn share_of_one(pedigree: Pedigree, animal: Size, other: Size, shares: Map<Size, Fraction>) {
  require are_gene_shares(pedigree, [animal], shares)
  claim has_figure(
    shares,
    other,
    ways_to(pedigree, animal, other, enough_tosses(pedigree)),
    all_ways(pedigree),
  )
}

proof fn with_own_part(
  pedigree: Pedigree,
  animal: Size,
  other: Size,
  shares: Map<Size, Fraction>,
  inherited: Fraction,
  variance: Fraction,
) {
  require pedigree.has(other), are_gene_shares(pedigree, [animal], shares), shares.has(other)
  require inherited.equals(inherited_ways(pedigree, animal, other), 2 * all_ways(pedigree))
  require is_variance(variance, pedigree, pedigree.sire(other), pedigree.dam(other))
  claim if inherited.plus(shares[other].times(variance)) returns total {
    is_kinship(total, pedigree, animal, other)
  }

  if shares[other].times(variance) returns own and inherited.plus(own) returns total {
    (whole, ways) = (all_ways(pedigree), matching_ways(pedigree, animal, other))
    x = ways_to(pedigree, animal, other, enough_tosses(pedigree))
    y = variance_ways(pedigree, pedigree.sire(other), pedigree.dam(other))
    rest = own_ways(pedigree, animal, other)
    product_in_parts(own, shares[other], variance, x, whole, y, 4 * whole)
    prove x * y == 2 * rest * whole by { colleau(pedigree, animal, other, enough_tosses(pedigree)) }
    sum_in_parts(total, inherited, own, inherited_ways(pedigree, animal, other), rest, 2 * whole)
    either_ratio(total, 2 * ways, 2 * whole, ways, whole)
  }
}

proof fn with_no_own_part(
  pedigree: Pedigree,
  animal: Size,
  other: Size,
  shares: Map<Size, Fraction>,
  total: Fraction,
) {
  require pedigree.has(other), are_gene_shares(pedigree, [animal], shares), not shares.has(other)
  require total.equals(inherited_ways(pedigree, animal, other), 2 * all_ways(pedigree))
  claim is_kinship(total, pedigree, animal, other)

  share_of_one(pedigree, animal, other, shares)
  prove own_ways(pedigree, animal, other) == 0 by {
    colleau(pedigree, animal, other, enough_tosses(pedigree))
  }
}

proof fn kinships_step(
  pedigree: Pedigree,
  animal: Size,
  lineage: [Size],
  at: Int,
  total: Fraction,
  before: Map<Size, Fraction>,
  after: Map<Size, Fraction>,
) {
  require pedigree.is_lineage(lineage), 0 <= at < lineage.size
  require are_kinships(pedigree, animal, lineage[..at], before)
  require is_kinship(total, pedigree, animal, lineage[at])
  require every other: Size {
    after.get(other)
      == if other == lineage[at] and total.top() != 0 { total } else { before.get(other) }
  }

  claim are_kinships(pedigree, animal, lineage[..at + 1], after)

  prove not before.has(lineage[at])

  zero_in_parts(total, matching_ways(pedigree, animal, lineage[at]), all_ways(pedigree))
}
