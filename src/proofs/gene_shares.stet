// Why `gene_shares` counts every line of descent, though it visits each ancestor only once.
part of kinship

// Whether the animal's entry is top / bottom. An animal with no entry has 0.
spec fn has_figure(figures: Map<Size, Fraction>, animal: Int, top: Int, bottom: Int) -> Bool {
  if Size.of(animal) is some(key) and figures.get(key) is some(figure) {
    figure.equals(top, bottom)
  } else {
    top == 0
  }
}

spec fn is_added(
  before: Map<Size, Fraction>,
  after: Map<Size, Fraction>,
  animal: Size,
  more: Fraction,
) -> Bool {
  opaque
  (every other: Size { other == animal or after.get(other) == before.get(other) })
    and after.get(animal) is some(sum)
    and match before.get(animal) {
      some(share) => sum.is_sum(share, more)
      none => sum.equals(more.top(), more.bottom())
    }
}

proof fn added_in_parts(
  before: Map<Size, Fraction>,
  after: Map<Size, Fraction>,
  animal: Size,
  more: Fraction,
  other: Size,
  x: Int,
  y: Int,
  whole: Int,
) {
  require whole > 0, is_added(before, after, animal, more)
  require has_figure(before, other, x, whole), more.equals(y, whole)
  claim has_figure(after, other, x + if other == animal { y } else { 0 }, whole)

  if other == animal and after.get(animal) is some(sum) {
    if before.get(animal) is some(share) { sum_in_parts(sum, share, more, x, y, whole) }
  }
}

spec fn are_counts(group: [Size], counts: Map<Size, Fraction>) -> Bool {
  every animal: Size {
    has_figure(counts, animal, group.count(member => member == animal), 1)
  }
}

proof fn counts_step(
  group: [Size],
  at: Int,
  one: Fraction,
  before: Map<Size, Fraction>,
  after: Map<Size, Fraction>,
) {
  require 0 <= at < group.size, one.top() == 1, one.bottom() == 1
  require are_counts(group[..at], before), is_added(before, after, group[at], one)
  claim are_counts(group[..at + 1], after)

  prove every animal: Size {
    has_figure(after, animal, group[..at + 1].count(member => member == animal), 1)
  } by {
    had = group[..at].count(member => member == animal)
    added_in_parts(before, after, group[at], one, animal, had, 1, 1)
  }
}

// Of the 2^tosses ways to trace a gene copy back from the animal, how many pass through `ancestor`.
spec fn ways_to(pedigree: Pedigree, animal: Int, ancestor: Size, tosses: Int) -> Int {
  decreases max(tosses, 0)

  here = if animal == ancestor { power(2, tosses) } else { 0 }
  if not pedigree.has(animal) or tosses <= 0 { return here }
  here
    + ways_to(pedigree, pedigree.sire(animal), ancestor, tosses - 1)
    + ways_to(pedigree, pedigree.dam(animal), ancestor, tosses - 1)
}

// The same, if only the animals in `done` have been traced back to their parents so far.
spec fn ways_through(
  pedigree: Pedigree,
  done: [Size],
  animal: Int,
  ancestor: Size,
  tosses: Int,
) -> Int {
  decreases max(tosses, 0)

  here = if animal == ancestor { power(2, tosses) } else { 0 }
  if not is_in(done, animal) or tosses <= 0 { return here }
  here
    + ways_through(pedigree, done, pedigree.sire(animal), ancestor, tosses - 1)
    + ways_through(pedigree, done, pedigree.dam(animal), ancestor, tosses - 1)
}

spec fn is_in(animals: [Size], animal: Int) -> Bool {
  any each in animals { each == animal }
}

spec fn share_of(pedigree: Pedigree, group: [Size], ancestor: Size) -> Int {
  group.sum(member => ways_to(pedigree, member, ancestor, enough_tosses(pedigree)))
}

spec fn share_through(pedigree: Pedigree, done: [Size], group: [Size], ancestor: Size) -> Int {
  group.sum(member => ways_through(pedigree, done, member, ancestor, enough_tosses(pedigree)))
}

spec fn are_gene_shares(pedigree: Pedigree, group: [Size], shares: Map<Size, Fraction>) -> Bool {
  opaque
  every ancestor: Size {
    has_figure(shares, ancestor, share_of(pedigree, group, ancestor), all_ways(pedigree))
  }
}

spec fn are_shares_through(
  pedigree: Pedigree,
  done: [Size],
  group: [Size],
  shares: Map<Size, Fraction>,
) -> Bool {
  opaque
  every ancestor: Size {
    has_figure(shares, ancestor, share_through(pedigree, done, group, ancestor), all_ways(pedigree))
  }
}

proof fn figure_either_way(
  figures: Map<Size, Fraction>,
  animal: Size,
  t1: Int,
  b1: Int,
  t2: Int,
  b2: Int,
) {
  require b1 > 0, b2 > 0, t1 * b2 == t2 * b1
  claim has_figure(figures, animal, t1, b1) == has_figure(figures, animal, t2, b2)
}

proof fn share_with_none_done(pedigree: Pedigree, group: [Size], ancestor: Size) {
  claim share_through(pedigree, [], group, ancestor)
    == group.count(member => member == ancestor) * all_ways(pedigree)

  if group.size > 0 {
    share_with_none_done(pedigree, group[..group.size - 1], ancestor)
  }
}

proof fn shares_at_the_start(pedigree: Pedigree, group: [Size], shares: Map<Size, Fraction>) {
  require are_counts(group, shares)
  claim are_shares_through(pedigree, [], group, shares)

  prove every ancestor: Size {
    has_figure(shares, ancestor, share_through(pedigree, [], group, ancestor), all_ways(pedigree))
  } by {
    share_with_none_done(pedigree, group, ancestor)
  }
}

// `more` is `done` and one other animal, whose parents are in neither.
spec fn is_next(pedigree: Pedigree, done: [Size], more: [Size], next: Size) -> Bool {
  more == [next] + done
    and (every animal in more { pedigree.has(animal) })
    and not is_in(done, next)
    and not is_in(more, pedigree.sire(next))
    and not is_in(more, pedigree.dam(next))
}

// What goes to `parent` when `amount` goes to each of the child's parents.
spec fn passed_on(pedigree: Pedigree, child: Size, parent: Size, amount: Int) -> Int {
  (if pedigree.sire(child) == parent { amount } else { 0 })
    + (if pedigree.dam(child) == parent { amount } else { 0 })
}

// Tracing one more animal back sends half of the ways that reach it to each of its parents.
proof fn ways_step(
  pedigree: Pedigree,
  done: [Size],
  more: [Size],
  next: Size,
  animal: Int,
  ancestor: Size,
  tosses: Int,
) {
  decreases max(tosses, 0)
  require is_next(pedigree, done, more, next), tosses >= pedigree.birth(animal)
  claim 2 * ways_through(pedigree, more, animal, ancestor, tosses)
    == 2 * ways_through(pedigree, done, animal, ancestor, tosses)
      + passed_on(pedigree, next, ancestor, ways_through(pedigree, done, animal, next, tosses))

  if is_in(done, animal) {
    ways_step(pedigree, done, more, next, pedigree.sire(animal), ancestor, tosses - 1)
    ways_step(pedigree, done, more, next, pedigree.dam(animal), ancestor, tosses - 1)
  }
}

proof fn share_step(
  pedigree: Pedigree,
  done: [Size],
  more: [Size],
  next: Size,
  group: [Size],
  ancestor: Size,
) {
  require is_next(pedigree, done, more, next)
  claim 2 * share_through(pedigree, more, group, ancestor)
    == 2 * share_through(pedigree, done, group, ancestor)
      + passed_on(pedigree, next, ancestor, share_through(pedigree, done, group, next))

  if group.last() is some(member) {
    share_step(pedigree, done, more, next, group[..group.size - 1], ancestor)
    ways_step(pedigree, done, more, next, member, ancestor, enough_tosses(pedigree))
  }
}

spec fn is_given(
  before: Map<Size, Fraction>,
  after: Map<Size, Fraction>,
  parent: Size?,
  half: Fraction,
) -> Bool {
  if parent is some(known) {
    is_added(before, after, known, half)
  } else {
    identical(after, before)
  }
}

proof fn shares_step(
  pedigree: Pedigree,
  lineage: [Size],
  at: Int,
  group: [Size],
  half: Fraction,
  before: Map<Size, Fraction>,
  between: Map<Size, Fraction>,
  after: Map<Size, Fraction>,
) {
  require pedigree.is_lineage(lineage), 0 <= at < lineage.size
  require are_shares_through(pedigree, lineage[at + 1..], group, before)
  require before.has(lineage[at]), half.is_half(before[lineage[at]])
  require is_given(before, between, pedigree.animals[lineage[at]].sire, half)
  require is_given(between, after, pedigree.animals[lineage[at]].dam, half)
  claim are_shares_through(pedigree, lineage[at..], group, after)

  (done, more, next, whole) = (lineage[at + 1..], lineage[at..], lineage[at], all_ways(pedigree))
  passed = share_through(pedigree, done, group, next)
  half_in_parts(half, before[next], passed, whole)
  prove every ancestor: Size {
    has_figure(after, ancestor, share_through(pedigree, more, group, ancestor), whole)
  } by {
    had = share_through(pedigree, done, group, ancestor)
    now = share_through(pedigree, more, group, ancestor)
    share_step(pedigree, done, more, next, group, ancestor)
    figure_either_way(after, ancestor, now, whole, 2 * now, 2 * whole)
    if pedigree.animals[next].sire is some(sire) {
      added_in_parts(before, between, sire, half, ancestor, 2 * had, passed, 2 * whole)
    }

    midway = 2 * had + if pedigree.sire(next) == ancestor { passed } else { 0 }
    if pedigree.animals[next].dam is some(dam) {
      added_in_parts(between, after, dam, half, ancestor, midway, passed, 2 * whole)
    }
  }
}

proof fn ways_through_a_lineage(
  pedigree: Pedigree,
  lineage: [Size],
  animal: Int,
  ancestor: Size,
  tosses: Int,
) {
  decreases max(tosses, 0)
  require pedigree.is_lineage(lineage), is_in(lineage, animal) or not pedigree.has(animal)
  claim ways_through(pedigree, lineage, animal, ancestor, tosses)
    == ways_to(pedigree, animal, ancestor, tosses)

  if tosses > 0 and pedigree.has(animal) {
    ways_through_a_lineage(pedigree, lineage, pedigree.sire(animal), ancestor, tosses - 1)
    ways_through_a_lineage(pedigree, lineage, pedigree.dam(animal), ancestor, tosses - 1)
  }
}

proof fn share_through_a_lineage(
  pedigree: Pedigree,
  lineage: [Size],
  group: [Size],
  ancestor: Size,
) {
  require pedigree.is_lineage(lineage), every member in group { lineage.has(member) }
  claim share_through(pedigree, lineage, group, ancestor) == share_of(pedigree, group, ancestor)

  if group.last() is some(member) {
    share_through_a_lineage(pedigree, lineage, group[..group.size - 1], ancestor)
    ways_through_a_lineage(pedigree, lineage, member, ancestor, enough_tosses(pedigree))
  }
}

proof fn shares_at_the_end(
  pedigree: Pedigree,
  lineage: [Size],
  group: [Size],
  shares: Map<Size, Fraction>,
) {
  require pedigree.is_lineage(lineage), every member in group { lineage.has(member) }
  require are_shares_through(pedigree, lineage, group, shares)
  claim are_gene_shares(pedigree, group, shares)

  prove every ancestor: Size {
    has_figure(shares, ancestor, share_of(pedigree, group, ancestor), all_ways(pedigree))
  } by {
    share_through_a_lineage(pedigree, lineage, group, ancestor)
  }
}
