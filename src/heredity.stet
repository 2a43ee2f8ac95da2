// What relatedness means, for claims to refer to. Nothing here is built into the program.
import big { power }
import ./pedigree { Pedigree, parents_are_born_first }

// Draw a gene copy from each of two animals, and trace them back. At each step a coin decides
// whether the younger animal's copy came from its sire or its dam, so every line of descent is
// followed. This counts the ways, of the 2^tosses in which the coins can fall, that lead to one
// copy.
pub spec fn matches(pedigree: Pedigree, a: Int, b: Int, tosses: Int) -> Int {
  decreases max(tosses, 0)
  claim result >= 0

  // An unknown parent gave a copy that nobody else has.
  if not pedigree.has(a) or not pedigree.has(b) or tosses <= 0 { return 0 }

  left = tosses - 1
  if a == b {
    // Half of the time it's the same copy twice, and otherwise it's one from each parent.
    power(2, left) + matches(pedigree, pedigree.sire(a), pedigree.dam(a), left)
  } else if pedigree.birth(a) > pedigree.birth(b) {
    matches(pedigree, pedigree.sire(a), b, left) + matches(pedigree, pedigree.dam(a), b, left)
  } else {
    matches(pedigree, a, pedigree.sire(b), left) + matches(pedigree, a, pedigree.dam(b), left)
  }
}

// With this many, no line is cut short. `more_tosses_find_no_more` proves that.
pub spec fn enough_tosses(pedigree: Pedigree) -> Int { 2 * pedigree.animals.size }

pub spec fn all_ways(pedigree: Pedigree) -> Int {
  opaque

  claim result > 0

  power(2, enough_tosses(pedigree))
}

// The inbreeding of a calf of a and b is this, out of `all_ways`.
pub spec fn matching_ways(pedigree: Pedigree, a: Int, b: Int) -> Int {
  opaque

  claim result >= 0

  matches(pedigree, a, b, enough_tosses(pedigree))
}

// One more toss doubles the matches along with the ways, so the chance stays the same.
pub proof fn more_tosses_find_no_more(pedigree: Pedigree, a: Int, b: Int, tosses: Int) {
  decreases max(tosses, 0)
  require tosses >= pedigree.birth(a) + pedigree.birth(b)
  claim matches(pedigree, a, b, tosses + 1) == 2 * matches(pedigree, a, b, tosses)

  if not pedigree.has(a) or not pedigree.has(b) { return }
  if a == b {
    more_tosses_find_no_more(pedigree, pedigree.sire(a), pedigree.dam(a), tosses - 1)
  } else if pedigree.birth(a) > pedigree.birth(b) {
    more_tosses_find_no_more(pedigree, pedigree.sire(a), b, tosses - 1)
    more_tosses_find_no_more(pedigree, pedigree.dam(a), b, tosses - 1)
  } else {
    more_tosses_find_no_more(pedigree, a, pedigree.sire(b), tosses - 1)
    more_tosses_find_no_more(pedigree, a, pedigree.dam(b), tosses - 1)
  }
}

proof fn matches_either_way(pedigree: Pedigree, a: Int, b: Int, tosses: Int) {
  decreases max(tosses, 0)
  claim matches(pedigree, a, b, tosses) == matches(pedigree, b, a, tosses)

  if not pedigree.has(a) or not pedigree.has(b) or tosses <= 0 or a == b { return }
  matches_either_way(pedigree, pedigree.sire(a), b, tosses - 1)
  matches_either_way(pedigree, pedigree.dam(a), b, tosses - 1)
  matches_either_way(pedigree, a, pedigree.sire(b), tosses - 1)
  matches_either_way(pedigree, a, pedigree.dam(b), tosses - 1)
}

// These are the textbook's rules for kinship, as its tabular method uses them.
pub proof fn rules_of_kinship(pedigree: Pedigree, a: Int, b: Int) {
  spec (sire, dam) = (pedigree.sire(a), pedigree.dam(a))
  claim matching_ways(pedigree, a, b) == matching_ways(pedigree, b, a)
  claim if not pedigree.has(a) { matching_ways(pedigree, a, b) == 0 }
  claim if pedigree.has(a) and a == b {
    2 * matching_ways(pedigree, a, b) == all_ways(pedigree) + matching_ways(pedigree, sire, dam)
  }

  claim if pedigree.birth(a) > pedigree.birth(b) {
    2 * matching_ways(pedigree, a, b)
      == matching_ways(pedigree, sire, b) + matching_ways(pedigree, dam, b)
  }

  matches_either_way(pedigree, a, b, enough_tosses(pedigree))
  more_tosses_find_no_more(pedigree, a, b, enough_tosses(pedigree))
}

// Whether `ancestor` is the animal itself, or can be reached from it through recorded parents.
pub spec fn descends_from(pedigree: Pedigree, animal: Int, ancestor: Int) -> Bool {
  decreases pedigree.birth(animal)
  claim if result { 0 < pedigree.birth(ancestor) <= pedigree.birth(animal) }

  if not pedigree.has(animal) { return false }
  proof parents_are_born_first(pedigree, animal)
  animal == ancestor
    or descends_from(pedigree, pedigree.sire(animal), ancestor)
    or descends_from(pedigree, pedigree.dam(animal), ancestor)
}

pub spec fn share_an_ancestor(pedigree: Pedigree, a: Int, b: Int) -> Bool {
  any ancestor in 0..pedigree.animals.size {
    descends_from(pedigree, a, ancestor) and descends_from(pedigree, b, ancestor)
  }
}

// No shared ancestor is too far back to count, and missing parents never relate two animals.
pub proof fn related_just_by_shared_ancestors(pedigree: Pedigree, a: Int, b: Int) {
  decreases pedigree.birth(a) + pedigree.birth(b)
  claim (matching_ways(pedigree, a, b) > 0) == share_an_ancestor(pedigree, a, b)

  rules_of_kinship(pedigree, a, b)
  if not pedigree.has(a) or not pedigree.has(b) { return }
  if a == b {
    prove descends_from(pedigree, a, a)
    return
  }

  (younger, older) = if pedigree.birth(a) > pedigree.birth(b) { (a, b) } else { (b, a) }
  related_just_by_shared_ancestors(pedigree, pedigree.sire(younger), older)
  related_just_by_shared_ancestors(pedigree, pedigree.dam(younger), older)
}
