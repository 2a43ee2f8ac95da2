// How closely animals are related. The kinship of two animals is the chance that a gene copy drawn
// from each comes from the same ancestral copy, so it's also the inbreeding of their calf.
//
// The number of lines of descent can double with each generation, so they're never listed. This
// follows Colleau's method (2002): the kinship of a and b is the sum, over each animal j, of
// (j's share of a's genes) × (j's share of b's genes) × (j's sampling variance).
part proofs/kinship

import big { power }
import ./chance { Chance }
import ./fraction {
  Fraction, adding_to_zero, either_ratio, half_in_parts, sum_in_parts, whole_in_parts,
  zero_in_parts,
}
import ./heredity { all_ways, enough_tosses }
import ./pedigree { Animal, Pedigree, parents_are_born_first }

pub type Kinship {
  pub readonly pedigree: Pedigree,
  // Each animal's own inbreeding.
  inbreeding: Map<Size, Fraction>,
  // The part of each animal's kinship with itself that its known parents don't account for.
  sampling_variance: Map<Size, Fraction>,
}

// The result can only be asked about `breeding` and their ancestors. Leaving out the others keeps
// a whole breed's register quick to load.
pub fn Kinship.new(take pedigree: Pedigree, breeding: [Size]) -> Kinship {
  lineage = pedigree.lineage(breeding)
  var calves_by_sire = Map<Size, List<(Size, Size)>>(), inbreeding = Map<Size, Fraction>()
  for calf in lineage {
    inbreeding[calf] = Fraction.zero()
    if pedigree.animals[calf] is Animal { sire: some(sire), dam: some(dam), .. } {
      calves_by_sire.get_or_insert(sire, []).push((calf, dam))
    }
  }

  // Parents come first, so an animal's inbreeding is settled, at its sire's turn, before its own.
  var kinship = Kinship { pedigree, inbreeding, sampling_variance: Map() }
  for animal in lineage {
    variance = kinship.variance_of_calf(kinship.pedigree.animals[animal].parents())
    kinship.sampling_variance[animal] = variance
    calves = calves_by_sire.get(animal) else continue
    for at, value in kinship.with_each(animal, calves.map(((_, dam)) => dam)) {
      kinship.inbreeding[calves[at].0] = value
    }
  }

  kinship
}

// Returns the kinship of `animal` with each of `mates`.
pub fn Kinship.with_each(self, animal: Size, mates: [Size]) -> List<Fraction> {
  shares = @gene_shares([animal])
  var kinships = Map<Size, Fraction>()
  for other in @pedigree.lineage(mates) {
    var inherited = Fraction.zero()
    for parent in @pedigree.animals[other].parents() {
      if kinships.get(parent) is some(value) { inherited = inherited.plus(value) }
    }

    var total = inherited.half()
    if shares.get(other) is some(share) { total = total.plus(share.times(@variance_of(other))) }
    if not total.is_zero() { kinships[other] = total }
  }

  mates.map(mate => kinships.get(mate) else Fraction.zero())
}

// `adds` is the part of a calf's inbreeding that's due to this ancestor.
pub data SharedAncestor { animal: Size, adds: Fraction }

// Splits a calf's inbreeding among the ancestors where a line back from the sire first meets one
// from the dam, as Wright's path method does. The one that adds most comes first. The sire or the
// dam may be one of them, but an ancestor that both only reach through a nearer one isn't.
pub fn Kinship.shared_ancestors(self, sire: Size, dam: Size) -> List<SharedAncestor> {
  (of_sire, of_dam) = (@gene_shares([sire]), @gene_shares([dam]))

  // For each animal, the chance that both lines reach it, having met before.
  var met_before = Map<Size, Fraction>(), found = List<SharedAncestor>()
  for animal in @pedigree.lineage([sire]).reversed() {
    from_dam = of_dam.get(animal) else continue
    from_sire = of_sire.get(animal) else panic("it's in the sire's lineage")
    meet_first = from_sire.times(from_dam).minus(met_before.get(animal) else Fraction.zero())
    if meet_first.is_zero() { continue }

    found.push(SharedAncestor { animal, adds: meet_first.times(@with_itself(animal)) })
    for older, share in @gene_shares([animal]) {
      add_share(edit met_before, older, meet_first.times(share).times(share))
    }
  }

  found.sort_with((a, b) => a.adds.is_more_than(b.adds))
  found
}

// The variety (gene diversity) of a group is the chance that two gene copies, each drawn from the
// whole group, come from different ancestral copies. An empty group has none to measure.
pub fn Kinship.variety(self, group: [Size]) -> Chance? {
  variety_from(@total_kinship(group), group.size)
}

// Returns the variety of next season's calves, if each (sire, dam) has one.
pub fn Kinship.variety_of_calves(self, matings: [(Size, Size)]) -> Chance? {
  parents = matings.map(((sire, _)) => sire) + matings.map(((_, dam)) => dam)
  var total = @total_kinship(parents).half().half()
  for (sire, dam) in matings { total = total.plus(@variance_of_calf([sire, dam])) }
  variety_from(total, matings.size)
}

fn variety_from(total_kinship: Fraction, group_size: Size) -> Chance? {
  if group_size == 0 { return none }
  pairs = group_size * group_size
  Fraction.whole(pairs).minus(total_kinship).to_chance(pairs)
}

// Adds up the kinship of each member with each member, itself included.
fn Kinship.total_kinship(self, group: [Size]) -> Fraction {
  var total = Fraction.zero()
  for animal, share in @gene_shares(group) {
    total = total.plus(share.times(share).times(@variance_of(animal)))
  }

  total
}

// Returns how many animals' worth of the genes in `group` come from each member or ancestor, by all
// lines of descent. An animal that's listed twice counts twice.
fn Kinship.gene_shares(self, group: [Size]) -> Map<Size, Fraction> {
  claim are_gene_shares(@pedigree, group, result)

  lineage = @pedigree.lineage(group)
  var shares = members_of(group)
  proof shares_at_the_start(@pedigree, group, shares)
  for at, animal in reverse lineage {
    invariant are_shares_through(@pedigree, lineage[at..], group, shares)

    spec before = shares
    half = (shares.get(animal) else panic("a child comes before its parents")).half()
    if @pedigree.animals[animal].sire is some(sire) { add_share(edit shares, sire, half) }
    spec between = shares
    if @pedigree.animals[animal].dam is some(dam) { add_share(edit shares, dam, half) }
    proof shares_step(@pedigree, lineage, at, group, half, before, between, shares)
  }

  proof shares_at_the_end(@pedigree, lineage, group, shares)
  shares
}

// Returns how many times each animal is in the group.
fn members_of(group: [Size]) -> Map<Size, Fraction> {
  claim are_counts(group, result)

  var counts = Map<Size, Fraction>()
  one = Fraction.whole(1)
  for at, member in group {
    invariant are_counts(group[..at], counts)

    spec before = counts
    add_share(edit counts, member, one)
    proof counts_step(group, at, one, before, counts)
  }

  counts
}

fn add_share(edit shares: Map<Size, Fraction>, animal: Size, more: Fraction) {
  claim is_added(old shares, shares, animal, more)

  edit share = shares.get_or_insert(animal, Fraction.zero())
  spec before = share
  share = share.plus(more)
  proof adding_to_zero(share, before, more)
}

// An animal's kinship with itself is a half, plus half of its inbreeding.
fn Kinship.with_itself(self, animal: Size) -> Fraction {
  inbreeding = @inbreeding.get(animal) else panic("it's a breeding animal or an ancestor of one")
  inbreeding.plus(Fraction.whole(1)).half()
}

fn Kinship.variance_of(self, animal: Size) -> read Fraction {
  @sampling_variance.get(animal) else panic("it's a breeding animal or an ancestor of one")
}

fn Kinship.variance_of_calf(self, known_parents: [Size]) -> Fraction {
  var variance = Fraction.whole(1).half()
  for parent in known_parents {
    variance = variance.minus(@with_itself(parent).half().half())
  }

  variance
}
