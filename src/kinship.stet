// How closely animals are related. The kinship of two animals is the chance that a gene copy drawn
// from each comes from the same ancestral copy, so it's also the inbreeding of their calf.
//
// The number of lines of descent can double with each generation, so they're never listed. This
// follows Colleau's method (2002): the kinship of a and b is the sum, over each animal j, of
// (j's share of a's genes) × (j's share of b's genes) × (j's sampling variance).
part proofs/gene_shares, proofs/kinship

import big { power }
import ./chance { Chance }
import ./fraction {
  Fraction, difference_in_parts, product_in_parts, either_ratio, half_in_parts, sum_in_parts,
  whole_in_parts, zero_in_parts,
}
import ./heredity { all_ways, enough_tosses, matching_ways, rules_of_kinship }
import ./pedigree { Animal, Pedigree, parents_are_born_first, unknown }

pub type Kinship {
  pub readonly pedigree: Pedigree,
  // Each animal's own inbreeding.
  inbreeding: Map<Size, Fraction>,
  // The part of each animal's kinship with itself that its known parents don't account for.
  sampling_variance: Map<Size, Fraction>,
}
  claim every animal, figure in @inbreeding { is_inbreeding(figure, @pedigree, animal) }
  claim every animal, figure in @sampling_variance {
    is_variance(figure, @pedigree, @pedigree.sire(animal), @pedigree.dam(animal))
  }

// Whether the figure is exactly the kinship of a and b, by every line of descent.
pub spec fn is_kinship(figure: Fraction, pedigree: Pedigree, a: Int, b: Int) -> Bool {
  figure.equals(matching_ways(pedigree, a, b), all_ways(pedigree))
}

// The result can only be asked about `breeding` and their ancestors. Leaving out the others keeps
// a whole breed's register quick to load.
pub fn Kinship.new(take pedigree: Pedigree, breeding: [Size]) -> Kinship {
  claim result.pedigree == old pedigree

  lineage = pedigree.lineage(breeding)
  var calves_by_sire = Map<Size, List<(Size, Size)>>(), inbreeding = Map<Size, Fraction>()
  for calf in lineage {
    invariant every sire, calves in calves_by_sire { are_calves_of(pedigree, sire, calves) }
    invariant every animal, figure in inbreeding { is_inbreeding(figure, pedigree, animal) }

    if pedigree.animals[calf] is Animal { sire: some(sire), dam: some(dam), .. } {
      calves_by_sire.get_or_insert(sire, []).push((calf, dam))
    } else {
      inbreeding[calf] = Fraction.zero()
      proof unknown_is_unrelated(
        inbreeding[calf],
        pedigree,
        pedigree.sire(calf),
        pedigree.dam(calf),
      )
    }
  }

  // Parents come first, so an animal's inbreeding is settled, at its sire's turn, before its own.
  var kinship = Kinship { pedigree, inbreeding, sampling_variance: Map() }
  for animal in lineage {
    Animal { sire, dam, .. } = kinship.pedigree.animals[animal]
    kinship.sampling_variance[animal] = kinship.variance_of_calf(sire, dam)
    calves = calves_by_sire.get(animal) else continue
    for at, value in kinship.with_each(animal, calves.map(((_, mate)) => mate)) {
      kinship.inbreeding[calves[at].0] = value
    }
  }

  kinship
}

// Returns the kinship of `animal` with each of `mates`.
pub fn Kinship.with_each(self, animal: Size, mates: [Size]) -> List<Fraction> {
  claim result.size == mates.size
  claim every at, mate in mates { is_kinship(result[at], @pedigree, animal, mate) }

  shares = @gene_shares([animal])
  lineage = @pedigree.lineage(mates)
  var kinships = Map<Size, Fraction>()
  for at, other in lineage {
    invariant are_kinships(@pedigree, animal, lineage[..at], kinships)

    Animal { sire, dam, .. } = @pedigree.animals[other]
    (with_sire, with_dam) = (figure_of(kinships, sire), figure_of(kinships, dam))
    proof inherited_part(@pedigree, animal, lineage, at, kinships, with_sire, with_dam)
    var total = with_sire.plus(with_dam).half()
    if shares.get(other) is some(share) {
      proof with_own_part(@pedigree, animal, other, shares, total, @variance_of(other))
      total = total.plus(share.times(@variance_of(other)))
    } else {
      proof with_no_own_part(@pedigree, animal, other, shares, total)
    }

    spec (before, settled) = (kinships, total)
    if not total.is_zero() { kinships[other] = total }
    proof kinships_step(@pedigree, animal, lineage, at, settled, before, kinships)
  }

  found = mates.map(mate => figure_of(kinships, mate))
  prove every at, mate in mates { is_kinship(found[at], @pedigree, animal, mate) } by {
    entry_is_kinship(@pedigree, animal, lineage, kinships, mate, found[at])
  }

  found
}

// An animal that's unknown or has no entry has 0.
fn figure_of(figures: Map<Size, Fraction>, animal: Size?) -> Fraction {
  claim is_entry(result, figures, animal else unknown)

  figures.get(animal else return Fraction.zero()) else Fraction.zero()
}

// `adds` is the part of a calf's inbreeding that's due to this ancestor.
pub data SharedAncestor { animal: Size, adds: Fraction }

// Splits a calf's inbreeding among the ancestors where a line back from the sire first meets one
// from the dam, as Wright's path method does. The one that adds most comes first. The sire or the
// dam may be one of them, but an ancestor that both only reach through a nearer one isn't.
pub fn Kinship.shared_ancestors(self, sire: Size, dam: Size) -> List<SharedAncestor> {
  (of_sire, of_dam) = (@gene_shares([sire]), @gene_shares([dam]))

  // For each animal, the chance that both lines reach it, having met before.
  var met_before = Map<Size, Fraction>(), found = List<SharedAncestor>()
  for animal in @pedigree.lineage([sire]).reversed() {
    from_dam = of_dam.get(animal) else continue
    from_sire = of_sire.get(animal) else panic("it's in the sire's lineage")
    meet_first = from_sire.times(from_dam).minus(met_before.get(animal) else Fraction.zero())
    if meet_first.is_zero() { continue }

    found.push(SharedAncestor { animal, adds: meet_first.times(@with_itself(animal)) })
    for older, share in @gene_shares([animal]) {
      add_share(edit met_before, older, meet_first.times(share).times(share))
    }
  }

  found.sort_with((a, b) => a.adds.is_more_than(b.adds))
  found
}

// The variety (gene diversity) of a group is the chance that two gene copies, each drawn from the
// whole group, come from different ancestral copies. An empty group has none to measure.
pub fn Kinship.variety(self, group: [Size]) -> Chance? {
  variety_from(@total_kinship(group), group.size)
}

// Returns the variety of next season's calves, if each (sire, dam) has one.
pub fn Kinship.variety_of_calves(self, matings: [(Size, Size)]) -> Chance? {
  parents = matings.map(((sire, _)) => sire) + matings.map(((_, dam)) => dam)
  var total = @total_kinship(parents).half().half()
  for (sire, dam) in matings { total = total.plus(@variance_of_calf(sire, dam)) }
  variety_from(total, matings.size)
}

fn variety_from(total_kinship: Fraction, group_size: Size) -> Chance? {
  if group_size == 0 { return none }
  pairs = group_size * group_size
  Fraction.whole(pairs).minus(total_kinship).to_chance(pairs)
}

// Adds up the kinship of each member with each member, itself included.
fn Kinship.total_kinship(self, group: [Size]) -> Fraction {
  var total = Fraction.zero()
  for animal, share in @gene_shares(group) {
    total = total.plus(share.times(share).times(@variance_of(animal)))
  }

  total
}

// Returns how many animals' worth of the genes in `group` come from each member or ancestor, by all
// lines of descent. An animal that's listed twice counts twice.
fn Kinship.gene_shares(self, group: [Size]) -> Map<Size, Fraction> {
  claim are_gene_shares(@pedigree, group, result)

  lineage = @pedigree.lineage(group)
  var shares = members_of(group)
  proof shares_at_the_start(@pedigree, group, shares)
  for at, animal in reverse lineage {
    // The shares count each line as far back as the animals that have been passed so far take it.
    invariant are_shares_through(@pedigree, lineage[at..], group, shares)

    spec before = shares
    half = (shares.get(animal) else panic("a child comes before its parents")).half()
    if @pedigree.animals[animal].sire is some(sire) { add_share(edit shares, sire, half) }
    spec between = shares
    if @pedigree.animals[animal].dam is some(dam) { add_share(edit shares, dam, half) }
    proof shares_step(@pedigree, lineage, at, group, half, before, between, shares)
  }

  proof shares_at_the_end(@pedigree, lineage, group, shares)
  shares
}

// Returns how many times each animal is in the group.
fn members_of(group: [Size]) -> Map<Size, Fraction> {
  claim are_counts(group, result)

  var counts = Map<Size, Fraction>()
  one = Fraction.whole(1)
  for at, member in group {
    spec before = counts
    add_share(edit counts, member, one)
    proof counts_step(group, at, one, before, counts)
  }

  counts
}

fn add_share(edit shares: Map<Size, Fraction>, animal: Size, more: Fraction) {
  claim is_added(old shares, shares, animal, more)

  edit share = shares.get_or_insert(animal, Fraction.zero())
  share = share.plus(more)
}

// An animal's kinship with itself is a half, plus half of its inbreeding.
fn Kinship.with_itself(self, animal: Size) -> Fraction {
  claim is_kinship(result, @pedigree, animal, animal)

  inbreeding = @inbreeding.get(animal) else panic("it's a breeding animal or an ancestor of one")
  proof kinship_with_itself(@pedigree, animal, inbreeding)
  inbreeding.plus(Fraction.whole(1)).half()
}

fn Kinship.variance_of(self, animal: Size) -> read Fraction {
  @sampling_variance.get(animal) else panic("it's a breeding animal or an ancestor of one")
}

fn Kinship.variance_of_calf(self, sire: Size?, dam: Size?) -> Fraction {
  claim is_variance(result, @pedigree, sire else unknown, dam else unknown)

  (by_sire, by_dam) = (@accounted_for(sire), @accounted_for(dam))
  proof variance_in_parts(@pedigree, sire else unknown, dam else unknown, by_sire, by_dam)
  Fraction.whole(1).half().minus(by_sire).minus(by_dam)
}

// A known parent accounts for a quarter of its own kinship with itself.
fn Kinship.accounted_for(self, parent: Size?) -> Fraction {
  claim is_quarter(result, @pedigree, parent else unknown)

  known = parent else return Fraction.zero()
  itself = @with_itself(known)
  proof quarter_in_parts(@pedigree, known, itself)
  itself.half().half()
}
