import ./families { drop_genes, family, sibling_line }

fn calf_of(animals: [Animal], sire: Size, dam: Size) -> Fraction {
  Kinship.new(Pedigree.new(copy animals), [sire, dam]).with_each(sire, [dam])[0]
}

fn percent_for(parents: [(u8, u8)], sire: Size, dam: Size) -> Text {
  chance.exact_percent(calf_of(family(parents), sire, dam).to_chance())
}

// In `family`, parents are numbered from 1.
test "the textbook matings" {
  expect percent_for([(0, 0), (0, 0)], 0, 1) == "0"
  expect percent_for([(0, 0), (1, 0)], 0, 1) == "25"  // sire and daughter
  expect percent_for([(0, 0), (0, 0), (1, 2), (1, 2)], 2, 3) == "25"  // full siblings
  expect percent_for([(0, 0), (1, 0), (1, 0)], 1, 2) == "12.5"  // half siblings
  expect percent_for([(0, 0), (0, 0), (1, 2), (1, 2), (3, 0), (0, 4)], 4, 5) == "6.25"  // cousins
}

test "generations of sibling matings follow Wright's series" {
  for before, expected in ["25", "37.5", "50", "59.375", "67.1875"] {
    sire = 2 * before + 2
    inbreeding = calf_of(sibling_line(before + 1), sire, sire + 1)
    expect chance.exact_percent(inbreeding.to_chance()) == expected
  }
}

test "2^100 lines of descent are all counted, exactly" {
  // Wright's recurrence for sibling matings is F(t) = (1 + 2 F(t - 1) + F(t - 2)) / 4.
  var earlier = Fraction.zero(), last = Fraction.zero()
  for _ in 0..100 {
    (earlier, last) = (last, Fraction.whole(1).plus(last).plus(last).plus(earlier).half().half())
  }

  expect calf_of(sibling_line(100), 200, 201) == last
}

test "an ancestor 1,000 generations back still counts" {
  var animals: List<Animal> = [Animal { id: "0" }, Animal { id: "1", sire: 0 }]
  for at in 2..=1000 { animals.push(Animal { id: "{at}", dam: at - 1 }) }
  expect calf_of(animals, 0, 1000).to_chance() == 1
}

test "inbreeding is the chance of getting the same gene copy from both parents" (
  parents: [(u8, u8); 7],
) {
  animals = family(parents)
  expected: Chance = drop_genes(animals, 4, copies => {
    copies[5].sum(from_sire => copies[6].count(from_dam => from_dam == from_sire))
  })

  expect calf_of(animals, 5, 6).to_chance() == expected
}

test "the order of the animals in the list makes no difference" (parents: [(u8, u8); 12]) {
  animals = family(parents)
  backwards = animals.reversed().map(animal => Animal {
    id: animal.id,
    sire: animal.sire.map(sire => Size(11 - sire)),
    dam: animal.dam.map(dam => Size(11 - dam)),
  })

  expect calf_of(backwards, 0, 1) == calf_of(animals, 10, 11)
}

fn shares_for(animals: [Animal], sire: Size, dam: Size) -> List<(Size, Text)> {
  Kinship.new(Pedigree.new(copy animals), [sire, dam])
    .shared_ancestors(sire, dam)
    .map(shared => (shared.animal, chance.exact_percent(shared.adds.to_chance())))
}

test "half siblings share their sire, and his own parents aren't blamed as well" {
  expect shares_for(family([(0, 0), (0, 0), (1, 2), (3, 0), (3, 0)]), 3, 4) == [(2, "12.5")]
}

test "a sire is the shared ancestor when he's put to his daughter" {
  expect shares_for(family([(0, 0), (1, 0)]), 0, 1) == [(0, "25")]
}

test "animals whose parents are unknown share nobody" {
  expect shares_for(family([(0, 0), (0, 0)]), 0, 1).is_empty()
}

// Lists every line of descent back from the animal, of every length.
fn lines_from(animals: [Animal], animal: Size) -> List<List<Size>> {
  var lines: List<List<Size>> = [[animal]]
  for parent in animals[animal].parents() {
    for line in lines_from(animals, parent) { lines.push([animal] + line) }
  }

  lines
}

// Wright's path method, as it's done by hand. A pair of lines that have only their last animal A
// in common adds (1/2)^n × (1 + A's inbreeding), where n counts the animals on them.
fn by_paths(animals: [Animal], sire: Size, dam: Size) -> Map<Size, F64> {
  var adds = Map<Size, F64>()
  for up in lines_from(animals, sire) {
    for down in lines_from(animals, dam) {
      top = up[up.size - 1]
      if down.last() != top or up.count(animal => down.has(animal)) > 1 { continue }
      own = match (animals[top].sire, animals[top].dam) {
        (some(father), some(mother)) => by_paths(animals, father, mother).values().sum()
        else => 0.0
      }

      adds.get_or_insert(top, 0.0) += (1.0 + own) / F64(Int(2).pow(up.size + down.size - 1))
    }
  }

  adds
}

test "the shared ancestors are those of the path method, and account for all of the inbreeding" (
  parents: [(u8, u8); 10],
) {
  animals = family(parents)
  found = Kinship.new(Pedigree.new(animals), [8, 9]).shared_ancestors(8, 9)
  expected = by_paths(animals, 8, 9)
  expect found.size == expected.size

  var total = Fraction.zero()
  for at, shared in found {
    expect expected.get(shared.animal) is some(adds)
      and F64(shared.adds.to_chance()) == (adds * 1e9).ceil()
    expect at == 0 or not shared.adds.is_more_than(found[at - 1].adds)
    total = total.plus(shared.adds)
  }

  expect total == calf_of(animals, 8, 9)
}

test "using one bull keeps less variety than using two" {
  kinship = Kinship.new(Pedigree.new(family([(0, 0); 4])), [0, 1, 2, 3])
  expect kinship.variety_of_calves([(0, 2), (1, 3)]) == 750_000_000
  expect kinship.variety_of_calves([(0, 2), (0, 3)]) == 687_500_000
  expect kinship.variety_of_calves([]) is none and kinship.variety([]) is none
}

type OneOfFive = Size where it < 5

test "variety is the chance that two gene copies from the calves differ" (
  parents: [(u8, u8); 5],
  choices: [(OneOfFive, OneOfFive); 2],
) {
  matings = choices.map(((sire, dam)) => (Size(sire), Size(dam)))
  with_calves = family(parents) + matings.map(((sire, dam)) => Animal { id: "calf", sire, dam })
  expected = drop_genes(with_calves, 16, copies => {
    pool = [copies[5][0], copies[5][1], copies[6][0], copies[6][1]]
    pool.sum(first => pool.count(second => second != first))
  })

  before = Kinship.new(Pedigree.new(family(parents)), [0, 1, 2, 3, 4])
  expect before.variety_of_calves(matings) == expected
  expect Kinship.new(Pedigree.new(with_calves), [5, 6]).variety([5, 6]) == expected
}
