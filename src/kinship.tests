import ./chance { Chance }
import ./families { drop_genes, family, sibling_line }

fn calf_of(animals: [Animal], sire: Size, dam: Size) -> Fraction {
  Kinship.new(Pedigree.new(copy animals), [sire, dam]).with_each(sire, [dam])[0]
}

fn percent_for(parents: [(u8, u8)], sire: Size, dam: Size) -> Text {
  chance.exact_percent(calf_of(family(parents), sire, dam).to_chance())
}

// In `family`, parents are numbered from 1.
test "the textbook matings" {
  expect percent_for([(0, 0), (0, 0)], 0, 1) == "0"
  expect percent_for([(0, 0), (1, 0)], 0, 1) == "25"  // sire and daughter
  expect percent_for([(0, 0), (0, 0), (1, 2), (1, 2)], 2, 3) == "25"  // full siblings
  expect percent_for([(0, 0), (1, 0), (1, 0)], 1, 2) == "12.5"  // half siblings
  expect percent_for([(0, 0), (0, 0), (1, 2), (1, 2), (3, 0), (0, 4)], 4, 5) == "6.25"  // cousins
}

test "generations of sibling matings follow Wright's series" {
  for before, expected in ["25", "37.5", "50", "59.375", "67.1875"] {
    sire = 2 * before + 2
    inbreeding = calf_of(sibling_line(before + 1), sire, sire + 1)
    expect chance.exact_percent(inbreeding.to_chance()) == expected
  }
}

test "2^100 lines of descent are all counted, exactly" {
  // Wright's recurrence for sibling matings is F(t) = (1 + 2 F(t - 1) + F(t - 2)) / 4.
  var earlier = Fraction.zero(), last = Fraction.zero()
  for _ in 0..100 {
    (earlier, last) = (last, Fraction.whole(1).plus(last).plus(last).plus(earlier).half().half())
  }

  expect calf_of(sibling_line(100), 200, 201) == last
}

test "an ancestor 1,000 generations back still counts" {
  var animals: List<Animal> = [Animal { id: "0" }, Animal { id: "1", sire: 0 }]
  for at in 2..=1000 { animals.push(Animal { id: "{at}", dam: at - 1 }) }
  expect calf_of(animals, 0, 1000).to_chance() == 1
}

test "inbreeding is the chance of getting the same gene copy from both parents" (
  parents: [(u8, u8); 7],
) {
  animals = family(parents)
  expected: Chance = drop_genes(animals, 4, copies => {
    copies[5].sum(from_sire => copies[6].count(from_dam => from_dam == from_sire))
  })

  expect calf_of(animals, 5, 6).to_chance() == expected
}

test "the order of the animals in the list makes no difference" (parents: [(u8, u8); 12]) {
  animals = family(parents)
  backwards = animals.reversed().map(animal => Animal {
    id: animal.id,
    sire: animal.sire.map(sire => Size(11 - sire)),
    dam: animal.dam.map(dam => Size(11 - dam)),
  })

  expect calf_of(backwards, 0, 1) == calf_of(animals, 10, 11)
}
