import ./families

fn animal(sire: Size? = none, dam: Size? = none) -> Animal { Animal { id: "x", sire, dam } }

test "an animal that's its own parent is rejected" {
  expect Pedigree.new([animal(sire: 0)]) fails OwnAncestor { line: [0] }
  expect Pedigree.new([animal(), animal(sire: 0, dam: 1)]) fails OwnAncestor { line: [1] }
}

test "a longer loop is rejected, with just the animals that are on it" {
  animals = [animal(sire: 1), animal(dam: 2), animal(sire: 3), animal(sire: 1)]
  expect Pedigree.new(animals) fails OwnAncestor { line: [1, 2, 3] }
}

test "children may be listed before their parents" {
  pedigree = Pedigree.new([animal(sire: 2, dam: 1), animal(sire: 2), animal(), animal()])
  expect pedigree.lineage([0]) == [2, 1, 0]
}

test "an ancestor is as far back as its shortest line" {
  pedigree = Pedigree.new([animal(), animal(sire: 0), animal(dam: 1), animal(sire: 0, dam: 2)])
  expect pedigree.generations_back(3) == Map.of_pairs([(Size(3), Size(0)), (2, 1), (1, 2), (0, 1)])
}

type OneOfSix = Size where it < 6

fn descends_from(animals: [Animal], child: Size, ancestor: Size, generations: Int) -> Bool {
  generations > 0 and animals[child].parents().any(parent => {
    parent == ancestor or descends_from(animals, parent, ancestor, generations - 1)
  })
}

test "a pedigree is rejected only if it has a loop" (parents: [(OneOfSix?, OneOfSix?); 6]) {
  animals = parents.map(((sire, dam)) => animal(sire.map(n => Size(n)), dam.map(n => Size(n))))
  if [0, 1, 2, 3, 4, 5].any(n => descends_from(animals, n, n, 6)) {
    expect Pedigree.new(animals) fails OwnAncestor { .. }
  } else {
    expect Pedigree.new(animals).animals == animals
  }
}

test "a lineage has just these animals and their ancestors" (
  parents: [(u8, u8); 6],
  starts: List<OneOfSix>,
) {
  animals = families.family(parents)
  expected: List<Size> = [0, 1, 2, 3, 4, 5]
    .filter(n => {
      starts.any(start => start == n or descends_from(animals, start, n, 6))
    })
    .map(n => Size(n))
  expect Pedigree.new(animals).lineage(starts.map(n => Size(n))).sorted() == expected
}
