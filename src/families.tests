// Pedigrees for the tests, and a slow model of heredity that's written from the spec's words.
import ./chance { Chance }
import ./pedigree { Animal }

// Each animal's parents are chosen from those before it. A choice of 0 leaves the parent unknown.
pub fn family(choices: [(u8, u8)]) -> List<Animal> {
  var animals = List<Animal>()
  for at, (sire, dam) in choices {
    animals.push(Animal { id: "{at}", sire: parent_before(at, sire), dam: parent_before(at, dam) })
  }

  animals
}

fn parent_before(child: Size, choice: u8) -> Size? { Size.of(Int(choice) % (child + 1) - 1) }

// A brother and a sister in each generation, whose parents are the pair before them.
pub fn sibling_line(generations: Size) -> List<Animal> {
  var animals: List<Animal> = [Animal { id: "0" }, Animal { id: "1" }]
  for at in 2..2 * generations + 2 {
    sire = at - at % 2 - 2
    animals.push(Animal { id: "{at}", sire, dam: sire + 1 })
  }

  animals
}

// Tries every way in which parents can pass on their two gene copies. `count` is given each
// animal's copies, and returns how many of `draws` draws from them are a match. The result is the
// chance of a match, rounded up. An unknown parent gives a copy that nobody else has.
pub fn drop_genes(animals: [Animal], draws: Int, count: fn([[Int; 2]]) -> Int) -> Chance {
  known_parents =
    animals.count(each => each.sire is not none) + animals.count(each => each.dam is not none)
  ways = Int(2).pow(known_parents)
  var matches = 0
  for way in 0..ways {
    var copies = List<[Int; 2]>(), coins = way
    for at, animal in animals {
      var pair = [2 * at, 2 * at + 1]
      for side, parent in [animal.sire, animal.dam] {
        known = parent else continue
        pair[side] = copies[known][coins % 2]
        coins /= 2
      }

      copies.push(pair)
    }

    matches += count(copies)
  }

  (matches * 1_000_000_000).ceil_div(ways * draws)
}
