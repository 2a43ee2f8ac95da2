// From the herd file's text to what the board shows, against the slow model of heredity.
import random
import ./families { drop_genes }

// Animals with even numbers are male. The last four are this season's bulls and cows.
const bulls: List<Size> = [4, 6]
const cows: List<Size> = [5, 7]

fn drawn_herd(edit rng: random.Rng) -> List<Animal> {
  var animals: List<Animal> = [Animal { id: "a0" }, Animal { id: "a1" }]
  for at in 2..8 {
    var animal = Animal { id: "a{at}" }
    if rng.below(4) > 0 { animal.sire = 2 * rng.below((at + 1) / 2) }
    if rng.below(4) > 0 { animal.dam = 2 * rng.below(at / 2) + 1 }
    animals.push(animal)
  }

  animals
}

// Any of the marks that README.md lists, in any case and with any spaces around it.
fn missing_parent(edit rng: random.Rng) -> Text {
  zeros = "0".repeat(1 + rng.below(30))
  marks: List<Text> = [
    "",
    "?",
    "-",
    ".",
    "NA",
    "n/a",
    "#N/A",
    "NULL",
    "none",
    "unk",
    "unknown",
    zeros,
  ]
  var cell = " ".repeat(rng.below(3))
  for byte in marks[rng.below(marks.size)].bytes {
    cell.push_char(Char(if rng.below(2) == 0 { byte.lower_ascii() } else { byte.upper_ascii() }))
  }

  cell + " ".repeat(rng.below(3))
}

// The rows are in any order, and the first sire has none. Each bull's capacity is his number.
fn herd_file(animals: [Animal], edit rng: random.Rng) -> Text {
  var rows = List<Text>()
  for at in 1..animals.size {
    Animal { id, sire, dam, .. } = animals[at]
    role = if bulls.has(at) { "bull" } else if cows.has(at) { "cow" } else { "" }
    parents =
      [sire, dam].map(parent => parent.map(known => " A{known}") else missing_parent(edit rng))
    rows.push("{id},{parents.join(",")},{role},{at}\n")
  }

  rng.shuffle(edit rows)
  "id,sire,dam,role,capacity\n" + rows.join("")
}

fn number_of(animal: Animal) -> Size { animal.id[1..].to_int() else panic("an id has a number") }

// Returns how many generations back the ancestor is by the shortest line, if it is one.
fn generations(animals: [Animal], animal: Size, ancestor: Size) -> Size? {
  if animal == ancestor { return 0 }
  parents = [animals[animal].sire, animals[animal].dam]
  (try parents.filter_map(parent => generations(animals, try parent, ancestor)).min()) + 1
}

test "each pair's figure, capacity and shared ancestors are those of the file" (seed: u64) {
  var rng = random.new(seed)
  animals = drawn_herd(edit rng)
  season = Season.new(Herd.read(herd_file(animals, edit rng)))
  board = season.empty_board(0)
  expect board.calves.size == 2 and board.capacities.size == 2
  for bull, capacity in board.capacities {
    sire = number_of(season.bull(bull))
    expect capacity == sire and bulls.has(sire)
    for cow, figures in board.calves.value {
      dam = number_of(season.cow(cow))
      expect figures[bull] == drop_genes(animals, 4, copies => {
        copies[sire].sum(his => copies[dam].count(hers => hers == his))
      })

      // Each share is rounded up by less than a billionth.
      links = season.pair(cow, bull).links
      expect 0 <= links.sum(link => link.adds) - figures[bull] < max(links.size, 1)
      for link in links {
        ancestor = number_of(season.animal(link.ancestor))
        expect link.back_from_cow == generations(animals, dam, ancestor)
        expect link.back_from_bull == generations(animals, sire, ancestor)
      }
    }
  }
}

test "a missing parent is unknown and gets no notice, however it's marked" (seed: u64) {
  var rng = random.new(seed)
  animals = drawn_herd(edit rng)
  season = Season.new(Herd.read(herd_file(animals, edit rng)))
  expect season.notices().all(notice => notice.starts_with("A0 "))
  for found in season.herd.pedigree.animals {
    drawn = animals[number_of(found)]
    expect found.sire.map(sire => number_of(season.animal(sire))) == drawn.sire
    expect found.dam.map(dam => number_of(season.animal(dam))) == drawn.dam
  }
}

// The chance that two gene copies differ, if each is drawn from either of the two animals.
fn variety_of_two(animals: [Animal], first: Size, second: Size) -> Chance {
  drop_genes(animals, 16, copies => {
    pool = [copies[first][0], copies[first][1], copies[second][0], copies[second][1]]
    pool.sum(one => pool.count(other => other != one))
  })
}

test "the varieties are those of the file's cows, and of the board's calves" (
  seed: u64,
  shares_a_bull: Bool,
) {
  var rng = random.new(seed)
  animals = drawn_herd(edit rng)
  season = Season.new(Herd.read(herd_file(animals, edit rng)))
  expect season.variety_of_cows == variety_of_two(animals, cows[0], cows[1])

  second: Size = if shares_a_bull { 1 } else { 0 }
  board = season.empty_board(0).arranged([1, second]) else panic("each bull takes both")
  calves = [(Size(0), Size(1)), (1, second)].map(((cow, bull)) => {
    Animal { id: "calf", sire: number_of(season.bull(bull)), dam: number_of(season.cow(cow)) }
  })

  expect season.variety(board) == variety_of_two(animals + calves, 8, 9)
}
