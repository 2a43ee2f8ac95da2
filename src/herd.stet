// The herd file: the pedigree, and which cows and bulls are breeding this season.
import unicode
import ./csv_file { BadFile, Reader, Row }
import ./likeness
import ./pedigree { Animal, Pedigree }

// `cows`, `bulls` and `unlisted` are positions in the pedigree, in the order of the file.
pub data Herd {
  pedigree: Pedigree,
  cows: List<Size>,
  bulls: List<Size>,
  // How many cows each of `bulls` can take.
  capacities: List<Size>,
  // Parents that have no row of their own, so that their own parents are unknown.
  unlisted: List<Size>,
}

// How herd books, databases and spreadsheets write "not recorded", as does any number of zeros.
// Taking one of these for an id would make half siblings of all the animals that have it.
const unknown_marks: List<Text> = [
  "", "?", "-", ".", "na", "n/a", "#n/a", "null", "none", "unk", "unknown",
]

fn means_unknown(key: Str) -> Bool { unknown_marks.has(key) or key.bytes.all(byte => byte == '0') }

pub fn Herd.read(bytes: [u8]) -> Herd {
  var file = Reader.open(bytes, ["id", "sire", "dam", "role", "capacity"], ["name"], :in_any_file)
  rows = file.remaining_rows()
  animals = animals_in(rows)
  pedigree = Pedigree.new(animals) catch own { fail loop_problem(rows, animals, own.line) }

  var herd = Herd { pedigree, cows: [], bulls: [], capacities: [], unlisted: [] }
  for animal in rows.size..animals.size { herd.unlisted.push(animal) }
  for animal, row in rows { herd.add_role(animal, row) }
  check_sexes(herd, rows)
  if herd.cows.is_empty() { fail BadFile { message: "no animal has the role cow" } }
  if herd.bulls.is_empty() { fail BadFile { message: "no animal has the role bull" } }
  herd
}

// Returns an animal for each row, and then one for each parent that has no row.
fn animals_in(rows: [Row]) -> List<Animal> {
  var animals = List<Animal>(), positions = Map<Text, Size>()
  for row in rows {
    id = row.cell("id")
    key = unicode.name_key(id)
    if key.is_empty() { fail row.problem("the id is missing") }
    if means_unknown(key) { fail row.problem("{id} means unknown, so it can't be an id") }
    if positions.get(key) is some(first) {
      fail row.problem("{id} is already on line {rows[first].line}")
    }

    positions[key] = animals.size
    animals.push(Animal { id, name: row.cell("name") })
  }

  for child, row in rows {
    sire = find_parent(edit animals, edit positions, row.cell("sire"))
    dam = find_parent(edit animals, edit positions, row.cell("dam"))
    animals[child].sire = sire
    animals[child].dam = dam
  }

  mark_namesakes(edit animals)
  animals
}

// A name that can't be seen at all needs its id too.
fn mark_namesakes(edit animals: [Animal]) {
  keys = animals.map(animal => likeness.key(animal.label()))
  var counts = Map<Text, Int>()
  for key in keys { counts.increment(key) }
  for at, key in keys { animals[at].has_namesake = counts[key] > 1 or key.is_empty() }
}

fn find_parent(edit animals: List<Animal>, edit positions: Map<Text, Size>, id: Str) -> Size? {
  key = unicode.name_key(id)
  if means_unknown(key) { return none }
  if not positions.has(key) {
    positions[key] = animals.size
    animals.push(Animal { id })
  }

  positions.get(key)
}

fn loop_problem(rows: [Row], animals: [Animal], line: [Size]) -> BadFile {
  id = animals[line[0]].id
  descent = line.map(animal => animals[animal].id).join(", a calf of ")
  rows[line[0]].problem("{id} is recorded as its own ancestor: {descent}, a calf of {id}")
}

fn Herd.add_role(edit self, animal: Size, row: Row) {
  match unicode.name_key(row.cell("role"))[..] {
    "" => {}
    "cow" => @cows.push(animal)
    "bull" => {
      capacity = row.cell("capacity").to_int() else fail capacity_problem(row)
      @capacities.push(Size.of(capacity) else fail capacity_problem(row))
      @bulls.push(animal)
    }
    else => fail row.problem("the role has to be cow, bull or blank")
  }
}

fn capacity_problem(row: Row) -> BadFile {
  row.problem("a bull's capacity has to be a whole number of cows")
}

// An animal that's male in one place and female in another is a slip in the records.
fn check_sexes(herd: Herd, rows: [Row]) {
  animals = herd.pedigree.animals
  males = Set.of(herd.bulls + animals.filter_map(animal => animal.sire))
  for cow in herd.cows {
    if males.has(cow) {
      fail rows[cow].problem("{animals[cow].id} is both a cow and a sire")
    }
  }

  for child, row in rows {
    if animals[child].dam is some(dam) and males.has(dam) {
      fail row.problem("the dam, {animals[dam].id}, is also recorded as a bull or a sire")
    }
  }
}
