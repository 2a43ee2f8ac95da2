// Who descends from whom. An animal is known by its position in the pedigree's list.
import graph { Graph }

// A parent that's none is unknown.
pub data Animal {
  id: Text,
  name: Text = "",
  has_namesake: Bool = false,
  sire: Size? = none,
  dam: Size? = none,
}

// What people call the animal, with its id if they call another the same.
pub fn Animal.label(self) -> Text {
  if @is_called_by_id() { @name_and_id() } else { @name }
}

pub fn Animal.is_called_by_id(self) -> Bool { @name.is_empty() or @has_namesake }

pub fn Animal.name_and_id(self) -> Text {
  if @name.is_empty() { @id } else { @name + @id_suffix() }
}

pub fn Animal.id_suffix(self) -> Text { " ({@id})" }

pub fn Animal.parents(self) -> List<Size> { [@sire, @dam].filter_map(parent => parent) }

// Each animal in `line` is a child of the next, and the last is a child of the first.
pub data OwnAncestor { line: List<Size> }

pub type Pedigree { pub readonly animals: List<Animal>, oldest_first: List<u32> }
  claim every animal in @animals { parents_are_below(animal, @animals.size) }
  claim @oldest_first.size == @animals.size
  claim every animal in 0..@animals.size { rank(@oldest_first, animal) < @animals.size }
  // The animals can be put in an order in which each comes after its parents.
  claim every child in 0..@animals.size {
    every parent in 0..@animals.size {
      if is_parent(@animals, parent, child) {
        rank(@oldest_first, parent) < rank(@oldest_first, child)
      }
    }
  }

spec fn parents_are_below(animal: Animal, end: Int) -> Bool {
  (if animal.sire is some(sire) { sire < end }) and (if animal.dam is some(dam) { dam < end })
}

spec fn rank(order: [u32], animal: Int) -> Int {
  order.find_where(node => node == animal) else order.size
}

spec fn is_parent(animals: [Animal], parent: Int, child: Int) -> Bool {
  0 <= child < animals.size
    and 0 <= parent < animals.size
    and (animals[child].sire is some(sire) and sire == parent
      or animals[child].dam is some(dam) and dam == parent)
}

// In claims, this stands for a missing parent. It isn't an animal.
pub const unknown = -1

pub spec fn Pedigree.has(self, animal: Int) -> Bool { 0 <= animal < @animals.size }

pub spec fn Pedigree.sire(self, animal: Int) -> Int {
  if @has(animal) and @animals[animal].sire is some(sire) { sire } else { unknown }
}

pub spec fn Pedigree.dam(self, animal: Int) -> Int {
  if @has(animal) and @animals[animal].dam is some(dam) { dam } else { unknown }
}

// Numbers the animals from 1, in an order in which they could have been born.
pub spec fn Pedigree.birth(self, animal: Int) -> Int {
  opaque

  claim 0 <= result <= @animals.size and (result > 0) == @has(animal)

  if @has(animal) { rank(@oldest_first, animal) + 1 } else { 0 }
}

pub proof fn parents_are_born_first(pedigree: Pedigree, animal: Int) {
  require pedigree.has(animal)
  claim pedigree.birth(pedigree.sire(animal)) < pedigree.birth(animal)
  claim pedigree.birth(pedigree.dam(animal)) < pedigree.birth(animal)
}

pub fn Pedigree.new(take animals: List<Animal>) -> Pedigree {
  claim if succeeds { result.animals == old animals }

  to_parents =
    Graph.from_edges(animals.size, parent_edges(animals)) else panic("every parent is in the list")
  oldest_first = to_parents.reverse_toposort() catch cycle {
    fail OwnAncestor { line: cycle.nodes.map(node => Size(node)) }
  }

  Pedigree { animals, oldest_first }
}

fn parent_edges(animals: [Animal]) -> List<(Int, Int)> {
  claim every child in 0..animals.size { has_edges_of(result, animals[child], child) }

  var edges = List<(Int, Int)>()
  for child, animal in animals {
    if animal.sire is some(sire) { edges.push((child, sire)) }
    if animal.dam is some(dam) { edges.push((child, dam)) }
  }

  edges
}

spec fn has_edges_of(edges: [(Int, Int)], animal: Animal, child: Int) -> Bool {
  (if animal.sire is some(sire) {
    any edge in edges { edge.0 == child and edge.1 == sire }
  })
    and (if animal.dam is some(dam) {
      any edge in edges { edge.0 == child and edge.1 == dam }
    })
}

// Whoever follows parents back from an animal, however far, never comes to that animal again.
pub proof fn nobody_is_their_own_ancestor(pedigree: Pedigree, line: [Size]) {
  require line.size >= 2
  require every step in 1..line.size { is_parent(pedigree.animals, line[step], line[step - 1]) }
  claim line[line.size - 1] != line[0]

  rank_falls(pedigree, line, line.size - 1)
}

proof fn rank_falls(pedigree: Pedigree, line: [Size], end: Int) {
  require 1 <= end < line.size
  require every step in 1..line.size { is_parent(pedigree.animals, line[step], line[step - 1]) }
  claim rank(pedigree.oldest_first, line[end]) < rank(pedigree.oldest_first, line[0])

  if end > 1 { rank_falls(pedigree, line, end - 1) }
}

// Each animal is listed once, and after its known parents.
pub spec fn Pedigree.is_lineage(self, listed: [Size]) -> Bool {
  every at, animal in listed {
    animal < @animals.size
      and not listed[..at].has(animal)
      and (if @animals[animal].sire is some(sire) { listed[..at].has(sire) })
      and (if @animals[animal].dam is some(dam) { listed[..at].has(dam) })
  }
}

// Returns these animals and all of their ancestors, once each, with parents before their children.
// The search is written out, since the claims of `Graph.postorder` don't give that order.
pub fn Pedigree.lineage(self, animals: [Size]) -> List<Size> {
  claim @is_lineage(result)
  claim every animal in animals { result.has(animal) }

  var listed = List<Size>(), is_listed = List.filled(@animals.size, false), line = List<Size>()
  for start in animals {
    invariant @is_lineage(listed) and marks(is_listed, listed, @animals.size)

    while not is_listed[start] {
      // `line` leads back from `start`, and ends since nobody is their own ancestor.
      animal = line.last() else start
      if @animals[animal].sire is some(sire) and not is_listed[sire] {
        line.push(sire)
      } else if @animals[animal].dam is some(dam) and not is_listed[dam] {
        line.push(dam)
      } else {
        if not is_listed[animal] { listed.push(animal) }
        is_listed[animal] = true
        _ = line.pop()
      }
    }
  }

  listed
}

spec fn marks(is_listed: [Bool], listed: [Size], size: Int) -> Bool {
  is_listed.size == size and every animal in 0..size { is_listed[animal] == listed.has(animal) }
}

// Returns how many generations back each ancestor is by the shortest line. The animal itself is 0.
pub fn Pedigree.generations_back(self, animal: Size) -> Map<Size, Size> {
  var generations = Map<Size, Size>()
  generations[animal] = 0
  for child in @lineage([animal]).reversed() {
    further = (generations.get(child) else panic("a child comes before its parents")) + 1
    for parent in @animals[child].parents() {
      edit nearest = generations.get_or_insert(parent, further)
      nearest = min(nearest, further)
    }
  }

  generations
}
