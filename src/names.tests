import ./name_width { columns_to_tell_apart }
import ./sample { NamePart, joined }

const tagged = Animal { id: "UK123456700010" }
const named = Animal { id: "UK123456700010", name: "Buttercup" }
const namesake = Animal { id: "C201", name: "Buttercup", has_namesake: true }

expect fit(tagged, 14, :unchecked) == "UK123456700010" and fit(tagged, 6, :unchecked) == "…00010"
expect fit(named, 9, :unchecked) == "Buttercup" and fit(named, 6, :unchecked) == "Butte…"

expect fit(namesake, 16, :unchecked) == "Buttercup (C201)"
  and fit(namesake, 11, :unchecked) == "But… (C201)"

expect fit(namesake, 4, :unchecked) == "…01)"
expect fit_both(tagged, " × ", named, 26, :unchecked) == "UK123456700010 × Buttercup"
expect fit_both(tagged, " × ", named, 23, :unchecked) == "…3456700010 × Buttercup"
expect fit_both(tagged, " × ", tagged, 15, :unchecked) == "…00010 × …00010"

test "in the columns that tell them apart, or more, no two animals look alike" (
  drawn: [([NamePart; 3], [NamePart; 2]); 4],
  spare: u8,
) {
  var animals = List<Animal>()
  for (id, name) in drawn {
    animal = Animal { id: "{joined(id)}9", name: joined(name) }
    if not animals.any(other => other.id == animal.id) { animals.push(animal) }
  }

  labels = animals.map(animal => animal.label())
  for at, label in labels {
    animals[at].has_namesake = labels.count(other => other == label) > 1
  }

  columns = columns_to_tell_apart(animals) + spare % 8
  shown = animals.map(animal => fit(animal, columns, :unchecked))
  expect Set.of(shown).size == animals.size and shown.all(text => display_width(text) <= columns)
}

const major = Animal { id: "B15", name: "Glenmore Major" }
const marshal = Animal { id: "UK123456700016", name: "Glenmore Marshal" }

expect fit(major, 12, :apart_from([major, named])) == "Glenmore Ma…"

expect fit(major, 12, :apart_from([marshal])) == "…Major (B15)"
  and fit(marshal, 12, :apart_from([major])) == "…ore Marshal"

expect fit(namesake, 4, :apart_from([Animal { id: "C301" }])) == "C201"
expect fit(tagged, 7, :apart_from([Animal { id: "IE123456700010" }])) == "U…00010"
expect fit(tagged, 7, :apart_from([Animal { id: "uk123459700010" }])) == "…56…010"

// The panel gives the cow and the bull six columns, on a screen of 80.
test "in six columns, ids of up to six tell any animals apart" (drawn: [([NamePart; 3], u8); 6]) {
  var animals = List<Animal>()
  for at, (name, zeros) in drawn {
    animals.push(Animal { id: "{"0".repeat(zeros % 6)}{at + 3}", name: "Glenmore {joined(name)}" })
  }

  names = animals.map(animal => copy animal.name)
  for at, name in names {
    animals[at].has_namesake = names.count(other => other == name) > 1
  }

  shown = animals.map(animal => fit(animal, 6, :apart_from(animals)))
  expect Set.of(shown).size == animals.size and shown.all(text => display_width(text) <= 6)
}
