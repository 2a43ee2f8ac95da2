// Fits what animals are called into the room that there is. A name usually keeps its start, but an
// id keeps its end, since that's where ear tags differ.
import unicode
import extra/tui { display_width, truncate }
import ./likeness
import ./pedigree { Animal }

// How an animal is told from the others, in the place where it's shown.
pub type Cut =
  // Nothing looks for look-alikes. That's for the lanes, which are wide enough to tell their
  // animals apart, and for places that refer to those animals.
  | unchecked
  // If the usual cut could be taken for another of these, this keeps what tells them apart.
  | apart_from([Animal])
  // For a list that's too long to compare its animals: a name that has to be cut gains its id.
  | with_id_if_cut
  // Even a name that fits has its id.
  | with_id

pub fn fit(animal: Animal, columns: Int, cut: Cut) -> Text {
  match cut {
    :unchecked => usual_cut(animal, columns)
    :apart_from(others) => cut_apart_from(animal, columns, others)
    :with_id_if_cut if display_width(animal.label()) <= columns => animal.label()
    :with_id_if_cut | :with_id => cut_with_id(animal, columns)
  }
}

// Each has half of the room, and any that the other doesn't need.
pub fn fit_both(first: Animal, between: Str, second: Animal, columns: Int, cut: Cut) -> Text {
  room = columns - display_width(between)
  start = fit(first, max(room / 2, room - display_width(second.label())), cut)
  "{start}{between}{fit(second, room - display_width(start), cut)}"
}

// Returns the usual cut, unless it could be taken for another of `among`.
pub fn usual_cut_if_clear(animal: Animal, columns: Int, among: [Animal]) -> Text? {
  usual = usual_cut(animal, columns)
  if is_clear(usual, animal, among) { usual } else { none }
}

fn usual_cut(animal: Animal, columns: Int) -> Text {
  if animal.is_called_by_id() {
    cut_with_id(animal, columns)
  } else {
    truncate(animal.name, max(columns, 0))
  }
}

// The name gives way first.
fn cut_with_id(animal: Animal, columns: Int) -> Text {
  id = animal.id_suffix()
  for_name = columns - display_width(id)
  if not animal.name.is_empty() and for_name > 0 { return truncate(animal.name, for_name) + id }
  unicode.truncate_start(animal.name_and_id(), columns)
}

fn cut_apart_from(animal: Animal, columns: Int, among: [Animal]) -> Text {
  if usual_cut_if_clear(animal, columns, among) is some(usual) { return usual }
  for text in other_cuts(animal, columns, among) {
    if display_width(text) <= columns and is_clear(text, animal, among) { return text }
  }

  unicode.truncate_start(animal.id, columns)
}

// Whether this text for the animal can't be taken for another of `among`.
fn is_clear(text: Str, animal: Animal, among: [Animal]) -> Bool {
  text == animal.label()
    or not among.any(other => other.id != animal.id and could_mean(text, other))
}

// A reader can't know that an animal has no name, so an id in brackets could mean even that one.
fn could_mean(text: Str, animal: Animal) -> Bool {
  [animal.name, animal.id, animal.name + animal.id_suffix()].any(
    whole => likeness.could_be(text, whole)
  )
}

// The best come first. A whole id is the surest to be found in the herd file.
fn other_cuts(animal: Animal, columns: Int, among: [Animal]) -> List<Text> {
  var cuts = List<Text>()
  if display_width("…" + animal.id_suffix()) < columns {
    cuts.push(unicode.truncate_start(animal.name_and_id(), columns))
  }

  if not animal.is_called_by_id() { cuts.push(unicode.truncate_start(animal.name, columns)) }
  cuts.push(unicode.truncate_start(animal.id, columns))
  cuts + among.map(other => cut_around_difference(animal.id, other.id, columns))
}

// Keeps the first character in which the id differs from the other, and its end.
fn cut_around_difference(id: Str, other: Str, columns: Int) -> Text {
  shared = id.lower_ascii().common_prefix(other.lower_ascii()).size
  split = shared + unicode.first_graphemes(id[shared..], 1).size
  start = unicode.truncate_start(id[..split], columns / 2)
  start + unicode.truncate_start(id[split..], columns - display_width(start))
}
