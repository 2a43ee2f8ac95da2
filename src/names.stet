// Fits what animals are called into the room that there is. A name usually keeps its start, but an
// id keeps its end, since that's where ear tags differ.
import unicode
import extra/term_ui as ui
import extra/tui { Style, display_width, truncate }
import ./likeness
import ./pedigree { Animal }

// If the usual cut could be taken for another of `among`, this keeps what tells them apart.
pub fn fit(animal: Animal, columns: Int, among: [Animal] = []) -> Text {
  usual = if animal.is_called_by_id() {
    fit_with_id(animal, columns)
  } else {
    truncate(animal.name, max(columns, 0))
  }

  if is_clear(usual, animal, among) { return usual }
  for text in other_cuts(animal, columns, among) {
    if display_width(text) <= columns and is_clear(text, animal, among) { return text }
  }

  unicode.truncate_start(animal.id, columns)
}

// Whether this text for the animal can't be taken for another of `among`.
pub fn is_clear(text: Str, animal: Animal, among: [Animal]) -> Bool {
  text == animal.label()
    or not among.any(other => other.id != animal.id and could_mean(text, other))
}

// A reader can't know that an animal has no name, so an id in brackets could mean even that one.
fn could_mean(text: Str, animal: Animal) -> Bool {
  [animal.name, animal.id, animal.name + animal.id_suffix()].any(
    whole => likeness.could_be(text, whole)
  )
}

// The best come first. A whole id is the surest to be found in the herd file.
fn other_cuts(animal: Animal, columns: Int, among: [Animal]) -> List<Text> {
  var cuts = List<Text>()
  if display_width("…" + animal.id_suffix()) < columns {
    cuts.push(unicode.truncate_start(animal.name_and_id(), columns))
  }

  if not animal.is_called_by_id() { cuts.push(unicode.truncate_start(animal.name, columns)) }
  cuts.push(unicode.truncate_start(animal.id, columns))
  cuts + among.map(other => cut_around_difference(animal.id, other.id, columns))
}

// Keeps the first character in which the id differs from the other, and its end.
fn cut_around_difference(id: Str, other: Str, columns: Int) -> Text {
  shared = id.lower_ascii().common_prefix(other.lower_ascii()).size
  split = shared + unicode.first_graphemes(id[shared..], 1).size
  start = unicode.truncate_start(id[..split], columns / 2)
  start + unicode.truncate_start(id[split..], columns - display_width(start))
}

// For a list that's too long to compare its animals: a name that has to be cut gains its id.
pub fn whole_or_with_id(animal: Animal, columns: Int) -> Text {
  if display_width(animal.label()) <= columns {
    animal.label()
  } else {
    fit_with_id(animal, columns)
  }
}

// The name gives way first.
pub fn fit_with_id(animal: Animal, columns: Int) -> Text {
  id = animal.id_suffix()
  for_name = columns - display_width(id)
  if not animal.name.is_empty() and for_name > 0 { return truncate(animal.name, for_name) + id }
  unicode.truncate_start(animal.name_and_id(), columns)
}

// Each has half of the room, and any that the other doesn't need.
pub fn fit_both(
  first: Animal,
  between: Str,
  second: Animal,
  columns: Int,
  among: [Animal] = [],
) -> Text {
  room = columns - display_width(between)
  start = fit(first, max(room / 2, room - display_width(second.label())), among)
  "{start}{between}{fit(second, room - display_width(start), among)}"
}

// Shows the animal on one row, with any words around it in full.
pub fn show(
  animal: Animal,
  before: Str = "",
  after: Str = "",
  style: Style = Style {},
  width: ui.Length = :fill,
  among: [Animal] = [],
) {
  ui.with_size(width, :fixed(1), (columns, _) => {
    name = fit(animal, columns - display_width(before + after), among)
    ui.label("{before}{name}{after}", style: style)
  })
}
