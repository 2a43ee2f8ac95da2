// Fits what animals are called into the room that there is. A name keeps its start, but an id keeps
// its end, since that's where ear tags differ.
import unicode
import extra/term_ui as ui
import extra/tui { Style, display_width, truncate }
import ./likeness
import ./pedigree { Animal }

pub fn fit(animal: Animal, columns: Int) -> Text {
  if animal.is_called_by_id() { return fit_with_id(animal, columns) }
  truncate(animal.name, max(columns, 0))
}

// The name gives way first.
pub fn fit_with_id(animal: Animal, columns: Int) -> Text {
  id = " ({animal.id})"
  for_name = columns - display_width(id)
  if not animal.name.is_empty() and for_name > 0 { return truncate(animal.name, for_name) + id }
  unicode.truncate_start(animal.name_and_id(), columns)
}

// Each has half of the room, and any that the other doesn't need.
pub fn fit_both(first: Animal, between: Str, second: Animal, columns: Int) -> Text {
  room = columns - display_width(between)
  start = fit(first, max(room / 2, room - display_width(second.label())))
  "{start}{between}{fit(second, room - display_width(start))}"
}

// Shows the animal on one row, with any words around it in full.
pub fn show(
  animal: Animal,
  before: Str = "",
  after: Str = "",
  style: Style = Style {},
  width: ui.Length = :fill,
) {
  ui.with_size(width, :fixed(1), (columns, _) => {
    ui.label("{before}{fit(animal, columns - display_width(before + after))}{after}", style: style)
  })
}

// Returns how many columns these animals need, so that no two look alike once they're fitted. Ids
// that start alike get room for that part too, so a herd's ear tags are usually shown whole.
pub fn columns_to_tell_apart(animals: [Animal]) -> Size {
  by_start = animals.map(animal => characters(animal.label()))
  by_end = animals
    .filter(animal => animal.is_called_by_id())
    .map(animal => characters(animal.label()).reversed())

  max(columns_to_differ(by_start), columns_to_differ(by_end))
}

data Character { key: Text, columns: Size }

fn characters(label: Str) -> List<Character> {
  unicode.graphemes(label)
    .map(part => Character { key: likeness.key(part), columns: display_width(part) })
}

// Each label's characters begin with the end that's kept.
fn columns_to_differ(labels: [List<Character>]) -> Size {
  sorted = labels
    .map(label => (label.map(part => part.key).join(""), copy label))
    .sorted_by(((key, _)) => key)
  var columns: Size = 0
  for at in 1..sorted.size {
    ((first_key, first), (second_key, second)) = (sorted[at - 1], sorted[at])
    shared = first_key.common_prefix(second_key).size
    columns = max(columns, max(columns_past(first, shared), columns_past(second, shared)))
  }

  columns
}

// Returns the room in which a label is whole, or shows more than `shared` bytes of its key.
fn columns_past(label: [Character], shared: Size) -> Size {
  // Beside the part that two labels share come a character, which may be wide, and an ellipsis.
  beside_shared_part = 3

  in_full = label.sum(part => part.columns)
  var bytes = 0, columns = 0
  for part in label {
    bytes += part.key.size
    if bytes > shared { break }
    columns += part.columns
  }

  min(columns + beside_shared_part, in_full)
}
