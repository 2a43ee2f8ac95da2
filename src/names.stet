// Fits what animals are called into the room that there is. A name keeps its start, but an id keeps
// its end, since that's where ear tags differ.
import unicode
import extra/term_ui as ui
import extra/tui { Style, display_width, truncate }
import ./pedigree { Animal }

pub fn fit(animal: Animal, columns: Int) -> Text {
  if animal.is_called_by_id() { return fit_with_id(animal, columns) }
  truncate(animal.name, max(columns, 0))
}

// The name gives way first.
pub fn fit_with_id(animal: Animal, columns: Int) -> Text {
  id = " ({animal.id})"
  for_name = columns - display_width(id)
  if not animal.name.is_empty() and for_name > 0 { return truncate(animal.name, for_name) + id }
  unicode.truncate_start(animal.name_and_id(), columns)
}

// Each has half of the room, and any that the other doesn't need.
pub fn fit_both(first: Animal, between: Str, second: Animal, columns: Int) -> Text {
  room = columns - display_width(between)
  start = fit(first, max(room / 2, room - display_width(second.label())))
  "{start}{between}{fit(second, room - display_width(start))}"
}

// Shows the animal on one row, with any words around it in full.
pub fn show(
  animal: Animal,
  before: Str = "",
  after: Str = "",
  style: Style = Style {},
  width: ui.Length = :fill,
) {
  ui.with_size(width, :fixed(1), (columns, _) => {
    ui.label("{before}{fit(animal, columns - display_width(before + after))}{after}", style: style)
  })
}

// Returns how many columns these animals need, so that no two look alike once they're fitted. Ids
// that start alike get room for that part too, so a herd's ear tags are usually shown whole.
pub fn columns_to_tell_apart(animals: [Animal]) -> Size {
  by_start = animals.map(animal => animal.label()).sorted()
  by_end = animals
    .filter(animal => animal.is_called_by_id())
    .map(animal => animal.label())
    .sorted_by(label => label.bytes.reversed())

  max(
    columns_for_neighbors(by_start, (a, b) => display_width(a.common_prefix(b))),
    columns_for_neighbors(by_end, (a, b) => display_width(a.common_suffix(b))),
  )
}

fn columns_for_neighbors(labels: [Text], shared_columns: fn(Str, Str) -> Size) -> Size {
  // Beside the part that two labels share come a character, which may be wide, and an ellipsis.
  beside_shared_part = 3

  var columns: Size = 0
  for at in 1..labels.size {
    (first, second) = (labels[at - 1], labels[at])
    cut_short = shared_columns(first, second) + beside_shared_part
    in_full = max(display_width(first), display_width(second))
    columns = max(columns, min(cut_short, in_full))
  }

  columns
}
