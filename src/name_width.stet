// Measures how much of each name the lanes have to show.
import unicode
import extra/tui { display_width }
import ./likeness
import ./pedigree { Animal }

// Returns how many columns these animals need, so that no two look alike once they're fitted. Ids
// that start alike get room for that part too, so a herd's ear tags are usually shown whole.
pub fn columns_to_tell_apart(animals: [Animal]) -> Size {
  by_start = animals.map(animal => characters(animal.label()))
  by_end = animals
    .filter(animal => animal.is_called_by_id())
    .map(animal => characters(animal.label()).reversed())

  max(columns_to_differ(by_start), columns_to_differ(by_end))
}

data Character { key: Text, columns: Size }

fn characters(label: Str) -> List<Character> {
  unicode.graphemes(label)
    .map(part => Character { key: likeness.key(part), columns: display_width(part) })
}

// Each label's characters begin with the end that's kept.
fn columns_to_differ(labels: [List<Character>]) -> Size {
  sorted = labels
    .map(label => (label.map(part => part.key).join(""), copy label))
    .sorted_by(((key, _)) => key)
  var columns: Size = 0
  for at in 1..sorted.size {
    ((first_key, first), (second_key, second)) = (sorted[at - 1], sorted[at])
    shared = first_key.common_prefix(second_key).size
    columns = max(columns, max(columns_past(first, shared), columns_past(second, shared)))
  }

  columns
}

// Returns the room in which a label is whole, or shows more than `shared` bytes of its key.
fn columns_past(label: [Character], shared: Size) -> Size {
  // Beside the part that two labels share come a character, which may be wide, and an ellipsis.
  beside_shared_part = 3

  in_full = label.sum(part => part.columns)
  var bytes = 0, columns = 0
  for part in label {
    bytes += part.key.size
    if bytes > shared { break }
    columns += part.columns
  }

  min(columns + beside_shared_part, in_full)
}
