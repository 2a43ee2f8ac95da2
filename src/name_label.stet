// Draws an animal's name in whatever room the layout gives it.
import extra/term_ui as ui
import extra/tui { Style, display_width }
import ./names { Cut }
import ./pedigree { Animal }

// Shows the animal on one row, with any words around it in full.
pub fn show(
  animal: Animal,
  cut: Cut,
  before: Str = "",
  after: Str = "",
  style: Style = Style {},
  width: ui.Length = :fill,
) {
  ui.with_size(width, :fixed(1), (columns, _) => {
    name = names.fit(animal, columns - display_width(before + after), cut)
    ui.label("{before}{name}{after}", style: style)
  })
}
