// The page of keys and terms.
import extra/term_ui as ui
import ./app { App }
import ./look

const keys: List<(Text, Text)> = [
  ("Arrows", "Select a cow. Page Up, Page Down, Home and End go further."),
  ("Space", "Pick her up, or put her down in this lane. Esc puts her back."),
  ("x", "Swap the cow that you're carrying with the selected one."),
  ("0 to 9", "Send her straight to that lane."),
  ("Enter", "Show the pair's pedigrees and all of their shared ancestors."),
  (
    "p",
    "Pin or unpin her. Nothing moves a pinned cow, and one who's pinned while she waits is held back from breeding.",
  ),
  ("b", "Bar bulls from her, or lift bars. A bar binds moves by hand too."),
  ("e", "List exchanges that lower the average."),
  ("f", "Fill: find the best lanes for the waiting cows."),
  ("c", "Clear the lanes, but keep pins and bars. Then f plans afresh."),
  ("l", "Set the inbreeding limit."),
  ("u", "Undo."),
  ("s, q", "Save the pasture lists with a sheet to print (.txt), and quit."),
]

const terms: List<(Text, Text)> = [
  ("▸", "The selected cow's calf, if she went to this bull."),
  ("! ? *", "A calf over the limit, an unknown parent, and a pinned cow."),
  ("Inbreeding", "The chance that a calf gets the same gene copy through both parents."),
  (
    "Variety",
    "The chance that two gene copies from the calves are different copies. It falls when a few bulls sire most of them.",
  ),
]

pub fn show_dialog(edit app: App) {
  ui.dialog("help", "Help", width: :percent(100), height: :percent(100), () => {
    ui.scroll("help", () => {
      show_entries(keys)
      ui.separator()
      show_entries(terms)
    })

    ui.label("Esc close", style: look.muted)
    if ui.is_pressed(:escape) or ui.is_pressed(:enter) or ui.is_pressed(:char('?')) {
      app.close_dialog()
    }
  })
}

fn show_entries(entries: [(Text, Text)]) {
  for (name, meaning) in entries {
    ui.row(gap: 1, () => {
      ui.label(name, style: look.strong, width: :fixed(10))
      ui.text(meaning, width: :fill)
    })
  }
}
