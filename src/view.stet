// Draws the main screen, and whichever dialog is open over it.
import extra/term_ui as ui
import ./app { App }
import ./bars
import ./chance
import ./help
import ./lanes
import ./look
import ./name_label
import ./pairing
import ./shortcuts
import ./suggestions

// With fewer rows than this, the lanes need them all. Enter still shows the pair.
const rows_for_pair_panel = 14

// This runs again after every key, so it only changes the state inside a handler.
pub fn show(edit app: App) {
  show_summary(app)
  var screen_columns: Size = 0
  ui.with_size((columns, rows) => {
    screen_columns = columns
    lanes.show(app)
    if rows >= rows_for_pair_panel { pairing.show_panel(app, columns) }
  })

  ui.column(padding: (1, 0), () => show_footer(app))
  shortcuts.handle(edit app)
  match app.dialog {
    some(:pedigree) => pairing.show_dialog(edit app, screen_columns)
    some(:exchanges(list)) => suggestions.show_dialog(edit app, list)
    some(:bars(cow, chosen_row)) => bars.show_dialog(edit app, cow, chosen_row, screen_columns)
    some(:limit(typed)) => show_limit_dialog(edit app, typed)
    some(:notices(notices)) => show_notices_dialog(edit app, notices)
    some(:help) => help.show_dialog(edit app)
    some(:quit) => show_quit_dialog(edit app)
    some(:conflict) => show_conflict_dialog(edit app)
    none => {}
  }

  app.trace_pair()
}

fn show_summary(app: App) {
  (plan, board) = (app.plan, app.plan.board)
  ui.row(gap: 3, padding: (1, 0), () => {
    ui.label("Breeding Group Lanes", style: look.accent)
    ui.label("Placed {board.placed_count()} of {board.places.size}")
    ui.label("Limit {chance.exact_percent(board.limit)}%")
    if board.over_limit_count() > 0 {
      ui.label("{board.over_limit_count()} over!", style: look.alarm)
    }

    ui.spacer()
    if app.has_unsaved_changes() { ui.label("unsaved", style: look.caution) }
  })

  ui.row(gap: 1, padding: (1, 0), () => {
    ui.label("Calves: average inbreeding")
    ui.label(look.percent_or_dash(board.average()), style: look.strong)
    ui.label("  variety")
    ui.label(look.percent_or_dash(plan.variety), style: look.strong)
    ui.label("(the cows have {chance.percent(plan.season.variety_of_cows)})", style: look.muted)
  })
}

fn show_footer(app: App) {
  suggestions.show_best(app.plan)
  match app.message {
    some(:note(text)) => ui.text(text)
    some(:warning(text)) => ui.text(text, style: look.alarm)
    none if app.carried is some(cow) => {
      name_label.show(app.plan.season.cow(cow), :unchecked, "Carrying ", ".", look.accent)
    }
    none => ui.label("")
  }

  keys = if app.carried is none {
    "Space pick up  0-9 send  Enter pedigree  f fill  c clear  l limit"
  } else {
    "←→ choose a lane  Space put down  x swap with the selected cow  Esc put back"
  }

  ui.label(keys, style: look.muted)
  ui.label("p pin  b bar  e exchanges  u undo  s save  ? help  q quit", style: look.muted)
}

fn show_limit_dialog(edit app: App, take typed: Text) {
  ui.dialog("limit", "Inbreeding limit, in percent", width: :fixed(56), () => {
    ui.text(
      "No suggestion will make a calf more inbred than this. First cousins give 6.25, and half siblings 12.5."
    )
    now = chance.exact_percent(app.plan.board.limit)
    is_entered = ui.text_input("limit", edit typed, placeholder: now)
    app.dialog = :limit(typed)
    if is_entered { app.set_typed_limit(typed) }
    ui.label("Enter set  Esc keep {now}%", style: look.muted)
    if ui.is_pressed(:escape) { app.close_dialog() }
  })
}

fn show_notices_dialog(edit app: App, notices: Frozen<List<Text>>) {
  ui.dialog("notices", "Please check", width: :percent(90), height: :percent(60), () => {
    ui.scroll_list("notices", notices.size, at => ui.text(notices[at]))
    ui.label("↑↓ scroll  Enter go on", style: look.muted)
    if ui.is_pressed(:enter) or ui.is_pressed(:escape) { app.close_dialog() }
  })
}

fn show_quit_dialog(edit app: App) {
  ui.dialog("quit", "Save the pasture lists first?", width: :fixed(54), () => {
    ui.label("y save and quit  n quit without saving  Esc stay")
    if ui.is_pressed(:char('y')) and app.save() { ui.quit() }
    if ui.is_pressed(:char('n')) { ui.quit() }
    if ui.is_pressed(:escape) { app.close_dialog() }
  })
}

fn show_conflict_dialog(edit app: App) {
  ui.dialog("conflict", "Not saved", width: :fixed(54), () => {
    ui.text("Someone else has changed {app.file.name()} since you opened or saved it.")
    ui.label("r replace their lists with yours  Esc keep theirs", style: look.muted)
    if ui.is_pressed(:char('r')) { _ = app.save(overrides: true) }
    if ui.is_pressed(:escape) { app.close_dialog() }
  })
}
