// The list in which bulls are barred from a cow.
import extra/term_ui as ui
import extra/tui { display_width }
import ./app { App }
import ./look
import ./names
import ./pedigree { Animal }

const dialog_percent = 80

// It's short enough to leave the footer's message in view.
pub fn show_dialog(edit app: App, cow: Size, screen_columns: Size) {
  start = "Bar bulls from "
  room = screen_columns * dialog_percent / 100 - look.beside_a_title - display_width(start)
  title = start + names.fit(app.plan.season.cow(cow), room)
  ui.dialog("bars", title, width: :percent(dialog_percent), height: :percent(60), () => {
    ui.label("Each figure is the inbreeding of her calf by that bull.", style: look.muted)
    count = app.plan.board.capacities.size + app.plan.board.absent_bars[cow].size
    chosen = ui.list("bulls", count, app.chosen_bull, at => show_row(app, cow, at))
    app.chosen_bull = chosen

    ui.label("↑↓ choose  Space bar him or lift the bar  Esc close", style: look.muted)
    if ui.is_pressed(:char(' ')) { app.bar_or_lift(cow) }
    if ui.is_pressed(:escape) { app.dialog = none }
  })
}

// This season's bulls come first, and then those who are barred but aren't here.
fn show_row(app: App, cow: Size, at: Size) {
  board = app.plan.board
  pointer = look.pointer(at == app.chosen_bull)
  ui.row(gap: 1, () => {
    if at < board.capacities.size {
      calf = board.calves[cow][at]
      names.show(app.plan.season.bull(at), "{pointer}{at + 1} ")
      ui.label(look.marked_percent(calf, board.limit), style: look.calf_style(calf, board.limit))
      show_bar(board.bars[cow][at])
    } else {
      names.show(Animal { id: board.absent_bars[cow][at - board.capacities.size] }, pointer)
      ui.label("not here this season ", style: look.muted)
      show_bar(true)
    }
  })
}

fn show_bar(is_barred: Bool) {
  ui.label(if is_barred { "barred" } else { "      " }, style: look.alarm)
}
