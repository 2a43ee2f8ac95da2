// The list in which bulls are barred from a cow.
import extra/term_ui as ui
import extra/tui { display_width }
import ./app { App }
import ./board { Board }
import ./look
import ./name_label
import ./names
import ./pedigree { Animal }

const dialog_percent = 80

// `absent` has a position in the cow's `absent_bars`.
type ListedBull = present(Size) | absent(Size)

// This season's bulls come first, and then those who are barred but aren't here.
fn bull_on_row(board: Board, row: Size) -> ListedBull {
  if Size.of(row - board.capacities.size) is some(at) { :absent(at) } else { :present(row) }
}

fn row_count(board: Board, cow: Size) -> Size {
  board.capacities.size + board.absent_bars[cow].size
}

// It's short enough to leave the footer's message in view.
pub fn show_dialog(edit app: App, cow: Size, chosen_row: Size, screen_columns: Size) {
  start = "Bar bulls from "
  room = screen_columns * dialog_percent / 100 - look.beside_a_title - display_width(start)
  title = start + names.fit(app.plan.season.cow(cow), room, :unchecked)
  ui.dialog("bars", title, width: :percent(dialog_percent), height: :percent(60), () => {
    ui.label("Each figure is the inbreeding of her calf by that bull.", style: look.muted)
    chosen = ui.list("bulls", row_count(app.plan.board, cow), chosen_row, row => {
      show_row(app, cow, bull_on_row(app.plan.board, row), look.pointer(row == chosen_row))
    })

    app.dialog = :bars(cow, chosen)
    ui.label("↑↓ choose  Space bar him or lift the bar  Esc close", style: look.muted)
    if ui.is_pressed(:char(' ')) {
      match bull_on_row(app.plan.board, chosen) {
        :present(bull) => app.bar_or_lift(cow, bull)
        :absent(at) => app.lift_absent_bar(cow, at)
      }
    }

    if ui.is_pressed(:escape) { app.close_dialog() }
  })
}

fn show_row(app: App, cow: Size, listed: ListedBull, pointer: Str) {
  board = app.plan.board
  ui.row(gap: 1, () => match listed {
    :present(bull) => {
      calf = board.calves[cow][bull]
      name_label.show(app.plan.season.bull(bull), :unchecked, "{pointer}{bull + 1} ")
      ui.label(look.marked_percent(calf, board.limit), style: look.calf_style(calf, board.limit))
      show_bar(board.bars[cow][bull])
    }
    :absent(at) => {
      name_label.show(Animal { id: board.absent_bars[cow][at] }, :unchecked, pointer)
      ui.label("not here this season ", style: look.muted)
      show_bar(true)
    }
  })
}

fn show_bar(is_barred: Bool) {
  ui.label(if is_barred { "barred" } else { "      " }, style: look.alarm)
}
