// Which action each key calls on the board. A dialog handles its own keys while it's open.
import extra/term_ui as ui
import ./app { App }

// How many cows Page Up and Page Down pass.
const page_rows = 10

pub fn handle(edit app: App) {
  // A message lasts until the next key.
  ui.intercept_keys(_ => {
    app.message = none
    false
  })

  if ui.is_pressed(:left) { app.move_cursor(-1, 0) }
  if ui.is_pressed(:right) { app.move_cursor(1, 0) }
  if ui.is_pressed(:up) { app.move_cursor(0, -1) }
  if ui.is_pressed(:down) { app.move_cursor(0, 1) }
  if ui.is_pressed(:page_up) { app.move_cursor(0, -page_rows) }
  if ui.is_pressed(:page_down) { app.move_cursor(0, page_rows) }
  if ui.is_pressed(:home) { app.move_cursor(0, -app.row) }
  if ui.is_pressed(:end) { app.move_cursor(0, app.plan.board.places.size) }

  if ui.is_pressed(:char(' ')) { app.pick_up_or_put_down() }
  if ui.is_pressed(:escape) { app.put_back() }
  if ui.is_pressed(:char('x')) { app.swap_with_cursor() }
  for column, digit in "0123456789".bytes {
    if ui.is_pressed(:char(Char(digit))) { app.send_to(column) }
  }

  if ui.is_pressed(:enter) and app.selected_cow() is not none { app.dialog = :pedigree }
  if ui.is_pressed(:char('p')) { app.pin_or_unpin() }
  if ui.is_pressed(:char('b')) { app.list_bulls() }
  if ui.is_pressed(:char('f')) { app.place_waiting_cows() }
  if ui.is_pressed(:char('c')) { app.clear_lanes() }
  if ui.is_pressed(:char('e')) { app.list_exchanges() }
  if ui.is_pressed(:char('l')) { app.ask_for_limit() }
  if ui.is_pressed(:char('u')) { app.undo() }
  if ui.is_pressed(:char('?')) { app.dialog = :help }
  if ui.is_pressed(:char('s')) { _ = app.save() }
  if ui.is_pressed(:char('q')) {
    if app.has_unsaved_changes() { app.dialog = :quit } else { ui.quit() }
  }
}
