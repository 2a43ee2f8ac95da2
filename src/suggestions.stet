// Shows the suggested exchanges.
import unicode
import extra/term_ui as ui
import extra/tui { Run, display_width, wrap }
import ./app { App, ExchangeList }
import ./board { Board }
import ./chance
import ./look
import ./names
import ./pedigree { Animal }
import ./plan { Plan }

const indent = "    "
const scroll_bar_columns = 1

pub fn show_best(plan: Plan) {
  if plan.board.placed_count() == 0 { return ui.label("") }
  best = plan.exchanges.first() else {
    given = if plan.board.has_pins_or_bars() { ", given the pins and bars" } else { "" }
    return ui.label("No exchange within the limit lowers the average{given}.", style: look.muted)
  }

  start = "Suggested (e), for an average of {look.percent_or_dash(best.average())}: "
  ui.with_size(:fill, :fixed(1), (columns, _) => {
    moves = summary(moves_to(plan, best), columns - display_width(start))
    ui.label(start + moves, style: look.good)
  })
}

// Leaves out whole moves that don't fit, since cutting the line could take the end of an id.
fn summary(moves: [Move], columns: Int) -> Text {
  var line = ""
  for at, move in moves {
    more = if at + 1 < moves.size { ", …" } else { "" }
    room = columns - display_width(more)
    if at == 0 {
      line = names.fit_both(move.cow, " → ", move.to, room, :unchecked)
    } else {
      longer = "{line}, {move.cow.label()} → {move.to.label()}"
      if display_width(longer) > room { return "{line}, …" }
      line = longer
    }
  }

  line
}

data Move { cow: Animal, from: Animal, to: Animal, before: Text, after: Text }

fn moves_to(plan: Plan, after: Board) -> List<Move> {
  var moves = List<Move>()
  for cow, place in plan.board.places {
    if (place, after.places[cow]) is (some(from), some(to)) and from != to {
      moves.push(Move {
        cow: plan.season.cow(cow),
        from: plan.season.bull(from),
        to: plan.season.bull(to),
        before: chance.percent(after.calves[cow][from]),
        after: chance.percent(after.calves[cow][to]),
      })
    }
  }

  moves
}

pub fn show_dialog(edit app: App, take list: ExchangeList) {
  ui.dialog(
    "exchanges",
    "Exchanges that lower the average",
    width: :percent(90),
    height: :percent(90),
    () => {
      ui.label("Now: {figures(app.plan.board, app.plan.variety)}")
      ui.separator()
      ui.with_size((columns, rows) => show_list(app.plan, edit list, columns, rows))
      app.dialog = :exchanges(list)
      ui.label("↑↓ choose or scroll  Enter make the exchange  Esc close", style: look.muted)
      if ui.is_pressed(:enter) { app.make_exchange(list.chosen) }
      if ui.is_pressed(:escape) { app.close_dialog() }
    },
  )
}

// No exchange takes more rows than the list has, so the chosen one's heading is always in view.
fn show_list(plan: Plan, edit list: ExchangeList, columns: Size, rows: Size) {
  scroll_moves(edit list, move_rows(plan, list.chosen, columns).size, rows)
  chosen = ui.list("exchanges", plan.exchanges.size, list.chosen, at => {
    is_chosen = at == list.chosen
    heading = figures(plan.exchanges[at], list.varieties[at])
    ui.label(look.pointer(is_chosen) + heading, style: look.strong)
    show_moves(move_rows(plan, at, columns), if is_chosen { list.first_move_row } else { 0 }, rows)
  })

  if chosen != list.chosen { (list.chosen, list.first_move_row) = (chosen, 0) }
}

fn move_rows(plan: Plan, exchange: Size, columns: Size) -> List<Text> {
  room = max(columns - indent.size - scroll_bar_columns, 1)
  moves_to(plan, plan.exchanges[exchange]).flat_map(move => {
    (cow, from, to) = (move.cow.label(), move.from.label(), move.to.label())
    text = "{cow}: from {from} ({move.before}) to {to} ({move.after})"
    wrap([Run { text }], room)
      .map(row => indent + unicode.trim(row.map(run => copy run.text).join("")))
  })
}

// Returns how many of an exchange's rows are in view. The heading takes one of the list's, and so
// does the count of those that aren't.
fn rows_in_view(count: Size, list_rows: Size) -> Size {
  if count < list_rows { count } else { min(max(list_rows - 2, 1), count) }
}

fn show_moves(rows: [Text], scrolled: Size, list_rows: Size) {
  shown = rows_in_view(rows.size, list_rows)
  first = min(scrolled, rows.size - shown)
  for row in rows[first..first + shown] { ui.label(row) }
  if shown < rows.size {
    below = (rows.size - first - shown).with_noun("more row", "more rows")
    ui.label("{indent}↑ {first}  ↓ {below}", style: look.caution)
  }
}

// A key scrolls the chosen exchange's moves, and only reaches the list once they can go no further.
fn scroll_moves(edit list: ExchangeList, count: Size, list_rows: Size) {
  shown = rows_in_view(count, list_rows)
  ui.intercept_keys(event => {
    step = match event {
      :key(:up, _) => -1
      :key(:down, _) => 1
      :key(:page_up, _) => -shown
      :key(:page_down, _) => shown
      :key(:home, _) => -count
      :key(:end, _) => count
      else => return false
    }

    first = min(list.first_move_row, count - shown)
    list.first_move_row = (first + step).clamp(0, count - shown)
    list.first_move_row != first
  })
}

fn figures(board: Board, variety: chance.Chance?) -> Text {
  "average {look.percent_or_dash(board.average())}, variety {look.percent_or_dash(variety)}"
}
