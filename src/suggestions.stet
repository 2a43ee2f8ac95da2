// Shows the suggested exchanges.
import extra/term_ui as ui
import extra/tui { display_width }
import ./app { App }
import ./board { Board }
import ./chance
import ./look
import ./names
import ./pedigree { Animal }
import ./plan { Plan }

pub fn show_best(plan: Plan) {
  if plan.board.placed_count() == 0 { return ui.label("") }
  best = plan.exchanges.first() else {
    given = if plan.board.has_pins_or_bars() { ", given the pins and bars" } else { "" }
    return ui.label("No exchange within the limit lowers the average{given}.", style: look.muted)
  }

  start = "Suggested (e), for an average of {look.percent_or_dash(best.average())}: "
  ui.with_size(:fill, :fixed(1), (columns, _) => {
    moves = summary(moves_to(plan, best), columns - display_width(start))
    ui.label(start + moves, style: look.good)
  })
}

// Leaves out whole moves that don't fit, since cutting the line could take the end of an id.
fn summary(moves: [Move], columns: Int) -> Text {
  var line = ""
  for at, move in moves {
    more = if at + 1 < moves.size { ", …" } else { "" }
    room = columns - display_width(more)
    if at == 0 {
      line = names.fit_both(move.cow, " → ", move.to, room)
    } else {
      longer = "{line}, {move.cow.label()} → {move.to.label()}"
      if display_width(longer) > room { return "{line}, …" }
      line = longer
    }
  }

  line
}

data Move { cow: Animal, from: Animal, to: Animal, before: Text, after: Text }

fn moves_to(plan: Plan, after: Board) -> List<Move> {
  var moves = List<Move>()
  for cow, place in plan.board.places {
    if (place, after.places[cow]) is (some(from), some(to)) and from != to {
      moves.push(Move {
        cow: plan.season.cow(cow),
        from: plan.season.bull(from),
        to: plan.season.bull(to),
        before: chance.percent(after.calves[cow][from]),
        after: chance.percent(after.calves[cow][to]),
      })
    }
  }

  moves
}

pub fn show_dialog(edit app: App) {
  ui.dialog(
    "exchanges",
    "Exchanges that lower the average",
    width: :percent(90),
    height: :percent(90),
    () => {
      plan = app.plan
      ui.label("Now: {figures(plan.board, plan.variety)}")
      ui.separator()
      chosen = ui.list("exchanges", plan.exchanges.size, app.chosen_exchange, at => {
        heading = figures(plan.exchanges[at], app.exchange_varieties[at])
        ui.label(look.pointer(at == app.chosen_exchange) + heading, style: look.strong)
        for move in moves_to(plan, plan.exchanges[at]) {
          (cow, from, to) = (move.cow.label(), move.from.label(), move.to.label())
          ui.text("    {cow}: from {from} ({move.before}) to {to} ({move.after})")
        }
      })

      app.chosen_exchange = chosen

      ui.label("↑↓ choose  Enter make the exchange  Esc close", style: look.muted)
      if ui.is_pressed(:enter) { app.make_exchange() }
      if ui.is_pressed(:escape) { app.dialog = none }
    },
  )
}

fn figures(board: Board, variety: chance.Chance?) -> Text {
  "average {look.percent_or_dash(board.average())}, variety {look.percent_or_dash(variety)}"
}
