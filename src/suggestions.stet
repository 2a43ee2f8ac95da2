// Shows the suggested exchanges.
import extra/term_ui as ui
import ./app { App }
import ./board { Board }
import ./chance
import ./look
import ./plan { Plan }

pub fn show_best(plan: Plan) {
  if plan.board.placed_count() == 0 { return ui.label("") }
  best = plan.exchanges.first()
    else return ui.label("No exchange within the limit lowers the average.", style: look.muted)

  names = moves_to(plan, best).map(move => "{move.cow} → {move.to}").join(", ")
  ui.label(
    "Suggested (e), for an average of {look.percent_or_dash(best.average())}: {names}",
    style: look.good,
  )
}

data Move { cow: Text, from: Text, to: Text, before: Text, after: Text }

fn moves_to(plan: Plan, after: Board) -> List<Move> {
  var moves = List<Move>()
  for cow, place in plan.board.places {
    if (place, after.places[cow]) is (some(from), some(to)) and from != to {
      moves.push(Move {
        cow: plan.season.cow(cow).label(),
        from: plan.season.bull(from).label(),
        to: plan.season.bull(to).label(),
        before: chance.percent(after.calves[cow][from]),
        after: chance.percent(after.calves[cow][to]),
      })
    }
  }

  moves
}

pub fn show_dialog(edit app: App) {
  ui.dialog(
    "exchanges",
    "Exchanges that lower the average",
    width: :percent(90),
    height: :percent(90),
    () => {
      plan = app.plan
      ui.label("Now: {figures(plan.board, plan.variety)}")
      ui.separator()
      chosen = ui.list("exchanges", plan.exchanges.size, app.chosen_exchange, at => {
        ui.label(figures(plan.exchanges[at], app.exchange_varieties[at]), style: look.strong)
        for move in moves_to(plan, plan.exchanges[at]) {
          ui.text("  {move.cow}: from {move.from} ({move.before}) to {move.to} ({move.after})")
        }
      })

      app.chosen_exchange = chosen

      ui.label("↑↓ choose  Enter make the exchange  Esc close", style: look.muted)
      if ui.is_pressed(:enter) { app.make_exchange() }
      if ui.is_pressed(:escape) { app.dialog = none }
    },
  )
}

fn figures(board: Board, variety: chance.Chance?) -> Text {
  "average {look.percent_or_dash(board.average())}, variety {look.percent_or_dash(variety)}"
}
