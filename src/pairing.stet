// Shows the selected cow with the bull of the cursor's lane: their parents, the ancestors that
// they share, and the chart of their pedigrees.
import extra/term_ui as ui
import ./app { App }
import ./chance
import ./look
import ./pedigree { Animal }
import ./season { Link, Season }

const panel_rows = 5

// The chart goes back to the great-grandparents of the cow and the bull.
const chart_generations = 3

pub fn show_panel(app: App) {
  ui.panel(
    title(app),
    height: :fixed(panel_rows + 2),
    padding: (1, 0),
    border_style: look.muted,
    () => {
      cow = app.selected_cow() else return ui.label("No cow is in this lane.", style: look.muted)
      season = app.plan.season
      ui.row(height: :fill, gap: 2, () => {
        ui.column(width: :percent(33), () => {
          show_parents(season, season.cow(cow))
          if app.lane() is some(bull) { show_parents(season, season.bull(bull)) }
        })

        ui.column(width: :fill, () => show_main_links(app))
      })
    },
  )
}

fn title(app: App) -> Text {
  cow = app.selected_cow() else return ""
  (season, board) = (app.plan.season, app.plan.board)
  bull = app.lane() else return season.cow(cow).label()
  calf = board.calves[cow][bull]
  "{season.cow(cow).label()} × {season.bull(bull).label()}: calf inbreeding {chance.percent(calf)}"
    + if calf > board.limit { ", over the limit" } else { "" }
}

fn show_parents(season: Season, animal: Animal) {
  for (heading, side, parent) in [(animal.label(), "sire", animal.sire), ("", "dam ", animal.dam)] {
    ui.row(gap: 1, () => {
      ui.label(heading, style: look.strong, width: :percent(30))
      ui.label(side, style: look.muted)
      ui.label(name_of(season, parent), width: :fill)
    })
  }
}

fn name_of(season: Season, parent: Size?) -> Text {
  season.animal(parent else return "unknown").label()
}

fn show_main_links(app: App) {
  pair = app.pair else return ui.text(
    "▸ is her calf's inbreeding in each lane. Press Space and carry her to one with → to see why.",
    style: look.muted,
  )
  show_link_heading(app)
  room = panel_rows - 1
  shown = if pair.links.size > room { room - 1 } else { pair.links.size }
  for link in pair.links[..shown] { show_link(app.plan.season, link) }
  if shown < pair.links.size {
    ui.label("and {pair.links.size - shown} more. Enter lists them all.", style: look.muted)
  }
}

fn show_link_heading(app: App) {
  pair = app.pair else return
  if pair.links.is_empty() { return ui.label("They share no recorded ancestor.") }
  season = app.plan.season
  (cow, bull) = (season.cow(pair.cow).label(), season.bull(pair.bull).label())
  ui.column(style: look.muted, () => link_row("Shared ancestor", "adds", "to {cow}", "to {bull}"))
}

fn show_link(season: Season, link: Link) {
  link_row(
    season.animal(link.ancestor).label(),
    chance.percent(link.adds),
    relation(link.back_from_cow, "herself"),
    relation(link.back_from_bull, "himself"),
  )
}

fn link_row(ancestor: Str, adds: Str, to_cow: Str, to_bull: Str) {
  ui.row(gap: 1, () => {
    ui.label(ancestor, width: :fill)
    ui.label(adds, align: :right, width: :fixed(7))
    ui.label(to_cow, width: :fixed(12))
    ui.label(to_bull, width: :fixed(12))
  })
}

fn relation(generations_back: Size, itself: Str) -> Text {
  match generations_back {
    0 => itself
    1 => "parent"
    2 => "grandparent"
    else => "{generations_back} gens back"
  }
}

pub fn show_dialog(edit app: App) {
  ui.dialog("pedigree", title(app), width: :percent(90), height: :percent(90), () => {
    show_details(app)
    ui.label("Unknown parents count as unrelated, so it may really be higher.", style: look.muted)
    ui.label("↑↓ scroll  Esc close", style: look.muted)
    if ui.is_pressed(:escape) or ui.is_pressed(:enter) { app.dialog = none }
  })
}

// The shared ancestors come first, and then the charts.
fn show_details(app: App) {
  season = app.plan.season
  links: [Link] = if app.pair is some(pair) { pair.links } else { [] }
  shared = Set.of(links.map(link => link.ancestor))
  var chart = List<Text>()
  if app.selected_cow() is some(cow) {
    add_chart(edit chart, season, season.herd.cows[cow], shared)
  }

  if app.lane() is some(bull) {
    add_chart(edit chart, season, season.herd.bulls[bull], shared)
  }

  ui.scroll_list("details", 1 + links.size + chart.size, row => {
    if row == 0 {
      show_link_heading(app)
    } else if row <= links.size {
      show_link(season, links[row - 1])
    } else {
      ui.label(chart[row - 1 - links.size])
    }
  })
}

fn add_chart(edit lines: List<Text>, season: Season, animal: Size, shared: Set<Size>) {
  lines.push("")
  lines.push(chart_name(season, animal, shared))
  add_branches(edit lines, season, animal, shared, "", chart_generations)
}

fn add_branches(
  edit lines: List<Text>,
  season: Season,
  child: Size,
  shared: Set<Size>,
  indent: Str,
  generations: Int,
) {
  animal = season.animal(child)
  for (branch, below, parent) in [("├ sire", "│   ", animal.sire), ("└ dam ", "    ", animal.dam)] {
    known = parent else {
      lines.push("{indent}{branch} unknown")
      continue
    }

    lines.push("{indent}{branch} {chart_name(season, known, shared)}")
    if generations > 1 {
      add_branches(edit lines, season, known, shared, "{indent}{below}", generations - 1)
    }
  }
}

fn chart_name(season: Season, position: Size, shared: Set<Size>) -> Text {
  season.animal(position).name_and_id() + if shared.has(position) { "  ◆ shared" } else { "" }
}
