// Shows the selected cow with the bull of the cursor's lane: their parents, the ancestors that
// they share, and the chart of their pedigrees.
import extra/term_ui as ui
import extra/tui { display_width }
import ./app { App }
import ./chance
import ./look
import ./name_label
import ./names
import ./pedigree { Animal }
import ./season { Link, Season }
import ./waiting

const panel_rows = 5
const relation_columns = 12
const dialog_percent = 90

// The chart goes back to the great-grandparents of the cow and the bull.
const chart_generations = 3

// The selected pair, with the animals that the panel names. None of those may be cut so that it
// could be taken for another.
type Pairing { app: read App, animals: List<Animal> }

fn Pairing.new(app: App) -> Pairing {
  season = app.plan.season
  var positions = List<Size>()
  if app.selected_cow() is some(cow) { positions.push(season.herd.cows[cow]) }
  if app.lane() is some(bull) { positions.push(season.herd.bulls[bull]) }
  positions += positions.flat_map(child => season.animal(child).parents())
  if app.pair is some(pair) {
    positions += main_links(pair.links).map(link => link.ancestor)
  }

  Pairing { app, animals: positions.map(position => copy season.animal(position)) }
}

fn Pairing.cut(self) -> names.Cut { :apart_from(@animals) }

pub fn show_panel(app: App, columns: Size) {
  (reason, pairing) = (reason_to_wait(app), Pairing(app))

  // The shared ancestors may need every row, so a reason beside them gets one more.
  extra_rows = if reason is not none and app.lane() is not none { 1 } else { 0 }
  ui.panel(
    pairing.title(columns),
    height: :fixed(panel_rows + extra_rows + 2),
    padding: (1, 0),
    border_style: look.muted,
    () => {
      cow = app.selected_cow() else return ui.label("No cow is in this lane.", style: look.muted)
      season = app.plan.season
      ui.row(height: :fill, gap: 2, () => {
        ui.column(width: :percent(33), () => {
          pairing.show_parents(season.cow(cow))
          if app.lane() is some(bull) { pairing.show_parents(season.bull(bull)) }
        })

        ui.column(width: :fill, () => pairing.show_main_links())
      })

      if reason is some(text) { ui.text(text, style: look.caution) }
    },
  )
}

// The panel has a row for the headings, and needs another if it leaves out any links.
fn main_links(links: [Link]) -> [Link] {
  room = panel_rows - 1
  if links.size > room { links[..room - 1] } else { links }
}

fn reason_to_wait(app: App) -> Text? {
  (cow, board) = (try app.selected_cow(), app.plan.board)
  if board.places[cow] is not none { return none }
  match try waiting.reason(board, cow) {
    :held_back => "She's held back from breeding."
    :all_barred => "Every bull is barred from her."
    :all_over_limit(bull) => {
      (name, calf) = (app.plan.season.bull(bull).label(), chance.percent(board.calves[cow][bull]))
      "Every unbarred bull is over the limit. Lowest: {name}, at {calf}."
    }
    :all_full => "The unbarred bulls within the limit are full."
  }
}

// The box is `width` columns wide.
fn Pairing.title(self, width: Int) -> Text {
  cow = @app.selected_cow() else return ""
  (season, board) = (@app.plan.season, @app.plan.board)
  columns = width - look.beside_a_title
  bull = @app.lane() else return names.fit(season.cow(cow), columns, @cut())
  calf = board.calves[cow][bull]

  // The box cuts a title that's too long, which mustn't take the end of the bull's id.
  room = columns - display_width(":…")
  pair = names.fit_both(season.cow(cow), " × ", season.bull(bull), room, @cut())
  "{pair}: calf inbreeding {chance.percent(calf)}"
    + if calf > board.limit { ", over the limit" } else { "" }
}

fn Pairing.show_parents(self, animal: Animal) {
  ui.row(height: :fixed(2), gap: 1, () => {
    name_label.show(animal, @cut(), style: look.strong, width: :percent(30))
    ui.column(width: :fill, () => {
      for (side, parent) in [("sire", animal.sire), ("dam ", animal.dam)] {
        ui.row(gap: 1, () => {
          ui.label(side, style: look.muted)
          known = parent else return ui.label("unknown")
          name_label.show(@app.plan.season.animal(known), @cut())
        })
      }
    })
  })
}

fn Pairing.show_main_links(self) {
  pair = @app.pair else return ui.text(
    "▸ is her calf's inbreeding in each lane. Press Space and carry her to one with → to see why.",
    style: look.muted,
  )
  @show_link_heading()
  shown = main_links(pair.links)
  for link in shown {
    show_link(link, () => name_label.show(@app.plan.season.animal(link.ancestor), @cut()))
  }

  if shown.size < pair.links.size {
    ui.label("and {pair.links.size - shown.size} more. Enter lists them all.", style: look.muted)
  }
}

fn Pairing.show_link_heading(self) {
  pair = @app.pair else return
  if pair.links.is_empty() { return ui.label("They share no recorded ancestor.") }
  season = @app.plan.season
  room = relation_columns - display_width("to ")
  dam = names.usual_cut_if_clear(season.cow(pair.cow), room, @animals)
  sire = names.usual_cut_if_clear(season.bull(pair.bull), room, @animals)
  (cow, bull): (Str, Str) = match (dam, sire) {
    (some(her_name), some(his_name)) => (her_name, his_name)
    else => ("the cow", "the bull")
  }

  ui.column(style: look.muted, () => {
    link_row("adds", "to {cow}", "to {bull}", () => ui.label("Shared ancestor", width: :fill))
  })
}

fn show_link(link: Link, show_ancestor: fn()) {
  link_row(
    chance.percent(link.adds),
    relation(link.back_from_cow, "herself"),
    relation(link.back_from_bull, "himself"),
    show_ancestor,
  )
}

fn link_row(adds: Str, to_cow: Str, to_bull: Str, show_ancestor: fn()) {
  ui.row(gap: 1, () => {
    show_ancestor()
    ui.label(adds, align: :right, width: :fixed(7))
    ui.label(to_cow, width: :fixed(relation_columns))
    ui.label(to_bull, width: :fixed(relation_columns))
  })
}

fn relation(generations_back: Size, itself: Str) -> Text {
  match generations_back {
    0 => itself
    1 => "parent"
    2 => "grandparent"
    else => "{generations_back} gens back"
  }
}

pub fn show_dialog(edit app: App, screen_columns: Size) {
  heading = Pairing(app).title(screen_columns * dialog_percent / 100)
  ui.dialog("pedigree", heading, width: :percent(dialog_percent), height: :percent(90), () => {
    show_details(app)
    ui.label("Unknown parents count as unrelated, so it may really be higher.", style: look.muted)
    ui.label("↑↓ scroll  Esc close", style: look.muted)
    if ui.is_pressed(:escape) or ui.is_pressed(:enter) { app.close_dialog() }
  })
}

// The shared ancestors come first, and then the charts.
fn show_details(app: App) {
  season = app.plan.season
  links: [Link] = if app.pair is some(pair) { pair.links } else { [] }
  shared = Set.of(links.map(link => link.ancestor))
  var chart = List<ChartLine>()
  if app.selected_cow() is some(cow) { add_chart(edit chart, season, season.herd.cows[cow]) }
  if app.lane() is some(bull) { add_chart(edit chart, season, season.herd.bulls[bull]) }

  ui.scroll_list("details", 1 + links.size + chart.size, row => {
    if row == 0 {
      Pairing(app).show_link_heading()
    } else if row <= links.size {
      link = links[row - 1]
      show_link(link, () => name_label.show(season.animal(link.ancestor), :with_id_if_cut))
    } else {
      show_chart_line(season, chart[row - 1 - links.size], shared)
    }
  })
}

data ChartLine { start: Text = "", animal: Size? = none }

fn add_chart(edit lines: List<ChartLine>, season: Season, animal: Size) {
  lines.push(ChartLine {})
  lines.push(ChartLine { animal })
  add_branches(edit lines, season, animal, "", chart_generations)
}

fn add_branches(
  edit lines: List<ChartLine>,
  season: Season,
  child: Size,
  indent: Str,
  generations: Int,
) {
  animal = season.animal(child)
  for (branch, below, parent) in [("├ sire", "│   ", animal.sire), ("└ dam ", "    ", animal.dam)] {
    known = parent else {
      lines.push(ChartLine { start: "{indent}{branch} unknown" })
      continue
    }

    lines.push(ChartLine { start: "{indent}{branch} ", animal: known })
    if generations > 1 {
      add_branches(edit lines, season, known, "{indent}{below}", generations - 1)
    }
  }
}

fn show_chart_line(season: Season, line: ChartLine, shared: Set<Size>) {
  animal = line.animal else return ui.label(line.start)
  mark = if shared.has(animal) { "  ◆ shared" } else { "" }
  name_label.show(season.animal(animal), :with_id, line.start, mark)
}
