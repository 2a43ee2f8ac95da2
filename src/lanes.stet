// Draws the lanes, side by side.
import extra/term_ui as ui
import extra/tui { Style, display_width }
import ./app { App, lane_at }
import ./board { Lane }
import ./look
import ./name_label
import ./names

const narrowest_lane = 20
const border_columns = 2

// After a cow's name come a mark or a blank, and then her calf's figure, as wide as `100.00%!`.
const mark_columns = 1
const figure_columns = 8
const beside_a_name = border_columns + mark_columns + figure_columns

pub fn show(app: App) {
  ui.with_size((columns, _) => {
    lane_width = max(narrowest_lane, app.name_columns + beside_a_name)
    (first, end) = page(app.column, app.column_count(), max(columns / lane_width, 1))
    ui.row(height: :fill, () => {
      for column in first..end { show_lane(app, column, columns / (end - first)) }
    })

    if end - first < app.column_count() {
      ui.row(() => {
        ui.label(if first > 0 { " ← {first} more" } else { "" }, style: look.muted, width: :fill)
        if end < app.column_count() {
          ui.label("{app.column_count() - end} more → ", style: look.muted)
        }
      })
    }
  })
}

// Returns the range of items to draw, in which the selected one is as near the middle as it can be.
fn page(selected: Size, count: Size, room: Size) -> (Size, Size) {
  first = (selected - room / 2).clamp(0, max(count - room, 0))
  (first, min(first + room, count))
}

// The lane is `width` columns wide, or one more.
fn show_lane(app: App, column: Size, width: Int) {
  lane = lane_at(column)
  cows = app.plan.board.cows_in(lane)
  has_cursor = column == app.column
  border = if has_cursor { look.accent } else { look.muted }
  ui.panel(
    title(app, lane, width - look.beside_a_title),
    width: :fill,
    height: :fill,
    border_style: border,
    () => {
      show_heading(app, lane, cows.size, width - border_columns)
      ui.with_size((_, rows) => {
        room = if cows.size > rows { max(rows - 1, 1) } else { rows }
        (first, end) = page(if has_cursor { app.row } else { 0 }, cows.size, room)
        for row in first..end {
          show_cow(app, cows[row], has_cursor and row == app.row, width)
        }

        if end - first < cows.size {
          ui.label("↑ {first}  ↓ {cows.size - end}", style: look.muted, align: :center)
        }
      })
    },
  )
}

fn title(app: App, lane: Lane, columns: Int) -> Text {
  bull = lane else return "0 Waiting"
  number = "{bull + 1} "
  number + names.fit(app.plan.season.bull(bull), columns - number.size, :unchecked)
}

fn show_heading(app: App, lane: Lane, cows: Size, columns: Int) {
  bull = lane else return ui.label(cows.with_noun("cow", "cows"), style: look.muted)
  capacity = app.plan.board.capacities[bull]
  var count = "{cows}/{capacity}" + if cows == capacity { " full" } else { "" }
  var (preview, style) = preview_of(app, bull) else return ui.label(count, style: look.muted)

  // A tight heading gives up the blank after the figure, and then the word that the count implies.
  if display_width("{count} {preview}") > columns { preview = preview.trim_end() }
  if display_width("{count} {preview}") > columns { count = count.trim_suffix(" full") }
  ui.row(gap: 1, () => {
    ui.label(count, style: look.muted, width: :fill)
    ui.label(preview, style: style)
  })
}

// Returns what the selected cow's calf would be in this lane, unless the bull is barred.
fn preview_of(app: App, bull: Size) -> (Text, Style)? {
  cow = try app.selected_cow()
  if app.plan.board.bars[cow][bull] { return ("▸ barred ", look.alarm) }
  (calf, limit) = (app.plan.board.calves[cow][bull], app.plan.board.limit)
  ("▸ {look.marked_percent(calf, limit)}", look.calf_style(calf, limit))
}

fn show_cow(app: App, cow: Size, has_cursor: Bool, lane_width: Int) {
  (animal, board) = (app.plan.season.cow(cow), app.plan.board)
  (is_pinned, has_unknown_parent) = (board.pins[cow], animal.parents().size < 2)
  ui.row(style: Style { reverse: has_cursor }, () => {
    if app.carried == cow { ui.label("» ", style: look.accent) }
    name_label.show(animal, :unchecked)
    if is_pinned { ui.label("*", style: look.strong) }
    if has_unknown_parent { ui.label("?", style: look.muted) }
    if not is_pinned and not has_unknown_parent { ui.label(" ") }
    if board.calf_of(cow) is some(calf) {
      style = look.calf_style(calf, board.limit)

      // A second mark takes the blank before the figure, sooner than take room from the name.
      is_tight = display_width(animal.label()) + beside_a_name >= lane_width
      width = if is_pinned and has_unknown_parent and is_tight {
        figure_columns - mark_columns
      } else {
        figure_columns
      }

      ui.label(look.marked_percent(calf, board.limit).pad_start(width), style: style)
    }
  })
}
