// The pasture lists as a CSV file: a row for each cow, grouped by bull, with waiting cows last.
import csv
import unicode
import ./board { Board }
import ./chance { Chance }
import ./csv_file { BadFile, Reader, Row }
import ./id_list
import ./losses
import ./season { Season }

pub const headings: List<Text> = [
  "bull", "bull name", "cow", "cow name", "calf inbreeding %", "over limit", "limit %", "pinned",
  "barred bulls",
]

// Ids and names are marked as text, so that a spreadsheet won't change them.
const formats: List<csv.ColumnFormat> = [
  :words,
  :words,
  :words,
  :words,
  :general,
  :general,
  :general,
  :general,
  :words,
]

pub fn write(season: Season, board: Board) -> Text {
  var writer = csv.Writer.for_people(',', formats, line_ending: :lf)

  // Without this mark, Excel garbles any name that isn't ASCII.
  var text = "\u{feff}{line_of(edit writer, headings)}"
  limit = chance.exact_percent(board.limit)
  for bull in 0..board.capacities.size {
    sire = season.bull(bull)
    for cow in board.cows_in(bull) {
      dam = season.cow(cow)
      calf = chance.exact_percent(board.calves[cow][bull])
      (over, pinned) = (yes_or_blank(board.is_over_limit(cow)), yes_or_blank(board.pins[cow]))
      cells: List<Text> = [sire.id, sire.name, dam.id, dam.name, calf, over, limit, pinned]
      text.add(line_with_ids(edit writer, cells, barred_ids(season, board, cow)))
    }
  }

  for cow in board.cows_in(none) {
    dam = season.cow(cow)
    cells: List<Text> = ["", "", dam.id, dam.name, "", "", limit, yes_or_blank(board.pins[cow])]
    text.add(line_with_ids(edit writer, cells, barred_ids(season, board, cow)))
  }

  text
}

fn yes_or_blank(is_so: Bool) -> Text {
  if is_so { "yes" } else { "" }
}

fn barred_ids(season: Season, board: Board, cow: Size) -> List<Text> {
  var ids = List<Text>()
  for bull, is_barred in board.bars[cow] {
    if is_barred { ids.push(season.bull(bull).id) }
  }

  ids + board.absent_bars[cow]
}

fn line_of(edit writer: csv.Writer, cells: [Text]) -> Text {
  writer.write_row(cells)
  writer.take_text()
}

// The writer quotes a whole row that has a semicolon, in case a spreadsheet splits it there. That
// isn't needed if each id would be safe as a cell of its own, with no quotes and no mark.
fn line_with_ids(edit writer: csv.Writer, cells: [Text], ids: [Text]) -> Text {
  row = cells + [id_list.write(ids)]
  if ids.size > 1 {
    apart = line_of(edit writer, cells + ids)
    if not apart.contains("\"") and not apart.contains("'") { return "{row.join(",")}\n" }
  }

  line_of(edit writer, row)
}

// `notices` says which rows couldn't be followed.
pub data Restored { board: Board, notices: List<Text> }

// Puts the cows of an empty board where the file has them, and takes the pins, the bars and the
// limit from it. The herd may have changed since it was saved, so a row that no longer fits is
// reported.
pub fn restore(bytes: [u8], season: Season, empty: Board) -> Restored {
  // Whatever the file says, the figures and the capacities are still the herd's.
  claim if succeeds {
    result.board.calves.value == empty.calves.value and result.board.capacities == empty.capacities
  }

  cows = numbers_by_id(season, season.herd.cows)
  bulls = numbers_by_id(season, season.herd.bulls)
  rows = read_rows(bytes, cows)

  var board = empty, places = empty.places, room = empty.capacities
  var pinned = List<Size>(), notices = List<(Size, Text)>()

  // Pinned cows get their bull's places first.
  for row in rows.sorted_by(row => not is_pinned(row)) {
    (cow_id, bull_id) = (id_in(row, "cow"), id_in(row, "bull"))
    cow = cows.get(unicode.name_key(cow_id)) else {
      notices.push(
        (row.line, "{cow_id} is in the pasture lists, but isn't one of this season's cows.")
      )
      continue
    }

    for id in restore_bars(edit board, cow, row, bulls) {
      notices.push(
        (row.line, "{id} isn't one of this season's bulls, but stays barred from {cow_id}.")
      )
    }

    if not bull_id.is_empty() {
      places[cow] = take_place(
        edit room,
        bulls.get(unicode.name_key(bull_id)),
        board.bars[cow],
      ) catch e {
        state = if is_pinned(row) { "waiting and unpinned" } else { "waiting" }
        notices.push((row.line, "{cow_id} is {state}, since {bull_id} {e.reason}."))
        continue
      }
    }

    if is_pinned(row) { pinned.push(cow) }
  }

  var placed = board.arranged(places) else panic("each cow has a free place with an unbarred bull")
  for cow in pinned { placed.set_pin(cow, true) }
  if limit_in(rows) is some(limit) { placed.limit = limit }
  Restored {
    board: placed,
    notices: notices.sorted_by(((line, _)) => line).map(((_, text)) => text),
  }
}

// Fails unless these are this herd's lists, with nothing in them that a save would lose.
fn read_rows(bytes: [u8], cows: Map<Text, Size>) -> List<Row> {
  // Saved lists have to open again, whatever text their cells were given. A save writes no stray
  // quote and no extra column, so a file that has one may have the other.
  file = Reader.open(bytes, ["bull", "cow", "limit %"], headings, :if_it_has_an_extra_column)
  rows = losses.rows_with_nothing_extra(file)
  var listed = Set<Text>()
  for row in rows {
    losses.check_for_notes(row)
    cow_id = id_in(row, "cow")
    if cow_id.is_empty() { fail row.problem("the cow is missing") }
    if not listed.add(unicode.name_key(cow_id)) { fail row.problem("{cow_id} is listed twice") }
  }

  if not listed.is_empty() and not listed.any(key => cows.has(key)) {
    fail BadFile {
      message: "it has none of this season's cows, so it may be another herd's. Name another file after the herd file",
    }
  }

  rows
}

fn is_pinned(row: Row) -> Bool { unicode.name_key(row.cell("pinned")) == "yes" }

// Gives a waiting cow the bars in her row, and returns the ids that aren't this season's bulls.
fn restore_bars(edit board: Board, cow: Size, row: Row, bulls: Map<Text, Size>) -> List<Text> {
  var absent = List<Text>(), seen = Set<Text>()
  for id in id_list.read(id_in(row, "barred bulls")) {
    // A save writes a lone 007 as '007, and the mark is still there once someone adds an id to it.
    key = unicode.name_key(id)
    if (bulls.get(key) else bulls.get(csv.unescape_formula(key))) is some(bull) {
      if not board.set_bar(cow, bull, true) { panic("no cow is pinned yet") }
    } else if seen.add(key) {
      absent.push(id)
    }
  }

  board.set_absent_bars(cow, absent)
  absent
}

table NoPlace | reason: Str {
  gone        | "isn't one of this season's bulls"
  barred      | "is barred from her"
  full        | "has no room for her"
}

// Takes one of the bull's places for a cow who has these bars.
fn take_place(edit room: [Size], found: Size?, bars: [Bool]) -> Size {
  bull = found else fail NoPlace.gone
  if bars[bull] { fail NoPlace.barred }
  if room[bull] == 0 { fail NoPlace.full }
  room[bull] -= 1
  bull
}

fn id_in(row: Row, column: Str) -> Text { csv.unescape_formula(row.cell(column)) }

fn numbers_by_id(season: Season, animals: [Size]) -> Map<Text, Size> {
  var numbers = Map<Text, Size>()
  for number, animal in animals { numbers[unicode.name_key(season.animal(animal).id)] = number }
  numbers
}

// A row that's been added by hand may leave the limit blank, and a spreadsheet may have given it a
// decimal comma.
fn limit_in(rows: [Row]) -> Chance? {
  var found: Chance? = none
  for row in rows {
    if row.cell("limit %").is_empty() { continue }
    limit = chance.read_percent(row.cell("limit %").replace(",", "."))
      else fail row.problem("the limit has to be a percentage from 0 to 100")

    if found is some(earlier) and earlier != limit {
      fail row.problem("the limit isn't the same as on the rows above")
    }

    found = limit
  }

  found
}
