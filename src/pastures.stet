// The pasture lists as a CSV file: a row for each cow, grouped by bull, with waiting cows last.
import csv
import unicode
import ./board { Board }
import ./chance { Chance }
import ./season { Season }
import ./sheet { BadFile, Row }

const headings: List<Text> = [
  "bull", "bull name", "cow", "cow name", "calf inbreeding %", "over limit", "limit %",
]

pub fn write(season: Season, board: Board) -> Text {
  var out = csv.Writer.for_people(',', [:words, :words, :words, :words], line_ending: :lf)
  out.write_row(headings)
  limit = chance.exact_percent(board.limit)
  for bull in 0..board.capacities.size {
    sire = season.bull(bull)
    for cow in board.cows_in(bull) {
      dam = season.cow(cow)
      calf = chance.exact_percent(board.calves[cow][bull])
      over: Text = if board.is_over_limit(cow) { "yes" } else { "" }
      out.write_row([sire.id, sire.name, dam.id, dam.name, calf, over, limit])
    }
  }

  for cow in board.cows_in(none) {
    out.write_row(["", "", season.cow(cow).id, season.cow(cow).name, "", "", limit])
  }

  // Without this mark, Excel garbles any name that isn't ASCII.
  "\u{feff}{out.take_text()}"
}

// `notices` says which rows couldn't be followed.
pub data Restored { board: Board, notices: List<Text> }

// Puts the cows of an empty board where the file has them, and takes the limit from it. The herd
// may have changed since it was saved, so a row that no longer fits is reported and passed over.
pub fn restore(bytes: [u8], season: Season, empty: Board) -> Restored {
  // Whatever the file says, the figures and the capacities are still the herd's.
  claim if succeeds {
    result.board.calves.value == empty.calves.value and result.board.capacities == empty.capacities
  }

  cows = numbers_by_id(season, season.herd.cows)
  bulls = numbers_by_id(season, season.herd.bulls)
  var places = empty.places, room = empty.capacities
  var notices = List<Text>(), listed = Set<Text>()
  rows = sheet.rows(bytes, ["bull", "cow", "limit %"], optional: headings)
  for row in rows {
    for column in row.filled_columns() {
      if is_note(column, row.cell(column)) {
        fail row.problem("a save would lose what's in the column \"{column}\"")
      }
    }

    (cow_id, bull_id) = (id_in(row, "cow"), id_in(row, "bull"))
    if cow_id.is_empty() { fail row.problem("the cow is missing") }
    if not listed.add(unicode.name_key(cow_id)) { fail row.problem("{cow_id} is listed twice") }
    cow = cows.get(unicode.name_key(cow_id)) else {
      notices.push("{cow_id} is in the pasture lists, but isn't one of this season's cows.")
      continue
    }

    if bull_id.is_empty() { continue }
    bull = bulls.get(unicode.name_key(bull_id)) else {
      notices.push("{cow_id} is waiting, since {bull_id} isn't one of this season's bulls.")
      continue
    }

    if room[bull] == 0 {
      notices.push("{cow_id} is waiting, since {bull_id} has no room for her.")
      continue
    }

    room[bull] -= 1
    places[cow] = bull
  }

  if not listed.is_empty() and not listed.any(key => cows.has(key)) {
    fail BadFile {
      message: "it has none of this season's cows, so it may be another herd's. Name another file after the herd file",
    }
  }

  var board = empty.arranged(places) else panic("each cow was given a free place")
  if limit_in(rows) is some(limit) { board.limit = limit }
  Restored { board, notices }
}

// Whether a cell that isn't blank holds something of a person's own, which a save would wipe out.
// A note in a name's column can't be told from a name that has changed.
fn is_note(column: Str, cell: Str) -> Bool {
  match column {
    "over limit" => unicode.name_key(cell)[..] is not "yes" | "no"
    "calf inbreeding %" => not is_figure(cell)
    else => not headings.has(column)
  }
}

// A spreadsheet may have rewritten a figure, as in 6,25 or 6.25% or 9.5E-05.
fn is_figure(cell: Str) -> Bool {
  unicode.trim(cell.trim_suffix("%")).replace(",", ".").to_float() is not none
}

fn id_in(row: Row, column: Str) -> Text { csv.unescape_formula(row.cell(column)) }

fn numbers_by_id(season: Season, animals: [Size]) -> Map<Text, Size> {
  var numbers = Map<Text, Size>()
  for number, animal in animals { numbers[unicode.name_key(season.animal(animal).id)] = number }
  numbers
}

// A row that's been added by hand may leave the limit blank, and a spreadsheet may have given it a
// decimal comma.
fn limit_in(rows: [Row]) -> Chance? {
  var found: Chance? = none
  for row in rows {
    if row.cell("limit %").is_empty() { continue }
    limit = chance.read_percent(row.cell("limit %").replace(",", "."))
      else fail row.problem("the limit has to be a percentage from 0 to 100")

    if found is some(earlier) and earlier != limit {
      fail row.problem("the limit isn't the same as on the rows above")
    }

    found = limit
  }

  found
}
