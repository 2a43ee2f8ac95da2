// The pasture lists as a CSV file: a row for each cow, grouped by bull, with waiting cows last.
import csv
import unicode
import ./board { Board, Lane }
import ./chance { Chance }
import ./csv_file { BadFile, Reader, Row }
import ./id_list
import ./list_columns { Column, headings, required_headings }
import ./losses
import ./season { Season }

pub fn write(season: Season, board: Board) -> Text {
  var writer = csv.Writer.for_people(',', Column.all.map(column => column.format), line_ending: :lf)

  // Without this mark, Excel garbles any name that isn't ASCII.
  var text = "\u{feff}{line_of(edit writer, headings)}"
  for cow in cows_by_lane(board) {
    barred = barred_ids(season, board, cow)
    cells = Column.all.map(column => cell_for(column, season, board, cow, barred))
    text.add(line_with_ids(edit writer, cells, barred))
  }

  text
}

fn cows_by_lane(board: Board) -> List<Size> {
  var cows = List<Size>()
  for bull in 0..board.capacities.size { cows += board.cows_in(bull) }
  cows + board.cows_in(none)
}

// A waiting cow has no bull and no calf, so those cells are blank.
fn cell_for(column: Column, season: Season, board: Board, cow: Size, barred: [Text]) -> Text {
  match column {
    :bull => season.bull(board.places[cow] else return "").id
    :bull_name => season.bull(board.places[cow] else return "").name
    :cow => season.cow(cow).id
    :cow_name => season.cow(cow).name
    :calf_inbreeding => chance.exact_percent(board.calf_of(cow) else return "")
    :over_limit => yes_or_blank(board.is_over_limit(cow))
    :limit => chance.exact_percent(board.limit)
    :pinned => yes_or_blank(board.pins[cow])
    :barred_bulls => id_list.write(barred)
  }
}

fn yes_or_blank(is_so: Bool) -> Text {
  if is_so { "yes" } else { "" }
}

fn barred_ids(season: Season, board: Board, cow: Size) -> List<Text> {
  var ids = List<Text>()
  for bull, is_barred in board.bars[cow] {
    if is_barred { ids.push(season.bull(bull).id) }
  }

  ids + board.absent_bars[cow]
}

fn line_of(edit writer: csv.Writer, cells: [Text]) -> Text {
  writer.write_row(cells)
  writer.take_text()
}

// The writer quotes a whole row that has a semicolon, in case a spreadsheet splits it there. That
// isn't needed if each id would be safe as a cell of its own, with no quotes and no mark.
fn line_with_ids(edit writer: csv.Writer, cells: [Text], ids: [Text]) -> Text {
  if ids.size > 1 {
    apart = line_of(edit writer, cells[..Int(Column.barred_bulls)] + ids)
    if not apart.contains("\"") and not apart.contains("'") { return "{cells.join(",")}\n" }
  }

  line_of(edit writer, cells)
}

// `notices` says which rows couldn't be followed.
pub data Restored { board: Board, notices: List<Text> }

// Puts the cows of an empty board where the file has them, and takes the pins, the bars and the
// limit from it. The herd may have changed since it was saved, so a row that no longer fits is
// reported.
pub fn restore(bytes: [u8], season: Season, empty: Board) -> Restored {
  // Whatever the file says, the figures and the capacities are still the herd's.
  claim if succeeds {
    result.board.calves.value == empty.calves.value and result.board.capacities == empty.capacities
  }

  cows = numbers_by_id(season, season.herd.cows)
  bulls = numbers_by_id(season, season.herd.bulls)
  rows = read_rows(bytes, cows)

  var board = empty, notices = List<Notice>()
  entries = entries_in(rows, cows, edit notices)

  // Bars come first since they rule out places, and pins last since they hold a cow where she is.
  for entry in entries { restore_bars(edit board, entry, bulls, edit notices) }
  places = places_for(board, entries, bulls, edit notices)
  var placed = board.arranged(places) else panic("each cow has a free place with an unbarred bull")
  restore_pins(edit placed, entries)
  if limit_in(rows) is some(limit) { placed.limit = limit }
  Restored { board: placed, notices: in_file_order(notices) }
}

data Notice { line: Size, text: Text }

fn in_file_order(take notices: List<Notice>) -> List<Text> {
  notices.sort_by(notice => notice.line)
  notices.map(notice => copy notice.text)
}

// Fails unless these are this herd's lists, with nothing in them that a save would lose.
fn read_rows(bytes: [u8], cows: Map<Text, Size>) -> List<Row> {
  // Saved lists have to open again, whatever text their cells were given. A save writes no stray
  // quote and no extra column, so a file that has one may have the other.
  file = Reader.open(bytes, required_headings, headings, :if_it_has_an_extra_column)
  rows = losses.rows_with_nothing_extra(file)
  var listed = Set<Text>()
  for row in rows {
    losses.check_for_notes(row)
    cow_id = id_in(row, :cow)
    if cow_id.is_empty() { fail row.problem("the cow is missing") }
    if not listed.add(unicode.name_key(cow_id)) { fail row.problem("{cow_id} is listed twice") }
  }

  if not listed.is_empty() and not listed.any(key => cows.has(key)) {
    fail BadFile {
      message: "it has none of this season's cows, so it may be another herd's. Name another file after the herd file",
    }
  }

  rows
}

// One of this season's cows, with her row and her id as it's spelled there.
data Entry { cow: Size, id: Text, row: read Row }

// Leaves out the rows of any other cows.
fn entries_in(rows: [Row], cows: Map<Text, Size>, edit notices: List<Notice>) -> List<Entry> {
  var entries = List<Entry>()
  for row in rows {
    id = id_in(row, :cow)
    if cows.get(unicode.name_key(id)) is some(cow) {
      entries.push(Entry { cow, id, row })
    } else {
      text = "{id} is in the pasture lists, but isn't one of this season's cows."
      notices.push(Notice { line: row.line, text })
    }
  }

  entries
}

// Gives a waiting cow the bars in her row, even those on bulls who aren't here this season.
fn restore_bars(
  edit board: Board,
  entry: Entry,
  bulls: Map<Text, Size>,
  edit notices: List<Notice>,
) {
  var absent = List<Text>(), seen = Set<Text>()
  for id in id_list.read(id_in(entry.row, :barred_bulls)) {
    // A save writes a lone 007 as '007, and the mark is still there once someone adds an id to it.
    key = unicode.name_key(id)
    if (bulls.get(key) else bulls.get(csv.unescape_formula(key))) is some(bull) {
      if not board.set_bar(entry.cow, bull, true) { panic("no cow is pinned yet") }
    } else if seen.add(key) {
      text = "{id} isn't one of this season's bulls, but stays barred from {entry.id}."
      notices.push(Notice { line: entry.row.line, text })
      absent.push(id)
    }
  }

  board.set_absent_bars(entry.cow, absent)
}

// Pinned cows get their bull's places first. A cow who can't have her bull is left waiting.
fn places_for(
  board: Board,
  entries: [Entry],
  bulls: Map<Text, Size>,
  edit notices: List<Notice>,
) -> List<Lane> {
  var places = board.places, room = copy board.capacities
  for entry in entries.sorted_by(entry => not is_pinned(entry.row)) {
    bull_id = id_in(entry.row, :bull)
    if bull_id.is_empty() { continue }
    bull = bulls.get(unicode.name_key(bull_id))
    places[entry.cow] = take_place(edit room, bull, board.bars[entry.cow]) catch e {
      state = if is_pinned(entry.row) { "waiting and unpinned" } else { "waiting" }
      text = "{entry.id} is {state}, since {bull_id} {e.reason}."
      notices.push(Notice { line: entry.row.line, text })
      continue
    }
  }

  places
}

table NoPlace | reason: Str {
  gone        | "isn't one of this season's bulls"
  barred      | "is barred from her"
  full        | "has no room for her"
}

// Takes one of the bull's places for a cow who has these bars.
fn take_place(edit room: [Size], found: Size?, bars: [Bool]) -> Size {
  bull = found else fail NoPlace.gone
  if bars[bull] { fail NoPlace.barred }
  if room[bull] == 0 { fail NoPlace.full }
  room[bull] -= 1
  bull
}

// A cow is only pinned if she's where her row has her.
fn restore_pins(edit board: Board, entries: [Entry]) {
  for entry in entries {
    if not is_pinned(entry.row) { continue }
    if board.places[entry.cow] is not none or id_in(entry.row, :bull).is_empty() {
      board.set_pin(entry.cow, true)
    }
  }
}

fn is_pinned(row: Row) -> Bool { unicode.name_key(cell_in(row, :pinned)) == "yes" }

fn cell_in(row: Row, column: Column) -> Str { row.cell(column.heading) }

fn id_in(row: Row, column: Column) -> Text { csv.unescape_formula(cell_in(row, column)) }

fn numbers_by_id(season: Season, animals: [Size]) -> Map<Text, Size> {
  var numbers = Map<Text, Size>()
  for number, animal in animals { numbers[unicode.name_key(season.animal(animal).id)] = number }
  numbers
}

// A row that's been added by hand may leave the limit blank, and a spreadsheet may have given it a
// decimal comma.
fn limit_in(rows: [Row]) -> Chance? {
  var found: Chance? = none
  for row in rows {
    cell = cell_in(row, :limit)
    if cell.is_empty() { continue }
    limit = chance.read_percent(cell.replace(",", "."))
      else fail row.problem("the limit has to be a percentage from 0 to 100")

    if found is some(earlier) and earlier != limit {
      fail row.problem("the limit isn't the same as on the rows above")
    }

    found = limit
  }

  found
}
