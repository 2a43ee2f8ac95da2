import ./board { Lane }
import ./csv_file { BadFile }
import ./herd { Herd }
import ./sample
import ./sample_boards { LaneNumber }

fn restored(rows: Str) -> Restored {
  plan = sample.empty_plan()
  restore("bull,cow,limit %\n{rows}", plan.season, plan.board)
}

test "the lists are grouped by bull, and mark a calf that's over the limit" {
  plan = sample.empty_plan()
  board = plan.board.arranged([1, none, 0]) else panic("they fit")
  expect write(plan.season, board) == """
    \u{feff}bull,bull name,cow,cow name,calf inbreeding %,over limit,limit %,pinned,barred bulls
    1,Abe,5,Cat,0,,6.25,,
    2,Ben,3,Ann,0,,6.25,,
    ,,4,Bea,,,6.25,,

    """
  close = plan.board.arranged([none, 1, none]) else panic("she fits")
  expect write(plan.season, close).contains("\n2,Ben,4,Bea,12.5,yes,6.25,,\n")
}

test "a calf that's exactly at the limit isn't marked in the lists" {
  season = sample.empty_plan().season
  board = season.empty_board(125_000_000).arranged([0, 1, none]) else panic("they fit")
  expect write(season, board).contains("\n1,Abe,3,Ann,25,yes,12.5,,\n2,Ben,4,Bea,12.5,,12.5,,\n")
}

test "rows that no longer fit the herd are reported" {
  found = restored("2,3,12.5\n2,4,\n7,5,12.5\n1,8,12.5\n")
  expect found.board.places == [1, none, none] and found.board.limit == 125_000_000
  expect found.notices == [
    "4 is waiting, since 2 has no room for her.",
    "5 is waiting, since 7 isn't one of this season's bulls.",
    "8 is in the pasture lists, but isn't one of this season's cows.",
  ]
}

// In the sample herd, 3, 4 and 5 are this season's cows, 8 is an old one, and 0 and 6 are
// strangers.
type Id = Int where 0 <= it <= 9

test "lists are only taken over if a save would keep one of their cows" (rows: List<(Id, Id)>) {
  var text = "", cows = List<Int>()
  for (bull, cow) in rows.first_items(4) {
    if cows.has(cow) { continue }
    cows.push(cow)
    text.add("{bull},{cow},5\n")
  }

  if cows.is_empty() or cows.any(cow => cow is 3..=5) {
    expect restored(text) succeeds
  } else {
    expect restored(text) fails BadFile { .. }
  }
}

test "lists that contradict themselves are refused" {
  (rows, expected) = each(
    ("1,3,5\n2,3,5\n", "line 3: 3 is listed twice"),
    ("1,x,5\n2,X,5\n", "line 3: X is listed twice"),
    ("1,3,5\n2,4,6\n", "line 3: the limit isn't the same as on the rows above"),
    ("1,3,500\n", "line 2: the limit has to be a percentage from 0 to 100"),
    ("1,3,\"1,2,5\"\n", "line 2: the limit has to be a percentage from 0 to 100"),
    ("1,,5\n", "line 2: the cow is missing"),
  )
  expect restored(rows) fails BadFile { message: expected }
}

test "the limit may have a decimal comma, on some rows or all" (limit: Chance) {
  with_point = chance.exact_percent(limit)
  with_comma = with_point.replace(".", ",") + each("", " %")
  expect restored("1,3,\"{with_comma}\"\n").board.limit == limit
  expect restored("1,3,{with_point}\n1,4,\"{with_comma}\"\n").board.limit == limit
}

test "a column of someone's own is refused, for a note in it or else for its heading" {
  plan = sample.empty_plan()
  start = "bull,cow,limit %,Notes\n2,3,5, \n"
  expect restore(start, plan.season, plan.board) fails BadFile {
    message: "line 1: a save would lose the heading of column 4, \"Notes\"",
  }

  expect restore("{start}1,5,5,lame\n", plan.season, plan.board) fails BadFile {
    message: "line 3: a save would lose what's in the column \"notes\"",
  }
}

test "a note isn't overlooked because its column has the same heading as another" {
  plan = sample.empty_plan()
  heading = each("notes", "cow name", "over limit", "pinned", "barred bulls")
  lists = "bull,cow,limit %,{heading},{heading}\n2,3,5,lame,\n"
  expect restore(lists, plan.season, plan.board) fails BadFile { .. }
}

type ListLine = Size where it < 4
type ListColumn = Size where it < 10

// The sample herd's lists as a save writes them: the headings, and then three waiting cows.
fn saved_cells() -> List<List<Text>> {
  plan = sample.empty_plan()
  csv.rows(write(plan.season, plan.board), ',') catch _ { panic("a save writes CSV") }
}

fn problem_with(cells: [List<Text>]) -> Text? {
  plan = sample.empty_plan()
  text = cells.map(row => row.join(",")).join("\n")
  _ = restore(text, plan.season, plan.board) catch e { return e.message }
  none
}

test "lists with extra columns are refused just when there's something in one, on any line" (
  first: ListColumn,
  typed: List<(ListLine, Bool)>,
  blanks: [Bool; 4],
) {
  var cells = saved_cells()
  for line, is_space in blanks {
    for _ in 0..2 {
      cells[line].insert(first, if is_space { " " } else { "" })
    }
  }

  notes =
    typed.first_items(3).map(((line, is_second)) => (line, first + if is_second { 1 } else { 0 }))
  for (line, column) in notes { cells[line][column] = "note {Char(u8('a' + column))}" }
  problem = problem_with(cells)
  expect (problem is none) == notes.is_empty()
  if problem is some(message) {
    expect notes.any(((line, column)) => {
      heading = cells[0][column].trim()
      message.starts_with("line {line + 1}: ")
        and message.contains(if heading.is_empty() { "column {column + 1}" } else { heading })
    })
  }
}

test "stray quotes can't hide what's in an extra column" {
  var cells = saved_cells()
  for edit row in cells { row.push("") }
  cells[each(0..4)][9] = "lame"
  (top, column) = (each(0..3), each(0..9))
  cells[top][column] = "\""
  cells[each(top + 1..4)][column] = "\""
  expect problem_with(cells) is not none
}

// What may become of a row, in lists whose first row has filled Ben's lane.
table Fate  | bull: Str | cow: Str {
  placed    | "1"       | "4"
  waiting   | ""        | "4"
  no_room   | "2"       | "4"
  bull_gone | "7"       | "4"
  cow_gone  | "1"       | "8"
  no_cow    | ""        | ""
}

// Restores lists that have `typed` in this column of line 3.
fn restored_with(fate: Fate, column: Str, typed: Str) -> Restored {
  var file = csv.Writer.for_programs(',')
  file.write_row(["bull", "cow", "limit %", column])
  file.write_row(["2", "3", "5", ""])
  file.write_row([fate.bull, fate.cow, "5", typed])
  plan = sample.empty_plan()
  restore(file.take_text(), plan.season, plan.board)
}

fn expect_refusal(fate: Fate, column: Str, typed: Str) {
  _ = restored_with(fate, column, typed) catch e {
    expect e.message.starts_with("line 3: ") and e.message.contains("\"{column}\"")
    return
  }

  panic("a save would wipe out {typed}")
}

test "words in place of a figure or a yes are refused, on any row" (
  fate: Fate,
  start: Text,
  end: Text,
) {
  column = each("over limit", "calf inbreeding %", "pinned")
  word = each("lame", "NaN", "inf", "?", "хромая")
  expect_refusal(fate, column, "{start}{word}{end}")
}

test "a note is refused even if it looks like what belongs there" {
  (column, notes): (Str, List<Text>) = each(
    ("over limit", ["yes?", "no bull", "not", "yes no", "y", "-", "0", "6.25"]),
    ("pinned", ["yes?", "y", "*", "1", "true"]),
    (
      "calf inbreeding %",
      ["yes", "no", "3 May", "3.5.27", "3/5", "3-5", "1 2", "5%%", "%", "-", "e"],
    ),
  )
  expect_refusal(each(Fate.all), column, each(notes))
}

test "a figure in any spreadsheet's form, or a yes or no, changes nothing" (
  fate: Fate,
  whole: u8,
  places: u64?,
  exponent: u8?,
) {
  if fate is :no_cow { return }
  blank = restored_with(fate, "over limit", "")
  var figure = "{whole}"
  if places is some(digits) { figure.add("{each(".", ",")}{digits}") }
  if exponent is some(power) { figure.add("{each("E", "e")}-{power.zero_pad(2)}") }
  figure.add(each("", "%", " %", "\u{a0}%"))
  expect restored_with(fate, "calf inbreeding %", figure) == blank
  for answer in ["yes", "no", "YES", " No "] {
    expect restored_with(fate, "over limit", answer) == blank
  }
}

// Returns none if the herd file refuses these ids.
fn season_with(ids: [Text; 6], name: Str) -> Season? {
  // With this many more columns, no id or name can be taken for the work of a stray quote.
  blanks = List<Text>.filled(ids.sum(id => id.count(",")) + name.count(",") + 1, "")
  var file = csv.Writer.for_programs(',')
  headings_of_herd: List<Text> = ["id", "name", "sire", "dam", "role", "capacity"]
  file.write_row(headings_of_herd + blanks)
  for at, id in ids {
    cells: List<Text> = [id, name, "", "", if at < 3 { "bull" } else { "cow" }, "3"]
    file.write_row(cells + blanks)
  }

  Season.new(Herd.read(file.take_text())) catch _ { return none }
}

fn expect_round_trip(season: Season, places: List<Lane>, limit: Chance) {
  board = season.empty_board(limit).arranged(places) else panic("each bull takes all three")
  found = restore(write(season, board), season, season.empty_board(0))
  expect found.board.places == places and found.board.limit == limit and found.notices.is_empty()
}

test "ids that a spreadsheet would change or run are read back" {
  season =
    season_with(["007", "=1+1", "'x", "3-4", "a;b,\"c\"", "'007"], "@Zoë") else panic("they differ")
  expect_round_trip(season, [0, 1, 2], 0)
}

test "semicolons in the names aren't taken for the separator" {
  season = season_with(["1", "2", "3", "4", "5", "6"], ";\n;a") else panic("the herd is valid")
  expect_round_trip(season, [0, 1, none], 0)
}

test "lists open again even if a name in them looks like a row that stray quotes have hidden" {
  name = "{",".repeat(9)}\n{",".repeat(9)}"
  season = season_with(["1", "2", "3", "4", ",,,,,\r5", "6"], name) else panic("the herd is valid")
  expect_round_trip(season, [0, 1, none], 0)
}

test "saved lists open again whatever their figures are" (
  calves: [[Chance; 3]; 3],
  lanes: [LaneNumber; 3],
  limit: Chance,
) {
  season = season_with(["1", "2", "3", "4", "5", "6"], "") else panic("the herd is valid")
  empty = Board.new(calves.map(row => copy row[..]), [3, 3, 3], limit)
  board = empty.arranged(lanes.map(lane => Size.of(lane - 1))) else panic("they fit")
  saved = write(season, board)
  expect write(season, restore(saved, season, empty).board) == saved
}

test "any board is read back as it was saved" (
  starts: [Text; 6],
  name: Text,
  lanes: [LaneNumber; 3],
  limit: Chance,
) {
  season = season_with(
    [
      "{starts[0]}1",
      "{starts[1]}2",
      "{starts[2]}3",
      "{starts[3]}4",
      "{starts[4]}5",
      "{starts[5]}6",
    ],
    name,
  ) else panic("the ids differ")
  expect_round_trip(season, lanes.map(lane => Size.of(lane - 1)), limit)
}

fn restored_with_decisions(rows: Str, season: Season) -> Restored {
  restore("bull,cow,pinned,barred bulls,limit %\n{rows}", season, season.empty_board(0))
}

test "a pinned cow whose row can't be followed waits unpinned, and keeps her bars" {
  found = restored_with_decisions(
    "7,3,yes,1,\n2,5, Yes ,,\n2,4,yes,x;1;X;;1,\n",
    sample.empty_plan().season,
  )
  expect found.board.places == [none, none, 1] and found.board.pins == [false, false, true]
  expect found.board.bars.value == [[true, false], [true, false], [false, false]]
  expect found.board.absent_bars.value == [[], ["x"], []]
  expect found.notices == [
    "3 is waiting and unpinned, since 7 isn't one of this season's bulls.",
    "x isn't one of this season's bulls, but stays barred from 4.",
    "4 is waiting and unpinned, since 2 has no room for her.",
  ]
}

data DrawnRow { lane: LaneNumber, is_pinned: Bool, bars: [Bool; 2] }

// In the sample herd, bull 1 takes two cows, bull 2 takes one, and there's no bull 3.
test "a cow gets her row's bull just when he's here, unbarred and not filled by those ahead of her" (
  rows: [DrawnRow; 3],
) {
  // The rows are in the reverse of the herd's order, so it's the file's order that counts.
  var text = ""
  for at, row in rows {
    bull: Text = if row.lane == 0 { "" } else { "{row.lane}" }
    barred = [1, 2].filter(id => row.bars[id - 1]).map(id => "{id}").join(";")
    text.add("{bull},{5 - at},{yes_or_blank(row.is_pinned)},{barred},\n")
  }

  found = restored_with_decisions(text, sample.empty_plan().season)
  var refused = 0
  for at, row in rows {
    rivals = [0, 1, 2].count(other => {
      rival = rows[other]
      is_ahead = if rival.is_pinned == row.is_pinned { other < at } else { rival.is_pinned }
      is_ahead and rival.lane == row.lane and row.lane is 1 | 2 and not rival.bars[row.lane - 1]
    })

    is_followed = match row.lane {
      0 => true
      1 => not row.bars[0] and rivals < 2
      2 => not row.bars[1] and rivals < 1
      else => false
    }

    cow = 2 - at
    expect found.board.places[cow] == if is_followed { Size.of(row.lane - 1) } else { none }
    expect found.board.pins[cow] == (row.is_pinned and is_followed)
    expect found.board.bars[cow] == row.bars[..]
    if not is_followed { refused += 1 }
  }

  expect found.notices.size == refused
}

test "a bar outlasts a season without its bull" {
  with_him = season_with(["A", "B;1", "C", "4", "5", "6"], "") else panic("they differ")
  without_him = season_with(["A", "D", "C", "4", "5", "6"], "") else panic("they differ")
  saved = write(without_him, restored_with_decisions(`,4,,b\;1;c,`, without_him).board)
  expect saved.contains(`"C;b\;1"`)
  found = restore(saved, with_him, with_him.empty_board(0))
  expect found.board.bars[0] == [false, true, true] and found.notices.is_empty()
}

test "a bull is still barred if someone adds an id beside the mark that a save gave his" {
  season = season_with(["007", "B2", "B3", "4", "5", "6"], "") else panic("they differ")
  expect write(season, restored_with_decisions(",4,,007,", season).board).contains(`"'007"`)
  found = restored_with_decisions(",4,,{each("'007;B2", "B2; '007")},", season)
  expect found.board.bars[0] == [true, true, false] and found.notices.is_empty()
}

test "a barred id can't run as a formula, wherever a spreadsheet splits the row" {
  season = season_with(["A", "B", "C", "4", "5", "6"], "") else panic("they differ")
  formula = each("=1+1", "@x", "+x", "-x")
  saved = write(season, restored_with_decisions(",4,,A;{formula},", season).board)
  expect saved.contains("A;'{formula}")
}

test "ids that are harmless apart can't make a formula together" {
  season = season_with(["-5", "B2", "C", "4", "5", "6"], "") else panic("they differ")
  saved = write(season, restored_with_decisions(",4,,B2;-5,", season).board)
  expect saved.contains("'-5;B2")
}

// These mean something to a list of ids, to CSV or to a spreadsheet.
const awkward_parts: List<Text> = [
  "",
  ";",
  `\`,
  "\"",
  "'",
  ",",
  "=",
  "-",
  "+",
  "@",
  " ",
  "\t",
  "\n",
  "0",
  "7",
  "é",
  "E",
]

fn awkward_id(picks: [u8; 3], number: Int) -> Text {
  parts = picks.map(pick => copy awkward_parts[pick % awkward_parts.size])
  copy unicode.trim("{parts[0]}{parts[1]}{number}{parts[2]}")
}

test "places, pins and bars are read back as they were saved, whatever the ids" (
  picks: [[u8; 3]; 6],
  gone: [[u8; 3]; 2],
  cows: [(LaneNumber, Bool, [Bool; 3], [Bool; 2]); 3],
) {
  var herd_ids = [Text(); 6]
  for at, drawn in picks { herd_ids[at] = awkward_id(drawn, at + 1) }
  season = season_with(herd_ids, "") else panic("the ids differ")
  var board = season.empty_board(62_500_000), notices = 0
  for cow, (lane, is_pinned, bars, absent) in cows {
    board = board.with_move(cow, Size.of(lane - 1)) else panic("each bull takes all three")
    for bull, is_set in bars { expect board.set_bar(cow, bull, is_set) }
    ids = [0, 1].filter(at => absent[at]).map(at => awkward_id(gone[at], at + 8))
    board.set_absent_bars(cow, ids)
    board.set_pin(cow, is_pinned)
    notices += ids.size
  }

  found = restore(write(season, board), season, season.empty_board(0))
  expect found.board == board and found.notices.size == notices
}
