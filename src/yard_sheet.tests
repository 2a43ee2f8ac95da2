import csv
import ./csv_file { Reader }
import ./herd { Herd }
import ./list_columns
import ./losses
import ./pastures
import ./sample
import ./sample_boards { Decisions, Sketch }

fn sheet_for(herd_file: Str, places: List<Lane>, pinned: [Size] = []) -> Text {
  plan = sample.empty_plan(herd_file)
  var board = plan.board.arranged(places) else panic("the cows fit")
  for cow in pinned { board.set_pin(cow, true) }
  write(plan.season, board)
}

test "bulls come in lane order, and then the waiting cows" {
  expect sheet_for(sample.half_siblings_file, [none, 1, 0]) == """
    Breeding Group Lanes pasture sheet

    B1 Atlas: 1 cow
    [ ] C3 Clover

    B2 Boris: 1 cow
    [ ] C2 Bella (over the limit)

    Waiting: 1 cow
    [ ] C1 Amber

    """
}

test "an empty lane is left out, and a pin only shows on a waiting cow" {
  expect sheet_for(sample.half_siblings_file, [none, none, 1], pinned: [1, 2]) == """
    Breeding Group Lanes pasture sheet

    B2 Boris: 1 cow
    [ ] C3 Clover

    Waiting: 2 cows
    [ ] C1 Amber
    [ ] C2 Bella (held back)

    """
}

// A bull and two cows, whose ids and names all have `middle` in them.
fn herd_with(middle: Str) -> Text {
  var file = csv.Writer.for_programs(',')
  file.write_row(["id", "name", "sire", "dam", "role", "capacity"])
  file.write_row(["B{middle}1", "At{middle}las", "", "", "bull", "2"])
  file.write_row(["C{middle}1", "Am{middle}ber", "", "", "cow", ""])
  file.write_row(["C{middle}2", "Am{middle}ber", "", "", "cow", ""])
  file.take_text()
}

test "ids and names are whole and unmarked, with a space for each line break" {
  long = "0".repeat(200)
  (middle, shown) = each(
    ("\n", " "),
    ("\r", " "),
    ("\r\n", " "),
    ("\n\r", "  "),
    ("\n\n", "  "),
    ("\x0b\x0c", "  "),
    ("\u{85}\u{2028}\u{2029}", "   "),
    ("=é,;\"'", "=é,;\"'"),
    (long[..], long[..]),
  )
  expect sheet_for(herd_with(middle), [0, 0]) == """
    Breeding Group Lanes pasture sheet

    B{shown}1 At{shown}las: 2 cows
    [ ] C{shown}1 Am{shown}ber
    [ ] C{shown}2 Am{shown}ber

    """
}

const five_cows = """
  id,sire,dam,role,capacity
  B3,,,bull,3
  B1,,,bull,3
  B2,,,bull,3
  C5,,,cow,
  C1,,,cow,
  C4,,,cow,
  C2,,,cow,
  C3,,,cow,
  """

// Reads a sheet as a student would, checking each head count. Returns each cow's line without its
// box, after the heading that it's under.
fn read_back(text: Str) -> List<(Text, Text)> {
  var listed = List<(Text, Text)>()
  for group in text.split_text("\n\n")[1..] {
    lines = group.lines()
    (heading, count) = lines[0].cut(':')
    expect lines.size > 1
      and count == if lines.size == 2 { " 1 cow" } else { " {lines.size - 1} cows" }
    for line in lines[1..] {
      listed.push((heading, line.strip_prefix("[ ] ") else panic("a cow has a box")))
    }
  }

  listed
}

test "the sheet has each cow once, as the lists have her, under a true head count" (
  sketch: Sketch,
  decisions: Decisions,
) {
  (season, board) = (Season.new(Herd.read(five_cows)), decisions.applied_to(sketch.board()))
  lists = pastures.write(season, board)
  file = Reader.open(lists, ["bull", "cow"], list_columns.headings, :if_it_has_an_extra_column)
  in_lists = losses.rows_with_nothing_extra(file).map(row => {
    (bull, cow) = (row.cell("bull"), row.cell("cow"))
    held = if bull.is_empty() and row.cell("pinned") == "yes" { " (held back)" } else { "" }
    over = if row.cell("over limit") == "yes" { " (over the limit)" } else { "" }
    ("{if bull.is_empty() { "Waiting" } else { bull }}", "{cow}{over}{held}")
  })

  listed = read_back(write(season, board))
  expect listed == in_lists
  expect listed.map(((_, line)) => copy line[..2]).sorted() == ["C1", "C2", "C3", "C4", "C5"]
}
