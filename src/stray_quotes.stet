// Two stray quotes, such as ditto marks, make one cell of all that's between them. This finds a row
// of a CSV file that may have swallowed another in that way.
import csv

// `per_row` is how many separators a whole row has.
pub type Detector { separator: csv.Separator, per_row: Int }

// Stray quotes in the heading row can add to its cells, but not to the separators on any one line.
pub fn Detector.new(text: Str, separator: csv.Separator, heading_count: Size) -> Detector {
  on_fullest_line = text.lines().map(line => count_in(line, separator)).max() else 0
  Detector { separator, per_row: min(heading_count - 1, on_fullest_line) }
}

// Returns the line where the cell that runs on begins, if the reader's row may hide another.
pub fn Detector.suspect_line(self, reader: csv.Reader) -> Size? {
  column = try @suspect_cell(reader.row)
  reader.line + reader.row[..column].sum(cell => cell.count("\n"))
}

fn Detector.suspect_cell(self, cells: [Text]) -> Size? {
  first_broken = try cells.find_where(has_line_break)
  for at, cell in cells {
    if has_line_break(cell) and @could_be_a_row(cell) { return at }
  }

  // More quotes can share out the hidden row's separators among several cells.
  joined = cells.join("{Char(@separator)}").replace("\r", "\n")
  if joined.lines().count(line => @could_be_a_row(line)) > 1 { first_broken } else { none }
}

fn Detector.could_be_a_row(self, text: Str) -> Bool { count_in(text, @separator) >= @per_row }

fn count_in(text: Str, separator: csv.Separator) -> Int {
  text.bytes.count(byte => byte == separator)
}

fn has_line_break(cell: Str) -> Bool { cell.has('\n') or cell.has('\r') }
