// Reads a CSV file as a spreadsheet saves it, or as a person types it.
import csv
import unicode
import ./stray_quotes { Detector }

// Why a file is refused, in words for whoever has to mend it.
pub data BadFile { message: Text }

// `cells` leaves out those that are blank.
pub type Row { pub readonly line: Size, cells: Map<Text, Text> }

// Returns the cell without the spaces around it, or "" if the file has no such column.
pub fn Row.cell(self, column: Str) -> Str { @cells.get(column) else "" }

pub fn Row.filled_columns(self) -> List<Text> { @cells.keys() }

pub fn Row.problem(self, message: Str) -> BadFile { BadFile { message: "line {@line}: {message}" } }

const separators: List<csv.Separator> = [',', ';', '\t', '|']

// A file that the program saved has to open again, whatever text its cells were given. The next
// save replaces it, so it may have nothing in an extra column, not even a heading.
pub type Origin = typed | saved

// Returns the rows that aren't blank, after the first. That has the headings, in any case and any
// order. It has to have each of `required` once, and may not repeat one of `optional`. Any other
// column is extra.
pub fn rows(bytes: [u8], origin: Origin, required: [Str], optional: [Text]) -> List<Row> {
  text = bytes.utf8() else fail BadFile { message: "it isn't UTF-8 text. Save it as CSV UTF-8" }
  parse(text, origin, required, optional) catch csv.ParseError(e) {
    fail BadFile { message: "line {e.line}: {e.kind.message()}" }
  }
}

fn parse(text: Str, origin: Origin, required: [Str], optional: [Text]) -> List<Row> {
  separator = separator_of(text, required)
  var reader = csv.reader(text, separator), found = List<Row>()
  headings = read_headings(edit reader, separator)
  is_extra = headings.map(heading => not required.has(heading) and not optional.has(heading))
  detector = Detector.new(text, separator, headings.size)

  // A save writes no stray quote and no extra column, so a file that has one may have the other.
  doubts_quotes = origin is :typed or is_extra.has(true)
  if doubts_quotes { check_quotes(reader, detector) }
  for column in required {
    if not headings.has(column) {
      fail BadFile { message: "the first row has no column called {column}" }
    }
  }

  for at, heading in headings {
    if not is_extra[at] and headings[..at].has(heading) {
      fail BadFile { message: "line {reader.line}: two columns are called {heading}" }
    }
  }

  extra_heading = first_extra_cell(reader, is_extra).map(at => {
    loss(reader.line, "the heading of column {at + 1}, \"{unicode.trim(reader.row[at])}\"")
  })

  while next_filled_row(edit reader, separator) {
    if doubts_quotes { check_quotes(reader, detector) }
    if reader.row.size != headings.size {
      fail csv.ParseError { line: reader.line, kind: :wrong_cell_count }
    }

    if origin is :saved and first_extra_cell(reader, is_extra) is some(at) {
      if headings[at].is_empty() { fail loss(reader.line, "what's in column {at + 1}") }
      fail lost_cell(reader.line, headings[at])
    }

    var cells = Map<Text, Text>()
    for at, heading in headings {
      cell = unicode.trim(reader.row[at])
      if not cell.is_empty() { cells[heading] = cell }
    }

    found.push(Row { line: reader.line, cells })
  }

  // This comes last, since a note under the heading is more worth pointing out.
  if origin is :saved and extra_heading is some(problem) { fail problem }
  found
}

fn first_extra_cell(reader: csv.Reader, is_extra: [Bool]) -> Size? {
  for at, is_so in is_extra {
    if is_so and not unicode.trim(reader.row[at]).is_empty() { return at }
  }

  none
}

pub fn lost_cell(line: Size, column: Str) -> BadFile {
  loss(line, "what's in the column \"{column}\"")
}

fn loss(line: Size, what: Str) -> BadFile {
  BadFile { message: "line {line}: a save would lose {what}" }
}

fn check_quotes(reader: csv.Reader, detector: Detector) {
  line = detector.suspect_line(reader) else return
  fail BadFile {
    message: "line {line}: a cell runs on past the end of the line, and may hide a row. A stray quote (\") may be the cause",
  }
}

// Only the required headings decide, since any other cell may be full of punctuation.
fn separator_of(text: Str, required: [Str]) -> csv.Separator {
  separators.min_by(separator => {
    var reader = csv.reader(text, separator)
    headings = read_headings(edit reader, separator) catch _ { [] }
    required.count(column => not headings.has(column))
  }) else panic("there's a separator to choose")
}

fn read_headings(edit reader: csv.Reader, separator: csv.Separator) -> List<Text> {
  if next_filled_row(edit reader, separator) {
    reader.row.map(cell => unicode.name_key(cell))
  } else {
    []
  }
}

// Stray quotes can enclose nothing but separators, which would pass for blanks if they're tabs.
fn next_filled_row(edit reader: csv.Reader, separator: csv.Separator) -> Bool {
  while reader.next() {
    if reader.row.any(cell => not unicode.trim(cell).is_empty() or cell.has(separator)) {
      return true
    }
  }

  false
}
