// Reads a CSV file as a spreadsheet saves it, or as a person types it.
import csv
import unicode

// Why a file is refused, in words for whoever has to mend it.
pub data BadFile { message: Text }

// `cells` leaves out those that are blank.
pub type Row { pub readonly line: Size, cells: Map<Text, Text> }

// Returns the cell without the spaces around it, or "" if the file has no such column.
pub fn Row.cell(self, column: Str) -> Str { @cells.get(column) else "" }

pub fn Row.filled_columns(self) -> List<Text> { @cells.keys() }

pub fn Row.problem(self, message: Str) -> BadFile { BadFile { message: "line {@line}: {message}" } }

const separators: List<csv.Separator> = [',', ';', '\t', '|']

// Returns the rows that aren't blank, after the first. That has the headings, in any case and any
// order. It has to have each of `required` once, and may not repeat one of `optional`.
pub fn rows(bytes: [u8], required: [Str], optional: [Text]) -> List<Row> {
  text = bytes.utf8() else fail BadFile { message: "it isn't UTF-8 text. Save it as CSV UTF-8" }
  parse(text, required, optional) catch csv.ParseError(e) {
    fail BadFile { message: "line {e.line}: {e.kind.message()}" }
  }
}

fn parse(text: Str, required: [Str], optional: [Text]) -> List<Row> {
  var reader = csv.reader(text, separator_of(text, required)), found = List<Row>()
  headings = read_headings(edit reader)
  for column in required {
    if not headings.has(column) {
      fail BadFile { message: "the first row has no column called {column}" }
    }
  }

  for at, heading in headings {
    if (required.has(heading) or optional.has(heading)) and headings[..at].has(heading) {
      fail BadFile { message: "line {reader.line}: two columns are called {heading}" }
    }
  }

  while next_filled_row(edit reader) {
    if reader.row.size != headings.size {
      fail csv.ParseError { line: reader.line, kind: :wrong_cell_count }
    }

    var cells = Map<Text, Text>()
    for at, heading in headings {
      cell = unicode.trim(reader.row[at])
      if not cell.is_empty() { cells[heading] = cell }
    }

    found.push(Row { line: reader.line, cells })
  }

  found
}

// Only the required headings decide, since any other cell may be full of punctuation.
fn separator_of(text: Str, required: [Str]) -> csv.Separator {
  separators.min_by(separator => {
    var reader = csv.reader(text, separator)
    headings = read_headings(edit reader) catch _ { [] }
    required.count(column => not headings.has(column))
  }) else panic("there's a separator to choose")
}

fn read_headings(edit reader: csv.Reader) -> List<Text> {
  if next_filled_row(edit reader) { reader.row.map(cell => unicode.name_key(cell)) } else { [] }
}

fn next_filled_row(edit reader: csv.Reader) -> Bool {
  while reader.next() {
    if reader.row.any(cell => not unicode.trim(cell).is_empty()) { return true }
  }

  false
}
