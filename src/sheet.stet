// Reads a CSV file as a spreadsheet saves it, or as a person types it.
import csv
import unicode

// Why a file is refused, in words for whoever has to mend it.
pub data BadFile { message: Text }

// `cells` leaves out those that are blank.
pub type Row { pub readonly line: Size, cells: Map<Text, Text> }

// Returns the cell without the spaces around it, or "" if the file has no such column.
pub fn Row.cell(self, column: Str) -> Str { @cells.get(column) else "" }

pub fn Row.filled_columns(self) -> List<Text> { @cells.keys() }

pub fn Row.problem(self, message: Str) -> BadFile { BadFile { message: "line {@line}: {message}" } }

// Returns the rows that aren't blank. Headings may be in any case and any order, and the first row
// has to have each of `required`.
pub fn rows(bytes: [u8], required: [Str]) -> List<Row> {
  text = bytes.utf8() else fail BadFile { message: "it isn't UTF-8 text. Save it as CSV UTF-8" }
  parse(text, required) catch csv.ParseError(e) {
    fail BadFile { message: "line {e.line}: {e.kind.message()}" }
  }
}

fn parse(text: Str, required: [Str]) -> List<Row> {
  // Only the headings decide the separator, since the cells may be full of other punctuation.
  separator = csv.guess_separator(text.split('\n').first_where(line => not line.is_blank()) else "")
  var reader = csv.named_reader(text, separator), found = List<Row>()
  reader.rename_columns(name => unicode.name_key(name))
  for column in required {
    if not reader.names.any(name => name == column) {
      fail BadFile { message: "the first row has no column called {column}" }
    }
  }

  while reader.next() {
    var cells = Map<Text, Text>()
    for at, name in reader.names {
      cell = unicode.trim(reader.row[at])
      if not cell.is_empty() { cells[name] = cell }
    }

    if not cells.is_empty() { found.push(Row { line: reader.line, cells }) }
  }

  found
}
