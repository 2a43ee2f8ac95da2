// Reads a CSV file as a spreadsheet saves it, or as a person types it.
import csv
import unicode
import ./stray_quotes { Detector }

// Why a file is refused, in words for whoever has to mend it.
pub data BadFile { message: Text }

// `cells` leaves out those that are blank.
pub type Row { pub readonly line: Size, cells: Map<Text, Text> }

// Returns the cell without the spaces around it, or "" if the file has no such column.
pub fn Row.cell(self, column: Str) -> Str { @cells.get(column) else "" }

pub fn Row.filled_columns(self) -> List<Text> { @cells.keys() }

pub fn Row.problem(self, message: Str) -> BadFile { problem_on(@line, message) }

pub fn problem_on(line: Size, message: Str) -> BadFile {
  BadFile { message: "line {line}: {message}" }
}

const separators: List<csv.Separator> = [',', ';', '\t', '|']

// Which files are held to the rule on stray quotes.
pub type QuoteCheck = in_any_file | if_it_has_an_extra_column

pub type Reader {
  records: csv.Reader,
  separator: csv.Separator,
  headings: List<Text>,
  is_extra: List<Bool>,
  // This is none if the file's quotes are trusted.
  quote_detector: Detector?,
}

// Reads the first row that isn't blank, which has the headings, in any case and any order. It has
// to have each of `required` once, and may not repeat one of `optional`. Any other column is extra.
pub fn Reader.open(bytes: [u8], required: [Text], optional: [Text], quotes: QuoteCheck) -> Reader {
  text = bytes.utf8() else fail BadFile { message: "it isn't UTF-8 text. Save it as CSV UTF-8" }
  separator = separator_of(text, required)
  var records = csv.reader(text, separator)
  headings = read_headings(edit records, separator)
  is_extra = headings.map(heading => not required.has(heading) and not optional.has(heading))
  quote_detector: Detector? = if quotes is :in_any_file or is_extra.has(true) {
    Detector.new(text, separator, headings.size)
  } else {
    none
  }

  reader = Reader { records, separator, headings, is_extra, quote_detector }
  reader.check_quotes()
  reader.check_headings(required)
  reader
}

// Returns the next row that isn't blank, or none at the end of the file.
pub fn Reader.next_row(edit self) -> Row? {
  if not next_filled_row(edit @records, @separator) { return none }
  @check_quotes()
  if @records.row.size != @headings.size {
    fail parse_problem(csv.ParseError { line: @records.line, kind: :wrong_cell_count })
  }

  var cells = Map<Text, Text>()
  for at, heading in @headings {
    cell = unicode.trim(@records.row[at])
    if not cell.is_empty() { cells[heading] = cell }
  }

  Row { line: @records.line, cells }
}

pub fn Reader.remaining_rows(edit self) -> List<Row> {
  var rows = List<Row>()
  while @next_row() is some(row) { rows.push(row) }
  rows
}

// Columns are numbered from 1, and `heading` is "" if the column has none.
pub data ExtraCell { line: Size, column_number: Int, heading: Text, text: Text }

// Returns the first cell of an extra column that isn't blank, in the row that was read last. Until
// the first `next_row`, that's the row of headings.
pub fn Reader.first_extra_cell(self) -> ExtraCell? {
  for at, heading in @headings {
    if not @is_extra[at] { continue }
    text = unicode.trim(@records.row[at])
    if not text.is_empty() {
      return ExtraCell { line: @records.line, column_number: at + 1, heading, text }
    }
  }

  none
}

fn Reader.check_headings(self, required: [Text]) {
  for column in required {
    if not @headings.has(column) {
      fail BadFile { message: "the first row has no column called {column}" }
    }
  }

  for at, heading in @headings {
    if not @is_extra[at] and @headings[..at].has(heading) {
      fail problem_on(@records.line, "two columns are called {heading}")
    }
  }
}

fn Reader.check_quotes(self) {
  if @quote_detector is some(detector) and detector.suspect_line(@records) is some(line) {
    fail problem_on(
      line,
      "a cell runs on past the end of the line, and may hide a row. A stray quote (\") may be the cause",
    )
  }
}

// Only the required headings decide, since any other cell may be full of punctuation.
fn separator_of(text: Str, required: [Text]) -> csv.Separator {
  separators.min_by(separator => {
    var records = csv.reader(text, separator)
    headings = read_headings(edit records, separator) catch _ { [] }
    required.count(column => not headings.has(column))
  }) else panic("there's a separator to choose")
}

fn read_headings(edit records: csv.Reader, separator: csv.Separator) -> List<Text> {
  if next_filled_row(edit records, separator) {
    records.row.map(cell => unicode.name_key(cell))
  } else {
    []
  }
}

// Stray quotes can enclose nothing but separators, which would pass for blanks if they're tabs.
fn next_filled_row(edit records: csv.Reader, separator: csv.Separator) -> Bool {
  while (records.next() catch e { fail parse_problem(e) }) {
    if records.row.any(cell => not unicode.trim(cell).is_empty() or cell.has(separator)) {
      return true
    }
  }

  false
}

fn parse_problem(error: csv.ParseError) -> BadFile {
  problem_on(error.line, "{error.kind.message()}")
}
