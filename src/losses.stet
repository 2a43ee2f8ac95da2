// What a save would lose from the pasture lists, since it rewrites every cell. Lists are refused if
// they have anything in an extra column, or a note in place of a figure or a yes.
import unicode
import ./csv_file { BadFile, Reader, Row, problem_on }
import ./list_columns { Column }

// Reads the rows of a file that has just been opened, and fails if there's anything in an extra
// column, even a heading.
pub fn rows_with_nothing_extra(take file: Reader) -> List<Row> {
  extra_heading = file.first_extra_cell()
  var rows = List<Row>()
  while file.next_row() is some(row) {
    if file.first_extra_cell() is some(cell) {
      if cell.heading.is_empty() {
        fail loss(cell.line, "what's in column {cell.column_number}")
      }

      fail lost_cell(cell.line, cell.heading)
    }

    rows.push(row)
  }

  // This comes last, since a note under the heading is more worth pointing out.
  if extra_heading is some(cell) {
    fail loss(cell.line, "the heading of column {cell.column_number}, \"{cell.text}\"")
  }

  rows
}

// Fails if the row has a note in one of the lists' own columns.
pub fn check_for_notes(row: Row) {
  for heading in row.filled_columns() {
    if list_columns.with_heading(heading) is some(column) and is_note(column, row.cell(heading)) {
      fail lost_cell(row.line, heading)
    }
  }
}

// Whether a cell that isn't blank holds something of a person's own, which a save would wipe out.
fn is_note(column: Column, cell: Str) -> Bool {
  match column {
    :over_limit | :pinned => unicode.name_key(cell)[..] is not "yes" | "no"
    :calf_inbreeding => not is_figure(cell)
    // A note here can't be told from a name that has changed.
    :bull_name | :cow_name => false
    // Whatever is here is read, and is refused or pointed out if it doesn't fit.
    :bull | :cow | :limit | :barred_bulls => false
  }
}

// A spreadsheet may have rewritten a figure, as in 6,25 or 6.25% or 9.5E-05.
fn is_figure(cell: Str) -> Bool {
  unicode.trim(cell.trim_suffix("%")).replace(",", ".").to_float() is not none
}

fn lost_cell(line: Size, heading: Str) -> BadFile {
  loss(line, "what's in the column \"{heading}\"")
}

fn loss(line: Size, what: Str) -> BadFile { problem_on(line, "a save would lose {what}") }
