// The columns of the pasture lists, in the order in which a save writes them.
import csv

// Ids and names are marked as words, so that a spreadsheet won't change them. `barred_bulls` has to
// stay last, since `pastures.line_with_ids` tries its ids as cells of their own at the row's end.
pub table Column  | heading: Str        | format: csv.ColumnFormat | is_required: Bool {
  bull            | "bull"              | :words                   | true
  bull_name       | "bull name"         | :words                   | false
  cow             | "cow"               | :words                   | true
  cow_name        | "cow name"          | :words                   | false
  calf_inbreeding | "calf inbreeding %" | :general                 | false
  over_limit      | "over limit"        | :general                 | false
  limit           | "limit %"           | :general                 | true
  pinned          | "pinned"            | :general                 | false
  barred_bulls    | "barred bulls"      | :words                   | false
}

pub const headings: List<Text> = Column.all.map(column => copy column.heading)

pub const required_headings: List<Text> =
  Column.all.filter(column => column.is_required).map(column => copy column.heading)

pub fn with_heading(heading: Str) -> Column? {
  Column.all.first_where(column => column.heading == heading)
}
