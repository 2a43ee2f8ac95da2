import csv

const heading = "id,sire,dam,role,capacity\n"
const a_pair = "{heading}B,,,bull,2\nC,,,cow,\n"

fn problem_with(text: [u8]) -> Text {
  _ = Herd.read(text) catch e { return e.message }
  "accepted"
}

test "a herd is read with its parents, roles and capacities" {
  herd = Herd.read("id,name,sire,dam,role,capacity\nC,Clover,B,D,cow,\nB,,,,bull,12\nD,Dot,,,,\n")
  expect herd.pedigree.animals == [
    Animal { id: "C", name: "Clover", sire: 1, dam: 2 },
    Animal { id: "B" },
    Animal { id: "D", name: "Dot" },
  ]
  expect herd.cows == [0] and herd.bulls == [1] and herd.capacities == [12]
  expect herd.unlisted.is_empty()
}

test "a spreadsheet's marks, spaces, capitals and extra columns make no difference" {
  herd = Herd.read(
    "\u{feff}Born;Role; ID ;Dam;Sire;Capacity\r\n2021;Bull;b1;;; 3\r\n;;;;;\r\n2023;COW;C;; B1 ;\r\n"
  )
  expect herd.pedigree.animals == [Animal { id: "b1" }, Animal { id: "C", sire: 0 }]
  expect herd.cows == [1] and herd.capacities == [3]
}

test "other columns may share a heading, and lines of spaces are passed over" {
  text = each(
    "id,sire,dam,role,capacity,Milk,Acc,Weight,Acc\nB,,,bull,2,9,70,40,65\nC,,,cow,,,,,\n",
    "{a_pair}  \n",
    " \n,,,,\n{a_pair}",
  )
  expect problem_with(text) == "accepted"
}

type Punctuation = Size where it < 4

const separators: List<csv.Separator> = [',', ';', '\t', '|']

test "whatever the other columns and the blank rows hold, the herd is the same" (
  separator: Punctuation,
  others: List<(Punctuation, u8)>,
  drawn: Text,
  blanks: [u8; 3],
) {
  cell = each(drawn, "{drawn};;;\n;;;")
  extra = others.map(((mark, count)) => "x{Char(separators[mark])}".repeat(count % 9))
  rows: List<List<Text>> = [
    ["id", "name", "sire", "dam", "role", "capacity"],
    ["B", "Ben", "S", "", "bull", "2"],
    ["C", "", "B", "", "cow", ""],
  ]

  var file = csv.Writer.for_programs(separators[separator])
  for at, row in rows {
    if blanks[at] > 0 { file.write_row(List<Text>.filled(blanks[at] % 9 + 1, " ")) }
    file.write_row(row + if at == 0 { extra } else { extra.map(_ => cell) })
  }

  // README.md's rule on stray quotes is the only exception.
  (mark, per_row) = ("{Char(separators[separator])}", 5 + extra.size)
  cow_row = (rows[2] + extra.map(_ => cell)).join(mark).replace("\r", "\n")
  is_one_cell = (cell.has('\n') or cell.has('\r')) and cell.count(mark) >= per_row
  is_two_lines = cow_row.lines().count(line => line.count(mark) >= per_row) >= 2
  if not extra.is_empty() and (is_one_cell or is_two_lines) {
    expect problem_with(file.take_text()).contains("stray quote")
  } else {
    plain = Herd.read(rows.map(row => row.join(",")).join("\n"))
    expect Herd.read(file.take_text()) == plain
  }
}

fn is_stray_quote_on(line: Int, problem: Str) -> Bool {
  problem.starts_with("line {line}: ") and problem.contains("stray quote")
}

test "a cell with a line break is refused once it has as many separators as the heading row" {
  (count, line_break) = (each(0..=7), each("\n", "\r\n", "\r", ""))
  note = "{line_break}{",".repeat(count)}{each("", ";;;;;;;")}"
  file = "id,name,sire,dam,role,capacity,notes\nB,,,,bull,2,\nC,\"Red\nRose\",,,cow,,\"{note}\"\n"
  if count >= 6 and not line_break.is_empty() {
    expect is_stray_quote_on(4, problem_with(file))
  } else {
    expect problem_with(file) == "accepted"
  }
}

test "a stray quote is blamed even in the heading row, or if the row's cells don't add up" {
  expect is_stray_quote_on(2, problem_with("\nid,sire,dam,role,\"\nB,,,bull,\"\n"))
  expect is_stray_quote_on(4, problem_with("{a_pair}X,\",,,\nY,,,,\"\n"))
}

test "dittos in several columns are refused, though no one cell has a row's separators" {
  expect is_stray_quote_on(4, problem_with("""
    id,name,sire,dam,role,capacity,notes
    B1,Atlas,,,bull,3,
    C1,Amber,S1,D1,cow,,bought in
    C2,Bella,",",cow,,"
    C3,Clover,",",cow,,"
    """))
}

test "stray quotes hide no row even if they give every row the same extra cells" {
  expect is_stray_quote_on(1, problem_with("""
    id,sire,dam,role,capacity,"
    C1,",,cow,,
    B1,,,bull,2,"
    C2,",,cow,,
    C3,,,cow,,"
    C4,",,cow,,
    """))
}

test "a row of nothing but dittos isn't taken for a blank one, even between tabs" {
  file = "{a_pair}\",,,\",\n".replace(",", each(",", "\t"))
  expect problem_with(file) == "line 4: a row has a different number of cells than the header"
}

test "a heading may have two lines, and so may a note that's beside a cell full of commas" {
  expect problem_with("""
    id,sire,dam,role,capacity,"birth
    weight",a,b,c,d,e
    B,,,bull,2,40,,,,,
    C,,,cow,,38,",,,,,,,,,,,,","bought in
    at Perth, 2025",,,
    """)
    == "accepted"
}

// Every line has all of its cells, and `marks` are the cells that hold a lone quote.
fn is_row_hidden(marks: [(Int, Int)], separator: Str, line_end: Str) -> Bool {
  var lines: List<List<Text>> = [
    ["origin", "id", "name", "sire", "dam", "role", "capacity", "notes", "more"],
    ["", "C1", "Amber", "", "", "cow", "", "", ""],
    ["", "C2", "Bella", "", "", "cow", "", "", ""],
    ["", "C3", "Clover", "", "", "cow", "", "", ""],
    ["", "C4", "Daisy", "", "", "cow", "", "\"red{separator} horned\"", ""],
    ["", "B1", "Atlas", "", "", "bull", "3", "", ""],
  ]

  for (line, column) in marks { lines[line][column] = "\"" }
  file = lines.map(cells => cells.join(separator)).join(line_end)
  herd = Herd.read(file) catch _ {
    expect not marks.is_empty()
    return false
  }

  herd.pedigree.animals.size - herd.unlisted.size != lines.size - 1
}

test "stray quotes never hide a row from a herd that's accepted" (
  marks: List<(u8, u8)>,
  separator: Punctuation,
) {
  cells = marks.first_items(6).map(((line, column)) => (Int(line % 6), Int(column % 9)))
  expect not is_row_hidden(cells, "{Char(separators[separator])}", each("\n", "\r\n", "\n\n"))
}

// Drawn marks seldom pair up so as to leave a row with the right number of cells.
test "no two or four stray quotes on neighboring lines hide a row" {
  top = each(0..5)
  for first in 0..18 {
    for second in first + 1..18 {
      expect not is_row_hidden([first, second].map(at => (top + at / 9, at % 9)), ",", "\n")
      for third in second + 1..18 {
        for fourth in third + 1..18 {
          marks = [first, second, third, fourth].map(at => (top + at / 9, at % 9))
          expect not is_row_hidden(marks, ",", "\n")
        }
      }
    }
  }
}

test "a mark for a missing parent isn't taken for an animal" {
  mark = each("", "0", "?", "-", ".", "NA", "n/a", "None", "UNK", "Unknown")
  herd = Herd.read("{heading}B,{mark},{mark},bull,2\nC,{mark},{mark},cow,\n")
  expect herd.pedigree.animals == [Animal { id: "B" }, Animal { id: "C" }]
}

test "no mark can be an id, and an id that only resembles one is real" {
  mark = each("0", "00", "0".repeat(30), "NULL", "Null", "#N/A", "#n/a", "n/a")
  expect problem_with("{a_pair} {mark} ,,,,\n")
    == "line 4: {mark} means unknown, so it can't be an id"

  id = each("{mark}7", "1{mark}", "-{mark}", "{mark}.0", "{mark} {mark}")
  herd = Herd.read("{heading}B,{id},,bull,2\nC,{id},,cow,\n{id},,,,\n")
  expect herd.pedigree.animals.map(animal => animal.sire) == [2, 2, none]
}

test "a parent with no row still links its calves" {
  herd = Herd.read("{heading}B,X,,bull,2\nC,x,,cow,\n")
  expect herd.pedigree.animals.map(animal => animal.sire) == [2, 2, none] and herd.unlisted == [2]
}

// Nothing, spaces of several kinds, and characters that can't be seen.
const fillers: List<Text> = [
  "",
  " ",
  "  ",
  "\t",
  "\u{a0}",
  "\u{2009}",
  "\u{202f}",
  "\u{3000}",
  "\u{2800}",
  "\u{ad}",
  "\u{200b}",
  "\u{200d}",
  "\u{200e}",
  "\u{2060}",
  "\u{3164}",
  "\u{fe0f}",
  "\u{feff}",
  "\u{fff9}",
  "\x01",
]

data Letter { is_accented: Bool, is_capital: Bool, filler: u8 }

fn spelled(letters: [Letter]) -> Text {
  letters
    .map(letter => {
      plain = if letter.is_accented { "é" } else { "e" }
      shaped: Text = if letter.is_capital { unicode.upper(plain) } else { plain }
      shaped + fillers[letter.filler % fillers.size]
    })
    .join("")
}

test "an animal has its id just when another's name has the same letters" (
  names: [[Letter; 2]; 4],
) {
  var file = "id,name,sire,dam,role,capacity\n"
  for at, role in ["bull", "cow", "cow", ""] { file.add("A{at},{spelled(names[at])},,,{role},1\n") }
  letters = names.map(name => name.map(letter => letter.is_accented))
  for at, animal in Herd.read(file).pedigree.animals {
    expect animal.label().ends_with("(A{at})") == (letters.count(other => other == letters[at]) > 1)
  }
}

test "an animal whose name can't be seen has its id" {
  herd = Herd.read("id,name,sire,dam,role,capacity\nB,Ben,,,bull,1\nC,{each(fillers)},,,cow,\n")
  expect herd.pedigree.animals[1].label().contains("C")
}

test "an animal that's its own ancestor is rejected, even if it isn't breeding" {
  expect problem_with("{a_pair}X,x,,,\n")
    == "line 4: X is recorded as its own ancestor: X, a calf of X"
  expect problem_with("{a_pair}X,,Y,,\nY,Z,,,\nZ,X,,,\n")
    == "line 4: X is recorded as its own ancestor: X, a calf of Y, a calf of Z, a calf of X"
}

test "a slip in a row is reported with its line" {
  (row, expected) = each(
    ("c,,,,", "c is already on line 3"),
    (",B,,,", "the id is missing"),
    ("0,,,,", "0 means unknown, so it can't be an id"),
    ("X,,,steer,", "the role has to be cow, bull or blank"),
    ("X,,,bull,", "a bull's capacity has to be a whole number of cows"),
    ("X,,,bull,-1", "a bull's capacity has to be a whole number of cows"),
    ("X,,,bull,2.5", "a bull's capacity has to be a whole number of cows"),
    ("X,,B,,", "the dam, B, is also recorded as a bull or a sire"),
    ("X,Y,Y,,", "the dam, Y, is also recorded as a bull or a sire"),
    ("X,,,", "a row has a different number of cells than the header"),
    ("X,,,,,", "a row has a different number of cells than the header"),
    ("X,\"B,,,", "a quote isn't closed"),
  )
  expect problem_with("{a_pair}{row}\n") == "line 4: {expected}"
}

test "a file that can't make a board is refused" {
  expect problem_with("") == "the first row has no column called id"
  expect problem_with("id,sire,role,capacity\n") == "the first row has no column called dam"
  expect problem_with("Sire,{heading}") == "line 1: two columns are called sire"
  expect problem_with("name,name,{heading}") == "line 1: two columns are called name"
  expect problem_with("{heading}B,,,bull,2\n") == "no animal has the role cow"
  expect problem_with("{heading}C,,,cow,\n") == "no animal has the role bull"
  expect problem_with("{a_pair}X,C,,,\n") == "line 3: C is both a cow and a sire"
  expect problem_with([0xff]) == "it isn't UTF-8 text. Save it as CSV UTF-8"
}

type Cell = blank | a | b | c | cow | bull

test "any rows are read or refused, with no panic" (rows: List<[Cell; 4]>, tail: Text) {
  lines = rows.map(row => row.map(cell => if cell is :blank { "" } else { cell.name }).join(","))
  _ = problem_with(a_pair + lines.map(line => "{line},1\n").join("") + tail)
}
