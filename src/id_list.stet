// Several ids in one cell, separated by semicolons. A semicolon or a backslash that's part of an id
// has a backslash before it.
import unicode

pub fn write(ids: [Text]) -> Text {
  ids.map(id => id.replace(`\`, `\\`).replace(";", `\;`)).join(";")
}

// Leaves out blanks, and the spaces around each id. Any other backslash stands for itself.
pub fn read(cell: Str) -> List<Text> {
  var ids = List<Text>(), id = "", is_escaped = false
  for char in cell.chars {
    if is_escaped {
      if char is not ';' | '\\' { id.push('\\') }
      id.push_char(char)
      is_escaped = false
    } else if char == '\\' {
      is_escaped = true
    } else if char == ';' {
      ids.push(replace(edit id, ""))
    } else {
      id.push_char(char)
    }
  }

  ids.push(if is_escaped { id + `\` } else { id })
  ids.map(typed => copy unicode.trim(typed)).filter(trimmed => not trimmed.is_empty())
}

expect write(["B1", "B;2", `B\3`]) == `B1;B\;2;B\\3`
expect read(` B1 ;; UK\12;B\;2;end\`) == ["B1", `UK\12`, "B;2", `end\`]

test "ids are read back, whatever semicolons and backslashes they have" (drawn: List<[u8; 3]>) {
  parts = [";", `\`, "a", "é"]
  ids = drawn.map(picks => picks.map(pick => copy parts[pick % 4]).join(""))
  expect read(write(ids)) == ids
}
