// Says which names a reader could take for the same.
import unicode

// It counts as a symbol, but is drawn as a space.
const blank_braille: Char = '\u{2800}'

// Two texts have the same key if they differ only in case, in spaces or in invisible characters.
pub fn key(text: Str) -> Text {
  var seen = ""
  for char in text.chars {
    if is_seen(char) { seen.push_char(char) }
  }

  unicode.name_key(seen)
}

// Whether `shown`, in which each ellipsis stands for what was cut, could be read as `whole`.
pub fn could_be(shown: Str, whole: Str) -> Bool {
  (pieces, whole_key) = (shown.split_text("…").map(piece => key(piece)), key(whole))
  if pieces.size == 1 { return pieces[0] == whole_key }
  var rest = whole_key.strip_prefix(pieces[0]) else return false
  for piece in pieces[1..pieces.size - 1] {
    if piece.is_empty() { continue }
    rest = rest.cut_text(piece).1 else return false
  }

  rest.ends_with(pieces[pieces.size - 1])
}

fn is_seen(char: Char) -> Bool {
  not char.is_space()
    and char != blank_braille
    and not unicode.is_default_ignorable(char)
    and unicode.category(char) is not :control | :format
}
