// Says which names a reader could take for the same.
import unicode

// It counts as a symbol, but is drawn as a space.
const blank_braille: Char = '\u{2800}'

// Two texts have the same key if they differ only in case, in spaces or in invisible characters.
pub fn key(text: Str) -> Text {
  var seen = ""
  for char in text.chars {
    if is_seen(char) { seen.push_char(char) }
  }

  unicode.name_key(seen)
}

fn is_seen(char: Char) -> Bool {
  not char.is_space()
    and char != blank_braille
    and not unicode.is_default_ignorable(char)
    and unicode.category(char) is not :control | :format
}
