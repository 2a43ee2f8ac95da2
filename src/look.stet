// The styles and the wording that the parts of the screen share. Nothing is told by color alone.
import extra/tui { Style }
import ./chance { Chance }

pub const muted = Style { dim: true }
pub const strong = Style { bold: true }
pub const accent = Style { color: :cyan, bold: true }
pub const caution = Style { color: :yellow }
pub const good = Style { color: :green }
pub const alarm = Style { color: :red, bold: true }

// A box's corners, and the spaces around its title, take this many columns.
pub const beside_a_title = 4

// The last character is ! if the calf is over the limit, and a space if it isn't.
pub fn marked_percent(calf: Chance, limit: Chance) -> Text {
  claim result.ends_with("!") == (calf > limit)

  chance.percent(calf) + if calf > limit { "!" } else { " " }
}

pub fn calf_style(calf: Chance, limit: Chance) -> Style {
  if calf > limit { alarm } else if calf == 0 { good } else { caution }
}

// What goes before each item of a list.
pub fn pointer(is_chosen: Bool) -> Text {
  if is_chosen { "> " } else { "  " }
}

pub fn percent_or_dash(value: Chance?) -> Text { chance.percent(value else return "–") }
