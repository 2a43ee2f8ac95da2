// The styles and the wording that the parts of the screen share. Nothing is told by color alone.
import extra/tui { Style, display_width }
import ./chance { Chance }

pub const muted = Style { dim: true }
pub const strong = Style { bold: true }
pub const accent = Style { color: :cyan, bold: true }
pub const caution = Style { color: :yellow }
pub const good = Style { color: :green }
pub const alarm = Style { color: :red, bold: true }

// The last character is ! if the calf is over the limit, and a space if it isn't.
pub fn marked_percent(calf: Chance, limit: Chance) -> Text {
  claim result.ends_with("!") == (calf > limit)

  chance.percent(calf) + if calf > limit { "!" } else { " " }
}

pub fn calf_style(calf: Chance, limit: Chance) -> Style {
  if calf > limit { alarm } else if calf == 0 { good } else { caution }
}

pub fn percent_or_dash(value: Chance?) -> Text { chance.percent(value else return "–") }

// Returns how many columns these labels need, so that no two look alike once they're cut short.
pub fn columns_to_tell_apart(take labels: List<Text>) -> Size {
  // After the start that two labels share come a character, which may be wide, and an ellipsis.
  after_shared_start = 3

  labels.sort()
  var columns: Size = 0
  for at in 1..labels.size {
    (first, second) = (labels[at - 1], labels[at])
    cut_short = display_width(first.common_prefix(second)) + after_shared_start
    in_full = max(display_width(first), display_width(second))
    columns = max(columns, min(cut_short, in_full))
  }

  columns
}
