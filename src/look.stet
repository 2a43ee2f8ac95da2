// The styles and the wording that the parts of the screen share. Nothing is told by color alone.
import extra/tui { Style }
import ./chance { Chance }

pub const plain = Style {}
pub const muted = Style { dim: true }
pub const strong = Style { bold: true }
pub const accent = Style { color: :cyan, bold: true }
pub const alarm = Style { color: :red, bold: true }

// The last character is ! if the calf is over the limit, and a space if it isn't.
pub fn marked_percent(calf: Chance, limit: Chance) -> Text {
  chance.percent(calf) + if calf > limit { "!" } else { " " }
}

pub fn calf_style(calf: Chance, limit: Chance) -> Style {
  if calf > limit {
    alarm
  } else {
    Style { color: if calf == 0 { :green } else { :yellow } }
  }
}

pub fn percent_or_dash(value: Chance?) -> Text { chance.percent(value else return "–") }
