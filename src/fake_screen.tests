// The app on a screen with no terminal, for the tests of what's drawn and of the keys.
import extra/term_ui as ui
import extra/tui { Frame }
import ./app { App }
import ./kept_file { KeptFile }
import ./pastures
import ./plan { Plan }
import ./sample
import ./view

pub const up = "\x1b[A"
pub const down = "\x1b[B"
pub const right = "\x1b[C"
pub const left = "\x1b[D"
pub const escape = "\x1b"
pub const page_up = "\x1b[5~"
pub const page_down = "\x1b[6~"
pub const home = "\x1b[H"
pub const end = "\x1b[F"

pub type WideColumns = Int where 80 <= it <= 200

pub data Screen { app: App, session: ui.Session }

// The board starts from lists.csv if that's there, with any notices about its rows.
pub fn Screen.new(herd_file: Str = sample.herd_file, size: (Int, Int) = (80, 24)) -> Screen {
  var plan = sample.empty_plan(herd_file), notices = List<Text>()
  file = KeptFile.open("lists.csv")
  if file.contents is some(bytes) {
    restored = pastures.restore(bytes.value, plan.season, plan.board)
    (plan, notices) = (Plan.new(plan.season, restored.board), restored.notices)
  }

  Screen { app: App.new(plan, file, "lists.txt", notices), session: ui.Session.new(size) }
}

pub fn half_siblings() -> Screen { Screen(sample.half_siblings_file) }

pub fn Screen.frame(edit self) -> Frame {
  edit app = @app
  @session.render((edit provider) => with ui.View = edit provider { view.show(edit app) })
}

// Returns the text on the screen after these keys, with each run of spaces as one.
pub fn Screen.press(edit self, keys: Str) -> Text {
  @session.send_keys(keys, uses_alt: false)
  @frame().text().words().list().join(" ")
}

pub fn Screen.selected(edit self) -> Text { ui.highlighted_text(@frame()).words().list().join(" ") }
