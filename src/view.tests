// A Session runs the view with no terminal.
import extra/tui { Frame }
import ./sample

const up = "\x1b[A"
const down = "\x1b[B"
const right = "\x1b[C"
const left = "\x1b[D"
const end = "\x1b[F"

type Screen { app: App, session: ui.Session }

fn Screen.new(herd_file: Str = sample.herd_file, size: (Int, Int) = (80, 24)) -> Screen {
  Screen { app: App { plan: sample.empty_plan(herd_file) }, session: ui.Session.new(size) }
}

fn Screen.frame(edit self) -> Frame {
  edit app = @app
  @session.render((edit provider) => with ui.View = edit provider { show(edit app) })
}

// Returns the text on the screen after these keys, with each run of spaces as one.
fn Screen.press(edit self, keys: Str) -> Text {
  @session.send_keys(keys, uses_alt: false)
  @frame().text().words().list().join(" ")
}

fn Screen.selected(edit self) -> Text { ui.highlighted_text(@frame()).words().list().join(" ") }

test "each lane shows the calf that the selected cow would have there" {
  var screen = Screen()
  expect screen.press("").contains("│3 cows ││0/2 ▸ 25.00%!││0/1 ▸ 0.00% │")
  expect screen.press(down).contains("│3 cows ││0/2 ▸ 0.00% ││0/1 ▸ 12.50%!│")
}

test "the cursor stops at the edges, and a cow with a missing parent is marked" {
  var screen = Screen()
  _ = screen.press(up + left)
  expect screen.selected() == "Ann"
  _ = screen.press(down.repeat(5))
  expect screen.selected() == "Cat ?"
}

test "a board that's larger than the screen scrolls both ways" {
  var file = "id,sire,dam,role,capacity\n"
  for n in 1..=12 { file.add("Bull{n},,,bull,5\n") }
  for n in 1..=50 { file.add("Cow{n},,,cow,\n") }
  var screen = Screen(file)
  expect screen.press("").contains("9 more →")
  expect screen.press(end).contains("↓ 0") and screen.selected() == "Cow50 ?"
  last_lanes = screen.press(right.repeat(20))
  expect last_lanes.contains("12 Bull12") and last_lanes.contains("← 9 more")
}
