// The screen as a whole, with its summary, its footer and its small dialogs.
import system { FakeDisk }
import ./fake_screen { Screen, down, escape, half_siblings, right }

with Fs, Disk, FileInfo, FileControl = FakeDisk.new()

// Each cow is the half sister of one bull, and every id is `start` and then three digits.
fn tagged_herd(start: Str) -> Text {
  """
    id,sire,dam,role,capacity
    {start}301,{start}101,{start}201,bull,1
    {start}302,{start}102,{start}202,bull,1
    {start}701,{start}101,{start}203,cow,
    {start}702,{start}102,{start}204,cow,
    """
}

type Columns = Int where 0 <= it <= 100
type Rows = Int where 0 <= it <= 30

// What the app keeps between keys has to be what it would work out now.
fn expect_nothing_stale(app: App) {
  (plan, season) = (app.plan, app.plan.season)
  if (app.selected_cow(), app.lane()) is (some(cow), some(bull)) {
    expect app.pair is some(pair) and pair.value == season.pair(cow, bull)
  } else {
    expect app.pair is none
  }

  if app.dialog is some(:exchanges(list)) {
    expect list.varieties == plan.exchanges.map(after => season.variety(after))
  }

  if Fs.files.get("lists.csv") is some(saved) {
    expect app.has_unsaved_changes() == (saved != app.pasture_lists())
  }
}

test "the panel and the suggestion keep the ends of ear tags" {
  var screen = Screen(tagged_herd("UK123456300"))
  text = screen.press("12" + right)
  for row in [
    "│ …00701 sire …23456300101 Shared ancestor adds to …56300701 to …56300301 │",
    "│ dam …23456300203 UK123456300101 12.50% parent parent │",
    "│ …00301 sire …23456300101 │",
    "of 0.00%: UK123456300701 → UK123456300302, … ",
  ] {
    expect text.contains(row)
  }
}

test "no id loses its end anywhere, however long it is" {
  var screen =
    Screen(tagged_herd("UK" + "9".repeat(each(9, 30, 100))), size: (each(60, 80, 101), 24))
  text = screen.press(each("", " ", "12" + right, "12{right} ", "12{right}\r", "12e", "b"))
  ids = text.replace("│", " ").words().filter(word => word.contains("UK") or word.contains("99"))
  expect not ids.is_empty() and not ids.any(id => id.ends_with("…") and not id.ends_with(":…"))
}

test "animals that have the same name are shown with their ids" {
  var screen = Screen(
    "id,name,sire,dam,role,capacity\nA,,,,bull,2\nB,,,,bull,2\nC1,Daisy,,,cow,\nC2,Daisy,A,C1,cow,\n"
  )
  text = screen.press("11" + right + down)
  expect text.contains("Daisy (C2) → B") and text.contains("dam Daisy (C1)")
}

test "a short screen leaves out the pair's panel, to keep the cows in view" {
  var screen = Screen(size: (50, 14))
  text = screen.press("")
  expect text.contains("│Cat ?│") and not text.contains("sire")
}

test "a note in the herd file may have two lines, or many commas on one" {
  var screen = Screen("""
    id,name,sire,dam,role,capacity,notes
    B1,Atlas,,,bull,3,
    C1,Amber,,,cow,,bought in
    C2,Bella,,,cow,,"bought in
    at Perth, 2025"
    C3,Clover,,,cow,,"red, horned, quiet, tall, sound, vaccinated, in milk"
    """)
  expect screen.app.plan.season.notices().is_empty()
  expect screen.press("f").contains("Placed 3 of 3")
}

test "a calf that's exactly at the limit has no mark, and a billionth less of a limit marks it" {
  (limit, is_over) = each(("25", false), ("24.9999999", true))
  var screen = Screen()
  text = screen.press("l{limit}\r12" + right)
  expect text.contains("Ann × Abe: calf inbreeding 25.00%")
  expect text.contains("25.00%, over the limit") == is_over and text.contains("25.00%!") == is_over
  expect text.contains("1 over!") == is_over and text.contains("!") == is_over
  expect (look.calf_style(250_000_000, screen.app.plan.board.limit) == look.alarm) == is_over
}

test "the variety of the cows leaves out the bulls, and doesn't follow the board" {
  // Each cow's kinship is 1/2 with herself and 1/8 with each half sister, so the mean is 1/4.
  var screen = Screen()
  expect screen.press(each("", "1", "f")).contains("(the cows have 75.00%)")
}

test "a limit that isn't a percentage is refused" {
  var screen = Screen()
  expect screen.press("l{each("", "101", "-1", "q")}\r").contains("from 0 to 100")
  expect screen.press(escape).contains("Limit 6.25%") and screen.app.dialog is none
}

test "Esc keeps the limit, and forgets what was typed" {
  var screen = half_siblings()
  expect screen.press("l12" + escape).contains("Limit 6.25%")
  refused = screen.press("l\r")
  expect refused.contains("Inbreeding limit, in percent")
  expect refused.contains("The limit has to be a percentage from 0 to 100.")
  changed = screen.press("5\r")
  expect changed.contains("Limit 5%") and changed.contains("unsaved")
}

test "the footer names its keys in full, whether or not a cow is carried" {
  var screen = Screen()
  (keys, last) = each(("", "l limit"), (" ", "Esc put back"))
  expect screen.press(keys).ends_with("{last} p pin b bar e exchanges u undo s save ? help q quit")
}

test "the pair's panel needs a screen of 20 rows" {
  rows = each(19, 20)
  var screen = Screen(size: (80, rows))
  expect screen.press("").contains("Ann sire Abe") == (rows == 20)
}

test "? shows the whole help on a small screen, and keys don't reach the board through it" {
  var screen = Screen()
  text = screen.press("?1f")
  expect text.contains("Select a cow.") and text.contains("most of them.")
  expect text.contains("p Pin or unpin her.") and text.contains("b Bar bulls from her")
  expect text.contains("with a sheet to print")
  expect screen.press(escape).contains("Placed 0 of 3")
}

test "whatever keys are pressed, on a screen of any size, no cow is lost and nothing is stale" (
  choices: [u8; 25],
  columns: Columns,
  rows: Rows,
  has_old_lists: Bool,
) {
  if has_old_lists {
    Fs.files["lists.csv"] = copy "bull,cow,limit %\n7,3,5\n".bytes
  }

  var screen = Screen(size: (columns, rows))
  _ = screen.press(if has_old_lists { "\r" } else { "" })  // Enter closes the notice.
  expect screen.app.dialog is none
  for choice in choices {
    events = screen.session.active_events()
    screen.session.send_event(events[choice % events.size])
    _ = screen.frame()
    board = screen.app.plan.board
    (waiting, with_abe, with_ben) = (board.cows_in(none), board.cows_in(0), board.cows_in(1))
    expect (waiting + with_abe + with_ben).sorted() == [0, 1, 2]
    expect with_abe.size <= 2 and with_ben.size <= 1
    expect screen.app.cow_at_cursor() is not none or board.cows_in(screen.app.lane()).is_empty()
    expect_nothing_stale(screen.app)
  }
}
