import system { FakeDisk }
import ./board { Board }
import ./fake_screen { Screen, down, end, escape, half_siblings, left, right, up }

with Fs, Disk, FileInfo, FileControl = FakeDisk.new()

// Each cow is the half sister of one bull, and every id is `start` and then three digits.
fn tagged_herd(start: Str) -> Text {
  """
    id,sire,dam,role,capacity
    {start}301,{start}101,{start}201,bull,1
    {start}302,{start}102,{start}202,bull,1
    {start}701,{start}101,{start}203,cow,
    {start}702,{start}102,{start}204,cow,
    """
}

test "the panel and the suggestion keep the ends of ear tags" {
  var screen = Screen(tagged_herd("UK123456300"))
  text = screen.press("12" + right)
  for row in [
    "│ …00701 sire …23456300101 Shared ancestor adds to …56300701 to …56300301 │",
    "│ dam …23456300203 UK123456300101 12.50% parent parent │",
    "│ …00301 sire …23456300101 │",
    "of 0.00%: UK123456300701 → UK123456300302, … ",
  ] {
    expect text.contains(row)
  }
}

test "no id loses its end anywhere, however long it is" {
  var screen =
    Screen(tagged_herd("UK" + "9".repeat(each(9, 30, 100))), size: (each(60, 80, 101), 24))
  text = screen.press(each("", " ", "12" + right, "12{right} ", "12{right}\r", "12e", "b"))
  ids = text.replace("│", " ").words().filter(word => word.contains("UK") or word.contains("99"))
  expect not ids.is_empty() and not ids.any(id => id.ends_with("…") and not id.ends_with(":…"))
}

test "animals that have the same name are shown with their ids" {
  var screen = Screen(
    "id,name,sire,dam,role,capacity\nA,,,,bull,2\nB,,,,bull,2\nC1,Daisy,,,cow,\nC2,Daisy,A,C1,cow,\n"
  )
  text = screen.press("11" + right + down)
  expect text.contains("Daisy (C2) → B") and text.contains("dam Daisy (C1)")
}

test "a short screen leaves out the pair's panel, to keep the cows in view" {
  var screen = Screen(size: (50, 14))
  text = screen.press("")
  expect text.contains("│Cat ?│") and not text.contains("sire")
}

test "a digit sends the selected cow to that lane, and the figures follow" {
  var screen = Screen()
  text = screen.press("21")
  expect screen.app.plan.board.places == [1, 0, none] and screen.selected() == "Cat ?"
  expect text.contains("Placed 2 of 3") and text.contains("Bea is with Abe: 0.00%.")

  // Each calf's kinship is 1/2 with itself and 1/8 with the other, so the mean is 5/16.
  expect text.contains("average inbreeding 0.00% variety 68.75%")
}

test "a cow is carried to a lane, and Esc puts her back" {
  var screen = Screen()
  expect screen.press(" " + right + right).contains("Carrying Ann.")
  _ = screen.press(escape)
  expect screen.app.plan.board.placed_count() == 0 and screen.selected() == "Ann"
  _ = screen.press(" " + right + right + " ")
  expect screen.app.plan.board.places == [1, none, none] and screen.selected() == "Ann 0.00%"
}

test "a pair that's over the limit is allowed by hand, with a warning" {
  var screen = Screen()
  text = screen.press("1")
  expect text.contains("Ann is with Abe: 25.00%, which is over the limit.")
  expect text.contains("1 over!") and text.contains("│Ann 25.00%!│")
  expect not screen.press(down).contains("which is over")
}

test "a full lane refuses a cow, but she can swap with one that's there" {
  var screen = Screen()
  expect screen.press("22").contains("Ben has no room.")
  expect screen.press("7").contains("There's no lane 7.")
  expect screen.press("x").contains("To swap, pick up a cow")
  expect screen.app.plan.board.places == [1, none, none]
  _ = screen.press(" " + right + right + "x")
  expect screen.app.plan.board.places == [none, 1, none]
}

test "u undoes one change at a time" {
  var screen = Screen()
  _ = screen.press("210u")
  expect screen.app.plan.board.places == [1, none, none]
  expect screen.press("u").contains("variety –")
  expect screen.press("u").contains("There's nothing to undo.")
}

test "a note in the herd file may have two lines, or many commas on one" {
  var screen = Screen("""
    id,name,sire,dam,role,capacity,notes
    B1,Atlas,,,bull,3,
    C1,Amber,,,cow,,bought in
    C2,Bella,,,cow,,"bought in
    at Perth, 2025"
    C3,Clover,,,cow,,"red, horned, quiet, tall, sound, vaccinated, in milk"
    """)
  expect screen.app.plan.season.notices().is_empty()
  expect screen.press("f").contains("Placed 3 of 3")
}

test "a calf that's exactly at the limit has no mark, and a billionth less of a limit marks it" {
  (limit, is_over) = each(("25", false), ("24.9999999", true))
  var screen = Screen()
  text = screen.press("l{limit}\r12" + right)
  expect text.contains("Ann × Abe: calf inbreeding 25.00%")
  expect text.contains("25.00%, over the limit") == is_over and text.contains("25.00%!") == is_over
  expect text.contains("1 over!") == is_over and text.contains("!") == is_over
  expect (look.calf_style(250_000_000, screen.app.plan.board.limit) == look.alarm) == is_over
}

test "a swap warns about the other cow, if it takes her over the limit" {
  var screen = Screen()
  expect screen.press("21").contains("│1/1 full")
  text = screen.press(right + " " + right + "x")
  expect screen.app.plan.board.places == [0, 1, none] and text.contains("2 over!")
  expect text.contains("Ann is with Abe: 25.00%, which is over the limit.")
}

test "the variety of the cows leaves out the bulls, and doesn't follow the board" {
  // Each cow's kinship is 1/2 with herself and 1/8 with each half sister, so the mean is 1/4.
  var screen = Screen()
  expect screen.press(each("", "1", "f")).contains("(the cows have 75.00%)")
}

test "a limit that isn't a percentage is refused" {
  var screen = Screen()
  expect screen.press("l{each("", "101", "-1", "q")}\r").contains("from 0 to 100")
  expect screen.press(escape).contains("Limit 6.25%") and screen.app.dialog is none
}

test "f places the waiting cows, and c sends them all back" {
  var screen = Screen()
  expect screen.press("f").contains("Placed 3 cows, and none is waiting.")
  expect screen.app.plan.board.places == [1, 0, 0]
  expect screen.press("c").contains("Placed 0 of 3")
}

test "f leaves a cow waiting sooner than take her calf over the limit" {
  var screen = Screen()
  expect screen.press(end + "2f")
    .contains("Placed 1 cow. For the other 1, no bull within the limit")
  expect screen.app.plan.board.places == [none, 0, 1]
}

test "f, c and the exchanges leave a pinned cow alone, even over the limit" {
  var screen = half_siblings()
  expect screen.press("1{right}p").contains("Amber is pinned with Atlas.")
  filled = screen.press("f")
  expect screen.app.plan.board.places == [0, 0, 1] and filled.contains("inbreeding 4.17%")
  expect screen.selected() == "Amber *? 12.50%!"
  expect filled.contains(
    "No exchange within the limit lowers the average, given the pins and bars."
  )
  expect screen.press("p").contains("Suggested (e), for an average of 0.00%: Amber → Boris ")
  expect screen.selected() == "Amber ? 12.50%!"
  expect screen.press("uc").contains("Every cow is waiting, except for 1 that is pinned.")
  expect screen.app.plan.board.places == [0, none, none]
  expect screen.app.plan.board.pins == [true, false, false]
}

test "a pinned cow can't be sent, picked up or swapped, and a refusal is no step to undo" {
  var screen = half_siblings()
  _ = screen.press("1{right}p")
  for keys in ["2", "0", "1", " ", "{left} {right}x"] {
    expect screen.app.carried is none
    expect screen.press(keys).contains("Amber is pinned, so she stays in her lane.")
    expect screen.app.plan.board.places == [0, none, none]
  }

  _ = screen.press("u")
  expect screen.app.plan.board.places == [0, none, none] and not screen.app.plan.board.pins[0]
}

test "p puts back a carried cow and pins her, and does nothing in an empty lane" {
  var screen = Screen()
  expect not screen.press(right + "p").contains("unsaved")
  expect screen.press("2{left}2 {right}{right}p").contains("Bea is pinned, and held back")
  expect screen.app.carried is none and screen.selected() == "Bea *"
  expect screen.app.plan.board.pins == [false, true, false]
}

test "f counts the cows that are held back apart from those with no place" {
  (keys, message) = each(
    ("p{down}p", "Placed 1 cow, and 2 are held back."),
    (
      "{end}2{end}p",
      "Placed 0 cows, and 1 is held back. For the other 1, no bull within the limit",
    ),
  )
  var screen = Screen()
  expect screen.press(keys + "f").contains(message)
}

test "the footer names its keys in full, whether or not a cow is carried" {
  var screen = Screen()
  (keys, last) = each(("", "l limit"), (" ", "Esc put back"))
  expect screen.press(keys).ends_with("{last} p pin b bar e exchanges u undo s save ? help q quit")
}

test "the pair's panel needs a screen of 20 rows" {
  rows = each(19, 20)
  var screen = Screen(size: (80, rows))
  expect screen.press("").contains("Ann sire Abe") == (rows == 20)
}

test "? shows the whole help on a small screen, and keys don't reach the board through it" {
  var screen = Screen()
  text = screen.press("?1f")
  expect text.contains("Select a cow.") and text.contains("most of them.")
  expect text.contains("p Pin or unpin her.") and text.contains("b Bar bulls from her")
  expect text.contains("with a sheet to print")
  expect screen.press(escape).contains("Placed 0 of 3")
}

type Columns = Int where 0 <= it <= 100
type Rows = Int where 0 <= it <= 30

test "whatever keys are pressed, on a screen of any size, no cow is lost and nothing is stale" (
  choices: [u8; 25],
  columns: Columns,
  rows: Rows,
  has_old_lists: Bool,
) {
  if has_old_lists {
    Fs.files["lists.csv"] = copy "bull,cow,limit %\n7,3,5\n".bytes
  }

  var screen = Screen(size: (columns, rows))
  _ = screen.press(if has_old_lists { "\r" } else { "" })  // Enter closes the notice.
  expect screen.app.dialog is none
  for choice in choices {
    events = screen.session.active_events()
    screen.session.send_event(events[choice % events.size])
    _ = screen.frame()
    board = screen.app.plan.board
    (waiting, with_abe, with_ben) = (board.cows_in(none), board.cows_in(0), board.cows_in(1))
    expect (waiting + with_abe + with_ben).sorted() == [0, 1, 2]
    expect with_abe.size <= 2 and with_ben.size <= 1
    expect screen.app.cow_at_cursor() is not none or board.cows_in(screen.app.lane()).is_empty()
    expect_nothing_stale(screen.app)
  }
}

// Most random keys only move the cursor, so these are whole actions.
const actions: List<Text> = [
  "b {escape}",
  "b{down} {escape}",
  "p",
  "0",
  "1",
  "2",
  "f",
  "c",
  "e\r{escape}",
  "u",
  "l13\r",
  " {right}x",
  " {left}x",
  " {right} ",
  left,
  right,
  down,
  up,
]

test "whatever is done, pins and bars hold, u takes back one step, and the lists open as saved" (
  choices: [u8; 20],
) {
  var screen = half_siblings(), earlier = List<Board>()
  for choice in choices {
    action = actions[choice % actions.size]
    before = screen.app.plan.board
    _ = screen.press(action)
    (plan, board) = (screen.app.plan, screen.app.plan.board)
    if action == "u" {
      expect board == (earlier.pop() else before)
      continue
    }

    if board != before { earlier.push(before) }
    expect screen.app.has_unsaved_changes() == (board != half_siblings().app.plan.board)
    expect action == "p" or board.pins == before.pins
    expect action.starts_with("b") or board.bars == before.bars
    for cow in 0..3 {
      if before.pins[cow] { expect board.places[cow] == before.places[cow] }
      for offered in plan.exchanges + [board] {
        if board.pins[cow] { expect offered.places[cow] == board.places[cow] }
        if offered.places[cow] is some(bull) { expect not board.bars[cow][bull] }
      }
    }
  }

  _ = screen.press("s")
  next = half_siblings()
  expect next.app.plan.board == screen.app.plan.board and not next.app.has_unsaved_changes()
}

// What the app keeps between keys has to be what it would work out now.
fn expect_nothing_stale(app: App) {
  (plan, season) = (app.plan, app.plan.season)
  if (app.selected_cow(), app.lane()) is (some(cow), some(bull)) {
    expect app.pair is some(pair) and pair.value == season.pair(cow, bull)
  } else {
    expect app.pair is none
  }

  if app.dialog is some(:exchanges) {
    expect app.exchange_varieties == plan.exchanges.map(after => season.variety(after))
  }

  if Fs.files.get("lists.csv") is some(saved) {
    expect app.has_unsaved_changes() == (saved != app.pasture_lists())
  }
}
