// Moving, pinning and placing cows, and undoing that.
import system { FakeDisk }
import ./fake_screen { Screen, down, end, escape, half_siblings, left, right, up }
import ./sample

with Fs, Disk, FileInfo, FileControl = FakeDisk.new()

// Most random keys only move the cursor, so these are whole actions.
const actions: List<Text> = [
  "b {escape}",
  "b{down} {escape}",
  "p",
  "0",
  "1",
  "2",
  "f",
  "c",
  "e\r{escape}",
  "u",
  "l13\r",
  " {right}x",
  " {left}x",
  " {right} ",
  left,
  right,
  down,
  up,
]

test "a digit sends the selected cow to that lane, and the figures follow" {
  var screen = Screen()
  text = screen.press("21")
  expect screen.app.plan.board.places == [1, 0, none] and screen.selected() == "Cat ?"
  expect text.contains("Placed 2 of 3") and text.contains("Bea is with Abe: 0.00%.")

  // Each calf's kinship is 1/2 with itself and 1/8 with the other, so the mean is 5/16.
  expect text.contains("average inbreeding 0.00% variety 68.75%")
}

test "a cow is carried to a lane, and Esc puts her back" {
  var screen = Screen()
  expect screen.press(" " + right + right).contains("Carrying Ann.")
  _ = screen.press(escape)
  expect screen.app.plan.board.placed_count() == 0 and screen.selected() == "Ann"
  _ = screen.press(" " + right + right + " ")
  expect screen.app.plan.board.places == [1, none, none] and screen.selected() == "Ann 0.00%"
}

test "a pair that's over the limit is allowed by hand, with a warning" {
  var screen = Screen()
  text = screen.press("1")
  expect text.contains("Ann is with Abe: 25.00%, which is over the limit.")
  expect text.contains("1 over!") and text.contains("│Ann 25.00%!│")
  expect not screen.press(down).contains("which is over")
}

test "a full lane refuses a cow, but she can swap with one that's there" {
  var screen = Screen()
  expect screen.press("22").contains("Ben has no room.")
  expect screen.press("7").contains("There's no lane 7.")
  expect screen.press("x").contains("To swap, pick up a cow")
  expect screen.app.plan.board.places == [1, none, none]
  _ = screen.press(" " + right + right + "x")
  expect screen.app.plan.board.places == [none, 1, none]
}

test "u undoes one change at a time" {
  var screen = Screen()
  _ = screen.press("210u")
  expect screen.app.plan.board.places == [1, none, none]
  expect screen.press("u").contains("variety –")
  expect screen.press("u").contains("There's nothing to undo.")
}

test "a swap warns about the other cow, if it takes her over the limit" {
  var screen = Screen()
  expect screen.press("21").contains("│1/1 full")
  text = screen.press(right + " " + right + "x")
  expect screen.app.plan.board.places == [0, 1, none] and text.contains("2 over!")
  expect text.contains("Ann is with Abe: 25.00%, which is over the limit.")
}

test "f places the waiting cows, and c sends them all back" {
  var screen = Screen()
  expect screen.press("f").contains("Placed 3 cows, and none is waiting.")
  expect screen.app.plan.board.places == [1, 0, 0]
  expect screen.press("c").contains("Placed 0 of 3")
}

test "f leaves a cow waiting sooner than take her calf over the limit" {
  var screen = Screen()
  expect screen.press(end + "2f")
    .contains("Placed 1 cow. For the other 1, no bull within the limit")
  expect screen.app.plan.board.places == [none, 0, 1]
}

test "two cows of the example herd only have a place once the limit is raised" {
  var screen = Screen(sample.example_file.utf8_lossy())
  filled = screen.press("f")
  expect filled.contains("Placed 16 of 18") and filled.contains("average inbreeding 2.20%")
  plan = screen.app.plan
  expect plan.board.cows_in(none).map(cow => plan.season.cow(cow).label()) == ["Maple", "Rosie"]
  refilled = screen.press("l12.5\rcf")
  expect refilled.contains("Placed 18 of 18") and refilled.contains("average inbreeding 2.86%")
}

test "f, c and the exchanges leave a pinned cow alone, even over the limit" {
  var screen = half_siblings()
  expect screen.press("1{right}p").contains("Amber is pinned with Atlas.")
  filled = screen.press("f")
  expect screen.app.plan.board.places == [0, 0, 1] and filled.contains("inbreeding 4.17%")
  expect screen.selected() == "Amber *? 12.50%!"
  expect filled.contains(
    "No exchange within the limit lowers the average, given the pins and bars."
  )
  expect screen.press("p").contains("Suggested (e), for an average of 0.00%: Amber → Boris ")
  expect screen.selected() == "Amber ? 12.50%!"
  expect screen.press("uc").contains("Every cow is waiting, except for 1 that is pinned.")
  expect screen.app.plan.board.places == [0, none, none]
  expect screen.app.plan.board.pins == [true, false, false]
}

test "a pinned cow can't be sent, picked up or swapped, and a refusal is no step to undo" {
  var screen = half_siblings()
  _ = screen.press("1{right}p")
  for keys in ["2", "0", "1", " ", "{left} {right}x"] {
    expect screen.app.carried is none
    expect screen.press(keys).contains("Amber is pinned, so she stays in her lane.")
    expect screen.app.plan.board.places == [0, none, none]
  }

  _ = screen.press("u")
  expect screen.app.plan.board.places == [0, none, none] and not screen.app.plan.board.pins[0]
}

test "p puts back a carried cow and pins her, and does nothing in an empty lane" {
  var screen = Screen()
  expect not screen.press(right + "p").contains("unsaved")
  expect screen.press("2{left}2 {right}{right}p").contains("Bea is pinned, and held back")
  expect screen.app.carried is none and screen.selected() == "Bea *"
  expect screen.app.plan.board.pins == [false, true, false]
}

test "f counts the cows that are held back apart from those with no place" {
  (keys, message) = each(
    ("p{down}p", "Placed 1 cow, and 2 are held back."),
    (
      "{end}2{end}p",
      "Placed 0 cows, and 1 is held back. For the other 1, no bull within the limit",
    ),
  )
  var screen = Screen()
  expect screen.press(keys + "f").contains(message)
}

test "whatever is done, pins and bars hold, u takes back one step, and the lists open as saved" (
  choices: [u8; 20],
) {
  var screen = half_siblings(), earlier = List<Board>()
  for choice in choices {
    action = actions[choice % actions.size]
    before = screen.app.plan.board
    _ = screen.press(action)
    (plan, board) = (screen.app.plan, screen.app.plan.board)
    if action == "u" {
      expect board == (earlier.pop() else before)
      continue
    }

    if board != before { earlier.push(before) }
    expect screen.app.has_unsaved_changes() == (board != half_siblings().app.plan.board)
    expect action == "p" or board.pins == before.pins
    expect action.starts_with("b") or board.bars == before.bars
    for cow in 0..3 {
      if before.pins[cow] { expect board.places[cow] == before.places[cow] }
      for offered in plan.exchanges + [board] {
        if board.pins[cow] { expect offered.places[cow] == board.places[cow] }
        if offered.places[cow] is some(bull) { expect not board.bars[cow][bull] }
      }
    }
  }

  _ = screen.press("s")
  next = half_siblings()
  expect next.app.plan.board == screen.app.plan.board and not next.app.has_unsaved_changes()
}
