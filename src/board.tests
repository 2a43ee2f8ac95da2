// Three cows, and two bulls who take one cow each. The limit is 50.
fn small_board(places: List<Lane>) -> Board {
  Board.new([[0, 10], [50, 51], [90, 0]], [1, 1], 50).arranged(places) else panic("they fit")
}

test "a cow moves to a lane with room, and can always go back to wait" {
  board = small_board([0, none, none])
  expect board.with_move(1, 1)?.places == [0, 1, none]
  expect board.with_move(0, none)?.places == [none, none, none]
  expect board.with_move(0, 0)?.places == board.places
}

test "a full lane, or one that doesn't exist, takes no cow" {
  expect small_board([0, none, none]).with_move(1, each(0, 2)) is none
  expect Board.new([[0]], [0], 50).with_move(0, 0) is none
}

test "cows can swap between full lanes, or with one that's waiting" {
  expect small_board([0, 1, none]).with_swap(0, 1)?.places == [1, 0, none]
  expect small_board([0, 1, none]).with_swap(2, 1)?.places == [0, none, 1]
}

test "a pinned cow can't be moved or swapped, even while she waits" {
  var board = small_board([0, none, none])
  (pinned, other) = each((0, 1), (1, 0), (1, 2))
  board.set_pin(pinned, true)
  expect board.with_move(pinned, each(none, 0, 1)) is none
  expect board.with_swap(pinned, other) is none and board.with_swap(other, pinned) is none
  expect board.arranged([1, 0, none]) is none
  board.set_pin(pinned, false)
  expect board.with_move(pinned, 1) is not none and board.with_swap(pinned, other) is not none
}

test "clearing leaves a pinned cow where she is" {
  var board = small_board([0, 1, none])
  board.set_pin(1, true)
  expect board.cleared().places == [none, 1, none] and board.cleared().pins == board.pins
}

test "a bar refuses a move or a swap to that bull, for that cow alone, until it's lifted" {
  var board = small_board([0, none, none])
  expect board.set_bar(1, 0, true) and board.set_bar(1, 1, true)
  expect board.with_move(1, 1) is none and board.arranged([none, 0, none]) is none
  expect board.with_swap(0, 1) is none and board.with_swap(1, 0) is none
  expect board.with_move(2, 1) is not none and board.with_swap(0, 2) is not none
  expect board.cleared().bars == board.bars
  expect board.set_bar(1, 1, false) and board.with_move(1, 1) is not none
}

test "barring her own bull sends a cow to wait, unless she's pinned" {
  var board = small_board([0, 1, none])
  board.set_pin(1, true)
  before = board
  expect not board.set_bar(1, 1, true) and board == before
  expect board.set_bar(1, 0, true) and board.places == [0, 1, none]
  expect board.set_bar(0, 0, true) and board.places == [none, 1, none]
}

test "the average leaves out the cows that are waiting" {
  expect small_board([none, none, none]).average() is none
  expect small_board([1, 0, none]).average() == 30
}

test "a calf that's exactly at the limit isn't over it" {
  expect small_board([none, 0, none]).over_limit_count() == 0
  expect small_board([none, 1, 0]).over_limit_count() == 2
}
