import ./filling
import ./sample_boards { Decisions, Sketch, board_of }

test "the lowest unbarred bull is named, and the first lane wins a tie" {
  var board = board_of([[7, 9, 8, 8]], [1, 1, 0, 1], [none], 6)
  expect reason(board, 0) == :all_over_limit(0)
  expect board.set_bar(0, 0, true) and reason(board, 0) == :all_over_limit(2)
}

test "a bull who's exactly at the limit suits her, if he has room" {
  expect reason(board_of([[6, 7]], [1, 1], [none], 6), 0) is none
  expect reason(board_of([[6, 7]], [0, 1], [none], 6), 0) == :all_full
}

test "f places no cow that has a reason to wait, and each that it leaves has one" (
  sketch: Sketch,
  decisions: Decisions,
) {
  board = decisions.applied_to(sketch.board())
  filled = filling.fill(board)
  for cow in board.cows_in(none) {
    if reason(board, cow) is not none { expect filled.places[cow] is none }
    if filled.places[cow] is none { expect reason(filled, cow) is not none }
  }
}
