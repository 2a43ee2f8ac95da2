import ./board { Lane }
import ./chance
import ./boards { Sketch, allowed_placements, board_of, total_for }

fn suggested(board: Board) -> List<List<Lane>> { suggest(board).map(after => after.places) }

test "a cow moves to a free place, and the larger saving comes first" {
  expect suggested(board_of([[6, 3, 0]], [1, 1, 1], [0], 6)) == [[2], [1]]
}

test "full lanes swap, even if one of the calves is the worse for it" {
  expect suggested(board_of([[25, 0], [6, 0]], [1, 1], [0, 1], 6)) == [[1, 0]]
}

test "a swap isn't suggested if it takes a calf over the limit, however much it saves" {
  expect suggested(board_of([[25, 0], [7, 0]], [1, 1], [0, 1], 6)).is_empty()
}

test "three cows go round when no two of them can swap" {
  board = board_of([[5, 0, 9], [9, 5, 0], [0, 9, 5]], [1, 1, 1], [0, 1, 2], 6)
  expect suggested(board) == [[1, 2, 0]]
}

test "a cow moves on to make room for another" {
  expect suggested(board_of([[5, 0, 9], [9, 0, 1]], [1, 1, 1], [0, 1], 6)) == [[1, 2]]
}

test "a tie, an empty board or a single bull gives no suggestion" {
  expect suggested(board_of([[3, 3], [3, 3]], [2, 2], [0, 1], 6)).is_empty()
  expect suggested(board_of([[3, 0]], [1, 1], [none], 6)).is_empty()
  expect suggested(board_of([[3]], [5], [0], 6)).is_empty()
}

test "a saving that's only rounding isn't suggested" {
  // 1/1024 is rounded up, so two of them seem to be more than 1/512.
  calves: List<List<chance.Chance>> = [[976_563, 1_953_125], [0, 976_563]]
  board = Board.new(calves, [1, 1], 62_500_000).arranged([0, 1]) else panic("they fit")
  expect suggested(board).is_empty()
}

test "there's a suggestion just when some allowed placement of the same cows is better" (
  sketch: Sketch,
) {
  board = sketch.board()
  better = allowed_placements(board).filter(places => {
    places.map(place => place is none) == board.places.map(place => place is none)
      and total_for(board, places) < total_for(board, board.places)
  })

  expect suggested(board).is_empty() == better.is_empty()
  expect suggested(board).all(places => better.has(places))
}
