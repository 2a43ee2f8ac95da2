import ./board { Lane }
import ./chance
import ./sample_boards { Decisions, Sketch, allowed_placements, board_of, fine_board, total_for }

fn suggested(board: Board) -> List<List<Lane>> { suggest(board).map(after => after.places) }

test "a cow moves to a free place, and the larger saving comes first" {
  expect suggested(board_of([[6, 3, 0]], [1, 1, 1], [0], 6)) == [[2], [1]]
}

test "full lanes swap, even if one of the calves is the worse for it" {
  expect suggested(board_of([[25, 0], [6, 0]], [1, 1], [0, 1], 6)) == [[1, 0]]
}

test "a swap isn't suggested if it takes a calf over the limit, however much it saves" {
  expect suggested(board_of([[25, 0], [7, 0]], [1, 1], [0, 1], 6)).is_empty()
}

test "three cows go round when no two of them can swap" {
  board = board_of([[5, 0, 9], [9, 5, 0], [0, 9, 5]], [1, 1, 1], [0, 1, 2], 6)
  expect suggested(board) == [[1, 2, 0]]
}

test "a cow moves on to make room for another" {
  expect suggested(board_of([[5, 0, 9], [9, 0, 1]], [1, 1, 1], [0, 1], 6)) == [[1, 2]]
}

test "if the best cow to move is pinned, the next best is suggested" {
  var board = board_of([[6, 0], [3, 0]], [2, 1], [0, 0], 6)
  board.set_pin(0, true)
  expect suggested(board) == [[0, 1]]
}

test "three cows go round when a bar rules out the swap" {
  var board = board_of([[5, 0, 9], [0, 5, 0], [0, 9, 5]], [1, 1, 1], [0, 1, 2], 6)
  expect suggested(board) == [[1, 0, 2]]
  expect board.set_bar(1, 0, true) and suggested(board) == [[1, 2, 0]]
}

test "a tie, an empty board or a single bull gives no suggestion" {
  expect suggested(board_of([[3, 3], [3, 3]], [2, 2], [0, 1], 6)).is_empty()
  expect suggested(board_of([[3, 0]], [1, 1], [none], 6)).is_empty()
  expect suggested(board_of([[3]], [5], [0], 6)).is_empty()
}

test "a saving that's only rounding isn't suggested" {
  // 1/1024 is rounded up, so two of them seem to be more than 1/512.
  calves: List<List<chance.Chance>> = [[976_563, 1_953_125], [0, 976_563]]
  board = Board.new(calves, [1, 1], 62_500_000).arranged([0, 1]) else panic("they fit")
  expect suggested(board).is_empty()
}

test "there's a suggestion just when some allowed placement of the same cows is better" (
  sketch: Sketch,
  decisions: Decisions,
) {
  board = each(sketch.board(), decisions.applied_to(sketch.board()))
  better = allowed_placements(board).filter(places => {
    places.map(place => place is none) == board.places.map(place => place is none)
      and total_for(board, places) < total_for(board, board.places)
  })

  expect suggested(board).is_empty() == better.is_empty()
  expect suggested(board).all(places => better.has(places))
}

// Each bull is full with one cow. Her calf would save `saving` with the next bull, and would be
// over the limit with any other.
fn ring(lanes: Size, saving: Int) -> Board {
  var calves = List.filled(lanes, List<chance.Chance>.filled(lanes, 50_001)), places = List<Lane>()
  for cow in 0..lanes {
    calves[cow][cow] = 50_000
    calves[cow][(cow + 1) % lanes] = 50_000 - saving
    places.push(cow)
  }

  Board.new(calves, List.filled(lanes, Size(1)), 50_000).arranged(places) else panic("they fit")
}

test "a chain of any length is offered once it saves more than 0.001% for each cow" {
  lanes = Size(each(2, 3, 4, 5, 12, 50))
  expect suggested(ring(lanes, 10_000)).is_empty()
  expect suggested(ring(lanes, 10_001))
    == [List.filled_by(lanes, cow => some(Size((cow + 1) % lanes)))]
}

test "a single move is offered once it saves more than 0.001%" {
  (calf, is_offered) = each((10_000, false), (10_001, true))
  board = Board.new([[calf, 0]], [1, 1], 0).with_move(0, 0) else panic("she fits")
  expect suggested(board).is_empty() != is_offered
}

test "four cows move on, the last to a free place" {
  calves: List<List<Int>> = [[6, 0, 9, 9, 9], [9, 0, 1, 9, 9], [9, 9, 0, 1, 9], [9, 9, 9, 0, 1]]
  expect suggested(board_of(calves, [1; 5], [0, 1, 2, 3], 6)) == [[1, 2, 3, 4]]
}

test "the list has the nine best of eleven exchanges" {
  board = board_of([[12, 7, 11, 0, 3, 9, 1, 10, 5, 2, 8, 4]], [1; 12], [0], 12)
  expect suggested(board) == [[3], [6], [9], [4], [11], [8], [1], [10], [5]]
}

fn moved_cows(board: Board, places: [Lane]) -> List<Size> {
  List.filled_by(places.size, cow => Size(cow)).filter(cow => places[cow] != board.places[cow])
}

// What the placement saves, beyond the 0.001% that it has to for each cow that it moves.
fn gain(board: Board, places: [Lane]) -> Int {
  total_for(board, board.places)
    - total_for(board, places)
    - 10_000 * moved_cows(board, places).size
}

// Checks the list against NOTES.md, by trying every placement.
fn expect_list_as_in_notes(board: Board) {
  worthwhile = allowed_placements(board).filter(places => {
    places.map(place => place is none) == board.places.map(place => place is none)
      and gain(board, places) > 0
  })

  // The best move and the best swap for each pair of lanes, keyed by the cows' journeys.
  var best = Map<List<(Lane, Lane)>, Int>()
  for places in worthwhile {
    journeys = moved_cows(board, places).map(cow => (board.places[cow], places[cow]))
    is_swap = journeys is [(a, b), (c, d)] and a == d and b == c
    if journeys.size > 1 and not is_swap { continue }
    edit most = best.get_or_insert(journeys.sorted_by(((from, _)) => from else 0), 0)
    most = max(most, gain(board, places))
  }

  listed = suggested(board)
  expect listed.all(places => worthwhile.has(places))
  if best.is_empty() {
    expect listed.size == min(worthwhile.size, 1)
  } else {
    expect listed.map(places => gain(board, places))
      == best.values().sorted().reversed().first_items(9)
  }
}

// Makes the first exchange until none is left, and returns the most cows that one of them moved.
fn follow_suggestions(take board: Board) -> Size {
  var longest: Size = 0
  loop {
    expect_list_as_in_notes(board)
    after = suggest(board).first() else return longest
    longest = max(longest, moved_cows(board, after.places).size)
    board = after
  }
}

test "on boards with fine differences, the list is always the one that the notes describe" (
  seed: u64,
  decisions: Decisions,
) {
  _ = follow_suggestions(fine_board(seed))
  _ = follow_suggestions(decisions.applied_to(fine_board(seed)))
}

test "those boards do call for chains through four lanes and five" {
  longest = List.filled_by(100, seed => follow_suggestions(fine_board(u64(seed))))
  expect longest.has(4) and longest.has(5)
}
