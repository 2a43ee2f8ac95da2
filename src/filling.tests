import ./board { Lane }
import ./chance
import ./exchanges
import ./sample_boards { Decisions, Sketch, allowed_placements, board_of, fine_board, total_for }

test "a cow takes her second-best bull, if another cow can only go to her best" {
  expect fill(board_of([[0, 6], [5, 7]], [1, 1], [none, none], 6)).places == [1, 0]
}

test "a cow with no bull within the limit is left waiting" {
  expect fill(board_of([[7, 25], [0, 1]], [2, 2], [none, none], 6)).places == [none, 0]
}

test "a cow that's held back leaves her place to another" {
  var board = board_of([[0], [5]], [1], [none, none], 6)
  board.set_pin(0, true)
  expect fill(board).places == [none, 0]
}

test "cows that would do as well with any bull are spread among them" {
  board = board_of(List<List<Int>>.filled(6, [0, 0, 0]), [1 << 50, 6, 6], [none; 6], 0)
  expect [0, 1, 2].all(bull => fill(board).cows_in(bull).size == 2)
}

test "the cows that are already placed count when the others are spread" {
  board = board_of(List<List<Int>>.filled(4, [0, 0]), [4, 4], [0, 0, none, none], 0)
  expect fill(board).places == [0, 0, 1, 1]
}

test "no allowed placement has more cows, or as many with less inbreeding" (
  sketch: Sketch,
  decisions: Decisions,
) {
  board = each(sketch.board(), decisions.applied_to(sketch.board()))
  filled = fill(board)
  options = allowed_placements(board).filter(places => {
    every cow, place in board.places { place is none or places[cow] == place }
  })

  expect options.has(filled.places)
  for places in options {
    placed = places.count(place => place is not none)
    expect placed <= filled.placed_count()
    if placed == filled.placed_count() { expect total_for(board, places) >= filled.total() }
  }
}

// Spreading the cows is worth a billionth for each two that share a bull.
fn cost_with_crowding(board: Board, places: [Lane]) -> Int {
  var cost = total_for(board, places)
  for cow, place in places {
    if place is not none { cost += places[..cow].count(earlier => earlier == place) }
  }

  cost
}

test "with fine differences, no placement has more cows, or as many at less cost" (
  seed: u64,
  decisions: Decisions,
) {
  board = each(fine_board(seed), decisions.applied_to(fine_board(seed))).cleared()
  filled = fill(board)
  least = cost_with_crowding(board, filled.places)
  for places in allowed_placements(board) {
    placed = places.count(place => place is not none)
    expect placed <= filled.placed_count()
    if placed == filled.placed_count() { expect cost_with_crowding(board, places) >= least }
  }
}

test "calves that are only billionths apart count as tied" {
  board = Board.new(List<List<chance.Chance>>.filled(4, [0, 2]), [4, 4], 2)
  expect fill(board).cows_in(1).size == 1
}

test "filling a cleared board leaves no exchange to suggest" (
  sketch: Sketch,
  decisions: Decisions,
) {
  board = each(sketch.board(), decisions.applied_to(sketch.board()))
  expect exchanges.suggest(fill(board.cleared())).is_empty()
}
