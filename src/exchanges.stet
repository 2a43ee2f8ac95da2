// Finds ways to move cows among the bulls that lower the herd's average inbreeding. The search only
// proposes moves, and `checked` decides whether they're fit to suggest.
import graph { Network }
import ./board { Board, is_over, keeps_limit, keeps_pinned_cows, placed_on, total_of }

const most_listed = 9

// An exchange has to save more than this much inbreeding (0.001%) for each cow that it moves. That
// is far more than the board's rounding, so a saving is never an artifact of it.
const worth_a_move = 10_000

// The same cows are placed, so a lower total is a lower average.
pub spec fn is_improvement(before: Board, after: Board) -> Bool {
  keeps_limit(before, after)
    and keeps_pinned_cows(before, after.places)
    and (every cow in 0..before.places.size {
      (after.places[cow] is none) == (before.places[cow] is none)
    })
    and total_of(after) < total_of(before)
}

// What the students see of an exchange: as many calves, an average that's no higher, and no pair
// that has gone over the limit.
pub proof fn an_exchange_does_no_harm(before: Board, after: Board) {
  require is_improvement(before, after)
  claim placed_on(after) == placed_on(before)
  claim if (before.average(), after.average()) is (some(was), some(now)) { now <= was }
  claim every cow in 0..after.places.size {
    if is_over(after, cow) {
      is_over(before, cow) and after.places[cow] == before.places[cow]
    }
  }
}

// `cost` is what the move adds to the herd's total inbreeding, plus `worth_a_move`.
data Move { cow: Size, from: Size, to: Size, cost: Int }

// Returns the board as it would be after each exchange, the best first. These are single moves and
// swaps if any of those helps, and otherwise one longer chain.
pub fn suggest(board: Board) -> List<Board> {
  claim every after in result { is_improvement(board, after) }

  var suggestions = List<Board>()
  for moves in proposals(board) {
    suggestions.push(checked(board, moves) else panic("the search proposed a bad exchange"))
  }

  suggestions
}

fn checked(board: Board, moves: [Move]) -> Board? {
  claim if result is some(after) { is_improvement(board, after) }

  var places = board.places
  for move in moves {
    if board.places[move.cow] is none or board.calves[move.cow][move.to] > board.limit {
      return none
    }

    places[move.cow] = move.to
  }

  after = try board.arranged(places)
  if after.total() < board.total() { after } else { none }
}

fn proposals(board: Board) -> List<List<Move>> {
  cheapest = cheapest_moves(board)
  var found = List<List<Move>>()
  for (from, to), move in cheapest {
    if board.free_places(to) > 0 { found.push([move]) }
    if from < to and cheapest.get((to, from)) is some(back) { found.push([move, back]) }
  }

  found.retain(moves => cost_of(moves) < 0)
  found.sort_by(moves => cost_of(moves))
  found.truncate(most_listed)
  if found.is_empty() and longer_chain(board, cheapest.values()) is some(chain) {
    found.push(chain)
  }

  found
}

fn cost_of(moves: [Move]) -> Int { moves.sum(move => move.cost) }

// For each pair of lanes, finds the cow that's best moved from the one to the other.
fn cheapest_moves(board: Board) -> Map<(Size, Size), Move> {
  var cheapest = Map<(Size, Size), Move>()
  for cow, place in board.places {
    from = place else continue
    for to, calf in board.calves[cow] {
      if to == from or calf > board.limit or board.obstacle(cow, to) is not none { continue }
      move = Move { cow, from, to, cost: calf - board.calves[cow][from] + worth_a_move }
      edit best = cheapest.get_or_insert((from, to), move)
      if move.cost < best.cost { best = move }
    }
  }

  cheapest
}

// With lanes as nodes and moves as edges, an exchange is a cycle whose cost is negative. One more
// node leads from each lane that has room to every lane, so that a chain can also end in a free
// place. If there's no such cycle, no exchange of any length is worth making.
fn longer_chain(board: Board, moves: [Move]) -> List<Move>? {
  free_place = board.capacities.size
  var edges: List<(Int, Int)> = moves.map(move => (Int(move.from), Int(move.to)))
  for bull in 0..board.capacities.size {
    edges.push((free_place, bull))
    if board.free_places(bull) > 0 { edges.push((bull, free_place)) }
  }

  var costs = moves.map(move => i32(move.cost))
  costs.grow_to(edges.size, 0)
  network = Network.from_edges(free_place + 1, edges) else panic("every edge joins two nodes")
  _ = network.bellman_ford([free_place], costs) catch cycle {
    return cycle.edges.filter(edge => edge < moves.size).map(edge => moves[edge])
  }

  none
}
