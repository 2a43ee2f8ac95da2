// Suggests lanes for the cows that are waiting.
import graph { Network }
import ./board { Board, keeps_limit, keeps_pinned_cows }

// Places as many of the waiting cows as the capacities, the limit, the pins and the bars allow,
// with the least inbreeding that does so. The cows that are already placed stay where they are.
pub fn fill(board: Board) -> Board {
  claim keeps_limit(board, result) and keeps_pinned_cows(board, result.places)
  claim every cow in 0..board.places.size {
    if board.places[cow] is not none { result.places[cow] == board.places[cow] }
  }

  var places = board.places
  for (cow, bull) in best_matches(board) {
    if board.places[cow] is not none or board.calves[cow][bull] > board.limit {
      panic("the search proposed a pair that isn't allowed")
    }

    places[cow] = bull
  }

  board.arranged(places) else panic("the search proposed places that the board refuses")
}

// This is the cheapest maximum flow from a source, through the cows and then the bulls, to a sink.
fn best_matches(board: Board) -> List<(Size, Size)> {
  waiting = board.cows_in(none)
  first_bull = board.places.size
  source = first_bull + board.capacities.size
  sink = source + 1

  // The edges of the possible pairs come first, in the order of `pairs`.
  var pairs = List<(Size, Size)>(), edges = List<(Int, Int)>(), costs = List<u32>()
  for cow in waiting {
    for bull, calf in board.calves[cow] {
      if calf > board.limit or board.obstacle(cow, bull) is not none { continue }
      pairs.push((cow, bull))
      edges.push((cow, first_bull + bull))
      costs.push(u32(calf))
    }
  }

  for cow in waiting {
    edges.push((source, cow))
    costs.push(0)
  }

  // Each place in a lane costs a billionth more than the one before. That breaks ties by spreading
  // the cows among the bulls, which tends to keep more variety.
  for bull, capacity in board.capacities {
    taken = capacity - board.free_places(bull)
    for place in taken..min(capacity, taken + waiting.size) {
      edges.push((first_bull + bull, sink))
      costs.push(u32(place))
    }
  }

  network = Network.from_edges(sink + 1, edges) else panic("every edge joins two nodes")
  flow = network.min_cost_flow(source, sink, List.filled(edges.size, u32(1)), costs, waiting.size)
  var matches = List<(Size, Size)>()
  for edge, pair in pairs {
    if flow.edge_flows[edge] > 0 { matches.push(pair) }
  }

  matches
}
