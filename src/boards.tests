// Small boards for the tests, and a way to try every placement on them.
import ./board { Board, Lane }
import ./chance { Chance }

pub const percent = 10_000_000

pub type Percent = Int where 0 <= it <= 12
pub type Capacity = Size where it <= 3
pub type LaneNumber = Int where 0 <= it <= 3

// Lane 0 is the waiting lane.
pub data Sketch {
  calves: [[Percent; 3]; 5],
  capacities: [Capacity; 3],
  lanes: [LaneNumber; 5],
  limit: Percent,
}

// A cow whose lane is full is left waiting.
pub fn Sketch.board(self) -> Board {
  var board = board_of(
    @calves.map(row => row.map(n => Int(n))),
    @capacities.map(n => Size(n)),
    [none; 5],
    @limit,
  )
  for cow, lane in @lanes {
    if board.with_move(cow, Size.of(lane - 1)) is some(moved) { board = moved }
  }

  board
}

// The calves and the limit are in percent.
pub fn board_of(calves: [List<Int>], capacities: [Size], places: [Lane], limit: Int) -> Board {
  Board.new(calves.map(row => row.map(n => Chance(n * percent))), copy capacities, limit * percent)
      .arranged(copy places)
    else panic("the cows fit")
}

// Lists every placement that overfills no lane, and in which each cow that has moved is with a bull
// within the limit.
pub fn allowed_placements(board: Board) -> List<List<Lane>> {
  var found: List<List<Lane>> = [[]]
  for cow, place in board.places {
    var longer = List<List<Lane>>()
    for start in found {
      longer.push(start + [place])
      for bull, calf in board.calves[cow] {
        if place != bull and calf <= board.limit { longer.push(start + [some(bull)]) }
      }
    }

    found = longer
  }

  found.filter(places => {
    every bull in 0..board.capacities.size {
      places.count(place => place == bull) <= board.capacities[bull]
    }
  })
}

pub fn total_for(board: Board, places: [Lane]) -> Int {
  var total = 0
  for cow, place in places {
    if place is some(bull) { total += board.calves[cow][bull] }
  }

  total
}
