// Small boards for the tests, and a way to try every placement on them.
import random
import ./board { Board, Lane }
import ./chance { Chance }

pub const percent = 10_000_000

pub type Percent = Int where 0 <= it <= 12
pub type Capacity = Size where it <= 3
pub type Cow = Size where it < 5
pub type LaneNumber = Int where 0 <= it <= 3

// Lane 0 is the waiting lane.
pub data Sketch {
  calves: [[Percent; 3]; 5],
  capacities: [Capacity; 3],
  lanes: [LaneNumber; 5],
  limit: Percent,
}

// A cow whose lane is full is left waiting.
pub fn Sketch.board(self) -> Board {
  var board = board_of(
    @calves.map(row => row.map(n => Int(n))),
    @capacities.map(n => Size(n)),
    [none; 5],
    @limit,
  )
  for cow, lane in @lanes {
    if board.with_move(cow, Size.of(lane - 1)) is some(moved) { board = moved }
  }

  board
}

// What the students have decided about the five cows. Most are left free, so that there's still
// something to suggest.
pub data Decisions { pinned: [Cow?; 3], barred: [(Cow, u8)?; 6] }

pub fn Decisions.applied_to(self, take board: Board) -> Board {
  for (cow, bull) in @barred.filter_map(bar => bar) {
    _ = board.set_bar(cow, bull % board.capacities.size, true)
  }

  for cow in @pinned.filter_map(cow => cow) { board.set_pin(cow, true) }
  board
}

// The calves and the limit are in percent.
pub fn board_of(calves: [List<Int>], capacities: [Size], places: [Lane], limit: Int) -> Board {
  Board.new(calves.map(row => row.map(n => Chance(n * percent))), copy capacities, limit * percent)
      .arranged(copy places)
    else panic("the cows fit")
}

// Five cows and five bulls, most of whom take one cow. The calves differ by steps of 0.0005%, or by
// just a billionth, and some are over the limit. Long chains seldom come by chance, so on most
// boards each of the first few cows does best with the next of the first few bulls.
pub fn fine_board(seed: u64) -> Board {
  var rng = random.new(seed)
  ring = rng.below(6)
  calves = List.filled_by(5, cow => List.filled_by(5, bull => {
    steps = if ring < 2 {
      rng.below(24)
    } else if cow < ring and bull == (cow + 1) % ring {
      rng.below(8)
    } else if bull == cow {
      8
    } else {
      8 + rng.below(16)
    }

    Chance(steps * 5_000 + rng.below(2))
  }))

  capacities = List.filled_by(5, _ => Size(if rng.below(8) == 0 { 2 } else { 1 }))
  var board = Board.new(calves, capacities, 100_000)
  for cow in 0..5 {
    if rng.below(8) > 0 {
      board = board.with_move(cow, cow) else panic("each bull takes a cow")
    }
  }

  board
}

// Lists every placement that overfills no lane, and in which each cow that has moved isn't pinned,
// and is with an unbarred bull within the limit.
pub fn allowed_placements(board: Board) -> List<List<Lane>> {
  var found: List<List<Lane>> = [[]]
  for cow, place in board.places {
    var longer = List<List<Lane>>()
    for start in found {
      longer.push(start + [place])
      if board.pins[cow] { continue }
      for bull, calf in board.calves[cow] {
        if board.bars[cow][bull] { continue }
        if place != bull and calf <= board.limit { longer.push(start + [some(bull)]) }
      }
    }

    found = longer
  }

  found.filter(places => {
    every bull in 0..board.capacities.size {
      places.count(place => place == bull) <= board.capacities[bull]
    }
  })
}

pub fn total_for(board: Board, places: [Lane]) -> Int {
  var total = 0
  for cow, place in places {
    if place is some(bull) { total += board.calves[cow][bull] }
  }

  total
}
