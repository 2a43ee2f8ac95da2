// Why a waiting cow has no bull.
import ./board { Board }

// `all_over_limit` has the unbarred bull who would give her the least inbred calf.
pub type Reason = held_back | all_barred | all_over_limit(Size) | all_full

spec fn is_unbarred(board: Board, cow: Int, bull: Int) -> Bool {
  0 <= cow < board.places.size and 0 <= bull < board.capacities.size and not board.bars[cow][bull]
}

spec fn suits(board: Board, cow: Int, bull: Int) -> Bool {
  is_unbarred(board, cow, bull) and board.calves[cow][bull] <= board.limit
}

// Returns the first reason that applies, or none if a bull could take her.
pub fn reason(board: Board, cow: Size) -> Reason? {
  require cow < board.places.size
  spec bulls = board.capacities.size
  claim (result is some(:held_back)) == board.pins[cow]
  claim match result {
    some(:held_back) => true
    some(:all_barred) => every bull in 0..bulls { not is_unbarred(board, cow, bull) }
    some(:all_over_limit(lowest)) => is_unbarred(board, cow, lowest) and every bull in 0..bulls {
      if is_unbarred(board, cow, bull) {
        not suits(board, cow, bull)
          and (board.calves[cow][lowest], lowest) <= (board.calves[cow][bull], bull)
      }
    }
    some(:all_full) => (any bull in 0..bulls { suits(board, cow, bull) })
      and every bull in 0..bulls {
        if suits(board, cow, bull) { board.free_places(bull) == 0 }
      }
    none => any bull in 0..bulls { suits(board, cow, bull) and board.free_places(bull) > 0 }
  }

  if board.pins[cow] { return :held_back }
  calves = board.calves[cow]
  var lowest: Size? = none
  for bull, calf in calves {
    if board.bars[cow][bull] { continue }
    if calf <= board.limit and board.free_places(bull) > 0 { return none }
    if lowest is some(best) and calves[best] <= calf { continue }
    lowest = bull
  }

  best = lowest else return :all_barred
  if calves[best] > board.limit { :all_over_limit(best) } else { :all_full }
}
