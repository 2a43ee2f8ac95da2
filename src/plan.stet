// The board as the students have it now, with what follows from it.
import ./board { Board }
import ./chance { Chance }
import ./exchanges { is_improvement, suggest }
import ./season { Season }

pub type Plan {
  pub readonly season: Frozen<Season>,
  pub readonly board: Board,
  pub readonly variety: Chance?,
  // The board as it would be after each suggested exchange, the best first.
  pub readonly exchanges: List<Board>,
  earlier: List<Frozen<Board>> = [],
}
  // No suggestion is left over from an earlier board or an earlier limit.
  claim every after in @exchanges { is_improvement(@board, after) }

pub fn Plan.new(take season: Frozen<Season>, take board: Board) -> Plan {
  Plan { variety: season.variety(board), exchanges: suggest(board), season, board }
}

pub fn Plan.change_to(edit self, take board: Board) {
  if not board.differs_from(@board) { return }
  @earlier.push(Frozen.of(@board))
  @show(board)
}

// Returns false if there's nothing to undo.
pub fn Plan.undo(edit self) -> Bool {
  board = @earlier.pop() else return false
  @show(board.value)
  true
}

fn Plan.show(edit self, take board: Board) {
  self = Plan { ..Plan.new(@season, board), earlier: replace(edit @earlier, []) }
}
