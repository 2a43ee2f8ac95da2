// The board as the students have it now, with what follows from it.
import ./board { Board }
import ./chance { Chance }
import ./exchanges { is_improvement, suggest }
import ./season { Season }

pub type Plan {
  pub readonly season: Frozen<Season>,
  pub readonly board: Board,
  pub readonly variety: Chance?,
  // The board as it would be after each suggested exchange, the best first.
  pub readonly exchanges: List<Board>,
  earlier: List<Frozen<Board>> = [],
}
  // No suggestion is left over from an earlier board or an earlier limit.
  claim every after in @exchanges { is_improvement(@board, after) }
  // Nor is the variety.
  claim @variety == @season.variety(@board)

pub fn Plan.new(take season: Frozen<Season>, take board: Board) -> Plan {
  claim result.board == old board and result.earlier.is_empty()
  claim identical(result.season, old season)

  Plan { variety: season.variety(board), exchanges: suggest(board), season, board }
}

pub fn Plan.change_to(edit self, take board: Board) {
  claim @board.places == (old board).places and @board.limit == (old board).limit
  claim identical(@season, old @season)

  // Each real change can be undone, and nothing else is remembered.
  claim if @board.places == (old @board).places and @board.limit == (old @board).limit {
    @earlier == old @earlier
  } else {
    is_one_change_after(self, old self)
  }

  if not board.differs_from(@board) { return }
  @earlier.push(Frozen.of(@board))
  @show(board)
}

spec fn is_one_change_after(later: Plan, plan: Plan) -> Bool {
  later.earlier.size == plan.earlier.size + 1
    and plan.earlier.is_prefix_of(later.earlier)
    and later.earlier[plan.earlier.size].value == plan.board
}

// Returns false if there's nothing to undo.
pub fn Plan.undo(edit self) -> Bool {
  claim result == not (old @earlier).is_empty()
  claim if result { is_one_change_after(old self, self) } else { identical(self, old self) }
  claim identical(@season, old @season)

  board = @earlier.pop() else return false
  @show(board.value)
  true
}

fn Plan.show(edit self, take board: Board) {
  self = Plan { ..Plan.new(@season, board), earlier: replace(edit @earlier, []) }
}
