// The board as the students have it now, with what follows from it.
import ./board { Board, keeps_pinned_cows, same_bars }
import ./chance { Chance }
import ./exchanges { is_improvement, suggest }
import ./season { Season, is_board_of, is_fit_to_suggest, keeping_the_limit_is_enough }

pub type Plan {
  pub readonly season: Frozen<Season>,
  pub readonly board: Board,
  pub readonly variety: Chance?,
  // The board as it would be after each suggested exchange, the best first.
  pub readonly exchanges: List<Board>,
  earlier: List<Frozen<Board>> = [],
}
  // Every board, even one that undo brings back, belongs to the herd that was loaded.
  claim is_board_of(@season.herd, @board)
  claim every board in @earlier { is_board_of(@season.herd, board.value) }
  // No suggestion is left over from an earlier board or an earlier limit.
  claim every after in @exchanges { is_improvement(@board, after) }
  // Nor is the variety.
  claim @variety == @season.variety(@board)

pub proof fn every_exchange_is_fit_to_suggest(plan: Plan, at: Size) {
  require at < plan.exchanges.size
  claim is_fit_to_suggest(
    plan.season.herd,
    plan.board.places,
    plan.exchanges[at].places,
    plan.board.limit,
  )

  keeping_the_limit_is_enough(plan.season.herd, plan.board, plan.exchanges[at])
}

pub fn Plan.new(take season: Frozen<Season>, take board: Board) -> Plan {
  proved require is_board_of(season.herd, board)
  claim result.board == old board and result.earlier.is_empty()
  claim identical(result.season, old season)

  Plan { variety: season.variety(board), exchanges: suggest(board), season, board }
}

pub fn Plan.change_to(edit self, take board: Board) {
  proved require is_board_of(@season.herd, board)

  // Every change but undo comes through here, so none takes a pinned cow out of her lane.
  proved require keeps_pinned_cows(@board, board.places)
  claim same_places_pins_bars_and_limit(@board, old board)
  claim identical(@season, old @season)

  // Each real change can be undone, and nothing else is remembered.
  claim if same_places_pins_bars_and_limit(@board, old @board) {
    @earlier == old @earlier
  } else {
    is_one_change_after(self, old self)
  }

  if not board.differs_from(@board) { return }
  @earlier.push(Frozen.of(@board))
  @set_board(board)
}

spec fn same_places_pins_bars_and_limit(a: Board, b: Board) -> Bool {
  a.places == b.places and a.limit == b.limit and a.pins == b.pins and same_bars(a, b)
}

spec fn is_one_change_after(later: Plan, plan: Plan) -> Bool {
  later.earlier.size == plan.earlier.size + 1
    and plan.earlier.is_prefix_of(later.earlier)
    and later.earlier[plan.earlier.size].value == plan.board
}

// Returns false if there's nothing to undo.
pub fn Plan.undo(edit self) -> Bool {
  claim result == not (old @earlier).is_empty()
  claim if result { is_one_change_after(old self, self) } else { identical(self, old self) }
  claim identical(@season, old @season)

  board = @earlier.pop() else return false
  @set_board(board.value)
  true
}

fn Plan.set_board(edit self, take board: Board) {
  proved require is_board_of(@season.herd, board)

  self = Plan { ..Plan.new(@season, board), earlier: replace(edit @earlier, []) }
}
