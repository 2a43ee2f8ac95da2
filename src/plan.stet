// The board as the students have it now, with what follows from it.
import ./board { Board }
import ./chance { Chance }
import ./season { Season }

pub type Plan {
  pub readonly season: Frozen<Season>,
  pub readonly board: Board,
  pub readonly variety: Chance?,
}

pub fn Plan.new(take season: Frozen<Season>, take board: Board) -> Plan {
  Plan { variety: season.variety(board), season, board }
}
