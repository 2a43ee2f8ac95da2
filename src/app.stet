// The state of the interface, and what the keys do to it.
import ./board { Lane }
import ./plan { Plan }

pub data App {
  plan: Plan,
  // The cursor. Column 0 is the waiting lane, and the bulls' lanes follow it.
  column: Size = 0,
  row: Size = 0,
}

pub fn lane_at(column: Size) -> Lane { Size.of(column - 1) }

pub fn App.column_count(self) -> Size { @plan.board.capacities.size + 1 }

pub fn App.lane(self) -> Lane { lane_at(@column) }

pub fn App.cow_at_cursor(self) -> Size? { @plan.board.cows_in(@lane()).get(@row) }

// The cursor stops at the edges of the board, and at the last cow in a lane.
pub fn App.move_cursor(edit self, columns: Int, rows: Int) {
  @column = (@column + columns).clamp(0, @column_count() - 1)
  @row = (@row + rows).clamp(0, max(@plan.board.cows_in(@lane()).size - 1, 0))
}
