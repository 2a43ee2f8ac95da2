// A small herd for the tests of the screen and the files.
import ./herd { Herd }
import ./plan { Plan }
import ./season { Season }

// Ann is Abe's daughter, Bea is Ben's half sister, and Cat is related to neither bull.
pub const herd_file = """
  id,name,sire,dam,role,capacity
  1,Abe,,,bull,2
  2,Ben,9,,bull,1
  3,Ann,1,8,cow,
  4,Bea,9,8,cow,
  5,Cat,,8,cow,
  8,Dot,,,,
  9,Max,,,,
  """

// The limit is 6.25%.
pub fn empty_plan(file: Str = herd_file) -> Plan {
  season = Season.new(Herd.read(file))
  board = season.empty_board(62_500_000)
  Plan.new(Frozen.of(season), board)
}
