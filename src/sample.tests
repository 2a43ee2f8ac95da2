// Small herds, and parts to make names from, for the tests of the screen and the files.
import ./herd { Herd }
import ./plan { Plan }
import ./season { Season }

// Ann is Abe's daughter, Bea is Ben's half sister, and Cat is related to neither bull.
pub const herd_file = """
  id,name,sire,dam,role,capacity
  1,Abe,,,bull,2
  2,Ben,9,,bull,1
  3,Ann,1,8,cow,
  4,Bea,9,8,cow,
  5,Cat,,8,cow,
  8,Dot,,,,
  9,Max,,,,
  """

// Amber's calf by Atlas and Bella's by Boris are 12.5%, and the other four are 0%.
pub const half_siblings_file = """
  id,name,sire,dam,role,capacity
  B1,Atlas,S1,,bull,2
  B2,Boris,S2,,bull,2
  C1,Amber,S1,,cow,
  C2,Bella,S2,,cow,
  C3,Clover,,,cow,
  S1,,,,,
  S2,,,,,
  """

pub const example_file: [u8] = embed "../examples/herd.csv"

// The limit is 6.25%.
pub fn empty_plan(file: Str = herd_file) -> Plan {
  season = Season.new(Herd.read(file))
  board = season.empty_board(62_500_000)
  Plan.new(Frozen.of(season), board)
}

// Names and ids that are made of these often start alike or end alike.
pub table NamePart | written: Str {
  nothing          | ""
  prefix           | "Netherton "
  tag              | "UK123456"
  wide             | "牛"
  one              | "1"
  two              | "2"
}

pub fn joined(parts: [NamePart]) -> Text { parts.map(part => "{part.written}").join("") }
