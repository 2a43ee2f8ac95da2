// The sheet that students take to the yard: plain text, with a box to tick for each cow.
import ./board { Board, Lane }
import ./pedigree { Animal }
import ./season { Season }

const title = "Breeding Group Lanes pasture sheet"

// CR LF comes first, so that it counts as one.
const line_breaks: List<Text> = [
  "\r\n",
  "\r",
  "\n",
  "\x0b",
  "\x0c",
  "\u{85}",
  "\u{2028}",
  "\u{2029}",
]

pub fn write(season: Season, board: Board) -> Text {
  var text = "{title}\n"
  for group in groups(board) {
    heading: Text = if group.lane is some(bull) {
      id_and_name(season.bull(bull))
    } else {
      "Waiting"
    }

    text.add("\n{heading}: {group.cows.size.with_noun("cow", "cows")}\n")
    for cow in group.cows {
      text.add("[ ] {id_and_name(season.cow(cow))}{remark(board, cow)}\n")
    }
  }

  text
}

// A sheet is known by its first line. An editor may have added a byte-order mark or a CR.
pub fn is_sheet(bytes: [u8]) -> Bool {
  (first_line, _) = bytes.cut('\n')
  first_line.utf8() is some(line) and line.trim_prefix("\u{feff}").trim_suffix("\r") == title
}

data Group { lane: Lane, cows: List<Size> }

spec fn times_listed(among: [Group], cow: Int) -> Int {
  among.sum(group => group.cows.count(listed => listed == cow))
}

// The bulls come in lane order, and then the cows who are waiting.
fn groups(board: Board) -> List<Group> {
  // Every cow is listed exactly once, in her own lane's group, and no group is empty.
  claim every cow in 0..board.places.size { times_listed(result, cow) == 1 }
  claim every group in result {
    not group.cows.is_empty()
      and every cow in group.cows { cow < board.places.size and board.places[cow] == group.lane }
  }

  var found = List<Group>()
  for bull in 0..board.capacities.size {
    invariant every cow, place in board.places {
      times_listed(found, cow) == if place is some(sire) and sire < bull { 1 } else { 0 }
    }

    cows = board.cows_in(bull)
    if not cows.is_empty() { found.push(Group { lane: bull, cows }) }
  }

  waiting = board.cows_in(none)
  if not waiting.is_empty() { found.push(Group { lane: none, cows: waiting }) }
  found
}

fn id_and_name(animal: Animal) -> Text {
  var text: Text = if animal.name.is_empty() { animal.id } else { "{animal.id} {animal.name}" }
  for line_break in line_breaks { text = text.replace(line_break, " ") }
  text
}

fn remark(board: Board, cow: Size) -> Str {
  if board.is_over_limit(cow) { return " (over the limit)" }
  if board.pins[cow] and board.places[cow] is none { " (held back)" } else { "" }
}
