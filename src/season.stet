// What the herd file settles for the whole season. This links the board's numbers for cows and
// bulls to the animals in the pedigree.
import ./board { Board }
import ./chance { Chance }
import ./herd { Herd }
import ./kinship { Kinship }
import ./pedigree { Animal }

pub type Season {
  pub readonly herd: Herd,
  kinship: Kinship,
  // The variety of the cows themselves, to compare their calves' with.
  pub readonly variety_of_cows: Chance,
}

pub fn Season.new(take herd: Herd) -> Season {
  kinship = Kinship.new(herd.pedigree, herd.cows + herd.bulls)
  variety_of_cows = kinship.variety(herd.cows) else panic("a herd has a cow")
  Season { herd, kinship, variety_of_cows }
}

pub fn Season.animal(self, position: Size) -> read Animal { @herd.pedigree.animals[position] }
pub fn Season.cow(self, cow: Size) -> read Animal { @animal(@herd.cows[cow]) }
pub fn Season.bull(self, bull: Size) -> read Animal { @animal(@herd.bulls[bull]) }

// A parent with no row may be a slip of the keyboard, which would hide a relationship.
pub fn Season.notices(self) -> List<Text> {
  @herd.unlisted.map(parent => {
    "{@animal(parent).id} is named as a parent but has no row, so its own parents are unknown."
  })
}

pub fn Season.empty_board(self, limit: Chance) -> Board {
  var calves = List.filled(@herd.cows.size, List<Chance>())
  for bull in @herd.bulls {
    for cow, inbreeding in @kinship.with_each(bull, @herd.cows) {
      calves[cow].push(inbreeding.to_chance())
    }
  }

  Board.new(calves, @herd.capacities, limit)
}

// Returns the variety of the calves that this board would give, or none if no cow is placed.
pub fn Season.variety(self, board: Board) -> Chance? {
  var matings = List<(Size, Size)>()
  for cow, place in board.places {
    if place is some(bull) { matings.push((@herd.bulls[bull], @herd.cows[cow])) }
  }

  @kinship.variety_of_calves(matings)
}

// A shared ancestor, with what it adds to the calf's inbreeding, and how many generations back it
// is from each parent by the shortest line.
pub data Link { ancestor: Size, adds: Chance, back_from_cow: Size, back_from_bull: Size }

// The link that adds most comes first.
pub data Pair { cow: Size, bull: Size, links: List<Link> }

pub fn Season.pair(self, cow: Size, bull: Size) -> Pair {
  (dam, sire) = (@herd.cows[cow], @herd.bulls[bull])
  (from_cow, from_bull) =
    (@herd.pedigree.generations_back(dam), @herd.pedigree.generations_back(sire))
  links = @kinship.shared_ancestors(sire, dam).map(shared => Link {
    ancestor: shared.animal,
    adds: shared.adds.to_chance(),
    back_from_cow: from_cow.get(shared.animal) else panic("it's her ancestor"),
    back_from_bull: from_bull.get(shared.animal) else panic("it's his ancestor"),
  })

  Pair { cow, bull, links }
}
