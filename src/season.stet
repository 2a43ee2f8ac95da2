// What the herd file settles for the whole season. This links the board's numbers for cows and
// bulls to the animals in the pedigree.
import ./board { Board, Lane, fits, is_over, keeps_limit }
import ./chance { Chance }
import ./fraction { rounding_keeps_limits, rounds_in_parts, rounds_up_to }
import ./herd { Herd }
import ./heredity { all_ways, matching_ways, related_just_by_shared_ancestors, share_an_ancestor }
import ./kinship { Kinship }
import ./pedigree { Animal }

pub type Season {
  pub readonly herd: Herd,
  kinship: Kinship,
  // The variety of the cows themselves, to compare their calves' with.
  pub readonly variety_of_cows: Chance,
}
  claim @kinship.pedigree == @herd.pedigree

pub fn Season.new(take herd: Herd) -> Season {
  claim result.herd == old herd
  claim result.kinship.variety(result.herd.cows) == result.variety_of_cows

  kinship = Kinship.new(herd.pedigree, herd.cows + herd.bulls)
  variety_of_cows = kinship.variety(herd.cows) else panic("a herd has a cow")
  Season { herd, kinship, variety_of_cows }
}

pub fn Season.animal(self, position: Size) -> read Animal { @herd.pedigree.animals[position] }
pub fn Season.cow(self, cow: Size) -> read Animal { @animal(@herd.cows[cow]) }
pub fn Season.bull(self, bull: Size) -> read Animal { @animal(@herd.bulls[bull]) }

pub fn Season.cows_and_bulls(self) -> List<Animal> {
  (@herd.cows + @herd.bulls).map(position => copy @animal(position))
}

// A parent with no row may be a slip of the keyboard, which would hide a relationship.
pub fn Season.notices(self) -> List<Text> {
  @herd.unlisted.map(parent => {
    "{@animal(parent).id} is named as a parent but has no row, so its own parents are unknown."
  })
}

// The inbreeding of this pair's calf is this, out of `all_ways`.
spec fn calf_ways(herd: Herd, cow: Int, bull: Int) -> Int {
  if 0 <= cow < herd.cows.size and 0 <= bull < herd.bulls.size {
    matching_ways(herd.pedigree, herd.bulls[bull], herd.cows[cow])
  } else {
    0
  }
}

// The cow has a figure for each of the first `bulls` bulls, which is their calf's inbreeding.
spec fn is_row(herd: Herd, cow: Int, figures: [Chance], bulls: Int) -> Bool {
  figures.size == bulls and every bull, figure in figures {
    rounds_up_to(calf_ways(herd, cow, bull), all_ways(herd.pedigree), figure)
  }
}

spec fn are_calves(herd: Herd, calves: [List<Chance>]) -> Bool {
  opaque

  calves.size == herd.cows.size
    and every cow, figures in calves { is_row(herd, cow, figures, herd.bulls.size) }
}

// The board has the herd's capacities, and the figures that the herd's pedigree gives.
pub spec fn is_board_of(herd: Herd, board: Board) -> Bool {
  board.capacities == herd.capacities and are_calves(herd, board.calves.value)
}

pub fn Season.empty_board(self, limit: Chance) -> Board {
  claim is_board_of(@herd, result)
  claim result.limit == limit and every place in result.places { place is none }

  var calves = List.filled(@herd.cows.size, List<Chance>())
  for bull, sire in @herd.bulls {
    invariant every cow, figures in calves { is_row(@herd, cow, figures, bull) }

    for cow, inbreeding in @kinship.with_each(sire, @herd.cows) {
      invariant every other, figures in calves {
        is_row(@herd, other, figures, if other < cow { bull + 1 } else { bull })
      }

      figure = inbreeding.to_chance()
      proof rounds_in_parts(
        inbreeding,
        calf_ways(@herd, cow, bull),
        all_ways(@herd.pedigree),
        figure,
      )
      calves[cow].push(figure)
    }
  }

  Board.new(calves, @herd.capacities, limit)
}

// Whether the calf's exact inbreeding, by the pedigree and not by any board, is within the limit.
pub spec fn is_within(herd: Herd, cow: Int, bull: Int, limit: Chance) -> Bool {
  opaque

  calf_ways(herd, cow, bull) * chance.certain <= limit * all_ways(herd.pedigree)
}

// What the board says of a pair is true of the pedigree.
pub proof fn figures_tell_the_truth(herd: Herd, board: Board, cow: Int, bull: Int) {
  require is_board_of(herd, board), 0 <= cow < herd.cows.size, 0 <= bull < herd.bulls.size
  claim cow < board.calves.size and bull < board.calves[cow].size
  claim (board.calves[cow][bull] <= board.limit) == is_within(herd, cow, bull, board.limit)
  claim if board.places[cow] is some(place) and place == bull {
    is_over(board, cow) == not is_within(herd, cow, bull, board.limit)
  }

  claim (board.calves[cow][bull] > 0)
    == share_an_ancestor(herd.pedigree, herd.bulls[bull], herd.cows[cow])

  // A limit is a whole number of billionths, so rounding up never crosses it.
  rounding_keeps_limits(
    calf_ways(herd, cow, bull),
    all_ways(herd.pedigree),
    board.calves[cow][bull],
    board.limit,
  )
  related_just_by_shared_ancestors(herd.pedigree, herd.bulls[bull], herd.cows[cow])
}

// The spec's rule for a suggestion, in the herd's own terms. No bull has more cows than the herd
// file allows, and each cow that has moved gets a calf whose exact inbreeding is within the limit.
pub spec fn is_fit_to_suggest(herd: Herd, before: [Lane], after: [Lane], limit: Chance) -> Bool {
  opaque

  before.size == herd.cows.size
    and after.size == herd.cows.size
    and fits(after, herd.capacities)
    and every cow, place in after {
      place == before[cow] or place is some(bull) and is_within(herd, cow, bull, limit)
    }
}

pub proof fn keeping_the_limit_is_enough(herd: Herd, before: Board, after: Board) {
  require is_board_of(herd, before), keeps_limit(before, after)
  claim is_fit_to_suggest(herd, before.places, after.places, before.limit)
}

// Returns the variety of the calves that this board would give, or none if no cow is placed.
pub fn Season.variety(self, board: Board) -> Chance? {
  var matings = List<(Size, Size)>()
  for cow, place in board.places {
    if place is some(bull) { matings.push((@herd.bulls[bull], @herd.cows[cow])) }
  }

  @kinship.variety_of_calves(matings)
}

// A shared ancestor, with what it adds to the calf's inbreeding, and how many generations back it
// is from each parent by the shortest line.
pub data Link { ancestor: Size, adds: Chance, back_from_cow: Size, back_from_bull: Size }

// The link that adds most comes first.
pub data Pair { cow: Size, bull: Size, links: List<Link> }

pub fn Season.pair(self, cow: Size, bull: Size) -> Pair {
  (dam, sire) = (@herd.cows[cow], @herd.bulls[bull])
  (from_cow, from_bull) =
    (@herd.pedigree.generations_back(dam), @herd.pedigree.generations_back(sire))
  links = @kinship.shared_ancestors(sire, dam).map(shared => Link {
    ancestor: shared.animal,
    adds: shared.adds.to_chance(),
    back_from_cow: from_cow.get(shared.animal) else panic("it's her ancestor"),
    back_from_bull: from_bull.get(shared.animal) else panic("it's his ancestor"),
  })

  Pair { cow, bull, links }
}
