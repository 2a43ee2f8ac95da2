// Which cow is with which bull. Cows and bulls are each numbered from 0.
import ./chance { Chance }

// A bull's lane, or none for the lane where cows wait.
pub type Lane = Size?

pub type Board {
  // The inbreeding of each possible calf, by cow and then by bull.
  pub readonly calves: Frozen<List<List<Chance>>>,
  pub readonly capacities: List<Size>,
  // Each cow's lane.
  pub readonly places: List<Lane>,
  // Whether each cow has to stay in her lane. One who's pinned while she waits is held back.
  pub readonly pins: List<Bool>,
  // Whether each bull is barred from each cow, by cow and then by bull.
  pub readonly bars: Frozen<List<List<Bool>>>,
  // For each cow, the ids of barred bulls who aren't here this season, in case they return.
  pub readonly absent_bars: Frozen<List<List<Text>>>,
  pub limit: Chance,
}
  claim @places.size == @calves.size and @pins.size == @calves.size
  claim every row in @calves.value { row.size == @capacities.size }
  // Every cow is waiting or with a bull that exists, and no bull has more than he can take.
  claim fits(@places, @capacities)
  claim @bars.size == @calves.size and @absent_bars.size == @calves.size
  claim every row in @bars.value { row.size == @capacities.size }
  // No cow is with a bull who's barred from her.
  claim keeps_bars(@bars.value, @places)

pub spec fn is_barred(bars: [List<Bool>], cow: Int, lane: Lane) -> Bool {
  0 <= cow < bars.size and lane is some(bull) and bull < bars[cow].size and bars[cow][bull]
}

spec fn keeps_bars(bars: [List<Bool>], places: [Lane]) -> Bool {
  every cow, place in places { not is_barred(bars, cow, place) }
}

pub spec fn fits(places: [Lane], capacities: [Size]) -> Bool {
  (every place in places {
    if place is some(bull) { bull < capacities.size }
  })
    and every bull in 0..capacities.size {
      places.count(place => place is some(with_bull) and with_bull == bull) <= capacities[bull]
    }
}

// Every cow starts out waiting, with no pin and no bar.
pub fn Board.new(
  take calves: List<List<Chance>>,
  take capacities: List<Size>,
  limit: Chance,
) -> Board {
  require calves.all(row => row.size == capacities.size)
  claim result.calves.value == old calves and result.capacities == old capacities
  claim result.limit == limit and every place in result.places { place is none }
  claim every is_pinned in result.pins { not is_pinned }
  claim every row in result.bars.value { not row.has(true) }

  places = List<Lane>.filled(calves.size, none)
  pins = List.filled(calves.size, false)
  bars = Frozen.of(List.filled(calves.size, List.filled(capacities.size, false)))
  absent_bars = Frozen.of(List.filled(calves.size, List<Text>()))
  Board { calves: Frozen.of(calves), capacities, places, pins, bars, absent_bars, limit }
}

// This is the only way to give a cow a bull. It returns none if the cows don't fit, or if that
// would go against a pin or a bar.
pub fn Board.arranged(self, take places: List<Lane>) -> Board? {
  claim (result is not none)
    == (keeps_pinned_cows(self, old places)
      and fits(old places, @capacities)
      and keeps_bars(@bars.value, old places))
  claim if result is some(board) {
    board.places == old places and same_but_for_places(self, board)
  }

  if places.size != @places.size { return none }
  if places.any(place => place is some(bull) and bull >= @capacities.size) { return none }
  for bull, capacity in @capacities {
    if head_count(places, bull) > capacity { return none }
  }

  for cow, place in places {
    if place != @places[cow] and @obstacle(cow, place) is not none { return none }
  }

  Board { ..self, places }
}

pub spec fn same_calves_capacities_and_limit(a: Board, b: Board) -> Bool {
  a.calves.value == b.calves.value and a.capacities == b.capacities and a.limit == b.limit
}

// The boards differ at most in where the cows are.
pub spec fn same_but_for_places(a: Board, b: Board) -> Bool {
  same_calves_capacities_and_limit(a, b) and a.pins == b.pins and same_bars(a, b)
}

pub spec fn same_bars(a: Board, b: Board) -> Bool {
  a.bars.value == b.bars.value and a.absent_bars.value == b.absent_bars.value
}

// With these places, every cow that's pinned on the board is still in her lane.
pub spec fn keeps_pinned_cows(board: Board, places: [Lane]) -> Bool {
  places.size == board.places.size and every cow in 0..places.size {
    if board.pins[cow] { places[cow] == board.places[cow] }
  }
}

pub fn Board.set_pin(edit self, cow: Size, is_pinned: Bool) {
  require cow < @places.size
  claim same_calves_capacities_and_limit(old self, self)
    and same_bars(old self, self)
    and @places == old @places
  claim every other in 0..@places.size {
    @pins[other] == if other == cow { is_pinned } else { (old @pins)[other] }
  }

  @pins[cow] = is_pinned
}

// Barring a cow's own bull sends her to wait. If she's pinned, this returns false instead.
pub fn Board.set_bar(edit self, cow: Size, bull: Size, is_set: Bool) -> Bool {
  require cow < @places.size, bull < @capacities.size
  claim result == not (is_set and (old @places)[cow] == bull and (old @pins)[cow])
  claim same_calves_capacities_and_limit(old self, self) and @pins == old @pins
  claim @absent_bars.value == (old @absent_bars).value
  claim every other in 0..@places.size {
    is_sent = result and is_set and other == cow and (old @places)[cow] == bull
    @places[other] == if is_sent { none } else { (old @places)[other] }
  }

  claim every dam in 0..@places.size {
    every sire in 0..@capacities.size {
      @bars[dam][sire]
        == if result and dam == cow and sire == bull { is_set } else { (old @bars)[dam][sire] }
    }
  }

  if is_set and @places[cow] == bull {
    if @pins[cow] { return false }
    @places[cow] = none
  }

  @bars.edit_value(bars => bars[cow][bull] = is_set)
  true
}

pub fn Board.set_absent_bars(edit self, cow: Size, ids: [Text]) {
  require cow < @places.size
  claim same_calves_capacities_and_limit(old self, self)
    and @places == old @places
    and @pins == old @pins
  claim @bars.value == (old @bars).value

  @absent_bars.edit_value(absent => absent[cow] = copy ids)
}

// What the students have decided that keeps a cow from a lane.
pub type Obstacle = pinned | barred(Size)

// Both searches and every move by hand ask this. A pin counts even against her own lane.
pub fn Board.obstacle(self, cow: Size, to: Lane) -> Obstacle? {
  if @pins[cow] { return :pinned }
  if to is some(bull) and bull < @capacities.size and @bars[cow][bull] { return :barred(bull) }
  none
}

pub fn Board.has_pins_or_bars(self) -> Bool {
  @pins.has(true) or @bars.value.any(row => row.has(true))
}

fn head_count(places: [Lane], bull: Size) -> Size {
  places.count(place => place is some(with_bull) and with_bull == bull)
}

pub fn Board.free_places(self, bull: Size) -> Size { @capacities[bull] - head_count(@places, bull) }

// Returns none if there's an obstacle or the lane is full. The limit doesn't apply, since it only
// binds suggestions.
pub fn Board.with_move(self, cow: Size, to: Lane) -> Board? {
  require cow < @places.size
  claim (result is not none)
    == (not @pins[cow] and match to {
      none => true
      some(bull) => bull < @capacities.size
        and not @bars[cow][bull]
        and (@places[cow] == to or head_count(@places, bull) < @capacities[bull])
    })

  claim if result is some(board) {
    every other in 0..@places.size {
      board.places[other] == if other == cow { to } else { @places[other] }
    }
  }

  claim if result is some(board) { same_but_for_places(self, board) }

  if @obstacle(cow, to) is not none { return none }
  var places = @places
  places[cow] = to
  @arranged(places)
}

// Puts each of the two cows in the other's lane, which works even if both lanes are full. Returns
// none if either meets an obstacle.
pub fn Board.with_swap(self, first: Size, second: Size) -> Board? {
  require first < @places.size, second < @places.size
  claim never panics
  claim (result is none)
    == (@pins[first]
      or @pins[second]
      or is_barred(@bars.value, first, @places[second])
      or is_barred(@bars.value, second, @places[first]))
  claim if result is some(board) {
    same_but_for_places(self, board)
      and board.places[first] == @places[second]
      and board.places[second] == @places[first]
      and every other in 0..@places.size {
        other == first or other == second or board.places[other] == @places[other]
      }
  }

  if @obstacle(first, @places[second]) is not none { return none }
  if @obstacle(second, @places[first]) is not none { return none }
  var places = @places
  places.swap(first, second)
  some(@arranged(places) else panic("a swap leaves each lane with as many cows"))
}

pub fn Board.cleared(self) -> Board {
  claim never panics
  claim same_but_for_places(self, result)
  claim every cow in 0..@places.size {
    result.places[cow] == if @pins[cow] { @places[cow] } else { none }
  }

  var places = @places
  for cow, is_pinned in @pins {
    if not is_pinned { places[cow] = none }
  }

  @arranged(places) else panic("there's always room to wait")
}

pub fn Board.differs_from(self, other: Board) -> Bool {
  @places != other.places
    or @limit != other.limit
    or @pins != other.pins
    or @bars.value != other.bars.value
    or @absent_bars.value != other.absent_bars.value
}

pub fn Board.cows_in(self, lane: Lane) -> List<Size> {
  claim every cow in result { cow < @places.size }

  // A cow is listed once in her own lane, and in no other.
  claim every cow in 0..@places.size {
    result.count(listed => listed == cow) == if @places[cow] == lane { 1 } else { 0 }
  }

  var cows = List<Size>()
  for cow, place in @places {
    if place == lane { cows.push(cow) }
  }

  cows
}

// Returns the inbreeding of the cow's calf, or none if she's waiting.
pub fn Board.calf_of(self, cow: Size) -> Chance? { @calves[cow][try @places[cow]] }

// A calf that's exactly at the limit is within it, and a waiting cow has no calf.
pub spec fn is_over(board: Board, cow: Int) -> Bool {
  0 <= cow < board.places.size
    and board.places[cow] is some(bull)
    and board.calves[cow][bull] > board.limit
}

pub fn Board.is_over_limit(self, cow: Size) -> Bool {
  claim result == is_over(self, cow)

  @calf_of(cow) is some(calf) and calf > @limit
}

pub fn Board.over_limit_count(self) -> Size {
  claim result == range_list(0, @places.size).count(cow => is_over(self, cow))

  var count = 0
  for cow in 0..@places.size {
    if @is_over_limit(cow) { count += 1 }
  }

  count
}

pub spec fn placed_on(board: Board) -> Int { board.places.count(place => place is not none) }

pub fn Board.placed_count(self) -> Size {
  claim result == placed_on(self)

  @places.count(place => place is not none)
}

pub spec fn total_of(board: Board) -> Int {
  range_list(0, board.places.size).sum(cow => {
    if board.places[cow] is some(bull) { board.calves[cow][bull] } else { 0 }
  })
}

// Adds up the inbreeding of the calves of all the cows that are placed.
pub fn Board.total(self) -> Int {
  claim result == total_of(self)

  var total = 0
  for cow in 0..@places.size {
    if @calf_of(cow) is some(calf) { total += calf }
  }

  total
}

// Returns the average inbreeding of next season's calves, or none if no cow is placed.
pub fn Board.average(self) -> Chance? {
  claim (result is none) == (placed_on(self) == 0)

  // It's rounded up, by less than a billionth.
  claim if result is some(average) {
    (average - 1) * placed_on(self) < total_of(self) <= average * placed_on(self)
  }

  if @placed_count() == 0 { none } else { @total().ceil_div(@placed_count()) }
}

// Every cow that has moved is now with a bull, and their calf is within the limit.
pub spec fn keeps_limit(before: Board, after: Board) -> Bool {
  same_but_for_places(before, after)
    and after.places.size == before.places.size
    and every cow in 0..before.places.size {
      after.places[cow] == before.places[cow]
        or after.places[cow] is some(bull) and before.calves[cow][bull] <= before.limit
    }
}
