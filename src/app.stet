// The state of the interface, and the actions that change it.
import io
import ./board { Board, Lane, keeps_pinned_cows }
import ./chance { Chance }
import ./filling
import ./kept_file { ChangedElsewhere, KeptFile }
import ./look
import ./name_width
import ./pastures
import ./plan { Plan, every_exchange_is_fit_to_suggest }
import ./season { Pair, is_board_of, is_fit_to_suggest, keeping_the_limit_is_enough }
import ./yard_file
import ./yard_sheet

// What the last key did, or why it did nothing.
pub type Message = note(Text) | warning(Text)

// Each dialog holds its own state, which goes when it closes. The function that draws a dialog
// stores that state here as it changes, and calls `close_dialog`.
pub type Dialog =
  | pedigree
  | exchanges(ExchangeList)
  | bars(cow: Size, chosen_row: Size)
  | limit(typed: Text)
  | help
  // These are frozen so that drawing them doesn't copy them.
  | notices(Frozen<List<Text>>)
  | quit
  | conflict

pub data ExchangeList {
  // The variety that each of the plan's exchanges would leave. It's too slow to work out each
  // frame.
  varieties: List<Chance?>,
  chosen: Size = 0,
  // How far the chosen exchange's moves have been scrolled.
  first_move_row: Size = 0,
}

pub data App {
  plan: Plan,
  file: KeptFile,
  sheet_path: Path,
  // The board as it was when it was opened or last saved, or none while the file is out of date.
  saved: Board?,
  // Why the lists that were last saved have no sheet, if they haven't.
  sheet_problem: Text? = none,
  // How much of each name the lanes have to show.
  name_columns: Size,
  // The cursor. Column 0 is the waiting lane, and the bulls' lanes follow it.
  column: Size = 0,
  row: Size = 0,
  // A cow that has been picked up stays in her lane until she's put down.
  carried: Size? = none,
  message: Message? = none,
  dialog: Dialog? = none,
  // The selected cow with the bull of the cursor's lane. It's kept because it's slow to trace.
  pair: Frozen<Pair>? = none,
}

pub fn App.new(
  take plan: Plan,
  take file: KeptFile,
  take sheet_path: Path,
  take notices: List<Text> = [],
) -> App {
  // The file may be out of date, so it only counts as saved if it has this board's lists, or none.
  claim result.has_unsaved_changes()
    == (result.file.contents is some(bytes)
      and not bytes.is_empty()
      and bytes.value != pastures.write(result.plan.season, result.plan.board))

  dialog: Dialog? = if notices.is_empty() { none } else { :notices(Frozen.of(notices)) }
  name_columns = name_width.columns_to_tell_apart(plan.season.cows_and_bulls())
  var app = App { saved: plan.board, plan, file, sheet_path, name_columns, dialog }
  if app.file.contents is some(bytes)
      and not bytes.is_empty()
      and bytes.value != app.pasture_lists() {
    app.saved = none
  }

  app
}

pub fn lane_at(column: Size) -> Lane { Size.of(column - 1) }

pub fn App.column_count(self) -> Size { @plan.board.capacities.size + 1 }

pub fn App.lane(self) -> Lane { lane_at(@column) }

pub fn App.cow_at_cursor(self) -> Size? { @plan.board.cows_in(@lane()).get(@row) }

pub fn App.selected_cow(self) -> Size? { @carried else @cow_at_cursor() }

// Call this after anything that may have changed the selection.
pub fn App.trace_pair(edit self) {
  // The pair is never left over from another cow or another lane.
  claim match (@selected_cow(), @lane()) {
    (some(cow), some(bull)) => @pair is some(pair) and pair.cow == cow and pair.bull == bull
    else => @pair is none
  }

  (some(cow), some(bull)) = (@selected_cow(), @lane()) else {
    @pair = none
    return
  }

  if @pair is some(pair) and pair.cow == cow and pair.bull == bull { return }
  @pair = Frozen.of(@plan.season.pair(cow, bull))
}

// The cursor stops at the edges of the board, and at the last cow in a lane.
pub fn App.move_cursor(edit self, columns: Int, rows: Int) {
  @column = (@column + columns).clamp(0, @column_count() - 1)
  @row = (@row + rows).clamp(0, max(@plan.board.cows_in(@lane()).size - 1, 0))
}

fn App.point_at(edit self, cow: Size) {
  @column = if @plan.board.places[cow] is some(bull) { bull + 1 } else { 0 }
  @row = @plan.board.cows_in(@lane()).find(cow) else panic("a cow is in her own lane")
}

pub fn App.close_dialog(edit self) { @dialog = none }

pub fn App.pick_up_or_put_down(edit self) {
  if @carried is not none { return @send_to(@column) }
  cow = @cow_at_cursor() else return
  if not @refuses(cow, @lane()) { @carried = cow }
}

// Returns true, and gives the reason, if a pin or a bar keeps the cow from this lane.
fn App.refuses(edit self, cow: Size, to: Lane) -> Bool {
  obstacle = @plan.board.obstacle(cow, to) else return false
  name = @plan.season.cow(cow).label()
  match obstacle {
    :pinned => @warn("{name} is pinned, so she stays in her lane.")
    :barred(bull) => @warn("{@plan.season.bull(bull).label()} is barred from {name}.")
  }

  true
}

pub fn App.put_back(edit self) {
  if @carried.take() is some(cow) { @point_at(cow) }
}

// The cursor follows a cow that's carried. Otherwise it stays, ready for the next cow.
pub fn App.send_to(edit self, column: Size) {
  cow = @selected_cow() else return
  if column >= @column_count() { return @warn("There's no lane {column}.") }
  if @refuses(cow, lane_at(column)) { return }
  board = @plan.board.with_move(cow, lane_at(column)) else {
    bull = @plan.season.bull(column - 1).label()
    return @warn("{bull} has no room. To swap, carry her to a cow of his and press x.")
  }

  @change_to(board)
  @report_place_of(cow)
  @put_back()
}

pub fn App.swap_with_cursor(edit self) {
  (some(cow), some(other)) = (@carried, @cow_at_cursor())
    else return @warn("To swap, pick up a cow with Space, select another and press x.")

  if @refuses(other, @plan.board.places[cow]) or @refuses(cow, @plan.board.places[other]) { return }
  @change_to(@plan.board.with_swap(cow, other) else panic("neither cow has an obstacle"))
  @report_place_of(if @plan.board.is_over_limit(other) { other } else { cow })
  @put_back()
}

pub fn App.pin_or_unpin(edit self) {
  @put_back()
  cow = @cow_at_cursor() else return
  var board = @plan.board
  board.set_pin(cow, not board.pins[cow])
  state: Text = match (board.pins[cow], board.places[cow]) {
    (false, _) => "unpinned"
    (true, none) => "pinned, and held back from breeding"
    (true, some(bull)) => "pinned with {@plan.season.bull(bull).label()}"
  }

  @change_to(board)
  @note("{@plan.season.cow(cow).label()} is {state}.")
}

pub fn App.list_bulls(edit self) {
  @put_back()
  cow = @cow_at_cursor() else return
  @dialog = :bars(cow, 0)
}

// The cursor follows the cow if that sends her to wait.
pub fn App.bar_or_lift(edit self, cow: Size, bull: Size) {
  var board = @plan.board
  (name, sire) = (@plan.season.cow(cow).label(), @plan.season.bull(bull).label())
  is_set = not board.bars[cow][bull]
  if not board.set_bar(cow, bull, is_set) {
    return @warn("{name} is pinned with {sire}. Unpin her before you bar him.")
  }

  outcome = if board.places[cow] == @plan.board.places[cow] { "" } else { ", so she's waiting" }
  @change_to(board)
  @point_at(cow)
  @note("{sire} is {if is_set { "barred" } else { "no longer barred" }} from {name}{outcome}.")
}

// `at` is a position in the cow's `absent_bars`.
pub fn App.lift_absent_bar(edit self, cow: Size, at: Size) {
  var board = @plan.board, ids = copy @plan.board.absent_bars[cow]
  id = ids.remove(at)
  board.set_absent_bars(cow, ids)
  @change_to(board)
  @note("{id} is no longer barred from {@plan.season.cow(cow).label()}.")
}

// The cows went from the one plan to the other as a suggestion may take them.
spec fn follows_a_suggestion(before: Plan, after: Plan) -> Bool {
  is_fit_to_suggest(before.season.herd, before.board.places, after.board.places, before.board.limit)
    and after.board.limit == before.board.limit
}

pub fn App.place_waiting_cows(edit self) {
  claim follows_a_suggestion(old @plan, @plan)

  @put_back()
  before = @plan.board.placed_count()
  filled = filling.fill(@plan.board)
  proof keeping_the_limit_is_enough(@plan.season.herd, @plan.board, filled)
  @change_to(filled)
  @message = report_of_filling(@plan.board, @plan.board.placed_count() - before)
}

fn report_of_filling(board: Board, placed: Int) -> Message {
  waiting = board.cows_in(none)
  left = waiting.filter(cow => not board.pins[cow])
  held = waiting.size - left.size
  var text = "Placed {placed.with_noun("cow", "cows")}"
  if waiting.is_empty() { return :note("{text}, and none is waiting.") }
  if held > 0 { text.add(", and {held.with_noun("is", "are")} held back") }
  if left.is_empty() { return :note("{text}.") }
  bull = if left.any(cow => board.bars[cow].has(true)) { "unbarred bull" } else { "bull" }
  :warning("{text}. For the other {left.size}, no {bull} within the limit has room.")
}

pub fn App.clear_lanes(edit self) {
  @put_back()
  @change_to(@plan.board.cleared())
  kept = @plan.board.placed_count()
  if kept == 0 { return @note("Every cow is waiting.") }
  @note("Every cow is waiting, except for {kept.with_noun("that is", "that are")} pinned.")
}

pub fn App.list_exchanges(edit self) {
  claim every at, after in @plan.exchanges {
    @dialog is some(:exchanges(list))
      and at < list.varieties.size
      and list.varieties[at] == @plan.season.variety(after)
  }

  if @plan.exchanges.is_empty() { return @note("There's no exchange to suggest.") }
  @put_back()
  varieties = @plan.exchanges.map(after => @plan.season.variety(after))
  @dialog = :exchanges(ExchangeList { varieties })
}

pub fn App.make_exchange(edit self, chosen: Size) {
  claim follows_a_suggestion(old @plan, @plan)
  claim @plan.board.places == (old @plan).exchanges[chosen].places

  before = look.percent_or_dash(@plan.board.average())
  after = @plan.exchanges[chosen]
  proof every_exchange_is_fit_to_suggest(@plan, chosen)
  @change_to(after)
  @note("The average went from {before} to {look.percent_or_dash(@plan.board.average())}.")
  @close_dialog()
}

pub fn App.ask_for_limit(edit self) { @dialog = :limit("") }

// The dialog stays open if what was typed isn't a limit.
pub fn App.set_typed_limit(edit self, typed: Str) {
  var board = @plan.board
  board.limit =
    chance.read_percent(typed) else return @warn("The limit has to be a percentage from 0 to 100.")

  @change_to(board)
  @close_dialog()
}

pub fn App.undo(edit self) {
  @put_back()
  @message = :note(if @plan.undo() { "Undone." } else { "There's nothing to undo." })
  @move_cursor(0, 0)
}

pub fn App.has_unsaved_changes(self) -> Bool { @plan.board.differs_from(@saved else return true) }

pub fn App.pasture_lists(self) -> Text { pastures.write(@plan.season, @plan.board) }

// Closes any dialog, and returns whether the lists were saved, with or without their sheet.
pub fn App.save(edit self, overrides: Bool = false) -> Bool {
  // What's written is this board's lists, and it only counts as saved once that has worked.
  claim before KeptFile.save(_, bytes, overriding) {
    bytes == pastures.write((old @plan).season, (old @plan).board) and overriding == overrides
  }

  // The sheet is of the same board, and is tried just when the lists have been saved.
  claim before yard_file.save(path, text, _) {
    KeptFile.save returned _
      and path == old @sheet_path
      and text == yard_sheet.write((old @plan).season, (old @plan).board)
  }

  claim result == (yard_file.save called)
  claim if result { (@sheet_problem is none) == (yard_file.save returned _) }
  claim never uses files except [KeptFile.save, yard_file.save]
  claim result == (KeptFile.save returned _)
  claim @saved == if result { some(@plan.board) } else { old @saved }
  claim identical(@plan, old @plan)

  @close_dialog()
  @file.save(@pasture_lists(), overrides) catch e {
    match e {
      ChangedElsewhere(_) => @dialog = :conflict
      io.Error(problem) => @warn("Not saved: {problem}")
    }

    return false
  }

  @saved = @plan.board
  @save_sheet()
  true
}

fn App.save_sheet(edit self) {
  (saved, name) = ("Saved the pasture lists in {@file.name()}", @sheet_path.display())
  yard_file.save(@sheet_path, yard_sheet.write(@plan.season, @plan.board), @file) catch e {
    reason: Text = match e {
      yard_file.Refusal(refusal) => "{name} {refusal.reason}."
      io.Error(problem) => "{problem}"
    }

    @sheet_problem = reason
    return @warn("{saved}, but not the sheet: {reason}")
  }

  @sheet_problem = none
  @note("{saved}, and the sheet in {name}.")
}

fn App.change_to(edit self, take board: Board) {
  proved require is_board_of(@plan.season.herd, board)
  proved require keeps_pinned_cows(@plan.board, board.places)

  @plan.change_to(board)
  @move_cursor(0, 0)
}

fn App.report_place_of(edit self, cow: Size) {
  (season, board) = (@plan.season, @plan.board)
  name = season.cow(cow).label()
  bull = board.places[cow] else return @note("{name} is waiting.")
  text = "{name} is with {season.bull(bull).label()}: {chance.percent(board.calves[cow][bull])}"
  if board.is_over_limit(cow) {
    @warn("{text}, which is over the limit.")
  } else {
    @note("{text}.")
  }
}

fn App.note(edit self, text: Str) { @message = :note(text) }
fn App.warn(edit self, text: Str) { @message = :warning(text) }
