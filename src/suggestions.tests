// The suggested exchange in the footer, and the list that e opens.
import system { FakeDisk }
import ./fake_screen { Screen, WideColumns, down, end, escape, home, page_down, page_up, up }
import ./sample

with Fs, Disk, FileInfo, FileControl = FakeDisk.new()

// The only exchange moves each cow on to the next bull. Any name is `name` and then the id.
fn chain_of(cows: Int, size: (Int, Int) = (80, 24), name: Str = "") -> Screen {
  var file = "id,name,sire,dam,role,capacity\nS1,,,,,\n", lists = "bull,cow,limit %,barred bulls\n"
  for n in 1..=cows {
    for (id, role) in [("B{n}", "bull"), ("C{n}", "cow")] {
      called: Text = if name.is_empty() { "" } else { name + id }
      file.add("{id},{called},{if n == 1 { "S1" } else { "" }},,{role},1\n")
    }

    barred = List.filled_by(cows - 2, at => "B{(n + 1 + at) % cows + 1}")
    lists.add("B{n},C{n},6.25,{barred.join(";")}\n")
  }

  Fs.files["lists.csv"] = copy lists.bytes
  Screen(file, size)
}

// Returns what's in the list of exchanges after these keys. It has no spaces, since rows may wrap.
fn Screen.read_exchanges(edit self, keys: Str) -> Text {
  _ = @press(keys)
  text = @frame().text()
  top = text.lines().first_where(line => line.contains("╭ Exchanges")) else panic("it's open")
  first = top.cut_text("╭ Exchanges").0.char_count()
  last = first + (top.char_list()[first..].find('╮') else panic("it has a corner"))
  var inside = ""
  for line in text.lines() {
    for at, char in line.char_list() {
      if first < at < last and char is '!'..='~' { inside.push_char(char) }
    }
  }

  inside
}

type ChainLength = Int where 2 <= it <= 40
type TallRows = Int where 24 <= it <= 40
type NameWords = Int where 0 <= it <= 12

test "e lists the exchanges with their effects, and Enter makes the chosen one" {
  var screen = Screen()
  expect screen.press("e").contains("There's no exchange to suggest.")
  expect screen.press("12").contains("Suggested (e), for an average of 0.00%: Ann → Ben, Bea → Abe")
  listed = screen.press("e")
  expect listed.contains("Now: average 18.75%") and listed.contains("average 0.00%, variety 68.75%")
  expect listed.contains("Ann: from Abe (25.00%) to Ben (0.00%)")
  expect listed.contains("average 12.50%")

  // The second on the list only moves Bea, to Abe's free place.
  expect screen.press(down + "\r").contains("The average went from 18.75% to 12.50%.")
  expect screen.app.plan.board.places == [0, 0, none]
  expect screen.press("e\r").contains("No exchange within the limit lowers the average.")
  expect screen.app.plan.board.places == [1, 0, none]
}

test "each listed exchange shows the variety that the board has once it's made" {
  // The second exchange leaves both cows with Abe. The kinship is then 5/8 for Ann's calf with
  // itself, 1/2 for Bea's and 7/32 between them, so the mean is 25/64.
  (keys, average, variety) = each(("", "0.00%", "68.75%"), (down, "12.50%", "60.94%"))
  var screen = Screen()
  expect screen.press("12e" + keys).contains("average {average}, variety {variety}")
  expect screen.press("\r").contains("average inbreeding {average} variety {variety}")
}

test "the list of exchanges is headed by the board's present figures" {
  var screen = Screen()
  listed = screen.press("11e")
  expect listed.contains("Now: average 12.50%, variety 60.94%")
  expect listed.contains("average 0.00%, variety 68.75%")
}

test "the chosen exchange is marked with a character" {
  (keys, average) = each(("", "0.00%"), (down, "12.50%"), (down + up, "0.00%"))
  var screen = Screen()
  text = screen.press("12e" + keys)
  expect text.count(">") == 1 and text.contains("> average {average}")
  expect screen.selected().contains("> average {average}")
}

test "the list of exchanges opens at the best, wherever it was left" {
  var screen = Screen()
  _ = screen.press("12e" + down)
  _ = screen.press(escape)
  expect screen.press("e\r").contains("The average went from 18.75% to 0.00%.")
}

test "the arrows bring each move of a long exchange into view, and Enter makes them all" {
  var screen = chain_of(20)
  before = screen.app.plan.board
  (first, last) = ("C1: from B1 (12.50%) to B2 (0.00%)", "C20: from B20 (0.00%) to B1 (0.00%)")
  opened = screen.press("e")
  expect opened.contains("Now: average 0.63%") and opened.count("average 0.00%") == 1
  expect opened.contains(first) and opened.contains("↑↓")
  at_end = screen.press(down.repeat(20))
  expect at_end.contains(last) and at_end.contains("> average 0.00%")
  expect screen.press(up.repeat(20)).contains(first)
  _ = screen.press(down.repeat(20) + escape)
  expect screen.app.plan.board == before
  expect screen.press("e").contains(first)
  _ = screen.press(down.repeat(20) + "\r")
  expect screen.app.plan.board.places == List.filled_by(20, cow => Size.of((cow + 1) % 20))
  _ = screen.press("u")
  expect screen.app.plan.board == before
}

test "a long exchange says how much is out of view, and scrolls by pages and to its ends too" {
  var screen = chain_of(40)
  expect screen.press("e").contains("↑ 0 ↓ 26 more rows")
  expect screen.press(page_down).contains("↑ 14 ↓ 12 more rows")
  expect screen.press(end).contains("↑ 26 ↓ 0 more rows")
  screen.session.resize((80, 34))
  expect screen.press("").contains("↑ 17 ↓ 0 more rows")
  expect screen.press(up).contains("↑ 16 ↓ 1 more row")
  expect screen.press(home + down + page_up).contains("↑ 0 ↓ 17 more rows")
}

test "on a screen of 80 by 24 or more, every move of an exchange can be read, down and up again" (
  cows: ChainLength,
  size: (WideColumns, TallRows),
  words: NameWords,
) {
  set_time_limit(120s)
  name = "Glen ".repeat(words)
  var screen = chain_of(cows, size, name), shown = screen.read_exchanges("e")
  moves = List.filled_by(cows, at => {
    (n, before) = (at + 1, if at == 0 { "12.50" } else { "0.00" })
    "{name}C{n}: from {name}B{n} ({before}%) to {name}B{n % cows + 1} (0.00%)".replace(" ", "")
  })

  for key in [down, up] {
    var unread = copy moves
    loop {
      expect shown.count(">") == 1 and shown.contains(">average0.00%")
      unread.retain(move => not shown.contains(move))
      next = screen.read_exchanges(key)
      if next == shown { break }
      shown = next
    }

    expect unread.is_empty()
  }
}

test "if several exchanges are each too long for the screen, Enter makes the one that's being read" {
  words = List.filled_by(300, at => "w{at}.")
  var screen = Screen(sample.herd_file.replace("Bea", words.join(each(" ", ""))))
  var shown = screen.read_exchanges("12e"), unread = copy words
  (average, places): (Str, List<Size?>) = each(("0.00%", [1, 0, none]), ("12.50%", [0, 0, none]))
  for _ in 0..100 {
    if shown.contains(">average{average}") { unread.retain(word => not shown.contains(word)) }
    if unread.is_empty() { break }
    shown = screen.read_exchanges(down)
  }

  expect unread.is_empty() and shown.count(">") == 1
  _ = screen.press("\r")
  expect screen.app.plan.board.places == places
}

test "a new limit changes what's suggested, and can be undone" {
  // C is the daughter of A, and the half sister of B.
  var screen = Screen("id,sire,dam,role,capacity\nA,,,bull,1\nB,,D,bull,1\nC,A,D,cow,\n")
  expect screen.press("1").contains("No exchange")
  raised = screen.press("l12.5\r")
  expect raised.contains("Limit 12.5%") and raised.contains("C → B")
  expect screen.press("l12.4999\r").contains("No exchange")
  expect screen.press("u").contains("Limit 12.5%")
}
