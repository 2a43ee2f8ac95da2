// The lanes: their headings, their scrolling, and telling their cows apart.
import csv
import system { FakeDisk }
import ./fake_screen { Screen, down, end, home, left, page_down, page_up, right, up }
import ./sample { NamePart, joined }

with Fs, Disk, FileInfo, FileControl = FakeDisk.new()

fn herd_with_red_rose_and(name: Str) -> Text {
  "id,name,sire,dam,role,capacity\nB1,Atlas,S1,,bull,2\nC1,Red Rose,S1,,cow,\nC2,{name},,,cow,\nS1,,,,,\n"
}

table Space | written: Str {
  plain     | " "
  no_break  | "\u{a0}"
  double    | "  "
  joined    | "\u{2060} \u{200b}"
}

test "each lane shows the calf that the selected cow would have there" {
  var screen = Screen()
  expect screen.press("").contains("│3 cows ││0/2 ▸ 25.00%!││0/1 ▸ 0.00% │")
  expect screen.press(down).contains("│3 cows ││0/2 ▸ 0.00% ││0/1 ▸ 12.50%!│")
}

test "a full lane's heading keeps a space before the figure, and cuts neither number" {
  var file = "id,sire,dam,role,capacity\nA,,,bull,40\nB,,,bull,0\nC,,,bull,0\n"
  for n in 1..=40 { file.add("Cow{n},,,cow,\n") }
  (sire, heading) = each(("", "│40/40 full ▸ 0.00%│"), ("A", "│40/40 ▸ 25.00%!│"))
  var screen = Screen("{file}Last,{sire},,cow,\n")
  expect screen.press("1".repeat(40)).contains(heading)
}

test "the cursor stops at the edges, and a cow with a missing parent is marked" {
  var screen = Screen()
  _ = screen.press(up + left)
  expect screen.selected() == "Ann"
  _ = screen.press(down.repeat(5))
  expect screen.selected() == "Cat ?"
}

test "a board that's larger than the screen scrolls both ways" {
  var file = "id,sire,dam,role,capacity\n"
  for n in 1..=12 { file.add("Bull{n},,,bull,5\n") }
  for n in 1..=50 { file.add("Cow{n},,,cow,\n") }
  var screen = Screen(file)
  expect screen.press("").contains("9 more →")
  expect screen.press(end).contains("↓ 0") and screen.selected() == "Cow50 ?"
  _ = screen.press(page_up)
  expect screen.selected() == "Cow40 ?"
  _ = screen.press(home + page_down)
  expect screen.selected() == "Cow11 ?"
  last_lanes = screen.press(right.repeat(20))
  expect last_lanes.contains("12 Bull12") and last_lanes.contains("← 9 more")
}

test "cows whose ear tags only differ at the end can be told apart in a lane" {
  var screen = Screen(
    "id,sire,dam,role,capacity\nA,,,bull,2\nB,,,bull,2\nC,,,bull,2\nUK123456700001,,,cow,\nUK123456700002,,,cow,\n"
  )
  _ = screen.press("11" + right)
  expect screen.selected() == "UK123456700001 ? 0.00%"
}

test "cows whose ids only differ at the start can be told apart in a lane" {
  var screen = Screen(
    "id,sire,dam,role,capacity\nA,,,bull,2\nB,,,bull,2\nC,,,bull,2\nUK123456700001,,,cow,\nIE123456700001,,,cow,\n"
  )
  _ = screen.press("11" + right)
  expect screen.selected() == "UK123456700001 ? 0.00%"
}

test "long names are cut short only after they differ, for bulls as for cows" {
  (role, keys) = each(("bull", right.repeat(3)), ("cow", "11" + right))
  var file = "id,name,sire,dam,role,capacity\nA,,,,bull,2\n"
  for name in ["Maple", "Olive"] {
    file.add("{name},Netherton Lord {name} the Second,,,{role},1\n")
  }

  file.add("B,,,,bull,2\nC,,,,cow,\nD,,,,bull,2\n")
  var screen = Screen(file, size: (each(72..=100), 14))
  _ = screen.press(keys)
  lanes = screen.frame().text().lines()[2..9].join("\n")
  expect lanes.contains("Netherton Lord M") and lanes.contains("Netherton Lord O")
}

test "cows whose names differ only in spaces or invisible characters are shown with their ids" {
  name = each("Red\u{a0}Rose", "Red Rose\u{200b}", "Red  Rose")
  var screen = Screen(herd_with_red_rose_and(name))
  expect screen.press("").contains("▸ 12.50%") and screen.selected() == "Red Rose (C1) ?"
  expect screen.press(down).contains("▸ 0.00%")
  expect screen.selected().replace("\u{a0}", " ").replace("\u{200b}", "") == "Red Rose (C2) ?"
  _ = screen.press("s")
  expect csv.rows(Fs.files["lists.csv"].utf8_lossy(), ',')[2][3] == name
}

test "cows whose names differ by a letter have no ids" {
  var screen = Screen(herd_with_red_rose_and("Red Rosie"))
  text = screen.press("")
  expect text.contains("│Red Rose ?│") and text.contains("│Red Rosie ?│")
}

test "whatever the animals are called, no two cows in a lane look alike" (
  start: [NamePart; 2],
  endings: [[NamePart; 2]; 3],
) {
  var file = "id,name,sire,dam,role,capacity\nA,,,,bull,3\nB,,,,bull,3\nC,,,,bull,3\n"
  for at, ending in endings {
    name = joined(start) + joined(ending)
    file.add("C{at},{name},,,cow,\n")
  }

  var screen = Screen(file), rows = Set<Text>()
  _ = screen.press("111" + right)
  for _ in endings {
    expect rows.add(screen.selected())
    _ = screen.press(down)
  }
}

test "however their spaces were typed, no two cows in a lane look alike once they're cut" (
  cows: [(Space, Bool); 3],
) {
  is_named = each(true, false)
  var file = "id,name,sire,dam,role,capacity\nA,,,,bull,3\nB,,,,bull,3\nC,,,,bull,3\n"
  for at, (space, is_first) in cows {
    words = "Red{space.written}Rose of the{space.written}Glen"
    if is_named {
      file.add("C{at},{words} {if is_first { "1st" } else { "2nd" }},,,cow,\n")
    } else {
      file.add("{at} {words},,,,cow,\n")
    }
  }

  var screen = Screen(file), rows = Set<Text>()
  _ = screen.press("111" + right)
  for _ in cows {
    var letters = screen.selected()
    for unseen in [" ", "\u{a0}", "\u{2060}", "\u{200b}"] { letters = letters.replace(unseen, "") }
    expect rows.add(letters)
    _ = screen.press(down)
  }
}

test "a cow is marked if either parent is unknown" {
  (parents, shown) = each(("S,D", "C"), (",D", "C ?"), ("S,", "C ?"), (",", "C ?"))
  var screen = Screen("id,sire,dam,role,capacity\nB,,,bull,1\nC,{parents},cow,\n")
  expect screen.selected() == shown
}

test "a pin takes no room from an ear tag" {
  var screen = Screen(
    "id,sire,dam,role,capacity\nA,,,bull,2\nUK123456700001,,,cow,\nUK123456700002,,,cow,\n",
    size: (50, 24),
  )
  _ = screen.press("1{right}p")
  expect screen.selected() == "UK123456700001*? 0.00%"
}
