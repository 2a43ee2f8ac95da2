// The pair's panel, and the chart that Enter shows.
import system { FakeDisk }
import ./fake_screen { Screen, WideColumns, down, end, escape, half_siblings, left, right, up }
import ./sample

with Fs, Disk, FileInfo, FileControl = FakeDisk.new()

// Quince is three generations from Old Tom and from Captain. Bramble is two from each, which adds
// 1/64, and is also three from Old Tom by another line, which adds 1/128.
fn quince_with_bramble() -> Screen {
  var screen = Screen(sample.example_file.utf8_lossy(), size: (80, 50))
  _ = screen.press(end + up + " " + right + right)
  screen
}

const glenmore_herd = """
  id,name,sire,dam,role,capacity
  B1,Glenmore Park Atlas,B15,C151,bull,2
  C1,Glenmore Park Daisy 12th,B16,C152,cow,
  B15,Glenmore Major,B10,,,
  B16,Glenmore Marshal,B10,,,
  C151,Glenmore Daisy 2nd,B11,,,
  C152,Glenmore Daisy 3rd,B11,,,
  B10,Glenmore King,,,,
  B11,Glenmore Knight,,,,
  """

// Returns what the panel calls the cow, her sire and her dam, and then the bull and his parents.
fn Screen.family(edit self) -> List<Text> {
  text = @frame().text()
  var labels = List<Text>()
  for line in text.lines() {
    // Two spaces part a parent from the shared ancestors.
    if line.cut_text(" sire ") is (child, some(rest)) {
      labels.push(child.trim_prefix("│").trim())
      labels.push(rest.cut_text("  ").0)
    } else if line.cut_text(" dam  ") is (_, some(rest)) {
      labels.push(rest.cut_text("  ").0)
    }
  }

  labels
}

// Whether a reader could take `label`, in which … stands for anything, for this animal.
fn could_mean(label: Str, animal: Animal) -> Bool {
  pieces = label.replace("\u{a0}", " ").split_text("…").map(piece => copy piece.trim())
  [animal.id, animal.name, "{animal.name} ({animal.id})"].any(typed => {
    whole = typed.replace("\u{a0}", " ")
    if pieces.size == 1 { return whole == pieces[0] }
    whole.starts_with(pieces[0])
      and whole.ends_with(pieces[pieces.size - 1])
      and pieces.all(piece => whole.contains(piece))
  })
}

table Word | written: Str {
  nothing  | ""
  prefix   | "Glenmore "
  pasted   | "Glenmore\u{a0}"
  long     | "Netherton Park Lady Mary of the Isles "
  major    | "Major "
  marshal  | "Marshal "
  wide     | "牛牛 "
}

// The ear tags come in pairs that differ only at the start, or only in the middle.
table id_of(style: IdStyle, is_odd: Bool, number: Int) -> Text {
  :short   | true  | _ => "A{number}"
  :short   | false | _ => "Z123{number}"
  :country | true  | _ => "UK12345670000{number}"
  :country | false | _ => "IE12345670000{number}"
  :mark    | true  | _ => "UK12345670000{number}"
  :mark    | false | _ => "UK12345970000{number}"
}

type IdStyle = short | country | mark

// The cow and the bull are double cousins. The animals are in the order of `family`, and then come
// the two shared ancestors.
fn cousins(names: [[Word; 3]; 8], style: IdStyle, first: u8) -> Text {
  ids = List.filled_by(8, at => id_of(style, (at + first) % 2 == 1, (at + first) % 8 / 2))
  var file = "id,name,sire,dam,role,capacity\n"
  for at, rest in [
    "{ids[1]},{ids[2]},cow,",
    "{ids[6]},,,",
    "{ids[7]},,,",
    "{ids[4]},{ids[5]},bull,1",
    "{ids[6]},,,",
    "{ids[7]},,,",
    ",,,",
    ",,,",
  ] {
    file.add("{ids[at]},{names[at].map(word => "{word.written}").join("")},{rest}\n")
  }

  file
}

fn Screen.shared_ancestors(edit self) -> List<Text> {
  text = @frame().text()
  text.lines().filter_map(line => {
    (start, some(_)) = line.cut_text(" 3.13% ") else return none
    copy (try start.replace("│", " ").trim().split_text("  ").last())
  })
}

// Returns what the title calls the cow and the bull.
fn Screen.titled_pair(edit self) -> List<Text> {
  text = @frame().text()
  line = text.lines().first_where(found => found.contains(" × ")) else panic("there's a title")
  (start, _) = line.cut(':')
  start.split_text("╭ ").last().map(title => title.split_text(" × ").map(part => copy part)) else []
}

// Returns the ids of the animals that each label could mean.
fn meanings(labels: [Text], among: [Animal]) -> List<Text> {
  labels.map(label => {
    among.filter(animal => could_mean(label, animal)).map(animal => copy animal.id).join(" or ")
  })
}

test "the panel shows the parents, and the ancestors that the pair shares" {
  var screen = Screen()
  expect screen.press("").contains("Ann sire Abe")
  with_her_sire = screen.press(" " + right)
  expect with_her_sire.contains("Ann × Abe: calf inbreeding 25.00%, over the limit")
  expect with_her_sire.contains("Abe 25.00% parent himself")
  expect with_her_sire.contains("Abe sire unknown") and with_her_sire.contains("dam unknown")
  expect screen.press(right).contains("They share no recorded ancestor.")
}

test "the shared ancestors follow the cursor from cow to cow within a lane" {
  var screen = Screen()
  expect screen.press("11" + right).contains("to Ann to Abe")
  with_bea = screen.press(down)
  expect with_bea.contains("Bea × Abe") and with_bea.contains("They share no recorded ancestor.")
  expect screen.press(up).contains("Abe 25.00% parent himself")
  expect not screen.press(left).contains("Shared ancestor")
}

test "Enter charts both pedigrees, with the missing parents as unknown" {
  var screen = Screen(size: (80, 40))
  text = screen.press(down + " " + right + right + "\r")
  expect text.contains("Max 12.50% parent parent") and text.contains("├ sire Max (9) ◆ shared")
  expect text.contains("└ dam Dot (8)") and text.contains("└ dam unknown")
  expect not screen.press(escape).contains("◆") and screen.app.carried == 1
}

test "Enter charts a waiting cow alone, and sending her to wait again changes nothing" {
  var screen = half_siblings()
  chart = screen.press("\r")
  expect chart.contains("╭ Amber ─") and chart.count("├ sire S1") == 1
  expect chart.contains("└ dam unknown") and not chart.contains("Atlas (B1)")
  expect not chart.lower_ascii().contains("share")
  expect not screen.press("\r").contains("├ sire")
  sent = screen.press("0")
  expect sent.contains("Amber is waiting.") and not sent.contains("unsaved")
  expect screen.press("u").contains("There's nothing to undo.")
}

test "parents that a database or a spreadsheet wrote as missing are unknown" {
  var screen = Screen("""
    id,name,sire,dam,role,capacity
    B1,Atlas,NULL,NULL,bull,2
    C1,Amber,null,#N/A,cow,
    C2,Bella,000000000000,#n/a,cow,
    """)
  expect screen.app.plan.season.notices().is_empty()
  board = screen.press("")
  expect board.contains("Amber ?") and board.contains("Bella ?")
  expect board.contains("(the cows have 75.00%)")

  (keys, cow) = each(("", "Amber"), (down, "Bella"))
  pair = screen.press("{keys} {right}")
  expect pair.contains("{cow} × Atlas: calf inbreeding 0.00%")
  expect pair.count("sire unknown") == 2 and pair.count("dam unknown") == 2
}

test "an id that only starts with zeros is an animal, and so is one whose name is Null" {
  var screen = Screen("""
    id,name,sire,dam,role,capacity
    B1,Atlas,007,00,bull,2
    C1,Amber,007,00,cow,
    C2,Null,7,00,cow,
    """)
  expect screen.app.plan.season.notices() == [
    "007 is named as a parent but has no row, so its own parents are unknown.",
    "7 is named as a parent but has no row, so its own parents are unknown.",
  ]

  with_amber = screen.press("11" + right)
  expect with_amber.contains("Amber × Atlas: calf inbreeding 12.50%")
  expect with_amber.contains("007 12.50% parent parent") and screen.app.pair?.links.size == 1
  expect screen.press(down).contains("Null × Atlas: calf inbreeding 0.00%")
}

test "ancestors that don't fit in the panel are listed by Enter" {
  // The cow and the bull have the same four grandparents, and two of those are half siblings.
  var file = "id,sire,dam,role,capacity\nB,P,Q,bull,1\nC,R,S,cow,\n"
  file.add("P,G1,G2,,\nQ,G3,G4,,\nR,G1,G4,,\nS,G3,G2,,\nG1,Old,,,\nG3,Old,,,\n")
  var screen = Screen(file)
  panel = screen.press(" " + right)
  expect panel.contains("and 2 more") and not panel.contains("Old")
  expect screen.press("\r").contains("Old 1.56% 3 gens back 3 gens back")
}

test "the panel has each of the pair's parents, and what each shared ancestor adds" {
  var screen = quince_with_bramble()
  text = screen.press("")
  for row in [
    "╭ Quince × Bramble: calf inbreeding 3.91% ─",
    "│ Quince sire Comet Shared ancestor adds to Quince to Bramble │",
    "│ dam Clover Old Tom 2.34% 3 gens back grandparent │",
    "│ Bramb… sire Duke Captain 1.56% 3 gens back grandparent │",
    "│ dam Ruby │",
  ] {
    expect text.contains(row)
  }
}

test "Enter lists the shared ancestors, largest first, and charts three generations of each side" {
  var screen = quince_with_bramble()
  _ = screen.press("\r")

  // These are the dialog's columns and rows, inside its border.
  rows = screen.frame().text().lines()[4..38].map(line => {
    var inside = ""
    for char in line.char_list()[6..74] { inside.push_char(char) }
    inside.words().list().join(" ")
  })

  expect rows.join("\n") == """
    Old Tom 2.34% 3 gens back grandparent
    Captain 1.56% 3 gens back grandparent

    Quince (C245)
    ├ sire Comet (B23)
    │ ├ sire Ranger (B17)
    │ │ ├ sire Highlander (B12)
    │ │ └ dam Primrose (C103)
    │ └ dam Heather (C160)
    │ ├ sire unknown
    │ └ dam unknown
    └ dam Clover (C203)
    ├ sire Major (B15)
    │ ├ sire Old Tom (B10) ◆ shared
    │ └ dam Buttercup (C101)
    └ dam Sage (C154)
    ├ sire Captain (B11) ◆ shared
    └ dam Buttercup (C101)

    Bramble (B22)
    ├ sire Duke (B16)
    │ ├ sire Captain (B11) ◆ shared
    │ │ ├ sire unknown
    │ │ └ dam unknown
    │ └ dam Marigold (C102)
    │ ├ sire Old Tom (B10) ◆ shared
    │ └ dam unknown
    └ dam Ruby (C153)
    ├ sire Old Tom (B10) ◆ shared
    │ ├ sire unknown
    │ └ dam unknown
    └ dam Blossom (C105)
    ├ sire unknown
    └ dam unknown
    """
}

test "names with a herd prefix can be told apart in the panel" {
  var screen = Screen(glenmore_herd, size: (each(80, 120, 200), 24))
  text = screen.press("1" + right)
  expect text.contains("Glenmore King 3.13%") and text.contains("Glenmore Knight 3.13%")
  expect text.contains("calf inbreeding 6.25%")
  labels = screen.family()
  expect Set.of(labels).size == 6
  expect meanings(labels, screen.app.plan.season.herd.pedigree.animals)
    == ["C1", "B16", "C152", "B1", "B15", "C151"]
}

test "ear tags that differ only at the start keep that too in the panel" {
  var screen = Screen("""
    id,name,sire,dam,role,capacity
    B1,,UK123456700010,,bull,1
    C1,,IE123456700010,,cow,
    UK123456700010,,S1,,,
    IE123456700010,,S1,,,
    S1,,,,,
    """)
  text = screen.press("1" + right)
  expect text.contains("calf inbreeding 3.13%")
    and text.contains("S1 3.13% grandparent grandparent")
  expect screen.family() == ["C1", "I…3456700010", "unknown", "B1", "U…3456700010", "unknown"]
}

test "the columns of generations say whose they are, though the names start alike" {
  var screen = Screen(glenmore_herd, size: (each(80, 120, 200), 24))
  expect screen.press("1" + right).contains("adds to the cow to the bull")
  _ = screen.press("\r")
  expect screen.frame().text().lines()[..5].join(" ").contains("to the cow   to the bull")
}

test "whatever they're called, no animal in the panel can be taken for another that's there" (
  names: [[Word; 3]; 8],
  style: IdStyle,
  first: u8,
  wider: WideColumns,
) {
  var screen = Screen(cousins(names, style, first % 8), size: (each(80, wider), 24))
  animals = screen.app.plan.season.herd.pedigree.animals
  ids = animals.map(animal => copy animal.id)
  expect meanings(screen.family(), animals[..3]) == ids[..3]

  text = screen.press("1" + right)
  expect meanings(screen.family(), animals) == ids[..6]
  links = screen.app.pair?.links else panic("she's with the bull")
  expect meanings(screen.shared_ancestors(), animals) == links.map(link => copy ids[link.ancestor])
  expect meanings(screen.titled_pair(), animals) == [ids[0], ids[3]]

  (_, some(rest)) = text.cut_text(" adds to ") else panic("there are headings")
  headings = rest.cut_text(" │").0.split_text(" to ").map(heading => copy heading)
  expect headings == ["the cow", "the bull"] or meanings(headings, animals) == [ids[0], ids[3]]
}

test "shared ancestors whose long names start alike can be told apart after Enter" {
  name = "Netherton Park Lord of the Western Isles"
  var screen = Screen(glenmore_herd.replace("Glenmore K", "{name} K"))
  _ = screen.press("1{right}\r")
  listed = screen.shared_ancestors()
  expect listed.size == 2 and listed[0] != listed[1]
}

test "the panel says when a waiting cow's bulls are all over the limit or barred" {
  var screen = half_siblings()
  expect not screen.press("").contains("Every")
  over = "│ Every unbarred bull is over the limit. Lowest: Atlas, at 12.50%. │"
  expect screen.press("b{down} {escape}f").contains(over)
  carried = screen.press(" " + right)
  expect carried.contains(over) and carried.contains("S1 12.50% parent parent")
  expect not screen.press(" ").contains("Every")
  expect screen.press("b " + escape).contains("│ Every bull is barred from her. │")
  held = screen.press("p")
  expect held.contains("She's held back") and not held.contains("Every")
}

test "the panel says when the bulls that suit a waiting cow are full" {
  var screen = half_siblings()
  text = screen.press("1{down}1{right}p{down}pf{left}")
  expect text.contains("╭ Bella ─") and screen.app.plan.board.places == [0, none, 0]
  expect text.contains("│ The unbarred bulls within the limit are full. │")
  _ = screen.press("{right}{down}pcf")
  expect screen.app.plan.board.places == [0, 0, 1]
}
