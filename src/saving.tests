// Saving and quitting, as they look from the board.
import system { FakeDisk }
import ./fake_screen { Screen, down, escape, half_siblings, right }

with Fs, Disk, FileInfo, FileControl = FakeDisk.new()

test "s saves the lists, and then q needn't ask" {
  var screen = Screen()
  expect screen.press("2").contains("unsaved")
  text = screen.press("s")
  expect text.contains("Saved the pasture lists in lists.csv, and the sheet in lists.txt.")
  expect not text.contains("unsaved")
  expect Fs.files["lists.csv"].contains("2,Ben,3,Ann,0,,6.25")
  _ = screen.press("q")
  expect screen.session.has_quit()
}

test "q asks about unsaved changes" {
  (answer, quits, saves) = each(("y", true, true), ("n", true, false), (escape, false, false))
  var screen = Screen()
  text = screen.press("2q")
  expect text.contains("Save the pasture lists first?") and text.contains("Esc stay")
  _ = screen.press(answer)
  expect screen.session.has_quit() == quits and Fs.files.has("lists.csv") == saves
  expect Fs.files.has("lists.txt") == saves
}

test "every kind of change after a save is unsaved, until it's undone" {
  var screen = Screen()
  _ = screen.press("1s")
  keys = each("2", " " + right + " ", " " + right + "x", "f", "c", "e\r", "l5\r", "p", "b {escape}")
  expect screen.press(keys).contains("unsaved")
  expect not screen.press("u").contains("unsaved")
  expect screen.press("uq").contains("Save the pasture lists first?")
}

test "a save that fails says why, and doesn't quit" {
  var screen = Screen()
  Fs.free_bytes = 0
  text = screen.press("2qy")
  expect text.contains("Not saved:") and text.contains("unsaved") and not screen.session.has_quit()
}

test "if the lists aren't saved, neither is the sheet" {
  var screen = Screen()
  Fs.denied = ["lists.csv"]
  expect screen.press("2s").contains("Not saved:") and not Fs.files.has("lists.txt")
}

test "if only the sheet can't be written, the lists count as saved, and the message says why" {
  var screen = Screen()
  Fs.denied = ["lists.txt"]
  text = screen.press("2s")
  expect text.contains(
    `Saved the pasture lists in lists.csv, but not the sheet: "lists.txt": access is denied`
  )
  expect not text.contains("unsaved") and Fs.files["lists.csv"].contains("2,Ben,3,Ann")
  Fs.denied = []
  expect screen.press("s").contains("and the sheet in lists.txt.")
}

test "lists that someone else has saved are only replaced after asking" {
  var mine = Screen(), theirs = Screen()
  _ = theirs.press("1s")
  expect mine.press(each("2s", "2qy")).contains("Someone else has changed lists.csv")
  expect not mine.session.has_quit()
  expect Fs.files["lists.csv"].contains("1,Abe,3,Ann")
  _ = mine.press("r")
  expect Fs.files["lists.csv"].contains("2,Ben,3,Ann")
}

test "Esc keeps someone else's lists, and leaves yours unsaved" {
  var mine = Screen(), theirs = Screen()
  _ = theirs.press("1s")
  saved = Fs.files["lists.csv"]
  _ = mine.press("2s")
  expect mine.press(escape).contains("unsaved") and Fs.files["lists.csv"] == saved
  expect mine.press("s").contains("Someone else has changed lists.csv")
}

test "a held-back cow and a bar are saved, and the next start has the same board" {
  var screen = half_siblings()
  text = screen.press("{down}p{down}b{down} {escape}f")
  expect text.contains("Placed 2 cows, and 1 is held back.")
  expect screen.selected() == "Bella *?" and text.contains("│ She's held back from breeding. │")
  _ = screen.press("s")
  expect Fs.files["lists.csv"].utf8_lossy().lines()[1..]
    == ["B1,Atlas,C3,Clover,0,,6.25,,B2", "B2,Boris,C1,Amber,0,,6.25,,", ",,C2,Bella,,,6.25,yes,"]
  next = half_siblings()
  expect next.app.plan.board == screen.app.plan.board and not next.app.has_unsaved_changes()
}

test "the sheet stays as it was until someone else's lists are replaced" {
  var screen = half_siblings()
  _ = screen.press("1{right}pfs")
  sheet = Fs.files["lists.txt"]
  Fs.files["lists.csv"] = Fs.files["lists.csv"].replace("Clover", "Daisy")
  expect screen.press("cs").contains("Someone else has changed lists.csv")
  _ = screen.press(escape)
  expect Fs.files["lists.txt"] == sheet and sheet.contains("B2 Boris: 1 cow\n[ ] C3 Clover\n")
  _ = screen.press("sr")
  expect Fs.files["lists.txt"] == """
    Breeding Group Lanes pasture sheet

    B1 Atlas: 1 cow
    [ ] C1 Amber (over the limit)

    Waiting: 2 cows
    [ ] C2 Bella
    [ ] C3 Clover

    """
}
