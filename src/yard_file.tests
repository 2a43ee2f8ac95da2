import file_details
import sim
import system { FakeDisk }
import tasks

with Fs, Disk, FileInfo, FileControl = FakeDisk.new()

test "the sheet has the lists' name, with .txt in place of a final .csv or else added" {
  (lists, sheet) = each(
    ("pastures.csv", "pastures.txt"),
    ("2027/spring.CSV", "2027/spring.txt"),
    ("/farm/a.b.cSv", "/farm/a.b.txt"),
    ("../été.csv.csv", "../été.csv.txt"),
    ("spring.v2", "spring.v2.txt"),
    ("spring", "spring.txt"),
    ("springcsv", "springcsv.txt"),
    ("spring.txt", "spring.txt.txt"),
    ("all.csv/spring", "all.csv/spring.txt"),
    ("2027/.csv", "2027/.txt"),
    (".CSV", "./.txt"),
    ("..csv", "..txt"),
  )
  expect path_beside(system.any_setting(lists)).display() == sheet
}

fn sheet_of(lists: Str) -> Text { "Breeding Group Lanes pasture sheet\n\n{lists}\n" }

fn saved_lists(text: Str) -> KeptFile {
  var lists = KeptFile.open("lists.csv")
  lists.save(text, overrides: true)
  lists
}

test "an empty file or an earlier sheet is replaced, even after an editor has saved it" {
  io.save("lists.txt", each("", sheet_of("old"), "\u{feff}{sheet_of("old").replace("\n", "\r\n")}"))
  save("lists.txt", sheet_of("new"), saved_lists("new"))
  expect io.read_text("lists.txt") == sheet_of("new")
}

test "any other file is left alone" {
  other = each(
    concat(["buy hay"]),
    concat(["Breeding Group Lanes pasture sheets to print\n"]),
    concat(["To do:\n", sheet_of("old")]),
    List.filled(3, u8(0xff)),
  )
  io.save("lists.txt", other)
  expect save("lists.txt", sheet_of("new"), saved_lists("new")) fails :other_file
  expect io.read("lists.txt") == other
}

test "a link to the lists doesn't let the sheet replace them" {
  file_details.make_symlink("lists.csv", "lists.txt")
  expect save("lists.txt", sheet_of("new"), saved_lists("new")) fails :other_file
  expect io.read_text("lists.csv") == "new"
}

test "a slow save doesn't replace the sheet of a later one" {
  slow = saved_lists("ann")
  save("lists.txt", sheet_of("bo"), saved_lists("bo"))
  expect save("lists.txt", sheet_of("ann"), slow) fails :other_lists
  expect io.read_text("lists.txt") == sheet_of("bo")
}

fn saves_both(text: Str) -> Bool {
  save("lists.txt", sheet_of(text), saved_lists(text)) catch _ { return false }
  true
}

test "when several students save at once, the one whose lists are kept has the sheet or is told" {
  names: List<Text> = ["ann", "bo", "cy"]
  var saved = List<Bool>()
  simulate(() => { saved = tasks.map(names, name => saves_both(name)) })
  for at, name in names {
    if saved[at] and io.read_text("lists.csv") == name {
      expect io.read_text("lists.txt") == sheet_of(name)
    }
  }
}

test "when nothing goes wrong, those saves leave the sheet of the lists" {
  run_as_written()
  names: List<Text> = ["ann", "bo", "cy"]
  expect tasks.map(names, name => saves_both(name)).has(true)
  expect io.read_text("lists.txt") == sheet_of(io.read_text("lists.csv"))
}

test "a power cut leaves the old sheet, or the new one with the new lists" {
  expect saves_both("old")
  Disk.power_loss_after = each(0..24)
  is_saved = saves_both("new")
  Disk.restart(each(0..10))
  (lists, sheet) = (io.read_text("lists.csv"), io.read_text("lists.txt"))
  expect sheet == sheet_of("new") and lists == "new" or sheet == sheet_of("old") and not is_saved
}
