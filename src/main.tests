// These tests run the real main on a fake terminal. Time is simulated, so waiting takes no time.
import file_details
import sockets { FakeSignals }
import system { FakeDisk, FakeEnv, FakeLog, FakeStdin, FakeStdout }
import tasks
import unix { FakeTerminal }
import ./sample

const small_herd = """
  id,name,sire,dam,role,capacity
  B1,Atlas,,,bull,2
  C1,Amber,,,cow,
  C2,Bella,,,cow,

  """

const old_headings = "bull,bull name,cow,cow name,calf inbreeding %,over limit,limit %\n"

const list_headings =
  "bull,bull name,cow,cow name,calf inbreeding %,over limit,limit %,pinned,barred bulls\n"

with Env = FakeEnv { vars: Map(), arguments: ["herd.csv"] },
  Fs, Disk, FileInfo, FileControl = FakeDisk.new(),
  Log = FakeLog.new(),
  Signals = FakeSignals.new(),
  Stdin = FakeStdin { input: [], stays_open: true },
  Stdout, Console = FakeStdout.new(),
  Terminal = FakeTerminal.new()

// Writes the herd, and any lists, under the names that the usual command line opens.
fn set_up(herd: Str, lists: Str? = none) {
  Fs.files["herd.csv"] = copy herd.bytes
  if lists is some(text) { Fs.files["pastures.csv"] = copy text.bytes }
}

// Runs the program, and types `keys` after 1 second. It types `then` after 3, by when the screen
// has been drawn and an Esc can't be taken for the start of another key.
fn exit_code_after(keys: Str, then: Str? = none) -> u8 {
  Stdin.after(1s, keys)
  if then is some(more) { Stdin.after(3s, more) }
  main()
}

fn type_and_quit(keys: Str, then: Str? = none) { expect exit_code_after(keys, then) == 0 }

table Step    | written: Str {
  folder      | "spring"
  slip        | "sprng"
  file        | "herd.csv"
  link        | "link"
  broken_link | "broken"
  same        | "."
  above       | ".."
}

// Saves the small herd's lists, and adds a tenth column with `note` on this line.
fn save_with_extra_column(line: Int, note: Str) {
  set_up(small_herd)
  type_and_quit("fsq")
  var edited = ""
  for at, row in io.read_text("pastures.csv").lines() {
    edited.add("{row},{if at + 1 == line { note } else { "" }}\n")
  }

  io.save("pastures.csv", edited)
}

const sheet_title = "Breeding Group Lanes pasture sheet\n\n"

// Sends Amber to Atlas, pins her, fills the lanes and saves.
const plan_around_amber = "1\x1b[Cpfs"

const planned_sheet = """
  Breeding Group Lanes pasture sheet

  B1 Atlas: 2 cows
  [ ] C1 Amber (over the limit)
  [ ] C2 Bella

  B2 Boris: 1 cow
  [ ] C3 Clover

  """

const cleared_sheet = """
  Breeding Group Lanes pasture sheet

  B1 Atlas: 1 cow
  [ ] C1 Amber (over the limit)

  Waiting: 2 cows
  [ ] C2 Bella
  [ ] C3 Clover

  """

test "q quits, and the terminal is put back" {
  // If the q were lost, the program would rightly keep running.
  run_as_written()
  set_up(sample.herd_file)
  type_and_quit("q")
  expect Terminal.mode is :normal
  expect Stdout.out.contains("Waiting")
}

test "Ctrl-C isn't a success" {
  run_as_written()
  set_up(sample.herd_file)
  expect exit_code_after("\x03") == 130
}

test "the terminal is put back after SIGTERM" {
  run_as_written()  // If the signal were lost, the program would rightly keep running.
  set_up(sample.herd_file)
  Signals.after(1s, :term)
  _ = main()
  expect Terminal.mode is :normal and Signals.exit_signal == :term
}

test "it says so if there's no terminal" {
  set_up(sample.herd_file)
  Terminal.attached = false
  expect main() == 1 and Log.lines.any(line => line.contains("can't use the terminal"))
}

test "a pedigree with a loop is rejected before the screen opens" {
  set_up(sample.herd_file.replace("8,Dot,,", "8,Dot,,5"))
  expect main() == 1 and Stdout.out.is_empty()
  expect Log.lines.any(line => line.contains("line 7: 8 is recorded as its own ancestor"))
}

test "a row of zeros can't be an id" {
  run_as_written()
  set_up("{small_herd}000,,,,,\n")
  expect exit_code_after("q") == 1
    and Log.lines.any(line => line.contains("line 5: 000 means unknown"))
}

test "a herd is refused if ditto marks would hide a cow" {
  run_as_written()
  (bella, clover) = each((`Bella,,,cow,,"`, `Clover,,,cow,,"`), (`",,,cow,,`, `",,,cow,,`))
  file = """
    id,name,sire,dam,role,capacity,notes
    B1,Atlas,,,bull,3,
    C1,Amber,,,cow,,bought in
    C2,{bella}
    C3,{clover}

    """
  set_up(file.replace(",", each(",", ";")))
  expect exit_code_after("fsq") == 1 and io.list_names(".") == ["herd.csv"]
  expect Log.lines.any(line => line.contains("line 4: ") and line.contains("stray quote"))
}

test "it says so if the herd file is missing" {
  expect main() == 1 and Log.lines.any(line => line.contains("can't read the herd"))
}

test "--limit chooses the limit" {
  run_as_written()
  set_up(sample.herd_file)
  Env.arguments = ["herd.csv", "--limit", "3.125"]
  type_and_quit("q")
  expect Stdout.out.contains("3.125%")
}

test "--limit has to be from 0 to 100" {
  set_up(sample.herd_file)
  Env.arguments = ["herd.csv", "--limit", each("101", "-1", "low")]
  expect main() == 2
}

test "the board carries on from the saved lists, with their limit" {
  run_as_written()
  set_up(sample.herd_file)
  type_and_quit("2l10\rsq")
  type_and_quit("1qy")
  expect Fs.files["pastures.csv"].ends_with(
    "1,Abe,4,Bea,0,,10,,\n2,Ben,3,Ann,0,,10,,\n,,5,Cat,,,10,,\n"
  )
}

test "--limit overrides the saved limit" {
  run_as_written()
  set_up(sample.herd_file, "bull,cow,limit %\n2,4,20\n")
  Env.arguments = ["herd.csv", "--limit", "10"]
  type_and_quit("sq")
  expect Fs.files["pastures.csv"].contains("2,Ben,4,Bea,12.5,yes,10,,\n")
}

test "lists that were saved before the pedigree was corrected count as unsaved" {
  run_as_written()
  set_up(sample.herd_file)
  type_and_quit("2sq")
  expect Fs.files["pastures.csv"].contains("2,Ben,3,Ann,0,,6.25,,\n")

  // Ann turns out to be Ben's daughter.
  set_up(sample.herd_file.replace("3,Ann,1", "3,Ann,2"))
  type_and_quit("qy")
  expect Fs.files["pastures.csv"].contains("2,Ben,3,Ann,25,yes,6.25,,\n")
}

test "saved lists that are opened again only count as unsaved if --limit changes them" {
  run_as_written()
  set_up(sample.herd_file)
  type_and_quit("2sq")
  (limit, is_unsaved) = each(("6.25", false), ("10", true))
  Env.arguments = ["herd.csv", "--limit", limit]
  expect exit_code_after("\x03") == 130
    and Log.lines.any(line => line.contains("weren't saved")) == is_unsaved
}

test "an empty pasture file is fine" {
  run_as_written()
  set_up(sample.herd_file, "")
  type_and_quit("2sq")
  expect Fs.files["pastures.csv"].contains("2,Ben,3,Ann,0,,6.25,,\n")
}

test "lists that can't be read aren't taken to be missing" {
  run_as_written()
  set_up(sample.herd_file, "bull,cow,limit %\n2,4,20\n")
  Fs.denied = ["pastures.csv"]
  expect exit_code_after("q") == 1
    and Log.lines.any(line => line.contains("can't read the pasture lists"))
}

test "a slip in the folder's name is reported before the board opens" {
  run_as_written()
  set_up(small_herd)
  Env.arguments = ["herd.csv", "sprng/lists.csv"]
  expect exit_code_after("q") == 1 and Stdout.out.is_empty()
  expect Log.lines.any(line => line.contains("sprng/lists.csv") and line.contains("folder"))
  expect io.list_names(".") == ["herd.csv"]
}

test "a new file in a folder that exists only appears at the first save" {
  run_as_written()
  set_up(small_herd)
  io.make_folders("spring")
  Env.arguments = ["herd.csv", "spring/lists.csv"]
  type_and_quit("q")
  expect io.list_names("spring").is_empty()
  type_and_quit("1sq")
  expect Fs.files["spring/lists.csv"]
    == "\u{feff}{list_headings}B1,Atlas,C1,Amber,0,,6.25,,\n,,C2,Bella,,,6.25,,\n"
}

test "the board opens just when there's a folder to save in" (steps: [Step?; 3]) {
  run_as_written()
  set_up(sample.herd_file)
  io.make_folders("spring/spring")
  file_details.make_symlink("spring", "link")
  file_details.make_symlink("gone", "broken")
  folder = steps.filter_map(step => step.map(found => "{found.written}/")).join("")
  has_folder = io.stat(system.any_path("./{folder}"))?.kind == :folder
  Env.arguments = ["herd.csv", "{folder}lists.csv"]
  path = system.any_path("{folder}lists.csv")
  changes = Fs.changes_tried
  code = exit_code_after("sq")
  if has_folder {
    expect code == 0 and io.exists(path)
  } else {
    expect code == 1 and Stdout.out.is_empty() and Fs.changes_tried == changes
    expect Log.lines.any(line => line.contains(path.display()))
  }
}

test "a missing folder that's named with no file in it is reported too" {
  run_as_written()
  set_up(sample.herd_file)
  path = each("sprng/", "sprng/.")
  Env.arguments = ["herd.csv", path]
  expect exit_code_after("q") == 1 and Log.lines.any(line => line.contains(path))
}

test "a folder that can't be written in is only reported at the save" {
  run_as_written()
  set_up(sample.herd_file)
  io.make_folders("spring")
  file_details.chmod("spring", each(0o555, 0o111))
  Env.arguments = ["herd.csv", "spring/lists.csv"]
  type_and_quit("s", then: "q")
  expect Stdout.out.contains("denied")
}

test "a file that doesn't hold pasture lists is left alone, even the herd's own" {
  run_as_written()
  set_up(sample.herd_file)
  io.save("notes.txt", "buy hay")
  Env.arguments = ["herd.csv", each("herd.csv", "notes.txt")]
  expect exit_code_after("srq") == 1
    and Log.lines.any(line => line.contains("doesn't hold pasture lists"))
  expect Fs.files["herd.csv"] == sample.herd_file and Fs.files["notes.txt"] == "buy hay"
}

test "a file that has pasture lists and more is left alone, since a save would lose the rest" {
  run_as_written()
  both = "id,sire,dam,role,capacity,bull,cow,limit %\nB,,,bull,1,,B,\nC,,,cow,,B,C,\n"
  (file, text) = each(
    ("herd.csv", both),
    ("pastures.csv", "bull,cow,limit %,notes\n1,5,,\n2,3,,lame\n"),
    ("pastures.csv", "bull,cow,limit %,,\n2,3,,lame,\n"),
  )
  if file == "herd.csv" { set_up(text) } else { set_up(sample.herd_file, text) }
  Env.arguments = ["herd.csv", file]
  code = exit_code_after("\rsq")
  expect Fs.files[file] == text
  expect code == 1 and Log.lines.any(line => line.contains("a save would lose"))
}

test "lists with a note in an extra column are left alone, even if it's on the first line" {
  run_as_written()
  line = each(1, 2)
  save_with_extra_column(line, "Vet says keep Amber in until 1 May")
  (lists, sheet) = (io.read("pastures.csv"), io.read("pastures.txt"))
  expect exit_code_after("csq") == 1
    and Fs.files["pastures.csv"] == lists
    and Fs.files["pastures.txt"] == sheet
  expect Log.lines.any(logged => logged.contains("line {line}: ") and logged.contains("column 10"))
}

test "a wholly blank column in the lists is fine" {
  run_as_written()
  save_with_extra_column(1, "")
  type_and_quit("sq")
  expect Fs.files["pastures.txt"].contains("B1 Atlas: 2 cows")
}

test "lists with a note in place of a figure or a yes are left alone" {
  run_as_written()
  (rows, line, column) = each(
    ("B1,Atlas,C1,Amber,0,lame - check first,6.25\n,,C2,Bella,,,6.25\n", 2, "over limit"),
    ("B1,Atlas,C1,Amber,0,,6.25\n,,C9,Iris,sold 3 May,,6.25\n", 3, "calf inbreeding %"),
  )
  set_up(small_herd, old_headings + rows)

  // Esc closes any notice.
  code = exit_code_after("\x1b", then: "qy")
  expect Fs.files["pastures.csv"] == "{old_headings}{rows}"
  expect code == 1 and Stdout.out.is_empty()
  expect Log.lines.any(logged => logged.contains("line {line}: ") and logged.contains(column))
}

test "figures that are only out of date open as unsaved, and a save corrects them" {
  run_as_written()
  rows = "B1,Atlas,C1,Amber,\"12,5\",YES,6.25\nB1,Atlas,C2,Bella,9.5E-05,no,6.25\n"
  set_up(small_herd, old_headings + rows)
  corrected = "{list_headings}B1,Atlas,C1,Amber,0,,6.25,,\nB1,Atlas,C2,Bella,0,,6.25,,\n"
  expect exit_code_after("\x03") == 130
    and Stdout.out.contains("unsaved")
    and Stdout.out.contains(corrected)
  type_and_quit("sq")
  expect Fs.files["pastures.csv"] == "\u{feff}{corrected}"
}

test "pinned cows get a bull's places first, and a bar on a bull who's gone is kept" {
  run_as_written()
  rows = """
    B1,Atlas,C1,Amber,12.5,yes,6.25,no,
    B1,Atlas,C2,Bella,0,,6.25,,
    B1,Atlas,C3,Clover,0,,6.25,YES,B9; b2
    """
  set_up(sample.half_siblings_file, list_headings + rows)
  type_and_quit("\rsq")
  expect Stdout.out.contains("C2 is waiting, since B1 has no room for her.")
  expect Stdout.out.contains("B9 isn't one of this season's bulls")
  expect Fs.files["pastures.csv"] == "\u{feff}{list_headings}" + """
    B1,Atlas,C1,Amber,12.5,yes,6.25,,
    B1,Atlas,C3,Clover,0,,6.25,yes,B2;B9
    ,,C2,Bella,,,6.25,,

    """
}

test "a cow who's listed with a barred bull waits unpinned, and keeps the bar" {
  run_as_written()
  set_up(sample.half_siblings_file, "{list_headings}B2,Boris,C1,Amber,0,,6.25,yes,B2\n")
  type_and_quit("\rsq")
  expect Stdout.out.contains("C1 is waiting and unpinned, since B2 is barred from her.")
  expect Fs.files["pastures.csv"].contains("\n,,C1,Amber,,,6.25,,B2\n")
}

test "lists with a note in place of a pin are left alone" {
  run_as_written()
  lists = "{list_headings}B2,Boris,C1,Amber,0,,6.25,maybe,B2\n"
  set_up(sample.half_siblings_file, lists)
  expect exit_code_after("\rsq") == 1 and Fs.files["pastures.csv"] == lists
  expect Log.lines.any(line => line.contains("line 2: ") and line.contains("pinned"))
}

test "lists from before pins and bars open as unsaved, and a save adds the columns" {
  run_as_written()
  row = each("\"12,5\",,\"12,5\"", "12.5,,12.5")
  waiting = ",,C2,Bella,,,12.5\n,,C3,Clover,,,12.5\n"
  set_up(
    sample.half_siblings_file,
    "\u{feff}{old_headings}B1,Atlas,C1,Amber,{row}\n{each("", waiting)}",
  )
  type_and_quit("sq")
  expect Stdout.out.contains("unsaved")
  expect Fs.files["pastures.csv"] == "\u{feff}{list_headings}" + """
    B1,Atlas,C1,Amber,12.5,,12.5,,
    ,,C2,Bella,,,12.5,,
    ,,C3,Clover,,,12.5,,

    """
}

test "lists with their own separator, order and capitals open as unsaved, with no notice" {
  run_as_written()
  set_up(
    sample.half_siblings_file,
    "Cow;LIMIT %;Barred Bulls;Bull;Pinned\nc2;12,5;;b2;Yes\nC1;;b1;;\n",
  )
  type_and_quit("sq")
  expect Stdout.out.contains("unsaved") and Stdout.out.contains("12.5%")
  expect not Stdout.out.contains("Please")
  expect Fs.files["pastures.csv"] == "\u{feff}{list_headings}" + """
    B2,Boris,C2,Bella,12.5,,12.5,yes,
    ,,C1,Amber,,,12.5,,B1
    ,,C3,Clover,,,12.5,,

    """
}

test "a note in an extra column is pointed out first, then its heading, and then any other note" {
  run_as_written()
  (heading, note, refusal) = each(
    ("Vet", "lame", `line 3: a save would lose what's in the column "vet"`),
    ("Vet", "", `line 1: a save would lose the heading of column 5, "Vet"`),
    ("", "", `line 2: a save would lose what's in the column "pinned"`),
  )
  set_up(
    sample.half_siblings_file,
    "bull,cow,limit %,pinned,{heading}\nB1,C1,6.25,maybe,\nB2,C2,6.25,,{note}\n",
  )
  files = Fs.files
  expect exit_code_after("sq") == 1 and Fs.files == files
  expect Log.lines.any(line => line.ends_with(refusal))
}

test "a save writes the sheet too, and names both files" {
  run_as_written()
  set_up(sample.half_siblings_file)
  type_and_quit(plan_around_amber, then: "q")
  expect Fs.files["pastures.txt"] == planned_sheet
  expect Stdout.out.contains("pastures.csv") and Stdout.out.contains("pastures.txt")
}

test "the sheet shows that a cow is held back, but not a bar" {
  run_as_written()
  set_up(sample.half_siblings_file)
  type_and_quit("\x1b[Bp\x1b[Bb\x1b[B \x1b", then: "fsq")
  expect Fs.files["pastures.txt"] == sheet_title + """
    B1 Atlas: 1 cow
    [ ] C3 Clover

    B2 Boris: 1 cow
    [ ] C1 Amber

    Waiting: 1 cow
    [ ] C2 Bella (held back)

    """
}

test "the sheet goes beside the lists, under their name" {
  run_as_written()
  set_up(sample.half_siblings_file)
  io.make_folders("2027")
  (lists, sheet) = each(("2027/spring.CSV", "2027/spring.txt"), ("spring.v2", "spring.v2.txt"))
  Env.arguments = ["herd.csv", lists]
  type_and_quit("sq")
  expect Fs.files[sheet]
    == "{sheet_title}Waiting: 3 cows\n[ ] C1 Amber\n[ ] C2 Bella\n[ ] C3 Clover\n"
}

test "quitting only changes the sheet if it saves" {
  run_as_written()
  set_up(sample.half_siblings_file)
  type_and_quit("{plan_around_amber}q")
  (answer, sheet) = each(("y", cleared_sheet), ("n", planned_sheet))
  type_and_quit("cq{answer}")
  expect Fs.files["pastures.txt"] == sheet
}

test "a missing sheet doesn't make the board unsaved, and the next save brings it back" {
  run_as_written()
  set_up(sample.half_siblings_file)
  type_and_quit("{plan_around_amber}q")
  io.remove("pastures.txt")
  Stdout.out.clear()
  type_and_quit("q")
  expect not Stdout.out.contains("unsaved") and not Fs.files.has("pastures.txt")
  type_and_quit("sq")
  expect Fs.files["pastures.txt"] == planned_sheet
}

test "a sheet for animals with no names has just their ids" {
  run_as_written()
  set_up(
    "id,sire,dam,role,capacity\nB1,S1,,bull,2\nB2,S2,,bull,2\nC1,S1,,cow,\nC2,S2,,cow,\nC3,,,cow,\nS1,,,,\nS2,,,,\n"
  )
  Env.arguments = ["herd.csv", "--limit", "12.5"]
  type_and_quit("1sq")
  expect Fs.files["pastures.txt"]
    == "{sheet_title}B1: 1 cow\n[ ] C1\n\nWaiting: 2 cows\n[ ] C2\n[ ] C3\n"
}

test "a herd file that has the sheet's name is left alone, and the lists are still saved" {
  run_as_written()
  io.save("spring.txt", sample.half_siblings_file)
  Env.arguments = ["spring.txt", "spring.csv"]
  type_and_quit("1s", then: "q")
  expect Fs.files["spring.txt"] == sample.half_siblings_file
  expect Fs.files["spring.csv"].contains("B1,Atlas,C1") and Stdout.out.contains("but not the sheet")
}

test "if a save on quitting can't write the sheet, it still quits, and says why" {
  run_as_written()
  set_up(sample.half_siblings_file)
  reason = each("access is denied", "it's a folder", "holds something else")
  match reason {
    "access is denied" => Fs.denied = ["pastures.txt"]
    "it's a folder" => io.make_folders("pastures.txt")
    else => io.save("pastures.txt", "buy hay")
  }

  type_and_quit(each("1qy", "1sq"))
  expect Fs.files["pastures.csv"].contains("B1,Atlas,C1")
  expect Log.lines.any(line => line.contains("pastures.txt") and line.contains(reason))
}

test "nothing is said of the sheet after quitting, if the last save wrote it" {
  run_as_written()
  set_up(sample.half_siblings_file)
  io.save("pastures.txt", "buy hay")
  _ = tasks.all(
    () => type_and_quit("s", then: "1qy"),
    () => {
      _ = tasks.sleep(2s)
      io.rename("pastures.txt", "notes.txt")
    },
  )

  expect Stdout.out.contains("alone") and Log.lines.is_empty()
  expect Fs.files["pastures.txt"].contains("B1 Atlas: 1 cow")
}

test "another herd's lists are left alone, though both herds use the usual file" {
  run_as_written()
  set_up(sample.herd_file)
  type_and_quit("fsq")
  lists = Fs.files["pastures.csv"]

  io.save("heifers.csv", "id,sire,dam,role,capacity\nB,,,bull,1\nH,,,cow,\n")
  Env.arguments = ["heifers.csv"]
  code = exit_code_after("\rfsq")
  expect Fs.files["pastures.csv"] == lists
  expect code == 1 and Log.lines.any(line => line.contains("another herd's"))
}

test "a parent with no row, and a saved row that no longer fits, are pointed out at the start" {
  run_as_written()
  set_up(sample.herd_file.replace("2,Ben,9", "2,Ben,99"), "bull,cow,limit %\n7,3,5\n")
  type_and_quit("\rqn")
  expect Stdout.out.contains("99 is named as a parent")
    and Stdout.out.contains("3 is waiting, since")
}

test "lists that weren't saved are printed after Ctrl-C" {
  run_as_written()
  set_up(sample.herd_file)
  expect exit_code_after("2\x03") == 130 and Stdout.out.contains("2,Ben,3,Ann,0,,6.25,,\n")
  expect not Fs.files.has("pastures.csv")
}

test "lists that weren't saved are printed after a signal" {
  run_as_written()
  set_up(sample.herd_file)
  Signals.after(2s, :term)
  _ = exit_code_after("2")
  expect Stdout.out.contains("2,Ben,3,Ann,0,,6.25,,\n") and not Fs.files.has("pastures.csv")
}

test "lists that were saved, or thrown away on purpose, aren't printed" {
  run_as_written()
  set_up(sample.herd_file)
  (keys, code) = each(("2s\x03", 130), ("2qn", 0))
  expect exit_code_after(keys) == code and not Stdout.out.contains("2,Ben,3,Ann")
}

test "a name can't send commands to the terminal when the lists are printed" {
  run_as_written()
  set_up(sample.herd_file.replace("Ann", "Ann\x1b]0;x\x07"))
  expect exit_code_after("2\x03") == 130 and Stdout.out.contains("Ann\u{fffd}]0;x\u{fffd}")
  expect not Stdout.out.contains("\x1b]0;x")
}
