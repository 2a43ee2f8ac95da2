// Types into the built program, PROGRAM, on a terminal of its own, and checks what it draws and
// saves. Whole screens are tested in src/, through fake_screen.tests.
import exec
import io
import net
import random
import settings
import tasks
import extra/tui

const example_herd: [u8] = embed "../examples/herd.csv"

// Plays the program's output on `screen`, which is a terminal emulator, until that shows `text`.
fn wait_for(terminal: net.Conn, edit screen: tui.Pane, text: Str) {
  while not screen.frame(0).text().contains(text) {
    output = tasks.limit_waits(60s, () => terminal.next()) catch _ { none }
    _ = screen.push(output else panic("it didn't show {text}, but {screen.frame(0).text()}"))
  }
}

// Opens herd.csv. For each step, it types the keys and waits for the text. Then it quits.
fn play(steps: [(Str, Str)], folder: Path? = none) {
  program = settings.program("PROGRAM") else panic("PROGRAM isn't set")
  options = exec.Start {
    input: :terminal,
    output: :terminal,
    rows: 24,
    columns: 80,
    input_permit: exec.any_input(),
  }

  command: exec.Command = if folder is some(chosen) {
    lists = "{chosen.display()}/lists.csv"
    "{program} herd.csv {exec.any_argument(lists)}"
  } else {
    "{program} herd.csv"
  }

  :started(child) = exec.start(command, options) else panic("it didn't start")
  terminal = Exec.stream(child, :input) else panic("it has no terminal")
  var screen = tui.Pane.new(80, 24, 0)
  for (keys, text) in steps {
    terminal.add(keys.bytes)
    wait_for(terminal, edit screen, text)
  }

  terminal.add("q".bytes)

  // Read to the end, since it can't end while the terminal's buffer is full.
  while tasks.limit_waits(10s, () => terminal.next()) is not none {}
  if not exec.wait_for_end(child) is :exited(0) { panic("it didn't end cleanly") }
}

fn plan_the_example() {
  io.save("herd.csv", example_herd)
  play([
    ("", "Placed 0 of 18"),
    ("1", "Amber is with Atlas: 15.63%, which is over the limit."),
    ("e", "Amber: from Atlas (15.63%) to Comet (0.00%)"),
    ("\r", "The average went from 15.63% to 0.00%."),
    ("f", "Placed 16 of 18"),
    ("s", "Saved"),
  ])
  if not io.read_text("pastures.csv").contains("B23,Comet,C201,Amber,0,,6.25,,\n") {
    panic("Amber isn't in Comet's list")
  }

  play([("", "Placed 16 of 18")])
}

// These are the steps of "Plan a season" in README.md.
fn follow_the_readme() {
  io.remove("pastures.csv")
  play([
    ("", "Placed 0 of 18"),
    ("1\x1b[C", "Amber × Atlas: calf inbreeding 15.63%, over the limit"),
    ("e\r", "The average went from 15.63% to 0.00%."),
    ("f", "Placed 16 of 18"),
    ("", "average inbreeding 2.20%"),
    ("l12.5\rcf", "Placed 18 of 18"),
    ("", "average inbreeding 2.86%   variety 86.48% (the cows have 89.68%)"),
    ("s", "Saved"),
  ])
  (lists, sheet) = (io.read_text("pastures.csv"), io.read_text("pastures.txt"))
  if not lists.contains("bulls\nB21,Atlas,C205,Elsie,4.6875,,12.5,,\nB21,Atlas,C207,Ginger,6.25,") {
    panic("the lists don't begin as README.md shows")
  }

  if not sheet.contains("sheet\n\nB21 Atlas: 6 cows\n[ ] C205 Elsie\n[ ] C207 Ginger\n") {
    panic("the sheet doesn't begin as README.md shows")
  }
}

// Only the built program has limits, and they have to allow a folder outside the working one.
fn keep_the_lists_in_a_folder() {
  program = settings.program("PROGRAM") else panic("PROGRAM isn't set")
  refused = exec.run("{program} herd.csv spring/lists.csv")
  if refused.status is not :exited(1) or not refused.error.contains("folder") {
    panic("it didn't say that the folder is missing")
  }

  io.make_folders("spring")
  save_in("spring")
  io.with_temp_folder(folder => save_in(folder))
}

fn save_in(folder: Path) {
  play([("", "Placed 0 of 18"), ("s", "Saved")], folder: folder)
  if not io.read_text("{folder}/lists.txt").contains("Waiting: 18 cows\n[ ] C201 Amber\n") {
    panic("the sheet isn't beside the lists")
  }
}

// A closed herd of 15,750 animals in 30 generations, of which the last is breeding.
fn large_herd() -> Text {
  var file = "id,sire,dam,role,capacity\n", rng = random.new(1)
  for generation in 1..=30 {
    for number in 0..525 {
      parents: Text = if generation == 1 {
        ","
      } else {
        "{generation - 1}-{rng.below(25)},{generation - 1}-{25 + rng.below(500)}"
      }

      role = if generation < 30 { "," } else if number < 25 { "bull,20" } else { "cow," }
      file.add("{generation}-{number},{parents},{role}\n")
    }
  }

  file
}

fn plan_a_large_herd() {
  io.save("herd.csv", large_herd())
  io.remove("pastures.csv")
  play([
    ("", "Placed 0 of 500"),
    ("l20\r", "Limit 20%"),
    ("f", "Placed 500 of 500"),
    ("\x1b[C", "Shared ancestor"),
    ("", "No exchange"),
    ("b ", "so she's waiting"),
    ("\x1bp", "held back from breeding"),
    ("cf", "Placed 499 cows, and 1 is held back."),
    ("s", "Saved"),
  ])
  play([("", "Placed 499 of 500"), ("", "▸ barred"), ("", "She's held back")])
  sheet = io.read_text("pastures.txt")
  if sheet.count("\n[ ] ") != 500 or not sheet.ends_with(" (held back)\n") {
    panic("the sheet doesn't have every cow")
  }
}

// Each cow is barred from all but her own bull and the next, so the only exchange moves them all.
fn read_a_long_exchange() {
  cows = 200
  var herd = "id,sire,dam,role,capacity\nS1,,,,\n", lists = "bull,cow,limit %,barred bulls\n"
  for n in 1..=cows {
    sire = if n == 1 { "S1" } else { "" }
    herd.add("B{n},{sire},,bull,1\nC{n},{sire},,cow,\n")
    barred = List.filled_by(cows - 2, at => "B{(n + 1 + at) % cows + 1}")
    lists.add("B{n},C{n},6.25,{barred.join(";")}\n")
  }

  io.save("herd.csv", herd)
  io.save("pastures.csv", lists)
  play([
    ("", "Placed 200 of 200"),
    ("e", "C1: from B1 (12.50%) to B2 (0.00%)"),
    ("\x1b[B".repeat(cows), "C200: from B200 (0.00%) to B1 (0.00%)"),
    ("\r", "The average went from 0.06% to 0.00%."),
    ("s", "Saved"),
  ])
}

fn main() {
  plan_the_example()
  follow_the_readme()
  keep_the_lists_in_a_folder()
  plan_a_large_herd()
  read_a_long_exchange()
}
