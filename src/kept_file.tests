import sim
import system { FakeDisk }
import tasks

with Fs, Disk, FileInfo, FileControl = FakeDisk.new()

test "a file is created, and then saved again" {
  var file = KeptFile.open("lists")
  file.save("one")
  file.save("two")
  expect io.read_text("lists") == "two"
}

test "someone else's save is only replaced on request" {
  if each(false, true) { io.save("lists", "old") }
  var file = KeptFile.open("lists")
  io.save("lists", "theirs")
  expect file.save("mine") fails ChangedElsewhere {}
  expect io.read_text("lists") == "theirs"
  file.save("mine", overrides: true)
  expect io.read_text("lists") == "mine"
  expect file.save("mine again") succeeds
}

test "someone else's save of the same lists is no conflict" {
  var file = KeptFile.open("lists")
  io.save("lists", "same")
  expect file.save("same") succeeds
}

fn saves(take file: KeptFile, text: Str) -> Bool {
  file.save(text) catch _ { return false }
  true
}

test "of several students who save at once, at most one is told that it worked" {
  io.save("lists", "old")
  opened = KeptFile.open("lists")
  names: List<Text> = ["ann", "bo", "cy"]
  var saved = List<Bool>()
  simulate(() => { saved = tasks.map(names, name => saves(opened, name)) })
  expect saved.count(is_saved => is_saved) <= 1
  if saved.find(true) is some(winner) { expect io.read_text("lists") == names[winner] }
}

test "when nothing goes wrong, exactly one of those saves works" {
  run_as_written()
  opened = KeptFile.open("lists")
  names: List<Text> = ["ann", "bo", "cy"]
  expect tasks.map(names, name => saves(opened, name)).count(is_saved => is_saved) == 1
}

test "a power cut leaves the old lists or the new ones" {
  io.save("lists", "old")
  opened = KeptFile.open("lists")
  Disk.power_loss_after = each(0..12)
  is_saved = saves(opened, "new")
  Disk.restart(each(0..10))
  found = io.read_text("lists")
  expect found == "new" or found == "old" and not is_saved
}
