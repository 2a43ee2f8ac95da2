// The list that b opens, and what a bar does.
import system { FakeDisk }
import ./fake_screen { down, end, escape, half_siblings, left, right }

with Fs, Disk, FileInfo, FileControl = FakeDisk.new()

test "b lists each bull with her calf, and marks the chosen one with a character" {
  var screen = half_siblings()
  listed = screen.press("b")
  expect listed.contains("Bar bulls from Amber") and listed.contains("│ > 1 Atlas 12.50%! │")
  expect listed.contains("│ 2 Boris 0.00% │")
  barred = screen.press(down + " ")
  expect barred.contains("│ > 2 Boris 0.00% barred │") and barred.count(">") == 1
  expect barred.contains("Boris is barred from Amber.") and barred.contains("unsaved")
  lifted = screen.press(" ")
  expect lifted.contains("│ > 2 Boris 0.00% │") and not lifted.contains("unsaved")
  expect screen.press(escape + "b").contains("> 1 Atlas")
}

test "b puts back a carried cow and lists her bulls, and does nothing in an empty lane" {
  var screen = half_siblings()
  expect not screen.press(right + "b").contains("Bar bulls")
  expect screen.press("{left}{down} {right}b").contains("Bar bulls from Bella")
  expect screen.app.carried is none
}

test "a pinned cow's own bull can't be barred, but another can" {
  var screen = half_siblings()
  expect screen.press("1{right}pb ").contains("Amber is pinned with Atlas. Unpin her before")
  expect screen.press(down + " ").contains("Boris is barred from Amber.")
  _ = screen.press(escape + "uu")
  expect screen.app.plan.board.places == [0, none, none]
  expect not screen.app.plan.board.has_pins_or_bars()
}

test "a bar binds f, the exchanges and moves by hand" {
  var screen = half_siblings()
  filled = screen.press("b{down} {escape}f")
  expect screen.app.plan.board.places == [none, 0, 1]
  expect filled.contains("Placed 2 cows. For the other 1, no unbarred bull within the limit")
  expect filled.contains("│1/2 ▸ 12.50%!││1/2 ▸ barred │")
  expect screen.press("2").contains("Boris is barred from Amber.")
  expect screen.press(" {right}{right} ").contains("Boris is barred from Amber.")
  expect screen.press(escape + "1").contains("No exchange")
  expect screen.press(right).contains("│Amber ? 12.50%!│")
  expect screen.press(" {right}x").contains("Boris is barred from Amber.")
  expect not screen.press(escape + right).contains("barred")
  expect screen.press(" {left}x").contains("Boris is barred from Amber.")
  expect screen.app.plan.board.places == [0, 0, 1]
  _ = screen.press("c")
  expect screen.app.plan.board.bars[0] == [false, true]
}

test "barring a cow's own bull sends her to wait, in one step" {
  var screen = half_siblings()
  _ = screen.press("b{down} {escape}f1{right}")
  expect screen.press("b ").contains("Atlas is barred from Amber, so she's waiting.")
  _ = screen.press(escape)
  expect screen.app.plan.board.places == [none, 0, 1] and screen.selected() == "Amber ?"
  _ = screen.press("u")
  expect screen.app.plan.board.places == [0, 0, 1]
  expect screen.app.plan.board.bars[0] == [false, true]
}

test "b lists the bars on bulls who are gone, so that they can be lifted" {
  Fs.files["lists.csv"] = copy "bull,cow,limit %,barred bulls\n,C1,5,B9;B8\n".bytes
  var screen = half_siblings()
  expect screen.press("\rsb" + end).contains("│ > B8 not here this season barred │")
  lifted = screen.press(" ")
  expect lifted.contains("B8 is no longer barred from Amber.") and lifted.contains("unsaved")
  expect lifted.contains("│ > B9 not here") and screen.app.pasture_lists().contains(",B9\n")
  expect not screen.press(escape + "u").contains("unsaved")
}

test "once the last absent bull has left the list, Space acts on the bull who has the pointer" {
  Fs.files["lists.csv"] = copy "bull,cow,limit %,barred bulls\n,C1,6.25,B9\n".bytes
  var screen = half_siblings()
  expect screen.press("").contains("B9 isn't one of this season's bulls")
  lifted = screen.press("\rb{end} ")
  expect not lifted.contains("not here this season") and lifted.contains("> 2 Boris")
  expect screen.press(" ").contains("Boris is barred from Amber.")
  _ = screen.press(escape + "uus")
  expect Fs.files["lists.csv"].contains("\n,,C1,Amber,,,6.25,,B9\n")
}
