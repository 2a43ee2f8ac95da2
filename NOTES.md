# Notes

## Rules that must always hold
1. A calf's inbreeding counts every line of descent in the pedigree, and the shares of the ancestors
   responsible add up to it.
2. A missing parent is shown as unknown, and never makes two animals related, whichever of the marks
   in README.md stands for it.
3. A pedigree in which an animal is its own ancestor is rejected.
4. Stray quotes never hide a row from a herd that's accepted, if every line has all of its cells.
   The exception is a herd in which they join all of the lines in pairs, the heading row included,
   and which also has a real quoted separator.
5. On any board and in any suggestion, every cow is in exactly one lane, no bull has more cows than
   his capacity, and no cow is with a bull who's barred from her.
6. No move, swap, fill, clearing or exchange takes a pinned cow out of her lane.
7. No suggestion puts a cow with a bull over the chosen inbreeding limit.
8. A suggested exchange lowers the herd's average, and never by leaving a cow without a bull.
9. Every move of an exchange can be read before it's made, on a terminal of 80 by 24 or more.
10. The saved lists are what the board showed, and always open again with the same places, pins and
    bars, for the same herd.
11. A sheet that's just been written has every cow exactly once, in the same lane as the saved lists,
    and each group's count is the number of cows listed under it.
12. A save never wipes out what was typed in the lists before the program started, if it's on any line
    of an extra column, or is words under "over limit", "calf inbreeding %" or "pinned". The
    exception is what two dittos hide in lists with no extra column.
13. Only a save changes a file, and it never destroys another file. The owner allows the wide
    permission to write in package.stet, since the lists may be in any folder, only so long as
    src/main.stet keeps its claim that only a save changes a file.

## Other rules
### Figures
- A calf that's exactly at the limit is within it. On the screen, figures are rounded to the nearest
  0.01%, and only a true zero shows as 0.00%.
- The average and the variety count one calf for each cow that's in a bull's lane.
- Variety is gene diversity: the chance that two gene copies, drawn at random from next season's
  calves, don't come from the same copy in the pedigree's founders. So it's low while few cows are
  placed, and a swap between two bulls never changes it. The figure beside it is the same measure
  for all of this season's cows.
- Shared ancestors are those of Wright's path method. One that the cow and the bull only share
  through a nearer shared ancestor isn't listed.

### Suggestions
- An exchange has to save more than 0.001% of one calf's inbreeding for each cow that it moves. It
  never brings in a waiting cow, so the board may offer none though such a swap by hand would help.
- The list has up to nine exchanges, from the best move and the best swap for each pair of lanes. A
  longer chain is offered only when none of those helps.
- A suggestion needn't move a pair that's already over the limit. Such a pair is marked on the screen
  and in the saved lists.
- `f` breaks ties by spreading the cows among the bulls, but otherwise doesn't aim for variety. For
  that it gives up at most a billionth of inbreeding for each two cows that it keeps apart.

### Keys and the screen
- An exchange that's too long for the dialog scrolls under its heading, and counts the rows that are
  out of view. Up, Down, Page Up, Page Down, Home and End only go on to another exchange once it can
  scroll no further. Enter makes it whether or not it's been read to the end.
- A pinned cow is refused even a move or a swap that would leave her in her own lane. A pin is given
  as the reason before a bar, and a bar before a full lane. A cow that's carried stays in hand after
  a refusal.
- `b` opens at the first bull, and stays with its cow: the cursor follows her if a bar sends her to
  wait. Lifting the bar doesn't send her back. A bull who's gone leaves the list once his bar is
  lifted, and `u` brings it back.
- The panel says why a cow is waiting even while she's carried over a bull's lane. If every unbarred
  bull is over the limit, it names the lowest.
- A lane's heading has "barred" in place of the calf's figure. It leaves out the word "full" if
  there's no room for it.
- An animal is shown with its id if any other in the pedigree has its name, or if none of the name
  can be seen. `RedRose` is the same name as `Red Rose`, and control characters count as invisible.
  The lanes widen, and fewer fit on the screen, until no two cows or bulls look alike.
- Where there's too little room, a name keeps its start and an id keeps its end. An animal that's
  shown with both loses its name first. The footer's suggestion leaves out whole moves.
- In the pair's panel, a cut that could mean another animal there gives way to the first of these
  that couldn't: the name's end with the whole id, the name's end, the id's end, and the id's end
  with where it first differs. In Enter's list of shared ancestors, any name that's cut has its id.

### Reading the files
- Ids and headings ignore case and the spaces around them. Semicolons, tabs or bars may separate
  the cells in place of commas. Blank rows are skipped, even above the headings.
- For the rule on stray quotes, a lone CR is a line break too, and the heading row counts as having
  no more separators than the file's fullest line. Because of rules 10 and 12, the lists are held to
  it just when they have an extra column.
- A herd file is refused if an id has two rows, if an animal is male in one place and female in
  another, or if it has no cow or no bull.
- The marks for a missing parent don't apply to names, so an animal may have the name Null. A parent
  with no row of its own still links its calves.
- The program won't start if the pasture file isn't pasture lists, or is another herd's. Those are
  recognized only when none of their cows is one of this season's. An empty file is fine.
- Nor will it start if the pasture file's folder doesn't exist, and it creates nothing. A new file
  appears at the first save, and any other failure to save is reported then.
- A note in the lists is refused with its line and its column, even on the row of a cow who is
  waiting or has left the herd. An extra column with no heading is named by its number. Its heading
  is only given as the reason if there's nothing under it.
- A figure in the lists may have a decimal comma, a `%` or an exponent, as in `6,25`, `6.25%` and
  `9.5E-05`, but not thousands separators. "limit %" may have a decimal comma too, but `l` and
  `--limit` take only a point. `--limit` overrides the saved limit.
- If the herd has changed since the lists were saved, each row that no longer fits is pointed out at
  the start. A pinned row that can't be followed takes none of its bull's places.
- Under "barred bulls", blanks and repeats are skipped. Bulls who are gone keep the file's order and
  spelling.

### Saving and quitting
- A save asks before it replaces lists that someone else has changed. The sheet isn't written if
  they change them in the instant since they were saved.
- A sheet's first line still marks it as one that may be replaced if an editor has given it a
  byte-order mark or a CR. Any other file of that name, even the herd file, counts as a sheet that
  can't be written.
- Lists called `spring` and `spring.csv` share one sheet, which is that of the later save.
- On the sheet, CR LF is one line break. So is a lone CR or LF, a vertical tab, a form feed, and
  Unicode's next line, line separator and paragraph separator.
- If the last save wrote no sheet, the reason is printed again once the board has closed. That
  doesn't change the exit code.
- Quitting asks about unsaved changes. After Ctrl-C, a signal or a closed terminal, they're printed
  and not saved, and no recovery file is written.
- The exit code is 0 after a quit, 1 for a file or a terminal that can't be used, 2 for a wrong
  command line and 130 after Ctrl-C.
