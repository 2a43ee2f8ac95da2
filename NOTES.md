# Notes

## Rules that must always hold
1. A calf's inbreeding counts every line of descent in the pedigree, and the shares of the ancestors
   responsible add up to it.
2. A missing parent is shown as unknown, and never makes two animals related, whichever of the marks
   in README.md stands for it.
3. A pedigree in which an animal is its own ancestor is rejected.
4. No bull ever has more cows than his capacity, and every cow is in exactly one lane.
5. No suggestion puts a cow with a bull over the chosen inbreeding limit.
6. A suggested exchange lowers the herd's average, and never by leaving a cow without a bull.
7. The saved pasture lists are what the board showed, and saving never destroys another file.
8. A save never wipes out words that were typed in the "over limit", "calf inbreeding %" or "pinned"
   column before the program started, unless dittos hide them, as below.
9. Saved lists always open again with the same places, pins and bars, for the same herd.
10. No cow is ever with a bull who's barred from her, on any board or in any suggestion.
11. No move, swap, fill, clearing or exchange takes a pinned cow out of her lane.
12. A sheet that's just been written has every cow exactly once, in the same lane as the saved lists.
13. Each group's count on the sheet is the number of cows listed under it.
14. Stray quotes never hide a row from a herd that's accepted, if every line has all of its cells.
    The exception is a herd in which they join all of the lines in pairs, the heading row included,
    and which also has a real quoted separator.
15. A save never wipes out anything that was typed in an extra column before the program started, on
    any line.
16. Every move of an exchange can be read before it's made, on a terminal of 80 by 24 or more.
17. Only a save changes a file. The owner allows the wide permission to write in package.stet, since
    the lists may be in any folder, only so long as the claim of that in src/main.stet stays.

## Other rules
- The limit binds only suggestions. A student may place a cow over it by hand, and the pair is marked.
- Variety is gene diversity: the chance that two gene copies, drawn at random from next season's
  calves, don't come from the same ancestral copy.
- Variety is measured against the pedigree's founders, and counts one calf for each placed cow. So
  it's low while few cows are placed, and a swap between two bulls never changes it. The figure
  beside it is the same measure for all of this season's cows.
- A calf that's exactly at the limit is within it. Figures are rounded up to a billionth before
  they're compared, and to the nearest 0.01% on the screen, where only a true zero shows as 0.00%.
- Shared ancestors are those of Wright's path method. One that the cow and the bull only share
  through a nearer shared ancestor isn't listed.
- The average is over the placed cows' calves, with one calf for each cow that's in a bull's lane.
- An exchange never brings in a waiting cow in place of a placed one. So the board may say that no
  exchange lowers the average, though such a swap by hand would. `c` and then `f` does choose among
  all the cows that aren't pinned.
- An exchange has to save more than 0.001% of one calf's inbreeding for each cow that it moves.
- The list has up to nine exchanges, from the best move and the best swap for each pair of lanes. A
  longer chain is offered only when none of those helps.
- An exchange that's too long for the dialog scrolls under its heading, and counts the rows that are
  out of view. Up, Down, Page Up, Page Down, Home and End only go on to another exchange once it can
  scroll no further. Enter makes it whether or not it's been read to the end.
- A suggestion may leave alone a pair that's already over the limit. It stays marked, on the screen
  and in the saved lists.
- `f` breaks ties by spreading the cows among the bulls, but otherwise doesn't aim for variety. For
  that it gives up at most a billionth of inbreeding for each two cows that it keeps apart.
- A pinned cow is refused even a move or a swap that would leave her in her own lane. A pin is given
  as the reason before a bar, and a bar before a full lane. A cow that's carried stays in hand after
  a refusal.
- `b` opens at the first bull, and stays with its cow: the cursor follows her if a bar sends her to
  wait. Lifting the bar doesn't send her back. A bull who's gone leaves the list once his bar is
  lifted, and `u` brings it back.
- The panel says why a cow is waiting even while she's carried over a bull's lane. It gives no
  reason if a bull could take her.
- A lane's heading has "barred" in place of the calf's figure. It leaves out the word "full" if
  there's no room for it.
- Ids and headings ignore case and the spaces around them. Semicolons, tabs or bars may separate
  the cells in place of commas. Blank rows are skipped, even above the headings.
- An animal is shown by its name, with its id if another in the pedigree has that name, or if none
  of it can be seen. `RedRose` is the same name as `Red Rose`, and control characters count as
  invisible. The lanes widen, and fewer fit on the screen, until no two cows or bulls look alike.
- Where there's too little room, a name keeps its start and an id keeps its end. An animal that's
  shown with both loses its name first. The footer's suggestion leaves out whole moves.
- In the pair's panel, a cut that could mean another animal there gives way to the first of these
  that couldn't: the name's end with the whole id, the name's end, the id's end, and the id's end
  with where it first differs. In Enter's list of shared ancestors, any name that's cut has its id.
- The marks for a missing parent don't apply to names, so an animal may have the name Null.
- A parent with no row of its own still links its calves. It's pointed out at the start, since it
  may be a typing slip.
- A herd file is refused if an id has two rows, if an animal is male in one place and female in
  another, or if it has no cow or no bull.
- For the rule on stray quotes, a lone CR is a line break too, and the heading row counts as having
  no more separators than the file's fullest line. Because of rules 9 and 15, the lists are held to
  it only if they have an extra column. In other lists two dittos can hide a row, and that cow then
  waits without her pin or bars.
- The saved lists include the waiting cows and the limit. `--limit` overrides the saved one.
- If the herd has changed since the lists were saved, a row that no longer fits is pointed out at
  the start, and its cow waits if she's still breeding. The file only changes at the next save.
- Under "barred bulls", blanks and repeats are skipped. Bulls who are gone keep the file's order and
  spelling. A pinned row that can't be followed takes none of its bull's places.
- "limit %" may have a decimal comma in the file, but `l` and `--limit` take only a point.
- The board opens as unsaved if the pasture file isn't just what a save would write, as after a
  change to the pedigree, a new `--limit` or an edit by hand.
- The program won't start if the pasture file isn't pasture lists, or is another herd's. Those are
  recognized only when none of their cows is one of this season's. An empty file is fine.
- Nor will it start if the pasture file's folder doesn't exist, and it creates nothing. A new file
  appears at the first save, and any other failure to save is reported then.
- A note in the lists is refused with its line and its column, even on the row of a cow who is
  waiting or has left the herd. `yes` and `no` may be in any case. A figure may have a decimal comma,
  a `%` or an exponent, as in `6,25`, `6.25%` and `9.5E-05`, but not thousands separators.
- An extra column with no heading is named by its number. Its heading is only given as the reason to
  refuse the lists if there's nothing under it.
- Because of rule 7, a save only replaces a file of the sheet's name if it's empty or its first line
  is the sheet's. That may have gained a byte-order mark or a CR in an editor. Any other file, such
  as a herd file called spring.txt, is left alone, as a sheet that can't be written.
- Nor is the sheet written if someone else has changed the lists in the instant since they were saved.
- Lists called `spring` and `spring.csv` share one sheet, which is that of the later save.
- On the sheet, CR LF is one line break. So is a lone CR or LF, a vertical tab, a form feed, and
  Unicode's next line, line separator and paragraph separator.
- If the last save wrote no sheet, the reason is printed again once the board has closed. That
  doesn't change the exit code.
- Quitting asks about unsaved changes. After Ctrl-C, a signal or a closed terminal, they're printed
  and not saved, and no recovery file is written.
- The exit code is 0 after a quit, 1 for a file or a terminal that can't be used, 2 for a wrong
  command line and 130 after Ctrl-C.
