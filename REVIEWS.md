# Reviews

## 2027-01-09, at 4feb9ee
Two small bugs. I saw no wrong figure, placement or sheet, and no panic.

### Bugs
**1. A save wipes out a note at the top of an extra column in the lists.**
- Input: open examples/herd.csv, and press `f`, `s` and `q`. In pastures.csv, add
  `,Vet says keep Amber in until 1 May` to the first line and `,` to each of the others, as typing in
  a spreadsheet's cell J1 would. Start again, and press `q` and `y`.
- Right answer: the lists are refused at the start. README.md says that they are "if there's anything
  in an extra column", and the same note one row lower is refused.
- What it did: the board opened as unsaved, with no notice, and asked to save on quitting. The save
  removed the note without a word.

**2. The end of a long exchange can't be seen before it's made.** This takes an unusual herd.
- Input: bulls B1 to B20, each of capacity 1, and cows C1 to C20. B1 and C1 have the same sire, and
  no other parent is known. In the lists, each cow is with the bull of her number, and is barred from
  all but him and the next (B1 is next for C20). Press `e` on a terminal of 80 by 24.
- Right answer: all 20 moves can be read, since a student is asked to approve them. README.md
  recommends that size of terminal, and speaks of chains of up to 50 lanes.
- What it did: it showed the moves of C1 to C15, with a scroll bar. The arrows, Page Down and End
  showed no more, and Enter moved all 20 cows. A chain of 16 also loses its last move.

### Known gaps, for the owner to decide
README.md or NOTES.md names each of these. I tried them, and they could hurt a user.
- **Another herd's lists are taken for this one's if a cow's id matches.** If all of their ids are
  also this herd's, as when both number from C1 and B1, there's no notice, though every name
  differs. This herd gets the other's places, pins and bars, and a save replaces the other's lists.
- **A change under "bull name" or "cow name" is lost without a notice.** `Amber - LAME` went back to
  `Amber`. A student who moves Amber by typing `Atlas` over `Boris` finds her still with Boris.
- **A save replaces a sheet that's been typed in, without asking.** Ticks and notes in spring.txt were
  lost, even to a save of different lists called `spring`, which share the sheet of spring.csv.
- **Closing the terminal loses unsaved work,** since there's no recovery file.
- **A cow whose role is blank for a season loses her bars at the next save.** The ticket chose that,
  but the notice at the start only says that she isn't one of this season's cows.
- **A mark for "unknown" that isn't on the list becomes an ancestor.** With `nan` as every dam, `f`
  placed no cow. A notice does name `nan` at the start.

### What I tried
All of it was on the built program, in a terminal.
- 2,000 drawn herds with moves, pins and bars, against a separate model. Half had ids and names full
  of quotes, separators, line breaks and formula signs. Each sheet was exact, each `c` and `f` was as
  good as trying every placement, and each save opened again unchanged. For the plain ids, the
  lists' figures were compared with exact fractions too.
- About 800 bursts of random keys, on terminals of 1 to 40 rows and 1 to 120 columns.
- The lists or the sheet as a link, and as a link to each other. The sheet as a folder, a pipe or a
  link to the herd file. Names such as `.csv`, `a.txt` and one of 255 bytes. Two sessions on one file.
- Files that were cut short, doubled or edited by hand, a loop in the pedigree, a huge capacity, and
  Ctrl-C in a dialog. Lists that are cut at the end of a row open as unsaved with no notice, and the
  missing cows wait.
- Up to 5,000 cows, 195,000 animals and 300 generations. The slowest start took 8 s, for 90,000
  animals, and `f` and a save always took under a second.

I didn't try a real spreadsheet, or files that the user may not write.
