# Reviews

## 2027-01-09, at 4feb9ee
Two small bugs. I saw no wrong figure, placement or sheet, and no panic.

### Bugs
**1. A save wipes out a note at the top of an extra column in the lists.**
- Input: open examples/herd.csv, and press `f`, `s` and `q`. In pastures.csv, add
  `,Vet says keep Amber in until 1 May` to the first line and `,` to each of the others, as typing in
  a spreadsheet's cell J1 would. Start again, and press `q` and `y`.
- Right answer: the lists are refused at the start. README.md says that they are "if there's anything
  in an extra column", and the same note one row lower is refused.
- What it did: the board opened as unsaved, with no notice, and asked to save on quitting. The save
  removed the note without a word.

**2. The end of a long exchange can't be seen before it's made.** This takes an unusual herd.
- Input: bulls B1 to B20, each of capacity 1, and cows C1 to C20. B1 and C1 have the same sire, and
  no other parent is known. In the lists, each cow is with the bull of her number, and is barred from
  all but him and the next (B1 is next for C20). Press `e` on a terminal of 80 by 24.
- Right answer: all 20 moves can be read, since a student is asked to approve them. README.md
  recommends that size of terminal, and speaks of chains of up to 50 lanes.
- What it did: it showed the moves of C1 to C15, with a scroll bar. The arrows, Page Down and End
  showed no more, and Enter moved all 20 cows. A chain of 16 also loses its last move.

### Known gaps, for the owner to decide
README.md or NOTES.md names each of these. I tried them, and they could hurt a user.
- **Another herd's lists are taken for this one's if a cow's id matches.** If all of their ids are
  also this herd's, as when both number from C1 and B1, there's no notice, though every name
  differs. This herd gets the other's places, pins and bars, and a save replaces the other's lists.
- **A change under "bull name" or "cow name" is lost without a notice.** `Amber - LAME` went back to
  `Amber`. A student who moves Amber by typing `Atlas` over `Boris` finds her still with Boris.
- **A save replaces a sheet that's been typed in, without asking.** Ticks and notes in spring.txt were
  lost, even to a save of different lists called `spring`, which share the sheet of spring.csv.
- **Closing the terminal loses unsaved work,** since there's no recovery file.
- **A cow whose role is blank for a season loses her bars at the next save.** The ticket chose that,
  but the notice at the start only says that she isn't one of this season's cows.
- **A mark for "unknown" that isn't on the list becomes an ancestor.** With `nan` as every dam, `f`
  placed no cow. A notice does name `nan` at the start.

### What I tried
All of it was on the built program, in a terminal.
- 2,000 drawn herds with moves, pins and bars, against a separate model. Half had ids and names full
  of quotes, separators, line breaks and formula signs. Each sheet was exact, each `c` and `f` was as
  good as trying every placement, and each save opened again unchanged. For the plain ids, the
  lists' figures were compared with exact fractions too.
- About 800 bursts of random keys, on terminals of 1 to 40 rows and 1 to 120 columns.
- The lists or the sheet as a link, and as a link to each other. The sheet as a folder, a pipe or a
  link to the herd file. Names such as `.csv`, `a.txt` and one of 255 bytes. Two sessions on one file.
- Files that were cut short, doubled or edited by hand, a loop in the pedigree, a huge capacity, and
  Ctrl-C in a dialog. Lists that are cut at the end of a row open as unsaved with no notice, and the
  missing cows wait.
- Up to 5,000 cows, 195,000 animals and 300 generations. The slowest start took 8 s, for 90,000
  animals, and `f` and a save always took under a second.

I didn't try a real spreadsheet, or files that the user may not write.

## 2027-01-09, second review, at e641034
One small bug. I saw no wrong figure or placement, and no panic. The code hasn't changed since the
review above, so its bugs and gaps still stand.

### Bugs
**1. Two cows look alike if one's name has a no-break space,** as a name pasted from a web page may.
- Input: a herd with the rows `B1,Atlas,S1,,bull,2`, `C1,Red Rose,S1,,cow,`, `C2,Red Rose,,,cow,`
  and `S1,,,,,`, where the space in C2's name is U+00A0.
- Right answer: `Red Rose (C1)` and `Red Rose (C2)`, as with two plain spaces. NOTES.md says that no
  two cows or bulls look alike in the lanes, and README.md that no two cows in a lane do.
- What it did: the waiting lane had two rows of `Red Rose`, with no id there or in the panel, so a
  student could move or pin the wrong one. C1's calf by Atlas is 12.5%, and C2's is 0. A name with a
  zero-width space at its end does the same.

### For the owner to decide
I saw each of these. None breaks a stated rule, but they could hurt a user.
- **Ditto marks in a hand-typed herd file drop a cow without a notice.** Add a `notes` column, with
  `bought in` for Amber and a lone `"` for each of Bella and Clover, on the next two rows. Clover is
  missing from the board and the sheet, and `f` gives "Placed 2 of 2". That's how CSV reads two
  quotes, but README.md says that other columns are ignored. Dittos under `name` lose a cow too.
- **Names with a herd prefix can't be told apart in the panel,** since a name keeps its start. At 80
  columns, the sires Glenmore Major and Glenmore Marshal are both `Glenmore Ma…`, and the dams
  Glenmore Daisy 2nd and 3rd are both `Glenmore Da…`. So a pair at 6.25% look like full siblings. The
  shared ancestors' two columns are both headed `to Glenmore…`, even at 200 columns. Enter's chart
  does have the whole names.
- **Figures can be cut at 80 columns.** With 150 cows, all over a limit of 3.125%, the top line has
  `Placed 150 of 1…` and `unsav…`. For Glenmore Park Daisy 12th and Glenmore Park Atlas, Enter's
  title ends in `calf inbreeding 18.…`, and that dialog has the total nowhere else.
- **Holding an arrow key stalls the board on a very deep pedigree.** README.md gives the time to
  trace one pair, and it's spent on every cow that the cursor passes. With 44,000 animals in 40
  generations, after Down had repeated for 3 s in a bull's lane, Ctrl-C took another 19 s to act.
  The same number of animals in 22 generations, with fewer sires, had no delay.
- **Quitting doesn't notice that the lists have gone.** Press `f` and `s`, delete pastures.csv from
  outside, and press `q`. It quits without asking, and only the sheet is left.

### What I tried
All of it was on the built program, in a terminal.
- The screen's figures for 200 drawn pedigrees, against a separate model in exact fractions: the
  average, both varieties, 600 pairs' shared ancestors with their shares and generations, and about
  1,100 listed exchanges. Making a chosen exchange saved just the moves that were shown. A chain of
  12 moves that ends in a free place was found too.
- About 1,600 herds with control characters, invisible characters, full-width formula signs and emoji
  in their ids and names. With pins and bars, each save opened again unchanged and with no notice.
- Keys typed behind each dialog, pasting, function and keypad keys, odd limits, scrolling the chart
  and the notices to their ends, lifting absent bulls' bars, Ctrl-Z, resizing, and four signals.
- SIGKILL 60 times during a run of saves, which always left whole lists and a whole sheet. Saving
  under a file size limit, into a folder that had gone, and through a dangling link was reported as
  not saved. Also a hard link, a file name that isn't UTF-8, and a herd from a pipe.
- Herd files that were cut short or doubled, or had bare CRs or a `sep=` line. Each was refused, or
  had notices. Up to 200 bulls with 2,000 cows, where `f` took 0.2 s.

I too didn't try a real spreadsheet, or files that the user may not write.
