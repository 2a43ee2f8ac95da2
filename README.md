# Breeding Group Lanes

A full-screen terminal board for placing a herd's cows with its bulls. It shows each possible calf's
inbreeding and the shared ancestors responsible, and how much variety the calves keep. It suggests
exchanges that lower the herd's average, and saves the pasture lists with a sheet to take to the yard.

    stet build
    tmp/main examples/herd.csv
    tmp/main examples/herd.csv spring.csv --limit 12.5

The lists are saved in the second file, or in pastures.csv, and the board starts from them if
they're there. The file's folder has to exist already. Give each herd a file of its own. The
inbreeding limit is 6.25% until you choose another. The board is best on a terminal of 80 by 24 or
more.

Keep your notes elsewhere, since a save rewrites every cell. The lists are refused at the start if
there's anything in an extra column, even a heading, anything but `yes` or `no` under "over limit" or
"pinned", or anything but a number under "calf inbreeding %". Blank cells are fine there. A note
under "bull name" or "cow name" can't be told from a changed name, so a save overwrites it.

To try it, press `1` a few times to send cows to Atlas, `e` to see what could be better, and `f` to
place the rest. At a limit of 6.25% there's no place for some of the cows, and at 12.5% they all fit.

| Key | What it does |
|-|-|
| Arrows | Select a cow. The `▸` in each lane is the inbreeding of her calf by that bull |
| Space | Pick her up or put her down. While you carry her, `x` swaps her with the selected cow, and Esc puts her back |
| `0` to `9` | Send her straight to that lane. Lane 0 is for waiting |
| Enter | Show the pair's pedigrees and all of their shared ancestors |
| `p` | Pin her in her lane, or unpin her |
| `b` | List the bulls, with her calf by each. Space bars one from her or lifts the bar, and Esc closes the list |
| `e` | List exchanges that lower the average, with the variety that each would leave. Up and Down choose one, and scroll through its moves if they don't all fit |
| `f`, `c` | Place the waiting cows, and clear the lanes. `c` and then `f` places the most cows with the least inbreeding, around the pins and bars |
| `l`, `u` | Set the limit, and undo |
| `s`, `q`, `?` | Save the lists and the sheet, quit, and help |

A `!` marks a calf that's over the limit, a `?` a cow with an unknown parent, and a `*` a pinned cow.

If a cut name in the pair's panel could be taken for another animal there, you see its end or its id
instead, as in `…Major (B15)`. The columns of generations are then headed `to the cow` and
`to the bull`, if their names wouldn't be clear. At 80 columns or more, that tells apart any animals
whose ids have up to 6 characters. A longer id may be cut too, down to its end and one place where it
differs. So animals with such ids may still look alike, if neither end of a name sets it apart from
the rest. Enter's chart has more room for them.

## Pins and bars
These record what the pedigree can't tell, and `f` and the exchanges find the best plan around them.
Each change to one is a step for `u`.

- **Pin** a cow with a bull to keep a planned mating, even one that's over the limit. Pin her in the
  waiting lane to hold her back from breeding. Nothing moves her until she's unpinned.
- **Bar** a bull from a cow to rule out that mating. Unlike the limit, a bar also refuses moves and
  swaps by hand, and `c` keeps it. Barring her own bull sends her to wait, or is refused if she's
  pinned.

Select a waiting cow, and the panel says why if no bull can take her.

Both are saved in the lists' last two columns, which you can edit in a spreadsheet. Case and
surrounding spaces don't matter.

    bull,bull name,cow,cow name,calf inbreeding %,over limit,limit %,pinned,barred bulls
    B23,Comet,C201,Amber,0,,6.25,yes,B21;B22

- "pinned" is `yes`, `no` or blank.
- "barred bulls" has ids, separated by `;`. Write a `;` that's part of an id as `\;`, and a `\` as
  `\\`. So `B1;UK\;7` bars the bulls `B1` and `UK;7`.
- An id that isn't one of this season's bulls is pointed out at the start, and is kept in case he
  returns. `b` lists it, so that you can lift it.
- If a bull has too many cows, the pinned ones get his places first, in the file's order. A cow
  whose bull is gone, full or barred waits unpinned, and keeps her bars.
- A cow who's no longer one of this season's loses her bars with her row, at the next save. To keep
  them while she sits out a season, leave her role as `cow` and hold her back.

## The sheet for the yard
Every save also writes a plain-text sheet, ready to print. It goes beside the lists, under their
name, with `.txt` in place of a final `.csv`. Any other name has `.txt` added.

    Breeding Group Lanes pasture sheet

    B1 Atlas: 2 cows
    [ ] C1 Amber (over the limit)
    [ ] C2 Bella

    Waiting: 1 cow
    [ ] C3 Clover (held back)

Empty lanes, bars and other pins are left out. Only the lists decide how the board opens and whether
it's unsaved, so press `s` to get back a sheet that's been deleted.

A save replaces the whole sheet, with anything that you've typed in it. But if a file of that name
has something in it and doesn't begin with the sheet's first line, it's left alone. Whenever the
sheet can't be written, the lists still count as saved and you're told why. Any older sheet is then
out of date, so mend the cause and save again before you print.

## The herd file
It's a CSV file in UTF-8, with a row for each animal, in any order.

    id,name,sire,dam,role,capacity
    B21,Atlas,B15,,bull,7
    C201,Amber,B15,C152,cow,
    B15,Major,,,,
    C152,Pearl,,,,

- `sire` and `dam` are ids. Leave one blank if it's unknown. Unknown parents count as unrelated, so
  a calf's true inbreeding can be higher than its pedigree shows.
- These marks also mean unknown, in any case, and can't be ids: `?`, `-`, `.`, `NA`, `n/a`, `#N/A`,
  `NULL`, `none`, `unk`, `unknown`, and any number of zeros with nothing else, such as `0` or `000`.
  Any other parent is an animal, and is pointed out at the start if it has no row.
- `role` is `cow` or `bull` for this season's animals, and blank for the others.
- `capacity` is how many cows a bull can take.
- The `name` column is optional, and other columns are ignored.
- Animals that have the same name are shown with their ids. Names count as the same if they differ
  only in case, in spaces of any kind or in invisible characters. Other look-alike letters, such as
  a Latin and a Cyrillic `o`, aren't caught, and nor are ids that look alike.
- Don't use `"` as a ditto mark, since CSV reads all that's between two quotes as one cell. So that
  this can't hide a row, the file is refused if a cell has both a line break and at least as many
  separators as the heading row has. It's also refused if quotes join two lines that each have that
  many, as dittos in several columns can. You're told the line where the cell begins.

## What's proved and what's tested
The proofs cover the calculations and the board's rules. Reading the files, which cow and lane a key
acts on, and the text on the screen and in the files are only tested. So is that the program always
gives an answer, and doesn't stop with an error instead.

**Proved about inbreeding:**
- No animal is its own ancestor in a pedigree that's accepted.
- Each calf's inbreeding counts every line of descent, however long. It's the exact chance that a
  gene copy from the cow and one from the bull trace back to the same copy, rounded up to a
  billionth. src/heredity.stet defines that chance.
- That figure is above zero just when the pair has a recorded ancestor in common, or one descends
  from the other. So a parent that was read as missing never makes two animals related.
- The board has those figures and the herd's capacities, after any move, undo or restored save.
- The average is that of the placed cows' figures, rounded up to a billionth.
- A cow counts as over the limit just when her calf's exact inbreeding is, and a figure gets its `!`
  just when it's over.

**Proved about the board:**
- Each cow is waiting or with one bull, and is listed in that lane alone.
- No bull has more cows than his capacity, or a cow from whom he's barred.
- Once the board has opened, nothing but undo takes a pinned cow out of her lane.
- The board refuses a move only for a pin, a bar or a full lane, and a swap only for a pin or a bar.
- A move changes just one cow's lane, a swap exchanges just two, and clearing leaves every unpinned
  cow waiting. None of them changes a pin or a bar, and nor does `f` or an exchange.
- Barring one of this season's bulls changes no other bar. If the cow is with him, she's sent to wait,
  or the bar is refused if she's pinned. Otherwise it's accepted, and no cow moves.
- The reason why a cow is waiting is the first of these that's true: she's held back, every bull is
  barred, every unbarred bull is over the limit (the lowest is named), or those within it are full.
  Counting a bull's free places for this is only tested.
- Undo brings back the places, pins, bars and limit from before the last change, one at a time.
- The exchanges on offer and the calves' variety are never left over from an earlier board or limit.
  The list of exchanges opens with each one's own variety. How variety is worked out is only tested.

**Proved about saving:**
- The program changes no file except by a save.
- A save is given the present board's lists, and only marks them as saved if it worked.
- If the lists were saved, and only then, it tries to write the same board's sheet. They count as
  saved even if that fails.
- The sheet's groups have every cow exactly once, in her own lane, and none is empty. The head
  counts are only tested.
- The board opens as unsaved just when the pasture file has something in it that isn't exactly what
  a save would write. That each later change shows as unsaved is only tested.

**Checked on every suggestion.** The searches behind `f` and the exchanges aren't proved. Each of their
answers is checked, and it's proved that one that breaks these rules gives an error and isn't used:
- No bull gets more cows than his capacity, no cow goes to a barred bull, and no pinned cow moves.
- Each cow that's moved gets a calf whose exact inbreeding is within the limit.
- An exchange keeps the same cows placed and lowers their calves' total inbreeding. So it lowers the
  average, though that may not show once it's rounded.
- `f` moves only waiting cows.

**Only tested:**
- Reading the herd, including the marks for a missing parent, and accepting every pedigree that has
  no loop. Drawn herd files are followed to the board's figures, which are compared with trying
  every way in which genes can be passed on.
- Variety, in the same way.
- That stray quotes hide no row of a herd that's accepted, if every line has all of its cells.
- Which ancestors are listed as shared, and that their shares add up to the calf's inbreeding. They
  are compared with Wright's path method.
- That an exchange is found whenever there is one worth making, that the list has the best nine, and
  that `f` finds the best placement. These are compared with trying every placement of five cows
  with three or five bulls, with and without pins and bars. Chains of up to 50 lanes are tried too.
- The screen and the keys, including that missing parents are shown as unknown, that no two cows in a
  lane or animals in the panel look alike, that a cut id keeps its end, that `p` and `b` act on the
  selected cow, and that the shared ancestors on the screen are those of the selected pair.
- That every move of an exchange can be brought into view, on a terminal of 80 by 24 or more.
- That the saved lists read back with the same places, pins and bars, survive a power cut, and don't
  replace another file or someone else's save unasked. Another herd's lists are only recognized if
  none of their ids is that of one of this season's cows.
- That the sheet, when it's read back, has each cow as the lists do, under a true head count. Also
  its name, that it replaces no other file, that it's whole after a power cut, that it goes with the
  lists after several saves at once, and that you're told if it can't be written.
- Reading lists that were edited by hand, including who gets a full bull's places, and keeping the
  bars on bulls who are gone.
- That lists with a note under "over limit", "pinned" or "calf inbreeding %" are refused, on any row,
  and so are those with anything on any line of an extra column.
- That a missing folder for the lists is reported before the board opens.

A herd of 300 cows with 10,000 animals in its pedigree opens in about a tenth of a second. One of
2,000 cows with 44,000 takes 6 seconds, and then a second to trace each pair's shared ancestors.
