# Breeding Group Lanes

This program helps students to decide which of a herd's cows go with which bull this season. It reads
the herd's pedigree, and fills the terminal with a board that has a lane for each bull.

For each possible calf, the board shows its *inbreeding*, which is the chance that it gets the same
gene copy through both parents, and the shared ancestors who are responsible. It also shows how much
genetic *variety* the calves keep. It can place the cows for you, and suggests exchanges that lower
the herd's average. When you're done, it saves the pasture lists, with a sheet to take to the yard.

## Plan a season
Build the program and open the example herd, on a terminal of 80 by 24 or more.

    stet build
    tmp/main examples/herd.csv

The board opens with all 18 cows waiting in lane 0, and with an inbreeding limit of 6.25%.

1. Press `1` to send Amber to Atlas, and then the right arrow to look at them. They're half siblings,
   so their calf is over the limit, and the panel below the lanes says why.

       ╭ Amber × Atlas: calf inbreeding 15.63%, over the limit ───────────────────────╮
       │ Amber  sire Major         Shared ancestor     adds to Amber     to Atlas     │
       │        dam  Pearl         Major             12.50% parent       parent       │
       │ Atlas  sire Major         Old Tom            3.13% grandparent  grandparent  │
       │        dam  Molly                                                            │

2. Press `e` to list the exchanges that would help. There's one, which moves Amber to Comet. Press
   Enter to make it, and you're told `The average went from 15.63% to 0.00%.`
3. Press `f` to place the other cows. The top of the screen now has `Placed 16 of 18` and an average
   of 2.20%. Maple and Rosie are still waiting, since no bull within the limit has room for them.
4. Press `l`, type `12.5` and press Enter to raise the limit. Then press `c` to clear the lanes and
   `f` to fill them afresh. This time every cow has a place.

        Breeding Group Lanes   Placed 18 of 18   Limit 12.5%                   unsaved
        Calves: average inbreeding 2.86%   variety 86.48% (the cows have 89.68%)
       ╭ 0 Waiting ───────╮╭ 1 Atlas ─────────╮╭ 2 Bramble ───────╮╭ 3 Comet ─────────╮
       │0 cows            ││6/7       ▸ 4.69% ││6/7      ▸ 14.06%!││6/6 full  ▸ 3.13% │
       │                  ││Elsie       4.69% ││Bella       7.81% ││Amber       0.00% │
       │                  ││Ginger      6.25% ││Hazel       0.00% ││Clover      0.00% │
       │                  ││Juniper  ?  3.13% ││Iris        3.13% ││Daisy       3.13% │
       │                  ││Kit         0.00% ││Nutmeg      3.91% ││Fern        0.00% │
       │                  ││Lupin    ?  0.00% ││Quince      3.91% ││Maple       3.13% │
       │                  ││Poppy       3.91% ││Rosie       8.59% ││Olive       0.00% │

5. Press `s` to save, and `q` to quit. The lists are now in pastures.csv, which begins like this.

       bull,bull name,cow,cow name,calf inbreeding %,over limit,limit %,pinned,barred bulls
       B21,Atlas,C205,Elsie,4.6875,,12.5,,
       B21,Atlas,C207,Ginger,6.25,,12.5,,

   The sheet for the yard is beside them in pastures.txt, and begins like this.

       Breeding Group Lanes pasture sheet

       B21 Atlas: 6 cows
       [ ] C205 Elsie
       [ ] C207 Ginger

Next time, the board starts from the saved lists, so delete pastures.csv to try the example again.
Give each herd's lists a file of their own, as the second argument. Its folder has to exist already.
You can choose the limit on the command line too.

    tmp/main examples/herd.csv spring.csv --limit 12.5

## The keys and the screen
| Key | What it does |
|-|-|
| Arrows | Select a cow. The `▸` in each lane is the inbreeding of her calf by that bull |
| Space | Pick her up or put her down. While you carry her, `x` swaps her with the selected cow, and Esc puts her back |
| `0` to `9` | Send her straight to that lane. Lane 0 is for waiting |
| Enter | Show the pair's pedigrees and all of their shared ancestors |
| `p` | Pin her in her lane, or unpin her |
| `b` | List the bulls, with her calf by each. Space bars one from her or lifts the bar, and Esc closes the list |
| `e` | List exchanges that lower the average, with the variety that each would leave. Up and Down choose one, and scroll through its moves if they don't all fit |
| `f`, `c` | Place the waiting cows, and clear the lanes. `c` and then `f` places the most cows with the least inbreeding, around the pins and bars |
| `l`, `u` | Set the limit, and undo |
| `s`, `q`, `?` | Save the lists and the sheet, quit, and help |

A `!` marks a calf that's over the limit, a `?` a cow with an unknown parent, and a `*` a pinned cow.
The limit only binds `f` and the exchanges, so you may go over it by hand.

Animals that have the same name are shown with their ids. Names count as the same if they differ only
in case, in spaces of any kind or in invisible characters. Other look-alike letters, such as a Latin
and a Cyrillic `o`, aren't caught, and nor are ids that look alike.

If a cut name in the pair's panel could be taken for another animal there, you see its end or its id
instead, as in `…Major (B15)`. The columns of generations are then headed `to the cow` and
`to the bull`, if their names wouldn't be clear. At 80 columns or more, that tells apart any animals
whose ids have up to 6 characters. A longer id may be cut too, down to its end and one place where it
differs. So animals with such ids may still look alike, if neither end of a name sets it apart from
the rest. Enter's chart has more room for them.

## Pins and bars
These record what the pedigree can't tell, and `f` and the exchanges find the best plan around them.
Each change to one is a step for `u`.

- **Pin** a cow with a bull to keep a planned mating, even one that's over the limit. Pin her in the
  waiting lane to hold her back from breeding. Nothing moves her until she's unpinned.
- **Bar** a bull from a cow to rule out that mating. Unlike the limit, a bar also refuses moves and
  swaps by hand, and `c` keeps it. Barring her own bull sends her to wait, or is refused if she's
  pinned.

Select a waiting cow, and the panel says why if no bull can take her.

## The herd file
It's a CSV file in UTF-8, with a row for each animal, in any order.

    id,name,sire,dam,role,capacity
    B21,Atlas,B15,,bull,7
    C201,Amber,B15,C152,cow,
    B15,Major,,,,
    C152,Pearl,,,,

- `sire` and `dam` are ids. Leave one blank if it's unknown. Unknown parents count as unrelated, so
  a calf's true inbreeding can be higher than its pedigree shows.
- These marks also mean unknown, in any case, and can't be ids: `?`, `-`, `.`, `NA`, `n/a`, `#N/A`,
  `NULL`, `none`, `unk`, `unknown`, and any number of zeros with nothing else, such as `0` or `000`.
  Any other parent is an animal, and is pointed out at the start if it has no row.
- `role` is `cow` or `bull` for this season's animals, and blank for the others.
- `capacity` is how many cows a bull can take.
- The `name` column is optional, and other columns are ignored.

Don't use `"` as a ditto mark, since CSV reads all that's between two quotes as one cell, and that can
hide a row. The file is refused if a cell has both a line break and at least as many separators as
the heading row has. It's also refused if quotes join two lines that each have that many, as dittos
in several columns can. You're told the line where the cell begins. One case isn't caught: a herd can
still lose rows if stray quotes join all of its lines in pairs, the heading row included, and it also
has a real quoted separator.

## The pasture lists
The lists have a row for each cow, and you can edit them in a spreadsheet. The last two columns hold
the pins and the bars. Case and surrounding spaces don't matter.

    bull,bull name,cow,cow name,calf inbreeding %,over limit,limit %,pinned,barred bulls
    B23,Comet,C201,Amber,0,,6.25,yes,B21;B22

- "pinned" is `yes`, `no` or blank.
- "barred bulls" has ids, separated by `;`. Write a `;` that's part of an id as `\;`, and a `\` as
  `\\`. So `B1;UK\;7` bars the bulls `B1` and `UK;7`.
- An id that isn't one of this season's bulls is pointed out at the start, and is kept in case he
  returns. `b` lists it, so that you can lift it.
- If a bull has too many cows, the pinned ones get his places first, in the file's order. A cow
  whose bull is gone, full or barred waits unpinned, and keeps her bars.
- A cow who's no longer one of this season's loses her bars with her row, at the next save. To keep
  them while she sits out a season, leave her role as `cow` and hold her back.

Keep your notes elsewhere, since a save rewrites every cell. To protect them, the lists are refused at
the start if there's anything in an extra column, even a heading, anything but `yes` or `no` under
"over limit" or "pinned", or anything but a number under "calf inbreeding %". Blank cells are fine
there. A note under "bull name" or "cow name" can't be told from a changed name, so a save overwrites
it.

Don't use ditto marks here either. In lists with no extra column, two dittos can hide a row, and that
cow then waits without her pin or bars. Any note between the two marks goes unnoticed too.

## The sheet for the yard
Every save also writes a plain-text sheet, ready to print. It goes beside the lists, under their
name, with `.txt` in place of a final `.csv`. Any other name has `.txt` added. It lists each bull's
cows and then those who are waiting, and adds `(over the limit)` or `(held back)` where that applies.

Empty lanes, bars and other pins are left out. Only the lists decide how the board opens and whether
it's unsaved, so press `s` to get back a sheet that's been deleted.

A save replaces the whole sheet, with anything that you've typed in it. But if a file of that name
has something in it and doesn't begin with the sheet's first line, it's left alone. Whenever the
sheet can't be written, the lists still count as saved and you're told why. Any older sheet is then
out of date, so mend the cause and save again before you print.

## What's proved and what's tested
The calculation of inbreeding and the board's rules are proved, so they hold for every herd. Reading
the files, which cow and lane a key acts on, and the text on the screen and in the files are only
tested. So is that the program always gives an answer, and doesn't stop with an error instead.
`stet prove` checks the proofs, and `stet test --scripts` runs the tests.

### Proved
**The figures are right.** No animal is its own ancestor in a pedigree that's accepted. Each calf's
inbreeding counts every line of descent, and is the exact chance that src/heredity.stet defines,
rounded up to a billionth. It's above zero just when the pair has a recorded ancestor in common, or
one descends from the other, so a parent that was read as missing never makes two animals related.
The board always has those figures and the herd's capacities, and its average is that of the placed
cows, rounded in the same way. A cow counts as over the limit just when her calf's exact inbreeding
is, and a figure gets its `!` just when it's over.

**The board keeps its rules.** Each cow is in exactly one lane. No bull has more cows than his
capacity, or a cow from whom he's barred. Once the board has opened, nothing but undo takes a pinned
cow out of her lane.

**Each change does just what it says.** A move changes one cow's lane, a swap exchanges two, and
clearing leaves every unpinned cow waiting. None of them changes a pin or a bar, and nor does `f` or
an exchange. A move or a swap is only refused for a pin or a bar, or a move for a full lane. Barring
one of this season's bulls from a cow changes no other bar, and moves no other cow. If she's with
him, she's sent to wait, or the bar is refused if she's pinned. Undo brings back the places, pins,
bars and limit, one change at a time.

**The advice fits the present board.** The exchanges on offer and the variety are never left over
from an earlier board or limit, and the list of exchanges opens with each one's own variety. The
reason why a cow is waiting is the first of these that's true: she's held back, every bull is barred,
every unbarred bull is over the limit, or those within it are full. Counting a bull's free places for
that is only tested.

**Only a save changes a file.** It's given the present board's lists, and only marks them as saved if
it worked. Then, and only then, it tries to write the same board's sheet, whose groups have every cow
once, in her own lane. The board opens as unsaved just when the pasture file has something in it that
isn't exactly what a save would write.

### Checked on every suggestion
The searches behind `f` and the exchanges aren't proved. Each of their answers is checked, and it's
proved that one that breaks a rule gives an error and isn't used. So no suggestion overfills a lane,
goes against a pin or a bar, or moves a cow to a bull over the limit. `f` moves only waiting cows. An
exchange keeps the same cows placed and lowers their average, though that may not show once it's
rounded.

### Only tested
**The other calculations** are compared with slow, plain methods on small drawn herds. Variety is
compared with trying every way in which genes can be passed on, and the shared ancestors and their
shares with Wright's path method. That `f` finds the best placement, and that the best exchanges are
found whenever there's one worth making, are compared with trying every placement of five cows.

**The files** are tested with drawn and hand-edited text. That covers what's accepted and refused,
stray quotes, the sheet's lines and head counts, and that saved lists open again with the same
places, pins and bars. Saving is tested with power cuts, with several saves at once, and with other
files in the way.

**The screen** is tested by pressing keys and reading it back, at many sizes. That covers what each
key does, that missing parents are shown as unknown, that animals can be told apart as far as is
described above, that every move of an exchange can be read at 80 by 24 or more, and that each change
shows as unsaved. The example at the top is played on the built program.

## How fast it is
A herd of 300 cows with 10,000 animals in its pedigree opens in about a tenth of a second. One of
2,000 cows with 44,000 takes 6 seconds, and then a second to trace each pair's shared ancestors.
