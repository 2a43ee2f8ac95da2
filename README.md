# Breeding Group Lanes

A full-screen terminal board for placing a herd's cows with its bulls. It shows each possible calf's
inbreeding and the shared ancestors responsible, and how much variety the calves keep. It suggests
exchanges that lower the herd's average, and saves the pasture lists.

    stet build
    tmp/main examples/herd.csv
    tmp/main examples/herd.csv spring.csv --limit 12.5

The lists are saved in the second file, or in pastures.csv, and the board starts from them if
they're there. The inbreeding limit is 6.25% until you choose another. The board is best on a
terminal of 80 by 24 or more.

To try it, press `1` a few times to send cows to Atlas, `e` to see what could be better, and `f` to
place the rest. At a limit of 6.25% there's no place for some of the cows, and at 12.5% they all fit.

| Key | What it does |
|-|-|
| Arrows | Select a cow. The `▸` in each lane is the inbreeding of her calf by that bull |
| Space | Pick her up or put her down. While you carry her, `x` swaps her with the selected cow, and Esc puts her back |
| `0` to `9` | Send her straight to that lane. Lane 0 is for waiting |
| Enter | Show the pair's pedigrees and all of their shared ancestors |
| `e` | List exchanges that lower the average, with the variety that each would leave |
| `f`, `c` | Place the waiting cows, and clear the lanes. `c` and then `f` places the most cows with the least inbreeding |
| `l`, `u` | Set the limit, and undo |
| `s`, `q`, `?` | Save, quit and help |

A `!` marks a calf that's over the limit, and a `?` marks a cow with an unknown parent.

## The herd file
It's a CSV file in UTF-8, with a row for each animal, in any order.

    id,name,sire,dam,role,capacity
    B21,Atlas,B15,,bull,7
    C201,Amber,B15,C152,cow,
    B15,Major,,,,
    C152,Pearl,,,,

- `sire` and `dam` are ids. Leave one blank if it's unknown. Unknown parents count as unrelated, so
  a calf's true inbreeding can be higher than its pedigree shows.
- `role` is `cow` or `bull` for this season's animals, and blank for the others.
- `capacity` is how many cows a bull can take.
- The `name` column is optional, and other columns are ignored.

## What's proved and what's tested
**Proved:**
- No animal is its own ancestor in a pedigree that's accepted. Turning the file's rows into that
  pedigree, and accepting every pedigree that has no loop, are only tested.
- On every board, including the suggested ones, each cow is waiting or with one bull, and no bull
  has more cows than his capacity. The board never refuses a move to a lane with room, and moving
  one cow moves no other.
- The exchanges on offer always belong to the present board and limit.

**Checked on every suggestion,** by checks that are proved to be enough:
- Each cow that an exchange or `f` moves gets a calf within the limit, by the board's figures.
- An exchange keeps the same cows placed and lowers their calves' total inbreeding, and so their
  average. `f` moves only waiting cows.

**Only tested:**
- The figures themselves. They're worked out in exact fractions, and compared with trying every way
  in which genes can be passed on, and with Wright's path method.
- That an exchange is found whenever there is one worth making, and that `f` finds the best
  placement. Both are compared with trying every placement on small boards.
- Reading the herd, showing missing parents as unknown, the screen and the keys.
- That the saved lists read back as the same board, survive a power cut, and don't replace another
  file or someone else's save unasked.

A herd of 300 cows with 10,000 animals in its pedigree opens in about a tenth of a second. One of
2,000 cows with 44,000 takes 6 seconds, and then a second to trace each pair's shared ancestors.
