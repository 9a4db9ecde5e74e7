# Clear Sky Order Coverage

`clearsky` is a command for a satellite tasking desk. A customer orders a region photographed without
clouds, with all the pictures taken within thirty days of each other. The desk draws the region as a
grid of cells, and feeds in each day's pictures, called scenes, with their cloud masks. `clearsky`
keeps track of which cells are covered, reopens those whose pictures have grown too old, and groups the
gaps into strips to request next. When the order is complete, it lists a small set of scenes to deliver.

It's proved that cloud never counts, that an order completes only when its pictures fit the time span,
and that a completed order stays complete. Reading the input files and saving the order safely are
mostly only tested. [A later section](#whats-proved-and-whats-tested) has the details.

Build it with `stet release -o out/clearsky`, and put out/ on your PATH.

## An order from start to finish

The examples on this page follow one another, so run them in order, in an empty folder.

Draw the region, with `#` for an ordered cell and `.` for any other. Its top left is column 0, row 0.

    $ printf '%s\n' '.#####' '######' '####..' > region.txt
    $ clearsky new forest.json region.txt
    No scenes yet: 0 of 15 cells covered, 15 outstanding

A scene is a line `scene NAME DATE COLUMN ROW` that places its top left, and then its mask: `o` is
clear, `x` is cloud and `.` is outside the footprint. It may reach past the region on any side. A
file holds one or more scenes, in any order. If any file has none, the whole `add` is refused, so use
`advance` for a day with no pass. Blank lines and lines that start with `//` are skipped, but they
can't come between two rows of a region or a mask, or between a header and its mask. A drawing's rows
must be indented alike. Lines end in LF or CR LF. A line that has text after a carriage return is
refused, even a comment.

    $ cat > june.txt <<END
    scene west-1 2026-06-01 0 0
    ooo
    ooo
    oxx
    scene east-1 2026-06-20 2 0
    .ooo
    oxxo
    oo..
    END
    $ clearsky add forest.json june.txt
    12 cells newly covered, 0 reopened
    2026-06-20: 12 of 15 cells covered, 3 outstanding
    $ clearsky map forest.json
    .ooooo
    ooo##o
    o#oo..
    $ clearsky strips forest.json --width 2
    column,row,width,height,outstanding
    1,2,1,1,1
    3,1,2,1,2

By July 2 the first scene is too old. One more pass then finishes the order.

    $ clearsky advance forest.json 2026-07-02
    0 cells newly covered, 5 reopened
    2026-07-02: 7 of 15 cells covered, 8 outstanding
    $ printf '%s\n' 'scene west-2 2026-07-03 0 0' ooooo ooooo ooxxx | clearsky add forest.json -
    8 cells newly covered, 0 reopened
    2026-07-03: complete, 15 cells covered by 2 scenes
    taken,scene
    2026-06-20,east-1
    2026-07-03,west-2

## Strips long enough to request

`strips --min-height N` lengthens each strip that's under N rows. It keeps its columns and its top
row, and runs on to the south. If that would pass the last row of the region's drawing, it ends on that
row and starts further north. If the drawing has fewer than N rows, it starts at row 0 and runs past
the last. The order above is complete and has no strips, so start a second one from the same files:

    $ clearsky new wet.json region.txt
    No scenes yet: 0 of 15 cells covered, 15 outstanding
    $ clearsky add wet.json june.txt
    12 cells newly covered, 0 reopened
    2026-06-20: 12 of 15 cells covered, 3 outstanding
    $ clearsky strips wet.json --width 2 --min-height 2
    column,row,width,height,outstanding
    1,1,1,2,1
    3,1,2,2,2

The added rows may hold covered or unordered cells, and two strips may share those. But no outstanding
cell is requested twice. If lengthening a strip would take in another's, the two are joined into one,
along with any between them, and that's lengthened if it's still short. It stays within `--width`.

## Late masks and wrong dates

An open order keeps every scene until it's withdrawn, but its counts, map and strips go by the fresh
ones alone. An `add` completes the order if the kept and the new scenes cover it on any day, past or
present. The earliest such day becomes the order's day, and the delivery is chosen from the scenes
that were fresh then. A completed order keeps only its delivery.

To undo a date that was too late, `withdraw` the scene that had it, if any, and `rewind` the order.
The scenes that are fresh on that day count again. It's refused if the order is complete, or keeps a
scene dated after that day, and then it names the newest one. A date that isn't before the order's
day changes nothing, and nor does any date if the order has no day yet.

## Closing an order on its best day

If a few cells never clear, an open order can be closed with what it has. Its best day is the day, up
to its own, on which the scenes that are fresh then cover the most, or the earliest if several tie.
Suppose that the second order gets no more passes, and its first scene grows too old:

    $ clearsky advance wet.json 2026-07-02
    0 cells newly covered, 5 reopened
    2026-07-02: 7 of 15 cells covered, 8 outstanding
    $ clearsky best wet.json
    2026-06-20: best, 12 of 15 cells covered (80.00%) by 2 scenes, 3 outstanding
    $ clearsky close wet.json --at-least 79.5
    5 cells newly covered, 0 reopened
    2026-06-20: closed, 12 of 15 cells covered (80.00%) by 2 scenes, 3 outstanding
    taken,scene
    2026-06-01,west-1
    2026-06-20,east-1
    $ clearsky resume wet.json
    0 cells newly covered, 5 reopened
    2026-07-02: 7 of 15 cells covered, 8 outstanding

The share is rounded down. `close` is refused if that's below `--at-least`, which is from 0 to 100
with at most two decimals, or if the order is complete or closed. Both `close` and `best` are refused
if no day has a covered cell.

While an order is closed, `status`, `map` and `deliver` show its best day, and `strips`, `add`,
`advance`, `rewind` and `withdraw` are refused. `resume` gives it back its day and all its scenes.

## Commands

| Command | What it does |
|-|-|
| `new ORDER REGION [--days 30]` | Starts an order in a new file. |
| `add ORDER SCENES...` | Feeds in scenes, and completes the order or moves it on to the newest one's day. |
| `advance ORDER DATE` | Moves the order on to a day that had no pass. |
| `rewind ORDER DATE` | Sets an open order's day back, after a wrong date. |
| `withdraw ORDER SCENE` | Takes a scene out of an open order, however old, so that a corrected one can be added. |
| `best ORDER` | Prints the status that closing would give, or a closed or completed order's own. It saves nothing. |
| `close ORDER [--at-least PERCENT]` | Closes an open order on its best day, and lists its delivery. |
| `resume ORDER` | Opens a closed order again, just as it was. |
| `status ORDER`, `map ORDER` | Count or draw the covered (`o`) and outstanding (`#`) cells. |
| `strips ORDER [--width 10] [--bridge 0] [--min-height 1] [--on DATE]` | Lists north-south strips to request, as CSV. `--bridge` runs a strip on through that many rows with no gap. `--min-height` lengthens shorter strips to that many rows. `--on` includes what will have reopened by then, and saves nothing. It's refused for a date before an open order's day. |
| `deliver ORDER` | Lists a completed or closed order's delivery as CSV. |

`-` reads a region or scenes from standard input. The exit code is 1 if the command was refused, 2
for a wrong command line or a file that can't be read or written, and 3 if the output was lost.
If the output's reader has gone, as after `| head`, the command is done and ends quietly by SIGPIPE,
which a shell shows as 141.

## Limits

- A wrong date or mask that completes an order can't be undone, since no command changes a completed
  order. It has also dropped the scenes that it doesn't deliver, so keep the files that you feed in.
  To try a feed first, add it to a copy of the order's file.
- The last day of the span counts, so pictures from June 1 and July 1 fit together. For the stricter
  reading, start the order with `--days 29`.
- No scene can be left out of a delivery, but it isn't always the smallest possible set.
- The order's file has no checksum. An `x` that's turned into an `o` there counts as clear, and can
  complete the order.
- A drawing doesn't state its size, so a file that's cut off after a row reads as a smaller drawing.
  That orders or covers fewer cells, with no warning.
- No comment or blank line can come between a drawing's rows, or between a header and its mask.
- A release from before `close` refuses a closed order's file, until the order is resumed.

## What's proved, and what's tested

A scene is fresh from the day that it was taken until the order's span (`--days`) has passed, and that
last day counts. An order's kept scenes are those in its file, fresh or not.

### Proved for every input

- A new order has the region and the span that it was given, and no command changes them. Every
  order has an ordered cell.
- Each ordered cell is counted once, as covered or outstanding. It's covered exactly when a kept
  scene that's fresh on the order's day has an `o` at that place in its mask. A closed order goes by
  its best day.
- An order keeps only scenes that it was fed, and none that's dated after its day. While it's open,
  it loses a scene only by `withdraw`.
- An order is never open while some of its kept scenes cover it and fit its span. A feed completes
  it on the earliest day on which the kept and the fed scenes cover it.
- Only `rewind` and completion move an order's day back, though a closed order shows its best day. If
  a feed moves an order on and leaves it open, the new day is that of one of the feed's scenes.
- Rewinding is refused exactly when the order is complete or closed, or keeps a scene dated after
  the given date. Otherwise the order goes back to that date, if it's earlier, and keeps its scenes.
- No two kept scenes have the same name, so withdrawing takes out exactly one. If a feed is well
  formed and has no date in the future, an open order refuses it exactly when two different scenes,
  kept or fed, share a name.
- A completed order's scenes show every ordered cell clear, and any two of them fit the time span.
  None of them could be left out. The delivery has one line for each, oldest first, and no others.
- An order is closed on the earliest of the days that cover the most, and never after its own day.
  Closing is refused exactly when the order is complete or closed, no day has a covered cell, or the
  best day's share, rounded down, is below `--at-least`.
- A closed order's delivery fits the span, and shows clear just the ordered cells that are covered on
  its best day. Its status line gives that day's covered and outstanding counts. No set of its kept
  scenes that fits the span covers more, and none of the delivery could be left out. It's listed like
  a completed order's.
- Only `close` closes an order, and only `resume` changes a closed one. Neither changes anything
  else about it. A closed order isn't complete, and its status line says "closed".
- No command changes a completed order, and `status`, `best`, `map`, `strips` and `deliver` save
  nothing.
- An order reads back from its JSON as it was saved.
- Each outstanding cell of an open order is in exactly one strip, and no strip is wider than
  `--width`. Before a strip is lengthened, each of its four edges has an outstanding cell.
- The `outstanding` column counts those cells in each strip. It adds up to the count that `status`
  prints, or with `--on`, to the count that it would print on that day. An open order's strips are
  never listed for any day but the one given with `--on`, and it refuses that date exactly when it's
  before the order's day.
- No strip is shorter than `--min-height` or starts above row 0. A short one is lengthened as in
  "Strips long enough to request". With a height of 1, none is lengthened or joined.
- If every strip can be lengthened without taking in another's outstanding cell, none is joined. If
  even one can't, the rules above still hold, but it's only tested that just the right strips are
  joined and the rest are left alone.

### Where the proofs stop

- They start from the region, scenes and options that were read. Of the input files, it's only
  proved that an accepted region or mask is a rectangle of its own marks, and that a region has at
  least one `#`. It's also proved that an accepted file of scenes has at least one, that each has the
  name, column and row of a header in that file, and that row N of its mask is the line N + 1 below
  that header. It's only tested that no row or scene is left out.
- They end before the order's file is written and the output is printed.
- They cover the calls that return, and don't rule out a panic or running out of memory.

### Checked at run time

- An order's file is checked each time that it's loaded, and is never repaired. It's refused if it has
  no ordered cell, a misshapen region or mask, two scenes with one name or one dated after its day. So
  is an open order whose scenes cover it on a past day, and a completed one with a scene that's too
  old or redundant, and a closed one whose delivery couldn't have been offered on its best day. Damage
  that leaves a possible order isn't noticed.
- The masks in each feed are checked to be rectangles of `o`, `x` and `.`.

### Only tested

- The input files are read as they were written or else refused, as for text after a carriage return.
- Each command passes on its arguments, saves its change, prints its text and gives the right exit
  code. A date in the future is refused.
- The map, the rest of the status line, and the lines about skipped and kept scenes and changed cells
  agree with a model. A refused `rewind` names the newest scene, as in the model.
- PERCENT is read and the share is printed correctly, and so is the line that `best` prints. A closed
  order has no strips, and its refusals say that it's closed.
- The time for a long backlog, or to find its best day, doesn't grow as its days times its cells.
  Choosing a delivery from many masks takes under five times as long as `status`. slow/choosing.py
  tries that on 25 million cells, and has to be run by hand.
- The delivery is chosen from all the fresh scenes, and prefers wide ones and then newer ones. The
  choice is compared with a model.
- Neighboring outstanding cells share a strip, and `--bridge` runs one on through rows with no gap.
  The strips start in the right columns, and are listed in the right order.
- The order's file survives a kill, a power loss, a failing disk and two commands at once.
- The examples on this page print what's shown.

## Time and memory

An open order's file grows by about a byte for each cell of each mask, and every command takes longer
as it grows. [COSTS.md](COSTS.md) has the times and the peaks of memory that were measured.

To pick a machine's memory, add up these. The sum is enough for any command, whether the order is
young, old, closed or complete.

| For | Allow |
|-|-|
| The order's file, and any files given to `add` | 3.5 times their size, or 2.5 if the command saves nothing |
| Each cell of the region's drawing, ordered or not | 25 bytes |
| Each scene | 400 bytes |
| Each row of a mask | 100 bytes |
| Each row of the region | 200 bytes |
| Each strip that `strips` lists | 50 bytes |
| The program itself | 10 MB |

So a young order's memory goes by its region, and an old one's by its file. Size the machine for the
file that the order will grow to.

## Finding your way in the code

Start with src/main.stet, which has the commands, and src/order.stet, which has an order and its
claims. Each file in src/ begins by saying what it's for. The tests of the commands, their helpers and
their model are in src/commands/, and the scripts in test/ try the built program. NOTES.md has the
rules that must always hold. To check a change, run `stet prove --thorough` and then
`stet test --thorough --scripts`.
