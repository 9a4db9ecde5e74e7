# Reviews

## 2027-01-07, at a82f3fd
One bug was found, and it's about time. I saw no wrong answer, lost data or panic.

### Bug: choosing a delivery takes minutes on a large order in a wet season
The input is an order of README.md's size, 25 million cells, with the default span. It has three passes
a day for 31 days, each clear over a twelfth of the region. This writes it (2.3 GB):

    import random
    r = random.Random(1)
    open("region", "w").write(("#" * 5000 + "\n") * 5000)
    with open("feed", "w") as f:
        for i in range(93):
            f.write(f"scene s{i} 2026-07-{i // 3 + 1:02} 0 0\n")
            for _ in range(100):
                f.write(("".join(r.choice("oxxxxxxxxxxx") * 50 for _ in range(100)) + "\n") * 50)

After `new order region`, each of these ran alone, from `stet build`:

| Command | Time |
|-|-|
| `add order feed`, which leaves 12,500 cells outstanding | 14 s |
| `status order` | 7 s |
| `best order` (99.95% by 67 scenes) | **114 s** |
| `close order` | **113 s** |
| in place of closing, `add` of one scene that clears the last cells | **100 s** |

The answers agree with each other, but should take seconds. A short Python script read the same order's
file in 14 s, and chose 67 scenes with the same cover and preferences in 8 s more. README.md leads a user
to expect five times as long as `status`, and gives no cost for an `add` that completes an order.

A longer span does it too. With `--days 90` and 91 daily masks of that size, 15% clear, the `add` that
completed the order took 199 s. On a million cells with `--days 365` and 365 masks, 3% clear, `best` took
63 s and `status` 1.4 s.

### For the owner to decide
1. **`--min-height` can change a strip that the ticket says is listed as it is.** For the region with
   rows `#..`, `...`, `###`, `###`, `###`, `strips` lists `0,0,1,1,1` and `0,2,3,3,9`. With
   `--min-height 3` the ticket gives `0,0,1,3,2` and `0,2,3,3,9`, which request one cell twice. The
   program lists `0,0,3,5,10`. This is NOTES.md's open question. On 500 by 500 cells with round clouds,
   `--min-height 10` changed 5 of the 238 tall strips, and the area requested was within 0.2% of the
   ticket's.
2. **A wrong date or mask that completes an order can't be undone.** For `####`, add `west` (June 1, `oo`
   at column 0) and `real` (August 1, `ooox`). Then add `oo` at column 2 with August 2 typed as June 2.
   The order completes on June 2 with pictures that are really two months apart, `real` is dropped from
   the file with no line, and `withdraw` is refused. The spec wants completed orders to stay so. Should
   there be a way to try an `add` without saving it?
3. **A feed with no scene succeeds.** An empty file or pipe, as after a failed download, prints "0 cells
   newly covered" and exits with 0. So does a feed that starts with a comment and ends its lines with
   U+2028, though it has a scene. Should it be refused?

The limits that the owner has already accepted (no checksum, no stated size for a drawing, and a
delivery that isn't the smallest) aren't listed again.

### What else was tried
- 1,000 random histories of up to 25 commands, against a separate model of the days, map, refusals,
  delivery, best day and strips. With no clash, `--min-height` always gave just what the ticket says.
- The edges of `--min-height`, `--width`, `--bridge`, `--at-least`, positions and dates, from the year 0
  to the day after tomorrow.
- Byte-order marks, CR LF, odd spaces, the same feed twice, and the order's file or map as input.
- An order's file that's empty, cut short, a pipe, or reached through a link, and odd file names.
- 100 `add`s at once, half through a link, and 60 with a kill at a random moment. None damaged the file,
  and no finished `add` was lost.
- 3,000 files in one feed, 490,000 scenes in one order, an order's file of 4.7 GB, and strips on regions
  a million rows tall or a million columns wide.

## 2027-01-07, a second review, at 9661007
This one looked where the first didn't, and used the program from `stet release`. I saw no wrong answer,
lost data or panic. One small bug was found, about memory. The bug above is still there, and a release
doesn't help: on the same input, `best` took 121 s and `status` 10 s.

### Bug: an order with few masks takes 10 to 26 times its file's size in memory
README.md says that "memory is a little over twice its size to look at an order, and over three times to
change it". That held for the order with 93 masks, but not for a young one. This writes one with a
single pass, over a tenth of the region:

    n = 5000
    open("region", "w").write(("#" * n + "\n") * n)
    open("feed", "w").write("scene b 2026-06-02 0 0\n" + ("o" * (n // 10) + "\n") * n)

After `new order region` and `add order feed`, the peak resident memory was:

| | `n = 5000` | `n = 20000` |
|-|-|-|
| The order's file | 28 MB | 440 MB |
| What README.md gives for a look | about 60 MB | about 1 GB |
| `status` | 286 MB | 4.5 GB |
| `best` | 684 MB | 10.8 GB |
| `close` | 739 MB | 11.7 GB |
| `status`, once it's closed | 536 MB | 8.5 GB |

The answers were right, and took at most 8 s. But someone who picks a machine by README.md could run out
of memory. An order of 1.5 million scenes of 5 by 5 cells took seven times its 176 MB for `status`.

### For the owner to decide
1. **A mask whose first row is blanked or commented out moves up a row, with no warning.** For a region of
   three rows of `##`, add the lines `scene a 2026-06-01 0 0`, `// xx`, `oo`, `xx`. Row 0 is then
   covered, though it was drawn as cloud, and row 1 isn't. The same slip in a middle row is refused.
   README.md allows a comment or a blank line there. Should a mask have to start right below its header?
2. **`strips --on` with a date before the order's day lists today's strips, with no warning.** For `####`
   with `oo` taken on 2026-06-01, `--on 2026-07-05` lists `0,0,4,1,4`. With the year typed as 2025, it
   lists `2,0,2,1,2` and exits with 0, so the cells that will reopen aren't requested. `advance` ignores
   such a date too, but prints the order's day. NOTES.md gives this rule. Should the date be refused?

### What else was tried
- About 3,000 random histories, with 42,000 commands, against a separate model of all that a change
  prints: the "Skipped" and "Kept" lines, the counts, the share, and just which scenes are delivered.
- 1,900 of those began with a file that one of five earlier versions wrote, from 8ba3e21 on. Each opened,
  with the same status, map, strips and delivery. `resume` gave back the same bytes as before `close`, and
  e72b3f5 refused a closed order and read it once it was resumed, as README.md says.
- 6,000 random `strips --min-height` with `--on`, `--width` and `--bridge`. In 2,256 the strips clashed,
  and they were always joined just as NOTES.md says.
- 1,760 commands on one order, 24 at a time, mixing `add`, `withdraw`, `close` and `resume` with those that
  only read. Also 30 `new`s of one name. Nothing was lost, and no reader saw a damaged file.
- An order that's replaced, overwritten, renamed, removed or relinked during a change, and a suspended
  command that holds the lock. Ctrl-C during a save left the order whole, and a hidden partial copy that
  the next change removed.
- Signals during a feed, a pipe that stalls for two minutes, closed standard streams, a limit on file size,
  dangling and hard links, a 255-byte file name, and the file's owner and mode.
- Feeds in UTF-16, gzipped or padded with zeros, swapped arguments, and orders' files edited by hand.
