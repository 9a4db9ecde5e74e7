# Notes

## Open questions about the spec
None.

## Rules that must always hold
1. Every ordered cell is counted exactly once, as covered or as outstanding.
2. A cell is covered exactly when a picture that's still fresh shows it clear. Cloud never counts,
   and nor does a picture that's too old on the order's day. A closed order goes by its best day.
3. An order completes only when clear pictures of all its cells fit the allowed time span.
4. No command changes a completed order.
5. A completed order's delivery covers the whole order, and no delivery has a redundant scene.
6. Every outstanding cell of an open order is in exactly one strip, and no strip is wider than was
   asked for. A closed order has no strips.
7. A command changes the saved order completely or not at all, even if it's killed or another runs
   beside it.
8. An order's region and span never change, and only `rewind` and completion move its day back.
   Closing may move the day that's shown back, until the order is resumed.
9. An order has an ordered cell, and the scenes that it holds have different names.
10. The delivery names exactly the completed order's scenes, or those chosen when it was closed.
11. Every strip has a gap, and the strips' `outstanding` column adds up to the count in `status`, or
    with `--on`, to the count that it would give on that day.
12. A region or a mask is read just as it looks, or else refused. Every row of a mask counts where it
    was drawn, so a mask starts on the line right below its header.
13. An order is never open while scenes that it was fed, and that weren't withdrawn, cover it within
    its span, in whatever order they came.
14. A closed order's delivery fits the span and shows clear exactly the ordered cells counted as
    covered, and no set of its kept scenes that fits the span covers more.
15. Only `resume` changes a closed order, and it leaves the order exactly as it was before closing.
16. A closed order is never called complete, and an order never closes by itself.
17. No listed strip is shorter than `--min-height`, or starts above row 0.
18. Without `--min-height`, or with 1, no strip is lengthened or joined to another.
19. A refused command saves nothing.
20. The same order always gets the same delivery, from one release to the next.

## Other rules that a user would notice
- An order's day comes from its commands, and not from the calendar. An earlier date for `advance`
  changes nothing.
- `add` and `advance` refuse a date after tomorrow in UTC. `rewind` and `strips --on` take such a date.
- `rewind` is refused on a completed order even for a date that isn't before its day.
- The scenes of a feed that are dated after the day of completion are each reported as skipped. Kept
  scenes that aren't delivered go without a line.
- A delivery is chosen by picking the scene that clears the most of what's left, until none clears
  any. A tie goes to the newer scene, and then to the one that was added first. Picks that the others
  make redundant are then dropped, last pick first.
- A scene that repeats a kept one is skipped with a line that says so.
- "Kept NAME: it's too old to count today" is printed for a new scene that was already too old on the
  order's day before the feed, unless the feed completes the order. A scene that its own feed ages
  gets no line.
- One malformed scene refuses the whole `add`. So does, in an open order, a different scene with the
  name of one that's kept, however old, or in the same feed. A name is free again once its scene is
  withdrawn.
- A file with no scene counts as a malformed scene on its line 1, even for a completed order.
  Standard input is read only once, so a second `-` is such a file.
- A scene's name starts with an ASCII letter or digit, and has only those and `_ - . :`.
- A region needs an ordered cell. The rows of a region, or of one mask, are all the same length.
  Spaces can't stand for cells: a drawing may be indented as a whole, and spaces after a row are
  ignored.
- Spaces or more carriage returns after a carriage return don't count as text, and are ignored.
- Every command refuses an order's file that breaks one of these rules, as one that was edited by hand
  may. None tries to repair it.
- "Newly covered" and "reopened" compare before and after the command, so a cell that ages out and
  is covered again in the same feed is in neither.
- Strips are listed from west to east by track, and from north to south within a track. They may
  include covered or unordered cells between their gaps, and in the rows that lengthen them.
- A strip that's shorter than `--min-height` keeps its columns and runs on to the south. If that would
  pass the drawing's last row, even one with no ordered cell, it ends there and starts further north.
  It only runs past that row if it starts at row 0.
- If those added rows would hold an outstanding cell, the strip is joined with the one that has that
  cell, and with any between them in its track. The joined strip is the smallest that holds them all,
  and is lengthened in the same way if it's still short. Strips are taken from north to south, and each
  joins those to its south first. Strips that share only covered or unordered cells aren't joined.
- PERCENT is digits, and then perhaps a point and one or two more. So `.5`, `99.`, `99.500`, `+99`
  and `99%` are wrong command lines.
- If `add` or `advance` on a closed order also has a malformed scene or a date in the future, the
  refusal gives both reasons. A scene file that can't be read still exits with 2.
