# Notes

## Open questions about the spec
None.

## Rules that must always hold
1. **Cells.** Every ordered cell is counted exactly once, as covered or as outstanding. It's covered
   exactly when a picture that's still fresh shows it clear, so cloud never counts, and nor does a
   picture that's too old on the order's day. A closed order goes by its best day.
2. **Orders.** An order has an ordered cell, its region and span never change, and the scenes that it
   keeps have different names.
3. **Days.** Only `rewind` and completion move an order's day back. Closing may move the day that's
   shown back, until the order is resumed.
4. **Completion.** An order completes only when clear pictures of all its cells fit its span. It's
   never open while scenes that it was fed, and that weren't withdrawn, cover it within its span, in
   whatever order they came. No command changes a completed order.
5. **Closing.** An order never closes by itself, and a closed one is never called complete. Only
   `resume` changes a closed order, and it leaves the order exactly as it was before closing.
6. **Deliveries.** A delivery names exactly the completed order's scenes, or those chosen when the
   order was closed. They fit the span, none of them is redundant, and they show clear exactly the
   ordered cells that are counted as covered, which for a completed order is all of them. No set of a
   closed order's kept scenes that fits the span covers more.
7. **Strips.** Every outstanding cell of an open order is in exactly one strip, and every strip has
   one. The `outstanding` column adds up to the count in `status`, or with `--on`, to the count that
   it would give on that day. No strip is wider than `--width`, is shorter than `--min-height` or
   starts above row 0. A closed order has no strips.
8. **Drawings.** A region or a mask is read just as it looks, or else refused. Every row of a mask
   counts where it was drawn, so a mask starts on the line right below its header.
9. **Saving.** A command changes the saved order completely or not at all, even if it's killed or
   another runs beside it. A refused command saves nothing.

## Other rules that a user would notice
- An order's day comes from its commands, and not from the calendar. An earlier date for `advance`
  changes nothing.
- `add` and `advance` refuse a date after tomorrow in UTC. `rewind` and `strips --on` take such a date.
- `rewind` is refused on a completed order even for a date that isn't before its day.
- A delivery is chosen by picking the scene that clears the most of what's left, until none clears
  any. A tie goes to the newer scene, and then to the one that was added first. Picks that the others
  make redundant are then dropped, last pick first.
- `add` prints a "Skipped" line for each scene that repeats a kept one, and for each that's dated after
  the day of completion. Kept scenes that aren't delivered go without a line.
- "Kept NAME: it's too old to count today" is printed for a new scene that was already too old on the
  order's day before the feed, unless the feed completes the order. A scene that its own feed ages
  gets no line.
- "Newly covered" and "reopened" compare before and after the command, so a cell that ages out and
  is covered again in the same feed is in neither.
- One malformed scene refuses the whole `add`. So does, in an open order, a different scene with the
  name of one that's kept, however old, or in the same feed. A name is free again once its scene is
  withdrawn.
- A file with no scene counts as a malformed scene on its line 1, even for a completed order.
  Standard input is read only once, so a second `-` is such a file.
- If `add` or `advance` on a closed order also has a malformed scene or a date in the future, the
  refusal gives both reasons. A scene file that can't be read still exits with 2.
- A scene's name starts with an ASCII letter or digit, and has only those and `_ - . :`.
- The rows of a region, or of one mask, are all the same length. Spaces can't stand for cells, and
  those after a row are ignored. So are spaces or more carriage returns after a carriage return.
- Strips are listed from west to east by track, and from north to south within a track. They may
  include covered or unordered cells between their gaps.
- A joined strip is the smallest that holds all the strips that were joined. Strips are taken from
  north to south, and each joins those to its south first.
- PERCENT is digits, and then perhaps a point and one or two more. So `.5`, `99.`, `99.500`, `+99`
  and `99%` are wrong command lines.
