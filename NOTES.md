# Notes

## Open questions about the spec
- **Should a scene that its own feed ages get a "Kept" line?** We assume not, as it had no "Skipped"
  line before. So feeding June 1 and August 1 together to a new order says nothing about June 1.

## Rules that must always hold
1. Every ordered cell is counted exactly once, as covered or as outstanding.
2. A cell is covered exactly when a picture that's still fresh shows it clear. Cloud never counts,
   and nor does a picture that's too old on the order's day.
3. An order completes only when clear pictures of all its cells fit the allowed time span.
4. No command changes a completed order.
5. The scenes that are delivered cover the whole order, and none of them is redundant.
6. Every outstanding cell is in exactly one strip, and no strip is wider than was asked for.
7. A command changes the saved order completely or not at all, even if it's killed or another runs
   beside it.
8. An order's region and span never change, and only `rewind` and completion move its day back.
9. An order has an ordered cell, and the scenes that it holds have different names.
10. The delivery names exactly the completed order's scenes.
11. Every strip has a gap, and the strips' `outstanding` column adds up to the count in `status`.
12. A region or a mask is read just as it looks, or else refused.
13. An order is never open while scenes that it was fed, and that weren't withdrawn, cover it within
    its span, in whatever order they came.

## Other rules that a user would notice
- An order's day comes from its commands, and not from the calendar. An earlier date for `advance` or
  `strips --on` changes nothing.
- `add` and `advance` refuse a date after tomorrow in UTC. `rewind` and `strips --on` take any date.
- `rewind` is refused on a completed order even for a date that isn't before its day.
- The scenes of a feed that are dated after the day of completion are each reported as skipped. Kept
  scenes that aren't delivered go without a line.
- A scene that repeats a kept one is skipped with a line that says so.
- "Kept NAME: it's too old to count today" is printed for a new scene that was already too old on the
  order's day before the feed, unless the feed completes the order.
- One malformed scene refuses the whole `add`. So does, in an open order, a different scene with the
  name of one that's kept, however old, or in the same feed. A name is free again once its scene is
  withdrawn.
- A scene's name starts with an ASCII letter or digit, and has only those and `_ - . :`.
- A region needs an ordered cell. The rows of a region, or of one mask, are all the same length.
  Spaces can't stand for cells: a drawing may be indented as a whole, and spaces after a row are
  ignored.
- Spaces or more carriage returns after a carriage return don't count as text, and are ignored.
- Every command refuses an order's file that breaks one of these rules, as one that was edited by hand
  may. None tries to repair it.
- "Newly covered" and "reopened" compare before and after the command, so a cell that ages out and
  is covered again in the same feed is in neither.
- Strips are listed from west to east by track, and from north to south within a track. They may
  include covered or unordered cells between their gaps.
