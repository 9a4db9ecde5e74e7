# Notes

## Open questions about the spec
- **Does "within thirty days" include the thirtieth?** We assume so: pictures from June 1 and July 1
  fit together. An order made with `--days 29` has the stricter reading.
- **May a late scene complete an order with pictures that were already dropped?** We assume not.
  What's dropped is gone, so a late scene only counts together with what the order still holds.
- **How small is "a small set of scenes"?** We take it to mean that none of them can be left out. It
  isn't always the smallest possible set, which can take far too long to find.

## Rules that must always hold
1. Every ordered cell is counted exactly once, as covered or as outstanding.
2. A cell is covered exactly when a picture that's still fresh shows it clear. Cloud never counts.
3. An order completes only when clear pictures of all its cells fit the allowed time span.
4. A completed order stays complete, and its scenes never change.
5. The scenes that are delivered cover the whole order, and none of them is redundant.
6. Every outstanding cell is in exactly one strip, and no strip is wider than was asked for.
7. A command changes the saved order completely or not at all, even if it's killed or another runs
   beside it.
