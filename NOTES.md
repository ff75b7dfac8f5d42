# Notes

## Open questions about the spec
None.

## Rules that must always hold
1. No part of a flood's cost is recovered twice. What the pool retains is never negative, and with what
   the members and each reinsurer pay it adds exactly to the cost. No reinsurer is credited with more
   than its contract promises.
2. The true chance of exhausting the reserves, under an offer, a stack or no cover, and with any
   deductible, lies between the two bounds that are reported.
3. Probability beyond the end of the grid is always counted against the pool.
4. An offer or a stack passes only when its pessimistic bound meets the target.
5. What the report names passes, and no offer or stack that passes is cheaper. If any passes, one is
   named.
6. Each file is either refused, or every line after its header that isn't empty counts as one flood or
   one offer. A flood counts at the rate and cost in its cells.
7. The closing lines never call an offer, a stack or the pool alone safe unless its own row says
   "passes".
8. Skipping work on a stack never changes the report. Each row has the bounds and grid step that it
   would if every stack were refined in full, and the same stacks have rows.

## Other rules
- The premium is paid out of the reserves, and losses that equal what's left exhaust them.
- The members pay the deductible on every flood, or its whole cost if that's less, under every offer and
  stack and with no cover. Retentions are still measured from the bottom of the whole cost.
- A layer that starts below the deductible is credited only for its part above it, and is neither
  refused nor pointed out. The offer keeps its premium, its row and its stacks. Its share of that
  part is rounded down to a cent.
- "Cheapest" means the lowest premium, not the premium less expected recoveries.
- A contract applies to each flood separately, however many there are in the year. An offers file with a
  column for a yearly cap or a reinstatement is refused.
- Between passing offers and stacks with the same premium, the one with the lower pessimistic bound is
  chosen, then a single offer before a stack, and then the earlier offer or the first in stack order.
- Whether offers may be stacked goes by their terms alone. Shares that add to more than 1 rule a stack
  out even where no flood in the catalog reaches.
- A layer with a limit of 0 overlaps nothing. An offer that pays nothing still makes stacks, and they
  count toward the limit of 10,000, as do those that cost too much to be bracketed.
- The "(no cover)" row is for comparison, and isn't an offer. A pool that passes with no cover is still
  told the cheapest passing offer or stack, and that it needs none. The exit code, which stacks are
  bracketed and whether the nearest one is shown all go by the offers and stacks alone.
- The report points out each undecided offer or stack that could be the cheapest, and says whether a
  higher `--max-cells` may decide it. One whose optimistic bound equals the target can never pass, and
  isn't pointed out. Nor is one that costs as much as the choice.
- If nothing passes, the nearest stack has a row even if a single offer came nearer.
- Chances have nine decimal places, and bounds are rounded outward to those. So any risk at all, however
  small, keeps an offer from meeting a target of 0.
- A positive rate that's too small for a float, such as 1e-400, counts as the smallest float, not as 0.
- A target has to be below 1, since 1 was probably meant as 1%.
- A premium that takes all the reserves gives a chance of 1, with no grid.
- A catalog with no floods is refused. An offers file with no offers is allowed, and brackets the pool
  alone.
- Offers need names that look different in the report, and aren't blank or "(no cover)". Invisible
  characters, the kind of space and how an accent was typed make no difference. Case does, and so do
  like-looking letters from different alphabets. The closing lines spell a name as its row does.
- With `--stack` above 1, a plus sign that stands alone in a name is refused by the same rules of
  appearance: at either end of the name too, and even if that offer is in no stack. Only "+" counts, and
  not a sign that looks like it.
- The catalog may have other columns, in any place, subject to README.md's rule on a cost that may be
  split at its comma. A column with no name counts as one.
- A row that isn't valid CSV, or has more or fewer cells than the header, is refused for that, even if
  its cost also looks split.
- A lone CR inside quotes counts as a line end, so that cell is refused. A quote that's left open at a
  line's end is reported before a bad value or a missing column, even on an earlier line.
- A flood that's listed twice is counted twice.
- Column names may be in any order and any case, and ordinary spaces around a cell are ignored. An amount
  in a file is never rounded, and is refused if it has an exponent, a thousands separator, or a no-break
  space or an invisible character beside it.
- A third decimal place in an amount is refused even if it's 0, since 250.000 may mean 250,000. That
  goes for `--reserves` and `--deductible` too.
