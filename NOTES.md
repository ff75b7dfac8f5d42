# Notes

## Open questions about the spec
None.

## Rules that must always hold
1. No part of a flood's cost is recovered twice. What the pool retains is never negative, and with what
   the members and each reinsurer pay it adds exactly to the cost. No reinsurer is credited with more
   than its contract promises.
2. The true chance of exhausting the reserves, under an offer, a stack or no cover, and with any
   deductible, lies between the two bounds that are reported. Probability beyond the end of the grid is
   always counted against the pool.
3. An offer, a stack or the pool alone passes only when its pessimistic bound meets the target, and the
   closing lines never call one safe unless its own row says "passes".
4. If any offer or stack passes, the report names one that passes, and none that passes is cheaper.
5. Each file is either refused, or every line after its header that isn't empty counts as one flood or
   one offer, even if it repeats a flood. A flood counts at the rate and cost in its cells.
6. Skipping work on a stack never changes the report. Each row has the bounds and grid step that it
   would if every stack were refined in full, and the same stacks have rows.

## Other rules
### The report
- The "(no cover)" row isn't an offer. A pool that passes with no cover is still told the cheapest
  passing offer or stack, and that it needs none. That row has no effect on which stacks are judged or
  shown.
- The report points out each undecided offer or stack that could be the cheapest, and says whether a
  higher `--max-cells` may decide it. One whose optimistic bound equals the target can never pass, and
  isn't pointed out. Nor is one that costs as much as the choice.
- Chances have nine decimal places, and a target has to be below 1, since 1 was probably meant as 1%.
- Any risk at all keeps an offer from meeting a target of 0. That includes a positive rate that's too
  small for a float, such as 1e-400, which counts as the smallest float.

### Stacks
- A layer with a limit of 0 overlaps nothing. An offer that pays nothing still makes stacks, and they
  count toward the limit of 10,000, as do those that cost too much to be judged.

### The files
- A catalog with no floods is refused. An offers file with no offers is allowed, and gives the row for
  the pool alone.
- Column names may be in any order and any case, and ordinary spaces around a cell are ignored. A column
  with no name counts as one of the catalog's other columns.
- An amount is never rounded. A third decimal place is refused even if it's 0, since 250.000 may mean
  250,000, and that goes for `--reserves` and `--deductible` too. In a file, an amount is also refused
  if it has an exponent, a thousands separator, or a no-break space or an invisible character beside it.
- A lone CR inside quotes counts as a line end, so that cell is refused.
- A quote that's left open at a line's end is reported before a bad value or a missing column, even on
  an earlier line. A row that isn't valid CSV, or has more or fewer cells than the header, is refused
  for that, even if its cost also looks split.

### Names
- The rules on names go by how they look in the report. Invisible characters, the kind of space and how
  an accent was typed make no difference, but case does. A name can't be blank or "(no cover)". The
  closing lines spell a name as its row does.
- The rule on a plus sign that stands alone also holds at either end of a name, and for an offer that's
  in no stack.
