# Flood Pool Loss Bounds

`floodpool` brackets an insurance pool's chance of exhausting its reserves in a year, under each
offer of reinsurance, and names the cheapest offer, or stack of offers, that meets the pool's safety
target.

## Running it
It needs Linux with the GNU C library, and a C compiler to build. Keep the folder
`floodpool.foreign`, which holds the C code, beside the program.

    stet release -o out/floodpool
    out/floodpool example/floods.csv example/offers.csv --reserves 8000000 --target 0.005

```text
Catalog:  8 floods
Reserves: 8,000,000.00
Target:   at most a 0.005000000 chance of exhausting the reserves in a year

Offer            Premium   Optimistic  Pessimistic  Grid step  Verdict
(no cover)          0.00  0.016891382  0.016974517  10,000.00  fails
Thin layer    210,000.00  0.005302913  0.005350169  10,000.00  fails
Half share    395,000.00  0.004573996  0.004575044  10,000.00  passes
Harbor layer  340,000.00  0.002039722  0.002043643  10,000.00  passes
Deep layer    520,000.00  0.000512080  0.000513677  10,000.00  passes
Full tower    780,000.00  0.000000993  0.000001176  10,000.00  passes

The cheapest offer that passes is "Harbor layer", at 340,000.00.
```

The true chance is between the optimistic and the pessimistic bound. An offer **passes** if the
pessimistic bound is at most the target, **fails** if the optimistic one is above it, and is otherwise
**undecided**, which doesn't count as passing.

The target is a chance and not a percentage, so 0.5% is written 0.005. One of 0.1 or more gets a warning.

The exit code is 0 if an offer or a stack passes, 1 if none does, 2 for a bad option or file or too many
stacks, and 3 if the report couldn't be written. A warning is one line on standard error. It's only given
with a report, and never changes the report or the exit code.

## Stacking offers
With `--stack N`, from 1 to 10, the pool may also buy up to N offers together. The default is 1.

    out/floodpool example/floods.csv example/layers.csv --reserves 8000000 --target 0.005 --stack 3

```text
Catalog:  8 floods
Reserves: 8,000,000.00
Target:   at most a 0.005000000 chance of exhausting the reserves in a year
Stacks:   11 of up to 3 offers

Offer                      Premium   Optimistic  Pessimistic  Grid step  Verdict
(no cover)                    0.00  0.016891382  0.016974517  10,000.00  fails
Harbor layer            340,000.00  0.002039722  0.002043643  10,000.00  passes
First                   150,000.00  0.005801489  0.005842448  10,000.00  fails
Second                   95,000.00  0.017054519  0.017113682  10,000.00  fails
Third                    55,000.00  0.017002600  0.017055344  10,000.00  fails
Top                      30,000.00  0.016943118  0.017003847  10,000.00  fails
First + Second + Third  300,000.00  0.002037728  0.002042018  10,000.00  passes

The cheapest offer that passes is "First + Second + Third", at 300,000.00.
```

A **stack** is a set of 2 to N different offers for which both of these are true:
- Their premiums add to less than the reserves.
- On no part of any possible cost do their shares add to more than 1. An offer's layer runs from its
  retention to its retention plus its limit. Layers may touch or leave gaps. So 0.4 and 0.6 of one layer
  may be stacked, but three shares of 0.4 may not.

Each offer in a stack pays what it would pay alone, from the flood's whole cost, rounded down to a cent
by itself. The stack is judged as one offer, at the sum of their premiums. Its name is theirs, in the
file's order, joined by " + ".

The choice is the passing offer or stack with the lowest premium, and then the lower pessimistic bound.
If that's still a tie, a single offer comes before a stack, and stacks go by **stack order**: the lower
premium, then fewer offers, then the file's order at the first offer in which they differ.

The "Stacks:" line counts every stack, but only these get a row, in stack order:
- The chosen one.
- Each undecided one that could be the cheapest.
- If nothing passes, the first with the lowest pessimistic bound.

With N above 1, the run is refused if there are more than 10,000 stacks, or if a plus sign stands alone
as a word in an offer's name. "A+ Re" is fine.

## A deductible
With `--deductible AMOUNT`, the members pay the first AMOUNT of each flood's cost, or the whole cost if
that's less. It's one amount for all of them together, and they pay it for every flood in the year. It's
from 0 up, with at most two decimal places, and may be larger than the reserves. The default is 0.

    out/floodpool example/floods.csv example/offers.csv --reserves 8000000 --target 0.005 \
      --deductible 500000

```text
Catalog:  8 floods
Members:  pay the first 500,000.00 of each flood
Reserves: 8,000,000.00
Target:   at most a 0.005000000 chance of exhausting the reserves in a year

Offer            Premium   Optimistic  Pessimistic  Grid step  Verdict
(no cover)          0.00  0.016379830  0.016379831  10,000.00  fails
Thin layer    210,000.00  0.004625720  0.004625721  10,000.00  passes
Half share    395,000.00  0.004562145  0.004562150  10,000.00  passes
Harbor layer  340,000.00  0.000695506  0.000695507  10,000.00  passes
Deep layer    520,000.00  0.000499943  0.000499956  10,000.00  passes
Full tower    780,000.00  0.000000000  0.000000001  10,000.00  passes

The cheapest offer that passes is "Thin layer", at 210,000.00.
```

The deductible applies to every row, and doesn't count toward `--stack`. A retention is still measured
from the bottom of the flood's whole cost. So with a deductible of 25,000, a flood of 400,000 and all of
a layer of 290,000 above 110,000, the members pay 25,000, the reinsurer pays 290,000, and the pool
retains 85,000.

**If a layer starts below the deductible, only its part above the deductible counts,** since no part of
a cost is recovered twice. The premium stays the same, and such a layer is neither refused nor pointed
out. "Half share" has a retention of 0, so in this report it's credited with half of what each flood
costs above 500,000.

## The files
Both are CSV with a header. Amounts are plain numbers with at most two decimal places.

| File | Column | Meaning |
|-|-|-|
| Catalog | `rate` | How many times a year the flood happens on average, from 0 to 1e12 |
| | `cost` | What it costs each time |
| Offers | `name` | The offer's name in the report |
| | `premium` | Its price for the year, which is paid out of the reserves |
| | `retention` | The part of each flood's cost below the layer |
| | `limit` | The size of the layer |
| | `share` | The fraction of the layer that the reinsurer pays, from 0 to 1 |

For each flood, the reinsurer pays `share × min(max(cost − retention, 0), limit)`, rounded down to a
cent, unless a deductible reaches into the layer. There is no yearly cap. The catalog may have other
columns, and the offers may not.

A cell may be in quotes, but a file is refused if any cell, even in the header, runs over more than one
line. Otherwise two stray quotation marks, such as ditto marks, would hide the rows between them.

A file that doesn't end with a line end is read, with a warning that it may be cut short. **A cut just
after a line end can't be seen,** so check the count on the report's "Catalog:" line, and that each offer
has a row.

Under the header `rate,cost,note`, the row `0.01,250,000` could mean a cost of 250,000 with no note, or
of 250 with the note "000". So a row is refused when all of these are true, ignoring spaces and quotes
around cells:
- The header has a column other than `rate` somewhere after `cost`.
- The cost is just one to three digits.
- The next cell is just three digits, or three digits, a point and more digits. Every kind of space
  around it is ignored, such as a no-break one, and so are invisible characters.

Write the cost without a comma, or with its cents (250.00) if it's right as it stands. **Other stray
commas can still be misread when a row leaves out a cell,** as in `0,01,250000`. That goes for the offers
file too, where `Dear,12,000,300000,1` has a premium of 12, and for a split cost with a word after it, as
in `250,000 USD`, which is read as 250.

Offers need names that look different, but like-looking letters or signs are allowed. So a name with a
Cyrillic "а" or a full-width plus can look like another offer's or a stack's.

## How it works
Floods are taken to arrive independently, as Poisson processes. The pool's part of each is rounded
down, and then up, onto a grid that ends where the reserves less the premium run out. Panjer's
recursion (src/panjer.c, using the C library's `exp` and `fma`) gives the probability of each annual
total on the grid, and all the rest counts as exhaustion. Floating-point error is rounded outward too,
on the assumption that `exp` is as accurate as the GNU C library documents.

The grid starts at up to 1,000 cells, and is refined until the target is decided and the bracket is no
wider than 1% of its upper end or of the target. Refining also stops when no loss needs rounding, when
the bounds are only 0.000000001 apart, or at `--max-cells`, which is 100,000 by default and at most
10,000,000.

A catalog of a million floods and five offers typically takes under a second. Time grows with the cells
times the number of different rounded losses, so an offer very close to the target can take half a
minute at the default limit, and a hundred times that with ten times the cells.

Stacks are bracketed from the cheapest up, and none that costs more than something that passes. A stack's
refining is paused once it fails, or is riskier than something that passes at the same premium. If
nothing passes, it's resumed for those that could still be the nearest. So a stack with a row has had
just the grids that an offer would, and most others take only one or two. On 50,000 floods, 1,474 stacks
take about ten seconds, but those that are all but tied for a row each take as long as an offer. Stacks
are all counted first, which takes a second or two for 20,000 offers, and grows with the square of their
number.

## What's proved, and what's tested
The proofs cover the way from the floods and offers, once they're read, to the call of the C code, and
from that code's answer to the report. These gaps apply to all the rules below:
- Nothing is proved about the C code, so **that the true chance lies between the bounds is only tested.**
- That the files and options are read as they were written is only tested.
- The proofs say which offers are chosen. That the report gives the right name for a stack, and the
  right name and premium in its closing lines, is only tested.
- They say what's true of a run that finishes. That good files always give a report is only tested.

### Proved, for every input
A **cover** here is an offer, a stack that's bracketed, or the pool alone. Its **funds** are the reserves
less its premium.

- **The catalog.** One that's accepted gives as many floods as it has CSV rows. That each row is just
  one line is only tested.
- **Splitting a cost.** What the members, the pool and the reinsurers pay adds exactly to the cost, and
  no part is negative. The members pay the deductible, or the whole cost if that's less. Each reinsurer,
  alone or in a stack, pays what its contract promises for the part above the deductible, rounded down
  to a cent. That's all that it promises, if the deductible is at most its retention.
- **Finding stacks.** Unless the run is refused, every set of offers that the rules allow is found, and
  no other. Each has just its offers' contracts, and the sum of their premiums. That none is counted
  twice, and that the run is refused only above 10,000, are only tested.
- **The grid.** Its cells are exactly the multiples of its step that the pool survives. Whatever losses
  a year brings, rounding them up never hides that they exhaust the funds, and rounding them down never
  makes it seem that they do.
- **The bounds.** Each of a cover's bounds comes from a run of the C code on a grid made for its funds.
  It's all the probability that the run didn't place on the grid, rounded outward. If the premium leaves
  no funds, both bounds are 1.
- **What the C code is given.** It gets what the pool retains of every flood, under that cover and the
  deductible, and nothing else. Only floods whose rate or rounded loss is zero are left out. For the
  pessimistic bound, losses are rounded up and the C code is asked to understate the chance of survival.
  For the optimistic one, they are rounded down and it's asked to overstate it.
- **Adding rates.** Floods that round to the same cell are passed as one, with their rates added. That
  total is never below a plain floating-point sum for the pessimistic bound, or above it for the
  optimistic. That the same goes for the exact sum is only tested.
- **Refining.** Each cover is refined for the pool's target, and its bounds are the tightest that any
  grid tried gave. No grid has more cells than `--max-cells`, and none is tried after one whose bounds
  are 0.000000001 apart. Unless it's paused, a cover is left undecided only if its bounds are that close,
  or its grid step rounds no loss that can happen, or that step is the finest of 1, 2 or 5 times a power
  of ten that fits `--max-cells`. **That a grid with that step was really tried is only tested.**
- **Pausing.** Nothing that has a row is left paused. If there's a choice, a paused stack fails, or costs
  no less and has an optimistic bound above the choice's pessimistic one. If there's none, it fails, and
  its optimistic bound is above another stack's pessimistic one. That a stack is paused promptly, and
  that resuming it tries the same grids as if it had never stopped, are only tested.
- **The choice.** A row says "passes" exactly when its pessimistic bound meets the target. If any offer
  or stack passes, one that passes is chosen. None that passes has a lower premium, and none at the same
  premium has a lower pessimistic bound. An offer whose premium takes all the reserves is never chosen.
  A stack goes unbracketed exactly when it costs more than the choice.
- **The table.** The pool alone has a row, and so does each offer, under its own name. A stack has one if
  it's chosen, or is undecided and could be the cheapest. If nothing passes, so does a stack with the
  lowest pessimistic bound. That no other stack has a row is only tested.
- **The closing lines.** The first announces a choice if there is one, and otherwise says that no offer
  passes. The second says that the pool meets its target with no cover exactly when that row passes.
  What the later lines say is only tested.
- **The command.** The report comes from comparing every flood and offer that was read, and their
  stacks, under the options that were read. Once it's written, the exit code is 0 if an offer or a stack
  passes, and otherwise 1. A refused file, too many stacks or a lost report never gives either code.

### Checked at run time
The program stops with no report unless the C code returns one probability from 0 to 1 for each cell,
those that it rounded down add up to at most 1, and the bounds from all the grids are in order.

### Only tested
- **The C recursion and its rounding.** Single cells are compared with 60-digit values, with and without
  rescaling, including where a large flood reads far back across several rescalings. On generated
  catalogs of three floods that force rescaling, every cell is compared with a slow model, to one part
  in 10^10.
- **The whole bracket.** It's compared with a slow model on generated pools of up to five floods. Some
  take one grid, and others are made to take several, of up to 20,000 cells. The built program is
  compared with 60-digit closed forms, on inputs of up to a million floods and ten million cells.
- **Stacks as a whole.** On up to seven generated offers, the stacks and their order are compared with a
  slow model that tries every set on every cent. On up to five, each stack's bracket is compared with
  the model's chance and with that of one equivalent offer, and the choice with bracketing them all. The
  built program is compared with closed forms, on 50,000 floods and on 10,000 stacks.
- **The work on stacks.** On generated stacks that take several grids, the report is compared with the
  one from refining them all in full, and the grids are counted. The built program is timed on 1,474.
- **A deductible as a whole.** That comparison of up to five offers, their stacks and the pool alone is
  also made with generated deductibles, below, inside and above the layers. The built program is compared
  with a closed form on a million floods.
- **Reading the catalog.** Generated catalogs, with repeated rows and their columns in every order, are
  read back row for row. In each such order, a cost with commas is read as what it means or refused, so
  long as its row has a rate. The rule on a split cost is tried on cells of each shape, and with
  every space and invisible character around them.
- **Stray quotes.** Both files are generated with good and stray quotes, and have to be refused at the
  first bad line, or give one flood or offer for each line.
- **Warnings.** A sample of each file is cut at every byte, and has to be refused or pointed out unless
  the cut is just after a line end. The warning on a target is tried on generated ones.
- **The closing lines as a whole.** Generated reports, with tied premiums and every verdict, are read
  back, and may have no closing line that the table's rows don't bear out.
- **The rest:** reading the options and offers, refusing a lone plus sign, breaking a tie between equal
  bounds, that refining ends and narrows a decided bracket to 1%, and that no grid could bring the bounds
  on a risk closer than 0.000000001. So are the report's heading and layout, a row's premium, optimistic
  bound and step, whether it says "fails" or "undecided", and the advice on `--max-cells`.
