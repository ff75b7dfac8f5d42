# Flood Pool Loss Bounds

A flood insurance pool pays for floods out of its reserves, and a bad year can use them all up. It can
buy reinsurance, under which another insurer pays part of each large flood. `floodpool` tells the pool's
actuary which offer of reinsurance is the cheapest one that makes such a year unlikely enough.

The program doesn't give the chance of such a year as one number. It gives a lower and an upper bound on
it, and only calls an offer safe if even the upper bound is low enough.

## Running it
The program reads two CSV files. The **catalog** lists the floods that could happen, with how many times
a year each happens on average and what it costs. The one in example/floods.csv begins like this:

    flood,rate,cost
    Cloudburst over the old town,1.8,42350.75
    Blocked culvert at Mill Lane,0.9,118900.00

The second file lists the **offers**. Each costs a yearly premium, and pays a share of one **layer** of
every flood's cost. The layer starts at the retention, and the limit is its size. So the first offer in
example/offers.csv pays all of the part of a flood's cost that's between 3,000,000 and 6,000,000:

    name,premium,retention,limit,share
    Thin layer,210000,3000000,3000000,1
    Half share,395000,0,50000000,0.5

You also give the pool's reserves, and its **target**, which is the highest yearly chance of exhausting
them that it accepts. A target is a chance and not a percentage, so 0.5% is written 0.005.

To build the program and try it on those files, run these commands from the top of the project. You need
Linux with the GNU C library, and a C compiler. The build also makes a folder named `floodpool.foreign`,
which has to stay beside the program.

    stet release -o out/floodpool
    out/floodpool example/floods.csv example/offers.csv --reserves 8000000 --target 0.005

```text
Catalog:  8 floods
Reserves: 8,000,000.00
Target:   at most a 0.005000000 chance of exhausting the reserves in a year

Offer            Premium   Optimistic  Pessimistic  Grid step  Verdict
(no cover)          0.00  0.016891382  0.016974517  10,000.00  fails
Thin layer    210,000.00  0.005302913  0.005350169  10,000.00  fails
Half share    395,000.00  0.004573996  0.004575044  10,000.00  passes
Harbor layer  340,000.00  0.002039722  0.002043643  10,000.00  passes
Deep layer    520,000.00  0.000512080  0.000513677  10,000.00  passes
Full tower    780,000.00  0.000000993  0.000001176  10,000.00  passes

The cheapest offer that passes is "Harbor layer", at 340,000.00.
```

The table has a row for the pool with no cover, and one for each offer. The premium is paid out of the
reserves, and a year exhausts them if the pool's own part of its floods comes to at least what's left.
The true chance of that is between the optimistic and the pessimistic bound. To find them, the pool's
part of each flood was rounded down and up to a multiple of the grid step. An offer whose premium takes
all the reserves has a chance of 1, and no step.

An offer **passes** if its pessimistic bound is at most the target, and **fails** if its optimistic bound
is above it. Otherwise it's **undecided**, which doesn't count as passing. The program chooses the passing
offer with the lowest premium. A tie goes to the lower pessimistic bound, and then to the earlier offer.

The exit code is 0 if an offer or a stack of offers passes, and 1 if none does. It's 2 for a bad option or
file or too many stacks, and 3 if the report couldn't be written. A target of 0.1 or more gets a warning.
A warning is one line on standard error. It's only given with a report, and never changes the report or
the exit code.

## The files
Both files are CSV with a header. Amounts are plain numbers with at most two decimal places.

| File | Column | Meaning |
|-|-|-|
| Catalog | `rate` | How many times a year the flood happens on average, from 0 to 1e12 |
| | `cost` | What it costs each time |
| Offers | `name` | The offer's name in the report |
| | `premium` | Its price for the year, which is paid out of the reserves |
| | `retention` | The part of each flood's cost below the layer |
| | `limit` | The size of the layer |
| | `share` | The fraction of the layer that the reinsurer pays, from 0 to 1 |

For each flood, the reinsurer pays `share × min(max(cost − retention, 0), limit)`, rounded down to a
cent. It does so however many floods the year has, since there is no yearly cap. The catalog may have
other columns, and the offers may not.

### Slips that it catches, and ones that it can't
A cell may be in quotes, but a file is refused if any cell, even in the header, runs over more than one
line. Otherwise two stray quotation marks, such as ditto marks, would hide the rows between them.

A file that doesn't end with a line end is read, with a warning that it may be cut short. **A cut just
after a line end can't be seen,** so check the count on the report's "Catalog:" line, and that each offer
has a row.

Under the header `rate,cost,note`, the row `0.01,250,000` could mean a cost of 250,000 with no note, or
of 250 with the note "000". So a row is refused when all of these are true, ignoring spaces and quotes
around cells:
- The header has a column other than `rate` somewhere after `cost`.
- The cost is just one to three digits.
- The next cell is just three digits, or three digits, a point and more digits. Every kind of space
  around it is ignored, such as a no-break one, and so are invisible characters.

Write the cost without a comma, or with its cents (250.00) if it's right as it stands. **Other stray
commas can still be misread when a row leaves out a cell,** as in `0,01,250000`. That goes for the offers
file too, where `Dear,12,000,300000,1` has a premium of 12, and for a split cost with a word after it, as
in `250,000 USD`, which is read as 250.

Offers need names that look different, but like-looking letters or signs are allowed. So a name with a
Cyrillic "а" or a full-width plus can look like another offer's or a stack's.

## Buying several offers together
With `--stack N`, from 1 to 10, the pool may also buy up to N offers together, which is called a
**stack**. The default is 1.

    out/floodpool example/floods.csv example/layers.csv --reserves 8000000 --target 0.005 --stack 3

```text
Catalog:  8 floods
Reserves: 8,000,000.00
Target:   at most a 0.005000000 chance of exhausting the reserves in a year
Stacks:   11 of up to 3 offers

Offer                      Premium   Optimistic  Pessimistic  Grid step  Verdict
(no cover)                    0.00  0.016891382  0.016974517  10,000.00  fails
Harbor layer            340,000.00  0.002039722  0.002043643  10,000.00  passes
First                   150,000.00  0.005801489  0.005842448  10,000.00  fails
Second                   95,000.00  0.017054519  0.017113682  10,000.00  fails
Third                    55,000.00  0.017002600  0.017055344  10,000.00  fails
Top                      30,000.00  0.016943118  0.017003847  10,000.00  fails
First + Second + Third  300,000.00  0.002037728  0.002042018  10,000.00  passes

The cheapest offer that passes is "First + Second + Third", at 300,000.00.
```

A stack is a set of 2 to N different offers for which both of these are true:
- Their premiums add to less than the reserves.
- On no part of any possible cost do their shares add to more than 1. Layers may touch or leave gaps. So
  0.4 and 0.6 of one layer may be stacked, but three shares of 0.4 may not.

Each offer in a stack pays what it would pay alone, from the flood's whole cost, rounded down to a cent
by itself. The stack is judged as one offer, at the sum of their premiums. Its name is theirs, in the
file's order, joined by " + ".

The choice is the passing offer or stack with the lowest premium, and then the lower pessimistic bound.
If that's still a tie, a single offer comes before a stack, and stacks go by **stack order**: the lower
premium, then fewer offers, then the file's order at the first offer in which they differ.

The "Stacks:" line counts every stack, but few get a row. The chosen one does, and so does each
undecided one that could be the cheapest. If nothing passes, so does the **nearest** stack, which is the
first with the lowest pessimistic bound, even if a single offer came nearer. Their rows are in stack
order.

With N above 1, the run is refused if there are more than 10,000 stacks, or if a plus sign stands alone
as a word in an offer's name. "A+ Re" is fine.

## A deductible
With `--deductible AMOUNT`, the pool's members pay the first AMOUNT of each flood's cost, or the whole
cost if that's less. It's one amount for all of them together, and they pay it for every flood in the
year. It's from 0 up, with at most two decimal places, and may be larger than the reserves. The default
is 0.

    out/floodpool example/floods.csv example/offers.csv --reserves 8000000 --target 0.005 \
      --deductible 500000

```text
Catalog:  8 floods
Members:  pay the first 500,000.00 of each flood
Reserves: 8,000,000.00
Target:   at most a 0.005000000 chance of exhausting the reserves in a year

Offer            Premium   Optimistic  Pessimistic  Grid step  Verdict
(no cover)          0.00  0.016379830  0.016379831  10,000.00  fails
Thin layer    210,000.00  0.004625720  0.004625721  10,000.00  passes
Half share    395,000.00  0.004562145  0.004562150  10,000.00  passes
Harbor layer  340,000.00  0.000695506  0.000695507  10,000.00  passes
Deep layer    520,000.00  0.000499943  0.000499956  10,000.00  passes
Full tower    780,000.00  0.000000000  0.000000001  10,000.00  passes

The cheapest offer that passes is "Thin layer", at 210,000.00.
```

The deductible applies to every row, and doesn't count toward `--stack`. A retention is still measured
from the bottom of the flood's whole cost. So with a deductible of 25,000, a flood of 400,000 and all of
a layer of 290,000 above 110,000, the members pay 25,000, the reinsurer pays 290,000, and the pool
retains 85,000.

**If a layer starts below the deductible, only its part above the deductible counts,** since no part of
a cost is recovered twice. The offer keeps its premium, its row and its stacks, and is neither refused
nor pointed out. "Half share" has a retention of 0, so in this report it's credited with half of what
each flood costs above 500,000.

## How it works, and how long it takes
Floods are taken to arrive independently, as Poisson processes. The pool's part of each is rounded
down, and then up, onto a grid that ends where the reserves less the premium run out. Panjer's
recursion (src/panjer.c, using the C library's `exp` and `fma`) gives the probability of each annual
total on the grid, and all the rest counts as exhaustion. Floating-point error is rounded outward too,
on the assumption that `exp` is as accurate as the GNU C library documents.

The grid starts at up to 1,000 cells, and is refined until the target is decided and the gap between
the bounds is at most 1% of the upper one or of the target. Refining also stops when no loss needs
rounding, when the bounds are only 0.000000001 apart, or at `--max-cells`, which is 100,000 by default
and at most 10,000,000.

A catalog of a million floods and five offers typically takes under a second. Time grows with the cells
times the number of different rounded losses, so an offer very close to the target can take half a
minute at the default limit, and a hundred times that with ten times the cells.

Stacks are judged from the cheapest up, and none is judged that costs more than something that passes. A
stack's refining is paused once it fails, or is riskier than something that passes at the same premium.
If nothing passes, it's resumed for those that could still be the nearest. So a stack with a row has had
just the grids that an offer would, and most others take only one or two. On 50,000 floods, 1,474 stacks
take about ten seconds, but **stacks that are all but tied for a row each take as long as an offer.**
Stacks are all counted first, which takes a second or two for 20,000 offers, and grows with the square
of their number.

## What's proved, and what's only tested
Nothing is proved about the C code, so **it's only tested that the true chance lies between the bounds.**
The proofs cover the way from the floods and offers, once they're read, to that code, and from its answer
to the report.

### Proved, for every run that finishes
- **Costs.** What the members, the pool and the reinsurers pay adds exactly to a flood's cost, and no part
  is negative. The members pay up to the deductible. Each reinsurer pays what it promised for the part
  above that, rounded down to a cent.
- **Stacks.** Unless the run is refused, just the stacks that the rules allow are found, with their offers'
  terms and premiums. Only those that cost more than the choice go unjudged.
- **Rounding.** The C code is given what the pool retains of every flood, unless its rate or its rounded
  loss is zero. For the pessimistic bound, losses are rounded up, which never hides a ruinous year, and
  the C code is asked to understate the chance of survival. The optimistic bound gets the opposite.
- **Bounds.** Each is all the probability that the C code left off a grid of the totals that the pool
  survives, rounded outward, and no grid that was tried gave a tighter one. If a premium takes all the
  reserves, both are 1, and that offer is never chosen.
- **Refining.** No grid is larger than `--max-cells`. Nothing that has a row, or could still get one, is
  left paused. Refining only ends undecided if the bounds are 0.000000001 apart, or the step rounds no loss
  that can happen, or the step is the finest of 1, 2 or 5 times a power of ten that `--max-cells` allows.
- **The choice.** If anything passes, something that passes is chosen. Nothing that passes is cheaper, and
  nothing at that premium has a lower pessimistic bound.
- **The report.** It has a row for the pool alone, for each offer, and for each stack that should have one.
  A row says "passes" exactly when its pessimistic bound meets the target. The closing lines begin by
  saying whether there's a choice, and then call the pool safe with no cover exactly when that row passes.
- **The command.** It compares every flood and offer that was read, under the options that were read, and
  a catalog gives one flood for each CSV row. It exits with 0 or 1 only once the report is written, and
  with 0 just when an offer or a stack passes.

On every run, the program also checks that the C code gives a probability for each cell, that those it
rounded down add up to at most 1, and that the bounds are in order. If not, it stops with no report.

### Only tested
- **The true chance.** Tests compare the C code and the bounds with slow models on up to five floods, and
  with 60-digit formulas on up to a million floods and ten million cells. They check that rates which are
  added together err on the safe side of their exact sum.
- **Reading.** Tests check that the files and options are read as they were written, that each row is one
  line, and that a good file gives a report. They also cover each refusal and warning above.
- **Stacks.** Tests compare them with trying every set of up to seven offers. They check that none is
  counted twice, that a run is only refused above 10,000, and their order. They also check which offer or
  stack is chosen, or is the nearest, when bounds are equal.
- **Refining.** Tests check that it ends, that it narrows decided bounds to 1%, **that a grid with the step
  in a row was really tried,** and that no grid could bring the bounds on a risk closer than 0.000000001.
  They check that a stack is paused promptly, and resumes with the grids that it would have had.
- **The report.** Tests check its heading and layout, and that no other stack has a row. In a row, they
  check a stack's name, the premium, the optimistic bound, the step, and "fails" or "undecided". In the
  closing lines, they check the name, the premium and the advice on `--max-cells`.
