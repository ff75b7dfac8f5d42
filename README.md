# Flood Pool Loss Bounds

`floodpool` brackets an insurance pool's chance of exhausting its reserves in a year, under each
offer of reinsurance, and names the cheapest offer that meets the pool's safety target.

## Running it
It needs Linux with the GNU C library, and a C compiler to build. Keep the folder
`floodpool.foreign`, which holds the C code, beside the program.

    stet release -o out/floodpool
    out/floodpool example/floods.csv example/offers.csv --reserves 8000000 --target 0.005

```text
Catalog:  8 floods
Reserves: 8,000,000.00
Target:   at most a 0.005000000 chance of exhausting the reserves in a year

Offer            Premium   Optimistic  Pessimistic  Grid step  Verdict
(no cover)          0.00  0.016891382  0.016974517  10,000.00  fails
Thin layer    210,000.00  0.005302913  0.005350169  10,000.00  fails
Half share    395,000.00  0.004573996  0.004575044  10,000.00  passes
Harbor layer  340,000.00  0.002039722  0.002043643  10,000.00  passes
Deep layer    520,000.00  0.000512080  0.000513677  10,000.00  passes
Full tower    780,000.00  0.000000993  0.000001176  10,000.00  passes

The cheapest offer that passes is "Harbor layer", at 340,000.00.
```

The true chance is between the optimistic and the pessimistic bound. An offer **passes** if the
pessimistic bound is at most the target, **fails** if the optimistic one is above it, and is otherwise
**undecided**, which doesn't count as passing.

The exit code is 0 if an offer passes, 1 if none does, 2 for a bad option or file, and 3 if the report
couldn't be written.

## The files
Both are CSV with a header. Amounts are plain numbers with at most two decimal places.

| File | Column | Meaning |
|-|-|-|
| Catalog | `rate` | How many times a year the flood happens on average, from 0 to 1e12 |
| | `cost` | What it costs each time |
| Offers | `name` | The offer's name in the report |
| | `premium` | Its price for the year, which is paid out of the reserves |
| | `retention` | The part of each flood's cost below the layer |
| | `limit` | The size of the layer |
| | `share` | The fraction of the layer that the reinsurer pays, from 0 to 1 |

For each flood, the reinsurer pays `share × min(max(cost − retention, 0), limit)`, rounded down to a
cent. There is no yearly cap. The catalog may have other columns, and the offers may not.

## How it works
Floods are taken to arrive independently, as Poisson processes. The pool's part of each is rounded
down, and then up, onto a grid that ends where the reserves less the premium run out. Panjer's
recursion (src/panjer.c, using the C library's `exp` and `fma`) gives the probability of each annual
total on the grid, and all the rest counts as exhaustion. Floating-point error is rounded outward too,
on the assumption that `exp` is as accurate as the GNU C library documents.

The grid starts at up to 1,000 cells, and is refined until the target is decided and the bracket is no
wider than 1% of its upper end or of the target. Refining also stops when no loss needs rounding, or at
`--max-cells`, which is 100,000 by default and at most 10,000,000.

A catalog of a million floods and five offers typically takes under a second. Time grows with the cells
times the number of different rounded losses, so an offer very close to the target can take half a
minute at the default limit, and a hundred times that with ten times the cells.

## What's proved, and what's tested
Proved, for every input:
- A flood's retained and reinsured amounts add exactly to its cost. The reinsured amount is what the
  contract promises, less any fraction of a cent. Every flood in the catalog is split in this way.
- Whatever losses a year brings, rounding them up never hides that they exhaust the funds that the
  grid was made for, and rounding them down never makes it seem that they do.
- A grid's pessimistic bound counts against the pool all the probability that the C code didn't place
  on the grid.
- An offer passes exactly when its pessimistic bound meets the target. The chosen offer passes, no
  offer that passes has a lower premium, and one is chosen if any passes. An offer whose premium takes
  all the reserves is never chosen.

Checked on every call: the C code returns one probability from 0 to 1 for each cell, those that it
rounded down add up to at most 1, and the bounds from all the grids are in order.

Only tested: **that the true chance lies between the bounds.** It rests on the C recursion and its
rounding, on merging the floods' rates, on taking the premium from the reserves, and on combining the
grids' bounds. These are compared with a slow model on generated pools, and with 60-digit closed forms
on inputs of up to a million floods and ten million cells. Reading the files, breaking ties, deciding
when to stop refining and printing the report are also only tested.
