# Reviews

## 2027-01-07, at 95e0b23
One bug was found, and it's about time. No bound, verdict or choice was wrong for the files as read.

### What was tried
- About 48,000 random pools on the built program, against a separate 50-digit model that works in
  cents. They had deductibles, stacks, tied premiums, up to thousands of floods a year, and limits from
  one cell up. Each row's bounds and verdict, the count of stacks and the choice were checked.
- Odd numbers, headers, quotes, line ends, encodings, names and options, and the largest amounts.
- Files that were cut short, doubled, swapped or piped in, the report as input, a link to the program, a
  missing C folder and a full disk.
- A million floods, ten million cells, 20,000 offers, and stacks on catalogs of frequent floods.

### Bug: minutes go on stacks that plainly fail and get no row
**Input.** 50,000 floods, about 50 a year in all, and eleven layers:

```python
from math import exp
from statistics import NormalDist

with open("floods.csv", "w") as f:
    f.write("rate,cost\n")
    for i in range(50_000):
        f.write(f"0.001,{20_000 * exp(2 * NormalDist().inv_cdf((i + 0.5) / 50_000)):.2f}\n")
with open("offers.csv", "w") as f:
    f.write("name,premium,retention,limit,share\n")
    for i in range(11):
        f.write(f"L{i},{300_000 - 20_000 * i},{1_000_000 + 3_000_000 * i},3000000,1\n")
```

    floodpool floods.csv offers.csv --reserves 25000000 --target 0.005 --stack 6

**The right answer** is today's report, which chooses "L0 + L1 + L7 + L8 + L9 + L10" at 1,100,000.00, in
seconds. The owner's ticket for stacks had this many floods and quotes. With `--max-cells 2000`, the run
takes 8.5 s and decides all but 15 of the stacks that could be the cheapest. With 5000, it takes 38 s
and decides all but the chosen one. A stack that fails has no row when something passes, so nothing more
about it can change the report.

**What it did.** It printed the right report after 5 minutes 23 seconds, for 1,035 stacks that cost no
more than the choice. That's nearly twenty times as long for each as in README.md's example of 8,000
stacks. A lower `--max-cells` is no way around it, since both of those runs name a dearer stack.

The ticket has a stack "bracketed, refined and judged just as one offer", so the rows that are shown
have to stay as they are.

### For the owner to decide
Each of these is valid CSV or is documented, but could hurt. The first three were run with
`--reserves 100000 --target 0.005` and the offers `Thin,1000,90000,10000,1` and
`Wide,5000,20000,300000,1`. Each catalog means to have a flood of 250,000 at a rate of 0.01, so only
"Wide" should pass. Each time, the program chooses "Thin", says "The pool meets its target with no
cover", and exits with 0.

1. **Two ditto marks hide a flood.** CSV takes all that's between them for one cell, so this is read as
   two floods, without the large one. The only sign is the count on the "Catalog:" line. An unclosed
   `"big` in one note and `9"` at the end of a later one do the same, and ditto marks in the offers'
   names lose an offer. Should a cell that runs over several lines be refused, or pointed out?

       river,rate,cost
       Don,0.1,1000
       ",0.01,250000
       ",0.1,2000

2. **A stray comma in a row that leaves out a cell,** which README.md warns of. `0,01,250000` under
   `rate,cost,note`, and `Dam,250,000` under `flood,cost,rate`, are both read at a rate of 0.
   `0.01,2,50,000` under `rate,cost,a,b` is read as a cost of 2. Should a rate of 0 be pointed out?
3. **A catalog that's cut short in its last cost,** as in `0.01,2500` with no line end. Without its last
   seven bytes, example/floods.csv makes README.md's first example choose "Thin layer", which really
   fails. Should a last row with no line end be pointed out?
4. **A layer that starts below the deductible,** which is NOTES.md's open question. Take the flood
   `0.01,400000`, the offer `Half,1000,0,400000,0.5` and `--deductible 150000`, with the same reserves
   and target. By the ticket's words the pool retains 50,000, and the offer passes. The program has it
   retain 125,000, and says "No offer passes", with no word that the offer was credited with less. That
   errs on the safe side, but could have the pool buy dearer cover.
5. **Names that look alike.** "Bay" and "Bаy", the second with a Cyrillic "а", are both accepted, as
   NOTES.md says. The closing line can then seem to name a row that fails, though its premium differs.

## 2027-01-07, a second review, at a3c5723
The code is the same as above, so that review's bug and questions still stand. This one looked
elsewhere, and found one small bug, in reading the catalog. No bound, verdict or choice was wrong for the
files as read.

### What was tried
All of it was on a release, built as README.md says.
- About 3,200 whole reports, predicted byte for byte from the tickets and NOTES.md: which stacks get a
  row, their order, ties, the nearest stack, the closing lines, the advice and the exit code. Targets
  were mostly on or between a cover's bounds. Each row's expected bounds came from a run of the program
  on just its retained amounts.
- About 2,700 pools with 300 to 4 million floods a year, mixed with rare large ones, on up to ten million
  cells. Their bounds were checked against direct sums of Poisson terms.
- Signals, a pause and a killed C process in mid-run, closed standard streams, too few file handles, too
  little memory, a slow pipe, an empty environment and odd paths. Each gave a whole report, or an exit
  code other than 0 or 1.
- Time and memory, on a million floods with 42 columns or at up to 5,000 a year, on 20,000 columns, and
  on 30 offers at ten million cells each. The only slow case was far-fetched: 100,000 rates of 1e-310
  take two minutes, where 1e-30 takes 26 s.
- The edges of the rule on a split cost, repeated columns and options, and names with control
  characters, direction overrides and signs that look like a plus.

Every case below was run with `--reserves 100000 --target 0.005` and these files, unless it says
otherwise. Only "Wide" should pass.

    rate,cost        name,premium,retention,limit,share
    0.01,250000      Thin,1000,90000,10000,1
                     Wide,5000,20000,300000,1

### Bug: a no-break space gets a split cost past the rule
**Input.** The catalog from the owner's ticket on split costs, with a no-break space (U+00A0) after the
cost, as a figure that's pasted from a web page or an email often has:

    printf 'rate,cost,note\n0.01,250,000\302\240\n' > floods.csv

**The right answer** is to refuse line 2 and exit with 2, as it does with an ordinary space there, which
looks the same. The rule in README.md holds "ignoring spaces and quotes around cells". This takes a
no-break space to be a space, as NOTES.md does for names.

**What it did.** It read a cost of 250, chose "Thin", said "The pool meets its target with no cover", and
exited with 0. Both really have a chance of 0.00995, twice the target. The same happens with that space
before the `000`, with `250,000.00`, and with a thin or an ideographic space (U+2009, U+3000).

### For the owner to decide
These are documented or follow the rules as written, but could hurt. They're numbered on from above.

6. **A target that's meant as a percentage.** `--target 1` is refused for that reason, but `--target 0.5`,
   for 0.5%, is taken as one year in two. "Thin" is chosen, and the pool is told that it needs no cover.
   The only sign is "a 0.500000000 chance" in the heading. Should a target that high be pointed out, or
   the heading also say "one year in 2"?
7. **A split cost with a word after it.** Under `rate,cost,note`, `0.01,250,000 USD` and
   `0.01,250,000 est.` are read as a cost of 250, with the same wrong answer as the bug's. The rule lets
   them through on purpose, as it does `0.5,750,104 north`. Should a next cell that starts with `000` be
   refused anyway?
8. **The offers file has gaps 2 and 3 too,** and nothing is said of them there. `Dear,12,000,300000,1`,
   with a comma in its premium and no retention, is chosen at a premium of 12.00. Under
   `name,premium,share,limit,retention`, a last row of `High,1000,1,300000,200000` fails, but is chosen
   once the file loses its last two bytes. The report shows no offer's terms, so that can't be seen in it.
9. **A name that looks like a stack's.** With `--stack 2` and the offers `A,10,0,125000,1`,
   `B,10,125000,125000,1` and `A ＋ B,20,0,1,1`, whose plus is full-width, the report chooses "A + B" at
   20.00. The row above it is "A ＋ B", also at 20.00, and fails. NOTES.md allows this.
