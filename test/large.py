#!/usr/bin/env python3
"""Runs the built program, $PROGRAM, on large inputs whose answers are known in closed form."""
from decimal import Decimal, getcontext
from math import comb, factorial

from harness import report_of, run_on

getcontext().prec = 60


def poisson_tail(rate, count):
    """Returns the chance of at least `count` floods in a year."""
    term, fewer = (-rate).exp(), Decimal(0)
    for n in range(count):
        fewer += term
        term *= rate / (n + 1)
    return 1 - fewer


def check(floods, reserves, target, max_cells, exact, width):
    """Checks that the pool's bracket with no cover holds `exact`, and is at most `width` wide."""
    run = run_on(floods, [], f"--reserves {reserves} --target {target} --max-cells {max_cells}")
    _, table, _ = report_of(run, 1)
    row = next(line for line in table if line.startswith("(no cover)"))
    low, high = map(Decimal, row.split()[3:5])
    assert low <= exact <= high, (row, exact)
    assert high - low <= Decimal(width), (row, exact)


# A million floods with different costs. Any three exhaust the reserves, and no two do.
check(
    [("0.0000005", 40_000_000 + i) for i in range(1_000_000)],
    "1000000", "0.005", 100_000, poisson_tail(Decimal("0.5"), 3), "1e-9",
)

# A million floods whose costs are spread evenly up to the reserves, so that every cell has some.
# They cost 1 to 1,000,000 tens, and n of them total under a million tens in comb(999_999, n) ways.
survival = Decimal("-0.1").exp() * sum(
    Decimal("1e-7") ** n / factorial(n) * comb(999_999, n) for n in range(30)
)
check(
    [("1e-7", 1000 * i) for i in range(1, 1_000_001)],
    "10000000", "0.0023915", 20_000, 1 - survival, "5e-6",
)

# 100,000 floods a year, far beyond where exp(-rate) underflows.
check(
    [("100000", 1234)],
    "1243872", "0.005", 200_000, poisson_tail(Decimal(100_000), 100_800), "2e-9",
)

# A frequent flood makes the recursion rescale, and a rare one reads back across that. The pool
# survives 5,799 small floods alone, or 799 with one large flood.
survival = Decimal("-0.001").exp() * (
    1 - poisson_tail(Decimal(800), 5800) + Decimal("0.001") * (1 - poisson_tail(Decimal(800), 800))
)
check([("800", 100), ("0.001", 500_000)], "5800", "0.0005", 100_000, 1 - survival, "1e-9")

# The largest grid. Only steps of one cent show that three floods reach the reserves.
# The second flood is too rare to matter, but it keeps any coarser grid from being exact.
check(
    [("0.5", 3_333_333), ("1e-30", 1)],
    "99999.99", "0.005", 10_000_000, poisson_tail(Decimal("0.5"), 3), "1e-9",
)


def check_stack(run, code, count_line, size, exact):
    """Checks that the one stack shown is of the first `size` layers, and closely holds `exact`."""
    heading, table, _ = report_of(run, code)
    assert heading[-2].startswith("Target:") and heading[-1] == count_line, heading
    [row] = [line for line in table if " + " in line]
    assert row.split("  ")[0] == " + ".join(f"L{i}" for i in range(size)), row
    low, high = map(Decimal, row.split()[-4:-2])
    assert low <= exact <= high <= low + Decimal("1e-9"), (row, exact)


# 50,000 floods and eleven layers. Any nine layers let the pool survive three floods, and no eight
# do, so nearly all the stacks have to be bracketed.
run = run_on(
    [("0.00001", 120_000_000 + i) for i in range(50_000)],
    [(1000 + i, 100_000 * i, 100_000) for i in range(11)],
    "--reserves 1000000 --target 0.005 --stack 10",
)
check_stack(run, 0, "Stacks:   2,035 of up to 10 offers", 9, poisson_tail(Decimal("0.5"), 4))

# The most stacks, none of which passes. Only with three layers does the pool survive a flood.
premiums = [0] + [1] * 38 + [999] * 120
run = run_on(
    [("0.5", 125_000)],
    [(premium, 100 * i, 100) for i, premium in enumerate(premiums)],
    "--reserves 1000 --target 0.005 --stack 3",
)
check_stack(run, 1, "Stacks:   10,000 of up to 3 offers", 3, poisson_tail(Decimal("0.5"), 2))

# A million floods, and a deductible that takes in half of the first layer. With both layers, the
# pool retains just the 400,000 or so above them, and three floods exhaust it. If that half were
# recovered twice, it would take four.
run = run_on(
    [("0.0000005", 100_000_000 + i) for i in range(1_000_000)],
    [(1000, 100_000, 200_000), (1000, 300_000, 300_000)],
    "--reserves 1000000 --target 0.02 --stack 2 --deductible 200000",
)
check_stack(run, 0, "Stacks:   1 of up to 2 offers", 2, poisson_tail(Decimal("0.5"), 3))

# There would be over 10^16 stacks, and the first 10,000 offers are in none of them.
layers = [(1, 0, 1000)] * 10_000 + [(1, i, 1) for i in range(200)]
run = run_on([("0.5", 100)], layers, "--reserves 1000 --target 0.005 --stack 10", timeout=30)
assert run.returncode == 2 and run.stdout == "" and "lower --stack" in run.stderr, run
