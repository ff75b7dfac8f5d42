#!/usr/bin/env python3
"""Times the built program, $PROGRAM, on 1,474 stacks that each take several grids to settle."""
from math import exp
from statistics import NormalDist

from harness import report_of, run_on

# 50,000 floods, about 50 a year in all, and eleven layers.
floods = [
    ("0.001", round(2_000_000 * exp(2 * NormalDist().inv_cdf((i + 0.5) / 50_000))))
    for i in range(50_000)
]
layers = [(300_000 - 20_000 * i, 1_000_000 + 3_000_000 * i, 3_000_000) for i in range(11)]


def check(target, code, stack_row, closing_line):
    """Checks all that follows the offers' rows, against what refining every stack in full gives."""
    run = run_on(floods, layers, f"--reserves 25000000 --target {target} --stack 6", timeout=60)
    heading, table, conclusion = report_of(run, code)
    assert heading[3:] == ["Stacks:   1,474 of up to 6 offers"], run.stdout
    assert table[2 + len(layers):] == [stack_row] and conclusion == [closing_line], run.stdout


check(
    "0.005", 0,
    "L0 + L1 + L7 + L8 + L9 + L10  1,100,000.00  0.004928068  0.004954683   1,000.00  passes",
    'The cheapest offer that passes is "L0 + L1 + L7 + L8 + L9 + L10", at 1,100,000.00.',
)

check(
    "0.001", 1,
    "L0 + L1 + L2 + L3 + L4 + L7  1,460,000.00  0.004281003  0.004301816   2,000.00  fails",
    "No offer passes.",
)
