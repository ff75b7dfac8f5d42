#!/usr/bin/env python3
"""Times the built program, $PROGRAM, on 1,474 stacks that each take several grids to settle."""
import os
import subprocess
from math import exp
from statistics import NormalDist

# 50,000 floods, about 50 a year in all, and eleven layers.
with open("floods.csv", "w") as catalog:
    catalog.write("rate,cost\n")
    for i in range(50_000):
        catalog.write(f"0.001,{20_000 * exp(2 * NormalDist().inv_cdf((i + 0.5) / 50_000)):.2f}\n")
with open("offers.csv", "w") as offers:
    offers.write("name,premium,retention,limit,share\n")
    for i in range(11):
        offers.write(f"L{i},{300_000 - 20_000 * i},{1_000_000 + 3_000_000 * i},3000000,1\n")


def check(target, code, ending):
    """Checks all that follows the offers' rows, against what refining every stack in full gives."""
    command = [os.environ["PROGRAM"], "floods.csv", "offers.csv", "--reserves", "25000000"]
    command += ["--target", target, "--stack", "6"]
    run = subprocess.run(command, capture_output=True, text=True, timeout=60)
    assert run.returncode == code and run.stderr == "", run
    lines = run.stdout.splitlines()
    assert lines[3] == "Stacks:   1,474 of up to 6 offers" and lines[18:] == ending, run.stdout


check("0.005", 0, [
    "L0 + L1 + L7 + L8 + L9 + L10  1,100,000.00  0.004928068  0.004954683   1,000.00  passes",
    "",
    'The cheapest offer that passes is "L0 + L1 + L7 + L8 + L9 + L10", at 1,100,000.00.',
])

check("0.001", 1, [
    "L0 + L1 + L2 + L3 + L4 + L7  1,460,000.00  0.004281003  0.004301816   2,000.00  fails",
    "",
    "No offer passes.",
])
