"""Runs the built program, $PROGRAM, for the scripts beside this file."""
import os
import subprocess


def run_on(floods, layers, options, timeout=None):
    """Runs the program on floods of (rate, cents), and layers of (premium, retention, limit)."""
    with open("floods.csv", "w") as catalog:
        catalog.write("rate,cost\n")
        catalog.writelines(f"{rate},{cents // 100}.{cents % 100:02}\n" for rate, cents in floods)
    with open("offers.csv", "w") as offers:
        offers.write("name,premium,retention,limit,share\n")
        offers.writelines(f"L{i},{p},{r},{limit},1\n" for i, (p, r, limit) in enumerate(layers))

    command = [os.environ["PROGRAM"], "floods.csv", "offers.csv", *options.split()]
    return subprocess.run(command, capture_output=True, text=True, timeout=timeout)


def report_of(run, code):
    """Checks that a run was clean, and returns the lines of its heading, table and conclusion."""
    assert run.returncode == code and run.stderr == "", run
    heading, table, conclusion = (part.splitlines() for part in run.stdout.split("\n\n"))
    return heading, table, conclusion
