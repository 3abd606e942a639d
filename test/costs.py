#!/usr/bin/env python3
"""Checks what sorts cost, by the counts of `stet eval --cost`, which are the same on every run."""
import json
import subprocess

# The interpreter counts each lane of a vector, so the costliest trap takes 75.
WORK_PER_N_LOG_N = 100


def measure(function, *arguments):
    """Yields each case's choices and result, and what its sort added to the work and the heap."""
    line = f"{function}({', '.join(arguments)}, each(false, true))"
    command = ["stet", "eval", "predsort.stet", "--json", "--cost", "--for", "10m", line]
    [report] = json.loads(subprocess.run(command, stdout=subprocess.PIPE, check=True).stdout)["lines"]
    cases = {tuple(case["choices"]): case for case in report["cases"]}
    assert cases and report["is_complete"], report
    for (*choices, sorts), case in cases.items():
        assert case["ending"] == "finished", case
        if sorts == "true":
            base = cases[(*choices, "false")]
            yield choices, case["results"], case["work"] - base["work"], case["peak_bytes"] - base["peak_bytes"]


def check_work():
    sizes = "each(16_383, 16_384, 81_920, 1_000_000, 4_000_000)"
    for (trap, size), _, work, _ in measure("measure_trap", "each(Trap.all)", sizes):
        factor = work / (int(size) * int(size).bit_length())
        print(f"{trap}, {size} values: {factor:.1f} n log n")
        assert 1 < factor <= WORK_PER_N_LOG_N


check_work()
