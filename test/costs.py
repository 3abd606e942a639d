#!/usr/bin/env python3
"""Checks what sorts cost, by the counts of `stet eval --cost`, which are the same on every run."""
import ast
import json
import subprocess

# Each lane of a vector counts as work, so the costliest trap takes about 75.
WORK_PER_N_LOG_N = 100

# Each type's size in bytes, and how a shape's floats become that type.
TYPES = {
    "F64": (8, "x => x"),
    "F32": (4, "x => F32(x)"),
    "Int": (8, "x => (1e6 * x).to_int_clamped()"),
    "i32": (4, "x => i32.wrap((1e6 * x).to_int_clamped())"),
    "u64": (8, "x => u64.wrap((100.0 * x).to_int_clamped())"),
    "u32": (4, "x => u32.wrap((100.0 * x).to_int_clamped())"),
}

# The largest array that's planned for one round has the most scratch.
LARGEST_FOR_ONE_ROUND = 10_450_944


def measure(function, *arguments):
    """Yields each case's choices and result, and what its sort added to the work and the heap."""
    line = f"{function}({', '.join(arguments)}, each(false, true))"
    command = ["stet", "eval", "predsort.stet", "--json", "--cost", "--for", "10m", line]
    [report] = json.loads(subprocess.check_output(command))["lines"]
    cases = {tuple(case["choices"]): case for case in report["cases"]}
    assert cases and report["is_complete"], report
    for (*choices, sorts), case in cases.items():
        assert case["ending"] == "finished", case
        if sorts == "true":
            base = cases[(*choices, "false")]
            work, held = case["work"] - base["work"], case["peak_bytes"] - base["peak_bytes"]
            yield choices, case["results"], work, held


def check_work():
    sizes = "each(16_383, 16_384, 81_920, 1_000_000, 4_000_000)"
    for (trap, size), _, work, _ in measure("measure_trap", "each(Trap.all)", sizes):
        factor = work / (int(size) * int(size).bit_length())
        print(f"{trap}, {size} values: {factor:.1f} n log n")
        assert 1 < factor <= WORK_PER_N_LOG_N


def check_scratch(name, value_bytes, function, *arguments):
    fullest = 0
    for (kind, size), [result], _, held in measure(f"{function}<{name}>", *arguments):
        reported, for_others = ast.literal_eval(result)
        assert 0 < held <= reported - for_others, (name, kind, size, held, result)
        assert reported <= min(int(size) * value_bytes // 4, 2 << 20)
        fullest = max(fullest, held / reported)

    print(f"{function}<{name}>: up to {fullest:.0%} of the reported scratch")
    assert fullest > 0.75


check_work()
for name, (value_bytes, convert) in TYPES.items():
    # The least that's predicted, the most for one worker, the least for a team, and a larger one.
    team = (640 << 10) // value_bytes
    sizes = f"each({(128 << 10) // value_bytes}, {team - 1}, {team}, 1_000_000)"
    check_scratch(name, value_bytes, "measure_shape_scratch", "each(Shape.all)", sizes, convert)

    # A trap is made of keys, and the small ones aren't any float's.
    if not name.startswith("F"):
        check_scratch(name, value_bytes, "measure_trap_scratch", "each(Trap.all)", sizes)

for name in ["F64", "F32"]:
    value_bytes, convert = TYPES[name]
    shapes = "each(Shape.uniform, :rounded)"
    sizes = f"each({LARGEST_FOR_ONE_ROUND}, {LARGEST_FOR_ONE_ROUND + 1})"
    check_scratch(name, value_bytes, "measure_shape_scratch", shapes, sizes, convert)
