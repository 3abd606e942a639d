#!/usr/bin/env python3
"""Checks what sorts cost, by the counts of `stet eval --cost`, which are the same on every run."""
import ast
import json
import math
import subprocess

# Each lane of a vector counts as work, so the costliest trap takes about 75.
WORK_PER_N_LOG_N = 100

# Each type's size in bytes, and how a shape's floats become that type.
TYPES = {
    "F64": (8, "x => x"),
    "F32": (4, "x => F32(x)"),
    "Int": (8, "x => (1e6 * x).to_int_clamped()"),
    "i32": (4, "x => i32.wrap((1e6 * x).to_int_clamped())"),
    "u64": (8, "x => u64.wrap((100.0 * x).to_int_clamped())"),
    "u32": (4, "x => u32.wrap((100.0 * x).to_int_clamped())"),
}

# The largest array that's planned for one round has the most scratch.
LARGEST_FOR_ONE_ROUND = 10_450_944


def measure(function, *arguments):
    """Yields each case's choices and result, and what its sort added to the work and the heap."""
    line = f"{function}({', '.join(arguments)}, each(false, true))"
    command = ["stet", "eval", "predsort.stet", "--json", "--cost", "--for", "10m", line]
    [report] = json.loads(subprocess.check_output(command))["lines"]
    cases = {tuple(case["choices"]): case for case in report["cases"]}
    assert cases and report["is_complete"], report
    for (*choices, sorts), case in cases.items():
        assert case["ending"] == "finished", case
        if sorts == "true":
            base = cases[(*choices, "false")]
            work, held = case["work"] - base["work"], case["peak_bytes"] - base["peak_bytes"]
            yield choices, case["results"], work, held


def check_work(function, sorts, *arguments):
    for (trap, size, *placing), _, work, _ in measure(function, "each(Trap.all)", *arguments):
        factor = work / (int(size) * int(size).bit_length())
        print(trap, *placing, f"of {size} values: {factor:.1f} n log n")
        assert 1 < factor <= sorts * WORK_PER_N_LOG_N


def check_scratch(function, row_bytes, *arguments):
    fullest = 0
    for (kind, size, *_), [result], _, held in measure(function, *arguments):
        reported, for_others = ast.literal_eval(result)
        assert 0 < held <= reported - for_others, (function, kind, size, held, result)
        assert reported <= min(int(size) * row_bytes // 4, 2 << 20)
        fullest = max(fullest, held / reported)

    print(f"{function}: up to {fullest:.0%} of the reported scratch")
    assert fullest > 0.75


check_work("measure_trap", 1, "each(16_383, 16_384, 81_920, 1_000_000, 4_000_000)")
for name, (value_bytes, convert) in TYPES.items():
    # The least that's predicted, the most for one worker, the least for a team, and a larger one.
    team = (640 << 10) // value_bytes
    sizes = f"each({(128 << 10) // value_bytes}, {team - 1}, {team}, 1_000_000)"
    check_scratch(f"measure_shape_scratch<{name}>", value_bytes, "each(Shape.all)", sizes, convert)

    # A trap is made of keys, and the small ones aren't any float's.
    if not name.startswith("F"):
        check_scratch(f"measure_trap_scratch<{name}>", value_bytes, "each(Trap.all)", sizes)

for name in ["F64", "F32"]:
    value_bytes, convert = TYPES[name]
    shapes = "each(Shape.uniform, :rounded)"
    sizes = f"each({LARGEST_FOR_ONE_ROUND}, {LARGEST_FOR_ONE_ROUND + 1})"
    check_scratch(f"measure_shape_scratch<{name}>", value_bytes, shapes, sizes, convert)

# Rows take two sorts: one of the values, and one of the tied companions.
check_work("measure_trap_rows", 2, "each(8191, 8192, 40_960, 1_000_000)", "each(Placing.all)")
sizes = "each(8192, 40_959, 40_960, 500_000)"
check_scratch("measure_trap_rows_scratch", 16, "each(Trap.all)", sizes, "each(Placing.all)")
for pair in [("F64", "Int"), ("F64", "u32"), ("i32", "F64"), ("F32", "u32")]:
    widths, converts = zip(*(TYPES[name] for name in pair))
    least, team = (math.ceil((kib << 10) / sum(widths)) for kib in (128, 640))
    sizes = f"each({least}, {team - 1}, {team}, 1_000_000)"
    function = f"measure_shape_rows_scratch<{', '.join(pair)}>"
    check_scratch(function, sum(widths), "each(Shape.all)", sizes, *converts)

[(_, [result], _, held)] = measure("measure_temperatures_scratch", "10_000_000")
reported, for_others = ast.literal_eval(result)
print(f"ten million temperatures in rows: {held} bytes of the {reported} reported")
assert 0 < held <= reported - for_others and reported <= 2 << 20

# The largest sample takes all of the scratch that's left.
check_work("measure_trap_with_largest_sample", 1, "each(16_384, 81_920, 1_000_000)")
for name in ["F64", "u32"]:
    value_bytes, convert = TYPES[name]
    team = (640 << 10) // value_bytes
    sizes = f"each({(128 << 10) // value_bytes}, {team - 1}, {team}, 1_100_000)"
    check_scratch(f"measure_sample_scratch<{name}>", value_bytes, "each(Shape.all)", sizes, convert)

sizes = "each(8192, 40_959, 40_960, 600_000)"
check_scratch("measure_sample_rows_scratch", 16, "each(Shape.all)", sizes)
