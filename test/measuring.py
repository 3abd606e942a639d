"""Measures what sorts cost, by the counts of `stet eval --cost`, which are the same on every run."""
import ast
import json
import math
import subprocess

# Each lane of a vector counts as work, so the costliest trap takes about 75.
WORK_PER_N_LOG_N = 100

# Each type's size in bytes, and how a shape's floats become that type.
TYPES = {
    "F64": (8, "x => x"),
    "F32": (4, "x => F32(x)"),
    "Int": (8, "x => (1e6 * x).to_int_clamped()"),
    "i32": (4, "x => i32.wrap((1e6 * x).to_int_clamped())"),
    "u64": (8, "x => u64.wrap((100.0 * x).to_int_clamped())"),
    "u32": (4, "x => u32.wrap((100.0 * x).to_int_clamped())"),
}

LARGEST_SAMPLE = "Int.max_value()"


def measure(sort, arrays, sample_size="0"):
    """Yields each case's choices and result, and what its sort added to the work and the heap.

    `sort` is "sort" or "sort_rows", and `arrays` is the call that builds its input.
    """
    line = f"measure_{sort}({arrays}, {sample_size}, each(false, true))"
    command = ["stet", "eval", "test/support/measuring.tests", "--json", "--cost", "--for", "10m", line]
    [report] = json.loads(subprocess.check_output(command))["lines"]
    cases = {tuple(case["choices"]): case for case in report["cases"]}
    assert cases and report["is_complete"], report
    for (*choices, sorts), case in cases.items():
        assert case["ending"] == "finished", case
        if sorts == "true":
            base = cases[(*choices, "false")]
            work, held = case["work"] - base["work"], case["peak_bytes"] - base["peak_bytes"]
            yield choices, case["results"], work, held


def check_work(sort, arrays, sample_size="0"):
    # Rows take two sorts: one of the values, and one of the tied companions.
    sorts = 2 if sort == "sort_rows" else 1
    for (trap, size, *placing), _, work, _ in measure(sort, arrays, sample_size):
        factor = work / (int(size) * int(size).bit_length())
        print(trap, *placing, f"of {size} values: {factor:.1f} n log n")
        assert 1 < factor <= sorts * WORK_PER_N_LOG_N


def check_scratch(sort, arrays, row_bytes, sample_size="0"):
    fullest = 0
    for (kind, size, *_), [result], _, held in measure(sort, arrays, sample_size):
        reported, for_others = ast.literal_eval(result)
        assert 0 < held <= reported - for_others, (arrays, kind, size, held, result)
        assert reported <= min(int(size) * row_bytes // 4, 2 << 20)
        fullest = max(fullest, held / reported)

    print(f"{arrays.split('(')[0]}, sample size {sample_size}: up to {fullest:.0%} of the reported scratch")
    assert fullest > 0.75


def sizes_for(row_bytes, larger):
    """Chooses the least that's predicted, the most for one worker, the least for a team, and a larger size."""
    least, team = (math.ceil((kib << 10) / row_bytes) for kib in (128, 640))
    return f"each({least}, {team - 1}, {team}, {larger})"
