"""Measures what sorts cost, by the counts of `stet eval --cost`, which are the same on every run."""
import ast
import json
import subprocess

# Each lane of a vector counts as work, so the costliest trap takes about 75.
WORK_PER_N_LOG_N = 100

# Each type's size in bytes, and how a shape's floats become that type.
TYPES = {
    "F64": (8, "x => x"),
    "F32": (4, "x => F32(x)"),
    "Int": (8, "x => (1e6 * x).to_int_clamped()"),
    "i32": (4, "x => i32.wrap((1e6 * x).to_int_clamped())"),
    "u64": (8, "x => u64.wrap((100.0 * x).to_int_clamped())"),
    "u32": (4, "x => u32.wrap((100.0 * x).to_int_clamped())"),
}


def measure(function, *arguments):
    """Yields each case's choices and result, and what its sort added to the work and the heap."""
    line = f"{function}({', '.join(arguments)}, each(false, true))"
    command = ["stet", "eval", "predsort.stet", "--json", "--cost", "--for", "10m", line]
    [report] = json.loads(subprocess.check_output(command))["lines"]
    cases = {tuple(case["choices"]): case for case in report["cases"]}
    assert cases and report["is_complete"], report
    for (*choices, sorts), case in cases.items():
        assert case["ending"] == "finished", case
        if sorts == "true":
            base = cases[(*choices, "false")]
            work, held = case["work"] - base["work"], case["peak_bytes"] - base["peak_bytes"]
            yield choices, case["results"], work, held


def check_work(function, sorts, *arguments):
    for (trap, size, *placing), _, work, _ in measure(function, "each(Trap.all)", *arguments):
        factor = work / (int(size) * int(size).bit_length())
        print(trap, *placing, f"of {size} values: {factor:.1f} n log n")
        assert 1 < factor <= sorts * WORK_PER_N_LOG_N


def check_scratch(function, row_bytes, *arguments):
    fullest = 0
    for (kind, size, *_), [result], _, held in measure(function, *arguments):
        reported, for_others = ast.literal_eval(result)
        assert 0 < held <= reported - for_others, (function, kind, size, held, result)
        assert reported <= min(int(size) * row_bytes // 4, 2 << 20)
        fullest = max(fullest, held / reported)

    print(f"{function}: up to {fullest:.0%} of the reported scratch")
    assert fullest > 0.75
