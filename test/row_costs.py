#!/usr/bin/env python3
"""Checks the work and the scratch of `sort_rows`."""
import ast
import math

from measuring import TYPES, check_scratch, check_work, measure

# Rows take two sorts: one of the values, and one of the tied companions.
check_work("measure_trap_rows", 2, "each(8191, 8192, 40_960, 1_000_000)", "each(Placing.all)")
sizes = "each(8192, 40_959, 40_960, 500_000)"
check_scratch("measure_trap_rows_scratch", 16, "each(Trap.all)", sizes, "each(Placing.all)")
for pair in [("F64", "Int"), ("F64", "u32"), ("i32", "F64"), ("F32", "u32")]:
    widths, converts = zip(*(TYPES[name] for name in pair))
    least, team = (math.ceil((kib << 10) / sum(widths)) for kib in (128, 640))
    sizes = f"each({least}, {team - 1}, {team}, 1_000_000)"
    function = f"measure_shape_rows_scratch<{', '.join(pair)}>"
    check_scratch(function, sum(widths), "each(Shape.all)", sizes, *converts)

# A caller's own values move with their tied companions.
function, sizes = "measure_shape_rows_scratch<Measurement, F64>", "each(8192, 40_959, 40_960, 500_000)"
check_scratch(function, 16, "each(Shape.all)", sizes, "measurement", "x => x")

[(_, [result], _, held)] = measure("measure_temperatures_scratch", "10_000_000")
reported, for_others = ast.literal_eval(result)
print(f"ten million temperatures in rows: {held} bytes of the {reported} reported")
assert 0 < held <= reported - for_others and reported <= 2 << 20

# The largest sample takes all of the scratch that's left.
sizes = "each(8192, 40_959, 40_960, 600_000)"
check_scratch("measure_sample_rows_scratch", 16, "each(Shape.all)", sizes)
