#!/usr/bin/env python3
"""Checks the work and the scratch of `sort_rows`."""
import ast

from measuring import LARGEST_SAMPLE, TYPES, check_scratch, check_work, measure, sizes_for

check_work("sort_rows", "trap_rows(each(Trap.all), each(8191, 8192, 40_960, 1_000_000), each(Placing.all))")
check_scratch("sort_rows", f"trap_rows(each(Trap.all), {sizes_for(16, 500_000)}, each(Placing.all))", 16)
for pair in [("F64", "Int"), ("F64", "u32"), ("i32", "F64"), ("F32", "u32")]:
    widths, converts = zip(*(TYPES[name] for name in pair))
    sizes = sizes_for(sum(widths), 1_000_000)
    rows = f"shape_rows<{', '.join(pair)}>(each(Shape.all), {sizes}, {', '.join(converts)})"
    check_scratch("sort_rows", rows, sum(widths))

# A caller's own values move with their tied companions.
rows = f"shape_rows<Measurement, F64>(each(Shape.all), {sizes_for(16, 500_000)}, measurement, x => x)"
check_scratch("sort_rows", rows, 16)

[(_, [result], _, held)] = measure("sort_rows", "temperature_rows(10_000_000)")
reported, for_others = ast.literal_eval(result)
print(f"ten million temperatures in rows: {held} bytes of the {reported} reported")
assert 0 < held <= reported - for_others and reported <= 2 << 20

# The largest sample takes all of the scratch that's left.
rows = f"shape_rows<F64, F64>(each(Shape.all), {sizes_for(16, 600_000)}, x => x, x => x)"
check_scratch("sort_rows", rows, 16, LARGEST_SAMPLE)
