#!/usr/bin/env python3
"""Checks the work and the scratch of `sort`."""
from measuring import LARGEST_SAMPLE, TYPES, check_scratch, check_work, sizes_for

# The largest array that's planned for one round has the most scratch.
LARGEST_FOR_ONE_ROUND = 10_450_944

check_work("sort", "trap_input(each(Trap.all), each(16_383, 16_384, 81_920, 1_000_000, 4_000_000))")
for name, (width, convert) in TYPES.items():
    sizes = sizes_for(width, 1_000_000)
    check_scratch("sort", f"shape_values<{name}>(each(Shape.all), {sizes}, {convert})", width)

    # A trap is made of keys, and the small ones aren't any float's.
    if not name.startswith("F"):
        check_scratch("sort", f"trap_values<{name}>(each(Trap.all), {sizes})", width)

for name in ["F64", "F32"]:
    width, convert = TYPES[name]
    sizes = f"each({LARGEST_FOR_ONE_ROUND}, {LARGEST_FOR_ONE_ROUND + 1})"
    check_scratch("sort", f"shape_values<{name}>(each(Shape.uniform, :rounded), {sizes}, {convert})", width)

# The largest sample takes all of the scratch that's left.
check_work("sort", "trap_input(each(Trap.all), each(16_384, 81_920, 1_000_000))", LARGEST_SAMPLE)
for name in ["F64", "u32"]:
    width, convert = TYPES[name]
    values = f"shape_values<{name}>(each(Shape.all), {sizes_for(width, 1_100_000)}, {convert})"
    check_scratch("sort", values, width, LARGEST_SAMPLE)
