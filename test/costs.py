#!/usr/bin/env python3
"""Checks the work and the scratch of `sort`."""
from measuring import TYPES, check_scratch, check_work

# The largest array that's planned for one round has the most scratch.
LARGEST_FOR_ONE_ROUND = 10_450_944

check_work("measure_trap", 1, "each(16_383, 16_384, 81_920, 1_000_000, 4_000_000)")
for name, (value_bytes, convert) in TYPES.items():
    # The least that's predicted, the most for one worker, the least for a team, and a larger one.
    team = (640 << 10) // value_bytes
    sizes = f"each({(128 << 10) // value_bytes}, {team - 1}, {team}, 1_000_000)"
    check_scratch(f"measure_shape_scratch<{name}>", value_bytes, "each(Shape.all)", sizes, convert)

    # A trap is made of keys, and the small ones aren't any float's.
    if not name.startswith("F"):
        check_scratch(f"measure_trap_scratch<{name}>", value_bytes, "each(Trap.all)", sizes)

for name in ["F64", "F32"]:
    value_bytes, convert = TYPES[name]
    shapes = "each(Shape.uniform, :rounded)"
    sizes = f"each({LARGEST_FOR_ONE_ROUND}, {LARGEST_FOR_ONE_ROUND + 1})"
    check_scratch(f"measure_shape_scratch<{name}>", value_bytes, shapes, sizes, convert)

# The largest sample takes all of the scratch that's left.
check_work("measure_trap_with_largest_sample", 1, "each(16_384, 81_920, 1_000_000)")
for name in ["F64", "u32"]:
    value_bytes, convert = TYPES[name]
    team = (640 << 10) // value_bytes
    sizes = f"each({(128 << 10) // value_bytes}, {team - 1}, {team}, 1_100_000)"
    check_scratch(f"measure_sample_scratch<{name}>", value_bytes, "each(Shape.all)", sizes, convert)
