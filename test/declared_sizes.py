#!/usr/bin/env python3
"""Checks that a program's own type is refused, where it's declared, if its size is 0 bytes."""
from importing import BYTES_LINE, SORT, SORTED, build, depth_program, run

NAME = "declared_size"

SORTS = [
    SORT,
    "var others = [1, 1].list()\n  _ = predsort.sort_rows(edit depths, edit others)",
    "var others = [1, 1].list()\n  _ = predsort.sort_rows(edit others, edit depths)",
]

for sort in SORTS:
    refused = build(NAME, depth_program(size=0, sort=sort))
    errors = [line for line in refused.stdout.splitlines() if ": error: " in line]
    assert refused.returncode == 1 and len(errors) == 1, refused.stdout
    assert errors[0].startswith(f"tmp/{NAME}.stet:{BYTES_LINE}:") and "ValueBytes" in errors[0], errors

    assert run(NAME, depth_program(size=4, sort=sort)) == SORTED
