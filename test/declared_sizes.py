#!/usr/bin/env python3
"""Checks that a program's own type is refused, where it's declared, if its size is 0 bytes."""
import pathlib
import subprocess

PROGRAM = """\
import predsort { Sortable }

data Depth { meters: i32 }

Depth is Sortable {
  bytes = BYTES
  fn key(self) -> u64 { @meters.key() }
  fn from_key(key: u64) -> Depth { Depth { meters: i32.from_key(key) } }
}

fn main() {
  var depths = [Depth { meters: 7 }, Depth { meters: -2 }].list()
  CALL
  Console.print("{depths.map(depth => depth.meters)}")
}
"""

CALLS = [
    "_ = predsort.sort(edit depths)",
    "var others = [1, 1].list()\n  _ = predsort.sort_rows(edit depths, edit others)",
    "var others = [1, 1].list()\n  _ = predsort.sort_rows(edit others, edit depths)",
]

SOURCE = pathlib.Path("tmp/declared_size.stet")
BUILT = SOURCE.with_suffix("")


def build(call, size):
    SOURCE.write_text(PROGRAM.replace("BYTES", str(size)).replace("CALL", call))
    command = ["stet", "build", SOURCE, "--dev", "-o", BUILT]
    return subprocess.run(command, stdout=subprocess.PIPE, stderr=subprocess.STDOUT, text=True)


SOURCE.parent.mkdir(exist_ok=True)
try:
    for call in CALLS:
        refused = build(call, 0)
        errors = [line for line in refused.stdout.splitlines() if ": error: " in line]
        assert refused.returncode == 1 and len(errors) == 1, refused.stdout
        assert errors[0].startswith(f"{SOURCE}:6:") and "ValueBytes" in errors[0], errors

        accepted = build(call, 4)
        assert accepted.returncode == 0, accepted.stdout
        assert subprocess.check_output([BUILT], text=True) == "[-2, 7]\n"
finally:
    SOURCE.unlink()
