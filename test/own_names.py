#!/usr/bin/env python3
"""Checks that making a type Sortable leaves its other traits' names alone."""
import pathlib
import subprocess

PROGRAM = """\
import predsort { Sortable }

data Depth { meters: i32 }

Depth is Sortable {
  bytes = 4
  fn key(self) -> u64 { @meters.key() }
  fn from_key(key: u64) -> Depth { Depth { meters: i32.from_key(key) } }
}

trait Reading {
  NAME(self) -> Bool
}

Depth is Reading {
  fn NAME(self) -> Bool { @meters == -9999 }
}

fn ask<T: Sortable + Reading>(value: T) {
  Console.print("{value.NAME()}")
}

fn main() {
  var depths = [Depth { meters: 7 }, Depth { meters: -2 }].list()
  _ = predsort.sort(edit depths)
  Console.print("{depths.map(depth => depth.meters)}")
  Console.print("{depths[0].NAME()}")
  ask(depths[0])
}
"""

SOURCE = pathlib.Path("tmp/own_names.stet")
BUILT = SOURCE.with_suffix("")


def check(names):
    """Builds and runs the program, with a copy of each line that has NAME for each name."""
    lines = []
    for line in PROGRAM.splitlines(keepends=True):
        lines += [line.replace("NAME", name) for name in names] if "NAME" in line else [line]

    SOURCE.parent.mkdir(exist_ok=True)
    SOURCE.write_text("".join(lines))
    try:
        subprocess.run(["stet", "build", SOURCE, "--dev", "-o", BUILT], check=True)
    finally:
        SOURCE.unlink()

    assert subprocess.check_output([BUILT], text=True) == "[-2, 7]\n" + "false\n" * 2 * len(names)


check(["is_blank"])
