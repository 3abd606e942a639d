#!/usr/bin/env python3
"""Checks that making a type Sortable leaves its other traits' names alone."""
import pathlib
import re
import subprocess

# The members of Sortable that are for callers to give.
FOR_CALLERS = {"bytes", "key", "from_key", "is_below", "nearest_float"}

PROGRAM = """\
import predsort { Sortable }

data Depth { meters: i32 }

trait Reading {
  NAME(self) -> Bool
}

Depth is Sortable {
  bytes = 4
  fn key(self) -> u64 { @meters.key() }
  fn from_key(key: u64) -> Depth { Depth { meters: i32.from_key(key) } }
}

Depth is Reading {
  fn NAME(self) -> Bool { @meters == -9999 }
}

fn ask<T: Sortable + Reading>(value: T) {
  Console.print("{value.NAME()}")
}

fn main() {
  var depths = [Depth { meters: 7 }, Depth { meters: -2 }].list()
  _ = predsort.sort(edit depths)
  Console.print("{depths.map(depth => depth.meters)}")
  Console.print("{depths[0].NAME()}")
  ask(depths[0])
}
"""

# The same program, with one line for both traits.
IN_ONE_LINE = PROGRAM.replace("}\n\nDepth is Reading {\n", "").replace("is Sortable", "is Sortable, Reading")

SOURCE = pathlib.Path("tmp/own_names.stet")
BUILT = SOURCE.with_suffix("")


def check(program, names):
    """Builds and runs the program, with a copy of each line that has NAME for each name."""
    lines = []
    for line in program.splitlines(keepends=True):
        lines += [line.replace("NAME", name) for name in names] if "NAME" in line else [line]

    SOURCE.parent.mkdir(exist_ok=True)
    SOURCE.write_text("".join(lines))
    try:
        subprocess.run(["stet", "build", SOURCE, "--dev", "-o", BUILT], check=True)
    finally:
        SOURCE.unlink()

    assert subprocess.check_output([BUILT], text=True) == "[-2, 7]\n" + "false\n" * 2 * len(names)


def package_names():
    """Returns the name of each function and constant that the package declares, in a trait or not."""
    files = [pathlib.Path("predsort.stet"), *pathlib.Path("src").rglob("*.stet")]
    code = re.sub(r"//.*", "", "".join(file.read_text() for file in files))
    names = set(re.findall(r"\b(?:fn|const) (?:\w+\.)?([a-z]\w*)", code))
    for members in re.findall(r"\btrait [^\n]*\{\n(.*?)^\}", code, re.MULTILINE | re.DOTALL):
        names.update(re.findall(r"^  (?:\w+ )*(\w+)[(<]", members, re.MULTILINE))

    assert FOR_CALLERS < names
    return names


check(PROGRAM, ["is_blank"])
names = sorted(package_names() - FOR_CALLERS)
check(PROGRAM, names)
check(IN_ONE_LINE, [name for name in names if not name.startswith("predsort_")])
