#!/usr/bin/env python3
"""Checks that making a type Sortable leaves its other traits' names alone."""
import pathlib
import re

from importing import SORTED, depth_program, run

# The members of Sortable that are for callers to give.
FOR_CALLERS = {"bytes", "key", "from_key", "is_below", "nearest_float"}

READING = """\
trait Reading {
  NAME(self) -> Bool
}

fn ask<T: Sortable + Reading>(value: T) {
  Console.print("{value.NAME()}")
}
"""

MEMBER = "  fn NAME(self) -> Bool { @meters == -9999 }\n"

ASK = """\
  Console.print("{depths[0].NAME()}")
  ask(depths[0])
"""

# Depth has a block for each trait, or one line that lists both.
IN_TWO_BLOCKS = depth_program(declarations=READING + "\nDepth is Reading {\n" + MEMBER + "}\n", after=ASK)
IN_ONE_LINE = depth_program(traits="Sortable, Reading", members=MEMBER, declarations=READING, after=ASK)


def check(program, names):
    """Builds and runs the program, with a copy of each line that has NAME for each name."""
    lines = []
    for line in program.splitlines(keepends=True):
        lines += [line.replace("NAME", name) for name in names] if "NAME" in line else [line]

    assert run("own_names", "".join(lines)) == SORTED + "false\n" * 2 * len(names)


def package_names():
    """Returns the name of each function and constant that the package declares, in a trait or not."""
    files = [pathlib.Path("predsort.stet"), *pathlib.Path("src").rglob("*.stet")]
    code = re.sub(r"//.*", "", "".join(file.read_text() for file in files))
    names = set(re.findall(r"\b(?:fn|const) (?:\w+\.)?([a-z]\w*)", code))
    for members in re.findall(r"\btrait [^\n]*\{\n(.*?)^\}", code, re.MULTILINE | re.DOTALL):
        names.update(re.findall(r"^  (?:\w+ )*(\w+)[(<]", members, re.MULTILINE))

    assert FOR_CALLERS < names
    return names


check(IN_TWO_BLOCKS, ["is_blank"])
names = sorted(package_names() - FOR_CALLERS)
check(IN_TWO_BLOCKS, names)
check(IN_ONE_LINE, [name for name in names if not name.startswith("predsort_")])
