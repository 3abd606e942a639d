"""Builds small programs that import the package, to see what it does to a caller's own type."""
import pathlib
import re
import subprocess

# depth_program fills in the words in capitals.
PROGRAM = """\
import predsort { Sortable }

data Depth { meters: i32 }

Depth is TRAITS {
  bytes = BYTES
  fn key(self) -> u64 { @meters.key() }
  fn from_key(key: u64) -> Depth { Depth { meters: i32.from_key(key) } }
MEMBERS}

DECLARATIONS
fn main() {
  var depths = [Depth { meters: 7 }, Depth { meters: -2 }].list()
  SORT
  Console.print("{depths.map(depth => depth.meters)}")
AFTER}
"""

BYTES_LINE = 6
SORT = "_ = predsort.sort(edit depths)"
SORTED = "[-2, 7]\n"


def depth_program(size=4, sort=SORT, traits="Sortable", members="", declarations="", after=""):
    """Returns a program that sorts two depths and prints them. The last three are lines to add to it."""
    parts = dict(BYTES=str(size), SORT=sort, TRAITS=traits, MEMBERS=members, DECLARATIONS=declarations, AFTER=after)
    return re.sub("|".join(parts), lambda name: parts[name[0]], PROGRAM)


def build(name, program):
    """Builds tmp/NAME from tmp/NAME.stet, and returns how that ended. Scripts run side by side, so each has a name."""
    source = pathlib.Path(f"tmp/{name}.stet")
    source.parent.mkdir(exist_ok=True)
    source.write_text(program)
    try:
        command = ["stet", "build", source, "--dev", "-o", source.with_suffix("")]
        return subprocess.run(command, stdout=subprocess.PIPE, stderr=subprocess.STDOUT, text=True)
    finally:
        source.unlink()


def run(name, program):
    """Builds and runs the program, and returns what it prints."""
    built = build(name, program)
    assert built.returncode == 0, built.stdout
    return subprocess.check_output([f"tmp/{name}"], text=True)
