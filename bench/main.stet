// Times this package against Stet's own sorts, and checks its answers against theirs.
// Usage: bench SIZE [SHAPE ...]
import predsort
import sorted/numbers
import ./shapes { Shape }
import ./timing { milliseconds }

fn main() -> u8 {
  args = Env.args()
  size = parse_size(args) else return usage()
  chosen = args[1..].filter_map(name => Shape.from_name(name.utf8_lossy()))
  if chosen.size != args.size - 1 { return usage() }

  Console.print("ns a value        predsort  List.sort  sort_floats")
  for shape in Shape.all {
    if chosen.is_empty() or chosen.has(shape) { compare(shape, size) }
  }

  0
}

fn parse_size(args: [Setting]) -> Size? {
  size = try (try args.first()).to_int()
  if size > 0 { Size.of(size) } else { none }
}

fn usage() -> u8 {
  Log.line("usage: bench SIZE [SHAPE ...]")
  2
}

fn compare(shape: Shape, size: Size) {
  var ours = F64.infinity(), prelude = F64.infinity(), vector = F64.infinity()

  // Each run gets new values, so that the processor can't learn their branches.
  for seed in 0..(2_000_000 / size).clamp(3, 200) {
    var actual = shapes.generate(shape, size, seed), expected = copy actual, other = copy actual
    ours = ours.min_ignoring_nan(milliseconds(() => { _ = predsort.sort(edit actual) }))
    prelude = prelude.min_ignoring_nan(milliseconds(() => expected.sort()))
    vector = vector.min_ignoring_nan(milliseconds(() => numbers.sort_floats(edit other)))
    for at, value in actual {
      is_right = value == expected[at] or (value.is_nan() and expected[at].is_nan())
      if not is_right { panic("the sorts disagree") }
    }
  }

  Console.print(
    shape.name.pad_end(16) + cell(ours, size, 10) + cell(prelude, size, 11) + cell(vector, size, 13)
  )
}

// Shows a time in milliseconds as nanoseconds for each value.
fn cell(time: F64, size: Size, width: Size) -> Text {
  (1e6 * time / F64(size)).to_fixed(1).pad_start(width)
}
