// Times this package against Stet's own sorts, and checks its answers against theirs.
// Usage: bench SIZE [SHAPE ...]
import predsort
import sorted/numbers
import ./shapes { Shape }

fn main() -> u8 {
  args = Env.args()
  size = parse_size(args) else return usage()
  chosen = args[1..].filter_map(name => Shape.from_name(name.utf8_lossy()))
  if chosen.size != args.size - 1 { return usage() }

  Console.print("ns a value        predsort  List.sort  sort_floats")
  for shape in Shape.all {
    if chosen.is_empty() or chosen.has(shape) { compare(shape, size) }
  }

  0
}

fn parse_size(args: [Setting]) -> Size? {
  size = try (try args.first()).to_int()
  if size > 0 { Size.of(size) } else { none }
}

fn usage() -> u8 {
  Log.line("usage: bench SIZE [SHAPE ...]")
  2
}

fn compare(shape: Shape, size: Size) {
  var ours = F64.infinity(), prelude = F64.infinity(), vector = F64.infinity()

  // Each run gets new values, so that the processor can't learn their branches.
  for seed in 0..(2_000_000 / size).clamp(3, 200) {
    var actual = shapes.generate(shape, size, seed), expected = copy actual, other = copy actual
    ours = ours.min_ignoring_nan(time(size, () => { _ = predsort.sort(edit actual) }))
    prelude = prelude.min_ignoring_nan(time(size, () => expected.sort()))
    vector = vector.min_ignoring_nan(time(size, () => numbers.sort_floats(edit other)))
    for at, value in actual {
      is_right = value == expected[at] or (value.is_nan() and expected[at].is_nan())
      if not is_right { panic("the sorts disagree") }
    }
  }

  Console.print("{shape.name.pad_end(16)}{cell(ours, 10)}{cell(prelude, 11)}{cell(vector, 13)}")
}

// Returns the nanoseconds that the work takes for each value.
fn time(size: Size, work: fn()) -> F64 {
  start = Clock.monotonic()
  work()
  1e9 * (Clock.monotonic() - start).float_seconds() / F64(size)
}

fn cell(nanoseconds: F64, width: Size) -> Text { nanoseconds.to_fixed(1).pad_start(width) }
