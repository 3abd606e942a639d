// Compares the built package with Stet's own sort, on generated columns of every type. Unlike the
// other tests, this runs on real threads and vector instructions.
import parallel
import predsort { Report, SampleSize, Sortable }
import random { Rng }
import ../bench/shapes { Shape }

const default_columns = 150

// An argument sets how many columns are tried.
fn main() {
  columns = Env.args().first()?.to_int() else default_columns
  for seed in 0..columns {
    var rng = random.new(seed)
    column = generate(edit rng)
    scale = (10.0).powi(rng.below(10))
    integers = column.map(value => (scale * value).to_int_clamped())
    _ = checked_sort(column.map(value => F32(value)))
    _ = checked_sort(integers)
    _ = checked_sort(integers.map(value => u64.wrap(value)))
    _ = checked_sort(integers.map(value => i32.wrap(value)))
    _ = checked_sort(integers.map(value => u32.wrap(value)))

    // Sorts that run at once compete for the cores, which mustn't change their reports.
    alone = checked_sort(column)
    together = parallel.filled_by(4, _ => checked_sort(column))
    if together.any(report => report != alone) { panic("the reports differ") }

    rows_alone = checked_sort_rows(integers, column.reversed())
    rows_together = parallel.filled_by(2, _ => checked_sort_rows(integers, column))
    if rows_together.any(report => report != rows_alone) { panic("the reports of rows differ") }
    _ = checked_sort_rows(column.map(value => F32(value)), column.map(_ => u32.wrap(rng.next())))

    sample_size = rng.below(1 << rng.between(10, 20))
    sampled = parallel.filled_by(2, _ => checked_sort(column, sample_size))
    sampled_alone = checked_sort(column, sample_size)
    if sampled.any(report => report != sampled_alone) { panic("the reports of a sample differ") }
    _ = checked_sort_rows(integers, column, sample_size)
  }
}

// Joins a few shapes, each as it's drawn, rising or falling, and sometimes shuffles them together.
fn generate(edit rng: Rng) -> List<F64> {
  var column = List<F64>()
  for _ in 0..=rng.below(3) {
    shape = Shape.all[rng.below(Shape.all.size)]
    var part = shapes.generate(shape, rng.below(1 << rng.between(14, 20)), rng.below(1000))
    if rng.chance(0.3) { part.sort_by(value => value.key()) }
    if rng.chance(0.5) { part.reverse() }
    column.append(part)
  }

  if rng.chance(0.4) { rng.shuffle(edit column) }
  column
}

fn checked_sort<T: Sortable>(input: [T], sample_size: SampleSize = 0) -> Report {
  var values = copy input
  report = predsort.sort(edit values, sample_size)
  expected = input.map(value => value.key()).sorted()
  if values.map(value => value.key()) != expected { panic("the sorts disagree") }
  if report.tally.total() != input.size { panic("the report's counts don't add up") }
  report
}

fn checked_sort_rows<T: Sortable, C: Sortable>(
  input: [T],
  with_input: [C],
  sample_size: SampleSize = 0,
) -> Report {
  var values = copy input, companions = copy with_input
  report = predsort.sort_rows(edit values, edit companions, sample_size) catch _ {
    panic("the lengths are the same")
  }

  expected = List.filled_by(input.size, at => (input[at].key(), with_input[at].key())).sorted()
  for at, row in expected {
    if (values[at].key(), companions[at].key()) != row { panic("the sorts of rows disagree") }
  }

  if report.tally.total() != input.size { panic("the report's counts don't add up") }
  report
}
