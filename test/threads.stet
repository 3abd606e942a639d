// Compares the built package with Stet's own sort, on generated columns of every type. Unlike the
// other tests, this runs on real threads and vector instructions.
import parallel
import random { Rng }
import ../bench/shapes { Shape }
import ./support/checks { checked_sort, checked_sort_rows }

const default_columns = 150

// An argument sets how many columns are tried.
fn main() {
  columns = Env.args().first()?.to_int() else default_columns
  for seed in 0..columns {
    var rng = random.new(seed)
    column = generate(edit rng)
    scale = (10.0).powi(rng.below(10))
    integers = column.map(value => (scale * value).to_int_clamped())
    _ = checked_sort(column.map(value => F32(value)))
    _ = checked_sort(integers)
    _ = checked_sort(integers.map(value => u64.wrap(value)))
    _ = checked_sort(integers.map(value => i32.wrap(value)))
    _ = checked_sort(integers.map(value => u32.wrap(value)))

    // Sorts that run at once compete for the cores, which mustn't change their reports.
    alone = checked_sort(column)
    together = parallel.filled_by(4, _ => checked_sort(column))
    if together.any(report => report != alone) { panic("the reports differ") }

    rows_alone = checked_sort_rows(integers, column.reversed())
    rows_together = parallel.filled_by(2, _ => checked_sort_rows(integers, column))
    if rows_together.any(report => report != rows_alone) { panic("the reports of rows differ") }
    _ = checked_sort_rows(column.map(value => F32(value)), column.map(_ => u32.wrap(rng.next())))

    sample_size = rng.below(1 << rng.between(10, 20))
    sampled = parallel.filled_by(2, _ => checked_sort(column, sample_size))
    sampled_alone = checked_sort(column, sample_size)
    if sampled.any(report => report != sampled_alone) { panic("the reports of a sample differ") }
    _ = checked_sort_rows(integers, column, sample_size)
  }
}

// Joins a few shapes, each as it's drawn, rising or falling, and sometimes shuffles them together.
fn generate(edit rng: Rng) -> List<F64> {
  var column = List<F64>()
  for _ in 0..=rng.below(3) {
    shape = Shape.all[rng.below(Shape.all.size)]
    var part = shapes.generate(shape, rng.below(1 << rng.between(14, 20)), rng.below(1000))
    if rng.chance(0.3) { part.sort_by(value => value.ordered_bits()) }
    if rng.chance(0.5) { part.reverse() }
    column.append(part)
  }

  if rng.chance(0.4) { rng.shuffle(edit column) }
  column
}
