// What test/measuring.py has `stet eval` run. It makes each call with and without its sort, so as
// to leave out the cost of building the input.
import predsort { SampleSize, Sortable }
import /bench/shapes { Shape }
import /src/plan { Plan }
import /src/rows { RowBytes }
import /src/sorter { Trap }
import ./inputs { Measurement, trap_input }

// Returns the scratch that's reported, and how much of it is for other workers' later rounds. That
// has to be left over here, where the workers take turns.
fn measure_sort<T: Sortable>(
  take values: List<T>,
  sample_size: SampleSize,
  sorts: Bool,
) -> (Size, Size) {
  with_ballast(values.size, T.bytes, () => {
    if sorts { predsort.sort(edit values, sample_size).scratch_bytes } else { 0 }
  })
}

// The same for rows.
fn measure_sort_rows<T: Sortable, C: Sortable>(
  take columns: (List<T>, List<C>),
  sample_size: SampleSize,
  sorts: Bool,
) -> (Size, Size) {
  with_ballast(columns.0.size, T.bytes + C.bytes, () => {
    if not sorts { return 0 }
    outcome = predsort.sort_rows(edit columns.0, edit columns.1, sample_size) catch _ {
      panic("the lengths are the same")
    }

    outcome.scratch_bytes
  })
}

fn with_ballast(size: Size, row_bytes: RowBytes, run: fn() -> Size) -> (Size, Size) {
  // This lifts the heap above what building the input took, so that the sort's peak is the highest.
  ballast = List.filled(8 * size + (1 << 20), 0)
  reported = run()
  expect ballast.last() == 0
  plan = Plan.for_array(size, row_bytes) else return (reported, 0)
  (reported, (plan.workers - 1) * plan.later_rounds_bytes())
}

fn shape_values<T: Sortable>(shape: Shape, size: Size, convert: fn(F64) -> T) -> List<T> {
  shapes.generate(shape, size, 1).map(convert)
}

// A trap's keys lose their low bits if they're too wide for the type.
fn trap_values<T: Sortable>(trap: Trap, size: Size) -> List<T> {
  input = trap_input(trap, size, T.bytes)
  spare_bits = max((input.max() else 0).bit_width() - 8 * T.bytes, 0)
  input.map(key => T.from_key(key >> spare_bits))
}

fn shape_rows<T: Sortable, C: Sortable>(
  shape: Shape,
  size: Size,
  convert: fn(F64) -> T,
  convert_companion: fn(F64) -> C,
) -> (List<T>, List<C>) {
  (shape_values(shape, size, convert), shapes.generate(:lognormal, size, 2).map(convert_companion))
}

// Where a trap is: in the values, in the companions of one tie or of two, or in both arrays.
type Placing = in_values | in_one_tie | in_two_ties | in_both

fn trap_rows(trap: Trap, size: Size, placing: Placing) -> (List<u64>, List<u64>) {
  input = trap_input(trap, size, 16)
  match placing {
    :in_values => (input, List.filled_by(size, at => u64(size - at)))
    :in_one_tie => (List.filled(size, 0), input)
    :in_two_ties => (List.filled_by(size, at => u64(at % 2)), input)
    :in_both => (input.map(key => key >> 6), input.reversed())
  }
}

fn temperature_rows(size: Size) -> (List<F64>, List<Int>) {
  (shapes.temperatures(size), List.filled_by(size, at => at))
}

fn measurement(x: F64) -> Measurement {
  Measurement { reading: i32.wrap((100.0 * x).to_int_clamped()), sensor: 7 }
}
