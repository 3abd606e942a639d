// Sorts ten million rows with the built package, and measures the memory that it takes.
import predsort { Report }
import ../bench/shapes { Shape }
import ./support/memory { peak_memory }

const size = 10_000_000

fn main() {
  // The threads and the code aren't scratch, so a small sort starts and loads them first.
  var small = shapes.generate(:zipf, 40_960, 1), small_numbers = List.filled_by(40_960, at => -at)
  _ = predsort.sort_rows(edit small, edit small_numbers)

  (report, growth) = sort_and_check("temperatures", shapes.temperatures(size))
  if 100 * report.tally.repeated <= 99 * size { panic("too few rows count as repeated") }

  // These have one plan, so each should use the memory that the last one freed.
  var total_growth = growth
  for shape in Shape.all {
    total_growth += sort_and_check(shape.name, shapes.generate(shape, size, 1)).1
  }

  if max(total_growth, report.scratch_bytes) > 2 << 20 { panic("sorting took too much memory") }

  // This comes last, so that no scratch could reuse their memory. It calls the package's `sort` for
  // the prover's sake. In a program of this project that never calls it, the code and the lemmas
  // that only `sort` uses are tried for an unknown type, and can't be proved.
  _ = predsort.sort(edit small_numbers)
  if not small.is_sorted() or small_numbers != List.filled_by(40_960, at => at - 40_959) {
    panic("the small sort went wrong")
  }
}

// Sorts the readings with their row numbers. Returns the report, and how much the sort raised the
// process's peak memory.
fn sort_and_check(name: Str, readings: [F64]) -> (Report, Int) {
  var values = copy readings, numbers = List.filled_by(size, at => at)
  memory_before = peak_memory()
  report = predsort.sort_rows(edit values, edit numbers)
  growth = peak_memory() - memory_before
  Console.print("{name}: {report}; peak memory grew by {growth}")

  // No row number can come twice, since it would have the same value, and the rows rise strictly.
  for at, number in numbers {
    key = values[at].ordered_bits()
    if key != readings[number].ordered_bits() { panic("a value has lost its companion") }
    if at > 0 and (values[at - 1].ordered_bits(), numbers[at - 1]) >= (key, number) {
      panic("the rows are out of order")
    }
  }

  if report.tally.total() != size { panic("the report's counts don't add up") }
  (report, growth)
}
