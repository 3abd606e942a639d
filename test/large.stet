// Sorts arrays of a real size with the built package, and measures the memory that it takes.
import predsort
import random
import ../bench/shapes { Shape }
import ./support/memory { peak_memory }

const memory_allowance = 2 << 20

fn main() {
  // The threads and the code aren't scratch, so a small sort starts and loads them first.
  var small = shapes.generate(:uniform, 81_920, 1)
  _ = predsort.sort(edit small)

  // These have one plan, so each should use the memory that the last one freed.
  var growth = 0
  for shape in Shape.all {
    var values = shapes.generate(shape, 10_000_000, 1)
    growth += sort_and_check(shape.name, edit values, value => value.ordered_bits())
  }

  check_memory(growth)

  // This is too many for one round's buckets to fit in the cache.
  var rng = random.new(1), values = List.filled_by(100_000_000, _ => u32.wrap(rng.next()))
  check_memory(sort_and_check("two rounds", edit values, value => value))

  // This comes last, so that no scratch could reuse its memory.
  if not small.is_sorted() { panic("the values are out of order") }
}

// Returns how much the sort raised the process's peak memory.
fn sort_and_check<T: predsort.Sortable>(name: Str, edit values: [T], rank: fn(T) -> u64) -> Int {
  (checksum_before, memory_before) = (checksum(values, rank), peak_memory())
  report = predsort.sort(edit values)
  growth = peak_memory() - memory_before
  Console.print("{name}: {report}; peak memory grew by {growth}")

  if not values.is_sorted_by(rank) { panic("the values are out of order") }
  if checksum(values, rank) != checksum_before { panic("the values have changed") }
  if report.tally.total() != values.size { panic("the report's counts don't add up") }
  growth
}

fn check_memory(growth: Int) {
  if growth > memory_allowance { panic("sorting took too much memory") }
}

// The same for any order of the values. Each is scrambled first, so that errors don't cancel out.
fn checksum<T: Plain>(values: [T], rank: fn(T) -> u64) -> u64 {
  var sum = u64(0)
  for value in values {
    mixed = (rank(value) ^ (rank(value) >> 31)) *% 0x9e37_79b9_7f4a_7c15
    sum +%= (mixed ^ (mixed >> 29)) *% 0xbf58_476d_1ce4_e5b9
  }

  sum
}
