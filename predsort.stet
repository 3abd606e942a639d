// Sorts large arrays of numbers by predicting where each value belongs.

pub module

import ./src/fallback
import ./src/keys { Sortable }
import ./src/plan { Plan }
import ./src/sorter

// In a smaller array, the scratch that prediction needs would be too large a part of the input.
const min_bytes = 256 * 1024

// Sorts F64, F32, Int, i32, u64 or u32 values in place, in rising order. -0.0 comes before 0.0, and
// NaN comes last.
pub fn sort<T: Sortable>(edit values: [T]) {
  if keys.is_sorted(values) { return }
  if values.size * T.bytes < min_bytes { return fallback.sort(edit values) }
  _ = sorter.sort(edit values, Plan.for_array(values.size))
}
