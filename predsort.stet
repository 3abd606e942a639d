// Sorts large arrays of numbers by predicting where each value belongs.

pub module

import ./src/fallback
import ./src/keys { Sortable }

// Sorts F64, F32, Int, i32, u64 or u32 values in place, in rising order. -0.0 comes before 0.0, and
// NaN comes last.
pub fn sort<T: Sortable>(edit values: [T]) { fallback.sort(edit values) }
