// Sorts large arrays of numbers by predicting where each value belongs.

pub module

import ./src/fallback
import ./src/keys
import ./src/plan { Plan }
import ./src/report
import ./src/rows
import ./src/sorter
import ./src/tally

pub type Report = report.Report
pub type Prediction = report.Prediction
pub type Tally = tally.Tally

// The types that `sort` takes, for a caller that is generic itself or has a type of its own.
pub trait Sortable = keys.Sortable

// Sorts F64, F32, Int, i32, u64 or u32 values in place, in rising order. -0.0 comes before 0.0, and
// NaN comes last. It takes n log n time at worst, and at most 2 MiB of scratch. A large array
// is sorted on up to four cores.
pub fn sort<T: Sortable>(edit values: [T]) -> Report {
  // The values come back in order.
  claim values.is_sorted_by(value => value.key())

  // None is lost, duplicated or changed.
  claim is_permutation(values, old values)

  // The report counts each of them once.
  claim result.size == values.size and result.tally.total() == values.size

  // The scratch that it reports is far smaller than the array.
  claim result.scratch_bytes <= min(values.size * T.bytes / 4, 2 * 1024 * 1024)

  size = values.size
  if keys.is_sorted(values) {
    var counts = Tally {}
    tally.count_sorted(edit counts, values)
    Report { size, tally: counts }
  } else if Plan.for_array(size, T.bytes) is some(plan) {
    sorter.sort(edit values, plan)
  } else {
    var companions = rows.no_companions
    fallback.sort(edit values, edit companions)
    Report { size, tally: Tally { fallback: size } }
  }
}
