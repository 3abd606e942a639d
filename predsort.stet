// Sorts large arrays of numbers by predicting where each value belongs.

pub module

import ./src/fallback
import ./src/keys
import ./src/plan { Plan }
import ./src/report
import ./src/rows { rows_of }
import ./src/sorter
import ./src/tally
import ./src/ties

pub type Report = report.Report
pub type Prediction = report.Prediction
pub type Tally = tally.Tally
pub type SampleSize = plan.SampleSize

// The types that the sorts take, for a caller that is generic itself or has a type of its own.
pub trait Sortable = keys.Sortable

// Sorts F64, F32, Int, i32, u64 or u32 values in place, in rising order. -0.0 comes before 0.0, and
// NaN comes last. It takes n log n time at worst, and at most 2 MiB of scratch. A large array
// is sorted on up to four cores.
//
// `sample_size` asks for a larger sample in the first round than the sort would choose. It's cut
// short where it would break the limit on scratch, and the report says how many values were drawn.
pub fn sort<T: Sortable>(edit values: [T], sample_size: SampleSize = 0) -> Report {
  // The values come back in order.
  claim values.is_sorted_by(value => value.key())

  // None is lost, duplicated or changed.
  claim is_permutation(values, old values)

  // The report counts each of them once.
  claim result.size == values.size and result.tally.total() == values.size

  // The scratch that it reports is far smaller than the array.
  claim result.scratch_bytes <= min(values.size * T.bytes / 4, 2 * 1024 * 1024)

  // It fits a model unless the array is short or in order, and gives it the sample that was asked
  // for.
  claim (result.prediction is none)
    == (values.size * T.bytes < 128 * 1024 or keys.is_in_order(old values))
  claim has_sample(result, sample_size, values.size * T.bytes)

  size = values.size
  if keys.is_sorted(values) {
    Report { size, tally: tally.of_presorted_array(values) }
  } else if Plan.for_array(size, T.bytes) is some(plan) {
    sorter.sort(edit values, plan.with_sample_size(sample_size, size, T.bytes))
  } else {
    fallback.sort_alone(edit values)
    Report { size, tally: Tally { fallback: size } }
  }
}

// Whether a model's sample is counted in the scratch, and is at least as large as was wanted,
// unless one more 8-byte key would break the limit for arrays of this many bytes.
spec fn has_sample(outcome: Report, wanted: Int, bytes: Int) -> Bool {
  if outcome.prediction is some(model) {
    8 * model.sample_size <= outcome.scratch_bytes
      and (model.sample_size >= wanted
        or outcome.scratch_bytes + 8 > min(bytes / 4, 2 * 1024 * 1024))
  } else {
    true
  }
}

// How many values and companions `sort_rows` was given.
pub data LengthMismatch { values: Size, companions: Size }

pub LengthMismatch is Shown {
  fn text(self) -> Text {
    "the lengths differ: {@values} for the values, and {@companions} for their companions"
  }
}

// Sorts two arrays in place, as rows of a value and the companion at the same position. Each array
// may be of any type that `sort` takes. Values come out in `sort`'s order, and so do the companions
// of equal values, so row numbers as companions give a stable sort. The limits on time and scratch
// are those of `sort`, and so is `sample_size`.
pub fn sort_rows<T: Sortable, C: Sortable>(
  edit values: [T],
  edit companions: [C],
  sample_size: SampleSize = 0,
) -> Report fails LengthMismatch {
  require rows.is_carried<C>()

  // Just those arrays whose lengths differ are refused, and they're left as they were.
  claim fails == (companions.size != values.size)
  claim if fails LengthMismatch(lengths) {
    lengths.values == values.size and lengths.companions == companions.size
  }

  claim if fails {
    identical(values, old values) and identical(companions, old companions)
  }

  // The rows come back in order, by value and then by companion.
  claim if succeeds {
    every at in 1..values.size {
      values[at - 1].key() < values[at].key()
        or (values[at - 1].key() == values[at].key()
          and companions[at - 1].key() <= companions[at].key())
    }
  }

  // No row is lost, duplicated or changed.
  claim is_permutation(rows_of(values, companions), rows_of(old values, old companions))

  // The report counts each row once, and its scratch is far smaller than the arrays.
  claim if succeeds {
    result.size == values.size
      and result.tally.total() == values.size
      and result.scratch_bytes <= min(values.size * (T.bytes + C.bytes) / 4, 2 * 1024 * 1024)
  }

  // It fits a model unless the arrays are short or the values are in order, as `sort` does.
  claim if succeeds {
    bytes = values.size * (T.bytes + C.bytes)
    (result.prediction is none) == (bytes < 128 * 1024 or keys.is_in_order(old values))
      and has_sample(result, sample_size, bytes)
  }

  (size, row_bytes) = (values.size, T.bytes + C.bytes)
  if companions.size != size {
    fail LengthMismatch { values: size, companions: companions.size }
  }

  planned = Plan.for_array(size, row_bytes)
  outcome = match (keys.is_sorted(values), planned) {
    (true, none) => Report { size, tally: tally.of_presorted_array(values) }
    (true, some(plan)) => Report {
      size,
      tally: tally.of_presorted_array(values),
      scratch_bytes: plan.scratch_bytes(row_bytes),  // This is for the ties.
    }
    (false, some(plan)) => {
      enlarged = plan.with_sample_size(sample_size, size, row_bytes)
      sorter.sort_rows(edit values, edit companions, enlarged)
    }
    (false, none) => {
      fallback.sort(edit values, edit companions)
      Report { size, tally: Tally { fallback: size } }
    }
  }

  ties.sort(edit values, edit companions, planned)
  outcome
}
