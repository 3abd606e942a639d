// The report's counts, and the rule for which values are repeated.
part proofs/tally

import ./cuts { is_between }
import ./keys { Sortable, is_in_order }

// A value is heavily repeated if the array has more copies of it than this.
pub const repeat_limit = 32

pub inline fn is_repeated(copies: Int) -> Bool { copies > repeat_limit }

// Counts values by how they reached their final places. Each value is counted once.
pub data Tally {
  // Sent near their places by prediction, and finished by insertion sort.
  predicted: Size = 0,
  // Copies of a heavily repeated value, which had a place of their own and needed no sorting.
  repeated: Size = 0,
  // Found to be in order already. Heavily repeated values are only here if the whole array was.
  presorted: Size = 0,
  // Sorted by the fallback, because the array was short, they were in an overfull bucket, or
  // prediction ran out of tries.
  fallback: Size = 0,
}

pub fn Tally.total(self) -> Int { @predicted + @repeated + @presorted + @fallback }

// The functions from here on aren't methods, since callers would see them.

// An array that came in order is counted as a whole, without looking for repeats in it.
pub fn of_presorted_array<T: Sortable>(values: [T]) -> Tally {
  claim result.total() == values.size

  if values.size > 1 and values[0].key() == values[values.size - 1].key() {
    Tally { repeated: values.size }
  } else {
    Tally { presorted: values.size }
  }
}

// Whether a part of the array can be left alone. One that's too short to hold a repeated value is
// sorted without looking, and so never counts as presorted.
pub inline fn is_presorted_part<T: Sortable>(values: [T]) -> Bool {
  values.size > repeat_limit and keys.is_sorted(values)
}

// How a part came to be in order without prediction: it was found so, or prediction ran out of
// tries and the fallback sorted it.
pub type Route = presorted | fallback

// Counts a part's heavily repeated values as repeated, and the others under their route. Copies of
// one value are in order however they were scattered, and the fallback too sets them aside.
pub fn count_part<T: Sortable>(edit tally: Tally, values: [T], route: Route) {
  proved require is_in_order(values)
  claim tally.total() == (old tally).total() + values.size
  claim tally.repeated == old tally.repeated + repeats_before(values, values.size)

  repeated = count_repeats(values)
  tally.repeated += repeated
  match route {
    :presorted => tally.presorted += values.size - repeated
    :fallback => tally.fallback += values.size - repeated
  }
}

// How many of these sorted values are heavily repeated. It skips over most of them.
fn count_repeats<T: Sortable>(values: [T]) -> Size {
  proved require is_in_order(values)
  claim result == repeats_before(values, values.size)

  var start: Size = 0, repeated: Size = 0
  while start + repeat_limit < values.size {
    // It only stops between runs.
    invariant start <= values.size and is_between(values, start)
    invariant repeated == repeats_before(values, start)

    spec from = start
    key = values[start + repeat_limit].key()
    if values[start].key() == key {
      copies = values[start..].partition_point(value => value.key() <= key)
      repeated += copies
      start += copies
      proof a_long_run_is_repeated(values, from, start)
    } else {
      // No run that ends before this key's is long enough.
      start += repeat_limit
      while values[start - 1].key() == key {
        invariant from < start <= from + repeat_limit and values[start].key() == key

        start -= 1
      }

      proof short_runs_are_not(values, from, start)
    }
  }

  proof short_runs_are_not(values, start, values.size)
  repeated
}

// Moves values that have turned out to be copies of repeated ones. Nothing records which count each
// went under, so they come off `presorted` first, where none may stay.
pub fn recount_as_repeated(edit tally: Tally, copies: Size) {
  claim tally.total() == (old tally).total()

  presorted = min(copies, tally.presorted)
  predicted = min(copies - presorted, tally.predicted)
  tally.presorted -= presorted
  tally.predicted -= predicted
  tally.fallback -= copies - presorted - predicted
  tally.repeated += copies
}

pub fn sum(tallies: [Tally]) -> Tally {
  claim result.total() == tallies.sum(tally => tally.total())

  Tally {
    predicted: tallies.sum(tally => tally.predicted),
    repeated: tallies.sum(tally => tally.repeated),
    presorted: tallies.sum(tally => tally.presorted),
    fallback: tallies.sum(tally => tally.fallback),
  }
}
