part proofs/tally

import ./finish { crowd_limit }
import ./keys { Sortable, is_in_order }
import ./ties

// Counts values by how they reached their final places. Each value is counted once.
pub data Tally {
  // Sent near their places by prediction, and finished by insertion sort.
  predicted: Size = 0,
  // Copies of a heavily repeated value, which had a place of their own and needed no sorting.
  repeated: Size = 0,
  // Found to be in order already. Heavily repeated values are only here if the whole array was.
  presorted: Size = 0,
  // Sorted by the fallback, because they were in an overfull bucket or the array was short.
  fallback: Size = 0,
}

pub fn Tally.total(self) -> Int { @predicted + @repeated + @presorted + @fallback }

// Counts a whole array that came in order. These aren't methods, since callers would see them.
pub fn count_sorted<T: Sortable>(edit tally: Tally, values: [T]) {
  claim tally.total() == (old tally).total() + values.size

  if values.size > 1 and values[0].key() == values[values.size - 1].key() {
    tally.repeated += values.size
  } else {
    tally.presorted += values.size
  }
}

// Counts a part that was found to be in order. Copies of one value are in order however they were
// scattered, so they count as repeated.
pub fn count_sorted_part<T: Sortable>(edit tally: Tally, values: [T]) {
  proved require is_in_order(values)
  claim tally.total() == (old tally).total() + values.size
  claim tally.repeated == old tally.repeated + repeats_before(values, values.size)

  repeated = count_repeats(values)
  tally.repeated += repeated
  tally.presorted += values.size - repeated
}

// Counts a part that the fallback has sorted, because prediction ran out of tries. It too sets a
// repeated value's copies aside, so they count as repeated.
pub fn count_abandoned_part<T: Sortable>(edit tally: Tally, values: [T]) {
  proved require is_in_order(values)
  claim tally.total() == (old tally).total() + values.size
  claim tally.repeated == old tally.repeated + repeats_before(values, values.size)

  repeated = count_repeats(values)
  tally.repeated += repeated
  tally.fallback += values.size - repeated
}

// How many of these sorted values have over `crowd_limit` copies. It skips over most of them.
fn count_repeats<T: Sortable>(values: [T]) -> Size {
  proved require is_in_order(values)
  claim result == repeats_before(values, values.size)

  var start: Size = 0, repeated: Size = 0
  while start + crowd_limit < values.size {
    // It only stops between runs.
    invariant start <= values.size and ties.is_between(values, start)
    invariant repeated == repeats_before(values, start)

    spec from = start
    key = values[start + crowd_limit].key()
    if values[start].key() == key {
      copies = values[start..].partition_point(value => value.key() <= key)
      repeated += copies
      start += copies
      proof a_long_run_is_repeated(values, from, start)
    } else {
      // No run that ends before this key's is long enough.
      start += crowd_limit
      while values[start - 1].key() == key {
        invariant from < start <= from + crowd_limit and values[start].key() == key

        start -= 1
      }

      proof short_runs_are_not(values, from, start)
    }
  }

  proof short_runs_are_not(values, start, values.size)
  repeated
}

// Moves values that have turned out to be copies of repeated ones. Nothing records which count each
// went under, so they come off `presorted` first, where none may stay.
pub fn recount_as_repeated(edit tally: Tally, copies: Size) {
  claim tally.total() == (old tally).total()

  presorted = min(copies, tally.presorted)
  predicted = min(copies - presorted, tally.predicted)
  tally.presorted -= presorted
  tally.predicted -= predicted
  tally.fallback -= copies - presorted - predicted
  tally.repeated += copies
}

pub fn sum(tallies: [Tally]) -> Tally {
  claim result.total() == tallies.sum(tally => tally.total())

  Tally {
    predicted: tallies.sum(tally => tally.predicted),
    repeated: tallies.sum(tally => tally.repeated),
    presorted: tallies.sum(tally => tally.presorted),
    fallback: tallies.sum(tally => tally.fallback),
  }
}
