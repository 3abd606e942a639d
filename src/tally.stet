import ./keys { Sortable }

// Counts values by how they reached their final places. Each value is counted once.
pub data Tally {
  // Sent near their places by prediction, and finished by insertion sort.
  predicted: Size = 0,
  // Copies of a heavily repeated value, which had a place of their own and needed no sorting.
  repeated: Size = 0,
  // Found to be in order already.
  presorted: Size = 0,
  // Sorted by the fallback, because they were in an overfull bucket or the array was short.
  fallback: Size = 0,
}

pub fn Tally.total(self) -> Int { @predicted + @repeated + @presorted + @fallback }

// Counts values that were found to be in order. It isn't a method, since callers would see that.
pub fn count_sorted<T: Sortable>(edit tally: Tally, values: [T]) {
  claim tally.total() == (old tally).total() + values.size

  if values.size > 1 and values[0].key() == values[values.size - 1].key() {
    tally.repeated += values.size
  } else {
    tally.presorted += values.size
  }
}

pub fn sum(tallies: [Tally]) -> Tally {
  claim result.total() == tallies.sum(tally => tally.total())

  Tally {
    predicted: tallies.sum(tally => tally.predicted),
    repeated: tallies.sum(tally => tally.repeated),
    presorted: tallies.sum(tally => tally.presorted),
    fallback: tallies.sum(tally => tally.fallback),
  }
}
