// Counts values by how they reached their final places. Each value is counted once.
pub data Tally {
  // Sent near their places by prediction, and finished by insertion sort.
  predicted: Size = 0,
  // Copies of a heavily repeated value, which had a place of their own and needed no sorting.
  repeated: Size = 0,
  // Found to be in order already.
  presorted: Size = 0,
  // Sorted by the fallback, because they were in an overfull bucket or the array was short.
  fallback: Size = 0,
}

pub fn Tally.total(self) -> Int { @predicted + @repeated + @presorted + @fallback }
