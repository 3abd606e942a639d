// Finds the rows that have equal values, once the values are in order, so that their companions can
// be sorted. That parts no value from its companion, since equal values are all alike.
import ./keys { Sortable }
import ./team { team_size }

// Calls `sort` with the companions of each run of equal values.
pub fn sort_each<T: Sortable, C: Sortable>(values: [T], edit companions: [C], sort: fn(edit [C])) {
  require companions.size == values.size

  var start: Size = 0
  while start + 1 < values.size {
    end = run_end(values, start)
    if end > start + 1 { sort(edit companions[start..end]) }
    start = end
  }
}

inline fn run_end<T: Sortable>(values: [T], start: Size) -> Size {
  var end = start + 1
  while end < values.size and values[end].key() == values[start].key() { end += 1 }
  end
}

// Returns where each worker's part starts, and then the end of the last. No tie is divided.
pub fn divide<T: Sortable>(values: [T]) -> List<Int> {
  require values.size > 0

  List.filled_by(team_size + 1, worker => {
    if worker == team_size { return values.size }
    first = values[values.size * worker / team_size].key()
    values.partition_point(value => value.key() < first)
  })
}
