import ./rows

// Returns an order of `0..size` in which every pivot is among the least values left, for as long as
// quicksort keeps trying. As in McIlroy's "A Killer Adversary for Quicksort", a value only gets its
// rank once it has been chosen.
pub fn worst_order(size: Size) -> List<u64> {
  // A value that has no rank yet is `size` plus the position that it started at.
  var values = List.filled_by(size, at => u64(size + at)), ranks = List.filled(size, u64(0))
  var ranked: Size = 0, start: Size = 0
  for _ in 0..levels_for(size) {
    loop {
      pivot = choose_pivot(values[start..])
      if pivot < size {
        var blanks = rows.no_companions
        start += partition(edit values[start..], edit blanks, key => key < pivot)
        break
      }

      values[values.find(pivot) else panic("a pivot is one of the values")] = u64(ranked)
      ranks[Int(pivot) - size] = u64(ranked)
      ranked += 1
    }
  }

  for value in values {
    if value < size { continue }
    ranks[Int(value) - size] = u64(ranked)
    ranked += 1
  }

  ranks
}
