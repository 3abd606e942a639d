// Finds the rows that have equal values, once the values are in order, so that their companions can
// be sorted. Equal values of a built-in type are all alike, so they needn't move too.
part proofs/ties

import ./cuts { is_between, is_same_outside }
import ./keys { Sortable, is_in_order }
import ./rows { Row, rows_in, rows_of }
import ./team { team_size }

// Whether the companions of equal neighbors are in order.
pub spec fn are_sorted<T: Sortable, C: Sortable>(values: [T], companions: [C]) -> Bool {
  companions.size == values.size and every at in 1..values.size {
    is_between(values, at) or companions[at - 1].key() <= companions[at].key()
  }
}

// Calls `sort` with the companions of each run of equal values, and those values. Reordering them
// changes nothing in a proof, which takes a key to stand for the whole value.
pub fn sort_each<T: Sortable, C: Sortable>(
  edit values: [T],
  edit companions: [C],
  sort: fn(edit [C], edit [T]),
) {
  require companions.size == values.size
  claim identical(values, old values) and are_sorted(values, companions)
  claim is_permutation(rows_of(values, companions), rows_of(values, old companions))

  var start: Size = 0
  while start + 1 < values.size {
    invariant identical(values, old values) and start <= values.size and is_between(values, start)
    invariant every at in 1..start {
      is_between(values, at) or companions[at - 1].key() <= companions[at].key()
    }

    invariant is_permutation(rows_of(values, companions), rows_of(values, old companions))

    end = run_end(values, start)
    if end > start + 1 {
      spec before = companions
      sort(edit companions[start..end], edit values[start..end])
      proof a_reordered_tie_is_the_same(values, old values, start, end)
      proof reordering_a_tie(values, companions, before, start, end)
    }

    start = end
  }
}

inline fn run_end<T: Sortable>(values: [T], start: Size) -> Size {
  require start < values.size
  claim start < result <= values.size and is_between(values, result)
  claim every at in start..result { values[at].key() == values[start].key() }

  var end = start + 1
  while end < values.size and values[end].key() == values[start].key() { end += 1 }
  end
}

// Returns where each worker's part starts, and then the end of the last. No tie is divided.
pub fn divide<T: Sortable>(values: [T]) -> List<Int> {
  require values.size > 0
  proved require is_in_order(values)
  claim are_bounds(values, result)

  List.filled_by(team_size + 1, worker => {
    if worker == team_size {
      values.size
    } else {
      run_start(values, values.size * worker / team_size)
    }
  })
}

fn run_start<T: Sortable>(values: [T], within: Size) -> Size {
  require within < values.size
  proved require is_in_order(values)
  claim result <= within and is_between(values, result)
  claim every at in 0..values.size { (at < result) == (values[at].key() < values[within].key()) }

  values.partition_point(value => value.key() < values[within].key())
}

pub spec fn are_bounds<T: Sortable>(values: [T], bounds: [Int]) -> Bool {
  bounds.size == team_size + 1
    and bounds[0] == 0
    and bounds[team_size] == values.size
    and every at in 0..team_size {
      0 <= bounds[at] <= bounds[at + 1] <= values.size and is_between(values, bounds[at])
    }
}
