// Shows that ties can be sorted a part at a time, and that sorting one keeps the rows.
part of ties

proof fn sorting_every_part<T: Sortable, C: Sortable>(values: [T], companions: [C], bounds: [Int]) {
  require companions.size == values.size, are_bounds(values, bounds)
  require every at in 0..team_size {
    are_sorted(values[bounds[at]..bounds[at + 1]], companions[bounds[at]..bounds[at + 1]])
  }

  claim are_sorted(values, companions)
}

proof fn a_reordered_tie_is_the_same<T: Sortable>(after: [T], before: [T], start: Int, end: Int) {
  require start < end, is_same_outside(after, before, start, end)
  require is_permutation(after[start..end], before[start..end])
  require every at in start..end { before[at].key() == before[start].key() }
  claim identical(after, before)

  (value, now, was) = (T.from_key(before[start].key()), after[start..end], before[start..end])
  prove every one in was { identical(one, value) }

  // Each value that's there now was there before.
  prove every one in now { identical(one, value) } by {
    count_of_identical(now, one)
    count_of_identical(was, one)
  }
}

proof fn reordering_a_tie<T: Sortable, C: Sortable>(
  values: [T],
  after: [C],
  before: [C],
  start: Int,
  end: Int,
) {
  require after.size == values.size, start < end, is_same_outside(after, before, start, end)
  require is_permutation(after[start..end], before[start..end])
  require every at in start..end { values[at].key() == values[start].key() }
  claim is_permutation(rows_of(values, after), rows_of(values, before))

  if is_carried<C>() {
    (key, now, was) = (values[start].key(), after[start..end], before[start..end])
    prove rows_in(values, after, start, end) == now.map(one => Row { key, companion: one.key() })
    prove rows_in(values, before, start, end) == was.map(one => Row { key, companion: one.key() })
    rows.reordering_a_part(values, after, values, before, start, end)
  }
}
