// Lemmas for following rows through code that works on a part of the two arrays at a time.
part of rows

pub proof fn slicing<T: Sortable, C: Sortable>(values: [T], companions: [C], start: Int, end: Int) {
  require is_part(values, companions, start, end)
  claim identical(rows_in(values, companions, start, end), rows_of(values, companions)[start..end])
}

pub proof fn changing_a_part<T: Sortable, C: Sortable>(
  values: [T],
  companions: [C],
  before: [T],
  with_before: [C],
  start: Int,
  end: Int,
) {
  spec now = rows_of(values, companions)
  spec was = rows_of(before, with_before)

  require is_part(values, companions, start, end), is_same_outside(values, before, start, end)
  require not is_carried<C>() or is_same_outside(companions, with_before, start, end)

  claim is_same_outside(now, was, start, end)
  claim identical(rows_in(values, companions, start, end), now[start..end])
  claim identical(rows_in(before, with_before, start, end), was[start..end])
}

pub proof fn reordering_a_part<T: Sortable, C: Sortable>(
  values: [T],
  companions: [C],
  before: [T],
  with_before: [C],
  start: Int,
  end: Int,
) {
  require is_part(values, companions, start, end), is_same_outside(values, before, start, end)
  require not is_carried<C>() or is_same_outside(companions, with_before, start, end)
  require is_permutation(
    rows_in(values, companions, start, end),
    rows_in(before, with_before, start, end),
  )
  claim is_permutation(rows_of(values, companions), rows_of(before, with_before))

  changing_a_part(values, companions, before, with_before, start, end)
  cuts.replacing_a_part(rows_of(values, companions), rows_of(before, with_before), start, end)
}

pub proof fn reordering_every_part<T: Sortable, C: Sortable>(
  values: [T],
  companions: [C],
  before: [T],
  with_before: [C],
  bounds: [Int],
) {
  spec now = rows_of(values, companions)
  spec was = rows_of(before, with_before)

  require bounds.size > 0, bounds[0] == 0, bounds[bounds.size - 1] == values.size == before.size
  require every at in 0..bounds.size - 1 {
    (start, end) = (bounds[at], bounds[at + 1])
    is_part(values, companions, start, end)
      and is_part(before, with_before, start, end)
      and is_permutation(
        rows_in(values, companions, start, end),
        rows_in(before, with_before, start, end),
      )
  }

  claim is_permutation(now, was)

  prove every at in 0..bounds.size - 1 { is_reordered(now, was, bounds[at], bounds[at + 1]) } by {
    slicing(values, companions, bounds[at], bounds[at + 1])
  }

  reordering_first_parts(now, was, bounds, bounds.size - 1)
}

spec fn is_reordered(now: [Row], was: [Row], start: Int, end: Int) -> Bool {
  0 <= start <= end <= now.size == was.size and is_permutation(now[start..end], was[start..end])
}

proof fn reordering_first_parts(now: [Row], was: [Row], bounds: [Int], count: Int) {
  require 0 <= count < bounds.size, bounds[0] == 0, now.size == was.size
  require every at in 0..count { is_reordered(now, was, bounds[at], bounds[at + 1]) }
  decreases count
  claim is_reordered(now, was, 0, bounds[count])

  if count > 0 { reordering_first_parts(now, was, bounds, count - 1) }
}

pub proof fn same_rows_have_the_same_values<T: Sortable, C: Sortable>(
  values: [T],
  companions: [C],
  before: [T],
  with_before: [C],
) {
  spec now = rows_of(values, companions)
  spec was = rows_of(before, with_before)

  require is_permutation(now, was)

  claim is_permutation(values, before)

  prove keys_of(values) == now.map(row => row.key) and keys_of(before) == was.map(row => row.key)
  keys.same_keys_are_the_same_values(values, before)
}

pub proof fn same_rows_have_the_same_companions<T: Sortable, C: Sortable>(
  values: [T],
  companions: [C],
  before: [T],
  with_before: [C],
) {
  spec now = rows_of(values, companions)
  spec was = rows_of(before, with_before)

  require is_permutation(now, was), match_up(values, companions), match_up(before, with_before)

  claim not is_carried<C>() or is_permutation(companions, with_before)

  if is_carried<C>() {
    prove keys_of(companions) == now.map(row => row.companion)
    prove keys_of(with_before) == was.map(row => row.companion)
    keys.same_keys_are_the_same_values(companions, with_before)
  }
}

pub proof fn lone_values_are_their_rows<T: Sortable, C: Sortable>(
  values: [T],
  blanks: [C],
  before: [T],
) {
  claim if not is_carried<C>() and is_permutation(values, before) {
    is_permutation(rows_of(values, blanks), rows_of(before, blanks))
  }

  if not is_carried<C>() {
    prove rows_of(values, blanks) == values.map(value => Row { key: value.key(), companion: 0 })
    prove rows_of(before, blanks) == before.map(value => Row { key: value.key(), companion: 0 })
  }
}
