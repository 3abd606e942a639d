// Terms and lemmas for the proofs of code that sorts an array a part at a time.
import ./keys { Sortable, is_in_order }

// Whether no value before `at` is larger than any from there on.
pub spec fn is_cut<T: Sortable>(values: [T], at: Int) -> Bool {
  0 <= at <= values.size and every j in at..values.size {
    every i in 0..at { values[i].key() <= values[j].key() }
  }
}

// Whether no run of equal values reaches across this position.
pub spec fn is_between<T: Sortable>(values: [T], at: Int) -> Bool {
  at <= 0 or at >= values.size or values[at - 1].key() != values[at].key()
}

// Whether `after` has the same values, and every cut that `before` had.
pub spec fn is_no_less_sorted<T: Sortable>(after: [T], before: [T]) -> Bool {
  after.size == before.size and is_permutation(after, before) and every at in 0..=before.size {
    if is_cut(before, at) { is_cut(after, at) }
  }
}

pub proof fn swapping_neighbors<T: Sortable>(values: [T], at: Int) {
  require 0 <= at < values.size - 1, values[at + 1].key() < values[at].key()
  claim is_no_less_sorted(values.swapped(at, at + 1), values)
}

// Whether the values from `start` on are in their final places.
pub spec fn is_sorted_from<T: Sortable>(values: [T], start: Int) -> Bool {
  0 <= start <= values.size and every at in start..=values.size { is_cut(values, at) }
}

pub spec fn is_same_outside<T: Exact>(after: [T], before: [T], start: Int, end: Int) -> Bool {
  after.size == before.size
    and 0 <= start <= end <= before.size
    and every at in 0..before.size { start <= at < end or identical(after[at], before[at]) }
}

pub proof fn replacing_a_part<T: Exact>(after: [T], before: [T], start: Int, end: Int) {
  require is_same_outside(after, before, start, end)
  claim is_permutation(after + before[start..end], before + after[start..end])
  claim if is_permutation(after[start..end], before[start..end]) { is_permutation(after, before) }

  prove identical(after, before[..start] + after[start..end] + before[end..])
}

pub proof fn sorting_a_part<T: Sortable>(after: [T], before: [T], start: Int, end: Int) {
  require is_same_outside(after, before, start, end), is_cut(before, start), is_cut(before, end)
  require is_permutation(after[start..end], before[start..end]), is_in_order(after[start..end])
  claim is_no_less_sorted(after, before)
  claim every at in start..=end { is_cut(after, at) }

  replacing_a_part(after, before, start, end)
}

pub spec fn never_fall(bounds: [Int]) -> Bool {
  every j in 0..bounds.size {
    every i in 0..j { bounds[i] <= bounds[j] }
  }
}

// Whether the bounds divide all of the values into parts that can be sorted separately.
pub spec fn is_divided<T: Sortable>(values: [T], bounds: [Int]) -> Bool {
  bounds.size > 0
    and bounds[0] == 0
    and bounds[bounds.size - 1] == values.size
    and never_fall(bounds)
    and every bound in bounds { is_cut(values, bound) }
}

pub spec fn are_parts_sorted<T: Sortable>(after: [T], before: [T], bounds: [Int]) -> Bool {
  after.size == before.size and is_divided(before, bounds) and every at in 0..bounds.size - 1 {
    (start, end) = (bounds[at], bounds[at + 1])
    is_in_order(after[start..end]) and is_permutation(after[start..end], before[start..end])
  }
}

pub proof fn sorting_every_part<T: Sortable>(after: [T], before: [T], bounds: [Int]) {
  require are_parts_sorted(after, before, bounds)
  claim is_in_order(after) and is_permutation(after, before)

  sorting_first_parts(after, before, bounds, bounds.size - 1, after)
}

// `partly` has the first `count` parts from `after`, and the rest from `before`.
proof fn sorting_first_parts<T: Sortable>(
  after: [T],
  before: [T],
  bounds: [Int],
  count: Int,
  partly: [T],
) {
  require are_parts_sorted(after, before, bounds), 0 <= count < bounds.size
  require identical(partly, after[..bounds[count]] + before[bounds[count]..])
  decreases count
  claim is_no_less_sorted(partly, before) and every at in 0..=bounds[count] { is_cut(partly, at) }

  if count > 0 {
    (start, end) = (bounds[count - 1], bounds[count])
    earlier = after[..start] + before[start..]
    sorting_first_parts(after, before, bounds, count - 1, earlier)
    prove identical(partly[start..end], after[start..end])
      and identical(earlier[start..end], before[start..end])
    sorting_a_part(partly, earlier, start, end)
  }
}
