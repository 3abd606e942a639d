// Terms and lemmas for the proofs of code that sorts an array a part at a time.
import ./keys { Sortable, is_in_order }

// Whether no value before `at` is larger than any from there on.
pub spec fn is_cut<T: Sortable>(values: [T], at: Int) -> Bool {
  0 <= at <= values.size and every j in at..values.size {
    every i in 0..at { values[i].key() <= values[j].key() }
  }
}

// Whether `after` has the same values, and every cut that `before` had.
pub spec fn is_no_less_sorted<T: Sortable>(after: [T], before: [T]) -> Bool {
  after.size == before.size and is_permutation(after, before) and every at in 0..=before.size {
    if is_cut(before, at) { is_cut(after, at) }
  }
}

pub proof fn swapping_neighbors<T: Sortable>(values: [T], at: Int) {
  require 0 <= at < values.size - 1, values[at + 1].key() < values[at].key()
  claim is_no_less_sorted(values.swapped(at, at + 1), values)
}
