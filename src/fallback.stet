// The sort for values whose places couldn't be predicted. It's an introsort: quicksort, until too
// many pivots have been bad, and then heapsort. It works in place, in n log n time at worst.
import ./keys { Sortable, is_in_order }
import ./rows { are_paired, carried, is_carried, no_companions, rows_of }

// A part of at most this many values is left to insertion sort.
const short_part = 16

pub fn sort<T: Sortable, C: Sortable>(edit values: [T], edit companions: [C]) {
  require are_paired(values, companions)
  claim is_in_order(values) and is_permutation(values, old values)
  claim is_permutation(rows_of(values, companions), rows_of(old values, old companions))
  claim key_at.calls.size <= values.size * (10 * values.size.bit_width() + 16)
  claim terminates
  claim never allocates

  quicksort(edit values, edit companions, 0, levels_for(values.size))
}

pub fn sort_alone<T: Sortable>(edit values: [T]) {
  claim is_in_order(values) and is_permutation(values, old values)

  var blanks = no_companions
  sort(edit values, edit blanks)
}

// Each pass of every inner loop here reads a key, so the claims count these calls to limit the
// work.
inline fn key_at<T: Sortable>(values: [T], at: Int) -> u64 { values[at].key() }

fn levels_for(size: Size) -> Size { 2 * size.bit_width() }

// No key in `values` is less than `floor`. Each level uses up one of `levels_left`, and takes
// linear time in all, which is what bounds both the time and the stack.
// allow(deep-input): it starts with two levels for each bit of the size.
fn quicksort<T: Sortable, C: Sortable>(
  edit values: [T],
  edit companions: [C],
  floor: u64,
  levels_left: Size,
) {
  require are_paired(values, companions)
  decreases levels_left
  claim is_permutation(values, old values)
  claim is_permutation(rows_of(values, companions), rows_of(old values, old companions))
  claim if (old values).all(value => value.key() >= floor) { is_in_order(values) }
  claim key_at.calls.size <= most_reads(values.size, levels_left)

  if values.size <= short_part { return insertion_sort(edit values, edit companions) }
  if levels_left == 0 { return heapsort(edit values, edit companions) }

  pivot = choose_pivot(values)
  if pivot == floor {
    // The pivot is the least key, so its copies are finished once they're at the front.
    split = partition(edit values, edit companions, key => key <= pivot)
    proof reads_add_up(values.size, split, levels_left)
    spec (upper, with_upper) = (values, companions)
    quicksort(edit values[split..], edit companions[carried<C>(split)..], floor, levels_left - 1)
    proof rows.reordering_a_part(values, companions, upper, with_upper, split, values.size)
  } else {
    split = partition(edit values, edit companions, key => key < pivot)
    proof reads_add_up(values.size, split, levels_left)
    spec (lower, with_lower) = (values, companions)
    quicksort(edit values[..split], edit companions[..carried<C>(split)], floor, levels_left - 1)
    proof rows.reordering_a_part(values, companions, lower, with_lower, 0, split)
    spec (upper, with_upper) = (values, companions)
    quicksort(edit values[split..], edit companions[carried<C>(split)..], pivot, levels_left - 1)
    proof rows.reordering_a_part(values, companions, upper, with_upper, split, values.size)
  }
}

fn choose_pivot<T: Sortable>(values: [T]) -> u64 {
  require values.size > short_part

  if values.size < 128 { return median_of_three(values) }
  third = values.size / 3
  median(
    median_of_three(values[..third]),
    median_of_three(values[third..2 * third]),
    median_of_three(values[2 * third..]),
  )
}

fn median_of_three<T: Sortable>(values: [T]) -> u64 {
  require values.size > 0

  sixth = values.size / 6
  median(key_at(values, sixth), key_at(values, 3 * sixth), key_at(values, 5 * sixth))
}

fn median(a: u64, b: u64, c: u64) -> u64 { max(min(a, b), min(max(a, b), c)) }

// Moves the values that pass the test to the front, and returns how many there are. It swaps every
// value, since a branch on the test would be mispredicted half of the time.
fn partition<T: Sortable, C: Sortable>(
  edit values: [T],
  edit companions: [C],
  goes_first: fn(u64) -> Bool,
) -> Size {
  require are_paired(values, companions)
  claim result <= values.size and is_permutation(values, old values)
  claim is_permutation(rows_of(values, companions), rows_of(old values, old companions))
  claim every i in 0..values.size { goes_first(values[i].key()) == (i < result) }

  var split: Size = 0
  for at in 0..values.size {
    passes = goes_first(key_at(values, at))
    rows.swap(edit values, edit companions, split, at)
    split += Int(passes)
  }

  split
}

fn insertion_sort<T: Sortable, C: Sortable>(edit values: [T], edit companions: [C]) {
  require are_paired(values, companions)
  claim is_in_order(values) and is_permutation(values, old values)
  claim is_permutation(rows_of(values, companions), rows_of(old values, old companions))
  claim key_at.calls.size <= values.size * values.size

  for next in 1..values.size {
    invariant key_at.calls.size <= (next - 1) * values.size
    invariant is_in_order(values.first_items(next)) and is_permutation(values, old values)
    invariant is_permutation(rows_of(values, companions), rows_of(old values, old companions))

    value = values[next]
    var hole = next
    while hole > 0 and key_at(values, hole - 1) > value.key() {
      invariant key_at.calls.size <= (next - 1) * values.size + next - hole
      invariant 0 <= hole <= next and is_permutation(values.with_item_at(hole, value), old values)
      invariant is_permutation(
        rows_of(values.with_item_at(hole, value), companions),
        rows_of(old values, old companions),
      )
      invariant every j in 0..=next {
        every i in 0..j { i == hole or j == hole or values[i].key() <= values[j].key() }
      }

      invariant every j in hole + 1..=next { value.key() < values[j].key() }

      spec before = rows_of(values.with_item_at(hole, value), companions)
      values[hole] = values[hole - 1]
      if is_carried<C>() { companions.swap(hole - 1, hole) }
      hole -= 1
      prove rows_of(values.with_item_at(hole, value), companions) == before.swapped(hole, hole + 1)
    }

    values[hole] = value
  }
}

fn heapsort<T: Sortable, C: Sortable>(edit values: [T], edit companions: [C]) {
  require are_paired(values, companions)
  claim is_in_order(values) and is_permutation(values, old values)
  claim is_permutation(rows_of(values, companions), rows_of(old values, old companions))
  claim key_at.calls.size <= 6 * values.size * values.size.bit_width()

  for root in reverse 0..values.size / 2 {
    invariant key_at.calls.size <= (values.size / 2 - root) * 4 * values.size.bit_width()
    invariant is_heap(values, root, values.size) and is_permutation(values, old values)

    sift_down(edit values, edit companions, root, values.size)
  }

  for end in reverse 1..values.size {
    invariant key_at.calls.size
      <= (values.size / 2 + max(values.size - end, 0)) * 4 * values.size.bit_width()

    // The values from `end` on are in their final places.
    invariant every j in end..values.size {
      every i in 0..j { values[i].key() <= values[j].key() }
    }

    prove every i in 0..=end { values[i].key() <= values[0].key() } by {
      root_is_greatest(values, end + 1, i)
    }

    rows.swap(edit values, edit companions, 0, end)
    sift_down(edit values, edit companions, 0, end)
  }
}

// Moves the value at `root` down the heap in `values[..end]`, until no child is larger.
fn sift_down<T: Sortable, C: Sortable>(
  edit values: [T],
  edit companions: [C],
  root: Size,
  end: Size,
) {
  require are_paired(values, companions), root < end <= values.size
  claim is_permutation(values, old values)
  claim is_permutation(rows_of(values, companions), rows_of(old values, old companions))
  claim every i in end..values.size { identical(values[i], old values[i]) }
  claim every j in end..values.size {
    if (every i in 0..end { (old values)[i].key() <= values[j].key() }) {
      every i in 0..end { values[i].key() <= values[j].key() }
    }
  }

  claim if is_heap(old values, root + 1, end) { is_heap(values, root, end) }
  claim key_at.calls.size <= 4 * values.size.bit_width()

  var parent = root
  while 2 * parent + 1 < end {
    invariant parent < end and key_at.calls.size <= 4 * ((parent + 1).bit_width() - 1)
    invariant if is_heap(old values, root + 1, end) {
      every i in 2 * root + 1..end {
        if (i - 1) / 2 != parent {
          values[i].key() <= values[(i - 1) / 2].key()
        } else {
          parent == root or values[i].key() <= values[(parent - 1) / 2].key()
        }
      }
    }

    var child = 2 * parent + 1
    if child + 1 < end {
      child += Int(key_at(values, child) < key_at(values, child + 1))
    }

    if key_at(values, parent) >= key_at(values, child) { return }
    rows.swap(edit values, edit companions, parent, child)
    parent = child
  }
}

spec fn most_reads(size: Size, levels: Int) -> Int {
  size * (2 * levels + 6 * size.bit_width() + short_part)
}

proof fn reads_add_up(size: Size, split: Size, levels: Size) {
  spec lower = most_reads(split, levels - 1)

  require split <= size, levels > 0

  claim lower >= 0
  claim lower + most_reads(size - split, levels - 1) + 2 * size <= most_reads(size, levels)
}

// Whether no value from `root` on has a larger child before `end`.
spec fn is_heap<T: Sortable>(values: [T], root: Int, end: Int) -> Bool {
  0 <= root
    and end <= values.size
    and every i in 2 * root + 1..end { values[i].key() <= values[(i - 1) / 2].key() }
}

proof fn root_is_greatest<T: Sortable>(values: [T], end: Int, at: Int) {
  require is_heap(values, 0, end), 0 <= at < end
  claim values[at].key() <= values[0].key()

  if at > 0 { root_is_greatest(values, end, (at - 1) / 2) }
}
