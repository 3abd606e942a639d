// Sorts a bucket that fits in the cache. One line from its least key to its greatest predicts a
// slot for each value, a counting sort puts the slots in order, and insertion sort does the rest.
import cpu/simd512
import ./fallback
import ./insertion
import ./keys { Sortable }
import ./line { Line }
import ./tally { Tally }

// Counts and positions in a bucket are kept as u16s, so no sum of counts wraps.
pub const max_capacity = 1 << 15

const values_per_slot = 2

// A slot that holds more values than this is a crowd, which is sorted by itself, so insertion sort
// never moves a value farther.
pub const crowd_limit = 32

// A crowd gets a line of its own, until it has had this many. Then it goes to the fallback.
const max_lines = 3

// How many slots' counts fill a vector.
const slot_lanes = 32

// The room that sweeps need after a bucket's values.
pub const padding = crowd_limit + insertion.stride

pub type Capacity = Int where 1 <= it <= max_capacity

data Crowd { start: u16, end: u16 }

pub type Finisher {
  slots: List<u16>,
  cursors: List<u16>,
  // A stack of the crowds that are yet to be sorted, under each line so far.
  crowds: List<Crowd>,
}

pub fn Finisher.new(capacity: Capacity) -> Finisher {
  var crowds = List<Crowd>()
  crowds.reserve_exact(max_lines * capacity / crowd_limit)
  Finisher {
    slots: List.filled(capacity, 0),
    cursors: List.filled(capacity / values_per_slot + slot_lanes, 0),
    crowds,
  }
}

// allow(deep-input): it goes no deeper than max_lines.
pub fn Finisher.sort<T: Sortable>(
  edit self,
  edit values: [T],
  edit space: [T],
  edit tally: Tally,
  lines_left: Size = max_lines,
) {
  require 0 < values.size <= @slots.size, values.size + padding <= space.size
  decreases lines_left

  (low, high) = key_range(values)
  if low == high and values.size > crowd_limit {
    tally.repeated += values.size
    return
  }

  if lines_left == 0 {
    fallback.sort(edit values)
    tally.fallback += values.size
    return
  }

  outer_crowds = @crowds.size
  @spread(edit values, edit space, low, high)

  var unsorted = values.size
  for _ in outer_crowds..@crowds.size {
    crowd = @crowds.pop() else panic("each call takes only its own crowds")
    insert(edit values[crowd.end..unsorted], edit tally)
    @sort(edit values[crowd.start..crowd.end], edit space, edit tally, lines_left - 1)
    unsorted = crowd.start
  }

  insert(edit values[..unsorted], edit tally)
}

fn insert<T: Sortable>(edit values: [T], edit tally: Tally) {
  insertion.sort(edit values)
  tally.predicted += values.size
}

// Puts the values in the order of their slots, and nearly in order within each. Notes the crowds.
fn Finisher.spread<T: Sortable>(edit self, edit values: [T], edit space: [T], low: u64, high: u64) {
  slot_count = values.size.ceil_div(values_per_slot)
  edit slots = @slots[..values.size]
  edit cursors = @cursors[..slot_count.round_up(slot_lanes)]

  predict(values, Line.across(low, high, slot_count), edit slots)
  count_slots(values, slots, edit cursors)
  sweeps = sweeps_for(cursors)
  fullest = counts_to_starts(edit cursors)
  scatter(values, slots, edit cursors, edit space[..values.size])
  if fullest > crowd_limit { find_crowds(cursors, edit @crowds) }

  shift = sweeps * insertion.reach
  edit swept = space[..(values.size + shift).round_up(insertion.stride)]
  swept[values.size..].fill(T.from_key(high))
  for _ in 0..sweeps { insertion.sweep(edit swept, T.from_key(low)) }
  values.copy_from(swept[shift..shift + values.size])
}

// Returns the least key and the greatest.
simd fn key_range<T: Sortable>(values: [T]) -> (u64, u64) {
  simd512.enable()

  var low = u64.max_value(), high = u64(0)
  for value in values {
    (low, high) = (min(low, value.key()), max(high, value.key()))
  }

  (low, high)
}

simd fn predict<T: Sortable>(values: [T], line: Line, edit slots: [u16]) {
  require slots.size == values.size

  simd512.enable()

  for at, value in values { slots[at] = line.place(value.key()) }
}

// This loop leaves memory idle, so it also fetches the next bucket, which follows `values`.
fn count_slots<T: Sortable>(values: [T], slots: [u16], edit counts: [u16]) {
  counts.fill(0)
  var start: Size = 0
  while start + 8 <= slots.size {
    values.prefetch(values.size + start)
    for k in 0..8 { counts[slots[start + k]] +%= 1 }
    start += 8
  }

  for slot in slots[start..] { counts[slot] +%= 1 }
}

// A sweep costs about as much as inserting the values of one slot in 256, so there's another while
// more slots than that are beyond the reach of those so far.
simd fn sweeps_for(counts: [u16]) -> Size {
  simd512.enable()

  for sweeps in 0..crowd_limit / insertion.reach {
    reach = u16(max(sweeps * insertion.reach, 1))
    var beyond = u16(0)
    for count in counts {
      beyond +%= if (count > reach) & (count <= crowd_limit) { 1 } else { 0 }
    }

    if beyond <= counts.size / 256 { return sweeps }
  }

  crowd_limit / insertion.reach
}

// Replaces each slot's count with where it starts, and returns the greatest count.
simd fn counts_to_starts(edit slots: [u16]) -> Int {
  simd512.enable()

  var before = u16(0), fullest = [u16(0); slot_lanes]
  for start in 0..=slots.size - slot_lanes by slot_lanes {
    edit row = slots[start..start + slot_lanes]
    var sums = [u16(0); slot_lanes]
    for k in 0..slot_lanes { sums[k] = row[k] }
    for k in 0..slot_lanes { fullest[k] = max(fullest[k], sums[k]) }
    add_earlier_lanes<1>(edit sums)
    add_earlier_lanes<2>(edit sums)
    add_earlier_lanes<4>(edit sums)
    add_earlier_lanes<8>(edit sums)
    add_earlier_lanes<16>(edit sums)
    for k in 0..slot_lanes { row[k] = before +% sums[k] -% row[k] }
    before += sums[slot_lanes - 1]
  }

  var greatest = u16(0)
  for count in fullest { greatest = max(greatest, count) }
  greatest
}

inline fn add_earlier_lanes<distance>(edit sums: [u16; slot_lanes]) {
  var earlier = [u16(0); slot_lanes]
  for k in 0..slot_lanes {
    earlier[k] = if k < distance { 0 } else { sums[k - distance] }
  }

  for k in 0..slot_lanes { sums[k] +%= earlier[k] }
}

// Leaves each cursor at the end of its slot.
fn scatter<T: Sortable>(values: [T], slots: [u16], edit cursors: [u16], edit placed: [T]) {
  require slots.size == values.size, placed.size == values.size, values.size <= max_capacity

  for at, slot in slots {
    position = cursors[slot]
    placed[position] = values[at]
    cursors[slot] = position + 1
  }
}

fn find_crowds(ends: [u16], edit crowds: List<Crowd>) {
  var start = u16(0)
  for group in ends.chunks(crowd_limit / 2) {
    group_end = group[group.size - 1]
    if group_end - start > crowd_limit {
      for end in group {
        if end - start > crowd_limit { crowds.push(Crowd { start, end }) }
        start = end
      }
    }

    start = group_end
  }
}
