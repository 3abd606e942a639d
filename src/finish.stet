// Sorts a bucket that fits in the cache. One line from its least key to its greatest predicts a
// slot for each value, a counting sort puts the slots in order, and insertion sort does the rest.
import cpu/simd512
import ./fallback
import ./insertion
import ./keys { Sortable }
import ./line { Line }
import ./tally { Tally }

// Positions in a bucket are kept as u16s.
pub const max_capacity = 1 << 15

// A slot is predicted to hold one value. One that holds more than this goes to the
// fallback, so insertion sort never moves a value farther.
pub const crowd_limit = 32

// How many slots' counts fill a vector.
const slot_lanes = 32

// The room that sweeps need after a bucket's values.
const padding = crowd_limit + insertion.reach + insertion.stride

pub type Capacity = Int where 1 <= it <= max_capacity

pub type Finisher<T: Sortable> { placed: List<T>, slots: List<u16>, cursors: List<u16> }

pub fn Finisher.new(capacity: Capacity) -> Finisher<T> {
  Finisher {
    placed: List.filled(capacity + padding, T.from_key(0)),
    slots: List.filled(capacity, 0),
    cursors: List.filled(capacity + slot_lanes, 0),
  }
}

pub fn Finisher.sort(edit self, edit values: [T], edit tally: Tally) {
  require 0 < values.size <= @slots.size

  edit slots = @slots[..values.size]
  edit cursors = @cursors[..values.size.round_up(slot_lanes)]

  (low, high) = key_range(values)
  predict(values, Line.across(low, high, values.size), edit slots)
  count_slots(slots, edit cursors)
  sweeps = sweeps_for(cursors)
  fullest = counts_to_starts(edit cursors)
  scatter(values, slots, edit cursors, edit @placed)

  shift = sweeps * insertion.reach
  edit swept = @placed[..(values.size + shift).round_up(insertion.stride)]
  swept[values.size..].fill(T.from_key(high))
  for _ in 0..sweeps { insertion.sweep(edit swept, T.from_key(low)) }
  values.copy_from(swept[shift..shift + values.size])

  crowded = if fullest > crowd_limit { sort_crowds(edit values, cursors, edit tally) } else { 0 }
  insertion.sort(edit values)
  tally.predicted += values.size - crowded
}

// Returns the least key and the greatest.
simd fn key_range<T: Sortable>(values: [T]) -> (u64, u64) {
  simd512.enable()

  var low = u64.max_value(), high = u64(0)
  for value in values {
    (low, high) = (min(low, value.key()), max(high, value.key()))
  }

  (low, high)
}

simd fn predict<T: Sortable>(values: [T], line: Line, edit slots: [u16]) {
  require slots.size == values.size

  simd512.enable()

  for at, value in values { slots[at] = line.place(value.key()) }
}

fn count_slots(slots: [u16], edit counts: [u16]) {
  counts.fill(0)
  for slot in slots { counts[slot] +%= 1 }
}

// A sweep costs about as much as inserting the values of one slot in 512, so there's another while
// more slots than that are beyond the reach of those so far.
simd fn sweeps_for(counts: [u16]) -> Size {
  simd512.enable()

  for sweeps in 1..crowd_limit / insertion.reach {
    reach = u16(sweeps * insertion.reach)
    var beyond = u16(0)
    for count in counts {
      beyond +%= if (count > reach) & (count <= crowd_limit) { 1 } else { 0 }
    }

    if beyond <= counts.size / 512 { return sweeps }
  }

  crowd_limit / insertion.reach
}

// Replaces each slot's count with where it starts, and returns the greatest count.
simd fn counts_to_starts(edit slots: [u16]) -> Int {
  simd512.enable()

  var before = u16(0), fullest = [u16(0); slot_lanes]
  for start in 0..=slots.size - slot_lanes by slot_lanes {
    edit row = slots[start..start + slot_lanes]
    var sums = [u16(0); slot_lanes]
    for k in 0..slot_lanes { sums[k] = row[k] }
    for k in 0..slot_lanes { fullest[k] = max(fullest[k], sums[k]) }
    add_earlier_lanes<1>(edit sums)
    add_earlier_lanes<2>(edit sums)
    add_earlier_lanes<4>(edit sums)
    add_earlier_lanes<8>(edit sums)
    add_earlier_lanes<16>(edit sums)
    for k in 0..slot_lanes { row[k] = before +% sums[k] -% row[k] }
    before += sums[slot_lanes - 1]
  }

  var greatest = u16(0)
  for count in fullest { greatest = max(greatest, count) }
  greatest
}

inline fn add_earlier_lanes<distance>(edit sums: [u16; slot_lanes]) {
  var earlier = [u16(0); slot_lanes]
  for k in 0..slot_lanes {
    earlier[k] = if k < distance { 0 } else { sums[k - distance] }
  }

  for k in 0..slot_lanes { sums[k] +%= earlier[k] }
}

// Leaves each cursor at the end of its slot.
fn scatter<T: Sortable>(values: [T], slots: [u16], edit cursors: [u16], edit placed: [T]) {
  require slots.size == values.size

  for at, slot in slots {
    position = cursors[slot]
    placed[position] = values[at]
    cursors[slot] = position +% 1

    // The next bucket follows this one in memory.
    values.prefetch(values.size + at)
  }
}

// Puts each slot that's too full for insertion sort in order, and returns how many values they
// hold.
fn sort_crowds<T: Sortable>(edit values: [T], ends: [u16], edit tally: Tally) -> Int {
  var start = 0, crowded = 0
  for end in ends {
    if end - start > crowd_limit {
      edit crowd = values[start..end]
      (low, high) = key_range(crowd)
      if low == high {
        tally.repeated += crowd.size
      } else {
        fallback.sort(edit crowd)
        tally.fallback += crowd.size
      }

      crowded += crowd.size
    }

    start = end
  }

  crowded
}
