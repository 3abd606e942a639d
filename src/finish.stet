// Sorts a bucket that fits in the cache. One line from its least key to its greatest predicts a
// slot for each value, a counting sort puts the slots in order, and insertion sort does the rest.
import cpu/simd512
import ./fallback
import ./keys { Sortable }
import ./line { Line }
import ./tally { Tally }

// Positions in a bucket are kept as u16s.
pub const max_capacity = 1 << 15

// A slot is predicted to hold one value. One that holds more than this goes to the
// fallback, so insertion sort never moves a value farther.
pub const crowd_limit = 32

pub type Capacity = Int where 1 <= it <= max_capacity

pub type Finisher { keys: List<u64>, placed: List<u64>, slots: List<u16>, cursors: List<u16> }

pub fn Finisher.new(capacity: Capacity) -> Finisher {
  Finisher {
    keys: List.filled(capacity, 0),
    placed: List.filled(capacity, 0),
    slots: List.filled(capacity, 0),
    cursors: List.filled(capacity, 0),
  }
}

pub fn Finisher.sort<T: Sortable>(edit self, edit values: [T], edit tally: Tally) {
  require 0 < values.size <= @keys.size

  edit keys = @keys[..values.size]
  edit placed = @placed[..values.size]
  edit slots = @slots[..values.size]
  edit cursors = @cursors[..values.size]

  (low, high) = read_keys(values, edit keys)
  predict(keys, Line.across(low, high, cursors.size), edit slots)
  fullest = count_slots(slots, edit cursors)
  scatter(keys, slots, edit cursors, edit placed)
  crowded = if fullest > crowd_limit { sort_crowds(edit placed, cursors, edit tally) } else { 0 }
  insertion_sort(edit placed)
  write_values(placed, edit values)
  tally.predicted += values.size - crowded
}

// Returns the least key and the greatest.
simd fn read_keys<T: Sortable>(values: [T], edit keys: [u64]) -> (u64, u64) {
  require keys.size == values.size

  simd512.enable()

  var low = u64.max_value(), high = u64(0)
  for at, value in values {
    key = value.key()
    keys[at] = key
    low = min(low, key)
    high = max(high, key)
  }

  (low, high)
}

simd fn predict(keys: [u64], line: Line, edit slots: [u16]) {
  require slots.size == keys.size

  simd512.enable()

  for at, key in keys { slots[at] = line.place(key) }
}

// Sets each cursor to where its slot starts, and returns the size of the fullest slot.
simd fn count_slots(slots: [u16], edit cursors: [u16]) -> Int {
  cursors.fill(0)
  for slot in slots { cursors[slot] +%= 1 }

  var fullest = u16(0)
  for count in cursors { fullest = max(fullest, count) }

  var start = u16(0)
  for edit cursor in cursors { (cursor, start) = (start, start +% cursor) }
  fullest
}

// Leaves each cursor at the end of its slot.
fn scatter(keys: [u64], slots: [u16], edit cursors: [u16], edit placed: [u64]) {
  require slots.size == keys.size

  for at, slot in slots {
    position = cursors[slot]
    placed[position] = keys[at]
    cursors[slot] = position +% 1
  }
}

// Puts each slot that's too full for insertion sort in order, and returns how many values they
// hold.
fn sort_crowds(edit placed: [u64], ends: [u16], edit tally: Tally) -> Int {
  var start = 0, crowded = 0
  for end in ends {
    if end - start > crowd_limit {
      edit crowd = placed[start..end]
      first = crowd[0]
      if crowd.all(key => key == first) {
        tally.repeated += crowd.size
      } else {
        fallback.sort(edit crowd)
        tally.fallback += crowd.size
      }

      crowded += crowd.size
    }

    start = end
  }

  crowded
}

// Nearly every key moves by two places at most, but no branch could predict how far. So the three
// greatest keys so far stay in registers, where a new one is inserted without a branch.
fn insertion_sort(edit keys: [u64]) {
  if keys.size < 3 { return fallback.sort(edit keys) }
  fallback.sort(edit keys[..3])

  var third = keys[0], second = keys[1], greatest = keys[2]
  for next in 3..keys.size {
    key = keys[next]
    keys[next - 3] = third
    if key < third {
      var hole = next - 3
      while hole > 0 and keys[hole - 1] > key {
        keys[hole] = keys[hole - 1]
        hole -= 1
      }

      keys[hole] = key
    } else {
      third = min(second, key)
      second = min(greatest, max(second, key))
      greatest = max(greatest, key)
    }
  }

  (keys[keys.size - 3], keys[keys.size - 2], keys[keys.size - 1]) = (third, second, greatest)
}

simd fn write_values<T: Sortable>(keys: [u64], edit values: [T]) {
  require keys.size == values.size

  simd512.enable()

  for at, key in keys { values[at] = T.from_key(key) }
}
