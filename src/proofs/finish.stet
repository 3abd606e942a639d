// Shows that the counting sort keeps the values and cuts them at each slot, and that every crowd is
// found.
part of finish

// Whether every key is from `low` to `high`, and both of those are some value's key.
spec fn is_range<T: Sortable>(values: [T], low: u64, high: u64) -> Bool {
  low <= high
    and T.from_key(low).key() == low
    and T.from_key(high).key() == high
    and values.all(value => low <= value.key() <= high)
}

spec fn Crowd.is_cut_off<T: Sortable>(self, values: [T], limit: Int) -> Bool {
  @start <= @end <= limit and is_cut(values, @start) and is_cut(values, @end)
}

spec fn are_in_order(crowds: [Crowd], from: Int) -> Bool {
  from >= 0 and every j in from..crowds.size {
    crowds[j].start <= crowds[j].end and every i in from..j { crowds[i].end <= crowds[j].start }
  }
}

spec fn adds_whole_slots(crowds: [Crowd], before: [Crowd], ends: [u16]) -> Bool {
  before.is_prefix_of(crowds)
    and are_in_order(crowds, before.size)
    and every at in before.size..crowds.size {
      (crowds[at].start == 0 or ends.has(crowds[at].start)) and ends.has(crowds[at].end)
    }
}

spec fn follow_the_keys<T: Sortable>(slots: [u16], values: [T]) -> Bool {
  slots.size == values.size and every i in 0..slots.size {
    every j in 0..slots.size {
      if slots[i] < slots[j] { values[i].key() < values[j].key() }
    }
  }
}

proof fn places_rise<T: Sortable>(values: [T], slots: [u16], across: Line, high: u64) {
  require is_range(values, across.start, high), across.reaches(high), slots.size == values.size
  require every at in 0..values.size { slots[at] == across.place(values[at].key()) }
  claim follow_the_keys(slots, values) and every slot in slots { slot <= across.height(high) }
}

spec fn count_in(slots: [u16], slot: Int) -> Int { slots.count(other => other == slot) }

spec fn count_below(slots: [u16], slot: Int) -> Int { slots.count(other => other < slot) }

spec fn are_counts(counts: [u16], slots: [u16]) -> Bool {
  every slot in 0..counts.size { counts[slot] == count_in(slots, slot) }
}

// The sum of the counts before `end`.
spec fn total(counts: [u16], end: Int) -> Int {
  opaque

  claim result >= 0

  counts[..max(min(end, counts.size), 0)].sum()
}

proof fn totals_rise(counts: [u16]) {
  claim total(counts, 0) == 0
  claim every at in 0..counts.size { total(counts, at + 1) == total(counts, at) + counts[at] }
  claim every at in 0..=counts.size { total(counts, at) <= total(counts, counts.size) }
}

// Whether each lane has the sum of up to `width` counts, from `start` on, that end with its own.
spec fn are_sums(sums: [u16], counts: [u16], start: Int, width: Int) -> Bool {
  0 <= start <= counts.size - sums.size and every k in 0..sums.size {
    sums[k] == total(counts, start + k + 1) - total(counts, start + max(k + 1 - width, 0))
  }
}

proof fn counts_below_rise(slots: [u16]) {
  claim every slot: Size {
    count_below(slots, slot + 1) == count_below(slots, slot) + count_in(slots, slot)
  }

  claim every later: Size {
    every slot in 0..later { count_below(slots, slot) <= count_below(slots, later) }
  }
}

proof fn counts_add_up(slots: [u16], counts: [u16]) {
  require are_counts(counts, slots), counts.size <= 1 << 48
  claim every slot in 0..=counts.size { total(counts, slot) == count_below(slots, slot) }

  totals_rise(counts)
  counts_below_rise(slots)
}

proof fn counts_so_far(slots: [u16], at: Int) {
  require 0 <= at < slots.size
  claim every slot: Size {
    count_in(slots[..at], slot) + Int(slots[at] == slot) == count_in(slots[..at + 1], slot)
      and count_in(slots[..at + 1], slot) <= count_in(slots, slot)
  }
}

spec fn copies_placed(sources: [Int], all: [Row], row: Row) -> Int {
  sources.count(source => 0 <= source < all.size and identical(all[source], row))
}

proof fn all_are_placed(placed: [Row], sources: [Int], all: [Row]) {
  require placed.size == sources.size
  require every to, source in sources { 0 <= source < all.size and placed[to] == all[source] }
  require every row: Row { copies_placed(sources, all, row) == all.count_of(row) }
  claim is_permutation(placed, all)
}

proof fn slots_are_cuts<T: Sortable>(placed: [T], sources: [Int], values: [T], slots: [u16]) {
  require placed.size == sources.size == values.size, follow_the_keys(slots, values)
  require every to, source in sources {
    0 <= source < values.size
      and identical(placed[to], values[source])
      and count_below(slots, slots[source]) <= to < count_below(slots, slots[source] + 1)
  }

  claim every slot: Size { is_cut(placed, count_below(slots, slot)) }
}

spec fn start_of(ends: [u16], slot: Int) -> Int { ends.get(slot - 1) else 0 }

// Whether the crowds from `from` on include each of the first `count` slots that's over the limit.
spec fn has_full_slots(crowds: [Crowd], from: Size, ends: [u16], count: Int) -> Bool {
  every slot in 0..min(count, ends.size) {
    ends[slot] - start_of(ends, slot) <= crowd_limit or any at in from..crowds.size {
      crowds[at].start == start_of(ends, slot) and crowds[at].end == ends[slot]
    }
  }
}

spec fn is_finding(crowds: [Crowd], before: [Crowd], ends: [u16], count: Int) -> Bool {
  adds_whole_slots(crowds, before, ends)
    and has_full_slots(crowds, before.size, ends, count)
    and every at in before.size..crowds.size { crowds[at].end <= start_of(ends, count) }
}

spec fn is_near_a_cut<T: Sortable>(values: [T], position: Int) -> Bool {
  any at in position + 1..=position + crowd_limit { is_cut(values, at) }
}

// Whether each position before `end` is in one of the crowds from `from` on, or is near a cut.
spec fn are_all_crowds<T: Sortable>(crowds: [Crowd], from: Size, values: [T], end: Int) -> Bool {
  every position in 0..end {
    is_near_a_cut(values, position)
      or any at in from..crowds.size { crowds[at].start <= position < crowds[at].end }
  }
}

proof fn crowds_are_found<T: Sortable>(
  crowds: [Crowd],
  from: Size,
  values: [T],
  slots: [u16],
  ends: [u16],
  fullest: Int,
) {
  require slots.size == values.size,
    0 < ends.size <= 1 << 48,
    every slot in slots { slot < ends.size }
  require every slot, end in ends {
    end == count_below(slots, slot + 1) and is_cut(values, end) and count_in(slots, slot) <= fullest
  }

  require fullest <= crowd_limit or has_full_slots(crowds, from, ends, ends.size)
  claim are_all_crowds(crowds, from, values, values.size)

  counts_below_rise(slots)
  prove every slot, end in ends { end - start_of(ends, slot) == count_in(slots, slot) }
  prove has_full_slots(crowds, from, ends, ends.size) and ends[ends.size - 1] == values.size
  prove every position in 0..values.size {
    is_near_a_cut(values, position)
      or any at in from..crowds.size { crowds[at].start <= position < crowds[at].end }
  } by {
    slot = ends.find_where(end => end > position) else 0
    prove start_of(ends, slot) <= position < ends[slot] and is_cut(values, ends[slot])
  }
}

proof fn between_crowds<T: Sortable>(values: [T], start: Int, end: Int) {
  require 0 <= start <= end <= values.size,
    every position in start..end { is_near_a_cut(values, position) }
  claim insertion.is_nearly_in_order(values[start..end], crowd_limit)

  prove every i in start..end {
    is_near_a_cut(values, i)
      and every j in i + crowd_limit..end { values[i].key() <= values[j].key() }
  }
}
