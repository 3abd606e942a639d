// Sorts a bucket that fits in the cache. One line from its least key to its greatest predicts a
// slot for each value, a counting sort puts the slots in order, and insertion sort does the rest.
part proofs/finish

import cpu/simd512
import ./cuts { is_cut, is_no_less_sorted }
import ./fallback
import ./insertion
import ./keys { Sortable, is_in_order }
import ./line { Line }
import ./rows { Row, are_paired, carried, is_carried, rows_of }
import ./shortcuts
import ./tally { Tally, count_part, is_repeated }

// Counts and positions in a bucket are kept as u16s, so no sum of counts wraps.
pub const max_capacity = 1 << 15

const values_per_slot = 2

// A slot that holds more values than this is a crowd, which is sorted by itself, so insertion sort
// never moves a value farther.
pub const crowd_limit = insertion.near

// Repeats are only looked for in crowds, so each repeated value has to make one.
expect crowd_limit <= tally.repeat_limit

// A crowd gets a line of its own, until it has had this many. Then it goes to the fallback.
const max_lines = 3

// How many slots' counts fill a vector.
const slot_lanes = 32

// The search for crowds passes over this many slots at once, if together they're too few for one.
const group_size = crowd_limit / values_per_slot

// The room that sweeps need after a bucket's values.
pub const padding = crowd_limit + insertion.stride

pub type Capacity = Int where 1 <= it <= max_capacity

data Crowd { start: u16, end: u16 }

pub type Finisher {
  slots: List<u16>,
  cursors: List<u16>,
  // A stack of the crowds that are yet to be sorted, under each line so far.
  crowds: List<Crowd>,
}
  claim @slots.size <= max_capacity

pub fn Finisher.new(capacity: Capacity) -> Finisher {
  var crowds = List<Crowd>()
  crowds.reserve_exact(max_lines * capacity / crowd_limit)
  Finisher {
    slots: List.filled(capacity, 0),
    cursors: List.filled(capacity / values_per_slot + slot_lanes, 0),
    crowds,
  }
}

// allow(deep-input): it goes no deeper than max_lines.
pub fn Finisher.sort<T: Sortable, C: Sortable>(
  edit self,
  edit values: [T],
  edit companions: [C],
  edit space: [T],
  edit companion_space: [C],
  edit tally: Tally,
  lines_left: Size = max_lines,
) {
  require 0 < values.size <= @slots.size, values.size + padding <= space.size
  require are_paired(values, companions)
  decreases lines_left
  claim is_in_order(values) and is_permutation(values, old values)
  claim is_permutation(rows_of(values, companions), rows_of(old values, old companions))
  claim tally.total() == (old tally).total() + values.size
  claim @crowds == old @crowds

  (low, high) = key_range(values)
  if low == high and is_repeated(values.size) {
    tally.repeated += values.size
    return
  }

  if lines_left == 0 {
    fallback.sort(edit values, edit companions)
    count_part(edit tally, values, :fallback)
    return
  }

  outer_crowds = @crowds.size
  @spread(edit values, edit companions, edit space, edit companion_space, low, high)

  var unsorted = values.size
  while @crowds.size > outer_crowds {
    decreases @crowds.size
    invariant (old @crowds).is_prefix_of(@crowds) and is_permutation(values, old values)
    invariant is_permutation(rows_of(values, companions), rows_of(old values, old companions))
    invariant cuts.is_sorted_from(values, unsorted)
    invariant every at in outer_crowds..@crowds.size { @crowds[at].is_cut_off(values, unsorted) }
    invariant are_in_order(@crowds, outer_crowds)
      and are_all_crowds(@crowds, outer_crowds, values, unsorted)

    crowd = @crowds.pop() else panic("each call takes only its own crowds")
    spec (before, with_before) = (values, companions)
    proof between_crowds(values, crowd.end, unsorted)
    insert(
      edit values[crowd.end..unsorted],
      edit companions[carried<C>(crowd.end)..carried<C>(unsorted)],
      edit tally,
    )
    proof cuts.sorting_a_part(values, before, crowd.end, unsorted)
    proof rows.reordering_a_part(values, companions, before, with_before, crowd.end, unsorted)

    spec (inserted, with_inserted) = (values, companions)
    @sort(
      edit values[crowd.start..crowd.end],
      edit companions[carried<C>(crowd.start)..carried<C>(crowd.end)],
      edit space,
      edit companion_space,
      edit tally,
      lines_left - 1,
    )
    proof cuts.sorting_a_part(values, inserted, crowd.start, crowd.end)
    proof rows.reordering_a_part(
      values, companions, inserted, with_inserted, crowd.start, crowd.end,
    )
    unsorted = crowd.start
  }

  spec (before, with_before) = (values, companions)
  proof between_crowds(values, 0, unsorted)
  insert(edit values[..unsorted], edit companions[..carried<C>(unsorted)], edit tally)
  proof rows.reordering_a_part(values, companions, before, with_before, 0, unsorted)
}

fn insert<T: Sortable, C: Sortable>(edit values: [T], edit companions: [C], edit tally: Tally) {
  proved require insertion.is_nearly_in_order(values, crowd_limit)
  claim insertion.move_up.calls.size <= 32 * values.size
  claim is_in_order(values) and is_permutation(values, old values)
  claim is_permutation(rows_of(values, companions), rows_of(old values, old companions))
  claim tally.total() == (old tally).total() + values.size

  insertion.sort(edit values, edit companions)
  tally.predicted += values.size
}

// Puts the values in the order of their slots, and nearly in order within each. Notes the crowds.
fn Finisher.spread<T: Sortable, C: Sortable>(
  edit self,
  edit values: [T],
  edit companions: [C],
  edit space: [T],
  edit companion_space: [C],
  low: u64,
  high: u64,
) {
  require are_paired(values, companions)
  proved require is_range(values, low, high), values.size <= max_capacity
  claim is_permutation(values, old values)
  claim is_permutation(rows_of(values, companions), rows_of(old values, old companions))
  claim (old @crowds).is_prefix_of(@crowds) and are_in_order(@crowds, old @crowds.size)
  claim every at in old @crowds.size..@crowds.size { @crowds[at].is_cut_off(values, values.size) }
  claim are_all_crowds(@crowds, old @crowds.size, values, values.size)

  slot_count = values.size.ceil_div(values_per_slot)
  edit slots = @slots[..values.size]
  edit cursors = @cursors[..slot_count.round_up(slot_lanes)]

  across = Line.across(low, high, slot_count)
  predict(values, across, edit slots)
  proof places_rise(values, slots, across, high)
  count_slots(values, slots, edit cursors)
  proof counts_add_up(slots, cursors)

  // A sweep moves only values, so rows too leave all of the short moves to insertion sort.
  sweeps = if shortcuts.may_sweep<T>() and not is_carried<C>() { sweeps_for(cursors) } else { 0 }
  fullest = counts_to_starts(edit cursors)
  edit placed_companions = companion_space[..carried<C>(values.size)]
  scatter(
    values,
    companions,
    slots,
    edit cursors,
    edit space[..values.size],
    edit placed_companions,
  )
  if fullest > crowd_limit { find_crowds(cursors, edit @crowds) }
  sweep_back(edit values, edit space, sweeps, low, high)
  if is_carried<C>() { companions.copy_from(placed_companions) }
  proof rows.lone_values_are_their_rows(values, companions, old values)
  proof crowds_are_found(@crowds, old @crowds.size, values, slots, cursors, fullest)
}

// Sweeps the values that are at the start of `space`, and copies them back.
inline fn sweep_back<T: Sortable>(
  edit values: [T],
  edit space: [T],
  sweeps: Size,
  low: u64,
  high: u64,
) {
  spec placed = (old space)[..old values.size]

  proved require values.size <= space.size, is_range(placed, low, high)
  claim is_no_less_sorted(values, placed)
  claim if sweeps == 0 { identical(values, placed) }

  if sweeps == 0 { return values.copy_from(space[..values.size]) }

  shift = sweeps * insertion.reach
  edit swept = space[..(values.size + shift).round_up(insertion.stride)]
  swept[values.size..].fill(T.from_key(high))
  prove identical(swept[..values.size], placed)
  for done in 0..sweeps {
    spec start = done * insertion.reach

    // Each sweep moves the values up within their padding.
    invariant insertion.is_padded(swept, start, start + values.size, low, high)
    invariant is_no_less_sorted(swept[start..start + values.size], placed)

    proof insertion.sweep_keeps_values(swept, T.from_key(low), high, start, start + values.size)
    insertion.sweep(edit swept, T.from_key(low))
  }

  values.copy_from(swept[shift..shift + values.size])
}

// Returns the least key and the greatest.
simd fn key_range<T: Sortable>(values: [T]) -> (u64, u64) {
  claim if values.size > 0 { is_range(values, result.0, result.1) }

  simd512.enable()

  var low = u64.max_value(), high = u64(0)
  for at, value in values {
    invariant if at == 0 {
      low == u64.max_value() and high == 0
    } else {
      is_range(values[..at], low, high)
    }

    (low, high) = (min(low, value.key()), max(high, value.key()))
  }

  (low, high)
}

simd fn predict<T: Sortable>(values: [T], line: Line, edit slots: [u16]) {
  require slots.size == values.size
  claim every at in 0..values.size { slots[at] == line.place(values[at].key()) }

  simd512.enable()

  for at, value in values { slots[at] = line.place(value.key()) }
}

// This loop leaves memory idle, so it also fetches the next bucket, which follows `values`.
fn count_slots<T: Sortable>(values: [T], slots: [u16], edit counts: [u16]) {
  proved require slots.size <= max_capacity
  claim are_counts(counts, slots)

  counts.fill(0)
  var start: Size = 0
  while start + 8 <= slots.size {
    invariant start <= slots.size and are_counts(counts, slots[..start])

    values.prefetch(values.size + start)
    for k in 0..8 {
      invariant are_counts(counts, slots[..start + k])

      counts[slots[start + k]] +%= 1
    }

    start += 8
  }

  for k, slot in slots[start..] {
    invariant are_counts(counts, slots[..start + k])

    counts[slot] +%= 1
  }
}

// A sweep costs about as much as inserting the values of one slot in 256, so there's another while
// more slots than that are beyond the reach of those so far.
simd fn sweeps_for(counts: [u16]) -> Size {
  simd512.enable()

  for sweeps in 0..crowd_limit / insertion.reach {
    reach = u16(max(sweeps * insertion.reach, 1))
    var beyond = u16(0)
    for count in counts {
      beyond +%= if (count > reach) & (count <= crowd_limit) { 1 } else { 0 }
    }

    if beyond <= counts.size / 256 { return sweeps }
  }

  crowd_limit / insertion.reach
}

// Replaces each slot's count with where it starts, and returns the greatest count.
simd fn counts_to_starts(edit slots: [u16]) -> Int {
  proved require slots.size % slot_lanes == 0, total(slots, slots.size) <= max_capacity
  claim every at in 0..slots.size {
    slots[at] == total(old slots, at) and old slots[at] <= result
  }

  simd512.enable()

  var before = u16(0), fullest = [u16(0); slot_lanes]
  for start in 0..=slots.size - slot_lanes by slot_lanes {
    invariant start % slot_lanes == 0 and before == total(old slots, start)
    invariant every at in 0..slots.size {
      slots[at] == if at < start { total(old slots, at) } else { old slots[at] }
    }

    proof totals_rise(old slots)
    edit row = slots[start..start + slot_lanes]
    var sums = [u16(0); slot_lanes]
    for k in 0..slot_lanes { sums[k] = row[k] }
    keep_greatest(edit fullest, sums)
    prove every at in 0..start + slot_lanes { old slots[at] <= fullest[at % slot_lanes] }
    add_earlier_lanes<1>(edit sums, proof_only(old slots), start)
    add_earlier_lanes<2>(edit sums, proof_only(old slots), start)
    add_earlier_lanes<4>(edit sums, proof_only(old slots), start)
    add_earlier_lanes<8>(edit sums, proof_only(old slots), start)
    add_earlier_lanes<16>(edit sums, proof_only(old slots), start)
    for k in 0..slot_lanes {
      invariant every at in 0..slot_lanes {
        row[at] == if at < k { total(old slots, start + at) } else { old slots[start + at] }
      }

      row[k] = before +% sums[k] -% row[k]
    }

    before += sums[slot_lanes - 1]
  }

  greatest_lane(fullest)
}

inline fn keep_greatest(edit fullest: [u16; slot_lanes], counts: [u16; slot_lanes]) {
  claim every k in 0..slot_lanes { fullest[k] == max(old fullest[k], counts[k]) }

  for k in 0..slot_lanes { fullest[k] = max(fullest[k], counts[k]) }
}

inline fn greatest_lane(counts: [u16; slot_lanes]) -> Int {
  claim every count in counts { count <= result }

  var greatest = u16(0)
  for count in counts { greatest = max(greatest, count) }
  greatest
}

inline fn add_earlier_lanes<distance>(
  edit sums: [u16; slot_lanes],
  counts: ProofOnly<List<u16>>,
  start: Size,
) {
  proved require are_sums(sums, counts, start, distance), total(counts, counts.size) <= max_capacity
  claim are_sums(sums, counts, start, 2 * distance)

  var earlier = [u16(0); slot_lanes]
  for k in 0..slot_lanes {
    earlier[k] = if k < distance { 0 } else { sums[k - distance] }
  }

  for k in 0..slot_lanes { sums[k] +%= earlier[k] }
}

// Leaves each cursor at the end of its slot.
fn scatter<T: Sortable, C: Sortable>(
  values: [T],
  companions: [C],
  slots: [u16],
  edit cursors: [u16],
  edit placed: [T],
  edit placed_companions: [C],
) {
  spec all = rows_of(values, companions)

  require slots.size == values.size, placed.size == values.size, values.size <= max_capacity
  require are_paired(values, companions), are_paired(placed, placed_companions)
  proved require follow_the_keys(slots, values)
  proved require every slot in 0..cursors.size { cursors[slot] == count_below(slots, slot) }
  claim is_permutation(placed, values) and is_permutation(rows_of(placed, placed_companions), all)
  claim every slot in 0..cursors.size {
    cursors[slot] == count_below(slots, slot + 1) and is_cut(placed, cursors[slot])
  }

  // Which value is at each position, or -1 if there's none yet.
  spec var sources = range_list(0, values.size).map(_ => -1)
  proof counts_below_rise(slots)
  for at, slot in slots {
    invariant every other in 0..cursors.size {
      cursors[other] == count_below(slots, other) + count_in(slots[..at], other)
    }

    invariant sources.size == values.size
      and sources.count(source => source < 0) == values.size - at
    invariant every to, source in sources {
      source < 0
        or (source < at
          and identical(placed[to], values[source])
          and (not is_carried<C>() or identical(placed_companions[to], companions[source]))
          and slots[source] < cursors.size
          and count_below(slots, slots[source]) <= to < cursors[slots[source]])
    }

    invariant every row: Row { copies_placed(sources, all, row) == all[..at].count_of(row) }

    position = cursors[slot]
    proof counts_so_far(slots, at)
    placed[position] = values[at]
    if is_carried<C>() { placed_companions[position] = companions[at] }
    prove sources[position] < 0
    cursors[slot] = position + 1
    spec sources = sources.with_item_at(position, at)
  }

  proof all_are_placed(rows_of(placed, placed_companions), sources, all)
  proof rows.same_rows_have_the_same_values(placed, placed_companions, values, companions)
  proof slots_are_cuts(placed, sources, values, slots)
}

fn find_crowds(ends: [u16], edit crowds: List<Crowd>) {
  proved require ends.size % group_size == 0,
    every j in 0..ends.size {
      every i in 0..j { ends[i] <= ends[j] }
    }

  claim adds_whole_slots(crowds, old crowds, ends)
    and has_full_slots(crowds, old crowds.size, ends, ends.size)

  var start = u16(0)
  for number in 0..ends.size / group_size {
    invariant start == start_of(ends, number * group_size)

    group = ends.chunk(number, group_size)
    group_end = group[group_size - 1]
    if group_end - start > crowd_limit {
      for k, end in group {
        invariant start == start_of(ends, number * group_size + k)
        invariant is_finding(crowds, old crowds, ends, number * group_size + k)

        if end - start > crowd_limit { crowds.push(Crowd { start, end }) }
        start = end
      }
    }

    start = group_end
  }
}
