// Gives repeated values places of their own when there are too many for the model, as with rounded
// readings. Their copies are counted instead of moved, and written out once the rest are sorted.
part proofs/repeats, proofs/merge

import parallel
import cpu/simd512
import ./blocks
import ./cuts { is_same_outside }
import ./keys { Sortable, is_in_order }
import ./rows { no_companions }
import ./tally { Tally, is_repeated, repeat_limit }
import ./team { Workers, team_size }

// A value that isn't counted costs several times as much as one that is.
const least_counted_share = 0.85

const batch_size = 128
const lookahead = 4 * batch_size

pub type SlotCount = Int where 1 <= it <= 1 << 16

// A straight line that has a slot for each step between repeated values. Its end slots also take
// everything beyond them.
pub type Scale { top: F64, slope: F64, slots: SlotCount }
  claim @top.is_finite() and @slope.is_finite() and @slope > 0.0

// Returns none unless nearly all of a sorted sample of keys would have slots to themselves.
pub fn fit_scale<T: Sortable>(sample: [u64], slots: SlotCount) -> Scale? {
  var step = F64.infinity(), clashes = 0
  for at in 1..sample.size {
    gap = number_at<T>(sample, at) - number_at<T>(sample, at - 1)
    if 0.0 < gap < step { step = gap }
    if gap == 0.0 and sample[at] != sample[at - 1] { clashes += 1 }
  }

  (width, slope) = (step * F64(slots - 1), 1.0 / step)
  if not (width.is_finite() and slope.is_finite() and slope > 0.0) { return none }

  var first: Size = 0, most = 0, top = 0.0
  for last in 0..sample.size {
    high = number_at<T>(sample, last)
    if not high.is_finite() { continue }
    while high - number_at<T>(sample, first) > width { first += 1 }
    if last - first < most { continue }

    // The spare slots are shared between the two ends, and each step is in the middle of its slot.
    spare = width - (high - number_at<T>(sample, first))
    (most, top) = (last - first + 1, high + step * ((spare / step / 2.0).floor() + 0.5))
  }

  if F64(most - clashes) < least_counted_share * F64(sample.size) or not top.is_finite() {
    return none
  }

  Scale { top, slope, slots }
}

fn number_at<T: Sortable>(sample: [u64], at: Size) -> F64 { T.from_key(sample[at]).nearest_float() }

// It measures down from the top, since that puts NaN in the last slot.
inline fn Scale.slot_of<T: Sortable>(self, value: T) -> u16 {
  claim result == @slot(value)

  last = @slots - 1
  u16(last - ((@top - value.nearest_float()) * @slope).to_int_clamped(0, last))
}

pub spec fn Scale.slot<T: Sortable>(self, value: T) -> Int {
  opaque

  claim 0 <= result < @slots

  @slots - 1 - @steps_down(value.nearest_float())
}

spec fn Scale.steps_down(self, number: F64) -> Int {
  ((@top - number) * @slope).to_int_clamped(0, @slots - 1)
}

pub proof fn slots_rise<T: Sortable>(scale: Scale, smaller: T, larger: T) {
  claim if smaller.key() <= larger.key() { scale.slot(smaller) <= scale.slot(larger) }

  if smaller.key() <= larger.key() {
    steps_fall(scale, smaller.nearest_float(), larger.nearest_float())
  }
}

proof fn steps_fall(scale: Scale, smaller: F64, larger: F64) {
  require smaller <= larger or larger.is_nan()
  claim scale.steps_down(larger) <= scale.steps_down(smaller)

  if smaller <= larger {
    prove scale.top - larger <= scale.top - smaller
    prove (scale.top - larger) * scale.slope <= (scale.top - smaller) * scale.slope
  }
}

// What one worker found. A slot belongs to the first key that reached it.
type Counts { keys: List<u64>, copies: List<u32>, uncounted: Size = 0 }

spec fn Counts.copies_of<T: Sortable>(self, value: T, scale: Scale) -> Int {
  copies_in(@keys, @copies, scale.slot(value), value.key())
}

spec fn copies_in(owners: [u64], copies: [u32], slot: Int, key: u64) -> Int {
  if owners.get(slot) == key { copies.get(slot) else 0 } else { 0 }
}

pub type Repeats { scale: Scale, counts: List<Counts>, pub readonly uncounted: Size }

// Whether the values that were counted, and the `others`, are `all` of the values.
pub spec fn Repeats.make_up<T: Sortable>(self, others: [T], all: [T]) -> Bool {
  add_up(@counts, @scale, others, all)
}

// Whether these could have been taken out of an array of this type and size.
pub spec fn Repeats.fit<T: Sortable>(self, values: [T]) -> Bool {
  (@counts.size == 1 or @counts.size == team_size)
    and (every found in @counts { found.fits<T>(@scale) })
    and values.size == @uncounted + counted_before(@counts, @scale.slots)
}

pub proof fn make_up_the_same<T: Sortable>(
  counted: Repeats,
  others: [T],
  all: [T],
  old_others: [T],
  old_all: [T],
) {
  require counted.make_up(others, all),
    counted.make_up(old_others, old_all),
    is_permutation(others, old_others)
  claim is_permutation(all, old_all)
}

spec fn add_up<T: Sortable>(counts: [Counts], scale: Scale, others: [T], all: [T]) -> Bool {
  all.size == others.size + counted_before(counts, scale.slots) and every value: T {
    all.count_of(value) == others.count_of(value) + copies_of(counts, value, scale)
  }
}

spec fn copies_of<T: Sortable>(counts: [Counts], value: T, scale: Scale) -> Int {
  counts.sum(found => found.copies_of(value, scale))
}

// Counts the values that it can, and leaves the others at the start.
pub fn take_out<T: Sortable>(edit values: [T], scale: Scale, workers: Workers) -> Repeats {
  require values.size <= u32.max_value()
  claim result.uncounted <= values.size and result.make_up(values[..result.uncounted], old values)
  claim result.fit(values)

  starts = List.filled_by(workers + 1, worker => values.size * worker / workers)
  counts = count_parts(edit values, starts, scale)

  spec counted = values
  var uncounted: Size = 0
  for worker, found in counts {
    invariant uncounted <= starts[worker] and is_same_outside(values, counted, 0, uncounted)

    spec (start, end, earlier) = (starts[worker], starts[worker + 1], values[..uncounted])
    proof one_part_more(counts, worker, scale, earlier, counted[start..end], old values, start, end)
    values.copy_items(starts[worker], uncounted, found.uncounted)
    uncounted += found.uncounted
  }

  Repeats { scale, counts, uncounted }
}

// Each worker counts the values from its start to the next.
fn count_parts<T: Sortable>(edit values: [T], starts: [Int], scale: Scale) -> List<Counts> {
  proved require starts.size == 2 or starts.size == team_size + 1
  proved require starts[0] == 0, starts[starts.size - 1] == values.size, cuts.never_fall(starts)
  claim result.size == starts.size - 1 and every at, found in result {
    (start, end) = (starts[at], starts[at + 1])
    found.is_count_of(values[start..end], (old values)[start..end], scale)
  }

  var counts = List.filled_by(starts.size - 1, _ => Counts.new(scale))
  if counts.size == 1 {
    counts[0].count(edit values, scale)
  } else {
    var blanks = no_companions
    team.each_part(
      edit counts,
      edit values,
      edit blanks,
      starts,
      (_, edit found, edit part, edit _) => { found.count(edit part, scale) },
    )
  }

  counts
}

fn Counts.new(scale: Scale) -> Counts {
  Counts { keys: List.filled(scale.slots, 0), copies: List.filled(scale.slots, 0) }
}

simd fn Counts.count<T: Sortable>(edit self, edit values: [T], scale: Scale) {
  proved require @keys.size == @copies.size == scale.slots, every copies in @copies { copies == 0 }
  claim @is_count_of(values, old values, scale)
  claim never allocates

  simd512.enable()

  edit owners = @keys[..scale.slots]
  edit copies = @copies[..scale.slots]
  var keys = [u64(0); batch_size], slots = [u16(0); batch_size], uncounted: Size = 0
  for start in 0..values.size by batch_size {
    spec done = min(start, values.size)

    invariant uncounted <= done and is_same_outside(values, old values, 0, uncounted)

    size = min(batch_size, values.size - start)
    blocks.prefetch(values, start + lookahead, batch_size)
    for at, value in values[start..start + size] {
      (keys[at], slots[at]) = (value.key(), scale.slot_of(value))
    }

    for at in 0..size {
      invariant is_counting(owners, copies, scale, values[..uncounted], (old values)[..start + at])

      spec others = values[..uncounted]
      proof counting_one_more(owners, copies, scale, others, old values, start + at)
      slot = slots[at]
      if owners[slot] == keys[at] {
        copies[slot] += 1
      } else if copies[slot] == 0 {
        (owners[slot], copies[slot]) = (keys[at], 1)
      } else {
        values[uncounted] = values[start + at]
        uncounted += 1
      }
    }
  }

  @uncounted = uncounted
}

pub data Merged {
  // The values that were counted.
  written: Tally,
  // A worker can't count a repeated value if it gave the slot to another. These are the copies that
  // were left among the others, where they were too few to be seen as repeated.
  strays: Size,
}

// Writes the counted values among the others, and tallies them.
pub fn Repeats.put_back<T: Sortable>(self, edit values: [T]) -> Merged {
  spec others = (old values)[..@uncounted]

  proved require @uncounted <= values.size, @fit(values), is_in_order(others)
  claim is_in_order(values) and @make_up(others, values)
  claim result.written.total() == values.size - @uncounted

  parts = @find_cuts(values)
  for at in reverse 0..@counts.size {
    invariant every before in 0..parts[at].uncounted { identical(values[before], others[before]) }

    (from, to) = (parts[at], parts[at + 1])
    values.copy_items(from.uncounted, from.position(), to.uncounted - from.uncounted)
  }

  spec moved = values
  starts = parts.map(cut => cut.position())
  merges = parallel.map_parts(
    edit values,
    starts,
    (at, edit part) => @merge(edit part, parts[at], parts[at + 1]),
  )

  tallies = merges.map(merge => merge.written)
  proof merges_end(self, values, moved, others, parts, starts, tallies)
  Merged { written: tally.sum(tallies), strays: merges.sum(merge => merge.strays) }
}

// Where one worker's part of the result begins: a slot, and how many values come before it.
data Cut { slot: Size, counted: Size, uncounted: Size }

fn Cut.position(self) -> Int { @counted + @uncounted }

fn Repeats.find_cuts<T: Sortable>(self, values: [T]) -> List<Cut> {
  proved require @uncounted <= values.size, @fit(values), is_in_order(values[..@uncounted])
  claim @are_cuts(result, values[..@uncounted])

  proof slots_are_in_order(@scale, values[..@uncounted])
  proof counts_rise(@counts, @scale.slots)
  total = values.size - @uncounted
  var parts = List<Cut>(), slot: Size = 0, counted: Size = 0
  for worker in 0..@counts.size {
    invariant parts.size == worker
      and slot <= @scale.slots
      and counted == counted_before(@counts, slot)
    invariant if worker == 0 { slot == 0 } else { parts[0].slot == 0 }
    invariant every j, cut in parts {
      cut.slot <= slot
        and @is_cut(cut, values[..@uncounted])
        and every i in 0..j { parts[i].slot <= cut.slot }
    }

    spec last_slot = slot
    while counted < total * worker / @counts.size {
      invariant last_slot <= slot <= @scale.slots
        and counted == counted_before(@counts, slot)
        and (worker > 0 or slot == 0)

      proof if slot < @scale.slots { one_slot_more(@counts, slot) }
      counted += @counts.sum(found => Int(found.copies[slot]))
      slot += 1
    }

    uncounted = values[..@uncounted].partition_point(value => @scale.slot_of(value) < slot)
    parts.push(Cut { slot, counted, uncounted })
  }

  parts.push(Cut { slot: @scale.slots, counted: total, uncounted: @uncounted })
  proof cuts_rise(self, parts, values[..@uncounted])
  parts
}

// Fills a part from its end, so as not to overwrite the uncounted values at its start.
fn Repeats.merge<T: Sortable>(self, edit part: [T], from: Cut, to: Cut) -> Merged {
  claim @is_merge(part, old part, from, to, result.written)
  claim never allocates

  spec job = Merge { counts: @counts, scale: @scale, before: part, from, to }
  var gap = Gap { start: to.uncounted - from.uncounted, end: part.size }, written = Tally {}
  var strays: Size = 0
  for slot in reverse from.slot..to.slot {
    var last_key: u64? = none
    proof next_slot(job, slot, part, gap, written.total())
    while @greatest_below(slot, last_key) is some((key, copies)) {
      // The gap is just wide enough for the counted values that are left.
      invariant job.has_reached(slot, bound_of(last_key), part, gap, written.total())

      spec (before, old_gap) = (part, gap)
      write_copies(edit part, edit gap, T.from_key(key), copies)
      proof next_key(
        job,
        slot,
        key,
        bound_of(last_key),
        part,
        gap,
        before,
        old_gap,
        written.total(),
      )
      last_key = key
      missed = copies_at_end(part[..gap.start].last_items(repeat_limit + 1), key)
      if is_repeated(copies + missed) {
        written.repeated += copies
        if not is_repeated(missed) { strays += missed }
      } else {
        written.predicted += copies
      }
    }

    proof slot_ends(job, slot, bound_of(last_key), part, gap, written.total())
  }

  Merged { written, strays }
}

fn copies_at_end<T: Sortable>(values: [T], key: u64) -> Size {
  last_other = values.find_last_where(value => value.key() != key) else return values.size
  values.size - 1 - last_other
}

// The room between the uncounted values that are yet to be merged, and the values that have been.
data Gap { start: Int, end: Int }

// Writes copies of a value at the gap's end, after moving any larger values across it.
inline fn write_copies<T: Sortable>(edit part: [T], edit gap: Gap, value: T, copies: Size) {
  claim gap.end - gap.start == old gap.end - old gap.start - copies
  claim adds_copies(part, gap, old part, old gap, value)

  if gap.start > 0 and part[gap.start - 1].key() > value.key() {
    later = gap.start - part[..gap.start].partition_point(other => other.key() <= value.key())
    gap = Gap { start: gap.start - later, end: gap.end - later }
    part.copy_items(gap.start, gap.end, later)
  }

  fill(edit part[gap.end - copies..gap.end], value)
  gap.end -= copies
  proof if can_take(old part, old gap, value, copies) {
    writing_copies(part, gap, old part, old gap, value, copies)
  }
}

// Workers may have given one slot to different keys. Returns the greatest of them that's below
// `limit`, and its copies.
fn Repeats.greatest_below(self, slot: Size, limit: u64?) -> (u64, Size)? {
  spec below = counted_below(@counts, slot, bound_of(limit))

  claim match result {
    some((key, copies)) =>
      copies > 0 and key < bound_of(limit) and is_greatest(@counts, slot, key, copies, below)
    none => below == 0
  }

  var greatest = u64(0), copies: Size = 0
  for at, found in @counts {
    spec seen = counted_below(@counts[..at], slot, bound_of(limit))

    invariant if copies == 0 {
      greatest == 0 and seen == 0
    } else {
      greatest < bound_of(limit) and is_greatest(@counts[..at], slot, greatest, copies, seen)
    }

    proof counts_below_rise(@counts[..at], slot)
    key = found.keys[slot]
    if found.copies[slot] == 0 or (limit is some(bound) and key >= bound) { continue }
    if key > greatest { (greatest, copies) = (key, 0) }
    if key == greatest { copies += found.copies[slot] }
  }

  if copies > 0 { (greatest, copies) } else { none }
}

// The prelude's `fill` writes floats one at a time.
simd fn fill<T: Sortable>(edit values: [T], value: T) {
  claim every one in values { identical(one, value) }

  simd512.enable()

  var start: Size = 0
  while start + 16 <= values.size {
    for k in 0..16 { values[start + k] = value }
    start += 16
  }

  values[start..].fill(value)
}
