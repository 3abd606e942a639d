// Counted values are written from the last slot down, and within a slot from the greatest key down.
part of repeats

// The cuts between the workers' parts.

spec fn Repeats.is_cut<T: Sortable>(self, cut: Cut, others: [T]) -> Bool {
  cut.slot <= @scale.slots
    and cut.counted == counted_before(@counts, cut.slot)
    and cut.uncounted <= others.size
    and every at, value in others { (@scale.slot(value) < cut.slot) == (at < cut.uncounted) }
}

spec fn Cut.precedes(self, next: Cut) -> Bool {
  @slot <= next.slot and @counted <= next.counted and @uncounted <= next.uncounted
}

spec fn Repeats.are_cuts<T: Sortable>(self, parts: [Cut], others: [T]) -> Bool {
  parts.size == @counts.size + 1
    and parts[0] == Cut { slot: 0, counted: 0, uncounted: 0 }
    and parts[@counts.size].slot == @scale.slots
    and parts[@counts.size].uncounted == others.size
    and every j, cut in parts {
      @is_cut(cut, others) and every i in 0..j { parts[i].precedes(cut) }
    }
}

proof fn slots_are_in_order<T: Sortable>(scale: Scale, values: [T]) {
  require is_in_order(values)
  claim every j in 0..values.size {
    every i in 0..j { scale.slot(values[i]) <= scale.slot(values[j]) }
  } by {
    slots_rise(scale, values[i], values[j])
  }
}

proof fn one_slot_more(counts: [Counts], slot: Int) {
  require slot >= 0, every found in counts { slot < found.copies.size == found.keys.size }
  claim counted_before(counts, slot + 1)
    == counted_before(counts, slot) + counts.sum(found => Int(found.copies[slot]))
  claim counted_before(counts, slot + 1)
    == counted_before(counts, slot) + counted_below(counts, slot, 1 << 64)

  if counts.size > 0 { one_slot_more(counts[..counts.size - 1], slot) }
}

proof fn counts_rise(counts: [Counts], slots: Int) {
  claim counted_before(counts, 0) == 0
  claim every j in 0..=slots {
    every i in 0..=j { counted_before(counts, i) <= counted_before(counts, j) }
  } by {
    sum_le(counts, found => found.before(i), found => found.before(j))
  }
}

proof fn cuts_rise<T: Sortable>(counted: Repeats, parts: [Cut], others: [T]) {
  require every j, cut in parts {
    counted.is_cut(cut, others) and every i in 0..j { parts[i].slot <= cut.slot }
  }

  claim every j, cut in parts {
    every i in 0..j { parts[i].precedes(cut) }
  } by {
    if others.get(cut.uncounted) is some(value) { prove counted.scale.slot(value) >= cut.slot }
  }

  claim every cut in parts { cut.slot > 0 or cut.uncounted == 0 } by {
    if others.size > 0 { prove counted.scale.slot(others[0]) >= 0 }
  }
}

// Whether a part's uncounted values are at its start.
spec fn is_waiting<T: Sortable>(values: [T], others: [T], from: Cut, to: Cut) -> Bool {
  to.uncounted <= others.size
    and from.counted + to.uncounted <= values.size
    and every at in from.position()..from.counted + to.uncounted {
      identical(values[at], others[at - from.counted])
    }
}

// The keys in one slot.

spec fn bound_of(limit: u64?) -> Int {
  if limit is some(key) { key } else { 1 << 64 }
}

spec fn Counts.below(self, slot: Int, bound: Int) -> Int {
  if @keys.get(slot) is some(key) and key < bound { @copies.get(slot) else 0 } else { 0 }
}

spec fn counted_below(counts: [Counts], slot: Int, bound: Int) -> Int {
  counts.sum(found => found.below(slot, bound))
}

// Whether `key` is the greatest of a slot's `count` least values, and has that many copies.
spec fn is_greatest(counts: [Counts], slot: Int, key: u64, copies: Int, count: Int) -> Bool {
  count == counted_below(counts, slot, key + 1) == counted_below(counts, slot, key) + copies
}

proof fn counts_below_rise(counts: [Counts], slot: Int) {
  claim counted_below(counts, slot, 0) == 0
  claim every high: i128 {
    every low: i128 {
      if low <= high {
        counted_below(counts, slot, low) <= counted_below(counts, slot, high)
      }
    }
  }
}

proof fn copies_by_bounds<T: Sortable>(counts: [Counts], value: T, scale: Scale) {
  spec slot = scale.slot(value)

  claim copies_of(counts, value, scale)
    == counted_below(counts, slot, value.key() + 1) - counted_below(counts, slot, value.key())

  if counts.size > 0 { copies_by_bounds(counts[..counts.size - 1], value, scale) }
}

proof fn counted_key_is_a_value<T: Sortable>(counts: [Counts], scale: Scale, slot: Int, key: u64) {
  require every found in counts { found.fits<T>(scale) }
  require counted_below(counts, slot, key + 1) != counted_below(counts, slot, key)
  claim T.from_key(key).key() == key and scale.slot(T.from_key(key)) == slot

  if counts.last() is some(last) and last.below(slot, key + 1) == last.below(slot, key) {
    counted_key_is_a_value<T>(counts[..counts.size - 1], scale, slot, key)
  }
}

// Writing one value's copies.

spec fn Gap.is_between_ordered<T: Sortable>(self, part: [T]) -> Bool {
  0 <= @start <= @end <= part.size and every j in 0..part.size {
    every i in 0..j {
      @start <= i < @end or @start <= j < @end or part[i].key() <= part[j].key()
    }
  }
}

spec fn Gap.copies_outside<T: Sortable>(self, part: [T], value: T) -> Int {
  if 0 <= @start <= @end <= part.size {
    part[..@start].count_of(value) + part[@end..].count_of(value)
  } else {
    0
  }
}

spec fn can_take<T: Sortable>(part: [T], gap: Gap, value: T, copies: Int) -> Bool {
  gap.is_between_ordered(part)
    and 0 < copies <= gap.end - gap.start
    and (gap.end == part.size or value.key() <= part[gap.end].key())
}

spec fn adds_copies<T: Sortable>(
  after: [T],
  gap: Gap,
  before: [T],
  old_gap: Gap,
  value: T,
) -> Bool {
  copies = (old_gap.end - old_gap.start) - (gap.end - gap.start)
  not can_take(before, old_gap, value, copies)
    or has_added(after, gap, before, old_gap, value, copies)
}

spec fn has_added<T: Sortable>(
  after: [T],
  gap: Gap,
  before: [T],
  old_gap: Gap,
  value: T,
  copies: Int,
) -> Bool {
  opaque

  after.size == before.size
    and gap.is_between_ordered(after)
    and gap.end < after.size
    and identical(after[gap.end], value)
    and every other: T {
      gap.copies_outside(after, other)
        == old_gap.copies_outside(before, other) + if identical(other, value) { copies } else { 0 }
    }
}

proof fn copies_in_a_run<T: Sortable>(run: [T], value: T, other: T) {
  require every one in run { identical(one, value) }
  claim run.count_of(other) == if identical(other, value) { run.size } else { 0 }

  if run.size > 0 { copies_in_a_run(run[..run.size - 1], value, other) }
}

proof fn writing_copies<T: Sortable>(
  after: [T],
  gap: Gap,
  before: [T],
  old_gap: Gap,
  value: T,
  copies: Int,
) {
  spec width = old_gap.end - old_gap.start
  spec run_end = gap.end + copies

  require can_take(before, old_gap, value, copies), after.size == before.size
  require 0 <= gap.start <= old_gap.start, run_end == gap.start + width
  require every at in 0..old_gap.start { (before[at].key() <= value.key()) == (at < gap.start) }
  require is_same_outside(after, before, gap.end, old_gap.end)
  require every at in gap.end..run_end { identical(after[at], value) }
  require every at in run_end..old_gap.end { identical(after[at], before[at - width]) }

  claim has_added(after, gap, before, old_gap, value, copies)

  (run, moved) = (after[gap.end..run_end], before[gap.start..old_gap.start])
  prove identical(after[gap.end..], run + moved + before[old_gap.end..])
  prove identical(before[..old_gap.start], after[..gap.start] + moved)
  prove every other: T {
    gap.copies_outside(after, other)
      == old_gap.copies_outside(before, other) + if identical(other, value) { copies } else { 0 }
  } by {
    copies_in_a_run(run, value, other)
  }
}

// Merging one part.

spec data Merge<T: Sortable> {
  counts: List<Counts>,
  scale: Scale,
  before: List<T>,
  from: Cut,
  to: Cut,
}

spec fn Merge.others(self) -> [T] { @before.first_items(max(@to.uncounted - @from.uncounted, 0)) }

spec fn Merge.covers(self, value: T) -> Bool { @from.slot <= @scale.slot(value) < @to.slot }

spec fn Merge.can_start(self) -> Bool {
  @from.precedes(@to)
    and @to.slot <= @scale.slots
    and @from.counted == counted_before(@counts, @from.slot)
    and @to.counted == counted_before(@counts, @to.slot)
    and @before.size == @to.position() - @from.position()
    and is_in_order(@others())
    and every found in @counts { found.fits<T>(@scale) }
}

spec fn Merge.is_written(self, value: T, slot: Int, bound: Int) -> Bool {
  own = @scale.slot(value)
  own < @to.slot and (own > slot or (own == slot and value.key() >= bound))
}

// Whether just the counted values from `bound` in `slot` on have been written.
spec fn Merge.has_reached(self, slot: Int, bound: Int, part: [T], gap: Gap, written: Int) -> Bool {
  opaque

  left = counted_before(@counts, slot) + counted_below(@counts, slot, bound)
  not @can_start()
    or (part.size == @before.size
      and gap.is_between_ordered(part)
      and gap.end - gap.start == left - @from.counted
      and written == @to.counted - left
      and (gap.end == part.size or @is_written(part[gap.end], slot, bound))
      and every value: T {
        gap.copies_outside(part, value)
          == @others().count_of(value)
            + if @is_written(value, slot, bound) { copies_of(@counts, value, @scale) } else { 0 }
      })
}

spec fn Merge.has_ended(self, part: [T], written: Int) -> Bool {
  opaque

  not @can_start()
    or (is_in_order(part) and written == @to.counted - @from.counted and every value: T {
      part.count_of(value)
        == @others().count_of(value)
          + if @covers(value) { copies_of(@counts, value, @scale) } else { 0 }
    })
}

spec fn Repeats.is_merge<T: Sortable>(
  self,
  after: [T],
  before: [T],
  from: Cut,
  to: Cut,
  written: Tally,
) -> Bool {
  opaque

  Merge { counts: @counts, scale: @scale, before, from, to }.has_ended(after, written.total())
}

proof fn next_slot<T: Sortable>(job: Merge<T>, slot: Int, part: [T], gap: Gap, written: Int) {
  require job.from.slot <= slot < job.to.slot, job.has_reached(slot + 1, 0, part, gap, written)
  claim job.has_reached(slot, 1 << 64, part, gap, written)

  if job.can_start() { one_slot_more(job.counts, slot) }
}

proof fn next_key<T: Sortable>(
  job: Merge<T>,
  slot: Int,
  key: u64,
  bound: Int,
  after: [T],
  gap: Gap,
  before: [T],
  old_gap: Gap,
  written: Int,
) {
  spec copies = (old_gap.end - old_gap.start) - (gap.end - gap.start)

  require job.from.slot <= slot < job.to.slot,
    job.has_reached(slot, bound, before, old_gap, written)
  require copies > 0,
    key < bound <= 1 << 64,
    is_greatest(job.counts, slot, key, copies, counted_below(job.counts, slot, bound))
  require adds_copies(after, gap, before, old_gap, T.from_key(key))

  claim job.has_reached(slot, key, after, gap, written + copies)

  if job.can_start() {
    value = T.from_key(key)
    counted_key_is_a_value<T>(job.counts, job.scale, slot, key)
    counts_below_rise(job.counts, slot)
    prove job.from.counted <= counted_before(job.counts, slot) by { counts_rise(job.counts, slot) }
    if old_gap.end < before.size { slots_rise(job.scale, before[old_gap.end], value) }
    prove every other: T {
      if job.scale.slot(other) == slot and key <= other.key() < bound {
        copies_of(job.counts, other, job.scale) == if identical(other, value) { copies } else { 0 }
      }
    } by {
      copies_by_bounds(job.counts, other, job.scale)
    }
  }
}

proof fn slot_ends<T: Sortable>(
  job: Merge<T>,
  slot: Int,
  bound: Int,
  part: [T],
  gap: Gap,
  written: Int,
) {
  require job.has_reached(slot, bound, part, gap, written),
    0 <= bound <= 1 << 64,
    counted_below(job.counts, slot, bound) == 0
  claim job.has_reached(slot, 0, part, gap, written)

  counts_below_rise(job.counts, slot)
  prove every value: T {
    if job.scale.slot(value) == slot and value.key() < bound {
      copies_of(job.counts, value, job.scale) == 0
    }
  }
}

// Joining the parts.

// Whether `done` is in order, and has just the values, counted or not, of the slots before a cut.
spec fn Repeats.is_sorted_before<T: Sortable>(self, cut: Cut, done: [T], others: [T]) -> Bool {
  opaque

  is_in_order(done)
    and cut.uncounted <= others.size
    and (every value in done { @scale.slot(value) < cut.slot })
    and every value: T {
      done.count_of(value)
        == others[..cut.uncounted].count_of(value)
          + if @scale.slot(value) < cut.slot { copies_of(@counts, value, @scale) } else { 0 }
    }
}

proof fn one_merge_more<T: Sortable>(
  counted: Repeats,
  after: [T],
  moved: [T],
  others: [T],
  from: Cut,
  to: Cut,
  written: Tally,
) {
  spec start = from.position()
  spec end = to.position()

  require counted.fit(moved),
    counted.is_cut(from, others),
    counted.is_cut(to, others),
    from.precedes(to)
  require end <= after.size == moved.size, is_in_order(others), is_waiting(moved, others, from, to)
  require counted.is_merge(after[start..end], moved[start..end], from, to, written)
  require counted.is_sorted_before(from, after[..start], others)

  claim counted.is_sorted_before(to, after[..end], others)
    and written.total() == to.counted - from.counted

  (scale, part, own) = (counted.scale, after[start..end], others[from.uncounted..to.uncounted])
  job = Merge { counts: counted.counts, scale, before: moved[start..end], from, to }
  prove identical(job.others(), own)
  prove job.can_start()
  unfold counted.is_merge(part, moved[start..end], from, to, written)
  unfold job.has_ended(part, written.total())
  prove every value in part { job.covers(value) } by {
    count_of_identical(part, value)
    count_of_identical(own, value)
  }

  joining_in_order(after[..start], part, scale, from.slot)
}

proof fn joining_in_order<T: Sortable>(front: [T], back: [T], scale: Scale, slot: Int) {
  require is_in_order(front), every value in front { scale.slot(value) < slot }
  require is_in_order(back), every value in back { scale.slot(value) >= slot }
  claim is_in_order(front + back)

  prove every early in front {
    every late in back { early.key() < late.key() }
  } by {
    slots_rise(scale, late, early)
  }
}

proof fn merges_end<T: Sortable>(
  counted: Repeats,
  after: [T],
  moved: [T],
  others: [T],
  parts: [Cut],
  starts: [Int],
  tallies: [Tally],
) {
  spec count = counted.counts.size

  require counted.fit(moved), counted.are_cuts(parts, others), is_in_order(others)
  require after.size == moved.size, others.size == counted.uncounted, tallies.size == count
  require starts.size == parts.size, every at, cut in parts { starts[at] == cut.position() }
  require every at in 0..count { is_waiting(moved, others, parts[at], parts[at + 1]) }
  require every at, written in tallies {
    (start, end) = (starts[at], starts[at + 1])
    0 <= start <= end <= after.size
      and counted.is_merge(after[start..end], moved[start..end], parts[at], parts[at + 1], written)
  }

  claim is_in_order(after) and counted.make_up(others, after)
  claim tallies.sum(written => written.total()) == after.size - others.size

  prove every at in 0..count + 1 {
    counted.is_sorted_before(parts[at], after[..starts[at]], others)
      and tallies[..at].sum(written => written.total()) == parts[at].counted
  } by {
    if at > 0 {
      one_merge_more(counted, after, moved, others, parts[at - 1], parts[at], tallies[at - 1])
    }
  }
}
