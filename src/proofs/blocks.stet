// These proofs keep a list of the live blocks, with an empty one wherever a position holds nothing
// that's needed. Each move is then a swap in that list.
part of blocks

spec fn are_swapped_before<T: Sortable>(end: Int, a: [T], b: [T], old_a: [T], old_b: [T]) -> Bool {
  a.size == b.size == old_a.size == old_b.size and every at in 0..a.size {
    if at < end {
      identical(a[at], old_b[at]) and identical(b[at], old_a[at])
    } else {
      identical(a[at], old_a[at]) and identical(b[at], old_b[at])
    }
  }
}

proof fn copying_a_block(
  after: [Row],
  before: [Row],
  to: Size,
  source: [Row],
  from: Size,
  size: BlockSize,
) {
  require is_same_outside(after, before, to * size, to * size + size),
    from * size + size <= source.size
  require after[to * size..to * size + size] == source[from * size..from * size + size]
  claim from < blocks_of(source, size).size and to < blocks_of(before, size).size
  claim blocks_of(after, size)
    == blocks_of(before, size).with_item_at(to, blocks_of(source, size)[from])

  layout.changing_a_block(after, before, size, to)
}

proof fn swapping_blocks(after: [Row], before: [Row], size: BlockSize, a: Int, b: Int) {
  spec earlier = a * size
  spec later = b * size

  require 0 <= a < b,
    0 <= earlier,
    earlier + size <= later,
    later + size <= before.size,
    after.size == before.size
  require after[earlier..earlier + size] == before[later..later + size]
  require after[later..later + size] == before[earlier..earlier + size]
  require every at in 0..before.size {
    earlier <= at < earlier + size or later <= at < later + size or after[at] == before[at]
  }

  claim b < blocks_of(before, size).size
    and blocks_of(after, size) == blocks_of(before, size).swapped(a, b)

  halfway = after[..later] + before[later..]
  layout.block_at(before, size, a)
  layout.block_at(before, size, b)
  layout.changing_a_block(halfway, before, size, a)
  layout.changing_a_block(after, halfway, size, b)
}

spec fn padded(blocks: [List<Row>], size: Int) -> [List<Row>] {
  range_list(0, size).map(at => blocks.get(at) else [])
}

spec fn are_live(live: [List<Row>], blocks: [List<Row>]) -> Bool {
  live.size == blocks.size
    and every at in 0..live.size { live[at].size == 0 or live[at] == blocks[at] }
}

// What stays the same during a call of `arrange`.
spec data Job { model: Model, first_bucket: Size, starts: List<Int>, full: List<List<Row>> }

spec fn Job.is_under_way(self, blocks: [List<Row>], live: [List<Row>], areas: [Area]) -> Bool {
  opaque

  @starts.size == areas.size + 1
    and have_room(@starts, @full, @model, @first_bucket)
    and @starts[0] == 0
    and (every j in 0..@starts.size {
      every i in 0..=j { 0 <= @starts[i] <= @starts[j] <= live.size }
    })
    and are_live(live, blocks)
    and @full.size <= live.size
    and is_permutation(live, padded(@full, live.size))
    and (every at in @starts[areas.size]..live.size { live[at].size == 0 })
    and every number, area in areas { @describes(area, number, live) }
}

spec fn Job.describes(self, area: Area, number: Int, live: [List<Row>]) -> Bool {
  require 0 <= number < @starts.size - 1

  (start, end) = (@starts[number], @starts[number + 1])
  0 <= start <= area.next <= end <= live.size
    and area.unmoved_end <= end
    and every at in start..end {
      if at < area.next {
        home(live[at], @model) == @first_bucket + number
      } else {
        (live[at].size > 0) == (at < area.unmoved_end)
      }
    }
}

// Whether the first `count` areas have no blocks left to move.
spec fn are_emptied(areas: [Area], count: Int) -> Bool {
  every at in 0..min(count, areas.size) { areas[at].next >= areas[at].unmoved_end }
}

proof fn arranging_starts(job: Job, blocks: [List<Row>], areas: [Area]) {
  spec starts = job.starts

  require starts.size == areas.size + 1, have_room(starts, job.full, job.model, job.first_bucket)
  require starts[0] == 0, job.full.size <= starts[areas.size] <= blocks.size
  require job.full.is_prefix_of(blocks), every block in blocks { block.size > 0 }
  require every at, area in areas {
    area.next == starts[at] and area.unmoved_end == min(starts[at + 1], job.full.size)
  }

  claim job.is_under_way(blocks, padded(job.full, blocks.size), areas)

  prove every j in 0..starts.size {
    every i in 0..=j { starts[i] <= starts[j] }
  }
}

// Whether `after` is `areas` with one more block in place, and with `taken` fewer to move.
spec fn is_step(after: [Area], areas: [Area], source: Int, target: Int, taken: Int) -> Bool {
  after.size == areas.size and every at, area in areas {
    after[at].next == area.next + Int(at == target)
      and after[at].unmoved_end == area.unmoved_end - if at == source { taken } else { 0 }
  }
}

// The last unmoved block of one area finds room in its own, whatever is at the next position there.
proof fn sending_a_block(
  job: Job,
  blocks: [List<Row>],
  live: [List<Row>],
  areas: [Area],
  source: Int,
  target: Int,
) {
  spec from = areas[source].unmoved_end - 1
  spec to = areas[target].next
  spec bucket = job.first_bucket + target

  require job.is_under_way(blocks, live, areas), 0 <= source < areas.size, 0 <= target < areas.size
  require areas[source].next <= from
  require if from < blocks.size { home(blocks[from], job.model) == bucket }

  claim from < blocks.size and to < blocks.size and live.size == blocks.size
  claim every after: List<Area> {
    if to >= areas[target].unmoved_end and to != from and is_step(after, areas, source, target, 1) {
      job.is_under_way(blocks.with_item_at(to, blocks[from]), live.swapped(from, to), after)
    }
  }

  claim every after: List<Area> {
    if (to < areas[target].unmoved_end or to == from) and is_step(after, areas, source, target, 0) {
      if home(blocks[to], job.model) == bucket {
        job.is_under_way(blocks, live, after)
      } else {
        job.is_under_way(blocks.swapped(from, to), live.swapped(from, to), after)
      }
    }
  }

  prove live[from] == blocks[from]
  one_more_passes(live, block => home(block, job.model) == bucket, job.starts[target], to, from)
  same_blocks_for(job, live, bucket)
  prove to < job.starts[target + 1]
  prove is_permutation(live.swapped(from, to), padded(job.full, live.size))
}

pub proof fn one_more_passes(
  blocks: [List<Row>],
  passes: fn(List<Row>) -> Bool,
  start: Int,
  end: Int,
  other: Int,
) {
  require 0 <= start <= end <= blocks.size, 0 <= other < blocks.size, not start <= other < end
  require passes(blocks[other]), every at in start..end { passes(blocks[at]) }
  claim blocks.count(passes) > end - start
}

proof fn same_blocks_for(job: Job, live: [List<Row>], bucket: Int) {
  require bucket >= 0, job.full.size <= live.size, is_permutation(live, padded(job.full, live.size))
  claim is_permutation(blocks_for(live, job.model, bucket), blocks_for(job.full, job.model, bucket))

  all = padded(job.full, live.size)
  permutation_filter(live, all, block => home(block, job.model) == bucket)
  prove all == job.full + all[job.full.size..]
  prove blocks_for(all[job.full.size..], job.model, bucket).size == 0
}

spec fn area_of(starts: [Int], at: Int) -> Int {
  opaque

  claim if starts.size > 0 and starts[0] <= at < starts[starts.size - 1] {
    0 <= result < starts.size - 1 and starts[result] <= at < starts[result + 1]
  }

  (starts.find_where(start => start > at) else 0) - 1
}

proof fn area_ends(job: Job, blocks: [List<Row>], live: [List<Row>], areas: [Area], number: Int) {
  spec bucket = job.first_bucket + number

  require job.is_under_way(blocks, live, areas),
    are_emptied(areas, areas.size),
    0 <= number < job.starts.size - 1

  claim are_at(blocks, job.starts[number], blocks_for(job.full, job.model, bucket))

  unfold job.is_under_way(blocks, live, areas)
  (start, end) = (job.starts[number], areas[number].next)
  prove job.describes(areas[number], number, live)
  prove every at in 0..job.starts[areas.size] {
    (home(live[at], job.model) == bucket) == (start <= at < end)
  } by {
    other = area_of(job.starts, at)
    prove job.describes(areas[other], other, live)
  }

  layout.only_these(live, job.model, bucket, start, end)
  same_blocks_for(job, live, bucket)
  prove live[start..end] == blocks[start..end]
}

proof fn arranging_ends(job: Job, blocks: [List<Row>], live: [List<Row>], areas: [Area]) {
  require job.is_under_way(blocks, live, areas), are_emptied(areas, areas.size)
  claim are_arranged(blocks, job.starts, job.full, job.model, job.first_bucket)

  prove every at in 0..job.starts.size - 1 {
    are_at(blocks, job.starts[at], blocks_for(job.full, job.model, job.first_bucket + at))
  } by {
    area_ends(job, blocks, live, areas, at)
  }
}

spec fn masked(blocks: [List<Row>], spans: [Span]) -> [List<Row>] {
  opaque

  claim result.size == blocks.size
  claim every at in 0..blocks.size {
    result[at] == if cover(spans, at) { blocks[at] } else { [] }
  }

  range_list(0, blocks.size).map(at => if cover(spans, at) { blocks[at] } else { [] })
}

spec fn without_gaps(live: [List<Row>]) -> [List<Row>] { live.filter(block => block.size > 0) }

proof fn closing_gaps(live: [List<Row>], blocks: [List<Row>], spans: [Span], end: Int) {
  require are_live(live, blocks), 0 <= end <= live.size, are_apart(spans, end)
  require every at in 0..end { (live[at].size > 0) == cover(spans, at) }
  decreases spans.size
  claim without_gaps(live[..end]) == in_spans(blocks, spans)
  claim in_spans(blocks, spans).size == spans.sum(span => span.end - span.start)

  if spans.last() is some(last) {
    earlier = spans[..spans.size - 1]
    closing_gaps(live, blocks, earlier, last.start)
    prove live[..end] == live[..last.start] + last.within(live) + live[last.end..end]
    prove every at in last.end..end { live[at].size == 0 }
    prove without_gaps(live[last.end..end]).size == 0
    prove every at in last.start..last.end { live[at].size > 0 }
  }
}

proof fn as_many_are_all(some_of: [List<Row>], all: [List<Row>]) {
  require are_live(some_of, all)
  claim without_gaps(some_of).size < without_gaps(all).size or some_of == all

  if all.size > 0 {
    as_many_are_all(some_of[..all.size - 1], all[..all.size - 1])
  }
}

// The live blocks are all in `to`, and there are enough of them to fill it.
proof fn relocating_ends(
  blocks: [List<Row>],
  before: [List<Row>],
  live: [List<Row>],
  from: [Span],
  to: [Span],
) {
  require blocks.size == before.size, are_apart(from, before.size), are_apart(to, before.size)
  require every at in 0..blocks.size { blocks[at].size > 0 and before[at].size > 0 }
  require in_spans(before, from).size == to.sum(span => span.end - span.start)
  require are_live(live, blocks), is_permutation(live, masked(before, from))
  require every at, block in live { block.size == 0 or cover(to, at) }
  claim is_permutation(in_spans(blocks, to), in_spans(before, from))

  closing_gaps(masked(before, from), before, from, before.size)
  closing_gaps(masked(blocks, to), blocks, to, blocks.size)
  as_many_are_all(live, masked(blocks, to))
}

pub proof fn in_four_spans(all: [List<Row>], spans: [Span]) {
  require spans.size == 4
  claim in_spans(all, spans)
    == spans[0].within(all) + spans[1].within(all) + spans[2].within(all) + spans[3].within(all)
}
