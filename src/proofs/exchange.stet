// Follows the blocks through each thread's shares, and then through the swaps that are left.
part of exchange

spec fn is_whole<T: Sortable>(values: [T], size: BlockSize) -> Bool {
  values.size / size * size == values.size
}

spec fn all_blocks(a: [Row], b: [Row], c: [Row], d: [Row], size: BlockSize) -> [List<Row>] {
  blocks_of(a, size) + blocks_of(b, size) + blocks_of(c, size) + blocks_of(d, size)
}

spec fn in_shares<T: Sortable, C: Sortable>(
  a: [T],
  with_a: [C],
  b: [T],
  with_b: [C],
  c: [T],
  with_c: [C],
  d: [T],
  with_d: [C],
  size: BlockSize,
) -> [List<Row>] {
  all_blocks(rows_of(a, with_a), rows_of(b, with_b), rows_of(c, with_c), rows_of(d, with_d), size)
}

// Whether the `count` blocks from `start` on belong to the region.
spec fn are_own(all: [List<Row>], start: Int, count: Int, region: Int, regions: [Region]) -> Bool {
  0 <= start <= all.size - count
    and every at in start..start + count { belongs(all[at], region, regions) }
}

spec fn are_settled(
  region: Int,
  home: [Row],
  first: [Row],
  second: [Row],
  third: [Row],
  settled: Settled,
  size: BlockSize,
  regions: [Region],
) -> Bool {
  (one, two, three) = ((region + 1) % team_size, (region + 2) % team_size, (region + 3) % team_size)
  0 <= region < team_size
    and are_own(blocks_of(home, size), 0, settled[region], region, regions)
    and are_own(blocks_of(first, size), 0, settled[one], one, regions)
    and are_own(blocks_of(second, size), 0, settled[two], two, regions)
    and are_own(blocks_of(third, size), 0, settled[three], three, regions)
}

spec fn share_of(regions: [Region], region: Int) -> Int {
  if regions.get(region) is some(one) {
    max(one.span.end - one.span.start, 0) / team_size
  } else {
    0
  }
}

// Whether the first `threads` threads have settled what they say of the region that's at `start`.
spec fn have_settled(
  all: [List<Row>],
  start: Int,
  region: Int,
  regions: [Region],
  settled: [Settled; team_size],
  threads: Int,
) -> Bool {
  share = share_of(regions, region)
  0 <= region < team_size and every thread in 0..team_size {
    if thread < threads {
      settled[thread][region] <= share
        and are_own(all, start + thread * share, settled[thread][region], region, regions)
    }
  }
}

spec fn is_shared_out(
  after: [List<Row>],
  before: [List<Row>],
  region: Int,
  regions: [Region],
  settled: [Settled; team_size],
  threads: Int,
) -> Bool {
  opaque

  have_settled(after, 0, region, regions, settled, threads)
    and is_same_outside(after, before, 0, threads * share_of(regions, region))
}

// Unlike a List, this can be of any size in an `every`.
spec data Block { rows: List<Row> }

spec fn copies(block: Block, rows: [Row], size: BlockSize) -> Int {
  blocks_of(rows, size).count_of(block.rows)
}

proof fn same_copies(a: [Row], b: [Row], c: [Row], d: [Row], size: BlockSize, before: [List<Row>]) {
  require every block: Block {
    copies(block, a, size)
        + copies(block, b, size)
        + copies(block, c, size)
        + copies(block, d, size)
      == before.count_of(block.rows)
  }

  claim is_permutation(all_blocks(b, c, d, a, size), before)
}

spec fn starts_settled(
  share: [Row],
  size: BlockSize,
  count: Int,
  region: Int,
  regions: [Region],
) -> Bool {
  opaque

  are_own(blocks_of(share, size), 0, count, region, regions)
}

// One thread's work on its shares.
spec data Turn {
  thread: Int,
  size: BlockSize,
  regions: List<Region>,
  settled: [Settled; team_size],
  was_settled: [Settled; team_size],
}

// A region's blocks before and after a turn, and those that its share gave up and got.
spec data Trade {
  before: List<List<Row>>,
  after: List<List<Row>>,
  gave: List<List<Row>>,
  got: List<List<Row>>,
}

spec fn Turn.trade<T: Sortable, C: Sortable>(
  self,
  after: [T],
  with_after: [C],
  before: [T],
  with_before: [C],
  length: Int,
) -> Trade {
  require length >= 0, 0 <= @thread * length <= after.size - length, after.size == before.size
  require match_up(after, with_after), match_up(before, with_before)

  start = @thread * length
  Trade {
    before: blocks_in(before, with_before, @size),
    after: blocks_in(after, with_after, @size),
    gave: blocks_of(rows_in(before, with_before, start, start + length), @size),
    got: blocks_of(rows_in(after, with_after, start, start + length), @size),
  }
}

spec fn Trade.adds_up(self) -> Bool { is_permutation(@after + @gave, @before + @got) }

proof fn trades_cancel(a: Trade, b: Trade, c: Trade, d: Trade, at_first: [List<Row>]) {
  spec after = a.after + b.after + c.after + d.after
  spec before = a.before + b.before + c.before + d.before
  spec got = a.got + b.got + c.got + d.got
  spec gave = a.gave + b.gave + c.gave + d.gave

  require a.adds_up(), b.adds_up(), c.adds_up(), d.adds_up()
  require is_permutation(got, gave), is_permutation(before, at_first)

  claim is_permutation(after, at_first)
}

proof fn thread_ends<T: Sortable, C: Sortable>(
  turn: Turn,
  after: [T],
  with_after: [C],
  before: [T],
  with_before: [C],
  at_first: [List<Row>],
  region: Int,
  length: Int,
) {
  spec thread = turn.thread
  spec size = turn.size
  spec regions = turn.regions
  spec settled = turn.settled
  spec was_settled = turn.was_settled
  spec share = share_of(regions, region)
  spec start = thread * length
  spec end = start + length

  require 0 <= thread < team_size, 0 <= region < team_size, length == share * size
  require is_same_outside(after, before, start, end), match_up(after, with_after)
  require not rows.is_carried<C>() or is_same_outside(with_after, with_before, start, end)
  require is_shared_out(
    blocks_in(before, with_before, size),
    at_first,
    region,
    regions,
    was_settled,
    thread,
  )
  require every earlier in 0..thread { settled[earlier] == was_settled[earlier] }
  require starts_settled(
    rows_in(after, with_after, start, end),
    size,
    settled[thread][region],
    region,
    regions,
  )

  claim is_shared_out(
    blocks_in(after, with_after, size),
    at_first,
    region,
    regions,
    settled,
    thread + 1,
  )
  claim turn.trade(after, with_after, before, with_before, length).adds_up()

  (now, was) = (blocks_in(after, with_after, size), blocks_in(before, with_before, size))
  (first, last) = (thread * share, thread * share + share)
  prove start == first * size and end == last * size
  rows.changing_a_part(after, with_after, before, with_before, start, end)
  layout.blocks_of_part(rows_of(after, with_after), size, first, last)
  layout.blocks_of_part(rows_of(before, with_before), size, first, last)
  layout.changing_blocks(
    rows_of(after, with_after),
    rows_of(before, with_before),
    size,
    first,
    last,
  )
  cuts.replacing_a_part(now, was, first, last)

  prove are_own(now, first, settled[thread][region], region, regions)
  prove every earlier in 0..thread { earlier * share + share <= first }
  prove have_settled(now, 0, region, regions, settled, thread + 1)
}

// Where a region's slice ends, in blocks.
spec fn slice_end(regions: [Region], region: Int, count: Int) -> Int {
  if regions.get(region + 1) is some(next) { next.span.start } else { count }
}

proof fn threads_end<T: Sortable, C: Sortable>(
  after: [T],
  with_after: [C],
  before: [T],
  with_before: [C],
  size: BlockSize,
  regions: [Region],
  settled: [Settled; team_size],
) {
  spec b = regions[1].span.start * size
  spec c = regions[2].span.start * size
  spec d = regions[3].span.start * size

  require regions.size == team_size, after.size == before.size, 0 <= b <= c <= d <= after.size
  require match_up(after, with_after), match_up(before, with_before)
  require are_apart(spans_of(regions), blocks_in(before, with_before, size).size),
    regions[0].span.start == 0
  require is_shared_out(
    blocks_of(rows_in(after, with_after, 0, b), size),
    blocks_of(rows_in(before, with_before, 0, b), size),
    0,
    regions,
    settled,
    team_size,
  )
  require is_shared_out(
    blocks_of(rows_in(after, with_after, b, c), size),
    blocks_of(rows_in(before, with_before, b, c), size),
    1,
    regions,
    settled,
    team_size,
  )
  require is_shared_out(
    blocks_of(rows_in(after, with_after, c, d), size),
    blocks_of(rows_in(before, with_before, c, d), size),
    2,
    regions,
    settled,
    team_size,
  )
  require is_shared_out(
    blocks_of(rows_in(after, with_after, d, after.size), size),
    blocks_of(rows_in(before, with_before, d, before.size), size),
    3,
    regions,
    settled,
    team_size,
  )
  require is_permutation(
    all_blocks(
      rows_in(after, with_after, 0, b),
      rows_in(after, with_after, b, c),
      rows_in(after, with_after, c, d),
      rows_in(after, with_after, d, after.size),
      size,
    ),
    all_blocks(
      rows_in(before, with_before, 0, b),
      rows_in(before, with_before, b, c),
      rows_in(before, with_before, c, d),
      rows_in(before, with_before, d, before.size),
      size,
    ),
  )

  claim is_exchanging(
    blocks_in(after, with_after, size),
    blocks_in(before, with_before, size),
    regions,
    settled,
    [Size(0); team_size],
  )

  spans = spans_of(regions)
  in_four(after, with_after, size, spans[1].start, spans[2].start, spans[3].start)
  in_four(before, with_before, size, spans[1].start, spans[2].start, spans[3].start)
  slices_end(
    blocks_in(after, with_after, size),
    blocks_in(before, with_before, size),
    regions,
    settled,
  )
}

proof fn in_four<T: Sortable, C: Sortable>(
  values: [T],
  companions: [C],
  size: BlockSize,
  b: Int,
  c: Int,
  d: Int,
) {
  spec all = blocks_in(values, companions, size)

  require 0 <= b <= c <= d <= all.size, 0 <= b * size <= c * size <= d * size <= values.size
  require match_up(values, companions)

  claim blocks_of(rows_in(values, companions, 0, b * size), size) == all[..b]
  claim blocks_of(rows_in(values, companions, b * size, c * size), size) == all[b..c]
  claim blocks_of(rows_in(values, companions, c * size, d * size), size) == all[c..d]
  claim blocks_of(rows_in(values, companions, d * size, values.size), size) == all[d..]
  claim all[..b] + all[b..c] + all[c..d] + all[d..] == all

  // Each slice's rows are a part of all the rows, and so its blocks are a part of all the blocks.
  rows.slicing(values, companions, 0, b * size)
  rows.slicing(values, companions, b * size, c * size)
  rows.slicing(values, companions, c * size, d * size)
  rows.slicing(values, companions, d * size, values.size)
  layout.blocks_of_part(rows_of(values, companions), size, 0, b)
  layout.blocks_of_part(rows_of(values, companions), size, b, c)
  layout.blocks_of_part(rows_of(values, companions), size, c, d)
  layout.blocks_of_rest(rows_of(values, companions), size, d)
}

proof fn slices_end(
  after: [List<Row>],
  before: [List<Row>],
  regions: [Region],
  settled: [Settled; team_size],
) {
  spec spans = spans_of(regions)

  require regions.size == team_size, after.size == before.size, is_permutation(after, before)
  require are_apart(spans, before.size), spans[0].start == 0
  require every region in 0..team_size {
    (start, end) = (spans[region].start, slice_end(regions, region, after.size))
    start <= end <= after.size
      and is_shared_out(after[start..end], before[start..end], region, regions, settled, team_size)
  }

  claim is_exchanging(after, before, regions, settled, [Size(0); team_size])
}

// Whether the blocks have only been swapped within the spans, and each region's are its own up to
// `next`, and wherever a thread settled them.
spec fn is_exchanging(
  all: [List<Row>],
  before: [List<Row>],
  regions: [Region],
  settled: [Settled; team_size],
  next: [Size; team_size],
) -> Bool {
  opaque

  spans = spans_of(regions)
  regions.size == team_size and is_shuffled(all, before, spans) and every region in 0..team_size {
    spans[region].start + next[region] <= spans[region].end
      and are_own(all, spans[region].start, next[region], region, regions)
      and have_settled(all, spans[region].start, region, regions, settled, team_size)
  }
}

spec fn is_shuffled(all: [List<Row>], before: [List<Row>], spans: [Span]) -> Bool {
  all.size == before.size
    and are_apart(spans, all.size)
    and is_permutation(all, before)
    and every at in 0..all.size { cover(spans, at) or all[at] == before[at] }
}

proof fn same_gaps(after: [List<Row>], before: [List<Row>], spans: [Span], end: Int) {
  require after.size == before.size, 0 <= end <= after.size, are_apart(spans, end)
  require every at in 0..end { cover(spans, at) or after[at] == before[at] }
  decreases spans.size
  claim is_permutation(
    after[..end] + in_spans(before, spans),
    before[..end] + in_spans(after, spans),
  )

  if spans.last() is some(last) {
    earlier = spans[..spans.size - 1]
    same_gaps(after, before, earlier, last.start)
    prove after[..end] == after[..last.start] + last.within(after) + before[last.end..end]
  }
}

proof fn same_in_spans(all: [List<Row>], before: [List<Row>], spans: [Span]) {
  require is_shuffled(all, before, spans)
  claim is_permutation(in_spans(all, spans), in_spans(before, spans))

  same_gaps(all, before, spans, all.size)
}

// What `skip_settled` has reached after some threads' shares.
spec fn skipped(
  block: Int,
  region: Int,
  regions: [Region],
  settled: [Settled; team_size],
  threads: Int,
) -> Int {
  decreases threads

  if not (0 < threads <= team_size and 0 <= region < team_size) { return block }
  next = skipped(block, region, regions, settled, threads - 1)
  if next == (threads - 1) * share_of(regions, region) {
    next + settled[threads - 1][region]
  } else {
    next
  }
}

proof fn skipping(
  all: [List<Row>],
  before: [List<Row>],
  regions: [Region],
  settled: [Settled; team_size],
  next: [Size; team_size],
  region: Int,
) {
  spec reached = skipped(next[region], region, regions, settled, team_size)

  require is_exchanging(all, before, regions, settled, next), 0 <= region < team_size

  claim skipped(reached, region, regions, settled, team_size) == reached
  claim every after: [Size; team_size] {
    if (every at in 0..team_size {
      after[at] == if at == region { reached } else { next[at] }
    }) {
      is_exchanging(all, before, regions, settled, after)
    }
  }
}

// A stray block's owner can't be full of its own blocks yet.
proof fn sending_home(
  all: [List<Row>],
  before: [List<Row>],
  regions: [Region],
  settled: [Settled; team_size],
  next: [Size; team_size],
  home: Int,
  owner: Int,
) {
  spec spans = spans_of(regions)
  spec from = spans[home].start + next[home]
  spec to = spans[owner].start + next[owner]

  require is_exchanging(all, before, regions, settled, next),
    have_room(regions, in_spans(before, spans))
  require regions.size == team_size,
    0 <= home < team_size,
    0 <= owner < team_size,
    from != spans[home].end
  require if from < all.size { belongs(all[from], owner, regions) }

  claim from < all.size and to < all.size
  claim every after: [Size; team_size] {
    if (every at in 0..team_size { after[at] == next[at] + Int(at == owner) }) {
      is_exchanging(
        if owner == home { all } else { all.swapped(from, to) },
        before,
        regions,
        settled,
        after,
      )
    }
  }

  if owner != home {
    same_in_spans(all, before, spans)
    stray_finds_room(all, in_spans(before, spans), regions, home, from, owner, next[owner])
    prove is_shuffled(all.swapped(from, to), before, spans)
    prove not belongs(all[from], home, regions)
  }
}

proof fn stray_finds_room(
  all: [List<Row>],
  at_first: [List<Row>],
  regions: [Region],
  home: Int,
  from: Int,
  owner: Int,
  count: Int,
) {
  spec spans = spans_of(regions)

  require regions.size == team_size, 0 <= home < team_size, 0 <= owner < team_size, home != owner
  require are_apart(spans, all.size),
    is_permutation(in_spans(all, spans), at_first),
    have_room(regions, at_first)
  require spans[home].start <= from < spans[home].end, belongs(all[from], owner, regions)
  require are_own(all, spans[owner].start, count, owner, regions)

  claim spans[owner].start + count != spans[owner].end

  if spans[owner].start + count == spans[owner].end {
    prove spans[owner].within(all).count(block => belongs(block, owner, regions)) == count
    prove spans[home].within(all).count(block => belongs(block, owner, regions)) > 0
    blocks.in_four_spans(all, spans)
    prove in_spans(all, spans).count(block => belongs(block, owner, regions)) > count
  }
}
