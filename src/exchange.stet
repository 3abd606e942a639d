// Swaps blocks between the workers' regions, until each region has only its own buckets' blocks.
// Threads can't share a region, so each takes one share of every region, and swaps what it can
// among those. The few blocks that found no room are then swapped on one thread, as in PARADIS (Cho
// and others, 2015).
part proofs/exchange

import parallel
import cpu/simd512
import ./blocks { BlockSize, Span, are_apart, cover, first_key, in_spans }
import ./cuts { is_same_outside }
import ./keys { Sortable }
import ./layout { blocks_in, blocks_of }
import ./rows { Row, are_paired, carried, match_up, rows_in, rows_of }
import ./team { team_size }

// How many blocks ahead are fetched.
const lookahead = 4

// The least key that belongs in a region, and the span that its blocks will fill.
pub data Region { first_key: u64, span: Span }

// For one share of each region, how many blocks at its start are known to belong there.
type Settled = [Size; team_size]

pub spec fn spans_of(regions: [Region]) -> [Span] { regions.map(region => region.span) }

pub spec fn belongs(block: [Row], region: Int, regions: [Region]) -> Bool {
  opaque

  block.size > 0 and regions.size == team_size and region_for(block[0].key, regions) == region
}

// Whether each region has room for its own blocks.
pub spec fn have_room(regions: [Region], all: [List<Row>]) -> Bool {
  every at, region in regions {
    all.count(block => belongs(block, at, regions)) <= region.span.end - region.span.start
  }
}

pub spec fn are_exchanged(all: [List<Row>], regions: [Region]) -> Bool {
  every number, region in regions {
    region.span.end <= all.size
      and every at in region.span.start..region.span.end { belongs(all[at], number, regions) }
  }
}

pub fn exchange<T: Sortable, C: Sortable>(
  edit values: [T],
  edit companions: [C],
  size: BlockSize,
  regions: [Region],
) {
  spec before = blocks_in(old values, old companions, size)
  spec spans = spans_of(regions)

  require regions.size == team_size, are_paired(values, companions)
  proved require are_apart(spans, before.size), spans[0].start == 0
  proved require have_room(regions, in_spans(before, spans))
  claim are_exchanged(blocks_in(values, companions, size), regions)
  claim is_permutation(
    in_spans(blocks_in(values, companions, size), spans),
    in_spans(before, spans),
  )

  settled = swap_in_shares(edit values, edit companions, size, regions)
  var next = [Size(0); team_size]
  for home, region in regions {
    invariant is_exchanging(blocks_in(values, companions, size), before, regions, settled, next)
    invariant every done in 0..home { next[done] == spans[done].end - spans[done].start }

    loop {
      // A block that has reached its own region stays there.
      invariant is_exchanging(blocks_in(values, companions, size), before, regions, settled, next)
      invariant every done in 0..home { next[done] == spans[done].end - spans[done].start }

      proof skipping(blocks_in(values, companions, size), before, regions, settled, next, home)
      next[home] = skip_settled(next[home], home, regions, settled)
      from = region.span.start + next[home]
      if from == region.span.end { break }

      owner = owner_of(first_key(values, companions, from, size), regions)
      proof skipping(blocks_in(values, companions, size), before, regions, settled, next, owner)
      next[owner] = skip_settled(next[owner], owner, regions, settled)
      to = regions[owner].span.start + next[owner]
      blocks.prefetch_rows(values, companions, (to + lookahead) * size, size)
      proof sending_home(
        blocks_in(values, companions, size),
        before,
        regions,
        settled,
        next,
        home,
        owner,
      )
      if owner != home { blocks.swap_at(edit values, edit companions, from, to, size) }
      next[owner] += 1
    }
  }
}

// How many blocks each thread gets.
fn Region.share(self) -> Size { (@span.end - @span.start) / team_size }

// Returns the first of a region's blocks, from `block` on, that no thread has settled.
fn skip_settled(
  block: Size,
  region: Size,
  regions: [Region],
  settled: [Settled; team_size],
) -> Size {
  proved require region < regions.size
  claim result == skipped(block, region, regions, settled, team_size)

  var next = block
  for thread in 0..team_size {
    if next == thread * regions[region].share() { next += settled[thread][region] }
  }

  next
}

inline fn owner_of(key: u64, regions: [Region]) -> Size {
  require regions.size == team_size
  claim result == region_for(key, regions)

  var owner: Size = 0
  for at in 1..team_size { owner += Int(key >= regions[at].first_key) }
  owner
}

pub spec fn region_for(key: u64, regions: [Region]) -> Int {
  require regions.size == team_size

  Int(key >= regions[1].first_key)
    + Int(key >= regions[2].first_key)
    + Int(key >= regions[3].first_key)
}

fn swap_in_shares<T: Sortable, C: Sortable>(
  edit values: [T],
  edit companions: [C],
  size: BlockSize,
  regions: [Region],
) -> [Settled; team_size] {
  spec before = blocks_in(old values, old companions, size)

  require regions.size == team_size, are_paired(values, companions)
  proved require are_apart(spans_of(regions), before.size), regions[0].span.start == 0
  claim is_exchanging(
    blocks_in(values, companions, size),
    before,
    regions,
    result,
    [Size(0); team_size],
  )

  b = regions[1].span.start * size
  c = regions[2].span.start * size
  d = regions[3].span.start * size
  (carried_b, carried_c, carried_d) = (carried<C>(b), carried<C>(c), carried<C>(d))
  settled = swap_on_threads(
    edit values[..b],
    edit companions[..carried_b],
    edit values[b..c],
    edit companions[carried_b..carried_c],
    edit values[c..d],
    edit companions[carried_c..carried_d],
    edit values[d..],
    edit companions[carried_d..],
    size,
    regions,
  )

  proof threads_end(values, companions, old values, old companions, size, regions, settled)
  settled
}

// Each of the four slices of values starts with one region's blocks. `with_a` has the companions
// of `a`, and so on.
inline fn swap_on_threads<T: Sortable, C: Sortable>(
  edit a: [T],
  edit with_a: [C],
  edit b: [T],
  edit with_b: [C],
  edit c: [T],
  edit with_c: [C],
  edit d: [T],
  edit with_d: [C],
  size: BlockSize,
  regions: [Region],
) -> [Settled; team_size] {
  spec old_a = blocks_in(old a, old with_a, size)
  spec old_b = blocks_in(old b, old with_b, size)
  spec old_c = blocks_in(old c, old with_c, size)
  spec old_d = blocks_in(old d, old with_d, size)

  require regions.size == team_size
  require are_paired(a, with_a), are_paired(b, with_b), are_paired(c, with_c), are_paired(d, with_d)
  claim is_shared_out(blocks_in(a, with_a, size), old_a, 0, regions, result, team_size)
  claim is_shared_out(blocks_in(b, with_b, size), old_b, 1, regions, result, team_size)
  claim is_shared_out(blocks_in(c, with_c, size), old_c, 2, regions, result, team_size)
  claim is_shared_out(blocks_in(d, with_d, size), old_d, 3, regions, result, team_size)
  claim is_permutation(
    in_shares(a, with_a, b, with_b, c, with_c, d, with_d, size),
    old_a + old_b + old_c + old_d,
  )

  (share_a, share_b) = (regions[0].share() * size, regions[1].share() * size)
  (share_c, share_d) = (regions[2].share() * size, regions[3].share() * size)
  (carried_a, carried_b) = (carried<C>(share_a), carried<C>(share_b))
  (carried_c, carried_d) = (carried<C>(share_c), carried<C>(share_d))
  prove share_a == share_of(regions, 0) * size and share_b == share_of(regions, 1) * size
  prove share_c == share_of(regions, 2) * size and share_d == share_of(regions, 3) * size

  var settled = [[Size(0); team_size]; team_size]
  parallel.each_index(team_size, thread => {
    invariant is_shared_out(blocks_in(a, with_a, size), old_a, 0, regions, settled, thread)
    invariant is_shared_out(blocks_in(b, with_b, size), old_b, 1, regions, settled, thread)
    invariant is_shared_out(blocks_in(c, with_c, size), old_c, 2, regions, settled, thread)
    invariant is_shared_out(blocks_in(d, with_d, size), old_d, 3, regions, settled, thread)
    invariant is_permutation(
      in_shares(a, with_a, b, with_b, c, with_c, d, with_d, size),
      old_a + old_b + old_c + old_d,
    )

    spec (was_a, was_b, was_c, was_d, was_settled) = (a, b, c, d, settled)
    spec (was_with_a, was_with_b, was_with_c, was_with_d) = (with_a, with_b, with_c, with_d)
    settled[thread] = swap_among(
      edit a.chunk(thread, share_a),
      edit with_a.chunk(thread, carried_a),
      edit b.chunk(thread, share_b),
      edit with_b.chunk(thread, carried_b),
      edit c.chunk(thread, share_c),
      edit with_c.chunk(thread, carried_c),
      edit d.chunk(thread, share_d),
      edit with_d.chunk(thread, carried_d),
      size,
      regions,
    )

    proof {
      turn = Turn { thread, size, regions, settled, was_settled }
      thread_ends(turn, a, with_a, was_a, was_with_a, old_a, 0, share_a)
      thread_ends(turn, b, with_b, was_b, was_with_b, old_b, 1, share_b)
      thread_ends(turn, c, with_c, was_c, was_with_c, old_c, 2, share_c)
      thread_ends(turn, d, with_d, was_d, was_with_d, old_d, 3, share_d)
      trades_cancel(
        turn.trade(a, with_a, was_a, was_with_a, share_a),
        turn.trade(b, with_b, was_b, was_with_b, share_b),
        turn.trade(c, with_c, was_c, was_with_c, share_c),
        turn.trade(d, with_d, was_d, was_with_d, share_d),
        old_a + old_b + old_c + old_d,
      )
    }
  })

  settled
}

fn swap_among<T: Sortable, C: Sortable>(
  edit a: [T],
  edit with_a: [C],
  edit b: [T],
  edit with_b: [C],
  edit c: [T],
  edit with_c: [C],
  edit d: [T],
  edit with_d: [C],
  size: BlockSize,
  regions: [Region],
) -> Settled {
  proved require is_whole(a, size), is_whole(b, size), is_whole(c, size), is_whole(d, size)
  claim starts_settled(rows_of(a, with_a), size, result[0], 0, regions)
    and starts_settled(rows_of(b, with_b), size, result[1], 1, regions)
  claim starts_settled(rows_of(c, with_c), size, result[2], 2, regions)
    and starts_settled(rows_of(d, with_d), size, result[3], 3, regions)
  claim is_permutation(
    in_shares(a, with_a, b, with_b, c, with_c, d, with_d, size),
    in_shares(old a, old with_a, old b, old with_b, old c, old with_c, old d, old with_d, size),
  )
  claim never allocates

  var settled = [Size(0); team_size]
  settle(
    0,
    edit a,
    edit with_a,
    edit b,
    edit with_b,
    edit c,
    edit with_c,
    edit d,
    edit with_d,
    edit settled,
    size,
    regions,
  )
  settle(
    1,
    edit b,
    edit with_b,
    edit c,
    edit with_c,
    edit d,
    edit with_d,
    edit a,
    edit with_a,
    edit settled,
    size,
    regions,
  )
  settle(
    2,
    edit c,
    edit with_c,
    edit d,
    edit with_d,
    edit a,
    edit with_a,
    edit b,
    edit with_b,
    edit settled,
    size,
    regions,
  )
  settle(
    3,
    edit d,
    edit with_d,
    edit a,
    edit with_a,
    edit b,
    edit with_b,
    edit c,
    edit with_c,
    edit settled,
    size,
    regions,
  )
  settled
}

// Sends each block in `home`, which is a share of `region`, to its owner's share, or else to the
// end of `home`. The other shares are those of the following regions, in a circle.
simd fn settle<T: Sortable, C: Sortable>(
  region: Size,
  edit home: [T],
  edit with_home: [C],
  edit first: [T],
  edit with_first: [C],
  edit second: [T],
  edit with_second: [C],
  edit third: [T],
  edit with_third: [C],
  edit settled: Settled,
  size: BlockSize,
  regions: [Region],
) {
  spec before = in_shares(
    old home,
    old with_home,
    old first,
    old with_first,
    old second,
    old with_second,
    old third,
    old with_third,
    size,
  )

  require regions.size == team_size
  require are_paired(home, with_home), are_paired(first, with_first)
  require are_paired(second, with_second), are_paired(third, with_third)
  proved require is_whole(first, size), is_whole(second, size), is_whole(third, size)
  proved require are_settled(
    region,
    rows_of(home, with_home),
    rows_of(first, with_first),
    rows_of(second, with_second),
    rows_of(third, with_third),
    settled,
    size,
    regions,
  )
  claim are_settled(
    region,
    rows_of(home, with_home),
    rows_of(first, with_first),
    rows_of(second, with_second),
    rows_of(third, with_third),
    settled,
    size,
    regions,
  )
  claim is_permutation(
    in_shares(first, with_first, second, with_second, third, with_third, home, with_home, size),
    before,
  )

  simd512.enable()

  var end = home.size / size, unmoved: Size = 0
  while settled[region] < end {
    invariant end <= blocks_in(home, with_home, size).size
    invariant are_settled(
      region,
      rows_of(home, with_home),
      rows_of(first, with_first),
      rows_of(second, with_second),
      rows_of(third, with_third),
      settled,
      size,
      regions,
    )
    invariant every block: Block {
      copies(block, rows_of(home, with_home), size)
          + copies(block, rows_of(first, with_first), size)
          + copies(block, rows_of(second, with_second), size)
          + copies(block, rows_of(third, with_third), size)
        == before.count_of(block.rows)
    }

    here = settled[region]
    owner = owner_of(first_key(home, with_home, here, size), regions)
    if owner == region {
      fetch_ahead(home, with_home, here, size, unmoved)
      settled[region] += 1
      unmoved += 1
      continue
    }

    turn = (owner + team_size - region) % team_size
    edit other = if turn == 1 { first } else if turn == 2 { second } else { third }
    edit with_other = if turn == 1 {
      with_first
    } else if turn == 2 {
      with_second
    } else {
      with_third
    }

    there = settled[owner]
    if there * size == other.size {
      end -= 1
      if here < end { blocks.swap_at(edit home, edit with_home, here, end, size) }
      continue
    }

    fetch_ahead(other, with_other, there, size, unmoved)
    settled[owner] += 1
    unmoved += 1
    if owner_of(first_key(other, with_other, there, size), regions) != owner {
      blocks.swap_between(edit home, edit with_home, here, edit other, edit with_other, there, size)
      unmoved = 0
    }
  }

  proof same_copies(
    rows_of(home, with_home),
    rows_of(first, with_first),
    rows_of(second, with_second),
    rows_of(third, with_third),
    size,
    before,
  )
}

// After many blocks in a row were left `unmoved`, the next ones probably will be too.
inline fn fetch_ahead<T: Sortable, C: Sortable>(
  values: [T],
  companions: [C],
  block: Size,
  size: BlockSize,
  unmoved: Size,
) {
  if unmoved < blocks.skip_lookahead {
    blocks.prefetch_rows(values, companions, (block + lookahead) * size, size)
  } else {
    values.prefetch((block + blocks.skip_lookahead) * size)
  }
}
