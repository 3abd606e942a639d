// Swaps blocks between the workers' regions, until each region has only its own buckets' blocks.
// Threads can't share a region, so each takes one share of every region, and swaps what it can
// among those. The few blocks that found no room are then swapped on one thread, as in PARADIS (Cho
// and others, 2015).
import parallel
import cpu/simd512
import ./blocks { BlockSize, Span }
import ./keys { Sortable }
import ./team { team_size }

// How many blocks ahead are fetched.
const lookahead = 4

// The least key that belongs in a region, and the span that its blocks will fill.
pub data Region { first_key: u64, span: Span }

// For one share of each region, how many blocks at its start are known to belong there.
type Settled = [Size; team_size]

// The regions' spans must hold all of the blocks, in any order, and the first must start at 0.
pub fn exchange<T: Sortable>(edit values: [T], size: BlockSize, regions: [Region]) {
  require regions.size == team_size

  settled = swap_in_shares(edit values, size, regions)
  var next = [Size(0); team_size]
  for home, region in regions {
    loop {
      next[home] = skip_settled(next[home], home, regions, settled)
      from = region.span.start + next[home]
      if from == region.span.end { break }

      owner = owner_of(values[from * size], regions)
      next[owner] = skip_settled(next[owner], owner, regions, settled)
      to = regions[owner].span.start + next[owner]
      blocks.prefetch(values, (to + lookahead) * size, size)
      if owner != home { blocks.swap_at(edit values, from, to, size) }
      next[owner] += 1
    }
  }
}

// How many blocks each thread gets.
fn Region.share(self) -> Size { (@span.end - @span.start) / team_size }

// Returns the first of a region's blocks, from `block` on, that no thread has settled.
fn skip_settled(
  block: Size,
  region: Size,
  regions: [Region],
  settled: [Settled; team_size],
) -> Size {
  var next = block
  for thread in 0..team_size {
    if next == thread * regions[region].share() { next += settled[thread][region] }
  }

  next
}

inline fn owner_of<T: Sortable>(value: T, regions: [Region]) -> Size {
  require regions.size == team_size

  var owner: Size = 0
  for at in 1..team_size { owner += Int(value.key() >= regions[at].first_key) }
  owner
}

fn swap_in_shares<T: Sortable>(
  edit values: [T],
  size: BlockSize,
  regions: [Region],
) -> [Settled; team_size] {
  require regions.size == team_size

  (share_a, share_b) = (regions[0].share() * size, regions[1].share() * size)
  (share_c, share_d) = (regions[2].share() * size, regions[3].share() * size)
  middle = regions[2].span.start * size

  var settled = [[Size(0); team_size]; team_size]
  values.edit_split(middle, (edit front, edit back) => {
    front.edit_split(regions[1].span.start * size, (edit a, edit b) => {
      back.edit_split(regions[3].span.start * size - middle, (edit c, edit d) => {
        parallel.each_index(team_size, thread => {
          settled[thread] = swap_among(
            edit a.chunk(thread, share_a),
            edit b.chunk(thread, share_b),
            edit c.chunk(thread, share_c),
            edit d.chunk(thread, share_d),
            size,
            regions,
          )
        })
      })
    })
  })

  settled
}

fn swap_among<T: Sortable>(
  edit a: [T],
  edit b: [T],
  edit c: [T],
  edit d: [T],
  size: BlockSize,
  regions: [Region],
) -> Settled {
  var settled = [Size(0); team_size]
  settle(0, edit a, edit b, edit c, edit d, edit settled, size, regions)
  settle(1, edit b, edit c, edit d, edit a, edit settled, size, regions)
  settle(2, edit c, edit d, edit a, edit b, edit settled, size, regions)
  settle(3, edit d, edit a, edit b, edit c, edit settled, size, regions)
  settled
}

// Sends each block in `home`, which is a share of `region`, to its owner's share, or else to the
// end of `home`. The other shares are those of the following regions, in a circle.
simd fn settle<T: Sortable>(
  region: Size,
  edit home: [T],
  edit first: [T],
  edit second: [T],
  edit third: [T],
  edit settled: Settled,
  size: BlockSize,
  regions: [Region],
) {
  require regions.size == team_size

  simd512.enable()

  var end = home.size / size, unmoved: Size = 0
  while settled[region] < end {
    here = settled[region]
    owner = owner_of(home[here * size], regions)
    if owner == region {
      fetch_ahead(home, here, size, unmoved)
      settled[region] += 1
      unmoved += 1
      continue
    }

    turn = (owner + team_size - region) % team_size
    edit other = if turn == 1 { first } else if turn == 2 { second } else { third }
    there = settled[owner]
    if there * size == other.size {
      end -= 1
      if here < end { blocks.swap_at(edit home, here, end, size) }
      continue
    }

    fetch_ahead(other, there, size, unmoved)
    settled[owner] += 1
    unmoved += 1
    if owner_of(other[there * size], regions) != owner {
      blocks.swap_blocks(edit home.chunk(here, size), edit other.chunk(there, size))
      unmoved = 0
    }
  }
}

// After many blocks in a row were left `unmoved`, the next ones probably will be too.
inline fn fetch_ahead<T: Sortable>(values: [T], block: Size, size: BlockSize, unmoved: Size) {
  if unmoved < blocks.skip_lookahead {
    blocks.prefetch(values, (block + lookahead) * size, size)
  } else {
    values.prefetch((block + blocks.skip_lookahead) * size)
  }
}
