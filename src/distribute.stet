// Rearranges an array into a model's buckets, in place, in three passes:
//
// 1. The values are collected into blocks, through a fragment for each bucket.
// 2. Each block is moved to its bucket.
// 3. The ends of each bucket are mended, with the values that never filled a fragment.
//
// The scheme is that of IPS4o (Axtmann and others, 2017) and LearnedSort 2.0 (Kristo and others,
// 2021).
import parallel
import ./blocks { BlockSize, Span }
import ./exchange { Region }
import ./fragments { Fragments }
import ./keys { Sortable }
import ./model { Model }
import ./team { team_size }

// Returns the buckets' bounds: bucket b is then `values[result[b]..result[b + 1]]`. Each
// worker collects a stripe of the values.
pub fn distribute<T: Sortable>(
  edit values: [T],
  model: Model,
  edit workers: [Fragments<T>],
) -> List<Int> {
  require workers.size == 1 or workers.size == team_size

  size = workers[0].block_size(model)
  stripe = max(values.size, 1).ceil_div(workers.size).round_up(size)
  stripes = values.size.ceil_div(stripe)
  for edit idle in workers[stripes..] { idle.collect(edit values[..0], model, size) }
  parallel.each_index(
    stripes,
    at => workers[at].collect(edit values.chunk_up_to(at, stripe), model, size),
  )

  var bounds = List.filled(model.bucket_count() + 1, 0)
  for bucket in 0..model.bucket_count() {
    bounds[bucket + 1] = bounds[bucket] + workers.sum(fragments => fragments.count(bucket))
  }

  if workers.size == 1 {
    blocks.arrange(
      edit values,
      size,
      count_blocks(workers, 0, model.bucket_count()),
      model,
      0,
      bounds,
    )
  } else {
    filled = List.filled_by(workers.size, at => {
      start = at * stripe / size
      Span { start, end: start + count_blocks(workers[at..at + 1], 0, model.bucket_count()) }
    })

    arrange_as_team(edit values, size, filled, model, bounds, workers)
  }

  fill_edges(edit values, bounds, workers, size)
  bounds
}

// Each worker is given a region of whole buckets, and arranges it once it has their blocks.
fn arrange_as_team<T: Sortable>(
  edit values: [T],
  size: BlockSize,
  filled: [Span],
  model: Model,
  bounds: [Int],
  workers: [Fragments<T>],
) {
  firsts = team.divide(bounds)
  regions = List.filled_by(team_size, at => {
    start = bounds[firsts[at]] / size
    end = start + count_blocks(workers, firsts[at], firsts[at + 1])
    Region { first_key: model.first_key(firsts[at]), span: Span { start, end } }
  })

  spans = regions.map(region => region.span)
  blocks.relocate(edit values, size, filled, spans)
  exchange.exchange(edit values, size, regions)

  starts = firsts.map(first => bounds[first].round_down(size))
  parallel.parts(edit values, starts, (at, edit part) => {
    own_bounds = bounds[firsts[at]..firsts[at + 1] + 1]
    blocks.arrange(edit part, size, spans[at].end - spans[at].start, model, firsts[at], own_bounds)
  })
}

// Counts the blocks of the buckets from `first` up to `end`.
fn count_blocks<T: Sortable>(workers: [Fragments<T>], first: Size, end: Size) -> Size {
  workers.sum(worker => worker.block_counts[first..end].sum(count => Int(count)))
}

// A bucket's first block may hang over its start, into the buckets before it. Going from last to
// first moves each overhang away before those buckets need the room.
fn fill_edges<T: Sortable>(
  edit values: [T],
  bounds: [Int],
  workers: [Fragments<T>],
  size: BlockSize,
) {
  for bucket in reverse 0..bounds.size - 1 {
    start = bounds[bucket]
    var end = bounds[bucket + 1]
    for fragments in workers {
      leftovers = fragments.leftovers(bucket)
      values[end - leftovers.size..end].copy_from(leftovers)
      end -= leftovers.size
    }

    overhang = start % size
    if start < end {
      values.copy_items(start - overhang, end - overhang, overhang)
    }
  }
}
