// Rearranges an array into a model's buckets, in place, in three passes:
//
// 1. The values are collected into blocks, through a fragment for each bucket.
// 2. Each block is moved to its bucket.
// 3. The ends of each bucket are mended, with the values that never filled a fragment.
//
// The scheme is that of IPS4o (Axtmann and others, 2017) and LearnedSort 2.0 (Kristo and others,
// 2021).
import parallel
import ./blocks { BlockSize, Span }
import ./fragments { Fragments }
import ./keys { Sortable }
import ./model { Model }

// Returns the buckets' bounds: bucket b is then `values[result[b]..result[b + 1]]`. Each
// worker collects a stripe of the values.
pub fn distribute<T: Sortable>(
  edit values: [T],
  model: Model,
  edit workers: [Fragments<T>],
) -> List<Int> {
  require workers.size > 0

  size = workers[0].block_size(model)
  stripe = max(values.size, 1).ceil_div(workers.size).round_up(size)
  stripes = values.size.ceil_div(stripe)
  for edit idle in workers[stripes..] { idle.collect(edit values[..0], model, size) }
  parallel.each_index(
    stripes,
    at => workers[at].collect(edit values.chunk_up_to(at, stripe), model, size),
  )

  var bounds = List.filled(model.bucket_count() + 1, 0)
  for bucket in 0..model.bucket_count() {
    bounds[bucket + 1] = bounds[bucket] + workers.sum(fragments => fragments.count(bucket))
  }

  filled = List.filled_by(workers.size, at => {
    start = at * stripe / size
    Span { start, end: start + workers[at].block_counts.sum(count => Int(count)) }
  })

  block_count = filled.sum(span => span.end - span.start)
  blocks.relocate(edit values, size, filled, [Span { start: 0, end: block_count }])
  blocks.arrange(edit values, size, block_count, model, 0, bounds)
  fill_edges(edit values, bounds, workers, size)
  bounds
}

// A bucket's first block may hang over its start, into the buckets before it. Going from last to
// first moves each overhang away before those buckets need the room.
fn fill_edges<T: Sortable>(
  edit values: [T],
  bounds: [Int],
  workers: [Fragments<T>],
  size: BlockSize,
) {
  for bucket in reverse 0..bounds.size - 1 {
    start = bounds[bucket]
    var end = bounds[bucket + 1]
    for fragments in workers {
      leftovers = fragments.leftovers(bucket)
      values[end - leftovers.size..end].copy_from(leftovers)
      end -= leftovers.size
    }

    overhang = start % size
    if start < end {
      values.copy_items(start - overhang, end - overhang, overhang)
    }
  }
}
