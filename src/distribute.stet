// Rearranges an array into a model's buckets, in place, in three passes:
//
// 1. The values are collected into blocks, through a fragment for each bucket.
// 2. Each block is moved to its bucket.
// 3. The ends of each bucket are mended, with the values that never filled a fragment.
//
// The scheme is that of IPS4o (Axtmann and others, 2017) and LearnedSort 2.0 (Kristo and others,
// 2021).
import ./blocks { Area, BlockSize }
import ./fragments { Fragments }
import ./keys { Sortable }
import ./model { Model }

// Returns the buckets' bounds: bucket b is then `values[result[b]..result[b + 1]]`.
pub fn distribute<T: Sortable>(
  edit values: [T],
  model: Model,
  edit fragments: Fragments<T>,
  size: BlockSize,
) -> List<Int> {
  fragments.collect(edit values, model, size)
  var bounds = List.filled(model.bucket_count() + 1, 0)
  for bucket in 0..model.bucket_count() {
    bounds[bucket + 1] =
      bounds[bucket] + fragments.block_counts[bucket] * size + fragments.leftovers(bucket).size
  }

  // A bucket's blocks go at its start, rounded down to a whole block. They then end within the
  // bucket, and before the next bucket's blocks begin.
  block_count = fragments.block_counts.sum(count => Int(count))
  var areas = List.filled_by(model.bucket_count(), bucket => Area {
    next: bounds[bucket] / size,
    unmoved_end: min(bounds[bucket + 1] / size, block_count),
  })

  blocks.arrange(edit values, size, edit areas, model, 0)
  fill_edges(edit values, bounds, fragments, size)
  bounds
}

// A bucket's first block may hang over its start, into the buckets before it. Going from last to
// first moves each overhang away before those buckets need the room.
fn fill_edges<T: Sortable>(
  edit values: [T],
  bounds: [Int],
  fragments: Fragments<T>,
  size: BlockSize,
) {
  for bucket in reverse 0..bounds.size - 1 {
    leftovers = fragments.leftovers(bucket)
    (start, end) = (bounds[bucket], bounds[bucket + 1] - leftovers.size)
    if start < end {
      overhang = start % size
      values.copy_items(start - overhang, end - overhang, overhang)
    }

    values[end..end + leftovers.size].copy_from(leftovers)
  }
}
