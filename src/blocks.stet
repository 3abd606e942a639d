// Moves blocks to their buckets, in place. All of a block's values belong to one bucket, and a
// block's position counts whole blocks from the start of the values.
import cpu/simd512
import ./keys { Sortable }
import ./model { Model }

const cache_line_bytes = 64

// Blocks are moved this many values at a time, in vectors.
const row_size = 16

pub const max_block_size = 256

pub type BlockSize = Int where 1 <= it <= max_block_size and it.is_power_of_two()

// Where one bucket's blocks go. Those before `next` are in place, those from there up to
// `unmoved_end` belong to any bucket, and the positions after that are empty.
pub data Area { next: Size, unmoved_end: Size }

// Moves each block to its bucket's area. The areas are for the buckets from `first_bucket` on.
pub simd fn arrange<T: Sortable>(
  edit values: [T],
  size: BlockSize,
  edit areas: [Area],
  model: Model,
  first_bucket: Size,
) {
  simd512.enable()

  for source in 0..areas.size {
    while areas[source].next < areas[source].unmoved_end {
      from = areas[source].unmoved_end - 1
      bucket = model.bucket_of(values[from * size].key())
      edit target = areas[bucket - first_bucket]
      to = target.next
      target.next += 1
      prefetch(values, target.next * size, size)
      if to >= target.unmoved_end {
        values.copy_items(from * size, to * size, size)
        areas[source].unmoved_end -= 1
        prefetch(values, (from - 2) * size, size)
      } else if from != to {
        swap_at(edit values, from, to, size)
      }
    }
  }
}

pub inline fn swap_at<T: Sortable>(edit values: [T], a: Size, b: Size, size: BlockSize) {
  require a != b

  (earlier, later) = (min(a, b) * size, max(a, b) * size)
  values.edit_split(
    later,
    (edit before, edit after) => swap_blocks(
      edit before[earlier..earlier + size],
      edit after[..size],
    ),
  )
}

pub inline fn swap_blocks<T: Sortable>(edit a: [T], edit b: [T]) {
  require a.size == b.size, a.size.is_power_of_two()

  if a.size < row_size {
    for at in 0..a.size { (a[at], b[at]) = (b[at], a[at]) }
  }

  for start in 0..=a.size - row_size by row_size {
    for k in 0..row_size { (a[start + k], b[start + k]) = (b[start + k], a[start + k]) }
  }
}

pub inline fn copy_block<T: Sortable>(from: [T], edit to: [T]) {
  require from.size == to.size, from.size.is_power_of_two()

  if from.size < row_size { to.copy_from(from) }
  for start in 0..=from.size - row_size by row_size {
    for k in 0..row_size { to[start + k] = from[start + k] }
  }
}

pub inline fn prefetch<T: Sortable>(values: [T], start: Int, count: Size) {
  for at in 0..count by cache_line_bytes / T.bytes { values.prefetch(start + at) }
}
