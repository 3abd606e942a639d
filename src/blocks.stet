// Moves blocks to their buckets, in place. All of a block's values belong to one bucket, and a
// block's position counts whole blocks from the start of the values.
import cpu/simd512
import ./keys { Sortable }
import ./model { Model }

const cache_line_bytes = 64

// Blocks are moved this many values at a time, in vectors.
const row_size = 16

// Where blocks are in place already, only the first value of each is fetched, this many blocks
// ahead.
pub const skip_lookahead = 12

pub const max_block_size = 256

pub type BlockSize = Int where 1 <= it <= max_block_size and it.is_power_of_two()

pub data Span { start: Size, end: Size }

// Where one bucket's blocks go. Those before `next` are in place, those from there up to
// `unmoved_end` belong to any bucket, and the positions after that are empty.
data Area { next: Size, unmoved_end: Size }

// Moves as few blocks as it can, so that they fill the spans `to` instead of `from`. Each list is
// in order, and they have equally many positions.
pub fn relocate<T: Sortable>(edit values: [T], size: BlockSize, from: [Span], to: [Span]) {
  var source: Size = 0, target: Size = 0
  while next_only_in(from, to, source) is some(full) {
    empty = next_only_in(to, from, target) else panic("there are more blocks than positions")
    values.copy_items(full * size, empty * size, size)
    (source, target) = (full + 1, empty + 1)
  }
}

// Returns the first position from `start` on that's in one of `spans`, and in none of `others`.
fn next_only_in(spans: [Span], others: [Span], start: Size) -> Size? {
  for span in spans {
    var position = max(start, span.start)
    if position >= span.end { continue }
    for other in others {
      if other.start <= position < other.end { position = other.end }
    }

    if position < span.end { return position }
  }

  none
}

// Moves the `count` blocks at the start of the values to their buckets, whose bounds are given from
// `first_bucket` on. A bucket's blocks go at its start, rounded down to a whole block, as do the
// values. They then end within the bucket, and before the next bucket's blocks begin.
pub simd fn arrange<T: Sortable>(
  edit values: [T],
  size: BlockSize,
  count: Size,
  model: Model,
  first_bucket: Size,
  bounds: [Int],
) {
  simd512.enable()

  origin = bounds[0] / size
  var areas = List.filled_by(bounds.size - 1, at => Area {
    next: bounds[at] / size - origin,
    unmoved_end: min(bounds[at + 1] / size - origin, count),
  })

  for source in 0..areas.size {
    while areas[source].next < areas[source].unmoved_end {
      from = areas[source].unmoved_end - 1
      var bucket = model.bucket_of(values[from * size].key())

      // Each block that this one displaces takes its position, and is sent on in turn.
      loop {
        edit target = areas[bucket - first_bucket]
        to = target.next
        target.next += 1
        if to == from { break }
        if to >= target.unmoved_end {
          prefetch(values, (to + 1) * size, size)
          prefetch(values, (from - 2) * size, size)
          values.copy_items(from * size, to * size, size)
          areas[source].unmoved_end -= 1
          break
        }

        displaced = model.bucket_of(values[to * size].key())
        if displaced == bucket {
          values.prefetch((to + skip_lookahead) * size)
        } else {
          prefetch(values, (to + 1) * size, size)
          swap_at(edit values, from, to, size)
          bucket = displaced
        }
      }
    }
  }
}

pub inline fn swap_at<T: Sortable>(edit values: [T], a: Size, b: Size, size: BlockSize) {
  require a != b

  (earlier, later) = (min(a, b) * size, max(a, b) * size)
  values.edit_split(
    later,
    (edit before, edit after) => swap_blocks(
      edit before[earlier..earlier + size],
      edit after[..size],
    ),
  )
}

pub inline fn swap_blocks<T: Sortable>(edit a: [T], edit b: [T]) {
  require a.size == b.size, a.size.is_power_of_two()

  if a.size < row_size {
    for at in 0..a.size { (a[at], b[at]) = (b[at], a[at]) }
  }

  for start in 0..=a.size - row_size by row_size {
    for k in 0..row_size { (a[start + k], b[start + k]) = (b[start + k], a[start + k]) }
  }
}

pub inline fn copy_block<T: Sortable>(from: [T], edit to: [T]) {
  require from.size == to.size, from.size.is_power_of_two()
  claim identical(to, from)

  prove from.size < row_size or from.size % row_size == 0
  if from.size < row_size { to.copy_from(from) }
  for start in 0..=from.size - row_size by row_size {
    invariant start % row_size == 0
    invariant every at in 0..to.size {
      (at >= start and to.size >= row_size) or identical(to[at], from[at])
    }

    for k in 0..row_size {
      invariant every at in 0..start + k { identical(to[at], from[at]) }

      to[start + k] = from[start + k]
    }
  }
}

pub inline fn prefetch<T: Sortable>(values: [T], start: Int, count: Size) {
  for at in 0..count by cache_line_bytes / T.bytes { values.prefetch(start + at) }
}
