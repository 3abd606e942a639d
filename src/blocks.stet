// Moves blocks to their buckets, in place. All of a block's values belong to one bucket, and a
// block's position counts whole blocks from the start of the values.
part proofs/blocks

import cpu/simd512
import ./cuts { is_same_outside }
import ./keys { Sortable }
import ./layout { blocks_for, blocks_in, blocks_of, home }
import ./model { Model }
import ./rows { Row, are_paired, is_carried, rows_of }

const cache_line_bytes = 64

// Blocks are moved this many values at a time, in vectors.
const row_size = 16

// Where blocks are in place already, only the first value of each is fetched, this many blocks
// ahead.
pub const skip_lookahead = 12

pub const max_block_size = 256

pub type BlockSize = Int where 1 <= it <= max_block_size and it.is_power_of_two()

pub data Span { start: Size, end: Size }

// Where one bucket's blocks go. Those before `next` are in place, those from there up to
// `unmoved_end` belong to any bucket, and the positions after that are empty.
data Area { next: Size, unmoved_end: Size }

// Whether the spans are in order, don't overlap, and end by `limit`.
pub spec fn are_apart(spans: [Span], limit: Int) -> Bool {
  every j, span in spans {
    span.start <= span.end <= limit and every i in 0..j { spans[i].end <= span.start }
  }
}

pub spec fn cover(spans: [Span], at: Int) -> Bool {
  any span in spans { span.start <= at < span.end }
}

pub spec fn Span.within(self, blocks: [List<Row>]) -> [List<Row>] {
  if @start <= @end <= blocks.size { blocks[@start..@end] } else { [] }
}

pub spec fn in_spans(blocks: [List<Row>], spans: [Span]) -> [List<Row>] {
  spans.flat_map(span => span.within(blocks))
}

// Moves as few blocks as it can, so that they fill the spans `to` instead of `from`.
pub fn relocate<T: Sortable, C: Sortable>(
  edit values: [T],
  edit companions: [C],
  size: BlockSize,
  from: [Span],
  to: [Span],
) {
  spec before = blocks_in(old values, old companions, size)

  require are_paired(values, companions)
  proved require are_apart(from, before.size), are_apart(to, before.size)
  proved require in_spans(before, from).size == to.sum(span => span.end - span.start)
  claim is_permutation(in_spans(blocks_in(values, companions, size), to), in_spans(before, from))

  var source: Size = 0, target: Size = 0
  spec var live = masked(before, from)
  while next_only_in(from, to, source) is some(full) {
    // A block only ever moves to a position that holds no live one.
    invariant are_live(live, blocks_in(values, companions, size))
      and is_permutation(live, masked(before, from))
    invariant every at, block in live {
      (block.size > 0)
        == if cover(from, at) {
          cover(to, at) or at >= source
        } else {
          cover(to, at) and at < target
        }
    }

    empty = next_only_in(to, from, target) else panic("there are more blocks than positions")
    move_block(edit values, edit companions, full, empty, size)
    spec live = live.swapped(full, empty)
    (source, target) = (full + 1, empty + 1)
  }

  proof relocating_ends(blocks_in(values, companions, size), before, live, from, to)
}

// Returns the first position from `start` on that's in one of `spans`, and in none of `others`.
fn next_only_in(spans: [Span], others: [Span], start: Size) -> Size? {
  proved require are_apart(spans, Int.max_value()), are_apart(others, Int.max_value())
  claim if result is some(found) {
    found >= start and cover(spans, found) and not cover(others, found)
  }

  claim every at in start..(result else Int.max_value()) {
    if cover(spans, at) { cover(others, at) }
  }

  for span in spans {
    var position = max(start, span.start)
    if position >= span.end { continue }
    for other in others {
      if other.start <= position < other.end { position = other.end }
    }

    if position < span.end { return position }
  }

  none
}

// Moves the `count` blocks at the start of the values to their buckets, whose bounds are given from
// `first_bucket` on. A bucket's blocks go at its start, rounded down to a whole block, as do the
// values. They then end within the bucket, and before the next bucket's blocks begin.
pub simd fn arrange<T: Sortable, C: Sortable>(
  edit values: [T],
  edit companions: [C],
  size: BlockSize,
  count: Size,
  model: Model,
  first_bucket: Size,
  bounds: [Int],
) {
  spec starts = area_starts(bounds, size)
  spec full = blocks_in(old values, old companions, size).first_items(count)

  require are_paired(values, companions)
  proved require have_room(starts, full, model, first_bucket)
  proved require starts[0] == 0,
    count <= starts[starts.size - 1] <= blocks_in(values, companions, size).size
  claim are_arranged(blocks_in(values, companions, size), starts, full, model, first_bucket)

  simd512.enable()

  origin = bounds[0] / size
  var areas = List.filled_by(bounds.size - 1, at => Area {
    next: bounds[at] / size - origin,
    unmoved_end: min(bounds[at + 1] / size - origin, count),
  })

  spec job = Job { model, first_bucket, starts, full }
  spec var live = padded(full, blocks_in(values, companions, size).size)
  proof arranging_starts(job, blocks_in(values, companions, size), areas)
  for source in 0..areas.size {
    while areas[source].next < areas[source].unmoved_end {
      invariant job.is_under_way(blocks_in(values, companions, size), live, areas)
        and are_emptied(areas, source)

      from = areas[source].unmoved_end - 1
      var bucket = model.bucket_of(first_key(values, companions, from, size))

      // Each block that this one displaces takes its position, and is sent on in turn.
      loop {
        invariant job.is_under_way(blocks_in(values, companions, size), live, areas)
          and are_emptied(areas, source)
        invariant areas[source].next <= from and from + 1 == areas[source].unmoved_end

        proof if 0 <= bucket - first_bucket < areas.size {
          sending_a_block(
            job,
            blocks_in(values, companions, size),
            live,
            areas,
            source,
            bucket - first_bucket,
          )
        }

        edit target = areas[bucket - first_bucket]
        to = target.next
        target.next += 1
        if to == from { break }
        if to >= target.unmoved_end {
          prefetch_rows(values, companions, (to + 1) * size, size)
          prefetch_rows(values, companions, (from - 2) * size, size)
          move_block(edit values, edit companions, from, to, size)
          spec live = live.swapped(from, to)
          areas[source].unmoved_end -= 1
          break
        }

        displaced = model.bucket_of(first_key(values, companions, to, size))
        if displaced == bucket {
          values.prefetch((to + skip_lookahead) * size)
        } else {
          prefetch_rows(values, companions, (to + 1) * size, size)
          swap_at(edit values, edit companions, from, to, size)
          spec live = live.swapped(from, to)
          bucket = displaced
        }
      }
    }
  }

  proof arranging_ends(job, blocks_in(values, companions, size), live, areas)
}

// The position of each bucket's first block.
pub spec fn area_starts(bounds: [Int], size: BlockSize) -> [Int] {
  bounds.map(bound => bound / size - bounds[0] / size)
}

// Whether each bucket's share of the `full` blocks fits before the next bucket's start.
pub spec fn have_room(starts: [Int], full: [List<Row>], model: Model, first_bucket: Int) -> Bool {
  starts.size > 0 and every at in 0..starts.size - 1 {
    starts[at] + blocks_for(full, model, first_bucket + at).size <= starts[at + 1]
  }
}

// Whether each bucket's share of the `full` blocks is at its start, in any order.
pub spec fn are_arranged(
  blocks: [List<Row>],
  starts: [Int],
  full: [List<Row>],
  model: Model,
  first_bucket: Int,
) -> Bool {
  every at in 0..starts.size - 1 {
    are_at(blocks, starts[at], blocks_for(full, model, first_bucket + at))
  }
}

pub spec fn are_at(blocks: [List<Row>], start: Int, own: [List<Row>]) -> Bool {
  opaque

  0 <= start <= blocks.size - own.size and is_permutation(blocks[start..start + own.size], own)
}

// Only its claim needs the companions.
pub inline fn first_key<T: Sortable, C: Sortable>(
  values: [T],
  companions: [C],
  block: Size,
  size: BlockSize,
) -> u64 {
  spec blocks = blocks_in(values, companions, size)

  claim if block < blocks.size { result == blocks[block][0].key }

  proof if block < blocks.size { layout.block_at(rows_of(values, companions), size, block) }
  values[block * size].key()
}

inline fn move_block<T: Sortable, C: Sortable>(
  edit values: [T],
  edit companions: [C],
  from: Size,
  to: Size,
  size: BlockSize,
) {
  spec before = blocks_in(old values, old companions, size)

  require are_paired(values, companions)
  claim from < before.size and to < before.size
  claim blocks_in(values, companions, size) == before.with_item_at(to, before[from])

  values.copy_items(from * size, to * size, size)
  if is_carried<C>() { companions.copy_items(from * size, to * size, size) }
  proof copying_a_block(
    rows_of(values, companions),
    rows_of(old values, old companions),
    to,
    rows_of(old values, old companions),
    from,
    size,
  )
}

pub inline fn swap_at<T: Sortable, C: Sortable>(
  edit values: [T],
  edit companions: [C],
  a: Size,
  b: Size,
  size: BlockSize,
) {
  spec blocks = blocks_in(old values, old companions, size)

  require a != b, are_paired(values, companions)
  claim a < blocks.size
    and b < blocks.size
    and blocks_in(values, companions, size) == blocks.swapped(a, b)

  (earlier, later) = (min(a, b) * size, max(a, b) * size)
  swap_within(edit values, earlier, later, size)
  if is_carried<C>() { swap_within(edit companions, earlier, later, size) }
  proof swapping_blocks(
    rows_of(values, companions),
    rows_of(old values, old companions),
    size,
    min(a, b),
    max(a, b),
  )
}

inline fn swap_within<T: Sortable>(edit column: [T], earlier: Int, later: Int, size: BlockSize) {
  column.edit_split(later, (edit before, edit after) => {
    swap_blocks(edit before[earlier..earlier + size], edit after[..size])
  })
}

// `with_a` and `with_b` are the companions of `a` and `b`.
pub inline fn swap_between<T: Sortable, C: Sortable>(
  edit a: [T],
  edit with_a: [C],
  in_a: Size,
  edit b: [T],
  edit with_b: [C],
  in_b: Size,
  size: BlockSize,
) {
  spec old_a = blocks_in(old a, old with_a, size)
  spec old_b = blocks_in(old b, old with_b, size)

  require are_paired(a, with_a), are_paired(b, with_b)
  claim in_a < old_a.size and in_b < old_b.size
  claim blocks_in(a, with_a, size) == old_a.with_item_at(in_a, old_b[in_b])
  claim blocks_in(b, with_b, size) == old_b.with_item_at(in_b, old_a[in_a])

  swap_blocks(edit a.chunk(in_a, size), edit b.chunk(in_b, size))
  if is_carried<C>() {
    swap_blocks(edit with_a.chunk(in_a, size), edit with_b.chunk(in_b, size))
  }

  proof copying_a_block(
    rows_of(a, with_a),
    rows_of(old a, old with_a),
    in_a,
    rows_of(old b, old with_b),
    in_b,
    size,
  )
  proof copying_a_block(
    rows_of(b, with_b),
    rows_of(old b, old with_b),
    in_b,
    rows_of(old a, old with_a),
    in_a,
    size,
  )
}

inline fn swap_blocks<T: Sortable>(edit a: [T], edit b: [T]) {
  require a.size == b.size, a.size.is_power_of_two()
  claim identical(a, old b) and identical(b, old a)

  prove a.size < row_size or a.size % row_size == 0
  if a.size < row_size {
    for at in 0..a.size { (a[at], b[at]) = (b[at], a[at]) }
  }

  for start in 0..=a.size - row_size by row_size {
    invariant start % row_size == 0
    invariant are_swapped_before(if a.size < row_size { a.size } else { start }, a, b, old a, old b)

    for k in 0..row_size {
      invariant are_swapped_before(start + k, a, b, old a, old b)

      (a[start + k], b[start + k]) = (b[start + k], a[start + k])
    }
  }
}

pub inline fn copy_block<T: Sortable>(from: [T], edit to: [T]) {
  require from.size == to.size, from.size.is_power_of_two()
  claim identical(to, from)

  prove from.size < row_size or from.size % row_size == 0
  if from.size < row_size { to.copy_from(from) }
  for start in 0..=from.size - row_size by row_size {
    invariant start % row_size == 0

    for k in 0..row_size { to[start + k] = from[start + k] }
  }
}

pub inline fn prefetch<T: Sortable>(values: [T], start: Int, count: Size) {
  for at in 0..count by cache_line_bytes / T.bytes { values.prefetch(start + at) }
}

pub inline fn prefetch_rows<T: Sortable, C: Sortable>(
  values: [T],
  companions: [C],
  start: Int,
  count: Size,
) {
  prefetch(values, start, count)
  if is_carried<C>() { prefetch(companions, start, count) }
}
