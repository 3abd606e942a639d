// The first pass of a distribution. Each value is added to its bucket's fragment. A fragment that
// fills is written back as a block, over values that have been read already, and is used again.
import cpu/simd512
import ./blocks { BlockSize }
import ./grid { batch_size }
import ./keys { Sortable }
import ./model { BucketLimit, Model }

// How far ahead values are fetched. The processor's own guess is too short for a loop this busy.
const lookahead = 8 * batch_size

// A batch that has more runs than this is finished a value at a time.
const max_runs = 4

pub type Fragments<T: Sortable> {
  // One fragment for each bucket, end to end. It's free for other uses between distributions.
  pub space: List<T>,
  size: BlockSize = 1,
  // For each bucket, where its next value goes, and how many blocks it has written.
  cursors: List<u32>,
  pub readonly block_counts: List<Size>,
}

pub fn Fragments.new(bucket_limit: BucketLimit, space: Size) -> Fragments<T> {
  Fragments {
    space: List.filled(space, T.from_key(0)),
    cursors: List.filled(bucket_limit, 0),
    block_counts: List.filled(bucket_limit, 0),
  }
}

// The values that are still in a bucket's fragment.
pub fn Fragments.leftovers(self, bucket: Size) -> [T] { @space[bucket * @size..@cursors[bucket]] }

pub fn Fragments.count(self, bucket: Size) -> Int {
  @block_counts[bucket] * @size + @leftovers(bucket).size
}

// Larger blocks are quicker to move, so fragments are as large as there's room for.
pub fn Fragments.block_size(self, model: Model) -> BlockSize {
  require 0 < model.bucket_count() <= @space.size

  min(1 << ((@space.size / model.bucket_count()).bit_width() - 1), blocks.max_block_size)
}

// Leaves the blocks at the start of `values`.
pub simd fn Fragments.collect(edit self, edit values: [T], model: Model, size: BlockSize) {
  require model.bucket_count() <= @cursors.size, model.bucket_count() * size <= @space.size

  simd512.enable()

  @size = size
  @block_counts.fill(0)
  edit space = @space[..]
  edit cursors = @cursors[..model.bucket_count()]
  for bucket, edit cursor in cursors { cursor = u32(bucket * size) }

  var written: Size = 0, cells = [u64(0); batch_size]
  for start in 0..values.size by batch_size {
    count = min(batch_size, values.size - start)
    blocks.prefetch(values, start + lookahead, batch_size)
    model.grid.find_cells(values[start..start + count], edit cells[..count])

    var at: Size = 0
    var runs_left = if is_likely_run(cells[..count], model.guide) { max_runs } else { 0 }
    while at < count {
      (rest, rest_cells) = (values[start + at..start + count], cells[at..count])
      if runs_left > 0 {
        at += add_run(rest, rest_cells, model.guide, edit cursors, edit space, size)
        runs_left -= 1
      } else {
        at += add_plain(rest, rest_cells, model.guide, edit cursors, edit space, size)
      }

      if at == count { break }

      value = values[start + at]
      bucket = model.bucket_in(Int(cells[at]), value.key())
      space[cursors[bucket]] = value
      cursors[bucket] += 1
      at += 1
      if cursors[bucket] & u32(size - 1) == 0 {
        cursors[bucket] = u32(bucket * size)
        blocks.copy_block(space.chunk(bucket, size), edit values[written..written + size])
        written += size
        @block_counts[bucket] += 1
      }
    }
  }
}

// Adds values until one needs a search or would fill its fragment, and returns how many it added.
inline fn add_plain<T: Sortable>(
  values: [T],
  cells: [u64],
  guide: [u16],
  edit cursors: [u32],
  edit space: [T],
  size: BlockSize,
) -> Size {
  require cells.size == values.size, space.size <= u32.max_value()

  last_place = u32(size - 1)
  for at, cell in cells {
    bucket = guide[cell]
    if bucket >= cursors.size { return at }
    cursor = cursors[bucket]
    space[cursor] = values[at]
    if (cursor + 1) & last_place == 0 { return at }
    cursors[bucket] = cursor + 1
  }

  values.size
}

// Values that are nearly in order come in runs for one bucket, where each would wait for the cursor
// that the last one stored.
inline fn is_likely_run(cells: [u64], guide: [u16]) -> Bool {
  require cells.size > 0

  bucket = guide[cells[0]]
  (guide[cells[cells.size / 2]] == bucket) & (guide[cells[cells.size - 1]] == bucket)
}

// Like `add_plain`, but also stops at a value for another bucket than the first's.
inline fn add_run<T: Sortable>(
  values: [T],
  cells: [u64],
  guide: [u16],
  edit cursors: [u32],
  edit space: [T],
  size: BlockSize,
) -> Size {
  require cells.size == values.size, cells.size > 0

  bucket = guide[cells[0]]
  if bucket >= cursors.size { return 0 }
  edit room = space[cursors[bucket]..(Int(bucket) + 1) * size - 1]
  limit = min(values.size, room.size)
  var added: Size = 0
  while added < limit and guide[cells[added]] == bucket {
    room[added] = values[added]
    added += 1
  }

  cursors[bucket] += u32(added)
  added
}
