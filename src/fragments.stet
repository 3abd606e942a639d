// The first pass of a distribution. Each value is added to its bucket's fragment. A fragment that
// fills is written back as a block, over values that have been read already, and is used again.
part proofs/fragments

import cpu/simd512
import ./blocks { BlockSize }
import ./cuts { is_same_outside }
import ./grid { batch_size }
import ./keys { Sortable }
import ./layout { blocks_for, blocks_of, joined, rows_for }
import ./model { BucketLimit, Model, a_plain_entry_is_the_bucket }
import ./rows { Row, are_paired, carried, is_carried, row_at, rows_of }

// How far ahead values are fetched. The processor's own guess is too short for a loop this busy.
const lookahead = 8 * batch_size

// A batch that has more runs than this is finished a value at a time.
const max_runs = 4

pub type Fragments<T: Sortable, C: Sortable> {
  // One fragment for each bucket, end to end. It's free for other uses between distributions.
  pub space: List<T>,
  pub companion_space: List<C>,
  pub readonly size: BlockSize = 1,
  // For each bucket, where its next value goes, and how many blocks it has written.
  cursors: List<u32>,
  pub readonly block_counts: List<Size>,
}

// The space starts out with copies of the first of these rows, which can be any row.
pub fn Fragments.new(
  bucket_limit: BucketLimit,
  space: Size,
  values: [T],
  companions: [C],
) -> Fragments<T, C> {
  Fragments {
    space: List.filled(space, values[0]),
    companion_space: if is_carried<C>() { List.filled(space, companions[0]) } else { [] },
    cursors: List.filled(bucket_limit, 0),
    block_counts: List.filled(bucket_limit, 0),
  }
}

// The values that are still in a bucket's fragment.
pub fn Fragments.leftovers(self, bucket: Size) -> [T] {
  claim result.size == @fragment(bucket).size

  @space[bucket * @size..@cursors[bucket]]
}

pub fn Fragments.leftover_companions(self, bucket: Size) -> [C] {
  claim identical(rows_of(@leftovers(bucket), result), @fragment(bucket))

  @companion_space[carried<C>(bucket * @size)..carried<C>(@cursors[bucket])]
}

pub spec fn Fragments.fragment(self, bucket: Int) -> [Row] {
  opaque

  fragment_in(rows_of(@space, @companion_space), @cursors, @size, bucket)
}

// Whether each bucket's share of `stripe` is in its `full` blocks and its fragment, and nothing
// else is.
pub spec fn Fragments.has_collected(self, full: [List<Row>], stripe: [Row], model: Model) -> Bool {
  opaque

  model.bucket_count() <= @block_counts.size and every bucket in 0..model.bucket_count() {
    own = blocks_for(full, model, bucket)
    own.size == @block_counts[bucket]
      and identical(joined(own) + @fragment(bucket), rows_for(stripe, model, bucket))
  }
}

pub spec fn Fragments.blocks_for(self, bucket: Int) -> Int { @block_counts.get(bucket) else 0 }

pub spec fn Fragments.blocks_between(self, first: Int, end: Int) -> Int {
  claim result >= 0

  if 0 <= first <= end <= @block_counts.size {
    @block_counts[first..end].sum(count => Int(count))
  } else {
    0
  }
}

pub spec fn Fragments.blocks_written(self, model: Model) -> Int {
  @blocks_between(0, model.bucket_count())
}

pub fn Fragments.count(self, bucket: Size) -> Int {
  claim result == @blocks_for(bucket) * @size + @fragment(bucket).size

  @block_counts[bucket] * @size + @leftovers(bucket).size
}

// Counts the blocks of the buckets from `first` up to `end`.
pub fn Fragments.count_blocks(self, first: Size, end: Size) -> Size {
  claim result == @blocks_between(first, end)

  @block_counts[first..end].sum(count => Int(count))
}

// Larger blocks are quicker to move, so fragments are as large as there's room for.
pub fn Fragments.block_size(self, model: Model) -> BlockSize {
  require 0 < model.bucket_count() <= @space.size

  min(1 << ((@space.size / model.bucket_count()).bit_width() - 1), blocks.max_block_size)
}

// Leaves the blocks at the start of `values`.
pub simd fn Fragments.collect(
  edit self,
  edit values: [T],
  edit companions: [C],
  model: Model,
  size: BlockSize,
) {
  spec stripe = rows_of(old values, old companions)

  require model.bucket_count() <= @cursors.size, model.bucket_count() * size <= @space.size
  require are_paired(values, companions), are_paired(@space, @companion_space)
  claim @size == size
    and @blocks_written(model) <= blocks_of(rows_of(values, companions), size).size
  claim @has_collected(
    blocks_of(rows_of(values, companions), size)[..@blocks_written(model)],
    stripe,
    model,
  )
  claim never allocates

  simd512.enable()

  @size = size
  @block_counts.fill(0)
  edit space = @space[..]
  edit companion_space = @companion_space[..]
  edit cursors = @cursors[..model.bucket_count()]
  edit block_counts = @block_counts[..model.bucket_count()]
  for bucket, edit cursor in cursors { cursor = u32(bucket * size) }

  var written: Size = 0, cells = [u64(0); batch_size]
  proof at_first(rows_of(space, companion_space), cursors, size, block_counts, model)
  for start in 0..values.size by batch_size {
    spec done = min(start, values.size)

    invariant written <= done
      and identical(rows_of(values, companions)[done..], stripe[done..])
      and have_room(space.size, cursors, size)
    invariant is_collected(
      rows_of(values, companions)[..written],
      held(rows_of(space, companion_space), cursors, size),
      block_counts,
      stripe[..done],
      model,
      size,
    )

    count = min(batch_size, values.size - start)
    blocks.prefetch(values, start + lookahead, batch_size)
    model.grid.find_cells(values[start..start + count], edit cells[..count])
    prove every k in 0..count { cells[k] == model.grid.cell(stripe[start + k].key) }

    var at: Size = 0
    var runs_left = if is_likely_run(cells[..count], model.guide) { max_runs } else { 0 }
    while at < count {
      invariant identical(rows_of(values, companions)[start + at..], stripe[start + at..])
      invariant is_collected(
        rows_of(values, companions)[..written],
        held(rows_of(space, companion_space), cursors, size),
        block_counts,
        stripe[..start + at],
        model,
        size,
      )

      spec (before, from) = (held(rows_of(space, companion_space), cursors, size), start + at)
      (rest, rest_cells) = (values[start + at..start + count], cells[at..count])
      with_rest = companions[carried<C>(start + at)..carried<C>(start + count)]
      proof rows.slicing(values, companions, from, start + count)
      prove identical(rows_of(rest, with_rest), stripe[from..start + count])
      if runs_left > 0 {
        at += add_run(
          rest,
          with_rest,
          rest_cells,
          model,
          edit cursors,
          edit space,
          edit companion_space,
          size,
        )
        runs_left -= 1
      } else {
        at += add_plain(
          rest,
          with_rest,
          rest_cells,
          model,
          edit cursors,
          edit space,
          edit companion_space,
          size,
        )
      }

      prove identical(rows_of(rest, with_rest)[..start + at - from], stripe[from..start + at])
      proof adding(
        rows_of(values, companions)[..written],
        held(rows_of(space, companion_space), cursors, size),
        before,
        block_counts,
        stripe,
        from,
        start + at,
        model,
        size,
      )
      if at == count { break }

      spec row = stripe[start + at]
      prove row == row_at(values, companions, start + at)
      value = values[start + at]
      bucket = model.bucket_in(Int(cells[at]), value.key())
      spec (space_before, cursors_before) = (rows_of(space, companion_space), cursors)
      space[cursors[bucket]] = value
      if is_carried<C>() { companion_space[cursors[bucket]] = companions[start + at] }
      cursors[bucket] += 1
      at += 1
      proof {
        extending(
          rows_of(space, companion_space),
          cursors,
          space_before,
          cursors_before,
          size,
          [row],
          model,
          bucket,
        )
        prove identical(stripe[start + at - 1..start + at], [row])
        adding(
          rows_of(values, companions)[..written],
          held(rows_of(space, companion_space), cursors, size),
          held(space_before, cursors_before, size),
          block_counts,
          stripe,
          start + at - 1,
          start + at,
          model,
          size,
        )
        fills_at_a_multiple(cursors[bucket], bucket, size)
      }

      if cursors[bucket] & u32(size - 1) == 0 {
        spec (earlier, full_cursors, counts_before) =
          (rows_of(values, companions)[..written], cursors, block_counts)
        cursors[bucket] = u32(bucket * size)
        blocks.copy_block(space.chunk(bucket, size), edit values[written..written + size])
        if is_carried<C>() {
          blocks.copy_block(
            companion_space.chunk(bucket, size),
            edit companions[written..written + size],
          )
        }

        written += size
        block_counts[bucket] += 1
        proof {
          emptying(rows_of(space, companion_space), cursors, full_cursors, size, bucket)
          prove identical(
            rows_of(values, companions)[..written],
            earlier + held(rows_of(space, companion_space), full_cursors, size)[bucket],
          )
          writing_a_block(
            earlier,
            held(rows_of(space, companion_space), full_cursors, size),
            block_counts,
            counts_before,
            stripe[..start + at],
            model,
            size,
            bucket,
          )
        }
      }
    }
  }

  prove is_collected(
    rows_of(values, companions)[..written],
    held(rows_of(space, companion_space), cursors, size),
    block_counts,
    stripe,
    model,
    size,
  )
  proof at_last(self, rows_of(values, companions), written, stripe, model)
}

// Adds values until one needs a search or would fill its fragment, and returns how many it added.
inline fn add_plain<T: Sortable, C: Sortable>(
  values: [T],
  companions: [C],
  cells: [u64],
  model: Model,
  edit cursors: [u32],
  edit space: [T],
  edit companion_space: [C],
  size: BlockSize,
) -> Size {
  spec before = held(rows_of(old space, old companion_space), old cursors, size)

  require cells.size == values.size, space.size <= u32.max_value()
  require are_paired(values, companions), are_paired(space, companion_space)
  proved require are_cells(cells, values, model),
    cursors.size == model.bucket_count(),
    have_room(space.size, cursors, size)
  claim result <= values.size and have_room(space.size, cursors, size)
  claim has_added(
    held(rows_of(space, companion_space), cursors, size),
    before,
    rows_of(values, companions)[..result],
    model,
  )

  (guide, last_place) = (model.guide[..], u32(size - 1))
  for at, cell in cells {
    // Each value so far is in its bucket's fragment, and no fragment is full.
    invariant have_room(space.size, cursors, size)
      and has_added(
        held(rows_of(space, companion_space), cursors, size),
        before,
        rows_of(values, companions)[..at],
        model,
      )

    bucket = guide[cell]
    if bucket >= cursors.size { return at }
    proof a_plain_entry_is_the_bucket(model, values[at].key())

    spec (space_before, cursors_before) = (rows_of(space, companion_space), cursors)
    cursor = cursors[bucket]
    space[cursor] = values[at]
    if is_carried<C>() { companion_space[cursor] = companions[at] }
    proof extending(
      rows_of(space, companion_space),
      cursors,
      space_before,
      cursors,
      size,
      [],
      model,
      bucket,
    )
    if (cursor + 1) & last_place == 0 { return at }

    cursors[bucket] = cursor + 1
    proof {
      fills_at_a_multiple(cursors[bucket], bucket, size)
      extending(
        rows_of(space, companion_space),
        cursors,
        space_before,
        cursors_before,
        size,
        [rows_of(values, companions)[at]],
        model,
        bucket,
      )
      adding_twice(
        held(rows_of(space, companion_space), cursors, size),
        held(space_before, cursors_before, size),
        before,
        rows_of(values, companions)[..at],
        [rows_of(values, companions)[at]],
        model,
      )
    }
  }

  values.size
}

// Values that are nearly in order come in runs for one bucket, where each would wait for the cursor
// that the last one stored.
inline fn is_likely_run(cells: [u64], guide: [u16]) -> Bool {
  require cells.size > 0

  bucket = guide[cells[0]]
  (guide[cells[cells.size / 2]] == bucket) & (guide[cells[cells.size - 1]] == bucket)
}

// Like `add_plain`, but also stops at a value for another bucket than the first's.
inline fn add_run<T: Sortable, C: Sortable>(
  values: [T],
  companions: [C],
  cells: [u64],
  model: Model,
  edit cursors: [u32],
  edit space: [T],
  edit companion_space: [C],
  size: BlockSize,
) -> Size {
  spec before = held(rows_of(old space, old companion_space), old cursors, size)

  require cells.size == values.size, cells.size > 0
  require are_paired(values, companions), are_paired(space, companion_space)
  proved require are_cells(cells, values, model),
    cursors.size == model.bucket_count(),
    have_room(space.size, cursors, size)
  claim result <= values.size and have_room(space.size, cursors, size)
  claim has_added(
    held(rows_of(space, companion_space), cursors, size),
    before,
    rows_of(values, companions)[..result],
    model,
  )

  guide = model.guide[..]
  bucket = guide[cells[0]]
  if bucket >= cursors.size { return 0 }
  edit room = space[cursors[bucket]..(Int(bucket) + 1) * size - 1]
  limit = min(values.size, room.size)
  var added: Size = 0
  while added < limit and guide[cells[added]] == bucket {
    proof a_plain_entry_is_the_bucket(model, values[added].key())
    room[added] = values[added]
    if is_carried<C>() { companion_space[cursors[bucket] + added] = companions[added] }
    added += 1
  }

  cursors[bucket] += u32(added)
  proof extending(
    rows_of(space, companion_space),
    cursors,
    rows_of(old space, old companion_space),
    old cursors,
    size,
    rows_of(values, companions)[..added],
    model,
    bucket,
  )
  added
}

// Whether each fragment has gained just those of the values that the model sends to its bucket.
spec fn has_added(after: [List<Row>], before: [List<Row>], added: [Row], model: Model) -> Bool {
  opaque

  after.size == before.size
    and after.sum(one => one.size) == before.sum(one => one.size) + added.size
    and every bucket in 0..after.size {
      identical(after[bucket], before[bucket] + rows_for(added, model, bucket))
    }
}
