// Shows that each bucket's rows so far are in its blocks and then its fragment, in the order read.
part of fragments

spec fn fragment_in(space: [Row], cursors: [u32], size: Int, bucket: Int) -> [Row] {
  end = cursors.get(bucket) else return []
  if 0 <= bucket * size <= end <= space.size { space[bucket * size..end] } else { [] }
}

// What each fragment holds.
spec fn held(space: [Row], cursors: [u32], size: Int) -> [List<Row>] {
  opaque

  claim result.size == cursors.size

  range_list(0, cursors.size).map(bucket => copy fragment_in(space, cursors, size, bucket))
}

proof fn held_at(space: [Row], cursors: [u32], size: Int, bucket: Int) {
  require 0 <= bucket < cursors.size
  claim identical(held(space, cursors, size)[bucket], fragment_in(space, cursors, size, bucket))
}

spec fn have_room(space: Int, cursors: [u32], size: Int) -> Bool {
  cursors.size * size <= space
    and every bucket in 0..cursors.size { bucket * size <= cursors[bucket] < bucket * size + size }
}

spec fn are_cells<T: Sortable>(cells: [u64], values: [T], model: Model) -> Bool {
  cells.size == values.size
    and every at in 0..cells.size { cells[at] == model.grid.cell(values[at].key()) }
}

// Whether the values that have been read are all in the written blocks or in the fragments.
spec fn is_collected(
  written: [Row],
  fragments: [List<Row>],
  block_counts: [Size],
  seen: [Row],
  model: Model,
  size: BlockSize,
) -> Bool {
  opaque

  full = blocks_of(written, size)
  fragments.size == block_counts.size == model.bucket_count()
    and written.size == full.size * size
    and full.size == block_counts.sum(count => Int(count))
    and written.size + fragments.sum(one => one.size) == seen.size
    and every bucket in 0..fragments.size {
      own = blocks_for(full, model, bucket)
      own.size == block_counts[bucket]
        and identical(joined(own) + fragments[bucket], rows_for(seen, model, bucket))
    }
}

proof fn fills_at_a_multiple(cursor: u32, bucket: Size, size: BlockSize) {
  require bucket * size < cursor <= bucket * size + size
  claim (cursor & u32(size - 1) == 0) == (cursor == bucket * size + size)
}

proof fn at_first(
  space: [Row],
  cursors: [u32],
  size: BlockSize,
  block_counts: [Size],
  model: Model,
) {
  require cursors.size == block_counts.size == model.bucket_count()
  require every bucket in 0..cursors.size {
    cursors[bucket] == bucket * size and block_counts[bucket] == 0
  }

  claim is_collected(space[..0], held(space, cursors, size), block_counts, space[..0], model, size)
}

// Writes a run of values after a fragment's end.
proof fn extending(
  space: [Row],
  cursors: [u32],
  old_space: [Row],
  old_cursors: [u32],
  size: BlockSize,
  run: [Row],
  model: Model,
  bucket: Int,
) {
  spec after = held(space, cursors, size)
  spec before = held(old_space, old_cursors, size)

  require have_room(old_space.size, old_cursors, size),
    is_same_outside(cursors, old_cursors, bucket, bucket + 1)
  require cursors[bucket] == old_cursors[bucket] + run.size <= bucket * size + size
  require is_same_outside(
    space,
    old_space,
    old_cursors[bucket],
    min(bucket * size + size, space.size),
  )
  require every at, row in run {
    identical(space.get(old_cursors[bucket] + at) else row, row) and model.bucket(row.key) == bucket
  }

  claim has_added(after, before, run, model)
  claim if run.size == 0 { identical(after, before) }

  prove every other in 0..cursors.size {
    other == bucket or identical(after[other], before[other])
  } by {
    held_at(space, cursors, size, other)
    held_at(old_space, old_cursors, size, other)
  }

  prove identical(after[bucket], before[bucket] + run)

  adding_a_run(before, run, model, bucket)
}

proof fn adding_a_run(before: [List<Row>], run: [Row], model: Model, bucket: Int) {
  require 0 <= bucket < before.size, every row in run { model.bucket(row.key) == bucket }
  claim has_added(before.with_item_at(bucket, before[bucket] + run), before, run, model)
}

proof fn emptying(space: [Row], cursors: [u32], old_cursors: [u32], size: BlockSize, bucket: Int) {
  spec before = held(space, old_cursors, size)

  require is_same_outside(cursors, old_cursors, bucket, bucket + 1)
  require cursors[bucket] == bucket * size,
    old_cursors[bucket] == bucket * size + size <= space.size

  claim identical(before[bucket], space[bucket * size..bucket * size + size])
  claim identical(held(space, cursors, size), before.with_item_at(bucket, []))
}

proof fn adding_twice(
  after: [List<Row>],
  between: [List<Row>],
  before: [List<Row>],
  first: [Row],
  second: [Row],
  model: Model,
) {
  require has_added(between, before, first, model), has_added(after, between, second, model)
  claim has_added(after, before, first + second, model)
}

proof fn adding(
  written: [Row],
  after: [List<Row>],
  before: [List<Row>],
  block_counts: [Size],
  stripe: [Row],
  from: Int,
  to: Int,
  model: Model,
  size: BlockSize,
) {
  require 0 <= from <= to <= stripe.size, has_added(after, before, stripe[from..to], model)
  require is_collected(written, before, block_counts, stripe[..from], model, size)
  claim is_collected(written, after, block_counts, stripe[..to], model, size)

  prove identical(stripe[..to], stripe[..from] + stripe[from..to])
}

proof fn writing_a_block(
  written: [Row],
  fragments: [List<Row>],
  counts: [Size],
  old_counts: [Size],
  seen: [Row],
  model: Model,
  size: BlockSize,
  bucket: Int,
) {
  require is_collected(written, fragments, old_counts, seen, model, size)
  require 0 <= bucket < fragments.size, fragments[bucket].size == size
  require is_same_outside(counts, old_counts, bucket, bucket + 1),
    counts[bucket] == old_counts[bucket] + 1
  claim is_collected(
    written + fragments[bucket],
    fragments.with_item_at(bucket, []),
    counts,
    seen,
    model,
    size,
  )

  // The block covers only values that have been read.
  claim written.size + size <= seen.size

  (full, block) = (blocks_of(written, size), fragments[bucket])
  unfold is_collected(written, fragments, old_counts, seen, model, size)
  layout.blocks_of_join(written, block, size, full.size)
  prove identical(blocks_of(written + block, size), full + [block])
  prove layout.home(block, model) == bucket
  prove every other in 0..fragments.size {
    identical(
      blocks_for(full + [block], model, other),
      blocks_for(full, model, other) + if other == bucket { [block] } else { [] },
    )
  }

  prove identical(counts, old_counts.with_item_at(bucket, counts[bucket]))
}

proof fn at_last<T: Sortable, C: Sortable>(
  worker: Fragments<T, C>,
  stripe: [Row],
  written: Size,
  seen: [Row],
  model: Model,
) {
  spec size = worker.size
  spec buckets = model.bucket_count()

  require written <= stripe.size,
    buckets <= worker.cursors.size,
    buckets <= worker.block_counts.size
  require is_collected(
    stripe[..written],
    held(rows_of(worker.space, worker.companion_space), worker.cursors[..buckets], size),
    worker.block_counts[..buckets],
    seen,
    model,
    size,
  )

  claim worker.blocks_written(model) <= blocks_of(stripe, size).size
  claim worker.has_collected(blocks_of(stripe, size)[..worker.blocks_written(model)], seen, model)

  layout.blocks_of_part(stripe, size, 0, worker.blocks_written(model))
  prove every bucket in 0..buckets {
    identical(
      held(rows_of(worker.space, worker.companion_space), worker.cursors[..buckets], size)[bucket],
      worker.fragment(bucket),
    )
  }
}
