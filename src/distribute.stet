// Rearranges an array into a model's buckets, in place, in three passes:
//
// 1. `collect` adds each value to its bucket's fragment. A fragment that fills is written back as a
//    block, over values that have been read already, and is used again.
// 2. `arrange_blocks` moves each block to its bucket.
// 3. `fill_edges` mends the ends of each bucket, with the values that never filled a fragment.
//
// The scheme is that of IPS4o (Axtmann and others, 2017) and LearnedSort 2.0 (Kristo and others,
// 2021).
import ./grid { batch_size }
import ./keys { Sortable }
import ./model { BucketLimit, Model }

const cache_line_bytes = 64

pub type FragmentSize = Int where 1 <= it <= 1024 and it.is_power_of_two()

// Block positions count whole blocks from the start of the array.
data Bucket {
  blocks: Size = 0,
  // The bucket's blocks before this position are in place.
  next: Size = 0,
  // The blocks from `next` up to this position belong to any bucket, and are yet to be moved.
  unmoved_end: Size = 0,
}

pub type Distributor<T: Sortable> {
  fragment_size: FragmentSize,
  // One fragment for each bucket, end to end, and where each one's next value goes.
  fragments: List<T>,
  cursors: List<u32>,
  buckets: List<Bucket>,
  // The block that's on its way to its bucket.
  carried: List<T>,
}

pub fn Distributor.new(bucket_limit: BucketLimit, fragment_size: FragmentSize) -> Distributor<T> {
  Distributor {
    fragment_size,
    fragments: List.filled(bucket_limit * fragment_size, T.from_key(0)),
    cursors: List.filled(bucket_limit, 0),
    buckets: List.filled(bucket_limit, Bucket {}),
    carried: List.filled(fragment_size, T.from_key(0)),
  }
}

// Returns the buckets' bounds: bucket b is then `values[result[b]..result[b + 1]]`.
pub fn Distributor.distribute(edit self, edit values: [T], model: Model) -> List<Size> {
  require model.bucket_count() <= @buckets.size

  for bucket in 0..model.bucket_count() {
    @cursors[bucket] = u32(bucket * @fragment_size)
    @buckets[bucket] = Bucket {}
  }

  written = @collect(edit values, model)
  var bounds = List.filled(model.bucket_count() + 1, Size(0))
  for bucket in 0..model.bucket_count() {
    size = @buckets[bucket].blocks * @fragment_size + @leftovers(bucket).size
    bounds[bucket + 1] = bounds[bucket] + size
  }

  @arrange_blocks(edit values, model, bounds, written / @fragment_size)
  @fill_edges(edit values, bounds)
  bounds
}

// The values that are still in a bucket's fragment.
fn Distributor.leftovers(self, bucket: Size) -> [T] {
  @fragments[bucket * @fragment_size..@cursors[bucket]]
}

// Returns how many values were written back as blocks, at the start of the array.
fn Distributor.collect(edit self, edit values: [T], model: Model) -> Size {
  size = @fragment_size
  edit fragments = @fragments[..]
  edit cursors = @cursors[..]
  guide = model.guide[..]

  var written: Size = 0, batch = [u64(0); batch_size]
  for start in 0..values.size by batch_size {
    count = min(batch_size, values.size - start)
    if count == batch_size {
      model.grid.find_cells(values[start..start + batch_size], edit batch)
    } else {
      for at in 0..count { batch[at] = model.grid.cell_of(values[start + at].key()) }
    }

    for at in 0..count {
      var bucket = Int(guide[batch[at]])
      if bucket >= cursors.size {
        bucket = model.bucket_in(Int(batch[at]), values[start + at].key())
      }

      var cursor = Int(cursors[bucket])
      fragments[cursor] = values[start + at]
      cursor += 1
      if cursor & (size - 1) == 0 {
        cursor -= size
        values[written..written + size].copy_from(fragments[cursor..cursor + size])
        written += size
        @buckets[bucket].blocks += 1
      }

      cursors[bucket] = u32(cursor)
    }
  }

  written
}

// A bucket's blocks go at its start, rounded down to a whole block. They then end within the
// bucket, and before the next bucket's blocks begin.
fn Distributor.arrange_blocks(
  edit self,
  edit values: [T],
  model: Model,
  bounds: [Size],
  blocks: Size,
) {
  size = @fragment_size
  for at, edit bucket in @buckets[..bounds.size - 1] {
    bucket.next = bounds[at] / size
    bucket.unmoved_end = min(bounds[at + 1] / size, blocks)
  }

  for source in 0..bounds.size - 1 {
    while @buckets[source].next < @buckets[source].unmoved_end {
      @buckets[source].unmoved_end -= 1
      @carried.copy_from(values.chunk(@buckets[source].unmoved_end, size))
      prefetch_block(values, @buckets[source].unmoved_end - 1, size)
      @deliver(edit values, model)
    }
  }
}

// Puts the carried block in its bucket. If that displaces another block, it's carried on in turn.
fn Distributor.deliver(edit self, edit values: [T], model: Model) {
  loop {
    edit bucket = @buckets[model.bucket_of(@carried[0].key())]
    bucket.next += 1
    prefetch_block(values, bucket.next, @fragment_size)
    edit place = values.chunk(bucket.next - 1, @fragment_size)
    if bucket.next > bucket.unmoved_end { return place.copy_from(@carried) }
    exchange(edit place, edit @carried)
  }
}

// Blocks are visited in no order that the processor could guess.
fn prefetch_block<T: Sortable>(values: [T], block: Int, size: FragmentSize) {
  for at in 0..size by cache_line_bytes / T.bytes { values.prefetch(block * size + at) }
}

simd fn exchange<T: Sortable>(edit a: [T], edit b: [T]) {
  require a.size == b.size

  for at in 0..a.size { (a[at], b[at]) = (b[at], a[at]) }
}

// A bucket's first block may hang over its start, into the buckets before it. Going from last to
// first moves each overhang away before those buckets need the room.
fn Distributor.fill_edges(self, edit values: [T], bounds: [Size]) {
  for bucket in reverse 0..bounds.size - 1 {
    (start, end) = (bounds[bucket], bounds[bucket + 1])
    if @buckets[bucket].blocks > 0 {
      overhang = start % @fragment_size
      values.copy_items(start - overhang, @buckets[bucket].next * @fragment_size, overhang)
    }

    leftovers = @leftovers(bucket)
    values[end - leftovers.size..end].copy_from(leftovers)
  }
}
