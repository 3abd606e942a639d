// Follows each bucket's rows through the three passes.
part of distribute

spec fn left_over<T: Sortable, C: Sortable>(workers: [Fragments<T, C>], bucket: Int) -> [Row] {
  workers.flat_map(worker => worker.fragment(bucket))
}

spec fn bucket_size<T: Sortable, C: Sortable>(workers: [Fragments<T, C>], bucket: Int) -> Int {
  workers.sum(worker => worker.blocks_for(bucket) * worker.size + worker.fragment(bucket).size)
}

spec fn blocks_between<T: Sortable, C: Sortable>(
  workers: [Fragments<T, C>],
  first: Int,
  end: Int,
) -> Int {
  workers.sum(worker => worker.blocks_between(first, end))
}

spec fn have_counted<T: Sortable, C: Sortable>(
  workers: [Fragments<T, C>],
  full: [List<Row>],
  model: Model,
) -> Bool {
  (every worker in workers { model.bucket_count() <= worker.block_counts.size })
    and every bucket in 0..model.bucket_count() {
      blocks_for(full, model, bucket).size == workers.sum(worker => worker.blocks_for(bucket))
    }
}

// Whether each bucket's share of `all` is in its `full` blocks and the workers' fragments.
spec fn have_collected<T: Sortable, C: Sortable>(
  workers: [Fragments<T, C>],
  full: [List<Row>],
  all: [Row],
  model: Model,
  size: BlockSize,
) -> Bool {
  have_counted(workers, full, model)
    and (every worker in workers { worker.size == size })
    and (every block in full { block.size == size })
    and every bucket in 0..model.bucket_count() {
      is_collected(bucket, full, left_over(workers, bucket), all, model)
    }
}

spec fn is_collected(
  bucket: Int,
  full: [List<Row>],
  leftovers: [Row],
  all: [Row],
  model: Model,
) -> Bool {
  opaque

  is_permutation(joined(blocks_for(full, model, bucket)) + leftovers, rows_for(all, model, bucket))
}

// The first pass.

spec data Stripes { rows: List<Row>, stripe: Size, size: BlockSize, model: Model }

spec fn Stripes.start(self, at: Int) -> Int { max(min(at * @stripe, @rows.size), 0) }

spec fn Stripes.part(self, all: [Row], at: Int) -> [Row] {
  opaque

  if @start(at) <= @start(at + 1) <= all.size { all[@start(at)..@start(at + 1)] } else { [] }
}

// Whether a worker has collected its stripe, and left it as `part`.
spec fn Stripes.is_done<T: Sortable, C: Sortable>(
  self,
  worker: Fragments<T, C>,
  part: [Row],
  at: Int,
) -> Bool {
  opaque

  (all, count) = (blocks_of(part, @size), worker.blocks_written(@model))
  worker.size == @size
    and count <= all.size
    and worker.has_collected(all[..count], @part(@rows, at), @model)
}

proof fn idling<T: Sortable, C: Sortable>(
  job: Stripes,
  worker: Fragments<T, C>,
  nothing: [Row],
  at: Int,
) {
  spec count = worker.blocks_written(job.model)

  require nothing.size == 0, job.start(at) == job.start(at + 1), worker.size == job.size
  require count <= blocks_of(nothing, job.size).size
  require worker.has_collected(blocks_of(nothing, job.size)[..count], nothing, job.model)

  claim job.is_done(worker, [], at)
}

proof fn stripe_ends<T: Sortable, C: Sortable>(
  job: Stripes,
  worker: Fragments<T, C>,
  after: [Row],
  before: [Row],
  at_first: [Row],
  at: Int,
) {
  spec start = at * job.stripe
  spec end = min(start + job.stripe, after.size)
  spec count = worker.blocks_written(job.model)

  require at >= 0,
    job.rows == at_first,
    at_first.size == before.size,
    is_same_outside(after, before, start, end)
  require identical(before[job.start(at)..], at_first[job.start(at)..])
  require worker.size == job.size, count <= blocks_of(after[start..end], job.size).size
  require worker.has_collected(
    blocks_of(after[start..end], job.size)[..count],
    before[start..end],
    job.model,
  )

  claim identical(after[job.start(at + 1)..], at_first[job.start(at + 1)..])
  claim job.is_done(worker, job.part(after, at), at)
  claim every other in 0..at { job.part(after, other) == job.part(before, other) }
}

spec fn Stripes.is_filled<T: Sortable, C: Sortable>(
  self,
  span: Span,
  worker: Fragments<T, C>,
  at: Int,
) -> Bool {
  span.start == @start(at) / @size and span.end == span.start + worker.blocks_written(@model)
}

proof fn stripe_fills_its_span<T: Sortable, C: Sortable>(
  job: Stripes,
  worker: Fragments<T, C>,
  now: [Row],
  span: Span,
  at: Int,
) {
  spec all = blocks_of(now, job.size)

  require at >= 0, now.size == job.rows.size, job.stripe % job.size == 0
  require job.is_done(worker, job.part(now, at), at), job.is_filled(span, worker, at)

  claim job.start(at) <= job.start(at + 1)
    and span.start <= span.end <= job.start(at + 1) / job.size <= all.size
  claim worker.size == job.size
  claim worker.has_collected(
    span.within(all),
    job.rows[job.start(at)..job.start(at + 1)],
    job.model,
  )

  (start, end, size) = (job.start(at), job.start(at + 1), job.size)
  unfold job.is_done(worker, job.part(now, at), at)
  count = worker.blocks_written(job.model)
  if start == end {} else {
    prove span.start == at * (job.stripe / size)
    layout.blocks_of_part(now[start..end], size, 0, count)
    layout.blocks_of_part(now, size, span.start, span.end)
  }
}

proof fn one_worker_more<T: Sortable, C: Sortable>(
  workers: [Fragments<T, C>],
  count: Int,
  full: [List<Row>],
  all: [Row],
  more_full: [List<Row>],
  stripe: [Row],
  model: Model,
  size: BlockSize,
) {
  require 0 <= count < workers.size, have_collected(workers[..count], full, all, model, size)
  require workers[count].size == size, workers[count].has_collected(more_full, stripe, model)
  require every block in more_full { block.size == size }
  claim have_collected(workers[..count + 1], full + more_full, all + stripe, model, size)
}

proof fn first_stripes_end<T: Sortable, C: Sortable>(
  job: Stripes,
  workers: [Fragments<T, C>],
  now: [Row],
  filled: [Span],
  count: Int,
) {
  spec all = blocks_of(now, job.size)

  require now.size == job.rows.size,
    job.stripe % job.size == 0,
    filled.size == workers.size,
    0 <= count <= workers.size
  require every at in 0..workers.size {
    job.is_done(workers[at], job.part(now, at), at) and job.is_filled(filled[at], workers[at], at)
  }

  decreases count

  claim are_apart(filled[..count], job.start(count) / job.size)
  claim have_collected(
    workers[..count],
    in_spans(all, filled[..count]),
    job.rows[..job.start(count)],
    job.model,
    job.size,
  )

  if count > 0 {
    at = count - 1
    first_stripes_end(job, workers, now, filled, at)
    stripe_fills_its_span(job, workers[at], now, filled[at], at)
    (earlier, stripe) = (job.rows[..job.start(at)], job.rows[job.start(at)..job.start(count)])
    one_worker_more(
      workers,
      at,
      in_spans(all, filled[..at]),
      earlier,
      filled[at].within(all),
      stripe,
      job.model,
      job.size,
    )
  }
}

proof fn stripes_end<T: Sortable, C: Sortable>(
  job: Stripes,
  workers: [Fragments<T, C>],
  now: [Row],
  filled: [Span],
  stripes: Int,
) {
  spec all = blocks_of(now, job.size)

  require now.size == job.rows.size,
    job.stripe % job.size == 0,
    filled.size == workers.size,
    0 <= stripes <= workers.size
  require every at in stripes..=workers.size { job.start(at) == job.rows.size }
  require every at in 0..stripes { job.is_done(workers[at], job.part(now, at), at) }
  require every at in stripes..workers.size { job.is_done(workers[at], [], at) }
  require every at in 0..workers.size { job.is_filled(filled[at], workers[at], at) }

  claim are_apart(filled, all.size)
    and have_collected(workers, in_spans(all, filled), job.rows, job.model, job.size)

  first_stripes_end(job, workers, now, filled, workers.size)
}

// The buckets' bounds.

spec fn leave_room(
  bounds: [Int],
  full: [List<Row>],
  model: Model,
  size: BlockSize,
  total: Int,
) -> Bool {
  bounds.size == model.bucket_count() + 1
    and bounds[0] == 0
    and bounds[bounds.size - 1] == total
    and never_fall(bounds)
    and (every block in full { block.size > 0 })
    and have_room(area_starts(bounds, size), full, model, 0)
}

spec fn homes_between(full: [List<Row>], model: Model, first: Int, end: Int) -> Int {
  full.count(block => first <= home(block, model) < end)
}

proof fn one_home_more(full: [List<Row>], model: Model, first: Int, last: Int) {
  require first <= last
  claim homes_between(full, model, first, last + 1)
    == homes_between(full, model, first, last) + blocks_for(full, model, last).size
}

proof fn room_between(starts: [Int], full: [List<Row>], model: Model, first: Int, end: Int) {
  require have_room(starts, full, model, 0), 0 <= first <= end < starts.size
  decreases end
  claim starts[first] + homes_between(full, model, first, end) <= starts[end]

  if first < end {
    room_between(starts, full, model, first, end - 1)
    one_home_more(full, model, first, end - 1)
  }
}

proof fn size_of_joined(own: [List<Row>], size: Int) {
  require every block in own { block.size == size }
  claim joined(own).size == own.size * size

  if own.size > 0 { size_of_joined(own[..own.size - 1], size) }
}

proof fn size_of_bucket<T: Sortable, C: Sortable>(
  workers: [Fragments<T, C>],
  bucket: Int,
  size: BlockSize,
) {
  require every worker in workers { worker.size == size }
  claim bucket_size(workers, bucket)
    == workers.sum(worker => worker.blocks_for(bucket)) * size + left_over(workers, bucket).size

  if workers.size > 0 { size_of_bucket(workers[..workers.size - 1], bucket, size) }
}

spec fn rows_before(all: [Row], model: Model, bucket: Int) -> [Row] {
  all.filter(row => model.bucket(row.key) < bucket)
}

proof fn one_bucket_more(all: [Row], model: Model, bucket: Int) {
  claim is_permutation(
    rows_before(all, model, bucket + 1),
    rows_before(all, model, bucket) + rows_for(all, model, bucket),
  )

  if all.size > 0 { one_bucket_more(all[..all.size - 1], model, bucket) }
}

spec fn are_bounds<T: Sortable, C: Sortable>(
  bounds: [Int],
  workers: [Fragments<T, C>],
  full: [List<Row>],
  model: Model,
  size: BlockSize,
) -> Bool {
  every bucket in 0..bounds.size - 1 {
    edges_of(bounds, workers, size, bucket).in_blocks()
      == blocks_for(full, model, bucket).size * size
  }
}

proof fn bucket_leaves_room<T: Sortable, C: Sortable>(
  bounds: [Int],
  workers: [Fragments<T, C>],
  full: [List<Row>],
  all: [Row],
  model: Model,
  size: BlockSize,
  bucket: Int,
) {
  spec edges = edges_of(bounds, workers, size, bucket)
  spec count = blocks_for(full, model, bucket).size

  require have_collected(workers, full, all, model, size),
    bounds.size == model.bucket_count() + 1,
    0 <= bucket < model.bucket_count()
  require bounds[bucket + 1] == bounds[bucket] + bucket_size(workers, bucket)

  claim bounds[bucket + 1] - bounds[bucket]
    == rows_before(all, model, bucket + 1).size - rows_before(all, model, bucket).size
    >= 0
  claim edges.in_blocks() == count * size
  claim if bounds[bucket] >= 0 {
    edges.can_be_filled() and bounds[bucket] / size + count <= bounds[bucket + 1] / size
  }

  size_of_bucket(workers, bucket, size)
  size_of_joined(blocks_for(full, model, bucket), size)
}

proof fn bounds_leave_room<T: Sortable, C: Sortable>(
  bounds: [Int],
  workers: [Fragments<T, C>],
  full: [List<Row>],
  all: [Row],
  model: Model,
  size: BlockSize,
) {
  spec buckets = model.bucket_count()

  require have_collected(workers, full, all, model, size),
    bounds.size == buckets + 1,
    bounds[0] == 0
  require every at in 0..buckets { bounds[at + 1] == bounds[at] + bucket_size(workers, at) }

  claim leave_room(bounds, full, model, size, all.size) and full.size <= all.size / size
  claim are_bounds(bounds, workers, full, model, size)
  claim every bucket in 0..buckets { edges_of(bounds, workers, size, bucket).can_be_filled() }

  prove every end in 0..buckets + 1 { bounds[end] == rows_before(all, model, end).size } by {
    if end > 0 {
      bucket_leaves_room(bounds, workers, full, all, model, size, end - 1)
    }
  }

  prove every at in 0..buckets {
    edges = edges_of(bounds, workers, size, at)
    count = blocks_for(full, model, at).size
    bounds[at] <= bounds[at + 1]
      and edges.can_be_filled()
      and edges.in_blocks() == count * size
      and bounds[at] / size + count <= bounds[at + 1] / size
  } by {
    bucket_leaves_room(bounds, workers, full, all, model, size, at)
  }

  prove rows_before(all, model, buckets).size == all.size
  room_between(area_starts(bounds, size), full, model, 0, buckets)
  prove homes_between(full, model, 0, buckets) == full.size
}

// The third pass.

spec data Edges { start: Int, end: Int, overhang: Int, leftovers: List<Row> }

spec fn edges_of<T: Sortable, C: Sortable>(
  bounds: [Int],
  workers: [Fragments<T, C>],
  size: BlockSize,
  bucket: Int,
) -> Edges {
  require 0 <= bucket < bounds.size - 1

  Edges {
    start: bounds[bucket],
    end: bounds[bucket + 1],
    overhang: bounds[bucket] % size,
    leftovers: left_over(workers, bucket),
  }
}

// How many of the bucket's values are in its blocks.
spec fn Edges.in_blocks(self) -> Int { @end - @start - @leftovers.size }

spec fn Edges.can_be_filled(self) -> Bool {
  0 <= @overhang <= @start and (@in_blocks() == 0 or @in_blocks() > @overhang)
}

spec fn Edges.are_filled(self, after: [Row], before: [Row]) -> Bool {
  opaque

  first = @start - @overhang
  @can_be_filled()
    and after.size == before.size
    and @end <= after.size
    and is_permutation(after[@start..@end], before[first..first + @in_blocks()] + @leftovers)
}

proof fn moving_an_overhang(edges: Edges, after: [Row], before: [Row], last_ones: [Row]) {
  spec start = edges.start
  spec middle = start + edges.in_blocks()
  spec overhang = edges.overhang

  require edges.can_be_filled(), after.size == before.size, edges.end <= after.size
  require after[middle..edges.end] == last_ones, is_permutation(last_ones, edges.leftovers)
  require every at in start..middle {
    after[at] == before[if at < middle - overhang { at } else { at - edges.in_blocks() }]
  }

  claim edges.are_filled(after, before)

  if start < middle {
    (moved, stayed) = (before[start - overhang..start], before[start..middle - overhang])
    prove after[start..edges.end] == stayed + moved + last_ones
  }
}

proof fn still_filled(
  edges: Edges,
  after: [Row],
  before: [Row],
  known_after: [Row],
  known_before: [Row],
) {
  require edges.are_filled(known_after, known_before),
    after.size == before.size == known_after.size == known_before.size
  require 0 <= edges.start <= edges.end <= after.size
  require every at in edges.start..edges.end { after[at] == known_after[at] }
  require every at in 0..edges.end { before[at] == known_before[at] }
  claim edges.are_filled(after, before)

  prove after[edges.start..edges.end] == known_after[edges.start..edges.end]
}

spec fn holds_its_rows(now: [Row], all: [Row], bounds: [Int], model: Model, bucket: Int) -> Bool {
  0 <= bucket < bounds.size - 1
    and 0 <= bounds[bucket] <= bounds[bucket + 1] <= now.size
    and is_permutation(now[bounds[bucket]..bounds[bucket + 1]], rows_for(all, model, bucket))
}

proof fn copies_in_blocks(all: [List<Row>], row: Row) {
  claim joined(all).count_of(row) == all.sum(block => block.count_of(row))

  if all.size > 0 { copies_in_blocks(all[..all.size - 1], row) }
}

proof fn reordering_blocks(a: [List<Row>], b: [List<Row>]) {
  require is_permutation(a, b)
  claim is_permutation(joined(a), joined(b))

  prove every row: Row { joined(a).count_of(row) == joined(b).count_of(row) } by {
    copies_in_blocks(a, row)
  }
}

proof fn edges_complete_a_bucket(
  now: [Row],
  arranged: [Row],
  edges: Edges,
  own: [List<Row>],
  size: BlockSize,
) {
  require edges.are_filled(now, arranged),
    edges.overhang == edges.start % size,
    edges.in_blocks() == own.size * size
  require are_at(blocks_of(arranged, size), edges.start / size, own)
  claim 0 <= edges.start <= edges.end <= now.size
  claim is_permutation(now[edges.start..edges.end], joined(own) + edges.leftovers)

  first = edges.start / size
  layout.blocks_of_part(arranged, size, first, first + own.size)
  reordering_blocks(blocks_of(arranged, size)[first..first + own.size], own)
}

proof fn edges_complete_buckets<T: Sortable, C: Sortable>(
  now: [Row],
  arranged: [Row],
  all: [Row],
  bounds: [Int],
  workers: [Fragments<T, C>],
  full: [List<Row>],
  model: Model,
  size: BlockSize,
) {
  require have_collected(workers, full, all, model, size),
    bounds.size == model.bucket_count() + 1,
    bounds[0] == 0
  require are_bounds(bounds, workers, full, model, size)
  require are_arranged(blocks_of(arranged, size), area_starts(bounds, size), full, model, 0)
  require every bucket in 0..bounds.size - 1 {
    edges_of(bounds, workers, size, bucket).are_filled(now, arranged)
  }

  claim every bucket in 0..bounds.size - 1 { holds_its_rows(now, all, bounds, model, bucket) } by {
    edges_complete_a_bucket(
      now,
      arranged,
      edges_of(bounds, workers, size, bucket),
      blocks_for(full, model, bucket),
      size,
    )
    unfold is_collected(bucket, full, left_over(workers, bucket), all, model)
  }
}

proof fn first_buckets(now: [Row], all: [Row], bounds: [Int], model: Model, count: Int) {
  require 0 <= count < bounds.size, bounds[0] == 0
  require every bucket in 0..bounds.size - 1 { holds_its_rows(now, all, bounds, model, bucket) }
  decreases count
  claim 0 <= bounds[count] <= now.size
    and is_permutation(now[..bounds[count]], rows_before(all, model, count))
  claim every at in 0..bounds[count] {
    bucket = model.bucket(now[at].key)
    bucket < count and bounds[bucket] <= at < bounds[bucket + 1]
  }

  if count == 0 {} else {
    first_buckets(now, all, bounds, model, count - 1)
    one_bucket_more(all, model, count - 1)
    prove holds_its_rows(now, all, bounds, model, count - 1)
  }
}

proof fn buckets_are_the_whole<T: Sortable, C: Sortable>(
  after: [T],
  with_after: [C],
  before: [T],
  with_before: [C],
  bounds: [Int],
  model: Model,
) {
  spec buckets = model.bucket_count()

  require bounds.size == buckets + 1,
    bounds[0] == 0,
    bounds[buckets] == after.size,
    never_fall(bounds)
  require every bucket in 0..buckets {
    holds_its_rows(rows_of(after, with_after), rows_of(before, with_before), bounds, model, bucket)
  }

  claim is_permutation(rows_of(after, with_after), rows_of(before, with_before))
  claim is_permutation(after, before)
    and cuts.is_divided(after, bounds)
    and are_in_their_buckets(after, bounds, model)

  first_buckets(rows_of(after, with_after), rows_of(before, with_before), bounds, model, buckets)
  rows.same_rows_have_the_same_values(after, with_after, before, with_before)
  prove every at in 0..after.size { rows_of(after, with_after)[at].key == after[at].key() }
  prove are_in_their_buckets(after, bounds, model)
}
