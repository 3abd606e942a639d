// The second pass of a distribution, when a team makes it.
part of distribute

spec data Regions {
  regions: List<Region>,
  firsts: List<Int>,
  bounds: List<Int>,
  full: List<List<Row>>,
  model: Model,
  size: BlockSize,
  total: Int,
}

spec fn is_region(
  one: Region,
  model: Model,
  bounds: [Int],
  size: BlockSize,
  first: Int,
  count: Int,
) -> Bool {
  0 <= first < bounds.size
    and one.span.start == bounds[first] / size
    and one.span.end == one.span.start + count
    and every key: u64 { (key >= one.first_key) == (model.bucket(key) >= first) }
}

// Where a region's part of the values starts, in blocks.
spec fn Regions.first_block(self, at: Int) -> Int {
  (@bounds.get(@firsts.get(at) else 0) else 0) / @size
}

spec fn Regions.start(self, at: Int) -> Int { @first_block(at) * @size }

spec fn Regions.are_divided(self) -> Bool {
  leave_room(@bounds, @full, @model, @size, @total)
    and @regions.size == team_size
    and @firsts.size == team_size + 1
    and @firsts[0] == 0
    and @firsts[team_size] == @bounds.size - 1
    and every at in 0..team_size { 0 <= @firsts[at] <= @firsts[at + 1] < @bounds.size }
}

spec fn Regions.are_sound(self) -> Bool {
  @are_divided() and every at in 0..team_size {
    is_region(
      @regions[at],
      @model,
      @bounds,
      @size,
      @firsts[at],
      homes_between(@full, @model, @firsts[at], @firsts[at + 1]),
    )
  }
}

spec fn Regions.own_starts(self, at: Int) -> [Int] {
  require @are_divided(), 0 <= at < team_size

  area_starts(@bounds[@firsts[at]..@firsts[at + 1] + 1], @size)
}

// The blocks that the exchange left in a region's part of the values.
spec fn Regions.own_blocks(self, at: Int, part: [Row]) -> [List<Row>] {
  require 0 <= at < @regions.size

  span = @regions[at].span
  blocks_of(part, @size).first_items(max(span.end - span.start, 0))
}

// Whether a region's part has what `arrange` asks for.
spec fn Regions.is_ready(self, at: Int, part: [Row]) -> Bool {
  opaque

  if not (@are_divided() and 0 <= at < team_size) { return false }
  (starts, own) = (@own_starts(at), @own_blocks(at, part))
  have_room(starts, own, @model, @firsts[at])
    and starts[0] == 0
    and own.size == @regions[at].span.end - @regions[at].span.start
    and own.size <= starts[starts.size - 1] <= blocks_of(part, @size).size
}

spec fn Regions.is_arranged(self, at: Int, after: [Row], before: [Row]) -> Bool {
  opaque

  @are_divided()
    and 0 <= at < team_size
    and are_arranged(
      blocks_of(after, @size),
      @own_starts(at),
      @own_blocks(at, before),
      @model,
      @firsts[at],
    )
}

spec fn Regions.are_exchanged(self, all: [List<Row>]) -> Bool {
  @are_sound()
    and exchange.are_exchanged(all, @regions)
    and is_permutation(in_spans(all, spans_of(@regions)), @full)
}

proof fn counted_between<T: Sortable, C: Sortable>(
  workers: [Fragments<T, C>],
  full: [List<Row>],
  model: Model,
  first: Int,
  end: Int,
) {
  require have_counted(workers, full, model), 0 <= first <= end <= model.bucket_count()
  decreases end
  claim blocks_between(workers, first, end) == homes_between(full, model, first, end)

  if first < end {
    counted_between(workers, full, model, first, end - 1)
    one_count_more(workers, first, end - 1)
  }
}

proof fn one_count_more<T: Sortable, C: Sortable>(
  workers: [Fragments<T, C>],
  first: Int,
  last: Int,
) {
  require 0 <= first <= last, every worker in workers { last < worker.block_counts.size }
  claim blocks_between(workers, first, last + 1)
    == blocks_between(workers, first, last) + workers.sum(worker => worker.blocks_for(last))

  if workers.size > 0 { one_count_more(workers[..workers.size - 1], first, last) }
}

proof fn owners_follow_homes(job: Regions, block: [Row], at: Int) {
  require job.are_sound(), 0 <= at < team_size
  claim belongs(block, at, job.regions)
    == (job.firsts[at] <= home(block, job.model) < job.firsts[at + 1])
}

proof fn homes_add_up(full: [List<Row>], model: Model, first: Int, middle: Int, end: Int) {
  require first <= middle <= end
  claim homes_between(full, model, first, end)
    == homes_between(full, model, first, middle) + homes_between(full, model, middle, end)
}

proof fn region_fits(job: Regions, at: Int) {
  require job.are_sound(), 0 <= at < team_size
  claim job.first_block(at) == job.regions[at].span.start
  claim job.regions[at].span.start
    <= job.regions[at].span.end
    <= job.first_block(at + 1)
    <= job.total / job.size

  starts = area_starts(job.bounds, job.size)
  room_between(starts, job.full, job.model, job.firsts[at], job.firsts[at + 1])
}

proof fn regions_have_room<T: Sortable, C: Sortable>(job: Regions, workers: [Fragments<T, C>]) {
  spec firsts = job.firsts
  spec spans = spans_of(job.regions)

  require job.are_divided(), have_counted(workers, job.full, job.model)
  require every at in 0..team_size {
    is_region(
      job.regions[at],
      job.model,
      job.bounds,
      job.size,
      firsts[at],
      blocks_between(workers, firsts[at], firsts[at + 1]),
    )
  }

  claim job.are_sound() and exchange.have_room(job.regions, job.full)
  claim are_apart(spans, job.total / job.size) and spans[0].start == 0
  claim job.full.size == spans.sum(span => span.end - span.start)

  prove every at in 0..team_size {
    blocks_between(workers, firsts[at], firsts[at + 1])
      == homes_between(job.full, job.model, firsts[at], firsts[at + 1])
  } by {
    counted_between(workers, job.full, job.model, firsts[at], firsts[at + 1])
  }

  sound_regions_have_room(job)
}

proof fn sound_regions_have_room(job: Regions) {
  spec firsts = job.firsts
  spec spans = spans_of(job.regions)

  require job.are_sound()

  claim exchange.have_room(job.regions, job.full)
  claim are_apart(spans, job.total / job.size) and spans[0].start == 0
  claim job.full.size == spans.sum(span => span.end - span.start)

  prove every at in 0..team_size {
    job.full.count(block => belongs(block, at, job.regions))
      == homes_between(job.full, job.model, firsts[at], firsts[at + 1])
  } by {
    prove every block in job.full {
      belongs(block, at, job.regions) == (firsts[at] <= home(block, job.model) < firsts[at + 1])
    }
  }

  region_fits(job, 0)
  region_fits(job, 1)
  region_fits(job, 2)
  region_fits(job, 3)
  prove every at in 0..team_size + 1 {
    spans[..at].sum(span => span.end - span.start)
      == homes_between(job.full, job.model, 0, firsts[at])
  } by {
    if at > 0 {
      homes_add_up(job.full, job.model, 0, firsts[at - 1], firsts[at])
    }
  }

  prove homes_between(job.full, job.model, 0, firsts[team_size]) == job.full.size
}

proof fn none_elsewhere(job: Regions, all: [List<Row>], at: Int, bucket: Int) {
  require job.are_exchanged(all), 0 <= at < team_size
  claim job.firsts[at] <= bucket < job.firsts[at + 1]
    or blocks_for(job.regions[at].span.within(all), job.model, bucket).size == 0

  prove every block in job.regions[at].span.within(all) {
    job.firsts[at] <= home(block, job.model) < job.firsts[at + 1]
  } by {
    owners_follow_homes(job, block, at)
  }
}

proof fn region_has_its_blocks(job: Regions, all: [List<Row>], at: Int, bucket: Int) {
  require job.are_exchanged(all), 0 <= at < team_size, job.firsts[at] <= bucket < job.firsts[at + 1]
  claim is_permutation(
    blocks_for(job.regions[at].span.within(all), job.model, bucket),
    blocks_for(job.full, job.model, bucket),
  )

  spans = spans_of(job.regions)
  blocks.in_four_spans(all, spans)
  none_elsewhere(job, all, 0, bucket)
  none_elsewhere(job, all, 1, bucket)
  none_elsewhere(job, all, 2, bucket)
  none_elsewhere(job, all, 3, bucket)
  prove blocks_for(in_spans(all, spans), job.model, bucket)
      == blocks_for(spans[at].within(all), job.model, bucket) by {
    cases at
  }

  permutation_filter(in_spans(all, spans), job.full, block => home(block, job.model) == bucket)
}

proof fn region_as_blocks(job: Regions, rows: [Row], at: Int) {
  spec all = blocks_of(rows, job.size)
  spec part = rows[job.start(at)..job.start(at + 1)]

  require job.are_sound(), rows.size == job.total, 0 <= at < team_size

  claim 0 <= job.start(at) <= job.start(at + 1) <= rows.size
    and 0 <= job.first_block(at) <= job.first_block(at + 1) <= all.size
  claim blocks_of(part, job.size) == all[job.first_block(at)..job.first_block(at + 1)]
  claim job.own_blocks(at, part) == job.regions[at].span.within(all)

  region_fits(job, at)
  layout.blocks_of_part(rows, job.size, job.first_block(at), job.first_block(at + 1))
}

proof fn region_is_ready(job: Regions, rows: [Row], at: Int) {
  require job.are_exchanged(blocks_of(rows, job.size)), rows.size == job.total, 0 <= at < team_size
  claim 0 <= job.start(at) <= job.start(at + 1) <= rows.size
  claim job.is_ready(at, rows[job.start(at)..job.start(at + 1)])

  region_as_blocks(job, rows, at)
  (all, first, starts) = (blocks_of(rows, job.size), job.firsts[at], job.own_starts(at))
  own = job.regions[at].span.within(all)
  prove every k in 0..starts.size - 1 {
    starts[k] + blocks_for(own, job.model, first + k).size <= starts[k + 1]
  } by {
    region_has_its_blocks(job, all, at, first + k)
    whole = area_starts(job.bounds, job.size)
    prove whole[first + k] + blocks_for(job.full, job.model, first + k).size <= whole[first + k + 1]
  }
}

proof fn regions_are_ready<T: Sortable, C: Sortable>(
  job: Regions,
  values: [T],
  companions: [C],
  starts: [Int],
) {
  require job.are_exchanged(blocks_in(values, companions, job.size)), values.size == job.total
  require starts.size == team_size + 1, every at in 0..=team_size { starts[at] == job.start(at) }
  require rows.match_up(values, companions)
  claim every at in 0..team_size {
    0 <= starts[at] <= starts[at + 1] <= values.size
      and job.is_ready(at, rows_in(values, companions, starts[at], starts[at + 1]))
  } by {
    region_is_ready(job, rows_of(values, companions), at)
    rows.slicing(values, companions, starts[at], starts[at + 1])
  }
}

proof fn bucket_ends(job: Regions, after: [Row], before: [Row], at: Int, bucket: Int) {
  spec start = job.start(at)
  spec end = job.start(at + 1)

  require job.are_exchanged(blocks_of(before, job.size)), after.size == before.size == job.total
  require 0 <= at < team_size, job.firsts[at] <= bucket < job.firsts[at + 1]
  require 0 <= start <= end <= job.total, job.is_arranged(at, after[start..end], before[start..end])

  claim are_at(
    blocks_of(after, job.size),
    job.bounds[bucket] / job.size,
    blocks_for(job.full, job.model, bucket),
  )

  region_as_blocks(job, after, at)
  region_as_blocks(job, before, at)
  region_has_its_blocks(job, blocks_of(before, job.size), at, bucket)
  own = blocks_for(job.own_blocks(at, before[start..end]), job.model, bucket)
  place = job.own_starts(at)[bucket - job.firsts[at]]
  in_the_whole(
    blocks_of(after, job.size),
    job.first_block(at),
    job.first_block(at + 1),
    place,
    own,
    blocks_for(job.full, job.model, bucket),
  )
}

proof fn in_the_whole(
  all: [List<Row>],
  start: Int,
  end: Int,
  place: Int,
  own: [List<Row>],
  reordered: [List<Row>],
) {
  require 0 <= start <= end <= all.size,
    are_at(all[start..end], place, own),
    is_permutation(own, reordered)
  claim are_at(all, start + place, reordered)
}

proof fn regions_end<T: Sortable, C: Sortable>(
  job: Regions,
  after: [T],
  with_after: [C],
  before: [T],
  with_before: [C],
  starts: [Int],
) {
  spec now = rows_of(after, with_after)
  spec was = rows_of(before, with_before)

  require job.are_exchanged(blocks_of(was, job.size)), after.size == before.size == job.total
  require rows.match_up(after, with_after), rows.match_up(before, with_before)
  require starts.size == team_size + 1, every at in 0..=team_size { starts[at] == job.start(at) }
  require every at in 0..team_size {
    (start, end) = (starts[at], starts[at + 1])
    0 <= start <= end <= job.total
      and job.is_arranged(
        at,
        rows_in(after, with_after, start, end),
        rows_in(before, with_before, start, end),
      )
  }

  claim are_arranged(
    blocks_of(now, job.size),
    area_starts(job.bounds, job.size),
    job.full,
    job.model,
    0,
  )

  prove every at in 0..team_size {
    job.is_arranged(at, now[starts[at]..starts[at + 1]], was[starts[at]..starts[at + 1]])
  } by {
    rows.slicing(after, with_after, starts[at], starts[at + 1])
  }

  buckets_end(job, now, was, starts)
}

proof fn buckets_end(job: Regions, after: [Row], before: [Row], starts: [Int]) {
  require job.are_exchanged(blocks_of(before, job.size)), after.size == before.size == job.total
  require starts.size == team_size + 1, every at in 0..=team_size { starts[at] == job.start(at) }
  require every at in 0..team_size {
    0 <= starts[at] <= starts[at + 1] <= job.total
      and job.is_arranged(at, after[starts[at]..starts[at + 1]], before[starts[at]..starts[at + 1]])
  }

  claim are_arranged(
    blocks_of(after, job.size),
    area_starts(job.bounds, job.size),
    job.full,
    job.model,
    0,
  )

  prove every bucket in 0..job.bounds.size - 1 {
    are_at(
      blocks_of(after, job.size),
      job.bounds[bucket] / job.size,
      blocks_for(job.full, job.model, bucket),
    )
  } by {
    at = Int(bucket >= job.firsts[1]) + Int(bucket >= job.firsts[2]) + Int(bucket >= job.firsts[3])
    bucket_ends(job, after, before, at, bucket)
  }
}
