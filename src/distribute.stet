// Rearranges an array into a model's buckets, in place, in three passes:
//
// 1. The values are collected into blocks, through a fragment for each bucket.
// 2. Each block is moved to its bucket.
// 3. The ends of each bucket are mended, with the values that never filled a fragment.
//
// The scheme is that of IPS4o (Axtmann and others, 2017) and LearnedSort 2.0 (Kristo and others,
// 2021).
part proofs/distribute, proofs/regions

import parallel
import ./blocks {
  BlockSize, Span, are_apart, are_arranged, are_at, area_starts, have_room, in_spans,
}
import ./cuts { is_cut, is_same_outside, never_fall }
import ./exchange { Region, belongs, spans_of }
import ./fragments { Fragments }
import ./keys { Sortable }
import ./layout { blocks_for, blocks_in, blocks_of, home, joined, rows_for }
import ./model { Model, never_sends_a_larger_key_earlier }
import ./rows { Row, are_paired, carried, is_carried, rows_in, rows_of }
import ./team { team_size }

// Returns the buckets' bounds: bucket b is then `values[result[b]..result[b + 1]]`.
pub fn distribute<T: Sortable, C: Sortable>(
  edit values: [T],
  edit companions: [C],
  model: Model,
  edit workers: [Fragments<T, C>],
) -> List<Int> {
  require workers.size == 1 or workers.size == team_size, are_paired(values, companions)
  claim is_permutation(values, old values)
  claim is_permutation(rows_of(values, companions), rows_of(old values, old companions))
  claim cuts.is_divided(values, result) and are_in_their_buckets(values, result, model)

  size = workers[0].block_size(model)
  filled = collect_stripes(edit values, edit companions, model, edit workers, size)
  bounds = find_bounds(workers, model.bucket_count())

  spec full = in_spans(blocks_in(values, companions, size), filled)
  proof bounds_leave_room(bounds, workers, full, rows_of(old values, old companions), model, size)
  if workers.size == 1 {
    prove full == blocks_in(values, companions, size).first_items(filled[0].end)
    blocks.arrange(edit values, edit companions, size, filled[0].end, model, 0, bounds)
  } else {
    arrange_as_team(edit values, edit companions, size, filled, model, bounds, workers)
  }

  spec arranged = rows_of(values, companions)
  fill_edges(edit values, edit companions, bounds, workers, size)
  proof edges_complete_buckets(
    rows_of(values, companions),
    arranged,
    rows_of(old values, old companions),
    bounds,
    workers,
    full,
    model,
    size,
  )
  proof buckets_are_the_whole(values, companions, old values, old companions, bounds, model)
  bounds
}

pub spec fn are_in_their_buckets<T: Sortable>(values: [T], bounds: [Int], model: Model) -> Bool {
  bounds.size == model.bucket_count() + 1 and every at, value in values {
    bucket = model.bucket(value.key())
    bounds[bucket] <= at < bounds[bucket + 1]
  }
}

// Each worker collects a stripe of the values. Returns the spans that their blocks fill.
fn collect_stripes<T: Sortable, C: Sortable>(
  edit values: [T],
  edit companions: [C],
  model: Model,
  edit workers: [Fragments<T, C>],
  size: BlockSize,
) -> List<Span> {
  require workers.size > 0, are_paired(values, companions)
  claim result.size == workers.size
    and result[0].start == 0
    and are_apart(result, blocks_in(values, companions, size).size)
  claim have_collected(
    workers,
    in_spans(blocks_in(values, companions, size), result),
    rows_of(old values, old companions),
    model,
    size,
  )

  stripe = max(values.size, 1).ceil_div(workers.size).round_up(size)
  stripes = values.size.ceil_div(stripe)

  spec job = Stripes { rows: rows_of(values, companions), stripe, size, model }
  for idle in stripes..workers.size {
    invariant identical(values, old values) and identical(companions, old companions)
    invariant every at in stripes..idle { job.is_done(workers[at], [], at) }

    workers[idle].collect(edit values[..0], edit companions[..0], model, size)
    proof idling(job, workers[idle], rows_in(values, companions, 0, 0), idle)
  }

  parallel.each_index(stripes, at => {
    invariant every other in 0..at {
      job.is_done(workers[other], job.part(rows_of(values, companions), other), other)
    }

    spec (before, with_before) = (values, companions)
    edit part = values.chunk_up_to(at, stripe)
    if is_carried<C>() {
      workers[at].collect(edit part, edit companions.chunk_up_to(at, stripe), model, size)
    } else {
      var blanks = List<C>()
      workers[at].collect(edit part, edit blanks, model, size)
    }

    proof rows.changing_a_part(
      values,
      companions,
      before,
      with_before,
      at * stripe,
      min(at * stripe + stripe, values.size),
    )
    proof stripe_ends(
      job,
      workers[at],
      rows_of(values, companions),
      rows_of(before, with_before),
      rows_of(old values, old companions),
      at,
    )
  })

  filled = List.filled_by(workers.size, at => {
    start = min(at * stripe, values.size) / size
    Span { start, end: start + workers[at].count_blocks(0, model.bucket_count()) }
  })

  proof stripes_end(job, workers, rows_of(values, companions), filled, stripes)
  filled
}

fn find_bounds<T: Sortable, C: Sortable>(workers: [Fragments<T, C>], buckets: Size) -> List<Int> {
  claim result.size == buckets + 1 and result[0] == 0
  claim every at in 0..buckets { result[at + 1] == result[at] + bucket_size(workers, at) }

  var bounds = List.filled(buckets + 1, 0)
  for bucket in 0..buckets {
    bounds[bucket + 1] = bounds[bucket] + workers.sum(fragments => fragments.count(bucket))
  }

  bounds
}

// Each worker is given a region of whole buckets, and arranges it once it has their blocks.
fn arrange_as_team<T: Sortable, C: Sortable>(
  edit values: [T],
  edit companions: [C],
  size: BlockSize,
  filled: [Span],
  model: Model,
  bounds: [Int],
  workers: [Fragments<T, C>],
) {
  spec full = in_spans(blocks_in(old values, old companions, size), filled)

  require are_paired(values, companions)
  proved require are_apart(filled, blocks_in(values, companions, size).size),
    have_counted(workers, full, model)
  proved require leave_room(bounds, full, model, size, values.size)
  claim are_arranged(blocks_in(values, companions, size), area_starts(bounds, size), full, model, 0)

  firsts = team.divide(bounds)
  regions = List.filled_by(
    team_size,
    at => region(model, bounds, workers, size, firsts[at], firsts[at + 1]),
  )
  spans = regions.map(one => one.span)

  spec job = Regions { regions, firsts, bounds, full, model, size, total: values.size }
  proof regions_have_room(job, workers)
  blocks.relocate(edit values, edit companions, size, filled, spans)
  exchange.exchange(edit values, edit companions, size, regions)

  spec (exchanged, with_exchanged) = (values, companions)
  starts = firsts.map(first => bounds[first].round_down(size))

  proof regions_are_ready(job, values, companions, starts)
  end = starts[team_size]
  arrange_regions(
    edit values[..end],
    edit companions[..carried<C>(end)],
    size,
    model,
    bounds,
    firsts,
    starts,
    spans,
    proof_only(job),
  )
  proof regions_end(job, values, companions, exchanged, with_exchanged, starts)
}

fn arrange_regions<T: Sortable, C: Sortable>(
  edit values: [T],
  edit companions: [C],
  size: BlockSize,
  model: Model,
  bounds: [Int],
  firsts: [Int],
  starts: [Int],
  spans: [Span],
  job: ProofOnly<Regions>,
) {
  require are_paired(values, companions), starts.size == team_size + 1
  proved require starts[0] == 0, starts[team_size] == values.size
  proved require job.size == size, identical(job.model, model), job.bounds == bounds
  proved require job.firsts == firsts, spans_of(job.regions) == spans
  proved require every at in 0..team_size {
    0 <= starts[at] <= starts[at + 1] <= values.size
      and job.is_ready(at, rows_in(values, companions, starts[at], starts[at + 1]))
  }

  claim every at in 0..team_size {
    (start, end) = (starts[at], starts[at + 1])
    job.is_arranged(
      at,
      rows_in(values, companions, start, end),
      rows_in(old values, old companions, start, end),
    )
  }

  var stateless = [(); team_size]
  team.each_part(
    edit stateless,
    edit values,
    edit companions,
    starts,
    (at, edit _, edit part, edit with_part) => {
      spec before = rows_of(part, with_part)
      prove job.is_ready(at, before)

      (count, own_bounds) =
        (spans[at].end - spans[at].start, bounds[firsts[at]..firsts[at + 1] + 1])
      blocks.arrange(edit part, edit with_part, size, count, model, firsts[at], own_bounds)
      prove job.is_arranged(at, rows_of(part, with_part), before)
    },
  )
}

// The region for the buckets from `first` up to `end`.
fn region<T: Sortable, C: Sortable>(
  model: Model,
  bounds: [Int],
  workers: [Fragments<T, C>],
  size: BlockSize,
  first: Size,
  end: Size,
) -> Region {
  claim is_region(result, model, bounds, size, first, blocks_between(workers, first, end))

  start = bounds[first] / size
  count = workers.sum(worker => worker.count_blocks(first, end))
  Region { first_key: model.first_key(first), span: Span { start, end: start + count } }
}

// A bucket's first block may hang over its start, into the buckets before it. Going from last to
// first moves each overhang away before those buckets need the room.
fn fill_edges<T: Sortable, C: Sortable>(
  edit values: [T],
  edit companions: [C],
  bounds: [Int],
  workers: [Fragments<T, C>],
  size: BlockSize,
) {
  require are_paired(values, companions)
  proved require bounds.size > 0,
    bounds[0] == 0,
    bounds[bounds.size - 1] == values.size,
    never_fall(bounds)
  proved require every bucket in 0..bounds.size - 1 {
    edges_of(bounds, workers, size, bucket).can_be_filled()
  }

  claim every bucket in 0..bounds.size - 1 {
    edges_of(bounds, workers, size, bucket)
      .are_filled(rows_of(values, companions), rows_of(old values, old companions))
  }

  for bucket in reverse 0..bounds.size - 1 {
    invariant every at in 0..bounds[bucket] {
      rows_of(values, companions)[at] == rows_of(old values, old companions)[at]
    }

    invariant every later in bucket..bounds.size - 1 {
      edges_of(bounds, workers, size, later)
        .are_filled(rows_of(values, companions), rows_of(old values, old companions))
    }

    spec before = rows_of(values, companions)
    fill_edges_of(bucket, edit values, edit companions, bounds, workers, size)
    prove every other in bucket..bounds.size - 1 {
      edges_of(bounds, workers, size, other)
        .are_filled(rows_of(values, companions), rows_of(old values, old companions))
    } by {
      edges = edges_of(bounds, workers, size, other)
      if other == bucket {
        still_filled(
          edges,
          rows_of(values, companions),
          rows_of(old values, old companions),
          rows_of(values, companions),
          before,
        )
      }
    }
  }
}

inline fn fill_edges_of<T: Sortable, C: Sortable>(
  bucket: Size,
  edit values: [T],
  edit companions: [C],
  bounds: [Int],
  workers: [Fragments<T, C>],
  size: BlockSize,
) {
  spec edges = edges_of(bounds, workers, size, bucket)

  require are_paired(values, companions)
  proved require bucket + 1 < bounds.size, edges.can_be_filled(), edges.end <= values.size
  claim is_same_outside(
    rows_of(values, companions),
    rows_of(old values, old companions),
    edges.start,
    edges.end,
  )
  claim edges.are_filled(rows_of(values, companions), rows_of(old values, old companions))

  start = bounds[bucket]
  var end = bounds[bucket + 1]
  for at, fragments in workers {
    invariant end == edges.end - left_over(workers[..at], bucket).size
      and is_same_outside(
        rows_of(values, companions),
        rows_of(old values, old companions),
        end,
        edges.end,
      )

    spec later = rows_of(values, companions)[end..edges.end]
    leftovers = fragments.leftovers(bucket)
    values[end - leftovers.size..end].copy_from(leftovers)
    if is_carried<C>() {
      companions[end - leftovers.size..end].copy_from(fragments.leftover_companions(bucket))
    }

    end -= leftovers.size
    prove rows_of(values, companions)[end..edges.end] == fragments.fragment(bucket) + later
  }

  spec last_ones = rows_of(values, companions)[end..edges.end]
  overhang = start % size
  if start < end {
    values.copy_items(start - overhang, end - overhang, overhang)
    if is_carried<C>() {
      companions.copy_items(start - overhang, end - overhang, overhang)
    }
  }

  proof moving_an_overhang(
    edges,
    rows_of(values, companions),
    rows_of(old values, old companions),
    last_ones,
  )
}
