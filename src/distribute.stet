// Rearranges an array into a model's buckets, in place, in three passes:
//
// 1. The values are collected into blocks, through a fragment for each bucket.
// 2. Each block is moved to its bucket.
// 3. The ends of each bucket are mended, with the values that never filled a fragment.
//
// The scheme is that of IPS4o (Axtmann and others, 2017) and LearnedSort 2.0 (Kristo and others,
// 2021).
part proofs/distribute, proofs/regions

import parallel
import ./blocks {
  BlockSize, Span, are_apart, are_arranged, are_at, area_starts, have_room, in_spans,
}
import ./cuts { is_cut, is_same_outside, never_fall }
import ./exchange { Region, belongs, spans_of }
import ./fragments { Fragments }
import ./keys { Sortable, keys_of }
import ./layout { blocks_for, blocks_in, blocks_of, home, joined, keys_for }
import ./model { Model, never_sends_a_larger_key_earlier }
import ./rows { are_paired, carried, is_carried }
import ./team { team_size }

// Returns the buckets' bounds: bucket b is then `values[result[b]..result[b + 1]]`.
pub fn distribute<T: Sortable, C: Sortable>(
  edit values: [T],
  edit companions: [C],
  model: Model,
  edit workers: [Fragments<T, C>],
) -> List<Int> {
  require workers.size == 1 or workers.size == team_size, are_paired(values, companions)
  claim is_permutation(values, old values)
  claim cuts.is_divided(values, result) and are_in_their_buckets(values, result, model)

  size = workers[0].block_size(model)
  filled = collect_stripes(edit values, edit companions, model, edit workers, size)
  bounds = find_bounds(workers, model.bucket_count())

  spec full = in_spans(blocks_in(values, size), filled)
  proof bounds_leave_room(bounds, workers, full, keys_of(old values), model, size)
  if workers.size == 1 {
    prove full == blocks_in(values, size).first_items(filled[0].end)
    blocks.arrange(edit values, edit companions, size, filled[0].end, model, 0, bounds)
  } else {
    arrange_as_team(edit values, edit companions, size, filled, model, bounds, workers)
  }

  spec arranged = keys_of(values)
  fill_edges(edit values, edit companions, bounds, workers, size)
  proof edges_complete_buckets(
    keys_of(values),
    arranged,
    keys_of(old values),
    bounds,
    workers,
    full,
    model,
    size,
  )
  proof buckets_are_the_whole(values, old values, bounds, model)
  bounds
}

pub spec fn are_in_their_buckets<T: Sortable>(values: [T], bounds: [Int], model: Model) -> Bool {
  bounds.size == model.bucket_count() + 1 and every at, value in values {
    bucket = model.bucket(value.key())
    bounds[bucket] <= at < bounds[bucket + 1]
  }
}

// Each worker collects a stripe of the values. Returns the spans that their blocks fill.
fn collect_stripes<T: Sortable, C: Sortable>(
  edit values: [T],
  edit companions: [C],
  model: Model,
  edit workers: [Fragments<T, C>],
  size: BlockSize,
) -> List<Span> {
  require workers.size > 0
  claim result.size == workers.size
    and result[0].start == 0
    and are_apart(result, blocks_in(values, size).size)
  claim have_collected(
    workers,
    in_spans(blocks_in(values, size), result),
    keys_of(old values),
    model,
    size,
  )

  stripe = max(values.size, 1).ceil_div(workers.size).round_up(size)
  stripes = values.size.ceil_div(stripe)

  spec job = Stripes { keys: keys_of(values), stripe, size, model }
  for idle in stripes..workers.size {
    invariant identical(values, old values)
    invariant every at in stripes..idle { job.is_done(workers[at], [], at) }

    workers[idle].collect(edit values[..0], edit companions[..0], model, size)
    proof idling(job, workers[idle], values[..0], idle)
  }

  parallel.each_index(stripes, at => {
    invariant every other in 0..at {
      job.is_done(workers[other], job.part(keys_of(values), other), other)
    }

    spec before = values
    edit part = values.chunk_up_to(at, stripe)
    if is_carried<C>() {
      workers[at].collect(edit part, edit companions.chunk_up_to(at, stripe), model, size)
    } else {
      var blanks = List<C>()
      workers[at].collect(edit part, edit blanks, model, size)
    }

    proof stripe_ends(job, workers[at], values, before, old values, at)
  })

  filled = List.filled_by(workers.size, at => {
    start = min(at * stripe, values.size) / size
    Span { start, end: start + workers[at].count_blocks(0, model.bucket_count()) }
  })

  proof stripes_end(job, workers, keys_of(values), filled, stripes)
  filled
}

fn find_bounds<T: Sortable, C: Sortable>(workers: [Fragments<T, C>], buckets: Size) -> List<Int> {
  claim result.size == buckets + 1 and result[0] == 0
  claim every at in 0..buckets { result[at + 1] == result[at] + bucket_size(workers, at) }

  var bounds = List.filled(buckets + 1, 0)
  for bucket in 0..buckets {
    bounds[bucket + 1] = bounds[bucket] + workers.sum(fragments => fragments.count(bucket))
  }

  bounds
}

// Each worker is given a region of whole buckets, and arranges it once it has their blocks.
fn arrange_as_team<T: Sortable, C: Sortable>(
  edit values: [T],
  edit companions: [C],
  size: BlockSize,
  filled: [Span],
  model: Model,
  bounds: [Int],
  workers: [Fragments<T, C>],
) {
  spec full = in_spans(blocks_in(old values, size), filled)

  proved require are_apart(filled, blocks_in(values, size).size), have_counted(workers, full, model)
  proved require leave_room(bounds, full, model, size, values.size)
  claim are_arranged(blocks_in(values, size), area_starts(bounds, size), full, model, 0)

  firsts = team.divide(bounds)
  regions = List.filled_by(
    team_size,
    at => region(model, bounds, workers, size, firsts[at], firsts[at + 1]),
  )
  spans = regions.map(one => one.span)

  spec job = Regions { regions, firsts, bounds, full, model, size, total: values.size }
  proof regions_have_room(job, workers)
  blocks.relocate(edit values, edit companions, size, filled, spans)
  exchange.exchange(edit values, edit companions, size, regions)

  spec exchanged = values
  starts = firsts.map(first => bounds[first].round_down(size))
  prove every at in 0..=team_size { starts[at] == job.start(at) } by {
    rounding_down(starts[at], bounds[firsts[at]], size)
  }

  proof regions_are_ready(job, exchanged, starts)
  var stateless = [(); team_size]
  team.each_part(
    edit stateless,
    edit values,
    edit companions,
    starts,
    (at, edit _, edit part, edit with_part) => {
      invariant identical(values[starts[at]..], exchanged[starts[at]..])
      invariant every done in 0..at {
        job.is_arranged(
          done,
          values[starts[done]..starts[done + 1]],
          exchanged[starts[done]..starts[done + 1]],
        )
      }

      prove identical(part, exchanged[starts[at]..starts[at + 1]])
      proof unfold job.is_ready(at, part)

      own_bounds = bounds[firsts[at]..firsts[at + 1] + 1]
      blocks.arrange(
        edit part,
        edit with_part,
        size,
        spans[at].end - spans[at].start,
        model,
        firsts[at],
        own_bounds,
      )
      prove job.is_arranged(at, part, exchanged[starts[at]..starts[at + 1]])
    },
  )

  proof regions_end(job, values, exchanged, starts)
}

// The region for the buckets from `first` up to `end`.
fn region<T: Sortable, C: Sortable>(
  model: Model,
  bounds: [Int],
  workers: [Fragments<T, C>],
  size: BlockSize,
  first: Size,
  end: Size,
) -> Region {
  claim is_region(result, model, bounds, size, first, blocks_between(workers, first, end))

  start = bounds[first] / size
  count = workers.sum(worker => worker.count_blocks(first, end))
  Region { first_key: model.first_key(first), span: Span { start, end: start + count } }
}

// A bucket's first block may hang over its start, into the buckets before it. Going from last to
// first moves each overhang away before those buckets need the room.
fn fill_edges<T: Sortable, C: Sortable>(
  edit values: [T],
  edit companions: [C],
  bounds: [Int],
  workers: [Fragments<T, C>],
  size: BlockSize,
) {
  proved require bounds.size > 0,
    bounds[0] == 0,
    bounds[bounds.size - 1] == values.size,
    never_fall(bounds)
  proved require every bucket in 0..bounds.size - 1 {
    edges_of(bounds, workers, size, bucket).can_be_filled()
  }

  claim every bucket in 0..bounds.size - 1 {
    edges_of(bounds, workers, size, bucket).are_filled(keys_of(values), keys_of(old values))
  }

  for bucket in reverse 0..bounds.size - 1 {
    invariant every at in 0..bounds[bucket] { identical(values[at], old values[at]) }
    invariant every later in bucket..bounds.size - 1 {
      edges_of(bounds, workers, size, later).are_filled(keys_of(values), keys_of(old values))
    }

    spec before = keys_of(values)
    fill_edges_of(bucket, edit values, edit companions, bounds, workers, size)
    prove every other in bucket..bounds.size - 1 {
      edges_of(bounds, workers, size, other).are_filled(keys_of(values), keys_of(old values))
    } by {
      edges = edges_of(bounds, workers, size, other)
      if other == bucket {
        still_filled(edges, keys_of(values), keys_of(old values), keys_of(values), before)
      } else {
        still_filled(edges, keys_of(values), keys_of(old values), before, keys_of(old values))
      }
    }
  }
}

inline fn fill_edges_of<T: Sortable, C: Sortable>(
  bucket: Size,
  edit values: [T],
  edit companions: [C],
  bounds: [Int],
  workers: [Fragments<T, C>],
  size: BlockSize,
) {
  spec edges = edges_of(bounds, workers, size, bucket)

  proved require bucket + 1 < bounds.size, edges.can_be_filled(), edges.end <= values.size
  claim is_same_outside(values, old values, edges.start, edges.end)
  claim edges.are_filled(keys_of(values), keys_of(old values))

  start = bounds[bucket]
  var end = bounds[bucket + 1]
  for at, fragments in workers {
    invariant end == edges.end - left_over(workers[..at], bucket).size
      and is_same_outside(values, old values, end, edges.end)

    spec later = keys_of(values)[end..edges.end]
    leftovers = fragments.leftovers(bucket)
    values[end - leftovers.size..end].copy_from(leftovers)
    if is_carried<C>() {
      companions[end - leftovers.size..end].copy_from(fragments.leftover_companions(bucket))
    }

    end -= leftovers.size
    prove keys_of(values)[end..edges.end] == keys_of(leftovers) + later
  }

  spec last_ones = keys_of(values)[end..edges.end]
  overhang = start % size
  if start < end {
    values.copy_items(start - overhang, end - overhang, overhang)
    if is_carried<C>() {
      companions.copy_items(start - overhang, end - overhang, overhang)
    }
  }

  proof moving_an_overhang(edges, keys_of(values), keys_of(old values), last_ones)
}
