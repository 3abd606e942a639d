// Puts the parts together: fits a model, distributes the values, and decides what each bucket
// needs.
import parallel
import ./cuts { is_cut, is_divided }
import ./fallback
import ./finish { Finisher, crowd_limit }
import ./fragments { Fragments }
import ./keys { Sortable, is_in_order }
import ./model { BucketLimit, Model }
import ./plan { Plan, max_rounds }
import ./repeats { Scale }
import ./report { Prediction, Report }
import ./rows { Row, are_paired, carried, no_companions, rows_in, rows_of }
import ./sampling
import ./split { Split, split }
import ./tally { Tally }
import ./team { team_size }
import ./ties

// After the first round, each worker splits its own buckets, as a team of one.
type Worker<T: Sortable, C: Sortable> {
  fragments: [Fragments<T, C>; 1],
  finisher: Finisher,
  tally: Tally = Tally {},
}

pub fn sort<T: Sortable>(edit values: [T], plan: Plan) -> Report {
  require values.size > 0
  claim is_sorted_form(values, old values, result.tally) and result.size == values.size
  claim result.scratch_bytes == plan.scratch_bytes(T.bytes)
  claim result.prediction?.sample_size == min(plan.sample_size(), values.size)

  sample = sampling.draw_first(values, plan)

  // Copies are counted in u32s, and written again from their keys.
  (round, counts) = if T.predsort_built_in
      and values.size <= u32.max_value()
      and repeats.fit_scale<T>(sample, plan.repeat_slots(T.bytes)) is some(scale) {
    sort_by_counting(edit values, sample, scale, plan)
  } else {
    var companions = no_companions
    sort_by_splitting(edit values, edit companions, sample, plan)
  }

  round.report(values.size, counts, plan.scratch_bytes(T.bytes))
}

// Repeats can't be counted here, since each copy has a companion of its own.
pub fn sort_rows<T: Sortable, C: Sortable>(
  edit values: [T],
  edit companions: [C],
  plan: Plan,
) -> Report {
  require values.size > 0, companions.size == values.size
  claim is_sorted_form(values, old values, result.tally) and result.size == values.size
  claim ties.are_sorted(values, companions)
  claim is_permutation(rows_of(values, companions), rows_of(old values, old companions))
  claim result.scratch_bytes == plan.scratch_bytes(T.bytes + C.bytes)
  claim result.prediction?.sample_size == min(plan.sample_size(), values.size)

  (round, counts) =
    sort_by_splitting(edit values, edit companions, sampling.draw_first(values, plan), plan)
  sort_ties(edit values, edit companions, plan)
  round.report(values.size, counts, plan.scratch_bytes(T.bytes + C.bytes))
}

// Sorts the companions of equal values. Under the rows' own plan, it takes less scratch than
// sorting the values did, and can reuse the memory that they freed.
pub fn sort_ties<T: Sortable, C: Sortable>(edit values: [T], edit companions: [C], plan: Plan) {
  require values.size > 0, companions.size == values.size
  proved require is_in_order(values)
  claim identical(values, old values) and ties.are_sorted(values, companions)
  claim is_permutation(rows_of(values, companions), rows_of(values, old companions))

  if T.predsort_built_in {
    var workers = List.filled_by(plan.workers, _ => Worker.new(plan, companions, no_companions))
    share_ties(edit workers, edit values, edit companions, (edit worker, edit tied, edit _) => {
      var blanks = no_companions
      worker.sort_tie(edit tied, edit blanks, plan)
    })
  } else {
    var workers = List.filled_by(plan.workers, _ => Worker.new(plan, companions, values))
    share_ties(
      edit workers,
      edit values,
      edit companions,
      (edit worker, edit tied, edit equals) => { worker.sort_tie(edit tied, edit equals, plan) },
    )
  }
}

// The same for rows that are too few for a plan. It takes no scratch.
pub fn sort_few_ties<T: Sortable, C: Sortable>(edit values: [T], edit companions: [C]) {
  claim identical(values, old values) and ties.are_sorted(values, companions)
  claim is_permutation(rows_of(values, companions), rows_of(values, old companions))

  ties.sort_each(edit values, edit companions, (edit tied, edit equals) => {
    if T.predsort_built_in {
      fallback.sort_alone(edit tied)
    } else {
      spec (before, with_before) = (tied, equals)
      fallback.sort(edit tied, edit equals)
      proof rows.same_rows_have_the_same_companions(tied, equals, before, with_before)
    }
  })
}

// Has one of the workers call `sort_tie` with each tie's companions and values.
fn share_ties<W: Owned, T: Sortable, C: Sortable>(
  edit workers: [W],
  edit values: [T],
  edit companions: [C],
  sort_tie: pure fn(edit W, edit [C], edit [T]),
) {
  require values.size > 0, companions.size == values.size
  proved require is_in_order(values)
  claim identical(values, old values) and ties.are_sorted(values, companions)
  claim is_permutation(rows_of(values, companions), rows_of(values, old companions))

  if workers.size == 1 {
    return ties.sort_each(edit values, edit companions, (edit tied, edit equals) => {
      sort_tie(edit workers[0], edit tied, edit equals)
    })
  }

  starts = ties.divide(values)
  team.each_part(
    edit workers,
    edit values,
    edit companions,
    starts,
    (_, edit worker, edit part, edit with_part) => {
      ties.sort_each(edit part, edit with_part, (edit tied, edit equals) => {
        sort_tie(edit worker, edit tied, edit equals)
      })
    },
  )

  prove identical(values, old values)
  proof ties.sorting_every_part(values, companions, starts)
  proof rows.reordering_every_part(values, companions, values, old companions, starts)
}

fn Worker.new(plan: Plan, values: [T], companions: [C]) -> Worker<T, C> {
  Worker {
    fragments: [Fragments.new(plan.bucket_limit, plan.space(), values, companions)],
    finisher: Finisher.new(plan.capacity),
  }
}

// A tie's companions are sorted as a bucket of values would be. The worker's tally is ignored.
fn Worker.sort_tie(edit self, edit tied: [T], edit with_tied: [C], plan: Plan) {
  require are_paired(tied, with_tied)
  claim is_in_order(tied) and is_permutation(tied, old tied)
  claim C.predsort_blank or is_permutation(with_tied, old with_tied)
  claim is_permutation(rows_of(tied, with_tied), rows_of(old tied, old with_tied))

  if tied.size <= crowd_limit {
    fallback.sort(edit tied, edit with_tied)
  } else {
    @sort_bucket(edit tied, edit with_tied, false, plan, max_rounds - 1)
  }

  proof rows.same_rows_have_the_same_companions(tied, with_tied, old tied, old with_tied)
}

spec fn is_sorted_form<T: Sortable>(after: [T], before: [T], counts: Tally) -> Bool {
  is_in_order(after) and is_permutation(after, before) and counts.total() == after.size
}

// The model's buckets aren't needed here, but they're measured afterward for the report.
fn sort_by_counting<T: Sortable>(
  edit values: [T],
  sample: [u64],
  scale: Scale,
  plan: Plan,
) -> (Split, Tally) {
  proved require is_in_order(sample)
  claim is_sorted_form(values, old values, result.1) and result.0.sample_size == sample.size

  counted = repeats.take_out(edit values, scale, plan.workers)
  spec unsorted = values[..counted.uncounted]
  var rest = sort_uncounted(edit values[..counted.uncounted], plan.for_uncounted())
  spec sorted = values[..counted.uncounted]
  merged = counted.put_back(edit values)
  tally.recount_as_repeated(edit rest, merged.strays)
  counts = tally.sum([rest, merged.written])
  proof repeats.make_up_the_same(counted, sorted, values, unsorted, old values)

  model = Model.fit(sample, plan.bucket_limit)
  ends = parallel.map(model.lasts, last => values.partition_point(value => value.key() <= last))
  (Split.new(model, [0] + ends, sample, plan.bucket_limit), counts)
}

fn sort_uncounted<T: Sortable>(edit values: [T], plan: Plan) -> Tally {
  claim is_sorted_form(values, old values, result)

  var counts = Tally {}
  if tally.is_presorted_part(values) {
    tally.count_part(edit counts, values, :presorted)
  } else if values.size > 0 {
    var companions = no_companions
    (_, counts) = sort_by_splitting(
      edit values,
      edit companions,
      sampling.draw(values, plan.bucket_limit),
      plan,
    )
  }

  counts
}

fn sort_by_splitting<T: Sortable, C: Sortable>(
  edit values: [T],
  edit companions: [C],
  sample: [u64],
  plan: Plan,
) -> (Split, Tally) {
  require values.size > 0
  proved require is_in_order(sample)
  claim is_sorted_form(values, old values, result.1) and result.0.sample_size == sample.size
  claim is_permutation(rows_of(values, companions), rows_of(old values, old companions))

  var fragments = List.filled_by(
    plan.workers,
    _ => Fragments<T, C>.new(plan.bucket_limit, plan.space(), values, companions),
  )
  round = split(edit values, edit companions, sample, edit fragments, plan.bucket_limit)

  var workers = List<Worker<T, C>>()
  for one in take fragments {
    workers.push(Worker { fragments: [one], finisher: Finisher.new(plan.capacity) })
  }

  prove workers.size == plan.workers and every worker in workers { worker.tally.total() == 0 }
  if plan.workers == 1 {
    workers[0].sort_buckets(
      edit values,
      edit companions,
      round,
      0,
      round.shares.size,
      plan,
      max_rounds - 1,
    )
  } else {
    sort_as_team(edit workers, edit values, edit companions, round, plan)
  }

  (round, tally.sum(workers.map(worker => worker.tally)))
}

fn sort_as_team<T: Sortable, C: Sortable>(
  edit workers: [Worker<T, C>],
  edit values: [T],
  edit companions: [C],
  round: Split,
  plan: Plan,
) {
  require are_paired(values, companions)
  proved require is_divided(values, round.bounds),
    every worker in workers { worker.tally.total() == 0 }
  claim is_in_order(values) and is_permutation(values, old values)
  claim is_permutation(rows_of(values, companions), rows_of(old values, old companions))
  claim workers.sum(worker => worker.tally.total()) == values.size

  firsts = team.divide(round.bounds)
  starts = firsts.map(first => round.bounds[first])
  prove is_divided(values, starts)

  team.each_part(
    edit workers,
    edit values,
    edit companions,
    starts,
    (at, edit worker, edit part, edit with_part) => {
      worker.sort_buckets(
        edit part,
        edit with_part,
        round,
        firsts[at],
        firsts[at + 1],
        plan,
        max_rounds - 1,
      )
    },
  )

  prove every at in 0..team_size { workers[at].tally.total() == starts[at + 1] - starts[at] }
  proof sorting_every_part(values, companions, old values, old companions, starts)
}

// It's opaque so that the prover carries it whole out of the workers' closures.
spec fn is_sorted_part<T: Sortable>(after: [T], before: [T], now: [Row], was: [Row]) -> Bool {
  opaque

  is_in_order(after) and is_permutation(after, before) and is_permutation(now, was)
}

proof fn sorting_every_part<T: Sortable, C: Sortable>(
  after: [T],
  with_after: [C],
  before: [T],
  with_before: [C],
  bounds: [Int],
) {
  require after.size == before.size, is_divided(before, bounds)
  require rows.match_up(after, with_after), rows.match_up(before, with_before)
  require every at in 0..bounds.size - 1 {
    (start, end) = (bounds[at], bounds[at + 1])
    (now, was) = (rows_in(after, with_after, start, end), rows_in(before, with_before, start, end))
    is_sorted_part(after[start..end], before[start..end], now, was)
  }

  claim is_sorted_part(after, before, rows_of(after, with_after), rows_of(before, with_before))

  cuts.sorting_every_part(after, before, bounds)
  rows.reordering_every_part(after, with_after, before, with_before, bounds)
}

// allow(deep-input): it goes no deeper than max_rounds.
fn Worker.sort_buckets(
  edit self,
  edit values: [T],
  edit companions: [C],
  round: Split,
  first: Size,
  end: Size,
  plan: Plan,
  rounds_left: Size,
) {
  require are_paired(values, companions)
  proved require round.has_buckets(values, first, end)
  decreases (rounds_left, 1)
  claim is_sorted_part(
    values,
    old values,
    rows_of(values, companions),
    rows_of(old values, old companions),
  )
  claim @tally.total() == (old @tally).total() + values.size

  start = round.bounds[first]
  for at in first..end {
    invariant cuts.is_no_less_sorted(values, old values)
    invariant every done in 0..=round.bounds[at] - start { is_cut(values, done) }

    (from, to) = (round.bounds[at] - start, round.bounds[at + 1] - start)
    if from == to { continue }

    spec (before, with_before) = (values, companions)
    @sort_bucket(
      edit values[from..to],
      edit companions[carried<C>(from)..carried<C>(to)],
      round.is_overfull(at),
      plan,
      rounds_left,
    )
    proof cuts.sorting_a_part(values, before, from, to)
    proof rows.reordering_a_part(values, companions, before, with_before, from, to)
  }
}

// allow(deep-input): it goes no deeper than max_rounds.
fn Worker.sort_bucket(
  edit self,
  edit bucket: [T],
  edit companions: [C],
  is_overfull: Bool,
  plan: Plan,
  rounds_left: Size,
) {
  decreases (rounds_left, 0)
  claim is_in_order(bucket) and is_permutation(bucket, old bucket)
  claim is_permutation(rows_of(bucket, companions), rows_of(old bucket, old companions))
  claim @tally.total() == (old @tally).total() + bucket.size

  // An overfull bucket that needs sorting goes to the fallback, and is counted there.
  claim if is_overfull and not is_in_order(old bucket) {
    @tally == Tally { ..old @tally, fallback: @tally.fallback }
  }

  if tally.is_presorted_part(bucket) {
    tally.count_part(edit @tally, bucket, :presorted)
  } else if is_overfull {
    fallback.sort(edit bucket, edit companions)
    @tally.fallback += bucket.size
  } else if bucket.size <= plan.capacity {
    edit own = @fragments[0]
    @finisher.sort(
      edit bucket,
      edit companions,
      edit own.space,
      edit own.companion_space,
      edit @tally,
    )
  } else if rounds_left > 0 {
    limit = plan.buckets_for(bucket.size)
    inner =
      split(edit bucket, edit companions, sampling.draw(bucket, limit), edit @fragments, limit)
    @sort_buckets(edit bucket, edit companions, inner, 0, inner.shares.size, plan, rounds_left - 1)
  } else {
    fallback.sort(edit bucket, edit companions)
    tally.count_part(edit @tally, bucket, :fallback)
  }
}
