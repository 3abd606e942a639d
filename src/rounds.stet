// Sorts by prediction: splits the values into buckets, and then decides what each bucket needs,
// which may be another round.
import ./cuts { is_cut, is_divided }
import ./fallback
import ./finish { Finisher }
import ./fragments { Fragments }
import ./keys { Sortable, is_in_order }
import ./plan { Plan, max_rounds }
import ./rows { Row, are_paired, carried, rows_in, rows_of }
import ./sampling
import ./split { Split, split }
import ./tally { Tally }
import ./team { team_size }

// After the first round, each worker splits its own buckets, as a team of one.
pub type Worker<T: Sortable, C: Sortable> {
  plan: Plan,
  fragments: [Fragments<T, C>; 1],
  finisher: Finisher,
  pub readonly tally: Tally = Tally {},
}

// The fragments are made first and by themselves, since the first round needs nothing else.
pub fn new_fragments<T: Sortable, C: Sortable>(
  values: [T],
  companions: [C],
  plan: Plan,
) -> Fragments<T, C> {
  Fragments.new(plan.bucket_limit, plan.space(), values, companions)
}

pub fn Worker.new(take fragments: Fragments<T, C>, plan: Plan) -> Worker<T, C> {
  Worker { plan, fragments: [fragments], finisher: Finisher.new(plan.capacity) }
}

pub spec fn is_sorted_form<T: Sortable>(after: [T], before: [T], counts: Tally) -> Bool {
  is_in_order(after) and is_permutation(after, before) and counts.total() == after.size
}

// Returns the first round, and how the values reached their places.
pub fn sort<T: Sortable, C: Sortable>(
  edit values: [T],
  edit companions: [C],
  sample: [u64],
  plan: Plan,
) -> (Split, Tally) {
  require values.size > 0
  proved require is_in_order(sample)
  claim is_sorted_form(values, old values, result.1) and result.0.sample_size == sample.size
  claim is_permutation(rows_of(values, companions), rows_of(old values, old companions))

  var fragments = List.filled_by(plan.workers, _ => new_fragments(values, companions, plan))
  round = split(edit values, edit companions, sample, edit fragments, plan.bucket_limit)

  var workers = List<Worker<T, C>>()
  for one in take fragments { workers.push(Worker.new(one, plan)) }

  prove workers.size == plan.workers and every worker in workers { worker.tally.total() == 0 }
  if plan.workers == 1 {
    workers[0].sort_buckets(edit values, edit companions, round, 0, round.shares.size)
  } else {
    sort_as_team(edit workers, edit values, edit companions, round)
  }

  (round, tally.sum(workers.map(worker => worker.tally)))
}

fn sort_as_team<T: Sortable, C: Sortable>(
  edit workers: [Worker<T, C>],
  edit values: [T],
  edit companions: [C],
  round: Split,
) {
  require are_paired(values, companions)
  proved require is_divided(values, round.bounds),
    every worker in workers { worker.tally.total() == 0 }
  claim is_in_order(values) and is_permutation(values, old values)
  claim is_permutation(rows_of(values, companions), rows_of(old values, old companions))
  claim workers.sum(worker => worker.tally.total()) == values.size

  firsts = team.divide(round.bounds)
  starts = firsts.map(first => round.bounds[first])
  prove is_divided(values, starts)

  team.each_part(
    edit workers,
    edit values,
    edit companions,
    starts,
    (at, edit worker, edit part, edit with_part) => {
      worker.sort_buckets(edit part, edit with_part, round, firsts[at], firsts[at + 1])
    },
  )

  prove every at in 0..team_size { workers[at].tally.total() == starts[at + 1] - starts[at] }
  proof sorting_every_part(values, companions, old values, old companions, starts)
}

// It's opaque so that the prover carries it whole out of the workers' closures.
spec fn is_sorted_part<T: Sortable>(after: [T], before: [T], now: [Row], was: [Row]) -> Bool {
  opaque

  is_in_order(after) and is_permutation(after, before) and is_permutation(now, was)
}

proof fn sorting_every_part<T: Sortable, C: Sortable>(
  after: [T],
  with_after: [C],
  before: [T],
  with_before: [C],
  bounds: [Int],
) {
  require after.size == before.size, is_divided(before, bounds)
  require rows.match_up(after, with_after), rows.match_up(before, with_before)
  require every at in 0..bounds.size - 1 {
    (start, end) = (bounds[at], bounds[at + 1])
    (now, was) = (rows_in(after, with_after, start, end), rows_in(before, with_before, start, end))
    is_sorted_part(after[start..end], before[start..end], now, was)
  }

  claim is_sorted_part(after, before, rows_of(after, with_after), rows_of(before, with_before))

  cuts.sorting_every_part(after, before, bounds)
  rows.reordering_every_part(after, with_after, before, with_before, bounds)
}

// allow(deep-input): it goes no deeper than max_rounds.
fn Worker.sort_buckets(
  edit self,
  edit values: [T],
  edit companions: [C],
  round: Split,
  first: Size,
  end: Size,
  rounds_left: Size = max_rounds - 1,
) {
  require are_paired(values, companions)
  proved require round.has_buckets(values, first, end)
  decreases (rounds_left, 1)
  claim is_sorted_part(
    values,
    old values,
    rows_of(values, companions),
    rows_of(old values, old companions),
  )
  claim @tally.total() == (old @tally).total() + values.size

  start = round.bounds[first]
  for at in first..end {
    invariant cuts.is_no_less_sorted(values, old values)
    invariant every done in 0..=round.bounds[at] - start { is_cut(values, done) }

    (from, to) = (round.bounds[at] - start, round.bounds[at + 1] - start)
    if from == to { continue }

    spec (before, with_before) = (values, companions)
    @sort_bucket(
      edit values[from..to],
      edit companions[carried<C>(from)..carried<C>(to)],
      round.is_overfull(at),
      rounds_left,
    )
    proof cuts.sorting_a_part(values, before, from, to)
    proof rows.reordering_a_part(values, companions, before, with_before, from, to)
  }
}

// allow(deep-input): it goes no deeper than max_rounds.
pub fn Worker.sort_bucket(
  edit self,
  edit bucket: [T],
  edit companions: [C],
  is_overfull: Bool,
  rounds_left: Size = max_rounds - 1,
) {
  decreases (rounds_left, 0)
  claim is_in_order(bucket) and is_permutation(bucket, old bucket)
  claim is_permutation(rows_of(bucket, companions), rows_of(old bucket, old companions))
  claim @tally.total() == (old @tally).total() + bucket.size

  // An overfull bucket that needs sorting goes to the fallback, and is counted there.
  claim if is_overfull and not is_in_order(old bucket) {
    @tally == Tally { ..old @tally, fallback: @tally.fallback }
  }

  if tally.is_presorted_part(bucket) {
    tally.count_part(edit @tally, bucket, :presorted)
  } else if is_overfull {
    fallback.sort(edit bucket, edit companions)
    @tally.fallback += bucket.size
  } else if bucket.size <= @plan.capacity {
    edit own = @fragments[0]
    @finisher.sort(
      edit bucket,
      edit companions,
      edit own.space,
      edit own.companion_space,
      edit @tally,
    )
  } else if rounds_left > 0 {
    limit = @plan.buckets_for(bucket.size)
    inner =
      split(edit bucket, edit companions, sampling.draw(bucket, limit), edit @fragments, limit)
    @sort_buckets(edit bucket, edit companions, inner, 0, inner.shares.size, rounds_left - 1)
  } else {
    fallback.sort(edit bucket, edit companions)
    tally.count_part(edit @tally, bucket, :fallback)
  }
}
