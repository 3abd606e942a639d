// Inputs that are built to make a sort as slow as possible.
import random
import ./fallback
import ./finish { crowd_limit }
import ./model { BucketLimit }
import ./plan { max_rounds }
import ./rounds { new_fragments }
import ./split { Split, split }

pub type Trap =
  | bad_pivots
  | overfull_with_bad_pivots
  | wasted_rounds
  | nested_clusters
  | nearly_crowds
  | rare_repeats
  | missed_repeats

// While an input is being built, each value's low bits are the position that it started at.
const position_bits = 24

pub fn Trap.input(self, size: Size, plan: Plan) -> List<u64> {
  require size <= 1 << position_bits

  var rng = random.new(1)
  match self {
    :bad_pivots => fallback.worst_order(size)
    :overfull_with_bad_pivots => overfull_with_bad_pivots(size, plan)
    :wasted_rounds => wasted_rounds(size, plan)
    :nested_clusters => List.filled_by(size, _ => rng.next() & 0x8040_2010_0804_0fff)
    :nearly_crowds =>
      List.filled_by(size, at => u64((((size - at) / crowd_limit) << 30) + size - at))
    :rare_repeats => List.filled_by(size, _ => u64(rng.below(90).pow(9)))
    :missed_repeats => {
      var values = List.filled_by(size, _ => rng.next() >> rng.below(40))
      for at in sampled_positions(size, plan.bucket_limit) { values[at] = at % 3 }
      values
    }
  }
}

fn sampled_positions(size: Size, bucket_limit: BucketLimit) -> List<u64> {
  sampling.draw(List.filled_by(size, at => u64(at)), bucket_limit)
}

fn split_once(edit values: [u64], plan: Plan, workers: Size, limit: BucketLimit) -> Split {
  var blanks = no_companions
  var fragments = List.filled(workers, new_fragments(values, blanks, plan))
  split(edit values, edit blanks, sampling.draw(values, limit), edit fragments, limit)
}

fn position_of(value: u64) -> Size { Int(value % (1 << position_bits)) }

// All that the sample misses goes to the last bucket, and arrives in the fallback's worst order.
fn overfull_with_bad_pivots(size: Size, plan: Plan) -> List<u64> {
  large = u64(1) << 63
  var input = List.filled_by(size, at => large + u64(at))
  for at in sampled_positions(size, plan.bucket_limit) { input[at] = (at * at) << 14 }

  var moved = copy input
  _ = split_once(edit moved, plan, plan.workers, plan.bucket_limit)
  moved.retain(value => value >= large)
  for at, rank in fallback.worst_order(moved.size) {
    input[position_of(moved[at])] = large + (rank << 32)
  }

  input
}

fn wasted_rounds(size: Size, plan: Plan) -> List<u64> {
  var rng = random.new(1), was_sampled = List.filled(size, false)
  var values = List.filled_by(size, at => (rng.next() <<% position_bits) + u64(at))
  squeeze(edit values, edit was_sampled, plan, max_rounds)
  values.sorted_by(position_of)
}

// Squeezes all that no round has sampled into a fifth of the range, so that its buckets are too
// large for the cache, but seldom overfull. Then does the same within each of those.
fn squeeze(edit values: [u64], edit was_sampled: [Bool], plan: Plan, rounds: Size) {
  (workers, limit) = if rounds == max_rounds {
    (plan.workers, plan.bucket_limit)
  } else {
    (1, plan.buckets_for(values.size))
  }

  for at in sampled_positions(values.size, limit) { was_sampled[position_of(values[at])] = true }

  least = ((values.min() else return) >> position_bits) + 1
  for edit value in values {
    height = value >> position_bits
    if height > least and not was_sampled[position_of(value)] {
      value -= ((height - least) * 4 / 5) << position_bits
    }
  }

  bounds = split_once(edit values, plan, workers, limit).bounds
  for at in 1..bounds.size {
    edit bucket = values[bounds[at - 1]..bounds[at]]
    if rounds > 1 and bucket.size > plan.capacity {
      squeeze(edit bucket, edit was_sampled, plan, rounds - 1)
    }
  }
}
