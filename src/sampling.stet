// Draws the sorted sample of keys that a round's model is fitted to.
import random
import ./fallback
import ./keys { Sortable, is_in_order }
import ./model { BucketLimit }
import ./plan { Plan, samples_per_bucket }

// The first round's sample, which the caller may have enlarged.
pub fn draw_first<T: Sortable>(values: [T], plan: Plan) -> List<u64> {
  require values.size > 0

  if plan.extra_samples == 0 { return draw(values, plan.bucket_limit) }

  var sample = List.filled(min(plan.sample_size(), values.size), u64(0))
  fill_large(values, edit sample)
  sample
}

// The sort's own sample, for a round of at most this many buckets.
pub fn draw<T: Sortable>(values: [T], bucket_limit: BucketLimit) -> List<u64> {
  require values.size > 0

  var sample = List.filled(min(samples_per_bucket * bucket_limit, values.size), u64(0))
  fill(values, edit sample)
  sample
}

// Fills `sample` with sorted keys, one from a random place in each equal stretch of the values.
// Evenly spaced picks could fall in step with periodic data. The seed is fixed, so that reports
// repeat.
fn fill<T: Sortable>(values: [T], edit sample: [u64]) {
  require 0 < sample.size <= values.size
  claim is_in_order(sample)

  var rng = random.new(values.size)
  stretch = values.size / sample.size
  for at, edit key in sample { key = values[at * stretch + rng.below(stretch)].key() }
  fallback.sort_alone(edit sample)
}

// The same, for a sample so large that equal stretches would leave out much of the array's end.
// These stretches cover it all. Their lengths are rounded up or down at random, since a pattern of
// long and short ones could also fall in step with the data.
fn fill_large<T: Sortable>(values: [T], edit sample: [u64]) {
  require 0 < sample.size <= values.size
  claim is_in_order(sample)

  var rng = random.new(values.size), start = 0
  for at in 0..sample.size {
    stretches_left = sample.size - at
    stretch = (values.size - start + rng.below(stretches_left)) / stretches_left
    sample[at] = values[start + rng.below(stretch)].key()
    start += stretch
  }

  fallback.sort_alone(edit sample)
}
