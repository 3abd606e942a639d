// Puts the parts together: fits a model, distributes the values, and decides what each bucket
// needs.
import ./distribute
import ./fragments { Fragments }
import ./fallback
import ./finish { Finisher, crowd_limit }
import ./fit
import ./keys { Sortable }
import ./model { Model }
import ./plan { Plan, max_rounds, samples_per_bucket }
import ./report { Prediction, Report }
import ./tally { Tally, count_sorted }

// A bucket is overfull if it has over this many times what was predicted.
const overfull_factor = 8.0

type Sorter<T: Sortable> {
  plan: Plan,
  sample: List<u64>,
  fragments: Fragments<T>,
  finisher: Finisher,
  tally: Tally = Tally {},
}

// One round's buckets: where they ended up, and the share of the values predicted for each.
data Split {
  bounds: List<Int>,
  shares: List<F64>,
  bucket_limit: Size,
  sample_size: Size,
  segments: Size,
}

pub fn sort<T: Sortable>(edit values: [T], plan: Plan) -> Report {
  require values.size > 0

  var sorter = Sorter<T> {
    plan,
    sample: List.filled(samples_per_bucket * plan.bucket_limit, 0),
    fragments: Fragments.new(plan.bucket_limit, plan.space()),
    finisher: Finisher.new(plan.capacity),
  }

  split = sorter.split(edit values)
  sorter.sort_buckets(edit values, split, max_rounds - 1)
  Report {
    size: values.size,
    tally: sorter.tally,
    prediction: split.prediction(),
    scratch_bytes: plan.scratch_bytes(T.bytes),
  }
}

fn Sorter.split(edit self, edit values: [T]) -> Split {
  require values.size > 0

  bucket_limit = @plan.buckets_for(values.size)
  edit sample = @sample[..min(samples_per_bucket * bucket_limit, values.size)]
  fit.draw_sample(values, edit sample)
  model = Model.fit(sample, bucket_limit)
  Split {
    bounds: distribute.distribute(
      edit values,
      model,
      edit @fragments,
      @plan.block_size(bucket_limit),
    ),
    bucket_limit,
    sample_size: sample.size,
    segments: model.segment_count,
    shares: model.shares,
  }
}

// allow(deep-input): it goes no deeper than max_rounds.
fn Sorter.sort_buckets(edit self, edit values: [T], split: Split, rounds_left: Size) {
  decreases rounds_left

  for at in 0..split.shares.size {
    edit bucket = values[split.bounds[at]..split.bounds[at + 1]]
    if bucket.is_empty() { continue }

    if bucket.size > crowd_limit and keys.is_sorted(bucket) {
      count_sorted(edit @tally, bucket)
    } else if split.is_overfull(at) {
      @fall_back(edit bucket)
    } else if bucket.size <= @plan.capacity {
      @finisher.sort(edit bucket, edit @fragments.space, edit @tally)
    } else if rounds_left > 0 {
      inner = @split(edit bucket)
      @sort_buckets(edit bucket, inner, rounds_left - 1)
    } else {
      @fall_back(edit bucket)
    }
  }
}

fn Sorter.fall_back(edit self, edit bucket: [T]) {
  fallback.sort(edit bucket)
  @tally.fallback += bucket.size
}

fn Split.actual_share(self, bucket: Size) -> F64 {
  F64(@bounds[bucket + 1] - @bounds[bucket]) / F64(@bounds[@bounds.size - 1])
}

// A bucket that was predicted to be nearly empty, as those for outliers are, is judged as an
// average one, since a few strays cost nothing.
fn Split.is_overfull(self, bucket: Size) -> Bool {
  predicted = @shares[bucket].max_ignoring_nan(1.0 / F64(@bucket_limit))
  @actual_share(bucket) > overfull_factor * predicted
}

fn Split.prediction(self) -> Prediction {
  var error = 0.0, overfull_buckets: Size = 0
  for bucket, predicted in @shares {
    error += (@actual_share(bucket) - predicted).max_ignoring_nan(0.0)
    if @is_overfull(bucket) { overfull_buckets += 1 }
  }

  Prediction {
    sample_size: @sample_size,
    segments: @segments,
    buckets: @shares.size,
    error,
    overfull_buckets,
  }
}
