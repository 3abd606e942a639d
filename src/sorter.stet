// Puts the parts together: fits a model, distributes the values, and decides what each bucket
// needs.
import ./distribute { Distributor }
import ./fallback
import ./finish { Finisher, crowd_limit }
import ./fit
import ./keys { Sortable }
import ./model { Model }
import ./plan { Plan, samples_per_bucket }
import ./tally { Tally }

// A bucket is overfull if it has over this many times what was predicted.
const overfull_factor = 8.0

// Three rounds are enough for trillions of values. The limit keeps the time that prediction can
// waste linear, whatever the input.
const max_rounds = 3

type Sorter<T: Sortable> {
  plan: Plan,
  sample: List<u64>,
  distributor: Distributor<T>,
  finisher: Finisher,
  tally: Tally = Tally {},
}

// One round's buckets: where they ended up, and the share of the values predicted for each.
data Split { bounds: List<Size>, shares: List<F64> }

pub fn sort<T: Sortable>(edit values: [T], plan: Plan) -> Tally {
  var sorter = Sorter<T> {
    plan,
    sample: List.filled(samples_per_bucket * plan.bucket_limit, 0),
    distributor: Distributor.new(plan.bucket_limit, plan.fragment_size),
    finisher: Finisher.new(plan.capacity),
  }

  split = sorter.split(edit values)
  sorter.sort_buckets(edit values, split, max_rounds - 1)
  sorter.tally
}

fn Sorter.split(edit self, edit values: [T]) -> Split {
  require values.size > 0

  bucket_limit = @plan.buckets_for(values.size)
  edit sample = @sample[..min(samples_per_bucket * bucket_limit, values.size)]
  fit.draw_sample(values, edit sample)
  model = Model.fit(sample, bucket_limit)
  Split { bounds: @distributor.distribute(edit values, model), shares: model.shares }
}

fn Sorter.sort_buckets(edit self, edit values: [T], split: Split, rounds_left: Size) {
  (size, bucket_limit) = (values.size, @plan.buckets_for(values.size))
  for at, share in split.shares {
    edit bucket = values[split.bounds[at]..split.bounds[at + 1]]
    if bucket.is_empty() { continue }

    if bucket.size > crowd_limit and keys.is_sorted(bucket) {
      @tally.add_sorted(bucket)
    } else if is_overfull(F64(bucket.size) / F64(size), share, bucket_limit) {
      @fall_back(edit bucket)
    } else if bucket.size <= @plan.capacity {
      @finisher.sort(edit bucket, edit @tally)
    } else if rounds_left > 0 {
      inner = @split(edit bucket)
      @sort_buckets(edit bucket, inner, rounds_left - 1)
    } else {
      @fall_back(edit bucket)
    }
  }
}

// Compares shares of a round's values. A bucket that was predicted to be nearly empty, as those for
// outliers are, is judged as an average one, since a few strays cost nothing.
fn is_overfull(actual: F64, predicted: F64, bucket_limit: Int) -> Bool {
  actual > overfull_factor * predicted.max_ignoring_nan(1.0 / F64(bucket_limit))
}

fn Sorter.fall_back(edit self, edit bucket: [T]) {
  fallback.sort(edit bucket)
  @tally.fallback += bucket.size
}
