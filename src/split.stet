// One round's split of the values into buckets, and how well its model predicted their sizes.
import ./cuts { is_cut, is_divided }
import ./distribute
import ./fragments { Fragments }
import ./keys { Sortable, is_in_order }
import ./model { BucketLimit, Model }
import ./report { Prediction, Report }
import ./rows { rows_of }
import ./tally { Tally }

// A bucket is overfull if it has over this many times what was predicted.
const overfull_factor = 8.0

// One round's buckets: where they ended up, and the share of the values predicted for each.
pub data Split {
  bounds: List<Int>,
  shares: List<F64>,
  bucket_limit: Size,
  sample_size: Size,
  segments: Size,
}

// Fits a model to the sample, and moves each row to the bucket that it chooses.
pub fn split<T: Sortable, C: Sortable>(
  edit values: [T],
  edit companions: [C],
  sample: [u64],
  edit fragments: [Fragments<T, C>],
  bucket_limit: BucketLimit,
) -> Split {
  proved require is_in_order(sample)
  claim is_permutation(values, old values) and is_divided(values, result.bounds)
  claim is_permutation(rows_of(values, companions), rows_of(old values, old companions))
  claim result.bounds.size == result.shares.size + 1 and result.sample_size == sample.size

  model = Model.fit(sample, bucket_limit)
  bounds = distribute.distribute(edit values, edit companions, model, edit fragments)
  Split.new(model, bounds, sample, bucket_limit)
}

pub fn Split.new(
  take model: Model,
  take bounds: List<Int>,
  sample: [u64],
  bucket_limit: BucketLimit,
) -> Split {
  Split {
    bounds,
    bucket_limit,
    sample_size: sample.size,
    segments: model.segment_count,
    shares: model.shares,
  }
}

// Whether the values are the buckets from `first` up to `end`.
pub spec fn Split.has_buckets<T: Sortable>(self, values: [T], first: Int, end: Int) -> Bool {
  0 <= first <= end < @bounds.size
    and values.size == @bounds[end] - @bounds[first]
    and every at in first..=end { is_cut(values, @bounds[at] - @bounds[first]) }
}

fn Split.actual_share(self, bucket: Size) -> F64 {
  F64(@bounds[bucket + 1] - @bounds[bucket]) / F64(@bounds[@bounds.size - 1])
}

// A bucket that was predicted to be nearly empty, as those for outliers are, is judged as an
// average one, since a few strays cost nothing.
pub fn Split.is_overfull(self, bucket: Size) -> Bool {
  predicted = @shares[bucket].max_ignoring_nan(1.0 / F64(@bucket_limit))
  @actual_share(bucket) > overfull_factor * predicted
}

pub fn Split.report(self, size: Size, counts: Tally, scratch_bytes: Size) -> Report {
  Report { size, tally: counts, prediction: @prediction(), scratch_bytes }
}

fn Split.prediction(self) -> Prediction {
  var error = 0.0, overfull_buckets: Size = 0
  for bucket, predicted in @shares {
    error += (@actual_share(bucket) - predicted).max_ignoring_nan(0.0)
    if @is_overfull(bucket) { overfull_buckets += 1 }
  }

  Prediction {
    sample_size: @sample_size,
    segments: @segments,
    buckets: @shares.size,
    error,
    overfull_buckets,
  }
}
