// A round of a hundred values, whose first bucket was predicted to get `share` of them.
fn two_buckets(actual: Size, share: F64) -> Split {
  Split {
    bounds: [0, actual, 100],
    shares: [share, 1.0 - share],
    bucket_limit: 64,
    sample_size: 16,
    segments: 2,
  }
}

test "overfull means over eight times the prediction, or the average if that's more" {
  expect not two_buckets(50, 0.0625).is_overfull(0) and two_buckets(51, 0.0625).is_overfull(0)
  expect not two_buckets(12, 0.0).is_overfull(0) and two_buckets(13, 0.0).is_overfull(0)
}

test "the error is the share of the values that are surplus to their buckets" {
  expect two_buckets(25, 0.25).prediction().error == 0.0
  expect two_buckets(50, 0.25).prediction().error == 0.25
  expect two_buckets(100, 0.0).prediction()
    == Prediction { sample_size: 16, segments: 2, buckets: 2, error: 1.0, overfull_buckets: 1 }
}
