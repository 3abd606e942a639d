// Chooses the sizes of the buckets and of the scratch space for one sort.
import ./distribute { FragmentSize }
import ./finish { Capacity, max_capacity }
import ./keys { ValueBytes }
import ./model { BucketLimit, max_buckets, max_segments }

pub const samples_per_bucket = 8
const min_buckets = 16

// Three rounds are enough for trillions of values. The limit keeps the time that prediction can
// waste linear, whatever the input.
pub const max_rounds = 3

// In a smaller array, the scratch would be too large a part of the input.
const min_bytes = 256 * 1024

pub data Plan {
  // A bucket of at most this many values is finished in the cache. A larger one is split again.
  capacity: Capacity,
  bucket_limit: BucketLimit,
  fragment_size: FragmentSize,
}

// The number of buckets and their size both grow with the square root of the array's size, and so
// does the scratch, until each reaches what the cache can hold. Returns none for a small array.
pub fn Plan.for_array(size: Size, value_bytes: ValueBytes) -> Plan? {
  claim (result is none) == (size * value_bytes < 256 * 1024)
  claim if result is some(plan) {
    plan.scratch_bytes(value_bytes) <= min(size * value_bytes / 4, 2 * 1024 * 1024)
  }

  if size * value_bytes < min_bytes { return none }

  root = size.isqrt()
  bucket_limit = (root / 3).clamp(min_buckets, max_buckets)
  Plan {
    capacity: (7 * root).clamp(1, max_capacity),
    bucket_limit,
    fragment_size: if bucket_limit < 128 { 16 } else if bucket_limit < 256 { 32 } else { 64 },
  }
}

// How many buckets to split `size` values into. It aims well below the capacity, since predictions
// are rough, and a smaller bucket is quicker to finish.
pub fn Plan.buckets_for(self, size: Size) -> BucketLimit {
  min(max(size / min(@capacity.ceil_div(3), 2048), min_buckets), @bucket_limit)
}

// The most scratch that a sort has at once, if every round uses all of its buckets. The stack's
// call frames aren't counted, apart from the model's tables.
pub fn Plan.scratch_bytes(self, value_bytes: ValueBytes) -> Size {
  finisher = @capacity * (value_bytes + 2 + 2 + 1)  // A value, a slot, a cursor and crowds.
  fragments = (@bucket_limit + 1) * @fragment_size * value_bytes  // One block is being carried.
  distributor = @bucket_limit * (4 + 24)  // A cursor and a Bucket.
  sample = @bucket_limit * samples_per_bucket * 8
  model = @bucket_limit * (24 + 8) + max_segments * (8 + 24)  // A Piece, a share, and two tables.
  splits = max_rounds * (@bucket_limit + 1) * (8 + 8)         // A bound and a share.
  finisher + fragments + distributor + sample + model + splits
}
