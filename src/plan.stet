// Chooses the sizes of the buckets and of the scratch space for one sort.
import ./blocks { BlockSize, max_block_size }
import ./finish { Capacity, max_capacity }
import ./keys { ValueBytes }
import ./model { BucketLimit, cells_per_bucket, max_buckets, max_segments }

pub const samples_per_bucket = 8
const min_buckets = 16

// Three rounds are enough for trillions of values. The limit keeps the time that prediction can
// waste linear, whatever the input.
pub const max_rounds = 3

// In a smaller array, the scratch would be too large a part of the input.
const min_bytes = 256 * 1024

pub data Plan {
  // A bucket of at most this many values is finished in the cache. A larger one is split again.
  capacity: Capacity,
  bucket_limit: BucketLimit,
}

// The number of buckets and their size both grow with the square root of the array's size, and so
// does the scratch, until each reaches what the cache can hold. Returns none for a small array.
pub fn Plan.for_array(size: Size, value_bytes: ValueBytes) -> Plan? {
  claim (result is none) == (size * value_bytes < 256 * 1024)
  claim if result is some(plan) {
    plan.scratch_bytes(value_bytes) <= min(size * value_bytes / 4, 2 * 1024 * 1024)
  }

  if size * value_bytes < min_bytes { return none }

  bucket_limit = (size.isqrt() / 6).clamp(48, 512)
  Plan { capacity: (2 * size / bucket_limit).clamp(1, max_capacity), bucket_limit }
}

// How many buckets to split `size` values into. It aims well below the capacity, since predictions
// are rough, and a smaller bucket is quicker to finish.
pub fn Plan.buckets_for(self, size: Size) -> BucketLimit {
  min(max(size / @capacity.ceil_div(3), min_buckets), @bucket_limit)
}

// How many values there's room for, in fragments or while a bucket is finished.
pub fn Plan.space(self) -> Size { max(@capacity + finish.padding, @bucket_limit) }

// Larger blocks are quicker to move, so a round's fragments are as large as there's room for.
pub fn Plan.block_size(self, buckets: BucketLimit) -> BlockSize {
  require buckets <= @bucket_limit

  min(1 << ((@space() / buckets).bit_width() - 1), max_block_size)
}

// The most scratch that a sort has at once, if every round uses all of its buckets. The stack's
// call frames aren't counted.
pub fn Plan.scratch_bytes(self, value_bytes: ValueBytes) -> Size {
  // A value, a slot, a cursor and crowds.
  finisher = @space() * (value_bytes + 2 + 2) + @capacity / 2
  fragments = @bucket_limit * (4 + 8)                        // A cursor and a count.
  splits = (max_rounds - 1) * (@bucket_limit + 1) * (8 + 8)  // A bound and a share.
  finisher + fragments + round_bytes(@bucket_limit) + splits
}

fn round_bytes(buckets: BucketLimit) -> Size {
  sample = samples_per_bucket * 8
  segments = (24 + 48 + 2 * 32) * 3 / 4  // A Piece, a Segment and two Rulers, for 3 buckets in 4.
  model = 8 + 8 + cells_per_bucket * 2   // A last key, a share and the guide.
  distribution = 8 + 16                  // A bound and an Area.
  (buckets + 1) * (sample + segments + model + distribution)
}
