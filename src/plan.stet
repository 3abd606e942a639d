// Chooses the sizes of the buckets and of the scratch space for one sort.
import ./distribute { FragmentSize }
import ./finish { Capacity, max_capacity }
import ./model { BucketLimit, max_buckets }

pub const samples_per_bucket = 8
const min_buckets = 16

pub data Plan {
  // A bucket of at most this many values is finished in the cache. A larger one is split again.
  capacity: Capacity,
  bucket_limit: BucketLimit,
  fragment_size: FragmentSize,
}

// The number of buckets and their size both grow with the square root of the array's size, and so
// does the scratch, until each reaches what the cache can hold.
pub fn Plan.for_array(size: Size) -> Plan {
  root = size.isqrt()
  bucket_limit = (root / 3).clamp(min_buckets, max_buckets)
  Plan {
    capacity: (8 * root).clamp(1, max_capacity),
    bucket_limit,
    fragment_size: if bucket_limit < 128 { 16 } else if bucket_limit < 256 { 32 } else { 64 },
  }
}

// How many buckets to split `size` values into. It aims well below the capacity, since predictions
// are rough, and a smaller bucket is quicker to finish.
pub fn Plan.buckets_for(self, size: Size) -> BucketLimit {
  min(max(size / min(@capacity.ceil_div(3), 2048), min_buckets), @bucket_limit)
}
