// Chooses the sizes of the buckets and of the scratch space for one sort.
import ./finish { Capacity }
import ./model { BucketLimit, cells_per_bucket }
import ./repeats { SlotCount }
import ./rows { RowBytes }
import ./team { Workers, team_size }

pub const samples_per_bucket = 8
const min_buckets = 16

// Three rounds are enough for a hundred billion values. The limit keeps the time that prediction
// can waste linear, whatever the input.
pub const max_rounds = 3

// Scratch is at most this much, and at most the arrays' bytes over this divisor.
const max_scratch_bytes = 2 * 1024 * 1024
const scratch_divisor = 4

const key_bytes = 8

// In a smaller array, the scratch would be too large a part of the input.
const min_bytes = 128 * 1024

// A smaller array is sorted in about the time that it takes to wake other threads.
const min_team_bytes = 640 * 1024

// One core's cache holds this many fragments of 64 values, or a bucket of as many values in all.
const widest_round = 432
const largest_bucket = 64 * widest_round

// The limit on scratch has room for only this many of the widest rows.
const largest_wide_bucket = 23_000

// The size that a caller asks for. Unlike a Size, it has no upper limit.
pub type SampleSize = Int where it >= 0

pub data Plan {
  workers: Workers = 1,
  // A bucket of at most this many values is finished in the cache. A larger one is split again.
  capacity: Capacity,
  // The most buckets in the first round, and in a later one.
  bucket_limit: BucketLimit,
  later_bucket_limit: BucketLimit,
  // What the first round draws beyond its `samples_per_bucket`, because the caller asked for more.
  extra_samples: Size = 0,
} where later_bucket_limit <= bucket_limit

// The number of buckets and their size both grow with the square root of the array's size, and so
// does the scratch. Where one round isn't enough, two share the work evenly, which takes less
// scratch. Returns none for a small array.
pub fn Plan.for_array(size: Size, row_bytes: RowBytes) -> Plan? {
  claim (result is none) == (size * row_bytes < 128 * 1024)
  claim if result is some(plan) {
    plan.scratch_bytes(row_bytes) <= min(size * row_bytes / 4, 2 * 1024 * 1024)
  }

  bytes = size * row_bytes
  if bytes < min_bytes { return none }

  // Each capacity that's a part of the size is about as large as the limit on scratch allows. The
  // other numbers were found by timing.
  if bytes < min_team_bytes {
    return Plan { capacity: size / 20, bucket_limit: 32 + size / 4096, later_bucket_limit: 8 }
  }

  largest = if row_bytes == 16 { largest_wide_bucket } else { largest_bucket }
  is_one_round = size <= widest_round * largest * 7 / 8
  root = size.isqrt()
  buckets = min(if is_one_round { max(root / 6, 56) } else { max(root / 80, 128) }, widest_round)
  Plan {
    workers: team_size,
    capacity: min(min(128 * buckets, largest), size / if row_bytes >= 8 { 31 } else { 46 }),
    bucket_limit: buckets,
    later_bucket_limit: if is_one_round { min(buckets / 8, 32) } else { 128 },
  }
}

// Enlarges the first round's sample toward `wanted`, as far as the limit on an array's scratch
// allows. Freeing the sample early would make no more room, since Stet keeps that memory.
pub fn Plan.with_sample_size(self, wanted: SampleSize, size: Size, row_bytes: RowBytes) -> Plan {
  limit = min(size * row_bytes / scratch_divisor, max_scratch_bytes)
  spare_bytes = limit - @scratch_bytes(row_bytes)
  added = min(max(wanted - @sample_size(), 0), spare_bytes / key_bytes)
  Plan { ..self, extra_samples: @extra_samples + added }
}

pub fn Plan.sample_size(self) -> Size { samples_per_bucket * @bucket_limit + @extra_samples }

// How many buckets to split a bucket of `size` values into. It aims well below the capacity, since
// predictions are rough, and a smaller bucket is quicker to finish.
pub fn Plan.buckets_for(self, size: Size) -> BucketLimit {
  min(max(size / @capacity.ceil_div(3), min_buckets), @later_bucket_limit)
}

// How many values a worker has room for, in fragments or while it finishes a bucket.
pub fn Plan.space(self) -> Size { max(@capacity + finish.padding, @bucket_limit) }

// When repeated values are counted, their slots take three quarters of the workers' room, and this
// plan sorts the others in what's left.
pub fn Plan.for_uncounted(self) -> Plan {
  Plan {
    ..self,
    capacity: @capacity.ceil_div(4),
    bucket_limit: max(@bucket_limit / 4, @later_bucket_limit),
    extra_samples: 0,
  }
}

pub fn Plan.repeat_slots(self, row_bytes: RowBytes) -> SlotCount {
  if row_bytes == 8 { (3 * @capacity).ceil_div(4) } else { @capacity.ceil_div(2) }
}

// The most scratch that a sort has at once, if every round uses all of its buckets. The threads'
// stacks aren't counted. It allows for counting repeats even in rows and a caller's own types,
// which are never counted, because a plan knows only a row's width. Two 4-byte columns get the same
// figure as one of F64s, so theirs can be a little higher than it needs to be.
pub fn Plan.scratch_bytes(self, row_bytes: RowBytes) -> Size {
  slots = @workers * @repeat_slots(row_bytes) * (key_bytes + 4)  // A key and a count.
  sample = @bucket_limit * samples_per_bucket * key_bytes
  max(@splitting_bytes(row_bytes), slots + sample + @for_uncounted().splitting_bytes(row_bytes))
    + @extra_samples * key_bytes
}

fn Plan.splitting_bytes(self, row_bytes: RowBytes) -> Size {
  // A row, its slot, half of a cursor, and crowds.
  finisher = @space() * (row_bytes + 2 + 1) + @capacity / 2
  fragments = @bucket_limit * (4 + 8)  // A cursor and a count.
  round_bytes(@bucket_limit) + @workers * (finisher + fragments + @later_rounds_bytes())
}

// What one worker holds only while it splits a bucket again.
pub fn Plan.later_rounds_bytes(self) -> Size {
  splits = (max_rounds - 2) * (@later_bucket_limit + 1) * (8 + 8)  // A bound and a share.
  round_bytes(@later_bucket_limit) + splits
}

fn round_bytes(buckets: BucketLimit) -> Size {
  sample = samples_per_bucket * key_bytes
  segments = (24 + 48 + 2 * 32) * 3 / 4  // A Piece, a Segment and two Rulers, for 3 buckets in 4.
  model = 8 + 8 + cells_per_bucket * 2   // A last key, a share and the guide.
  distribution = 8 + 16                  // A bound and an Area.
  (buckets + 1) * (sample + segments + model + distribution)
}
