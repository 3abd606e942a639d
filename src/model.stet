// A rising chain of straight segments, which sends each key to a bucket. A segment has whole
// buckets, in proportion to its share of the sample, so that no bucket straddles a bend.
import cpu/simd
import cpu/simd512
import ./fit
import ./keys { Sortable }
import ./line { Line }

pub const max_buckets = 2048

pub const max_segments = 256

// How many values `classify` takes at once.
pub const batch_size = 64

pub type BucketLimit = Int where 4 <= it <= max_buckets

data Segment { line: Line, first_bucket: u16 }

pub type Model {
  // The greatest key of each segment. The unused ones are as great as can be, so no search passes
  // them.
  lasts: [u64; max_segments],
  segments: [Segment; max_segments],
  pub readonly segment_count: Size,
  // For each bucket, the share of all values that it's predicted to get.
  pub readonly shares: List<F64>,
}

// Fits a model with at most `bucket_limit` buckets to a sorted sample.
pub fn Model.fit(sample: [u64], bucket_limit: BucketLimit) -> Model {
  require sample.size > 0

  pieces = fit.cut(sample, min(max_segments, bucket_limit * 3 / 4))
  spare_buckets = bucket_limit - pieces.size

  var lasts = [u64.max_value(); max_segments], shares = List<F64>()
  var segments = [Segment { line: Line.across(0, 0, 1), first_bucket: 0 }; max_segments]
  shares.reserve(bucket_limit)
  for at, piece in pieces {
    // There's no use in having more buckets than keys.
    wanted = spare_buckets * piece.samples / sample.size
    buckets = 1 + Int(min(u64(wanted), piece.last - piece.first))
    lasts[at] = piece.last
    segments[at] = Segment {
      line: Line.across(piece.first, piece.last, buckets),
      first_bucket: u16(shares.size),
    }

    shares.grow_by(buckets, F64(piece.samples) / F64(sample.size) / F64(buckets))
  }

  Model { lasts, segments, segment_count: pieces.size, shares }
}

pub fn Model.bucket_count(self) -> Size { @shares.size }

pub fn Model.bucket_of(self, key: u64) -> u16 {
  var index = u64(0), step = @first_step()
  while step > 0 {
    index = @search_step(index, step, key)
    step /= 2
  }

  @bucket_in(index, key)
}

// Does what `bucket_of` does, for a batch. One search has to wait for each of its loads in turn, so
// this takes each step for the whole batch at once.
pub simd fn Model.classify<T: Sortable>(self, values: [T], edit buckets: [u16; batch_size]) {
  require values.size == batch_size

  simd512.enable()
  simd.enable_gathers()

  var keys = [u64(0); batch_size], indexes = [u64(0); batch_size], step = @first_step()
  for at in 0..batch_size { keys[at] = values[at].key() }
  while step > 0 {
    for at in 0..batch_size { indexes[at] = @search_step(indexes[at], step, keys[at]) }
    step /= 2
  }

  for at in 0..batch_size { buckets[at] = @bucket_in(indexes[at], keys[at]) }
}

// A binary search for a key's segment starts with half of the next power of two.
inline fn Model.first_step(self) -> u64 { u64((1 << (@segment_count - 1).bit_width()) / 2) }

// An index is as wide as a key so that both fit the same vector lanes, but it always fits a u8.
// Here and below, a guard would keep the batch from being vectorized.
inline fn Model.search_step(self, index: u64, step: u64, key: u64) -> u64 {
  if key > @lasts[Int((index +% step -% 1) & 255)] { index +% step } else { index }
}

inline fn Model.bucket_in(self, index: u64, key: u64) -> u16 {
  segment = @segments[Int(index & 255)]
  segment.first_bucket +% segment.line.place(key)
}
