// A rising chain of straight segments, which sends each key to a bucket. A segment has whole
// buckets, in proportion to its share of the sample, so that no bucket straddles a bend.
import cpu/simd
import cpu/simd512
import ./fit
import ./keys { Sortable }
import ./line { Line }

pub const max_buckets = 2048

pub const max_segments = 256

// How many values `classify` takes at once.
pub const batch_size = 64

pub type BucketLimit = Int where 4 <= it <= max_buckets

data Segment { line: Line, first_bucket: u16 }

pub type Model {
  // The greatest key of each segment. The unused ones are as great as can be, so no search passes
  // them.
  lasts: [u64; max_segments],
  segments: [Segment; max_segments],
  pub readonly segment_count: Size,
  // For each bucket, the share of all values that it's predicted to get.
  pub readonly shares: List<F64>,
}
  claim 1 <= @segment_count <= max_segments and @shares.size <= max_buckets
  claim every i in @segment_count - 1..max_segments { @lasts[i] == u64.max_value() }
  claim is_rising_chain(@segments[..@segment_count], @lasts[..@segment_count], @shares.size)

// Fits a model with at most `bucket_limit` buckets to a sorted sample.
pub fn Model.fit(sample: [u64], bucket_limit: BucketLimit) -> Model {
  require sample.size > 0
  claim result.bucket_count() <= bucket_limit

  pieces = fit.cut(sample, min(max_segments, bucket_limit * 3 / 4))
  spare_buckets = bucket_limit - pieces.size

  var lasts = [u64.max_value(); max_segments], shares = List<F64>()
  var segments = [Segment { line: Line.across(0, 0, 1), first_bucket: 0 }; max_segments]
  shares.reserve(bucket_limit)
  for at, piece in pieces {
    invariant is_rising_chain(segments[..at], lasts[..at], shares.size)
    invariant every i in 0..max_segments {
      lasts[i] == if i < at { pieces[i].last } else { u64.max_value() }
    }

    invariant (shares.size - at) * sample.size
      <= spare_buckets * pieces[..at].sum(done => done.samples)

    // There's no use in having more buckets than keys.
    wanted = spare_buckets * piece.samples / sample.size
    buckets = 1 + Int(min(u64(wanted), piece.last - piece.first))
    lasts[at] = piece.last
    segments[at] = Segment {
      line: Line.across(piece.first, piece.last, buckets),
      first_bucket: u16(shares.size),
    }

    shares.grow_by(buckets, F64(piece.samples) / F64(sample.size) / F64(buckets))
  }

  Model { lasts, segments, segment_count: pieces.size, shares }
}

pub fn Model.bucket_count(self) -> Size { @shares.size }

pub fn Model.bucket_of(self, key: u64) -> u16 {
  claim @sends(key, result)

  var index = u64(0), step = @first_step()
  while step > 0 {
    invariant is_step(step) and @brackets(index, step, key)

    index = @search_step(index, step, key)
    step /= 2
  }

  @bucket_in(index, key)
}

// Does what `bucket_of` does, for a batch. One search has to wait for each of its loads in turn, so
// this takes each step for the whole batch at once.
pub simd fn Model.classify<T: Sortable>(self, values: [T], edit buckets: [u16; batch_size]) {
  require values.size == batch_size
  claim every at in 0..batch_size { @sends(values[at].key(), buckets[at]) }

  simd512.enable()
  simd.enable_gathers()

  var keys = [u64(0); batch_size], indexes = [u64(0); batch_size], step = @first_step()
  for at in 0..batch_size { keys[at] = values[at].key() }
  while step > 0 {
    invariant is_step(step)
    invariant every at in 0..batch_size { @brackets(indexes[at], step, keys[at]) }

    for at in 0..batch_size { indexes[at] = @search_step(indexes[at], step, keys[at]) }
    step /= 2
  }

  for at in 0..batch_size { buckets[at] = @bucket_in(indexes[at], keys[at]) }
}

// A binary search for a key's segment starts with half of the next power of two.
inline fn Model.first_step(self) -> u64 {
  claim is_step(result) and @segment_count <= max(2 * result, 1)

  u64((1 << (@segment_count - 1).bit_width()) / 2)
}

// An index is as wide as a key so that both fit the same vector lanes, but it always fits a u8.
// Here and below, a guard would keep the batch from being vectorized.
inline fn Model.search_step(self, index: u64, step: u64, key: u64) -> u64 {
  claim if step > 0 and is_step(step) and @brackets(index, step, key) {
    @brackets(result, step / 2, key)
  }

  if key > @lasts[Int((index +% step -% 1) & 255)] { index +% step } else { index }
}

inline fn Model.bucket_in(self, index: u64, key: u64) -> u16 {
  claim if @brackets(index, 0, key) { @sends(key, result) }

  segment = @segments[Int(index & 255)]
  segment.first_bucket +% segment.line.place(key)
}

// The model never sends a larger key to an earlier bucket, or any key to a bucket that it doesn't
// have. Two equal keys are each no larger than the other, so they go to the same bucket.
pub proof fn never_sends_a_larger_key_earlier(model: Model, a: u64, b: u64, to_a: Int, to_b: Int) {
  require a <= b, model.sends(a, to_a), model.sends(b, to_b)
  claim 0 <= to_a <= to_b < model.bucket_count()
}

// Whether a segment that covers the key has it in this bucket.
pub spec fn Model.sends(self, key: u64, bucket: Int) -> Bool {
  any i in 0..@segment_count {
    @segments[i].line.start <= key <= @lasts[i] and bucket == @segments[i].bucket(key)
  }
}

spec fn Segment.bucket(self, key: Int) -> Int { @first_bucket + @line.height(key) }

// The segments follow on from key 0, and each one's keys and buckets come before those of all later
// ones.
spec fn is_rising_chain(segments: [Segment], lasts: [u64], buckets: Int) -> Bool {
  segments.size == lasts.size and every i, segment in segments {
    segment.line.start == (if i == 0 { 0 } else { lasts[i - 1] + 1 })
      and segment.line.reaches(lasts[i])
      and segment.bucket(lasts[i]) < buckets
      and every j in i + 1..segments.size {
        lasts[i] < segments[j].line.start and segment.bucket(lasts[i]) < segments[j].first_bucket
      }
  }
}

spec fn is_step(step: Int) -> Bool { step is 0 | 1 | 2 | 4 | 8 | 16 | 32 | 64 | 128 }

// Whether the key's segment is among those that a search can still reach from `index`.
spec fn Model.brackets(self, index: Int, step: Int, key: u64) -> Bool {
  end = index + max(2 * step, 1)
  0 <= index
    and end <= max_segments
    and key <= @lasts[end - 1]
    and (index == 0 or @lasts[index - 1] < key)
}
