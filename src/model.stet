// A rising chain of straight segments, which sends each key to a bucket. A segment has whole
// buckets of even widths, in proportion to its share of the sample, so that no bucket straddles a
// bend. The chain is worked out once, into each bucket's last key and a table of the grid's cells.
import ./fit { Piece }
import ./grid { Grid, Ruler, marks_on }
import ./keys { is_in_order }
import ./line { Shift }

pub const max_buckets = 2048
pub const max_segments = 256

// A bucket needs up to 8 cells. The rest let several segments share one of the grid's rulers.
pub const cells_per_bucket = 32

pub type BucketLimit = Int where 4 <= it <= max_buckets

// Its buckets end at multiples of `1 << shift` keys, so that few cells have more than one bucket.
type Segment { piece: Piece, buckets: Size, shift: Shift, share: F64 }
  // Each bucket has a key, and is too wide for the rounding of its ends to close it up.
  claim 0 < @buckets <= @piece.last - @piece.first + 1
  claim @shift == 0 or 4 * (1 << @shift) * @buckets <= @piece.last - @piece.first
  // Nor is it over eight cells wide.
  claim (@piece.last - @piece.first) >> @shift < 8 * @buckets

pub type Model {
  // The greatest key of each bucket.
  pub readonly lasts: List<u64>,
  // For each bucket, the share of all values that it's predicted to get.
  pub readonly shares: List<F64>,
  pub readonly segment_count: Size,
  pub readonly grid: Grid,
  // The first bucket in each cell, plus `max_buckets` if it isn't the only one.
  pub readonly guide: List<u16>,
}
  claim is_guide(@guide, @lasts, @grid) and @grid.cells_fit() and @shares.size == @lasts.size

// Fits a model with at most `bucket_limit` buckets to a sorted sample.
pub fn Model.fit(sample: [u64], bucket_limit: BucketLimit) -> Model {
  require sample.size > 0
  proved require is_in_order(sample)
  claim result.bucket_count() <= bucket_limit
  claim result.guide.size <= cells_per_bucket * bucket_limit + 2
  claim never panics
  claim terminates

  Model.along(fit.cut(sample, min(max_segments, bucket_limit * 3 / 4)), sample, bucket_limit)
}

// No check that's made as this runs can fail, so the model's claim doesn't rest on one.
fn Model.along(pieces: [Piece], sample: [u64], bucket_limit: BucketLimit) -> Model {
  proved require fit.cover_all_keys(pieces), pieces.size <= bucket_limit
  proved require sample.size > 0, pieces.sum(piece => piece.samples) <= sample.size
  claim result.bucket_count() <= bucket_limit
  claim result.guide.size <= cells_per_bucket * bucket_limit + 2
  claim never panics

  segments = pieces.map(piece => Segment.new(piece, bucket_limit - pieces.size, sample.size))
  prove every j in 0..pieces.size {
    every i in 0..j { pieces[i].last < pieces[j].first }
  }

  var lasts = List<u64>(), shares = List<F64>()
  lasts.reserve_exact(bucket_limit)
  shares.reserve_exact(bucket_limit)
  for at, segment in segments {
    invariant (lasts.size - at) * sample.size
      <= (bucket_limit - pieces.size) * pieces[..at].sum(done => done.samples)
    invariant rise(lasts) and lasts.is_empty() == (at == 0) and shares.size == lasts.size
    invariant lasts.size == segments[..at].sum(done => done.buckets)
    invariant if lasts.last() is some(last) {
      if at < segments.size { last < segments[at].inner_first() } else { last == u64.max_value() }
    }

    for bucket in 1..segment.buckets {
      invariant rise(lasts) and lasts.size == shares.size + bucket - 1
      invariant if lasts.last() is some(last) {
        last < if bucket == 1 { segment.inner_first() } else { segment.start(bucket - 1) }
      }

      proof starts_rise(segment, bucket)
      lasts.push(segment.start_of(bucket) - 1)
    }

    proof if segment.buckets > 1 { starts_rise(segment, segment.buckets - 1) }
    lasts.push(
      if segments.get(at + 1) is some(next) { segment.bend(next) - 1 } else { u64.max_value() }
    )
    shares.grow_by(segment.buckets, segment.share / F64(segment.buckets))
  }

  prove lasts.size <= bucket_limit by {
    scaling_keeps_order(pieces.sum(piece => piece.samples), sample.size, bucket_limit - pieces.size)
    scaling_keeps_order(lasts.size - pieces.size, bucket_limit - pieces.size, sample.size)
  }

  placed = shares_with_repeats_placed(segments, lasts, sample)
  if differ_beyond_luck(placed, shares, sample.size) { shares = placed }

  cells = grid_for(segments, cells_per_bucket * bucket_limit)
  Model { guide: guide_for(lasts, cells), lasts, shares, segment_count: pieces.size, grid: cells }
}

// All copies of a key go to one bucket, so a segment with few distinct keys fills its buckets
// unevenly. These shares put each key that the sample repeats in its bucket, and spread only the
// others over their segments.
fn shares_with_repeats_placed(segments: [Segment], lasts: [u64], sample: [u64]) -> List<F64> {
  proved require 0 < lasts.size == segments.sum(segment => segment.buckets)
  proved require rise(lasts), lasts[lasts.size - 1] == u64.max_value()
  proved require segments.sum(segment => segment.piece.samples) <= sample.size
  claim result.size == lasts.size
  claim never panics

  var shares = List<F64>(), start: Size = 0
  shares.reserve_exact(lasts.size)
  for at, segment in segments {
    invariant shares.size == segments[..at].sum(done => done.buckets)
    invariant start == segments[..at].sum(done => done.piece.samples)

    var singles = 0.0
    for rank in start..start + segment.piece.samples {
      if not has_a_copy(sample, rank) { singles += 1.0 }
    }

    shares.grow_by(segment.buckets, singles / F64(sample.size) / F64(segment.buckets))
    start += segment.piece.samples
  }

  for rank, key in sample {
    if has_a_copy(sample, rank) {
      shares[lasts.partition_point(last => last < key)] += 1.0 / F64(sample.size)
    }
  }

  shares
}

inline fn has_a_copy(sample: [u64], rank: Size) -> Bool {
  sample.get(rank - 1) == sample[rank] or sample.get(rank + 1) == sample[rank]
}

// Luck alone makes the squared differences of a sample's shares add up to about one over its size.
// At twice that, even shares are as wrong as the sample is.
fn differ_beyond_luck(sampled: [F64], even: [F64], sample_size: Size) -> Bool {
  var squares = 0.0
  for bucket, share in sampled { squares += (share - even[bucket]) * (share - even[bucket]) }
  squares > 2.0 / F64(sample_size)
}

fn Segment.new(piece: Piece, spare_buckets: Size, sample_size: Size) -> Segment {
  proved require spare_buckets <= max_buckets,
    piece.samples <= sample_size,
    0 < sample_size <= Size.max_items()
  claim result.piece == piece
  claim never panics
  claim (result.buckets - 1) * sample_size <= spare_buckets * piece.samples

  // There's no use in having more buckets than keys.
  span = piece.last - piece.first
  buckets = 1 + min(u64(spare_buckets * piece.samples / sample_size), span)
  shift = shift_for(span / buckets)
  Segment { piece, buckets: Int(buckets), shift, share: F64(piece.samples) / F64(sample_size) }
}

fn shift_for(bucket_width: u64) -> Shift {
  claim result == 0 or 4 * (1 << result) <= bucket_width
  claim bucket_width < 8 * (1 << result)

  max(bucket_width.bit_width() - 3, 0)
}

fn Segment.start_of(self, bucket: Size) -> u64 {
  proved require bucket < @buckets <= max_buckets
  claim result == @start(bucket)
  claim never panics

  width = i128(@piece.last - @piece.first) + 1
  ((@piece.first + u64(width * bucket / @buckets)) >> @shift) << @shift
}

// Returns the first key after the bend. It's rounded into the sparser segment, where it moves fewer
// values.
fn Segment.bend(self, next: Segment) -> u64 {
  proved require next.piece.first == @piece.last + 1
  claim @inner_last() < result <= next.inner_first()
  claim never panics

  (key, step) = (next.piece.first, u64(1) << min(@shift, next.shift))
  if next.piece.density() < @piece.density() { key.round_up(step) } else { key.round_down(step) }
}

// A frequent key gets a ruler of its own, since one that was fine enough for it couldn't be shared.
// A key that's too rare for that counts toward the ruler before.
fn grid_for(segments: [Segment], mark_limit: Size) -> Grid {
  proved require 12 * segments.sum(segment => segment.buckets) <= mark_limit
  proved require every j in 0..segments.size {
    every i in 0..j { segments[i].piece.last < segments[j].piece.first }
  }

  claim result.cell(u64.max_value()) <= mark_limit
  claim never panics

  var stretches = List<Ruler>(), points = List<Ruler>()
  stretches.reserve_exact(segments.size)
  points.reserve_exact(segments.size)
  for at, segment in segments {
    invariant marks_on(stretches) + marks_on(points)
      <= 12 * segments[..at].sum(done => done.buckets)
    invariant every ruler in stretches {
      every later in at..segments.size { ruler.first <= segments[later].piece.first }
    }

    if segment.piece.first < segment.piece.last {
      stretches.push(segment.ruler())
    } else if segment.share >= grid.least_share {
      points.push(segment.ruler())
    } else if edit stretches.last() is some(before) {
      before.share += segment.share
    }
  }

  Grid.new(stretches, points, mark_limit)
}

fn Segment.ruler(self) -> Ruler {
  claim result.mark_count() <= 12 * @buckets
  claim result.first <= @piece.first and @piece.last <= result.last

  Ruler {
    first: @piece.first.saturating_sub(1 << @shift),
    last: @piece.last.saturating_add(1 << @shift),
    shift: @shift,
    share: @share,
  }
}

fn guide_for(lasts: [u64], cells: Grid) -> List<u16> {
  proved require 0 < lasts.size <= max_buckets,
    rise(lasts),
    lasts[lasts.size - 1] == u64.max_value()
  proved require cells.cell(u64.max_value()) <= cells_per_bucket * max_buckets
  claim is_guide(result, lasts, cells)
  claim never panics

  var guide = List<u16>()
  guide.reserve_exact(Int(cells.cell_of(u64.max_value())) + 2)
  for bucket, last in lasts {
    invariant guide.size == if bucket == 0 { 0 } else { cells.cell(lasts[bucket - 1]) + 1 }
    invariant every c in 0..guide.size { is_entry(guide[c], c, lasts, cells) }

    prove if bucket > 0 { cells.cell(lasts[bucket - 1]) <= cells.cell(last) } by {
      grid.rises(cells, lasts[bucket - 1], last)
    }

    proof cells_rise(cells, u64.max_value())
    cell = Int(cells.cell_of(last))
    guide.grow_to(cell + 1, u16(bucket))
    if last < u64.max_value() and cells.cell_of(last + 1) == cell {
      guide[cell] = guide[cell] % max_buckets + max_buckets
    }
  }

  // This ends a search in the last cell.
  guide.push(u16(lasts.size - 1))
  guide
}

pub fn Model.bucket_count(self) -> Size { @lasts.size }

pub fn Model.first_key(self, bucket: Size) -> u64 {
  claim every key: u64 { (key >= result) == (@bucket(key) >= bucket) }

  if bucket == 0 { 0 } else { @lasts[bucket - 1] + 1 }
}

pub inline fn Model.bucket_of(self, key: u64) -> Size {
  claim result == @bucket(key)

  @bucket_in(Int(@grid.cell_of(key)), key)
}

pub inline fn Model.bucket_in(self, cell: Size, key: u64) -> Size {
  claim if cell == @grid.cell(key) { result == @bucket(key) }

  proof cells_rise(@grid, key)
  entry = Int(@guide[cell])
  if entry < max_buckets { return entry }

  first = entry - max_buckets
  first + @lasts[first..@guide[cell + 1] % max_buckets].partition_point(last => last < key)
}

// The model never sends a larger key to an earlier bucket, or any key to a bucket that it doesn't
// have. Two equal keys are each no larger than the other, so they go to the same bucket.
pub proof fn never_sends_a_larger_key_earlier(model: Model, a: u64, b: u64) {
  require a <= b
  claim 0 <= model.bucket(a) <= model.bucket(b) < model.bucket_count()
}

// Where the model sends a key, with no table.
pub spec fn Model.bucket(self, key: u64) -> Int {
  opaque

  claim 0 <= result < @lasts.size and key <= @lasts[result]
  claim result == 0 or @lasts[result - 1] < key

  @lasts.find_where(last => key <= last) else 0
}

// This is for code that reads the guide itself.
pub proof fn a_plain_entry_is_the_bucket(model: Model, key: u64) {
  spec cell = model.grid.cell(key)

  claim 0 <= cell < model.guide.size
  claim model.guide[cell] >= model.bucket_count() or model.guide[cell] == model.bucket(key)

  cells_rise(model.grid, key)
  prove model.grid.cell(0) == 0
}

proof fn cells_rise(cells: Grid, key: u64) {
  claim every other: u64 {
    if other <= key {
      cells.cell(other) <= cells.cell(key)
    } else {
      cells.cell(key) <= cells.cell(other)
    }
  }
}

spec fn rise(lasts: [u64]) -> Bool {
  every j in 0..lasts.size {
    every i in 0..j { lasts[i] < lasts[j] }
  }
}

// The keys from `inner_first` to `inner_last` stay in the segment, however its bends are rounded.
spec fn Segment.inner_first(self) -> Int { @piece.first + (1 << @shift) - 1 }

spec fn Segment.inner_last(self) -> Int { @piece.last - (1 << @shift) + 1 }

// Where a bucket would start, before that's rounded.
spec fn Segment.even_start(self, bucket: Int) -> Int {
  @piece.first + (@piece.last - @piece.first + 1) * bucket / @buckets
}

spec fn Segment.start(self, bucket: Int) -> Int { (@even_start(bucket) >> @shift) << @shift }

proof fn starts_rise(segment: Segment, bucket: Int) {
  require 0 < bucket < segment.buckets
  claim segment.inner_first() < segment.start(bucket) <= segment.inner_last()
  claim segment.start(bucket - 1) < segment.start(bucket)
}

spec fn is_guide(guide: [u16], lasts: [u64], cells: Grid) -> Bool {
  0 < lasts.size <= max_buckets
    and lasts[lasts.size - 1] == u64.max_value()
    and rise(lasts)
    and 0 < guide.size == cells.cell(u64.max_value()) + 2
    and guide[guide.size - 1] == lasts.size - 1
    and every cell in 0..guide.size - 1 { is_entry(guide[cell], cell, lasts, cells) }
}

spec fn is_entry(entry: Int, cell: Int, lasts: [u64], cells: Grid) -> Bool {
  first = entry % max_buckets
  0 <= entry < 2 * max_buckets
    and first < lasts.size
    and cell <= cells.cell(lasts[first])
    and (first == 0 or cells.cell(lasts[first - 1]) < cell)
    and (entry >= max_buckets
      or lasts[first] == u64.max_value()
      or cells.cell(lasts[first] + 1) != cell)
}
