// A rising chain of straight segments, which sends each key to a bucket. A segment has whole
// buckets of even widths, in proportion to its share of the sample, so that no bucket straddles a
// bend. The chain is worked out once, into each bucket's last key and a table of the grid's cells.
import ./fit { Piece }
import ./grid { Grid, Ruler }
import ./line { Shift }

pub const max_buckets = 2048
pub const max_segments = 256

// A bucket needs up to 8 cells. The rest let several segments share one of the grid's rulers.
pub const cells_per_bucket = 32

pub type BucketLimit = Int where 4 <= it <= max_buckets

// Its buckets end at multiples of `1 << shift` keys, so that few cells have more than one bucket.
data Segment { piece: Piece, buckets: Size, shift: Shift, share: F64 }

pub type Model {
  // The greatest key of each bucket.
  pub readonly lasts: List<u64>,
  // For each bucket, the share of all values that it's predicted to get.
  pub readonly shares: List<F64>,
  pub readonly segment_count: Size,
  pub readonly grid: Grid,
  // The first bucket in each cell, plus `max_buckets` if it isn't the only one.
  pub readonly guide: List<u16>,
}

// Fits a model with at most `bucket_limit` buckets to a sorted sample.
pub fn Model.fit(sample: [u64], bucket_limit: BucketLimit) -> Model {
  require sample.size > 0
  tested claim result.bucket_count() <= bucket_limit

  pieces = fit.cut(sample, min(max_segments, bucket_limit * 3 / 4))
  segments = pieces.map(piece => Segment.new(piece, bucket_limit - pieces.size, sample.size))

  var lasts = List<u64>(), shares = List<F64>()
  lasts.reserve_exact(bucket_limit)
  shares.reserve_exact(bucket_limit)
  for at, segment in segments {
    for bucket in 1..segment.buckets { lasts.push(segment.start_of(bucket) - 1) }
    lasts.push(
      if segments.get(at + 1) is some(next) { segment.bend(next) - 1 } else { u64.max_value() }
    )
    shares.grow_by(segment.buckets, segment.share / F64(segment.buckets))
  }

  cells = grid_for(segments, cells_per_bucket * bucket_limit)
  Model { guide: guide_for(lasts, cells), lasts, shares, segment_count: pieces.size, grid: cells }
}

fn Segment.new(piece: Piece, spare_buckets: Size, sample_size: Size) -> Segment {
  // There's no use in having more buckets than keys.
  span = piece.last - piece.first
  buckets = 1 + min(u64(spare_buckets * piece.samples / sample_size), span)
  Segment {
    piece,
    buckets: Int(buckets),
    shift: max((span / buckets).bit_width() - 3, 0),
    share: F64(piece.samples) / F64(sample_size),
  }
}

fn Segment.start_of(self, bucket: Size) -> u64 {
  width = i128(@piece.last - @piece.first) + 1
  ((@piece.first + u64(width * bucket / @buckets)) >> @shift) << @shift
}

// Returns the first key after the bend. It's rounded into the sparser segment, where it moves fewer
// values.
fn Segment.bend(self, next: Segment) -> u64 {
  (key, step) = (next.piece.first, u64(1) << min(@shift, next.shift))
  if next.piece.density() < @piece.density() { key.round_up(step) } else { key.round_down(step) }
}

// A repeated key gets a ruler of its own, since one that was fine enough for it couldn't be shared.
// If the grid drops that, the key is measured by the ruler before.
fn grid_for(segments: [Segment], mark_limit: Size) -> Grid {
  var stretches = List<Ruler>(), points = List<Ruler>()
  stretches.reserve_exact(segments.size)
  points.reserve_exact(segments.size)
  for segment in segments {
    Segment { piece: Piece { first, last, .. }, shift, share, .. } = segment
    ruler = Ruler {
      first: first.saturating_sub(1 << shift),
      last: last.saturating_add(1 << shift),
      shift,
      share,
    }

    if first < last {
      stretches.push(ruler)
    } else {
      points.push(ruler)
      if edit stretches.last() is some(before) { before.share += share }
    }
  }

  Grid.new(stretches, points, mark_limit)
}

fn guide_for(lasts: [u64], cells: Grid) -> List<u16> {
  var guide = List<u16>()
  guide.reserve_exact(Int(cells.cell_of(u64.max_value())) + 2)
  for bucket, last in lasts {
    cell = Int(cells.cell_of(last))
    guide.grow_to(cell + 1, u16(bucket))
    if last < u64.max_value() and cells.cell_of(last + 1) == cell { guide[cell] |= max_buckets }
  }

  // This ends a search in the last cell.
  guide.push(u16(lasts.size - 1))
  guide
}

pub fn Model.bucket_count(self) -> Size { @lasts.size }

pub fn Model.first_key(self, bucket: Size) -> u64 {
  if bucket == 0 { 0 } else { @lasts[bucket - 1] + 1 }
}

pub inline fn Model.bucket_of(self, key: u64) -> Size { @bucket_in(Int(@grid.cell_of(key)), key) }

// `cell` must be the key's cell.
pub inline fn Model.bucket_in(self, cell: Size, key: u64) -> Size {
  entry = Int(@guide[cell])
  if entry < max_buckets { return entry }

  first = entry - max_buckets
  first + @lasts[first..@guide[cell + 1] % max_buckets].partition_point(last => last < key)
}
