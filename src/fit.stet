// Chooses where a chain of straight segments bends, so that it follows a sorted sample. The floats
// here only steer that choice. The pieces cover every key once and in order, however they round.
import ./keys { is_in_order }

// The keys from `first` to `last`, of which `samples` are in the sample.
pub data Piece { first: u64, last: u64, samples: Size } where first <= last

// Cuts all of the keys into at most `limit` pieces, in each of which the sample is spread about
// evenly.
pub fn cut(sample: [u64], limit: Int) -> List<Piece> {
  require sample.size > 0, limit >= 3
  proved require is_in_order(sample), limit <= Size.max_items()
  claim never panics
  claim terminates
  claim result.size <= limit
    and cover_all_keys(result)
    and result.sum(piece => piece.samples) <= sample.size

  // A smaller tolerance would follow the sample's noise, which grows with its square root.
  var tolerance = max(sample.size.isqrt() / 5, 8)
  loop {
    decreases max(sample.size + 1 - tolerance, 0)

    if cut_within(sample, tolerance, limit) is some(pieces) { return pieces }
    tolerance *= 2
  }
}

// No sampled key is more than `tolerance` ranks from its piece's line, and a key that has that many
// copies is frequent, and is a piece by itself. So are the keys below the sample and those above
// it, which keeps an outlier from stretching a line. Returns none if that takes more than `limit`
// pieces.
fn cut_within(sample: [u64], tolerance: Size, limit: Int) -> List<Piece>? {
  require sample.size > 0, tolerance > 0
  proved require is_in_order(sample), 3 <= limit <= Size.max_items()
  claim never panics
  claim if tolerance > sample.size { result is not none }
  claim if result is some(pieces) {
    pieces.size <= limit
      and cover_all_keys(pieces)
      and pieces.sum(piece => piece.samples) <= sample.size
  }

  var pieces = List<Piece>(), first = u64(0), used: Size = 0
  pieces.reserve(limit)
  while pieces.size < limit {
    invariant are_end_to_end(pieces) and pieces.sum(piece => piece.samples) == used <= sample.size
    invariant first == if pieces.is_empty() { 0 } else { pieces[pieces.size - 1].last + 1 }
    invariant if tolerance > sample.size {
      if used == sample.size {
        pieces.size <= 2
      } else {
        used == 0 and (pieces.size == 0 or (pieces.size == 1 and first == sample[0]))
      }
    }

    piece = if used == sample.size {
      Piece { first, last: u64.max_value(), samples: 0 }
    } else if first < sample[0] {
      Piece { first, last: sample[0] - 1, samples: 0 }
    } else {
      longest_piece(first, sample[used..], tolerance)
    }

    pieces.push(piece)
    if piece.last == u64.max_value() { return pieces }
    first = piece.last + 1
    used += piece.samples
  }

  none
}

// Returns the piece that starts at `first`. `rest` is the sample from there on. Each key that the
// piece passes narrows the range of slopes that it may have, until the next end is out of that
// range.
fn longest_piece(first: u64, rest: [u64], tolerance: Size) -> Piece {
  require rest.size > 0, first <= rest[0]
  proved require is_in_order(rest), tolerance > 0
  claim result.first == first and result.samples <= rest.size
  claim result.samples == rest.size or result.last < rest[result.samples]
  claim if tolerance > rest.size { result.samples == rest.size }
  claim never panics

  var used = copies(rest, first)
  if used >= tolerance { return Piece { first, last: first, samples: used } }

  var piece = piece_before(first, rest, used), least_slope = 0.0, greatest_slope = F64.infinity()
  while used < rest.size {
    decreases rest.size - used

    repeats = copies(rest[used..], rest[used])
    if repeats >= tolerance { break }
    least_slope = least_slope.max_ignoring_nan(F64(used - tolerance) / piece.width())
    greatest_slope = greatest_slope.min_ignoring_nan(F64(used + tolerance) / piece.width())

    used += repeats
    longer = piece_before(first, rest, used)

    // Fewer samples than the tolerance can't stray that far, however the floats round.
    is_in_range = least_slope <= F64(used) / longer.width() <= greatest_slope
    if used >= tolerance and not is_in_range { break }
    piece = longer
  }

  piece
}

// Returns the piece that ends just before `rest[used]`, or with the sample if it's all used.
fn piece_before(first: u64, rest: [u64], used: Size) -> Piece {
  last = if used < rest.size { rest[used] - 1 } else { rest[rest.size - 1] }
  Piece { first, last, samples: used }
}

fn Piece.width(self) -> F64 { F64(@last - @first) + 1.0 }

pub fn Piece.density(self) -> F64 { F64(@samples) / @width() }

// Counts the copies of `key` at the start of `sample`.
fn copies(sample: [u64], key: u64) -> Size {
  sample.find_where(other => other != key) else sample.size
}

pub spec fn cover_all_keys(pieces: [Piece]) -> Bool {
  are_end_to_end(pieces) and pieces.size > 0 and pieces[pieces.size - 1].last == u64.max_value()
}

spec fn are_end_to_end(pieces: [Piece]) -> Bool {
  every i, piece in pieces {
    piece.first == if i == 0 { 0 } else { pieces[i - 1].last + 1 }
  }
}
