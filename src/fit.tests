fn ramp(from: Int, step: Int, size: Size) -> List<u64> {
  List.filled_by(size, i => u64(from + step * i))
}

test "the pieces cover every key in order, and count the sample" (
  runs: List<(u64, u8)>,
  key: u64,
  spare: u8,
) {
  sample = (runs.flat_map(((value, count)) => List.filled(count % 20, value)) + [key]).sorted()
  pieces = cut(sample, 3 + Int(spare))
  expect pieces.size <= 3 + Int(spare)
  expect pieces[0].first == 0 and pieces[pieces.size - 1].last == u64.max_value()
  for at, piece in pieces {
    if at > 0 { expect piece.first == pieces[at - 1].last + 1 }
    expect piece.samples == sample.count(sampled => piece.first <= sampled <= piece.last)
  }
}

test "an even sample is one piece, with one on each side for outliers" {
  expect cut(ramp(1000, 10, 100), 50) == [
    Piece { first: 0, last: 999, samples: 0 },
    Piece { first: 1000, last: 1990, samples: 100 },
    Piece { first: 1991, last: u64.max_value(), samples: 0 },
  ]
}

test "a key that's frequent in the sample is a piece by itself, even the least or the greatest" {
  key = each(u64(0), 1000, 1505, u64.max_value())
  sample = (ramp(1001, 10, 100) + List.filled(8, key)).sorted()
  expect cut(sample, 50).has(Piece { first: key, last: key, samples: 8 })
}

test "the chain stays within the tolerance of a curved sample" {
  sample = List.filled_by(1000, i => u64(i * i * i))
  pieces = cut_within(sample, 8, 20) else panic("a smooth curve needs few pieces")
  var before = 0
  for piece in pieces {
    for rank in 0..piece.samples {
      along = F64(sample[before + rank] - piece.first) / piece.width()
      expect (along * F64(piece.samples) - F64(rank)).abs() <= 8.0
    }

    before += piece.samples
  }
}
