fn positions(size: Size) -> List<u64> { List.filled_by(size, at => u64(at)) }

test "the sample comes from every stretch, and isn't fooled by a period" {
  var sample = List.filled(100, u64(0))
  fill(positions(1000), edit sample)
  expect sample.map(key => key / 10) == positions(100)
  expect Set.of(sample.map(key => key % 10)).size == 10
}

// Returns the positions that a large sample is drawn from.
fn large_sample(size: Size, array_size: Size) -> List<u64> {
  var sample = List.filled(size, u64(0))
  fill_large(positions(array_size), edit sample)
  sample
}

test "a large sample draws no position twice" (drawn: u8, left_out: u8) {
  size = 1 + Int(drawn)
  expect Set.of(large_sample(size, size + left_out)).size == size
}

test "a large sample is spread evenly to the array's end, and isn't fooled by a period" {
  size = each(10_001, 24_000, 30_001, 40_000, 60_000)
  sample = large_sample(size, 60_000).map(Int)
  for tenth in 0..10 {
    expect (F64(sample.count(at => at / 6000 == tenth)) / F64(size)).is_near(0.1, 0.005)
  }

  for period in 2..=10 {
    for phase in 0..period {
      share = F64(sample.count(at => at % period == phase)) / F64(size)
      expect share.is_near(1.0 / F64(period), 0.02)
    }
  }
}
