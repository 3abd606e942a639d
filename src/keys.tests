fn keys_rise<T: Sortable>(values: [T]) -> Bool {
  for i in 1..values.size {
    if values[i - 1].key() >= values[i].key() { return false }
  }

  true
}

test "floats run from minus infinity through both zeros to infinity, and then NaN" {
  (infinity, most) = (F64.infinity(), F64.max_value())
  expect keys_rise([-infinity, -most, -1.0, -5e-324, -0.0, 0.0, 5e-324, 1.0, most, infinity])
  expect keys_rise([infinity, F64.nan()]) and keys_rise([infinity, -F64.nan()])
  expect keys_rise([-F32.infinity(), F32(-1), -F32(0), F32(0), F32(1), F32.infinity(), F32.nan()])
}

test "a smaller float has a smaller key" (a: F64, b: F64, c: F32, d: F32) {
  if a < b { expect a.key() < b.key() }
  if c < d { expect c.key() < d.key() }
}

test "a key gives its float back" (a: F64, b: F32) {
  expect F64.from_key(a.key()).bits() == a.bits()
  expect F32.from_key(b.key()).bits() == b.bits()
}

test "signed integers keep their order, and come back" (a: Int, b: Int, c: i32, d: i32) {
  expect (a < b) == (a.key() < b.key()) and Int.from_key(a.key()) == a
  expect (c < d) == (c.key() < d.key()) and i32.from_key(c.key()) == c
}

test "unsigned integers keep their order, and come back" (a: u64, b: u64, c: u32, d: u32) {
  expect (a < b) == (a.key() < b.key()) and u64.from_key(a.key()) == a
  expect (c < d) == (c.key() < d.key()) and u32.from_key(c.key()) == c
}

test "one pair that's out of order is noticed, wherever it is" {
  (lesser, greater) = each((1.0, 2.0), (-0.0, 0.0), (F64.infinity(), F64.nan()))
  split = each(1..100)
  expect is_sorted(List.filled(split, lesser) + List.filled(100 - split, greater))
  expect not is_sorted(List.filled(split, greater) + List.filled(100 - split, lesser))
}

test "a u64's float is the nearest one, even beside a tie" (number: u64) {
  tie = (number & ~u64(2047)) | (1 << 63) | 1024
  for tried in [number, tie - 1, tie, tie + 1] { expect tried.nearest_float() == F64(tried) }
}

// The other tests compare keys, so this ties those to the bits.
test "a float's key is its ordered bits" (any_float: F64) {
  (infinity, most) = (F64.infinity(), F64.max_value())
  for x in [any_float, F64.nan(), infinity, most, 5e-324, 0.0] {
    expect x.key() == x.ordered_bits() and (-x).key() == (-x).ordered_bits()
  }
}
