test "a line starts at its first place, rises, and stays within its places" (
  keys: [u64; 4],
  places: PlaceCount,
) {
  [low, a, b, high] = keys.sorted() else panic("there are four keys")
  line = Line.across(low, high, places)
  expect 0 == line.place(low) <= line.place(a) <= line.place(b) <= line.place(high) < places
}

test "the widest line uses all of its places" {
  line = Line.across(0, u64.max_value(), 1 << 16)
  expect line.place(1 << 63) == 1 << 15 and line.place(u64.max_value()) == (1 << 16) - 1
}

test "each key gets its own place if there are enough" {
  key = each(0..10)
  expect Line.across(100, 109, each(10, 11, 5000)).place(u64(100 + key)) == key
}
