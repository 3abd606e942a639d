test "scratch is a small part of a large array" {
  for (size, percent) in [(16_384, 25), (32_768, 25), (1_000_000, 15), (10_000_000, 2)] {
    plan = Plan.for_array(size, 8) else panic("the array is large enough")
    expect 100 * plan.scratch_bytes(8) <= percent * 8 * size
  }
}

test "scratch is at most a quarter of any array, and at most 2 MiB" (extra: Size, shift: u8) {
  row_bytes: RowBytes = each(4, 8, 12, 16)
  size = min_bytes.ceil_div(row_bytes) + (extra >> (1 + shift % 56))
  plan = Plan.for_array(size, row_bytes) else panic("the array is large enough")
  expect plan.scratch_bytes(row_bytes) <= min(size * row_bytes / 4, 2 << 20)
}

test "an array under 128 KiB gets no plan" {
  expect Plan.for_array(16_383, 8) is none and Plan.for_array(32_767, 4) is none
}

test "a sample grows to the size that's wanted, or until one more key wouldn't fit" (
  extra: Size,
  shift: u8,
) {
  (row_bytes, wanted) = (RowBytes(each(4, 8, 12, 16)), each(0, 500, 4000, 50_000, Int.max_value()))
  size = min_bytes.ceil_div(row_bytes) + (extra >> (1 + shift % 56))
  usual = Plan.for_array(size, row_bytes) else panic("the array is large enough")
  plan = usual.with_sample_size(wanted, size, row_bytes)
  spare_bytes = min(size * row_bytes / 4, 2 << 20) - plan.scratch_bytes(row_bytes)
  expect spare_bytes >= 0 and usual.sample_size() <= plan.sample_size() <= size
  if wanted <= usual.sample_size() {
    expect plan == usual
  } else {
    expect plan.sample_size() == wanted or (plan.sample_size() < wanted and spare_bytes < 8)
  }
}
