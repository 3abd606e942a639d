import random
import ./rows { are_rows_of, no_companions, row_numbers, sort_both_ways }

fn sorts_like_std(values: [Int], levels: Size) -> Bool {
  var sorted = copy values, numbers = row_numbers(values.size)
  quicksort(edit sorted, edit numbers, 0, levels)
  sorted == values.sorted() and are_rows_of(values, sorted, numbers)
}

test "it sorts any list, at whichever level heapsort takes over" (values: List<Int>) {
  expect sorts_like_std(values, each(0, 1, 2, 64))
}

test "it sorts long lists, with few or many repeats" (seed: u32) {
  var rng = random.new(seed)
  spread = 1 << rng.below(20)
  values = List.filled_by(rng.below(600), _ => Int.min_value() + rng.below(spread))
  expect sorts_like_std(values, rng.below(12))
}

test "it sorts rising, falling and sawtooth lists" {
  (step, period) = (each(1, -1), each(2, 7, 100, 1000))
  var values = List.filled_by(1000, i => step * (i % period))
  expected = values.sorted()
  sort_both_ways(edit values, sort, sort)
  expect values == expected
}

test "it sorts infinities and NaN" {
  var values = [F64.nan(), 1.0, F64.infinity(), -F64.infinity()].repeat(10)
  sort_both_ways(edit values, sort, sort)
  expect values[..30] == [-F64.infinity(), 1.0, F64.infinity()].flat_map(x => List.filled(10, x))
  expect values[30..].all(x => x.is_nan())
}

test "the worst order leaves nearly every value to heapsort, which sorts them" {
  size = each(5000, 16_383)
  var values = worst_order(size), rest = copy values
  for _ in 0..levels_for(size) {
    pivot = choose_pivot(rest)
    var blanks = no_companions
    rest = rest.split_off(partition(edit rest, edit blanks, key => key < pivot))
  }

  expect rest.size > size * 9 / 10
  sort_both_ways(edit values, sort, sort)
  expect values == List.filled_by(size, at => u64(at))
}
