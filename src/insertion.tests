import random
import ./rows { sort_both_ways }

test "insertion sort is right however far the values have to move" (input: List<u64>) {
  var values = input.repeat(each(1, 9))
  expected = values.sorted()
  sort_both_ways(edit values, sort, sort)
  expect values == expected
}

test "it finds one value that's out of place, wherever that is" {
  var values = List.filled_by(100, i => i)
  values[each(0..100)] = -1
  expected = values.sorted()
  sort_both_ways(edit values, sort, sort)
  expect values == expected
}

test "it orders the zeros and NaNs that a sweep leaves alone" {
  var values = [F64.nan(), 0.0, -0.0].repeat(30)
  expected = values.map(value => value.key()).sorted()
  sort_both_ways(edit values, sort, sort)
  expect values.map(value => value.key()) == expected
}

fn expect_sweep_sorts<T: Sortable + Ordered>(input: [T], least: T, greatest: T) {
  var values = copy input
  values.grow_to((input.size + reach).round_up(stride), greatest)
  sweep(edit values, least)
  expect values[..reach + input.size] == List.filled(reach, least) + input.sorted()
}

test "a sweep sorts stretches that are within its reach" (seed: u32) {
  var rng = random.new(seed), values = List<Int>()
  for stretch in 0..40 {
    values += List.filled_by(rng.below(reach + 1), _ => 10 * stretch + rng.below(10))
  }

  expect_sweep_sorts(values, 0, 400)
  expect_sweep_sorts(values.map(value => F32(value)), 0.0, 400.0)
}
