import random
import ./rows { are_rows_of, no_companions, row_numbers }

// Sorts the values, alone and with row numbers, checks the results, and returns the tally.
fn finish(input: [Int]) -> Tally {
  var blanks = no_companions, numbers = row_numbers(input.size)
  tally = finish_with(input, edit blanks)
  expect finish_with(input, edit numbers) == tally and are_rows_of(input, input.sorted(), numbers)
  tally
}

fn finish_with<C: Sortable>(input: [Int], edit companions: [C]) -> Tally {
  var values = copy input, finisher = Finisher.new(input.size), tally = Tally {}
  var space = List.filled(input.size + padding, 0), companion_space = copy companions
  finisher.sort(edit values, edit companions, edit space, edit companion_space, edit tally)
  expect values == input.sorted() and tally.total() == input.size
  tally
}

test "it sorts any bucket" (first: Int, rest: List<Int>) { _ = finish(rest + [first]) }

test "evenly spread values are all placed by prediction, up to the largest bucket" {
  var rng = random.new(1)
  size = each(1, 2, 3, 4, 1000, max_capacity)
  expect finish(List.filled_by(size, _ => rng.below(1 << 40))) == Tally { predicted: size }
}

test "an outlier squeezes the rest into one slot, which gets a line of its own" {
  values = List.filled_by(100, i => -i) + [Int.max_value()]
  expect finish(values) == Tally { predicted: 101 }
  expect finish(values + [1 << 40]) == Tally { predicted: 102 }
}

// Each of these squeezes all that's below it into one slot, so together they use up every line.
const outliers: List<Int> = [1 << 20, 1 << 40, Int.max_value()]

test "a slot that's still crowded under the last line goes to the fallback" {
  expect finish(List.filled_by(100, i => -i) + outliers) == Tally { predicted: 3, fallback: 100 }
}

test "a slot is only crowded above the limit" {
  expect finish(List.filled_by(32, i => -i) + outliers) == Tally { predicted: 35 }
  expect finish(List.filled_by(33, i => -i) + outliers).fallback == 33
}

test "it sorts clusters of any sizes, and clusters within them" (seed: u32) {
  var rng = random.new(seed)
  (outer, inner) = (rng.between(1, 40), rng.between(1, 6))
  _ = finish(List.filled_by(rng.between(1, 1000), _ => {
    (rng.below(outer) << 40) + (rng.below(inner) << 20) + rng.below(50)
  }))
}

test "repeated values aren't sorted again" {
  expect finish([3, 1, 2].repeat(50) + [0]) == Tally { predicted: 1, repeated: 150 }
  expect finish(List.filled(max_capacity, 7)) == Tally { repeated: max_capacity }
}

test "repeats count as repeated, even if their neighbors use up every line" {
  expect finish([1, 0].repeat(50) + [2] + outliers)
    == Tally { predicted: 3, repeated: 100, fallback: 1 }
}

test "a finisher can be used again, on a smaller bucket" {
  var finisher = Finisher.new(5)
  var tally = Tally {}
  var first = [5, 4, 3, 2, 1]
  var second = [9, -9, 0]
  var space = List.filled(5 + padding, 0)
  var blanks = no_companions
  var blank_space = no_companions
  finisher.sort(edit first, edit blanks, edit space, edit blank_space, edit tally)
  finisher.sort(edit second, edit blanks, edit space, edit blank_space, edit tally)
  expect first == [1, 2, 3, 4, 5] and second == [-9, 0, 9] and tally.predicted == 8
}
