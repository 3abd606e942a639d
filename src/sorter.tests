import random
import ../bench/shapes { Shape }

// A plan this small takes a short list through every round.
const tiny = Plan { capacity: 40, bucket_limit: 16, fragment_size: 4 }
const small = Plan { capacity: 500, bucket_limit: 64, fragment_size: 8 }

// Sorts the values, checks the result, and returns the tally.
fn checked_sort<T: Sortable>(input: [T], plan: Plan) -> Tally {
  var values = copy input
  tally = sort(edit values, plan)
  expect values.map(value => value.key()) == input.map(value => value.key()).sorted()
  expect tally.total() == input.size
  tally
}

// Returns distinct values in which all that the first round samples are small, and the rest are
// large.
fn misleading(size: Size, plan: Plan) -> List<u64> {
  var sampled = List.filled(samples_per_bucket * plan.buckets_for(size), u64(0))
  fit.draw_sample(List.filled_by(size, at => u64(at)), edit sampled)
  var values = List.filled_by(size, at => u64(10 * size - at))
  for at in sampled { values[at] = at }
  values
}

test "it sorts any floats, under any plan" (
  runs: List<(F64, u8)>,
  last: F64,
  capacity: u8,
  seed: u8,
) {
  var rng = random.new(seed), values = [last].list()
  for (from, size) in runs {
    step = [0.0, 1.0, from * 1e-15][rng.below(3)]
    values += List.filled_by(size % 100, i => from + step * F64(i))
  }

  rng.shuffle(edit values)
  bucket_limit = 4 + rng.below(30)
  plan = Plan { capacity: 1 + Int(capacity), bucket_limit, fragment_size: 1 << rng.below(5) }
  _ = checked_sort(values, plan)
}

test "it sorts every shape over several rounds" {
  _ = checked_sort(shapes.generate(each(Shape.all), 5000, 1), tiny)
}

test "buckets that are too large for the cache are predicted again" {
  expect checked_sort(shapes.generate(:timestamps, 5000, 1), tiny) == Tally { predicted: 5000 }
}

test "what's still too large after the last round goes to the fallback" {
  plan = Plan { capacity: 10, bucket_limit: 4, fragment_size: 4 }
  expect checked_sort(shapes.generate(:timestamps, 5000, 1), plan).fallback > 4000
}

test "a bucket far fuller than predicted goes to the fallback" {
  expect checked_sort(misleading(10_000, small), small).fallback == 10_000 - 8 * 59
}

test is_overfull {
  0.5, 0.0625, 64  => false
  0.51, 0.0625, 64 => true
  0.125, 0.0, 64   => false
  0.13, 0.0, 64    => true
}

test "heavily repeated values aren't sorted again" {
  expect checked_sort(shapes.generate(:few_values, 10_000, 1), small) == Tally { repeated: 10_000 }
  values = shapes.generate(:missing_readings, 10_000, 1)
  expect checked_sort(values, small).repeated == values.count(value => value == -9999.0)
}
