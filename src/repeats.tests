import random
import ./team { team_size }

// Sorts the values by counting, checks the result, and returns the tally of those that were
// counted.
fn checked_sort<T: Sortable>(input: [T], scale: Scale) -> Tally {
  var values = copy input
  repeats = take_out(edit values, scale, each(1, team_size))
  values[..repeats.uncounted].sort_by(value => value.key())
  counted = repeats.put_back(edit values).written
  expect values.map(value => value.key()) == input.map(value => value.key()).sorted()
  expect counted.total() + repeats.uncounted == input.size
  counted
}

fn scale_for<T: Sortable>(sample: [T], slots: SlotCount) -> Scale? {
  fit_scale<T>(sample.map(value => value.key()).sorted(), slots)
}

test "any floats are sorted, on the scale of any two others" (
  a: F64,
  b: F64,
  others: List<F64>,
  seed: u8,
) {
  scale = scale_for([a, b], 8) else Scale { top: 4.5, slope: 1.0, slots: 8 }
  var rng = random.new(seed)
  var input = (others + [a, b, 0.0, -0.0, F64.nan(), F64.infinity(), -F64.infinity()]).repeat(3)
  rng.shuffle(edit input)
  _ = checked_sort(input, scale)
}

test "integers that share a slot are sorted, whichever each worker gave it to" (input: List<u8>) {
  base = each(u64(0), u64.max_value() - 255)
  scale = Scale { top: F64(base) + 200.0, slope: 0.05, slots: each(1, 8) }
  _ = checked_sort(input.map(value => base + u64(value)), scale)
}

test "rounded readings are all counted, and so are the missing ones" {
  readings = List.filled_by(50, i => F64(i - 20) / 100.0) + [-9999.0, F64.nan()]
  scale = scale_for(readings, 60) else panic("the readings are a step apart")
  expect checked_sort(readings.repeat(33), scale) == Tally { repeated: 33 * 52 }
  expect checked_sort(readings.repeat(32), scale) == Tally { predicted: 32 * 52 }
}

test "there's no scale unless it has room for nearly all of the sample" {
  steps = List.filled_by(100, i => 10 * i)
  expect scale_for(steps, 85) is not none and scale_for(steps, 84) is none
}

test "there's no scale without a step that floats can measure" {
  (infinity, most) = (F64.infinity(), F64.max_value())
  expect scale_for(each([1.0, 1.0], [0.0, 5e-324], [-most, most], [-infinity, infinity]), 8) is none
}

test "there's no scale for integers that are too large for floats to tell apart" {
  expect scale_for(List.filled_by(100, i => (1 << 60) + 50 * i), 1000) is none
}

test "a value's copies are added up, though only some workers could count them" {
  missed = each(2, 3, 32, 33)
  var values = [9.0].list()
    + List.filled(missed, 8.0)
    + List.filled(39 - missed, 1.0)
    + (List.filled(10, 8.0) + List.filled(30, 1.0)).repeat(3)
  counted = take_out(edit values, Scale { top: 4.5, slope: 1.0, slots: 8 }, team_size)
  merged = counted.put_back(edit values)
  expect merged.written.predicted == if missed == 2 { 31 } else { 1 }
  expect merged.strays == if missed is 3..=32 { missed } else { 0 }
}
