// The package's tests, by subject: values alone, the report, traps, rows, repeats, the sample's
// size, and a caller's own types.
import random
import sim
import ./bench/shapes { Shape }
import ./src/rows { row_numbers }
import ./src/sorter { Trap }
import ./test/support/checks { checked_sort, checked_sort_rows }
import ./test/support/inputs { Measurement, trap_input }

// As arrays of 8-byte values, these are just large enough to be sorted by prediction, comfortably
// so, and just large enough for a team.
const least = 16_384
const large = 32_768
const least_for_team = 81_920
const million = 1_000_000

// The F64s from `size - 1` down to 0.
fn falling(size: Size) -> List<F64> { List.filled_by(size, at => F64(size - 1 - at)) }

// ---- Values alone ----

test "it sorts every shape" {
  size = each(0, 1, 100, least, large, large + 77, least_for_team)
  outcome = checked_sort(shapes.generate(each(Shape.all), size, 1))
  expect (outcome.prediction is none) == (size < least)
}

test "it sorts any short list of floats" (input: List<F64>) {
  expect checked_sort(input).prediction is none
}

test "it sorts infinities and extreme outliers, whether the sample misses them or is full of them" {
  (infinity, most) = (F64.infinity(), F64.max_value())
  extremes = [F64.nan(), infinity, most, 5e-324, 0.0, -0.0, -5e-324, -most, -infinity]
  input = extremes.repeat(each(1, 40, 4000)) + shapes.generate(:timestamps, large, 1)
  expect checked_sort(input).prediction is not none
}

fn expect_sorts_like_std<T: Sortable + Ordered + Equal>(input: [T]) {
  var values = copy input
  expect sort(edit values).prediction is not none
  expect values == input.sorted()
}

test "it sorts every type, over its whole range or a narrow one" {
  var rng = random.new(1)
  shift = each(0, 40, 58)
  bits = List.filled_by(2 * large, _ => rng.next() >> shift) + [0, 1 << 63, u64.max_value()]
  expect_sorts_like_std(bits)
  expect_sorts_like_std(bits.map(n => Int.wrap(n -% 5)))
  expect_sorts_like_std(bits.map(n => u32.wrap(n)))
  expect_sorts_like_std(bits.map(n => i32.wrap(n -% 5)))
  expect_sorts_like_std(bits.map(n => F32(i32.wrap(n -% 5)) / 3.0))
}

// ---- The report ----

test "smooth data is predicted well, and hardly any of it falls back" {
  shape = each(Shape.uniform, :normal, :lognormal, :two_peaks, :timestamps, :sawtooth)
  outcome = checked_sort(shapes.generate(shape, 4 * large, 1))
  expect outcome.prediction is some(model) and model.error < 0.15 and model.overfull_buckets == 0
  expect outcome.tally.fallback < outcome.size / 20
}

test "no model is fitted to a short array, or to one that's in order" {
  short = shapes.generate(:normal, least - 1, 1)
  expect checked_sort(short) == Report { size: least - 1, tally: Tally { fallback: least - 1 } }
  rising = shapes.generate(:normal, large, 1).sorted()
  expect checked_sort(rising) == Report { size: large, tally: Tally { presorted: large } }
  expect checked_sort([2.5, 2.5, 2.5]) == Report { size: 3, tally: Tally { repeated: 3 } }
}

test "an array is predicted from 128 KiB on" {
  var short = row_numbers(32_767).reversed(), values = row_numbers(32_768).reversed()
  expect sort(edit short) == Report { size: 32_767, tally: Tally { fallback: 32_767 } }
  outcome = sort(edit values)
  expect short == row_numbers(32_767) and values == row_numbers(32_768)
  expect outcome.tally == Tally { predicted: 32_768 }
  expect outcome.prediction?.sample_size == 320 and outcome.scratch_bytes == 26_857
}

// This counts what was freed too, which is why it's tried on sorts that take one round.
test "a sort allocates no more than it reports, and a short one allocates nothing" {
  var values = shapes.generate(each(Shape.uniform, :few_values), each(1000, large, 5 * large), 1)
  var reported = 0
  allocated = sim.bytes_allocated(() => { reported = sort(edit values).scratch_bytes })
  expect reported / 2 <= allocated <= reported
}

test "a report prints on one line" {
  counts = Tally { predicted: 4, repeated: 3, presorted: 2, fallback: 1 }
  plain = "10 values: 4 predicted, 3 repeated, 2 presorted, 1 by the fallback"
  expect "{Report { size: 10, tally: counts }}" == plain

  model = Prediction { sample_size: 8, segments: 5, buckets: 7, error: 0.125, overfull_buckets: 1 }
  expect "{Report { size: 10, tally: counts, prediction: model, scratch_bytes: 64 }}"
    == plain
      + "; 5 segments from a sample of 8, 7 buckets, 1 overfull, error 12.5%; 64 bytes of scratch"
}

// ---- Traps ----

fn sort_trap(trap: Trap, size: Size) -> Report {
  var values = trap_input(trap, size)
  expected = values.sorted()
  outcome = sort(edit values)
  expect values == expected
  outcome
}

test "it sorts every trap" {
  _ = sort_trap(each(Trap.all), each(least - 1, least, least_for_team))
}

test "the traps that are meant to end in the fallback do" {
  size = each(large, least_for_team)
  overfull = sort_trap(:overfull_with_bad_pivots, size)
  expect overfull.prediction is some(Prediction { overfull_buckets: 1, sample_size, .. })
    and overfull.tally.fallback == size - sample_size

  wasted = sort_trap(:wasted_rounds, size)
  expect wasted.prediction is some(Prediction { overfull_buckets: 0, .. })
  expect wasted.tally.fallback > size / 5
}

test "it sorts rows with a trap in either array" {
  size = each(least / 2, least_for_team / 2)
  trap = trap_input(each(Trap.all), size, 16)
  expect checked_sort_rows(trap, shapes.generate(:falling, size, 1)).prediction is not none
  expect checked_sort_rows(List.filled(size, 2.5), trap).tally == Tally { repeated: size }
}

// ---- Rows ----

test "row numbers as companions give a stable sort" {
  var values = [3.5, -1.0, 3.5, 2.0], companions: List<u32> = [0, 1, 2, 3]
  expect sort_rows(edit values, edit companions) == Report { size: 4, tally: Tally { fallback: 4 } }
  expect values == [-1.0, 2.0, 3.5, 3.5] and companions == [1, 3, 0, 2]
}

test "all NaNs are tied, and the two zeros aren't" {
  (nan, infinity) = (F64.nan(), F64.infinity())
  other_nan = F64.from_bits(each(0x7ff8 << 48, 0xfff8 << 48, (0x7ff0 << 48) + 1, u64.max_value()))
  var values = [nan, 0.0, infinity, -0.0, other_nan, -infinity, 0.0]
  var companions = [5, 4, 3, 9, -2, 7, -8]
  _ = sort_rows(edit values, edit companions)
  expect values.map(F64.bits) == [-infinity, -0.0, 0.0, 0.0, infinity, nan, nan].map(F64.bits)
  expect companions == [7, 9, -8, 4, 3, -2, 5]
}

test "it sorts any short list of rows" (input: List<(F64, F32)>) {
  expect checked_sort_rows(input.map(row => row.0), input.map(row => row.1)).prediction is none
}

test "it sorts rows of every shape, and predicts them from 128 KiB in all" {
  size = each(100, least / 2 - 1, least / 2, least_for_team / 2)
  outcome = checked_sort_rows(
    shapes.generate(each(Shape.all), size, 1),
    shapes.generate(:outliers, size, 2),
  )
  expect (outcome.prediction is none) == (size < least / 2)
}

// Half of the values are tied, and the rest cover the type's whole range, as the companions do.
fn expect_sorts_pair<T: Sortable, C: Sortable>(
  from_bits: fn(u64) -> T,
  companion_from_bits: fn(u64) -> C,
) {
  var rng = random.new(1)
  for size in [300, least_for_team] {
    values = List.filled_by(size, at => from_bits(rng.next() >> (at % 2 * 58)))
    companions = List.filled_by(size, _ => companion_from_bits(rng.next()))
    expect (checked_sort_rows(values, companions).prediction is none) == (size == 300)
  }
}

fn expect_sorts_with_every_type<T: Sortable>(from_bits: fn(u64) -> T) {
  expect_sorts_pair(from_bits, bits => F64.from_bits(bits))
  expect_sorts_pair(from_bits, bits => F32.from_bits(u32.wrap(bits)))
  expect_sorts_pair(from_bits, bits => Int.wrap(bits))
  expect_sorts_pair(from_bits, bits => i32.wrap(bits))
  expect_sorts_pair(from_bits, bits => bits)
  expect_sorts_pair(from_bits, bits => u32.wrap(bits))
}

test "it sorts rows of all 36 pairs of types" {
  set_time_limit(120s)
  expect_sorts_with_every_type(bits => F64.from_bits(bits))
  expect_sorts_with_every_type(bits => F32.from_bits(u32.wrap(bits)))
  expect_sorts_with_every_type(bits => Int.wrap(bits))
  expect_sorts_with_every_type(bits => i32.wrap(bits))
  expect_sorts_with_every_type(bits => bits)
  expect_sorts_with_every_type(bits => u32.wrap(bits))
}

test "a million rows of distinct values are predicted" {
  set_time_limit(120s)
  base = u64(1) << 63
  var values = List.filled_by(million, at => u32(7919 * at % million))
  var companions = List.filled_by(million, at => base + u64(at))
  outcome = sort_rows(edit values, edit companions)
  expect outcome.prediction is not none and outcome.tally.predicted >= 990_000
  for at in 0..million {
    expect values[at] == at and companions[at] == base + u64(17_679 * at % million)
  }
}

test "rows are predicted from 128 KiB on, counting both arrays" {
  size = each(10_922, 10_923)
  var values = falling(size), companions = row_numbers(size)
  outcome = sort_rows(edit values, edit companions)
  expect values == falling(size).reversed() and companions == row_numbers(size).reversed()
  if size == 10_922 {
    expect outcome == Report { size, tally: Tally { fallback: size } }
  } else {
    expect outcome.tally == Tally { predicted: size }
    expect outcome.prediction?.sample_size == 272 and outcome.scratch_bytes == 21_855
  }
}

test "values in order count as presorted, though their companions move" {
  var values: List<i32> = [1, 1, 1, 1, 2]
  var companions: List<F32> = [F32.nan(), 0.0, -0.0, -5.5, -9.0]
  expected: List<F32> = [-5.5, -0.0, 0.0, F32.nan(), -9.0]
  expect sort_rows(edit values, edit companions)
    == Report { size: 5, tally: Tally { presorted: 5 } }
  expect values == [1, 1, 1, 1, 2] and companions.map(F32.bits) == expected.map(F32.bits)
}

test "many values in order are counted as they are alone, with no prediction" {
  (size, tied) = (each(large, least_for_team), each(1, 2, 33, 5000, least_for_team))
  values = List.filled_by(size, at => F64(at / tied))
  outcome = checked_sort_rows(values, shapes.generate(:normal, size, 1))
  expect outcome.tally == checked_sort(values).tally and outcome.prediction is none
}

test "rows that are all tied report scratch, but no prediction" {
  size = 100_000
  var values = List.filled(size, 2.5), companions = List.filled_by(size, at => size - 1 - at)
  expect sort_rows(edit values, edit companions, sample_size: each(0, 20_000))
    == Report { size, tally: Tally { repeated: size }, scratch_bytes: 283_642 }
  expect values == List.filled(size, 2.5) and companions == List.filled_by(size, at => at)
}

test "arrays of different lengths are refused and left alone, and two empty ones are fine" {
  var values = [2.0, 1.0, 3.0], companions = [1, 0]
  expect sort_rows(edit values, edit companions) fails LengthMismatch { values: 3, companions: 2 }
  expect sort_rows(edit values[..0], edit companions[..1]) fails LengthMismatch {
    values: 0,
    companions: 1,
  }

  expect values == [2.0, 1.0, 3.0] and companions == [1, 0]
  expect sort_rows(edit values[..0], edit companions[..0]) == Report { size: 0, tally: Tally {} }
  expect "{LengthMismatch { values: 3, companions: 2 }}"
    == "the lengths differ: 3 for the values, and 2 for their companions"
}

test "a short sort of rows allocates nothing" {
  var values = shapes.generate(:few_values, 1000, 1), companions = row_numbers(1000)
  expect sim.bytes_allocated(() => { _ = sort_rows(edit values, edit companions) }) == 0
}

// ---- Repeats ----

test "32 copies count as predicted and 33 as repeated, alone and in rows" {
  (copies, counts) = each((32, Tally { predicted: 32_000 }), (33, Tally { repeated: 33_000 }))
  size = 1000 * copies
  var values = List.filled_by(size, at => F64(7919 * at % 1000))
  expect checked_sort_rows(values, row_numbers(size)).tally == counts
  expect sort(edit values).tally == counts
  expect values == List.filled_by(size, at => F64(at / copies))
}

test "a stray value that comes twice isn't reported as heavily repeated" {
  outcome = checked_sort(shapes.generate(:few_values, large, 1) + [2.25, 2.25])
  expect outcome.tally.repeated == large
}

test "two NaNs count as repeated, and the two zeros don't" {
  nan = F64.nan()
  expect checked_sort([nan]) == Report { size: 1, tally: Tally { presorted: 1 } }
  expect checked_sort([nan, nan]) == Report { size: 2, tally: Tally { repeated: 2 } }
  expect checked_sort([-0.0, 0.0]) == Report { size: 2, tally: Tally { presorted: 2 } }

  var zeros = [0.0, -0.0]
  expect sort(edit zeros) == Report { size: 2, tally: Tally { fallback: 2 } }
  expect zeros.map(F64.bits) == [-0.0, 0.0].map(F64.bits)
}

test "an array of repeats that's wholly in order counts as presorted" {
  set_time_limit(120s)
  expect checked_sort(List.filled_by(million, at => F64(at / 1000)))
    == Report { size: million, tally: Tally { presorted: million } }
}

test "an array of repeats that's in order but for one swap counts as repeated" {
  set_time_limit(120s)
  rising = List.filled_by(million, at => F64(at / 1000))
  var values = copy rising
  values.swap(0, million - 1)
  outcome = sort(edit values)
  expect values == rising
  expect outcome.prediction is not none and outcome.tally == Tally { repeated: million }
}

test "jumbled copies of both zeros count as repeated" {
  set_time_limit(120s)
  input = List.filled_by(million, at => match 7919 * at % 997 {
    0..=50 => -1.0
    51..=499 => -0.0
    500..=949 => 0.0
    else => 1.0
  })

  expect checked_sort(input).tally == Tally { repeated: million }
}

test "scattered NaNs count as repeated, though two outliers come first" {
  var input = List.filled_by(20_000, at => if at % 10 == 9 { F64.nan() } else { F64(at % 10) })
  (input[0], input[1]) = (1e9, 2e9)
  expect checked_sort(input).tally.repeated == 19_998
}

test "a million rows of ten values all count as repeated" {
  set_time_limit(120s)
  var values = List.filled_by(million, at => F64(at % 10))
  var companions = row_numbers(million).reversed()
  expect sort_rows(edit values, edit companions).tally == Tally { repeated: million }
  for at in 0..million {
    value = at / 100_000
    expect values[at] == F64(value) and companions[at] == 9 - value + 10 * (at % 100_000)
  }
}

test "rounded readings count as repeated in rows, much as they do alone" {
  values = shapes.temperatures(each(least, large, least_for_team, 10 * large))
  (alone, in_rows) = (checked_sort(values), checked_sort_rows(values, row_numbers(values.size)))
  expect 100 * in_rows.tally.repeated >= 99 * alone.tally.repeated
}

// ---- The sample's size ----

fn scrambled_million() -> List<F64> { List.filled_by(million, at => F64(7919 * at % million)) }

test "a sample size that's no larger than the sort's own changes nothing" {
  set_time_limit(120s)
  var values = scrambled_million()
  usual = sort(edit values)
  expect "{usual}"
    == "1000000 values: 1000000 predicted, 0 repeated, 0 presorted, 0 by the fallback; "
      + "19 segments from a sample of 1328, 158 buckets, 0 overfull, error 6.2%; "
      + "1060052 bytes of scratch"

  for sample_size in [0, 500, 1328] {
    values = scrambled_million()
    expect sort(edit values, sample_size) == usual
  }
}

test "a sample size brings no prediction to a short array, or to one that's in order" {
  var short = [3.5, -1.0, 2.0], rising = List.filled_by(million, at => at)
  expect sort(edit short, sample_size: 2) == Report { size: 3, tally: Tally { fallback: 3 } }
  expect short == [-1.0, 2.0, 3.5]
  expect sort(edit rising, sample_size: 20_000)
    == Report { size: million, tally: Tally { presorted: million } }
}

test "a sample size changes nothing for short rows, or for ties among values that are in order" {
  size = each(100, large)
  values = List.filled_by(size, at => if size == large { at / 5000 } else { -at })
  companions = shapes.generate(:normal, size, 1)
  expect checked_sort_rows(values, companions, 2000) == checked_sort_rows(values, companions)
}

test "arrays of different lengths are refused with a sample size too" {
  var values = [2.0, 1.0, 3.0], companions = [1, 0]
  expect sort_rows(edit values, edit companions, sample_size: 2) fails LengthMismatch {
    values: 3,
    companions: 2,
  }

  expect values == [2.0, 1.0, 3.0] and companions == [1, 0]
}

test "rows take a sample size too" {
  set_time_limit(120s)
  var values = List.filled_by(million, at => F64(at % 10))
  var companions = row_numbers(million).reversed()
  outcome = sort_rows(edit values, edit companions, sample_size: 10_001)
  expect outcome.tally == Tally { repeated: million } and outcome.prediction?.sample_size == 10_001
  for at in 0..million {
    value = at / 100_000
    expect values[at] == F64(value) and companions[at] == 9 - value + 10 * (at % 100_000)
  }
}

test "every shape sorts with the largest sample, which fills the scratch and no more" {
  set_time_limit(120s)
  size = each(least, least_for_team)
  input = shapes.generate(each(Shape.all), size, 1)
  alone = checked_sort(input, Int.max_value())
  expect 2 * size - 8 < alone.scratch_bytes <= 2 * size
  expect alone.prediction is some(model) and 1000 < model.sample_size < alone.scratch_bytes / 8

  in_rows = checked_sort_rows(input, row_numbers(size), Int.max_value())
  expect 3 * size - 8 < in_rows.scratch_bytes
}

test "the largest sample shrinks where a team starts to need scratch" {
  (size, sample_size, scratch_bytes) = each((81_919, 12_760, 163_838), (81_920, 1980, 163_834))
  var values = falling(size)
  outcome = sort(edit values, Int.max_value())
  expect values == falling(size).reversed() and outcome.tally == Tally { predicted: size }
  expect outcome.prediction?.sample_size == sample_size and outcome.scratch_bytes == scratch_bytes
}

// Equal stretches of 12 values would miss the last 76,000, for an error of at least 0.076.
test "a large sample reaches the end of the array" {
  set_time_limit(120s)
  var values = List.filled_by(million, at => F64(-at))
  expect sort(edit values, sample_size: 77_000).prediction is some(model)
    and (model.sample_size, model.overfull_buckets) == (77_000, 0)
    and model.error < 0.05
}

test "a larger sample of a million distinct values has a lower error" {
  set_time_limit(120s)
  var values = scrambled_million()
  outcome = sort(edit values, sample_size: 20_000)
  expect values == List.filled_by(million, at => F64(at))
  expect outcome.prediction
      is some(Prediction { sample_size: 20_000, overfull_buckets: 0, error, .. })
    and error < 0.06
}

// The errors of eight columns from one normal curve, least first.
fn normal_errors(sample_size: SampleSize) -> List<F64> {
  outcomes =
    List.filled_by(8, seed => checked_sort(shapes.generate(:normal, 20_000, seed), sample_size))
  outcomes.filter_map(outcome => outcome.prediction?.error).sorted_by(error => error)
}

test "a larger sample's errors are lower, and luck sways them less" {
  (usual, larger) = (normal_errors(0), normal_errors(2000))
  expect larger[7] < usual[0] and larger[7] - larger[0] < usual[7] - usual[0]
}

test "a larger sample of ten values predicts their shares closely" {
  set_time_limit(120s)
  var values = List.filled_by(million, at => F64(at % 10))
  outcome = sort(edit values, sample_size: 20_000)
  expect values == List.filled_by(million, at => F64(at / 100_000))
  expect outcome.tally == Tally { repeated: million }
  expect outcome.prediction is some(Prediction { sample_size: 20_000, error, .. }) and error < 0.02
}

fn error_of(outcome: Report) -> F64 { outcome.prediction?.error else panic("no model was fitted") }

test "a larger sample of 64 repeated floats has a lower error, alone and in rows" {
  set_time_limit(120s)
  input = List.filled_by(million, at => F64(at % 64))
  usual_error = error_of(checked_sort(input))
  for outcome in [
    checked_sort(input, 20_000),
    checked_sort_rows(input, row_numbers(million), 20_000),
  ] {
    expect outcome.tally == Tally { repeated: million }
      and outcome.prediction?.sample_size == 20_000
    expect error_of(outcome) < 0.1 and error_of(outcome) < usual_error
  }
}

test "repeated integers that are far apart have a low error" {
  set_time_limit(120s)
  var values = List.filled_by(million, at => 1000 * (at % 64))
  outcome = sort(edit values, sample_size: 20_000)
  expect values == List.filled_by(million, at => 1000 * (at / 15_625))
  expect outcome.tally == Tally { repeated: million } and error_of(outcome) < 0.1
}

test "14 repeated floats have a low error, however they're shuffled" {
  var input = List.filled_by(20_000, at => F64(at % 14)), rng = random.new(each(0..8))
  if each(false, true) { rng.shuffle(edit input) }
  outcome = checked_sort(input, 2000)
  expect outcome.tally == Tally { repeated: 20_000 } and error_of(outcome) < 0.1
}

// ---- A caller's own types ----

data Cents { amount: u32 }

Cents is Sortable {
  bytes = 4
  fn key(self) -> u64 { @amount }
  fn from_key(key: u64) -> Cents { Cents { amount: u32(key) } }
}

test "a caller's own type needs only its keys" {
  var rng = random.new(1)
  spread = each(100, 1 << 32)
  var values = List.filled_by(large, _ => Cents { amount: u32(rng.below(spread)) })
  expected = values.sorted_by(value => value.amount)
  expect sort(edit values).prediction is not none and values == expected
}

data Altitude { meters: i32 }

Altitude is Sortable {
  bytes = 4
  fn key(self) -> u64 { Int(@meters).key() }
  fn from_key(key: u64) -> Altitude { Altitude { meters: i32(Int.from_key(key)) } }
}

test "a caller's own type needn't have a value whose key is 0" {
  var values = List.filled_by(large, at => Altitude { meters: i32(9000 - at) })
  expected = values.reversed()
  expect sort(edit values).prediction is not none and values == expected
}

test "a caller's own types can be in either array" {
  var rng = random.new(1)
  prices = List.filled_by(large, _ => Cents { amount: u32(rng.below(100)) })
  altitudes = List.filled_by(large, _ => Altitude { meters: i32(rng.below(9000)) })
  expect checked_sort_rows(prices, altitudes).prediction is not none
  expect checked_sort_rows(altitudes, prices).prediction is not none
}

test "a field that the key leaves out is kept, at every size" {
  set_time_limit(120s)
  var values = List.filled_by(each(1000, 100_000, million), at => Measurement {
    reading: i32(7919 * at % 1000),
    sensor: 7,
  })

  _ = sort(edit values)
  expect values.is_sorted_by(value => value.reading)
  expect values.count(value => value.sensor != 7) == 0
}

test "a field that the key leaves out stays in its row, in either array" {
  (size, is_rising) = (each(100, least, least_for_team), each(false, true))
  readings = each(1, 7, 5000)
  input = List.filled_by(size, at => Measurement {
    reading: i32(if is_rising { at * readings / size } else { 7919 * at % readings }),
    sensor: u32(size - 1 - at),
  })

  var values = copy input, sensors = input.map(value => value.sensor)
  _ = sort_rows(edit values, edit sensors)
  expect values == input.sorted_by(value => (value.reading, value.sensor))
  expect sensors == values.map(value => value.sensor)

  _ = sort_rows(edit sensors, edit values)
  expect values == input.reversed() and sensors == row_numbers(size)
}
