import random
import ../bench/shapes { Shape }
import ../test/support/checks { check_rows, check_values, key_pairs }
import ./model { Model }
import ./plan { max_rounds }
import ./report { Prediction }
import ./rounds { Worker, new_fragments }
import ./rows { row_numbers }
import ./tally { Tally }
import ./team { team_size }
import ./ties

// A plan this small takes a short list through every round.
const tiny = Plan { capacity: 40, bucket_limit: 16, later_bucket_limit: 16 }
const small = Plan { capacity: 500, bucket_limit: 59, later_bucket_limit: 59 }

fn any_plan(edit rng: random.Rng) -> Plan {
  bucket_limit = 4 + rng.below(30)
  Plan {
    workers: if rng.chance(0.5) { 1 } else { team_size },
    capacity: 1 + rng.below(300),
    bucket_limit,
    later_bucket_limit: bucket_limit,
  }
}

// Sorts rows as the package's `sort_rows` does, but under any plan.
fn sort_with_ties<T: Sortable, C: Sortable>(
  edit values: [T],
  edit companions: [C],
  plan: Plan,
) -> Report {
  report = sort_rows(edit values, edit companions, plan)
  ties.sort(edit values, edit companions, plan)
  report
}

// Sorts the values under a plan, alone and as a team, checks the result, and returns the report.
// Unlike the shared `checked_sort`, it can't hold these made-up plans to the limit on scratch, but
// it knows the plan, and so can check the count of repeats.
fn sort_under<T: Sortable>(input: [T], plan: Plan) -> Report {
  var values = copy input
  report = sort(edit values, Plan { ..plan, workers: each(1, team_size) })
  check_values(input, values, report)
  expect_repeats_counted(report.tally, values, plan)
  report
}

// The same for rows.
fn sort_rows_under<T: Sortable, C: Sortable>(input: [T], with_input: [C], plan: Plan) -> Report {
  var values = copy input, companions = copy with_input
  report =
    sort_with_ties(edit values, edit companions, Plan { ..plan, workers: each(1, team_size) })
  check_rows(key_pairs(input, with_input), key_pairs(values, companions), report)
  expect_repeats_counted(report.tally, values, plan)
  report
}

// Just the values with over 32 copies count as repeated, unless they were in an overfull bucket. A
// round of at most 8 buckets has none of those.
fn expect_repeats_counted<T: Sortable>(counts: Tally, sorted: [T], plan: Plan) {
  overfull = if plan.bucket_limit > 8 { counts.fallback } else { 0 }
  expect counts.repeated <= count_with_many_copies(sorted) <= counts.repeated + overfull
}

fn count_with_many_copies<T: Sortable>(sorted: [T]) -> Int {
  sorted.chunks_by(value => value.key()).map(run => run.size).filter(copies => copies > 32).sum()
}

// Returns distinct values in which all that the first round samples are small, and the rest are
// large.
fn misleading(size: Size, plan: Plan) -> List<u64> {
  var values = List.filled_by(size, at => u64(10 * size - at))
  for at in sampled_positions(size, plan.bucket_limit) { values[at] = at }
  values
}

test "it sorts any floats, under any plan" (
  runs: List<(F64, u8)>,
  last: F64,
  capacity: u8,
  seed: u8,
) {
  var rng = random.new(seed), values = [last].list()
  for (from, size) in runs {
    step = [0.0, 1.0, from * 1e-15][rng.below(3)]
    values += List.filled_by(size % 100, i => from + step * F64(i))
  }

  rng.shuffle(edit values)
  _ = sort_under(values, Plan { ..any_plan(edit rng), capacity: 1 + Int(capacity) })
}

// Few keys are any value's, so it notices a key that the sort made up.
data Sparse { number: u32 }

const sparse_tag = 0x5a5a

Sparse is Sortable {
  bytes = 4
  fn key(self) -> u64 { (u64(@number) << 16) + sparse_tag }

  fn from_key(key: u64) -> Sparse {
    if u16.wrap(key) != sparse_tag { panic("no value has this key") }
    Sparse { number: u32(key >> 16) }
  }
}

test "it only asks for the values of real keys" (seed: u32) {
  var rng = random.new(seed)
  (spread, stray_share) = (1 << rng.below(16), [0.0, 0.1, 1.0][rng.below(3)])
  values = List.filled_by(rng.between(1, 1000), _ => {
    Sparse { number: u32(rng.below(if rng.chance(stray_share) { 1 << 32 } else { spread })) }
  })

  _ = sort_under(values, each(tiny, small))
}

test "it sorts every shape over several rounds" {
  _ = sort_under(shapes.generate(each(Shape.all), 5000, 1), tiny)
}

test "buckets that are too large for the cache are predicted again" {
  expect sort_under(shapes.generate(:timestamps, 5000, 1), tiny).tally == Tally { predicted: 5000 }
}

test "what's still too large after the last round goes to the fallback" {
  plan = Plan { capacity: 10, bucket_limit: 4, later_bucket_limit: 4 }
  expect sort_under(shapes.generate(:timestamps, 5000, 1), plan).tally.fallback > 4000
}

test "a bucket far fuller than predicted goes to the fallback" {
  report = sort_under(misleading(10_000, small), small)
  expect report.tally == Tally { predicted: 472, fallback: 9528 }
  expect report.prediction is some(Prediction { sample_size: 472, overfull_buckets: 1, error, .. })
    and error.is_near(0.9528, 1e-9)
}

test "a later round sends an overfull bucket to the fallback too" {
  var values = misleading(10_000, small), blanks = no_companions
  var worker = Worker.new(new_fragments(values, blanks, small), small)
  worker.sort_bucket(edit values, edit blanks, false, each(1..max_rounds))
  expect values.is_sorted() and worker.tally == Tally { predicted: 472, fallback: 9528 }
}

test "the report judges the model by where it sends each value, even if they were counted" {
  input = shapes.generate(each(Shape.all), 5000, 1)
  plan = Plan { ..small, later_bucket_limit: 8, extra_samples: each(0, 2500) }
  sample = sampling.draw_first(input, plan)
  model = Model.fit(sample, plan.bucket_limit)
  var surplus = model.shares.map(share => -share)
  for value in input {
    surplus[model.bucket_of(value.key())] += 1.0 / F64(input.size)
  }

  judged = sort_under(input, plan).prediction else panic("the sorter always fits a model")
  expect judged.sample_size == sample.size == 472 + plan.extra_samples
  expect (judged.segments, judged.buckets) == (model.segment_count, model.bucket_count())
  expect (judged.error - surplus.filter(share => share > 0.0).sum()).abs() < 1e-9
}

test "heavily repeated values aren't sorted again" {
  expect sort_under(shapes.generate(:few_values, 10_000, 1), small).tally
    == Tally { repeated: 10_000 }
  values = shapes.generate(:missing_readings, 10_000, 1)
  expect sort_under(values, small).tally.repeated == values.count(value => value == -9999.0)
}

test "a value only counts as repeated if it has over 32 copies" (seed: u32) {
  var rng = random.new(seed), values = shapes.generate(:few_values, 1000, seed)
  for _ in 0..=rng.below(3) { values.grow_by(rng.between(1, 40), 12.0 * rng.float()) }
  if rng.chance(0.5) { rng.shuffle(edit values) }
  _ = sort_under(values, each(tiny, small))
}

test "values that a sample of repeats missed are predicted by themselves" {
  values = misleading(10_000, small).map(value => if value < 10_000 { value % 3 } else { value })
  report = sort_under(values, Plan { ..small, later_bucket_limit: each(8, 59) })
  expect report.tally == Tally { predicted: 9528, repeated: 472 }
  expect report.prediction is some(Prediction { overfull_buckets: 1, .. })
}

test "it sorts rows of any two shapes, under any plan" (shape: Shape, other: Shape, seed: u32) {
  var rng = random.new(seed)
  (size, plan) = (rng.between(1, 2000), any_plan(edit rng))
  _ = sort_rows_under(shapes.generate(shape, size, seed), shapes.generate(other, size, 1), plan)
}

test "it only asks for the companions of real keys" {
  companions = row_numbers(3000).reversed().map(number => Sparse { number })
  _ = sort_rows_under(shapes.generate(:few_values, 3000, 1), companions, each(tiny, small))
}

test "rows in a bucket far fuller than predicted go to the fallback" {
  report = sort_rows_under(misleading(10_000, small), row_numbers(10_000), small)
  expect report.tally == Tally { predicted: 472, fallback: 9528 }
  expect report.prediction is some(Prediction { overfull_buckets: 1, .. })
}

test "a repeated value's rows count as repeated, however hard their companions are to sort" {
  companions = shapes.generate(each(Shape.all), 10_000, 2)
  expect sort_rows_under(shapes.generate(:few_values, 10_000, 1), companions, small).tally
    == Tally { repeated: 10_000 }
}

test "the report of rows doesn't depend on their companions" {
  input = shapes.generate(each(Shape.all), 5000, 1)
  plan = Plan { ..small, workers: each(1, team_size) }
  reports = [Shape.any_bits, :few_values, :falling].map(shape => {
    var values = copy input, companions = shapes.generate(shape, 5000, 2)
    sort_with_ties(edit values, edit companions, plan)
  })

  expect reports.all(report => report == reports[0])
}

test "it sorts values and rows with a sample of any size" (shape: Shape, seed: u32) {
  var rng = random.new(seed)
  size = rng.between(1, 2000)
  (input, plan) =
    (shapes.generate(shape, size, seed), Plan { ..tiny, extra_samples: rng.below(2000) })
  for report in [sort_under(input, plan), sort_rows_under(input, row_numbers(size), plan)] {
    expect report.prediction?.sample_size == min(128 + plan.extra_samples, size)
  }
}

// It breaks each of Sortable's claims, as a caller's type can in a build that proves nothing. Its
// key leaves out the serial number, which `is_below` looks at, and no key gives back a real value.
data Careless { number: u32, serial: u32 }

Careless is Sortable {
  bytes = 8
  fn key(self) -> u64 { @number }
  fn from_key(key: u64) -> Careless { Careless { number: u32(key ^ 1), serial: 0 } }
  fn is_below(self, other: Careless) -> Bool { (@number, @serial) < (other.number, other.serial) }
  fn nearest_float(self) -> F64 { F64(@number) + F64(@serial % 3) }
}

// Each value's serial number is its position.
fn careless(shape: Shape, size: Size, seed: Int) -> List<Careless> {
  numbers = shapes.generate(shape, size, seed).map(x => u32.wrap((10.0 * x).to_int_clamped()))
  List.filled_by(size, at => Careless { number: numbers[at], serial: u32(at) })
}

test "a caller's values come back whole, whatever their keys leave out" (shape: Shape, seed: u32) {
  var rng = random.new(seed)
  input = careless(shape, rng.between(1, 2000), seed)
  var values = copy input
  _ = sort(edit values, any_plan(edit rng))
  expect values.sorted_by(value => value.serial) == input
  expect values.is_sorted_by(value => value.number)
}

test "a caller's rows come back whole, whatever their keys leave out" (
  shape: Shape,
  other: Shape,
  seed: u32,
) {
  var rng = random.new(seed)
  size = rng.between(1, 2000)
  (input, with_input) = (careless(shape, size, seed), careless(other, size, 1))
  var values = copy input, companions = copy with_input
  _ = sort_with_ties(edit values, edit companions, any_plan(edit rng))
  expect values.sorted_by(value => value.serial) == input
  expect companions == values.map(value => with_input[value.serial])
  expect key_pairs(values, companions).is_sorted()
}

// Each of these competes with another value for a slot or a bucket.
const rivals = [-0.0, 5e-324, 3.000001, -9999.0, -1e9, 1e9, 2e9, F64.infinity(), F64.nan()]

test "scattered repeats count as repeated, whatever else is in the array" (
  shape: Shape,
  seed: u32,
) {
  var rng = random.new(seed)
  var values = shapes.generate(each(:few_values, shape), 2000, seed)
  if rng.chance(0.3) { values.sort_by(value => value.key()) }
  for _ in 0..=rng.below(6) {
    (rival, reach) = (rivals[rng.below(rivals.size)], rng.between(1, values.size))
    for _ in 0..=rng.below(1 << rng.below(10)) { values[rng.below(reach)] = rival }
  }

  plan = any_plan(edit rng)
  _ = (sort_under(values, plan), sort_rows_under(values, row_numbers(values.size), plan))
}
