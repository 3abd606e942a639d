import random
import ../bench/shapes { Shape }
import ./keys { Sortable }

fn sorted_keys(shape: Shape, size: Size, seed: Int) -> List<u64> {
  shapes.generate(shape, size, seed).map(value => value.key()).sorted()
}

// Tries the keys on both sides of every bucket's end, as well as the given ones.
fn expect_rising(model: Model, given: [u64]) {
  ends = model.lasts.flat_map(last => [last -% 1, last, last +% 1].list())
  tried = (ends + given).sorted()
  buckets = tried.map(key => model.bucket_of(key))
  expect buckets == tried.map(key => Size(model.lasts.partition_point(last => last < key)))
  expect buckets.is_sorted() and buckets[buckets.size - 1] < model.bucket_count()
}

test "a larger key never goes to an earlier bucket, whatever the sample" (
  runs: List<(u64, u8)>,
  others: List<u64>,
  key: u64,
  limit: BucketLimit,
) {
  sample = (runs.flat_map(((value, count)) => List.filled(count % 20, value)) + [key]).sorted()
  model = Model.fit(sample, limit)
  expect model.bucket_count() <= limit and model.shares.sum().is_near(1.0, 1e-9)
  expect_rising(model, sample + others)
}

test "a larger key never goes to an earlier bucket, in any shape" {
  shape = each(Shape.all)
  expect_rising(Model.fit(sorted_keys(shape, 1024, 1), 128), sorted_keys(shape, 1024, 2))
}

test "a batch gets the cells that its keys would get singly, however many the segments" {
  var rng = random.new(1), cells = [u64(0); grid.batch_size]
  distinct = each(1, 2, 3, 7, 8, 31, 127)
  model = Model.fit(List.filled_by(8 * distinct, i => u64(10 + i / 8 * 2)), 1024)
  expect model.segment_count == 2 * distinct + 1
  batch =
    List.filled_by(grid.batch_size - 1, _ => u64(rng.below(2 * distinct + 20))) + [u64.max_value()]
  model.grid.find_cells(batch, edit cells)
  expect cells.list() == batch.map(key => model.grid.cell_of(key))
  expect_rising(model, batch)
}

test "a key that's frequent in the sample has a bucket of its own" {
  sample = (List.filled_by(300, i => u64(1000 * i)) + List.filled(100, u64(123_456))).sorted()
  model = Model.fit(sample, 64)
  expect model.bucket_of(123_455) < model.bucket_of(123_456) < model.bucket_of(123_457)
  expect model.shares[model.bucket_of(123_456)] == 0.25
}

test "smooth data that wasn't sampled is spread about as predicted" {
  shape = each(Shape.uniform, :normal, :lognormal, :two_peaks, :timestamps)
  model = Model.fit(sorted_keys(shape, 1024, 1), 64)
  var sizes = List.filled(model.bucket_count(), 0)
  for value in shapes.generate(shape, 6400, 2) { sizes[model.bucket_of(value.key())] += 1 }
  expect sizes.all(size => size < 300)
}

// The column is its own sample, so a wrong share is the model's fault, and not luck's. Luck alone
// would give an error of about 0.4 times the square root here.
test "any column of repeats is predicted about as well as its sample's size allows" (
  shape: Shape,
  seed: u32,
) {
  var rng = random.new(seed)
  distinct = sorted_keys(shape, rng.between(2, 300), seed)
  most_copies = 2 + 10_000 / distinct.size
  column = distinct.flat_map(key => List.filled(rng.between(2, most_copies), key))
  model = Model.fit(column, rng.between(4, 200))
  var surplus = model.shares.map(share => -share)
  for key in column { surplus[model.bucket_of(key)] += 1.0 / F64(column.size) }
  error = surplus.filter(share => share > 0.0).sum()
  expect error < 0.75 * (F64(model.bucket_count()) / F64(column.size)).sqrt()
}
