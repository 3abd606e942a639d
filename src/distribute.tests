import random
import ../bench/shapes { Shape }
import ./rows { are_rows_of, row_numbers }
import ./sampling
import ./team { team_size }

fn new_team<T: Sortable>(model: Model, size: BlockSize) -> List<Fragments<T, u32>> {
  fragments =
    Fragments<T, u32>.new(model.bucket_count(), model.bucket_count() * size, [T.from_key(0)], [0])
  expect fragments.block_size(model) == size
  List.filled(each(1, team_size), fragments)
}

fn expect_distributes<T: Sortable>(edit fragments: [Fragments<T, u32>], input: [T], model: Model) {
  var values = copy input, numbers = row_numbers(input.size)
  bounds = distribute(edit values, edit numbers, model, edit fragments)
  expect bounds.size == model.bucket_count() + 1 and bounds.is_sorted()
  expect bounds[0] == 0 and bounds[bounds.size - 1] == input.size
  for bucket in 0..model.bucket_count() {
    inside = values[bounds[bucket]..bounds[bucket + 1]]
    expect inside.all(value => model.bucket_of(value.key()) == bucket)
  }

  expect values.map(value => value.key()).sorted() == input.map(value => value.key()).sorted()
  expect are_rows_of(input, values, numbers)
}

// Its eight middle buckets each take a hundred keys or so, from 100 on.
fn even_model() -> Model { Model.fit(List.filled_by(800, i => u64(100 + i)), 10) }

// Three buckets' sizes take every remainder of a fragment, including none and less than a fragment.
test "every way that buckets can meet blocks" {
  model = even_model()
  var fragments = new_team<u32>(model, 4), rng = random.new(1)
  for sizes in 0..1000 {
    var input = List.filled_by(sizes % 10, i => u32(110 + i))
    input += List.filled_by(sizes / 10 % 10, i => u32(450 + i))
    input += List.filled_by(sizes / 100, i => u32(880 + i))
    rng.shuffle(edit input)
    expect_distributes(edit fragments, input, model)
  }
}

test "buckets of any sizes, in any order" (runs: List<(u8, u8)>, seed: u8, shuffled: Bool) {
  var rng = random.new(seed), fragments = new_team<u32>(even_model(), 1 << rng.below(6))
  var input =
    runs.flat_map(((from, size)) => List.filled_by(size % 50, i => u32(4 * Int(from) + i)))
  if shuffled { rng.shuffle(edit input) }
  expect_distributes(edit fragments, input, even_model())
}

test "every shape, with a model of its own" {
  input = shapes.generate(each(Shape.all), 3001, 1)
  model = Model.fit(sampling.draw(input, 32), 32)
  var fragments = new_team<F64>(model, 16)
  expect_distributes(edit fragments, input, model)
}

test "values that are nearly in order, or nearly in reverse, with strays among them" (seed: u8) {
  var rng = random.new(seed), fragments = new_team<u32>(even_model(), 1 << rng.below(8))
  var input =
    List.filled_by(2000, at => u32(if rng.chance(0.03) { rng.below(1000) } else { at / 2 }))
  if each(false, true) { input.reverse() }
  expect_distributes(edit fragments, input, even_model())
}
