// Times the sort of ten million rows against copying them into pairs and sorting those.
import predsort
import random { Rng }
import ./shapes
import ./timing { milliseconds }

const size = 10_000_000
const runs = 5

type Column = normal | rounded | hundredths | ten_values | two_values | nearly_in_order

fn main() {
  Console.print("milliseconds     sort_rows     pairs  by value     alone")
  var rng = random.new(1)
  for column in Column.all {
    input = List.filled_by(size, at => draw(column, at, edit rng))
    var times = [F64.infinity(); 4]
    for _ in 0..runs {
      for at, elapsed in time_each_way(input) { times[at] = times[at].min_ignoring_nan(elapsed) }
    }

    cells = times.map(best => best.to_fixed(0).pad_start(10))
    Console.print(column.name.pad_end(16) + cells.join(""))
  }
}

fn draw(column: Column, at: Int, edit rng: Rng) -> F64 {
  match column {
    :normal => rng.normal()
    :rounded => shapes.temperature(edit rng, wild_share: 0.0)
    :hundredths => (1200.0 + 900.0 * rng.normal()).round() / 100.0
    :ten_values => F64(rng.below(10))
    :two_values => F64(rng.below(2))
    :nearly_in_order => F64(at) + 100.0 * rng.float()
  }
}

// The companions are row numbers, so a stable sort by value alone gives the same answer. The
// last time is that of sorting the values with no companions.
fn time_each_way(input: [F64]) -> [F64; 4] {
  var values = copy input, numbers = List.filled_by(size, at => at)
  var pairs = List<(F64, Int)>(), by_value = List<(F64, Int)>()
  as_pairs = milliseconds(() => {
    pairs = List.filled_by(size, at => (values[at], numbers[at]))
    pairs.sort_by(pair => (pair.0.ordered_bits(), pair.1))
  })

  stably = milliseconds(() => {
    by_value = List.filled_by(size, at => (values[at], numbers[at]))
    by_value.sort_by(pair => pair.0.ordered_bits())
  })

  in_place = milliseconds(() => {
    _ = predsort.sort_rows(edit values, edit numbers) catch _ { panic("the lengths are the same") }
  })

  // The prover needs this call of `sort` too, for the reason that test/large_rows.stet gives.
  var bare = copy input
  alone = milliseconds(() => { _ = predsort.sort(edit bare) })

  for at, number in numbers {
    if number != pairs[at].1 or number != by_value[at].1 { panic("the sorts disagree") }
    if values[at].bits() != bare[at].bits() { panic("the values disagree") }
  }

  [in_place, as_pairs, stably, alone]
}
