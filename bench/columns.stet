// Times a caller that sorts columns of measurements one after another, each freshly drawn.
// Usage: columns [COLUMN ...]
import predsort { Sortable }
import random { Rng }
import ./timing

const size = 10_000_000
const midnight = 1.8e9
const day = 86_400.0

type Column =
  | uniform
  | normal
  | lognormal
  | temperatures
  | ten_values
  | nearly_in_order
  | newest_first
  | bursts
  | normal_f32
  | nanoseconds
  | latencies
  | huge
  | small

fn main() -> u8 {
  args = Env.args()
  chosen = args.filter_map(name => Column.from_name(name.utf8_lossy()))
  if chosen.size != args.size {
    Log.line("usage: columns [COLUMN ...]")
    return 2
  }

  var rng = random.new(1), total = 0.0
  for column in if chosen.is_empty() { Column.all.list() } else { chosen } {
    milliseconds = time_column(column, edit rng)
    print_row(column.name, milliseconds)
    total += milliseconds
  }

  print_row("total", total)
  0
}

fn time_column(column: Column, edit rng: Rng) -> F64 {
  match column {
    :uniform => time_sort(size, _ => rng.float())
    :normal => time_sort(size, _ => rng.normal())
    :lognormal => time_sort(size, _ => rng.normal().exp())
    :temperatures => time_sort(size, _ => temperature(edit rng))
    :ten_values => time_sort(size, _ => 2.5 * F64(rng.below(10)))
    :nearly_in_order => time_sort(size, at => arrival(at, edit rng))
    :newest_first => time_sort(size, at => arrival(size - at, edit rng))
    :bursts => {
      starts = List.filled_by(2000, _ => midnight + day * rng.float())
      time_sort(size, _ => starts[rng.below(starts.size)] + 0.01 * rng.normal())
    }
    :normal_f32 => time_sort(size, _ => F32(rng.normal()))
    :nanoseconds => time_sort(size, _ => 1_800_000_000_000_000_000 + rng.below(86_400_000_000_000))
    :latencies => time_sort(size, _ => u32((8.0 + rng.normal()).exp().to_int_clamped(0, 1 << 31)))
    :huge => time_sort(10 * size, _ => rng.normal())
    :small => {
      sizes = List.filled_by(100, _ => rng.between(20_000, 500_000))
      sizes.sum(count => time_sort(count, _ => rng.normal()))
    }
  }
}

fn temperature(edit rng: Rng) -> F64 {
  if rng.chance(0.03) {
    return if rng.chance(0.5) { F64.nan() } else { -9999.0 }
  }

  if rng.chance(0.00001) { return F64.infinity().copysign(rng.normal()) }
  if rng.chance(0.0001) { return 1e12 * rng.normal() }
  (1200.0 + 900.0 * rng.normal()).round() / 100.0
}

// Most events are logged within half a second, and one in a hundred up to ten minutes late.
fn arrival(at: Int, edit rng: Rng) -> F64 {
  longest_delay = if rng.chance(0.01) { 600.0 } else { 0.5 }
  midnight + day * F64(at) / F64(size) - longest_delay * rng.float()
}

// Draws a column, and returns the milliseconds that it takes to sort.
fn time_sort<T: Sortable>(count: Size, draw: fn(Int) -> T) -> F64 {
  var values = List.filled_by(count, at => draw(at))
  elapsed = timing.milliseconds(() => { _ = predsort.sort(edit values) })
  if not values.is_sorted_by(value => value.key()) { panic("the column is out of order") }
  elapsed
}

fn print_row(name: Str, milliseconds: F64) {
  Console.print("{name.pad_end(16)}{milliseconds.to_fixed(1).pad_start(8)} ms")
}
