// Checks the error of every column that cycles through 2 to 200 evenly spaced values.
import predsort { SampleSize, Sortable }

const error_limit = 0.25

fn main() {
  for (size, sample_size) in [(1_000_000, 20_000), (20_000, 2000)] {
    var worst = 0.0
    for count in 2..=200 {
      for first in [0, -count / 2] {
        steps = List.filled_by(size, at => first + at % count)
        errors = [0.1, 1.0, 1000.0].map(
          gap => error_of(steps.map(step => gap * F64(step)), sample_size)
        ) + [1, 1000].map(gap => error_of(steps.map(step => gap * step), sample_size))
        for error in errors {
          if not (error < error_limit) {
            Log.line(
              "{size} values that cycle through {count} steps from {first} have an error of {error}"
            )
            panic("the error is too high")
          }

          worst = worst.max_ignoring_nan(error)
        }
      }
    }

    Console.print("the worst error of {size} values is {worst.to_fixed(3)}")
  }
}

fn error_of<T: Sortable>(take values: List<T>, sample_size: SampleSize) -> F64 {
  predsort.sort(edit values, sample_size).prediction?.error else panic("no model was fitted")
}
