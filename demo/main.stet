// Sorts a million temperature readings, of which some are missing and a few are wild.
import predsort
import random

const missing = -9999.0

fn main() {
  var rng = random.new(2027)
  var readings = List.filled_by(1_000_000, _ => {
    if rng.chance(0.05) { missing } else { 15.0 + 8.0 * rng.normal() }
  })

  readings.extend([F64.infinity(), 1e300, -F64.infinity()])

  report = predsort.sort(edit readings)

  median = readings[readings.size / 2]
  Console.print("from {readings[0]} to {readings[readings.size - 1]}, median {median.to_fixed(1)}")
  Console.print("{report}")
  if report.tally.fallback > report.size / 10 { Console.print("These were hard to predict.") }
}
