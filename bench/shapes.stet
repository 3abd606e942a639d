// Inputs for the benchmark and the tests, from smooth ones to those that are hard to predict.
import random { Rng }

pub type Shape =
  | uniform
  | normal
  | lognormal
  | two_peaks
  | timestamps
  | outliers
  | missing_readings
  | rounded
  | zipf
  | few_values
  | clusters
  | any_bits
  | sawtooth
  | nearly_sorted
  | falling

pub fn generate(shape: Shape, size: Size, seed: Int) -> List<F64> {
  var rng = random.new(seed)
  List.filled_by(size, at => draw(shape, at, edit rng))
}

// About one in a million is wild.
pub fn temperatures(size: Size) -> List<F64> {
  var rng = random.new(1)
  List.filled_by(size, _ => temperature(edit rng, wild_share: 0.000001))
}

// Rounded to tenths, with 1% missing.
pub fn temperature(edit rng: Rng, wild_share: F64) -> F64 {
  if rng.chance(0.01) { return F64.nan() }
  if rng.chance(wild_share) { return (1e300).copysign(rng.normal()) }
  (120.0 + 90.0 * rng.normal()).round() / 10.0
}

const extremes = [-F64.infinity(), -1e300, -5e-324, -0.0, 0.0, 1e300, F64.infinity(), F64.nan()]

fn draw(shape: Shape, at: Int, edit rng: Rng) -> F64 {
  match shape {
    :uniform => rng.float()
    :normal => rng.normal()
    :lognormal => (3.0 * rng.normal()).exp()
    :two_peaks => if rng.chance(0.3) { 5.0 + 0.001 * rng.normal() } else { 900.0 + rng.normal() }
    :timestamps => 1.8e9 + 86_400.0 * rng.float()
    :outliers => if rng.chance(0.001) { extremes[rng.below(8)] } else { 20.0 + rng.normal() }
    :missing_readings => if rng.chance(0.3) { -9999.0 } else { 20.0 + rng.normal() }
    :rounded => (1000.0 * rng.normal()).round() / 100.0
    :zipf => (14.0 * rng.float()).exp().floor()
    :few_values => F64(rng.below(10))
    :clusters => F64(rng.below(5000)) + 1e-6 * rng.float()
    :any_bits => F64.from_bits(rng.next())
    :sawtooth => F64(at % 4096) + rng.float()
    :nearly_sorted => F64(at) + 20.0 * rng.float()
    :falling => F64(-at)
  }
}
