// This file is only here for its proofs. A generic function is proved for the types that it's
// given, so this gives it each of them, and says what comes back without mentioning keys.
import ./predsort { SampleSize }
import ./src/fallback
import ./src/keys { Sortable }
import ./src/rows { Row, rows_of }

pub proof fn keys_keep_the_order_of_floats(a: F64, b: F64, c: F32, d: F32) {
  claim if a < b { a.key() < b.key() }
  claim if c < d { c.key() < d.key() }
}

pub proof fn nan_comes_last(a: F64, b: F64, c: F32, d: F32) {
  claim if b.is_nan() and not a.is_nan() { a.key() < b.key() }
  claim if d.is_nan() and not c.is_nan() { c.key() < d.key() }
}

pub proof fn minus_zero_comes_before_zero() {
  claim (-0.0).key() < (0.0).key() and (-F32(0)).key() < F32(0).key()
}

pub proof fn keys_keep_the_order_of_signed_integers(a: Int, b: Int, c: i32, d: i32) {
  claim (a < b) == (a.key() < b.key())
  claim (c < d) == (c.key() < d.key())
}

pub proof fn keys_keep_the_order_of_unsigned_integers(a: u64, b: u64, c: u32, d: u32) {
  claim (a < b) == (a.key() < b.key())
  claim (c < d) == (c.key() < d.key())
}

pub fn sort_floats(edit wide: [F64], edit narrow: [F32], sample_size: SampleSize) {
  claim is_permutation(wide, old wide) and is_permutation(narrow, old narrow)
  claim every at in 1..wide.size { wide[at - 1] <= wide[at] or wide[at].is_nan() }
  claim every at in 1..narrow.size { narrow[at - 1] <= narrow[at] or narrow[at].is_nan() }

  _ = (predsort.sort(edit wide, sample_size), predsort.sort(edit narrow, sample_size))
}

pub fn sort_signed_integers(edit wide: [Int], edit narrow: [i32], sample_size: SampleSize) {
  claim wide == (old wide).sorted() and narrow == (old narrow).sorted()

  _ = (predsort.sort(edit wide, sample_size), predsort.sort(edit narrow, sample_size))
  prove wide.is_sorted() and narrow.is_sorted()
}

pub fn sort_unsigned_integers(edit wide: [u64], edit narrow: [u32], sample_size: SampleSize) {
  claim wide == (old wide).sorted() and narrow == (old narrow).sorted()

  _ = (predsort.sort(edit wide, sample_size), predsort.sort(edit narrow, sample_size))
}

// How many rows have this very value and companion.
spec fn copies<T: Sortable, C: Sortable>(
  values: [T],
  companions: [C],
  value: T,
  companion: C,
) -> Int {
  range_list(0, min(values.size, companions.size)).count(at => {
    identical(values[at], value) and identical(companions[at], companion)
  })
}

proof fn keys_tell_rows_apart<T: Sortable, C: Sortable>(
  values: [T],
  companions: [C],
  value: T,
  companion: C,
) {
  require companions.size == values.size
  decreases values.size
  claim copies(values, companions, value, companion)
    == rows_of(values, companions).count_of(Row { key: value.key(), companion: companion.key() })

  if values.size > 0 {
    last = values.size - 1
    keys_tell_rows_apart(values[..last], companions[..last], value, companion)
    rows.slicing(values, companions, 0, last)
    prove identical(T.from_key(values[last].key()), values[last])
      and identical(T.from_key(value.key()), value)
    prove identical(C.from_key(companions[last].key()), companions[last])
      and identical(C.from_key(companion.key()), companion)
  }
}

fn sort_rows<T: Sortable, C: Sortable>(
  edit values: [T],
  edit companions: [C],
  sample_size: SampleSize,
) {
  claim if succeeds {
    every value: T {
      every companion: C {
        copies(values, companions, value, companion)
          == copies(old values, old companions, value, companion)
      }
    }
  }

  _ = predsort.sort_rows(edit values, edit companions, sample_size)
  prove every value: T {
    every companion: C {
      copies(values, companions, value, companion)
        == copies(old values, old companions, value, companion)
    }
  } by {
    keys_tell_rows_apart(values, companions, value, companion)
    keys_tell_rows_apart(old values, old companions, value, companion)
  }
}

// Each pair of types has a proof of its own, so of the 36, this has each type once in each array.
pub fn sort_rows_of_each_type(
  edit a: [F64],
  edit b: [F32],
  edit c: [Int],
  edit d: [i32],
  edit e: [u64],
  edit f: [u32],
  sample_size: SampleSize,
) {
  sort_rows(edit a, edit c, sample_size)
  sort_rows(edit b, edit f, sample_size)
  sort_rows(edit c, edit a, sample_size)
  sort_rows(edit d, edit b, sample_size)
  sort_rows(edit e, edit d, sample_size)
  sort_rows(edit f, edit e, sample_size)
}

// This isn't claimed of every type, since a caller's own `key` may have checks of its own.
pub fn the_fallback_never_panics(
  edit a: [F64],
  edit b: [F32],
  edit c: [Int],
  edit d: [i32],
  edit e: [u64],
  edit f: [u32],
) {
  claim never panics except ["deep recursion"]

  fallback.sort_alone(edit a)
  fallback.sort_alone(edit b)
  fallback.sort_alone(edit c)
  fallback.sort_alone(edit d)
  fallback.sort_alone(edit e)
  fallback.sort_alone(edit f)
  if a.size == c.size { fallback.sort(edit a, edit c) }
  if b.size == f.size { fallback.sort(edit b, edit f) }
  if c.size == a.size { fallback.sort(edit c, edit a) }
  if d.size == b.size { fallback.sort(edit d, edit b) }
  if e.size == d.size { fallback.sort(edit e, edit d) }
  if f.size == e.size { fallback.sort(edit f, edit e) }
}

// A program that sorts a type of its own has to prove the sort again, for that type.
pub data Altitude { meters: i32 }

pub Altitude is Sortable {
  bytes = 4
  fn key(self) -> u64 { Int(@meters).key() }
  fn from_key(key: u64) -> Altitude { Altitude { meters: i32(Int.from_key(key)) } }
}

pub fn sort_altitudes(edit values: [Altitude]) {
  claim is_permutation(values, old values) and values.is_sorted_by(value => value.meters)

  _ = predsort.sort(edit values)
}

// Unlike the built-in types, a caller's own move with their tied companions.
pub fn sort_rows_of_altitudes(
  edit values: [Altitude],
  edit companions: [Altitude],
  sample_size: SampleSize,
) {
  sort_rows(edit values, edit companions, sample_size)
}

// Its key is made of two fields, and runs against one of them.
pub data Run { laps: u32, milliseconds: u32 }

pub Run is Sortable {
  bytes = 8
  fn key(self) -> u64 { (u64(u32.max_value() - @laps) << 32) + @milliseconds }

  fn from_key(key: u64) -> Run {
    Run { laps: u32.max_value() - u32(key >> 32), milliseconds: u32.wrap(key) }
  }
}

pub fn sort_runs(edit values: [Run]) {
  claim is_permutation(values, old values)
  claim every at in 1..values.size { values[at - 1].laps >= values[at].laps }

  _ = predsort.sort(edit values)
}

// Its `from_key` would panic on a key that's too small or too large.
pub data Length { letters: Size }

pub Length is Sortable {
  bytes = 8
  fn key(self) -> u64 { u64(@letters) + 1 }
  fn from_key(key: u64) -> Length { Length { letters: Int(key - 1) } }
}

pub fn sort_lengths(edit values: [Length]) {
  claim is_permutation(values, old values) and values.is_sorted_by(value => value.letters)

  _ = predsort.sort(edit values)
}
