// The types that can be sorted. Each value has a key, which is an unsigned integer in the same
// order as the values. Everything else works on keys, so no rounding, overflow or NaN can reach the
// model.
import cpu/simd512

pub const vector_bytes = 64

// How many pairs of neighbors are compared at once.
pub const window = 32

pub type ValueBytes = Int where it == 4 or it == 8

// `from_key` must give back the whole value, since the proofs know a value by its key. It's only
// given the keys of values that are being sorted.
pub trait Sortable: Plain {
  // A value's size in memory. The scratch is planned and reported by it, and nothing checks it.
  const bytes: ValueBytes

  key(self) -> u64 uses nothing

  from_key(key: u64) -> Self uses nothing
    claim every value: Self {
      if value.key() == key { identical(result, value) }
    }

  // A quicker comparison. It may miss that this key is the lesser, but mustn't wrongly say so.
  is_below(self, other: Self) -> Bool uses nothing {
    claim if result { @key() < other.key() }

    @key() < other.key()
  }

  // A greater key mustn't have a lesser float, and only the greatest may have NaN.
  nearest_float(self) -> F64 uses nothing {
    claim every lesser: Self {
      if lesser.key() <= @key() { lesser.nearest_float() <= result or result.is_nan() }
    }

    claim if result.is_nan() {
      every other: Self { other.key() <= @key() }
    }

    @key().nearest_float()
  }

  // The rest is for the package's own use. Being internal doesn't keep a name out of a caller's
  // line that lists several traits, so each also has a prefix.

  // Only rows.Blank sets this, and only rows.is_carried reads it.
  internal const predsort_blank: Bool = false

  // Only the six types below set this, and only shortcuts.stet reads it.
  internal const predsort_built_in: Bool = false
}

pub F64 is Sortable {
  bytes = 8
  predsort_built_in = true
  fn key(self) -> u64 { @ordered_bits() }
  fn from_key(key: u64) -> F64 { F64.from_ordered_bits(key) }
  fn is_below(self, other: F64) -> Bool { self < other }
  fn nearest_float(self) -> F64 { self }
}

pub F32 is Sortable {
  bytes = 4
  predsort_built_in = true
  fn key(self) -> u64 { @ordered_bits() }
  fn from_key(key: u64) -> F32 { F32.from_ordered_bits(u32.wrap(key)) }
  fn is_below(self, other: F32) -> Bool { self < other }

  fn nearest_float(self) -> F64 {
    prove every lesser: F32 {
      if lesser <= self { F64(lesser) <= F64(self) }
    } by {
      cases lesser.is_finite(), @is_finite()
    }

    F64(self)
  }
}

// Flipping the sign bit puts the negative numbers first.
pub Int is Sortable {
  bytes = 8
  predsort_built_in = true
  fn key(self) -> u64 { u64.wrap(self) ^ (1 << 63) }
  fn from_key(key: u64) -> Int { Int.wrap(key ^ (1 << 63)) }
  fn is_below(self, other: Int) -> Bool { self < other }
  fn nearest_float(self) -> F64 { F64(self) }
}

pub i32 is Sortable {
  bytes = 4
  predsort_built_in = true
  fn key(self) -> u64 { u32.wrap(self) ^ (1 << 31) }
  fn from_key(key: u64) -> i32 { i32.wrap(key ^ (1 << 31)) }
  fn is_below(self, other: i32) -> Bool { self < other }
  fn nearest_float(self) -> F64 { F64(self) }
}

pub u64 is Sortable {
  bytes = 8
  predsort_built_in = true
  fn key(self) -> u64 { self }
  fn from_key(key: u64) -> u64 { key }
  fn is_below(self, other: u64) -> Bool { self < other }

  fn nearest_float(self) -> F64 {
    prove every lesser: u64 {
      if lesser <= self { to_float(lesser) <= to_float(self) }
    } by {
      to_float_rises(lesser, self)
    }

    to_float(self)
  }
}

// This is `F64(number)`, of which the prover knows nothing from 2^63 on.
inline fn to_float(number: u64) -> F64 {
  if number < 1 << 63 { F64(Int(number)) } else { 2.0 * F64(halve(number)) }
}

// It keeps the last bit, so that it rounds as the whole number would.
inline fn halve(number: u64) -> Int { Int((number >> 1) | (number & 1)) }

proof fn to_float_rises(a: u64, b: u64) {
  require a <= b
  claim to_float(a) <= to_float(b)

  if b < 1 << 63 {
    prove F64(Int(a)) <= F64(Int(b))
  } else if a >= 1 << 63 {
    prove halve(a) <= halve(b)
    prove F64(halve(a)) <= F64(halve(b))
  } else {
    prove F64(Int(a)) <= F64(Int.max_value())
    prove halve(b) >= 1 << 62
    prove F64(1 << 62) <= F64(halve(b))
    prove 2.0 * F64(1 << 62) <= 2.0 * F64(halve(b))
  }
}

pub u32 is Sortable {
  bytes = 4
  predsort_built_in = true
  fn key(self) -> u64 { self }
  fn from_key(key: u64) -> u32 { u32.wrap(key) }
  fn is_below(self, other: u32) -> Bool { self < other }
  fn nearest_float(self) -> F64 { F64(self) }
}

pub simd fn is_sorted<T: Sortable>(values: [T]) -> Bool {
  claim result == is_in_order(values)

  simd512.enable()

  var start: Size = 0
  while start + window < values.size {
    invariant start <= values.size
      and every at in 0..start { values[at].key() <= values[at + 1].key() }

    if not is_window_sorted(values[start..start + window + 1]) { return false }
    start += window
  }

  values[start..].is_sorted_by(value => value.key())
}

pub inline fn is_window_sorted<T: Sortable>(values: [T]) -> Bool {
  require values.size == window + 1
  claim result == every k in 0..window { values[k].key() <= values[k + 1].key() }

  var rises = u32(0), falls = u32(0)
  for k in 0..window {
    rises |= if values[k].is_below(values[k + 1]) { u32(1) << k } else { 0 }
  }

  if rises == u32.max_value() { return true }
  for k in 0..window {
    falls |= if values[k].key() > values[k + 1].key() { u32(1) << k } else { 0 }
  }

  falls == 0
}

pub spec fn is_in_order<T: Sortable>(values: [T]) -> Bool {
  every j in 0..values.size {
    every i in 0..j { values[i].key() <= values[j].key() }
  }
}

pub spec fn keys_of<T: Sortable>(values: [T]) -> [u64] { values.map(value => value.key()) }

pub proof fn same_keys_are_the_same_values<T: Sortable>(after: [T], before: [T]) {
  require is_permutation(keys_of(after), keys_of(before))
  claim is_permutation(after, before)

  prove every value in after + before { after.count_of(value) == before.count_of(value) } by {
    as_many_as_its_key(after, value)
  }
}

proof fn as_many_as_its_key<T: Sortable>(values: [T], value: T) {
  claim values.count_of(value) == keys_of(values).count_of(value.key())

  if values.last() is some(last) {
    as_many_as_its_key(values[..values.size - 1], value)
    prove identical(T.from_key(last.key()), last) and identical(T.from_key(value.key()), value)
  }
}
