// The types that can be sorted. Each value has a key, which is an unsigned integer in the same
// order as the values. Everything else works on keys, so no rounding, overflow or NaN can reach the
// model.

pub type ValueBytes = Int where it == 4 or it == 8

// `from_key` must give back the whole value, since the last pass writes values from their keys.
pub trait Sortable: Plain {
  const bytes: ValueBytes
  key(self) -> u64 uses nothing
  from_key(key: u64) -> Self uses nothing
}

pub F64 is Sortable {
  bytes = 8
  fn key(self) -> u64 { @ordered_bits() }
  fn from_key(key: u64) -> F64 { F64.from_ordered_bits(key) }
}

pub F32 is Sortable {
  bytes = 4
  fn key(self) -> u64 { @ordered_bits() }
  fn from_key(key: u64) -> F32 { F32.from_ordered_bits(u32.wrap(key)) }
}

// Flipping the sign bit puts the negative numbers first.
pub Int is Sortable {
  bytes = 8
  fn key(self) -> u64 { u64.wrap(self) ^ (1 << 63) }
  fn from_key(key: u64) -> Int { Int.wrap(key ^ (1 << 63)) }
}

pub i32 is Sortable {
  bytes = 4
  fn key(self) -> u64 { u32.wrap(self) ^ (1 << 31) }
  fn from_key(key: u64) -> i32 { i32.wrap(key ^ (1 << 31)) }
}

pub u64 is Sortable {
  bytes = 8
  fn key(self) -> u64 { self }
  fn from_key(key: u64) -> u64 { key }
}

pub u32 is Sortable {
  bytes = 4
  fn key(self) -> u64 { self }
  fn from_key(key: u64) -> u32 { u32.wrap(key) }
}

pub fn is_sorted<T: Sortable>(values: [T]) -> Bool { values.is_sorted_by(value => value.key()) }
