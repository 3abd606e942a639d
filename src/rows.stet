// A row is a value and the companion at the same position in a second array. Each part of the sort
// orders the values, and carries their companions along. Values that are sorted alone come with an
// empty array of Blanks, and the code that would carry those is compiled away.
import ./keys { Sortable }

// The bytes of a value and its companion together.
pub type RowBytes = Int where it == 0 or it == 4 or it == 8 or it == 12 or it == 16

pub data Blank {}

pub Blank is Sortable {
  bytes = 0
  fn key(self) -> u64 { 0 }
  fn from_key(_key: u64) -> Blank { Blank {} }
}

// It has no Blank for each value, since even those would take a byte each.
pub const no_companions: [Blank; 0] = []

pub inline fn is_carried<C: Sortable>() -> Bool { C.bytes > 0 }

pub inline fn are_paired<T: Sortable, C: Sortable>(values: [T], companions: [C]) -> Bool {
  not is_carried<C>() or companions.size == values.size
}

// How many companions go with this many values.
pub inline fn carried<C: Sortable>(count: Int) -> Int {
  if is_carried<C>() { count } else { 0 }
}

pub inline fn swap<T: Sortable, C: Sortable>(
  edit values: [T],
  edit companions: [C],
  a: Int,
  b: Int,
) {
  values.swap(a, b)
  if is_carried<C>() { companions.swap(a, b) }
}

// Calls `work` with the values and companions before `middle`, and then those from there on.
pub inline fn split<T: Sortable, C: Sortable, R: Any>(
  edit values: [T],
  edit companions: [C],
  middle: Int,
  work: fn(edit [T], edit [C], edit [T], edit [C]) -> R,
) -> R {
  at = carried<C>(middle)
  work(edit values[..middle], edit companions[..at], edit values[middle..], edit companions[at..])
}
