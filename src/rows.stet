// A row is a value and the companion at the same position in a second array. Each part of the sort
// orders the values, and carries their companions along. Values that are sorted alone come with an
// empty array of Blanks, and the code that would carry those is compiled away.
part proofs/rows

import ./cuts { is_same_outside }
import ./keys { Sortable, keys_of }

// The bytes of a value and its companion together.
pub type RowBytes = Int where it == 4 or it == 8 or it == 12 or it == 16

// It stands for no companion, and is never stored.
pub data Blank {}

pub Blank is Sortable {
  bytes = 4  // Every type has to give a size, but no plan uses this one.
  predsort_blank = true
  fn key(self) -> u64 { 0 }
  fn from_key(_key: u64) -> Blank { Blank {} }
}

// It has no Blank for each value, since even those would take a byte each. Code that has to pass it
// with `edit` keeps it in a variable called `blanks`.
pub const no_companions: [Blank; 0] = []

pub inline fn is_carried<C: Sortable>() -> Bool { not C.predsort_blank }

pub inline fn are_paired<T: Sortable, C: Sortable>(values: [T], companions: [C]) -> Bool {
  not is_carried<C>() or companions.size == values.size
}

// How many companions go with this many values.
pub inline fn carried<C: Sortable>(count: Int) -> Int {
  if is_carried<C>() { count } else { 0 }
}

pub inline fn swap<T: Sortable, C: Sortable>(
  edit values: [T],
  edit companions: [C],
  a: Int,
  b: Int,
) {
  require are_paired(values, companions)
  claim identical(values, (old values).swapped(a, b))
  claim rows_of(values, companions) == rows_of(old values, old companions).swapped(a, b)

  values.swap(a, b)
  if is_carried<C>() { companions.swap(a, b) }
}

// A row as the proofs see it: the keys of its value and of its companion.
pub spec data Row { key: u64, companion: u64 }

pub spec fn row_at<T: Sortable, C: Sortable>(values: [T], companions: [C], at: Int) -> Row {
  require 0 <= at < values.size

  Row {
    key: values[at].key(),
    companion: if at < companions.size { companions[at].key() } else { 0 },
  }
}

pub spec fn rows_of<T: Sortable, C: Sortable>(values: [T], companions: [C]) -> [Row] {
  if is_carried<C>() { zipped(values, companions) } else { zipped<T, C>(values, []) }
}

pub spec fn zipped<T: Sortable, C: Sortable>(values: [T], companions: [C]) -> [Row] {
  opaque

  claim result.size == values.size
  claim every at in 0..values.size { result[at] == row_at(values, companions, at) }

  range_list(0, values.size).map(at => row_at(values, companions, at))
}

// The rows of one part, as code that's given only that part sees them.
pub spec fn rows_in<T: Sortable, C: Sortable>(
  values: [T],
  companions: [C],
  start: Int,
  end: Int,
) -> [Row] {
  require is_part(values, companions, start, end)

  rows_of(values[start..end], if is_carried<C>() { companions[start..end] } else { companions })
}

pub spec fn is_part<T: Sortable, C: Sortable>(
  values: [T],
  companions: [C],
  start: Int,
  end: Int,
) -> Bool {
  0 <= start <= end <= values.size and match_up(values, companions)
}

// This is `are_paired`, for a proof's lists, which can be of any size.
pub spec fn match_up<T: Sortable, C: Sortable>(values: [T], companions: [C]) -> Bool {
  not is_carried<C>() or companions.size == values.size
}
