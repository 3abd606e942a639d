// The three shortcuts that only the built-in types take. Each trusts a key to stand for the whole
// value. A build doesn't prove that of a caller's own type, whose key may leave something out, so
// its values are only ever moved.
import ./keys { Sortable }

// Repeats are counted instead of moved, and then written again from their keys.
pub inline fn may_count<T: Sortable>() -> Bool { T.predsort_built_in }

// Short moves are made in vectors, among padding that's made from keys.
pub inline fn may_sweep<T: Sortable>() -> Bool { T.predsort_built_in }

// Equal values stay where they are while their companions are sorted.
pub inline fn may_stay_in_ties<T: Sortable>() -> Bool { T.predsort_built_in }
