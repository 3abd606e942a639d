// This file is only here for its proofs. A generic function is proved for the types that it's
// given, so this gives it each of them.
import ./predsort
import ./src/keys { Sortable }

pub proof fn keys_keep_the_order_of_floats(a: F64, b: F64, c: F32, d: F32) {
  claim if a < b { a.key() < b.key() }
  claim if c < d { c.key() < d.key() }
}

pub proof fn keys_keep_the_order_of_signed_integers(a: Int, b: Int, c: i32, d: i32) {
  claim (a < b) == (a.key() < b.key())
  claim (c < d) == (c.key() < d.key())
}

pub proof fn keys_keep_the_order_of_unsigned_integers(a: u64, b: u64, c: u32, d: u32) {
  claim (a < b) == (a.key() < b.key())
  claim (c < d) == (c.key() < d.key())
}

pub fn sort_floats(edit wide: [F64], edit narrow: [F32]) {
  _ = (predsort.sort(edit wide), predsort.sort(edit narrow))
}

pub fn sort_signed_integers(edit wide: [Int], edit narrow: [i32]) {
  _ = (predsort.sort(edit wide), predsort.sort(edit narrow))
}

pub fn sort_unsigned_integers(edit wide: [u64], edit narrow: [u32]) {
  _ = (predsort.sort(edit wide), predsort.sort(edit narrow))
}
