// Insertion sort, for values that are already near their places. No branch could predict how far
// each has to move, so `sweep` first makes the short moves for many values at once, and `sort` then
// looks for the few that are left.
part proofs/insertion

import cpu/simd512
import ./cuts { is_no_less_sorted }
import ./keys { Sortable, is_in_order, vector_bytes }
import ./rows { are_paired, carried, is_carried, rows_of }

// A sweep sorts any stretch of this many values that belongs between its neighbors.
pub const reach = 8

// `sort` takes linear time if every value is less than this far from its place.
pub const near = 32

// A sweep takes two vectors at a time, which hold at most this many values.
pub const stride = 32

// Swaps the neighbors that are out of order, `reach` times over, at even and odd positions in turn.
// The values also move up by `reach` places, so the last ones drop out, and `least` fills the
// first.
pub fn sweep<T: Sortable>(edit values: [T], least: T) {
  require values.size % stride == 0
  claim identical(values, swept(old values, least))

  if T.bytes == 4 {
    sweep_lanes<T, vector_bytes / 4>(edit values, least)
  } else {
    sweep_lanes<T, vector_bytes / 8>(edit values, least)
  }
}

pub spec fn swept<T: Sortable>(values: [T], least: T) -> [T] {
  Passes { values, least }.after(reach)
}

// Whether the keys are from `low` to `high`, and are `low` before `start` and `high` from `end` on.
pub spec fn is_padded<T: Sortable>(values: [T], start: Int, end: Int, low: u64, high: u64) -> Bool {
  0 <= start <= end <= values.size and every at in 0..values.size {
    key = values[at].key()
    low <= key <= high and (at >= start or key == low) and (at < end or key == high)
  }
}

// Only padding drops out of a sweep, and only padding comes in.
pub proof fn sweep_keeps_values<T: Sortable>(
  values: [T],
  least: T,
  high: u64,
  start: Int,
  end: Int,
) {
  spec after = swept(values, least)

  require is_padded(values, start, end, least.key(), high), end + reach <= values.size

  claim is_padded(after, start + reach, end + reach, least.key(), high)
  claim is_no_less_sorted(after[start + reach..end + reach], values[start..end])

  passes_keep_values(Passes { values, least }, reach, high, start, end)
}

// The values stay in registers as they pass from stage to stage. A stage swaps within pairs and
// then between them, so it holds back its last pair until it has seen the next.
simd fn sweep_lanes<T: Sortable, lanes>(edit values: [T], least: T) {
  spec plain = Passes { values: old values, least }

  proved require lanes > 0 and values.size % (2 * lanes) == 0
  claim every at in 0..values.size { identical(values[at], plain.value(reach, at)) }

  simd512.enable()

  var held_odds = [[least; lanes]; reach / 2], held_evens = [[least; lanes]; reach / 2]
  for start in 0..=values.size - 2 * lanes by 2 * lanes {
    invariant start % (2 * lanes) == 0

    // The values before `start` are swept, the rest are untouched, and each stage holds one pair.
    invariant every at in 0..start { identical(values[at], plain.value(reach, at)) }
    invariant every at in start..values.size { identical(values[at], old values[at]) }
    invariant every stage in 0..reach / 2 {
      plain.holds_back(held_odds[stage], held_evens[stage], stage, start)
    }

    edit pairs = values[start..start + 2 * lanes]
    var evens = [least; lanes], odds = [least; lanes]
    unzip(pairs, edit evens, edit odds)
    proof rows_at_first(plain, evens, odds, start)
    for stage in 0..reach / 2 {
      // Each stage has made two plain passes.
      invariant plain.has_rows(evens, odds, 2 * stage, start)
      invariant every other in 0..reach / 2 {
        next = if other < stage { start + 2 * lanes } else { start }
        plain.holds_back(held_odds[other], held_evens[other], other, next)
      }

      proof rows_follow(plain, evens, odds, held_odds[stage], 2 * stage, start)
      pass(edit evens, edit odds, edit held_odds[stage])
      proof rows_follow(plain, odds, evens, held_evens[stage], 2 * stage + 1, start)
      pass(edit odds, edit evens, edit held_evens[stage])
    }

    zip(evens, odds, edit pairs)
    prove every at in 0..start + 2 * lanes { identical(values[at], plain.value(reach, at)) }
  }
}

inline fn unzip<T: Sortable, lanes>(pairs: [T], edit evens: [T; lanes], edit odds: [T; lanes]) {
  claim every k in 0..lanes {
    2 * k + 1 < pairs.size
      and identical(evens[k], pairs[2 * k])
      and identical(odds[k], pairs[2 * k + 1])
  }

  for k in 0..lanes { (evens[k], odds[k]) = (pairs[2 * k], pairs[2 * k + 1]) }
}

inline fn zip<T: Sortable, lanes>(evens: [T; lanes], odds: [T; lanes], edit pairs: [T]) {
  proved require pairs.size == 2 * lanes
  claim every at in 0..pairs.size { identical(pairs[at], zipped(evens, odds, at)) }

  for k in 0..lanes { (pairs[2 * k], pairs[2 * k + 1]) = (evens[k], odds[k]) }
}

inline fn pass<T: Sortable, lanes>(
  edit firsts: [T; lanes],
  edit seconds: [T; lanes],
  edit held: [T; lanes],
) {
  claim identical(firsts[..], lessers(old firsts, old seconds))
  claim identical(held[..], greaters(old firsts, old seconds))
  claim identical(seconds[..], delayed(greaters(old firsts, old seconds), old held))

  order(edit firsts, edit seconds)
  delay(edit seconds, edit held)
}

inline fn order<T: Sortable, lanes>(edit firsts: [T; lanes], edit seconds: [T; lanes]) {
  claim every k in 0..lanes {
    identical(firsts[k], lesser(old firsts[k], old seconds[k]))
      and identical(seconds[k], greater(old firsts[k], old seconds[k]))
  }

  for k in 0..lanes {
    (first, second) = (firsts[k], seconds[k])
    firsts[k] = if second.is_below(first) { second } else { first }
    seconds[k] = if second.is_below(first) { first } else { second }
  }
}

// Moves each value to the next lane. The first lane gets the last value of the row before.
inline fn delay<T: Sortable, lanes>(edit row: [T; lanes], edit held: [T; lanes]) {
  claim every k in 0..lanes {
    identical(row[k], if k == 0 { old held[lanes - 1] } else { old row[k - 1] })
      and identical(held[k], old row[k])
  }

  var moved = copy row
  for k in 0..lanes {
    moved[k] = if k == 0 { held[lanes - 1] } else { row[k - 1] }
  }

  for k in 0..lanes { held[k] = row[k] }
  for k in 0..lanes { row[k] = moved[k] }
}

// Sorts any values, and passes quickly over the stretches that are in order.
pub simd fn sort<T: Sortable, C: Sortable>(edit values: [T], edit companions: [C]) {
  require are_paired(values, companions)
  claim is_in_order(values) and is_permutation(values, old values)
  claim is_permutation(rows_of(values, companions), rows_of(old values, old companions))
  claim move_up.calls.size <= longest_move(old values) * values.size

  simd512.enable()

  var next: Size = 1
  while next + keys.window <= values.size {
    invariant is_nearly_in_order(values, longest_move(old values))
    invariant next <= max(values.size, 1)
      and move_up.calls.size <= longest_move(old values) * (next - 1)
    invariant is_in_order(values.first_items(next)) and is_permutation(values, old values)
    invariant is_permutation(rows_of(values, companions), rows_of(old values, old companions))

    if not keys.is_window_sorted(values[next - 1..next + keys.window]) {
      spec (before, with_before) = (values, companions)
      insert_each(
        edit values[..next + keys.window],
        edit companions[..carried<C>(next + keys.window)],
        next,
        proof_only(longest_move(old values)),
      )
      proof rows.reordering_a_part(values, companions, before, with_before, 0, next + keys.window)
      proof sorting_a_prefix(values, before, next + keys.window, longest_move(old values))
    } else {
      proof passing_a_window(values, next)
    }

    next += keys.window
  }

  insert_each(edit values, edit companions, next, proof_only(longest_move(old values)))
}

// Whether any two values that are at least `distance` apart are in order.
pub spec fn is_nearly_in_order<T: Sortable>(values: [T], distance: Int) -> Bool {
  distance > 0 and every j in 0..values.size {
    every i in 0..=j - distance { values[i].key() <= values[j].key() }
  }
}

// No value has to move this far.
pub spec fn longest_move<T: Sortable>(values: [T]) -> Int {
  opaque

  claim is_nearly_in_order(values, result) and result <= max(values.size, near)
  claim if is_nearly_in_order(values, near) { result == near }

  if is_nearly_in_order(values, near) { near } else { max(values.size, 1) }
}

// Whether each value is no larger than some value that was at its position or before it.
spec fn has_sunk<T: Sortable>(after: [T], before: [T]) -> Bool {
  after.size == before.size and every j in 0..after.size {
    any i in 0..=j { after[j].key() <= before[i].key() }
  }
}

proof fn passing_a_window<T: Sortable>(values: [T], next: Int) {
  spec window = values[next - 1..next + keys.window]

  require 0 < next <= values.size - keys.window, is_in_order(values.first_items(next))
  require every k in 0..keys.window { window[k].key() <= window[k + 1].key() }

  claim is_in_order(values.first_items(next + keys.window))
}

proof fn sorting_a_prefix<T: Sortable>(after: [T], before: [T], end: Int, distance: Int) {
  require cuts.is_same_outside(after, before, 0, end), is_nearly_in_order(before, distance)
  require is_in_order(after[..end]), has_sunk(after[..end], before[..end])
  claim is_nearly_in_order(after, distance)
}

fn insert_each<T: Sortable, C: Sortable>(
  edit values: [T],
  edit companions: [C],
  from: Size,
  distance: ProofOnly<Int>,
) {
  require are_paired(values, companions), from > 0
  proved require is_in_order(values.first_items(from)), is_nearly_in_order(values, distance)
  claim is_in_order(values) and is_permutation(values, old values) and has_sunk(values, old values)
  claim is_permutation(rows_of(values, companions), rows_of(old values, old companions))
  claim move_up.calls.size <= distance * max(values.size - from, 0)

  for next in from..values.size {
    invariant has_sunk(values, old values) and is_nearly_in_order(values, distance)
    invariant move_up.calls.size <= distance * (next - from)
    invariant is_in_order(values.first_items(next)) and is_permutation(values, old values)
    invariant is_permutation(rows_of(values, companions), rows_of(old values, old companions))

    value = values[next]
    if values[next - 1].is_below(value) { continue }

    spec before = values
    var hole = next
    while hole > 0 and values[hole - 1].key() > value.key() {
      invariant next - hole < distance
        and move_up.calls.size <= distance * (next - from) + next - hole
      invariant every at in 0..values.size {
        identical(values[at], before[if hole < at <= next { at - 1 } else { at }])
      }

      invariant 0 <= hole <= next and is_permutation(values.with_item_at(hole, value), old values)
      invariant is_permutation(
        rows_of(values.with_item_at(hole, value), companions),
        rows_of(old values, old companions),
      )
      invariant every j in 0..=next {
        every i in 0..j { i == hole or j == hole or values[i].key() <= values[j].key() }
      }

      invariant every j in hole + 1..=next { value.key() < values[j].key() }

      spec unmoved = rows_of(values.with_item_at(hole, value), companions)
      move_up(edit values, hole - 1)
      if is_carried<C>() { companions.swap(hole - 1, hole) }
      hole -= 1
      prove rows_of(values.with_item_at(hole, value), companions) == unmoved.swapped(hole, hole + 1)
    }

    values[hole] = value
    prove every at in 0..next { values[at].key() <= before[at].key() }
  }
}

// The claims count these calls to limit the work.
inline fn move_up<T: Sortable>(edit values: [T], at: Int) { values[at + 1] = values[at] }
