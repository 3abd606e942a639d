// Insertion sort, for values that are already near their places. No branch could predict how far
// each has to move, so `sweep` first makes the short moves for many values at once, and `sort` then
// looks for the few that are left.
import cpu/simd512
import ./keys { Sortable, is_in_order, vector_bytes }

// A sweep sorts any stretch of this many values that belongs between its neighbors.
pub const reach = 8

// A sweep takes two vectors at a time, which hold at most this many values.
pub const stride = 32

// Swaps the neighbors that are out of order, `reach` times over, at even and odd positions in turn.
// The values also move up by `reach` places, so the last ones drop out, and `least` fills the
// first.
pub fn sweep<T: Sortable>(edit values: [T], least: T) {
  require values.size % stride == 0

  if T.bytes == 4 {
    sweep_lanes<T, vector_bytes / 4>(edit values, least)
  } else {
    sweep_lanes<T, vector_bytes / 8>(edit values, least)
  }
}

// The values stay in registers as they pass from stage to stage. A stage swaps within pairs and
// then between them, so it holds back its last pair until it has seen the next.
simd fn sweep_lanes<T: Sortable, lanes>(edit values: [T], least: T) {
  simd512.enable()

  var held_odds = [[least; lanes]; reach / 2], held_evens = [[least; lanes]; reach / 2]
  for start in 0..=values.size - 2 * lanes by 2 * lanes {
    edit pairs = values[start..start + 2 * lanes]
    var evens = [least; lanes], odds = [least; lanes]
    for k in 0..lanes { (evens[k], odds[k]) = (pairs[2 * k], pairs[2 * k + 1]) }
    for stage in 0..reach / 2 {
      order(edit evens, edit odds)
      delay(edit odds, edit held_odds[stage])
      order(edit odds, edit evens)
      delay(edit evens, edit held_evens[stage])
    }

    for k in 0..lanes { (pairs[2 * k], pairs[2 * k + 1]) = (evens[k], odds[k]) }
  }
}

inline fn order<T: Sortable, lanes>(edit firsts: [T; lanes], edit seconds: [T; lanes]) {
  for k in 0..lanes {
    (first, second) = (firsts[k], seconds[k])
    firsts[k] = if second.is_below(first) { second } else { first }
    seconds[k] = if second.is_below(first) { first } else { second }
  }
}

// Moves each value to the next lane. The first lane gets the last value of the row before.
inline fn delay<T: Sortable, lanes>(edit row: [T; lanes], edit held: [T; lanes]) {
  var moved = copy row
  for k in 0..lanes {
    moved[k] = if k == 0 { held[lanes - 1] } else { row[k - 1] }
  }

  for k in 0..lanes { held[k] = row[k] }
  for k in 0..lanes { row[k] = moved[k] }
}

// Sorts any values, and passes quickly over the stretches that are in order.
pub simd fn sort<T: Sortable>(edit values: [T]) {
  claim is_in_order(values) and is_permutation(values, old values)

  simd512.enable()

  var next: Size = 1
  while next + keys.window <= values.size {
    invariant is_in_order(values.first_items(next)) and is_permutation(values, old values)

    if not keys.is_window_sorted(values[next - 1..next + keys.window]) {
      insert_each(edit values[..next + keys.window], next)
    }

    next += keys.window
  }

  insert_each(edit values, next)
}

fn insert_each<T: Sortable>(edit values: [T], from: Size) {
  require from > 0
  proved require is_in_order(values.first_items(from))
  claim is_in_order(values) and is_permutation(values, old values)

  for next in from..values.size {
    invariant is_in_order(values.first_items(next)) and is_permutation(values, old values)

    value = values[next]
    if values[next - 1].is_below(value) { continue }

    var hole = next
    while hole > 0 and values[hole - 1].key() > value.key() {
      invariant 0 <= hole <= next and is_permutation(values.with_item_at(hole, value), old values)
      invariant every j in 0..=next {
        every i in 0..j { i == hole or j == hole or values[i].key() <= values[j].key() }
      }

      invariant every j in hole + 1..=next { value.key() < values[j].key() }

      values[hole] = values[hole - 1]
      hole -= 1
    }

    values[hole] = value
  }
}
