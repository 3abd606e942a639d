// A sweep is proved to equal `reach` plain passes, and a plain pass to keep the padded values.
part of insertion

// A plain pass orders each pair, and moves every value up by one place.
spec data Passes<T: Sortable> { values: List<T>, least: T }

spec fn Passes.value(self, passes: Int, at: Int) -> T {
  opaque

  decreases passes

  if passes <= 0 { return @values.get(at) else @least }
  if at <= 0 { return @least }
  if at % 2 == 1 {
    lesser(@value(passes - 1, at - 1), @value(passes - 1, at))
  } else {
    greater(@value(passes - 1, at - 2), @value(passes - 1, at - 1))
  }
}

spec fn Passes.after(self, passes: Int) -> [T] {
  opaque

  claim result.size == @values.size
  claim every at in 0..result.size { identical(result[at], @value(passes, at)) }

  range_list(0, @values.size).map(at => @value(passes, at))
}

spec fn lesser<T: Sortable>(first: T, second: T) -> T {
  if second.is_below(first) { second } else { first }
}

spec fn greater<T: Sortable>(first: T, second: T) -> T {
  if second.is_below(first) { first } else { second }
}

spec fn lessers<T: Sortable>(firsts: [T], seconds: [T]) -> [T] {
  opaque

  require firsts.size == seconds.size
  claim result.size == firsts.size
  claim every k in 0..result.size { identical(result[k], lesser(firsts[k], seconds[k])) }

  range_list(0, firsts.size).map(k => lesser(firsts[k], seconds[k]))
}

spec fn greaters<T: Sortable>(firsts: [T], seconds: [T]) -> [T] {
  opaque

  require firsts.size == seconds.size
  claim result.size == firsts.size
  claim every k in 0..result.size { identical(result[k], greater(firsts[k], seconds[k])) }

  range_list(0, firsts.size).map(k => greater(firsts[k], seconds[k]))
}

spec fn delayed<T: Sortable>(row: [T], held: [T]) -> [T] {
  require 0 < row.size == held.size

  [held[held.size - 1]] + row[..row.size - 1]
}

spec fn zipped<T: Sortable>(evens: [T], odds: [T], at: Int) -> T {
  require evens.size == odds.size, 0 <= at < 2 * evens.size

  if at % 2 == 0 { evens[at / 2] } else { odds[at / 2] }
}

// Whether two rows have the values at the even and odd positions from `start` on.
spec fn Passes.has_rows(self, evens: [T], odds: [T], passes: Int, start: Int) -> Bool {
  opaque

  evens.size == odds.size and every k in 0..evens.size {
    identical(evens[k], @value(passes, start + 2 * k))
      and identical(odds[k], @value(passes, start + 2 * k + 1))
  }
}

// Whether a stage has held back the value that each of its two passes puts at `at`.
spec fn Passes.holds_back(self, odds: [T], evens: [T], stage: Int, at: Int) -> Bool {
  0 < odds.size == evens.size
    and identical(odds[odds.size - 1], @value(2 * stage + 1, at))
    and identical(evens[evens.size - 1], @value(2 * stage + 2, at))
}

proof fn rows_at_first<T: Sortable>(plain: Passes<T>, evens: [T], odds: [T], start: Int) {
  require evens.size == odds.size, 0 <= start, start + 2 * evens.size <= plain.values.size
  require every k in 0..evens.size {
    identical(evens[k], plain.values[start + 2 * k])
      and identical(odds[k], plain.values[start + 2 * k + 1])
  }

  claim plain.has_rows(evens, odds, 0, start)
}

proof fn rows_follow<T: Sortable>(
  plain: Passes<T>,
  firsts: [T],
  seconds: [T],
  held: [T],
  passes: Int,
  start: Int,
) {
  require held.size > 0,
    firsts.size == seconds.size == held.size,
    passes >= 0,
    start >= 0,
    start % 2 == 0
  require plain.has_rows(firsts, seconds, passes, start)
  require identical(held[held.size - 1], plain.value(passes + 1, start))
  claim plain.has_rows(
    delayed(greaters(firsts, seconds), held),
    lessers(firsts, seconds),
    passes + 1,
    start,
  )
  claim identical(
    greaters(firsts, seconds)[held.size - 1],
    plain.value(passes + 1, start + 2 * held.size),
  )
}

// Orders the pairs of neighbors that are before `end`, from the pair that ends there on down.
spec fn with_pairs_ordered<T: Sortable>(values: [T], end: Int) -> [T] {
  decreases end
  claim result.size == values.size

  if end < 2 { return values }
  earlier = with_pairs_ordered(values, end - 2)
  if end <= values.size and values[end - 1].is_below(values[end - 2]) {
    earlier.swapped(end - 2, end - 1)
  } else {
    earlier
  }
}

spec fn pair_ordered_at<T: Sortable>(values: [T], end: Int, at: Int) -> T {
  require 0 <= at < values.size

  if at >= end { return values[at] }
  if (end - at) % 2 == 0 {
    if at + 1 < values.size { lesser(values[at], values[at + 1]) } else { values[at] }
  } else {
    if at > 0 { greater(values[at - 1], values[at]) } else { values[at] }
  }
}

proof fn ordering_pairs<T: Sortable>(values: [T], end: Int) {
  decreases end
  claim every at in 0..values.size {
    identical(with_pairs_ordered(values, end)[at], pair_ordered_at(values, end, at))
  }

  claim is_no_less_sorted(with_pairs_ordered(values, end), values)

  if end >= 2 {
    ordering_pairs(values, end - 2)
    earlier = with_pairs_ordered(values, end - 2)
    if end <= values.size and values[end - 1].is_below(values[end - 2]) {
      cuts.swapping_neighbors(earlier, end - 2)
    }
  }
}

proof fn pass_keeps_values<T: Sortable>(
  plain: Passes<T>,
  passes: Int,
  high: u64,
  start: Int,
  end: Int,
) {
  spec before = plain.after(passes)
  spec after = plain.after(passes + 1)

  require passes >= 0, is_padded(before, start, end, plain.least.key(), high), end < before.size

  claim is_padded(after, start + 1, end + 1, plain.least.key(), high)
  claim is_no_less_sorted(after[start + 1..end + 1], before[start..end])

  prove every at in 1..after.size {
    if at % 2 == 1 {
      identical(after[at], lesser(before[at - 1], before[at]))
    } else {
      identical(after[at], greater(before[at - 2], before[at - 1]))
    }
  }

  middle = before[start..end]
  last_pair_end = end + end % 2 - start

  ordering_pairs(middle, last_pair_end)
}

proof fn passes_keep_values<T: Sortable>(
  plain: Passes<T>,
  passes: Int,
  high: u64,
  start: Int,
  end: Int,
) {
  require passes >= 0, end + passes <= plain.values.size
  require is_padded(plain.values, start, end, plain.least.key(), high)
  decreases passes
  claim is_padded(plain.after(passes), start + passes, end + passes, plain.least.key(), high)
  claim is_no_less_sorted(
    plain.after(passes)[start + passes..end + passes],
    plain.values[start..end],
  )

  if passes == 0 {
    prove identical(plain.after(0), plain.values)
  } else {
    passes_keep_values(plain, passes - 1, high, start, end)
    pass_keeps_values(plain, passes - 1, high, start + passes - 1, end + passes - 1)
  }
}
