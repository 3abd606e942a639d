// Divides the keys into cells, so that a table can give a key's bucket with no search. Finding a
// cell takes only shifts and sums, which vectors do for many keys at once.
import cpu/simd512
import ./keys { Sortable }
import ./line { Shift }

// How many values `find_cells` takes at once.
pub const batch_size = 64

// A ruler takes about a hundredth as long as a search, but for every value. So one that measures a
// smaller share of the values than this is dropped.
pub const least_share = 0.01

const lanes = keys.vector_bytes / 8

type Rows = [[u64; lanes]; batch_size / lanes]

// Marks off the keys from `first` to `last` in cells of `1 << shift` keys. It's predicted to
// measure `share` of the values.
pub data Ruler { first: u64, last: u64, shift: Shift, share: F64 } where first <= last

// A key's cell is the number of marks that it has passed, on all of the rulers. That's also the sum
// of its readings and `origin`, modulo 2^64.
pub type Grid { rulers: List<Ruler>, origin: u64 }
  claim (@origin + @rulers.sum(ruler => ruler.reading(0))) % (1 << 64) == 0

// `stretches` are joined while there would be at most `mark_limit` marks in all. `points` are never
// joined.
pub fn Grid.new(take stretches: List<Ruler>, points: [Ruler], mark_limit: Size) -> Grid {
  proved require can_be_joined(stretches)
  proved require marks_on(stretches) + marks_on(points) <= u64.max_value()
  claim result.cell(u64.max_value()) <= max(marks_on(stretches) + marks_on(points), mark_limit)
  claim never panics

  spec most = max(marks_on(stretches) + marks_on(points), mark_limit)
  prove marks_on(stretches) >= 0 and marks_on(points) >= 0
  var spare_marks = i128(mark_limit) - count_marks(stretches) - count_marks(points)
  while cheapest_join(stretches) is some((at, cost)) and cost <= spare_marks {
    decreases stretches.size
    invariant can_be_joined(stretches)
    invariant mark_limit - spare_marks == marks_on(stretches) + marks_on(points) <= most

    stretches[at - 1] = stretches[at - 1].join(stretches[at])
    stretches.remove(at)
    prove marks_on(stretches) >= 0 and marks_on(points) >= 0
    spare_marks -= cost
  }

  var rulers = take stretches
  rulers.extend(points)
  rulers.retain(ruler => ruler.share >= least_share)
  prove marks_on(rulers) <= most

  var origin = u64(0)
  for at, ruler in rulers {
    invariant (origin + rulers[..at].sum(done => done.reading(0))) % (1 << 64) == 0

    origin -%= ruler.reading(0)
  }

  Grid { rulers, origin }
}

// Returns the ruler that adds the fewest marks if it's joined to the one before, and how many.
fn cheapest_join(rulers: [Ruler]) -> (Int, i128)? {
  proved require can_be_joined(rulers)
  claim if result is some((at, cost)) { is_cost(cost, rulers, at) }
  claim never panics

  var best = 0, least_cost = i128.max_value()
  for at in 1..rulers.size {
    cost = rulers[at - 1].join(rulers[at]).marks() - rulers[at - 1].marks() - rulers[at].marks()
    if cost < least_cost { (best, least_cost) = (at, cost) }
  }

  if best > 0 { (best, least_cost) } else { none }
}

spec fn is_cost(cost: Int, rulers: [Ruler], at: Int) -> Bool {
  0 < at < rulers.size
    and rulers[at - 1].first <= rulers[at].last
    and cost
      == rulers[at - 1].join(rulers[at]).mark_count()
        - rulers[at - 1].mark_count()
        - rulers[at].mark_count()
}

pub spec fn can_be_joined(rulers: [Ruler]) -> Bool {
  every j in 0..rulers.size {
    every i in 0..j { rulers[i].first <= rulers[j].last }
  }
}

fn Ruler.join(self, next: Ruler) -> Ruler {
  Ruler {
    first: @first,
    last: next.last,
    shift: min(@shift, next.shift),
    share: @share + next.share,
  }
}

fn Ruler.marks(self) -> i128 { @marks_passed(@last) }

fn count_marks(rulers: [Ruler]) -> i128 {
  claim result == marks_on(rulers)
  claim never panics

  rulers.sum(Ruler.marks)
}

pub spec fn Ruler.mark_count(self) -> Int {
  claim result >= 0

  (@last >> @shift) - (@first >> @shift)
}

pub spec fn marks_on(rulers: [Ruler]) -> Int { rulers.sum(ruler => ruler.mark_count()) }

inline fn Ruler.marks_passed(self, key: u64) -> u64 { @reading(key) - @reading(0) }

inline fn Ruler.reading(self, key: u64) -> u64 { min(max(key, @first), @last) >> @shift }

pub inline fn Grid.cell_of(self, key: u64) -> u64 {
  proved require @cells_fit()
  claim result == @cell(key)
  claim never panics

  proof rises(self, key, u64.max_value())
  prove @rulers.sum(ruler => ruler.marks_passed(key)) == @cell(key)
  @rulers.sum(ruler => ruler.marks_passed(key))
}

// Does what `cell_of` does for each value, in vectors if they make a whole batch.
pub simd fn Grid.find_cells<T: Sortable>(self, values: [T], edit cells: [u64]) {
  require cells.size == values.size
  proved require @cells_fit()
  claim every at in 0..values.size { cells[at] == @cell(values[at].key()) }

  simd512.enable()

  if values.size != batch_size {
    for at, value in values { cells[at] = @cell_of(value.key()) }
    return
  }

  var rows = [[u64(0); lanes]; batch_size / lanes], sums = [[@origin; lanes]; batch_size / lanes]
  for row in 0..batch_size / lanes {
    for k in 0..lanes { rows[row][k] = values[row * lanes + k].key() }
  }

  for at, ruler in @rulers {
    invariant every row in 0..batch_size / lanes {
      every k in 0..lanes { sums[row][k] == @wrapped_sum(at, rows[row][k]) }
    }

    ruler.add_readings(rows, edit sums)
  }

  for row in 0..batch_size / lanes {
    for k in 0..lanes { cells[row * lanes + k] = sums[row][k] }
  }

  prove every at in 0..batch_size { cells[at] == @cell(values[at].key()) } by {
    prove every key: u64 { @wrapped_sum(@rulers.size, key) == @cell(key) } by {
      wraps_cancel(self, key)
    }
  }
}

inline fn Ruler.add_readings(self, rows: Rows, edit sums: Rows) {
  claim every row in 0..batch_size / lanes {
    every k in 0..lanes { sums[row][k] == (old sums)[row][k] +% @reading(rows[row][k]) }
  }

  for row in 0..batch_size / lanes {
    for k in 0..lanes { sums[row][k] +%= @reading(rows[row][k]) }
  }
}

// The origin plus a key's readings on the first `count` rulers.
spec fn Grid.wrapped_sum(self, count: Int, key: u64) -> u64 {
  require 0 <= count <= @rulers.size
  claim result == (@origin + @rulers[..count].sum(ruler => ruler.reading(key))) % (1 << 64)

  if count == 0 {
    @origin
  } else {
    @wrapped_sum(count - 1, key) +% @rulers[count - 1].reading(key)
  }
}

pub spec fn Grid.cell(self, key: u64) -> Int {
  @rulers.sum(ruler => ruler.reading(key)) - @rulers.sum(ruler => ruler.reading(0))
}

pub proof fn rises(grid: Grid, smaller: u64, larger: u64) {
  require smaller <= larger
  claim grid.cell(smaller) <= grid.cell(larger)
}

pub spec fn Grid.cells_fit(self) -> Bool { @cell(u64.max_value()) <= u64.max_value() }

proof fn wraps_cancel(grid: Grid, key: u64) {
  require grid.cells_fit()
  claim grid.wrapped_sum(grid.rulers.size, key) == grid.cell(key)

  rises(grid, 0, key)
  rises(grid, key, u64.max_value())
}
