// Shares buckets out among workers, who may each run on a thread of their own. Make their
// scratch on the caller's thread, since each thread keeps the memory that it has once allocated.
import parallel
import ./cuts
import ./keys { Sortable }
import ./rows { carried }

// This is fixed, so that an array's report and scratch are the same on any number of cores.
pub const team_size = 4

pub type Workers = Int where it == 1 or it == team_size

// Returns the first bucket of each worker's part, and then the end of the last, so that each part
// has about as many values. Bucket b runs from `bounds[b]` to `bounds[b + 1]`.
pub fn divide(bounds: [Int]) -> List<Int> {
  require bounds.size > 1
  proved require bounds[0] == 0, cuts.never_fall(bounds)
  claim result.size == team_size + 1 and result[0] == 0 and result[team_size] == bounds.size - 1
  claim every at in 0..team_size {
    0 <= result[at] <= result[at + 1] and result[at] < bounds.size - 1
  }

  last = bounds.size - 1

  List.filled_by(team_size + 1, worker => {
    if worker == team_size {
      last
    } else {
      min(nearest(bounds, bounds[last] * worker / team_size), last - 1)
    }
  })
}

fn nearest(bounds: [Int], target: Int) -> Int {
  claim if cuts.never_fall(bounds) { result == nearest_to(bounds, target) }

  after = bounds.partition_point(bound => bound < target)
  if after > 0 and target - bounds[after - 1] < bounds[after] - target { after - 1 } else { after }
}

spec fn nearest_to(bounds: [Int], target: Int) -> Int {
  claim result >= 0

  after = bounds.find_where(bound => bound >= target) else return bounds.size
  if after > 0 and 2 * target < bounds[after - 1] + bounds[after] { after - 1 } else { after }
}

// Has each worker work on its own part of the rows, which is from its bound to the next. Unlike
// `parallel.parts`, this lets a worker keep its scratch between loops.
pub inline fn each_part<W: Owned, T: Sortable, C: Sortable>(
  edit workers: [W],
  edit values: [T],
  edit companions: [C],
  bounds: [Int],
  work: pure fn(Size, edit W, edit [T], edit [C]),
) {
  require workers.size == team_size, bounds.size == team_size + 1

  both(
    edit workers,
    edit values,
    edit companions,
    bounds[2],
    (half, edit pair, edit shared, edit with_shared) => {
      both(
        edit pair,
        edit shared,
        edit with_shared,
        bounds[2 * half + 1] - bounds[2 * half],
        (side, edit one, edit part, edit with_part) => {
          work(2 * half + side, edit one[0], edit part, edit with_part)
        },
      )
    },
  )
}

inline fn both<W: Owned, T: Sortable, C: Sortable>(
  edit workers: [W],
  edit values: [T],
  edit companions: [C],
  middle: Int,
  work: pure fn(Size, edit [W], edit [T], edit [C]),
) {
  workers.edit_split(workers.size / 2, (edit first_workers, edit last_workers) => {
    values.edit_split(middle, (edit before, edit after) => {
      companions.edit_split(carried<C>(middle), (edit with_before, edit with_after) => {
        _ = parallel.both_complete(
          () => work(0, edit first_workers, edit before, edit with_before),
          () => work(1, edit last_workers, edit after, edit with_after),
        )
      })
    })
  })
}
