// Sorts the companions of equal values, once the values are in order. A run of rows with equal
// values is a tie.
part proofs/ties

import ./cuts { is_between, is_same_outside }
import ./fallback
import ./keys { Sortable, is_in_order }
import ./plan { Plan }
import ./rounds { Worker, new_fragments }
import ./rows { Row, are_paired, is_carried, no_companions, rows_in, rows_of }
import ./shortcuts
import ./team { team_size }

// A tie of at most this many rows is too short to be worth predicting.
const short_tie = 32

// Whether the companions of equal neighbors are in order.
pub spec fn are_sorted<T: Sortable, C: Sortable>(values: [T], companions: [C]) -> Bool {
  companions.size == values.size and every at in 1..values.size {
    is_between(values, at) or companions[at - 1].key() <= companions[at].key()
  }
}

// Under the rows' own plan, this takes less scratch than sorting the values did, and can reuse the
// memory that they freed. With no plan, it takes none.
pub fn sort<T: Sortable, C: Sortable>(edit values: [T], edit companions: [C], plan: Plan?) {
  require companions.size == values.size
  proved require is_in_order(values)
  claim identical(values, old values) and are_sorted(values, companions)
  claim is_permutation(rows_of(values, companions), rows_of(values, old companions))

  if values.is_empty() { return }

  if shortcuts.may_stay_in_ties<T>() {
    share_out(
      edit values,
      edit companions,
      no_companions,
      plan,
      (edit worker, edit _, edit tied) => {
        var blanks = no_companions
        worker.sort(edit blanks, edit tied)
      },
    )
  } else {
    first = [values[0]]
    share_out(edit values, edit companions, first, plan, (edit worker, edit equals, edit tied) => {
      worker.sort(edit equals, edit tied)
    })
  }
}

// Within a tie the roles are swapped: the companions are what's sorted, and the values are carried
// along, unless they're Blanks. Only this type sees the arrays that way round. It has no Worker if
// there's no plan.
type TieWorker<T: Sortable, C: Sortable> { worker: Worker<C, T>? = none }

fn TieWorker.new(values: [T], companions: [C], plan: Plan) -> TieWorker<T, C> {
  TieWorker { worker: Worker.new(new_fragments(companions, values, plan), plan) }
}

// The companions are sorted as a bucket of values would be. The worker's tally is ignored.
fn TieWorker.sort(edit self, edit values: [T], edit companions: [C]) {
  require are_paired(companions, values)
  claim is_in_order(companions) and is_permutation(companions, old companions)
  claim not is_carried<T>() or is_permutation(values, old values)
  claim is_permutation(rows_of(companions, values), rows_of(old companions, old values))

  if companions.size > short_tie and edit @worker is some(worker) {
    worker.sort_bucket(edit companions, edit values, false)
  } else {
    fallback.sort(edit companions, edit values)
  }

  proof rows.same_rows_have_the_same_companions(companions, values, old companions, old values)
}

// Has a worker call `sort_tie` with each tie's values and companions. The workers have room to
// carry whatever `carried` is an example of.
fn share_out<T: Sortable, C: Sortable, Carried: Sortable>(
  edit values: [T],
  edit companions: [C],
  carried: [Carried],
  planned: Plan?,
  sort_tie: pure fn(edit TieWorker<Carried, C>, edit [T], edit [C]),
) {
  require values.size > 0, companions.size == values.size
  proved require is_in_order(values)
  claim identical(values, old values) and are_sorted(values, companions)
  claim is_permutation(rows_of(values, companions), rows_of(values, old companions))

  plan = planned else {
    var worker = TieWorker<Carried, C> {}
    return sort_each(edit values, edit companions, (edit equals, edit tied) => {
      sort_tie(edit worker, edit equals, edit tied)
    })
  }

  var workers = List.filled_by(plan.workers, _ => TieWorker.new(carried, companions, plan))
  if plan.workers == 1 {
    return sort_each(edit values, edit companions, (edit equals, edit tied) => {
      sort_tie(edit workers[0], edit equals, edit tied)
    })
  }

  starts = divide(values)
  team.each_part(
    edit workers,
    edit values,
    edit companions,
    starts,
    (_, edit worker, edit part, edit with_part) => {
      sort_each(edit part, edit with_part, (edit equals, edit tied) => {
        sort_tie(edit worker, edit equals, edit tied)
      })
    },
  )

  prove identical(values, old values)
  proof sorting_every_part(values, companions, starts)
  proof rows.reordering_every_part(values, companions, values, old companions, starts)
}

// Calls `sort_tie` with each tie's values and companions. Reordering those values changes nothing
// in a proof, which takes a key to stand for the whole value.
fn sort_each<T: Sortable, C: Sortable>(
  edit values: [T],
  edit companions: [C],
  sort_tie: fn(edit [T], edit [C]),
) {
  require companions.size == values.size
  claim identical(values, old values) and are_sorted(values, companions)
  claim is_permutation(rows_of(values, companions), rows_of(values, old companions))

  var start: Size = 0
  while start + 1 < values.size {
    invariant identical(values, old values) and start <= values.size and is_between(values, start)
    invariant every at in 1..start {
      is_between(values, at) or companions[at - 1].key() <= companions[at].key()
    }

    invariant is_permutation(rows_of(values, companions), rows_of(values, old companions))

    end = run_end(values, start)
    if end > start + 1 {
      spec before = companions
      sort_tie(edit values[start..end], edit companions[start..end])
      proof a_reordered_tie_is_the_same(values, old values, start, end)
      proof reordering_a_tie(values, companions, before, start, end)
    }

    start = end
  }
}

inline fn run_end<T: Sortable>(values: [T], start: Size) -> Size {
  require start < values.size
  claim start < result <= values.size and is_between(values, result)
  claim every at in start..result { values[at].key() == values[start].key() }

  var end = start + 1
  while end < values.size and values[end].key() == values[start].key() { end += 1 }
  end
}

// Returns where each worker's part starts, and then the end of the last. No tie is divided.
fn divide<T: Sortable>(values: [T]) -> List<Int> {
  require values.size > 0
  proved require is_in_order(values)
  claim are_bounds(values, result)

  List.filled_by(team_size + 1, worker => {
    if worker == team_size {
      values.size
    } else {
      run_start(values, values.size * worker / team_size)
    }
  })
}

fn run_start<T: Sortable>(values: [T], within: Size) -> Size {
  require within < values.size
  proved require is_in_order(values)
  claim result <= within and is_between(values, result)
  claim every at in 0..values.size { (at < result) == (values[at].key() < values[within].key()) }

  values.partition_point(value => value.key() < values[within].key())
}

spec fn are_bounds<T: Sortable>(values: [T], bounds: [Int]) -> Bool {
  bounds.size == team_size + 1
    and bounds[0] == 0
    and bounds[team_size] == values.size
    and every at in 0..team_size {
      0 <= bounds[at] <= bounds[at + 1] <= values.size and is_between(values, bounds[at])
    }
}
