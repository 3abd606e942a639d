// Puts the parts together, for an array that's large enough for a plan and isn't in order.
import ./counting
import ./fallback
import ./finish { crowd_limit }
import ./keys { Sortable, is_in_order }
import ./plan { Plan }
import ./repeats
import ./report { Report }
import ./rounds { Worker, is_sorted_form, new_fragments }
import ./rows { are_paired, no_companions, rows_of }
import ./sampling
import ./team
import ./ties

pub fn sort<T: Sortable>(edit values: [T], plan: Plan) -> Report {
  require values.size > 0
  claim is_sorted_form(values, old values, result.tally) and result.size == values.size
  claim result.scratch_bytes == plan.scratch_bytes(T.bytes)
  claim result.prediction?.sample_size == min(plan.sample_size(), values.size)

  sample = sampling.draw_first(values, plan)

  // Copies are counted in u32s, and written again from their keys.
  (round, counts) = if T.predsort_built_in
      and values.size <= u32.max_value()
      and repeats.fit_scale<T>(sample, plan.repeat_slots(T.bytes)) is some(scale) {
    counting.sort(edit values, sample, scale, plan)
  } else {
    var companions = no_companions
    rounds.sort(edit values, edit companions, sample, plan)
  }

  round.report(values.size, counts, plan.scratch_bytes(T.bytes))
}

// Repeats can't be counted here, since each copy has a companion of its own.
pub fn sort_rows<T: Sortable, C: Sortable>(
  edit values: [T],
  edit companions: [C],
  plan: Plan,
) -> Report {
  require values.size > 0, companions.size == values.size
  claim is_sorted_form(values, old values, result.tally) and result.size == values.size
  claim ties.are_sorted(values, companions)
  claim is_permutation(rows_of(values, companions), rows_of(old values, old companions))
  claim result.scratch_bytes == plan.scratch_bytes(T.bytes + C.bytes)
  claim result.prediction?.sample_size == min(plan.sample_size(), values.size)

  (round, counts) =
    rounds.sort(edit values, edit companions, sampling.draw_first(values, plan), plan)
  sort_ties(edit values, edit companions, plan)
  round.report(values.size, counts, plan.scratch_bytes(T.bytes + C.bytes))
}

// Sorts the companions of equal values. Under the rows' own plan, it takes less scratch than
// sorting the values did, and can reuse the memory that they freed.
pub fn sort_ties<T: Sortable, C: Sortable>(edit values: [T], edit companions: [C], plan: Plan) {
  require values.size > 0, companions.size == values.size
  proved require is_in_order(values)
  claim identical(values, old values) and ties.are_sorted(values, companions)
  claim is_permutation(rows_of(values, companions), rows_of(values, old companions))

  if T.predsort_built_in {
    var workers = List.filled_by(
      plan.workers,
      _ => Worker.new(new_fragments(companions, no_companions, plan), plan),
    )
    share_ties(edit workers, edit values, edit companions, (edit worker, edit tied, edit _) => {
      var blanks = no_companions
      sort_tie(edit worker, edit tied, edit blanks)
    })
  } else {
    var workers =
      List.filled_by(plan.workers, _ => Worker.new(new_fragments(companions, values, plan), plan))
    share_ties(
      edit workers,
      edit values,
      edit companions,
      (edit worker, edit tied, edit equals) => { sort_tie(edit worker, edit tied, edit equals) },
    )
  }
}

// The same for rows that are too few for a plan. It takes no scratch.
pub fn sort_few_ties<T: Sortable, C: Sortable>(edit values: [T], edit companions: [C]) {
  claim identical(values, old values) and ties.are_sorted(values, companions)
  claim is_permutation(rows_of(values, companions), rows_of(values, old companions))

  ties.sort_each(edit values, edit companions, (edit tied, edit equals) => {
    if T.predsort_built_in {
      fallback.sort_alone(edit tied)
    } else {
      spec (before, with_before) = (tied, equals)
      fallback.sort(edit tied, edit equals)
      proof rows.same_rows_have_the_same_companions(tied, equals, before, with_before)
    }
  })
}

// Has one of the workers call `work` with each tie's companions and values.
fn share_ties<W: Owned, T: Sortable, C: Sortable>(
  edit workers: [W],
  edit values: [T],
  edit companions: [C],
  work: pure fn(edit W, edit [C], edit [T]),
) {
  require values.size > 0, companions.size == values.size
  proved require is_in_order(values)
  claim identical(values, old values) and ties.are_sorted(values, companions)
  claim is_permutation(rows_of(values, companions), rows_of(values, old companions))

  if workers.size == 1 {
    return ties.sort_each(edit values, edit companions, (edit tied, edit equals) => {
      work(edit workers[0], edit tied, edit equals)
    })
  }

  starts = ties.divide(values)
  team.each_part(
    edit workers,
    edit values,
    edit companions,
    starts,
    (_, edit worker, edit part, edit with_part) => {
      ties.sort_each(edit part, edit with_part, (edit tied, edit equals) => {
        work(edit worker, edit tied, edit equals)
      })
    },
  )

  prove identical(values, old values)
  proof ties.sorting_every_part(values, companions, starts)
  proof rows.reordering_every_part(values, companions, values, old companions, starts)
}

// A tie's companions are sorted as a bucket of values would be. The worker's tally is ignored.
fn sort_tie<T: Sortable, C: Sortable>(
  edit worker: Worker<T, C>,
  edit tied: [T],
  edit with_tied: [C],
) {
  require are_paired(tied, with_tied)
  claim is_in_order(tied) and is_permutation(tied, old tied)
  claim C.predsort_blank or is_permutation(with_tied, old with_tied)
  claim is_permutation(rows_of(tied, with_tied), rows_of(old tied, old with_tied))

  if tied.size <= crowd_limit {
    fallback.sort(edit tied, edit with_tied)
  } else {
    worker.sort_bucket(edit tied, edit with_tied, false)
  }

  proof rows.same_rows_have_the_same_companions(tied, with_tied, old tied, old with_tied)
}
