// Puts the parts together, for an array that's large enough for a plan and isn't in order.
import ./counting
import ./keys { Sortable }
import ./plan { Plan }
import ./repeats
import ./report { Report }
import ./rounds { is_sorted_form }
import ./rows { no_companions, rows_of }
import ./sampling
import ./shortcuts

pub fn sort<T: Sortable>(edit values: [T], plan: Plan) -> Report {
  require values.size > 0
  claim is_sorted_form(values, old values, result.tally) and result.size == values.size
  claim result.scratch_bytes == plan.scratch_bytes(T.bytes)
  claim result.prediction?.sample_size == min(plan.sample_size(), values.size)

  sample = sampling.draw_first(values, plan)

  // Copies are counted in u32s.
  (round, counts) = if shortcuts.may_count<T>()
      and values.size <= u32.max_value()
      and repeats.fit_scale<T>(sample, plan.repeat_slots(T.bytes)) is some(scale) {
    counting.sort(edit values, sample, scale, plan)
  } else {
    var blanks = no_companions
    rounds.sort(edit values, edit blanks, sample, plan)
  }

  round.report(values.size, counts, plan.scratch_bytes(T.bytes))
}

// Orders the rows by value, and leaves their ties to ties.stet. Repeats can't be counted here,
// since each copy has a companion of its own.
pub fn sort_rows<T: Sortable, C: Sortable>(
  edit values: [T],
  edit companions: [C],
  plan: Plan,
) -> Report {
  require values.size > 0, companions.size == values.size
  claim is_sorted_form(values, old values, result.tally) and result.size == values.size
  claim is_permutation(rows_of(values, companions), rows_of(old values, old companions))
  claim result.scratch_bytes == plan.scratch_bytes(T.bytes + C.bytes)
  claim result.prediction?.sample_size == min(plan.sample_size(), values.size)

  (round, counts) =
    rounds.sort(edit values, edit companions, sampling.draw_first(values, plan), plan)
  round.report(values.size, counts, plan.scratch_bytes(T.bytes + C.bytes))
}
