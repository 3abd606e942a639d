// Sorts an array that's mostly repeats: counts their copies, sorts the other values by prediction,
// and merges the two.
import parallel
import ./keys { Sortable, is_in_order }
import ./model { Model }
import ./plan { Plan }
import ./repeats { Scale }
import ./rounds { is_sorted_form }
import ./rows { no_companions }
import ./sampling
import ./split { Split }
import ./tally { Tally }

// The model's buckets aren't needed here, but they're measured afterward for the report.
pub fn sort<T: Sortable>(
  edit values: [T],
  sample: [u64],
  scale: Scale,
  plan: Plan,
) -> (Split, Tally) {
  proved require is_in_order(sample)
  claim is_sorted_form(values, old values, result.1) and result.0.sample_size == sample.size

  counted = repeats.take_out(edit values, scale, plan.workers)
  spec unsorted = values[..counted.uncounted]
  var rest = sort_uncounted(edit values[..counted.uncounted], plan.for_uncounted())
  spec sorted = values[..counted.uncounted]
  merged = counted.put_back(edit values)
  tally.recount_as_repeated(edit rest, merged.strays)
  counts = tally.sum([rest, merged.written])
  proof repeats.make_up_the_same(counted, sorted, values, unsorted, old values)

  model = Model.fit(sample, plan.bucket_limit)
  ends = parallel.map(model.lasts, last => values.partition_point(value => value.key() <= last))
  (Split.new(model, [0] + ends, sample, plan.bucket_limit), counts)
}

fn sort_uncounted<T: Sortable>(edit values: [T], plan: Plan) -> Tally {
  claim is_sorted_form(values, old values, result)

  var counts = Tally {}
  if tally.is_presorted_part(values) {
    tally.count_part(edit counts, values, :presorted)
  } else if values.size > 0 {
    var blanks = no_companions
    (_, counts) =
      rounds.sort(edit values, edit blanks, sampling.draw(values, plan.bucket_limit), plan)
  }

  counts
}
