// What has to be true after every sort. The tests share this with the scripts, which are built
// programs, so a check that fails panics. A script that imports it has to call both sorts here. One
// that's unused is proved for an unknown type, which fails.
import predsort { Report, SampleSize, Sortable }

// Sorts a copy of the values, checks the result, and returns the report.
pub fn checked_sort<T: Sortable>(input: [T], sample_size: SampleSize = 0) -> Report {
  var values = copy input
  report = predsort.sort(edit values, sample_size)
  check_values(input, values, report)
  check_scratch(report, T.bytes)
  report
}

// The same for rows.
pub fn checked_sort_rows<T: Sortable, C: Sortable>(
  input: [T],
  with_input: [C],
  sample_size: SampleSize = 0,
) -> Report {
  var values = copy input, companions = copy with_input
  report = predsort.sort_rows(edit values, edit companions, sample_size) catch _ {
    panic("the lengths are the same")
  }

  check_rows(key_pairs(input, with_input), key_pairs(values, companions), report)
  check_scratch(report, T.bytes + C.bytes)
  report
}

// Compares keys with Stet's own sort of them, so -0.0 differs from 0.0, and a NaN equals itself.
pub fn check_values<T: Sortable>(input: [T], values: [T], report: Report) {
  expected = input.map(value => value.key()).sorted()
  if values.map(value => value.key()) != expected { panic("the sorts disagree") }
  check_counts(report, input.size)
}

pub fn check_rows(input: [(u64, u64)], rows: [(u64, u64)], report: Report) {
  if rows != input.sorted() { panic("the sorts of rows disagree") }
  check_counts(report, input.size)
}

pub fn key_pairs<T: Sortable, C: Sortable>(values: [T], companions: [C]) -> List<(u64, u64)> {
  List.filled_by(values.size, at => (values[at].key(), companions[at].key()))
}

fn check_counts(report: Report, size: Size) {
  if report.size != size or report.tally.total() != size {
    panic("the report's counts don't add up")
  }
}

fn check_scratch(report: Report, row_bytes: Int) {
  if report.scratch_bytes > min(report.size * row_bytes / 4, 2 << 20) {
    panic("the scratch is over its limit")
  }
}
