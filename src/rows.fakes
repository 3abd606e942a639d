pub fn row_numbers(size: Size) -> List<u32> { List.filled_by(size, at => u32(at)) }

// Whether each row number appears once, beside the value that `input` has in that row.
pub fn are_rows_of<T: Sortable>(input: [T], values: [T], numbers: [u32]) -> Bool {
  numbers.sorted() == row_numbers(input.size)
    and numbers.map(number => input[number].key()) == values.map(value => value.key())
}

pub fn key_pairs<T: Sortable, C: Sortable>(values: [T], companions: [C]) -> List<(u64, u64)> {
  List.filled_by(values.size, at => (values[at].key(), companions[at].key()))
}
