pub fn row_numbers(size: Size) -> List<u32> { List.filled_by(size, at => u32(at)) }

// Whether each row number appears once, beside the value that `input` has in that row.
pub fn are_rows_of<T: Sortable>(input: [T], values: [T], numbers: [u32]) -> Bool {
  numbers.sorted() == row_numbers(input.size)
    and numbers.map(number => input[number].key()) == values.map(value => value.key())
}

// Sorts the values alone, and checks that row numbers would have followed them. A function that's
// passed can't stay generic, so it takes the sort twice.
pub fn sort_both_ways<T: Sortable>(
  edit values: [T],
  sort_alone: fn(edit [T], edit [Blank]),
  sort_rows: fn(edit [T], edit [u32]),
) {
  input = copy values
  var moved = copy values
  var blanks = no_companions, numbers = row_numbers(values.size)
  sort_alone(edit values, edit blanks)
  sort_rows(edit moved, edit numbers)
  expect are_rows_of(input, values, numbers) and are_rows_of(input, moved, numbers)
}
