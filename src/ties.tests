test "only the companions of equal values are sorted" {
  var companions = [9, 8, 7, 6, 5, 4, 3]
  var values = [-0.0, 0.0, 0.0, 1.0, F64.nan(), F64.nan(), F64.nan()]
  sort_each(edit values, edit companions, (edit _, edit tied) => tied.sort())
  expect companions == [9, 7, 8, 6, 3, 4, 5]
}

test "each worker's part starts with the first of a tie" {
  expect divide([1, 2, 3, 4, 5, 6, 7, 8]) == [0, 2, 4, 6, 8]
  expect divide([1, 2, 2, 2, 2, 3, 3, 3]) == [0, 1, 1, 5, 8]
  expect divide([7]) == [0, 0, 0, 0, 1]
}
