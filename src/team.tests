test "each part starts at the bound that's nearest to an even share" {
  bounds = [0, 20, 45, 60, 60, 80, 100, 100]
  expect divide(bounds) == [0, 1, 2, 5, 7]
  expect divide([0, 100]) == [0, 0, 0, 0, 1]
}

test "each worker gets its own part, even an empty one" {
  var sizes = [0; team_size], values = [9; 6], companions = [9; 6]
  each_part(
    edit sizes,
    edit values,
    edit companions,
    [0, 1, 3, 3, 6],
    (at, edit size, edit part, edit with_part) => {
      size = part.size
      part.fill(at)
      with_part.fill(at)
    },
  )

  expect sizes == [1, 2, 0, 3] and values == [0, 1, 1, 3, 3, 3] and companions == values
}
