fn ruler(first: u64, last: u64, share: F64 = 0.25) -> Ruler {
  Ruler { first, last, shift: 2, share }
}

test "a batch gets the cells that its keys would get singly, on any rulers" (
  ends: List<(u64, u16, Shift)>,
  others: List<u64>,
) {
  rulers = ends.map(((first, span, shift)) => Ruler {
    first,
    last: first.saturating_add(span),
    shift,
    share: 1.0,
  })

  grid = Grid.new([], rulers, 0)
  var batch = rulers.flat_map(one => [one.first, one.last].list()) + others
  var cells = [u64(0); batch_size]
  batch.grow_to(batch_size, u64.max_value())
  batch.truncate(batch_size)
  batch.sort()
  grid.find_cells(batch, edit cells)
  expect cells.list() == batch.map(key => grid.cell_of(key)) and cells.is_sorted()
}

test "the nearest stretches are joined, as far as the limit allows" {
  stretches = [ruler(0, 40), ruler(400, 440), ruler(480, 520)].list()
  expect Grid.new(stretches, [], 39).rulers == stretches
  expect Grid.new(stretches, [], 40).rulers == [ruler(0, 40), ruler(400, 520, 0.5)]
  expect Grid.new(stretches, [], 130).rulers == [ruler(0, 520, 0.75)]
}

test "a ruler that measures too few values is dropped" {
  points = List.filled_by(20, i => ruler(u64(i), u64(i), F64(i) / 200.0))
  expect Grid.new([], points[..5], 0).rulers == points[2..5]
  expect Grid.new([], points, 0).rulers == points[2..]
}
