import random
import ./rows { are_rows_of, row_numbers }

test "each region ends up with its own blocks, from any order" (sizes: [u8; 4], seed: u8) {
  size: BlockSize = each(1, 16)
  var rng = random.new(seed), regions = List<Region>(), labels = List<u64>()
  for at, count in sizes {
    start = labels.size
    labels += List.filled_by(count % 40, i => u64(100 * at + i))
    regions.push(Region { first_key: u64(100 * at), span: Span { start, end: labels.size } })
  }

  var mixed = labels.reversed()
  if each(true, false) { rng.shuffle(edit mixed) }
  input = mixed.flat_map(label => List.filled(size, label))
  var values = copy input, numbers = row_numbers(input.size)
  exchange(edit values, edit numbers, size, regions)

  expect are_rows_of(input, values, numbers)
  expect values.chunks(size).all(block => block.all(value => value == block[0]))
  for region in regions {
    values[region.span.start * size..region.span.end * size].sort()
  }

  expect values == labels.flat_map(label => List.filled(size, label))
}
