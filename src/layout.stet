// Lets a proof see the rows as a list of blocks, so that it needn't multiply positions.
import ./cuts { is_same_outside }
import ./keys { Sortable }
import ./model { Model }
import ./rows { Row, rows_of }

// Rows after the last whole block are left out.
pub spec fn blocks_of(rows: [Row], size: Int) -> [List<Row>] {
  opaque

  require size > 0
  claim result.size == rows.size / size
  claim every block in result { block.size == size }

  if rows.size < size { [] } else { [rows[..size]] + blocks_of(rows[size..], size) }
}

pub spec fn joined(blocks: [List<Row>]) -> [Row] { blocks.flat_map(block => block) }

// A block's bucket is that of its first row. An empty block has none, and gives -1.
pub spec fn home(block: [Row], model: Model) -> Int {
  if block.size == 0 { -1 } else { model.bucket(block[0].key) }
}

pub spec fn blocks_for(blocks: [List<Row>], model: Model, bucket: Int) -> [List<Row>] {
  blocks.filter(block => home(block, model) == bucket)
}

pub spec fn rows_for(rows: [Row], model: Model, bucket: Int) -> [Row] {
  rows.filter(row => model.bucket(row.key) == bucket)
}

pub proof fn blocks_of_join(front: [Row], back: [Row], size: Int, count: Int) {
  require size > 0, count >= 0, front.size == count * size
  decreases count
  claim identical(blocks_of(front + back, size), blocks_of(front, size) + blocks_of(back, size))
  claim identical(joined(blocks_of(front, size)), front) and blocks_of(front, size).size == count

  if count > 0 { blocks_of_join(front[size..], back, size, count - 1) }
}

pub proof fn blocks_of_part(rows: [Row], size: Int, start: Int, end: Int) {
  require size > 0, 0 <= start <= end, end <= blocks_of(rows, size).size or end * size <= rows.size
  claim 0 <= start * size <= end * size <= rows.size and end <= blocks_of(rows, size).size
  claim identical(
    blocks_of(rows[start * size..end * size], size),
    blocks_of(rows, size)[start..end],
  )
  claim identical(rows[start * size..end * size], joined(blocks_of(rows, size)[start..end]))

  (front, middle, back) = (rows[..start * size], rows[start * size..end * size], rows[end * size..])
  blocks_of_join(front, middle + back, size, start)
  blocks_of_join(middle, back, size, end - start)
}

pub proof fn block_at(rows: [Row], size: Int, at: Int) {
  require size > 0, 0 <= at, at < blocks_of(rows, size).size or at * size + size <= rows.size
  claim 0 <= at * size <= rows.size - size and at < blocks_of(rows, size).size
  claim identical(blocks_of(rows, size)[at], rows[at * size..at * size + size])
}

pub spec fn blocks_in<T: Sortable, C: Sortable>(
  values: [T],
  companions: [C],
  size: Int,
) -> [List<Row>] {
  require size > 0

  blocks_of(rows_of(values, companions), size)
}

pub proof fn changing_blocks(after: [Row], before: [Row], size: Int, start: Int, end: Int) {
  require size > 0, 0 <= start <= end, is_same_outside(after, before, start * size, end * size)
  claim is_same_outside(blocks_of(after, size), blocks_of(before, size), start, end)

  prove every at in 0..blocks_of(before, size).size {
    start <= at < end or blocks_of(after, size)[at] == blocks_of(before, size)[at]
  } by {
    block_at(after, size, at)
    block_at(before, size, at)
  }
}

pub proof fn changing_a_block(after: [Row], before: [Row], size: Int, at: Int) {
  require size > 0, at >= 0, is_same_outside(after, before, at * size, at * size + size)
  claim at < blocks_of(before, size).size
  claim blocks_of(after, size)
    == blocks_of(before, size).with_item_at(at, after[at * size..at * size + size])

  changing_blocks(after, before, size, at, at + 1)
  block_at(after, size, at)
}

// A bucket's blocks are those from `start` up to `end`, if no other is at home in it.
pub proof fn only_these(blocks: [List<Row>], model: Model, bucket: Int, start: Int, end: Int) {
  require 0 <= start <= end <= blocks.size
  require every at, block in blocks { (home(block, model) == bucket) == (start <= at < end) }
  claim blocks_for(blocks, model, bucket) == blocks[start..end]

  prove blocks_for(blocks[..start], model, bucket).size == 0
  prove blocks_for(blocks[end..], model, bucket).size == 0
}

pub proof fn blocks_of_rest(rows: [Row], size: Int, start: Int) {
  require size > 0, 0 <= start, start * size <= rows.size
  claim start <= blocks_of(rows, size).size
  claim blocks_of(rows[start * size..], size) == blocks_of(rows, size)[start..]
}
