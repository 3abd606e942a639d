// Lets a proof see the values' keys as a list of blocks, so that it needn't multiply positions.
import ./cuts { is_same_outside }
import ./keys { Sortable, keys_of }
import ./model { Model }

// Keys after the last whole block are left out.
pub spec fn blocks_of(keys: [u64], size: Int) -> [List<u64>] {
  opaque

  require size > 0
  claim result.size == keys.size / size
  claim every block in result { block.size == size }

  if keys.size < size { [] } else { [keys[..size]] + blocks_of(keys[size..], size) }
}

pub spec fn joined(blocks: [List<u64>]) -> [u64] { blocks.flat_map(block => block) }

// A block's bucket is that of its first key. An empty block has none, and gives -1.
pub spec fn home(block: [u64], model: Model) -> Int {
  if block.size == 0 { -1 } else { model.bucket(block[0]) }
}

pub spec fn blocks_for(blocks: [List<u64>], model: Model, bucket: Int) -> [List<u64>] {
  blocks.filter(block => home(block, model) == bucket)
}

pub spec fn keys_for(keys: [u64], model: Model, bucket: Int) -> [u64] {
  keys.filter(key => model.bucket(key) == bucket)
}

pub proof fn blocks_of_join(front: [u64], back: [u64], size: Int, count: Int) {
  require size > 0, count >= 0, front.size == count * size
  decreases count
  claim identical(blocks_of(front + back, size), blocks_of(front, size) + blocks_of(back, size))
  claim identical(joined(blocks_of(front, size)), front) and blocks_of(front, size).size == count

  if count > 0 {
    blocks_of_join(front[size..], back, size, count - 1)
    prove identical((front + back)[size..], front[size..] + back)
  }
}

pub proof fn blocks_of_part(keys: [u64], size: Int, start: Int, end: Int) {
  require size > 0, 0 <= start <= end, end <= blocks_of(keys, size).size or end * size <= keys.size
  claim 0 <= start * size <= end * size <= keys.size and end <= blocks_of(keys, size).size
  claim identical(
    blocks_of(keys[start * size..end * size], size),
    blocks_of(keys, size)[start..end],
  )
  claim identical(keys[start * size..end * size], joined(blocks_of(keys, size)[start..end]))

  (front, middle, back) = (keys[..start * size], keys[start * size..end * size], keys[end * size..])
  blocks_of_join(front, middle + back, size, start)
  blocks_of_join(middle, back, size, end - start)
}

pub proof fn block_at(keys: [u64], size: Int, at: Int) {
  require size > 0, 0 <= at, at < blocks_of(keys, size).size or at * size + size <= keys.size
  claim 0 <= at * size <= keys.size - size and at < blocks_of(keys, size).size
  claim identical(blocks_of(keys, size)[at], keys[at * size..at * size + size])
}

pub spec fn blocks_in<T: Sortable>(values: [T], size: Int) -> [List<u64>] {
  require size > 0

  blocks_of(keys_of(values), size)
}

pub proof fn changing_blocks(after: [u64], before: [u64], size: Int, start: Int, end: Int) {
  require size > 0, 0 <= start <= end, is_same_outside(after, before, start * size, end * size)
  claim is_same_outside(blocks_of(after, size), blocks_of(before, size), start, end)

  prove every at in 0..blocks_of(before, size).size {
    start <= at < end or blocks_of(after, size)[at] == blocks_of(before, size)[at]
  } by {
    block_at(after, size, at)
    block_at(before, size, at)
  }
}

pub proof fn changing_a_block(after: [u64], before: [u64], size: Int, at: Int) {
  require size > 0, at >= 0, is_same_outside(after, before, at * size, at * size + size)
  claim at < blocks_of(before, size).size
  claim blocks_of(after, size)
    == blocks_of(before, size).with_item_at(at, after[at * size..at * size + size])

  changing_blocks(after, before, size, at, at + 1)
  block_at(after, size, at)
}

// A bucket's blocks are those from `start` up to `end`, if no other is at home in it.
pub proof fn only_these(blocks: [List<u64>], model: Model, bucket: Int, start: Int, end: Int) {
  require 0 <= start <= end <= blocks.size
  require every at, block in blocks { (home(block, model) == bucket) == (start <= at < end) }
  claim blocks_for(blocks, model, bucket) == blocks[start..end]

  prove blocks_for(blocks[..start], model, bucket).size == 0
  prove blocks_for(blocks[end..], model, bucket).size == 0
  prove blocks_for(blocks[start..end], model, bucket) == blocks[start..end]
}

pub proof fn blocks_in_part<T: Sortable>(values: [T], size: Int, start: Int, end: Int) {
  require size > 0, 0 <= start <= end, end * size <= values.size
  claim 0 <= start * size <= end * size and end <= blocks_in(values, size).size
  claim blocks_in(values[start * size..end * size], size) == blocks_in(values, size)[start..end]

  blocks_of_part(keys_of(values), size, start, end)
}

pub proof fn blocks_in_rest<T: Sortable>(values: [T], size: Int, start: Int) {
  require size > 0, 0 <= start, start * size <= values.size
  claim start <= blocks_in(values, size).size
  claim blocks_in(values[start * size..], size) == blocks_in(values, size)[start..]

  (front, back) = (keys_of(values[..start * size]), keys_of(values[start * size..]))
  prove keys_of(values) == front + back
  blocks_of_join(front, back, size, start)
}
