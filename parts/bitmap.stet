// Bitmaps that have one bit for each word of the heap, or of a page, in blocks of 64.

pub const block_size = 64

pub type BitIndex = Int where 0 <= it < block_size

pub fn has(blocks: [u64], index: Size) -> Bool {
  ((blocks[index / block_size] >> (index % block_size)) & 1) == 1
}

pub fn set(edit blocks: [u64], index: Size) {
  blocks[index / block_size] |= u64(1) << (index % block_size)
}

pub fn set_run(edit blocks: [u64], start: Size, size: Size) {
  each_block_of_run(start, size, (block, mask) => { blocks[block] |= mask })
}

pub fn clear_run(edit blocks: [u64], start: Size, size: Size) {
  each_block_of_run(start, size, (block, mask) => { blocks[block] &= ~mask })
}

pub fn count(blocks: [u64]) -> Int { blocks.sum(block => block.count_ones()) }

// Returns the index of the first bit that isn't set, or the number of bits if they all are.
pub fn first_gap(blocks: [u64]) -> Int {
  at = blocks.find_where(block => block != u64.max_value()) else return blocks.size * block_size
  at * block_size + (~blocks[at]).trailing_zeros()
}

inline fn each_block_of_run(start: Size, size: Size, visit: fn(Int, u64)) {
  require size > 0

  last = start + size - 1
  var block = start / block_size, low = start % block_size
  while block < last / block_size {
    visit(block, mask_between(low, block_size - 1))
    block += 1
    low = 0
  }

  visit(block, mask_between(low, last % block_size))
}

fn mask_between(low: BitIndex, high: BitIndex) -> u64 {
  claim every bit in 0..64 { (((result >> bit) & 1) == 1) == (low <= bit <= high) }

  (u64.max_value() <<% low) & (u64.max_value() >> (block_size - 1 - high))
}
