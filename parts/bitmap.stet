// Bitmaps that have one bit for each word of the heap, or of a page, in blocks of 64.

part proofs/bitmap

pub const block_size = 64

pub type BitIndex = Int where 0 <= it < block_size

// Whether a bit is set. Those outside the bitmap aren't.
pub spec fn is_set(blocks: [u64], index: Int) -> Bool {
  opaque

  0 <= index < blocks.size * block_size and has_bit(blocks[index / block_size], index % block_size)
}

// The number of bits that are set from `start` up to `end`.
pub spec fn count_between(blocks: [u64], start: Int, end: Int) -> Int {
  decreases max(end - start, 0)
  claim 0 <= result <= max(end - start, 0)

  if end <= start {
    0
  } else {
    count_between(blocks, start, end - 1) + Int(is_set(blocks, end - 1))
  }
}

pub fn has(blocks: [u64], index: Size) -> Bool {
  claim result == is_set(blocks, index)

  ((blocks[index / block_size] >> (index % block_size)) & 1) == 1
}

pub fn set(edit blocks: [u64], index: Size) {
  require index < blocks.size * block_size
  claim never panics
  claim every at: Int {
    is_set(blocks, at) == (at == index or is_set(old blocks, at))
  }

  blocks[index / block_size] |= u64(1) << (index % block_size)
}

pub fn set_run(edit blocks: [u64], start: Size, size: Size) {
  claim every at: Int {
    is_set(blocks, at) == (start <= at < start + size or is_set(old blocks, at))
  }

  each_block_of_run(start, size, (block, low, high) => {
    invariant every at: Int {
      is_set(blocks, at) == (start <= at < block * block_size or is_set(old blocks, at))
    }

    set_in_block(edit blocks, block, low, high)
  })
}

pub fn clear_run(edit blocks: [u64], start: Size, size: Size) {
  require size > 0 and start + size <= blocks.size * block_size
  claim never panics
  claim every at: Int {
    is_set(blocks, at) == (not (start <= at < start + size) and is_set(old blocks, at))
  }

  each_block_of_run(start, size, (block, low, high) => {
    invariant every at: Int {
      is_set(blocks, at) == (not (start <= at < block * block_size) and is_set(old blocks, at))
    }

    clear_in_block(edit blocks, block, low, high)
  })
}

pub inline fn clear_blocks(edit blocks: [u64], first: Int, end: Int) {
  claim every at: Int {
    is_set(blocks, at)
      == (not (first * block_size <= at < end * block_size) and is_set(old blocks, at))
  }

  blocks[first..end].fill(0)
}

pub fn count(blocks: [u64]) -> Int {
  claim result == count_between(blocks, 0, blocks.size * block_size)

  proof first_blocks_count(blocks, blocks.size)
  blocks.sum(block => block.count_ones())
}

// Returns the index of the first bit that isn't set, or the number of bits if they all are.
pub fn first_gap(blocks: [u64]) -> Int {
  claim 0 <= result <= blocks.size * block_size
  claim not is_set(blocks, result) and every at in 0..result { is_set(blocks, at) }

  at = blocks.find_where(block => block != u64.max_value()) else return blocks.size * block_size
  at * block_size + (~blocks[at]).trailing_zeros()
}

// Returns the index of the first bit that's set from `start` on. There has to be one.
pub fn next_set(blocks: [u64], start: Size) -> Size {
  claim result >= start and is_set(blocks, result)
  claim every at in start..result { not is_set(blocks, at) }

  var block = start / block_size
  var rest = blocks[block] & mask_between(start % block_size, block_size - 1)
  while rest == 0 {
    invariant every at in start..block * block_size { not is_set(blocks, at) }
    invariant every bit in 0..block_size {
      has_bit(rest, bit)
        == (block * block_size + bit >= start and is_set(blocks, block * block_size + bit))
    }

    block += 1
    rest = blocks[block]
  }

  block * block_size + rest.trailing_zeros()
}

// Counts the bits of one block that are set below `bit`.
pub fn count_below(block: u64, bit: BitIndex) -> Int {
  (block & ~(u64.max_value() <<% bit)).count_ones()
}

inline fn each_block_of_run(start: Size, size: Size, visit: fn(Int, BitIndex, BitIndex)) {
  require size > 0

  last = start + size - 1
  var block = start / block_size, low = start % block_size
  while block < last / block_size {
    invariant block * block_size + low == max(start, block * block_size)

    visit(block, low, block_size - 1)
    block += 1
    low = 0
  }

  visit(block, low, last % block_size)
}

inline fn set_in_block(edit blocks: [u64], block: Int, low: BitIndex, high: BitIndex) {
  claim every at: Int {
    is_set(blocks, at) == (low <= at - block * block_size <= high or is_set(old blocks, at))
  }

  blocks[block] |= mask_between(low, high)
}

inline fn clear_in_block(edit blocks: [u64], block: Int, low: BitIndex, high: BitIndex) {
  claim every at: Int {
    is_set(blocks, at) == (not (low <= at - block * block_size <= high) and is_set(old blocks, at))
  }

  blocks[block] &= ~mask_between(low, high)
}

fn mask_between(low: BitIndex, high: BitIndex) -> u64 {
  claim every bit in 0..64 { (((result >> bit) & 1) == 1) == (low <= bit <= high) }

  (u64.max_value() <<% low) & (u64.max_value() >> (block_size - 1 - high))
}
