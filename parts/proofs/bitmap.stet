// Ties the processor's counts of a block's bits to a count that goes one bit at a time.

part of bitmap

pub proof fn count_splits(blocks: [u64], start: Int, middle: Int, end: Int) {
  require start <= middle <= end
  decreases end - middle
  claim count_between(blocks, start, end)
    == count_between(blocks, start, middle) + count_between(blocks, middle, end)

  if middle < end { count_splits(blocks, start, middle, end - 1) }
}

proof fn one_more_bit(block: u64, bit: BitIndex) {
  claim count_below(block, 0) == 0 by bits
  claim if bit < 63 {
    count_below(block, bit + 1) == count_below(block, bit) + Int(has_bit(block, bit))
  } by bits

  claim block.count_ones() == count_below(block, 63) + Int(has_bit(block, 63)) by bits
}

pub proof fn part_of_block_counts(blocks: [u64], block: Int, bit: BitIndex) {
  require 0 <= block < blocks.size

  spec start = block * block_size
  claim count_below(blocks[block], bit) == count_between(blocks, start, start + bit)

  if bit > 0 {
    part_of_block_counts(blocks, block, bit - 1)
    one_more_bit(blocks[block], bit - 1)
  }
}

pub proof fn next_block_counts(blocks: [u64], block: Int) {
  require 0 <= block < blocks.size

  spec start = block * block_size
  claim count_between(blocks, 0, start + block_size)
    == count_between(blocks, 0, start) + blocks[block].count_ones()

  part_of_block_counts(blocks, block, 63)
  one_more_bit(blocks[block], 0)
  count_splits(blocks, 0, start, start + block_size)
}

proof fn first_blocks_count(blocks: [u64], size: Int) {
  require 0 <= size <= blocks.size
  claim blocks[..size].sum(block => block.count_ones())
    == count_between(blocks, 0, size * block_size)

  if size > 0 {
    first_blocks_count(blocks, size - 1)
    next_block_counts(blocks, size - 1)
  }
}

pub proof fn run_counts(blocks: [u64], start: Int, end: Int) {
  require start <= end and every at in start..end { is_set(blocks, at) }
  decreases end - start
  claim count_between(blocks, start, end) == end - start

  if start < end { run_counts(blocks, start, end - 1) }
}

pub proof fn copies_count_alike(part: [u64], whole: [u64], start: Int, end: Int) {
  require every at in start..end { is_set(whole, at) == is_set(part, at - start) }
  decreases max(end - start, 0)
  claim count_between(part, 0, end - start) == count_between(whole, start, end)

  if start < end { copies_count_alike(part, whole, start, end - 1) }
}
