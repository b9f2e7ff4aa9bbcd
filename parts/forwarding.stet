// The forwarding tables, which say where the objects of emptied pages went.
//
// A page's live words move to one stretch of memory and keep their order. So a word's new address
// is the start of that stretch plus the number of live words before it, and a table needs no entry
// for each object. Tables are outside the heap, so they can outlast their pages.

import ./bitmap { BitIndex }
import ./memory
import ./pages { PageWords }

// Describes 64 words: which of them were live, and where the first of those goes.
data Block { live: u64 = 0, destination: Int = 0 }

const no_table = -1

pub type Forwarding {
  page_shift: BitIndex,
  // The tables lie side by side, in the order of `held`, so only as many as were ever held at once
  // take memory. Freeing them one by one would make a step wait whenever the memory went back to
  // the system, and for longer in a larger heap.
  blocks: List<Block>,
  // Where each page's table starts in `blocks`, or `no_table`.
  first_blocks: List<Int>,
  // The pages that have a table, in the order that they got it.
  pub readonly held: List<Int>,
}

pub fn Forwarding.new(page_count: Size, page_words: PageWords) -> Forwarding {
  Forwarding {
    page_shift: page_words.trailing_zeros(),
    blocks: memory.room_for(page_count * page_words / bitmap.block_size, Block {}),
    first_blocks: memory.mapped(page_count, no_table),
    held: memory.room_for(page_count, 0),
  }
}

// Gives a page a table, which sends the words that are set in its `marks` to `destination`.
pub fn Forwarding.add_table(edit self, page: Size, marks: [u64], destination: Int) {
  require @first_blocks[page] == no_table

  @first_blocks[page] = @blocks.size
  @held.push(page)
  var next = destination
  for live in marks {
    @blocks.push(Block { live, destination: next })
    next += live.count_ones()
  }
}

// Lets go of one table. Returns false if there were none.
pub fn Forwarding.release_table(edit self) -> Bool {
  page = @held.pop() else return false
  @blocks.truncate(replace(edit @first_blocks[page], no_table))
  true
}

pub fn Forwarding.has_table_for(self, address: Size) -> Bool {
  @first_blocks[address >> @page_shift] != no_table
}

// Returns where a word that was live goes, or none if its page has no table.
pub fn Forwarding.new_address(self, address: Size) -> Int? {
  if not @has_table_for(address) { return none }
  block = @blocks[@block_for(address)]
  block.destination + bitmap.count_below(block.live, address % bitmap.block_size)
}

// Prefetches what `new_address` would read. It's harmless if the word's page has no table.
pub fn Forwarding.prefetch(self, address: Size) { @blocks.prefetch(@block_for(address)) }

fn Forwarding.block_for(self, address: Size) -> Int {
  page = address >> @page_shift
  @first_blocks[page] + (address - (page << @page_shift)) / bitmap.block_size
}
