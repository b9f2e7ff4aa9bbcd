// The forwarding tables, which say where the objects of emptied pages went.
//
// A page's live words move to one stretch of memory and keep their order. So a word's new address
// is the start of that stretch plus the number of live words before it, and a table needs no entry
// for each object. Tables are outside the heap, so they can outlast their pages.

import ./bitmap { BitIndex }
import ./memory
import ./pages { PageWords }

// Describes 64 words: which of them were live, and where the first of those goes.
data Block { live: u64, destination: Int }

pub type Forwarding {
  page_shift: BitIndex,
  // There's a place for every page's table from the start. Freeing them one by one would make a
  // step wait whenever the memory went back to the system, and for longer in a larger heap.
  blocks: List<Block>,
  has_table: List<Bool>,
  // The pages that have a table, in the order that they got it.
  pub readonly held: List<Int>,
}

pub fn Forwarding.new(page_count: Size, page_words: PageWords) -> Forwarding {
  block_count = page_count * page_words / bitmap.block_size
  var held = List<Int>()
  held.reserve(page_count)
  Forwarding {
    page_shift: page_words.trailing_zeros(),
    blocks: memory.mapped(block_count, Block { live: 0, destination: 0 }),
    has_table: List.filled(page_count, false),
    held,
  }
}

// Gives a page a table, which sends the words that are set in its `marks` to `destination`.
pub fn Forwarding.add_table(edit self, page: Size, marks: [u64], destination: Int) {
  require not @has_table[page]

  first = (page << @page_shift) / bitmap.block_size
  var next = destination
  for index, live in marks {
    @blocks[first + index] = Block { live, destination: next }
    next += live.count_ones()
  }

  @has_table[page] = true
  @held.push(page)
}

// Lets go of one table. Returns false if there were none.
pub fn Forwarding.release_table(edit self) -> Bool {
  page = @held.pop() else return false
  @has_table[page] = false
  true
}

// Returns where a word that was live goes, or none if its page has no table.
pub fn Forwarding.new_address(self, address: Size) -> Int? {
  if not @has_table[address >> @page_shift] { return none }
  block = @blocks[address / bitmap.block_size]
  block.destination + live_words_before(block.live, address % bitmap.block_size)
}

fn live_words_before(live: u64, bit: BitIndex) -> Int {
  (live & ~(u64.max_value() <<% bit)).count_ones()
}
