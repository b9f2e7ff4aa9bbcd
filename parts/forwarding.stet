// The forwarding tables, which say where the objects of emptied pages went.
//
// A page's live words move to one stretch of memory and keep their order. So a word's new address
// is the start of that stretch plus the number of live words before it, and a table needs no entry
// for each object. Tables are outside the heap, so they can outlast their pages.

import ./bitmap { BitIndex }
import ./pages { PageWords }

// Describes 64 words: which of them were live, and where the first of those goes.
data Block { live: u64, destination: Int }

pub type Forwarding {
  page_shift: BitIndex,
  // Each page's table, which is empty if it has none.
  tables: List<List<Block>>,
  // The pages that have a table, in the order that they got it.
  pub readonly held: List<Int>,
}

pub fn Forwarding.new(page_count: Size, page_words: PageWords) -> Forwarding {
  var held = List<Int>()
  held.reserve(page_count)
  Forwarding { page_shift: page_words.trailing_zeros(), tables: List.filled(page_count, []), held }
}

// Gives a page a table, which sends the words that are set in its `marks` to `destination`.
pub fn Forwarding.add_table(edit self, page: Int, marks: [u64], destination: Int) {
  require @tables[page].is_empty()

  edit blocks = @tables[page]
  blocks.reserve(marks.size)
  var next = destination
  for live in marks {
    blocks.push(Block { live, destination: next })
    next += live.count_ones()
  }

  @held.push(page)
}

// Frees one table. Returns false if there were none.
pub fn Forwarding.release_table(edit self) -> Bool {
  page = @held.pop() else return false
  @tables[page] = []
  true
}

// Returns where a word that was live goes, or none if its page has no table.
pub fn Forwarding.new_address(self, address: Size) -> Int? {
  page = address >> @page_shift
  offset = address - (page << @page_shift)
  block = try @tables[page].get(offset / bitmap.block_size)
  block.destination + live_words_before(block.live, offset % bitmap.block_size)
}

fn live_words_before(live: u64, bit: BitIndex) -> Int {
  (live & ~(u64.max_value() <<% bit)).count_ones()
}
