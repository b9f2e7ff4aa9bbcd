// The forwarding tables, which say where the objects of emptied pages went.
//
// A page's live words move to one stretch of memory and keep their order. So a word's new address
// is the start of that stretch plus the number of live words before it, and a table needs no entry
// for each object. Tables are outside the heap, so they can outlast their pages.
//
// The stretch may have one break in it, so that a page's objects can fill the end of one page and
// go on at the start of another.

import ./bitmap { BitIndex, count_between, is_set }
import ./memory
import ./pages { PageWords, page_of, page_start }

// Describes 64 words: which of them were live, and where the first of those goes.
data Block { live: u64 = 0, destination: Size = 0 }

// The difference between two addresses.
pub type Distance = Int where -(1 << 56) <= it <= 1 << 56

// The break in a page's stretch. The words from this address on go further by `distance`.
pub data Jump { from: Int = 0, distance: Distance = 0 }

pub spec fn Jump.distance_for(self, address: Int) -> Int {
  if address < @from { 0 } else { @distance }
}

const no_table = -1

pub type Forwarding {
  page_shift: BitIndex,
  // The tables lie side by side, in the order of `held`, so only as many as were ever held at once
  // take memory. Freeing them one by one would make a step wait whenever the memory went back to
  // the system, and for longer in a larger heap.
  blocks: List<Block>,
  // Where each page's table starts in `blocks`, or `no_table`.
  first_blocks: List<Int>,
  jumps: List<Jump>,
  // The pages that have a table, in the order that they got it.
  pub readonly held: List<Int>,
  page_words: ProofOnly<PageWords>,
  // Each page's position in `held`, or -1.
  ranks: ProofOnly<List<Int>>,
}
  claim @page_words == 1 << @page_shift and @ranks.size == @first_blocks.size
  claim @jumps.size == @first_blocks.size
  claim @blocks.size * bitmap.block_size == page_start(@held.size, @page_words)
  claim every rank, page in @held { 0 <= page < @ranks.size and @ranks[page] == rank }
  claim every page, rank in @ranks {
    if rank == -1 {
      @first_blocks[page] == no_table
    } else {
      0 <= rank < @held.size
        and @held[rank] == page
        and @first_blocks[page] * bitmap.block_size == page_start(rank, @page_words)
    }
  }

pub spec fn Forwarding.page_count(self) -> Int { @first_blocks.size }

pub spec fn Forwarding.words_each(self) -> PageWords { @page_words }

// A page's position in `held`, or -1 if it has no table.
pub spec fn Forwarding.rank_of(self, page: Int) -> Int {
  claim -1 <= result < @held.size
  claim result == -1 or @held[result] == page

  @ranks.get(page) else -1
}

pub spec fn Forwarding.covers(self, address: Int) -> Bool {
  @rank_of(page_of(address, @page_words)) >= 0
}

// Where the tables send a word. One whose page has no table stays where it is.
pub spec fn Forwarding.destination_of(self, address: Int) -> Int {
  opaque

  claim @covers(address) or result == address

  if not @covers(address) { return address }
  block = @blocks.get(@block_of(address)) else return address
  jump = @jumps.get(page_of(address, @page_words)) else return address
  block.destination
    + bitmap.count_below(block.live, address.floor_mod(bitmap.block_size))
    + jump.distance_for(address)
}

spec fn Forwarding.block_of(self, address: Int) -> Int {
  page = page_of(address, @page_words)
  (@first_blocks.get(page) else no_table)
    + (address - page_start(page, @page_words)) / bitmap.block_size
}

// Whether these differ in nothing but one page's table.
pub spec fn Forwarding.is_like(self, other: Forwarding, except_page: Int) -> Bool {
  @page_count() == other.page_count()
    and @page_words == other.page_words
    and (every page in 0..@page_count() {
      page == except_page or @rank_of(page) == other.rank_of(page)
    })
    and every address in 0..page_start(@page_count(), @page_words) {
      page_of(address, @page_words) == except_page
        or @destination_of(address) == other.destination_of(address)
    }
}

pub fn Forwarding.new(page_count: Size, page_words: PageWords) -> Forwarding {
  claim result.page_count() == page_count and result.words_each() == page_words
  claim result.held.is_empty()

  Forwarding {
    page_shift: page_words.trailing_zeros(),
    blocks: memory.room_for(page_count * page_words / bitmap.block_size, Block {}),
    first_blocks: memory.mapped(page_count, no_table),
    jumps: memory.mapped(page_count, Jump {}),
    held: memory.room_for(page_count, 0),
    page_words: proof_only(page_words),
    ranks: proof_only(range_list(0, page_count).map(_ => -1)),
  }
}

// Gives a page a table, which sends the words that are set in its `marks` to `destination`.
pub fn Forwarding.add_table(
  edit self,
  page: Size,
  marks: [u64],
  destination: Int,
  jump: Jump = Jump {},
) {
  require @first_blocks[page] == no_table
  require marks.size * bitmap.block_size == 1 << @page_shift
  spec start = page_start(page, old @page_words)
  claim every address in start..start + @page_words {
    @destination_of(address)
      == destination + count_between(marks, 0, address - start) + jump.distance_for(address)
  }

  claim @held == old @held + [page] and @is_like(old self, except_page: page)

  first = @blocks.size
  append_table(edit @blocks, marks, destination)
  @first_blocks[page] = first
  @jumps[page] = jump
  @ranks = proof_only(@ranks.with_item_at(page, @held.size))
  @held.push(page)
  prove every address in start..start + @page_words {
    @destination_of(address)
      == destination + count_between(marks, 0, address - start) + jump.distance_for(address)
  } by {
    offset = address - start
    bitmap.part_of_block_counts(marks, offset / 64, offset % 64)
    bitmap.count_splits(marks, 0, offset / 64 * 64, offset)
  }
}

fn append_table(edit blocks: List<Block>, marks: [u64], destination: Int) {
  spec first = old blocks.size
  claim blocks.size == first + marks.size and blocks[..first] == old blocks
  claim every at in 0..marks.size { is_entry(blocks[first + at], marks, at, destination) }

  var next = destination
  for done, live in marks {
    invariant next == destination + count_between(marks, 0, done * bitmap.block_size)

    blocks.push(Block { live, destination: next })
    next += live.count_ones()
    proof bitmap.next_block_counts(marks, done)
  }
}

spec fn is_entry(block: Block, marks: [u64], at: Int, destination: Int) -> Bool {
  block.live == marks.get(at)
    and block.destination == destination + count_between(marks, 0, at * bitmap.block_size)
}

// Lets go of one table. Returns false if there were none.
pub fn Forwarding.release_table(edit self) -> Bool {
  claim result == (old @held.size > 0)
  claim @held == (old @held)[..old @held.size - Int(result)]
  claim @is_like(old self, except_page: (old @held).last() else -1)

  page = @held.pop() else return false
  @blocks.truncate(replace(edit @first_blocks[page], no_table))
  @ranks = proof_only(@ranks.with_item_at(page, -1))
  true
}

pub fn Forwarding.has_table_for(self, address: Size) -> Bool {
  claim result == @covers(address)

  @first_blocks[@page_for(address)] != no_table
}

// Returns where a word that was live goes, or none if its page has no table.
pub fn Forwarding.new_address(self, address: Size) -> Int? {
  require address >> @page_shift < @first_blocks.size
  claim never panics
  claim (result is not none) == @covers(address)
  claim (result else address) == @destination_of(address)

  if not @has_table_for(address) { return none }
  block = @blocks[@block_for(address)]
  jump = @jumps[@page_for(address)]
  in_line = block.destination + bitmap.count_below(block.live, address % bitmap.block_size)
  if address < jump.from { in_line } else { in_line + jump.distance }
}

// Prefetches what `new_address` would read. It's harmless if the word's page has no table.
pub fn Forwarding.prefetch(self, address: Size) { @blocks.prefetch(@block_for(address)) }

fn Forwarding.page_for(self, address: Size) -> Size {
  claim result == page_of(address, @page_words)

  address >> @page_shift
}

fn Forwarding.block_for(self, address: Size) -> Int {
  claim result == @block_of(address)

  page = @page_for(address)
  @first_blocks[page] + (address - (page << @page_shift)) / bitmap.block_size
}

// The harm that a table must never do is to give two objects the same room, or room that wasn't set
// aside for its page.
pub proof fn live_words_get_their_own_room(marks: [u64], word: Int, other: Int) {
  require is_set(marks, word)

  spec offset = count_between(marks, 0, word)
  claim 0 <= offset < count_between(marks, 0, marks.size * bitmap.block_size)
  claim if word < other { offset < count_between(marks, 0, other) }
}

pub proof fn every_word_has_a_page(forwarding: Forwarding, address: Size) {
  require address < page_start(forwarding.page_count(), forwarding.words_each())
  claim address >> forwarding.page_shift < forwarding.first_blocks.size
}
