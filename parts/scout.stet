// Runs ahead of marking, and prefetches what it will need.
//
// Marking follows one chain at a time, so by itself it waits for memory at every object. The scout
// follows many at once, from further down the marking stack.
//
// It can't change an answer, since it may only read the heap, its fields are private, and no public
// method returns anything. Nor may it panic, so it skips whatever lies outside the heap.

import ./bitmap
import ./forwarding { Forwarding }
import ./header
import ./pages { page_start }
import ./tags { Color }

// How far below the top of the marking stack the scout goes.
const scout_depth = 48

// A prefetch has usually arrived by the time that marking has scanned this many more objects.
const scans_per_round = 8

const max_leads = 64

// The scout doesn't follow an object with more references than this, which would crowd out the
// rest.
pub const few_references = 8

type LeadIndex = Int where 0 <= it < max_leads
type LeadCount = Int where 0 <= it <= max_leads

// All that the scout may read.
pub data Terrain {
  words: [Int],
  marks: [u64],
  unscanned: [Int],
  forwarding: read Forwarding,
  good_color: Color,
  stale_color: Color,
  bad_mask: Int,
}

pub spec fn Terrain.is_mapped(self) -> Bool {
  @words.size == page_start(@forwarding.page_count(), @forwarding.words_each())
}

pub type Scout {
  scans_to_wait: Size = 0,
  // A ring of references whose objects have been prefetched, or their tables if they're stale.
  leads: [Int; max_leads] = [tags.null; max_leads],
  first_lead: LeadIndex = 0,
  lead_count: LeadCount = 0,
  // The marking stack has been scouted from this position up.
  stack_position: Size = 0,
}

pub fn Scout.new() -> Scout { Scout {} }

// Call this when a pause or an object has put many objects on the marking stack.
pub fn Scout.start_from_top(edit self, unscanned: [Int]) {
  claim never panics

  @stack_position = unscanned.size
}

// Call this for each object that's scanned.
pub inline fn Scout.keep_ahead(edit self, terrain: Terrain) {
  proved require terrain.is_mapped()
  claim never panics
  claim terminates

  if @scans_to_wait > 1 { @scans_to_wait -= 1 } else { @run_round(terrain) }
}

// Goes one object further along each chain, and starts on more if there's room.
fn Scout.run_round(edit self, terrain: Terrain) {
  proved require terrain.is_mapped()
  claim never panics

  @scans_to_wait = scans_per_round
  count = @lead_count
  for taken in 0..count {
    invariant @lead_count >= count - taken

    lead = @leads[@first_lead]
    @first_lead = (@first_lead + 1) % max_leads
    @lead_count -= 1
    @follow(terrain, lead)
  }

  var position = min(@stack_position, terrain.unscanned.size)
  lowest = max(terrain.unscanned.size - scout_depth, 0)
  while position > lowest and @lead_count < 2 * scans_per_round {
    position -= 1
    @lead_to(terrain, terrain.unscanned[position])
  }

  @stack_position = position
}

inline fn Scout.follow(edit self, terrain: Terrain, lead: Int) {
  proved require terrain.is_mapped()
  claim never panics
  claim @lead_count >= old @lead_count

  start = tags.address_of(lead)
  if not terrain.has(start) { return }
  is_stale = tags.has_color(lead, terrain.stale_color)
  if is_stale and terrain.forwarding.new_address(start) is some(to) { return @lead_to(terrain, to) }

  count = header.reference_count(terrain.words[start])
  if count > few_references { return }
  for position in start + 1..start + 1 + count {
    word = terrain.words.get(position) else return
    address = tags.address_of(word)
    if not tags.needs_repair(word, terrain.bad_mask) or not terrain.has(address) { continue }
    if tags.has_color(word, terrain.stale_color) & terrain.forwarding.has_table_for(address) {
      terrain.forwarding.prefetch(address)
      @add(word)
    } else {
      @lead_to(terrain, address)
    }
  }
}

inline fn Scout.lead_to(edit self, terrain: Terrain, address: Int) {
  if not terrain.has(address) { return }
  terrain.words.prefetch(address)
  terrain.marks.prefetch(address / bitmap.block_size)
  @add(tags.tagged(address, terrain.good_color))
}

inline fn Scout.add(edit self, lead: Int) {
  if @lead_count == max_leads { return }
  @leads[(@first_lead + @lead_count) % max_leads] = lead
  @lead_count += 1
}

inline fn Terrain.has(self, address: Int) -> Bool { 0 <= address < @words.size }
