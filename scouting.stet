// Runs ahead of marking, and prefetches what it will need.
//
// Marking follows one chain at a time, so by itself it waits for memory at every object. The scout
// follows many at once, from further down the marking stack. It changes nothing but itself, and may
// skip anything, so it can't change an answer.

part of healheap

// How far below the top of the marking stack the scout goes.
const scout_depth = 48

// A prefetch has usually arrived by the time that marking has scanned this many more objects.
const scout_delay = 10

const max_leads = 64

// The scout doesn't follow an object with more references than this, since they'd crowd out the
// rest.
const few_references = 8

// A reference whose object has been prefetched, or its forwarding table if it's stale.
data Lead { word: Int = 0, due: Int = 0 }

type Scout {
  // Counts the objects that marking has scanned.
  clock: Int = 0,
  // A queue, of which the leads from `taken` to `added` are waiting.
  leads: [Lead; max_leads] = [Lead {}; max_leads],
  taken: Size = 0,
  added: Size = 0,
  // The marking stack has been scouted from this position up.
  stack_position: Size = 0,
}

// Call this when a pause or an object has put many objects on the marking stack.
fn Heap.scout_from_top(edit self) { @scout.stack_position = @unscanned.size }

// Call this for each object that's scanned. It can go twice as fast, so that it gets ahead.
inline fn Heap.scout_ahead(edit self) {
  @scout.clock += 1
  position = min(@scout.stack_position, @unscanned.size)
  @scout.stack_position = position
  has_room = @scout.added - @scout.taken < max_leads / 2
  if has_room and position > max(@unscanned.size - scout_depth, 0) {
    @scout.stack_position = position - 1
    @add_lead(tags.tagged(@unscanned[position - 1], @good_color))
  }

  for _ in 0..2 {
    lead = @scout.leads[@scout.taken % max_leads]
    if @scout.taken == @scout.added or lead.due > @scout.clock { break }
    @scout.taken += 1
    @follow_lead(lead.word)
  }
}

inline fn Heap.add_lead(edit self, word: Int) {
  if @scout.added - @scout.taken == max_leads { return }
  address = tags.address_of(word)
  if tags.has_color(word, @stale_color) and @forwarding.has_table_for(address) {
    @forwarding.prefetch(address)
  } else {
    @words.prefetch(address)
    @marks.prefetch(address / bitmap.block_size)
  }

  @scout.leads[@scout.added % max_leads] = Lead { word, due: @scout.clock + scout_delay }
  @scout.added += 1
}

inline fn Heap.follow_lead(edit self, lead: Int) {
  if @forwarded(lead) is some(moved) { return @add_lead(tags.tagged(moved, @good_color)) }
  first = tags.address_of(lead) + 1
  count = header.reference_count(@words[first - 1])
  if count > few_references { return }
  for position in first..first + count {
    word = @words[position]
    if tags.needs_repair(word, @bad_mask) { @add_lead(word) }
  }
}
