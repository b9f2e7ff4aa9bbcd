// Runs ahead of marking, and prefetches what it will need.
//
// Marking follows one chain at a time, so by itself it waits for memory at every object. The scout
// follows many at once, from further down the marking stack. It changes nothing but itself, and may
// skip anything, so it can't change an answer.

part of healheap

// How far below the top of the marking stack the scout goes.
const scout_depth = 48

// A prefetch has usually arrived by the time that marking has scanned this many more objects.
const scans_per_round = 8

const max_leads = 64

// The scout doesn't follow an object with more references than this, which would crowd out the
// rest.
const few_references = 8

type Scout {
  scans_to_wait: Int = 0,
  // A queue of references whose objects have been prefetched, or their tables if they're stale. The
  // ones from `taken` to `added` are waiting.
  leads: [Int; max_leads] = [tags.null; max_leads],
  taken: Size = 0,
  added: Size = 0,
  // The marking stack has been scouted from this position up.
  stack_position: Size = 0,
}

// Call this when a pause or an object has put many objects on the marking stack.
fn Heap.scout_from_top(edit self) { @scout.stack_position = @unscanned.size }

// Call this for each object that's scanned.
inline fn Heap.keep_scout_ahead(edit self) {
  @scout.scans_to_wait -= 1
  if @scout.scans_to_wait <= 0 { @scout_one_round() }
}

// Goes one object further along each chain, and starts on more if there's room.
fn Heap.scout_one_round(edit self) {
  claim identical(Heap { ..self, scout: old @scout }, old self)

  @scout.scans_to_wait = scans_per_round
  for _ in @scout.taken..@scout.added {
    lead = @scout.leads[@scout.taken % max_leads]
    @scout.taken += 1
    @follow_lead(lead)
  }

  var position = min(@scout.stack_position, @unscanned.size)
  lowest = max(@unscanned.size - scout_depth, 0)
  while position > lowest and @scout.added - @scout.taken < 2 * scans_per_round {
    position -= 1
    @lead_to(@unscanned[position])
  }

  @scout.stack_position = position
}

inline fn Heap.follow_lead(edit self, lead: Int) {
  if @forwarded(lead) is some(new_address) { return @lead_to(new_address) }
  first = tags.address_of(lead) + 1
  count = header.reference_count(@words[first - 1])
  if count > few_references { return }
  for position in first..first + count {
    word = @words[position]
    if not tags.needs_repair(word, @bad_mask) { continue }
    address = tags.address_of(word)
    if tags.has_color(word, @stale_color) & @forwarding.has_table_for(address) {
      @forwarding.prefetch(address)
      @scout.add(word)
    } else {
      @lead_to(address)
    }
  }
}

inline fn Heap.lead_to(edit self, address: Int) {
  @words.prefetch(address)
  @marks.prefetch(address / bitmap.block_size)
  @scout.add(tags.tagged(address, @good_color))
}

inline fn Scout.add(edit self, lead: Int) {
  if @added - @taken == max_leads { return }
  @leads[@added % max_leads] = lead
  @added += 1
}
