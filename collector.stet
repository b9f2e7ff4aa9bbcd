// The collector's cycle, and the slow path of a load.
//
// Dispatchers only ever hold and store references of the good color. While marking, every such
// reference is to an object that's marked or new. While relocating, it's to an object's final copy.
// That's why a store or a write needs no barrier. A copy does, since it takes references that
// nobody has loaded.

part of healheap

// How many of a wide object's references are traced together.
const batch_size = 128

// Paced steps try to fit a cycle into one part in this many of the room that's left. It has to
// win back at least that much, and one that empties fuller pages wins less.
const usual_pace_share = 8
const short_pace_share = 16

// Starts a cycle, unless one is under way. This is a pause, which visits each root.
pub fn Heap.start_cycle(edit self) {
  claim @is_tidied_from(old self)
  claim @words == old @words and @forwarding == old @forwarding
  claim @state().marks_only_roots_since(old @state())

  @turn += 1
  if @phase is :idle { _ = @pause_to_start_marking(:start_cycle) }
}

// Does about `budget` words of the collector's work, and returns how many it did. It goes over by
// at most two pages' worth, or by the roots if it starts a cycle, which it does when one is due.
pub inline fn Heap.step(edit self, budget: Size) -> Int {
  claim @is_tidied_from(old self)
  claim if (old self).is_sound() { result <= budget + @largest_overrun() }

  @turn += 1
  if @is_at_rest() { 0 } else { @work_for(budget) }
}

// Does as much of the collector's work as it takes to keep ahead of allocation, up to `limit`
// words, and returns how many it did. It goes over by no more than `step` does.
pub inline fn Heap.paced_step(edit self, limit: Size) -> Int {
  claim @is_tidied_from(old self)
  claim if (old self).is_sound() { 0 <= result <= limit + @largest_overrun() }
  claim if (old self).is_sound() {
    (result == 0) == (limit == 0 or (old @phase is :idle and not (old @policy).is_cycle_due()))
  }

  @turn += 1
  if @is_at_rest() { return 0 }
  share = if @policy.is_room_short() { short_pace_share } else { usual_pace_share }
  budget = @pacer.next_budget(@pages_to_allocate() * @pages.words_each, share)
  work = @work_for(min(budget, limit))

  // The next allocation could be refused. It may be this very step that took the last page for it.
  if @pages_to_allocate() == 0 and work < limit { work + @work_for(limit - work) } else { work }
}

fn Heap.is_at_rest(self) -> Bool { @phase is :idle and not @policy.is_cycle_due() }

spec fn Heap.largest_overrun(self) -> Int { max(2 * @pages.words_each, @roots.words.size) }

fn Heap.work_for(edit self, budget: Size) -> Int {
  claim if (old self).is_sound() { @is_sound() and result <= budget + @largest_overrun() }
  claim if (old self).is_sound() {
    result >= 0 and (result == 0) == (budget == 0 or (old self).is_at_rest())
  }

  claim @has_roots_of(old self)
  claim if @policy.is_recovering { old @policy.is_recovering }
  claim @totals.repairs == old @totals.repairs and @refusals == old @refusals

  var work = 0
  while work < budget {
    // Each piece of work leaves the heap sound, which is why a step can stop after any of them.
    invariant if (old self).is_sound() { @is_sound() }
    invariant if (old self).is_sound() {
      work >= 0
        and if work == 0 {
          @is_at_rest() == (old self).is_at_rest()
        } else {
          budget > 0 and not (old self).is_at_rest()
        }
    }

    piece = match @phase {
      :idle if not @policy.is_cycle_due() => break
      // A step that only waits counts as a word, since the collector isn't at rest.
      :idle if @policy.is_waiting(@turn) => return max(work, 1)
      :idle => @pause_to_start_marking(:step)
      :marking => @scan_next_object()
      :releasing => @release_next_table()
      :selecting => @select_next_page()
      :relocating => @evacuate_next_object()
    }

    @pacer.count_work(piece)
    work += piece
  }

  work
}

// Finishes any cycle that's under way, and then runs a whole new one, which sees all that's garbage
// now. In a nearly full heap it runs more, until one has had room for every page that it wanted to
// empty. After a refusal, that's all that are worth it. Unlike `step`, it takes longer in a larger
// heap.
pub fn Heap.collect(edit self) {
  claim @is_tidied_from(old self) and @phase is :idle

  // The cycle under way mustn't bring the collector to rest, which would forget a refusal.
  @policy.make_cycle_due()
  spec due = self
  @finish_cycle()
  loop {
    invariant identical(self, due) or @is_tidied_from(old self)

    _ = @pause_to_start_marking(:collect)
    @finish_cycle()
    if not @policy.has_passed_over_pages() { return }
  }
}

fn Heap.finish_cycle(edit self) {
  claim identical(self, old self) or @is_tidied_from(old self)
  claim @phase is :idle

  while @phase is not :idle { _ = @step(1) }
}

// Returns a word of the good color, to replace one that failed a load's bit test.
fn Heap.repair(edit self, word: Int) -> Int {
  spec id = (old @state()).referent(word)
  spec is_valid = (old @state()).is_consistent() and (old @state()).has_doubt_about(word, id)
  claim not tags.needs_repair(result, @bad_mask)
  claim if is_valid {
    @state().has_repaired(result, id) and @state().keeps_hold(old @state())
  }

  proof if is_valid { following_a_word(@state(), word, id) }
  @totals.repairs += 1
  var address = tags.address_of(word)
  if @forwarded(word) is some(new_address) {
    // In any other phase everything has moved, and a mark would belong to the page's next use.
    if @phase is :relocating and bitmap.has(@marks, address) {
      @totals.moved_by_loads += 1
      _ = @move_object(address)
    }

    @totals.forwarded_by_loads += 1
    address = new_address
  }

  if @phase is :marking { @mark(address) }
  tags.tagged(address, @good_color)
}

// Returns a stale reference's new address, or none if it isn't stale. An emptied page may already
// hold new objects, and only the color tells their references from those to its old ones.
inline fn Heap.forwarded(self, word: Int) -> Int? {
  if not tags.has_color(word, @stale_color) { return none }
  @forwarding.new_address(tags.address_of(word))
}

fn Heap.set_good_color(edit self, color: Color) {
  @good_color = color
  @bad_mask = tags.bad_mask_for(color)
}

fn Heap.pause_to_start_marking(edit self, starter: Starter) -> Int {
  // It touches no object, table or trail, and of the marks, only those of the roots' objects.
  claim @words == old @words and @forwarding == old @forwarding and @trails == old @trails
  claim @state().marks_only_roots_since(old @state()) and result == 1 + @roots.words.size
  claim if (old self).is_sound() and old @phase is :idle { @is_sound() }
  claim @has_roots_of(old self)

  @phase = :marking
  @policy.begin_cycle(starter)
  @scanned_words = 0
  @set_good_color(if @totals.cycles % 2 == 0 { :marked_even } else { :marked_odd })

  // New objects go on new pages, which this cycle leaves alone. So they needn't be marked.
  @pages.begin_cycle()
  @unfilled_page = if @survivors.is_full() { none } else { @survivors.next / @pages.words_each }
  @new_objects = Region {}
  @survivors = Region {}
  spec is_valid = (old self).is_sound() and old @phase is :idle
  proof if is_valid { beginning_a_cycle(old @state(), @state()) }
  for position in 0..@roots.words.size {
    invariant @roots.words.size == old @roots.words.size
    invariant every root: Root { @roots.find(root) == (old @roots).find(root) }
    invariant @marks.size == old @marks.size and @unscanned.size <= old @unscanned.size + position
    invariant only_roots_are_marked(old @marks, @marks, @roots.words[..position])
    invariant if is_valid { @state().is_consistent() }
    invariant if is_valid {
      every at in 0..position { @state().is_good(@roots.words[at]) }
    }

    word = @roots.words[position]
    proof if is_valid { reading_a_root(@state(), position) }
    if tags.needs_repair(word, @bad_mask) {
      traced = @trace(word)
      spec before = @state()
      @roots.set(position, traced)
      proof if is_valid { healing_a_root(before, @state(), position, traced) }
    }
  }

  // The last cycle's leads may be to objects that have gone.
  @scout = Scout()
  @scout.start_from_top(@unscanned)
  1 + @roots.words.size
}

// Marks a reference's object, and returns the reference in the good color.
inline fn Heap.trace(edit self, word: Int, is_reported: Bool = true) -> Int {
  spec id = (old @state()).referent(word)
  spec is_valid = (old @state()).is_consistent()
    and old @phase is :marking
    and (old @state()).has_doubt_about(word, id)
  claim if is_valid { @state().has_repaired(result, id) }
  claim only_roots_are_marked(old @marks, @marks, [result])
    and @unscanned.size <= old @unscanned.size + 1

  address = @address_to_mark(word, is_reported)
  @mark(address)
  tags.tagged(address, @good_color)
}

// If the reference is stale, `is_reported` says whether it counts in `forwarded_by_marking`.
inline fn Heap.address_to_mark(edit self, word: Int, is_reported: Bool = true) -> Int {
  spec before = old @state()
  spec id = before.referent(word)
  spec is_valid =
    before.is_consistent() and old @phase is :marking and before.has_doubt_about(word, id)
  claim if is_valid { before.can_mark(result) and before.id_at(result) == id }
  claim @state() == before

  proof if is_valid { following_a_word(before, word, id) }
  new_address = @forwarded(word) else return tags.address_of(word)
  if is_reported { @totals.forwarded_by_marking += 1 }
  new_address
}

// This doesn't read the object, so only its first word is marked until it's scanned.
inline fn Heap.mark(edit self, address: Int) {
  spec before = old @state()
  spec id = before.id_at(address)
  spec is_valid = before.is_consistent() and before.can_mark(address)
  claim if is_valid {
    @state().is_consistent() and @state().is_ready(id) and @state().keeps_hold(before)
  }

  claim every word in 0..@words.size {
    is_set(@marks, word) == (word == address or is_set(old @marks, word))
  }

  if bitmap.has(@marks, address) { return }
  bitmap.set(edit @marks, address)
  @unscanned.push(address)
  proof if is_valid { marking_an_object(before, @state(), id) }
}

// Each of the functions that `step` calls does one piece of work, and returns its size in words.
inline fn Heap.scan_next_object(edit self) -> Int {
  spec is_valid = (old self).is_sound() and old @phase is :marking
  claim if is_valid { @is_sound() and 0 < result <= 2 * @pages.words_each }

  address = @unscanned.pop() else {
    @phase = :releasing
    @places = proof_only((old @state()).places_once_marked())
    proof if is_valid { ending_marking(old @state(), @state()) }
    return 1
  }

  @scanning = proof_only(address)
  proof if is_valid { finding_an_unscanned_object(old @state(), address) }
  @keep_scout_ahead()
  head = @words[address]
  size: Size = header.object_size(head)
  @scanned_words += size
  bitmap.set_run(edit @marks, address, size)
  proof if is_valid { beginning_a_scan(old @state(), @state(), address) }
  count = header.reference_count(head)
  if count <= scout.few_references {
    @trace_fields(address + 1, address + 1 + count)
  } else {
    end = address + 1 + count
    for start in address + 1..end by batch_size {
      invariant if is_valid { @state().is_scanned_up_to(start) }

      @trace_batch(start, min(start + batch_size, end))
    }

    @scout.start_from_top(@unscanned)
  }

  spec scanned = @state()
  @scanning = proof_only(-1)
  proof if is_valid { ending_a_scan(scanned, @state()) }
  1 + count + size / bitmap.block_size
}

inline fn Heap.keep_scout_ahead(edit self) {
  claim never panics
  claim identical(Heap { ..self, scout: old @scout }, old self)

  @scout.keep_ahead(Terrain {
    words: @words,
    marks: @marks,
    unscanned: @unscanned,
    forwarding: @forwarding,
    good_color: @good_color,
    stale_color: @stale_color,
    bad_mask: @bad_mask,
  })
}

// Does what `trace_fields` would. A wide object makes for the longest steps, so this goes in three
// passes, each of which prefetches for the next.
fn Heap.trace_batch(edit self, start: Size, end: Size) {
  proved require end - start <= batch_size
  spec is_valid =
    (old @state()).is_scanned_up_to(start) and start <= end <= (old @state()).end_of_scan()
  claim if is_valid { @state().is_scanned_up_to(end) }

  for position in end..end + batch_size by 8 { @words.prefetch(position) }
  for word in @words[start..end] { @forwarding.prefetch(tags.address_of(word)) }

  var addresses = [-1; batch_size]
  for position in start..end {
    invariant @state() == old @state()
    invariant every at in position - start..batch_size { addresses[at] == -1 }
    invariant if is_valid {
      every at in start..position { @state().needs_marking(at, addresses[at - start]) }
    }

    word = @words[position]
    proof if is_valid { scanning_a_field(@state(), position) }
    if not tags.needs_repair(word, @bad_mask) { continue }
    address = @address_to_mark(word)
    @marks.prefetch(address / bitmap.block_size)
    addresses[position - start] = address
  }

  for position in start..end {
    invariant if is_valid { @state().is_scanned_up_to(position) }
    invariant if is_valid {
      every at in position..end { @state().needs_marking(at, addresses[at - start]) }
    }

    address = addresses[position - start]
    if address == -1 { continue }
    @mark(address)
    spec before = @state()
    @words[position] = tags.tagged(address, @good_color)
    proof if is_valid {
      healing_while_scanning(before, @state(), position, @words[position])
    }
  }
}

inline fn Heap.trace_fields(edit self, start: Int, end: Int, is_reported: Bool = true) {
  spec is_valid =
    (old @state()).is_scanned_up_to(start) and start <= end <= (old @state()).end_of_scan()
  claim if is_valid {
    @state().is_scanned_up_to(end) and @state().keeps_hold(old @state())
  }

  claim is_reported or @totals == old @totals

  for position in start..end {
    invariant if is_valid {
      @state().is_scanned_up_to(position) and @state().keeps_hold(old @state())
    }

    word = @words[position]
    proof if is_valid { scanning_a_field(@state(), position) }
    if not tags.needs_repair(word, @bad_mask) { continue }
    traced = @trace(word, is_reported)
    spec before = @state()
    @words[position] = traced
    proof if is_valid { healing_while_scanning(before, @state(), position, traced) }
  }
}

// Marking never scans a new object, so a copy has to mark its references' objects and give them the
// good color. Otherwise it could outlive those objects, or the tables that lead to them. This isn't
// a load's work or a step's, so neither the report nor the pacer counts it.
fn Heap.scan_copy(edit self, address: Int, references: Size) {
  spec start = (old @state()).about_to_scan(address)
  spec is_valid =
    start.is_scanned_up_to(address + 1) and start.end_of_scan() == address + 1 + references
  claim if is_valid { @state().is_consistent() and @state().keeps_hold(start) }
  claim @scanning == -1

  @scanning = proof_only(address)
  @trace_fields(address + 1, address + 1 + references, is_reported: false)
  spec scanned = @state()
  @scanning = proof_only(-1)
  proof if is_valid { ending_a_scan(scanned, @state()) }
  if references > scout.few_references { @scout.start_from_top(@unscanned) }
}

// Marking has repaired every reachable reference, so nothing needs the last cycle's tables now.
fn Heap.release_next_table(edit self) -> Int {
  spec is_valid = (old self).is_sound() and old @phase is :releasing
  claim if is_valid { @is_sound() }

  if not @forwarding.release_table() { @begin_selecting() }
  proof if is_valid { releasing_a_table(old @state(), @state()) }
  1
}

fn Heap.end_cycle(edit self) {
  @totals.cycles += 1
  @live_words = @scanned_words
  @pacer.end_cycle()
  open_room = max(@new_objects.room(), @survivors.room())
  @policy.end_cycle(@pages, @live_words, open_room, @turn)
  @phase = :idle
}
