// Choosing the pages to empty, and moving their objects.
//
// A page is only chosen once room has been set aside for all that's live in it, so a move can't
// fail. Its marks are then erased as its objects leave: an object that's still marked hasn't moved.

part of healheap

// A step prefetches what's this many words further on in the page, for the next step to move.
const move_lookahead = 2 * bitmap.block_size

// What a pass of selection decides to do with a page.
type Verdict = free | reopen | empty | put_off | keep

// Where a page's live words go.
data Route { start: Int, jump: Jump = Jump {} }

// What comes of looking for room for them.
type Placement = found(Route) | no_page_to_take | too_wasteful

// A place between two objects, with the live words and the objects that its page has before it.
data Cut { address: Int, words: Int = 0, objects: Int = 0 }

fn Heap.begin_selecting(edit self) {
  @policy.begin_selecting(@pages)
  @phase = :selecting
  @pass_limit = @pages.words_each / 2
  @is_last_pass = not @policy.is_room_short()
  @next_page = 0
  @survivor_pages = 0
}

// The most live words that a page may have for this cycle to empty it. Four fifths would just keep
// the promise about capacity, but would leave a heap that's near it with hardly a page free.
fn Heap.fullest_to_empty(self) -> Int {
  if @policy.is_room_short() { @pages.words_each / 8 * 7 } else { @pages.words_each / 2 }
}

fn Heap.select_next_page(edit self) -> Int {
  spec is_valid = (old self).is_sound() and old @phase is :selecting
  claim if is_valid { @is_sound() and 0 < result <= @pages.words_each }

  // With one page free, a cycle may win less than a page. That adds up only if the next one starts
  // by filling the same page.
  if not @is_last_pass and @unfilled_page.take() is some(page) { return @select_page(page) }
  if @next_page == @pages.count {
    return if @is_last_pass { @pause_to_start_relocating() } else { @begin_next_pass() }
  }

  work = @select_page(@next_page)
  spec before = @state()
  @next_page += 1
  proof if is_valid and @is_last_pass { skipping_a_page(before, @state()) }
  work
}

// While room is short, each pass takes pages that are up to an eighth fuller than the last one did.
// So what room there is goes to those that win the most.
fn Heap.begin_next_pass(edit self) -> Int {
  pages_to_be_free = @pages.free_count() + @forwarding.held.size
  goes_further = @policy.wants_fuller_pages(pages_to_be_free)
  if goes_further { @pass_limit += @pages.words_each / 8 }
  @is_last_pass = not goes_further or @pass_limit == @fullest_to_empty()
  @next_page = 0
  1
}

// Measures a page, and carries out this pass's verdict on it.
fn Heap.select_page(edit self, page: Int) -> Int {
  spec is_valid = (old self).is_sound()
    and old @phase is :selecting
    and (not old @is_last_pass or page == old @next_page)
  claim if is_valid { @is_sound() and 0 < result <= @pages.words_each }
  claim not (@is_last_pass and @pages.is_old(page))

  if not @pages.predates_cycle(page) { return 1 }
  live_words = @live_words_on(page)
  var work = @pages.words_each / bitmap.block_size
  match @verdict_on(page, live_words) {
    :free => @free_dead_page(page)
    :reopen => @reopen_page(page, live_words)
    :empty => @empty_page_if_room(page, live_words, edit work)
    :put_off => {}
    :keep => @settle_page(page)
  }

  work
}

fn Heap.verdict_on(self, page: Int, live_words: Int) -> Verdict {
  if live_words == 0 { return :free }
  if live_words > @fullest_to_empty() { return :keep }

  // Other pages' objects can join those of a page that's packed already. Otherwise a quiet heap
  // would move its last few objects in every cycle, and always hold a table for them.
  if @survivors.is_full() and @is_packed(page, live_words) { return :reopen }
  if live_words <= @pass_limit { return :empty }
  if @is_last_pass { :keep } else { :put_off }
}

// Where a page's marks start and end in `marks`.
inline fn Heap.blocks_of(self, page: Int) -> (Int, Int) {
  (@pages.start_of(page) / bitmap.block_size, @pages.start_of(page + 1) / bitmap.block_size)
}

inline fn Heap.live_words_on(self, page: Int) -> Int {
  claim if @state().is_deciding(page) { result == @state().live_on(page) }

  (first, end) = @blocks_of(page)
  proof if @state().is_deciding(page) { reading_page_marks(@state(), page, first, end) }
  bitmap.count(@marks[first..end])
}

// Whether a page's live words all lie at its start.
fn Heap.is_packed(self, page: Int, live_words: Int) -> Bool {
  spec is_valid = @state().is_deciding(page) and live_words == @state().live_on(page)
  claim if is_valid and result { @state().has_packed(page, live_words) }

  (first, end) = @blocks_of(page)
  proof if is_valid { reading_page_marks(@state(), page, first, end) }
  bitmap.first_gap(@marks[first..end]) == live_words
}

// Leaves a page's objects where they are, and is done with it for this cycle.
inline fn Heap.settle_page(edit self, page: Int) {
  spec before = old @state()
  spec live_words = before.live_on(page)
  spec room = before.pages.words_each - live_words
  spec is_valid = before.is_deciding(page)
  spec ends_in_room = before.has_packed(page, live_words) and room > 0
  claim if is_valid { @state().is_consistent() }
  claim if is_valid and ends_in_room { @state().is_vacant(before.start(page) + live_words, room) }
  claim not @pages.is_old(page)

  (first, end) = @blocks_of(page)
  proof if is_valid { reading_page_marks(before, page, first, end) }
  bitmap.clear_blocks(edit @marks, first, end)
  @pages.renew(page)
  proof if is_valid {
    settling_a_page(before, @state(), page)
    if ends_in_room {
      finding_room_after(before, @state(), page, before.marks[first..end])
    }
  }
}

fn Heap.free_dead_page(edit self, page: Int) {
  spec is_valid = (old @state()).is_deciding(page) and (old @state()).live_on(page) == 0
  claim if is_valid { @state().is_consistent() }

  @settle_page(page)
  @free_page(page)
}

// Sends the next survivors to the room after a packed page's objects.
fn Heap.reopen_page(edit self, page: Int, live_words: Int) {
  spec is_valid = (old @state()).is_deciding(page)
    and (old @state()).has_packed(page, live_words)
    and live_words < old @pages.words_each
  claim if is_valid { @state().is_consistent() }

  @settle_page(page)
  spec before = @state()
  @survivors = @pages.room_after(page, live_words)
  proof if is_valid { reopening_a_page(before, @state()) }
}

fn Heap.empty_page_if_room(edit self, page: Int, live_words: Size, edit work: Int) {
  proved require live_words > 0
  spec is_valid = (old @state()).is_deciding(page) and live_words == (old @state()).live_on(page)
  claim if is_valid {
    @state().is_consistent() and old work <= work <= old work + live_words
  }

  claim not @pages.is_old(page)

  match @set_aside(page, live_words, edit work) {
    :found(route) => @choose_page(page, route)
    :no_page_to_take => {
      @policy.note_passed_over(@density_of(live_words))
      @settle_page(page)
    }
    :too_wasteful => @settle_page(page)
  }
}

// Gives a page the forwarding table that has relocation empty it.
fn Heap.choose_page(edit self, page: Int, route: Route) {
  spec before = old @state()
  spec is_valid = before.is_deciding(page) and before.has_room_along(route, page)
  claim if is_valid { @state().is_consistent() }
  claim not @pages.is_old(page)

  (first, end) = @blocks_of(page)
  proof if is_valid { reading_page_marks(before, page, first, end) }
  @forwarding.add_table(page, @marks[first..end], route.start, route.jump)
  @pages.renew(page)
  @places = proof_only(@state().places_once_chosen(page))
  proof if is_valid {
    choosing_a_page(before, @state(), page, @marks[first..end], route)
  }
}

fn Heap.density_of(self, live_words: Int) -> Density {
  if live_words <= @pages.words_each / 2 { :sparse } else { :fuller }
}

// Finds room for a page's survivors, and adds to `work` for the objects that it has to read.
fn Heap.set_aside(edit self, page: Int, live_words: Size, edit work: Int) -> Placement {
  proved require live_words > 0
  spec before = old @state()
  spec is_valid = before.is_deciding(page) and live_words == before.live_on(page)
  claim if is_valid {
    @state().is_deciding(page) and old work <= work <= old work + live_words
  }

  claim if is_valid and result is :found(route) { @state().has_room_along(route, page) }

  proof if is_valid { cutting_at_the_start(before, page) }
  if @carve_beside_survivors(live_words) is some(start) { return :found(Route { start }) }
  density = @density_of(live_words)
  if not @policy.may_take_page_for(density, @pages, already_taken: @survivor_pages) {
    return :no_page_to_take
  }

  // No two fuller pages fit in one, so while room is short, the first objects fill the last page.
  cut = @find_cut(page, room: if @policy.is_room_short() { @survivors.room() } else { 0 })
  work += cut.objects

  // Every move has to win room, or cycles could go on for ever. A sparse page's always does.
  wasted = @survivors.room() - cut.words
  if density is :fuller and 2 * wasted > @pages.words_each - live_words { return :too_wasteful }

  start = @survivors.next
  @survivor_pages += 1
  @survivors = @pages.open()
  proof if is_valid { opening_a_page(before, @state(), @survivors) }
  rest = @carve_beside_survivors(live_words - cut.words) else panic("they fit in an empty page")
  proof if is_valid and cut.words > 0 {
    closing_a_page(before, @state(), before.page(rest), cut.words)
  }

  :found(Route { start, jump: Jump { from: cut.address, distance: rest - (start + cut.words) } })
}

// Passes as many of a page's live objects as fit in `room`, which has to be too small for them all.
fn Heap.find_cut(self, page: Int, room: Int) -> Cut {
  spec is_valid = @state().is_deciding(page) and room < @state().live_on(page)
  claim result.words <= max(room, 0)
  claim if is_valid { @state().has_cut(page, result) }

  var cut = Cut { address: @pages.start_of(page) }
  proof if is_valid { cutting_at_the_start(@state(), page) }
  while cut.words < room {
    invariant if is_valid { @state().has_cut(page, cut) }

    address = bitmap.next_set(@marks, cut.address)
    proof if is_valid { passing_an_object(@state(), page, cut.address, address) }
    size = header.object_size(@words[address])
    if cut.words + size > room { break }
    cut = Cut { address: address + size, words: cut.words + size, objects: cut.objects + 1 }
  }

  cut
}

// Roots are repaired as they're loaded, like fields, so this pause only has to change the color.
fn Heap.pause_to_start_relocating(edit self) -> Int {
  claim identical(self, Heap {
    ..old self,
    phase: :relocating,
    stale_color: old @good_color,
    good_color: :remapped,
    bad_mask: @bad_mask,
    pages_emptied: 0,
    next_offset: 0,
  })

  spec is_valid = (old self).is_sound()
    and old @phase is :selecting
    and old @state().next_page == old @pages.count
  claim if is_valid { @is_sound() }

  @phase = :relocating
  @stale_color = @good_color
  @set_good_color(:remapped)
  @pages_emptied = 0
  @next_offset = 0
  proof if is_valid { beginning_to_relocate(old @state(), @state()) }
  1
}

// Moves the next object that no load has moved, or frees its page if there's none left.
fn Heap.evacuate_next_object(edit self) -> Int {
  spec before = old @state()
  spec is_valid = (old self).is_sound() and old @phase is :relocating
  claim if is_valid { @is_sound() and 0 < result <= @pages.words_each }
  claim if @policy.is_recovering { old @policy.is_recovering }

  page = @forwarding.held.get(@pages_emptied) else {
    @end_cycle()
    proof if is_valid { ending_a_cycle(before, @state()) }
    return 1
  }

  if @next_offset == @pages.words_each {
    @pages_emptied += 1
    @next_offset = 0
    proof if is_valid { leaving_an_emptied_page(before, @state(), page) }
    @free_page(page)
    return 1
  }

  // Whole objects are erased from the marks, so the first word that's left is a header.
  start = @pages.start_of(page) + @next_offset
  unmoved = @marks[start / bitmap.block_size]
  if unmoved == 0 {
    @next_offset += bitmap.block_size
    proof if is_valid { passing_a_block(before, @state(), page) }
    if @next_offset + move_lookahead < @pages.words_each {
      @prefetch_move(@pages.start_of(page) + @next_offset + move_lookahead)
    }

    return 1
  }

  @totals.moved_by_steps += 1
  proof if is_valid {
    finding_an_unmoved_object(before, page, start + unmoved.trailing_zeros())
  }

  @move_object(start + unmoved.trailing_zeros())
}

// Prefetches the block of words at `start`, and about as many as will be live where they go.
fn Heap.prefetch_move(self, start: Int) {
  to = @forwarding.new_address(start) else panic("a page that's being emptied has a table")
  memory.prefetch_run(@words, start, bitmap.block_size)
  memory.prefetch_run(@words, to, bitmap.block_size / 2)
}

// Returns the object's size. Its references are copied as they are, to be repaired later.
fn Heap.move_object(edit self, from: Int) -> Int {
  // The new copy has every word of the old one, and nothing else in the heap changes.
  claim result == header.object_size(old @words[from])
  claim @forwarding.new_address(from) is some(start) and every at in 0..@words.size {
    @words[at] == (old @words)[if start <= at < start + result { from + at - start } else { at }]
  }

  // That room was the object's alone, so the heap still has one faithful copy of everything.
  spec before = old @state()
  spec id = before.id_at(from)
  spec place = before.place(id)
  spec is_valid = before.is_consistent()
    and old @phase is :relocating
    and before.is_at(id, from)
    and place.to != from
  claim @places == before.places_with(id, Place { ..place, at: place.to })
  claim if is_valid { @state().is_consistent() and @state().keeps_hold(before) }

  proof if is_valid {
    reading_a_header(before, id)
    finding_its_room(before, id)
  }

  to = @forwarding.new_address(from) else panic("a page that's being emptied has a table")
  size = header.object_size(@words[from])
  @words.copy_items(from, to, size)
  bitmap.clear_run(edit @marks, from, size)
  @places = proof_only(before.places_with(id, Place { ..place, at: place.to }))
  proof if is_valid { moving_an_object(before, @state(), id) }
  size
}

fn Heap.free_page(edit self, page: Int) {
  spec before = old @state()
  spec is_valid =
    before.is_consistent() and before.is_vacant(before.start(page), before.pages.words_each)
  claim if is_valid { @state().is_consistent() }

  @pages.release(page)
  proof if is_valid { freeing_a_page(before, @state(), page) }
  @totals.pages_freed += 1
}
