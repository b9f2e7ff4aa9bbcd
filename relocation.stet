// Choosing the pages to empty, and moving their objects.
//
// A page is only chosen once room has been set aside for all that's live in it, so a move can't
// fail. Its marks are then erased as its objects leave: an object that's still marked hasn't moved.

part of healheap

// A step prefetches what's this many words further on in the page, for the next step to move.
const move_lookahead = 2 * bitmap.block_size

// Where a page's live words go.
data Route { start: Int, jump: Jump = Jump {} }

// A place between two objects, with the live words and the objects that its page has before it.
data Cut { address: Int, words: Int = 0, objects: Int = 0 }

fn Heap.begin_selecting(edit self) {
  @policy.begin_selecting(@pages)
  @phase = :selecting
  @pass_limit = @pages.words_each / 2
  @is_last_pass = not @policy.is_room_short()
  @next_page = 0
  @survivor_pages = 0
}

// The most live words that a page may have for this cycle to empty it. Four fifths would just keep
// the promise about capacity, but would leave a heap that's near it with hardly a page free.
fn Heap.fullest_to_empty(self) -> Int {
  if @policy.is_room_short() { @pages.words_each / 8 * 7 } else { @pages.words_each / 2 }
}

fn Heap.select_next_page(edit self) -> Int {
  spec is_valid = (old self).is_sound() and old @phase is :selecting
  claim if is_valid { @is_sound() and 0 < result <= @pages.words_each }

  // With one page free, a cycle may win less than a page. That adds up only if the next one starts
  // by filling the same page.
  if not @is_last_pass and @unfilled_page.take() is some(page) { return @select_page(page) }
  if @next_page == @pages.count {
    return if @is_last_pass { @pause_to_start_relocating() } else { @begin_next_pass() }
  }

  work = @select_page(@next_page)
  spec before = @state()
  @next_page += 1
  proof if is_valid and @is_last_pass { skipping_a_page(before, @state()) }
  work
}

// While room is short, each pass takes pages that are up to an eighth fuller than the last one did.
// So what room there is goes to those that win the most.
fn Heap.begin_next_pass(edit self) -> Int {
  pages_to_be_free = @pages.free_count() + @forwarding.held.size
  goes_further = @policy.wants_fuller_pages(pages_to_be_free)
  if goes_further { @pass_limit += @pages.words_each / 8 }
  @is_last_pass = not goes_further or @pass_limit == @fullest_to_empty()
  @next_page = 0
  1
}

// Decides what to do with a page, unless it leaves that to a later pass.
fn Heap.select_page(edit self, page: Int) -> Int {
  spec is_valid = (old self).is_sound()
    and old @phase is :selecting
    and (not old @is_last_pass or page == old @next_page)
  claim if is_valid { @is_sound() and 0 < result <= @pages.words_each }
  claim not (@is_last_pass and @pages.is_old(page))

  if not @pages.predates_cycle(page) { return 1 }

  first = @pages.start_of(page) / bitmap.block_size
  end = @pages.start_of(page + 1) / bitmap.block_size
  live_words = bitmap.count(@marks[first..end])
  is_worth_emptying = 0 < live_words <= @fullest_to_empty()
  var work = end - first
  proof if is_valid { reading_page_marks(@state(), page, first, end) }

  // Other pages' objects can join those of a page that's packed already. Otherwise a quiet heap
  // would move its last few objects in every cycle, and always hold a table for them.
  is_packed = is_worth_emptying
    and @survivors.is_full()
    and bitmap.first_gap(@marks[first..end]) == live_words
  if is_worth_emptying and not is_packed {
    if live_words > @pass_limit {
      if not @is_last_pass { return work }
    } else if @set_aside(page, live_words, edit work) is some(route) {
      spec before = @state()
      @forwarding.add_table(page, @marks[first..end], route.start, route.jump)
      @pages.renew(page)
      @places = proof_only(@state().places_once_chosen(page))
      proof if is_valid {
        choosing_a_page(before, @state(), page, @marks[first..end], route)
      }

      return work
    }
  }

  spec before = @state()
  bitmap.clear_blocks(edit @marks, first, end)
  @pages.renew(page)
  spec settled = @state()
  proof if is_valid { settling_a_page(before, settled, page) }
  proof if is_valid and (live_words == 0 or is_packed) {
    finding_room_after(before, settled, page, before.marks[first..end])
  }

  if live_words == 0 {
    @free_page(page)
  } else if is_packed {
    @survivors = @pages.room_after(page, live_words)
    proof if is_valid { reopening_a_page(settled, @state()) }
  }

  work
}

// Finds room for a page's survivors, and adds to `work` for the objects that it has to read.
fn Heap.set_aside(edit self, page: Int, live_words: Size, edit work: Int) -> Route? {
  proved require live_words > 0
  spec before = old @state()
  spec is_valid = before.is_deciding(page) and live_words == before.live_on(page)
  claim if is_valid {
    @state().is_deciding(page) and old work <= work <= old work + live_words
  }

  claim if is_valid and result is some(route) { @state().has_room_along(route, page) }

  proof if is_valid { cutting_at_the_start(before, page) }
  if @carve_beside_survivors(live_words) is some(start) { return Route { start } }
  density: Density = if live_words <= @pages.words_each / 2 { :sparse } else { :fuller }
  if not @policy.may_take_page_for(density, @pages, already_taken: @survivor_pages) {
    @policy.note_passed_over(density)
    return none
  }

  // No two fuller pages fit in one, so while room is short, the first objects fill the last page.
  cut = @find_cut(page, room: if @policy.is_room_short() { @survivors.room() } else { 0 })
  work += cut.objects

  // Every move has to win room, or cycles could go on for ever. A sparse page's always does.
  wasted = @survivors.room() - cut.words
  if density is :fuller and 2 * wasted > @pages.words_each - live_words { return none }

  start = @survivors.next
  @survivor_pages += 1
  @survivors = @pages.open()
  proof if is_valid { opening_a_page(before, @state(), @survivors) }
  rest = @carve_beside_survivors(live_words - cut.words) else panic("they fit in an empty page")
  proof if is_valid and cut.words > 0 {
    closing_a_page(before, @state(), before.page(rest), cut.words)
  }

  Route { start, jump: Jump { from: cut.address, distance: rest - (start + cut.words) } }
}

// Passes as many of a page's live objects as fit in `room`, which has to be too small for them all.
fn Heap.find_cut(self, page: Int, room: Int) -> Cut {
  spec is_valid = @state().is_deciding(page) and room < @state().live_on(page)
  claim result.words <= max(room, 0)
  claim if is_valid { @state().has_cut(page, result) }

  var cut = Cut { address: @pages.start_of(page) }
  proof if is_valid { cutting_at_the_start(@state(), page) }
  while cut.words < room {
    invariant if is_valid { @state().has_cut(page, cut) }

    address = bitmap.next_set(@marks, cut.address)
    proof if is_valid { passing_an_object(@state(), page, cut.address, address) }
    size = header.object_size(@words[address])
    if cut.words + size > room { break }
    cut = Cut { address: address + size, words: cut.words + size, objects: cut.objects + 1 }
  }

  cut
}

// Roots are repaired as they're loaded, like fields, so this pause only has to change the color.
fn Heap.pause_to_start_relocating(edit self) -> Int {
  claim identical(self, Heap {
    ..old self,
    phase: :relocating,
    stale_color: old @good_color,
    good_color: :remapped,
    bad_mask: @bad_mask,
    pages_emptied: 0,
    next_offset: 0,
  })

  spec is_valid = (old self).is_sound()
    and old @phase is :selecting
    and old @state().next_page == old @pages.count
  claim if is_valid { @is_sound() }

  @phase = :relocating
  @stale_color = @good_color
  @set_good_color(:remapped)
  @pages_emptied = 0
  @next_offset = 0
  proof if is_valid { beginning_to_relocate(old @state(), @state()) }
  1
}

// Moves the next object that no load has moved, or frees its page if there's none left.
fn Heap.evacuate_next_object(edit self) -> Int {
  spec before = old @state()
  spec is_valid = (old self).is_sound() and old @phase is :relocating
  claim if is_valid { @is_sound() and 0 < result <= @pages.words_each }

  page = @forwarding.held.get(@pages_emptied) else {
    @end_cycle()
    proof if is_valid { ending_a_cycle(before, @state()) }
    return 1
  }

  if @next_offset == @pages.words_each {
    @pages_emptied += 1
    @next_offset = 0
    proof if is_valid { leaving_an_emptied_page(before, @state(), page) }
    @free_page(page)
    return 1
  }

  // Whole objects are erased from the marks, so the first word that's left is a header.
  start = @pages.start_of(page) + @next_offset
  unmoved = @marks[start / bitmap.block_size]
  if unmoved == 0 {
    @next_offset += bitmap.block_size
    proof if is_valid { passing_a_block(before, @state(), page) }
    if @next_offset + move_lookahead < @pages.words_each {
      @prefetch_move(@pages.start_of(page) + @next_offset + move_lookahead)
    }

    return 1
  }

  @totals.moved_by_steps += 1
  proof if is_valid {
    finding_an_unmoved_object(before, page, start + unmoved.trailing_zeros())
  }

  @move_object(start + unmoved.trailing_zeros())
}

// Prefetches the block of words at `start`, and about as many as will be live where they go.
fn Heap.prefetch_move(self, start: Int) {
  to = @forwarding.new_address(start) else panic("a page that's being emptied has a table")
  memory.prefetch_run(@words, start, bitmap.block_size)
  memory.prefetch_run(@words, to, bitmap.block_size / 2)
}

// Returns the object's size. Its references are copied as they are, to be repaired later.
fn Heap.move_object(edit self, from: Int) -> Int {
  // The new copy has every word of the old one, and nothing else in the heap changes.
  claim result == header.object_size(old @words[from])
  claim @forwarding.new_address(from) is some(start) and every at in 0..@words.size {
    @words[at] == (old @words)[if start <= at < start + result { from + at - start } else { at }]
  }

  // That room was the object's alone, so the heap still has one faithful copy of everything.
  spec before = old @state()
  spec id = before.id_at(from)
  spec place = before.place(id)
  spec is_valid = before.is_consistent()
    and old @phase is :relocating
    and before.is_at(id, from)
    and place.to != from
  claim @places == before.places_with(id, Place { ..place, at: place.to })
  claim if is_valid { @state().is_consistent() and @state().keeps_hold(before) }

  proof if is_valid {
    reading_a_header(before, id)
    finding_its_room(before, id)
  }

  to = @forwarding.new_address(from) else panic("a page that's being emptied has a table")
  size = header.object_size(@words[from])
  @words.copy_items(from, to, size)
  bitmap.clear_run(edit @marks, from, size)
  @places = proof_only(before.places_with(id, Place { ..place, at: place.to }))
  proof if is_valid { moving_an_object(before, @state(), id) }
  size
}

fn Heap.free_page(edit self, page: Int) {
  spec before = old @state()
  spec is_valid =
    before.is_consistent() and before.is_vacant(before.start(page), before.pages.words_each)
  claim if is_valid { @state().is_consistent() }

  @pages.release(page)
  proof if is_valid { freeing_a_page(before, @state(), page) }
  @totals.pages_freed += 1
}
