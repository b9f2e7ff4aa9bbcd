// Choosing the pages to empty, and moving their objects.
//
// A page is only chosen once room has been set aside for all that's live in it, so a move can't
// fail. Its marks are then erased as its objects leave: an object that's still marked hasn't moved.

part of healheap

// A step prefetches what's this many words further on in the page, for the next step to move.
const move_lookahead = 2 * bitmap.block_size

// Decides what to do with the next page. One that's more than half live stays as it is.
fn Heap.select_next_page(edit self) -> Int {
  spec is_valid = (old self).is_sound() and old @phase is :selecting
  claim if is_valid { @is_sound() and result <= @pages.words_each }

  page = @next_page
  if page == @pages.count { return @pause_to_start_relocating() }
  if not @pages.predates_cycle(page) {
    @next_page += 1
    proof if is_valid { skipping_a_page(old @state(), @state()) }
    return 1
  }

  first = @pages.start_of(page) / bitmap.block_size
  end = @pages.start_of(page + 1) / bitmap.block_size
  live_words = bitmap.count(@marks[first..end])
  is_sparse = 0 < live_words <= @pages.words_each / 2
  proof if is_valid { reading_page_marks(@state(), first, end) }

  // Other pages' objects can join those of a page that's packed already. Otherwise a quiet heap
  // would move its last few objects in every cycle, and always hold a table for them.
  is_packed =
    is_sparse and @survivors.is_full() and bitmap.first_gap(@marks[first..end]) == live_words
  if is_sparse and not is_packed and @set_aside(live_words) is some(destination) {
    spec before = @state()
    @forwarding.add_table(page, @marks[first..end], destination)
    @next_page += 1
    @places = proof_only(@state().places_once_chosen(page))
    proof if is_valid {
      choosing_a_page(before, @state(), @marks[first..end], destination)
    }

    return end - first
  }

  spec before = @state()
  bitmap.clear_blocks(edit @marks, first, end)
  @next_page += 1
  spec settled = @state()
  proof if is_valid { settling_a_page(before, settled) }
  proof if is_valid and (live_words == 0 or is_packed) {
    finding_room_after(before, settled, before.marks[first..end])
  }

  if live_words == 0 {
    @free_page(page)
  } else if is_packed {
    @survivors = @pages.room_after(page, live_words)
    proof if is_valid { reopening_a_page(settled, @state()) }
  }

  end - first
}

// Finds room for a page's survivors. It takes at most half of the free pages, rounded up, because
// dispatchers go on allocating while the objects move.
fn Heap.set_aside(edit self, size: Size) -> Int? {
  proved require size > 0
  claim if (old @state()).is_consistent() { @state().has_carved(result, size) }
  claim every page in 0..@pages.count { not (old @pages).is_old(page) or @pages.is_old(page) }

  if @carve_beside_survivors(size) is some(address) { return address }
  if @survivor_pages >= @pages.free_count() {
    // The pages that this cycle frees will let the next one take more.
    @is_short_of_room = true
    return none
  }

  @survivor_pages += 1
  spec before = @state()
  @survivors = @pages.open()
  proof if before.is_consistent() { opening_a_page(before, @state(), @survivors) }
  @carve_beside_survivors(size) else panic("half a page fits in an empty page")
}

// Roots are repaired as they're loaded, like fields, so this pause only has to change the color.
fn Heap.pause_to_start_relocating(edit self) -> Int {
  claim identical(self, Heap {
    ..old self,
    phase: :relocating,
    stale_color: old @good_color,
    good_color: :remapped,
    bad_mask: @bad_mask,
    pages_emptied: 0,
    next_offset: 0,
  })

  spec is_valid =
    (old self).is_sound() and old @phase is :selecting and old @next_page == old @pages.count
  claim if is_valid { @is_sound() }

  @phase = :relocating
  @stale_color = @good_color
  @set_good_color(:remapped)
  @pages_emptied = 0
  @next_offset = 0
  proof if is_valid { beginning_to_relocate(old @state(), @state()) }
  1
}

// Moves the next object that no load has moved, or frees its page if there's none left.
fn Heap.evacuate_next_object(edit self) -> Int {
  spec before = old @state()
  spec is_valid = (old self).is_sound() and old @phase is :relocating
  claim if is_valid { @is_sound() and result <= @pages.words_each }

  page = @forwarding.held.get(@pages_emptied) else {
    @end_cycle()
    proof if is_valid { ending_a_cycle(before, @state()) }
    return 1
  }

  if @next_offset == @pages.words_each {
    @pages_emptied += 1
    @next_offset = 0
    proof if is_valid { leaving_an_emptied_page(before, @state(), page) }
    @free_page(page)
    return 1
  }

  // Whole objects are erased from the marks, so the first word that's left is a header.
  start = @pages.start_of(page) + @next_offset
  unmoved = @marks[start / bitmap.block_size]
  if unmoved == 0 {
    @next_offset += bitmap.block_size
    proof if is_valid { passing_a_block(before, @state(), page) }
    if @next_offset + move_lookahead < @pages.words_each {
      @prefetch_move(@pages.start_of(page) + @next_offset + move_lookahead)
    }

    return 1
  }

  @totals.moved_by_steps += 1
  proof if is_valid {
    finding_an_unmoved_object(before, page, start + unmoved.trailing_zeros())
  }

  @move_object(start + unmoved.trailing_zeros())
}

// Prefetches the block of words at `start`, and about as many as will be live where they go.
fn Heap.prefetch_move(self, start: Int) {
  to = @forwarding.new_address(start) else panic("a page that's being emptied has a table")
  memory.prefetch_run(@words, start, bitmap.block_size)
  memory.prefetch_run(@words, to, bitmap.block_size / 2)
}

// Returns the object's size. Its references are copied as they are, to be repaired later.
fn Heap.move_object(edit self, from: Int) -> Int {
  // The new copy has every word of the old one, and nothing else in the heap changes.
  claim result == header.object_size(old @words[from])
  claim @forwarding.new_address(from) is some(start) and every at in 0..@words.size {
    @words[at] == (old @words)[if start <= at < start + result { from + at - start } else { at }]
  }

  // That room was the object's alone, so the heap still has one faithful copy of everything.
  spec before = old @state()
  spec id = before.id_at(from)
  spec place = before.place(id)
  spec is_valid = before.is_consistent()
    and old @phase is :relocating
    and before.is_at(id, from)
    and place.to != from
  claim @places == before.places_with(id, Place { ..place, at: place.to })
  claim if is_valid { @state().is_consistent() and @state().keeps_hold(before) }

  proof if is_valid {
    reading_a_header(before, id)
    finding_its_room(before, id)
  }

  to = @forwarding.new_address(from) else panic("a page that's being emptied has a table")
  size = header.object_size(@words[from])
  @words.copy_items(from, to, size)
  bitmap.clear_run(edit @marks, from, size)
  @places = proof_only(before.places_with(id, Place { ..place, at: place.to }))
  proof if is_valid { moving_an_object(before, @state(), id) }
  size
}

fn Heap.free_page(edit self, page: Int) {
  spec before = old @state()
  spec is_valid =
    before.is_consistent() and before.is_spare(before.start(page), before.pages.words_each)
  claim if is_valid { @state().is_consistent() }

  @pages.release(page)
  proof if is_valid { freeing_a_page(before, @state(), page) }
  @totals.pages_freed += 1
}
