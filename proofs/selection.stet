// Releasing the tables and deciding what becomes of each page keep a heap consistent.

part of healheap

proof fn releasing_a_table(before: State, after: State) {
  require before.is_consistent() and before.phase is :releasing
  require after.forwarding.page_count() == before.forwarding.page_count()
  require after.forwarding.words_each() == before.forwarding.words_each()
  require after == State { ..before, forwarding: after.forwarding }
    or (after == State { ..before, forwarding: after.forwarding, phase: :selecting, next_page: 0 }
      and after.forwarding.held.is_empty())
  claim after.is_consistent()

  prove after.has_room()
  prove every id in 0..after.places.size { after.is_placed(id) } by { prove before.is_placed(id) }
  prove every id in 0..after.places.size { after.is_linked(id) } by { prove before.is_linked(id) }
  prove every id in 0..after.places.size { after.is_tracked(id) } by { prove before.is_tracked(id) }
  prove after.has_no_stray_marks()
}

proof fn skipping_a_page(before: State, after: State) {
  require before.is_consistent() and before.phase is :selecting
  require before.next_page != before.pages.count and not before.pages.is_old(before.next_page)
  require after == State { ..before, next_page: before.next_page + 1 }
  claim after.is_consistent()

  prove after.has_room()
  prove every id in 0..after.places.size { after.is_placed(id) } by { prove before.is_placed(id) }
  prove every id in 0..after.places.size { after.is_linked(id) } by { prove before.is_linked(id) }
  prove every id in 0..after.places.size { after.is_tracked(id) } by { prove before.is_tracked(id) }
  prove after.has_no_stray_marks()
}

spec fn State.is_deciding(self, page: Int) -> Bool {
  @is_consistent() and @phase is :selecting and @is_undecided(page)
}

spec fn State.has_renewed(self, before: State, page: Int) -> Bool {
  @pages.is_like(before.pages, except_page: page)
    and @pages.is_in_use(page)
    and not @pages.is_old(page)
}

// The live words that a page has before an address, and in all.
spec fn State.live_before(self, page: Int, address: Int) -> Int {
  count_between(@marks, @start(page), address)
}

spec fn State.live_on(self, page: Int) -> Int {
  @live_before(page, @start(page) + @pages.words_each)
}

// Whether a page has this many live words, all at its start.
spec fn State.has_packed(self, page: Int, live_words: Int) -> Bool {
  live_words == @live_on(page)
    and every word in @start(page)..@start(page) + live_words { is_set(@marks, word) }
}

spec fn State.has_page_marks(self, page: Int, marks: [u64]) -> Bool {
  start = @start(page)
  marks.size * bitmap.block_size == @pages.words_each
    and every word in start..start + @pages.words_each {
      is_set(@marks, word) == is_set(marks, word - start)
    }
}

proof fn reading_page_marks(state: State, page: Int, first: Int, end: Int) {
  require state.is_deciding(page) and first * bitmap.block_size == state.start(page)
  require end * bitmap.block_size == state.start(page + 1)
  claim 0 <= first <= end <= state.marks.size
    and state.has_page_marks(page, state.marks[first..end])
  claim count_between(state.marks[first..end], 0, state.pages.words_each) == state.live_on(page)
}

proof fn settling_a_page(before: State, after: State, page: Int) {
  spec start = before.start(page)

  require before.is_deciding(page) and after.marks.size == before.marks.size
  require after == State { ..before, pages: after.pages, marks: after.marks }
    and after.has_renewed(before, page)
  require every word in 0..before.words.size {
    is_set(after.marks, word)
      == (is_set(before.marks, word) and not (start <= word < start + before.pages.words_each))
  }

  claim after.is_consistent()

  unfold before.is_consistent()
  prove after.has_room()
  prove every id in 0..after.places.size { after.is_placed(id) } by { prove before.is_placed(id) }
  prove every id in 0..after.places.size { after.is_linked(id) } by { prove before.is_linked(id) }
  prove every id in 0..after.places.size { after.is_tracked(id) } by {
    prove before.is_tracked(id) and before.is_placed(id)
  }

  prove every word in 0..after.words.size {
    not is_set(after.marks, word) or after.is_part_of_marked_object(word)
  } by {
    prove before.is_part_of_marked_object(word)
    prove every id in 0..before.places.size { before.is_placed(id) }
  }

  unfold after.is_consistent()
}

// If a page's live words all lie at its start, or it has none, no object is in the rest of it.
proof fn finding_room_after(before: State, after: State, page: Int, marks: [u64]) {
  spec page_words = before.pages.words_each
  spec live_words = count_between(marks, 0, page_words)

  require before.is_deciding(page) and before.has_page_marks(page, marks)
  require after == State { ..before, pages: after.pages, marks: after.marks }
    and after.has_renewed(before, page)
  require live_words < page_words and every offset in 0..live_words { is_set(marks, offset) }

  claim after.is_vacant(before.start(page) + live_words, page_words - live_words)

  bitmap.run_counts(marks, 0, live_words)
  prove every id in 0..after.places.size {
    after.place(id).avoids(before.start(page) + live_words, page_words - live_words)
  } by {
    place = before.place(id)
    prove before.is_placed(id) and before.is_tracked(id)
    if place.is_kept and before.page(place.at) == page {
      last = place.at + place.size - 1 - before.start(page)
      forwarding.live_words_get_their_own_room(marks, last, last)
      if last >= live_words { bitmap.count_splits(marks, 0, live_words, last) }
    }
  }
}

proof fn freeing_a_page(before: State, after: State, page: Int) {
  require before.is_consistent() and before.is_vacant(before.start(page), before.pages.words_each)
  require after == State { ..before, pages: after.pages }
  require after.pages.is_like(before.pages, except_page: page) and not after.pages.is_in_use(page)
  claim after.is_consistent()

  unfold before.is_consistent()
  prove before.page(before.start(page)) == page
  prove after.has_room()
  prove every id in 0..after.places.size { after.is_placed(id) } by { prove before.is_placed(id) }
  prove every id in 0..after.places.size { after.is_linked(id) } by { prove before.is_linked(id) }
  prove every id in 0..after.places.size { after.is_tracked(id) } by {
    prove before.is_tracked(id) and before.is_placed(id)
  }

  prove after.has_no_stray_marks()
  unfold after.is_consistent()
}

proof fn reopening_a_page(before: State, after: State) {
  require before.is_consistent() and after == State { ..before, survivors: after.survivors }
  require before.is_vacant(after.survivors.next, after.survivors.end - after.survivors.next)
  claim after.is_consistent()

  unfold before.is_consistent()
  prove after.has_room()
  prove every id in 0..after.places.size { after.is_placed(id) } by { prove before.is_placed(id) }
  prove every id in 0..after.places.size { after.is_linked(id) } by { prove before.is_linked(id) }
  prove every id in 0..after.places.size { after.is_tracked(id) } by { prove before.is_tracked(id) }
  prove after.has_no_stray_marks()
  unfold after.is_consistent()
}

// An object's room lies within what its page was given, and before that of any later object.
proof fn sharing_out_room(state: State, page: Int, id: Int, later: Int) {
  spec place = state.place(id)

  require state.is_deciding(page)
  require place.is_kept and state.page(place.at) == page and place.at + place.size <= later

  claim state.live_before(page, place.at) + place.size <= state.live_before(page, later)

  bitmap.run_counts(state.marks, place.at, place.at + place.size)
}

// Whether an address on a page is between objects, so that none is torn by a jump there.
spec fn State.can_cut(self, page: Int, address: Int) -> Bool {
  @start(page) <= address <= @start(page) + @pages.words_each and every id in 0..@places.size {
    Place { is_kept, size, at, .. } = @place(id)
    not (is_kept and at < address < at + size)
  }
}

spec fn State.has_cut(self, page: Int, cut: Cut) -> Bool {
  @can_cut(page, cut.address) and 0 <= cut.objects <= cut.words == @live_before(page, cut.address)
}

proof fn cutting_at_the_start(state: State, page: Int) {
  require state.is_deciding(page)
  claim state.can_cut(page, state.start(page))
}

// The first live word after a cut is a header, and there's another cut where its object ends.
proof fn passing_an_object(state: State, page: Int, cut: Int, address: Int) {
  spec size = state.size_at(address)

  require state.is_deciding(page) and state.can_cut(page, cut)
  require state.live_before(page, cut) < state.live_on(page)
  require cut <= address and is_set(state.marks, address)
  require every word in cut..address { not is_set(state.marks, word) }

  claim size > 0 and state.can_cut(page, address + size)
  claim state.live_before(page, address + size) == state.live_before(page, cut) + size

  start = state.start(page)
  prove state.page(address) == page
  unfold state.is_consistent()
  id = state.id_at(address)
  prove state.is_at(id, address) and state.is_placed(id) and state.is_tracked(id)
  reading_a_header(state, id)
  bitmap.run_counts(state.marks, address, address + size)
  bitmap.count_splits(state.marks, start, cut, address)
  bitmap.count_splits(state.marks, start, address, address + size)
}

// Whether a route leads a page's objects, whole, to one stretch of vacant room or to two.
spec fn State.has_room_along(self, route: Route, page: Int) -> Bool {
  cut = max(route.jump.from, @start(page))
  first_size = @live_before(page, cut)
  second = route.start + first_size + route.jump.distance
  @can_cut(page, cut)
    and @is_vacant(second, @live_on(page) - first_size)
    and (first_size == 0
      or (@is_vacant(route.start, first_size) and @page(route.start) != @page(second)))
}

// Once survivors go to another page, the room that was left for them is nobody's.
proof fn closing_a_page(before: State, after: State, page: Int, size: Int) {
  require before.is_consistent() and 0 < size <= before.survivors.end - before.survivors.next
  require after == State { ..before, pages: after.pages, survivors: after.survivors }
  require after.pages.is_like(before.pages, except_page: page) and not before.pages.is_in_use(page)
  require before.start(page) <= after.survivors.next <= after.survivors.end
    and after.survivors.end == before.start(page) + before.pages.words_each

  claim after.is_vacant(before.survivors.next, size) and after.page(before.survivors.next) != page

  unfold before.is_consistent()
}

spec fn State.sent_along(self, route: Route, page: Int, address: Int) -> Int {
  route.start + @live_before(page, address) + route.jump.distance_for(address)
}

// Each object's room is vacant, and before the jump or after it.
proof fn following_a_route(state: State, page: Int, route: Route, id: Int) {
  spec place = state.place(id)
  spec to = state.sent_along(route, page, place.at)
  spec cut = max(route.jump.from, state.start(page))
  spec first_size = state.live_before(page, cut)
  spec second = route.start + first_size + route.jump.distance

  require state.is_deciding(page) and state.has_room_along(route, page)
  require place.is_kept and state.page(place.at) == page

  claim state.is_vacant(to, place.size)
  claim state.page(to) == state.page(if place.at < cut { route.start } else { second })

  prove state.is_placed(id)
  if place.at < cut {
    sharing_out_room(state, page, id, cut)
    prove route.start <= to and to + place.size <= route.start + first_size
  } else {
    sharing_out_room(state, page, id, state.start(page) + state.pages.words_each)
    prove second <= to and to + place.size <= second + state.live_on(page) - first_size
    prove state.page(to) == state.page(second)
  }
}

proof fn keeping_objects_apart(state: State, page: Int, route: Route, id: Int, later: Int) {
  spec a = state.place(id)
  spec b = state.place(later)
  spec a_to = state.sent_along(route, page, a.at)
  spec b_to = state.sent_along(route, page, b.at)

  require state.is_deciding(page) and state.has_room_along(route, page)
  require a.is_kept and b.is_kept and state.page(a.at) == page and state.page(b.at) == page
  require a.at + a.size <= b.at

  claim a_to + a.size <= b_to or b_to + b.size <= a_to

  following_a_route(state, page, route, id)
  following_a_route(state, page, route, later)
  sharing_out_room(state, page, id, b.at)
  if a.at < route.jump.from { sharing_out_room(state, page, id, route.jump.from) }
}

proof fn choosing_a_page(before: State, after: State, page: Int, marks: [u64], route: Route) {
  spec start = before.start(page)
  spec chosen = State { ..before, pages: after.pages, forwarding: after.forwarding }

  require before.is_deciding(page)
    and before.has_page_marks(page, marks)
    and before.has_room_along(route, page)
  require after == State { ..chosen, places: chosen.places_once_chosen(page) }
  require after.has_renewed(before, page)
  require after.forwarding.is_like(before.forwarding, except_page: page)
    and after.forwarding.rank_of(page) >= 0
  require every address in start..start + before.pages.words_each {
    after.forwarding.destination_of(address)
      == route.start + count_between(marks, 0, address - start) + route.jump.distance_for(address)
  }

  claim after.is_consistent()

  unfold before.is_consistent()
  prove after.places.size == before.places.size
  prove every id in 0..after.places.size {
    was = before.place(id)
    now = after.place(id)
    now == Place { ..was, to: now.to }
      and if before.page(was.at) != page {
        now == was
      } else {
        now.to == after.forwarding.destination_of(was.at)
          and now.to == before.sent_along(route, page, was.at)
          and (not was.is_kept or before.is_vacant(now.to, was.size))
      }
  } by {
    if before.page(before.place(id).at) == page {
      bitmap.copies_count_alike(marks, before.marks, start, before.place(id).at)
      if before.place(id).is_kept { following_a_route(before, page, route, id) }
    }
  }

  prove after.has_room()
  prove every id in 0..after.places.size { after.is_placed(id) } by { prove before.is_placed(id) }
  prove every id in 0..after.places.size { after.is_stored(id) } by { prove before.is_stored(id) }
  prove every id in 0..after.places.size { after.is_linked(id) } by { prove before.is_linked(id) }
  prove every id in 0..after.places.size { after.is_tracked(id) } by {
    prove before.is_tracked(id) and before.is_placed(id)
  }

  prove every id in 0..after.places.size {
    every other in 0..after.places.size {
      id == other or are_apart(after.place(id), after.place(other))
    }
  } by {
    a = before.place(id)
    b = before.place(other)
    if id != other and a.is_kept and b.is_kept {
      prove before.is_placed(id) and before.is_placed(other) and are_apart(a, b)
      if before.page(a.at) == page { prove b.avoids(after.place(id).to, a.size) }
      if before.page(b.at) == page { prove a.avoids(after.place(other).to, b.size) }
      if before.page(a.at) == page and before.page(b.at) == page {
        if a.at < b.at {
          keeping_objects_apart(before, page, route, id, other)
        } else {
          keeping_objects_apart(before, page, route, other, id)
        }
      }
    }
  }

  prove after.has_no_stray_marks()
  unfold after.is_consistent()
}

proof fn beginning_to_relocate(before: State, after: State) {
  require before.is_consistent()
    and before.phase is :selecting
    and before.next_page == before.pages.count
  require after == State {
    ..before,
    phase: :relocating,
    stale_color: before.good_color,
    good_color: :remapped,
    pages_emptied: 0,
    next_offset: 0,
  }

  claim after.is_consistent()

  unfold before.is_consistent()
  prove after.has_room()
  prove every id in 0..after.places.size { after.is_placed(id) } by { prove before.is_placed(id) }
  prove every id in 0..after.places.size { after.is_linked(id) } by { prove before.is_linked(id) }
  prove every id in 0..after.places.size { after.is_tracked(id) } by {
    prove before.is_tracked(id) and before.is_placed(id)
  }

  prove after.has_no_stray_marks()
  unfold after.is_consistent()
}
