// Releasing the tables and deciding what becomes of each page keep a heap consistent.

part of healheap

proof fn releasing_a_table(before: State, after: State) {
  require before.is_consistent() and before.phase is :releasing
  require after.forwarding.page_count() == before.forwarding.page_count()
  require after.forwarding.words_each() == before.forwarding.words_each()
  require after == State { ..before, forwarding: after.forwarding }
    or (after == State { ..before, forwarding: after.forwarding, phase: :selecting, next_page: 0 }
      and after.forwarding.held.is_empty())
  claim after.is_consistent()

  prove after.has_room()
  prove every id in 0..after.places.size { after.is_placed(id) } by { prove before.is_placed(id) }
  prove every id in 0..after.places.size { after.is_linked(id) } by { prove before.is_linked(id) }
  prove every id in 0..after.places.size { after.is_tracked(id) } by { prove before.is_tracked(id) }
  prove after.has_no_stray_marks()
}

proof fn skipping_a_page(before: State, after: State) {
  require before.is_consistent() and before.phase is :selecting
  require before.next_page != before.pages.count and not before.pages.is_old(before.next_page)
  require after == State { ..before, next_page: before.next_page + 1 }
  claim after.is_consistent()

  prove after.has_room()
  prove every id in 0..after.places.size { after.is_placed(id) } by { prove before.is_placed(id) }
  prove every id in 0..after.places.size { after.is_linked(id) } by { prove before.is_linked(id) }
  prove every id in 0..after.places.size { after.is_tracked(id) } by { prove before.is_tracked(id) }
  prove after.has_no_stray_marks()
}

spec fn State.is_deciding(self) -> Bool {
  @is_consistent() and @phase is :selecting and @pages.is_old(@next_page)
}

// Whether these are the marks of the page that selection has come to.
spec fn State.has_page_marks(self, marks: [u64]) -> Bool {
  start = @start(@next_page)
  marks.size * bitmap.block_size == @pages.words_each
    and every word in start..start + @pages.words_each {
      is_set(@marks, word) == is_set(marks, word - start)
    }
}

proof fn reading_page_marks(state: State, first: Int, end: Int) {
  require state.is_deciding() and first * bitmap.block_size == state.start(state.next_page)
  require end * bitmap.block_size == state.start(state.next_page + 1)
  claim 0 <= first <= end <= state.marks.size and state.has_page_marks(state.marks[first..end])
}

proof fn settling_a_page(before: State, after: State) {
  spec page = before.next_page
  spec start = before.start(page)

  require before.is_deciding() and after.marks.size == before.marks.size
  require after == State { ..before, next_page: page + 1, marks: after.marks }
  require every word in 0..before.words.size {
    is_set(after.marks, word)
      == (is_set(before.marks, word) and not (start <= word < start + before.pages.words_each))
  }

  claim after.is_consistent()

  unfold before.is_consistent()
  prove after.has_room()
  prove every id in 0..after.places.size { after.is_placed(id) } by { prove before.is_placed(id) }
  prove every id in 0..after.places.size { after.is_linked(id) } by { prove before.is_linked(id) }
  prove every id in 0..after.places.size { after.is_tracked(id) } by {
    prove before.is_tracked(id) and before.is_placed(id)
  }

  prove every word in 0..after.words.size {
    not is_set(after.marks, word) or after.is_part_of_marked_object(word)
  } by {
    prove before.is_part_of_marked_object(word)
    prove every id in 0..before.places.size { before.is_placed(id) }
  }

  unfold after.is_consistent()
}

// If a page's live words all lie at its start, or it has none, no object is in the rest of it.
proof fn finding_room_after(before: State, after: State, marks: [u64]) {
  spec page = before.next_page
  spec page_words = before.pages.words_each
  spec live_words = count_between(marks, 0, page_words)

  require before.is_deciding() and before.has_page_marks(marks)
  require after == State { ..before, next_page: page + 1, marks: after.marks }
  require live_words < page_words and every offset in 0..live_words { is_set(marks, offset) }

  claim after.is_spare(before.start(page) + live_words, page_words - live_words)

  unfold before.is_consistent()
  bitmap.run_counts(marks, 0, live_words)
  prove every id in 0..after.places.size {
    after.place(id).avoids(before.start(page) + live_words, page_words - live_words)
  } by {
    place = before.place(id)
    prove before.is_placed(id) and before.is_tracked(id)
    if place.is_kept and before.page(place.at) == page {
      last = place.at + place.size - 1 - before.start(page)
      prove is_set(before.marks, place.at + place.size - 1)
      forwarding.live_words_get_their_own_room(marks, last, last)
      if last >= live_words { bitmap.count_splits(marks, 0, live_words, last) }
    }
  }
}

proof fn freeing_a_page(before: State, after: State, page: Int) {
  require before.is_consistent() and before.is_spare(before.start(page), before.pages.words_each)
  require after == State { ..before, pages: after.pages }
  require after.pages.is_like(before.pages, except_page: page) and not after.pages.is_in_use(page)
  claim after.is_consistent()

  unfold before.is_consistent()
  prove before.page(before.start(page)) == page
  prove after.has_room()
  prove every id in 0..after.places.size { after.is_placed(id) } by { prove before.is_placed(id) }
  prove every id in 0..after.places.size { after.is_linked(id) } by { prove before.is_linked(id) }
  prove every id in 0..after.places.size { after.is_tracked(id) } by {
    prove before.is_tracked(id) and before.is_placed(id)
  }

  prove after.has_no_stray_marks()
  unfold after.is_consistent()
}

proof fn reopening_a_page(before: State, after: State) {
  require before.is_consistent() and after == State { ..before, survivors: after.survivors }
  require before.is_spare(after.survivors.next, after.survivors.end - after.survivors.next)
  claim after.is_consistent()

  unfold before.is_consistent()
  prove after.has_room()
  prove every id in 0..after.places.size { after.is_placed(id) } by { prove before.is_placed(id) }
  prove every id in 0..after.places.size { after.is_linked(id) } by { prove before.is_linked(id) }
  prove every id in 0..after.places.size { after.is_tracked(id) } by { prove before.is_tracked(id) }
  prove after.has_no_stray_marks()
  unfold after.is_consistent()
}

// An object's room lies within what its page was given, and before that of any later object.
proof fn sharing_out_room(state: State, marks: [u64], id: Int, later: Int) {
  spec place = state.place(id)
  spec offset = place.at - state.start(state.next_page)

  require state.is_deciding() and state.has_page_marks(marks)
  require place.is_kept and state.page(place.at) == state.next_page and offset + place.size <= later

  claim count_between(marks, 0, offset) + place.size <= count_between(marks, 0, later)

  unfold state.is_consistent()

  bitmap.run_counts(marks, offset, offset + place.size)
}

proof fn choosing_a_page(before: State, after: State, marks: [u64], destination: Int) {
  spec page = before.next_page
  spec start = before.start(page)
  spec page_words = before.pages.words_each
  spec live_words = count_between(marks, 0, page_words)
  spec chosen = State { ..before, next_page: page + 1, forwarding: after.forwarding }

  require before.is_deciding()
    and before.has_page_marks(marks)
    and before.is_spare(destination, live_words)
  require after == State { ..chosen, places: chosen.places_once_chosen(page) }
  require after.forwarding.is_like(before.forwarding, except_page: page)
    and after.forwarding.rank_of(page) >= 0
  require every address in start..start + page_words {
    after.forwarding.destination_of(address)
      == destination + count_between(marks, 0, address - start)
  }

  claim after.is_consistent()

  unfold before.is_consistent()
  prove after.places.size == before.places.size
  prove every id in 0..after.places.size {
    was = before.place(id)
    now = after.place(id)
    now == Place { ..was, to: now.to }
      and if before.page(was.at) != page {
        now == was
      } else {
        now.to == destination + count_between(marks, 0, was.at - start)
          and (not was.is_kept or destination <= now.to <= destination + live_words - was.size)
      }
  } by {
    prove before.is_placed(id)
    if before.place(id).is_kept and before.page(before.place(id).at) == page {
      sharing_out_room(before, marks, id, page_words)
    }
  }

  prove after.has_room()
  prove every id in 0..after.places.size { after.is_placed(id) } by { prove before.is_placed(id) }
  prove every id in 0..after.places.size { after.is_stored(id) } by { prove before.is_stored(id) }
  prove every id in 0..after.places.size { after.is_linked(id) } by { prove before.is_linked(id) }
  prove every id in 0..after.places.size { after.is_tracked(id) } by {
    prove before.is_tracked(id) and before.is_placed(id)
  }

  prove every id in 0..after.places.size {
    every other in 0..after.places.size {
      id == other or are_apart(after.place(id), after.place(other))
    }
  } by {
    a = before.place(id)
    b = before.place(other)
    prove before.is_placed(id) and before.is_placed(other) and are_apart(a, b)
    prove a.avoids(destination, live_words) and b.avoids(destination, live_words)
    if a.is_kept and b.is_kept and before.page(a.at) == page and before.page(b.at) == page {
      if a.at < b.at {
        sharing_out_room(before, marks, id, b.at - start)
      } else {
        sharing_out_room(before, marks, other, a.at - start)
      }
    }
  }

  prove after.has_no_stray_marks()
  unfold after.is_consistent()
}

proof fn beginning_to_relocate(before: State, after: State) {
  require before.is_consistent()
    and before.phase is :selecting
    and before.next_page == before.pages.count
  require after == State {
    ..before,
    phase: :relocating,
    stale_color: before.good_color,
    good_color: :remapped,
    pages_emptied: 0,
    next_offset: 0,
  }

  claim after.is_consistent()

  unfold before.is_consistent()
  prove after.has_room()
  prove every id in 0..after.places.size { after.is_placed(id) } by { prove before.is_placed(id) }
  prove every id in 0..after.places.size { after.is_linked(id) } by { prove before.is_linked(id) }
  prove every id in 0..after.places.size { after.is_tracked(id) } by {
    prove before.is_tracked(id) and before.is_placed(id)
  }

  prove after.has_no_stray_marks()
  unfold after.is_consistent()
}
