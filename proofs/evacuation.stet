// Emptying the chosen pages keeps a heap consistent, and leaves no object behind.

part of healheap

spec fn State.is_evacuating(self, page: Int) -> Bool {
  @is_consistent() and @phase is :relocating and @forwarding.held.get(@pages_emptied) == page
}

// The first word that's still marked is the header of an object that hasn't moved.
proof fn finding_an_unmoved_object(state: State, page: Int, address: Int) {
  spec start = state.start(page) + state.next_offset
  spec id = state.id_at(address)

  require state.is_evacuating(page) and state.next_offset != state.pages.words_each
  require start <= address < start + bitmap.block_size and is_set(state.marks, address)
  require every word in start..address { not is_set(state.marks, word) }

  claim state.is_at(id, address) and state.place(id).to != address

  unfold state.is_consistent()
  prove state.forwarding.rank_of(page) == state.pages_emptied and state.page(address) == page
  prove every other in 0..state.places.size {
    Place { is_kept, size, at, .. } = state.place(other)
    not (is_kept and at <= address < at + size and is_set(state.marks, at)) or at == address
  }
}

proof fn passing_a_block(before: State, after: State, page: Int) {
  spec start = before.start(page) + before.next_offset

  require before.is_evacuating(page) and before.next_offset != before.pages.words_each
  require after == State { ..before, next_offset: before.next_offset + bitmap.block_size }
  require every word in start..start + bitmap.block_size { not is_set(before.marks, word) }

  claim after.is_consistent()

  unfold before.is_consistent()
  prove every id in 0..after.places.size { after.is_placed(id) } by { prove before.is_placed(id) }
  prove every id in 0..after.places.size { after.is_linked(id) } by { prove before.is_linked(id) }
  prove every id in 0..after.places.size { after.is_tracked(id) } by { prove before.is_tracked(id) }
  prove after.has_no_stray_marks()
  unfold after.is_consistent()
}

// An object that hadn't moved would still be marked, so the whole page is vacant.
proof fn leaving_an_emptied_page(before: State, after: State, page: Int) {
  require before.is_evacuating(page) and before.next_offset == before.pages.words_each
  require after == State { ..before, pages_emptied: before.pages_emptied + 1, next_offset: 0 }
  claim after.is_consistent() and after.is_vacant(after.start(page), after.pages.words_each)

  unfold before.is_consistent()
  prove before.forwarding.rank_of(page) == before.pages_emptied
    and before.page(before.start(page)) == page
  prove every word in 0..before.words.size {
    not is_set(before.marks, word) or before.page(word) != page
  }

  prove every id in 0..after.places.size {
    not before.place(id).is_kept or before.page(before.place(id).at) != page
  } by {
    prove before.is_placed(id) and before.is_tracked(id)
  }

  prove after.has_room()
  prove every id in 0..after.places.size {
    after.is_placed(id) and after.place(id).avoids(after.start(page), after.pages.words_each)
  } by {
    prove before.is_placed(id)
  }

  prove every id in 0..after.places.size { after.is_linked(id) } by { prove before.is_linked(id) }
  prove every id in 0..after.places.size { after.is_tracked(id) } by { prove before.is_tracked(id) }
  prove after.has_no_stray_marks()
  unfold after.is_consistent()
}

proof fn ending_a_cycle(before: State, after: State) {
  require before.is_consistent() and before.phase is :relocating
  require before.forwarding.held.get(before.pages_emptied) is none
  require after == State { ..before, phase: :idle, cycles: before.cycles + 1 }
  claim after.is_consistent()

  prove after.has_room()
  prove every id in 0..after.places.size { after.is_placed(id) } by { prove before.is_placed(id) }
  prove every id in 0..after.places.size { after.is_linked(id) } by { prove before.is_linked(id) }
  prove every id in 0..after.places.size { after.is_tracked(id) } by { prove before.is_tracked(id) }
  prove after.has_no_stray_marks()
}
