// Marking keeps a heap consistent, and has reached all that's reachable by the time that it ends.

part of healheap

spec fn State.can_mark(self, address: Int) -> Bool {
  @phase is :marking and @is_at(@id_at(address), address) and @is_undecided(@page(address))
}

spec fn State.end_of_scan(self) -> Int {
  @scanning + 1 + @object(@id_at(@scanning)).references.size
}

spec fn State.is_scanned_up_to(self, position: Int) -> Bool {
  @is_consistent()
    and @phase is :marking
    and @is_at(@id_at(@scanning), @scanning)
    and @scanning < position
    and @are_good(@scanning + 1, position)
}

// The object that a field of the one being scanned refers to.
spec fn State.scanned_target(self, position: Int) -> Int {
  @model.reference(@id_at(@scanning), position - @scanning - 1)
}

spec fn State.needs_marking(self, position: Int, address: Int) -> Bool {
  if address == -1 { return @is_good(@word(position)) }
  @can_mark(address) and @id_at(address) == @scanned_target(position)
}

proof fn beginning_a_cycle(before: State, after: State) {
  require before.is_consistent() and before.phase is :idle
  require after == State {
    ..before,
    phase: :marking,
    good_color: marking_color(before.cycles),
    pages: after.pages,
    new_objects: Region {},
    survivors: Region {},
  }

  require after.pages.count == before.pages.count
    and after.pages.words_each == before.pages.words_each
  require every page in 0..before.pages.count {
    after.pages.is_in_use(page) == before.pages.is_in_use(page)
      and after.pages.is_old(page) == before.pages.is_in_use(page)
  }

  claim after.is_consistent()

  unfold before.is_consistent()
  prove every word in 0..before.words.size { not is_set(before.marks, word) }
  prove every id in 0..after.places.size {
    after.is_placed(id)
      and not after.is_ready(id)
      and (not after.place(id).is_kept or after.is_undecided(after.page(after.place(id).at)))
  } by {
    prove before.is_placed(id)
  }

  prove every id in 0..after.places.size { after.is_linked(id) } by { prove before.is_linked(id) }
  prove after.has_no_stray_marks()
  unfold after.is_consistent()
}

proof fn finding_an_unscanned_object(state: State, address: Int) {
  spec id = state.id_at(address)

  require state.is_consistent() and state.unscanned.last() == address

  claim state.is_at(id, address)
    and is_set(state.marks, address)
    and state.is_undecided(state.page(address))
  claim 0 <= address < state.words.size
  claim state.reference_count_at(address) == state.object(id).references.size
  claim state.size_at(address) == state.place(id).size

  reading_a_header(state, id)
}

proof fn beginning_a_scan(before: State, after: State, address: Int) {
  spec id = before.id_at(address)

  require before.is_consistent() and before.phase is :marking and before.scanning == -1
  require before.unscanned == after.unscanned + [address] and after.marks.size == before.marks.size
  require after
    == State { ..before, scanning: address, unscanned: after.unscanned, marks: after.marks }
  require every word in 0..before.words.size {
    is_set(after.marks, word)
      == (is_set(before.marks, word) or address <= word < address + before.place(id).size)
  }

  claim after.is_scanned_up_to(address + 1)

  finding_an_unscanned_object(before, address)
  unfold before.is_consistent()
  prove before.is_placed(id)
  prove every other in 0..after.places.size { after.is_ready(other) == before.is_ready(other) } by {
    prove before.is_placed(other)
  }

  prove every other in 0..after.places.size { after.is_linked(other) } by {
    prove before.is_linked(other)
  }

  prove every other in 0..after.places.size { after.is_tracked(other) } by {
    prove before.is_tracked(other) and before.is_placed(other)
  }

  prove every word in 0..after.words.size {
    not is_set(after.marks, word) or after.is_part_of_marked_object(word)
  }

  prove every waiting in after.unscanned { after.is_marked_object(waiting) } by {
    prove before.is_marked_object(waiting)
  }
}

proof fn scanning_a_field(state: State, position: Int) {
  require state.is_consistent() and state.is_at(state.id_at(state.scanning), state.scanning)
  require state.scanning < position < state.end_of_scan()
  claim state.is_read_right(state.word(position), state.scanned_target(position))

  reading_a_reference(state, state.id_at(state.scanning), position - state.scanning - 1)
}

proof fn healing_while_scanning(before: State, after: State, position: Int, word: Int) {
  require before.is_scanned_up_to(position) and position < before.end_of_scan()
  require before.has_repaired(word, before.scanned_target(position))
    and 0 <= position < before.words.size
  require after == State { ..before, words: before.words.with_item_at(position, word) }
  claim after.is_scanned_up_to(position + 1)

  healing_a_field(
    before,
    after,
    before.id_at(before.scanning),
    position - before.scanning - 1,
    word,
  )
}

proof fn ending_a_scan(before: State, after: State) {
  require before.is_scanned_up_to(before.end_of_scan())
    and after == State { ..before, scanning: -1 }
  claim after.is_consistent()

  unfold before.is_consistent()
  prove every id in 0..after.places.size { after.is_tracked(id) } by {
    prove before.is_tracked(id) and before.is_placed(id)
    if before.place(id).is_kept { finding_an_object(before, id) }
  }

  prove every id in 0..after.places.size { after.is_linked(id) } by { prove before.is_linked(id) }
  prove after.has_no_stray_marks()
  unfold after.is_consistent()
}

// With nothing left to scan, all that's been reached refers only to what's been reached, and by
// good references. So the rest can be let go, and so can the tables.
proof fn ending_marking(before: State, after: State) {
  require before.is_consistent() and before.phase is :marking and before.has_traced_roots()
  require before.unscanned.is_empty() and before.scanning == -1
  require after == State { ..before, phase: :releasing, places: before.places_once_marked() }
  claim after.is_consistent()

  unfold before.is_consistent()
  prove after.places.size == before.places.size
  prove every id in 0..after.places.size {
    after.place(id)
      == Place { ..before.place(id), is_kept: before.is_ready(id), was: before.place(id).at }
  }

  prove every id in 0..after.places.size { after.is_placed(id) } by { prove before.is_placed(id) }
  prove every id in 0..after.places.size { after.is_stored(id) } by { prove before.is_stored(id) }
  prove every id in 0..after.places.size { after.is_linked(id) } by {
    prove before.is_linked(id) and before.is_tracked(id) and before.is_placed(id)
  }

  prove every id in 0..after.places.size { after.is_tracked(id) } by {
    prove before.is_tracked(id) and before.is_placed(id)
  }

  prove after.has_one_copy_each()
  prove after.has_no_stray_marks()
  unfold after.is_consistent()
}
