// The spec's rules, as a dispatcher would put them. Nothing calls these, so they're never built.

part of healheap

// A load always succeeds, however full the heap is, unless one of its counts has reached 2^63.

spec fn Heap.can_count(self) -> Bool {
  max(@totals.repairs, max(@totals.forwarded_by_loads, @totals.moved_by_loads)) < Int.max_value()
}

internal fn a_field_always_loads(edit heap: Heap, object: Ref, field: Size) -> Ref? {
  proved require heap.is_sound() and heap.is_in_hand(object) and heap.can_count()
  proved require field < heap.model.object(heap.id_of(object)).references.size
  claim never panics
  claim terminates

  spec state = heap.state()
  spec id = heap.id_of(object)
  proof reading_a_header(state, id)
  proof reading_a_reference(state, id, field)
  spec word = heap.words[object.address + 1 + field]
  prove word == state.word(state.place(id).at + 1 + field)
  proof preparing_a_repair(state, word, state.model.reference(id, field))
  prove tags.needs_repair(word, heap.bad_mask) == not state.is_good(word)
  proof if not state.is_good(word) { forwarding.every_word_has_a_page(heap.forwarding, word >> 3) }
  heap.load(object, field)
}

internal fn a_root_always_loads(edit heap: Heap, root: Root) -> Ref? {
  proved require heap.is_sound() and heap.roots.find(root) >= 0 and heap.can_count()
  claim never panics
  claim terminates

  spec state = heap.state()
  proof {
    reading_a_root(state, heap.roots.find(root))
    preparing_a_repair(state, state.roots[heap.roots.find(root)], heap.held_by(root))
  }

  heap.load_root(root)
}

proof fn preparing_a_repair(state: State, word: Int, id: Int) {
  spec place = state.place(id)
  spec address = word >> 3
  spec is_stale = word & state.stale_color.bit != 0 and state.forwarding.covers(address)

  require state.is_consistent() and state.is_read_right(word, id)

  claim state.is_good(word)
    or (0 <= address < state.words.size
      and 0 <= place.to
      and place.size > 0
      and place.to + place.size <= state.words.size
      and place.to == (if is_stale { state.forwarding.destination_of(address) } else { address })
      and (not (is_stale and state.phase is :relocating and is_set(state.marks, address))
        or (state.word(address) >> 32 == place.size and address + place.size <= state.words.size)))

  if not state.is_good(word) {
    following_a_word(state, word, id)
    reading_a_header(state, id)
    if place.at != place.to { finding_its_room(state, id) }
  }
}
