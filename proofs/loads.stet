// A load finds the right object, and keeps the heap consistent whether it marks or moves it.

part of healheap

spec fn State.has_doubt_about(self, word: Int, id: Int) -> Bool {
  @refers(word, id) and not @is_good(word)
}

spec fn State.has_repaired(self, word: Int, id: Int) -> Bool {
  @is_consistent() and @is_ready(id) and word == tags.word_for(@place(id).at, @good_color)
}

// What the bit test says of a word that refers to the object `id`.
spec fn State.is_read_right(self, word: Int, id: Int) -> Bool {
  if not (0 <= word < reference_limit) { return false }
  is_doubted = @fails_bit_test(word)
  @refers(word, id)
    and is_doubted == not @is_good(word)
    and (word == tags.null) == (id == nobody)
    and if is_doubted { @referent(word) == id } else { id == nobody or @has_repaired(word, id) }
}

proof fn testing_a_word(state: State, word: Int, id: Int) {
  require state.is_consistent() and state.refers(word, id)
  claim state.is_read_right(word, id)

  prove 0 <= word < reference_limit
  prove state.fails_bit_test(word) == not state.is_good(word)

  if not state.is_good(word) {
    other = state.referent(word)
    prove state.refers(word, other) by { prove range_list(0, state.places.size)[id] == id }

    following_a_word(state, word, id)
    following_a_word(state, word, other)
  }
}

proof fn reading_a_reference(state: State, id: Int, field: Int) {
  require state.is_consistent() and state.place(id).is_kept
  require 0 <= field < state.object(id).references.size
  claim state.is_read_right(
    state.word(state.place(id).at + 1 + field),
    state.model.reference(id, field),
  )

  testing_a_word(
    state,
    state.word(state.place(id).at + 1 + field),
    state.model.reference(id, field),
  )
}

proof fn reading_a_root(state: State, position: Int) {
  require state.is_consistent() and 0 <= position < state.roots.size
  claim state.is_read_right(state.roots[position], state.root(position))

  testing_a_word(state, state.roots[position], state.root(position))
}

proof fn finding_an_object(state: State, id: Int) {
  require state.is_consistent() and state.place(id).is_kept
  claim state.id_at(state.place(id).at) == id

  unfold state.is_consistent()
  other = state.id_at(state.place(id).at)
  prove state.is_placed(id) and state.is_placed(other)
}

// The tables lead from a doubted word to its object's last place, and the marks say whether the
// object is there yet.
proof fn following_a_word(state: State, word: Int, id: Int) {
  spec place = state.place(id)
  spec address = address_in(word)

  require state.is_consistent() and state.has_doubt_about(word, id)

  claim place.is_kept and state.id_at(place.at) == id and 0 <= address < state.words.size
  claim place.to == state.final_address(word)
  claim (place.at != place.to) == state.needs_move(word)
  claim place.at == place.to or place.at == address
  claim state.phase is not :marking or state.is_undecided(state.page(place.at))

  prove state.is_placed(id) and state.is_tracked(id)
}

proof fn healing_a_field(before: State, after: State, id: Int, field: Int, word: Int) {
  spec position = before.place(id).at + 1 + field
  spec target = before.model.reference(id, field)

  require before.has_repaired(word, target) and before.place(id).is_kept
  require 0 <= field < before.object(id).references.size and 0 <= position < before.words.size
  require after == State { ..before, words: before.words.with_item_at(position, word) }

  claim after.is_consistent()

  writing_a_reference(before, after, id, field, word, target)
}

proof fn healing_a_root(before: State, after: State, position: Int, word: Int) {
  require before.has_repaired(word, before.root(position)) and 0 <= position < before.roots.size
  require after == State { ..before, roots: before.roots.with_item_at(position, word) }
  claim after.is_consistent()

  unfold before.is_consistent()
  changing_roots(before, after)
}

proof fn marking_an_object(before: State, after: State, id: Int) {
  spec at = before.place(id).at

  require before.is_consistent() and before.phase is :marking and before.place(id).is_kept
  require before.is_undecided(before.page(at))
  require after == State { ..before, marks: after.marks, unscanned: before.unscanned + [at] }
  require after.marks.size == before.marks.size
  require every word in 0..before.words.size {
    is_set(after.marks, word) == (word == at or is_set(before.marks, word))
  }

  claim after.is_consistent() and after.is_ready(id) and after.keeps_hold(before)

  unfold before.is_consistent()
  prove before.is_placed(id) and after.is_at(id, at)
  prove every other in 0..after.places.size { not before.is_ready(other) or after.is_ready(other) }

  prove every other in 0..after.places.size { after.is_linked(other) } by {
    prove before.is_linked(other)
  }

  prove every other in 0..after.places.size { after.is_tracked(other) }

  prove after.has_no_stray_marks()
}

proof fn finding_its_room(state: State, id: Int) {
  spec place = state.place(id)

  require state.is_consistent() and place.is_kept and place.at != place.to

  claim state.forwarding.covers(place.at) and state.forwarding.destination_of(place.at) == place.to
  claim 0 <= place.to and place.to + place.size <= state.words.size

  unfold state.is_consistent()
}

proof fn moving_an_object(before: State, after: State, id: Int) {
  spec place = before.place(id)
  spec places = before.places_with(id, Place { ..place, at: place.to })

  require before.is_consistent() and before.phase is :relocating
  require place.is_kept and place.at != place.to
  require after == State { ..before, places, words: after.words, marks: after.marks }
  require after.words.size == before.words.size and after.marks.size == before.marks.size
  require every word in 0..before.words.size {
    is_copied = place.to <= word < place.to + place.size
    after.word(word) == before.word(if is_copied { place.at + word - place.to } else { word })
  }

  require every word in 0..before.words.size {
    is_set(after.marks, word)
      == (is_set(before.marks, word) and not (place.at <= word < place.at + place.size))
  }

  claim after.is_consistent() and after.keeps_hold(before)

  unfold before.is_consistent()
  prove before.is_placed(id) and before.is_stored(id) and before.is_linked(id)
  prove every other in 0..after.places.size {
    other == id
      or (after.place(other) == before.place(other)
        and are_apart(place, before.place(other))
        and are_apart(before.place(other), place))
  }

  prove every other in 0..after.places.size { after.is_placed(other) } by {
    prove before.is_placed(other)
  }

  prove every other in 0..after.places.size { after.is_stored(other) } by {
    prove before.is_stored(other) and before.is_placed(other)
  }

  prove every other in 0..after.places.size { after.is_linked(other) } by {
    prove before.is_linked(other) and before.is_stored(other) and before.is_placed(other)
  }

  prove every other in 0..after.places.size { after.is_tracked(other) } by {
    prove before.is_tracked(other) and before.is_placed(other)
  }

  prove after.has_one_copy_each()
  prove after.has_no_stray_marks()
  unfold after.is_consistent()
}
