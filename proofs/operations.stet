// A dispatcher's reads and writes keep a heap consistent.

part of healheap

proof fn reading_a_header(state: State, id: Int) {
  spec place = state.place(id)

  require state.is_consistent() and place.is_kept

  claim state.reference_count_at(place.at) == state.object(id).references.size
  claim state.size_at(place.at) == place.size
  claim place.size == 1 + state.object(id).references.size + state.object(id).values.size
  claim place.size <= state.pages.words_each
  claim 0 <= place.at and place.at + place.size <= state.words.size

  unfold state.is_consistent()
}

proof fn adding_an_object(before: State, after: State, at: Int, references: Size, values: Size) {
  spec size = 1 + references + values
  spec model = before.model.with_blank(references, values)
  spec places = before.places + [new_place(at, size, before.phase)]

  require before.is_consistent() and before.is_vacant(at, size)
  require after == State { ..before, model, places, words: after.words }
  require after.words.size == before.words.size
    and after.word(at) == header.packed(references, size)
  require every word in 0..after.words.size {
    word == at or after.word(word) == if at < word < at + size { 0 } else { before.word(word) }
  }

  claim after.is_consistent() and after.keeps_hold(before)
  claim after.is_ready(before.model.objects.size)
    and after.place(before.model.objects.size).at == at

  newest = before.places.size
  unfold before.is_consistent()
  prove every id in 0..newest {
    after.place(id) == before.place(id) and after.object(id) == before.object(id)
  }

  prove not is_set(before.marks, at)
  prove after.keeps_hold(before)
  prove every id in 0..newest { after.is_linked(id) } by {
    prove before.is_linked(id) and before.is_stored(id) and before.is_placed(id)
  }

  prove after.is_linked(newest)
  prove every id in 0..newest { after.is_tracked(id) } by {
    prove before.is_tracked(id) and before.is_stored(id) and before.is_placed(id)
  }

  prove after.is_tracked(newest)
  marks_keep_their_objects(before, after)
  unfold after.is_consistent()
}

proof fn writing_a_value(before: State, after: State, id: Int, field: Size, value: Int) {
  spec position = before.place(id).at + 1 + before.object(id).references.size + field
  spec model = before.model.with_value(id, field, value)

  require before.is_consistent()
    and before.place(id).is_kept
    and field < before.object(id).values.size
  require 0 <= position < before.words.size
  require after == State { ..before, model, words: before.words.with_item_at(position, value) }

  claim after.is_consistent()

  unfold before.is_consistent()
  unfold after.is_consistent()
}

proof fn writing_a_reference(
  before: State,
  after: State,
  id: Int,
  field: Int,
  word: Int,
  target: Int,
) {
  spec position = before.place(id).at + 1 + field
  spec model = before.model.with_reference(id, field, target)

  require before.is_consistent() and before.place(id).is_kept
  require 0 <= field < before.object(id).references.size and 0 <= position < before.words.size
  require before.refers(word, target) and before.is_good(word)
  require after == State { ..before, model, words: before.words.with_item_at(position, word) }

  claim after.is_consistent()

  unfold before.is_consistent()
  prove before.is_stored(id)
  prove every other in 0..after.places.size { after.is_stored(other) } by {
    prove before.is_stored(other)
      and (other == id or are_apart(before.place(id), before.place(other)))
  }

  prove every other in 0..after.places.size { after.is_linked(other) } by {
    prove before.is_linked(other)
      and before.is_stored(other)
      and (other == id or are_apart(before.place(id), before.place(other)))
  }

  prove every other in 0..after.places.size { after.is_tracked(other) } by {
    prove before.is_tracked(other)
  }

  marks_keep_their_objects(before, after)
  unfold after.is_consistent()
}

proof fn changing_roots(before: State, after: State) {
  spec model = Model { ..before.model, roots: after.model.roots }

  require before.is_consistent() and after == State { ..before, model, roots: after.roots }
  require after.roots.size == model.roots.size
  require every position, word in after.roots { before.refers(word, after.root(position)) }

  claim after.is_consistent()

  unfold before.is_consistent()
  unfold after.is_consistent()
}
