// Filling a new object from another keeps a heap consistent.

part of healheap

// While marking, a copy counts as the object that's being scanned, until its references are good.
spec fn State.about_to_scan(self, address: Int) -> State {
  if @phase is :marking { State { ..self, scanning: address } } else { self }
}

proof fn filling_a_copy(before: State, after: State, id: Int, copy_id: Int) {
  spec from = before.place(id).at
  spec to = before.place(copy_id).at
  spec original = before.object(id)
  spec size = 1 + original.references.size + original.values.size

  require before.is_consistent() and before.scanning == -1
  require before.place(id).is_kept and before.place(copy_id).is_kept
  require before.object(copy_id).references.size == original.references.size
    and before.object(copy_id).values.size == original.values.size
  require after == State { ..before.about_to_scan(to), model: after.model, words: after.words }
  require after.model.roots == before.model.roots
    and after.model.objects.size == before.model.objects.size
  require every other in 0..before.model.objects.size {
    after.object(other) == if other == copy_id { original } else { before.object(other) }
  }

  require after.words.size == before.words.size
  require every word in 0..before.words.size {
    after.word(word) == before.word(if to < word < to + size { from + word - to } else { word })
  }

  claim after.is_consistent() and after.id_at(to) == copy_id

  finding_an_object(before, copy_id)
  unfold before.is_consistent()
  prove before.is_placed(id) and before.is_stored(id) and before.is_linked(id)
  prove before.is_placed(copy_id) and before.is_stored(copy_id)
  prove every other in 0..after.places.size {
    other == copy_id or are_apart(before.place(copy_id), before.place(other))
  }

  prove every other in 0..after.places.size { after.is_placed(other) } by {
    prove before.is_placed(other)
  }

  prove every other in 0..after.places.size { after.is_stored(other) } by {
    prove before.is_stored(other) and before.is_placed(other)
  }

  prove every other in 0..after.places.size { after.is_linked(other) } by {
    prove before.is_linked(other) and before.is_stored(other) and before.is_placed(other)
  }

  prove every other in 0..after.places.size { after.is_tracked(other) } by {
    prove before.is_tracked(other) and before.is_stored(other) and before.is_placed(other)
  }

  prove after.has_one_copy_each()
  prove after.has_no_stray_marks()
  unfold after.is_consistent()
}
