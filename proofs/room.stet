// Handing out room keeps a heap consistent.

part of healheap

spec fn State.has_carved(self, address: Int?, size: Int) -> Bool {
  @is_consistent() and (address is none or @is_vacant(address else 0, size))
}

spec fn is_carved(region: Region, from: Region, at: Int, size: Int) -> Bool {
  at == from.next and region.next == at + size and region.next <= region.end == from.end
}

proof fn carving(before: State, after: State, at: Int, size: Int) {
  require before.is_consistent() and size > 0
  require (after == State { ..before, new_objects: after.new_objects }
      and is_carved(after.new_objects, before.new_objects, at, size))
    or (after == State { ..before, survivors: after.survivors }
      and is_carved(after.survivors, before.survivors, at, size))
  claim after.is_consistent() and after.is_vacant(at, size)

  unfold before.is_consistent()
  prove after.has_room()
  prove every id in 0..after.places.size { after.is_placed(id) } by { prove before.is_placed(id) }
  prove every id in 0..after.places.size { after.is_linked(id) } by { prove before.is_linked(id) }
  prove every id in 0..after.places.size { after.is_tracked(id) } by {
    prove before.is_tracked(id) and before.is_placed(id)
  }

  prove after.has_no_stray_marks()
  unfold after.is_consistent()
}

proof fn opening_a_page(before: State, after: State, region: Region) {
  spec page = before.page(region.next)

  require before.is_consistent()
  require after == State { ..before, pages: after.pages, new_objects: region }
    or after == State { ..before, pages: after.pages, survivors: region }
  require after.pages.is_like(before.pages, except_page: page)
  require not before.pages.is_in_use(page)
    and after.pages.is_in_use(page)
    and not after.pages.is_old(page)
  require region.next == before.start(page) and region.end == region.next + before.pages.words_each

  claim after.is_consistent() and after.keeps_hold(before)

  unfold before.is_consistent()
  prove after.has_room()
  prove every id in 0..after.places.size { after.is_placed(id) } by { prove before.is_placed(id) }
  prove every id in 0..after.places.size { after.is_linked(id) } by { prove before.is_linked(id) }
  prove every id in 0..after.places.size { after.is_tracked(id) } by {
    prove before.is_tracked(id) and before.is_placed(id)
  }

  prove after.has_no_stray_marks()
  unfold after.is_consistent()
}

proof fn marks_keep_their_objects(before: State, after: State) {
  require before.has_no_stray_marks()
  require after == State { ..before, model: after.model, places: after.places, words: after.words }
  require after.words.size == before.words.size and after.places.size >= before.places.size
  require every id in 0..before.places.size { after.place(id) == before.place(id) }
  claim after.has_no_stray_marks()
}
