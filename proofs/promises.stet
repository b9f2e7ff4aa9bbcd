// The spec's rules, as a dispatcher would put them. Nothing calls these, so they're never built.

part of healheap

// Whatever a load or an allocation returns can be passed to the other operations.
internal proof fn a_ref_is_in_hand(heap: Heap, object: Ref?, id: Int) {
  require heap.is_sound() and heap.holds(object, id)
  claim heap.is_in_hand(object) and heap.id_of(object) == id

  if object is not none { finding_an_object(heap.state(), id) }
}

internal proof fn there_is_one_copy(heap: Heap, mine: Ref?, id: Int, yours: Ref?, your_id: Int) {
  require heap.is_sound() and heap.holds(mine, id) and heap.holds(yours, your_id)
  claim (mine == yours) == (id == your_id)

  a_ref_is_in_hand(heap, mine, id)
  a_ref_is_in_hand(heap, yours, your_id)
}

// Follows these fields from a root, in the model.
spec fn Heap.reached_by(self, root: Root, fields: [Int]) -> Int {
  last = fields.last() else return @held_by(root)
  @model.reference(@reached_by(root, fields[..fields.size - 1]), last)
}

internal proof fn what_is_reachable_is_intact(heap: Heap, root: Root, fields: [Int]) {
  spec id = heap.reached_by(root, fields)
  spec place = heap.state().place(id)

  require heap.is_sound()

  claim id == nobody
    or (place.is_kept
      and heap.pages.is_in_use(heap.state().page(place.at))
      and heap.state().is_stored(id))

  if not fields.is_empty() {
    what_is_reachable_is_intact(heap, root, fields[..fields.size - 1])
    prove heap.state().is_linked(heap.reached_by(root, fields[..fields.size - 1]))
  }

  prove heap.state().is_placed(id)
}

// A reference that still has its object's old address has a table that gives the new one, even if
// the page has been reused.
internal proof fn a_needed_table_is_held(heap: Heap, root: Root, fields: [Int], field: Int) {
  spec id = heap.reached_by(root, fields)
  spec target = heap.model.reference(id, field)
  spec word = heap.state().word(heap.state().place(id).at + 1 + field)
  spec address = address_in(word)
  spec to = heap.state().place(target).to

  require heap.is_sound() and target != nobody

  claim address == to
    or (heap.forwarding.covers(address) and heap.forwarding.destination_of(address) == to)

  what_is_reachable_is_intact(heap, root, fields)
  prove heap.state().is_linked(id) and heap.state().is_placed(target)
}

// One dispatcher writes to an incident. The collector then does any amount of work, in steps of
// both kinds, before and after something else is allocated. Another dispatcher reads the incident.
internal fn no_write_is_lost(
  edit heap: Heap,
  desks: (Root, Root),
  field: Size,
  value: Int,
  budgets: (Size, Size),
  limit: Size,
  size: Size,
) -> Int? {
  proved require heap.is_sound() and heap.held_by(desks.0) == heap.held_by(desks.1)
  claim result == if (old heap).held_by(desks.0) == nobody { none } else { some(value) }

  spec id = heap.held_by(desks.0)
  mine = try heap.load_root(desks.0)
  proof a_ref_is_in_hand(heap, mine, id)
  heap.set_value(mine, field, value)
  _ = heap.step(budgets.0)
  _ = heap.allocate(0, size) catch _ {}
  _ = heap.paced_step(limit)
  _ = heap.step(budgets.1)
  yours = try heap.load_root(desks.1)
  proof a_ref_is_in_hand(heap, yours, id)
  heap.value(yours, field)
}

// A dispatcher copies an incident, and writes a value of one of the two. The other still has the
// value that the original had.
internal fn a_copy_has_its_own_values(
  edit heap: Heap,
  original: Ref,
  writes_copy: Bool,
  fields: (Size, Size),
  value: Int,
) -> Bool {
  proved require heap.is_sound() and heap.is_in_hand(original)
  claim result

  spec id = heap.id_of(original)
  before = heap.value(original, fields.0)
  copied = heap.allocate_copy(original) catch _ { return heap.value(original, fields.0) == before }

  spec copy_id = heap.model.objects.size - 1
  proof a_ref_is_in_hand(heap, original, id)
  proof a_ref_is_in_hand(heap, copied, copy_id)
  (written, other) = if writes_copy { (copied, original) } else { (original, copied) }
  heap.set_value(written, fields.1, value)
  proof a_ref_is_in_hand(heap, other, if writes_copy { id } else { copy_id })
  heap.value(other, fields.0) == before
}

// The same goes for references. The other's still leads to the very object that the original's did.
internal fn a_copy_has_its_own_references(
  edit heap: Heap,
  original: Ref,
  writes_copy: Bool,
  fields: (Size, Size),
  target: Ref?,
) -> Ref? fails AllocationError {
  proved require heap.is_sound() and heap.is_in_hand(original) and heap.is_in_hand(target)
  spec id = (old heap).id_of(original)
  claim if succeeds { heap.holds(result, (old heap.model).reference(id, fields.0)) }

  spec target_id = heap.id_of(target)
  copied = heap.allocate_copy(original)
  spec copy_id = heap.model.objects.size - 1
  proof a_ref_is_in_hand(heap, original, id)
  proof a_ref_is_in_hand(heap, copied, copy_id)
  proof a_ref_is_in_hand(heap, target, target_id)
  (written, other) = if writes_copy { (copied, original) } else { (original, copied) }
  heap.store(written, fields.1, target)
  heap.load(other, fields.0)
}

// A copy is refused just when a blank object of its size would be, and otherwise takes that one's
// place.
internal fn a_copy_fits_as_a_new_object_does(edit a: Heap, edit b: Heap, original: Ref) -> Bool {
  proved require identical(a, b)
  claim result

  copied: Ref? = a.allocate_copy(original) catch _ { none }
  blank: Ref? = b.allocate(b.reference_count(original), b.value_count(original)) catch _ { none }
  copied == blank
}

// Whatever the trails and the scout hold, a load returns the same Ref, even in a heap that isn't
// sound.
internal fn hints_change_no_load(edit a: Heap, edit b: Heap, object: Ref, field: Size) -> Bool {
  proved require a.state() == b.state() and a.turn == b.turn
  claim result

  a.load(object, field) == b.load(object, field)
}

// A load always succeeds, however full the heap is, unless one of its counts has reached 2^63.

spec fn Heap.can_count(self) -> Bool {
  max(@totals.repairs, max(@totals.forwarded_by_loads, @totals.moved_by_loads)) < Int.max_value()
}

internal fn a_field_always_loads(edit heap: Heap, object: Ref, field: Size) -> Ref? {
  proved require heap.is_sound() and heap.is_in_hand(object) and heap.can_count()
  proved require field < heap.model.object(heap.id_of(object)).references.size
  claim never panics
  claim terminates

  spec state = heap.state()
  spec id = heap.id_of(object)
  proof reading_a_header(state, id)
  proof reading_a_reference(state, id, field)
  spec word = heap.words[object.address + 1 + field]
  prove word == state.word(state.place(id).at + 1 + field)
  proof preparing_a_repair(state, word, state.model.reference(id, field))
  prove tags.needs_repair(word, heap.bad_mask) == not state.is_good(word)
  proof if not state.is_good(word) {
    forwarding.every_word_has_a_page(heap.forwarding, address_in(word))
  }

  heap.load(object, field)
}

internal fn a_root_always_loads(edit heap: Heap, root: Root) -> Ref? {
  proved require heap.is_sound() and heap.has_root(root) and heap.can_count()
  claim never panics
  claim terminates

  spec state = heap.state()
  proof {
    reading_a_root(state, heap.roots.find(root))
    preparing_a_repair(state, state.roots[heap.roots.find(root)], heap.held_by(root))
  }

  heap.load_root(root)
}

proof fn preparing_a_repair(state: State, word: Int, id: Int) {
  spec place = state.place(id)
  spec address = address_in(word)

  require state.is_consistent() and state.is_read_right(word, id)

  claim state.is_good(word)
    or (0 <= address < state.words.size
      and 0 <= place.to
      and place.size > 0
      and place.to + place.size <= state.words.size
      and place.to == state.final_address(word)
      and (not state.needs_move(word)
        or (state.size_at(address) == place.size and address + place.size <= state.words.size)))

  if not state.is_good(word) {
    following_a_word(state, word, id)
    reading_a_header(state, id)
    if place.at != place.to { finding_its_room(state, id) }
  }
}
