// What it means for a heap to be sound. Only proofs use this, so none of it is ever built.
//
// The model is the heap as dispatchers think of it: a list of objects that never move and are never
// freed, and that refer to each other by number. A heap is sound if it holds exactly one faithful
// copy of each object that the model's roots can reach.

part of healheap

// The number in an empty field or root.
const nobody = -1

// No list in Stet has more items than this, so no heap has more words.
const most_heap_words = 1 << 48

spec data Object { references: [Int], values: [Int] }

// Its roots are in the order of the heap's.
spec data Model { objects: [Object], roots: [Int] }

// Where one of the model's objects is in the heap.
spec data Place {
  // This turns false when a marking ends without having reached the object.
  is_kept: Bool,
  size: Int,
  at: Int,
  // Where it's going. That's `at`, unless it's waiting to be moved.
  to: Int,
  // The address in its stale references, or -1 if it's too new to have any.
  was: Int,
}

// All that soundness depends on. That leaves out the trails and the scout, so everything that's
// proved of a sound heap holds whatever is in those.
spec data State {
  model: Model,
  places: [Place],
  words: [Int],
  roots: [Int],
  pages: Pages,
  new_objects: Region,
  survivors: Region,
  forwarding: Forwarding,
  phase: Phase,
  cycles: Int,
  good_color: Color,
  stale_color: Color,
  marks: [u64],
  unscanned: [Int],
  scanning: Int,
  // How far the last pass of selection has got.
  next_page: Int,
  pages_emptied: Int,
  next_offset: Int,
}

spec fn Heap.state(self) -> State {
  State {
    model: @model,
    places: @places,
    words: @words,
    roots: @roots.words,
    pages: @pages,
    new_objects: @new_objects,
    survivors: @survivors,
    forwarding: @forwarding,
    phase: @phase,
    cycles: @totals.cycles,
    good_color: @good_color,
    stale_color: @stale_color,
    marks: @marks,
    unscanned: @unscanned,
    scanning: @scanning,
    next_page: if @is_last_pass { @next_page } else { 0 },
    pages_emptied: @pages_emptied,
    next_offset: @next_offset,
  }
}

// This holds between any two calls of the heap.
spec fn Heap.is_sound(self) -> Bool {
  @state().is_consistent() and @scanning == -1 and @state().has_traced_roots()
}

// Whether a Ref is in date, and is for the model's object `id`.
spec fn Heap.holds(self, object: Ref?, id: Int) -> Bool {
  ref = object else return id == nobody
  ref.turn == @turn and @state().is_ready(id) and @state().place(id).at == ref.address
}

// The number of the object that a Ref is for.
spec fn Heap.id_of(self, object: Ref?) -> Int {
  ref = object else return nobody
  @state().id_at(ref.address)
}

// Every Ref that this heap has returned is in hand, until the collector is next called.
spec fn Heap.is_in_hand(self, object: Ref?) -> Bool { @holds(object, @id_of(object)) }

// The number of the object that a Root holds.
spec fn Heap.held_by(self, root: Root) -> Int { @state().root(@roots.find(root)) }

// Whether a Root has been added, and not removed. An empty one holds nobody, as a removed one does.
spec fn Heap.has_root(self, root: Root) -> Bool { @roots.find(root) >= 0 }

spec fn Heap.keeps_root(self, before: Heap, root: Root) -> Bool {
  @has_root(root) == before.has_root(root) and @held_by(root) == before.held_by(root)
}

spec fn Heap.has_roots_of(self, before: Heap) -> Bool {
  every root: Root { @keeps_root(before, root) }
}

spec fn Heap.has_other_roots_of(self, before: Heap, changed: Root) -> Bool {
  every root: Root { root == changed or @keeps_root(before, root) }
}

// Whether the heap is sound, and each Ref that was in hand is still for the same object.
spec fn Heap.follows(self, before: Heap) -> Bool {
  @is_sound() and @turn == before.turn and @state().keeps_hold(before.state())
}

// What every call of the collector promises: the model is as it was, a sound heap is still sound,
// and each Ref has expired.
spec fn Heap.is_tidied_from(self, before: Heap) -> Bool {
  @model == before.model
    and @has_roots_of(before)
    and (@is_sound() or not before.is_sound())
    and @turn > before.turn
}

spec fn State.keeps_hold(self, before: State) -> Bool {
  every id in 0..before.places.size {
    not before.is_ready(id) or (@is_ready(id) and @place(id).at == before.place(id).at)
  }
}

// What each operation does to the model.

spec fn Model.with_blank(self, references: Int, values: Int) -> Model {
  blank = Object {
    references: range_list(0, references).map(_ => nobody),
    values: range_list(0, values).map(_ => 0),
  }

  Model { ..self, objects: @objects + [blank] }
}

spec fn Model.with_copy(self, id: Int) -> Model {
  Model { ..self, objects: @objects + [@object(id)] }
}

spec fn Model.with_value(self, id: Int, field: Int, value: Int) -> Model {
  object = @objects.get(id) else return self
  if not (0 <= field < object.values.size) { return self }
  values = object.values.with_item_at(field, value)
  Model { ..self, objects: @objects.with_item_at(id, Object { ..object, values }) }
}

spec fn Model.with_reference(self, id: Int, field: Int, target: Int) -> Model {
  object = @objects.get(id) else return self
  if not (0 <= field < object.references.size) { return self }
  references = object.references.with_item_at(field, target)
  Model { ..self, objects: @objects.with_item_at(id, Object { ..object, references }) }
}

spec fn Model.with_root(self, position: Int, target: Int) -> Model {
  if not (0 <= position < @roots.size) { return self }
  Model { ..self, roots: @roots.with_item_at(position, target) }
}

spec fn State.marks_only_roots_since(self, before: State) -> Bool {
  only_roots_are_marked(before.marks, @marks, @roots)
    and @unscanned.size <= before.unscanned.size + @roots.size
}

spec fn only_roots_are_marked(before: [u64], after: [u64], roots: [Int]) -> Bool {
  every word in 0..after.size * bitmap.block_size {
    is_set(after, word) == is_set(before, word)
      or (is_set(after, word) and any root in roots { address_in(root) == word })
  }
}

// This holds in the middle of a pause or a scan too.
spec fn State.is_consistent(self) -> Bool {
  opaque

  @has_shape()
    and @has_phase()
    and @has_room()
    and (every id in 0..@places.size { @is_placed(id) })
    and (every id in 0..@places.size { @is_stored(id) })
    and (every id in 0..@places.size { @is_linked(id) })
    and (every id in 0..@places.size { @is_tracked(id) })
    and @has_one_copy_each()
    and (every position, word in @roots { @refers(word, @root(position)) })
    and @has_no_stray_marks()
}

spec fn State.has_shape(self) -> Bool {
  @words.size <= most_heap_words
    and @words.size == @start(@pages.count)
    and @marks.size * bitmap.block_size == @words.size
    and @forwarding.page_count() == @pages.count
    and @forwarding.words_each() == @pages.words_each
    and @places.size == @model.objects.size
    and @roots.size == @model.roots.size
}

spec fn State.has_phase(self) -> Bool {
  this_cycle = marking_color(@cycles)
  (@good_color == if @phase is :idle | :relocating { :remapped } else { this_cycle })
    and (@stale_color
      == if @phase is :relocating { this_cycle } else { marking_color(@cycles + 1) })
    and (@phase is :marking or (@unscanned.is_empty() and @scanning == -1))
    and (@phase is not :selecting or 0 <= @next_page <= @pages.count)
    and (@phase is not :relocating
      or (@pages_emptied >= 0
        and @next_offset >= 0
        and @next_offset <= @pages.words_each
        and @next_offset % bitmap.block_size == 0))
}

spec fn marking_color(cycles: Int) -> Color {
  if cycles % 2 == 0 { :marked_even } else { :marked_odd }
}

// Reading words. These share no code with the readers in parts/, and so are a check on them.

// A reference is an address above a bit for each color.
const color_count = 3
const color_span = 1 << color_count
const all_color_bits = color_span - 1

// Every reference is below this, so it fits in the Int that the code tests the bits of.
const reference_limit = most_heap_words * color_span

spec fn address_in(word: Int) -> Int { word >> color_count }

spec fn color_in(word: Int) -> Int { word % color_span }

spec fn State.is_good(self, word: Int) -> Bool {
  word == tags.null or color_in(word) == @good_color.bit
}

spec fn State.fails_bit_test(self, word: Int) -> Bool {
  word & (all_color_bits ^ @good_color.bit) != 0
}

// Whether a reference has the address that its object had before the last relocation.
spec fn State.is_stale(self, word: Int) -> Bool {
  word & @stale_color.bit != 0 and @forwarding.covers(address_in(word))
}

// Where a reference's object is, or will be once it has moved.
spec fn State.final_address(self, word: Int) -> Int {
  if @is_stale(word) { @forwarding.destination_of(address_in(word)) } else { address_in(word) }
}

// Whether a load of a reference has to move its object first.
spec fn State.needs_move(self, word: Int) -> Bool {
  @is_stale(word) and @phase is :relocating and is_set(@marks, address_in(word))
}

// A header has its object's size in its upper half, and the number of references in its lower half.
const half_word_bits = 32
const lower_half = (1 << half_word_bits) - 1

spec fn State.size_at(self, address: Int) -> Int { @word(address) >> half_word_bits }

spec fn State.reference_count_at(self, address: Int) -> Int { @word(address) & lower_half }

// Pages. One that's in use is undecided, being emptied or settled.

// Marking covers it, and selection hasn't decided what to do with it.
spec fn State.is_undecided(self, page: Int) -> Bool {
  @pages.is_old(page)
    and (@phase is :marking | :releasing or (@phase is :selecting and page >= @next_page))
}

spec fn State.is_emptying(self, page: Int) -> Bool {
  (@phase is :selecting and @forwarding.rank_of(page) >= 0)
    or (@phase is :relocating and @forwarding.rank_of(page) >= @pages_emptied)
}

// This cycle won't free it.
spec fn State.is_settled(self, page: Int) -> Bool {
  @pages.is_in_use(page) and not @is_undecided(page) and not @is_emptying(page)
}

spec fn State.has_room(self) -> Bool {
  (every page in 0..@pages.count {
    not @is_emptying(page) or (@pages.is_in_use(page) and not @is_undecided(page))
  })
    and @is_open(@new_objects)
    and @is_open(@survivors)
    and is_outside(@new_objects, @survivors.next, @survivors.end - @survivors.next)
}

spec fn State.is_open(self, region: Region) -> Bool {
  region.next == region.end
    or (@is_settled(@page(region.next)) and @fits(region.next, region.end - region.next))
}

spec fn State.fits(self, at: Int, size: Int) -> Bool {
  size > 0 and at >= 0 and at + size <= @start(@page(at)) + @pages.words_each
}

spec fn is_outside(region: Region, at: Int, size: Int) -> Bool {
  region.next == region.end or size == 0 or at + size <= region.next or region.end <= at
}

spec fn State.is_taken(self, at: Int, size: Int) -> Bool {
  @fits(at, size) and is_outside(@new_objects, at, size) and is_outside(@survivors, at, size)
}

// Room that has just been carved, and is nobody's yet.
spec fn State.is_vacant(self, at: Int, size: Int) -> Bool {
  @is_taken(at, size)
    and @is_settled(@page(at))
    and every id in 0..@places.size { @place(id).avoids(at, size) }
}

// Objects. Each of these is true of one that's no longer kept.

// Its room can't be handed out, and the tables lead from its stale references to where it's going.
spec fn State.is_placed(self, id: Int) -> Bool {
  Place { is_kept, size, at, to, was } = @place(id)
  if not is_kept { return true }
  @is_taken(at, size)
    and @is_taken(to, size)
    and @pages.is_in_use(@page(at))
    and (at != to) == @is_emptying(@page(at))
    and (at == to or (@is_settled(@page(to)) and was == at))
    and (@phase is not :releasing | :selecting or was == at)
    and -1 <= was < @words.size
    and (was == -1 or @phase is :releasing or @forwarding.destination_of(was) == to)
}

// Its header and values are the model's.
spec fn State.is_stored(self, id: Int) -> Bool {
  Place { is_kept, size, at, .. } = @place(id)
  Object { references, values } = @object(id)
  if not is_kept { return true }
  size == 1 + references.size + values.size
    and @word(at) == header.packed(references.size, size)
    and every field, value in values { @word(at + 1 + references.size + field) == value }
}

// Each of its references leads to the object that the model's does, which is kept too.
spec fn State.is_linked(self, id: Int) -> Bool {
  Place { is_kept, at, .. } = @place(id)
  not is_kept
    or every field, target in @object(id).references { @refers(@word(at + 1 + field), target) }
}

spec fn State.refers(self, word: Int, id: Int) -> Bool {
  if id == nobody { return word == tags.null }
  Place { is_kept, at, was, .. } = @place(id)
  if word == tags.word_for(at, @good_color) { return @is_ready(id) }
  predates_move = was >= 0 and word == tags.word_for(was, @stale_color)
  is_kept and match @phase {
    :marking => @is_undecided(@page(at)) and (predates_move or word == tags.word_for(at, :remapped))
    :releasing | :selecting => false
    :relocating | :idle => predates_move
  }
}

// A dispatcher may have it in hand, since this cycle will neither miss it nor move it from under
// them.
spec fn State.is_ready(self, id: Int) -> Bool {
  Place { is_kept, at, to, .. } = @place(id)
  is_kept and match @phase {
    :marking => is_set(@marks, at) or not @is_undecided(@page(at))
    :relocating => at == to
    else => true
  }
}

spec fn State.has_one_copy_each(self) -> Bool {
  every id in 0..@places.size {
    every other in 0..@places.size { id == other or are_apart(@place(id), @place(other)) }
  }
}

spec fn are_apart(a: Place, b: Place) -> Bool {
  not a.is_kept or (b.avoids(a.at, a.size) and b.avoids(a.to, a.size))
}

spec fn Place.avoids(self, start: Int, size: Int) -> Bool {
  not @is_kept
    or ((@at + @size <= start or start + size <= @at)
      and (@to + @size <= start or start + size <= @to))
}

spec fn new_place(at: Int, size: Int, phase: Phase) -> Place {
  was = if phase is :releasing | :selecting { at } else { -1 }
  Place { is_kept: true, size, at, to: at, was }
}

spec fn State.places_with(self, id: Int, place: Place) -> [Place] {
  if 0 <= id < @places.size { @places.with_item_at(id, place) } else { @places }
}

// Only what marking has reached is kept, along with what's too new for it.
spec fn State.places_once_marked(self) -> [Place] {
  @places.map(place => {
    is_reached = is_set(@marks, place.at) or not @is_undecided(@page(place.at))
    Place { ..place, is_kept: place.is_kept and is_reached, was: place.at }
  })
}

// The objects of a page that has just been given a table are to go where that says.
spec fn State.places_once_chosen(self, page: Int) -> [Place] {
  @places.map(place => {
    if @page(place.at) == page {
      Place { ..place, to: @forwarding.destination_of(place.at) }
    } else {
      place
    }
  })
}

// Marks.

// Once marking has scanned it, its references are good, and its words stay marked until its page
// is settled or it has moved.
spec fn State.is_tracked(self, id: Int) -> Bool {
  Place { is_kept, size, at, to, was } = @place(id)
  if not is_kept { return true }
  if @phase is :marking and (not @is_ready(id) or @unscanned.has(at)) { return true }
  (@phase is not :marking
      or at == @scanning
      or @are_good(at + 1, at + 1 + @object(id).references.size))
    and (@is_settled(@page(at)) or every word in at..at + size { is_set(@marks, word) })
    and (@phase is not :relocating or at != to or not is_set(@marks, was))
}

spec fn State.are_good(self, start: Int, end: Int) -> Bool {
  every position in start..end { @is_good(@word(position)) }
}

spec fn State.has_traced_roots(self) -> Bool {
  @phase is not :marking or every word in @roots { @is_good(word) }
}

spec fn State.has_no_stray_marks(self) -> Bool {
  (every word in 0..@words.size { not is_set(@marks, word) or @is_part_of_marked_object(word) })
    and (every address in @unscanned { @is_marked_object(address) })
    and (@phase is not :relocating or every word in 0..@words.size {
      not is_set(@marks, word)
        or @forwarding.rank_of(@page(word)) != @pages_emptied
        or word >= @start(@page(word)) + @next_offset
    })
}

spec fn State.is_part_of_marked_object(self, word: Int) -> Bool {
  (@is_undecided(@page(word)) or @is_emptying(@page(word))) and any id in 0..@places.size {
    Place { is_kept, size, at, .. } = @place(id)
    is_kept and at <= word < at + size and is_set(@marks, at)
  }
}

spec fn State.is_marked_object(self, address: Int) -> Bool {
  is_set(@marks, address) and any id in 0..@places.size { @is_at(id, address) }
}

spec fn State.id_at(self, address: Int) -> Int {
  @places.find_where(place => place.is_kept and place.at == address) else nobody
}

// The number of the object that a word refers to.
spec fn State.referent(self, word: Int) -> Int {
  opaque

  range_list(0, @places.size).find_where(id => @refers(word, id)) else nobody
}

spec fn State.is_at(self, id: Int, address: Int) -> Bool {
  @place(id).is_kept and @place(id).at == address
}

// These have an answer for any number.

spec fn State.place(self, id: Int) -> Place {
  @places.get(id) else Place { is_kept: false, size: 0, at: -1, to: -1, was: -1 }
}

spec fn State.object(self, id: Int) -> Object { @model.object(id) }

spec fn Model.object(self, id: Int) -> Object {
  @objects.get(id) else Object { references: [], values: [] }
}

spec fn Model.reference(self, id: Int, field: Int) -> Int {
  @object(id).references.get(field) else nobody
}

spec fn State.root(self, position: Int) -> Int { @model.roots.get(position) else nobody }

spec fn State.word(self, at: Int) -> Int { @words.get(at) else 0 }

spec fn State.page(self, address: Int) -> Int { page_of(address, @pages.words_each) }

spec fn State.start(self, page: Int) -> Int { page_start(page, @pages.words_each) }
