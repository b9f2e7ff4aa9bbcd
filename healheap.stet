// A simulated heap whose collector moves objects in small steps between its users' operations.

pub module

part collector
part relocation
part model
part proofs/room
part proofs/operations
part proofs/loads
part proofs/marking, proofs/copying
part proofs/selection, proofs/evacuation, proofs/promises

import ./parts/bitmap { count_between, is_set }
import ./parts/forwarding { Forwarding, Jump }
import ./parts/header
import ./parts/memory
import ./parts/pacer { Pacer }
import ./parts/pages { Pages, Region, page_of, page_start }
import ./parts/policy { Density, Policy, Starter }
import ./parts/roots { Roots }
import ./parts/scout { Scout, Terrain }
import ./parts/tags { Address, Color }
import ./parts/trails { Trails }

pub type PageCount = Size where it > policy.least_reserve
pub type PageWords = pages.PageWords

// An object that an operation has in hand. Until they expire, two Refs are equal if they're for the
// same object.
//
// The collector doesn't know about Refs, so they all expire when it's next called. That happens
// even if it moves nothing, so that a mistake shows the first time. Keep a Root instead.
pub type Ref { address: Address, turn: Int }

Ref is Equal

// A reference field outside the heap. It keeps its object alive until it's removed.
pub type Root = roots.Root

pub type AllocationError = out_of_memory | larger_than_a_page

AllocationError is Shown {
  fn text(self) -> Text {
    match self {
      :out_of_memory => "the heap has no room until more garbage is collected"
      :larger_than_a_page => "the object and its header don't fit in the heap's page_words"
    }
  }
}

// A cycle marks what's live, releases the last cycle's forwarding tables, selects the pages to
// empty and relocates their objects.
pub type Phase = idle | marking | releasing | selecting | relocating

// What the collector has done since the heap was made.
pub data Totals {
  cycles: Int = 0,
  // The loads that failed the bit test, and so rewrote their field or root.
  repairs: Int = 0,
  // The repairs that found a stale reference, and gave it a new address.
  forwarded_by_loads: Int = 0,
  // The stale references that no load had met when the next cycle's marking did.
  forwarded_by_marking: Int = 0,
  // The objects that were moved.
  moved_by_loads: Int = 0,
  moved_by_steps: Int = 0,
  pages_freed: Int = 0,
}

pub data Report {
  phase: Phase,
  free_pages: Int,
  tables_held: Int,
  // The size, with their headers, of the objects that the latest finished cycle's marking reached.
  live_words: Int,
  // The allocations that have failed with `:out_of_memory`.
  refusals: Int,
  totals: Totals,
}

// It's unique because a copy made by accident would be a second copy of every object.
pub unique type Heap {
  words: List<Int>,
  pages: Pages,
  roots: Roots = Roots(),
  new_objects: Region = Region {},
  // The room that's left on the last page that objects were sent to.
  survivors: Region = Region {},
  forwarding: Forwarding,
  trails: Trails,
  good_color: Color = :remapped,
  // The color that references had when the last relocation began. Only those can be stale.
  stale_color: Color = :marked_odd,
  bad_mask: Int = tags.bad_mask_for(:remapped),
  // Counts the calls of the collector, to tell which Refs have expired.
  turn: Int = 0,
  phase: Phase = :idle,
  policy: Policy,
  pacer: Pacer = Pacer(),
  refusals: Int = 0,
  // Has a bit for each word, which marking sets if the word is part of a live object.
  marks: List<u64>,
  // The addresses of the marked objects whose references haven't been followed yet.
  unscanned: List<Int>,
  scout: Scout = Scout(),
  // The size of the objects that this cycle has scanned, and of those that the last one did.
  scanned_words: Int = 0,
  live_words: Int = 0,
  // The page that `survivors` was on when this cycle began, until selection has looked at it.
  unfilled_page: Int? = none,
  // The most live words that a page may have for this pass of selection to empty it.
  pass_limit: Int = 0,
  is_last_pass: Bool = true,
  // How far the pass has got, and how many free pages selection has taken.
  next_page: Int = 0,
  survivor_pages: Int = 0,
  // How far relocation has got through the pages that have tables, and through the next of them.
  pages_emptied: Int = 0,
  next_offset: Int = 0,
  totals: Totals = Totals {},
  // The rest is only for proofs, and takes no time or memory. See model.stet.
  model: ProofOnly<Model> = proof_only(Model { objects: [], roots: [] }),
  places: ProofOnly<List<Place>> = proof_only([]),
  // The address of the object that marking is in the middle of, or -1.
  scanning: ProofOnly<Int> = proof_only(-1),
}
  claim @bad_mask == tags.bad_mask_for(@good_color)
  claim @words.size == page_start(@pages.count, @pages.words_each)
  claim @marks.size * bitmap.block_size == @words.size
  claim @forwarding.page_count() == @pages.count and @forwarding.words_each() == @pages.words_each
  claim policy.least_reserve <= @policy.reserve <= policy.full_reserve(@pages.count)
  claim @turn >= 0
  // A heap only recovers after a refusal, and never while the collector is quiet or waiting.
  claim if @policy.is_recovering { @policy.is_cycle_due() or @phase is not :idle }
  claim if @policy.is_recovering { @policy.next_cycle is not :waits_until(_) }
  claim every pub method except [allocate, allocate_copy] {
    if @policy.is_recovering { old @policy.is_recovering }
  }
  // These cover any method that's added later. Those that are left out say as much for themselves.
  claim every pub method except [allocate_copy, load, store, set_value, add_root, store_root] {
    if (old self).is_sound() { @is_sound() }
  }
  claim every pub method except [add_root, store_root, remove_root] { @has_roots_of(old self) }
  claim every pub method except [load, load_root] { @totals.repairs == old @totals.repairs }
  claim every pub method except [allocate, allocate_copy] { @refusals == old @refusals }

// Makes an empty heap of `page_count * page_words` words, of 8 bytes each.
pub fn Heap.new(page_count: PageCount, page_words: PageWords = 4096) -> Heap {
  claim result.is_sound() and result.model == Model { objects: [], roots: [] }
  claim not result.policy.is_recovering and result.refusals == 0

  word_count = page_count * page_words
  Heap {
    words: memory.mapped(word_count, 0),
    pages: Pages(page_count, page_words),
    forwarding: Forwarding(page_count, page_words),
    trails: Trails(word_count),
    policy: Policy(page_count),
    marks: memory.mapped(word_count / bitmap.block_size, u64(0)),
    unscanned: memory.room_for(word_count, 0),
  }
}

pub fn Heap.report(self) -> Report {
  claim result.refusals == @refusals

  Report {
    phase: @phase,
    free_pages: @pages.free_count(),
    tables_held: @forwarding.held.size,
    live_words: @live_words,
    refusals: @refusals,
    totals: @totals,
  }
}

// Makes an object whose references are empty and whose values are 0. It takes one more word than
// it has fields. It never runs the collector, so Refs stay good, and a full heap is a failure.
pub inline fn Heap.allocate(edit self, references: Size, values: Size) -> Ref
    fails AllocationError {
  claim @model == if succeeds { (old @model).with_blank(references, values) } else { old @model }
  claim if (old self).is_sound() { @follows(old self) }
  claim if (old self).is_sound() and succeeds { @holds(result, old @model.objects.size) }

  // It's only refused if it's too large, or if no page is free but those that are kept back. That's
  // one, or one in 32 of a large heap's, unless the collector is still at work on a refusal.
  spec is_too_large = 1 + references + values > old @pages.words_each
  spec reserve = if old @pages.count >= 128 { old @pages.count / 32 } else { 1 }
  claim (fails :larger_than_a_page) == is_too_large
  claim @policy.is_recovering == (old @policy.is_recovering or (fails :out_of_memory))
  claim @refusals == old @refusals + Int(fails :out_of_memory)
  claim if fails :out_of_memory {
    @policy.is_cycle_due()
      and old @pages.free_count()
        <= max(reserve, if old @policy.is_recovering { @pages.count / 8 } else { 0 })
  }

  size = 1 + references + values
  if size > @pages.words_each { fail :larger_than_a_page }
  address = @carve_new(size) else @find_room(size)
  if not @is_at_rest() {
    @pacer.count_allocation(size)
    @policy.note_allocation(@turn)
  }

  spec before = @state()
  @words[address] = header.pack(references, size)
  @words[address + 1..address + size].fill(0)
  @model = proof_only(@model.with_blank(references, values))
  @places = proof_only(@places + [new_place(address, size, @phase)])
  proof if before.is_consistent() and before.is_vacant(address, size) {
    adding_an_object(before, @state(), address, references, values)
  }

  // That's where the next objects will go.
  memory.prefetch_run(@words, address + size + memory.line_words, 4 * memory.line_words)
  Ref { address, turn: @turn }
}

// Makes an object that holds just what the original does. The objects that it refers to aren't
// copied, loaded or moved. It takes room as `allocate` does, and so Refs stay good.
pub fn Heap.allocate_copy(edit self, original: Ref) -> Ref fails AllocationError {
  spec id = (old self).id_of(original)
  spec is_valid = (old self).is_sound() and (old self).is_in_hand(original)
  claim @model == if succeeds { (old @model).with_copy(id) } else { old @model }
  claim if is_valid { @follows(old self) }
  claim if is_valid and succeeds {
    @holds(result, old @model.objects.size) and result != original
  }

  // It neither returns nor fails if the Ref has expired.
  claim original.turn == old @turn

  // It counts no repair and moves nothing. If it's refused, it changes no word.
  claim @totals == old @totals
  claim every other, place in old @places { @state().place(other) == place }
  claim if fails { @words == old @words }

  // A refusal is only ever for lack of room, and counts like any other.
  claim if is_valid { never (fails :larger_than_a_page) }
  claim @policy.is_recovering == (old @policy.is_recovering or (fails :out_of_memory))
  claim @refusals == old @refusals + Int(fails :out_of_memory)

  references = @reference_count(original)
  values = @value_count(original)
  proof if is_valid { reading_a_header(@state(), id) }
  object = @allocate(references, values)

  // A stale reference is as good in the copy as in the original, except while marking.
  spec before = @state()
  @words.copy_items(original.address + 1, object.address + 1, references + values)
  @model = proof_only((old @model).with_copy(id))
  proof if is_valid {
    filling_a_copy(before, @state().about_to_scan(object.address), id, old @model.objects.size)
  }

  if @phase is :marking { @scan_copy(object.address, references) }
  object
}

fn Heap.find_room(edit self, size: Size) -> Int fails AllocationError {
  proved require size > 0
  claim if (old self).is_sound() { @follows(old self) }
  claim if (old self).is_sound() and succeeds { @state().is_vacant(result, size) }

  if @pages_to_allocate() == 0 {
    is_kept_back = @policy.keeps_room_beside_survivors(is_selecting: @phase is :selecting)
    if not is_kept_back and @carve_beside_survivors(size) is some(address) { return address }
    @policy.note_refusal(size, @pages)
    @refusals += 1
    fail :out_of_memory
  }

  spec before = @state()
  @new_objects = @pages.open()
  proof if before.is_consistent() { opening_a_page(before, @state(), @new_objects) }
  @policy.note_page_taken(@pages, is_between_cycles: @phase is :idle)
  @carve_new(size) else panic("an object fits in an empty page")
}

fn Heap.pages_to_allocate(self) -> Size { @policy.pages_to_allocate(@pages) }

inline fn Heap.carve_new(edit self, size: Size) -> Int? {
  proved require size > 0
  claim if (old @state()).is_consistent() { @state().has_carved(result, size) }

  spec before = @state()
  address = @new_objects.carve(size)
  proof if before.is_consistent() and address is some(at) { carving(before, @state(), at, size) }
  address
}

fn Heap.carve_beside_survivors(edit self, size: Size) -> Int? {
  proved require size > 0
  claim if (old @state()).is_consistent() { @state().has_carved(result, size) }
  claim (result is none) == (size > old @survivors.end - old @survivors.next)
  claim if result is some(address) {
    address == old @survivors.next and is_carved(@survivors, old @survivors, address, size)
  } else {
    @survivors == old @survivors
  }

  spec before = @state()
  address = @survivors.carve(size)
  proof if before.is_consistent() and address is some(at) { carving(before, @state(), at, size) }
  address
}

// Returns the object that a reference field refers to, or none if it's empty.
pub inline fn Heap.load(edit self, object: Ref, field: Size) -> Ref? {
  // It returns the one copy of the object that the model's field refers to.
  spec id = (old self).id_of(object)
  spec target_id = (old @model).reference(id, field)
  spec is_valid = (old self).is_sound() and (old self).is_in_hand(object)
  claim @model == old @model
  claim if is_valid { @follows(old self) and @holds(result, target_id) }

  // Afterward the field passes the bit test. If it did before, the load changes nothing but what
  // will be prefetched.
  spec at = object.address + 1 + field
  claim not tags.needs_repair(@words[at], @bad_mask) and result == @ref_to(@words[at])
  claim @totals.repairs
    == old @totals.repairs + Int(tags.needs_repair(old @words[at], old @bad_mask))
  claim if not tags.needs_repair(old @words[at], old @bad_mask) {
    identical(Heap { ..self, trails: old @trails }, old self)
  }

  position = @reference_position(object, field)
  is_index = @is_index(object)
  var word = @words[position]
  proof if is_valid { reading_a_reference(@state(), id, field) }
  if tags.needs_repair(word, @bad_mask) {
    word = @repair(word)
    spec before = @state()
    @words[position] = word
    proof if is_valid { healing_a_field(before, @state(), id, field, word) }
  }

  prove if is_valid { @state().keeps_hold(old @state()) }
  prove if is_valid { @follows(old self) }

  target = try @ref_to(word)
  if is_index {
    @trails.enter(@words, position, target.address)
  } else {
    @trails.pass(@words, target.address)
  }

  target
}

pub fn Heap.store(edit self, object: Ref, field: Size, target: Ref?) {
  spec id = (old self).id_of(object)
  spec target_id = (old self).id_of(target)
  spec is_valid =
    (old self).is_sound() and (old self).is_in_hand(object) and (old self).is_in_hand(target)
  claim @model == (old @model).with_reference(id, field, target_id)
  claim if is_valid { @follows(old self) }
  claim not tags.needs_repair(@words[object.address + 1 + field], @bad_mask)

  spec before = @state()
  word = @word_for(target)
  @words[@reference_position(object, field)] = word
  @model = proof_only(@model.with_reference(id, field, target_id))
  proof if is_valid {
    writing_a_reference(before, @state(), id, field, word, target_id)
  }

  if target is some(linked) and not @is_index(object) { @trails.link(@words, linked.address) }
}

pub inline fn Heap.value(self, object: Ref, field: Size) -> Int {
  claim if @is_sound() and @is_in_hand(object) {
    result == @model.object(@id_of(object)).values.get(field)
  }

  @words[@value_position(object, field)]
}

pub inline fn Heap.set_value(edit self, object: Ref, field: Size, value: Int) {
  // The value reads back, and no other word changes.
  claim @value(object, field) == value
  claim every at in 0..@words.size {
    at == @value_position(object, field) or @words[at] == (old @words)[at]
  }

  spec id = (old self).id_of(object)
  claim @model == (old @model).with_value(id, field, value)
  claim if (old self).is_sound() and (old self).is_in_hand(object) { @follows(old self) }

  spec before = @state()
  @words[@value_position(object, field)] = value
  @model = proof_only(@model.with_value(id, field, value))
  proof if (old self).is_sound() and (old self).is_in_hand(object) {
    writing_a_value(before, @state(), id, field, value)
  }
}

pub fn Heap.reference_count(self, object: Ref) -> Int {
  claim if @is_sound() and @is_in_hand(object) {
    result == @model.object(@id_of(object)).references.size
  } by {
    reading_a_header(@state(), @id_of(object))
  }

  header.reference_count(@header_of(object))
}

pub fn Heap.value_count(self, object: Ref) -> Int {
  claim if @is_sound() and @is_in_hand(object) {
    result == @model.object(@id_of(object)).values.size
  } by {
    reading_a_header(@state(), @id_of(object))
  }

  header.value_count(@header_of(object))
}

pub fn Heap.add_root(edit self, target: Ref?) -> Root {
  spec id = (old self).id_of(target)
  spec is_valid = (old self).is_sound() and (old self).is_in_hand(target)
  claim @model.objects == old @model.objects
  claim if is_valid { @follows(old self) }
  claim @has_root(result) and not (old self).has_root(result)
  claim if is_valid {
    @held_by(result) == id and @has_other_roots_of(old self, result)
  }

  spec before = @state()
  root = @roots.add(@word_for(target))
  @model = proof_only(Model { ..@model, roots: @model.roots + [id] })
  proof if is_valid { changing_roots(before, @state()) }
  root
}

pub fn Heap.load_root(edit self, root: Root) -> Ref? {
  spec id = (old self).held_by(root)
  claim @model == old @model
  claim if (old self).is_sound() { @follows(old self) and @holds(result, id) }

  // The bit test is as for a field.
  spec at = (old @roots).find(root)
  claim not tags.needs_repair(@roots.words[at], @bad_mask) and result == @ref_to(@roots.words[at])
  claim @totals.repairs
    == old @totals.repairs + Int(tags.needs_repair(old @roots.words[at], old @bad_mask))
  claim if not tags.needs_repair(old @roots.words[at], old @bad_mask) {
    identical(Heap { ..self, trails: old @trails }, old self)
  }

  @trails.leave()
  position = @roots.position_of(root)
  var word = @roots.words[position]
  proof if (old self).is_sound() { reading_a_root(@state(), position) }
  if tags.needs_repair(word, @bad_mask) {
    word = @repair(word)
    spec before = @state()
    @roots.set(position, word)
    proof if (old self).is_sound() { healing_a_root(before, @state(), position, word) }
  }

  @ref_to(word)
}

pub fn Heap.store_root(edit self, root: Root, target: Ref?) {
  spec id = (old self).id_of(target)
  spec is_valid = (old self).is_sound() and (old self).is_in_hand(target)
  claim @model.objects == old @model.objects
  claim if is_valid { @follows(old self) }
  claim @has_root(root)
  claim if is_valid { @held_by(root) == id and @has_other_roots_of(old self, root) }

  spec before = @state()
  position = @roots.position_of(root)
  @roots.set(position, @word_for(target))
  @model = proof_only(@model.with_root(position, id))
  proof if is_valid { changing_roots(before, @state()) }
}

pub fn Heap.remove_root(edit self, root: Root) {
  claim @model.objects == old @model.objects and not @has_root(root)
  claim if (old self).is_sound() { @follows(old self) and @has_other_roots_of(old self, root) }

  spec before = @state()
  @model = proof_only(Model { ..@model, roots: roots.closed_up(@model.roots, @roots.find(root)) })
  @roots.remove(root)
  proof if before.is_consistent() { changing_roots(before, @state()) }
}

fn Heap.address_of(self, object: Ref) -> Address {
  if object.turn != @turn {
    panic("the Ref has expired, since the collector has been called")
  }

  object.address
}

fn Heap.header_of(self, object: Ref) -> Int { @words[@address_of(object)] }

fn Heap.is_index(self, object: Ref) -> Bool { @reference_count(object) >= trails.index_width }

fn Heap.reference_position(self, object: Ref, field: Size) -> Int {
  if field >= @reference_count(object) { panic("the object has no such reference field") }
  object.address + 1 + field
}

fn Heap.value_position(self, object: Ref, field: Size) -> Int {
  if field >= @value_count(object) { panic("the object has no such value field") }
  object.address + 1 + @reference_count(object) + field
}

fn Heap.ref_to(self, word: Int) -> Ref? {
  if word == tags.null { none } else { Ref { address: tags.address_of(word), turn: @turn } }
}

fn Heap.word_for(self, target: Ref?) -> Int {
  if target is some(object) { tags.tagged(@address_of(object), @good_color) } else { tags.null }
}
