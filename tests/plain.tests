// A second heap that follows all of the same rules, written plainly and with no care for speed.
// comparison.tests checks that the real one gives the same answers, down to each step's work and
// each count in a report. It only checks a rule by having its own version, so to change one, change
// both.

import healheap { AllocationError, Phase, Report, Totals }
import ../parts/bitmap
import ../parts/header
import ../parts/pages { PageWords, Pages, Region }
import ../parts/roots { Root, Roots }

table Color   | bit: Int {
  marked_even | 0b001
  marked_odd  | 0b010
  remapped    | 0b100
}

fn tagged(address: Int, color: Color) -> Int { (address << 3) | color.bit }

fn untagged(word: Int) -> Int { word >> 3 }

fn Heap.needs_repair(self, word: Int) -> Bool { (word & 0b111 & ~@good_color.bit) != 0 }

pub type Ref { address: Int, turn: Int }

Ref is Equal

pub unique type Heap {
  words: List<Int>,
  pages: Pages,
  roots: Roots = Roots(),
  new_objects: Region = Region {},
  survivors: Region = Region {},
  forwarding: Forwarding,
  good_color: Color = :remapped,
  stale_color: Color = :marked_odd,
  turn: Int = 0,
  phase: Phase = :idle,
  // The pages of the reserve that the last cycle gave to dispatchers.
  pages_given_up: Int = 0,
  due_at_free_pages: Int,
  is_cycle_due: Bool = false,
  // The turn in which the last wait began, until a refusal or a cycle ends it.
  waiting_since: Int? = none,
  waits_run_out: Int = 0,
  // Counted from the last refusal, until the collector is at rest.
  pages_taken: Int? = none,
  unpaced_words: Int = 0,
  work_wanted: Int = 0,
  cycle_work: Int = 0,
  last_cycle_work: Int = 0,
  has_passed_over_sparse: Bool = false,
  has_passed_over_fuller: Bool = false,
  pages_wanted: Int = 0,
  is_recovering: Bool = false,
  largest_refused: Int = 0,
  refusals: Int = 0,
  marked_words: Int = 0,
  live_words: Int = 0,
  marks: List<u64>,
  unscanned: List<Int> = [],
  unfilled_page: Int? = none,
  // The next is last.
  pages_to_visit: List<Int> = [],
  decided: Set<Int> = Set(),
  pass_eighths: Int = 0,
  is_last_pass: Bool = true,
  survivor_pages: Int = 0,
  pages_emptied: Int = 0,
  next_offset: Int = 0,
  totals: Totals = Totals {},
}

pub fn Heap.new(page_count: Size, page_words: PageWords = 4096) -> Heap {
  word_count = page_count * page_words

  Heap {
    words: List.filled(word_count, 0),
    pages: Pages(page_count, page_words),
    forwarding: Forwarding(page_count, page_words),
    due_at_free_pages: page_count / 2,
    marks: List.filled(word_count / bitmap.block_size, u64(0)),
  }
}

pub fn Heap.report(self) -> Report {
  Report {
    phase: @phase,
    free_pages: @pages.free_count(),
    tables_held: @forwarding.held.size,
    live_words: @live_words,
    refusals: @refusals,
    totals: @totals,
  }
}

pub fn Heap.allocate(edit self, references: Size, values: Size) -> Ref fails AllocationError {
  size = 1 + references + values
  if size > @pages.words_each { fail :larger_than_a_page }
  address = @new_objects.carve(size) else @find_room(size)
  if @is_cycle_due or @phase is not :idle { @unpaced_words += size }
  if @is_waiting() { @is_cycle_due = false }
  @words[address] = header.pack(references, size)
  @words[address + 1..address + size].fill(0)
  Ref { address, turn: @turn }
}

pub fn Heap.allocate_copy(edit self, original: Ref) -> Ref fails AllocationError {
  object = @allocate(@reference_count(original), @value_count(original))
  for field in 0..@value_count(original) { @set_value(object, field, @value(original, field)) }
  totals = @totals
  for field in 0..@reference_count(original) {
    var word = @words[@reference_position(original, field)]
    if @phase is :marking and @needs_repair(word) { word = @trace(word) }
    @words[@reference_position(object, field)] = word
  }

  @totals = totals
  object
}

fn Heap.reserve(self) -> Int {
  if @pages.count >= 128 { @pages.count / 32 - @pages_given_up } else { 1 }
}

fn Heap.pages_to_allocate(self) -> Int {
  kept_back = if @is_recovering and @pages.count >= 8 { @pages.count / 8 } else { @reserve() }
  max(@pages.free_count() - kept_back, 0)
}

fn Heap.find_room(edit self, size: Size) -> Int fails AllocationError {
  if @pages_to_allocate() == 0 {
    may_join_survivors =
      not @is_recovering or (@phase is not :selecting and not @has_passed_over_fuller)
    if may_join_survivors and @survivors.carve(size) is some(address) { return address }
    @is_cycle_due = true
    @is_recovering = true
    @waiting_since = none
    @pages_taken = 0
    @largest_refused = max(@largest_refused, size)
    @refusals += 1
    fail :out_of_memory
  }

  @new_objects = @pages.open()
  @pages_taken = @pages_taken.map(taken => taken + 1)
  if @phase is :idle and @pages.free_count() <= @due_at_free_pages { @is_cycle_due = true }
  @new_objects.carve(size) else panic("an object fits in an empty page")
}

pub fn Heap.load(edit self, object: Ref, field: Size) -> Ref? {
  position = @reference_position(object, field)
  var word = @words[position]
  if @needs_repair(word) {
    word = @repair(word)
    @words[position] = word
  }

  @ref_to(word)
}

pub fn Heap.store(edit self, object: Ref, field: Size, target: Ref?) {
  @words[@reference_position(object, field)] = @word_for(target)
}

pub fn Heap.value(self, object: Ref, field: Size) -> Int { @words[@value_position(object, field)] }

pub fn Heap.set_value(edit self, object: Ref, field: Size, value: Int) {
  @words[@value_position(object, field)] = value
}

pub fn Heap.reference_count(self, object: Ref) -> Int { header.reference_count(@header_of(object)) }

pub fn Heap.value_count(self, object: Ref) -> Int { header.value_count(@header_of(object)) }

pub fn Heap.add_root(edit self, target: Ref?) -> Root { @roots.add(@word_for(target)) }

pub fn Heap.load_root(edit self, root: Root) -> Ref? {
  position = @roots.position_of(root)
  var word = @roots.words[position]
  if @needs_repair(word) {
    word = @repair(word)
    @roots.set(position, word)
  }

  @ref_to(word)
}

pub fn Heap.store_root(edit self, root: Root, target: Ref?) {
  @roots.set(@roots.position_of(root), @word_for(target))
}

pub fn Heap.remove_root(edit self, root: Root) { @roots.remove(root) }

fn Heap.address_of(self, object: Ref) -> Int {
  if object.turn != @turn {
    panic("the Ref has expired, since the collector has been called")
  }

  object.address
}

fn Heap.header_of(self, object: Ref) -> Int { @words[@address_of(object)] }

fn Heap.reference_position(self, object: Ref, field: Size) -> Int {
  if field >= @reference_count(object) { panic("the object has no such reference field") }
  object.address + 1 + field
}

fn Heap.value_position(self, object: Ref, field: Size) -> Int {
  if field >= @value_count(object) { panic("the object has no such value field") }
  object.address + 1 + @reference_count(object) + field
}

fn Heap.ref_to(self, word: Int) -> Ref? {
  if word == 0 { none } else { Ref { address: untagged(word), turn: @turn } }
}

fn Heap.word_for(self, target: Ref?) -> Int {
  if target is some(object) { tagged(@address_of(object), @good_color) } else { 0 }
}

pub fn Heap.start_cycle(edit self) {
  @turn += 1
  if @phase is :idle {
    _ = @pause_to_start_marking()
    @is_cycle_due = @is_recovering
  }
}

fn Heap.is_waiting(self) -> Bool {
  @waiting_since is some(turn) and @turn - turn < 1 << @waits_run_out
}

pub fn Heap.step(edit self, budget: Size) -> Int {
  @turn += 1
  @work_for(budget)
}

fn Heap.work_for(edit self, budget: Size) -> Int {
  var work = 0
  while work < budget {
    if @is_cycle_due and @waiting_since is not none {
      if @is_waiting() { return max(work, 1) }
      @waits_run_out += 1
    }

    piece = match @phase {
      :idle => if @is_cycle_due { @pause_to_start_marking() } else { break }
      :marking => @scan_next_object()
      :releasing => @release_next_table()
      :selecting => @select_next_page()
      :relocating => @evacuate_next_object()
    }

    work += piece
    @cycle_work += piece
  }

  work
}

pub fn Heap.paced_step(edit self, limit: Size) -> Int {
  if @phase is :idle and not @is_cycle_due { return @step(0) }
  words = max(@unpaced_words, 1)
  room = @pages_to_allocate() * @pages.words_each + words
  share = if @pages_wanted > 0 { 16 } else { 8 }
  @work_wanted += words + words * (share * max(@cycle_work, @last_cycle_work) / room)
  @work_wanted = min(@work_wanted, 1 << 56)
  @unpaced_words = 0
  var work = @step(min(limit, max(@work_wanted - @cycle_work, 1)))
  if @pages_to_allocate() == 0 { work += @work_for(max(limit - work, 0)) }
  work
}

pub fn Heap.collect(edit self) {
  @is_cycle_due = true
  @finish_cycle()
  loop {
    _ = @pause_to_start_marking()
    @finish_cycle()
    if not @has_passed_over_sparse and not @has_passed_over_fuller { return }
  }
}

fn Heap.finish_cycle(edit self) {
  while @phase is not :idle { _ = @step(1) }
}

fn Heap.repair(edit self, word: Int) -> Int {
  @totals.repairs += 1
  var address = untagged(word)
  if @forwarded(word) is some(new_address) {
    if @phase is :relocating and bitmap.has(@marks, address) {
      @totals.moved_by_loads += 1
      _ = @move_object(address)
    }

    @totals.forwarded_by_loads += 1
    address = new_address
  }

  if @phase is :marking { @mark(address) }
  tagged(address, @good_color)
}

fn Heap.forwarded(self, word: Int) -> Int? {
  if (word & @stale_color.bit) == 0 { return none }
  @forwarding.new_address(untagged(word))
}

fn Heap.pause_to_start_marking(edit self) -> Int {
  @phase = :marking
  @is_cycle_due = false
  @waiting_since = none
  @largest_refused = 0
  @good_color = if @totals.cycles % 2 == 0 { :marked_even } else { :marked_odd }

  @pages.begin_cycle()
  @unfilled_page = if @survivors.room() > 0 { @survivors.end / @pages.words_each - 1 } else { none }
  @new_objects = Region {}
  @survivors = Region {}
  for position in 0..@roots.words.size {
    word = @roots.words[position]
    if @needs_repair(word) { @roots.set(position, @trace(word)) }
  }

  1 + @roots.words.size
}

fn Heap.trace(edit self, word: Int) -> Int {
  var address = untagged(word)
  if @forwarded(word) is some(new_address) {
    @totals.forwarded_by_marking += 1
    address = new_address
  }

  @mark(address)
  tagged(address, @good_color)
}

fn Heap.mark(edit self, address: Int) {
  if bitmap.has(@marks, address) { return }
  bitmap.set(edit @marks, address)
  @unscanned.push(address)
}

fn Heap.scan_next_object(edit self) -> Int {
  address = @unscanned.pop() else {
    @phase = :releasing
    @marked_words = bitmap.count(@marks)
    return 1
  }

  head = @words[address]
  bitmap.set_run(edit @marks, address, header.object_size(head))
  for position in address + 1..address + 1 + header.reference_count(head) {
    word = @words[position]
    if @needs_repair(word) { @words[position] = @trace(word) }
  }

  1 + header.reference_count(head) + header.object_size(head) / bitmap.block_size
}

fn Heap.release_next_table(edit self) -> Int {
  if @forwarding.release_table() { return 1 }
  @phase = :selecting
  @survivor_pages = 0
  @has_passed_over_sparse = false
  @has_passed_over_fuller = false
  is_short = @pages_wanted > 0 or 8 * (@pages.free_count() - @reserve()) <= @pages.count
  if @pages.count > 2 and is_short { @pages_wanted = @reserve() + (@pages.count + 3) / 4 }
  if @pages.count > 2 and @pages_taken is some(taken) and taken < @pages.count {
    @pages_wanted = @pages.count
  }

  @decided.clear()
  @plan_pass(eighths: 4, is_last: @pages_wanted == 0)
  if @pages_wanted > 0 and @unfilled_page is some(page) { @pages_to_visit.push(page) }
  1
}

fn Heap.plan_pass(edit self, eighths: Int, is_last: Bool) {
  @pass_eighths = eighths
  @is_last_pass = is_last
  @pages_to_visit = List.filled_by(@pages.count, page => page).reversed()
}

fn Heap.end_cycle(edit self) {
  free = @pages.free_count()
  @phase = :idle
  @totals.cycles += 1
  @live_words = @marked_words
  @last_cycle_work = replace(edit @cycle_work, 0)
  @unpaced_words = 0
  @work_wanted = 0
  @pages_given_up = 0
  @due_at_free_pages = (free + if free < @pages.count / 4 { @reserve() - 1 } else { 0 }) / 2
  @has_passed_over_fuller = @has_passed_over_fuller and free < @pages_wanted
  is_still_full = @has_passed_over_fuller and (free < 2 or free < @pages.count / 8)
  @is_recovering = @is_recovering and (@has_passed_over_sparse or is_still_full)
  if @has_passed_over_sparse or @has_passed_over_fuller {
    @is_cycle_due = true
    return
  }

  @pages_wanted = 0
  is_half_live = 2 * @live_words <= (@pages.count - 2) * @pages.words_each
  while is_half_live and @pages_to_allocate() == 0 and @reserve() > 1 { @pages_given_up += 1 }
  if not @is_cycle_due {
    @pages_taken = none
    @waits_run_out = 0
  }

  if @largest_refused == 0 or @pages_to_allocate() > 1 { return }
  @due_at_free_pages = 0
  fits = [@new_objects, @survivors].any(region => region.next + @largest_refused <= region.end)
  if fits or @pages_to_allocate() == 1 { @waiting_since = @turn }
}

fn Heap.select_next_page(edit self) -> Int {
  if @pages_to_visit.pop() is some(page) { return @visit(page) }
  if @is_last_pass { return @pause_to_start_relocating() }
  has_enough = @pages.free_count() + @forwarding.held.size >= @pages_wanted
  if has_enough or @has_passed_over_sparse or @has_passed_over_fuller {
    @plan_pass(@pass_eighths, is_last: true)
  } else {
    @plan_pass(@pass_eighths + 1, is_last: @pass_eighths == 6)
  }

  1
}

fn Heap.visit(edit self, page: Int) -> Int {
  if not @pages.predates_cycle(page) or @decided.has(page) { return 1 }
  first = @pages.start_of(page) / bitmap.block_size
  end = @pages.start_of(page + 1) / bitmap.block_size
  live_words = bitmap.count(@marks[first..end])
  eighths = (8 * live_words).ceil_div(@pages.words_each)
  var work = end - first, is_chosen = false
  if live_words == 0 {
    @free_page(page)
  } else if eighths <= if @pages_wanted > 0 { 7 } else { 4 } {
    if @survivors.is_full() and bitmap.first_gap(@marks[first..end]) == live_words {
      @survivors = @pages.room_after(page, live_words)
    } else if eighths <= @pass_eighths {
      is_chosen = @choose(page, live_words, edit work)
    } else if not @is_last_pass {
      return work
    }
  }

  _ = @decided.add(page)
  if not is_chosen { @marks[first..end].fill(0) }
  work
}

// Gives each of a page's live objects its room, or returns false if they're to stay.
fn Heap.choose(edit self, page: Int, live_words: Int, edit work: Int) -> Bool {
  objects = @live_objects_on(page)
  var fitting = objects.size
  if live_words > @survivors.room() {
    is_sparse = 2 * live_words <= @pages.words_each
    may_take_all = @is_recovering and not is_sparse
    if @pages.free_count() == 0 or (@survivor_pages >= @pages.free_count() and not may_take_all) {
      if is_sparse { @has_passed_over_sparse = true } else { @has_passed_over_fuller = true }
      return false
    }

    var left = @survivors.room()
    fitting = 0
    while @pages_wanted > 0 and objects[fitting].size <= left {
      left -= objects[fitting].size
      fitting += 1
    }

    work += fitting
    if not is_sparse and left > (@pages.words_each - live_words) / 2 { return false }
  }

  @forwarding.add_table(page)
  for at, object in objects {
    if at == fitting {
      @survivor_pages += 1
      @survivors = @pages.open()
    }

    to = @survivors.carve(object.size) else panic("there's room for each one")
    @forwarding.destinations[object.address] = to
  }

  true
}

data Extent { address: Int, size: Int }

fn Heap.live_objects_on(self, page: Int) -> List<Extent> {
  var objects = List<Extent>(), address = @pages.start_of(page)
  while address < @pages.start_of(page + 1) {
    if bitmap.has(@marks, address) {
      objects.push(Extent { address, size: header.object_size(@words[address]) })
      address += header.object_size(@words[address])
    } else {
      address += 1
    }
  }

  objects
}

fn Heap.pause_to_start_relocating(edit self) -> Int {
  @phase = :relocating
  @stale_color = @good_color
  @good_color = :remapped
  @pages_emptied = 0
  @next_offset = 0
  1
}

fn Heap.evacuate_next_object(edit self) -> Int {
  page = @forwarding.held.get(@pages_emptied) else {
    @end_cycle()
    return 1
  }

  if @next_offset == @pages.words_each {
    @free_page(page)
    @pages_emptied += 1
    @next_offset = 0
    return 1
  }

  start = @pages.start_of(page) + @next_offset
  unmoved = @marks[start / bitmap.block_size]
  if unmoved == 0 {
    @next_offset += bitmap.block_size
    return 1
  }

  @totals.moved_by_steps += 1
  @move_object(start + unmoved.trailing_zeros())
}

fn Heap.move_object(edit self, from: Int) -> Int {
  to = @forwarding.new_address(from) else panic("a page that's being emptied has a table")
  size = header.object_size(@words[from])
  @words.copy_items(from, to, size)
  bitmap.clear_run(edit @marks, from, size)
  size
}

fn Heap.free_page(edit self, page: Int) {
  @pages.release(page)
  @totals.pages_freed += 1
}

// It has an entry for each word of the heap, which is only used if an object started there.
type Forwarding { page_words: Int, destinations: List<Int>, has_table: List<Bool>, held: List<Int> }

fn Forwarding.new(page_count: Size, page_words: PageWords) -> Forwarding {
  Forwarding {
    page_words,
    destinations: List.filled(page_count * page_words, -1),
    has_table: List.filled(page_count, false),
    held: [],
  }
}

fn Forwarding.add_table(edit self, page: Size) {
  require not @has_table[page]

  @has_table[page] = true
  @held.push(page)
}

fn Forwarding.release_table(edit self) -> Bool {
  page = @held.pop() else return false
  @has_table[page] = false
  true
}

fn Forwarding.new_address(self, address: Size) -> Int? {
  if @has_table[address / @page_words] { @destinations[address] } else { none }
}
