// Makes the same calls on the real heap and the plain one, and compares everything that they
// return.

import healheap { Heap, Ref, Root, Totals }
import random
import ./plain

// One object, as each heap refers to it.
data Both { real: Ref, plain: plain.Ref }

type Twins { real: Heap, plain: plain.Heap, roots: List<Root> = [], rng: random.Rng }

fn Twins.new(seed: Int, page_count: Int, page_words: Int, root_count: Int) -> Twins {
  var twins = Twins {
    real: Heap(page_count, page_words),
    plain: plain.Heap(page_count, page_words),
    rng: random.new(seed),
  }

  for _ in 0..root_count {
    root = twins.real.add_root(none)
    expect twins.plain.add_root(none) == root
    twins.roots.push(root)
  }

  twins
}

fn both(real: Ref?, plain_ref: plain.Ref?) -> Both? {
  expect (real is none) == (plain_ref is none)
  Both { real: try real, plain: try plain_ref }
}

fn Twins.allocate(edit self, references: Int, values: Int) -> Both? {
  real: Ref? = @real.allocate(references, values) catch :out_of_memory { none }
  plain_ref: plain.Ref? = @plain.allocate(references, values) catch :out_of_memory { none }
  object = try both(real, plain_ref)
  for field in 0..values by 2 { @write(object, field) }
  object
}

fn Twins.allocate_copy(edit self, original: Both) -> Both? {
  real: Ref? = @real.allocate_copy(original.real) catch :out_of_memory { none }
  plain_ref: plain.Ref? = @plain.allocate_copy(original.plain) catch :out_of_memory { none }
  both(real, plain_ref)
}

fn Twins.write(edit self, object: Both, field: Int) {
  value = Int.wrap(@rng.next())
  @real.set_value(object.real, field, value)
  @plain.set_value(object.plain, field, value)
}

fn Twins.read(self, object: Both) {
  expect @real.reference_count(object.real) == @plain.reference_count(object.plain)
  expect @real.value_count(object.real) == @plain.value_count(object.plain)
  for field in 0..@plain.value_count(object.plain) {
    expect @real.value(object.real, field) == @plain.value(object.plain, field)
  }
}

fn Twins.load(edit self, object: Both, field: Int) -> Both? {
  both(@real.load(object.real, field), @plain.load(object.plain, field))
}

fn Twins.store(edit self, object: Both, field: Int, target: Both?) {
  @real.store(object.real, field, target?.real)
  @plain.store(object.plain, field, target?.plain)
}

fn Twins.load_root(edit self, at: Int) -> Both? {
  both(@real.load_root(@roots[at]), @plain.load_root(@roots[at]))
}

fn Twins.store_root(edit self, at: Int, target: Both?) {
  @real.store_root(@roots[at], target?.real)
  @plain.store_root(@roots[at], target?.plain)
}

fn Twins.step(edit self, budget: Int) {
  expect @real.step(budget) == @plain.step(budget)
  expect @real.report() == @plain.report()
}

fn Twins.paced_step(edit self, limit: Int) {
  expect @real.paced_step(limit) == @plain.paced_step(limit)
  expect @real.report() == @plain.report()
}

fn Twins.any_field(edit self, object: Both) -> Int? {
  count = @plain.reference_count(object.plain)
  if count == 0 { none } else { @rng.below(count) }
}

fn Twins.wander(edit self) -> Both? {
  var here = try @load_root(@rng.below(@roots.size))
  for _ in 0..@rng.below(8) { here = @load(here, @any_field(here) else break) else break }

  @read(here)
  here
}

fn Twins.link(edit self, target: Both?) {
  if @rng.below(30) > 0 and @wander() is some(from) and @any_field(from) is some(field) {
    @store(from, field, target)
  } else {
    @store_root(@rng.below(@roots.size), target)
  }
}

fn Twins.act_at_random(edit self, page_words: Int) {
  match @rng.below(215) {
    0..=79 => {
      fields = @rng.below(if @rng.below(8) == 0 { page_words } else { 10 })
      references = @rng.below(fields + 1)
      @link(@allocate(references, fields - references))
    }
    80..=109 => @link(@wander())
    110..=129 => if @wander() is some(first) and @wander() is some(second) {
      expect (first.real == second.real) == (first.plain == second.plain)
      if @plain.value_count(first.plain) > 0 { @write(first, 0) }
    }
    130..=134 => {
      @real.start_cycle()
      @plain.start_cycle()
    }
    135 => {
      @real.collect()
      @plain.collect()
    }
    136..=155 => @paced_step(@rng.below(1 << @rng.below(9)))
    156..=170 => if @wander() is some(original) { @link(@allocate_copy(original)) }
    else => @step(@rng.below(1 << @rng.below(9)))
  }

  expect @real.report() == @plain.report()
}

type FewPages = Int where 2 <= it <= 40
type Doublings = Int where 0 <= it <= 4

test "random calls get the plain heap's answers" (seed: Int, pages: FewPages, wider: Doublings) {
  set_time_limit(120s)
  var twins = Twins(seed, pages, 64 << wider, root_count: 6)
  for _ in 0..1500 { twins.act_at_random(64 << wider) }
}

// One operation of the benchmark's day. The roots are the index's shelves, and then one desk.
fn Twins.dispatch(edit self) {
  desk = @roots.size - 1
  shelf = @load_root(@rng.below(desk)) else panic("each root has a shelf")
  field = @any_field(shelf) else panic("a shelf has fields")
  kind = @rng.below(100)
  if kind < 5 or @load(shelf, field) is none { return @store(shelf, field, @allocate(3, 10)) }

  incident = @load(shelf, field) else panic("the field isn't empty")
  var next = @load(incident, 1)
  if kind < 30 {
    note = @allocate(1, @rng.between(4, 30)) else return
    @store(note, 0, next)
    return @store(incident, 1, note)
  }

  @read(incident)
  while next is some(note) {
    @read(note)
    next = @load(note, 0)
  }

  @store_root(desk, incident)
}

// An incident and its notes take about 110 words.
fn compare_day(
  seed: Int,
  shelves: Int,
  shelf_size: Int,
  page_words: Int,
  words_per_incident: Int = 330,
  is_paced: Bool = false,
) -> Totals {
  incidents = shelves * shelf_size
  page_count = words_per_incident * incidents / page_words
  var twins = Twins(seed, page_count, page_words, root_count: shelves + 1)
  for shelf in 0..shelves { twins.store_root(shelf, twins.allocate(shelf_size, 0)) }
  for _ in 0..80 * incidents {
    twins.dispatch()
    if is_paced { twins.paced_step(300) } else { twins.step(48) }
  }

  twins.real.report().totals
}

test "small days get the plain heap's answers" (seed: Int) {
  set_time_limit(120s)
  expect compare_day(seed, shelves: 2, shelf_size: 40, page_words: 256).cycles > 2
}

test "so do small days in a crowded heap" (seed: Int, is_paced: Bool) {
  set_time_limit(120s)
  expect compare_day(seed, 2, 40, page_words: 256, words_per_incident: 125, is_paced).cycles > 2
}

test "and in one that keeps back more than a page" {
  words_per_incident = each(95, 110, 125, 200)
  is_paced = each(false, true)
  expect compare_day(1, 4, 40, page_words: 64, words_per_incident, is_paced).cycles > 2
}

test "a day with the benchmark's shelves and pages gets the plain heap's answers" {
  set_time_limit(120s)
  totals = compare_day(seed: 1, shelves: 2, shelf_size: 1024, page_words: 4096)
  expect totals.moved_by_loads > 100 and totals.forwarded_by_marking > 100
}
