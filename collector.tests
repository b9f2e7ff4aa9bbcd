// Runs random operations and steps on a heap, and on a model in which nothing is moved or freed.

import random
import ./tests/helpers { take_step }

data PlainObject { references: List<Int?>, values: List<Int> }

// An object in the heap, with its index in the model.
data Pair { object: Ref, index: Int }

type Trial {
  heap: Heap,
  objects: List<PlainObject> = [],
  roots: List<(Root, Int?)> = [],
  rng: random.Rng,
}

// Follows a few references from some root, as a dispatcher would.
fn Trial.wander(edit self) -> Pair? {
  (root, index) = @roots[@rng.below(@roots.size)]
  var here = try paired(@heap.load_root(root), index)
  for _ in 0..@rng.below(6) {
    count = @objects[here.index].references.size
    if count == 0 { break }
    field = @rng.below(count)
    loaded = @heap.load(here.object, field)
    here = paired(loaded, @objects[here.index].references[field]) else break
  }

  here
}

fn paired(object: Ref?, index: Int?) -> Pair? {
  expect (object is none) == (index is none)
  Pair { object: try object, index: try index }
}

// Stores the target in some field, or now and then in a root.
fn Trial.link(edit self, target: Pair?) {
  if @rng.below(8) > 0 and @wander() is some(from) and @heap.reference_count(from.object) > 0 {
    field = @rng.below(@heap.reference_count(from.object))
    @heap.store(from.object, field, target?.object)
    @objects[from.index].references[field] = target?.index
  } else {
    at = @rng.below(@roots.size)
    @heap.store_root(@roots[at].0, target?.object)
    @roots[at].1 = target?.index
  }
}

// Most objects are small, but any size comes up, from a bare header to a whole page.
fn Trial.allocate(edit self) -> Pair? {
  fields = @rng.below(if @rng.below(6) == 0 { @heap.pages.words_each } else { 10 })
  references = @rng.below(fields + 1)
  object = @heap.allocate(references, fields - references) catch :out_of_memory { return none }
  values = List.filled_by(fields - references, _ => @rng.below(1 << 40))
  for field, value in values { @heap.set_value(object, field, value) }
  @objects.push(PlainObject { references: List.filled(references, none), values })
  Pair { object, index: @objects.size - 1 }
}

// Copies an object, and then may empty the original's references, so that only the copy has them.
fn Trial.allocate_copy(edit self) -> Pair? {
  original = try @wander()
  totals = @heap.report().totals
  object = @heap.allocate_copy(original.object) catch :out_of_memory { return none }
  expect object != original.object and @heap.report().totals == totals
  @objects.push(@objects[original.index])
  if @rng.below(3) == 0 {
    for field, edit target in @objects[original.index].references {
      @heap.store(original.object, field, none)
      target = none
    }
  }

  Pair { object, index: @objects.size - 1 }
}

fn Trial.write(edit self) {
  Pair { object, index } = @wander() else return
  if @objects[index].values.is_empty() { return }
  field = @rng.below(@objects[index].values.size)
  @heap.set_value(object, field, @heap.value(object, field) + 1)
  @objects[index].values[field] += 1
}

fn Trial.replace_root(edit self) {
  target = @wander()
  @heap.remove_root(@roots.remove(@rng.below(@roots.size)).0)
  @roots.push((@heap.add_root(target?.object), target?.index))
}

fn Trial.act(edit self) {
  match @rng.below(22) {
    0..=4 => if @allocate() is some(created) { @link(created) }
    5..=6 => _ = @allocate()
    7..=8 => @link(@wander())
    9 => if @rng.below(2) == 0 { @link(none) } else { @replace_root() }
    10..=12 => @write()
    13..=14 => @heap.start_cycle()
    15..=16 => if @allocate_copy() is some(copied) { @link(copied) }
    else => {
      budget = @rng.below(30)
      work = take_step(edit @heap, budget, is_paced: @rng.below(3) == 0)
      expect work <= budget + max(2 * @heap.pages.words_each, @roots.size)
    }
  }
}

// Reads everything that's reachable, and returns its size in words. It works on a copy, since loads
// would repair the very references that the trial has to leave stale.
fn Trial.audit(self) -> Int {
  var heap = @heap.duplicate()
  overwrite_free_room(edit heap)
  var seen = Map<Int, Ref>(), pending = List<Pair?>(), live_words = 0
  for (root, index) in @roots { pending.push(paired(heap.load_root(root), index)) }
  while pending.pop() is some(next) {
    Pair { object, index } = next else continue
    if seen.get(index) is some(earlier) {
      expect object == earlier
      continue
    }

    seen[index] = object
    PlainObject { references, values } = @objects[index]
    expect heap.reference_count(object) == references.size
    expect List.filled_by(heap.value_count(object), field => heap.value(object, field)) == values
    for field, target in references { pending.push(paired(heap.load(object, field), target)) }
    live_words += 1 + references.size + values.size
  }

  expect Set.of(seen.values()).size == seen.size
  live_words
}

// A Heap is unique, so it can only be copied a field at a time. List any new field here, since one
// that's left out silently gets its default. Those that are only for proofs aren't needed.
fn Heap.duplicate(self) -> Heap {
  Heap {
    words: @words,
    pages: @pages,
    roots: @roots,
    new_objects: @new_objects,
    survivors: @survivors,
    forwarding: @forwarding,
    trails: @trails,
    good_color: @good_color,
    stale_color: @stale_color,
    bad_mask: @bad_mask,
    turn: @turn,
    phase: @phase,
    policy: @policy,
    pacer: @pacer,
    refusals: @refusals,
    marks: @marks,
    unscanned: @unscanned,
    scout: @scout,
    scanned_words: @scanned_words,
    live_words: @live_words,
    unfilled_page: @unfilled_page,
    pass_limit: @pass_limit,
    is_last_pass: @is_last_pass,
    next_page: @next_page,
    survivor_pages: @survivor_pages,
    pages_emptied: @pages_emptied,
    next_offset: @next_offset,
    totals: @totals,
  }
}

fn overwrite_free_room(edit heap: Heap) {
  loop {
    _ = heap.allocate(0, 31) catch _ { return }
  }
}

// Fills the heap with small objects, of which about three in four have roots and refer to others.
fn Trial.crowd(edit self) {
  loop {
    object = @heap.allocate(references: 1, values: 1) catch _ { return }
    if @rng.below(4) == 0 { continue }
    target = @wander()
    @heap.store(object, 0, target?.object)
    @heap.set_value(object, 0, @objects.size)
    @roots.push((@heap.add_root(object), @objects.size))
    @objects.push(PlainObject { references: [target?.index], values: [@objects.size] })
  }
}

fn run_trial(
  seed: Int,
  page_count: Int,
  page_words: Int,
  actions: Int,
  is_crowded: Bool = false,
) -> Totals {
  var trial = Trial { heap: Heap(page_count, page_words), rng: random.new(seed) }
  for _ in 0..6 { trial.roots.push((trial.heap.add_root(none), none)) }
  if is_crowded { trial.crowd() }
  for _ in 0..actions {
    trial.act()
    _ = trial.audit()
  }

  // However the heap was left, one collection makes room if it's not too full.
  trial.heap.collect()
  expect trial.heap.report().live_words == trial.audit()
  if trial.audit() <= (page_count - 2) * page_words / 2 {
    expect trial.heap.allocate(0, page_words - 1) succeeds
  }

  // And once nothing is reachable, every page and table comes back.
  for (root, _) in trial.roots { trial.heap.remove_root(root) }
  trial.heap.collect()
  report = trial.heap.report()
  expect report.free_pages == page_count and report.tables_held == 0
  report.totals
}

type FewPages = Int where 2 <= it <= 16

test "the heap agrees with the model after every action" (seed: Int, pages: FewPages, wide: Bool) {
  set_time_limit(120s)
  _ = run_trial(seed, pages, if wide { 256 } else { 64 }, actions: 300)
}

type FewerPages = Int where 3 <= it <= 8

test "so does a heap whose pages are over half live" (seed: Int, pages: FewerPages) {
  set_time_limit(120s)
  _ = run_trial(seed, pages, page_words: 64, actions: 300, is_crowded: true)
}

test "a long trial meets every kind of move and repair many times" {
  set_time_limit(120s)
  totals = run_trial(seed: 1, page_count: 24, page_words: 128, actions: 5000)
  expect totals.cycles > 50 and totals.moved_by_loads > 50 and totals.moved_by_steps > 50
  expect totals.forwarded_by_loads > 50 and totals.forwarded_by_marking > 50
}
