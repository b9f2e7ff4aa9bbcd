// A heap that has once run out of room has to get back to normal, while dispatchers keep asking.

import healheap { Heap, Root }
import ./center { Center, Stock }
import ./helpers { chain, page_record, reserve_of, step_until, take_step }

// Has as many full shelves as fit in that share of the heap.
fn stocked_center(seed: Int, page_count: Int, percent_live: Int, incident_size: Int) -> Center {
  page_words = 512
  shelf_size = 31
  shelf_words = 1 + shelf_size * (1 + incident_size)
  shelves = page_count * page_words * percent_live / 100 / shelf_words
  sizes = (incident_size, incident_size)
  stock = Stock { words: shelves * shelf_words, shelf_size, sizes, has_references: true }
  Center(seed, Heap(page_count, page_words), stock)
}

// Calls come in, with no time for steps, until one is refused.
fn surge(edit center: Center) {
  before = center.refusals()
  while center.refusals() == before { _ = center.replace_record() }
}

// Replaces a record, and returns the work of a step with the README's budget.
fn replace_and_step(edit center: Center) -> Int {
  size = center.replace_record()
  center.heap.step(8 * size)
}

fn refusals_in(edit center: Center, cycles: Int) -> Int {
  before = center.heap.report()
  while center.heap.report().totals.cycles < before.totals.cycles + cycles {
    _ = replace_and_step(edit center)
  }

  center.refusals() - before.refusals
}

test "a heap that's a third live takes every incident again, some cycles after a surge" {
  set_time_limit(120s)
  var center = stocked_center(seed: 1, page_count: 1024, percent_live: 33, incident_size: 4)
  expect refusals_in(edit center, cycles: 4) == 0

  surge(edit center)
  _ = refusals_in(edit center, cycles: 20)
  expect refusals_in(edit center, cycles: 4) == 0
}

type ManyPages = Int where 128 <= it <= 512
type PercentLive = Int where 5 <= it <= 33
type IncidentSize = Int where 2 <= it <= 16

// The free pages have to grow by a share in each cycle, or a large heap would take too long.
fn cycles_to_recover(page_count: Int) -> Int { 2 * page_count.bit_width() }

test "steps get any heap that's at most a third live over a surge" (
  seed: Int,
  page_count: ManyPages,
  percent_live: PercentLive,
  incident_size: IncidentSize,
) {
  set_time_limit(120s)
  var center = stocked_center(seed, page_count, percent_live, incident_size)
  surge(edit center)
  _ = refusals_in(edit center, cycles_to_recover(page_count))
  expect refusals_in(edit center, cycles: 4) == 0
}

// A run of full pages of 64 words, each of which has this many live ones, first or last.
data Run { pages: Int, live_words: Int, is_packed: Bool }
  where 1 <= pages <= 100 and (live_words == 0 or 2 <= live_words <= 64)

type Layout = List<Run> where 1 <= it.size <= 6

// Only the pages that are kept back are free.
fn full_heap(layout: Layout) -> Heap {
  used = layout.sum(run => run.pages)
  var page_count = used + 1
  while page_count - reserve_of(page_count) < used { page_count += 1 }
  var heap = Heap(page_count, page_words: 64)
  for run in layout {
    for _ in 0..run.pages {
      garbage = 64 - run.live_words
      if garbage > 0 and not run.is_packed { _ = heap.allocate(0, garbage - 1) }
      if run.live_words > 0 { _ = heap.add_root(heap.allocate(0, run.live_words - 1)) }
      if garbage > 0 and run.is_packed { _ = heap.allocate(0, garbage - 1) }
    }
  }

  heap
}

// The pages that would be free if all those in use but one were at least half live.
fn winnable_pages(layout: Layout) -> Int {
  layout.sum(run => run.pages) - layout.sum(run => run.pages * run.live_words) / 32
}

test "one collect wins back all the pages that it can in a full heap" (layout: Layout) {
  var heap = full_heap(layout)
  if each(false, true) { expect heap.allocate(0, 0) fails :out_of_memory }
  heap.collect()
  for _ in 1..winnable_pages(layout) { expect heap.allocate(0, 63) succeeds }
}

// Asks for a note before every step, keeps only the latest, and returns the most pages seen free.
fn most_free_under_demand(layout: Layout, budget: Int) -> Int {
  var heap = full_heap(layout), most = 0
  desk = heap.add_root(none)
  for _ in 0..cycles_to_recover(layout.sum(run => run.pages) + 1) {
    cycles = heap.report().totals.cycles
    heap.start_cycle()
    while heap.report().totals.cycles == cycles {
      heap.store_root(desk, heap.allocate(0, 3)) catch _ {}
      _ = heap.step(budget)
      most = max(most, heap.report().free_pages)
    }
  }

  most
}

type Budget = Int where 1 <= it <= 64

test "no demand keeps a full heap from winning back pages" (layout: Layout, budget: Budget) {
  set_time_limit(120s)
  expect most_free_under_demand(layout, budget) >= winnable_pages(layout) / 8
}

// While selection passes the dense pages, notes could fill the room that it needs for those beyond.
test "sparse pages come back from behind a long run of dense ones" {
  layout = [(1, 0), (1, 8), (60, 64), (100, 4), (100, 4)].map(((pages, live_words)) => {
    Run { pages, live_words, is_packed: false }
  })

  expect most_free_under_demand(layout, budget: 1) >= winnable_pages(layout) / 8
}

// The 400 live words take a few steps to collect, and leave room for over 900 notes.
test "a heap of three pages that's nearly all garbage takes most of its notes" {
  var heap = Heap(3), refusals = 0
  _ = chain(edit heap, 50)
  for _ in 0..20_000 {
    _ = heap.allocate(0, 3) catch _ { refusals += 1 }
    _ = heap.step(32)
  }

  expect refusals < 1000
}

type FewPages = Int where 0 <= it <= 4
type FewIncidents = Int where 0 <= it <= 4
type NoteSize = Int where 1 <= it <= 8

// Beside the full pages and the one that's kept back, there's always room for 32 words of notes.
test "dispatchers get to use the room that each cycle wins" (
  full_pages: FewPages,
  empty_pages: FewPages,
  incidents: FewIncidents,
  note_size: NoteSize,
  budget: Budget,
) {
  var heap = Heap(full_pages + empty_pages + 2, page_words: 64)
  _ = chain(edit heap, 8 * full_pages + incidents)
  var notes = 0, cycles_with_refusals = Set<Int>()
  for _ in 0..500 {
    {
      _ = heap.allocate(0, note_size - 1)
      notes += 1
    } catch _ {
      _ = cycles_with_refusals.add(heap.report().totals.cycles)
    }

    _ = heap.step(budget)
  }

  expect notes >= (cycles_with_refusals.size - 1) * (32 / note_size)
}

// The garbage is too new for the first cycle, which only leaves the 48 words beside the incidents.
test "steps don't go quiet until there's room for what was refused in the middle of a cycle" {
  (size, cycles) = each((48, 1), (49, 2))
  var heap = Heap(4, page_words: 64)
  _ = chain(edit heap, 2)
  heap.start_cycle()
  for _ in 0..2 { _ = heap.allocate(0, 63) }
  expect heap.allocate(0, size - 1) fails :out_of_memory

  expect heap.step(1000) < 1000 and heap.report().totals.cycles == cycles
  expect heap.allocate(0, size - 1) succeeds
}

type LargeHeapPages = Int where 128 <= it <= 640
type PercentKept = Int where 0 <= it <= 79
type SmallSize = Int where 2 <= it <= 4

// Makes records until one is refused, and keeps an even share of them in a chain.
fn run_out(edit heap: Heap, size: Int, percent_kept: Int) -> Root {
  root = heap.add_root(none)
  var made = 0
  loop {
    object = heap.allocate(references: 1, values: size - 2) catch _ { return root }
    made += 1
    if made * percent_kept % 100 >= percent_kept { continue }
    heap.store(object, 0, heap.load_root(root))
    heap.store_root(root, object)
  }
}

// Asks for a record before each step, and returns how many cycles went by until one was taken.
fn cycles_until_taken(edit heap: Heap, size: Int, is_paced: Bool) -> Int {
  before = heap.report().totals.cycles
  loop {
    _ = heap.allocate(0, size - 1) catch _ {
      _ = take_step(edit heap, 100, is_paced)
      continue
    }

    return heap.report().totals.cycles - before
  }
}

test "a large heap that has run out recovers in a few cycles, however many pages it has" (
  page_count: LargeHeapPages,
  percent_kept: PercentKept,
  size: SmallSize,
  is_paced: Bool,
) {
  set_time_limit(120s)
  var heap = Heap(page_count, page_words: 64)
  _ = run_out(edit heap, size, percent_kept)
  if each(false, true) {
    expect cycles_until_taken(edit heap, size, is_paced) <= 10
  } else {
    heap.collect()
    expect heap.report().totals.cycles <= 15
  }
}

test "so does one that has been all live for a long time, while dispatchers kept asking" {
  var heap = Heap(640, page_words: 64)
  chains = List.filled_by(4, _ => heap.add_root(none))
  var made = 0
  while heap.report().totals.cycles < 30 {
    object = heap.allocate(references: 1, values: 2) catch _ {
      _ = heap.step(10_000)
      continue
    }

    heap.store(object, 0, heap.load_root(chains[made % 4]))
    heap.store_root(chains[made % 4], object)
    made += 1
  }

  heap.remove_root(chains[0])
  expect cycles_until_taken(edit heap, size: 4, is_paced: true) <= 10
}

type Gap = Int where 1 <= it <= 40

// The only room is beside the incidents, and each cycle closes it until it's nearly over.
test "dispatchers get the last of the room, however many steps there are between their calls" (
  full_pages: FewPages,
  gap: Gap,
  budget: Budget,
) {
  var heap = Heap(full_pages + 2, page_words: 64), refusing_cycles = Set<Int>()
  _ = chain(edit heap, 8 * full_pages + 2)
  for _ in 0..200 {
    {
      _ = heap.allocate(0, 3)
      refusing_cycles.clear()
    } catch _ {
      _ = refusing_cycles.add(heap.report().totals.cycles)
    }

    expect refusing_cycles.size <= 2 + gap.bit_width()
    for _ in 0..gap { _ = heap.step(budget) }
  }
}

test "a wait that's cut short doesn't make the next one longer" {
  var heap = Heap(2, page_words: 64)
  _ = chain(edit heap, 2)
  for _ in 0..100 {
    heap.start_cycle()
    expect heap.allocate(0, 3) fails :out_of_memory
    step_until(edit heap, :idle)
  }

  expect heap.step(1000) > 0 and heap.step(1000) == 0
}

// Pages grow fit to empty faster than these steps empty them.
test "a busy heap goes back to resting between cycles, some time after a surge" {
  var center = stocked_center(seed: 1, page_count: 120, percent_live: 45, incident_size: 8)
  surge(edit center)
  _ = refusals_in(edit center, cycles: 40)
  refusals = center.refusals()
  var rests = 0
  for _ in 0..10_000 { rests += Int(replace_and_step(edit center) == 0) }
  expect center.refusals() == refusals and rests > 2000
}

test "one cycle answers a refusal, and one that start_cycle begins doesn't count as that" {
  (starts_cycle, cycles) = each((false, 1), (true, 2))
  var heap = Heap(8, page_words: 64)
  for _ in 0..7 { _ = page_record(edit heap) }
  expect page_record(edit heap) fails :out_of_memory

  if starts_cycle { heap.start_cycle() }
  while heap.step(1000) > 0 {}
  expect heap.report().totals.cycles == cycles and heap.report().free_pages == 8
}

test "a heap that has run out keeps back an eighth of its pages, and no more" {
  var heap = Heap(80, page_words: 64)
  loop {
    _ = page_record(edit heap) catch _ { break }
  }

  while heap.report().free_pages < 10 { _ = heap.step(1) }
  expect page_record(edit heap) fails :out_of_memory

  _ = heap.step(1)
  expect heap.report().free_pages == 11
  expect page_record(edit heap) succeeds
}
