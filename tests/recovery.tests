// A heap that has once run out of room has to get back to normal, while dispatchers keep asking.

import healheap { Heap, Root }
import ./center { Center, Stock }
import ./drawn { Drawn, Parts, Plan }
import ./helpers {
  at_root, chain, fill_with_records, have_their_numbers, numbers, page_record, record, reserve_of,
  take_step,
}

// A recovery starts with just the reserve, and the free pages then grow by a share in each cycle.
// Under 128 pages the reserve is one page, so each doubling of the heap adds some cycles. From
// there on the reserve grows with the heap, so a larger one is allowed no more.
fn doublings_to_recover(page_count: Int) -> Int { min(page_count, 128).bit_width() }

// This is enough when the room comes from sparse pages.
fn cycles_to_recover(page_count: Int) -> Int { 2 * doublings_to_recover(page_count) }

// This is enough however full the pages are, though the first cycles may win a sixteenth of one.
fn most_cycles(page_count: Int) -> Int { 16 * doublings_to_recover(page_count) }

test "one cycle answers a refusal, and one that start_cycle begins doesn't count as that" {
  (starts_cycle, cycles) = each((false, 1), (true, 2))
  var heap = Heap(8, page_words: 64)
  for _ in 0..7 { _ = page_record(edit heap) }
  expect page_record(edit heap) fails :out_of_memory

  if starts_cycle { heap.start_cycle() }
  while heap.step(1000) > 0 {}
  expect heap.report().totals.cycles == cycles and heap.report().free_pages == 8
}

test "a heap that has run out keeps back an eighth of its pages, and no more" {
  var heap = Heap(80, page_words: 64)
  loop {
    _ = page_record(edit heap) catch _ { break }
  }

  while heap.report().free_pages < 10 { _ = heap.step(1) }
  expect page_record(edit heap) fails :out_of_memory

  _ = heap.step(1)
  expect heap.report().free_pages == 11
  expect page_record(edit heap) succeeds
}

test "steps alone get a full heap going again, and then go quiet" {
  var heap = Heap(40, page_words: 64)
  root = chain(edit heap, 78, gap: 24)
  expect heap.allocate(0, 0) fails :out_of_memory
  expect heap.step(1_000_000) < 1_000_000
  expect heap.step(1) == 0

  // The 624 live words would fit in 10 pages.
  expect heap.report().free_pages >= 28
  expect numbers(edit heap, root).size == 78
}

test "paced steps get a heap that's three quarters live back to taking every record" {
  var heap = Heap(100, page_words: 64)
  kept = fill_with_records(edit heap, keep: 3, of: 4)
  desks = [kept[0].root, heap.add_root(at_root(edit heap, kept[0].root))]
  for round in 0..20_000 {
    _ = record(edit heap) catch :out_of_memory { expect round < 15_000 }
    for desk in desks {
      object = at_root(edit heap, desk)
      heap.set_value(object, 1, heap.value(object, 1) + 1)
    }

    _ = heap.paced_step(1000)
  }

  first = at_root(edit heap, desks[0])
  expect first == at_root(edit heap, desks[1]) and heap.value(first, 1) == 40_000
  expect kept.size == 1188 and have_their_numbers(edit heap, kept)
}

test "paced steps come to rest in a heap that's all live" {
  var heap = Heap(100, page_words: 64)
  _ = fill_with_records(edit heap, keep: 1, of: 1)
  heap.collect()
  expect heap.report().live_words == 6336
  expect record(edit heap) fails :out_of_memory
  expect heap.report().refusals == 2

  for _ in 0..5 { _ = heap.paced_step(1000) }
  for _ in 0..100 { expect heap.paced_step(1000) == 0 }
}

// A surge in a busy heap.

// Has as many full shelves as fit in that share of the heap.
fn stocked_center(seed: Int, page_count: Int, percent_live: Int, incident_size: Int) -> Center {
  page_words = 512
  shelf_size = 31
  shelf_words = 1 + shelf_size * (1 + incident_size)
  shelves = page_count * page_words * percent_live / 100 / shelf_words
  sizes = (incident_size, incident_size)
  stock = Stock { words: shelves * shelf_words, shelf_size, sizes, has_references: true }
  Center(seed, Heap(page_count, page_words), stock)
}

// Calls come in, with no time for steps, until one is refused.
fn surge(edit center: Center) {
  before = center.refusals()
  while center.refusals() == before { _ = center.replace_record() }
}

// Replaces a record, and returns the work of a step with the README's budget.
fn replace_and_step(edit center: Center) -> Int {
  size = center.replace_record()
  center.heap.step(8 * size)
}

fn refusals_in(edit center: Center, cycles: Int) -> Int {
  before = center.heap.report()
  while center.heap.report().totals.cycles < before.totals.cycles + cycles {
    _ = replace_and_step(edit center)
  }

  center.refusals() - before.refusals
}

test "a heap that's a third live takes every incident again, some cycles after a surge" {
  set_time_limit(120s)
  var center = stocked_center(seed: 1, page_count: 1024, percent_live: 33, incident_size: 4)
  expect refusals_in(edit center, cycles: 4) == 0

  surge(edit center)
  _ = refusals_in(edit center, cycles: 20)
  expect refusals_in(edit center, cycles: 4) == 0
}

type ManyPages = Int where 128 <= it <= 512
type PercentLive = Int where 5 <= it <= 33
type IncidentSize = Int where 2 <= it <= 16

test "steps get any heap that's at most a third live over a surge" (
  seed: Int,
  page_count: ManyPages,
  percent_live: PercentLive,
  incident_size: IncidentSize,
) {
  set_time_limit(120s)
  var center = stocked_center(seed, page_count, percent_live, incident_size)
  surge(edit center)
  _ = refusals_in(edit center, cycles_to_recover(page_count))
  expect refusals_in(edit center, cycles: 8) == 0
}

// Pages grow fit to empty faster than these steps empty them.
test "a busy heap goes back to resting between cycles, some time after a surge" {
  var center = stocked_center(seed: 1, page_count: 120, percent_live: 45, incident_size: 8)
  surge(edit center)
  _ = refusals_in(edit center, cycles: 40)
  refusals = center.refusals()
  var rests = 0
  for _ in 0..10_000 { rests += Int(replace_and_step(edit center) == 0) }
  expect center.refusals() == refusals and rests > 2000
}

// A full heap whose pages are laid out awkwardly.

// A run of full pages of 64 words, each of which has this many live ones, first or last.
data Run { pages: Int, live_words: Int, is_packed: Bool }
  where 1 <= pages <= 100 and (live_words == 0 or 2 <= live_words <= 64)

type Layout = List<Run> where 1 <= it.size <= 6

// Only the pages that are kept back are free.
fn full_heap(layout: Layout) -> Heap {
  used = layout.sum(run => run.pages)
  var page_count = used + 1
  while page_count - reserve_of(page_count) < used { page_count += 1 }
  var heap = Heap(page_count, page_words: 64)
  for run in layout {
    for _ in 0..run.pages {
      garbage = 64 - run.live_words
      if garbage > 0 and not run.is_packed { _ = heap.allocate(0, garbage - 1) }
      if run.live_words > 0 { _ = heap.add_root(heap.allocate(0, run.live_words - 1)) }
      if garbage > 0 and run.is_packed { _ = heap.allocate(0, garbage - 1) }
    }
  }

  heap
}

// The pages that would be free if all those in use but one were at least half live.
fn winnable_pages(layout: Layout) -> Int {
  layout.sum(run => run.pages) - layout.sum(run => run.pages * run.live_words) / 32
}

test "one collect wins back all the pages that it can in a full heap" (layout: Layout) {
  var heap = full_heap(layout)
  if each(false, true) { expect heap.allocate(0, 0) fails :out_of_memory }
  heap.collect()
  for _ in 1..winnable_pages(layout) { expect heap.allocate(0, 63) succeeds }
}

// Asks for a note before every step, keeps only the latest, and returns the most pages seen free.
fn most_free_under_demand(layout: Layout, budget: Int) -> Int {
  var heap = full_heap(layout), most = 0
  desk = heap.add_root(none)
  for _ in 0..cycles_to_recover(layout.sum(run => run.pages) + 1) {
    cycles = heap.report().totals.cycles
    heap.start_cycle()
    while heap.report().totals.cycles == cycles {
      heap.store_root(desk, heap.allocate(0, 3)) catch _ {}
      _ = heap.step(budget)
      most = max(most, heap.report().free_pages)
    }
  }

  most
}

type Budget = Int where 1 <= it <= 64

test "no demand keeps a full heap from winning back pages" (layout: Layout, budget: Budget) {
  set_time_limit(120s)
  expect most_free_under_demand(layout, budget) >= winnable_pages(layout) / 8
}

// While selection passes the dense pages, notes could fill the room that it needs for those beyond.
test "sparse pages come back from behind a long run of dense ones" {
  layout = [(1, 0), (1, 8), (60, 64), (100, 4), (100, 4)].map(((pages, live_words)) => {
    Run { pages, live_words, is_packed: false }
  })

  expect most_free_under_demand(layout, budget: 1) >= winnable_pages(layout) / 8
}

// A drawn heap, at its capacity or beyond.

type LargerBudget = Int where 1 <= it <= 300

test "steps get a heap at its capacity back to taking records, and keep it going" (
  plan: Plan,
  budget: LargerBudget,
  is_paced: Bool,
) {
  set_time_limit(120s)
  var drawn = Drawn.within_capacity(plan, has_run_out: true)
  drawn.run_out()
  desk = drawn.heap.add_root(none)
  var taken = 0, cycles_when_taken = drawn.heap.report().totals.cycles
  while taken < drawn.page_words() {
    {
      drawn.heap.store_root(desk, record(edit drawn.heap))
      taken += 1
      cycles_when_taken = drawn.heap.report().totals.cycles
    } catch _ {}

    expect drawn.heap.report().totals.cycles - cycles_when_taken <= most_cycles(drawn.page_count)
    _ = take_step(edit drawn.heap, budget, is_paced)
  }

  expect have_their_numbers(edit drawn.heap, drawn.kept)
}

test "however full a heap is, a full collection ends, and steps come to rest" (
  plan: Plan,
  parts: Parts,
  budget: LargerBudget,
) {
  set_time_limit(120s)
  var drawn = Drawn(plan, parts)
  drawn.run_out()
  match each("collect", "step", "paced_step") {
    "collect" => drawn.heap.collect()
    kind => while take_step(edit drawn.heap, budget, is_paced: kind == "paced_step") > 0 {
      expect drawn.heap.report().totals.cycles <= most_cycles(drawn.page_count)
    }
  }

  expect drawn.heap.report().totals.cycles <= most_cycles(drawn.page_count)
  expect drawn.heap.step(budget) == 0 and have_their_numbers(edit drawn.heap, drawn.kept)
}

// A large heap, which takes no more cycles for its size.

type LargeHeapPages = Int where 128 <= it <= 640
type PercentKept = Int where 0 <= it <= 79
type SmallSize = Int where 2 <= it <= 4

// Makes records until one is refused, and keeps an even share of them in a chain.
fn run_out(edit heap: Heap, size: Int, percent_kept: Int) -> Root {
  root = heap.add_root(none)
  var made = 0
  loop {
    object = heap.allocate(references: 1, values: size - 2) catch _ { return root }
    made += 1
    if made * percent_kept % 100 >= percent_kept { continue }
    heap.store(object, 0, heap.load_root(root))
    heap.store_root(root, object)
  }
}

// Asks for a record before each step, and returns how many cycles went by until one was taken.
fn cycles_until_taken(edit heap: Heap, size: Int, is_paced: Bool) -> Int {
  before = heap.report().totals.cycles
  loop {
    _ = heap.allocate(0, size - 1) catch _ {
      _ = take_step(edit heap, 100, is_paced)
      continue
    }

    return heap.report().totals.cycles - before
  }
}

test "a large heap that has run out recovers in a few cycles, however many pages it has" (
  page_count: LargeHeapPages,
  percent_kept: PercentKept,
  size: SmallSize,
  is_paced: Bool,
) {
  set_time_limit(120s)
  var heap = Heap(page_count, page_words: 64)
  _ = run_out(edit heap, size, percent_kept)
  if each(false, true) {
    expect cycles_until_taken(edit heap, size, is_paced) <= 10
  } else {
    heap.collect()
    expect heap.report().totals.cycles <= 15
  }
}

test "so does one that has been all live for a long time, while dispatchers kept asking" {
  var heap = Heap(640, page_words: 64)
  chains = List.filled_by(4, _ => heap.add_root(none))
  var made = 0
  while heap.report().totals.cycles < 30 {
    object = heap.allocate(references: 1, values: 2) catch _ {
      _ = heap.step(10_000)
      continue
    }

    heap.store(object, 0, heap.load_root(chains[made % 4]))
    heap.store_root(chains[made % 4], object)
    made += 1
  }

  heap.remove_root(chains[0])
  expect cycles_until_taken(edit heap, size: 4, is_paced: true) <= 10
}
