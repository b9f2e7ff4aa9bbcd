import healheap { Heap }
import random
import sim
import ./helpers { chain, fill_with_garbage, incident, numbers, page_record, step_until }

test "a step starts a cycle once half of the free pages are gone, and not before" {
  var heap = Heap(8, page_words: 64)
  _ = chain(edit heap, 24)
  expect heap.step(100) == 0

  _ = incident(edit heap, 0)
  expect heap.step(0) == 0 and heap.report().phase == :idle
  expect heap.step(1) > 0 and heap.report().phase == :marking
}

test "the next cycle is due at half of the pages that the last one left free" {
  var heap = Heap(16, page_words: 64)
  _ = chain(edit heap, 64)
  heap.collect()
  for _ in 0..4 {
    expect heap.step(100) == 0
    _ = incident(edit heap, 0, size: 64)
  }

  expect heap.report().free_pages == 4 and heap.step(1) > 0
}

test "in a large heap with few pages free, it's due at half of those that can be allocated" {
  var heap = Heap(320, page_words: 64)
  for _ in 0..269 { _ = heap.add_root(page_record(edit heap)) }
  heap.collect()
  expect heap.report().free_pages == 51
  for _ in 0..20 {
    _ = page_record(edit heap)
    expect heap.step(1) == 0
  }

  _ = page_record(edit heap)
  expect heap.step(1) > 0 and heap.report().phase == :marking
  for _ in 21..41 { expect page_record(edit heap) succeeds }
  expect page_record(edit heap) fails :out_of_memory
}

test "steps alone get a full heap going again, and then go quiet" {
  var heap = Heap(40, page_words: 64)
  root = chain(edit heap, 78, gap: 24)
  expect heap.allocate(0, 0) fails :out_of_memory
  expect heap.step(1_000_000) < 1_000_000
  expect heap.step(1) == 0

  // The 624 live words would fit in 10 pages.
  expect heap.report().free_pages >= 28
  expect numbers(edit heap, root).size == 78
}

test "a heap that's all live doesn't collect again until an allocation fails" {
  var heap = Heap(3, page_words: 64)
  _ = chain(edit heap, 16)
  heap.collect()
  expect heap.step(100) == 0
  expect heap.allocate(0, 0) fails :out_of_memory
  expect heap.step(100) > 0 and heap.report().totals.cycles == 2
}

test "selection leaves free pages for the dispatchers" {
  var heap = Heap(24, page_words: 64)
  _ = chain(edit heap, 80, gap: 8)
  heap.start_cycle()
  step_until(edit heap, :relocating)
  expect heap.report().free_pages == 2 and heap.report().tables_held == 4
}

// Returns the most work that any step does in two cycles, given the smallest budget.
fn largest_step(page_count: Int) -> Int {
  var heap = Heap(page_count, page_words: 64), largest = 0
  _ = chain(edit heap, page_count, gap: 24)
  for _ in 0..2 {
    fill_with_garbage(edit heap)
    cycles = heap.report().totals.cycles
    while heap.report().totals.cycles == cycles { largest = max(largest, heap.step(1)) }
  }

  largest
}

test "the largest step is the same in a heap a hundred times the size" {
  expect largest_step(20) == 8 and largest_step(2000) == 8
}

// A list that outgrew its memory would be copied, or mapped again, for longer in a larger heap.
test "no pause or step asks for memory" {
  var heap = Heap(400, page_words: 64)
  for _ in 0..600 { _ = chain(edit heap, 1, gap: 24) }
  expect sim.bytes_allocated(() => {
    for _ in 0..3 { heap.collect() }
  }) == 0

  expect heap.report().totals.moved_by_steps == 600
}

test "a pause pays for the roots that there are now" {
  var heap = Heap(2, page_words: 64)
  fill_with_garbage(edit heap)
  roots = List.filled_by(1000, _ => heap.add_root(none))
  for root in roots[3..] { heap.remove_root(root) }
  expect heap.step(1) == 1 + 3
}

// Incidents die in a random order, so pages are seldom empty and room has to come from moves.
test "steps of 8 words for each one allocated keep up with a heap that's a third live" (seed: Int) {
  set_time_limit(120s)
  var heap = Heap(96, page_words: 256), rng = random.new(seed)
  roots = List.filled_by(32, _ => heap.add_root(none))
  for root in roots { heap.store_root(root, heap.allocate(31, 0)) }
  for number in 0..20_000 {
    shelf = heap.load_root(roots[rng.below(32)]) else panic("each root has a shelf")
    heap.store(shelf, rng.below(31), incident(edit heap, number, size: 7))
    _ = heap.step(8 * 7)
  }

  expect heap.report().totals.cycles > 10
}
