// When a step starts a cycle, and when it has nothing to do.

import healheap { Heap }
import ./helpers { chain, incident, page_record }

test "a step starts a cycle once half of the free pages are gone, and not before" {
  var heap = Heap(8, page_words: 64)
  _ = chain(edit heap, 24)
  expect heap.step(100) == 0

  _ = incident(edit heap, 0)
  expect heap.step(0) == 0 and heap.report().phase == :idle
  expect heap.step(1) > 0 and heap.report().phase == :marking
}

test "the next cycle is due at half of the pages that the last one left free" {
  var heap = Heap(16, page_words: 64)
  _ = chain(edit heap, 64)
  heap.collect()
  for _ in 0..4 {
    expect heap.step(100) == 0
    _ = incident(edit heap, 0, size: 64)
  }

  expect heap.report().free_pages == 4 and heap.step(1) > 0
}

test "in a large heap with few pages free, it's due at half of those that can be allocated" {
  var heap = Heap(320, page_words: 64)
  for _ in 0..269 { _ = heap.add_root(page_record(edit heap)) }
  heap.collect()
  expect heap.report().free_pages == 51
  for _ in 0..20 {
    _ = page_record(edit heap)
    expect heap.step(1) == 0
  }

  _ = page_record(edit heap)
  expect heap.step(1) > 0 and heap.report().phase == :marking
  for _ in 21..41 { expect page_record(edit heap) succeeds }
  expect page_record(edit heap) fails :out_of_memory
}

test "a heap that's all live doesn't collect again until an allocation fails" {
  var heap = Heap(3, page_words: 64)
  _ = chain(edit heap, 16)
  heap.collect()
  expect heap.step(100) == 0
  expect heap.allocate(0, 0) fails :out_of_memory
  expect heap.step(100) > 0 and heap.report().totals.cycles == 2
}
