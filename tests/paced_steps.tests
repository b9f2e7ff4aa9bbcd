// How much work a paced step does. limits.tests has the advice on its limit.

import healheap { Heap }
import ./helpers { fill_with_records, make_records, record }

test "paced steps do nothing until a cycle starts, and then finish it with no allocation" {
  var heap = Heap(100, page_words: 64)
  _ = make_records(edit heap, 16, keep: 1, of: 1)
  expect heap.paced_step(1000) == 0

  heap.start_cycle()
  expect heap.paced_step(0) == 0
  while heap.report().phase is not :idle { expect heap.paced_step(1) > 0 }
  expect heap.report().live_words == 64 and heap.report().totals.cycles == 1
}

// Leaves this many of 400 pages in use, and a cycle under way. Twelve are kept back.
fn collecting_heap(live_pages: Int) -> Heap {
  var heap = Heap(400, page_words: 64)
  _ = make_records(edit heap, 16 * live_pages, keep: 1, of: 1)
  heap.collect()
  heap.start_cycle()
  heap
}

fn work_for_records(edit heap: Heap, count: Int) -> Int {
  var work = 0
  for _ in 0..count {
    _ = record(edit heap)
    work += heap.paced_step(1000)
  }

  work
}

test "paced steps do little when there's room to spare, and more as it runs out" {
  means = [40, 200, 340, 379, 387].map(live_pages => {
    var heap = collecting_heap(live_pages)
    work_for_records(edit heap, 5) / 5
  })

  for at in 1..means.size { expect means[at - 1] < means[at] }
  expect means[0] <= 10 and means[4] >= 1000
}

test "a paced step doesn't repeat the work that a step with a budget has done for it" {
  var heap = collecting_heap(live_pages: 200)
  for _ in 0..100 {
    _ = record(edit heap)
    _ = heap.step(20)
  }

  expect heap.report().phase == :marking and heap.paced_step(1000) == 1
}

test "paced steps make up for an allocation that called for more than their limit" {
  var heap = collecting_heap(live_pages: 200)
  _ = heap.allocate(0, 63)
  for _ in 0..10 { expect heap.paced_step(10) == 10 }
}

test "a paced step may have no limit to speak of" {
  var heap = Heap(100, page_words: 64)
  _ = fill_with_records(edit heap, keep: 3, of: 4)
  expect heap.paced_step(1 << 56) > 0
  expect record(edit heap) succeeds
}
