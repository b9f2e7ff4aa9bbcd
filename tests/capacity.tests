// The garbage in pages that are over half live comes back, so a heap can be filled to its capacity.

import healheap { Heap }
import ./helpers { fill_with_records, have_their_numbers, make_records, record }

test "a full collection wins back the garbage in pages that are nine sixteenths live" {
  var heap = Heap(100, page_words: 64)
  kept = fill_with_records(edit heap, keep: 9, of: 16)
  expect heap.report().live_words == 0 and heap.report().refusals == 1

  heap.collect()
  expect heap.report().live_words == 3564
  expect kept.size == 891 and have_their_numbers(edit heap, kept)
  for _ in 0..363 { expect record(edit heap) succeeds }
  expect have_their_numbers(edit heap, kept)
}

test "a full collection makes room for a whole page, in a heap that's three quarters live" {
  var heap = Heap(100, page_words: 64)
  _ = fill_with_records(edit heap, keep: 3, of: 4)
  heap.collect()
  expect heap.report().live_words == 4752
  expect heap.allocate(0, 63) succeeds
  expect heap.allocate(0, 64) fails :larger_than_a_page
  expect heap.report().refusals == 1
}

test "a heap that has always had half of its pages free moves no fuller page" {
  var heap = Heap(100, page_words: 64)
  _ = make_records(edit heap, 320, keep: 3, of: 4)
  heap.collect()
  report = heap.report()
  expect report.totals.moved_by_steps == 0 and report.totals.moved_by_loads == 0
  expect report.free_pages == 80 and report.live_words == 960
}
