// No pause or step costs more in a larger heap. test/work.sh checks that by counting instructions.

import healheap { Heap }
import sim
import ./helpers { chain, fill_with_garbage }

// Returns the most work that any step does in two cycles, given the smallest budget.
fn largest_step(page_count: Int) -> Int {
  var heap = Heap(page_count, page_words: 64), largest = 0
  _ = chain(edit heap, page_count, gap: 24)
  for _ in 0..2 {
    fill_with_garbage(edit heap)
    cycles = heap.report().totals.cycles
    while heap.report().totals.cycles == cycles { largest = max(largest, heap.step(1)) }
  }

  largest
}

test "the largest step is the same in a heap a hundred times the size" {
  expect largest_step(20) == 8 and largest_step(2000) == 8
}

// A list that outgrew its memory would be copied, or mapped again, for longer in a larger heap.
test "no pause or step asks for memory" {
  var heap = Heap(400, page_words: 64)
  for _ in 0..600 { _ = chain(edit heap, 1, gap: 24) }
  expect sim.bytes_allocated(() => {
    for _ in 0..3 { heap.collect() }
  }) == 0

  expect heap.report().totals.moved_by_steps == 600
}

test "a pause pays for the roots that there are now" {
  var heap = Heap(2, page_words: 64)
  fill_with_garbage(edit heap)
  roots = List.filled_by(1000, _ => heap.add_root(none))
  for root in roots[3..] { heap.remove_root(root) }
  expect heap.step(1) == 1 + 3
}
