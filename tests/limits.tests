// The README's advice on a paced step's limit, and on a step's budget, has to keep a heap going.

import healheap { Heap }
import random
import ./center { Center, Stock }
import ./helpers { capacity_of, incident }

fn advised_limit(words_allocated: Int) -> Int { 150 * words_allocated }

fn center_at_capacity(
  seed: Int,
  page_count: Int,
  page_words: Int,
  sizes: (Int, Int),
  has_references: Bool,
) -> Center {
  words = capacity_of(page_count, page_words)
  Center(seed, Heap(page_count, page_words), Stock { words, shelf_size: 15, sizes, has_references })
}

// Replaces a record at random before each paced step, and returns how many were refused.
fn refusals_in(edit center: Center, operations: Int) -> Int {
  for _ in 0..operations {
    size = center.replace_record()
    _ = center.heap.paced_step(advised_limit(size))
  }

  center.refusals()
}

test "the advised limit keeps up with records of 200 to 256 words" {
  set_time_limit(120s)
  (page_count, most_refused) = each((64, 100), (8, 5000))
  var center = center_at_capacity(1, page_count, 4096, sizes: (200, 256), has_references: false)
  expect refusals_in(edit center, operations: 100_000) <= most_refused
}

type EnoughPages = Int where 32 <= it <= 160
type SmallSize = Int where 2 <= it <= 16

test "it keeps up with any small records, in a heap that isn't too small" (
  seed: Int,
  page_count: EnoughPages,
  sizes: (SmallSize, SmallSize),
  has_references: Bool,
) {
  set_time_limit(120s)
  in_order = (min(sizes.0, sizes.1), max(sizes.0, sizes.1))
  var center = center_at_capacity(seed, page_count, 256, sizes: in_order, has_references)
  expect refusals_in(edit center, operations: 2000) <= if page_count >= 48 { 2 } else { 20 }
}

test "in a smaller heap, it refuses no more than the README says" {
  set_time_limit(120s)
  page_count = each(4, 8, 10, 12, 16, 24)
  (sizes, most_in_100) = each(((200, 256), 5), ((2, 3), 30))
  var center = center_at_capacity(1, page_count, 4096, sizes, has_references: true)
  operations = 5 * page_count * 4096 / sizes.1
  expect 100 * refusals_in(edit center, operations) <= most_in_100 * operations
}

// Incidents die in a random order, so pages are seldom empty and room has to come from moves.
test "steps of 8 words for each one allocated keep up with a heap that's a third live" (seed: Int) {
  set_time_limit(120s)
  var heap = Heap(96, page_words: 256), rng = random.new(seed)
  roots = List.filled_by(32, _ => heap.add_root(none))
  for root in roots { heap.store_root(root, heap.allocate(31, 0)) }
  for number in 0..20_000 {
    shelf = heap.load_root(roots[rng.below(32)]) else panic("each root has a shelf")
    heap.store(shelf, rng.below(31), incident(edit heap, number, size: 7))
    _ = heap.step(8 * 7)
  }

  expect heap.report().totals.cycles > 10
}
