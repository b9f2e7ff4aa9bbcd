// The README's advice on a paced step's limit has to keep a heap that's at its capacity going.

import healheap { Heap, Root }
import random
import ./helpers { at_root }

fn advised_limit(words_allocated: Int) -> Int { 150 * words_allocated }

const shelf_size = 15

data Slot { shelf: Root, field: Int, size: Int }

// References cost more than values, since marking reads them.
type Center { heap: Heap, slots: List<Slot> = [], has_references: Bool, rng: random.Rng }

fn Center.at_capacity(
  seed: Int,
  page_count: Int,
  page_words: Int,
  sizes: (Int, Int),
  has_references: Bool,
) -> Center {
  var center = Center { heap: Heap(page_count, page_words), has_references, rng: random.new(seed) }
  var room = (page_count - 2) * page_words * 4 / 5
  while room > shelf_size {
    shelf = center.heap.add_root(center.heap.allocate(shelf_size, 0))
    room -= 1 + shelf_size
    for field in 0..shelf_size {
      slot = Slot { shelf, field, size: center.rng.between(sizes.0, sizes.1) }
      if slot.size > room { return center }
      room -= slot.size
      center.fill(slot)
      center.slots.push(slot)
    }
  }

  center
}

fn Center.fill(edit self, slot: Slot) {
  references = if @has_references { slot.size - 1 } else { 0 }
  record = @heap.allocate(references, values: slot.size - 1 - references)
  @heap.store(at_root(edit @heap, slot.shelf), slot.field, record)
}

// Replaces a record at random before each paced step, and returns how many were refused.
fn Center.refusals_in(edit self, operations: Int) -> Int {
  for _ in 0..operations {
    slot = @slots[@rng.below(@slots.size)]
    @fill(slot) catch :out_of_memory {}
    _ = @heap.paced_step(advised_limit(slot.size))
  }

  @heap.report().refusals
}

test "the advised limit keeps up with records of 200 to 256 words" {
  set_time_limit(120s)
  (page_count, most_refused) = each((64, 100), (8, 5000))
  var center = Center.at_capacity(1, page_count, 4096, sizes: (200, 256), has_references: false)
  expect center.refusals_in(operations: 100_000) <= most_refused
}

type EnoughPages = Int where 32 <= it <= 160
type SmallSize = Int where 2 <= it <= 16

test "it keeps up with any small records, in a heap that isn't too small" (
  seed: Int,
  page_count: EnoughPages,
  sizes: (SmallSize, SmallSize),
  has_references: Bool,
) {
  set_time_limit(120s)
  in_order = (min(sizes.0, sizes.1), max(sizes.0, sizes.1))
  var center = Center.at_capacity(seed, page_count, 256, sizes: in_order, has_references)
  expect center.refusals_in(operations: 2000) <= if page_count >= 48 { 2 } else { 20 }
}

test "in a smaller heap, it refuses no more than the README says" {
  set_time_limit(120s)
  page_count = each(4, 8, 10, 12, 16, 24)
  (sizes, most_in_100) = each(((200, 256), 5), ((2, 3), 30))
  var center = Center.at_capacity(1, page_count, 4096, sizes, has_references: true)
  operations = 5 * page_count * 4096 / sizes.1
  expect 100 * center.refusals_in(operations) <= most_in_100 * operations
}
