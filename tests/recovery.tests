// A heap that has once run out of room has to get back to normal, while dispatchers keep asking.

import healheap { Heap, Root }
import random

const page_words = 512
const shelf_size = 31

// Its incidents are replaced at random, so pages are seldom empty and room has to come from moves.
type Center { heap: Heap, shelves: List<Root>, incident_size: Int, rng: random.Rng }

fn Center.new(seed: Int, page_count: Int, percent_live: Int, incident_size: Int) -> Center {
  var heap = Heap(page_count, page_words)
  live_words = page_count * page_words * percent_live / 100
  shelves = List.filled_by(live_words / (1 + shelf_size * (1 + incident_size)), _ => {
    shelf = heap.allocate(references: shelf_size, values: 0)
    for field in 0..shelf_size {
      heap.store(shelf, field, heap.allocate(incident_size - 1, 0))
    }

    heap.add_root(shelf)
  })

  Center { heap, shelves, incident_size, rng: random.new(seed) }
}

// Returns false if there was no room for the new one.
fn Center.replace_incident(edit self) -> Bool {
  incident = @heap.allocate(@incident_size - 1, 0) catch _ { return false }
  shelf = @heap.load_root(@shelves[@rng.below(@shelves.size)]) else panic("each root has a shelf")
  @heap.store(shelf, @rng.below(shelf_size), incident)
  true
}

// Calls come in, with no time for steps, until one is refused.
fn Center.surge(edit self) {
  while @replace_incident() {}
}

// Steps as the README advises for this many cycles, and returns how many incidents were refused.
fn Center.refusals_in(edit self, cycles: Int) -> Int {
  end = @heap.report().totals.cycles + cycles
  var refusals = 0
  while @heap.report().totals.cycles < end {
    if not @replace_incident() { refusals += 1 }
    _ = @heap.step(8 * @incident_size)
  }

  refusals
}

test "a heap that's a third live takes every incident again, some cycles after a surge" {
  set_time_limit(120s)
  var center = Center(seed: 1, page_count: 1024, percent_live: 33, incident_size: 4)
  expect center.refusals_in(cycles: 4) == 0

  center.surge()
  _ = center.refusals_in(cycles: 20)
  expect center.refusals_in(cycles: 4) == 0
}
