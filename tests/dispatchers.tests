// Dispatchers and a collector on cores of their own, which share one heap behind a lock.

import cores
import healheap { Heap, Report, Root }
import ./helpers { at_root, chain, next_of, numbers }

locked port Center = Records

// Each dispatcher has a root of their own, and all of those lead to the same two incidents.
port type Records { heap: Heap, desks: List<Root> }

fn open_records() -> Records {
  var heap = Heap(8, page_words: 64)
  first = chain(edit heap, 2, gap: 56)
  desks = List.filled_by(3, _ => heap.add_root(heap.load_root(first)))
  Records { heap, desks }
}

// Adds one to the second incident's number, and returns the sum.
pub fn Records.log_call(edit self, desk: Int) -> Int {
  incident = next_of(edit @heap, at_root(edit @heap, @desks[desk]))
  @heap.set_value(incident, 0, @heap.value(incident, 0) + 1)
  @heap.value(incident, 0)
}

pub fn Records.tidy(edit self) {
  @heap.start_cycle()
  _ = @heap.step(3)
}

pub fn Records.seen_from(edit self, desk: Int) -> List<Int> { numbers(edit @heap, @desks[desk]) }

pub fn Records.report(self) -> Report { @heap.report() }

fn work(worker: Int) -> List<Int> {
  if worker < 3 { return List.filled_by(6, _ => Center.log_call(worker)) }
  for _ in 0..10 { Center.tidy() }
  []
}

test "no call is lost while three dispatchers write to an incident that's being moved" {
  with Center = open_records() {
    sums = simulate(only: [], () => cores.map([0, 1, 2, 3], worker => work(worker)))
    expect sums.flat_map(each => each).sorted() == List.filled_by(18, index => 3 + index)
    for desk in 0..3 { expect Center.seen_from(desk) == [1, 20] }

    totals = Center.report().totals
    expect totals.moved_by_loads + totals.moved_by_steps == 2
  }
}
