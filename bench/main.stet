// Times loads, pauses and steps in heaps of each size that's given, in MiB.
//
// The incidents hang from a tree under one root and fill a quarter of the heap. They're replaced in
// a random order, which leaves nearly every page sparse and hardly any empty.

import healheap { Heap, Ref, Root }
import random

const page_words = 4096
const pages_per_mib = 32
const incident_words = 8
const shelf_size = 256
const budget = 1000

// With a step after this many replacements, the budget is about 8 words for each one allocated.
const batch_size = 16

type Mebibytes = Int where 1 <= it <= 1 << 14
data BadSize {}

BadSize is Shown {
  fn text(self) -> Text { "each argument is a heap's size in MiB, from 1 to 16384" }
}

// A tree of three levels, whose top is as wide as it needs to be.
type Archive { heap: Heap, top: Root, size: Int }

fn Archive.new(mebibytes: Mebibytes) -> Archive {
  page_count = mebibytes * pages_per_mib
  size = page_count * page_words / 4 / incident_words
  var heap = Heap(page_count, page_words)
  top = heap.add_root(heap.allocate(size.ceil_div(shelf_size * shelf_size), 0))
  var archive = Archive { heap, top, size }
  for number in 0..size { archive.replace_incident(number) }
  archive
}

fn Archive.shelf_for(edit self, number: Int) -> Ref {
  top = @heap.load_root(@top) else panic("the tree has a top")
  @child(@child(top, number / (shelf_size * shelf_size)), number / shelf_size % shelf_size)
}

fn Archive.child(edit self, parent: Ref, field: Int) -> Ref {
  if @heap.load(parent, field) is some(child) { return child }
  child = @heap.allocate(shelf_size, 0)
  @heap.store(parent, field, child)
  child
}

fn Archive.replace_incident(edit self, number: Int) {
  incident = @heap.allocate(references: 1, values: incident_words - 2)
  @heap.set_value(incident, 0, number)
  @heap.store(@shelf_for(number), number % shelf_size, incident)
}

fn Archive.check_incidents(edit self) {
  for number in 0..@size {
    incident = @heap.load(@shelf_for(number), number % shelf_size) else panic("one was lost")
    if @heap.value(incident, 0) != number { panic("one was overwritten") }
  }
}

fn nanoseconds_each(start: MonotonicTime, count: Int) -> Text {
  (F64((Clock.monotonic() - start).micros()) * 1000.0 / F64(count)).to_fixed(1)
}

fn time_collector(mebibytes: Mebibytes) {
  var archive = Archive(mebibytes), rng = random.new(1)
  var steps = List<Int>(), longest_pause = 0
  batches = 8 * archive.size / batch_size
  start = Clock.monotonic()
  for _ in 0..batches {
    for _ in 0..batch_size { archive.replace_incident(rng.below(archive.size)) }
    before = archive.heap.report().phase
    step_start = Clock.monotonic()
    work = archive.heap.step(budget)
    micros = (Clock.monotonic() - step_start).micros()
    if work > 0 { steps.push(micros) }
    after = archive.heap.report().phase
    if after != before and after is :marking | :relocating {
      longest_pause = max(longest_pause, micros)
    }
  }

  each_replacement = nanoseconds_each(start, batches * batch_size)
  archive.check_incidents()
  steps.sort_by_int(micros => micros)
  totals = archive.heap.report().totals
  Console.print("{mebibytes} MiB, {archive.size.with_commas()} incidents, {totals.cycles} cycles")
  Console.print("  a replacement and its share of the steps: {each_replacement} ns")
  Console.print("  the longest step with a pause in it: {longest_pause} us")
  median = steps[steps.size / 2]
  rare = steps[steps.size * 999 / 1000]
  Console.print("  steps: median {median} us, 99.9% {rare} us, longest {steps[steps.size - 1]} us")
}

// Follows a ring that fits in the processor's cache, so that the time is the load's own.
fn time_loads() {
  var heap = Heap(2)
  ring = List.filled_by(1000, _ => heap.allocate(1, 0))
  for at, object in ring { heap.store(object, 0, ring[(at + 1) % ring.size]) }
  count = 100_000_000
  var here = ring[0]
  start = Clock.monotonic()
  for _ in 0..count { here = heap.load(here, 0) else panic("the ring is closed") }
  if here != ring[0] { panic("whole laps end where they began") }
  Console.print("a load that needs no repair: {nanoseconds_each(start, count)} ns")
}

fn main() {
  time_loads()
  for argument in Env.args() {
    time_collector(Mebibytes.of(argument.to_int() else fail BadSize {}) else fail BadSize {})
  }
}
