import healheap { Heap, Phase, Ref, Report }
import ./helpers { at_root, chain, fill_with_garbage, next_of, numbers, step_until }

fn with_values(edit heap: Heap, values: [Int], references: Int = 0) -> Ref {
  object = heap.allocate(references, values.size)
  for field, value in values { heap.set_value(object, field, value) }
  object
}

fn values_of(heap: Heap, object: Ref) -> List<Int> {
  List.filled_by(heap.value_count(object), field => heap.value(object, field))
}

fn references_of(edit heap: Heap, object: Ref) -> List<Ref?> {
  List.filled_by(heap.reference_count(object), field => heap.load(object, field))
}

fn one_to(last: Int) -> List<Int> { List.filled_by(last, index => index + 1) }

fn incident_and_unit(edit heap: Heap) -> (Ref, Ref) {
  unit = with_values(edit heap, [11, 12])
  incident = with_values(edit heap, [7, -1], references: 3)
  for field in [0, 2] { heap.store(incident, field, unit) }
  (incident, unit)
}

test "a copy is a record of its own, with the original's values and references" {
  var heap = Heap(8, page_words: 64)
  (incident, unit) = incident_and_unit(edit heap)
  copied = heap.allocate_copy(incident)
  expect copied != incident and values_of(heap, copied) == [7, -1]
  expect references_of(edit heap, copied) == [unit, none, unit]
}

test "a copy and its original are written apart, and share the records that they refer to" {
  var heap = Heap(8, page_words: 64)
  (incident, unit) = incident_and_unit(edit heap)
  copied = heap.allocate_copy(incident)
  heap.set_value(copied, 0, 8)
  heap.store(copied, 0, none)
  expect heap.value(incident, 0) == 7 and heap.load(incident, 0) == unit

  heap.set_value(incident, 1, 5)
  expect heap.value(copied, 1) == -1

  heap.set_value(next_of(edit heap, incident), 0, 99)
  expect heap.load(copied, 2) is some(shared_unit) and heap.value(shared_unit, 0) == 99
}

test "a copy outlives its original, and keeps what it refers to" {
  var heap = Heap(8, page_words: 64)
  (incident, _) = incident_and_unit(edit heap)
  root = heap.add_root(heap.allocate_copy(incident))
  heap.collect()
  expect heap.report().live_words == 9

  fill_with_garbage(edit heap)
  copied = at_root(edit heap, root)
  unit = next_of(edit heap, copied)
  expect values_of(heap, copied) == [7, -1] and values_of(heap, unit) == [11, 12]
  expect references_of(edit heap, copied) == [unit, none, unit]
}

test "the copy of a record that refers to itself refers to the original" {
  var heap = Heap(8, page_words: 64)
  original = heap.allocate(references: 1, values: 0)
  heap.store(original, 0, original)
  copied = heap.allocate_copy(original)
  expect copied != original and references_of(edit heap, copied) == [original]
}

test "a record with no fields can be copied" {
  var heap = Heap(8, page_words: 64)
  original = heap.allocate(references: 0, values: 0)
  copied = heap.allocate_copy(original)
  expect copied != original and heap.reference_count(copied) == 0 and heap.value_count(copied) == 0
}

test "a copy that's refused is counted, and changes no record" {
  var heap = Heap(2, page_words: 64)
  original = with_values(edit heap, one_to(31))
  copied = heap.allocate_copy(original)
  expect heap.allocate_copy(original) fails :out_of_memory
  expect heap.report().refusals == 1
  expect values_of(heap, original) == one_to(31) and values_of(heap, copied) == one_to(31)
}

test "a record that fills a page can be copied" {
  var heap = Heap(3, page_words: 64)
  copied = heap.allocate_copy(with_values(edit heap, one_to(63)))
  expect values_of(heap, copied) == one_to(63) and heap.report().free_pages == 1
}

test "copying an index repairs and moves nothing, in any phase" {
  var heap = Heap(64, page_words: 4096)
  root = heap.add_root(heap.allocate(references: 1024, values: 0))
  for entry in 0..1024 {
    heap.store(at_root(edit heap, root), entry, with_values(edit heap, [entry; 7]))
    _ = heap.allocate(references: 0, values: 23)
  }

  phase = each(Phase.all)
  if phase is not :relocating { heap.collect() }
  if phase is not :idle { heap.start_cycle() }
  step_until(edit heap, phase)
  index = at_root(edit heap, root)
  before = heap.report().totals
  copied = heap.allocate_copy(index)
  expect heap.report().totals == before

  for entry in 0..1024 {
    expect heap.load(copied, entry) is some(record)
      and record == heap.load(index, entry)
      and values_of(heap, record) == [entry; 7]
  }
}

// The first cycle moves the chain, and the second starts with its references stale. So this copies
// a record whose reference hasn't been marked, hasn't moved yet, or needs a table that's about to
// go.
test "a copy alone keeps what its original referred to, wherever in two cycles it's made" {
  var heap = Heap(8, page_words: 64)
  root = chain(edit heap, 3, gap: 56)
  calls = each(0..=60)
  for _ in 0..calls {
    if heap.report().phase is :idle { heap.start_cycle() } else { _ = heap.step(1) }
  }

  expect calls < 60 or heap.report().totals.cycles >= 2
  original = at_root(edit heap, root)
  heap.store_root(root, heap.allocate_copy(original))
  heap.store(original, 0, none)
  step_until(edit heap, :idle)
  for _ in 0..each(0..3) { heap.collect() }
  fill_with_garbage(edit heap)
  expect numbers(edit heap, root) == [1, 2, 3]
}

test "live words leave out a copy that's made during a cycle, but not what it refers to" {
  var heap = Heap(8, page_words: 64)
  root = chain(edit heap, 2)
  heap.start_cycle()
  original = at_root(edit heap, root)
  _ = heap.add_root(heap.allocate_copy(original))
  heap.store(original, 0, none)
  step_until(edit heap, :idle)
  expect heap.report().live_words == 16

  heap.collect()
  expect heap.report().live_words == 24
}

// Returns each paced step's work and report, while records of one size are copied or made anew.
fn paced_steps(limit: Int, are_copies: Bool) -> List<(Int, Report)> {
  var heap = Heap(12, page_words: 64)
  root = chain(edit heap, 30, gap: 4)
  List.filled_by(300, _ => {
    original = at_root(edit heap, root)
    _ = (if are_copies { heap.allocate_copy(original) } else { heap.allocate(1, 6) }) catch _ {}
    work = heap.paced_step(limit)
    var report = heap.report()

    // A copy marks what it refers to, so marking meets the same stale references in another order.
    if report.phase is :marking { report.totals.forwarded_by_marking = 0 }
    (work, report)
  })
}

test "copies bring on cycles, set the pace and are refused just as new records are" {
  (limit, has_refusals) = each((2, true), (1000, false))
  steps = paced_steps(limit, are_copies: true)
  expect steps == paced_steps(limit, are_copies: false)

  (_, report) = steps[steps.size - 1]
  expect report.totals.cycles > 2 and (report.refusals > 0) == has_refusals
}
