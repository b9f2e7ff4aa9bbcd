import healheap { Heap, Root }
import ./helpers { at_root, chain, fill_with_garbage, incident, next_of, numbers, step_until }

// Puts a chain of four incidents on four pages of their own, and stops just before any has moved.
fn about_to_move(edit heap: Heap) -> Root {
  root = chain(edit heap, 4, gap: 56)
  heap.start_cycle()
  step_until(edit heap, :relocating)
  root
}

test "sparse pages are packed into one, even if only the reserved page is free" {
  var heap = Heap(5, page_words: 64)
  root = chain(edit heap, 4, gap: 56)
  expect heap.allocate(0, 0) fails :out_of_memory
  heap.collect()
  expect heap.report().free_pages == 4 and heap.report().totals.moved_by_steps == 4

  fill_with_garbage(edit heap)
  expect numbers(edit heap, root) == [1, 2, 3, 4]
}

test "with room to spare, a page is emptied if it's half live, but not if it's more" {
  (size, moved) = each((32, 1), (33, 0))
  var heap = Heap(3, page_words: 64)
  _ = heap.allocate(0, 0)
  _ = heap.add_root(incident(edit heap, 1, size))
  heap.collect()
  expect heap.report().totals.moved_by_steps == moved
}

test "selection leaves free pages for the dispatchers" {
  var heap = Heap(24, page_words: 64)
  _ = chain(edit heap, 80, gap: 8)
  heap.start_cycle()
  step_until(edit heap, :relocating)
  expect heap.report().free_pages == 2 and heap.report().tables_held == 4
}

test "a load moves its object, even in a full heap, and nothing moves twice" {
  var heap = Heap(5, page_words: 64)
  root = about_to_move(edit heap)
  fill_with_garbage(edit heap)
  for _ in 0..2 { _ = next_of(edit heap, at_root(edit heap, root)) }
  expect heap.report().totals.repairs == 2 and heap.report().totals.moved_by_loads == 2

  step_until(edit heap, :idle)
  expect numbers(edit heap, root) == [1, 2, 3, 4]
  totals = heap.report().totals
  expect totals.moved_by_loads == 2 and totals.moved_by_steps == 2
  expect totals.repairs == 4 and totals.forwarded_by_loads == 4
}

test "two dispatchers share one copy, wherever in the cycle each of them writes" {
  var heap = Heap(5, page_words: 64)
  ann = chain(edit heap, 2, gap: 56)
  bo = heap.add_root(next_of(edit heap, at_root(edit heap, ann)))
  heap.start_cycle()
  for _ in 0..each(0..20) { _ = heap.step(1) }
  heap.set_value(next_of(edit heap, at_root(edit heap, ann)), 0, 20)
  for _ in 0..each(0..20) { _ = heap.step(1) }
  shared_incident = at_root(edit heap, bo)
  heap.set_value(shared_incident, 0, heap.value(shared_incident, 0) + 1)
  expect shared_incident == next_of(edit heap, at_root(edit heap, ann))

  step_until(edit heap, :idle)
  fill_with_garbage(edit heap)
  expect numbers(edit heap, ann) == [1, 21] and numbers(edit heap, bo) == [21]
}

// Each page has six incidents, so those of the second that's emptied go to two pages.
test "loads move a fuller page's objects in any order, even when no page is free" {
  var heap = Heap(7, page_words: 64), desks = List<Root>()
  for number in 0..48 {
    object = incident(edit heap, number)
    if number % 4 > 0 { desks.push(heap.add_root(object)) }
  }

  expect heap.allocate(0, 0) fails :out_of_memory
  others = desks.map(desk => heap.add_root(heap.load_root(desk)))
  while heap.report().totals.cycles == 0 or heap.report().phase != :relocating { _ = heap.step(1) }
  expect heap.report().free_pages == 0

  for _ in 0..each(0..9) { _ = heap.step(1) }
  for desk in desks.reversed() {
    object = at_root(edit heap, desk)
    heap.set_value(object, 0, heap.value(object, 0) + 100)
  }

  for at, other in others {
    expect at_root(edit heap, other) == at_root(edit heap, desks[at])
  }

  heap.collect()
  expect heap.report().free_pages == 2
  fill_with_garbage(edit heap)
  for at, other in others { expect numbers(edit heap, other) == [101 + at + at / 3] }
}

test "an emptied page is reused at once, and old and new references to it aren't confused" {
  var heap = Heap(5, page_words: 64)
  root = about_to_move(edit heap)
  while heap.report().free_pages < 2 { _ = heap.step(1) }

  // This takes the address that incident 3 had, which incident 2 still refers to.
  _ = heap.allocate(0, 55)
  newcomer = heap.add_root(incident(edit heap, 99))
  expect heap.report().phase == :relocating and heap.report().tables_held == 4
  for _ in 0..each(0..3) { heap.collect() }
  expect numbers(edit heap, root) == [1, 2, 3, 4] and numbers(edit heap, newcomer) == [99]
}

test "tables are held until the next marking has repaired the references that nobody loaded" {
  var heap = Heap(5, page_words: 64)
  root = about_to_move(edit heap)
  step_until(edit heap, :idle)
  fill_with_garbage(edit heap)
  heap.start_cycle()
  step_until(edit heap, :releasing)
  expect heap.report().tables_held == 4 and heap.report().totals.forwarded_by_marking == 4

  step_until(edit heap, :selecting)
  expect heap.report().tables_held == 0
  expect numbers(edit heap, root) == [1, 2, 3, 4] and heap.report().totals.repairs == 0
}

test "a quiet heap keeps its tables until another cycle, even once loads have repaired everything" {
  var heap = Heap(16, page_words: 64)
  roots = List.filled_by(4, _ => chain(edit heap, 1, gap: 56))
  heap.collect()
  for root in roots { _ = heap.load_root(root) }
  report = heap.report()
  expect report.totals.repairs == 4 and report.totals.forwarded_by_loads == 4
  expect report.tables_held == 4

  for _ in 0..100 { expect heap.step(1000) == 0 and heap.paced_step(1000) == 0 }
  expect heap.report().tables_held == 4

  heap.collect()
  expect heap.report().tables_held == 0
}

test "a heap that's been packed moves nothing more, and lets go of its tables" {
  var heap = Heap(12, page_words: 64)
  root = chain(edit heap, 10, gap: 24)
  heap.collect()
  expect heap.report().tables_held == 5 and heap.report().totals.moved_by_steps == 10

  heap.collect()
  expect heap.report().tables_held == 0 and heap.report().totals.moved_by_steps == 10
  fill_with_garbage(edit heap)
  expect numbers(edit heap, root) == List.filled_by(10, index => index + 1)
}

test "the room beside the survivors can be allocated when no page can" {
  var heap = Heap(2, page_words: 64)
  root = chain(edit heap, 2, gap: each(0, 24))
  heap.collect()
  expect heap.allocate(0, 47) succeeds
  expect heap.allocate(0, 0) fails :out_of_memory
  expect numbers(edit heap, root) == [1, 2]
}
