import healheap { Heap }
import ./helpers { at_root, chain, fill_with_garbage, incident, next_of, numbers, step_until }

test "pages of garbage are freed, and what's reachable is kept" {
  var heap = Heap(6, page_words: 64)
  root = chain(edit heap, 8)
  fill_with_garbage(edit heap)
  heap.collect()
  expect heap.report().free_pages == 5 and heap.report().totals.pages_freed == 4

  fill_with_garbage(edit heap)
  expect numbers(edit heap, root) == [1, 2, 3, 4, 5, 6, 7, 8]
}

test "a ring is kept while it has a root, and freed when it has none" {
  var heap = Heap(3, page_words: 64)
  first = incident(edit heap, 1, size: 64)
  second = incident(edit heap, 2, size: 64)
  heap.store(first, 0, second)
  heap.store(second, 0, first)
  root = heap.add_root(first)
  heap.collect()
  expect heap.report().free_pages == 1

  heap.remove_root(root)
  heap.collect()
  expect heap.report().free_pages == 3
}

test "an object made in a used page is blank" {
  var heap = Heap(2, page_words: 64)
  dirty = heap.allocate(0, 63)
  for field in 0..63 { heap.set_value(dirty, field, -1) }
  heap.collect()
  object = heap.allocate(30, 33)
  for field in 0..30 { expect heap.load(object, field) is none }
  for field in 0..33 { expect heap.value(object, field) == 0 }
}

test "an object can't hide from marking behind one that's been scanned" {
  var heap = Heap(5, page_words: 64)
  first = incident(edit heap, 1, size: 64)
  heap.store(first, 0, incident(edit heap, 2, size: 64))
  heap.store(next_of(edit heap, first), 0, incident(edit heap, 3, size: 64))
  root = heap.add_root(first)
  heap.start_cycle()
  _ = heap.step(each(0..8))

  // The third moves up behind the first, and the path that marking was following is cut.
  second = next_of(edit heap, at_root(edit heap, root))
  heap.store(at_root(edit heap, root), 0, next_of(edit heap, second))
  heap.store(second, 0, none)
  step_until(edit heap, :idle)
  fill_with_garbage(edit heap)
  expect numbers(edit heap, root) == [1, 3]
}

test "an object that's made in the middle of a cycle survives it" {
  var heap = Heap(4, page_words: 64)
  root = chain(edit heap, 1)
  heap.start_cycle()
  _ = heap.step(each(0..8))
  heap.store(at_root(edit heap, root), 0, incident(edit heap, 2))
  step_until(edit heap, :idle)
  fill_with_garbage(edit heap)
  expect numbers(edit heap, root) == [1, 2]
}

test "a field is repaired by its first load, and not by its second" {
  var heap = Heap(4, page_words: 64)
  root = chain(edit heap, 5)
  heap.start_cycle()
  for _ in 0..2 {
    expect numbers(edit heap, root) == [1, 2, 3, 4, 5]
    expect heap.report().totals.repairs == 4
  }
}

test "live words change when a cycle ends, and count an object once however it's reached" {
  var heap = Heap(8, page_words: 64)
  root = chain(edit heap, 5, gap: 8)
  _ = heap.add_root(next_of(edit heap, at_root(edit heap, root)))
  for (before, after) in [(0, 40), (40, 32)] {
    heap.start_cycle()
    while heap.report().phase is not :idle {
      expect heap.report().live_words == before
      _ = numbers(edit heap, root)
      _ = heap.step(1)
    }

    expect heap.report().live_words == after
    heap.store_root(root, none)
  }
}

test "live words leave out an object that's made during a cycle, until the next one" {
  var heap = Heap(8, page_words: 64)
  _ = chain(edit heap, 1)
  heap.start_cycle()
  _ = chain(edit heap, 2)
  step_until(edit heap, :idle)
  expect heap.report().live_words == 8

  heap.collect()
  expect heap.report().live_words == 24
}
