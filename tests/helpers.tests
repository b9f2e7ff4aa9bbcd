import healheap { Heap, Phase, Ref, Root }

// Makes an object of `size` words, with one reference and with `number` as its first value.
pub fn incident(edit heap: Heap, number: Int, size: Int = 8) -> Ref {
  object = heap.allocate(references: 1, values: size - 2)
  heap.set_value(object, 0, number)
  object
}

pub fn at_root(edit heap: Heap, root: Root) -> Ref {
  heap.load_root(root) else panic("the root is empty")
}

pub fn next_of(edit heap: Heap, object: Ref) -> Ref {
  heap.load(object, 0) else panic("the field is empty")
}

// Lists the numbers of the incidents that are chained from a root.
pub fn numbers(edit heap: Heap, root: Root) -> List<Int> {
  var found = List<Int>(), next = heap.load_root(root)
  while next is some(object) {
    found.push(heap.value(object, 0))
    next = heap.load(object, 0)
  }

  found
}

// Makes a chain of incidents that are numbered from 1, each after `gap` words of garbage.
pub fn chain(edit heap: Heap, count: Int, gap: Int = 0) -> Root {
  root = heap.add_root(none)
  for number in reverse 1..=count {
    if gap > 0 { _ = heap.allocate(0, gap - 1) }
    object = incident(edit heap, number)
    heap.store(object, 0, heap.load_root(root))
    heap.store_root(root, object)
  }

  root
}

pub fn take_step(edit heap: Heap, budget: Int, is_paced: Bool) -> Int {
  if is_paced { heap.paced_step(budget) } else { heap.step(budget) }
}

pub fn step_until(edit heap: Heap, phase: Phase) {
  while heap.report().phase != phase { expect heap.step(1) > 0 }
}

pub fn step_until_rest(edit heap: Heap) {
  while heap.paced_step(1000) > 0 {}
}

// Overwrites all the room that can be allocated, so that anything freed by mistake is lost.
pub fn fill_with_garbage(edit heap: Heap) {
  loop {
    _ = incident(edit heap, -1) catch _ { return }
  }
}

// The pages that a new heap keeps back.
pub fn reserve_of(page_count: Int) -> Int {
  if page_count < 128 { 1 } else { page_count / 32 }
}

// The README's formula, in words.
pub fn capacity_of(page_count: Int, page_words: Int) -> Int {
  (page_count - 2) * page_words * 4 / 5
}

// A record takes 4 words.
pub fn record(edit heap: Heap) -> Ref { heap.allocate(references: 0, values: 3) }

pub data Kept { root: Root, number: Int }

// Makes numbered records, and gives a root to the first `keep` in every `of`.
pub fn make_records(edit heap: Heap, count: Int, keep: Int, of: Int) -> List<Kept> {
  var kept = List<Kept>()
  for number in 0..count {
    object = record(edit heap)
    heap.set_value(object, 0, number)
    if number % of < keep { kept.push(Kept { root: heap.add_root(object), number }) }
  }

  kept
}

// Does so in a new heap with pages of 64 words, until one is refused.
pub fn fill_with_records(edit heap: Heap, keep: Int, of: Int) -> List<Kept> {
  kept = make_records(edit heap, 16 * (heap.report().free_pages - 1), keep, of)
  expect record(edit heap) fails :out_of_memory
  kept
}

pub fn have_their_numbers(edit heap: Heap, records: [Kept]) -> Bool {
  records.all(kept => heap.value(at_root(edit heap, kept.root), 0) == kept.number)
}

// Fills a page of 64 words.
pub fn page_record(edit heap: Heap) -> Ref { heap.allocate(references: 0, values: 63) }
