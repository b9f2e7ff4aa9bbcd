import healheap { Heap, Phase, Ref, Root }

// Makes an object of `size` words, with one reference and with `number` as its first value.
pub fn incident(edit heap: Heap, number: Int, size: Int = 8) -> Ref {
  object = heap.allocate(references: 1, values: size - 2)
  heap.set_value(object, 0, number)
  object
}

pub fn at_root(edit heap: Heap, root: Root) -> Ref {
  heap.load_root(root) else panic("the root is empty")
}

pub fn next_of(edit heap: Heap, object: Ref) -> Ref {
  heap.load(object, 0) else panic("the field is empty")
}

// Lists the numbers of the incidents that are chained from a root.
pub fn numbers(edit heap: Heap, root: Root) -> List<Int> {
  var found = List<Int>(), next = heap.load_root(root)
  while next is some(object) {
    found.push(heap.value(object, 0))
    next = heap.load(object, 0)
  }

  found
}

// Makes a chain of incidents that are numbered from 1, each after `gap` words of garbage.
pub fn chain(edit heap: Heap, count: Int, gap: Int = 0) -> Root {
  root = heap.add_root(none)
  for number in reverse 1..=count {
    if gap > 0 { _ = heap.allocate(0, gap - 1) }
    object = incident(edit heap, number)
    heap.store(object, 0, heap.load_root(root))
    heap.store_root(root, object)
  }

  root
}

pub fn step_until(edit heap: Heap, phase: Phase) {
  while heap.report().phase != phase { expect heap.step(1) > 0 }
}

// Overwrites all the room that can be allocated, so that anything freed by mistake is lost.
pub fn fill_with_garbage(edit heap: Heap) {
  loop {
    _ = incident(edit heap, -1) catch _ { return }
  }
}
