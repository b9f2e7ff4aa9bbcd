// Runs cycles in a roomy or a crowded heap of the given number of pages, for test/work.sh to count
// each call's instructions. It reads the clock before and after a call, and then prints its kind.
//
// Everything grows with the heap but the roots and the objects' sizes: the marking stack, the free
// pages, the tables, the stale references and the indexes that want trails.

import healheap { Heap, Ref, Root }

const page_words = 64

// A shelf is wide enough to count as an index. Its last reference is to the next shelf, which
// marking follows first, so that all the incidents wait on its stack.
const shelf_size = 32

data BadArguments {}

BadArguments is Shown {
  fn text(self) -> Text { "the arguments are roomy or crowded, and a number of pages" }
}

fn counted<T, E>(kind: Str, call: fn() -> T fails E) -> T fails E {
  _ = Clock.monotonic()
  answer = call()
  _ = Clock.monotonic()
  Console.print(kind)
  answer
}

// Leaves a sparse page, a page of garbage and a dense page for each shelf.
fn stock(edit heap: Heap, shelf_count: Int) -> Root {
  root = heap.add_root(none)
  for _ in 0..shelf_count {
    incidents = List.filled_by(4, _ => {
      incident = heap.allocate(references: 1, values: 1)
      heap.store(incident, 0, heap.allocate(references: 0, values: 1))
      _ = heap.allocate(references: 0, values: 10)
      incident
    })

    _ = heap.allocate(references: 0, values: page_words - 1)
    shelf = heap.allocate(references: shelf_size, values: page_words - shelf_size - 1)
    for field, incident in incidents { heap.store(shelf, field, incident) }
    heap.store(shelf, shelf_size - 1, heap.load_root(root))
    heap.store_root(root, shelf)
  }

  root
}

fn step(edit heap: Heap) {
  phase = heap.report().phase
  _ = counted("step_while_{phase}", () => heap.step(1))
}

fn load(edit heap: Heap, object: Ref, field: Size) -> Ref? {
  counted("load", () => heap.load(object, field))
}

// Gives an incident on the desk's shelf a new note, and moves the desk to the next shelf.
fn dispatch(edit heap: Heap, desk: Root) {
  shelf = counted("load_root", () => heap.load_root(desk)) else return
  incident = load(edit heap, shelf, 0) else panic("a shelf has incidents")
  _ = load(edit heap, incident, 0)
  note = counted("allocate", () => heap.allocate(references: 0, values: 1))
  counted("store", () => heap.store(incident, 0, note))
  next = load(edit heap, shelf, shelf_size - 1)
  counted("store_root", () => heap.store_root(desk, next))
}

// Paced steps run a cycle in a heap that's short of room, whose pages are three quarters live.
fn empty_fuller_pages(page_count: Int) {
  var heap = Heap(page_count, page_words)
  root = heap.add_root(none)
  while heap.report().free_pages > page_count / 10 {
    _ = heap.allocate(references: 0, values: 15)
    for _ in 0..4 {
      incident = heap.allocate(references: 1, values: 10)
      heap.store(incident, 0, heap.load_root(root))
      heap.store_root(root, incident)
    }
  }

  while heap.report().totals.cycles == 0 {
    _ = counted("paced_step_while_{heap.report().phase}", () => heap.paced_step(1))
  }

  if heap.report().tables_held < page_count / 20 { panic("too few fuller pages were emptied") }
}

fn empty_sparse_pages(page_count: Int) {
  var heap = Heap(page_count, page_words)
  top = stock(edit heap, page_count / 4)
  desk = heap.add_root(none)

  // The first cycle is due already. The others have stale references to repair.
  step(edit heap)
  for cycle in 0..3 {
    heap.store_root(desk, heap.load_root(top))
    if cycle > 0 { counted("start_cycle", () => heap.start_cycle()) }
    while heap.report().phase is not :idle {
      step(edit heap)
      if cycle == 1 or heap.report().phase is :relocating { dispatch(edit heap, desk) }
    }
  }

  _ = counted("report", () => heap.report())
}

// Copies a shelf as each phase begins. The second cycle's marking finds its references stale.
fn copy_shelves(page_count: Int) {
  var heap = Heap(page_count, page_words)
  top = stock(edit heap, page_count / 4)
  while heap.report().totals.cycles < 2 {
    phase = heap.report().phase
    shelf = heap.load_root(top) else panic("the heap has shelves")
    _ = counted("allocate_copy_while_{phase}", () => heap.allocate_copy(shelf))
    heap.start_cycle()
    while heap.report().phase == phase { _ = heap.step(1) }
  }
}

fn main() {
  [shape, pages] = Env.args() else fail BadArguments {}
  page_count = pages.to_int() else fail BadArguments {}
  if shape == "roomy" {
    empty_sparse_pages(page_count)
    return copy_shelves(page_count)
  }

  if shape != "crowded" { fail BadArguments {} }
  empty_fuller_pages(page_count)
}
