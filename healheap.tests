import sim
import tasks

test "a new object is blank, and keeps what's written to it" {
  var heap = Heap(2)
  incident = heap.allocate(references: 2, values: 3)
  expect heap.reference_count(incident) == 2 and heap.value_count(incident) == 3
  expect heap.load(incident, 1) is none and heap.value(incident, 2) == 0

  note = heap.allocate(references: 0, values: 1)
  heap.store(incident, 1, note)
  heap.store(incident, 0, incident)
  heap.set_value(incident, 0, Int.min_value())
  expect heap.load(incident, 1) == note and heap.load(incident, 0) == incident
  expect heap.value(incident, 0) == Int.min_value() and heap.value(note, 0) == 0

  heap.store(incident, 1, none)
  expect heap.load(incident, 1) is none
}

test "an object may fill a page, but no more" {
  var heap = Heap(3, page_words: 64)
  expect heap.allocate(30, 33) succeeds
  expect heap.allocate(30, 34) fails :larger_than_a_page
  expect heap.allocate(1 << 56, 1 << 56) fails :larger_than_a_page
}

test "allocation leaves the last page for the collector" {
  var heap = Heap(3, page_words: 64)
  for _ in 0..16 { _ = heap.allocate(0, 7) }
  expect heap.allocate(0, 0) fails :out_of_memory
}

test "the report counts refusals for lack of room, and not for size" {
  var heap = Heap(2, page_words: 64)
  _ = heap.allocate(0, 63)
  for refusals in 0..3 {
    expect heap.allocate(0, 64) fails :larger_than_a_page
    expect heap.report().refusals == refusals
    expect heap.allocate(0, 0) fails :out_of_memory
  }

  heap.collect()
  expect heap.report().refusals == 3
}

test "a root holds what was last stored in it" {
  var heap = Heap(2)
  fire = heap.allocate(0, 1)
  flood = heap.allocate(0, 1)
  first = heap.add_root(fire)
  second = heap.add_root(none)
  expect heap.load_root(first) == fire and heap.load_root(second) is none

  heap.store_root(second, flood)
  heap.remove_root(first)
  expect heap.load_root(second) == flood
}

// Runs a caller's mistake on a heap that has one object, with one field of each kind.
fn panics(mistake: concurrent fn(edit Heap, Ref)) -> Bool {
  sim.allow_panics(1)
  tasks.isolated(() => {
    var heap = Heap(2, page_words: 64)
    object = heap.allocate(1, 1) catch _ { return false }
    mistake(edit heap, object)
    false
  }) catch _ {
    true
  }
}

test "a field past an object's end is refused" {
  expect not panics((edit heap, object) => heap.set_value(object, 0, 5))
  expect panics((edit heap, object) => heap.set_value(object, 1, 5))
  expect panics((edit heap, object) => { _ = heap.value(object, 1) })
  expect panics((edit heap, object) => heap.store(object, 1, none))
  expect panics((edit heap, object) => { _ = heap.load(object, 1) })
}

test "a removed root isn't mistaken for the one that takes its slot" {
  call = each("load_root", "store_root", "remove_root")
  expect panics((edit heap, object) => {
    removed = heap.add_root(object)
    heap.remove_root(removed)
    _ = heap.add_root(object)
    match call {
      "load_root" => _ = heap.load_root(removed)
      "store_root" => heap.store_root(removed, object)
      else => heap.remove_root(removed)
    }
  })
}

test "a Ref that's kept across a call of the collector is refused" {
  call = each("step", "paced_step", "start_cycle", "collect")
  is_target = each(false, true)
  expect panics((edit heap, object) => {
    match call {
      "step" => _ = heap.step(0)
      "paced_step" => _ = heap.paced_step(0)
      "start_cycle" => heap.start_cycle()
      else => heap.collect()
    }

    if is_target { _ = heap.add_root(object) } else { heap.set_value(object, 0, 5) }
  })
}

test "start_cycle only expires the Refs, if a cycle is under way" {
  var heap = Heap(8, page_words: 64)
  root = heap.add_root(heap.allocate(0, 1))
  heap.start_cycle()
  first = heap.load_root(root) else panic("the root has a record")
  before = heap.report()
  heap.start_cycle()
  expect heap.report() == before
  expect heap.load_root(root) is some(second) and second != first and heap.value(second, 0) == 0

  sim.allow_panics(1)
  expect tasks.isolated(() => heap.value(first, 0)) fails _
}

test "an expired Ref can't be copied, even when there's no room for the copy" {
  is_full = each(false, true)
  is_expired = each(false, true)
  expect is_expired == panics((edit heap, object) => {
    if is_full {
      _ = heap.allocate(0, 60) catch _ {}
    }

    if is_expired { _ = heap.step(0) }
    _ = heap.allocate_copy(object) catch _ {}
  })
}
