// The garbage in pages that are over half live comes back, so a heap can be filled to its capacity.

import healheap { Heap }
import ./drawn { Drawn, Parts, Percent, Plan }
import ./helpers {
  Kept, at_root, fill_with_records, have_their_numbers, incident, make_records, record,
  step_until_rest, take_step,
}

test "a full collection wins back the garbage in pages that are nine sixteenths live" {
  var heap = Heap(100, page_words: 64)
  kept = fill_with_records(edit heap, keep: 9, of: 16)
  expect heap.report().live_words == 0 and heap.report().refusals == 1

  heap.collect()
  expect heap.report().live_words == 3564
  expect kept.size == 891 and have_their_numbers(edit heap, kept)
  for _ in 0..363 { expect record(edit heap) succeeds }
  expect have_their_numbers(edit heap, kept)
}

test "a full collection makes room for a whole page, in a heap that's three quarters live" {
  var heap = Heap(100, page_words: 64)
  _ = fill_with_records(edit heap, keep: 3, of: 4)
  heap.collect()
  expect heap.report().live_words == 4752
  expect heap.allocate(0, 63) succeeds
  expect heap.allocate(0, 64) fails :larger_than_a_page
  expect heap.report().refusals == 1
}

// Copies each record in one operation, and keeps no copy.
fn archive(edit heap: Heap, records: [Kept]) {
  for kept in records { _ = heap.allocate_copy(at_root(edit heap, kept.root)) }
}

test "steps make room for an operation that was refused, if it fits the capacity" {
  var heap = Heap(100), kept = List<Kept>()
  for number in 0..16_640 {
    object = incident(edit heap, number, size: 16)
    if number % 16 < 9 { kept.push(Kept { root: heap.add_root(object), number }) }
  }

  expect archive(edit heap, kept) fails :out_of_memory
  step_until_rest(edit heap)
  expect archive(edit heap, kept) succeeds
  expect kept.size == 9360 and have_their_numbers(edit heap, kept)
}

test "a heap that has always had half of its pages free moves no fuller page" {
  var heap = Heap(100, page_words: 64)
  _ = make_records(edit heap, 320, keep: 3, of: 4)
  heap.collect()
  report = heap.report()
  expect report.totals.moved_by_steps == 0 and report.totals.moved_by_loads == 0
  expect report.free_pages == 80 and report.live_words == 960
}

fn moves(heap: Heap) -> Int {
  heap.report().totals.moved_by_steps + heap.report().totals.moved_by_loads
}

test "nor does a heap of any size in which exactly half are free, even after a refusal" {
  page_count = each(2..=33)
  var heap = Heap(page_count, page_words: 64)
  kept = make_records(edit heap, 16 * (page_count / 2), keep: 1, of: 1)
  for at in 0..kept.size by 4 { heap.remove_root(kept[at].root) }
  if page_count == 2 { expect record(edit heap) fails :out_of_memory }
  for _ in 0..2 { heap.collect() }
  expect moves(heap) == 0
}

test "room is short once an eighth of the pages are left to allocate, and until a quarter are" {
  var heap = Heap(80, page_words: 64)
  _ = make_records(edit heap, 16 * 68, keep: 5, of: 8)
  heap.collect()
  expect moves(heap) == 0 and heap.report().free_pages == 1 + 11

  _ = make_records(edit heap, 16, keep: 5, of: 8)
  heap.collect()
  expect 1 + 20 <= heap.report().free_pages < 1 + 24
}

test "a page is emptied if it's seven eighths live, but not if it's more" {
  (keep, free_pages) = each((14, 3), (15, 1))
  var heap = Heap(17, page_words: 64)
  _ = heap.allocate(0, 3)
  kept = make_records(edit heap, 16 * 16 - 1, keep, of: 16)
  expect record(edit heap) fails :out_of_memory
  heap.collect()
  expect heap.report().free_pages == free_pages and have_their_numbers(edit heap, kept)
}

test "the sparsest pages get the room first, wherever they are" {
  var heap = Heap(36, page_words: 64)
  for keep in [14, 12, 10, 8] { _ = make_records(edit heap, 16 * 8, keep, of: 16) }
  heap.start_cycle()
  while heap.report().totals.cycles == 0 { _ = heap.step(1) }

  // The cycle may take two free pages, which hold the records of four of the last eight.
  expect heap.report().tables_held == 4 and moves(heap) == 4 * 8
}

fn fill_with_pages(edit heap: Heap) -> Int {
  var count = 0
  loop {
    _ = heap.add_root(heap.allocate(0, 63) catch _ { return count })
    count += 1
  }
}

test "a new heap keeps back one page, or one in 32 if it has 128 or more" {
  (page_count, usable) = each((100, 99), (127, 126), (128, 124), (159, 155), (160, 155))
  var heap = Heap(page_count, page_words: 64)
  expect fill_with_pages(edit heap) == usable
  heap.collect()
  expect fill_with_pages(edit heap) == 0
}

test "a large heap that's half live gives up pages that it keeps back, if no others can be won" {
  (page_count, page_words, count) = each((128, 4096, 125), (512, 1024, 509))
  uses_steps = each(false, true)
  var heap = Heap(page_count, page_words)
  for _ in 0..count {
    object = heap.allocate(0, page_words / 2) catch :out_of_memory {
      if uses_steps { step_until_rest(edit heap) } else { heap.collect() }
      heap.allocate(0, page_words / 2)
    }

    _ = heap.add_root(object)
  }

  heap.collect()
  expect heap.allocate(0, page_words - 1) succeeds
}

type Budget = Int where 1 <= it <= 300

test "within the capacity, any full collection makes room for a page" (
  plan: Plan,
  has_run_out: Bool,
) {
  set_time_limit(120s)
  var drawn = Drawn.within_capacity(plan, has_run_out)
  for _ in 0..3 {
    drawn.heap.collect()
    expect drawn.heap.report().live_words == drawn.live_words
    expect drawn.heap.allocate(0, drawn.page_words() - 1) succeeds
  }

  expect have_their_numbers(edit drawn.heap, drawn.kept)
}

fn Drawn.fill_to_capacity(edit self) {
  var room = @capacity() - @live_words
  largest = @page_words() / 16
  while room > 0 {
    size = min(@rng.between(largest - 1, largest), room)
    _ = @heap.allocate(0, size - 1)
    room -= size
  }
}

test "one that follows a refusal makes room up to the capacity" (plan: Plan, has_run_out: Bool) {
  set_time_limit(120s)
  var drawn = Drawn.within_capacity(plan, has_run_out)
  drawn.run_out()
  drawn.heap.collect()
  expect drawn.fill_to_capacity() succeeds
  expect have_their_numbers(edit drawn.heap, drawn.kept)
}

// The last refusal may come anywhere in a cycle, and that cycle may have marked what's then
// dropped.
test "so do steps, by the time that they come to rest" (
  plan: Plan,
  budget: Budget,
  is_paced: Bool,
  starts_cycle: Bool,
  percent_of_capacity: Percent,
) {
  set_time_limit(120s)
  var drawn = Drawn(plan, parts: 16)
  for _ in 0..drawn.rng.below(3) {
    if drawn.rng.below(2) == 0 { drawn.run_out() } else { drawn.heap.start_cycle() }
    _ = drawn.heap.step(drawn.rng.below(1 << drawn.rng.below(14)))
  }

  drawn.run_out()
  if starts_cycle { drawn.heap.start_cycle() }
  drawn.drop_down_to(drawn.capacity() * percent_of_capacity / 100)
  while take_step(edit drawn.heap, budget, is_paced) > 0 {}
  expect drawn.fill_to_capacity() succeeds
  expect have_their_numbers(edit drawn.heap, drawn.kept)
}

test "one full collection makes room in a heap that's half live, with objects of any size" (
  plan: Plan,
  parts: Parts,
  has_run_out: Bool,
) {
  set_time_limit(120s)
  var drawn = Drawn(plan, parts)
  drawn.drop_down_to((drawn.page_count - 2) * drawn.page_words() / 2)
  if has_run_out { drawn.run_out() }
  drawn.heap.collect()
  expect drawn.heap.allocate(0, drawn.page_words() - 1) succeeds
  expect have_their_numbers(edit drawn.heap, drawn.kept)
}
