// A cycle that's due waits while dispatchers use the last of the room, but not for ever.

import healheap { Heap }
import ./helpers { capacity_of, chain, make_records, record, step_until, take_step }

type Budget = Int where 1 <= it <= 64
type FewPages = Int where 0 <= it <= 4
type FewIncidents = Int where 0 <= it <= 4
type NoteSize = Int where 1 <= it <= 8

// The 400 live words take a few steps to collect, and leave room for over 900 notes.
test "a heap of three pages that's nearly all garbage takes most of its notes" {
  var heap = Heap(3), refusals = 0
  _ = chain(edit heap, 50)
  for _ in 0..20_000 {
    _ = heap.allocate(0, 3) catch _ { refusals += 1 }
    _ = heap.step(32)
  }

  expect refusals < 1000
}

// Beside the full pages and the one that's kept back, there's always room for 32 words of notes.
test "dispatchers get to use the room that each cycle wins" (
  full_pages: FewPages,
  empty_pages: FewPages,
  incidents: FewIncidents,
  note_size: NoteSize,
  budget: Budget,
) {
  var heap = Heap(full_pages + empty_pages + 2, page_words: 64)
  _ = chain(edit heap, 8 * full_pages + incidents)
  var notes = 0, cycles_with_refusals = Set<Int>()
  for _ in 0..500 {
    {
      _ = heap.allocate(0, note_size - 1)
      notes += 1
    } catch _ {
      _ = cycles_with_refusals.add(heap.report().totals.cycles)
    }

    _ = heap.step(budget)
  }

  expect notes >= (cycles_with_refusals.size - 1) * (32 / note_size)
}

type Gap = Int where 1 <= it <= 40

// The only room is beside the incidents, and each cycle closes it until it's nearly over.
test "dispatchers get the last of the room, however many steps there are between their calls" (
  full_pages: FewPages,
  gap: Gap,
  budget: Budget,
) {
  var heap = Heap(full_pages + 2, page_words: 64), refusing_cycles = Set<Int>()
  _ = chain(edit heap, 8 * full_pages + 2)
  for _ in 0..200 {
    {
      _ = heap.allocate(0, 3)
      refusing_cycles.clear()
    } catch _ {
      _ = refusing_cycles.add(heap.report().totals.cycles)
    }

    expect refusing_cycles.size <= 2 + gap.bit_width()
    for _ in 0..gap { _ = heap.step(budget) }
  }
}

test "a wait that's cut short doesn't make the next one longer" {
  var heap = Heap(2, page_words: 64)
  _ = chain(edit heap, 2)
  for _ in 0..100 {
    heap.start_cycle()
    expect heap.allocate(0, 3) fails :out_of_memory
    step_until(edit heap, :idle)
  }

  expect heap.step(1000) > 0 and heap.step(1000) == 0
}

// The garbage is too new for the first cycle, which only leaves the 48 words beside the incidents.
test "steps don't go quiet until there's room for what was refused in the middle of a cycle" {
  (size, cycles) = each((48, 1), (49, 2))
  var heap = Heap(4, page_words: 64)
  _ = chain(edit heap, 2)
  heap.start_cycle()
  for _ in 0..2 { _ = heap.allocate(0, 63) }
  expect heap.allocate(0, size - 1) fails :out_of_memory

  expect heap.step(1000) < 1000 and heap.report().totals.cycles == cycles
  expect heap.allocate(0, size - 1) succeeds
}

type LivePages = Int where 1 <= it <= 8
type LargerBudget = Int where 1 <= it <= 300

// That cycle leaves a page to allocate, or just the room beside a few records.
test "steps win the whole capacity, even if the cycle that saw the refusal wins little" (
  live_pages: LivePages,
  budget: LargerBudget,
  is_paced: Bool,
) {
  page_count = live_pages + 2
  var heap = Heap(page_count, page_words: 64)
  kept = make_records(edit heap, 16 * live_pages + each(0, 2), keep: 1, of: 1)
  _ = record(edit heap)
  heap.start_cycle()
  expect record(edit heap) fails :out_of_memory
  for dropped in kept { heap.remove_root(dropped.root) }
  while take_step(edit heap, budget, is_paced) > 0 {}
  for _ in 0..capacity_of(page_count, 64) / 4 { expect record(edit heap) succeeds }
}
