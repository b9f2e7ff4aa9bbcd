// Three dispatchers log calls on a shared board of incidents, and the collector takes a small step
// after each one. A line is printed whenever its phase changes.

import healheap { Heap, Ref, Report, Root }
import random

const board_size = 200
const call_count = 3000
const step_budget = 40

// An incident's one reference is to its latest note, and its one value counts its calls.
const latest_note = 0
const calls = 0
const note_words = 6

// A dispatcher's desk is a root, because it has to outlast the collector's steps.
type Center { heap: Heap, board: Root, desks: List<Root> }

fn Center.new() -> Center {
  var heap = Heap(page_count: 40, page_words: 256)
  board = heap.allocate(references: board_size, values: 0)
  for row in 0..board_size {
    heap.store(board, row, heap.allocate(references: 1, values: 1))
  }

  desks = List.filled_by(3, desk => heap.add_root(heap.load(board, desk)))
  board_root = heap.add_root(board)
  Center { heap, board: board_root, desks }
}

fn Center.incident_at(edit self, row: Int) -> Ref {
  board = @heap.load_root(@board) else panic("the board is never removed")
  @heap.load(board, row) else panic("every row has an incident")
}

// Logs a call on the incident at a desk, and then brings another to that desk.
fn Center.log_call(edit self, desk: Int, next_row: Int) {
  // This is the only call that can fail, so it comes before any change.
  note = @heap.allocate(references: 0, values: note_words)
  incident = @heap.load_root(@desks[desk]) else panic("every desk has an incident")
  @heap.store(incident, latest_note, note)
  @heap.set_value(incident, calls, @heap.value(incident, calls) + 1)
  @heap.store_root(@desks[desk], @incident_at(next_row))
}

fn Center.calls_on_record(edit self) -> Int {
  var total = 0
  for row in 0..board_size {
    incident = @incident_at(row)
    total += @heap.value(incident, calls)
  }

  total
}

fn print_report(call: Int, report: Report) {
  totals = report.totals
  moved = totals.moved_by_loads + totals.moved_by_steps
  numbers = [report.free_pages, report.tables_held, totals.repairs, moved]
  columns = numbers.map(number => "{number}".pad_start(9)).join("")
  Console.print("{"{call}".pad_start(4)}  {report.phase.name.pad_end(10)}{columns}")
}

fn main() {
  var center = Center(), rng = random.new(911), phase = center.heap.report().phase
  Console.print("call  phase          free   tables  repairs    moved")
  for call in 1..=call_count {
    center.log_call(desk: call % center.desks.size, next_row: rng.below(board_size))
    _ = center.heap.step(step_budget)
    report = center.heap.report()
    if report.phase != phase { print_report(call, report) }
    phase = report.phase
  }

  totals = center.heap.report().totals
  Console.print("Loads moved {totals.moved_by_loads} objects, and steps {totals.moved_by_steps}.")
  Console.print("{center.calls_on_record()} of {call_count} calls are on record.")
}
