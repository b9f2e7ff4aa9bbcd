// Times a call center's day, as a whole and then step by step.
//
// Its arguments are the number of operations and the number of open incidents, and both may be left
// out. What it computes goes to standard output, and the times go to standard error.

import healheap { Heap, Ref, Root }
import random

const page_words = 4096
const desk_count = 200
const unit_count = 500
const shelf_size = 1024
const budget = 48

// An incident's references. Its third is left empty.
const unit_field = 0
const notes_field = 1

// An incident's values. The first counts its notes.
const incident_values = 10
const note_count_field = 0

data BadArguments {}

BadArguments is Shown {
  fn text(self) -> Text { "the arguments are [--time-steps] [OPERATIONS [INCIDENTS]]" }
}

type IncidentCount = Int where 1000 <= it <= shelf_size * shelf_size

type Center {
  heap: Heap,
  index: Root,
  units: Root,
  desks: List<Root>,
  incident_count: IncidentCount,
  rng: random.Rng,
  // Adds up every value that's been read.
  checksum: Int = 0,
}

// 100,000 incidents get 256 MiB, of which they fill about a third.
fn Center.new(incident_count: IncidentCount) -> Center {
  var heap = Heap(8192 * incident_count / 100_000, page_words)
  units = heap.allocate(references: unit_count, values: 0)
  for unit in 0..unit_count {
    heap.store(units, unit, heap.allocate(references: 0, values: 4))
  }

  index = heap.allocate(references: incident_count.ceil_div(shelf_size), values: 0)
  for shelf in 0..heap.reference_count(index) {
    heap.store(index, shelf, heap.allocate(references: shelf_size, values: 0))
  }

  desks = List.filled_by(desk_count, _ => heap.add_root(none))
  index_root = heap.add_root(index)
  units_root = heap.add_root(units)
  rng = random.new(1)
  var center = Center { heap, index: index_root, units: units_root, desks, incident_count, rng }
  for number in 0..incident_count { center.replace_incident(number) }
  for _ in 0..5 * incident_count { center.add_note(center.rng.below(incident_count)) }
  center
}

fn Center.shelf_for(edit self, number: Int) -> Ref {
  index = @heap.load_root(@index) else panic("the index is never removed")
  @heap.load(index, number / shelf_size) else panic("the index has every shelf")
}

fn Center.incident(edit self, number: Int) -> Ref {
  @heap.load(@shelf_for(number), number % shelf_size) else panic("every incident is open")
}

// The values take all 64 bits, as text or times would.
fn Center.write_values(edit self, object: Ref, first: Int) {
  text = Int.wrap(@rng.next())
  for field in first..@heap.value_count(object) { @heap.set_value(object, field, text +% field) }
}

fn Center.read_values(edit self, object: Ref) {
  var sum = 0
  for field in 0..@heap.value_count(object) { sum = sum +% @heap.value(object, field) }
  @checksum = @checksum +% sum
}

fn Center.bring_to_desk(edit self, number: Int) {
  incident = @incident(number)
  @read_values(incident)
  var next = @heap.load(incident, notes_field)
  while next is some(note) {
    @read_values(note)
    next = @heap.load(note, 0)
  }

  @heap.store_root(@desks[@rng.below(desk_count)], incident)
}

fn Center.add_note(edit self, number: Int) {
  incident = @incident(number)
  note = @heap.allocate(references: 1, values: @rng.between(4, 30))
  @write_values(note, first: 0)
  @heap.store(note, 0, @heap.load(incident, notes_field))
  @heap.store(incident, notes_field, note)
  @heap.set_value(incident, note_count_field, @heap.value(incident, note_count_field) + 1)
}

// A new incident has no notes. Five are added for each replacement, so five stays the average.
fn Center.replace_incident(edit self, number: Int) {
  incident = @heap.allocate(references: 3, values: incident_values)
  @write_values(incident, first: note_count_field + 1)
  units = @heap.load_root(@units) else panic("the units are never removed")
  @heap.store(incident, unit_field, @heap.load(units, @rng.below(unit_count)))
  @heap.store(@shelf_for(number), number % shelf_size, incident)
}

fn Center.operate(edit self) {
  number = @rng.below(@incident_count)
  match @rng.below(100) {
    0..=69 => @bring_to_desk(number)
    70..=94 => @add_note(number)
    else => @replace_incident(number)
  }
}

// Returns the work that the steps did.
fn Center.run(edit self, operations: Int) -> Int {
  var work = 0
  for _ in 0..operations {
    @operate()
    work += @heap.step(budget)
  }

  work
}

// Reading the clock slows the day down, so this is a run of its own.
fn Center.run_and_time_steps(edit self, operations: Int) -> Int {
  var work = 0, steps = List<Int>()
  for _ in 0..operations {
    @operate()
    start = Clock.monotonic()
    done = @heap.step(budget)
    if done > 0 { steps.push((Clock.monotonic() - start).micros()) }
    work += done
  }

  if steps.is_empty() { return work }
  steps.sort_by_int(micros => micros)
  mean = (F64(steps.sum()) / F64(steps.size)).to_fixed(2)
  Log.line("{steps.size} steps had work: mean {mean} us, 99.9% {steps[steps.size * 999 / 1000]} us")
  Log.line("the longest, in us: {steps.last_items(10).reversed()}")
  work
}

fn main() {
  arguments = Env.args()
  times_steps = arguments.size > 0 and arguments[0] == "--time-steps"
  numbers = arguments[Int(times_steps)..].map(word => word.to_int() else fail BadArguments {})
  operations = numbers.get(0) else 10_000_000
  incident_count = IncidentCount.of(numbers.get(1) else 100_000) else fail BadArguments {}

  start = Clock.monotonic()
  var center = Center(incident_count)
  opened = Clock.monotonic()
  work = if times_steps { center.run_and_time_steps(operations) } else { center.run(operations) }
  Log.line("opening took {opened - start}, and the day {Clock.monotonic() - opened}")
  Console.print("checksum {center.checksum}, work {work}")
  Console.print("{center.heap.report()}")
}
