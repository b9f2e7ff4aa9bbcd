// Times a call center's day, or with --time-steps, the collector's steps in it.
//
// With --paced, the steps are paced ones. It may be given the number of operations, then of open
// incidents, and then of pages. The day's time goes to standard error, so that two builds' outputs
// can be compared.

import healheap { Heap, PageCount, Ref, Root }
import random

const page_words = 4096
const desk_count = 200
const unit_count = 500
const shelf_size = 1024
const budget = 48
const paced_limit = 1000

// An incident's references. Its third is left empty.
const unit_field = 0
const notes_field = 1

// An incident's values. The first counts its notes.
const incident_values = 10
const note_count_field = 0

data BadArguments {}

BadArguments is Shown {
  fn text(self) -> Text {
    "the arguments are [--time-steps] [--paced] [OPERATIONS [INCIDENTS [PAGES]]]"
  }
}

type IncidentCount = Int where 1000 <= it <= shelf_size * shelf_size

data Day { operations: Int, incident_count: IncidentCount, page_count: PageCount, is_paced: Bool }

type Center {
  heap: Heap,
  index: Root,
  units: Root,
  desks: List<Root>,
  incident_count: IncidentCount,
  is_paced: Bool,
  rng: random.Rng,
  // Adds up every value that's been read.
  checksum: Int = 0,
  steps_with_work: Int = 0,
}

// 100,000 incidents get 256 MiB, of which they fill about a third.
fn usual_page_count(incident_count: IncidentCount) -> PageCount { 8192 * incident_count / 100_000 }

fn Center.new(day: Day) -> Center {
  Day { incident_count, page_count, is_paced, .. } = day
  var heap = Heap(page_count, page_words)
  units = heap.allocate(references: unit_count, values: 0)
  for unit in 0..unit_count {
    heap.store(units, unit, heap.allocate(references: 0, values: 4))
  }

  index = heap.allocate(references: incident_count.ceil_div(shelf_size), values: 0)
  for shelf in 0..heap.reference_count(index) {
    heap.store(index, shelf, heap.allocate(references: shelf_size, values: 0))
  }

  desks = List.filled_by(desk_count, _ => heap.add_root(none))
  index_root = heap.add_root(index)
  units_root = heap.add_root(units)
  rng = random.new(1)
  var center = Center {
    heap,
    index: index_root,
    units: units_root,
    desks,
    incident_count,
    is_paced,
    rng,
  }

  for number in 0..incident_count { center.replace_incident(number) }
  for _ in 0..5 * incident_count { center.add_note(center.rng.below(incident_count)) }
  center
}

fn Center.shelf_for(edit self, number: Int) -> Ref {
  index = @heap.load_root(@index) else panic("the index is never removed")
  @heap.load(index, number / shelf_size) else panic("the index has every shelf")
}

fn Center.incident(edit self, number: Int) -> Ref {
  @heap.load(@shelf_for(number), number % shelf_size) else panic("every incident is open")
}

// The values take all 64 bits, as text or times would.
fn Center.write_values(edit self, object: Ref, first: Int) {
  text = Int.wrap(@rng.next())
  for field in first..@heap.value_count(object) { @heap.set_value(object, field, text +% field) }
}

fn Center.read_values(edit self, object: Ref) {
  var sum = 0
  for field in 0..@heap.value_count(object) { sum = sum +% @heap.value(object, field) }
  @checksum = @checksum +% sum
}

fn Center.bring_to_desk(edit self, number: Int) {
  incident = @incident(number)
  @read_values(incident)
  var next = @heap.load(incident, notes_field)
  while next is some(note) {
    @read_values(note)
    next = @heap.load(note, 0)
  }

  @heap.store_root(@desks[@rng.below(desk_count)], incident)
}

fn Center.add_note(edit self, number: Int) {
  incident = @incident(number)
  note = @heap.allocate(references: 1, values: @rng.between(4, 30))
  @write_values(note, first: 0)
  @heap.store(note, 0, @heap.load(incident, notes_field))
  @heap.store(incident, notes_field, note)
  @heap.set_value(incident, note_count_field, @heap.value(incident, note_count_field) + 1)
}

// A new incident has no notes. Five are added for each replacement, so five stays the average.
fn Center.replace_incident(edit self, number: Int) {
  incident = @heap.allocate(references: 3, values: incident_values)
  @write_values(incident, first: note_count_field + 1)
  units = @heap.load_root(@units) else panic("the units are never removed")
  @heap.store(incident, unit_field, @heap.load(units, @rng.below(unit_count)))
  @heap.store(@shelf_for(number), number % shelf_size, incident)
}

fn Center.operate(edit self) {
  number = @rng.below(@incident_count)
  match @rng.below(100) {
    0..=69 => @bring_to_desk(number)
    70..=94 => @add_note(number)
    else => @replace_incident(number)
  }
}

inline fn Center.step(edit self) -> Int {
  work = if @is_paced { @heap.paced_step(paced_limit) } else { @heap.step(budget) }
  @steps_with_work += Int(work > 0)
  work
}

// Returns the work that the steps did.
fn Center.run(edit self, operations: Int) -> Int {
  var work = 0
  for _ in 0..operations {
    @operate()
    work += @step()
  }

  work
}

// Returns the microseconds that each step took, apart from those that had nothing to do.
fn Center.time_steps(edit self, operations: Int) -> List<Int> {
  var steps = List<Int>()
  for _ in 0..operations {
    @operate()
    start = Clock.monotonic()
    if @step() > 0 { steps.push((Clock.monotonic() - start).micros()) }
  }

  steps
}

fn summary(steps: [Int]) -> Text {
  if steps.is_empty() { return "no step had work" }
  sorted = steps.sorted()
  mean = (F64(steps.sum()) / F64(steps.size)).to_fixed(2)
  rare = sorted[steps.size * 999 / 1000]
  "mean {mean} us, 99.9% {rare} us, longest {sorted.last_items(5).reversed()} us"
}

// The system interrupts some steps, and those are the longest of any one day. Every day has the
// same steps, so each step's best time of three shows what the collector itself took.
fn time_steps(day: Day) {
  days = List.filled_by(3, _ => {
    var center = Center(day)
    center.time_steps(day.operations)
  })

  for steps in days { Console.print("one day: {summary(steps)}") }
  best = List.filled_by(days[0].size, at => min(days[0][at], min(days[1][at], days[2][at])))
  Console.print("each step's best: {summary(best)}")
}

fn time_day(day: Day) {
  start = Clock.monotonic()
  var center = Center(day)
  opened = Clock.monotonic()
  work = center.run(day.operations)
  Log.line("opening took {opened - start}, and the day {Clock.monotonic() - opened}")
  Console.print("checksum {center.checksum}, work {work}")
  Console.print("{center.heap.report()}")
  if day.is_paced { Console.print("steps with work: {center.steps_with_work}") }
}

fn main() {
  arguments = Env.args()
  times_steps = arguments.size > 0 and arguments[0] == "--time-steps"
  rest = arguments[Int(times_steps)..]
  is_paced = rest.size > 0 and rest[0] == "--paced"
  numbers = rest[Int(is_paced)..].map(word => word.to_int() else fail BadArguments {})
  operations = numbers.get(0) else 10_000_000
  incidents = IncidentCount.of(numbers.get(1) else 100_000) else fail BadArguments {}
  pages = PageCount.of(numbers.get(2) else usual_page_count(incidents)) else fail BadArguments {}
  day = Day { operations, incident_count: incidents, page_count: pages, is_paced }
  if times_steps { time_steps(day) } else { time_day(day) }
}
