// Runs a heap out, and times how it recovers. It fails if a record is lost, or if there's no room
// afterward. The time goes to standard error.
//
// To run a heap out is to make records of one size, with no steps, until one is refused. An even
// share of them are kept, each at the head of a chain that's drawn at random.

import healheap { Heap, PageCount, Root }
import random

const page_words = 4096
const chain_count = 1000

type Problem = bad_arguments | worked_with_no_limit | lost_records

Problem is Shown {
  fn text(self) -> Text {
    match self {
      :bad_arguments => "the arguments are ask|collect|rest|stall PAGES WORDS PERCENT_KEPT [LIMIT]"
      :worked_with_no_limit => "a paced step with a limit of 0 did some work"
      :lost_records => "a chain doesn't have the records that were put in it"
    }
  }
}

data Chain { root: Root, length: Int = 0 }

type Center { heap: Heap, chains: List<Chain>, record_words: Int }

fn Center.run_out(page_count: PageCount, record_words: Int, percent_kept: Int) -> Center {
  var heap = Heap(page_count, page_words), rng = random.new(1)
  var chains = List.filled_by(chain_count, _ => Chain { root: heap.add_root(none) })
  for made in 0..page_count * page_words {
    record = heap.allocate(references: 1, values: record_words - 2) catch _ { break }
    if (made + 1) * percent_kept % 100 >= percent_kept { continue }
    edit chain = chains[rng.below(chain_count)]
    heap.store(record, 0, heap.load_root(chain.root))
    heap.store_root(chain.root, record)
    chain.length += 1
  }

  Center { heap, chains, record_words }
}

fn Center.check_chains(edit self) {
  for chain in @chains {
    var length = 0, next = @heap.load_root(chain.root)
    while next is some(record) {
      length += 1
      next = @heap.load(record, 0)
    }

    if length != chain.length { fail Problem.lost_records }
  }
}

// Lets the collector fall as far behind as a few seconds allow.
fn Center.stall(edit self) {
  _ = @heap.step(1 << 24)
  for _ in 0..600_000_000 {
    if @heap.paced_step(0) != 0 { fail Problem.worked_with_no_limit }
  }
}

fn Center.ask_until_taken(edit self, limit: Int) {
  while not @takes_record() { _ = @heap.paced_step(limit) }
}

fn Center.takes_record(edit self) -> Bool {
  _ = @heap.allocate(references: 1, values: @record_words - 2) catch _ { return false }
  true
}

fn Center.collect(edit self) {
  @heap.collect()
  _ = @heap.allocate(references: 0, values: page_words - 1)
}

fn Center.step_until_rest(edit self, limit: Int) {
  while @heap.paced_step(limit) > 0 {}
  _ = @heap.allocate(references: 1, values: @record_words - 2)
}

fn main() {
  arguments = Env.args()
  if arguments.size < 4 { fail Problem.bad_arguments }
  numbers = arguments[1..].map(word => word.to_int() else fail Problem.bad_arguments)
  page_count = PageCount.of(numbers[0]) else fail Problem.bad_arguments
  limit = numbers.get(3) else 1000
  var center = Center.run_out(page_count, record_words: numbers[1], percent_kept: numbers[2])
  start = Clock.monotonic()
  match arguments[0] {
    "ask" => center.ask_until_taken(limit)
    "collect" => center.collect()
    "rest" => center.step_until_rest(limit)
    "stall" => center.stall()
    else => fail Problem.bad_arguments
  }

  Log.line("that took {Clock.monotonic() - start}")
  report = center.heap.report()
  center.check_chains()
  Console.print("{report.totals.cycles} cycles, {report.refusals} refusals")
}
