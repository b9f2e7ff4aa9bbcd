# healheap
A relocating garbage collector for a simulated heap, for programs that can't freeze while their
records are tidied. You call `step` between your operations, and it empties pages a little at a
time. Three bits of each reference say whether it might be stale. A load tests them once, and if
they're out of date, it finds or moves the object and repairs the field.

Add it with `stet add DIR local/healheap`, where DIR is this folder.

```stet
import local/healheap { Heap }

fn main() {
  var heap = Heap(page_count: 8, page_words: 256)
  desk = heap.add_root(heap.allocate(references: 1, values: 1))

  for _ in 0..10_000 {
    // One operation: replace the incident's note, and count the call.
    note = heap.allocate(references: 0, values: 6)
    incident = heap.load_root(desk) else panic("the desk has an incident")
    heap.store(incident, 0, note)
    heap.set_value(incident, 0, heap.value(incident, 0) + 1)

    // The Refs `note` and `incident` expire here. The root doesn't.
    _ = heap.step(budget: 56)
  }

  incident = heap.load_root(desk) else panic("the desk has an incident")
  report = heap.report()
  Console.print("{heap.value(incident, 0)} calls, {report.totals.repairs} repairs")
  Console.print("forwarding tables held: {report.tables_held}")
}
```

demo/main.stet has three dispatchers, and prints each phase of the collector. Build it with
`stet build demo/main.stet -o tmp/demo`, and run `tmp/demo`.

## Calls
| Call | What it does |
|-|-|
| `Heap(page_count, page_words = 4096)` | Makes a heap of at least 2 pages. A word is 8 bytes, and `page_words` is a power of two from 64 to 2^30. |
| `allocate(references, values)` | Returns a `Ref` to a blank object, which takes a word for each field and one more. Fails with `:out_of_memory` or `:larger_than_a_page`. |
| `allocate_copy(original)` | Returns a `Ref` to a new object with the same values, and references to the very same objects. Fails with `:out_of_memory` just when `allocate` would for that size. |
| `load`, `store` | Read and write a reference field, which may be empty. |
| `value`, `set_value` | Read and write an Int field. |
| `reference_count`, `value_count` | Say how many fields an object has. |
| `add_root`, `load_root`, `store_root`, `remove_root` | Hold a reference outside the heap, for as long as you like. |
| `step(budget)` | Does about `budget` words of work, and returns how many. It starts a cycle when one is due. |
| `paced_step(limit)` | Does what's needed to keep ahead of allocation, up to about `limit` words, and returns how many. That's 0 only if no cycle is under way or due, or the limit is 0. |
| `start_cycle()` | Starts a cycle early, as you might in a quiet spell. |
| `collect()` | Runs a whole cycle at once, or in a nearly full heap as many as it takes to make room. This one does take longer in a larger heap. |
| `report()` | Gives the phase, the free pages, the forwarding tables still held, the live words, the refusals, and totals of repairs and moves. It takes the same time in any heap. |

- **A `Ref` lasts until the next step of either kind, `start_cycle` or `collect`.** Keep a `Root`
  between operations. Use both only with the heap that they came from. Nothing checks that, and
  another heap may take them for its own, and read or write the wrong object.
- **Allocation never waits for the collector.** A budget of 8 for each word that you allocate kept up
  with a heap that's a third live. After `:out_of_memory`, keep stepping or call `collect`.
- **Copying is allocating, and not loading.** A copy counts as a new object of its size, toward the
  next cycle and the pace. It moves nothing and adds to none of the report's totals, and its time
  goes with the object's size. The references that it takes may be stale, so the first load of each
  can still count as a repair.
- **A paced step saves you guessing a budget.** It does little when there's room to spare, more as
  room runs out, and all of its limit when there's no page left to allocate. What a limit cuts short
  is made up by the next steps. Both kinds can be mixed on one heap. See "Choosing a limit".
- **Watch `live_words` and `refusals`.** The first is the size, with headers, of what the latest
  finished cycle's marking reached. It's 0 until a cycle has finished, and leaves out what was made
  during that cycle, copies included, so it's exact after a `collect`. The second counts each
  `:out_of_memory`.
- **Some pages are kept back,** since the collector needs free ones to move objects to. That's one
  page, or one in 32 if the heap has 128 or more. So an allocation can be refused while the report
  shows some free. A heap that's half live gives up one of them when a cycle can win no other.
- **A heap that has run out takes some cycles to recover,** but no more for being large. Until then
  it keeps back up to an eighth of the pages. Loads and writes go on as usual. "Sizing a heap" has
  the times.
- **Threads share a heap behind a lock,** one operation at a time, as in tests/dispatchers.tests.

## Sizing a heap
A heap's **capacity** is four fifths of the words in all but two pages, or
`(page_count - 2) * page_words * 4 / 5`. An object is **small** if it takes at most a sixteenth of a
page. If every live object is small, and what's live is within the capacity:
- Any `collect` leaves room for one object of any size up to a page.
- A `collect` straight after a refusal leaves room for new small objects, until they and what's live
  reach the capacity.
- So do steps of either kind, once they come to rest after a refusal, if no object was made or
  dropped since they began. They're at rest when one with a budget or limit above 0 returns 0.
- Steps alone get a heap that has run out back to taking records, while dispatchers keep asking.

With objects of any size, one `collect` makes room for any object if what's live fits in half of
`page_count - 2` pages. A heap that's too full may refuse, but `collect` always ends, and steps come
to rest once allocation stops.

**Room is short** once a cycle, as it starts to select pages, finds at most an eighth of them left
to allocate. Pages that are up to seven eighths live are then emptied too, the sparsest first, in
cycle after cycle. That goes on until a quarter of the pages can be allocated, or none is worth
emptying. After a refusal, neither steps nor `collect` stop at a quarter, unless you allocate a whole
heap's worth of pages before they've finished. A heap that has always had half of its pages free
never moves a page that's over half live.

A fuller heap costs more work, as the days below show. It's best not to let it run out. These are
the times that a heap of 256 MiB took to recover, with 79% of its records kept in 1,000 scattered
chains. The steps are paced ones with a limit of 1,000, and nothing else runs between them.

| To recover by | Cycles | Records of 16 words | Records of 2 words |
|-|-:|-:|-:|
| Steps, until a record is taken | 5 | 3 s, and 42,000 steps | 21 s, and 179,000 steps |
| Steps, until they rest | 11 | 5 s | 39 s |
| One `collect` | 11 | 5 s | 37 s |

Each cycle marks every live record, so the time grows with their number, though the cycles don't.
Build bench/recovery.stet like the demo, and give it `ask`, `rest` or `collect`, and `8192 16 79`.

## Choosing a limit
**Take a paced step after each operation, with a limit of 150 for each word that an operation
allocates.** That's 38,400 for a record of 256 words. If operations differ, go by their average. A
step only uses as much of its limit as it needs, so a higher one costs nothing while there's room.

With that limit, a heap at its capacity refuses at most one record in a thousand. The rule stops
holding:
- **In a heap of under 48 pages,** since each cycle closes the page that was being filled, and takes
  some of the few that are free. At its capacity, one of 32 or more refuses up to one record in a
  hundred. A smaller one, such as of 8 pages, can refuse up to 5 in a hundred records of 200 to 256
  words, and up to 30 in a hundred of 2 or 3 words. Give it more pages, even if they're smaller.
- **Beyond the capacity, or with objects that aren't small,** where no limit may be enough.
- **For an operation that needs more than the pages left to allocate,** since no step runs during
  it. If one is refused, drop what it made, step until the steps rest, and try it again.
- **While a heap that has run out is recovering.**

## How a cycle goes
1. **Marking.** A pause changes the good color and marks from the roots. Steps and loads mark the
   rest, and repair the stale references that the last cycle left. A copy marks what it refers to.
2. **Releasing.** Nothing reachable is stale now, so the last cycle's forwarding tables go.
3. **Selecting.** Empty pages are freed. One that's at most half live gets a forwarding table, and
   room is set aside for its objects, so that a load can always move one. When room is short,
   further passes take fuller pages, and a page's objects may fill one page and go on in another.
4. **Relocating.** A second pause only changes the color. Each object is moved by a step or by the
   first load that meets it. An emptied page can be reused at once, while its table stays.

## Speed
bench/day.stet runs a call center's day: 10 million operations on 100,000 incidents and their chains
of notes, in a 256 MiB heap that's a third live, with a step of 48 words after each. Build it like
the demo. On a shared Xeon core, where a cache miss takes about 190 ns:

| | The day | Mean step with work | 99.9% of those | Longest step | Peak memory |
|-|-:|-:|-:|-:|-:|
| Before tuning | 17.7 s | 2.1 us | 23 us | 240 to 390 us | 239 MiB |
| Now | 8.6 s | 0.7 us | 15 us | 35 to 70 us | 278 MiB |

`--time-steps` gives the steps' times, as each one's best of three days. On any one day the system
also interrupts a few steps, for 100 to 600 us. The longest steps scan an object of 1,024 references.

With `--paced`, each step is a paced one with a limit of 1,000. Neither of these days refuses
anything, and the second is run by `--paced 3000000 60000 2048`:

| Incidents | Heap | Live | Work for each operation | Mean step with work |
|-:|-:|-:|-:|-:|
| 100,000 | 256 MiB | 32% | 3 words | 20 words |
| 60,000 | 64 MiB | 79% | 92 words | 219 words |

The second also kept up with a budget of 100, but not with one of 48.

Most of the time is spent waiting for memory, so the heap prefetches. That never changes an answer.
- **Trails.** An object with 32 or more references counts as an index. The heap remembers up to 15
  objects that were reached from each of its entries, and asks for them all when it's next loaded.
  A `load_root` ends a trail.
- **A scout** runs ahead of marking, along many chains at once.

A heap that fits in the processor's cache gains nothing by them, and runs 10 to 20% slower.

bench/main.stet replaces incidents at random in a heap that's a quarter live, with steps of 1,000
words and one root. Give it heap sizes in MiB. These are the times of one run:

| Heap | Incidents | Longest step with a pause | Median step | 99.9% of steps | Longest step |
|-|-:|-:|-:|-:|-:|
| 16 MiB | 65,536 | 25 us | 9 us | 35 us | 63 us |
| 256 MiB | 1,048,576 | 74 us | 14 us | 70 us | 586 us |
| 4 GiB | 16,777,216 | 164 us | 16 us | 174 us | 765 us |

The budget is the same in each row, but a larger heap misses the cache more. A load that needs no
repair takes about 4 ns.

**A heap takes its objects' memory when it's made,** in huge pages where the system has them, so that
no operation waits for it later. That takes about 60 ms for 256 MiB, and marks and trails add 5%.
The rest is taken as it's first used. A forwarding table adds 3% of its page, for as many as were
ever held at once. The marking stack reserves as much address space as the heap, and uses a word for
each object that's waiting to be scanned.

**The longest step grows with `page_words` and with the roots,** whatever its budget. An object is
scanned or moved whole, and one of 4 million references took 35 ms. A million roots made a pause of
6 ms. When room is short, a step may also read the header of each live object on one page. So keep
pages small, and keep incidents in an index, and not each under its own root.

## What's proved
The heap is proved to behave like a model in which objects never move and are never freed, for any
size of heap, however full its pages, and any order of operations and steps of either kind.
model.stet has the model, and proofs/promises.stet states the spec's rules from a dispatcher's side.
The rest of proofs/ has the lemmas. None of that is in the built code.

- **One copy.** `load` and `load_root` return the object that was last stored there. Two Refs that
  haven't expired are equal exactly when they're for the same object.
- **No write is lost.** `value` returns what was last set, wherever the object has moved since. A
  write changes only its own field, and the collector changes none that you can see.
- **Nothing reachable is freed or overwritten.** A new object is blank, and has room of its own.
- **A copy starts out holding just what its original holds,** in any phase, and is an object of its
  own, so a write to one never changes the other. Copying changes no other object, moves none, adds
  to none of the report's totals, and leaves the Refs in hand good.
- **A copy is refused just when a new object of its size would be.** That's counted in `refusals`,
  and changes no object.
- **A forwarding table is held as long as a reachable reference needs it,** even once its page has
  been reused. It never sends two objects to the same place.
- **A root lasts until it's removed,** and keeps its object whatever is done with other roots.
- **A load always succeeds,** however full the heap is. It can only panic for a caller's mistake,
  such as an expired `Ref`, or if a count in the report has reached 2^63.
- **A load repairs what it reads,** so that the field or root then passes the bit test. One that
  needs no repair changes nothing but the trails. `repairs` counts just the loads that needed one.
- **A pause changes no object and no forwarding table.** The first changes no marks but those of the
  roots' objects. The second changes only the phase, the colors and where relocation starts.
- **A step does little more work than its budget or limit.** The count that it returns is over by at
  most the words in two pages, or by the number of roots if that's larger.
- **A paced step returns 0** just when its limit is 0, or no cycle is under way or due.
- **The pacer's sum for a step's budget never panics,** however long the collector has been behind.
- **The trails and the scout never panic,** and all of the above holds whatever is in them. They can
  only read the heap, and their methods return nothing for it to act on.
- **An allocation is only refused** if it's larger than a page, or if no page is free but those that
  are kept back. That's one page, or up to one in 32 in a heap of 128 or more, or up to an eighth of
  the heap while the collector is still at work after an earlier refusal. `refusals` counts just
  those that were refused for lack of room.

Where the proofs stop:
- They take it that each `Ref` and `Root` is used with the heap that it came from, which nothing
  checks. So `allocate_copy` can't copy from one heap to another, and may copy the wrong object.
- Apart from loads, that sum, the trails and the scout, they're about calls that return. They don't
  say that the rest of a step or the other calls can't panic, or that a cycle ends.
- They say what a call changes, and not how long it takes.
- They're about one call at a time, so threads need their lock.

## What's only tested
- **That no pause, step or operation takes longer in a larger heap.** test/work.sh counts each
  call's instructions under valgrind, the trails' and the scout's included. No kind of call may take
  over a quarter more in a heap that's 32 times the size. That covers a roomy heap with budgets and
  a crowded one with paced steps, and not the wait for memory, which the benchmarks time. Another
  test checks that no step asks for memory.
- **The promises in "Sizing a heap",** when room counts as short, and which pages are emptied.
  tests/capacity.tests tries them on drawn heaps, up to their capacity and beyond.
- **That paced steps keep ahead,** and do little when there's room. test/paced.sh runs the two days.
  tests/limits.tests tries the rule for a limit, with records that are replaced at random.
- **That a copy counts like a new object** toward when a cycle is due and toward the pace.
- **That garbage comes back,** that an emptied page can be reused at once, that tables do go, and
  that cycles start when they're due and end. That includes a full heap's recovery while dispatchers
  keep allocating. test/recovery.sh and tests/recovery.tests count the cycles that it takes.
- **That steps and valid operations don't panic.** Random ones run beside a model, and everything
  reachable is compared after each. Another test races three dispatchers and a collector.
  test/stall.sh takes 600 million paced steps that may do no work, and slow/rest.sh, which is run by
  hand, brings heaps of 1 and 8 GiB to rest after they've run out.
- **That tuning changed no step's work and no report.** The untuned heap is kept in
  tests/plain.tests, and random calls and small days have to get the same values, work and reports
  from both. test/day.sh checks the whole day against what the untuned heap printed, and the two
  figures that the report has gained since.
- **That `live_words` and the reports' other counts are right.**

## What's checked at run time
An expired `Ref`, a removed `Root`, a field past an object's end and a heap size that's out of range
are a caller's mistakes, and panic. But `==` doesn't check: an expired `Ref` is just unequal to every
newer one, even for the same object.
