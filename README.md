# healheap
healheap is a Stet package for programs that can't freeze while their memory is tidied, such as the
dispatch software at an emergency call center. It gives you a simulated heap to keep records in, and
a garbage collector that works in small steps between your operations. No step takes longer because
the heap is larger.

The collector wins room by moving records together. That leaves the references to them out of date,
and the heap repairs each one when you next load it. So you always see one copy of each record, and
no write is lost.

## An example
Run these commands in the folder that holds this one, which they take to be called healheap. They
make a program, and add the package to it.

```sh
stet new desk tool empty
cd desk
stet add ../healheap local/healheap
```

Put this in src/main.stet. It makes 70,000 words of notes, in a heap that only has 16,384.

```stet
import local/healheap { Heap }

fn main() {
  var heap = Heap(page_count: 64, page_words: 256)

  // A root keeps the incident alive, and finds it wherever it has been moved to.
  desk = heap.add_root(heap.allocate(references: 1, values: 1))

  for _ in 0..10_000 {
    // This is one operation. It replaces the incident's note, and counts the call.
    note = heap.allocate(references: 0, values: 6)
    incident = heap.load_root(desk) else panic("the desk has an incident")
    heap.store(incident, 0, note)
    heap.set_value(incident, 0, heap.value(incident, 0) + 1)

    // The collector may do 150 words of work for each of the note's 7 words.
    // `note` and `incident` can't be used after this, but `desk` can.
    _ = heap.paced_step(limit: 150 * 7)
  }

  incident = heap.load_root(desk) else panic("the desk has an incident")
  report = heap.report()
  Console.print("{heap.value(incident, 0)} calls, {report.refusals} refused")
  Console.print("{report.totals.pages_freed} pages freed, {report.totals.repairs} repairs")
}
```

Then `stet run` prints:

```text
10000 calls, 0 refused
255 pages freed, 8 repairs
```

demo/main.stet is a longer example, which has three dispatchers and prints what the collector is
doing. In this folder, build it with `stet build demo/main.stet -o tmp/demo`, and run `tmp/demo`.

## Terms
- A heap is made of equal **pages**, and sizes are counted in **words** of 8 bytes.
- An **object**, or **record**, has reference fields, which lead to objects, and value fields, which
  hold Ints. It takes a word for each field and one for its header, and has to fit in a page.
- A **`Ref`** is a short-lived handle on an object, and a **`Root`** is a lasting one. An object is
  **live** if it can be reached from a root, and is otherwise garbage.
- **Dispatchers** are the parts of your program that use the heap. They take turns with the
  collector: an **operation** is what they do in their turn, and a **step** is what it does in its.
- Steps add up to **cycles**. A cycle **marks** what's live, **selects** the pages that are worth
  emptying, and **relocates** their live objects, which are called **survivors**. Marking and
  relocating each begin with a **pause**, a piece of work that can't be split between steps.
- A reference is **stale** if it has an address that its object has left, or is about to. The old
  page's **forwarding table** gives the new address.
- Each reference has a **color** of three bits, which shows whether it might be stale. A load checks
  that by one **bit test**, and if the test fails, it **repairs** the field.
- An allocation is **refused** if it fails with `:out_of_memory`. The heap has then **run out**.
- The collector is **at rest** when no cycle is under way or due.

## Calls
| Call | What it does |
|-|-|
| `Heap(page_count, page_words = 4096)` | Makes a heap of at least 2 pages. `page_words` is a power of two from 64 to 2^30. |
| `allocate(references, values)` | Returns a `Ref` to a new object, whose references are empty and whose values are 0. Fails with `:out_of_memory` or `:larger_than_a_page`. |
| `allocate_copy(original)` | Returns a `Ref` to a new object with the same values, and references to the very same objects. Fails with `:out_of_memory` just when `allocate` would for that size. |
| `load`, `store` | Read and write a reference field, which may be empty. |
| `value`, `set_value` | Read and write an Int field. |
| `reference_count`, `value_count` | Say how many fields an object has. |
| `add_root`, `load_root`, `store_root`, `remove_root` | Hold a reference outside the heap, for as long as you like. |
| `step(budget)` | Does about `budget` words of work, and returns how many. It starts a cycle when one is due. |
| `paced_step(limit)` | Does what's needed to keep ahead of allocation, up to about `limit` words, and returns how many. That's 0 only if no cycle is under way or due, or the limit is 0. |
| `start_cycle()` | Starts a cycle early, as you might in a quiet spell. |
| `collect()` | Runs a whole cycle at once, or in a nearly full heap as many as it takes to make room. This one does take longer in a larger heap. |
| `report()` | Gives the phase, the free pages, the forwarding tables still held, the live words, the refusals, and totals of repairs and moves. It takes the same time in any heap. |

- **A `Ref` expires at the next step of either kind, `start_cycle` or `collect`.** Keep a `Root`
  between operations. Use both only with the heap that they came from. Nothing checks that, and
  another heap may take them for its own, and read or write the wrong object.
- **The mistakes that are checked cause a panic.** Those are an expired `Ref`, a removed `Root`, a
  field past an object's end and a heap size that's out of range. But `==` doesn't check: an expired
  `Ref` is just unequal to every newer one, even for the same object.
- **Copying is allocating, and not loading.** A copy counts as a new object of its size, toward the
  next cycle and the pace. It moves nothing and adds to none of the report's totals, and its time
  goes with the object's size. The references that it takes may be stale, so the first load of each
  can still count as a repair.
- **Watch `live_words` and `refusals`.** The first is the size, with headers, of what the latest
  finished cycle's marking reached. It's 0 until a cycle has finished, and leaves out what was made
  during that cycle, copies included, so it's exact after a `collect`. The second counts each
  `:out_of_memory`.
- **Threads share a heap behind a lock,** one operation at a time, as in tests/dispatchers.tests.

## Taking steps
**Take a paced step after each operation, with a limit of 150 for each word that an operation
allocates.** That's 38,400 for a record of 256 words. If operations differ, go by their average. A
step only uses as much of its limit as it needs, so a higher one costs nothing while there's room.

A paced step does little when there's plenty of room, more as room runs out, and all of its limit
when there's no page left to allocate. What a limit cuts short is made up by the next steps.

To set the amount of work yourself, call `step` with a budget. One of 8 for each word that you
allocate kept up with a heap that's a third live. Both kinds of step can be mixed on one heap.

The collector is at rest when a step with a budget or limit above 0 returns 0. In a nearly full
heap, a cycle that's due may wait for you to use the last of the room. A step that only waits
returns more than 0, so a step that returns less than its budget isn't a sign of rest.

**The longest step grows with `page_words` and with the roots,** whatever its budget. A step doesn't
stop inside an object, and one of 4 million references took 35 ms. A million roots made a pause of
6 ms. In a crowded heap, a step may also read the header of each live object on one page. So keep
pages small, and reach your records through other objects, and not each from a root of its own.

## Sizing a heap
A heap's **capacity** is four fifths of the words in all but two pages, or
`(page_count - 2) * page_words * 4 / 5`. An object is **small** if it takes at most a sixteenth of a
page. Give a heap at least 48 pages, keep its objects small, and keep what's live within its
capacity. With paced steps and the limit above, it then refuses at most one record in a thousand.

That rule stops holding in four cases:
- **The heap has under 48 pages.** Each cycle closes the page that was being filled, and takes some
  of the few that are free. At its capacity, a heap of 32 or more refuses up to one record in a
  hundred. A smaller one, such as of 8 pages, can refuse up to 5 in a hundred records of 200 to 256
  words, and up to 30 in a hundred of 2 or 3 words. In a heap of a few pages, a stream of small
  records can keep a large one out for good, and a budget of 8 for each word can refuse some records
  when the heap is far from full. Give it more pages, even if they're smaller.
- **It's beyond its capacity, or has objects that aren't small.** Then no limit may be enough, and
  refusals can come suddenly. With 256 pages, records of 4 to 28 words and the advised limit, a heap
  that was 87% live refused none, and one that was 89% live refused 95 in a hundred.
- **One operation needs more than the pages left to allocate.** No step runs during an operation. If
  one is refused, drop what it made, step until the collector is at rest, and try it again.
- **The heap has run out, and hasn't recovered yet.** The next section covers that.

A heap with any number of pages can win its room back. If every live object is small, and what's
live is within the capacity:
- Any `collect` leaves room for one object of any size up to a page.
- A `collect` straight after a refusal leaves room for new small objects, until they and what's live
  reach the capacity.
- So do steps of either kind, once they come to rest after a refusal, if no object was made or
  dropped since they began.
- Steps alone get a heap that has run out back to taking records, while dispatchers keep asking.

With objects of any size, one `collect` makes room for any object if what's live fits in half of
`page_count - 2` pages. A heap that's too full may refuse, but `collect` always ends, and steps come
to rest once allocation stops.

## Running out
**Allocation never waits for the collector.** After `:out_of_memory`, keep stepping or call
`collect`. Loads and writes go on as usual meanwhile.

**Some pages are kept back,** even in a new heap, since the collector needs free ones to move
objects to. This **reserve** is one page, or one in 32, rounded down, if the heap has 128 or more.
So an allocation can be refused while the report shows some free. A heap that's half live gives up
one of them when a cycle can win no other.

**A heap that has run out takes some cycles to recover,** and until then it keeps back up to an
eighth of the pages. From 128 pages up, a larger heap takes no more cycles. But each cycle marks
every live record, so a recovery can take many seconds, and it's best not to let a heap run out.

## How it works
A cycle has four phases, and the report's phase is `:idle` between cycles.
1. **Marking.** A pause changes the one color that passes the bit test, and marks from the roots.
   Steps and loads mark the rest, and repair the stale references that the last cycle left. A copy
   marks what it refers to.
2. **Releasing.** Nothing reachable is stale now, so the last cycle's forwarding tables go.
3. **Selecting.** Empty pages are freed. One that's at most half live gets a forwarding table, and
   room is set aside for its objects, so that a load can always move one. When room is short,
   further passes take fuller pages, and a page's objects may fill one page and go on in another.
4. **Relocating.** A second pause only changes the color. Each object is moved by a step or by the
   first load that meets it. An emptied page can be reused at once, while its table stays.

**Room is short** once a cycle, as it starts to select pages, finds at most an eighth of them left
to allocate. Only then are pages that are over half live emptied, the sparsest first, and never one
that's over seven eighths live. That goes on in cycle after cycle, until a quarter of the pages can
be allocated, or none is worth emptying. After a refusal, neither steps nor `collect` stop at a
quarter, unless you allocate a whole heap's worth of pages before they've finished. A heap that has
always had half of its pages free never moves a page that's over half live. parts/policy.stet has
the rules on room, in order from a refusal to rest.

**The heap prefetches,** which is to ask for memory before it's needed, since most of its time is
spent waiting for memory. That takes a bounded amount of work, and never changes an answer.
- **Trails.** An object with 32 or more references counts as an index. The heap remembers up to 15
  objects that were reached from each of its entries, and asks for them all when it's next loaded.
  A `load_root` ends a trail.
- **A scout** runs ahead of marking, along many chains at once.

A heap that fits in the processor's cache gains nothing by them, and runs 10 to 20% slower.

## What's proved
The heap is proved to behave like a model in which objects never move and are never freed, for any
size of heap, however full its pages, and any order of operations and steps of either kind.
model.stet has the model, and proofs/promises.stet states the spec's rules from a dispatcher's side.
The rest of proofs/ has the lemmas. None of that is in the built code.

- **One copy.** `load` and `load_root` return the object that was last stored there. Two Refs that
  haven't expired are equal exactly when they're for the same object.
- **No write is lost.** `value` returns what was last set, wherever the object has moved since. A
  write changes only its own field, and the collector changes none that you can see.
- **Nothing reachable is freed or overwritten.** A new object is blank, and has room of its own.
- **A copy starts out holding just what its original holds,** in any phase, and is an object of its
  own, so a write to one never changes the other. Copying changes no other object, moves none, adds
  to none of the report's totals, and leaves the Refs in hand good.
- **A copy is refused just when a new object of its size would be.** That's counted in `refusals`,
  and changes no object.
- **A forwarding table is held as long as a reachable reference needs it,** even once its page has
  been reused. It never sends two objects to the same place.
- **A root lasts until it's removed,** and keeps its object whatever is done with other roots.
- **A load always succeeds,** however full the heap is. It can only panic for a caller's mistake,
  such as an expired `Ref`, or if a count in the report has reached 2^63.
- **A load repairs what it reads,** so that the field or root then passes the bit test. One that
  needs no repair changes nothing but the prefetching's trails. `repairs` counts just the loads that
  needed one.
- **A pause changes no object and no forwarding table.** The one that starts marking changes no
  marks but those of the roots' objects. The one that starts relocating changes only the phase, the
  colors and where relocation starts.
- **A step does little more work than its budget or limit.** The count that it returns is over by at
  most the words in two pages, or by the number of roots if that's larger.
- **A paced step returns 0** just when its limit is 0, or no cycle is under way or due.
- **The sum that sets a paced step's work never panics,** however long the collector is behind.
- **The prefetching's trails and scout never panic,** and all of the above holds whatever is in
  them. They can only read the heap, and their methods return nothing for it to act on.
- **An allocation is only refused** if it's larger than a page, or if no page is free but those that
  are kept back. That's one page, or up to one in 32 in a heap of 128 or more, or up to an eighth of
  the heap while the collector is still at work after an earlier refusal. `refusals` counts just
  those that were refused for lack of room.

Where the proofs stop:
- They take it that each `Ref` and `Root` is used with the heap that it came from, which nothing
  checks. So `allocate_copy` can't copy from one heap to another, and may copy the wrong object.
- Apart from loads, that sum, the trails and the scout, they're about calls that return. They don't
  say that the rest of a step or the other calls can't panic, or that a cycle ends.
- They say what a call changes, and not how long it takes.
- They're about one call at a time, so threads need their lock.

## What's only tested
- **That no pause, step or operation takes longer in a larger heap.** test/work.sh counts each
  call's instructions under valgrind, the trails' and the scout's included. No kind of call may take
  over a quarter more in a heap that's 32 times the size. That covers a roomy heap with budgets and
  a crowded one with paced steps, and not the wait for memory, which the benchmarks time. Another
  test checks that no step asks for memory.
- **The promises in "Sizing a heap",** when room counts as short, and which pages are emptied.
  tests/capacity.tests and tests/recovery.tests try them on random heaps, up to their capacity and
  beyond. What that section says of heaps that are 87% and 89% live, and of a heap of a few pages,
  was seen by hand and has no test.
- **That paced steps keep ahead,** and do little when there's room. test/paced.sh runs the two paced
  days under "Speed". tests/limits.tests tries the rule for a limit, with records that are replaced
  at random.
- **That a copy counts like a new object** toward when a cycle is due and toward the pace.
- **That garbage comes back,** that an emptied page can be reused at once, that tables do go, and
  that cycles start when they're due and end. That includes a full heap's recovery while dispatchers
  keep allocating. test/recovery.sh and tests/recovery.tests count the cycles that it takes, and
  tests/waiting.tests tries a cycle's wait.
- **That steps and valid operations don't panic.** Random ones run beside a model, and everything
  reachable is compared after each. Another test races three dispatchers and a collector.
  test/stall.sh takes 600 million paced steps that may do no work, and slow/rest.sh, which is run by
  hand, brings heaps of 1 and 8 GiB to rest after they've run out.
- **That each step's work and each report follow the rules.** tests/plain.tests has a second heap,
  written with no care for speed. Random calls and small days have to get the same values, work and
  reports from both. test/day.sh checks the benchmark's whole day against its recorded output.
- **That `live_words` and the reports' other counts are right.**
- **That the example above runs as shown.** test/readme.sh follows it.

## Speed
Build each of these benchmarks like the demo. Their times are from a shared Xeon core, where a cache
miss takes about 190 ns.

**bench/day.stet runs a call center's day.** That's 10 million operations on 100,000 incidents and
their chains of notes, in a 256 MiB heap that's a third live, with a step of 48 words after each.

| The day | Mean step with work | 99.9% of those | Longest step | Peak memory |
|-:|-:|-:|-:|-:|
| 8.6 s | 0.7 us | 15 us | 35 to 70 us | 278 MiB |

`--time-steps` gives the steps' times, as each one's best of three days. On any one day the system
also interrupts a few steps, for 100 to 600 us. The longest steps scan an object of 1,024
references.

With `--paced`, each step is a paced one with a limit of 1,000. Neither of these days refuses
anything, and the second is run by `--paced 3000000 60000 2048`:

| Incidents | Heap | Live | Work for each operation | Mean step with work |
|-:|-:|-:|-:|-:|
| 100,000 | 256 MiB | 32% | 3 words | 20 words |
| 60,000 | 64 MiB | 79% | 92 words | 219 words |

So a fuller heap costs more work. The second also kept up with a budget of 100, but not with 48.

**bench/main.stet compares sizes of heap,** which you give it in MiB. It replaces incidents at
random in a heap that's a quarter live, with steps of 1,000 words and one root. These are one run's
times:

| Heap | Incidents | Longest step with a pause | Median step | 99.9% of steps | Longest step |
|-|-:|-:|-:|-:|-:|
| 16 MiB | 65,536 | 25 us | 9 us | 35 us | 63 us |
| 256 MiB | 1,048,576 | 74 us | 14 us | 70 us | 586 us |
| 4 GiB | 16,777,216 | 164 us | 16 us | 174 us | 765 us |

The budget is the same in each row, but a larger heap misses the cache more. A load that needs no
repair takes about 4 ns.

**bench/recovery.stet times a recovery.** Give it `ask`, `rest` or `collect`, and `8192 16 79`, for
a heap of 256 MiB with 79% of its records kept in 1,000 scattered chains. The steps are paced ones
with a limit of 1,000, and nothing else runs between them.

| To recover by | Cycles | Records of 16 words | Records of 2 words |
|-|-:|-:|-:|
| Steps, until a record is taken | 5 | 3 s, and 42,000 steps | 21 s, and 179,000 steps |
| Steps, until they rest | 11 | 5 s | 39 s |
| One `collect` | 11 | 5 s | 37 s |

**A heap takes its objects' memory when it's made,** in huge pages where the system has them, so
that no operation waits for it later. That takes about 60 ms for 256 MiB, and marks and trails add
5%. The rest is taken as it's first used. A forwarding table adds 3% of its page, for as many as
were ever held at once. The marking stack reserves as much address space as the heap, and uses a
word for each object that's waiting to be scanned.
