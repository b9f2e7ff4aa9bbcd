# Notes

## Open questions about the spec
- **How soon must a forwarding table go?** The spec says that it stays until no reachable stale
  reference needs it. Only a trace of the heap can tell, so a table goes after the next cycle's
  marking, even if loads repaired its last stale reference earlier.
- **Do dispatchers run in parallel with the collector?** The spec puts the steps "between the
  dispatchers' operations", so they take turns. Dispatchers on several threads share the heap
  behind a lock.
- **May the usual load do more than its bit test?** One bit test decides whether a field needs
  repair, as the spec says. Beside it, a load checks its arguments, prefetches, and may note where
  it led. That's taken to be allowed, since it changes no answer and saves a third of a day's time.
- **Should a Ref or a Root from another heap be refused?** It isn't, and can read, overwrite or
  remove the wrong thing without warning. Telling heaps apart takes a random number in `Heap.new`,
  and then every program that imports the package has to grant it `Random`.
- **Should more pages be kept back all the time?** All but one can be filled, so a heap that runs out
  needs several cycles to recover, and refuses most new objects meanwhile. Always keeping back an
  eighth would shorten that, but a heap would hold an eighth less.
- **Should a page that's just over half live be compacted?** The spec only has sparse pages emptied.
  So at worst a heap is full while nearly half of it is garbage, and should be sized for that.
- **Should a step be able to stop inside an object?** It can't, so its length depends on the page
  size, though not on the number of pages. That only matters with pages far above the default.

## Rules that must always hold
1. All dispatchers see one copy of each incident.
2. No write is lost, whether it comes before, during or after a move.
3. An incident that can be reached from a root is never freed or overwritten.
4. Dispatch never freezes: a pause touches only the roots, and no step grows with the heap.
5. An emptied page may be reused at once, but its forwarding table stays until no reachable stale
   reference needs it.
6. A load always succeeds, even in a full heap. It repairs a stale field, so that the next load of
   it is one bit test.
7. Garbage doesn't crowd out new incidents: empty and sparse pages come back, even once the heap has
   run out and dispatchers keep asking.

## Other rules
- One free page is always kept back from allocation, for the collector to move objects to. From a
  refused allocation until the end of a cycle that had room for every sparse page's objects, an
  eighth of the pages are. So is the room beside the survivors, while selection is filling it.
- A cycle is due once half of the pages that the last one left free are taken, after an allocation
  fails for lack of room, or if the last one had no room for some sparse page's objects.
- But if a cycle saw a refusal, and leaves at most one page to allocate, the next waits for another
  refusal. That's unless what was refused still doesn't fit, or some sparse page had no room.
- A cycle takes at most half of the free pages, rounded up, for the objects that it moves.
- A page that's more than half live is never moved, and its gaps aren't reused. A sparse one may stay
  too, if its objects are already packed at its start.
- Starting a cycle closes the pages that were being filled. So in a nearly full heap, an allocation
  can fail that would have fit before the cycle.
- An object that's made during a cycle, or dropped after it was marked, is freed by the next one.
- A quiet heap keeps its last forwarding tables until another cycle is started.
- `repairs` counts every load that rewrote its field or root, even if only the color changed.
  `forwarded_by_loads` counts those that changed the address too.
