# Notes

## Open questions about the spec
None.

## Rules that must always hold
1. All dispatchers see one copy of each incident, however full the pages that are emptied.
2. No write is lost, whether it comes before, during or after a move.
3. An incident that can be reached from a root is never freed or overwritten.
4. Dispatch never freezes: a pause touches only the roots, and no step of either kind takes longer
   because the heap has more pages.
5. An emptied page may be reused at once, but its forwarding table stays until no reachable stale
   reference needs it.
6. A load always succeeds, even in a full heap. It repairs a stale field, so that the next load of
   it is one bit test.
7. Garbage doesn't crowd out new incidents: empty and sparse pages come back, and so does the
   garbage in fuller ones when room is short, even once the heap has run out and dispatchers keep
   asking.
8. A full collection always makes room for an object of any size, in a heap of small records that's
   within its capacity, or in any heap that's half live. Straight after a refusal, it makes room for
   small records up to the capacity. So do steps of either kind, by the time that they come to rest,
   if no record was made or dropped since they began. README.md defines these.
9. However full the heap is, a full collection ends, and steps come to rest once allocation stops.
10. A copy of a record starts out holding just what its original holds, in any phase of a cycle.
11. Writing a field of a copy or of its original never changes a field of the other.
12. A refused copy changes no record.
13. No step stops the program, whatever the heap's size or the limit, and however far behind the
    collector is.
14. A heap that has run out doesn't take more cycles to recover because it's larger, and recovery
    loses no record or write.

## Other rules
- A forwarding table goes after the next cycle's marking, even if loads repaired its last stale
  reference earlier.
- Dispatchers and the collector take turns. Those on several threads share the heap behind a lock.
- The usual load may prefetch beside its bit test, if that's bounded and changes no answer.
- Using another heap's Ref or Root is the caller's mistake, and isn't checked.
- A step doesn't stop inside an object.
- A heap keeps pages back for the collector to move objects to, even when it's new. That's one page,
  or one in 32, rounded down, if it has 128 or more.
- A cycle that had room for every page that it wanted to empty, and finds the heap half live with no
  page to allocate, lets dispatchers have one of those kept back, but never the last.
- From a refused allocation, an eighth of the pages are kept back, and so is the room beside the
  survivors while the collector is filling it. That lasts until the end of a cycle that had room for
  every sparse page's objects, and that either had room for the fuller pages' too or leaves an
  eighth of the pages free.
- A cycle is due once half of the pages that the last one left free are taken, after an allocation
  fails for lack of room, or if the last one had no room for a page that it wanted to empty. If it
  left under a quarter of the pages free, a large heap goes by half of those that can be allocated.
- But if a cycle saw a refusal, and leaves at most one page to allocate, the step ends there and the
  next cycle waits. That's unless what was refused still doesn't fit, or some page had no room. A
  record that's made during the wait puts the cycle off until another refusal.
- That wait lasts until the next step, and twice as many steps each time that one runs out, until a
  cycle leaves none due. A step that only waits returns more than 0.
- If `start_cycle` begins a cycle while an eighth of the pages are kept back, another follows it.
- A cycle takes at most half of the free pages, rounded up, for the objects that it moves. While an
  eighth are kept back, fuller pages' objects may take the rest.
- A page that's more than half live is only moved when room is short, and never in a heap that has
  always had half of its pages free. Sparser pages go first.
- A page stays if it's over seven eighths live, or if it's over half live and its objects are so
  large that moving them would waste more than half of what it wins. Its gaps aren't reused. Any
  page may stay if its objects are already packed at its start.
- Starting a cycle closes the pages that were being filled. So in a nearly full heap, an allocation
  can fail that would have fit before the cycle.
- An object that's made during a cycle, or dropped after it was marked, is freed by the next one.
- Live words leave out the records that were made during the cycle, and that goes for copies too.
- A copy counts as a new record of its size: for room, refusals, when a cycle is due and the pace.
- Copying isn't loading. It moves no record and adds to none of the report's totals. A copy may
  inherit stale references, and those count like any others when a load or marking meets them.
- An expired Ref stops the program even if there would have been no room for its copy.
- A quiet heap keeps its last forwarding tables until another cycle is started.
- Work by either kind of step counts toward the pace, so a paced step doesn't repeat it.
- `repairs` counts every load that rewrote its field or root, even if only the color changed.
  `forwarded_by_loads` counts those that changed the address too.
