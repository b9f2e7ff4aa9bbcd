# Notes

## Open questions about the spec
- Is rule 11 meant for heaps of under 128 pages too? They keep back one page whatever their size, so
  their cycles do grow. Near its capacity, a heap of 16 pages took a record again after 3 cycles,
  one of 127 pages after 12, and those of 128 to 8,192 pages after 5 or 6.

## Rules that must always hold
1. All dispatchers see one copy of each incident.
2. No write is lost, whether it comes before, during or after a move.
3. An incident that can be reached from a root is never freed or overwritten.
4. Dispatch never freezes: a pause touches only the roots, and no step takes longer because the heap
   has more pages.
5. An emptied page may be reused at once, but its forwarding table stays until no reachable stale
   reference needs it.
6. A load always succeeds, even in a full heap. It repairs a stale field, so that the next load of
   it is one bit test.
7. No step stops the program, whatever the heap's size or the limit, and however far behind the
   collector is.
8. Garbage doesn't crowd out new incidents: empty and sparse pages come back, and so does the
   garbage in fuller ones when room is short, even once the heap has run out and dispatchers keep
   asking.
9. A full collection, and steps that have come to rest, each make the room that README.md promises
   of them under "Sizing a heap".
10. However full the heap is, a full collection ends, and steps come to rest once allocation stops.
11. A heap that has run out doesn't take more cycles to recover because it's larger.
12. A copy starts out holding just what its original holds, in any phase of a cycle, and a write to
    one of them never changes the other. A refused copy changes no record.

## Other rules
- **What's kept back.** The eighth of the pages that's kept back from a refusal stays so until the
  end of a cycle that had room for every sparse page's objects, and that either had room for the
  fuller pages' too or leaves an eighth of the pages free. For that time, the room beside the
  survivors is also kept back while the collector is filling it. A half-live heap only gives up a
  page of its reserve after a cycle that had room for every page that it wanted to empty, and never
  gives up the last.
- **When a cycle is due.** That's once half of the pages that the last one left free are taken. If
  it left under a quarter of the pages free, a large heap goes by half of those that can be
  allocated. One is also due after a refusal, after a cycle that had no room for a page that it
  wanted to empty, and after one that `start_cycle` began while the heap was recovering.
- **When a cycle waits.** If a cycle saw a refusal, and leaves at most one page to allocate, the
  step ends there and the next cycle waits. That's unless what was refused still doesn't fit, or
  some page had no room. The wait lasts until the next step, and twice as many steps each time that
  one runs out, until a cycle leaves none due. A record that's made during it puts the cycle off
  until another refusal.
- **What a cycle takes.** Starting one closes the pages that were being filled, so in a nearly full
  heap, an allocation can fail that would have fit before. It then takes at most half of the free
  pages, rounded up, for the objects that it moves. While the heap is recovering, fuller pages'
  objects may take the rest.
- **What a cycle leaves.** A page stays if it's over half live and its objects are so large that
  moving them would waste more than half of what it wins. Any page may stay if its objects are
  already packed at its start. The gaps between a page's objects aren't reused. An object that's
  made during a cycle, or dropped after it was marked, is freed by the next one.
- **When a forwarding table goes.** That's after the next cycle's marking, even if loads repaired
  its last stale reference earlier. So a quiet heap keeps its last tables until a cycle is started.
- **Copies.** The stale references that a copy inherits count like any others when marking meets
  them. An expired Ref stops the program even if there would have been no room for its copy.
- **The pace.** Work by either kind of step counts toward it, so a paced step doesn't repeat that.
- **Repairs.** `repairs` counts every load that rewrote its field or root, even if only the color
  changed. `forwarded_by_loads` counts those that changed the address too.
