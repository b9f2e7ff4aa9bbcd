# Notes

## Open questions about the spec
- **How soon must a forwarding table go?** The spec says that it stays until no reachable stale
  reference needs it. Only a trace of the heap can tell, so a table goes after the next cycle's
  marking, even if loads repaired its last stale reference earlier.
- **Do dispatchers run in parallel with the collector?** The spec puts the steps "between the
  dispatchers' operations", so they take turns. Dispatchers on several threads share the heap
  behind a lock.

## Rules that must always hold
1. All dispatchers see one copy of each incident.
2. No write is lost, whether it comes before, during or after a move.
3. An incident that can be reached from a root is never freed or overwritten.
4. Dispatch never freezes: a pause touches only the roots, and no step grows with the heap.
5. An emptied page may be reused at once, but its forwarding table stays until no reachable stale
   reference needs it.
6. A load always succeeds, even in a full heap. It repairs a stale field, so that the next load of
   it is one bit test.
7. Garbage doesn't crowd out new incidents: empty and sparse pages come back.
