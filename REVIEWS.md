# Reviews

## 2027-01-07, at ac2bb7c
**No bug found.** All of this was tried from a separate program that added the package.

- The README's example and the demo.
- 100,000 random runs beside a model of my own, in heaps of 2 to 129 pages of 64 to 512 words. They
  mixed records of one word to a whole page, copies, writes, roots, refusals and both kinds of step.
  No record was lost, changed or doubled, and no copy changed a total. Live words and refusals were
  right, each `collect` made the room that "Sizing a heap" promises, and steps came to rest.
- About 1,200 runs of steady replacement, in 3 to 512 pages, at 20 to 100% of the capacity, with and
  without running out first.
- Copies of a stale index, which took the same time in 2 MiB and 2 GiB, and of a 2 GiB record while
  marking. An expired Ref stops a copy after each of the four calls that expire it. I didn't try the
  largest record, of 8 GiB.

### For the owner to decide
README.md or NOTES.md names each of these gaps, but they could hurt, and the first three can be
larger than README.md suggests. For the first two, fill `Heap(8192, 4096)`, which is 256 MiB, with
records of one size and no steps until one is refused. Keep an even share of them, each at the head
of one of 1,000 chains, drawn at random.

1. **A heap that has run out refuses every record for a long time, with up to 32 MiB free.** Ask for
   a record of 16 words, take a step, and repeat. At 79% live, with `paced_step(1000)`, 185,198 in a
   row were refused, over 31 cycles. At 51% live, with `step(48)`, it was 852,687, over 11 cycles.
   README.md says "several cycles". Should dispatchers get some of the room as it's won?
2. **A `collect` after a refusal can take over a minute.** At 79% live it ran 36 cycles, and took
   10 s with records of 16 words, 37 s with 4 words and 81 s with 2. A second `collect` took 0.3, 1
   and 2 s. README.md's only figure is 2 s, and it offers `collect` as a way out of `:out_of_memory`.
3. **Paced steps can refuse more than "a few records in a hundred" in a small heap.** Fill
   `Heap(8, 4096)` to its capacity with records of 200 to 256 words, and replace one at random before
   each step. A limit of 1,000 refused 20% of them, one of 5,000 refused 2%, and one of 100,000
   refused none. README.md doesn't say how to choose a limit.
4. **Copying a record into another heap silently copies the wrong one.** In two new heaps, make a
   record holding 111 in `a`, and one holding 222 in `b`. `b.allocate_copy` of `a`'s record reads 222.
   The owner ruled that another heap's Ref is the caller's mistake, but that was before there was a
   copy, which invites it, as for an archive of each shift.
