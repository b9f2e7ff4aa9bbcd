# Reviews

## 2027-01-07, at ac2bb7c
**No bug found.** All of this was tried from a separate program that added the package.

- The README's example and the demo.
- 100,000 random runs beside a model of my own, in heaps of 2 to 129 pages of 64 to 512 words. They
  mixed records of one word to a whole page, copies, writes, roots, refusals and both kinds of step.
  No record was lost, changed or doubled, and no copy changed a total. Live words and refusals were
  right, each `collect` made the room that "Sizing a heap" promises, and steps came to rest.
- About 1,200 runs of steady replacement, in 3 to 512 pages, at 20 to 100% of the capacity, with and
  without running out first.
- Copies of a stale index, which took the same time in 2 MiB and 2 GiB, and of a 2 GiB record while
  marking. An expired Ref stops a copy after each of the four calls that expire it. I didn't try the
  largest record, of 8 GiB.

### For the owner to decide
README.md or NOTES.md names each of these gaps, but they could hurt, and the first three can be
larger than README.md suggests. For the first two, fill `Heap(8192, 4096)`, which is 256 MiB, with
records of one size and no steps until one is refused. Keep an even share of them, each at the head
of one of 1,000 chains, drawn at random.

1. **A heap that has run out refuses every record for a long time, with up to 32 MiB free.** Ask for
   a record of 16 words, take a step, and repeat. At 79% live, with `paced_step(1000)`, 185,198 in a
   row were refused, over 31 cycles. At 51% live, with `step(48)`, it was 852,687, over 11 cycles.
   README.md says "several cycles". Should dispatchers get some of the room as it's won?
2. **A `collect` after a refusal can take over a minute.** At 79% live it ran 36 cycles, and took
   10 s with records of 16 words, 37 s with 4 words and 81 s with 2. A second `collect` took 0.3, 1
   and 2 s. README.md's only figure is 2 s, and it offers `collect` as a way out of `:out_of_memory`.
3. **Paced steps can refuse more than "a few records in a hundred" in a small heap.** Fill
   `Heap(8, 4096)` to its capacity with records of 200 to 256 words, and replace one at random before
   each step. A limit of 1,000 refused 20% of them, one of 5,000 refused 2%, and one of 100,000
   refused none. README.md doesn't say how to choose a limit.
4. **Copying a record into another heap silently copies the wrong one.** In two new heaps, make a
   record holding 111 in `a`, and one holding 222 in `b`. `b.allocate_copy` of `a`'s record reads 222.
   The owner ruled that another heap's Ref is the caller's mistake, but that was before there was a
   copy, which invites it, as for an archive of each shift.

## 2027-01-07, at 4dac5c3
**One bug.** All of this was tried from a separate program that added the package, where the first
review didn't look. Nothing else failed.

- Paced steps in heaps of up to 18 GiB that had run out, with limits from 0 to 1,000.
- The largest record, of 8 GiB, through collections, and a move of one of 4 GiB.
- 3 million heaps of 2 to 14 pages, filled with awkward sizes, such as a word either side of half or
  seven eighths of a page. Every `collect` ended and made the room promised, and steps came to rest.
- 50,000 pairs of heaps, one copying where the other allocates. Their steps and reports were equal.
- Replacement at random, oldest first and skewed, with large records among small ones.
- Four threads behind a lock, which lost none of 2 million writes, and that program's `stet release`.

### Bug: `paced_step` panics while a large heap that has run out is recovering
```stet
var heap = Heap(262_144, page_words: 4096)  // 8 GiB
chain = heap.add_root(none)
for made in 0..262_144 * 4096 {
  record = heap.allocate(references: 1, values: 0) catch _ { break }
  if made % 4 == 3 { continue }
  heap.store(record, 0, heap.load_root(chain))
  heap.store_root(chain, record)
}

while heap.paced_step(100) > 0 {}
```
**The right answer** is that the steps come to rest, with room for new records. The records are small
and the heap is 75% live, so it's within its capacity, and every call is valid. README.md says to keep
stepping after `:out_of_memory`, and that steps don't panic, and NOTES.md has rules 7 and 9. With
`step(100)` in the last line, it does come to rest, with a quarter of the pages free.

**What it did** was stop the whole program after 18 s, and so lose every record:
`stopped: Where at …/parts/pacer.stet:34 (not a valid Size)`. A larger heap stops at a larger limit:

| Heap | Pages | Limit | Stopped after |
|-:|-:|-:|-:|
| 1 GiB | 32,768 | 1 | 3 s |
| 4 GiB | 131,072 | 32 | 9 s |
| 4 GiB | 131,072 | 48 | 75 s |
| 18 GiB | 589,824 | 1,000 | 6.5 minutes, asking for a record before each step |

A quick way to see it is with 8,192 pages, which is 256 MiB. Replace the last line by one
`step(1 << 24)`, and then call `paced_step(0)` in a loop. It should always return 0, but stops the
same way within 550 million calls, or 4 s.

### For the owner to decide
README.md or NOTES.md allows each of these, but they could hurt. README.md offers "keep stepping or
call `collect`" after a refusal as if either would do, and in the first two, stepping never does.

1. **Steps may never make room for one large operation that fits the capacity.** Fill 650 pages of
   `Heap(1000, 4096)` with records of 16 words, and keep 9 of each 16, so it's 37% live. Copy them
   all in one operation, as for an archive of the shift. If that's refused, drop the copies, take
   paced steps until they rest, and try again. All 100 tries were refused. After a `collect`, the
   next was taken. Should steps win more room after a refusal, as `collect` does?
2. **In a small heap, small records can keep a large one out for good.** Keep `Heap(6, 4096)` just
   under its capacity with records of 4 to 28 words. Before each paced step, replace one at random,
   and ask for a record of a whole page. With no limit to speak of, that was refused 245,511 times in
   a row, at the cost of a cycle each. With a limit of 1,000, 43% of the small ones were refused
   too. `Heap(3, 4096)` kept it out even when nearly empty. With 8 pages it got in.
3. **A small heap refuses records when it's far from full,** at README.md's budget of 8 for each
   word. With the same small records and `step(128)`, 6 pages that were 20% live refused 2.5% of
   them, and 3 to 5 pages that were 1% live refused about 0.5%. README.md only warns of this near
   the capacity.
