#!/bin/sh
# Counts the instructions in each pause, step and operation, in a small heap and in one that's 32
# times the size. No kind of call may cost more in the large one, whatever work it says that it did.
# Unlike times, the counts are the same in every run.
set -e
if ! command -v valgrind > /dev/null; then
  echo "counting instructions needs valgrind" > "$SKIP_FILE"
  exit 0
fi

stet build bench/work.stet -o tmp/work-test

# Prints each kind of call, and the most instructions that one took. Callgrind writes out its count
# whenever the program reads the clock, so every second count is a call's.
largest_calls() {
  valgrind --quiet --tool=callgrind --dump-before='*Clock_micros*' --combine-dumps=yes \
    --callgrind-out-file=tmp/work-test.out tmp/work-test "$1" > tmp/work-test.kinds
  awk '$1 == "totals:" && ++count % 2 == 0 { print $2 }' tmp/work-test.out > tmp/work-test.counts
  rm tmp/work-test.out
  paste tmp/work-test.kinds tmp/work-test.counts | awk '
    NF != 2 { print "the counts and the calls are out of step" > "/dev/stderr"; exit 1 }
    $2 > largest[$1] { largest[$1] = $2 }
    END { for (kind in largest) print kind, largest[kind] }' > tmp/work-test.largest
  sort tmp/work-test.largest
}

largest_calls 128 > tmp/work-test.small
largest_calls 4096 > tmp/work-test.large

# The large heap makes more calls, so its worst may take a slightly longer path. There are 12 kinds.
join tmp/work-test.small tmp/work-test.large | awk '
  { print $1 ": " $2 " instructions in the small heap, and " $3 " in the large one" }
  $3 > 1.25 * $2 { print "  That grows with the heap."; has_failed = 1 }
  END { exit has_failed || NR != 12 }'
