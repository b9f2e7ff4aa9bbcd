#!/bin/sh
# Counts the instructions in each pause, step and operation, in a small heap and in one that's 32
# times the size. No kind of call may cost more in the large one, whatever work it says that it did.
# Unlike times, the counts are the same in every run.
set -e
if ! command -v valgrind > /dev/null; then
  echo "counting instructions needs valgrind" > "$SKIP_FILE"
  exit 0
fi

stet build bench/work.stet -o tmp/work-test

# Prints each kind of call, and the most instructions that one took. Callgrind writes out its count
# whenever the program reads the clock, so every second count is a call's.
largest_calls() {
  run="tmp/work-test.$1"
  valgrind --quiet --tool=callgrind --dump-before='*Clock_micros*' --combine-dumps=yes \
    --callgrind-out-file="$run.out" tmp/work-test "$1" "$2" > "$run.kinds"
  awk '$1 == "totals:" && ++count % 2 == 0 { print $2 }' "$run.out" > "$run.counts"
  rm "$run.out"
  paste "$run.kinds" "$run.counts" | awk '
    NF != 2 { print "the counts and the calls are out of step" > "/dev/stderr"; exit 1 }
    $2 > largest[$1] { largest[$1] = $2 }
    END { for (kind in largest) print kind, largest[kind] }'
}

# The two shapes of heap make different kinds of call, and run side by side to save time.
in_both_shapes() {
  largest_calls crowded "$1" > tmp/work-test.crowded.largest &
  largest_calls roomy "$1" > tmp/work-test.roomy.largest
  wait $!
  sort tmp/work-test.crowded.largest tmp/work-test.roomy.largest
}

in_both_shapes 128 > tmp/work-test.small
in_both_shapes 4096 > tmp/work-test.large

# The large heap makes more calls, so its worst may take a slightly longer path. There are 22 kinds.
join tmp/work-test.small tmp/work-test.large | awk '
  { print $1 ": " $2 " instructions in the small heap, and " $3 " in the large one" }
  $3 > 1.25 * $2 { print "  That grows with the heap."; has_failed = 1 }
  END { exit has_failed || NR != 22 }'
