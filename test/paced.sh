#!/bin/sh
# Runs two of the benchmark's days with paced steps. It fails if any allocation is refused.
set -e
stet build bench/day.stet -o tmp/paced-test

# This heap is nearly four fifths live.
tmp/paced-test --paced 3000000 60000 2048 > tmp/paced-test.crowded
grep 'refusals: 0,' tmp/paced-test.crowded

# The usual day reads the same values as with a budget, in steps that average at most 100 words.
tmp/paced-test --paced > tmp/paced-test.usual
grep 'refusals: 0,' tmp/paced-test.usual
grep "^$(head -n 1 test/day.expected | cut -d , -f 1)," tmp/paced-test.usual
awk '
  $1 == "checksum" { work = $4 }
  $1 == "steps" { steps = $4 }
  END { print work " words of work in " steps " steps"; exit !(0 < work && work <= 100 * steps) }
' tmp/paced-test.usual
