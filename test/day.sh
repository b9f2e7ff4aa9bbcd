#!/bin/sh
# Runs the benchmark's whole day, and compares what it computes with test/day.expected.
set -e
stet build bench/day.stet -o tmp/day-test
tmp/day-test > tmp/day-test.txt
diff test/day.expected tmp/day-test.txt
