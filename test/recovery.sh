#!/bin/sh
# Runs heaps out with 79% of their records kept, and counts the cycles that they take to recover.
set -e
stet build bench/recovery.stet -o tmp/recovery-test

takes_at_most() {
  most=$1
  shift
  tmp/recovery-test "$@" > tmp/recovery-test.txt
  read -r cycles _ < tmp/recovery-test.txt
  echo "$*: $cycles cycles"
  [ "$cycles" -le "$most" ]
}

for pages in 128 2048 8192; do
  takes_at_most 10 ask "$pages" 16 79
  takes_at_most 15 collect "$pages" 16 79
done

takes_at_most 15 collect 2048 2 79
