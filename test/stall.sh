#!/bin/sh
# Takes 600 million paced steps with a limit of 0, in a heap of 256 MiB that has run out.
set -e
stet build bench/recovery.stet -o tmp/stall-test
tmp/stall-test stall 8192 2 75
