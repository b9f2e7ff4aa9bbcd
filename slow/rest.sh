#!/bin/sh
# Paced steps with small limits bring large heaps that have run out to rest. Run it from the
# project's top. It takes about 35 minutes, and 9 GiB of memory.
set -e
stet build bench/recovery.stet -o tmp/rest-test
tmp/rest-test rest 32768 2 75 1
tmp/rest-test rest 262144 2 75 100
