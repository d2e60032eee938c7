#!/bin/sh
# Many clients in turn each run 100,000 items, and the peak memory stays under 200 MiB.
set -e
mkdir -p tmp
stet build loads/finished_batches.stet -o tmp/finished_batches
tmp/finished_batches
