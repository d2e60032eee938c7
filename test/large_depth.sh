#!/bin/sh
# A million items that overtake each other at a depth of a million take under ten seconds a run.
set -e
mkdir -p tmp
stet build bench/deep.stet -o tmp/large_depth
tmp/large_depth
