#!/bin/sh
# At a depth of a million, items that overtake each other take under ten seconds for each million.
set -e
mkdir -p tmp
stet build loads/large_depth.stet -o tmp/large_depth
tmp/large_depth
