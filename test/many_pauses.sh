#!/bin/sh
# Half of 200,000 clients are paused and resumed, and all are served in order in under ten seconds.
set -e
mkdir -p tmp
stet build loads/many_pauses.stet -o tmp/many_pauses
tmp/many_pauses
