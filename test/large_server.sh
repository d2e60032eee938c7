#!/bin/sh
# A million jobs on a large server all complete, with exact use, in under ten seconds.
set -e
mkdir -p tmp
stet build loads/large_server.stet -o tmp/large_server
tmp/large_server
