#!/bin/sh
# Runs cabinets of up to a million input and output bits through the built benchmark, which fails if
# any bit is wrong.
set -e
mkdir -p tmp
stet build bench/main.stet -o tmp/bench
tmp/bench 1 33 32768 > tmp/bench.txt
cat tmp/bench.txt
grep -Eq '^ +32768 +in_order +2 ' tmp/bench.txt
