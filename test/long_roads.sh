#!/bin/sh
# With an atlas, the built program, $PROGRAM, sends vehicles quickly on maps that have long roads.
set -eu

# Each run should take under a second. The limit allows for a slow machine, and counts processor
# time, since other tests run alongside.
expect_quick() {
  (ulimit -t 6; exec "$PROGRAM" assign "$1" fleet calls --landmarks atlas > out 2> err) ||
    { echo "$1: exit code $?: $(cat err)"; exit 1; }
  test ! -s err
}

# The plain router sends the same vehicles, at the same times.
expect_plain_decisions() {
  grep -v '^  ' out > decisions
  "$PROGRAM" assign "$1" fleet calls | grep -v '^  ' | cmp - decisions
}

# A ring road of $1 junctions, each of which is numbered just before the end of its driveway.
prepare_ring() {
  awk -v n="$1" 'BEGIN { for (i = 0; i < n; i++) {
    print "junction", 2*i; print "junction", 2*i + 1
    print "road", 2*i, 2*i, 2*((i + 1) % n), 1; print "road", 2*i + 1, 2*i, 2*i + 1, 1 } }' > ring
  "$PROGRAM" prepare ring --out atlas > out
}

prepare_ring 20000
awk 'BEGIN { for (i = 0; i < 300; i++) print "A" i, "van", 132*i }' > fleet
awk 'BEGIN { for (i = 0; i < 100; i++) print "C" i, "van", 398*i, "then 0" }' > calls
expect_quick ring
expect_plain_decisions ring

prepare_ring 50000
echo 'A1 van 2' > fleet
echo 'C1 van 50000' > calls
expect_quick ring
grep -q '^Result: arrives in 24999 s' out
