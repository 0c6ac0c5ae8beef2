#!/bin/sh
# With an atlas, the built program, $PROGRAM, sends vehicles quickly on maps that have long roads.
set -eu

# Each run should take under a second. The limit allows for a slow machine, and counts processor
# time, since other tests run alongside.
expect_quick() {
  (ulimit -t 6; exec "$PROGRAM" assign "$1" fleet calls --landmarks atlas > out 2> err) ||
    { echo "$1: exit code $?: $(cat err)"; exit 1; }
  test ! -s err
}

# The plain router sends the same vehicles, at the same times.
expect_plain_decisions() {
  grep -v '^  ' out > decisions
  "$PROGRAM" assign "$1" fleet calls | grep -v '^  ' | cmp - decisions
}

# A ring road of $1 junctions, each of which is numbered just before the end of its driveway.
prepare_ring() {
  awk -v n="$1" 'BEGIN { for (i = 0; i < n; i++) {
    print "junction", 2*i; print "junction", 2*i + 1
    print "road", 2*i, 2*i, 2*((i + 1) % n), 1; print "road", 2*i + 1, 2*i, 2*i + 1, 1 } }' > ring
  "$PROGRAM" prepare ring --out atlas > out
}

prepare_ring 20000
awk 'BEGIN { for (i = 0; i < 300; i++) print "A" i, "van", 132*i }' > fleet
awk 'BEGIN { for (i = 0; i < 100; i++) print "C" i, "van", 398*i, "then 0" }' > calls
expect_quick ring
expect_plain_decisions ring

prepare_ring 50000
echo 'A1 van 2' > fleet
echo 'C1 van 50000' > calls
expect_quick ring
grep -q '^Result: arrives in 24999 s' out

# A ring of 100 valleys, each a dead-end road of 5,000 junctions with driveways.
awk 'BEGIN { for (v = 0; v < 100; v++) for (i = 0; i < 5000; i++) {
  j = 10000*v + 2*i; print "junction", j; print "junction", j + 1
  print "road", j, j, (i ? j - 2 : (j + 10000) % 1000000), 2; print "road", j + 1, j, j + 1, 5 } }' > valleys
"$PROGRAM" prepare valleys --out atlas > out
awk 'BEGIN { for (i = 0; i < 300; i++) print "A" i, "van", 3331*i }' > fleet
awk 'BEGIN { for (i = 0; i < 100; i++) print "C" i, "van", 9901*i, "then 0" }' > calls
expect_quick valleys
test "$(grep -c '^Finish: arrives' out)" = 100

# A region with one valley of 3,000 junctions. The calls are in it, and then the fleet is at its head.
awk -v side=60 -f "$(dirname "$0")/region.awk" > region
awk -v vehicle_count=300 -v call_count=100 -f "$(dirname "$0")/shift.awk" region
awk -v mouth="$(awk 'NR == 2 { print $3 }' pickups)" -f "$(dirname "$0")/valley.awk" >> region
"$PROGRAM" prepare region --out atlas > out
awk '{ $3 = 59 * NR; print }' pickups > calls
expect_quick region
expect_plain_decisions region

awk 'BEGIN { for (i = 0; i < 300; i++) print "A" i, "ambulance", 5998 }' > fleet
awk '{ $2 = "any"; print }' pickups > calls
expect_quick region
expect_plain_decisions region
