#!/bin/sh
# Times a dispatch day on a region of about 1.1 million junctions, through the built program,
# $PROGRAM. Run it in an empty folder. A second run there uses the same region.
set -eu
test -f region ||
  awk -v side=720 -v trips=day -v trip_count=5000 -f "$(dirname "$0")/../test/region.awk" > region
cp region roads
rm -f landmarks directions routes
sync

# Runs a command, and adds its milliseconds to `spent`.
spent=0
timed() {
  start=$(date +%s%N)
  "$@"
  spent=$((spent + ($(date +%s%N) - start) / 1000000))
}

report() { echo "$1: $spent ms"; spent=0; }

timed "$PROGRAM" prepare roads --out landmarks > chosen
report prepare
timed "$PROGRAM" batch roads day --landmarks landmarks > directions
report batch
awk -v vehicle_count=300 -v call_count=100 -f "$(dirname "$0")/../test/shift.awk" roads
timed "$PROGRAM" assign roads fleet calls --landmarks landmarks > assignments
report assign
timed "$PROGRAM" assign roads fleet pickups --landmarks landmarks > journeys
report 'assign with then'

# The road that's closed, and then reopened, is on one of the day's routes.
road=$(sed -n 's/.*(road \([0-9]*\)).*/\1/p; 5q' directions | tail -1)
for n in $(seq 20); do
  case $n in
    5 | 15) echo "closed $road" >> roads ;;
    10 | 20) cp region roads ;;
  esac
  timed "$PROGRAM" route roads $(sed -n "${n}p" day) --landmarks landmarks >> routes
done
report '20 routes'

# A long valley is added. The pickups are in it, and then the whole fleet is at its head.
awk -v mouth="$(awk 'NR == 1 { print $1 }' day)" -f "$(dirname "$0")/../test/valley.awk" >> roads
"$PROGRAM" prepare roads --out landmarks > chosen
awk '{ $3 = 59 * NR; print }' pickups > calls
timed "$PROGRAM" assign roads fleet calls --landmarks landmarks > journeys
report 'assign in a valley'
awk '{ print $1, $2, 5998 }' fleet > stationed
timed "$PROGRAM" assign roads stationed pickups --landmarks landmarks > journeys
report 'assign from its head'
