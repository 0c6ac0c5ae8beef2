#!/bin/sh
# Runs a day's trips across a made-up region, through the built program, $PROGRAM. It's large enough
# for an atlas of many parts, and for the loader's threads. slow/day.sh times a full-sized one.
set -eu
awk -v side=130 -v trips=day -v trip_count=600 -f "$(dirname "$0")/region.awk" > region
"$PROGRAM" prepare region --out landmarks > out

# The routers agree, and the landmarks are used with no warning, or with just the one in $2.
expect_agreement() {
  "$PROGRAM" batch "$1" day --landmarks landmarks --compare > compared 2> err
  grep -q '^Old router: 0 disagreements' compared
  printf "${2-}" | cmp - err
}

expect_agreement region
grep -q '^Result: no route' compared

# Every hundredth road closes, and the others reopen. None of those is driven.
awk '$1 != "closed" { print } $1 == "road" && NR % 100 == 0 { print "closed", $2 }' region > roadworks
expect_agreement roadworks
awk '$1 == "closed" { print "(road " $2 ")" }' roadworks > closed
test "$(grep -cFf closed compared)" = 0

# A batch that only skims the roads prints the same, on any number of cores, and so does each route.
grep -v '^Old router' compared > expected
"$PROGRAM" batch roadworks day --landmarks landmarks | cmp - expected
STET_CORES=1 "$PROGRAM" batch roadworks day --landmarks landmarks | cmp - expected
head -30 day | while read -r from to; do
  "$PROGRAM" route roadworks "$from" "$to" --landmarks landmarks
  echo
done > routes
head -n "$(wc -l < routes)" expected | cmp - routes

# Either file may be a pipe.
cat roadworks | "$PROGRAM" batch /dev/stdin day --landmarks landmarks | cmp - expected
cat landmarks | "$PROGRAM" batch roadworks day --landmarks /dev/stdin | cmp - expected

# Slower roads don't spoil the landmarks, but they do cost the atlas's speed.
awk '$1 == "road" && NR % 10 == 0 { $5 += 30 } { print }' region > slower
expect_agreement slower 'directions: searching slowly until prepare is run again\n'

# The same vehicles are sent by the atlas, by the plain router and by the old one.
awk -v vehicle_count=60 -v call_count=80 -f "$(dirname "$0")/shift.awk" region
"$PROGRAM" assign roadworks fleet calls --landmarks landmarks --compare > compared 2> err
test ! -s err
test "$(grep -c '^Old router agrees$' compared)" = 80
grep -v '^Old router' compared > expected
cat calls | "$PROGRAM" assign roadworks fleet - --landmarks landmarks | cmp - expected
grep -v '^  ' expected > decisions
"$PROGRAM" assign roadworks fleet calls | grep -v '^  ' | cmp - decisions

# Pickups finish at the same times by all three, and `then` changes nothing about reaching them.
"$PROGRAM" assign roadworks fleet pickups --landmarks landmarks --compare > compared
test "$(grep -c '^Old router agrees$' compared)" = 80
grep -q '^Finish: arrives' compared
grep -v '^Old router' compared > expected
"$PROGRAM" assign roadworks fleet pickups --landmarks landmarks | cmp - expected
grep -v '^  ' expected > decisions
"$PROGRAM" assign roadworks fleet pickups | grep -v '^  ' | cmp - decisions
grep -v -e '^Then' -e '^Finish' decisions > reached
sed 's/ then .*//' pickups | "$PROGRAM" assign roadworks fleet - --landmarks landmarks |
  grep -v '^  ' | cmp - reached

# Roads that are cut short in a comment are refused, from a pipe too, though the atlas matches them.
{ cat region; printf '# The bridge is being rep'; } > cut
line=$(($(wc -l < cut) + 1))
for roads in cut /dev/stdin; do
  code=0
  cat cut | "$PROGRAM" batch "$roads" day --landmarks landmarks > out 2> err || code=$?
  test "$code" = 2
  test ! -s out
  echo "directions: $roads: line $line: the last line has no line feed, so the file may be cut short" |
    cmp - err
done

# A mistake near the end of the file is still found, and so is output that can't be written.
{ cat region; echo 'closed 1'; } > mistaken
code=0
"$PROGRAM" batch mistaken day --landmarks landmarks > out 2> err || code=$?
test "$code" = 2
grep -q "line $(($(wc -l < mistaken))): there's no road 1$" err
if [ -w /dev/full ]; then
  code=0
  "$PROGRAM" batch region day --landmarks landmarks > /dev/full 2> err || code=$?
  test "$code" = 3
fi
