#!/bin/sh
# Runs a day's trips across a made-up city, through the built program, $PROGRAM.
# The city has SIDE x SIDE junctions, so SIDE=1000 tries a million.
set -eu
side=${SIDE:-250}
awk -v side="$side" -f "$(dirname "$0")/city.awk" > city
awk -v n=$((side * side)) 'BEGIN { for (i = 1; i <= 3000; i++) print i * 7919 % n, i * i * 31 % n }' > day
head -200 day > sample

# Prints the count of junctions on the line of the file `out` that begins with $1.
examined() { sed -n "s/^$1: .*, \([0-9,]*\) junctions examined/\1/p" out | tr -d ,; }

"$PROGRAM" prepare city --out landmarks > out
"$PROGRAM" batch city day --landmarks landmarks > out 2> err
test "$(grep -c '^Result: ' out)" = 3000
test ! -s err

# The routers agree, and the new one examines less than a tenth as many junctions.
"$PROGRAM" batch city sample --landmarks landmarks --compare > out
grep -q '^Old router: 0 disagreements' out
test $(($(examined Total) * 10)) -lt "$(examined 'Old router')"

# Closing a main road, and reopening every other, doesn't spoil the landmarks.
awk '$1 != "closed" { print } / Street 112$/ { print "closed", $2 }' city > roadworks
"$PROGRAM" batch roadworks sample --landmarks landmarks --compare > out 2> err
test ! -s err
test "$(grep -c 'Take Street 112 ' out)" = 0

# Making one street much faster does.
awk '/ Street 100$/ { $5 = 1 } { print }' city > faster
"$PROGRAM" batch faster sample --landmarks landmarks --compare > out 2> err
grep -q 'has got faster' err
grep -q '^Old router: 0 disagreements' out
