# Writes a valley to add to a roads file: a dead-end road of 3,000 junctions that leads off `mouth`.
# They're numbered 0, 2 and so on up to 5998, and each has a driveway to the next odd number.
#
#   awk -v mouth=1000012640 -f valley.awk >> region.roads

BEGIN {
  for (at = 0; at < 6000; at += 2) {
    print "junction", at
    print "junction", at + 1
    print "road", at, at, (at ? at - 2 : mouth), 20
    print "road", at + 1, at, at + 1, 5
  }
}
