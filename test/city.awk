# Writes a made-up city of side x side junctions: a grid of streets with gaps, one-way streets,
# closures and banned turns, and a faster main road every 25 blocks.
#
#   awk -v side=300 -f city.awk > city.roads

# Its own generator, so that every awk writes the same city.
function below(n) { seed = (seed * 16807) % 2147483647; return seed % n }

# Returns the road's number if it's two-way, and otherwise 0.
function add_road(from, to, is_main, name) {
  if (!is_main && below(8) == 0) return 0
  roads++
  if (below(200) == 0) print "closed", roads
  if (!is_main && below(8) == 0) {
    print "oneway", roads, (below(2) ? from " " to : to " " from), 15 + below(30), name
    return 0
  }
  print "road", roads, from, to, (is_main ? 5 + below(5) : 15 + below(30)), name
  return roads
}

BEGIN {
  seed = 1
  for (y = 0; y < side; y++) {
    for (x = 0; x < side; x++) {
      at = y * side + x
      print "junction", at
      west = x > 0 ? add_road(at - 1, at, y % 25 == 12, "Street " y) : 0
      north = y > 0 ? add_road(at - side, at, x % 25 == 12, "Avenue " x) : 0
      if (west && north && below(10) == 0) print "noturn", west, at, north
      if (west && north && below(10) == 0) print "noturn", north, at, west
    }
  }
}
