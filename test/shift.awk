# Reads a roads file, and writes a made-up fleet, calls and pickups for it, to the files of those
# names. Half of the vehicles are moving, many of those into a junction where they have a banned turn.
# Pickups are calls with `then`, and half of them are at such junctions.
#
#   awk -v vehicle_count=300 -v call_count=100 -f shift.awk region.roads

function below(n) { seed = (seed * 16807) % 2147483647; return seed % n }

$1 == "junction" { junctions[junction_count++] = $2 }
$1 == "road" || $1 == "oneway" { arrivals[arrival_count++] = $4 " by " $2 }
$1 == "noturn" { banned[ban_count++] = $3 " by " $2 }

END {
  seed = 1
  split("ambulance ambulance tow any", kinds)
  for (i = 0; i < vehicle_count; i++) {
    if (i % 2) at = junctions[below(junction_count)]
    else at = i % 4 ? arrivals[below(arrival_count)] : banned[below(ban_count)]
    wait = below(3) ? "" : " free " below(900)
    print "V" i, kinds[1 + below(3)], at wait > "fleet"
  }
  for (i = 0; i < call_count; i++) {
    at = junctions[below(junction_count)]
    limit = below(3) ? "" : " within " below(900)
    print "C" i, kinds[1 + below(4)], at limit > "calls"
  }
  for (i = 0; i < call_count; i++) {
    at = i % 2 ? junctions[below(junction_count)] : banned[below(ban_count)]
    sub(/ by .*/, "", at)
    print "P" i, kinds[1 + below(4)], at, "then", junctions[below(junction_count)] > "pickups"
  }
}
