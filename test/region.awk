# Writes a made-up region around side x side crossings, and a day's trips across it. Streets are cut
# into short pieces, and there are dead ends, a river with few bridges, a few fast main roads, an
# island, one-way streets, banned turns and closures. Numbers have ten digits, and nothing is in
# order. A side of 720 gives about 1.1 million junctions and 1.5 million roads.
#
#   awk -v side=720 -v trips=day -v trip_count=5000 -f region.awk > region.roads

# Its own generator, so that every awk writes the same region.
function below(n) { seed = (seed * 16807) % 2147483647; return seed % n }

function scrambled(n) { return sprintf("%.0f", 1000000000 + (n * 2654435761) % 8999999989) }
function add_line(line) { lines[line_count++] = line }

function add_junction(name) {
  add_line("junction " scrambled(++junctions) name)
  return junctions
}

function add_road(keyword, from, to, seconds, name) {
  add_line(keyword " " scrambled(++roads) " " scrambled(from) " " scrambled(to) " " seconds " " name)
  if (below(800) == 0) add_line("closed " scrambled(roads))
  return roads
}

function street_name() { return words[1 + below(word_count)] " " kinds[1 + below(kind_count)] }

function add_dead_end(from,    name, pieces, to) {
  name = street_name()
  for (pieces = 1 + below(3); pieces > 0; pieces--) {
    to = add_junction("")
    add_road("road", from, to, 4 + below(12), name)
    from = to
  }
  if (below(400) == 0) {
    add_line("closed " scrambled(roads))
    cut_off[cut_off_count++] = to
  }
}

# Notes the street's first and last roads in `ends`, if it's two-way.
function add_street(from, to, is_main, name,    keyword, pieces, seconds, i, at, next_at, road) {
  if (!is_main && below(8) == 0) return
  keyword = !is_main && below(12) == 0 ? "oneway" : "road"
  if (keyword == "oneway" && below(2)) { at = from; from = to; to = at }
  pieces = below(2) ? 1 : below(10) ? 2 : 3
  seconds = is_main ? 7 + below(4) : 16 + below(24)
  at = from
  for (i = 1; i <= pieces; i++) {
    next_at = i == pieces ? to : add_junction("")
    road = add_road(keyword, at, next_at, int(seconds / pieces) + below(2), name)
    if (keyword == "road" && i == 1) ends[from] = ends[from] " " road
    if (keyword == "road" && i == pieces) ends[to] = ends[to] " " road
    if (i < pieces && !is_main && below(20) == 0) add_dead_end(next_at)
    at = next_at
  }
}

function crossing(x, y) { return 1 + y * side + x }
function is_island(x, y) { return x < side / 12 && y < side / 12 }
function is_east(x, y) { return x > side * (0.5 + 0.08 * sin(y * 9 / side)) }
function is_main_line(n) { return n % 90 == 45 }

function join(x, y, x2, y2, is_main, name) {
  if (x2 < 0 || y2 < 0 || is_island(x, y) != is_island(x2, y2)) return
  if (is_east(x, y) != is_east(x2, y2) && !(y == y2 && is_main)) return
  add_street(crossing(x, y), crossing(x2, y2), is_main, name)
}

function near(n) {
  do { moved = n + below(121) - 60 } while (moved < 0 || moved >= side)
  return moved
}

function write_trip(    x, y, to) {
  x = below(side); y = below(side)
  to = below(10) < 7 ? crossing(near(x), near(y)) : 1 + below(junctions)
  if (cut_off_count > 0 && below(100) == 0) to = cut_off[below(cut_off_count)]
  print scrambled(crossing(x, y)), scrambled(to) > trips
}

BEGIN {
  seed = 1
  word_count = split("Oak Mill Church Station Park Victoria Green Manor King Queen School Orchard Meadow Castle", words)
  kind_count = split("Road Street Lane Avenue Close Way Drive", kinds)
  for (i = 0; i < side * side; i++) add_junction(below(40) ? "" : " " words[1 + below(word_count)] " Cross")
  for (y = 0; y < side; y++) {
    for (x = 0; x < side; x++) {
      if (x % 8 == 0) across = street_name()
      if (y % 8 == 0) down[x] = street_name()
      join(x, y, x - 1, y, is_main_line(y), is_main_line(y) ? "Highway " y : across)
      join(x, y, x, y - 1, is_main_line(x), is_main_line(x) ? "Parkway " x : down[x])
      if (below(10) == 0) add_dead_end(crossing(x, y))
    }
  }
  for (at = 1; at <= side * side; at++) {
    count = below(26) ? 0 : split(ends[at], here)
    if (count > 0) add_line("noturn " scrambled(here[1 + below(count)]) " " scrambled(at) " " scrambled(here[1 + below(count)]))
  }

  for (i = 0; i < trip_count; i++) write_trip()
  for (i = line_count; i > 0; i--) {
    at = below(i)
    print lines[at]
    lines[at] = lines[i - 1]
  }
}
