// The skeleton as an atlas's search sees it, cut into tiles that can be read one at a time.
//
// As in places.stet, arriving by a road that has a banned turn is a place of its own. Here those
// come straight after their crossing's own place, which has no bans.
import bitset { BitSet }
import bytes { Bytes }
import ./groups { Groups }
import ./network { RoadIndex, Turn }
import ./places { PlaceIndex }
import ./rows { Row, allow, row_size }
import ./skeleton { CrossingIndex, LinkEnd, Skeleton }
import ./survey { Survey }

pub const tile_size = 512

// The bits that say whether a driver may leave a place by an edge, and arrive by it.
pub const leaves: u32 = 1
pub const arrives: u32 = 2

// The edges of the tile's place k are those from starts[k] up to starts[k + 1].
pub data Tile {
  starts: List<u32> = [],
  targets: List<u32> = [],  // Four times the other place, plus `leaves`, `arrives` or both.
  seconds: List<u32> = [],
  ends: List<LinkEnd> = [],  // The end of the edge's link that's here.
  rows: List<u16> = [],      // Each place's Row, one after another.
  restricted: [u64; tile_size / 64] = [0; tile_size / 64],
}

pub Tile is Bytes { is_saved = true }

// Whether the tile's place k is one that has bans, and so isn't its crossing's own.
pub inline fn Tile.is_restricted(self, k: Size) -> Bool {
  (@restricted[k / 64] >> (k % 64)) & 1 == 1
}

// A link, as it's seen from a place at one of its ends.
pub data Edge { other: PlaceIndex, seconds: u32, link: u32 }

// `way` is `leaves` or `arrives`.
pub spec fn Tile.has_edge(self, k: Int, way: u32, edge: Edge) -> Bool {
  0 <= k and k + 1 < @starts.size and any i in @starts[k]..@starts[k + 1] { @is_edge(i, way, edge) }
}

pub spec fn Tile.is_edge(self, i: Int, way: u32, edge: Edge) -> Bool {
  0 <= i < min(@targets.size, min(@seconds.size, @ends.size))
    and @targets[i] & way != 0
    and edge.other == @targets[i] / 4
    and edge.seconds == @seconds[i]
    and edge.link == @ends[i] / 2
}

// This is the saved tile, less only some edges of closed links.
pub spec fn Tile.is_from(self, saved: Tile, closed: BitSet) -> Bool {
  @starts == saved.starts
    and @seconds == saved.seconds
    and @ends == saved.ends
    and @rows == saved.rows
    and @restricted == saved.restricted
    and @targets.size == saved.targets.size
    and every i in 0..min(@ends.size, @targets.size) {
      closed.has(@ends[i] / 2) or @targets[i] == saved.targets[i]
    }
}

// Stops a search from using the closed links.
pub inline fn Tile.close_links(edit self, closed: BitSet) {
  claim @is_from(old self, closed)

  for i, end in @ends {
    if closed.has(end / 2) { @targets[i] &= ~(leaves | arrives) }
  }
}

// These speak of a place in a list of tiles, in which one that hasn't been read is empty.
pub spec fn is_read(tiles: [Tile], place: PlaceIndex) -> Bool {
  place / tile_size < tiles.size and tiles[place / tile_size].starts.size > 0
}

pub spec fn has_edge(tiles: [Tile], place: PlaceIndex, way: u32, edge: Edge) -> Bool {
  place / tile_size < tiles.size and tiles[place / tile_size].has_edge(place % tile_size, way, edge)
}

pub spec fn may_be_restricted(tiles: [Tile], place: Int) -> Bool {
  tile = tiles.get(place / tile_size) else return false
  place >= 0 and (tile.starts.size == 0 or tile.is_restricted(place % tile_size))
}

// The crossing is known to have a restricted place after its own.
pub spec fn has_bans(tiles: [Tile], own: PlaceIndex) -> Bool {
  tile = tiles.get((own + 1) / tile_size) else return false
  tile.starts.size > 0 and tile.is_restricted((own + 1) % tile_size)
}

// The place is `own`, or one of the restricted places that follow it.
pub spec fn is_place_of(tiles: [Tile], place: PlaceIndex, own: PlaceIndex) -> Bool {
  own <= place and every other in own + 1..place + 1 { may_be_restricted(tiles, other) }
}

const blank_row: Row = [0; row_size]

pub spec fn row_at(tiles: [Tile], place: PlaceIndex) -> [u16] {
  opaque

  claim result.size == row_size

  tile = tiles.get(place / tile_size) else return blank_row
  start = place % tile_size * row_size
  if start + row_size <= tile.rows.size { tile.rows[start..start + row_size] } else { blank_row }
}

pub inline fn row_of(tiles: [Tile], place: PlaceIndex) -> [u16] {
  claim result.size == row_size and identical(result, row_at(tiles, place))

  start = Int(place % tile_size) * row_size
  tiles[place / tile_size].rows[start..start + row_size]
}

// Returns none if the tiles have no row for the place.
pub inline fn find_row(tiles: [Tile], place: PlaceIndex) -> [u16]? {
  claim if result is some(row) {
    row.size == row_size and identical(row, row_at(tiles, place))
  }

  start = Int(place % tile_size) * row_size
  (try tiles.get(place / tile_size)).rows.slice(start, start + row_size)
}

// Each edge is known at both of its ends, and the landmarks don't overestimate it.
pub spec fn are_sound(tiles: [Tile], unit: u32) -> Bool {
  every place: PlaceIndex {
    every edge: Edge {
      if has_edge(tiles, place, leaves, edge) { is_sound_edge(tiles, unit, place, edge) }
    }
  }
}

pub spec fn is_sound_edge(tiles: [Tile], unit: u32, place: PlaceIndex, edge: Edge) -> Bool {
  has_edge(tiles, edge.other, arrives, Edge { ..edge, other: place })
    and allow(row_at(tiles, place), row_at(tiles, edge.other), unit, edge.seconds)
}

// Each of these tiles that has been read is the saved one, with today's closures.
pub spec fn are_from(tiles: [Tile], saved: [Tile], closed: BitSet) -> Bool {
  tiles.size == saved.size and every k in 0..tiles.size {
    tiles[k].starts.size == 0 or tiles[k].is_from(saved[k], closed)
  }
}

// More tiles may have been read, but none that had been has changed.
pub spec fn extends(more: [Tile], tiles: [Tile]) -> Bool {
  more.size == tiles.size
    and every k in 0..tiles.size { tiles[k].starts.size == 0 or identical(more[k], tiles[k]) }
}

// `restricted` has, for each crossing, the roads that have a banned turn there, in order.
pub type PlaceNumbers { restricted: Groups<RoadIndex> }

pub fn PlaceNumbers.of(
  skeleton: Skeleton,
  junction_count: Size,
  banned_turns: Set<Turn>,
) -> PlaceNumbers {
  var has_ban = List.filled(junction_count, false), crossing_at = Map<u32, CrossingIndex>()
  for turn in banned_turns { has_ban[turn.via] = true }
  for crossing, junction in skeleton.crossings {
    if has_ban[junction] { crossing_at[junction] = u32(crossing) }
  }

  var arrivals = banned_turns.map(turn => {
    (turn.from_road, crossing_at.get(turn.via) else panic("a junction with a ban is a crossing"))
  })

  arrivals.sort()
  arrivals.dedup()
  PlaceNumbers {
    restricted: Groups.of(
      skeleton.crossings.size,
      arrivals.size,
      i => arrivals[i].1,
      i => arrivals[i].0,
    ),
  }
}

pub fn PlaceNumbers.count(self) -> Size { @own_place(u32(@restricted.count())) }

pub inline fn PlaceNumbers.own_place(self, crossing: CrossingIndex) -> PlaceIndex {
  crossing + @restricted.starts[crossing]
}

pub inline fn PlaceNumbers.has_bans(self, crossing: CrossingIndex) -> Bool {
  @restricted.starts[crossing] != @restricted.starts[crossing + 1]
}

// The road that arrives at each place, or 0 for a crossing's own.
pub fn PlaceNumbers.arrivals(self) -> List<RoadIndex> {
  var roads = List<RoadIndex>()
  for crossing in 0..@restricted.count() {
    roads.push(0)
    for road in @restricted.group(crossing) { roads.push(road) }
  }

  roads
}

// How far the place that a road arrives at comes after the crossing's own.
fn PlaceNumbers.arrival_offset(self, crossing: CrossingIndex, road: RoadIndex) -> u32 {
  roads = @restricted.group(crossing)
  at = roads.partition_point(other => other < road)
  if roads.get(at) == road { u32(at + 1) } else { 0 }
}

fn PlaceNumbers.crossing_of(self, place: PlaceIndex) -> CrossingIndex {
  var low: u32 = 0, high = u32(@restricted.count())
  while high - low > 1 {
    middle = (low + high) / 2
    if @own_place(middle) <= place { low = middle } else { high = middle }
  }

  low
}

// All that tiles are made from.
pub data Tiler {
  skeleton: read Skeleton,
  ends: read Groups<LinkEnd>,
  numbers: read PlaceNumbers,
  banned_turns: read Set<Turn>,
}

pub fn Tiler.tile(self, survey: Survey, index: Int) -> Tile {
  (start, end) = (index * tile_size, min((index + 1) * tile_size, @numbers.count()))
  first_crossing = @numbers.crossing_of(u32(start))
  rows = survey.rows(first_crossing, @numbers.crossing_of(u32(end - 1)) + 1)

  var tile = Tile { starts: [0] }, crossing = first_crossing
  tile.rows.reserve(tile_size * row_size)
  for place in start..end {
    if place == @numbers.own_place(crossing + 1) { crossing += 1 }
    offset = u32(place - @numbers.own_place(crossing))
    for link_end in @ends.group(crossing) { @add_edges(edit tile, crossing, offset, link_end) }
    tile.starts.push(u32(tile.targets.size))
    tile.restricted[(place - start) / 64] |= u64(offset > 0) << (place % 64)
    tile.rows.extend(rows[crossing - first_crossing])
  }

  tile
}

// Adds the edges along one link, for the place that's `offset` after the crossing's own.
fn Tiler.add_edges(self, edit tile: Tile, here: CrossingIndex, offset: u32, end: LinkEnd) {
  link = @skeleton.links[end / 2]
  there = @skeleton.crossing_at(end ^ 1)
  target = @numbers.own_place(there)
  (can_leave, can_arrive) = (@skeleton.can_leave(end), @skeleton.can_leave(end ^ 1))
  if not @numbers.has_bans(here) and not @numbers.has_bans(there) {
    return tile.add_edge(
      target,
      leaves * u32(can_leave) + arrives * u32(can_arrive),
      link.seconds,
      end,
    )
  }

  [road] = @skeleton.roads_of(link) else panic("a junction next to a ban is a crossing")
  arrival_there = @numbers.arrival_offset(there, road)
  may_leave = can_leave and @may_enter(here, offset, road)
  may_arrive = can_arrive and @numbers.arrival_offset(here, road) == offset
  for k in 0..=@numbers.restricted.group(there).size {
    ways = leaves * u32(may_leave and k == arrival_there)
      + arrives * u32(may_arrive and @may_enter(there, u32(k), road))
    tile.add_edge(target + u32(k), ways, link.seconds, end)
  }
}

// Whether a driver at one of a crossing's places may turn into a road.
fn Tiler.may_enter(self, crossing: CrossingIndex, offset: u32, road: RoadIndex) -> Bool {
  offset == 0 or not @banned_turns.has(Turn {
    from_road: @numbers.restricted.group(crossing)[offset - 1],
    via: @skeleton.crossings[crossing],
    to_road: road,
  })
}

inline fn Tile.add_edge(edit self, place: PlaceIndex, ways: u32, seconds: u32, end: LinkEnd) {
  if ways == 0 { return }
  @targets.push(4 * place + ways)
  @seconds.push(seconds)
  @ends.push(end)
}
