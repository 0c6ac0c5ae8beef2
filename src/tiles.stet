// The skeleton as a search sees it, cut into tiles that can be read from a file one at a time.
//
// As in places.stet, arriving by a road that has a banned turn is a place of its own. Here those
// come straight after their crossing's own place, which has no bans.
import bytes { Bytes }
import ./groups { Groups }
import ./network { RoadIndex, Turn }
import ./places { PlaceIndex }
import ./rows { Row, row_size }
import ./skeleton { CrossingIndex, LinkEnd, Skeleton }
import ./survey { Survey }

pub const tile_size = 512

// The bits that say whether a driver may leave a place by an edge, and arrive by it.
pub const leaves: u32 = 1
pub const arrives: u32 = 2

// The edges of the tile's place k are those from starts[k] up to starts[k + 1].
pub data Tile {
  starts: List<u32> = [],
  targets: List<u32> = [],  // Four times the other place, plus `leaves`, `arrives` or both.
  seconds: List<u32> = [],
  ends: List<LinkEnd> = [],  // The end of the edge's link that's here.
  rows: List<u16> = [],      // Each place's Row, one after another.
  restricted: [u64; tile_size / 64] = [0; tile_size / 64],
}

pub Tile is Bytes { is_saved = true }

// Whether the tile's place k is one that has bans, and so isn't its crossing's own.
pub inline fn Tile.is_restricted(self, k: Size) -> Bool {
  (@restricted[k / 64] >> (k % 64)) & 1 == 1
}

// Stops a search from using the links that `is_closed` is true of.
pub inline fn Tile.close_links(edit self, is_closed: fn(u32) -> Bool) {
  for i, end in @ends {
    if is_closed(end / 2) { @targets[i] &= ~(leaves | arrives) }
  }
}

// `restricted` has, for each crossing, the roads that have a banned turn there, in order.
pub type PlaceNumbers { restricted: Groups<RoadIndex> }

pub fn PlaceNumbers.of(
  skeleton: Skeleton,
  junction_count: Size,
  banned_turns: Set<Turn>,
) -> PlaceNumbers {
  var has_ban = List.filled(junction_count, false), crossing_at = Map<u32, CrossingIndex>()
  for turn in banned_turns { has_ban[turn.via] = true }
  for crossing, junction in skeleton.crossings {
    if has_ban[junction] { crossing_at[junction] = u32(crossing) }
  }

  var arrivals = banned_turns.map(turn => {
    (turn.from_road, crossing_at.get(turn.via) else panic("a junction with a ban is a crossing"))
  })

  arrivals.sort()
  arrivals.dedup()
  PlaceNumbers {
    restricted: Groups.of(
      skeleton.crossings.size,
      arrivals.size,
      i => arrivals[i].1,
      i => arrivals[i].0,
    ),
  }
}

pub fn PlaceNumbers.count(self) -> Size { @own_place(u32(@restricted.count())) }

pub inline fn PlaceNumbers.own_place(self, crossing: CrossingIndex) -> PlaceIndex {
  crossing + @restricted.starts[crossing]
}

pub inline fn PlaceNumbers.has_bans(self, crossing: CrossingIndex) -> Bool {
  @restricted.starts[crossing] != @restricted.starts[crossing + 1]
}

// How far the place that a road arrives at comes after the crossing's own.
fn PlaceNumbers.arrival_offset(self, crossing: CrossingIndex, road: RoadIndex) -> u32 {
  roads = @restricted.group(crossing)
  at = roads.partition_point(other => other < road)
  if roads.get(at) == road { u32(at + 1) } else { 0 }
}

fn PlaceNumbers.crossing_of(self, place: PlaceIndex) -> CrossingIndex {
  var low: u32 = 0, high = u32(@restricted.count())
  while high - low > 1 {
    middle = (low + high) / 2
    if @own_place(middle) <= place { low = middle } else { high = middle }
  }

  low
}

// All that tiles are made from.
pub data Tiler {
  skeleton: read Skeleton,
  ends: read Groups<LinkEnd>,
  numbers: read PlaceNumbers,
  banned_turns: read Set<Turn>,
}

pub fn Tiler.tile(self, survey: Survey, index: Int) -> Tile {
  (start, end) = (index * tile_size, min((index + 1) * tile_size, @numbers.count()))
  first_crossing = @numbers.crossing_of(u32(start))
  rows = survey.rows(first_crossing, @numbers.crossing_of(u32(end - 1)) + 1)

  var tile = Tile { starts: [0] }, crossing = first_crossing
  tile.rows.reserve(tile_size * row_size)
  for place in start..end {
    if place == @numbers.own_place(crossing + 1) { crossing += 1 }
    offset = u32(place - @numbers.own_place(crossing))
    for link_end in @ends.group(crossing) { @add_edges(edit tile, crossing, offset, link_end) }
    tile.starts.push(u32(tile.targets.size))
    tile.restricted[(place - start) / 64] |= u64(offset > 0) << (place % 64)
    tile.rows.extend(rows[crossing - first_crossing])
  }

  tile
}

// Adds the edges along one link, for the place that's `offset` after the crossing's own.
fn Tiler.add_edges(self, edit tile: Tile, here: CrossingIndex, offset: u32, end: LinkEnd) {
  link = @skeleton.links[end / 2]
  there = @skeleton.crossing_at(end ^ 1)
  target = @numbers.own_place(there)
  (can_leave, can_arrive) = (@skeleton.can_leave(end), @skeleton.can_leave(end ^ 1))
  if not @numbers.has_bans(here) and not @numbers.has_bans(there) {
    return tile.add_edge(
      target,
      leaves * u32(can_leave) + arrives * u32(can_arrive),
      link.seconds,
      end,
    )
  }

  [road] = @skeleton.roads_of(link) else panic("a junction next to a ban is a crossing")
  arrival_there = @numbers.arrival_offset(there, road)
  may_leave = can_leave and @may_enter(here, offset, road)
  may_arrive = can_arrive and @numbers.arrival_offset(here, road) == offset
  for k in 0..=@numbers.restricted.group(there).size {
    ways = leaves * u32(may_leave and k == arrival_there)
      + arrives * u32(may_arrive and @may_enter(there, u32(k), road))
    tile.add_edge(target + u32(k), ways, link.seconds, end)
  }
}

// Whether a driver at one of a crossing's places may turn into a road.
fn Tiler.may_enter(self, crossing: CrossingIndex, offset: u32, road: RoadIndex) -> Bool {
  offset == 0 or not @banned_turns.has(Turn {
    from_road: @numbers.restricted.group(crossing)[offset - 1],
    via: @skeleton.crossings[crossing],
    to_road: road,
  })
}

inline fn Tile.add_edge(edit self, place: PlaceIndex, ways: u32, seconds: u32, end: LinkEnd) {
  if ways == 0 { return }
  @targets.push(4 * place + ways)
  @seconds.push(seconds)
  @ends.push(end)
}
