// The part of the audit that's about tiles: what has to be true of their edges, and its check.
import parallel
import ./network { JunctionIndex, RoadIndex, Turn }
import ./places { PlaceIndex }
import ./plan { Plan, Stop }
import ./rows { is_cut_off, lower_bound }
import ./strands { Strand, StrandIndex }
import ./tiles {
  Edge, Tile, are_sound, arrives, find_row, has_edge, is_place_of, is_sound_edge, leaves,
  may_be_restricted, tile_size,
}

// A link in one direction, from one crossing's own place to another's.
pub data Way {
  link: StrandIndex,
  is_forward: Bool,
  from: PlaceIndex,
  to: PlaceIndex,
  first_junction: JunctionIndex,
  first_road: RoadIndex,
  last_road: RoadIndex,
}

pub inline fn Way.along(link: StrandIndex, strand: Strand, stops: [Stop], is_forward: Bool) -> Way {
  require stops.size >= 2

  end = stops.size - 1
  Way {
    link,
    is_forward,
    from: strand.place_at(if is_forward { 0 } else { end }),
    to: strand.place_at(if is_forward { end } else { 0 }),
    first_junction: stops[if is_forward { 0 } else { end }].junction,
    first_road: stops[if is_forward { 0 } else { end - 1 }].road,
    last_road: stops[if is_forward { end - 1 } else { 0 }].road,
  }
}

// The place is a crossing's own, or is the one for arriving there by that road.
pub spec fn stands_for(
  tiles: [Tile],
  plan: Plan,
  place: PlaceIndex,
  own: PlaceIndex,
  road: RoadIndex?,
) -> Bool {
  is_place_of(tiles, place, own)
    and (place == own or (road is some(arrival) and plan.arrivals.get(place) == arrival))
}

pub spec fn is_banned_from(plan: Plan, place: PlaceIndex, way: Way) -> Bool {
  place != way.from
    and plan.arrivals.get(place) is some(from_road)
    and plan.banned_turns.has(Turn { from_road, via: way.first_junction, to_road: way.first_road })
}

pub spec fn is_edge_for(tiles: [Tile], plan: Plan, edge: Edge, way: Way, seconds: Int) -> Bool {
  edge.link == way.link
    and edge.seconds <= seconds
    and stands_for(tiles, plan, edge.other, way.to, way.last_road)
}

// Each place that a driver may take the way from has an edge for it.
pub spec fn has_way(tiles: [Tile], plan: Plan, way: Way, seconds: Int) -> Bool {
  every place: PlaceIndex {
    if is_place_of(tiles, place, way.from) and not is_banned_from(plan, place, way) {
      any edge: Edge {
        has_edge(tiles, place, leaves, edge) and is_edge_for(tiles, plan, edge, way, seconds)
      }
    }
  }
}

// Turning around in a long link or a dead end could get round a ban, so their crossings have none.
pub spec fn has_its_edges(
  tiles: [Tile],
  plan: Plan,
  index: StrandIndex,
  strand: Strand,
  stops: [Stop],
) -> Bool {
  if stops.size < 2 { return true }
  (first, last) = strand.places else {
    root = stops[0].junction
    return plan.junctions.get(root)?.position != 0
      or (plan.own_places.get(root) is some(own) and not may_be_restricted(tiles, own + 1))
  }

  seconds = strand.legs.sum(leg => Int(leg.seconds))
  (stops.size == 2
      or not (may_be_restricted(tiles, first + 1) or may_be_restricted(tiles, last + 1)))
    and (if (every leg in strand.legs { leg.goes_forward }) {
      has_way(tiles, plan, Way.along(index, strand, stops, is_forward: true), seconds)
    })
    and if (every leg in strand.legs { leg.goes_backward }) {
      has_way(tiles, plan, Way.along(index, strand, stops, is_forward: false), seconds)
    }
}

pub fn check_edges(
  tiles: [Tile],
  plan: Plan,
  index: StrandIndex,
  strand: Strand,
  stops: [Stop],
) -> Bool {
  claim if result { has_its_edges(tiles, plan, index, strand, stops) }

  if stops.size < 2 { return true }
  (first, last) = strand.places else {
    root = stops[0].junction
    if plan.junctions.get(root)?.position != 0 { return true }
    return plan.own_places.get(root) is some(own) and is_last_place(tiles, own)
  }

  if stops.size > 2 and not (is_last_place(tiles, first) and is_last_place(tiles, last)) {
    return false
  }

  seconds = strand.legs.sum(leg => Int(leg.seconds))
  if strand.legs.all(leg => leg.goes_forward)
      and not check_way(tiles, plan, Way.along(index, strand, stops, is_forward: true), seconds) {
    return false
  }

  not strand.legs.all(leg => leg.goes_backward)
    or check_way(tiles, plan, Way.along(index, strand, stops, is_forward: false), seconds)
}

// Whether no more of its crossing's places come after this one.
inline fn is_last_place(tiles: [Tile], place: PlaceIndex) -> Bool {
  claim result == not may_be_restricted(tiles, place + 1)

  next = Int(place) + 1
  tile = tiles.get(next / tile_size) else return true
  not tile.starts.is_empty() and not tile.is_restricted(next % tile_size)
}

fn check_way(tiles: [Tile], plan: Plan, way: Way, seconds: Int) -> Bool {
  claim if result { has_way(tiles, plan, way, seconds) }

  end = 2 * Int(way.link) + Int(not way.is_forward)
  var place = way.from
  loop {
    invariant place >= way.from

    is_banned = place != way.from
      and plan.arrivals.get(place) is some(from_road)
      and plan.banned_turns.has(Turn {
        from_road,
        via: way.first_junction,
        to_road: way.first_road,
      })

    if not is_banned {
      edge = find_edge(tiles, place, leaves, end, way.to) else return false
      if edge.seconds > seconds or not ends_way(tiles, plan, edge.other, way) { return false }
    }

    if is_last_place(tiles, place) { return true }
    place = place.checked_add(1) else return false
  }
}

inline fn ends_way(tiles: [Tile], plan: Plan, place: PlaceIndex, way: Way) -> Bool {
  claim if result { stands_for(tiles, plan, place, way.to, way.last_road) }

  if place <= way.to { return place == way.to }
  if plan.arrivals.get(place) != way.last_road { return false }
  for before in way.to..place {
    if is_last_place(tiles, u32(before)) { return false }
  }

  true
}

// The first edge that goes that way by this end of a link, to or from a place that's at least
// `least`. A place's edges are in that order, so a busy crossing's needn't all be looked at.
inline fn find_edge(
  tiles: [Tile],
  place: PlaceIndex,
  way: u32,
  end: Int,
  least: PlaceIndex,
) -> Edge? {
  claim if result is some(edge) { has_edge(tiles, place, way, edge) and edge.link == end / 2 }

  tile = try tiles.get(place / tile_size)
  start = try tile.starts.get(place % tile_size)
  ends = try tile.ends.slice(start, try tile.starts.get(place % tile_size + 1))
  targets = try tile.targets.slice(start, start + ends.size)
  skipped = if ends.size <= 8 {
    0
  } else {
    ends.size.partition_point(i => (Int(ends[i]), targets[i] / 4) < (end, least))
  }

  for i in skipped..ends.size {
    if ends[i] != end or targets[i] / 4 < least or targets[i] & way == 0 { continue }
    edge = Edge {
      other: targets[i] / 4,
      seconds: try tile.seconds.get(start + i),
      link: ends[i] / 2,
    }

    return edge
  }

  none
}

pub fn check_tiles(tiles: [Tile], unit: u32) -> Bool {
  claim if result { are_sound(tiles, unit) }

  verdicts = parallel.filled_by(tiles.size, k => check_tile(tiles, unit, k))
  prove every place: PlaceIndex {
    if place / tile_size < tiles.size and verdicts[place / tile_size] {
      check_tile(tiles, unit, place / tile_size) and is_sound_place(tiles, unit, place)
    }
  }

  verdicts.all(is_sound => is_sound)
}

spec fn is_sound_place(tiles: [Tile], unit: u32, place: PlaceIndex) -> Bool {
  every edge: Edge {
    if has_edge(tiles, place, leaves, edge) { is_sound_edge(tiles, unit, place, edge) }
  }
}

simd fn check_tile(tiles: [Tile], unit: u32, index: Int) -> Bool {
  claim every place: PlaceIndex {
    if result and place / tile_size == index { is_sound_place(tiles, unit, place) }
  }

  // An empty one would be taken for a tile that has yet to be read.
  if tiles[index].starts.is_empty() { return false }
  for k in 0..min(tiles[index].starts.size - 1, tile_size) {
    place = u32.of(index * tile_size + k) else return false
    if not check_place(tiles, unit, place) { return false }
  }

  true
}

inline fn check_place(tiles: [Tile], unit: u32, place: PlaceIndex) -> Bool {
  claim if result { is_sound_place(tiles, unit, place) }

  (tile, k) = (tiles[place / tile_size], place % tile_size)
  if tile.starts[k + 1] > min(tile.targets.size, min(tile.seconds.size, tile.ends.size)) {
    return false
  }

  row = find_row(tiles, place) else return false
  for i in tile.starts[k]..tile.starts[k + 1] {
    invariant every done in tile.starts[k]..i {
      every edge: Edge {
        if tile.is_edge(done, leaves, edge) { is_sound_edge(tiles, unit, place, edge) }
      }
    }

    if tile.targets[i] & leaves == 0 { continue }
    (other, seconds, link) = (tile.targets[i] / 4, tile.seconds[i], tile.ends[i] / 2)
    back = find_edge(tiles, other, arrives, tile.ends[i] ^ 1, place)
    if back != Edge { other: place, seconds, link } { return false }

    other_row = find_row(tiles, other) else return false
    if lower_bound(row, other_row) * unit > seconds or is_cut_off(row, other_row) { return false }
  }

  true
}
