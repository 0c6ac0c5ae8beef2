// Answers trips from an atlas. A route leads out of any dead end that it starts in, along a link to
// a crossing, from crossing to crossing, and then to its destination in the same way backward.
import ./atlas { Atlas, Unread }
import ./atlas_file { Source }
import ./itinerary { Itinerary, Leg, is_legal, turn_around }
import ./layout { Label }
import ./network { JunctionIndex }
import ./places { PlaceIndex }
import ./route { Trip }
import ./strands { LinkPlaces, StrandIndex, strands_per_page }
import ./tiles { leaves, tile_size }
import ./two_way { Gate, Task, TwoWay, goes_on_with_more }

// `itinerary` is none if there's no route. `examined` counts the crossings that were searched, the
// other junctions along the route, and both ends.
pub data Directions { from: Label, to: Label, itinerary: Itinerary?, examined: Size }

pub type Navigator { search: TwoWay }

// Any search that was cut short for want of a part can go on with this atlas.
pub spec fn Navigator.suits(self, atlas: Atlas) -> Bool { @search.can_go_on(atlas.tiles) }

pub fn Navigator.new(atlas: Atlas) -> Navigator {
  claim result.suits(atlas)

  Navigator { search: TwoWay.new(atlas) }
}

// Reads the part that an answer was waiting for.
pub fn Navigator.read(self, edit atlas: Atlas, source: Source, part: Unread) {
  proved require @suits(atlas)
  claim @suits(atlas)

  atlas.read(source, part)
  proof goes_on_with_more(@search, (old atlas).tiles, atlas.tiles)
}

// If this fails for want of a part, it goes on where it left off when it's asked again.
pub fn Navigator.answer(edit self, atlas: Atlas, trip: Trip) -> Directions {
  from atlas
  proved require @suits(atlas)
  claim @suits(atlas)

  // The directions are legal, by what the atlas says of each road and by today's closures.
  claim if succeeds and result.itinerary is some(itinerary) {
    is_legal(atlas.closed, result.from.number, result.to.number, itinerary.legs)
  }

  (start, goal) = (locate(atlas, trip.from), locate(atlas, trip.to))
  Found { legs, seconds, examined } = take if (start.link, start.position)
      == (goal.link, goal.position) {
    within_dead_ends(atlas, start, goal)
  } else {
    @by_links(atlas, start, goal)
  }

  (from, to) = (label_of(atlas, start), label_of(atlas, goal))
  if (from.number, to.number) != (atlas.junction(trip.from).0, atlas.junction(trip.to).0) {
    panic("the route's ends aren't the trip's")
  }

  if seconds is none { return Directions { from, to, itinerary: none, examined } }

  itinerary = Itinerary.checked(atlas.closed, from.number, to.number, legs)
    else panic("the search's route isn't legal")
  if itinerary.seconds != seconds { panic("the search's time isn't its route's") }
  Directions { from, to, itinerary, examined }
}

// `seconds` is none if there's no route.
data Found { legs: List<Leg> = [], seconds: Int? = none, examined: Size }

// Where a junction is. Its *root* is where its dead end meets a link, or itself if it's on a link.
data Spot {
  dead_ends: List<StrandIndex>,  // From the junction out to its root.
  link: StrandIndex,
  places: LinkPlaces,
  position: Size,  // How many of the link's roads come before the root.
  road_count: Size,
}

fn locate(atlas: Atlas, junction: JunctionIndex) -> Spot {
  var dead_ends = List<StrandIndex>(), at = junction
  loop {
    (number, strand) = atlas.junction(at)
    page = atlas.page_of(strand)
    first = page.first_junction(strand % strands_per_page).number
    if page.places(strand % strands_per_page) is some(places) {
      var legs = List<Leg>()
      atlas.add_legs(strand, is_forward: true, edit legs)
      position = if first == number {
        0
      } else {
        1 + (legs.find_where(leg => leg.to.number == number) else panic("it's in its strand"))
      }

      return Spot { dead_ends, link: strand, places, position, road_count: legs.size }
    }

    dead_ends.push(strand)
    at = atlas.find_junction(first) else panic("a road's ends are junctions")
  }
}

fn label_of(atlas: Atlas, spot: Spot) -> Label {
  from atlas

  var legs = List<Leg>()
  if spot.dead_ends.first() is some(strand) {
    atlas.add_legs(strand, is_forward: true, edit legs)
    return legs[0].to
  }

  if spot.position == 0 {
    return atlas.page_of(spot.link).first_junction(spot.link % strands_per_page)
  }

  atlas.add_legs(spot.link, is_forward: true, edit legs)
  legs[spot.position - 1].to
}

// The root's own place, if it's a crossing.
fn Spot.crossing(self) -> PlaceIndex? {
  if @position == 0 { @places.0 } else if @position == @road_count { @places.1 } else { none }
}

// The legs from a spot out to its root, and then along its link to another position.
fn legs_out(atlas: Atlas, spot: Spot, position: Size) -> List<Leg> {
  from atlas

  var legs = List<Leg>(), along = List<Leg>()
  for strand in spot.dead_ends { atlas.add_legs(strand, is_forward: false, edit legs) }
  if position == spot.position { return legs }

  atlas.add_legs(spot.link, is_forward: true, edit along)
  along.truncate(max(position, spot.position))
  along.remove_range(0, min(position, spot.position))
  if position < spot.position { turn_around(edit along) }
  legs.append(along)
  legs
}

// The same legs, the other way.
fn legs_in(atlas: Atlas, spot: Spot, position: Size) -> List<Leg> {
  from atlas

  var legs = legs_out(atlas, spot, position)
  turn_around(edit legs)
  legs
}

// Returns none if one of the legs is closed, or goes the wrong way.
fn time_along(atlas: Atlas, legs: [Leg]) -> Int? {
  if legs.all(leg => leg.is_open(atlas.closed)) { legs.sum(leg => Int(leg.seconds)) } else { none }
}

// The route that keeps to the spots' link and their dead ends, if it can be driven today.
fn direct_route(atlas: Atlas, start: Spot, goal: Spot) -> Found {
  from atlas

  var legs = legs_out(atlas, start, goal.position)
  legs.append(legs_in(atlas, goal, goal.position))
  seconds = time_along(atlas, legs) else return Found { examined: 2 }
  Found { examined: legs.size + 1, legs, seconds }
}

// There's only one way between two junctions that have the same root.
fn within_dead_ends(atlas: Atlas, start: Spot, goal: Spot) -> Found {
  from atlas

  shared = start.dead_ends.common_suffix(goal.dead_ends).size
  direct_route(
    atlas,
    Spot { ..start, dead_ends: start.dead_ends[..start.dead_ends.size - shared] },
    Spot { ..goal, dead_ends: goal.dead_ends[..goal.dead_ends.size - shared] },
  )
}

// A way between one end of a trip and a crossing, which is at `position` in its link.
data Ramp { gate: Gate, position: Size }

// The ways to or from the nearest crossings that can be driven today.
fn ramps(atlas: Atlas, spot: Spot, is_start: Bool) -> List<Ramp> {
  exits: List<(PlaceIndex, Size)> = if spot.crossing() is some(place) {
    [(place, spot.position)]
  } else {
    [(spot.places.0, 0), (spot.places.1, spot.road_count)]
  }

  exits.filter_map(((place, position)) => {
    legs = if is_start { legs_out(atlas, spot, position) } else { legs_in(atlas, spot, position) }
    Ramp { gate: Gate { place, seconds: u32(try time_along(atlas, legs)) }, position }
  })
}

// A trip may end at any of a crossing's places, whatever is banned from there.
fn with_other_places(atlas: Atlas, gate: Gate) -> List<Gate> {
  var gates: List<Gate> = [gate], next = gate.place + 1
  while next / tile_size < atlas.tiles.size
      and atlas.tile_of(next).is_restricted(next % tile_size) {
    gates.push(Gate { ..gate, place: next })
    next += 1
  }

  gates
}

fn Navigator.by_links(edit self, atlas: Atlas, start: Spot, goal: Spot) -> Found {
  from atlas
  proved require @suits(atlas)
  claim @suits(atlas)

  // Two spots inside one link may be joined without passing any crossing.
  is_one_link = start.link == goal.link and start.crossing() is none and goal.crossing() is none
  var direct = if is_one_link { direct_route(atlas, start, goal) } else { Found { examined: 2 } }
  (on_ramps, off_ramps) = (ramps(atlas, start, is_start: true), ramps(atlas, goal, is_start: false))
  if on_ramps.is_empty() or off_ramps.is_empty() { return direct }

  goals = off_ramps.flat_map(ramp => with_other_places(atlas, ramp.gate))
  @search.run(atlas, Task {
    starts: on_ramps.map(ramp => ramp.gate),
    goals,
    to_beat: direct.seconds,
  })

  seconds = @search.best
  places = @search.passage() else {
    // An end that's a crossing mustn't be counted twice.
    ends = [start, goal].filter_map(spot => if spot.dead_ends.is_empty() {
      spot.crossing()
    } else {
      none
    })

    for place in ends { @search.examine(place) }
    direct.examined += @search.count_examined(atlas) - ends.size
    return direct
  }

  var legs = legs_out(atlas, start, ramp_position(atlas, on_ramps, places[0]))
  add_links(atlas, places, edit legs)
  legs.append(legs_in(atlas, goal, ramp_position(atlas, off_ramps, places[places.size - 1])))
  for place in places { @search.examine(place) }
  Found { examined: @search.count_examined(atlas) + legs.size + 1 - places.size, legs, seconds }
}

// Both ends of a link may be at the same crossing, so this takes the quicker.
fn ramp_position(atlas: Atlas, choices: [Ramp], place: PlaceIndex) -> Size {
  own_place = atlas.own_place(place)
  quickest =
    choices.filter(ramp => ramp.gate.place == own_place).min_by(ramp => ramp.gate.seconds)?.position
  quickest else panic("the search ends at a gate")
}

// Adds the legs from each place to the next. Each loop lets the processor wait for many at once.
fn add_links(atlas: Atlas, places: [PlaceIndex], edit legs: List<Leg>) {
  from atlas

  edges = List.filled_by(places.size - 1, i => quickest_edge(atlas, places[i], places[i + 1]))
  ends = List.filled_by(edges.size, i => atlas.tile_of(places[i]).ends[edges[i]])
  for end in ends { atlas.page_of(end / 2).prefetch(end / 2 % strands_per_page) }

  legs.reserve(2 * ends.size)
  for end in ends { atlas.add_legs(end / 2, is_forward: end % 2 == 0, edit legs) }
}

// Returns its position in the first place's tile.
fn quickest_edge(atlas: Atlas, from: PlaceIndex, to: PlaceIndex) -> Int {
  tile = atlas.tile_of(from)
  var best: Int? = none
  for i in tile.starts[from % tile_size]..tile.starts[from % tile_size + 1] {
    if tile.targets[i] / 4 != to or tile.targets[i] & leaves == 0 { continue }
    if best is none or (best is some(other) and tile.seconds[i] < tile.seconds[other]) { best = i }
  }

  best else panic("the search came this way")
}
