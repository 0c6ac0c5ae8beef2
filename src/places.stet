// The network as the plain router sees it, with closures and banned turns already taken out.
//
// Where a driver may go next usually depends only on the junction, so each junction is one place,
// at the same position. Arriving by a road that has a banned turn there is a place of its own,
// with fewer moves. So a search needn't tell every arrival apart, as the old router does.
import ./network { JunctionIndex, Network, Road, RoadIndex, Turn }
import ./route { Step, Trip, can_drive, is_legal, step_time }

pub type PlaceIndex = u32

pub data Move { road: RoadIndex, to: PlaceIndex, seconds: u32 }

// `arrived_by` is none if no turn is banned from this place.
pub data Place { junction: JunctionIndex, arrived_by: RoadIndex?, moves: List<Move> }

// Every step that a driver may take from a place is one of its moves.
pub spec fn covers(network: Network, places: [Place]) -> Bool {
  places.size >= network.junctions.size
    and (every j in 0..network.junctions.size {
      places[j].junction == j and places[j].arrived_by is none
    })
    and every place in places { has_every_move(network, places, place) }
}

pub spec fn has_every_move(network: Network, places: [Place], place: Place) -> Bool {
  every step: Step {
    if may_take(network, place, step) {
      any move in place.moves { takes(network, places, move, step) }
    }
  }
}

// Every move is a step that a driver may take, to a place that has the bans for arriving that way.
pub spec fn has_only_legal_moves(network: Network, places: [Place]) -> Bool {
  every place in places {
    every move in place.moves { is_legal_move(network, places, place, move) }
  }
}

pub spec fn is_legal_move(network: Network, places: [Place], place: Place, move: Move) -> Bool {
  next = places.get(move.to) else return false
  step = Step { road: move.road, from: place.junction, to: next.junction }
  may_take(network, place, step)
    and move.seconds == step_time(network, step)
    and (next.arrived_by == move.road or has_no_bans(network, move.road, next.junction))
}

pub spec fn has_no_bans(network: Network, road: RoadIndex, junction: JunctionIndex) -> Bool {
  every turn in network.banned_turns { turn.from_road != road or turn.via != junction }
}

pub spec fn may_take(network: Network, place: Place, step: Step) -> Bool {
  step.from == place.junction
    and can_drive(network, step)
    and not (place.arrived_by is some(from_road)
      and network.banned_turns.has(Turn { from_road, via: step.from, to_road: step.road }))
}

// The steps are a legal route to the junction, for a driver who's at this place.
pub spec fn is_legal_from(
  network: Network,
  places: [Place],
  at: Int,
  to: JunctionIndex,
  steps: [Step],
) -> Bool {
  place = places.get(at) else return false
  is_legal(network, Trip { from: place.junction, to, arrived_by: place.arrived_by }, steps)
}

pub spec fn takes(network: Network, places: [Place], move: Move, step: Step) -> Bool {
  move.road == step.road
    and move.seconds == step_time(network, step)
    and stands_for(places, move.to, step.road, step.to)
}

// The place is at that junction, and has no bans but those for arriving by that road.
pub spec fn stands_for(places: [Place], at: Int, road: RoadIndex, junction: JunctionIndex) -> Bool {
  0 <= at < places.size
    and places[at].junction == junction
    and (places[at].arrived_by is none or places[at].arrived_by == road)
}

// The place of each arrival that has a banned turn, by its road and its junction.
pub type Restricted = Map<(RoadIndex, JunctionIndex), PlaceIndex>

pub fn places_of(network: Network) -> (List<Place>, Restricted) {
  claim covers(network, result.0) and has_only_legal_moves(network, result.0)
  claim is_laid_out(network, result.0, result.1)

  var places = List.filled_by(network.junctions.size, i => Place {
    junction: u32(i),
    arrived_by: none,
    moves: [],
  })

  var restricted: Restricted = Map()
  for turn in network.banned_turns {
    if restricted.has((turn.from_road, turn.via)) { continue }
    restricted[(turn.from_road, turn.via)] = u32(places.size)
    places.push(Place { junction: turn.via, arrived_by: turn.from_road, moves: [] })
  }

  add_roads(network, edit places, restricted)
  add_allowed_turns(network, edit places)
  (places, restricted)
}

// The place that a trip starts at.
pub fn start_of(trip: Trip, restricted: Restricted) -> PlaceIndex {
  road = trip.arrived_by else return trip.from
  restricted.get((road, trip.from)) else trip.from
}

// The junctions come first, and then the restricted arrivals.
pub spec fn is_laid_out(network: Network, places: [Place], restricted: Restricted) -> Bool {
  places.size >= network.junctions.size
    and (every j in 0..network.junctions.size {
      places[j].junction == j and places[j].arrived_by is none
    })
    and (every i in network.junctions.size..places.size {
      places[i].junction < network.junctions.size and places[i].arrived_by is not none
    })
    and (every turn in network.banned_turns { restricted.has((turn.from_road, turn.via)) })
    and every (road, junction), at in restricted {
      stands_for(places, at, road, junction) and places[at].arrived_by == road
    }
}

spec fn differ_only_in_moves(a: [Place], b: [Place]) -> Bool {
  a.size == b.size and every i in 0..a.size {
    a[i].junction == b[i].junction and a[i].arrived_by == b[i].arrived_by
  }
}

// Gives each junction a move along every open road that leaves it.
fn add_roads(network: Network, edit places: List<Place>, restricted: Restricted) {
  proved require is_laid_out(network, places, restricted)
  proved require every place in places { place.moves.size == 0 }
  claim differ_only_in_moves(places, old places) and has_only_legal_moves(network, places)
  claim every j in 0..network.junctions.size { has_every_move(network, places, places[j]) }

  for i, road in network.roads {
    invariant differ_only_in_moves(places, old places) and has_only_legal_moves(network, places)
    invariant every k in 0..i {
      k < 1 << 32 and has_road(places, u32(k), network.roads[k], restricted)
        or network.roads[k].is_closed
    }

    if road.is_closed { continue }
    places[road.from].moves.push(move_along(u32(i), road.to, road.seconds, restricted))
    if not road.is_one_way {
      places[road.to].moves.push(move_along(u32(i), road.from, road.seconds, restricted))
    }
  }
}

spec fn has_road(places: [Place], index: RoadIndex, road: Road, restricted: Restricted) -> Bool {
  road.from < places.size
    and road.to < places.size
    and places[road.from].moves.has(move_along(index, road.to, road.seconds, restricted))
    and (road.is_one_way
      or places[road.to].moves.has(move_along(index, road.from, road.seconds, restricted)))
}

fn move_along(road: RoadIndex, to: JunctionIndex, seconds: u32, restricted: Restricted) -> Move {
  Move { road, to: restricted.get((road, to)) else to, seconds }
}

// Gives each restricted arrival its junction's moves, less the banned ones.
fn add_allowed_turns(network: Network, edit places: List<Place>) {
  proved require places.size >= network.junctions.size
  proved require every j in 0..network.junctions.size {
    places[j].junction == j
      and places[j].arrived_by is none
      and has_every_move(network, places, places[j])
  }

  proved require every i in network.junctions.size..places.size {
    places[i].junction < network.junctions.size and places[i].arrived_by is not none
  }

  proved require has_only_legal_moves(network, places)
  claim covers(network, places) and has_only_legal_moves(network, places)

  for i in network.junctions.size..places.size {
    invariant differ_only_in_moves(places, old places) and has_only_legal_moves(network, places)

    from_road = places[i].arrived_by else panic("only the junctions' places are unrestricted")
    via = places[i].junction
    places[i].moves = places[via].moves.filter(move => not network.banned_turns.has(Turn {
      from_road,
      via,
      to_road: move.road,
    }))
  }
}
