// The network as a search sees it, with closures and banned turns already taken out.
//
// Where a driver may go next usually depends only on the junction, so each junction is one place,
// at the same position. Arriving by a road that has a banned turn there is a place of its own,
// with fewer moves. So a search needn't tell every arrival apart, as the old router does.
import ./network { JunctionIndex, Network, RoadIndex, Turn }

pub type PlaceIndex = u32

pub data Move { road: RoadIndex, to: PlaceIndex, seconds: u32 }

// `arrived_by` is none if no turn is banned from this place.
pub data Place { junction: JunctionIndex, arrived_by: RoadIndex?, moves: List<Move> }

// The place of each arrival that has a banned turn, by its road and its junction.
type Restricted = Map<(RoadIndex, JunctionIndex), PlaceIndex>

pub fn places_of(network: Network) -> List<Place> {
  var places = List.filled_by(network.junctions.size, i => Place {
    junction: u32(i),
    arrived_by: none,
    moves: [],
  })

  var restricted: Restricted = Map()
  for turn in network.banned_turns {
    if restricted.has((turn.from_road, turn.via)) { continue }
    restricted[(turn.from_road, turn.via)] = u32(places.size)
    places.push(Place { junction: turn.via, arrived_by: turn.from_road, moves: [] })
  }

  for i, road in network.roads {
    if road.is_closed { continue }
    places[road.from].moves.push(move_along(u32(i), road.to, road.seconds, restricted))
    if not road.is_one_way {
      places[road.to].moves.push(move_along(u32(i), road.from, road.seconds, restricted))
    }
  }

  for i in network.junctions.size..places.size {
    from_road = places[i].arrived_by else continue
    via = places[i].junction
    places[i].moves = places[via].moves.filter(move => not network.banned_turns.has(Turn {
      from_road,
      via,
      to_road: move.road,
    }))
  }

  places
}

fn move_along(road: RoadIndex, to: JunctionIndex, seconds: u32, restricted: Restricted) -> Move {
  Move { road, to: restricted.get((road, to)) else to, seconds }
}
