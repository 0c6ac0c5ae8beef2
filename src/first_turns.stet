// The turns that a moving driver may begin with, at a crossing of an atlas that has bans.
//
// The tiles can't say which of the crossing's places the driver is at, since the road that arrives
// there may be closed. So a search starts one road further on, at the end of each allowed turn.
import ./atlas { Atlas }
import ./itinerary { Leg }
import ./network { RoadIndex }
import ./places { PlaceIndex }
import ./spots { Spot }
import ./tiles { leaves, tile_size }
import ./two_way { Gate }

// A road out of the crossing, and the place at its other end.
pub data FirstTurn { leg: Leg, gate: Gate }

// Returns none if no ban can apply, so that the driver may set off like one who's standing there.
pub fn first_turns(atlas: Atlas, start: Spot, arrived_by: RoadIndex?) -> List<FirstTurn>? {
  from atlas

  road = try arrived_by
  if not start.is_at_end() { return none }
  own = start.strand.place_at(start.position)
  if atlas.last_place(own) == own { return none }

  arrival = atlas.leg_of(road)
  turns_from(atlas, own).filter(turn => not arrival.bans_turn_into(turn.leg))
}

// Each link at a crossing that has bans is a single road.
fn turns_from(atlas: Atlas, own: PlaceIndex) -> List<FirstTurn> {
  from atlas

  tile = atlas.tile_of(own)
  var turns = List<FirstTurn>()
  for i in tile.starts[own % tile_size]..tile.starts[own % tile_size + 1] {
    if tile.targets[i] & leaves == 0 { continue }
    link = atlas.strand(tile.ends[i] / 2)
    turns.push(FirstTurn {
      leg: if tile.ends[i] % 2 == 0 { link.legs[0] } else { link.legs[0].turned() },
      gate: Gate { place: tile.targets[i] / 4, seconds: tile.seconds[i] },
    })
  }

  turns
}
