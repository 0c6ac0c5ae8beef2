// The turns that a moving driver may begin with, at a crossing of an atlas that has bans.
//
// The tiles can't say which of the crossing's places the driver is at, since the road that arrives
// there may be closed. So a search starts one road further on, at the end of each allowed turn.
part of navigator

// A road out of the crossing, and the place at its other end.
data FirstTurn { leg: Leg, gate: Gate }

// Returns none if no ban can apply, so that the driver may set off like one who's standing there.
fn first_turns(atlas: Atlas, start: Spot, arrived_by: RoadIndex?) -> List<FirstTurn>? {
  from atlas
  proved require start.is_in(atlas), not start.is_in_dead_end()
  claim if succeeds and result is some(turns) {
    start.is_at_end() and every turn in turns { is_recorded(atlas.strand_pages, turn.leg) }
  }

  // No legal first step is left out.
  claim every chart: Chart {
    if succeeds and chart.backs(atlas) and result is some(turns) {
      has_turn_gates(turns.map(turn => turn.gate), chart, start.junction, arrived_by)
    }
  }

  road = try arrived_by
  if not start.is_at_end() { return none }
  own = start.strand.place_at(start.position)
  if atlas.last_place(own) == own { return none }

  arrival = atlas.leg_of(road)
  turns = turns_from(atlas, own, arrival, start.label())
  proof misses_no_turn(atlas, start, road, arrival, turns)
  turns
}

// Each link at a crossing that has bans is a single road.
fn turns_from(atlas: Atlas, own: PlaceIndex, arrival: Leg, via: Label) -> List<FirstTurn> {
  from atlas
  claim if succeeds {
    is_read(atlas.tiles, own) and every turn in result { is_recorded(atlas.strand_pages, turn.leg) }
  }

  claim every edge: Edge {
    if succeeds and has_edge(atlas.tiles, own, leaves, edge) {
      is_taken_or_banned(result, atlas, edge, arrival, via.number)
    }
  }

  tile = atlas.tile_of(own)
  var turns = List<FirstTurn>()
  for i in tile.starts[own % tile_size]..tile.starts[own % tile_size + 1] {
    if tile.targets[i] & leaves == 0 { continue }
    link = atlas.strand(tile.ends[i] / 2)
    if arrival.bans_turn(via, link.legs[0]) { continue }
    turns.push(FirstTurn {
      leg: if tile.ends[i] % 2 == 0 { link.legs[0] } else { link.legs[0].turned() },
      gate: Gate { place: tile.targets[i] / 4, seconds: tile.seconds[i] },
    })
  }

  turns
}
