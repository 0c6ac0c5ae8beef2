// Why a moving driver's first turns leave out no legal step. None of this is compiled.
part of navigator

spec fn is_taken_or_banned(
  turns: [FirstTurn],
  atlas: Atlas,
  edge: Edge,
  arrival: Leg,
  via: Int,
) -> Bool {
  (any turn in turns {
    turn.gate.place == edge.other and turn.gate.seconds == edge.seconds
  })
    or (strand_in(atlas.strand_pages, edge.link) is some(link)
      and link.legs.first() is some(leg)
      and arrival.bans.has(Ban { via, to_road: leg.road.number }))
}

// The step is a whole link, and there's a gate where it ends that's no later.
spec fn has_gate_after(gates: [Gate], chart: Chart, step: Step) -> Bool {
  opaque
  (index, _, to) = chart.leg_for(step)
  (tiles, plan) = (chart.evidence.parts.tiles, chart.evidence.plan)
  chart.is_link(index) and chart.legs(index).size == 1 and any gate in gates {
    gate.seconds <= step_time(chart.network, step)
      and stands_for(tiles, plan, gate.place, own_at(chart, index, to), step.road)
  }
}

spec fn is_first_step(
  chart: Chart,
  from: JunctionIndex,
  arrived_by: RoadIndex?,
  step: Step,
) -> Bool {
  step.from == from and can_drive(chart.network, step) and may_turn(chart.network, arrived_by, step)
}

spec fn has_turn_gates(
  gates: [Gate],
  chart: Chart,
  from: JunctionIndex,
  arrived_by: RoadIndex?,
) -> Bool {
  every step: Step {
    if is_first_step(chart, from, arrived_by, step) { has_gate_after(gates, chart, step) }
  }
}

// A step from a crossing that has bans is a whole link.
proof fn is_whole_link(
  chart: Chart,
  start: Spot,
  step: Step,
  index: StrandIndex,
  from: Int,
  to: Int,
) {
  spec own = start.strand.place_at(start.position)

  require chart.holds(), start.is_on(chart), start.is_at_end(), not start.is_in_dead_end()
  require may_be_restricted(chart.evidence.parts.tiles, own + 1)
  require step.from == start.junction, chart.is_leg(step, index, from, to)

  claim chart.is_link(index)
  claim chart.legs(index).size == 1 and own_at(chart, index, from) == own and to == 1 - from
  claim chart.network.roads.get(step.road)?.number == chart.legs(index).first()?.road.number
  claim way_from(chart, index, from).last_road == step.road

  strand_is_true(chart, start.index)
  strand_is_true(chart, index)
}

proof fn has_edge_for(chart: Chart, atlas: Atlas, index: StrandIndex, from: Int, time: Int) {
  spec way = way_from(chart, index, from)

  require chart.backs(atlas), chart.is_link(index), chart.legs(index).size == 1
  require is_end(chart, index, from),
    chart.time(index, from, 1 - from) == time,
    is_read(atlas.tiles, way.from)

  claim any edge: Edge {
    has_edge(atlas.tiles, way.from, leaves, edge)
      and is_edge_for(chart.evidence.parts.tiles, chart.evidence.plan, edge, way, time)
  }

  link_is_open(chart, atlas, index, from, time)
  prove is_place_of(chart.evidence.parts.tiles, way.from, way.from)
  prove every edge: Edge {
    if has_edge(chart.evidence.parts.tiles, way.from, leaves, edge) and edge.link == index {
      has_edge(atlas.tiles, way.from, leaves, edge)
    }
  }
}

proof fn misses_no_turn(
  atlas: Atlas,
  start: Spot,
  road: RoadIndex,
  arrival: Leg,
  turns: [FirstTurn],
) {
  spec (own, gates) = (start.strand.place_at(start.position), turns.map(turn => turn.gate))

  require start.is_in(atlas), start.is_at_end(), not start.is_in_dead_end()
  require is_read(atlas.tiles, own), has_bans(atlas.tiles, own)
  require every chart: Chart {
    if chart.backs(atlas) { chart.has_leg(road, arrival) }
  }

  require every edge: Edge {
    if has_edge(atlas.tiles, own, leaves, edge) {
      is_taken_or_banned(turns, atlas, edge, arrival, start.number())
    }
  }

  claim every chart: Chart {
    every step: Step {
      if chart.backs(atlas) and is_first_step(chart, start.junction, road, step) {
        has_gate_after(gates, chart, step)
      }
    }
  } by {
    spec (index, from, to) = chart.leg_for(step)
    step_is_leg(chart, step)
    is_whole_link(chart, start, step, index, from, to)
    has_edge_for(chart, atlas, index, from, step_time(chart.network, step))

    spec ban = Ban { via: start.number(), to_road: chart.legs(index)[0].road.number }
    bans_are_true(chart, arrival, Turn { from_road: road, via: step.from, to_road: step.road }, ban)
    prove every edge: Edge {
      if has_edge(atlas.tiles, own, leaves, edge) and edge.link == index {
        has_gate(gates, edge.other, edge.seconds)
      }
    }
  }
}
