// Why no route in the loader's network is quicker than the navigator's. None of this is compiled.
//
// two_way_bound.stet shows that a driver who keeps to the tiles' edges is always too late to beat
// the search. Here that's carried over to any legal route, a road at a time, though it may turn
// around inside a link, or go into a dead end and come out again.
part of navigator

spec fn is_exit(spot: Spot, end: Int) -> Bool {
  if spot.is_at_end() { end == spot.position } else { end == 0 or end == spot.strand.legs.size }
}

spec fn has_gate(gates: [Gate], place: PlaceIndex, seconds: Int) -> Bool {
  any gate in gates { gate.place == place and gate.seconds == seconds }
}

spec fn has_start_gate(gates: [Gate], atlas: Atlas, start: Spot, end: Size) -> Bool {
  if time_between(start.strand.legs, atlas.closed, start.position, end) is some(seconds) {
    has_gate(gates, start.strand.place_at(end), seconds)
  }
}

spec fn has_goal_gates(gates: [Gate], atlas: Atlas, goal: Spot, end: Size) -> Bool {
  if time_between(goal.strand.legs, atlas.closed, end, goal.position) is some(seconds) {
    every place: PlaceIndex {
      if is_place_of(atlas.tiles, place, goal.strand.place_at(end)) {
        has_gate(gates, place, seconds)
      }
    }
  }
}

spec fn has_start_gates(gates: [Gate], atlas: Atlas, start: Spot) -> Bool {
  every end: Size {
    if is_exit(start, end) { has_start_gate(gates, atlas, start, end) }
  }
}

spec fn is_task_for(
  task: Task,
  atlas: Atlas,
  start: Spot,
  goal: Spot,
  arrived_by: RoadIndex?,
) -> Bool {
  (has_start_gates(task.starts, atlas, start)
      or (start.is_at_end() and every chart: Chart {
        if chart.backs(atlas) {
          has_turn_gates(task.starts, chart, start.junction, arrived_by)
        }
      }))
    and (every end: Size {
      if is_exit(goal, end) { has_goal_gates(task.goals, atlas, goal, end) }
    })
    and if start.index == goal.index and not start.is_at_end() and not goal.is_at_end() {
      task.to_beat == time_between(start.strand.legs, atlas.closed, start.position, goal.position)
    }
}

// A task that may be for several drivers has all of one driver's, who sets off after `delay`.
spec fn includes(whole: Task, own: Task, delay: Int) -> Bool {
  (every gate in own.starts { has_gate(whole.starts, gate.place, delay + gate.seconds) })
    and (every gate in own.goals { has_gate(whole.goals, gate.place, gate.seconds) })
    and if own.to_beat is some(seconds) { takes_at_most(whole.to_beat, delay + seconds) }
}

// A finished search, and one driver's part in it, between two spots on links.
spec data Race {
  chart: Chart,
  atlas: Atlas,
  run: Finished,
  start: Spot,
  goal: Spot,
  arrived_by: RoadIndex?,
  task: Task,
  delay: Int,
}

spec fn Race.holds(self) -> Bool {
  opaque
  @chart.backs(@atlas)
    and @run.holds()
    and identical(@run.saved, @chart.evidence.parts.tiles)
    and identical(@run.closed, @atlas.closed_strands)
    and (@start.is_on(@chart) and @chart.is_link(@start.index))
    and (@goal.is_on(@chart) and @chart.is_link(@goal.index))
    and is_task_for(@task, @atlas, @start, @goal, @arrived_by)
    and includes(@run.task, @task, @delay)
}

// The own place at one end of a link.
spec fn own_at(chart: Chart, index: StrandIndex, end: Int) -> PlaceIndex {
  if chart.evidence.strand(index) is some(strand) and strand.places is some((first, last)) {
    if end == 0 { first } else { last }
  } else {
    0
  }
}

spec fn is_end(chart: Chart, index: StrandIndex, at: Int) -> Bool {
  at == 0 or at == chart.legs(index).size
}

// A driver who has come to a crossing by this road, after this long, is too late.
spec fn Race.is_late_at(self, own: PlaceIndex, road: RoadIndex?, seconds: Int) -> Bool {
  any place: PlaceIndex {
    stands_for(@run.saved, @chart.evidence.plan, place, own, road)
      and @run.is_too_late(place, seconds)
  }
}

// The driver may have come into the link at this end, and was too late then.
spec fn Race.is_late_from(self, index: StrandIndex, end: Int, at: Int, seconds: Int) -> Bool {
  @chart.time(index, end, at) is some(spent)
    and @run.is_too_late(own_at(@chart, index, end), seconds - spent)
}

spec fn Race.is_late_inside(self, index: StrandIndex, at: Int, seconds: Int) -> Bool {
  @is_late_from(index, 0, at, seconds)
    or @is_late_from(index, @chart.legs(index).size, at, seconds)
    or (index == @start.index
      and not @start.is_at_end()
      and takes_at_most(@chart.time(index, @start.position, at), seconds - @delay))
}

spec fn Race.is_late_on(self, index: StrandIndex, at: Int, road: RoadIndex?, seconds: Int) -> Bool {
  if is_end(@chart, index, at) {
    @is_late_at(own_at(@chart, index, at), road, seconds)
  } else {
    @is_late_inside(index, at, seconds)
  }
}

// A driver in a dead end counts as being where it leads out to, with no ban to obey.
spec fn Race.is_late(self, junction: JunctionIndex, road: RoadIndex?, seconds: Int) -> Bool {
  decreases strand_of(@chart, junction)

  if parent(@chart, junction) is some(next) { return @is_late(next, none, seconds) }
  listing = @chart.evidence.plan.junctions.get(junction) else return false
  if listing.position > 0 {
    return @is_late_inside(listing.strand, listing.position, seconds)
  }

  @chart.evidence.plan.own_places.get(junction) is some(own) and @is_late_at(own, road, seconds)
}

proof fn late_on_link(race: Race, index: StrandIndex, at: Int, road: RoadIndex?, seconds: Int) {
  require race.holds(), race.chart.is_link(index), 0 <= at < race.chart.stops(index).size
  claim race.is_late(race.chart.stops(index)[at].junction, road, seconds)
    == race.is_late_on(index, at, road, seconds)

  strand_is_true(race.chart, index)
  parent_of_stop(race.chart, index, at)
}

proof fn late_later(
  race: Race,
  junction: JunctionIndex,
  road: RoadIndex?,
  seconds: Int,
  later: Int,
) {
  require race.is_late(junction, none, seconds), seconds <= later
  claim race.is_late(junction, road, later)
  decreases strand_of(race.chart, junction)

  if parent(race.chart, junction) is some(next) { late_later(race, next, none, seconds, later) }
}

// The way along a whole link, from one of its ends.
spec fn way_from(chart: Chart, index: StrandIndex, end: Int) -> Way {
  (stops, last) = (chart.stops(index), chart.legs(index).size)
  Way {
    link: index,
    is_forward: end == 0,
    from: own_at(chart, index, end),
    to: own_at(chart, index, last - end),
    first_junction: stops.get(end)?.junction else 0,
    first_road: stops.get(if end == 0 { 0 } else { last - 1 })?.road else 0,
    last_road: stops.get(if end == 0 { last - 1 } else { 0 })?.road else 0,
  }
}

// A link that can be driven today is among the tiles' edges, and hasn't been closed there.
proof fn link_is_open(chart: Chart, atlas: Atlas, index: StrandIndex, end: Int, time: Int) {
  spec last = chart.legs(index).size

  require chart.backs(atlas), chart.is_link(index), last > 0, is_end(chart, index, end)
  require chart.time(index, end, last - end) == time

  claim not atlas.closed_strands.has(index)
  claim has_way(chart.evidence.parts.tiles, chart.evidence.plan, way_from(chart, index, end), time)

  spec (plan, legs, stops) = (chart.evidence.plan, chart.legs(index), chart.stops(index))
  strand_is_true(chart, index)
  prove time == legs.sum(leg => Int(leg.seconds))
  prove every leg in legs {
    not chart.closed.has(leg.road.number)
      and if end == 0 { leg.goes_forward } else { leg.goes_backward }
  }

  prove every road in 0..plan.roads.size {
    if plan.roads[road].strand == index { not chart.closed.has(plan.roads[road].number) }
  } by {
    spec at = plan.roads[road].position
    prove chart.evidence.is_true() and chart.evidence.is_in_a_strand(road)
    prove is_true_leg(plan, index, at, legs[at], stops[at], stops[at + 1].junction)
  }

  if atlas.closed_strands.has(index) { closed_strand_has_closed_road(chart, atlas, index) }
}

proof fn drive_link(
  race: Race,
  index: StrandIndex,
  end: Int,
  place: PlaceIndex,
  seconds: Int,
  time: Int,
) {
  spec (chart, last) = (race.chart, race.chart.legs(index).size)
  spec way = way_from(race.chart, index, end)

  require race.holds(), chart.is_link(index), last > 0, is_end(chart, index, end)
  require chart.time(index, end, last - end) == time, race.run.is_too_late(place, seconds)
  require is_place_of(race.run.saved, place, way.from)
  require not is_banned_from(chart.evidence.plan, place, way)

  claim race.is_late_at(way.to, way.last_road, seconds + time)

  link_is_open(chart, race.atlas, index, end, time)
  prove every edge: Edge {
    if has_edge(race.run.saved, place, leaves, edge)
        and is_edge_for(race.run.saved, chart.evidence.plan, edge, way, time) {
      race.run.is_too_late(edge.other, seconds + time)
    }
  } by {
    too_late_along_edge(race.run, place, seconds, edge)
  }
}

proof fn move_from_end(
  race: Race,
  index: StrandIndex,
  end: Int,
  from: Int,
  to: Int,
  seconds: Int,
  time: Int,
) {
  require race.chart.time(index, from, to) == time
  claim if race.is_late_from(index, end, from, seconds) {
    race.is_late_from(index, end, to, seconds + time)
  }

  if race.is_late_from(index, end, from, seconds) {
    no_quicker_by_way_of(race.chart.legs(index), race.chart.closed, end, from, to)
  }
}

proof fn move_inside(race: Race, index: StrandIndex, from: Int, to: Int, seconds: Int, time: Int) {
  require race.is_late_inside(index, from, seconds), race.chart.time(index, from, to) == time
  claim race.is_late_inside(index, to, seconds + time)

  move_from_end(race, index, 0, from, to, seconds, time)
  move_from_end(race, index, race.chart.legs(index).size, from, to, seconds, time)
  if race.chart.time(index, race.start.position, from) is not none {
    no_quicker_by_way_of(race.chart.legs(index), race.chart.closed, race.start.position, from, to)
  }
}

proof fn reach_start_gate(race: Race, end: Size, seconds: Int) {
  require race.holds(), is_exit(race.start, end)
  require has_start_gates(race.task.starts, race.atlas, race.start)
  require race.chart.time(race.start.index, race.start.position, end) == seconds
  claim race.run.is_too_late(own_at(race.chart, race.start.index, end), race.delay + seconds)

  prove has_start_gate(race.task.starts, race.atlas, race.start, end)
  prove every gate in race.run.task.starts { race.run.is_too_late(gate.place, gate.seconds) } by {
    too_late_at_start(race.run, gate)
  }
}

proof fn leave_link(race: Race, index: StrandIndex, end: Int, seconds: Int) {
  spec (chart, far_end) = (race.chart, race.chart.legs(index).size - end)
  spec road = way_from(race.chart, index, far_end).last_road

  require race.holds(), chart.is_link(index), chart.legs(index).size > 0, is_end(chart, index, end)
  require race.is_late_inside(index, end, seconds)

  claim race.is_late_at(own_at(chart, index, end), road, seconds)

  // The driver has come along the whole link, or from the start, or has turned around inside it.
  if race.is_late_from(index, far_end, end, seconds) {
    spec time = chart.time(index, far_end, end) else 0
    drive_link(race, index, far_end, own_at(chart, index, far_end), seconds - time, time)
  } else if not race.is_late_from(index, end, end, seconds) {
    spec time = chart.time(index, race.start.position, end) else 0
    reach_start_gate(race, end, time)
  }
}

proof fn step_on_link(
  race: Race,
  road: RoadIndex?,
  seconds: Int,
  step: Step,
  index: StrandIndex,
  from: Int,
  to: Int,
) {
  spec (chart, time) = (race.chart, step_time(race.chart.network, step))

  require race.holds(), chart.is_link(index), chart.is_leg(step, index, from, to)
  require race.is_late_on(index, from, road, seconds), may_turn(chart.network, road, step)

  claim race.is_late_on(index, to, step.road, seconds + time)

  spec (plan, own) = (chart.evidence.plan, own_at(chart, index, from))
  strand_is_true(chart, index)
  if chart.legs(index).size == 1 {
    prove every place: PlaceIndex {
      if stands_for(race.run.saved, plan, place, own, road)
          and race.run.is_too_late(place, seconds) {
        race.is_late_at(own_at(chart, index, to), step.road, seconds + time)
      }
    } by {
      drive_link(race, index, from, place, seconds, time)
    }
  } else {
    if is_end(chart, index, from) {
      prove not may_be_restricted(race.run.saved, own + 1)
      prove race.run.is_too_late(own, seconds) and chart.time(index, from, from) == 0
    }

    move_inside(race, index, from, to, seconds, time)
    if is_end(chart, index, to) { leave_link(race, index, to, seconds + time) }
  }
}

proof fn step_in_dead_end(
  race: Race,
  road: RoadIndex?,
  seconds: Int,
  step: Step,
  index: StrandIndex,
  from: Int,
  to: Int,
) {
  spec (chart, time) = (race.chart, step_time(race.chart.network, step))

  require race.holds(), chart.is_dead_end(index), chart.is_leg(step, index, from, to)
  require race.is_late(step.from, road, seconds)

  claim race.is_late(step.to, step.road, seconds + time)

  strand_is_true(chart, index)
  parent_of_stop(chart, index, from)
  spec outer = chart.stops(index)[0].junction
  prove race.is_late(outer, none, seconds)
  late_later(race, outer, none, seconds, seconds + time)
  late_later(race, outer, step.road, seconds, seconds + time)
}

proof fn take_step(race: Race, road: RoadIndex?, seconds: Int, step: Step) {
  require race.holds(),
    can_drive(race.chart.network, step),
    may_turn(race.chart.network, road, step)
  require race.is_late(step.from, road, seconds)
  claim race.is_late(step.to, step.road, seconds + step_time(race.chart.network, step))

  spec (index, from, to) = race.chart.leg_for(step)
  step_is_leg(race.chart, step)
  if race.chart.is_link(index) {
    late_on_link(race, index, from, road, seconds)
    step_on_link(race, road, seconds, step, index, from, to)
  } else {
    step_in_dead_end(race, road, seconds, step, index, from, to)
  }
}

proof fn late_at_start(race: Race) {
  require race.holds(), has_start_gates(race.task.starts, race.atlas, race.start)
  claim race.is_late(race.start.junction, none, race.delay)

  spec (index, at) = (race.start.index, race.start.position)
  strand_is_true(race.chart, index)
  late_on_link(race, index, at, none, 0)
  prove race.chart.time(index, at, at) == 0
  if race.start.is_at_end() { reach_start_gate(race, at, 0) }
}

proof fn late_after_turn(race: Race, step: Step) {
  spec seconds = race.delay + step_time(race.chart.network, step)

  require race.holds(), can_drive(race.chart.network, step)
  require has_gate_after(race.task.starts, race.chart, step)

  claim race.is_late(step.to, step.road, seconds)

  spec (index, _, to) = race.chart.leg_for(step)
  step_is_leg(race.chart, step)
  late_on_link(race, index, to, step.road, seconds)
  prove every gate in race.run.task.starts { race.run.is_too_late(gate.place, gate.seconds) } by {
    too_late_at_start(race.run, gate)
  }

  prove every gate in race.task.starts {
    race.run.is_too_late(gate.place, race.delay + gate.seconds)
  }
}

proof fn reach_goal_gate(race: Race, end: Size, place: PlaceIndex, seconds: Int, time: Int) {
  spec own = own_at(race.chart, race.goal.index, end)

  require race.holds(), is_exit(race.goal, end)
  require race.chart.time(race.goal.index, end, race.goal.position) == time
  require is_place_of(race.run.saved, place, own), race.run.is_too_late(place, seconds)

  claim takes_at_most(race.run.search.best, seconds + time)

  prove is_place_of(race.atlas.tiles, place, own)
  prove has_goal_gates(race.task.goals, race.atlas, race.goal, end)
  prove has_gate(race.run.task.goals, place, time)
  prove every gate in race.run.task.goals {
    if gate.place == place { takes_at_most(race.run.search.best, seconds + gate.seconds) }
  } by {
    too_late_at_goal(race.run, gate, seconds)
  }
}

proof fn reach_goal_from(race: Race, end: Size, seconds: Int) {
  spec (index, at) = (race.goal.index, race.goal.position)

  require race.holds(), is_exit(race.goal, end)

  claim if race.is_late_from(index, end, at, seconds) {
    takes_at_most(race.run.search.best, seconds)
  }

  if race.is_late_from(index, end, at, seconds) and race.chart.time(index, end, at) is some(time) {
    reach_goal_gate(race, end, own_at(race.chart, index, end), seconds - time, time)
  }
}

proof fn late_at_goal(race: Race, road: RoadIndex?, seconds: Int) {
  require race.holds(), race.is_late(race.goal.junction, road, seconds)
  claim takes_at_most(race.run.search.best, seconds)

  spec (index, at) = (race.goal.index, race.goal.position)
  late_on_link(race, index, at, road, seconds)
  if race.goal.is_at_end() {
    prove every place: PlaceIndex {
      if is_place_of(race.run.saved, place, own_at(race.chart, index, at))
          and race.run.is_too_late(place, seconds) {
        takes_at_most(race.run.search.best, seconds)
      }
    } by {
      reach_goal_gate(race, at, place, seconds, 0)
    }
  } else {
    // The driver has come in at one end of the link, or else has never left it.
    reach_goal_from(race, 0, seconds)
    reach_goal_from(race, race.goal.strand.legs.size, seconds)
  }
}

// Follows the rest of a legal route.
proof fn follow(race: Race, junction: JunctionIndex, road: RoadIndex?, seconds: Int, rest: [Step]) {
  spec network = race.chart.network

  require race.holds(), race.is_late(junction, road, seconds)
  require route.is_legal(network, Trip { from: junction, to: race.goal.junction }, rest)
  require rest.size == 0 or may_turn(race.chart.network, road, rest[0])

  claim takes_at_most(race.run.search.best, seconds + travel_time(network, rest))

  decreases rest.size

  if rest.first() is some(step) {
    take_step(race, road, seconds, step)
    follow(race, step.to, step.road, seconds + step_time(network, step), rest[1..])
  } else {
    late_at_goal(race, road, seconds)
  }
}

proof fn wins(race: Race, steps: [Step]) {
  spec network = race.chart.network
  spec trip = Trip {
    from: race.start.junction,
    to: race.goal.junction,
    arrived_by: race.arrived_by,
  }

  require race.holds(), trip.from != trip.to, route.is_legal(network, trip, steps)

  claim takes_at_most(race.run.search.best, race.delay + travel_time(network, steps))

  // The driver is too late from the start, or else from the end of the first turn, and stays so.
  if has_start_gates(race.task.starts, race.atlas, race.start) {
    late_at_start(race)
    follow(race, trip.from, none, race.delay, steps)
  } else {
    late_after_turn(race, steps[0])
    follow(race, steps[0].to, steps[0].road, race.delay + step_time(network, steps[0]), steps[1..])
  }
}

proof fn takes_the_climb(atlas: Atlas, climb: Climb, trip: Trip) {
  require climb.is_for(atlas, trip)
  claim every chart: Chart {
    if chart.backs(atlas) { nothing_beats(chart.network, trip, climb.seconds) }
  } by {
    prove nothing_beats(chart.network, climb.trip(), 0)
  }
}

// The search was for `whole`, which includes the task of a driver who's on a link after `delay`.
proof fn takes_the_best(
  atlas: Atlas,
  climb: Climb,
  trip: Trip,
  search: TwoWay,
  whole: Task,
  task: Task,
  delay: Int,
) {
  spec (start, goal, arrived_by) = (climb.start, climb.goal, climb.arrived_by)
  spec on_links = spots.plus(search.best, -delay)

  require climb.is_for(atlas, trip), is_task_for(task, atlas, start, goal, arrived_by)
  require not start.is_in_dead_end(), not goal.is_in_dead_end(), start.junction != goal.junction
  require search.has_finished(atlas.tiles, whole), search.unit() == atlas.contents.unit
  require includes(whole, task, delay)

  claim every chart: Chart {
    if chart.backs(atlas) {
      nothing_beats(chart.network, trip, spots.plus(climb.seconds, on_links))
    }
  } by {
    spec saved = chart.evidence.parts.tiles
    spec run = Finished {
      search,
      task: whole,
      read: atlas.tiles,
      saved,
      closed: atlas.closed_strands,
    }

    spec race = Race { chart, atlas, run, start, goal, arrived_by, task, delay }
    prove race.holds()
    prove every steps: List<Step> {
      if route.is_legal(chart.network, climb.trip(), steps) {
        takes_at_most(on_links, travel_time(chart.network, steps))
      }
    } by {
      wins(race, steps)
    }
  }
}
