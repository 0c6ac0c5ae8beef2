// Why every route has to drive the legs out of its start's dead end, and those into its goal's.
// None of this is compiled.
//
// A dead end and all that lies beyond it are joined to the rest of the network by its one road.
part of spots

pub spec fn Spot.is_on(self, chart: Chart) -> Bool {
  identical(chart.evidence.strand(@index), some(@strand))
    and chart.evidence.plan.junctions.get(@junction)?.strand == @index
    and chart.stops(@index).get(@position)?.junction == @junction
    and chart.network.junctions.get(@junction)?.number == @number()
}

pub spec fn Spot.number(self) -> Int {
  if @position > 0 and @strand.legs.get(@position - 1) is some(leg) {
    leg.to.number
  } else {
    @strand.first.number
  }
}

pub spec fn Spot.is_in(self, atlas: Atlas) -> Bool {
  identical(strand_in(atlas.strand_pages, @index), some(@strand))
    and @position <= @strand.legs.size
    and every chart: Chart {
      if chart.backs(atlas) { @is_on(chart) }
    }
}

proof fn same_number(chart: Chart, a: JunctionIndex, b: JunctionIndex) {
  spec junctions = chart.evidence.plan.junctions

  require chart.holds(), a < junctions.size
  require chart.network.junctions.get(b)?.number == junctions[a].number

  claim a == b
}

proof fn found_by_number(chart: Chart, spot: Spot) {
  spec plan = chart.evidence.plan

  require chart.holds(), identical(chart.evidence.strand(spot.index), some(spot.strand))
  require spot.position <= spot.strand.legs.size
  require plan.junctions.get(spot.junction) is some(listing)
    and listing.strand == spot.index
    and listing.number == spot.number()

  claim spot.is_on(chart)

  spec (at, stops) = (spot.position, chart.stops(spot.index))
  strand_is_true(chart, spot.index)

  same_number(chart, stops[at].junction, spot.junction)
}

// The next junction out, for one that's in a dead end.
pub spec fn parent(chart: Chart, junction: JunctionIndex) -> JunctionIndex? {
  opaque

  claim if result is some(next) {
    next < chart.evidence.plan.junctions.size
      and junction < chart.evidence.plan.junctions.size
      and chart.evidence.plan.junctions[next].strand
        < chart.evidence.plan.junctions[junction].strand
  }

  junctions = chart.evidence.plan.junctions
  listing = junctions.get(junction) else return none
  if listing.position == 0 or not chart.is_dead_end(listing.strand) { return none }
  next = chart.stops(listing.strand).first() else return none
  outer = junctions.get(next.junction) else return none
  if outer.strand < listing.strand { next.junction } else { none }
}

pub spec fn strand_of(chart: Chart, junction: JunctionIndex) -> Int {
  if chart.evidence.plan.junctions.get(junction) is some(listing) { listing.strand } else { 0 }
}

// The junction is at the tip of this dead end, or beyond it.
spec fn is_beyond(chart: Chart, junction: JunctionIndex, index: StrandIndex) -> Bool {
  decreases strand_of(chart, junction)
  claim if result {
    parent(chart, junction) is not none and strand_of(chart, junction) >= index
  }

  next = parent(chart, junction) else return false
  strand_of(chart, junction) == index or is_beyond(chart, next, index)
}

// Only the tip of a dead end has a parent.
pub proof fn parent_of_stop(chart: Chart, index: StrandIndex, at: Int) {
  spec stops = chart.stops(index)

  require chart.holds(), chart.evidence.strand(index) is not none, 0 <= at < stops.size

  claim if chart.is_link(index) { parent(chart, stops[at].junction) is none }
  claim if chart.is_dead_end(index) {
    stops.size == 2
      and parent(chart, stops[1].junction) == stops[0].junction
      and strand_of(chart, stops[1].junction) == index
      and strand_of(chart, stops[0].junction) < index
  }

  strand_is_true(chart, index)
}

proof fn only_way_through(chart: Chart, index: StrandIndex, step: Step) {
  spec is_leaving = is_beyond(chart, step.from, index)

  require chart.holds(), can_drive(chart.network, step)
  require is_leaving != is_beyond(chart, step.to, index)

  claim if is_leaving { chart.is_leg(step, index, 1, 0) } else { chart.is_leg(step, index, 0, 1) }

  spec (strand, from, to) = chart.leg_for(step)
  step_is_leg(chart, step)
  parent_of_stop(chart, strand, from)
  parent_of_stop(chart, strand, to)
}

pub spec fn plus(first: Int?, second: Int?) -> Int? {
  if first is some(a) and second is some(b) { a + b } else { none }
}

// A spec type, so that its seconds have no limit.
spec data Bound { seconds: Int? }

// Every route for the outer trip takes at least this much longer than the best for the inner one.
pub spec fn leads_to(network: Network, outer: Trip, inner: Trip, seconds: Int?) -> Bool {
  every bound: Bound {
    if nothing_beats(network, inner, bound.seconds) {
      nothing_beats(network, outer, plus(seconds, bound.seconds))
    }
  }
}

proof fn leads_on(
  network: Network,
  outer: Trip,
  middle: Trip,
  inner: Trip,
  first: Int?,
  second: Int?,
) {
  require leads_to(network, outer, middle, first), leads_to(network, middle, inner, second)
  claim leads_to(network, outer, inner, plus(first, second))
}

pub spec fn Climb.trip(self) -> Trip {
  Trip { from: @start.junction, to: @goal.junction, arrived_by: @arrived_by }
}

spec fn Climb.depth(self) -> Int { @start.index + @goal.index }

pub spec fn Climb.is_for(self, atlas: Atlas, trip: Trip) -> Bool {
  @start.is_in(atlas)
    and @goal.is_in(atlas)
    and are_recorded(atlas.strand_pages, @first_legs)
    and are_recorded(atlas.strand_pages, @last_legs)
    and every chart: Chart {
      if chart.backs(atlas) { leads_to(chart.network, trip, @trip(), @seconds) }
    }
}

spec fn Spot.is_deeper_than(self, other: Spot) -> Bool {
  @strand.places is none
    and @junction != other.junction
    and (other.strand.places is not none or @index >= other.index)
}

proof fn is_not_beyond(chart: Chart, deep: Spot, other: Spot) {
  require chart.holds(), deep.is_on(chart), other.is_on(chart), deep.is_deeper_than(other)
  claim chart.stops(deep.index).size == 2
  claim is_beyond(chart, deep.junction, deep.index)
  claim not is_beyond(chart, other.junction, deep.index)

  parent_of_stop(chart, deep.index, deep.position)
}

proof fn start_moves_out(chart: Chart, start: Spot, goal: Spot, arrived_by: RoadIndex?) {
  spec trip = Trip { from: start.junction, to: goal.junction, arrived_by }

  require chart.holds(), start.is_on(chart), goal.is_on(chart), start.is_deeper_than(goal)

  claim leads_to(
    chart.network,
    trip,
    Trip { from: chart.stops(start.index)[0].junction, to: goal.junction },
    chart.time(start.index, 1, 0),
  )

  spec inner = Trip { from: chart.stops(start.index)[0].junction, to: goal.junction }
  is_not_beyond(chart, start, goal)
  prove every bound: Bound {
    every steps: List<Step> {
      if nothing_beats(chart.network, inner, bound.seconds)
          and is_legal(chart.network, trip, steps) {
        takes_at_most(
          plus(chart.time(start.index, 1, 0), bound.seconds),
          travel_time(chart.network, steps),
        )
      }
    }
  } by {
    drive_out(chart, start.index, trip, steps, bound.seconds)
  }
}

proof fn drive_out(chart: Chart, index: StrandIndex, trip: Trip, steps: List<Step>, bound: Int?) {
  spec network = chart.network

  require chart.holds(), is_legal(network, trip, steps), chart.stops(index).size == 2
  require steps.size <= 1 << 48
  require is_beyond(chart, trip.from, index), not is_beyond(chart, trip.to, index)
  require nothing_beats(network, Trip { from: chart.stops(index)[0].junction, to: trip.to }, bound)

  claim takes_at_most(plus(chart.time(index, 1, 0), bound), travel_time(network, steps))

  decreases steps.size

  spec rest = Trip { from: steps[0].to, to: trip.to }
  if is_beyond(chart, steps[0].to, index) {
    drive_out(chart, index, rest, steps[1..], bound)
  } else {
    only_way_through(chart, index, steps[0])
    prove takes_at_most(bound, travel_time(network, steps[1..]))
  }
}

proof fn goal_moves_out(chart: Chart, start: Spot, goal: Spot, arrived_by: RoadIndex?) {
  spec trip = Trip { from: start.junction, to: goal.junction, arrived_by }

  require chart.holds(), start.is_on(chart), goal.is_on(chart), goal.is_deeper_than(start)

  claim leads_to(
    chart.network,
    trip,
    Trip { ..trip, to: chart.stops(goal.index)[0].junction },
    chart.time(goal.index, 0, 1),
  )

  spec inner = Trip { ..trip, to: chart.stops(goal.index)[0].junction }
  is_not_beyond(chart, goal, start)
  prove every bound: Bound {
    every steps: List<Step> {
      if nothing_beats(chart.network, inner, bound.seconds)
          and is_legal(chart.network, trip, steps) {
        takes_at_most(
          plus(chart.time(goal.index, 0, 1), bound.seconds),
          travel_time(chart.network, steps),
        )
      }
    }
  } by {
    drive_in(chart, goal.index, trip, steps, bound.seconds)
  }
}

proof fn drive_in(chart: Chart, index: StrandIndex, trip: Trip, steps: List<Step>, bound: Int?) {
  spec network = chart.network

  require chart.holds(), is_legal(network, trip, steps), chart.stops(index).size == 2
  require steps.size <= 1 << 48
  require not is_beyond(chart, trip.from, index), is_beyond(chart, trip.to, index)
  require nothing_beats(network, Trip { ..trip, to: chart.stops(index)[0].junction }, bound)

  claim takes_at_most(plus(chart.time(index, 0, 1), bound), travel_time(network, steps))

  decreases steps.size

  spec (before, last) = (steps[..steps.size - 1], steps[steps.size - 1])
  prove is_legal(network, Trip { ..trip, to: last.from }, before)
  if is_beyond(chart, last.from, index) {
    drive_in(chart, index, Trip { ..trip, to: last.from }, before, bound)
  } else {
    only_way_through(chart, index, last)
  }
}
