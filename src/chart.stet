// What an atlas's answers are proved against: all of the atlas, and the network that the loader
// would make of today's roads file. None of this is compiled.
import ./atlas { Atlas }
import ./edges { has_its_edges }
import ./evidence { Evidence, follows_stops, is_true_leg }
import ./itinerary { Leg, one_leg, time_between }
import ./lookup { is_ascending }
import ./network { Network, RoadIndex }
import ./plan { Plan, Stop }
import ./route { Step, can_drive, step_time }
import ./strands { StrandIndex }

pub spec data Chart { evidence: Evidence, network: Network, closed: Set<Int> }

// The atlas would pass its audit against the network, whose closed roads are those in `closed`.
pub spec fn Chart.holds(self) -> Bool {
  opaque
  @evidence.is_true() and is_plan_of(@evidence.plan, @network, @closed)
}

// What has been read of the atlas is the chart's, and it knows which roads are closed today.
pub spec fn Chart.backs(self, atlas: Atlas) -> Bool {
  @holds() and atlas.is_from(@evidence.parts) and identical(atlas.closed, @closed)
}

pub spec fn is_plan_of(plan: Plan, network: Network, closed: Set<Int>) -> Bool {
  plan.junctions.size == network.junctions.size
    and plan.roads.size == network.roads.size
    and plan.courses.size == network.roads.size
    and identical(plan.banned_turns, network.banned_turns)
    and (every i in 0..network.junctions.size {
      plan.junctions[i].number == network.junctions[i].number
    })
    and every i in 0..network.roads.size {
      (road, course) = (network.roads[i], plan.courses[i])
      road.number == plan.roads[i].number
        and road.from == course.from
        and road.to == course.to
        and road.seconds == course.seconds
        and road.is_one_way == course.is_one_way
        and road.is_closed == closed.has(road.number)
    }
}

pub proof fn numbers_ascend(chart: Chart) {
  require chart.holds()
  claim is_ascending(chart.evidence.plan.junctions) and is_ascending(chart.evidence.plan.roads)
}

pub spec fn Chart.stops(self, index: StrandIndex) -> [Stop] { @evidence.plan.stops_of(index) }

pub spec fn Chart.legs(self, index: StrandIndex) -> [Leg] {
  if @evidence.strand(index) is some(strand) { strand.legs } else { [] }
}

pub spec fn Chart.is_link(self, index: StrandIndex) -> Bool {
  @evidence.strand(index) is some(strand) and strand.places is not none
}

pub spec fn Chart.is_dead_end(self, index: StrandIndex) -> Bool {
  @evidence.strand(index) is some(strand) and strand.places is none
}

// The leg is the road's, as its strand has it.
pub spec fn Chart.has_leg(self, road: RoadIndex, leg: Leg) -> Bool {
  listing = @evidence.plan.roads.get(road) else return false
  identical(@legs(listing.strand).get(listing.position), some(leg))
}

pub proof fn leg_is_found_by_number(chart: Chart, road: RoadIndex, index: StrandIndex, at: Int) {
  spec (plan, legs, stops) = (chart.evidence.plan, chart.legs(index), chart.stops(index))

  require chart.holds(), 0 <= at < legs.size, plan.roads.get(road)?.number == legs[at].road.number

  claim chart.has_leg(road, legs[at])

  strand_is_true(chart, index)
  numbers_ascend(chart)
  prove is_true_leg(plan, index, at, legs[at], stops[at], stops[at + 1].junction)
}

// The time along a strand between two positions today.
pub spec fn Chart.time(self, index: StrandIndex, from: Int, to: Int) -> Int? {
  time_between(@legs(index), @closed, from, to)
}

// What the audit found of one strand.
pub proof fn strand_is_true(chart: Chart, index: StrandIndex) {
  spec (parts, plan) = (chart.evidence.parts, chart.evidence.plan)

  require chart.holds(), chart.evidence.strand(index) is not none

  claim chart.evidence.strand(index) is some(strand)
    and follows_stops(plan, index, strand, chart.stops(index))
    and has_its_edges(parts.tiles, plan, index, strand, chart.stops(index))
}

// The step is one leg of a strand, from one position to the next.
pub spec fn Chart.is_leg(self, step: Step, index: StrandIndex, from: Int, to: Int) -> Bool {
  stops = @stops(index)
  @evidence.strand(index) is not none
    and (to == from + 1 or to == from - 1)
    and 0 <= min(from, to)
    and max(from, to) < stops.size
    and stops[from].junction == step.from
    and stops[to].junction == step.to
    and stops[min(from, to)].road == step.road
    and @time(index, from, to) == step_time(@network, step)
}

// The strand that a step is on, and the positions that it's from and to.
pub spec fn Chart.leg_for(self, step: Step) -> (StrandIndex, Int, Int) {
  opaque
  road = @evidence.plan.roads.get(step.road) else return (0, 0, 0)
  if @is_leg(step, road.strand, road.position, road.position + 1) {
    (road.strand, road.position, road.position + 1)
  } else {
    (road.strand, road.position + 1, road.position)
  }
}

// The atlas has every step that a driver can take.
pub proof fn step_is_leg(chart: Chart, step: Step) {
  spec leg = chart.leg_for(step)

  require chart.holds(), can_drive(chart.network, step)

  claim chart.is_leg(step, leg.0, leg.1, leg.2)

  spec plan = chart.evidence.plan
  prove is_plan_of(plan, chart.network, chart.closed) and chart.evidence.is_true()

  spec (strand, at) = (plan.roads[step.road].strand, plan.roads[step.road].position)
  spec (legs, stops) = (chart.legs(strand), chart.stops(strand))
  prove chart.evidence.is_true_strand(strand)
  prove is_true_leg(plan, strand, at, legs[at], stops[at], stops[at + 1].junction)
  one_leg(legs, chart.closed, at)
}
