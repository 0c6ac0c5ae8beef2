// Why directions that are legal by an audited atlas's record are legal in the loader's network.
// None of this is compiled.
import ./atlas { Atlas }
import ./chart { Chart, is_plan_of, strand_is_true }
import ./evidence { is_true_ban, is_true_leg }
import ./itinerary { Ban, Itinerary, Leg }
import ./network { Network, Turn }
import ./route { Step, Trip, can_drive, can_follow, is_legal, step_time, travel_time }
import ./strands { StrandIndex, StrandPage, strand_in }

// The leg is one of a strand's, either way round.
pub spec fn is_recorded(pages: [StrandPage], leg: Leg) -> Bool {
  opaque
  any index: StrandIndex {
    strand_in(pages, index) is some(strand) and any recorded in strand.legs {
      identical(leg, recorded) or identical(leg, recorded.turned())
    }
  }
}

pub spec fn are_recorded(pages: [StrandPage], legs: [Leg]) -> Bool {
  every leg in legs { is_recorded(pages, leg) }
}

// The leg has the numbers of the step's road and junctions, and its time.
pub spec fn describes(network: Network, leg: Leg, step: Step) -> Bool {
  network.roads.get(step.road)?.number == leg.road.number
    and network.junctions.get(step.from)?.number == leg.from.number
    and network.junctions.get(step.to)?.number == leg.to.number
    and step_time(network, step) == leg.seconds
}

// The itinerary describes a legal route for the trip, leg by leg, and has its time.
pub spec fn is_route(network: Network, trip: Trip, itinerary: Itinerary) -> Bool {
  opaque
  steps = itinerary.legs.map(leg => step_for(network, leg))
  (every i in 0..steps.size { describes(network, itinerary.legs[i], steps[i]) })
    and is_legal(network, trip, steps)
    and itinerary.seconds == travel_time(network, steps)
}

spec fn step_for(network: Network, leg: Leg) -> Step {
  opaque
  Step {
    road: position(network.roads.find_where(road => road.number == leg.road.number)),
    from: position(network.junctions.find_where(junction => junction.number == leg.from.number)),
    to: position(network.junctions.find_where(junction => junction.number == leg.to.number)),
  }
}

spec fn position(found: Int?) -> u32 {
  if found is some(at) and 0 <= at < 1 << 32 { u32(at) } else { 0 }
}

spec fn is_real(chart: Chart, leg: Leg, step: Step) -> Bool {
  network = chart.network
  describes(network, leg, step)
    and (if leg.goes_forward and not chart.closed.has(leg.road.number) { can_drive(network, step) })
    and every turn in network.banned_turns {
      if turn.from_road == step.road {
        network.junctions.get(turn.via) is some(via)
          and network.roads.get(turn.to_road) is some(next)
          and leg.bans.has(Ban { via: via.number, to_road: next.number })
      }
    }
}

proof fn numbers_differ(chart: Chart) {
  spec network = chart.network

  require chart.holds()

  claim every j in 0..network.junctions.size {
    every i in 0..j { network.junctions[i].number < network.junctions[j].number }
  }

  claim every j in 0..network.roads.size {
    every i in 0..j { network.roads[i].number < network.roads[j].number }
  }
}

proof fn only_step(chart: Chart, leg: Leg, step: Step) {
  require chart.holds(), describes(chart.network, leg, step)
  claim step_for(chart.network, leg) == step

  numbers_differ(chart)
}

// The step has the leg's road and junctions.
pub spec fn has_numbers_of(network: Network, step: Step, leg: Leg) -> Bool {
  network.roads.get(step.road)?.number == leg.road.number
    and network.junctions.get(step.from)?.number == leg.from.number
    and network.junctions.get(step.to)?.number == leg.to.number
}

pub proof fn steps_are_legal(chart: Chart, trip: Trip, found: Itinerary, steps: [Step]) {
  spec network = chart.network

  require chart.holds(), is_route(network, trip, found), steps.size == found.legs.size
  require every i in 0..steps.size { has_numbers_of(network, steps[i], found.legs[i]) }

  claim is_legal(network, trip, steps) and found.seconds == travel_time(network, steps)

  numbers_differ(chart)
  prove steps == found.legs.map(leg => step_for(network, leg))
}

proof fn strand_leg_is_real(chart: Chart, index: StrandIndex, at: Int) {
  spec legs = chart.legs(index)

  require chart.holds(), 0 <= at < legs.size

  claim is_real(chart, legs[at], step_for(chart.network, legs[at]))
  claim is_real(chart, legs[at].turned(), step_for(chart.network, legs[at].turned()))

  spec (plan, stops) = (chart.evidence.plan, chart.stops(index))
  strand_is_true(chart, index)
  prove is_plan_of(plan, chart.network, chart.closed) and chart.evidence.is_true()
  prove is_true_leg(plan, index, at, legs[at], stops[at], stops[at + 1].junction)

  spec step = Step { road: stops[at].road, from: stops[at].junction, to: stops[at + 1].junction }
  spec back = Step { road: step.road, from: step.to, to: step.from }
  prove every turn in chart.network.banned_turns { chart.evidence.records_ban(turn) }
  prove is_real(chart, legs[at], step) and is_real(chart, legs[at].turned(), back)
  only_step(chart, legs[at], step)
  only_step(chart, legs[at].turned(), back)
}

proof fn recorded_leg_is_real(chart: Chart, atlas: Atlas, leg: Leg) {
  require chart.backs(atlas), is_recorded(atlas.strand_pages, leg)
  claim is_real(chart, leg, step_for(chart.network, leg))

  prove every index: StrandIndex {
    every at in 0..chart.legs(index).size {
      recorded = chart.legs(index)[at]
      if identical(leg, recorded) or identical(leg, recorded.turned()) {
        is_real(chart, leg, step_for(chart.network, leg))
      }
    }
  } by {
    strand_leg_is_real(chart, index, at)
  }

  prove every index: StrandIndex {
    if strand_in(atlas.strand_pages, index) is some(strand) {
      identical(chart.legs(index), strand.legs)
    }
  }
}

// A road's leg has just the network's bans.
pub proof fn bans_are_true(chart: Chart, arrival: Leg, turn: Turn, ban: Ban) {
  spec (plan, network) = (chart.evidence.plan, chart.network)

  require chart.holds(), chart.has_leg(turn.from_road, arrival)
  require network.junctions.get(turn.via)?.number == ban.via
  require network.roads.get(turn.to_road)?.number == ban.to_road

  claim arrival.bans.has(ban) == network.banned_turns.has(turn)

  spec (index, at) = (plan.roads[turn.from_road].strand, plan.roads[turn.from_road].position)
  spec stops = chart.stops(index)
  prove is_plan_of(plan, network, chart.closed) and chart.evidence.is_true()
  prove chart.evidence.is_in_a_strand(turn.from_road)
  prove is_true_leg(plan, index, at, arrival, stops[at], stops[at + 1].junction)
  numbers_differ(chart)
  if network.banned_turns.has(turn) { prove chart.evidence.records_ban(turn) }
}

proof fn times_add_up(network: Network, legs: [Leg], steps: [Step]) {
  require steps.size == legs.size
  require every i in 0..legs.size { step_time(network, steps[i]) == legs[i].seconds }
  claim travel_time(network, steps) == legs.sum(leg => Int(leg.seconds))
}

// `arrival` is the leg of the road that the driver has arrived by.
pub proof fn legal_by_record(
  chart: Chart,
  atlas: Atlas,
  trip: Trip,
  arrival: Leg?,
  found: Itinerary,
) {
  spec network = chart.network

  require chart.backs(atlas), are_recorded(atlas.strand_pages, found.legs)
  require trip.from < network.junctions.size, trip.to < network.junctions.size
  require itinerary.is_legal(
    atlas.closed,
    network.junctions[trip.from].number,
    network.junctions[trip.to].number,
    found.legs,
  )
  require found.seconds == found.legs.sum(leg => Int(leg.seconds))
  require if trip.arrived_by is some(road) and found.legs.first() is some(first) {
    arrival is some(leg)
      and chart.has_leg(road, leg)
      and not leg.bans.has(Ban { via: first.from.number, to_road: first.road.number })
  }

  claim is_route(network, trip, found)

  spec steps = found.legs.map(leg => step_for(network, leg))
  prove every i in 0..steps.size { is_real(chart, found.legs[i], steps[i]) } by {
    recorded_leg_is_real(chart, atlas, found.legs[i])
  }

  numbers_differ(chart)
  prove every i in 1..steps.size { can_follow(network, steps[i - 1], steps[i]) }
  if trip.arrived_by is some(from_road)
      and arrival is some(leg)
      and found.legs.first() is some(first) {
    spec turn = Turn { from_road, via: steps[0].from, to_road: steps[0].road }
    bans_are_true(chart, leg, turn, Ban { via: first.from.number, to_road: first.road.number })
  }

  times_add_up(network, found.legs, steps)
}
