// What makes a route legal, for either router, and the check that the plain router's routes pass
// before they're shown. An atlas's pass the one in itinerary.stet.
import ./network { JunctionIndex, Network, RoadIndex, Turn }

// A driver who's already moving has `arrived_by` a road, whose bans apply to the first step.
pub data Trip { from: JunctionIndex, to: JunctionIndex, arrived_by: RoadIndex? = none }

// One road, driven from one of its ends to the other.
pub data Step { road: RoadIndex, from: JunctionIndex, to: JunctionIndex }

// The road is open, and runs in that direction.
pub spec fn can_drive(network: Network, step: Step) -> Bool {
  road = network.roads.get(step.road) else return false
  is_forward = step.from == road.from and step.to == road.to
  is_backward = step.from == road.to and step.to == road.from
  not road.is_closed and (is_forward or (is_backward and not road.is_one_way))
}

// The second step starts where the first ends, and the turn between them isn't banned.
pub spec fn can_follow(network: Network, first: Step, second: Step) -> Bool {
  first.to == second.from and not network.banned_turns.has(Turn {
    from_road: first.road,
    via: first.to,
    to_road: second.road,
  })
}

// The step may follow that road.
pub spec fn may_turn(network: Network, road: RoadIndex?, step: Step) -> Bool {
  not (road is some(from_road)
    and network.banned_turns.has(Turn { from_road, via: step.from, to_road: step.road }))
}

pub spec fn is_legal(network: Network, trip: Trip, steps: [Step]) -> Bool {
  if steps.size == 0 { return trip.from == trip.to }
  steps[0].from == trip.from
    and may_turn(network, trip.arrived_by, steps[0])
    and steps[steps.size - 1].to == trip.to
    and (every i in 0..steps.size { can_drive(network, steps[i]) })
    and (every i in 1..steps.size { can_follow(network, steps[i - 1], steps[i]) })
}

pub spec fn step_time(network: Network, step: Step) -> Int {
  if network.roads.get(step.road) is some(road) { road.seconds } else { 0 }
}

pub spec fn travel_time(network: Network, steps: [Step]) -> Int {
  steps.sum(step => step_time(network, step))
}

// There's an answer, and it takes no longer than this.
pub spec fn takes_at_most(answer: Int?, seconds: Int) -> Bool {
  answer is some(known) and known <= seconds
}

// No legal route is quicker than the answer, and if that's none, there's no legal route.
pub spec fn nothing_beats(network: Network, trip: Trip, answer: Int?) -> Bool {
  opaque
  every steps: List<Step> {
    if is_legal(network, trip, steps) { takes_at_most(answer, travel_time(network, steps)) }
  }
}

// The fields are read-only, so the only way to get a Route is to pass the check.
pub type Route { pub readonly steps: List<Step>, pub readonly seconds: Int }

pub fn Route.checked(network: Network, trip: Trip, take steps: List<Step>) -> Route? {
  claim (result is not none) == is_legal(network, trip, old steps)
  claim if result is some(route) {
    route.steps == old steps and route.seconds == travel_time(network, route.steps)
  }

  var at = trip.from, seconds = 0
  for i, step in steps {
    invariant at == if i == 0 { trip.from } else { steps[i - 1].to }
    invariant i == 0
      or (steps[0].from == trip.from and may_turn(network, trip.arrived_by, steps[0]))

    road = try network.roads.get(step.road)
    if road.is_closed or step.from != at { return none }

    ends = (step.from, step.to)
    if ends != (road.from, road.to) and (road.is_one_way or ends != (road.to, road.from)) {
      return none
    }

    arrived_by = if i == 0 { trip.arrived_by } else { some(steps[i - 1].road) }
    if arrived_by is some(from_road)
        and network.banned_turns.has(Turn { from_road, via: at, to_road: step.road }) {
      return none
    }

    at = step.to
    seconds += road.seconds
  }

  if at == trip.to { Route { steps, seconds } } else { none }
}
