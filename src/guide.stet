// Decides whether the plain router can trust landmarks for today's roads, and estimates travel
// times by them.
import ./landmarks { Distances, Landmarks, MeasuredJunction, MeasuredRoad, landmark_count }
import ./network { JunctionIndex, Network, Road }
import ./route { Step, Trip, is_legal, travel_time }

// Each case but the last holds a road's number.
pub type Distrust = faster_road(Int) | new_road(Int) | new_direction(Int) | wrong_distances

// Landmarks that have been checked against a network, with a row for each junction there. A blind
// guide has no rows, and estimates every trip at zero.
pub type Guide { rows: List<Distances> }

// What `estimate` returns.
pub spec fn Guide.bound(self, from: JunctionIndex, to: JunctionIndex) -> Int {
  claim result >= 0

  if from < @rows.size and to < @rows.size { lower_bound(@rows[from], @rows[to]) } else { 0 }
}

// No single road is overestimated. By `never_overestimates`, no route is either.
pub spec fn Guide.fits(self, network: Network) -> Bool {
  (@rows.size == 0 or @rows.size == network.junctions.size) and every road in network.roads {
    @bound(road.from, road.to) <= road.seconds
      and (road.is_one_way or @bound(road.to, road.from) <= road.seconds)
  }
}

pub fn Guide.blind() -> Guide {
  claim every network: Network { result.fits(network) }

  Guide { rows: [] }
}

// The road was measured, in each direction that it has now, and it took no longer then.
pub spec fn is_no_faster(network: Network, road: Road, measured: [MeasuredRoad]) -> Bool {
  from = network.junctions.get(road.from) else return false
  to = network.junctions.get(road.to) else return false
  any then in measured {
    then.number == road.number
      and then.seconds <= road.seconds
      and ran_between(then, from.number, to.number)
      and (road.is_one_way or ran_between(then, to.number, from.number))
  }
}

pub spec fn ran_between(road: MeasuredRoad, from: Int, to: Int) -> Bool {
  (road.from == from and road.to == to)
    or (not road.is_one_way and road.to == from and road.from == to)
}

pub fn Guide.trust(landmarks: Landmarks, network: Network) -> Guide {
  // Landmarks are never trusted after a road gets faster.
  claim if succeeds {
    every road in network.roads { is_no_faster(network, road, landmarks.roads) }
  }

  claim if succeeds { result.fits(network) }

  check_roads(landmarks.roads, network)

  // The file may be damaged, so the distances themselves are checked too.
  guide = Guide { rows: rows_for(landmarks.junctions, network) }
  for road in network.roads {
    if guide.estimate(road.from, road.to) > road.seconds
        or (not road.is_one_way and guide.estimate(road.to, road.from) > road.seconds) {
      fail Distrust.wrong_distances
    }
  }

  guide
}

pub fn Guide.estimate(self, from: JunctionIndex, to: JunctionIndex) -> u32 {
  claim result == @bound(from, to)

  if @rows.is_empty() { 0 } else { lower_bound(@rows[from], @rows[to]) }
}

// If a landmark is 10 minutes from the start and 3 from the end, the trip takes at least 7, or
// going by the end would be a quicker way to the landmark. Times from a landmark work the other way
// round.
simd fn lower_bound(start: Distances, end: Distances) -> u32 {
  claim never panics
  claim every k in 0..landmark_count { bound_by(start, end, k) <= result }
  claim result == 0 or any k in 0..landmark_count { bound_by(start, end, k) == result }

  var bound: u32 = 0
  for k in 0..landmark_count {
    by_time_to = start.to_landmark[k].saturating_sub(end.to_landmark[k])
    by_time_from = end.from_landmark[k].saturating_sub(start.from_landmark[k])
    bound = max(bound, max(by_time_to, by_time_from))
  }

  bound
}

spec fn bound_by(start: Distances, end: Distances, k: Int) -> Int {
  require 0 <= k < landmark_count

  max(start.to_landmark[k] - end.to_landmark[k], end.from_landmark[k] - start.from_landmark[k])
}

// Fails unless each road was there when the landmarks were measured, and was at least as fast.
// Both lists are in order of their numbers.
fn check_roads(measured: [MeasuredRoad], network: Network) {
  claim if succeeds {
    every road in network.roads { is_no_faster(network, road, measured) }
  }

  var at: Size = 0
  for road in network.roads {
    while at < measured.size and measured[at].number < road.number { at += 1 }
    if at == measured.size or measured[at].number != road.number {
      fail Distrust.new_road(road.number)
    }

    if not keeps_direction(network, road, measured[at]) { fail Distrust.new_direction(road.number) }
    if road.seconds < measured[at].seconds { fail Distrust.faster_road(road.number) }
  }
}

// Whether each way that the road can be driven now could be driven when it was measured.
fn keeps_direction(network: Network, road: Road, measured: MeasuredRoad) -> Bool {
  ends = (network.junctions[road.from].number, network.junctions[road.to].number)
  if measured.is_one_way {
    return road.is_one_way and ends == (measured.from, measured.to)
  }

  ends == (measured.from, measured.to) or ends == (measured.to, measured.from)
}

// A junction that wasn't measured has no roads yet, since they'd be new, so any row will do for it.
fn rows_for(measured: [MeasuredJunction], network: Network) -> List<Distances> {
  var rows = List.filled(network.junctions.size, Distances {}), at: Size = 0
  for i, junction in network.junctions {
    while at < measured.size and measured[at].number < junction.number { at += 1 }
    if at < measured.size and measured[at].number == junction.number {
      rows[i] = measured[at].distances
    }
  }

  rows
}

// Whatever the distances are, going by way of a third junction can't lower an estimate.
proof fn triangle(a: Distances, b: Distances, c: Distances) {
  claim lower_bound(a, c) <= lower_bound(a, b) + lower_bound(b, c)
}

pub proof fn never_overestimates(guide: Guide, network: Network, trip: Trip, steps: [Step]) {
  require guide.fits(network), is_legal(network, trip, steps)
  claim guide.bound(trip.from, trip.to) <= travel_time(network, steps)
  decreases steps.size

  if steps.first() is some(step) {
    never_overestimates(guide, network, Trip { from: step.to, to: trip.to }, steps[1..])

    // Neither the first road nor the rest is overestimated, so the whole route isn't.
    if trip.from < guide.rows.size and trip.to < guide.rows.size {
      triangle(guide.rows[step.from], guide.rows[step.to], guide.rows[trip.to])
    }
  }
}
