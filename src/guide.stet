// Decides whether landmarks can be trusted for today's roads, and estimates travel times by them.
import ./landmarks { Distances, Landmarks, MeasuredJunction, MeasuredRoad, landmark_count }
import ./network { JunctionIndex, Network, Road }

// Each case but the last holds a road's number.
pub type Distrust = faster_road(Int) | new_road(Int) | new_direction(Int) | wrong_distances

// Landmarks that have been checked against a network. It has a row for each junction there.
pub type Guide { rows: List<Distances> }

// The road was measured, in each direction that it has now, and it took no longer then.
pub spec fn is_no_faster(network: Network, road: Road, measured: [MeasuredRoad]) -> Bool {
  from = network.junctions.get(road.from) else return false
  to = network.junctions.get(road.to) else return false
  any then in measured {
    then.number == road.number
      and then.seconds <= road.seconds
      and ran_between(then, from.number, to.number)
      and (road.is_one_way or ran_between(then, to.number, from.number))
  }
}

pub spec fn ran_between(road: MeasuredRoad, from: Int, to: Int) -> Bool {
  (road.from == from and road.to == to)
    or (not road.is_one_way and road.to == from and road.from == to)
}

pub fn Guide.trust(landmarks: Landmarks, network: Network) -> Guide {
  // Landmarks are never trusted after a road gets faster.
  claim if succeeds {
    every road in network.roads { is_no_faster(network, road, landmarks.roads) }
  }

  check_roads(landmarks.roads, network)

  // The file may be damaged, so the distances themselves are checked too. If no single road is
  // overestimated, no route is.
  guide = Guide { rows: rows_for(landmarks.junctions, network) }
  for road in network.roads {
    if guide.estimate(road.from, road.to) > road.seconds
        or (not road.is_one_way and guide.estimate(road.to, road.from) > road.seconds) {
      fail Distrust.wrong_distances
    }
  }

  guide
}

pub fn Guide.estimate(self, from: JunctionIndex, to: JunctionIndex) -> u32 {
  lower_bound(@rows[from], @rows[to])
}

// If a landmark is 10 minutes from the start and 3 from the end, the trip takes at least 7, or
// going by the end would be a quicker way to the landmark. Times from a landmark work the other way
// round.
simd fn lower_bound(start: Distances, end: Distances) -> u32 {
  var bound: u32 = 0
  for k in 0..landmark_count {
    by_time_to = start.to_landmark[k].saturating_sub(end.to_landmark[k])
    by_time_from = end.from_landmark[k].saturating_sub(start.from_landmark[k])
    bound = max(bound, max(by_time_to, by_time_from))
  }

  bound
}

// Fails unless each road was there when the landmarks were measured, and was at least as fast.
// Both lists are in order of their numbers.
fn check_roads(measured: [MeasuredRoad], network: Network) {
  claim if succeeds {
    every road in network.roads { is_no_faster(network, road, measured) }
  }

  var at: Size = 0
  for road in network.roads {
    while at < measured.size and measured[at].number < road.number { at += 1 }
    if at == measured.size or measured[at].number != road.number {
      fail Distrust.new_road(road.number)
    }

    if not keeps_direction(network, road, measured[at]) { fail Distrust.new_direction(road.number) }
    if road.seconds < measured[at].seconds { fail Distrust.faster_road(road.number) }
  }
}

// Whether each way that the road can be driven now could be driven when it was measured.
fn keeps_direction(network: Network, road: Road, measured: MeasuredRoad) -> Bool {
  ends = (network.junctions[road.from].number, network.junctions[road.to].number)
  if measured.is_one_way {
    return road.is_one_way and ends == (measured.from, measured.to)
  }

  ends == (measured.from, measured.to) or ends == (measured.to, measured.from)
}

// A junction that wasn't measured has no roads yet, since they'd be new, so any row will do for it.
fn rows_for(measured: [MeasuredJunction], network: Network) -> List<Distances> {
  var rows = List.filled(network.junctions.size, Distances {}), at: Size = 0
  for i, junction in network.junctions {
    while at < measured.size and measured[at].number < junction.number { at += 1 }
    if at < measured.size and measured[at].number == junction.number {
      rows[i] = measured[at].distances
    }
  }

  rows
}
