// Drivers who could each be sent to one junction, and what it means to get there soonest.
import ./network { JunctionIndex, Network, RoadIndex }
import ./route { Step, Trip, is_legal, takes_at_most, travel_time }

// A driver sets off after `wait` seconds.
pub data Driver { from: JunctionIndex, arrived_by: RoadIndex? = none, wait: u32 = 0 }

pub fn Driver.trip_to(self, to: JunctionIndex) -> Trip {
  Trip { from: @from, to, arrived_by: @arrived_by }
}

// Who arrives, as a position in a list, and how soon, counting the wait.
pub data Arrival { who: Size, seconds: Int }

// No legal route gets the driver there before this time, and if that's none, there's no legal
// route.
pub spec fn Driver.is_no_sooner(self, network: Network, to: JunctionIndex, seconds: Int?) -> Bool {
  every steps: List<Step> {
    if is_legal(network, @trip_to(to), steps) {
      takes_at_most(seconds, @wait + travel_time(network, steps))
    }
  }
}

// No legal route gets the driver there within this many seconds.
pub spec fn Driver.misses(self, network: Network, to: JunctionIndex, deadline: Int) -> Bool {
  every steps: List<Step> {
    if is_legal(network, @trip_to(to), steps) { @wait + travel_time(network, steps) > deadline }
  }
}
