// Plans a sent vehicle's drive to its call, and on from there.
import ./drivers { Driver }
import ./finder { Drive, Finder }
import ./network { JunctionIndex, Network }
import ./roster { first_soonest }
import ./route { Step, Trip, is_legal, takes_at_most, nothing_beats, travel_time }

// `onward` is none if there's nowhere to go on to, or no way there.
pub data Journey { to_call: Drive, onward: Drive? = none }

// Returns none if the trip to the call has no route.
pub fn plan_journey(edit finder: Finder, trip: Trip, destination: JunctionIndex?) -> Journey? {
  // Whatever the destination, the call is reached legally, and as soon as it can be.
  claim every network: Network {
    if (old finder).knows(network) {
      finder.knows(network)
        and nothing_beats(network, trip, result?.to_call.seconds)
        and if result is some(journey) { journey.to_call.is_for(network, trip) }
    }
  }

  // Both parts together are one legal route, with no banned turn at the call, and their times add
  // up.
  claim every network: Network {
    if (old finder).knows(network) and result is some(journey) and journey.onward is some(onward) {
      steps = journey.to_call.steps + onward.steps
      destination is some(to)
        and is_legal(network, Trip { ..trip, to }, steps)
        and journey.to_call.seconds + onward.seconds == travel_time(network, steps)
    }
  }

  // No other steps after the call would be quicker, and there's only no way on if none are legal.
  claim every network: Network {
    every rest: List<Step> {
      if (old finder).knows(network)
          and result is some(journey)
          and destination is some(to)
          and is_legal(network, Trip { ..trip, to }, journey.to_call.steps + rest) {
        takes_at_most(journey.onward?.seconds, travel_time(network, rest))
      }
    }
  }

  to = destination else return Journey { to_call: try finder.quickest(trip) }

  // The bans at the call depend on the way in, so of several that tie, one may get on sooner.
  ways_in = finder.ties(trip)
  if ways_in.is_empty() { return none }
  drivers = ways_in.map(way => Driver {
    from: trip.to,
    arrived_by: way.steps.last()?.road else trip.arrived_by,
  })

  best = if drivers.size == 1 { 0 } else { first_soonest(edit finder, drivers, to)?.who else 0 }
  Journey { to_call: ways_in[best], onward: finder.quickest(drivers[best].trip_to(to)) }
}
