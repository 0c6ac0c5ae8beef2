// Plans a sent vehicle's drive to its call, and on from there.
import ./drivers { Driver }
import ./finder { Drive, Finder }
import ./network { JunctionIndex }
import ./roster { first_soonest }
import ./route { Trip }

// `onward` is none if there's nowhere to go on to, or no way there.
pub data Journey { to_call: Drive, onward: Drive? = none }

// Returns none if the trip to the call has no route.
pub fn plan_journey(edit finder: Finder, trip: Trip, destination: JunctionIndex?) -> Journey? {
  to = destination else return Journey { to_call: try finder.quickest(trip) }

  // The bans at the call depend on the way in, so of several that tie, one may get on sooner.
  ways_in = finder.ties(trip)
  if ways_in.is_empty() { return none }
  drivers = ways_in.map(way => Driver {
    from: trip.to,
    arrived_by: way.steps.last()?.road else trip.arrived_by,
  })

  best = if drivers.size == 1 { 0 } else { first_soonest(edit finder, drivers, to)?.who else 0 }
  Journey { to_call: ways_in[best], onward: finder.quickest(drivers[best].trip_to(to)) }
}
