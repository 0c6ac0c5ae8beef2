// Plans a sent vehicle's drive to its call, and on from there.
import ./finder { Drive, Finder }
import ./network { JunctionIndex }
import ./route { Trip }

// `onward` is none if there's nowhere to go on to, or no way there.
pub data Journey { to_call: Drive, onward: Drive? = none }

// Returns none if the trip to the call has no route.
pub fn plan_journey(edit finder: Finder, trip: Trip, destination: JunctionIndex?) -> Journey? {
  to_call = try finder.quickest(trip)
  to = destination else return Journey { to_call }
  arrived_by = to_call.steps.last()?.road else trip.arrived_by
  Journey { to_call, onward: finder.quickest(Trip { from: trip.to, to, arrived_by }) }
}
