// Decides which vehicle to send to each call, and remembers those that have gone.
import ./drivers { Arrival, Driver }
import ./finder { Finder }
import ./fleet { Call, Vehicle }
import ./network { JunctionIndex }

// An Arrival here is the soonest candidate's, by its position in the fleet.
pub type Outcome = send(Arrival) | no_vehicle_left | no_route | none_in_time(Arrival)

pub fn Outcome.soonest(self) -> Arrival? {
  match self {
    :send(arrival) | :none_in_time(arrival) => arrival
    :no_vehicle_left | :no_route => none
  }
}

pub type Roster { pub readonly fleet: List<Vehicle>, sent: Set<Int> = Set() }

pub fn Roster.new(take fleet: List<Vehicle>) -> Roster { Roster { fleet } }

// Their positions in the fleet, in order.
pub fn Roster.candidates(self, call: Call) -> List<Size> {
  var candidates = List<Size>()
  for who, vehicle in @fleet {
    suits = call.kind == "any".bytes or call.kind == vehicle.kind
    if suits and not @sent.has(who) { candidates.push(who) }
  }

  candidates
}

pub fn Roster.serve(edit self, call: Call, edit finder: Finder) -> Outcome {
  candidates = @candidates(call)
  if candidates.is_empty() { return :no_vehicle_left }

  drivers = candidates.map(who => @fleet[who].driver)
  first = first_soonest(edit finder, drivers, call.junction) else return :no_route
  arrival = Arrival { ..first, who: candidates[first.who] }
  if call.time_limit is some(limit) and arrival.seconds > limit { return :none_in_time(arrival) }

  @sent.add(arrival.who)
  :send(arrival)
}

// A router may give any of several who tie, so the drivers before its choice are asked again.
// That's all of them at first, since ties are rare, and then half at a time, since there may be
// many.
fn first_soonest(edit finder: Finder, drivers: [Driver], to: JunctionIndex) -> Arrival? {
  var best = try finder.soonest(drivers, to)
  var start = 0, end = Int(best.who)
  while start < best.who {
    if finder.soonest(drivers[start..end], to) is some(rival) and rival.seconds <= best.seconds {
      best = Arrival { ..rival, who: start + rival.who }
    } else {
      start = end
    }

    end = (start + best.who).ceil_div(2)
  }

  best
}
