// Decides which vehicle to send to each call, and remembers those that have gone.
import ./drivers { Arrival, Driver }
import ./finder { Finder }
import ./fleet { Call, Vehicle }
import ./network { JunctionIndex, Network }

// An Arrival here is the soonest candidate's, by its position in the fleet.
pub type Outcome = send(Arrival) | no_vehicle_left | no_route | none_in_time(Arrival)

pub fn Outcome.soonest(self) -> Arrival? {
  match self {
    :send(arrival) | :none_in_time(arrival) => arrival
    :no_vehicle_left | :no_route => none
  }
}

pub type Roster { pub readonly fleet: List<Vehicle>, sent: Set<Int> = Set() }

pub fn Roster.new(take fleet: List<Vehicle>) -> Roster { Roster { fleet } }

pub spec fn Roster.is_candidate(self, call: Call, who: Int) -> Bool {
  vehicle = @fleet.get(who) else return false
  not @sent.has(who) and (vehicle.kind == call.kind or call.kind == "any".bytes)
}

// Their positions in the fleet, in order.
pub fn Roster.candidates(self, call: Call) -> List<Size> {
  claim every who in result { @is_candidate(call, who) }
  claim every who in 0..@fleet.size {
    if @is_candidate(call, who) { result.has(who) }
  }

  claim every j in 0..result.size {
    every i in 0..j { result[i] < result[j] }
  }

  var candidates = List<Size>()
  for who, vehicle in @fleet {
    suits = call.kind == "any".bytes or call.kind == vehicle.kind
    if suits and not @sent.has(who) { candidates.push(who) }
  }

  candidates
}

pub fn Roster.serve(edit self, call: Call, edit finder: Finder) -> Outcome {
  claim identical(@fleet, old @fleet)

  // No vehicle is sent to two calls, or to a call for another kind. Only one that's sent is used
  // up.
  claim if result.soonest() is some(arrival) { (old self).is_candidate(call, arrival.who) }
  claim every who: Int {
    @sent.has(who) == ((old @sent).has(who) or (result is :send(arrival) and arrival.who == who))
  }

  claim (result is :no_vehicle_left)
    == every who in 0..@fleet.size { not (old self).is_candidate(call, who) }
  claim if result is :send(arrival) and call.time_limit is some(limit) { arrival.seconds <= limit }

  // No candidate could arrive sooner, and none that's earlier in the fleet could arrive as soon.
  claim every network: Network {
    every who in 0..@fleet.size {
      if (old finder).knows(network) and (old self).is_candidate(call, who) {
        cannot_win(network, @fleet[who].driver, who, call.junction, result.soonest())
      }
    }
  }

  // If any candidate has a legal route that's in time, the call is served.
  claim every network: Network {
    every who in 0..@fleet.size {
      driver = @fleet[who].driver
      if (old finder).knows(network)
          and (old self).is_candidate(call, who)
          and result is not :send(_) {
        if call.time_limit is some(limit) {
          driver.misses(network, call.junction, limit)
        } else {
          driver.is_no_sooner(network, call.junction, none)
        }
      }
    }
  }

  candidates = @candidates(call)
  if candidates.is_empty() { return :no_vehicle_left }

  drivers = candidates.map(who => @fleet[who].driver)
  first = first_soonest(edit finder, drivers, call.junction) else return :no_route
  arrival = Arrival { ..first, who: candidates[first.who] }
  if call.time_limit is some(limit) and arrival.seconds > limit { return :none_in_time(arrival) }

  @sent.add(arrival.who)
  :send(arrival)
}

// The driver, whose position is `who`, can't get there before the winner, or tie from ahead of it.
pub spec fn cannot_win(
  network: Network,
  driver: Driver,
  who: Int,
  to: JunctionIndex,
  winner: Arrival?,
) -> Bool {
  driver.is_no_sooner(network, to, winner?.seconds)
    and if winner is some(arrival) and who < arrival.who {
      driver.misses(network, to, arrival.seconds)
    }
}

// A router may give any of several who tie, so the drivers before its choice are asked again.
// That's all of them at first, since ties are rare, and then half at a time, since there may be
// many.
pub fn first_soonest(edit finder: Finder, drivers: [Driver], to: JunctionIndex) -> Arrival? {
  claim every network: Network {
    every who in 0..drivers.size {
      if (old finder).knows(network) { cannot_win(network, drivers[who], who, to, result) }
    }
  }

  var best = try finder.soonest(drivers, to)
  var start = 0, end = Int(best.who)
  while start < best.who {
    invariant every network: Network {
      if (old finder).knows(network) {
        finder.knows(network)
          and (every driver in drivers { driver.is_no_sooner(network, to, best.seconds) })
          and every who in 0..min(start, drivers.size) {
            drivers[who].misses(network, to, best.seconds)
          }
      }
    }

    if finder.soonest(drivers[start..end], to) is some(rival) and rival.seconds <= best.seconds {
      best = Arrival { ..rival, who: start + rival.who }
    } else {
      start = end
    }

    end = (start + best.who).ceil_div(2)
  }

  best
}
