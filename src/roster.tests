import ./old_router { OldRouter }
import ./router { Router }

// Junctions 1 to 40 are each 10 s from junction 0, and 41 is cut off.
fn star() -> Router {
  spokes = List.filled_by(40, i => "junction {i + 1}\nroad {i} {i + 1} 0 10\n")
  Router.new(OldRouter.load("junction 0\njunction 41\n{spokes.join("")}").network())
}

fn vehicle(kind: Str, from: u32, wait: u32 = 0) -> Vehicle {
  Vehicle { name: [], kind: kind.bytes, driver: Driver { from, wait } }
}

fn call_for(kind: Str, time_limit: u32? = none) -> Call {
  Call { name: [], kind: kind.bytes, junction: 0, time_limit }
}

fn outcomes(fleet: List<Vehicle>, calls: List<Call>) -> List<Outcome> {
  router = star()
  var roster = Roster.new(fleet), finder = Finder.of(router)
  var served = List<Outcome>()
  for call in calls { served.push(roster.serve(call, edit finder)) }
  served
}

test "vehicles that all tie are sent in the fleet's order" (offset: u8) {
  fleet = List.filled_by(60, i => vehicle("van", u32(1 + (7 * i + offset) % 40)))
  expect outcomes(fleet, List.filled(60, call_for("van")))
    == List.filled_by(60, who => Outcome.send(Arrival { who, seconds: 10 }))
}

test "a call that isn't served says why, and uses up no vehicle" {
  arrival = Arrival { who: 1, seconds: 15 }
  expect outcomes(
    [vehicle("van", 41), vehicle("van", 1, wait: 5)],
    [call_for("Van"), call_for("van", 14), call_for("van", 15), call_for("van", 0)],
  ) == [:no_vehicle_left, :none_in_time(arrival), :send(arrival), :no_route]
}

test "the kind any is only special in a call" {
  expect outcomes(
    [vehicle("any", 0), vehicle("tow", 1)],
    [call_for("van"), call_for("any"), call_for("any")],
  )
    == [
      :no_vehicle_left,
      :send(Arrival { who: 0, seconds: 0 }),
      :send(Arrival { who: 1, seconds: 10 }),
    ]
}
