// Serves a list of calls in order, and prints who is sent to each.
import cores
import ./drivers { Arrival, Driver }
import ./finder { Finder }
import ./fleet { Call, Vehicle, parse_calls, parse_fleet }
import ./journey { Journey, plan_journey }
import ./old_router { OldRouter }
import ./report
import ./roster { Roster }
import ./trouble { fail_on_disagreement, print }

pub data Shift { fleet: List<Vehicle>, calls: List<Call> }

pub fn Shift.parse(fleet: [u8], calls: [u8], finder: Finder) -> Shift {
  Shift {
    fleet: parse_fleet(
      fleet,
      number => finder.find_junction(number),
      (number, junction) => finder.find_approach(number, junction),
    ),
    calls: parse_calls(calls, number => finder.find_junction(number)),
  }
}

// `second_opinion` is the old router, if it's to be asked too.
pub fn Shift.run(self, take finder: Finder, second_opinion: read OldRouter?) {
  var roster = Roster.new(@fleet), sent = 0, disagreements = 0
  for call in @calls {
    candidates = roster.candidates(call)
    outcome = roster.serve(call, edit finder)
    var text = report.decision(@fleet, call, outcome).into_bytes()
    var agrees_onward = true
    if outcome is :send(arrival) {
      driver = @fleet[arrival.who].driver
      trip = driver.trip_to(call.junction)
      journey =
        plan_journey(edit finder, trip, call.destination) else panic("the vehicle has a route")
      if driver.wait + journey.to_call.seconds != arrival.seconds {
        panic("the vehicle's time isn't its route's")
      }

      add_journey(edit text, finder, driver, call, journey)
      sent += 1
      if second_opinion is some(old_router) and call.destination is some(to) {
        agrees_onward = old_router.search_onward(trip, to) == journey.onward?.seconds
      }
    }

    if second_opinion is some(old_router) {
      agrees = @old_choice(old_router, call, candidates) == outcome.soonest() and agrees_onward
      text.extend("{report.verdict(agrees)}\n")
      disagreements += Int(not agrees)
    }

    text.push('\n')
    print(text)
  }

  print(report.calls_summary(@calls.size, sent))
  fail_on_disagreement(disagreements)
}

fn add_journey(edit out: List<u8>, finder: Finder, driver: Driver, call: Call, journey: Journey) {
  to_call = journey.to_call
  report.add_from_line(edit out, finder.caption(driver.from), finder.caption(call.junction))
  finder.add_step_lines(edit out, to_call.steps, 1)
  out.extend(report.arrival_time(driver.wait + to_call.seconds, to_call.seconds))

  destination = call.destination else return
  report.add_then_line(edit out, finder.caption(destination))
  if journey.onward is some(onward) {
    finder.add_step_lines(edit out, onward.steps, to_call.steps.size + 1)
  }

  driving = journey.onward.map(onward => to_call.seconds + onward.seconds)
  out.extend(report.finish_time(driver.wait, driving))
}

// The old router times each candidate by a search of its own.
fn Shift.old_choice(self, old_router: OldRouter, call: Call, candidates: [Size]) -> Arrival? {
  arrivals = cores.map(candidates, who => {
    driver = @fleet[who].driver
    driving = old_router.search(driver.trip_to(call.junction)).seconds
    driving.map(seconds => Arrival { who, seconds: driver.wait + seconds })
  })

  arrivals.filter_map(arrival => arrival).min_by(arrival => (arrival.seconds, arrival.who))
}
