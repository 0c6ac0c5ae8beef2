// Serves a list of calls in order, and prints who is sent to each.
import cores
import ./drivers { Arrival }
import ./finder { Finder }
import ./fleet { Call, Vehicle, parse_calls, parse_fleet }
import ./old_router { OldRouter }
import ./report
import ./roster { Roster }
import ./trouble { print }

// The two files, as they were read.
pub data Lists { fleet: List<u8>, calls: List<u8> }

pub data Shift { fleet: List<Vehicle>, calls: List<Call> }

pub fn Lists.parse(self, finder: Finder) -> Shift {
  Shift {
    fleet: parse_fleet(
      @fleet,
      number => finder.find_junction(number),
      (number, junction) => finder.find_approach(number, junction),
    ),
    calls: parse_calls(@calls, number => finder.find_junction(number)),
  }
}

// Returns the number of calls on which the old router disagrees, if it's asked.
pub fn Shift.run(self, take finder: Finder, second_opinion: read OldRouter?) -> Int {
  var roster = Roster.new(@fleet), sent = 0, disagreements = 0
  for call in @calls {
    candidates = roster.candidates(call)
    outcome = roster.serve(call, edit finder)
    var text = report.decision(@fleet, call, outcome).into_bytes()
    if outcome is :send(arrival) {
      driver = @fleet[arrival.who].driver
      trip = driver.trip_to(call.junction)
      drive = finder.quickest(trip) else panic("the vehicle has a route")
      if driver.wait + drive.seconds != arrival.seconds {
        panic("the vehicle's time isn't its route's")
      }

      text.extend(
        report.from_line(finder.junction_label(trip.from), finder.junction_label(trip.to))
      )
      finder.add_steps(edit text, drive.steps, 1)
      text.extend(report.arrival_time(arrival.seconds, drive.seconds))
      sent += 1
    }

    if second_opinion is some(old_router) {
      agrees = @old_choice(old_router, call, candidates) == outcome.soonest()
      text.extend("{report.verdict(agrees)}\n")
      disagreements += Int(not agrees)
    }

    text.push('\n')
    print(text)
  }

  print(report.calls_summary(@calls.size, sent))
  disagreements
}

// The old router times each candidate by a search of its own.
fn Shift.old_choice(self, old_router: OldRouter, call: Call, candidates: [Size]) -> Arrival? {
  arrivals = cores.map(candidates, who => {
    driver = @fleet[who].driver
    driving = old_router.search(driver.trip_to(call.junction)).seconds
    driving.map(seconds => Arrival { who, seconds: driver.wait + seconds })
  })

  arrivals.filter_map(arrival => arrival).min_by(arrival => (arrival.seconds, arrival.who))
}
