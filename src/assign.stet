// Serves a list of calls in order, and prints who is sent to each.
import ./finder { Finder }
import ./fleet { Call, Vehicle, parse_calls, parse_fleet }
import ./report
import ./roster { Roster }
import ./trouble { print }

// The two files, as they were read.
pub data Lists { fleet: List<u8>, calls: List<u8> }

pub data Shift { fleet: List<Vehicle>, calls: List<Call> }

pub fn Lists.parse(self, finder: Finder) -> Shift {
  Shift {
    fleet: parse_fleet(
      @fleet,
      number => finder.find_junction(number),
      (number, junction) => finder.find_approach(number, junction),
    ),
    calls: parse_calls(@calls, number => finder.find_junction(number)),
  }
}

pub fn Shift.run(self, take finder: Finder) {
  var roster = Roster.new(@fleet), sent = 0
  for call in @calls {
    outcome = roster.serve(call, edit finder)
    var text = report.decision(@fleet, call, outcome).into_bytes()
    if outcome is :send(arrival) {
      driver = @fleet[arrival.who].driver
      driving = arrival.seconds - driver.wait
      if finder.add_steps(edit text, driver.trip_to(call.junction)) != driving {
        panic("the vehicle's time isn't its route's")
      }

      text.extend(report.arrival_time(arrival.seconds, driving))
      sent += 1
    }

    text.push('\n')
    print(text)
  }

  print(report.calls_summary(@calls.size, sent))
}
