// Answers a request by the plain router, which searches the loader's own network.
import ./assign { Shift }
import ./atlas_maker { Verdict }
import ./finder { Finder }
import ./inputs { LandmarksFile }
import ./roads_file { Loaded }
import ./old_router { OldRouter }
import ./report { junction_caption }
import ./request { Request }
import ./route { Trip }
import ./router { Router }
import ./search { Search }
import ./sheets { Sheet, print_sheets }
import ./steering { steer_or_warn }
import ./trips { parse_trips, trip_between }

// The request is looked up before the router is steered, since a run that's refused gives no
// warning.
pub fn answer(
  request: Request,
  loaded: Loaded,
  landmarks: LandmarksFile?,
  verdict: Verdict,
  second_opinion: read OldRouter?,
) {
  var router = Router.new(loaded.old_router.network())
  match request {
    :route(from, to) => {
      trip = trip_between(from, to, number => router.network.find_junction(number))
      steer_or_warn(edit router, loaded, landmarks, verdict)
      print_route(router, trip, second_opinion)
    }
    :batch(text) => {
      batch = parse_trips(text, number => router.network.find_junction(number))
      steer_or_warn(edit router, loaded, landmarks, verdict)
      print_batch(router, batch, second_opinion)
    }
    :assign(fleet, calls) => {
      shift = Shift.parse(fleet, calls, Finder.of(router))
      steer_or_warn(edit router, loaded, landmarks, verdict)
      print_calls(router, shift, second_opinion)
    }
  }
}

fn print_route(router: Router, trip: Trip, second_opinion: read OldRouter?) {
  var search = router.new_search(), sheet = Sheet {}
  add_trip(edit sheet, router, edit search, trip, second_opinion)
  sheet.print_alone()
}

// A Search takes a while to make, so each is used for many trips.
fn print_batch(router: Router, batch: [Trip], second_opinion: read OldRouter?) {
  print_sheets(batch, 64, second_opinion is not none, trips => {
    var search = router.new_search(), sheet = Sheet {}
    for trip in trips {
      add_trip(edit sheet, router, edit search, trip, second_opinion)
      sheet.add_blank_line()
    }

    sheet
  })
}

fn print_calls(router: Router, shift: Shift, second_opinion: read OldRouter?) {
  shift.run(Finder.of(router), second_opinion)
}

fn add_trip(
  edit sheet: Sheet,
  router: Router,
  edit search: Search,
  trip: Trip,
  second_opinion: read OldRouter?,
) {
  (network, found) = (router.network, router.answer(trip, edit search))
  report.add_from_line(
    edit sheet.text,
    junction_caption(network, trip.from),
    junction_caption(network, trip.to),
  )
  if found.route is some(route) {
    report.add_step_lines(edit sheet.text, network, route.steps, 1)
  }

  sheet.add_result(trip, found.route?.seconds, found.examined, second_opinion)
}
