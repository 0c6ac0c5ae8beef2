// The plain router, which answers any number of trips by searching the loader's whole network. The
// other new router is navigator.stet, which searches an atlas.
import ./drivers { Arrival, Driver }
import ./guide { Guide, is_no_faster }
import ./landmarks { Landmarks }
import ./network { JunctionIndex, Network }
import ./places {
  Place, Restricted, covers, has_only_legal_moves, is_laid_out, places_of, start_of,
}
import ./route { Route, Step, Trip, is_legal, nothing_beats, travel_time }
import ./search { Found, Search, Start, Task, nothing_is_quicker }

pub type Router {
  pub readonly network: Network,
  places: List<Place>,
  restricted: Restricted,
  guide: Guide,
}
  claim covers(@network, @places), has_only_legal_moves(@network, @places), @guide.fits(@network)
  claim is_laid_out(@network, @places, @restricted)

// `route` is none if there's no route, and `examined` counts the junctions that were searched.
pub data Answer { route: Route?, examined: Size }

// Until it's given landmarks, a router searches in all directions.
pub fn Router.new(take network: Network) -> Router {
  claim identical(result.network, old network)

  (places, restricted) = places_of(network)
  Router { network, places, restricted, guide: Guide.blind() }
}

// Steers later searches by these landmarks, or fails with the reason that they can't be trusted.
pub fn Router.steer_by(edit self, landmarks: Landmarks) {
  claim if succeeds {
    every road in @network.roads { is_no_faster(@network, road, landmarks.roads) }
  }

  claim if fails { identical(self, old self) }
  claim identical(@network, old @network)

  @guide = Guide.trust(landmarks, @network)
}

pub fn Router.new_search(self) -> Search { Search.new(@places.size) }

pub fn Router.answer(self, trip: Trip, edit search: Search) -> Answer {
  require trip.from < @network.junctions.size, trip.to < @network.junctions.size

  // The directions are legal, and the time is theirs.
  claim if result.route is some(route) {
    is_legal(@network, trip, route.steps) and route.seconds == travel_time(@network, route.steps)
  }

  // If there's any legal route, the answer is a route that's at least as quick.
  claim every other: List<Step> {
    if is_legal(@network, trip, other) {
      result.route is some(route) and route.seconds <= travel_time(@network, other)
    }
  }

  claim terminates

  start = Start { place: start_of(trip, @restricted), seconds: 0 }
  task = Task { starts: [start], to: trip.to }
  outcome = search.run(@places, task, @guide)
  proof nothing_is_quicker(search, @network, @places, task, @guide, outcome?.seconds, start)

  found = outcome else return Answer { route: none, examined: search.examined }
  Answer { route: route_for(@network, trip, found), examined: search.examined }
}

// The answer's route, and then one that's as quick for each other place that a driver could arrive
// at. They stop at one that arrives with no ban to obey, since no other has a better way on.
pub fn Router.ties(self, trip: Trip, edit search: Search) -> List<Route> {
  require trip.from < @network.junctions.size, trip.to < @network.junctions.size

  // Each is legal, and none could be quicker. There's at least one if any route is legal.
  claim nothing_beats(@network, trip, result.first()?.seconds)
  claim every route in result {
    is_legal(@network, trip, route.steps)
      and route.seconds == travel_time(@network, route.steps)
      and route.seconds == result[0].seconds
  }

  first = @answer(trip, edit search).route else return []
  start = Start { place: start_of(trip, @restricted), seconds: 0 }
  var task = Task { starts: [start], to: trip.to, to_beat: first.seconds + 1 }
  var routes: List<Route> = [first]
  loop {
    last = routes[routes.size - 1].steps.last() else return routes
    task.passed.add(@restricted.get((last.road, trip.to)) else return routes)
    found = search.run(@places, task, @guide) else return routes
    routes.push(route_for(@network, trip, found))
  }
}

// Finds the driver who can get to a junction soonest, by one search. Of equals, it may be any.
pub fn Router.soonest(self, drivers: [Driver], to: JunctionIndex, edit search: Search) -> Arrival? {
  require to < @network.junctions.size
  require every driver in drivers { driver.from < @network.junctions.size }
  claim every driver in drivers { driver.is_no_sooner(@network, to, result?.seconds) }

  starts = drivers.map(driver => Start {
    place: start_of(driver.trip_to(to), @restricted),
    seconds: driver.wait,
  })

  task = Task { starts, to }
  outcome = search.run(@places, task, @guide)
  prove every i in 0..drivers.size { drivers[i].is_no_sooner(@network, to, outcome?.seconds) } by {
    nothing_is_quicker(search, @network, @places, task, @guide, outcome?.seconds, task.starts[i])
  }

  found = try outcome
  who = task.starts.find(found.start) else panic("a search sets off from one of its starts")
  Arrival { who, seconds: found.seconds }
}

// What a search finds is proved to pass the check, so that never stops the program.
fn route_for(network: Network, trip: Trip, take found: Found) -> Route {
  proved require is_legal(network, trip, found.steps)
  proved require travel_time(network, found.steps) == found.seconds
  claim result.steps == old found.steps and result.seconds == old found.seconds
  claim never panics except [Route.checked]

  route =
    Route.checked(network, trip, take found.steps) else panic("the search's route isn't legal")
  if route.seconds != found.seconds { panic("the search's time isn't its route's") }
  route
}
