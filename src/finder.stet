// Either router, behind the questions that sending vehicles asks of it.
import ./atlas { Atlas, already_read }
import ./chart { Chart }
import ./drivers { Arrival, Driver }
import ./fleet { Approach }
import ./itinerary { Itinerary }
import ./navigator { Navigator }
import ./network { JunctionIndex, Network }
import ./report { Caption }
import ./route { Route, Step, Trip, is_legal, nothing_beats, travel_time }
import ./router { Router }
import ./search { Search }
import ./spots { locate }
import ./true_legs { is_route, steps_are_legal }

// An atlas has to have been read by `read_all`.
pub type Finder = plain(read Router, Search) | atlas(read Atlas)

// The network is the plain router's own, or is one that the atlas is true to.
pub spec fn Finder.knows(self, network: Network) -> Bool {
  opaque
  match self {
    :plain(router, _) => identical(router.network, network)
    :atlas(atlas) => any chart: Chart { chart.backs(atlas) and identical(chart.network, network) }
  }
}

pub fn Finder.of(router: Router) -> Finder { :plain(router, router.new_search()) }

pub fn Finder.find_junction(self, number: Int) -> JunctionIndex? {
  match self {
    :plain(router, _) => router.network.find_junction(number)
    :atlas(atlas) => already_read(() => atlas.find_junction(number))
  }
}

// Returns none if no road has that number. It makes no difference whether it's closed.
pub fn Finder.find_approach(self, number: Int, junction: JunctionIndex) -> Approach? {
  match self {
    :plain(router, _) => {
      road = try router.network.find_road(number)
      Approach { road, leads_there: router.network.roads[road].leads_into(junction) }
    }
    :atlas(atlas) => {
      road = try atlas.find_road(number)
      leads_there = already_read(() => atlas.leg_of(road).leads_into(atlas.junction(junction).0))
      Approach { road, leads_there }
    }
  }
}

// Of equals, it may be any.
pub fn Finder.soonest(edit self, drivers: [Driver], to: JunctionIndex) -> Arrival? {
  claim every network: Network {
    if (old self).knows(network) {
      @knows(network)
        and every driver in drivers { driver.is_no_sooner(network, to, result?.seconds) }
    }
  }

  match edit self {
    :plain(router, search) => router.soonest(drivers, to, edit search)
    :atlas(atlas) => {
      var navigator = Navigator.new(atlas)
      already_read(() => navigator.soonest(atlas, drivers, to))
    }
  }
}

// A route that has passed either router's check.
//
// An atlas's legs are turned into steps because the proofs need that. The claims in journey.stet
// join two drives into one route in the loader's network, and steps let them say so once for both
// routers. The legs aren't kept beside them for printing, since no claim would be about those. This
// way the steps that are printed are the ones that the claims cover.
pub data Drive { steps: List<Step>, seconds: Int }

// It's a legal route for the trip, and the time is its own.
pub spec fn Drive.is_for(self, network: Network, trip: Trip) -> Bool {
  is_legal(network, trip, @steps) and @seconds == travel_time(network, @steps)
}

fn Drive.of(route: Route) -> Drive { Drive { steps: route.steps, seconds: route.seconds } }

// The proofs need steps and not legs, as Drive explains.
fn Drive.in_atlas(atlas: Atlas, itinerary: Itinerary) -> Drive {
  claim if succeeds { result.seconds == itinerary.seconds }
  claim every chart: Chart {
    every trip: Trip {
      if succeeds and chart.backs(atlas) and is_route(chart.network, trip, itinerary) {
        result.is_for(chart.network, trip)
      }
    }
  } by {
    steps_are_legal(chart, trip, itinerary, result.steps)
  }

  steps = itinerary.legs.map(leg => Step {
    road: atlas.find_road(leg.road.number) else panic("an atlas lists its roads"),
    from: atlas.find_junction(leg.from.number) else panic("a road's ends are junctions"),
    to: atlas.find_junction(leg.to.number) else panic("a road's ends are junctions"),
  })

  Drive { steps, seconds: itinerary.seconds }
}

pub fn Finder.quickest(edit self, trip: Trip) -> Drive? {
  claim every network: Network {
    if (old self).knows(network) {
      @knows(network)
        and nothing_beats(network, trip, result?.seconds)
        and if result is some(drive) { drive.is_for(network, trip) }
    }
  }

  match edit self {
    :plain(router, search) => Drive.of(try router.answer(trip, edit search).route)
    :atlas(atlas) => already_read(() => {
      var navigator = Navigator.new(atlas)
      navigator.answer(atlas, trip).itinerary.map(itinerary => Drive.in_atlas(atlas, itinerary))
    })
  }
}

// Quickest routes that end under different bans, beginning with the one that `quickest` gives.
pub fn Finder.ties(edit self, trip: Trip) -> List<Drive> {
  claim every network: Network {
    if (old self).knows(network) {
      @knows(network)
        and nothing_beats(network, trip, result.first()?.seconds)
        and every drive in result {
          drive.is_for(network, trip) and drive.seconds == result[0].seconds
        }
    }
  }

  match edit self {
    :plain(router, search) => router.ties(trip, edit search).map(route => Drive.of(route))
    :atlas(atlas) => already_read(() => {
      var navigator = Navigator.new(atlas)
      navigator.ties(atlas, trip).map(itinerary => Drive.in_atlas(atlas, itinerary))
    })
  }
}

// A call only prints a few of these, so even an atlas's are looked through for control characters.
pub fn Finder.caption(self, junction: JunctionIndex) -> Caption {
  match self {
    :plain(router, _) => report.junction_caption(router.network, junction)
    :atlas(atlas) => :raw(already_read(() => locate(atlas, junction).label()))
  }
}

// Adds a line for each step, numbered from `first`. An atlas only has names in its legs, so those
// are looked up again. See Drive for why they weren't kept.
pub fn Finder.add_step_lines(self, edit out: List<u8>, steps: [Step], first: Int) {
  match self {
    :plain(router, _) => report.add_step_lines(edit out, router.network, steps, first)
    :atlas(atlas) => already_read(() => {
      legs = steps.map(step => {
        leg = atlas.leg_of(step.road)
        if leg.to.number == atlas.junction(step.to).0 { leg } else { leg.turned() }
      })

      report.add_leg_lines(edit out, legs, first)
    })
  }
}
