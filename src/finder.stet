// Either router, behind the questions that sending vehicles asks of it.
import ./atlas { Atlas, Unread }
import ./chart { Chart }
import ./drivers { Arrival, Driver }
import ./fleet { Approach }
import ./navigator { Navigator }
import ./network { JunctionIndex, Network }
import ./report
import ./route { Trip }
import ./router { Router }
import ./search { Search }

// An atlas has to have been read whole, with its road pages.
pub type Finder = plain(read Router, Search) | atlas(read Atlas)

// The network is the plain router's own, or is one that the atlas is true to.
pub spec fn Finder.knows(self, network: Network) -> Bool {
  opaque
  match self {
    :plain(router, _) => identical(router.network, network)
    :atlas(atlas) => any chart: Chart { chart.backs(atlas) and identical(chart.network, network) }
  }
}

pub fn Finder.of(router: Router) -> Finder { :plain(router, router.new_search()) }

inline fn from_whole_atlas<T>(work: fn() -> T fails Unread) -> T {
  work() catch _ { panic("it's all been read") }
}

pub fn Finder.find_junction(self, number: Int) -> JunctionIndex? {
  match self {
    :plain(router, _) => router.network.find_junction(number)
    :atlas(atlas) => from_whole_atlas(() => atlas.find_junction(number))
  }
}

// Returns none if no road has that number. It makes no difference whether it's closed.
pub fn Finder.find_approach(self, number: Int, junction: JunctionIndex) -> Approach? {
  match self {
    :plain(router, _) => {
      road = try router.network.find_road(number)
      Approach { road, leads_there: router.network.roads[road].leads_into(junction) }
    }
    :atlas(atlas) => {
      road = try atlas.find_road(number)
      leads_there =
        from_whole_atlas(() => atlas.leg_of(road).leads_into(atlas.junction(junction).0))
      Approach { road, leads_there }
    }
  }
}

// Of equals, it may be any.
pub fn Finder.soonest(edit self, drivers: [Driver], to: JunctionIndex) -> Arrival? {
  claim every network: Network {
    if (old self).knows(network) {
      @knows(network)
        and every driver in drivers { driver.is_no_sooner(network, to, result?.seconds) }
    }
  }

  match edit self {
    :plain(router, search) => router.soonest(drivers, to, edit search)
    :atlas(atlas) => {
      var navigator = Navigator.new(atlas)
      from_whole_atlas(() => navigator.soonest(atlas, drivers, to))
    }
  }
}

// Adds a trip's From line and the steps of its quickest route, and returns how long they take.
pub fn Finder.add_steps(edit self, edit out: List<u8>, trip: Trip) -> Int? {
  match edit self {
    :plain(router, search) => {
      answer = router.answer(trip, edit search)
      out.extend(report.steps(router.network, trip, answer))
      answer.route?.seconds
    }
    :atlas(atlas) => from_whole_atlas(() => {
      var navigator = Navigator.new(atlas)
      found = navigator.answer(atlas, trip)
      report.add_steps(edit out, found)
      found.itinerary?.seconds
    })
  }
}
