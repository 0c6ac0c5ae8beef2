// Why a search misses no quicker route. None of this is compiled.
//
// While it runs, each place that it has reached is either waiting in the queue or done, which
// means that all of its moves have been tried. When it stops, no waiting place can beat the answer,
// even by its estimate. Any other route runs through done places until it meets a waiting one, and
// from there the estimate is never too high.
part of search

spec fn Search.has_reached(self, at: Int) -> Bool {
  0 <= at < @labels.size and @labels[at].search_number == @number
}

spec fn Search.reaches_within(self, at: Int, seconds: Int) -> Bool {
  @has_reached(at) and @labels[at].seconds <= seconds
}

spec fn Search.is_waiting(self, at: Int) -> Bool {
  @has_reached(at) and any entry in @queue.items() {
    entry.place == at
      and entry.estimate == @labels[at].estimate
      and entry.total == @labels[at].seconds + entry.estimate
  }
}

// The search stops at the destination, so a place there is never done.
spec fn Search.is_done(self, places: [Place], trip: Trip, at: Int) -> Bool {
  @has_reached(at)
    and at < places.size
    and places[at].junction != trip.to
    and every move in places[at].moves {
      @reaches_within(move.to, @labels[at].seconds + move.seconds)
    }
}

spec fn Search.is_waiting_or_done(self, places: [Place], trip: Trip, at: Int) -> Bool {
  not @has_reached(at) or @is_waiting(at) or @is_done(places, trip, at)
}

// The start is reached, the queue is in order, and each saved estimate is the guide's.
spec fn Search.is_sound(self, places: [Place], trip: Trip, guide: Guide) -> Bool {
  @labels.size == places.size
    and @reaches_within(trip.from, 0)
    and is_heap(@queue.items(), is_before)
    and every at in 0..places.size {
      if @has_reached(at) {
        @labels[at].estimate == guide.bound(places[at].junction, trip.to)
      }
    }
}

// Each reached place is done, or can't beat the answer. With no answer, they're all done.
pub spec fn Search.is_finished(
  self,
  places: [Place],
  trip: Trip,
  guide: Guide,
  answer: Int?,
) -> Bool {
  @labels.size == places.size and @reaches_within(trip.from, 0) and every at in 0..places.size {
    not @has_reached(at)
      or @is_done(places, trip, at)
      or (answer is some(seconds)
        and seconds <= @labels[at].seconds + guide.bound(places[at].junction, trip.to))
  }
}

pub proof fn nothing_is_quicker(
  search: Search,
  network: Network,
  places: [Place],
  trip: Trip,
  guide: Guide,
  answer: Int?,
) {
  require covers(network, places), guide.fits(network), trip.from < network.junctions.size
  require search.is_finished(places, trip, guide, answer)
  claim every steps: List<Step> {
    if is_legal(network, trip, steps) {
      answer is some(seconds) and seconds <= travel_time(network, steps)
    }
  } by {
    follow(search, network, places, trip, guide, answer, trip.from, steps)
  }
}

// Follows the rest of a legal route, from a place that the search has reached.
proof fn follow(
  search: Search,
  network: Network,
  places: [Place],
  trip: Trip,
  guide: Guide,
  answer: Int?,
  at: PlaceIndex,
  rest: [Step],
) {
  require covers(network, places), guide.fits(network)
  require search.is_finished(places, trip, guide, answer), search.has_reached(at)
  require is_legal(network, Trip { from: places[at].junction, to: trip.to }, rest)
  require rest.size == 0 or may_take(network, places[at], rest[0])
  claim answer is some(seconds)
    and seconds <= search.labels[at].seconds + travel_time(network, rest)
  decreases rest.size

  remaining = Trip { from: places[at].junction, to: trip.to }
  if search.is_done(places, trip, at) {
    if places[at].moves.first_where(move => takes(network, places, move, rest[0])) is some(move) {
      follow(search, network, places, trip, guide, answer, move.to, rest[1..])
    }
  } else {
    never_overestimates(guide, network, remaining, rest)
  }
}
