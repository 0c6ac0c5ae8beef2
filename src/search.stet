// The A* search: it always goes on from the place where the time so far, plus an estimate of the
// time that's left, is least. With an estimate of zero it spreads in all directions.
import ./guide { Guide }
import ./network { JunctionIndex, RoadIndex }
import ./places { Place, PlaceIndex }
import ./route { Step, Trip }

// The quickest way to a place that one search has found so far.
data Label {
  search_number: Int = 0,
  seconds: Int = 0,
  estimate: u32 = 0,
  previous: PlaceIndex = 0,
  road: RoadIndex = 0,
}

// `total` is the place's seconds plus its estimate, as they were when it was queued.
data Entry { total: Int, estimate: u32, place: PlaceIndex }

// On a tie, the place that seems nearer to the destination goes first.
fn is_before(a: Entry, b: Entry) -> Bool {
  a.total < b.total or (a.total == b.total and a.estimate < b.estimate)
}

// Working memory, which is kept from one search to the next. Whatever an earlier search wrote is
// ignored and not cleared, so that a short trip costs little on a large network.
pub type Search {
  number: Int = 0,
  labels: List<Label>,
  queue: Heap<Entry> = Heap(),
  examined_in: List<Int>,           // For each junction, the last search that examined it.
  pub readonly examined: Size = 0,  // The number of junctions that the latest search examined.
}

pub data Found { steps: List<Step>, seconds: Int }

pub fn Search.new(place_count: Size) -> Search {
  Search { labels: List.filled(place_count, Label {}), examined_in: List.filled(place_count, 0) }
}

pub fn Search.run(edit self, places: [Place], trip: Trip, guide: Guide) -> Found? {
  @number += 1
  @examined = 0
  @queue.clear()
  @enqueue(trip.from, Label {
    search_number: @number,
    estimate: guide.estimate(trip.from, trip.to),
  })

  while @queue.pop(is_before) is some(entry) {
    seconds = @labels[entry.place].seconds
    if entry.total != seconds + entry.estimate { continue }  // A quicker way was queued since.

    place = places[entry.place]
    @count_examined(place.junction)
    if place.junction == trip.to {
      return Found { steps: @steps_to(places, trip, entry.place), seconds }
    }

    for move in place.moves {
      known = @labels[move.to]
      is_reached = known.search_number == @number
      if is_reached and known.seconds <= seconds + move.seconds { continue }
      @enqueue(move.to, Label {
        search_number: @number,
        seconds: seconds + move.seconds,
        estimate: if is_reached {
          known.estimate
        } else {
          guide.estimate(places[move.to].junction, trip.to)
        },
        previous: entry.place,
        road: move.road,
      })
    }
  }

  none
}

fn Search.enqueue(edit self, place: PlaceIndex, label: Label) {
  @labels[place] = label
  @queue.push(
    Entry { total: label.seconds + label.estimate, estimate: label.estimate, place },
    is_before,
  )
}

fn Search.count_examined(edit self, junction: JunctionIndex) {
  if @examined_in[junction] != @number { @examined += 1 }
  @examined_in[junction] = @number
}

fn Search.steps_to(self, places: [Place], trip: Trip, end: PlaceIndex) -> List<Step> {
  var steps = List<Step>(), at = end
  while at != trip.from {
    label = @labels[at]
    steps.push(Step {
      road: label.road,
      from: places[label.previous].junction,
      to: places[at].junction,
    })

    at = label.previous
  }

  steps.reverse()
  steps
}
