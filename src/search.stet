// The plain router's A* search. It always goes on from the place where the time so far, plus an
// estimate of the time that's left, is least. With an estimate of zero it spreads in all
// directions.
part search_proof

import ./guide { Guide, never_overestimates }
import ./network { JunctionIndex, Network, RoadIndex }
import ./places { Place, PlaceIndex, covers, has_only_legal_moves, is_legal_from, may_take, takes }
import ./route { Step, Trip, is_legal, travel_time }

// A place to set off from, after this long.
pub data Start { place: PlaceIndex, seconds: u32 }

// A search is for the soonest arrival at a junction, from any of the starts, that's sooner than
// `to_beat`. Coming to one of the `passed` places doesn't count as arriving.
pub data Task {
  starts: List<Start>,
  to: JunctionIndex,
  to_beat: Int? = none,
  passed: Set<PlaceIndex> = Set(),
}

// The quickest way to a place that one search has found so far. At a start, `previous` is the
// place itself.
data Visit {
  search_number: Int = 0,
  seconds: Int = 0,
  estimate: u32 = 0,
  previous: PlaceIndex = 0,
  road: RoadIndex = 0,
  depth: ProofOnly<Depth> = proof_only(Depth { steps: 0 }),
}

// `total` is the place's seconds plus its estimate, as they were when it was queued.
data Entry { total: Int, estimate: u32, place: PlaceIndex }

// On a tie, the place that seems nearer to the destination goes first.
fn is_before(a: Entry, b: Entry) -> Bool {
  a.total < b.total or (a.total == b.total and a.estimate < b.estimate)
}

// Working memory, which is kept from one search to the next. Whatever an earlier search wrote is
// ignored and not cleared, so that a short trip costs little on a large network.
pub type Search {
  number: Int = 0,
  visits: List<Visit>,
  queue: Heap<Entry> = Heap(),
  examined_in: List<Int>,           // For each junction, the last search that examined it.
  pub readonly examined: Size = 0,  // The number of junctions that the latest search examined.
}
  claim every visit in @visits { visit.search_number <= @number }

// `seconds` includes the start's.
pub data Found { start: Start, steps: List<Step>, seconds: Int }

pub fn Search.new(place_count: Size) -> Search {
  Search { visits: List.filled(place_count, Visit {}), examined_in: List.filled(place_count, 0) }
}

pub fn Search.run(edit self, places: [Place], task: Task, guide: Guide) -> Found? {
  require @visits.size == places.size
  claim @is_finished(places, task, guide, result?.seconds else task.to_beat)
  claim if result is some(found) and task.to_beat is some(limit) { found.seconds < limit }
  claim terminates

  // What's found is a legal route, and takes no longer than is said.
  claim every network: Network {
    if result is some(found) and has_only_legal_moves(network, places) {
      task.starts.has(found.start)
        and is_legal_from(network, places, found.start.place, task.to, found.steps)
        and found.start.seconds + travel_time(network, found.steps) <= found.seconds
    }
  }

  @number += 1
  @examined = 0
  @queue.clear()
  @queue_starts(places, task, guide)

  loop {
    invariant @is_sound(places, task, guide)
    invariant every at in 0..places.size { @is_waiting_or_done(places, task, at) }
    invariant @leads_back(places, task) and @queues_only_reached()
    decreases (@count_unreached(), @total_seconds(), @queue.size)

    entry = @queue.pop(is_before) else return none

    // This is why the first arrival at the destination is the quickest.
    prove every other in @queue.items() { other.total >= entry.total }
    if task.to_beat is some(limit) and entry.total >= limit { return none }

    seconds = @visits[entry.place].seconds
    if entry.total != seconds + entry.estimate { continue }  // A quicker way was queued since.

    junction = places[entry.place].junction
    @count_examined(junction)
    if junction == task.to and not task.passed.has(entry.place) {
      return @way_to(places, task, entry.place)
    }

    @leave(places, task, guide, entry.place)
  }
}

fn Search.queue_starts(edit self, places: [Place], task: Task, guide: Guide) {
  proved require @visits.size == places.size, @queue.size == 0
  proved require every at in 0..places.size { not @has_reached(at) }
  claim @is_sound(places, task, guide) and @has_only_begun(places, task, guide)

  for start in task.starts {
    invariant @has_only_begun(places, task, guide)

    known = @visits[start.place]
    if known.search_number == @number and known.seconds <= start.seconds { continue }
    @enqueue(start.place, Visit {
      search_number: @number,
      seconds: start.seconds,
      estimate: guide.estimate(places[start.place].junction, task.to),
      previous: start.place,
    })
  }
}

// Tries each move from a place.
fn Search.leave(edit self, places: [Place], task: Task, guide: Guide, from: PlaceIndex) {
  proved require @is_sound(places, task, guide), from < places.size, not task.ends_at(places, from)
  proved require every at in 0..places.size { at == from or @is_waiting_or_done(places, task, at) }
  proved require @leads_back(places, task), @queues_only_reached(), @has_reached(from)
  claim @is_sound(places, task, guide)
  claim every at in 0..places.size { @is_waiting_or_done(places, task, at) }
  claim @leads_back(places, task) and @queues_only_reached() and @is_no_worse_than(old self)

  seconds = @visits[from].seconds
  for i, move in places[from].moves {
    invariant every at in 0..places.size { at == from or @is_waiting_or_done(places, task, at) }
    invariant @has_reached(from) and @visits[from].seconds == seconds
    invariant every k in 0..i {
      @reaches_within(places[from].moves[k].to, seconds + places[from].moves[k].seconds)
    }

    known = @visits[move.to]
    is_reached = known.search_number == @number
    if is_reached and known.seconds <= seconds + move.seconds { continue }
    @enqueue(move.to, Visit {
      search_number: @number,
      seconds: seconds + move.seconds,
      estimate: if is_reached {
        known.estimate
      } else {
        guide.estimate(places[move.to].junction, task.to)
      },
      previous: from,
      road: move.road,
      depth: proof_only(Depth { steps: @visits[from].depth.steps + 1 }),
    })
  }
}

fn Search.enqueue(edit self, place: PlaceIndex, visit: Visit) {
  proved require visit.search_number == @number, is_heap(@queue.items(), is_before)
  claim @number == old @number and identical(@visits, (old @visits).with_item_at(place, visit))
  claim is_heap(@queue.items(), is_before) and @is_waiting(place)
  claim every entry in old @queue.items() { @queue.items().has(entry) }
  claim every entry in @queue.items() { entry.place == place or (old @queue).items().has(entry) }

  @visits[place] = visit
  @queue.push(
    Entry { total: visit.seconds + visit.estimate, estimate: visit.estimate, place },
    is_before,
  )
}

fn Search.count_examined(edit self, junction: JunctionIndex) {
  if @examined_in[junction] != @number { @examined += 1 }
  @examined_in[junction] = @number
}

fn Search.way_to(self, places: [Place], task: Task, end: PlaceIndex) -> Found {
  proved require @leads_back(places, task), @has_reached(end)
  claim terminates
  claim every network: Network {
    if has_only_legal_moves(network, places) {
      @is_way_on(network, places, result.start.place, result.steps, end)
    }
  }

  var steps = List<Step>(), at = end
  while @visits[at].previous != at {
    invariant every network: Network {
      if has_only_legal_moves(network, places) {
        @is_way_on(network, places, at, steps.reversed(), end)
      }
    }

    decreases (@visits[at].seconds, @visits[at].depth.steps)

    spec rest = steps.reversed()
    visit = @visits[at]
    steps.push(Step {
      road: visit.road,
      from: places[visit.previous].junction,
      to: places[at].junction,
    })

    prove every network: Network {
      if has_only_legal_moves(network, places) {
        @is_way_on(network, places, visit.previous, steps.reversed(), end)
      }
    } by {
      step_back(self, network, places, task, at, rest, end)
      prove steps.reversed() == [steps[steps.size - 1]] + rest
    }

    at = visit.previous
  }

  steps.reverse()
  start = Start { place: at, seconds: u32(@visits[at].seconds) }
  Found { start, steps, seconds: @visits[end].seconds }
}
