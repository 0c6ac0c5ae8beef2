// Why a search misses no quicker route. None of this is compiled.
//
// While it runs, each place that it has reached is either waiting in the queue or done, which
// means that all of its moves have been tried. When it stops, no waiting place can beat the answer,
// even by its estimate. Any other route runs through done places until it meets a waiting one, and
// from there the estimate is never too high.
part of search

spec fn Search.has_reached(self, at: Int) -> Bool {
  0 <= at < @visits.size and @visits[at].search_number == @number
}

spec fn Search.reaches_within(self, at: Int, seconds: Int) -> Bool {
  @has_reached(at) and @visits[at].seconds <= seconds
}

spec fn Search.reaches_starts(self, task: Task) -> Bool {
  every start in task.starts { @reaches_within(start.place, start.seconds) }
}

spec fn Search.is_waiting(self, at: Int) -> Bool {
  @has_reached(at) and any entry in @queue.items() {
    entry.place == at
      and entry.estimate == @visits[at].estimate
      and entry.total == @visits[at].seconds + entry.estimate
  }
}

spec fn Task.ends_at(self, places: [Place], at: Int) -> Bool {
  places.get(at)?.junction == @to and not any place in @passed { place == at }
}

// The search stops where the task ends, so such a place is never done.
spec fn Search.is_done(self, places: [Place], task: Task, at: Int) -> Bool {
  @has_reached(at)
    and at < places.size
    and not task.ends_at(places, at)
    and every move in places[at].moves {
      @reaches_within(move.to, @visits[at].seconds + move.seconds)
    }
}

spec fn Search.is_waiting_or_done(self, places: [Place], task: Task, at: Int) -> Bool {
  not @has_reached(at) or @is_waiting(at) or @is_done(places, task, at)
}

// The starts are reached, the queue is in order, and each saved estimate is the guide's.
spec fn Search.is_sound(self, places: [Place], task: Task, guide: Guide) -> Bool {
  @visits.size == places.size
    and @reaches_starts(task)
    and is_heap(@queue.items(), is_before)
    and every at in 0..places.size {
      if @has_reached(at) {
        @visits[at].estimate == guide.bound(places[at].junction, task.to)
      }
    }
}

// Each place that has been reached is a start, and is waiting.
spec fn Search.has_only_begun(self, places: [Place], task: Task, guide: Guide) -> Bool {
  @visits.size == places.size
    and is_heap(@queue.items(), is_before)
    and @queues_only_reached()
    and every at in 0..places.size {
      if @has_reached(at) {
        @is_waiting(at)
          and @visits[at].estimate == guide.bound(places[at].junction, task.to)
          and @visits[at].previous == at
          and @visits[at].depth.steps == 0
          and task.starts_at(at, @visits[at].seconds)
      }
    }
}

spec fn Task.starts_at(self, at: Int, seconds: Int) -> Bool {
  any start in @starts { start.place == at and start.seconds == seconds }
}

// Each reached place is done, or can't beat the answer. With no answer, they're all done.
pub spec fn Search.is_finished(
  self,
  places: [Place],
  task: Task,
  guide: Guide,
  answer: Int?,
) -> Bool {
  @visits.size == places.size and @reaches_starts(task) and every at in 0..places.size {
    not @has_reached(at)
      or @is_done(places, task, at)
      or (answer is some(seconds)
        and seconds <= @visits[at].seconds + guide.bound(places[at].junction, task.to))
  }
}

pub proof fn nothing_is_quicker(
  search: Search,
  network: Network,
  places: [Place],
  task: Task,
  guide: Guide,
  answer: Int?,
  start: Start,
) {
  require covers(network, places), guide.fits(network), task.passed.size == 0
  require search.is_finished(places, task, guide, answer), task.starts.has(start)
  claim every steps: List<Step> {
    if is_legal_from(network, places, start.place, task.to, steps) {
      answer is some(seconds) and seconds <= start.seconds + travel_time(network, steps)
    }
  } by {
    follow(search, network, places, task, guide, answer, start.place, steps)
  }
}

// Follows the rest of a legal route, from a place that the search has reached.
proof fn follow(
  search: Search,
  network: Network,
  places: [Place],
  task: Task,
  guide: Guide,
  answer: Int?,
  at: PlaceIndex,
  rest: [Step],
) {
  require covers(network, places), guide.fits(network), task.passed.size == 0
  require search.is_finished(places, task, guide, answer), search.has_reached(at)
  require is_legal(network, Trip { from: places[at].junction, to: task.to }, rest)
  require rest.size == 0 or may_take(network, places[at], rest[0])
  claim answer is some(seconds)
    and seconds <= search.visits[at].seconds + travel_time(network, rest)
  decreases rest.size

  remaining = Trip { from: places[at].junction, to: task.to }
  if search.is_done(places, task, at) {
    if places[at].moves.first_where(move => takes(network, places, move, rest[0])) is some(move) {
      follow(search, network, places, task, guide, answer, move.to, rest[1..])
    }
  } else {
    never_overestimates(guide, network, remaining, rest)
  }
}

// How many steps a visit is from the start. It orders the visits along roads that take no time.
spec data Depth { steps: Int }

spec fn Search.queues_only_reached(self) -> Bool {
  every entry in @queue.items() { @has_reached(entry.place) }
}

// Each visit but a start's comes by a move from an earlier one.
spec fn Search.leads_back(self, places: [Place], task: Task) -> Bool {
  @visits.size == places.size and every at in 0..places.size {
    if @has_reached(at) {
      @visits[at].seconds >= 0
        and @visits[at].depth.steps >= 0
        and if @visits[at].previous == at {
          task.starts_at(at, @visits[at].seconds)
        } else {
          @comes_by_a_move(places, at)
        }
    }
  }
}

spec fn Search.comes_by_a_move(self, places: [Place], at: Int) -> Bool {
  require 0 <= at < @visits.size, @visits.size == places.size

  visit = @visits[at]
  if not @has_reached(visit.previous) { return false }
  before = @visits[visit.previous]
  (before.seconds < visit.seconds or before.depth.steps < visit.depth.steps)
    and any move in places[visit.previous].moves {
      move.to == at and move.road == visit.road and before.seconds + move.seconds <= visit.seconds
    }
}

// The steps are a legal way on from one place to another, in the time between their visits.
spec fn Search.is_way_on(
  self,
  network: Network,
  places: [Place],
  from: Int,
  steps: [Step],
  end: Int,
) -> Bool {
  @visits.size == places.size
    and @has_reached(from)
    and @has_reached(end)
    and is_legal(network, Trip { from: places[from].junction, to: places[end].junction }, steps)
    and (steps.size == 0 or may_take(network, places[from], steps[0]))
    and @visits[from].seconds + travel_time(network, steps) <= @visits[end].seconds
}

proof fn step_back(
  search: Search,
  network: Network,
  places: [Place],
  task: Task,
  at: Int,
  rest: [Step],
  end: Int,
) {
  require has_only_legal_moves(network, places), search.leads_back(places, task)
  require search.is_way_on(network, places, at, rest, end), search.visits[at].previous != at
  claim search.is_way_on(
    network,
    places,
    search.visits[at].previous,
    [
      Step {
        road: search.visits[at].road,
        from: places[search.visits[at].previous].junction,
        to: places[at].junction,
      },
    ] + rest,
    end,
  )
}

// The search ends, since each place that it queues is new, or is reached sooner than before.
spec fn Search.count_unreached(self) -> Int {
  @visits.count(visit => visit.search_number != @number)
}

spec fn Search.total_seconds(self) -> Int { @visits.sum(visit => max(visit.seconds, 0)) }

spec fn Search.is_no_worse_than(self, earlier: Search) -> Bool {
  @count_unreached() < earlier.count_unreached()
    or (@count_unreached() == earlier.count_unreached()
      and (@total_seconds() < earlier.total_seconds()
        or (@total_seconds() == earlier.total_seconds() and @queue.size == earlier.queue.size)))
}
