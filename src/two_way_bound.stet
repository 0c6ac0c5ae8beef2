// Why a finished search from both ends has missed no quicker way. None of this is compiled.
//
// Follow any way from a start gate. The driver is always too late to beat the best time: that's so
// at the gate, each edge keeps it so, and at a goal gate it means that the way is no quicker.
part of two_way

// The search has finished over some of the saved tiles. It needn't have read them all.
pub spec data Finished {
  search: TwoWay,
  task: Task,
  read: List<Tile>,
  saved: List<Tile>,
  closed: BitSet,
}

pub spec fn Finished.holds(self) -> Bool {
  opaque
  @search.has_finished(@read, @task)
    and are_from(@read, @saved, @closed)
    and are_sound(@saved, @search.unit())
}

// A driver who's at the place after this long can't beat the best time. Either the forward side was
// there as early, or the landmarks show it, or the backward side does.
pub spec fn Finished.is_too_late(self, place: PlaceIndex, seconds: Int) -> Bool {
  opaque
  (aim, row) = (@search.aim, row_at(@saved, place))
  if is_cut_off(aim.start_row, aim.goal_row) { return is_cut_off(row, aim.goal_row) }
  seconds >= aim.ahead(backward, row)
    and (@search.marks.reach_within(forward, place, seconds)
      or takes_at_most(@search.best, seconds + aim.ahead(forward, row))
      or @is_past_forward_side(place, seconds))
}

// The driver can gain nothing by what the backward side has found, or by what it has yet to.
spec fn Finished.is_past_forward_side(self, place: PlaceIndex, seconds: Int) -> Bool {
  (aim, row, queue) = (@search.aim, row_at(@saved, place), @search.queues[backward])
  back = @search.marks.seconds(backward, place)
  key = 2 * seconds + aim.ahead(forward, row) - aim.ahead(backward, row)
  (back == unreached or takes_at_most(@search.best, seconds + back))
    and (queue.count() == 0
      or (@search.best is some(best) and key + queue.key * keys_per_bucket >= 2 * best))
}

// What a side's having reached a place comes to, once the search has finished.
proof fn reached_place(run: Finished, side: Side, place: PlaceIndex) {
  spec search = run.search
  spec row = row_at(run.saved, place)
  spec seconds = search.marks.seconds(side, place)
  spec key = 2 * seconds + search.aim.ahead(side, row) - search.aim.ahead(1 - side, row)

  require run.holds(), seconds != unreached

  claim search.has_noted(place)
  claim has_tried(search.marks, run.read, side, place, seconds)
    or takes_at_most(search.best, seconds + search.aim.ahead(side, row))
    or (search.queues[side].count() > 0 and key >= search.queues[side].key * keys_per_bucket)

  prove search.accounts_for(run.read, side, place)
  read_place(run, place)
}

proof fn read_place(run: Finished, place: PlaceIndex) {
  require run.holds(), is_read(run.read, place)
  claim identical(row_at(run.read, place), row_at(run.saved, place))
}

proof fn tried_edge(run: Finished, side: Side, place: PlaceIndex, seconds: Int, edge: Edge) {
  spec way = if side == forward { leaves } else { arrives }

  require run.holds(), has_tried(run.search.marks, run.read, side, place, seconds)
  require has_edge(run.saved, place, way, edge), not run.closed.has(edge.link)

  claim run.search.marks.reach_within(side, edge.other, seconds + edge.seconds)
}

// Along a way that the rows allow, the estimates change by no more than its time.
proof fn estimates_follow(aim: Aim, from: [u16], to: [u16], seconds: Int) {
  require allow(from, to, aim.unit, seconds)
  claim aim.ahead(forward, from) <= seconds + aim.ahead(forward, to)
  claim aim.ahead(backward, to) <= aim.ahead(backward, from) + seconds
  claim if is_cut_off(from, aim.goal_row) { is_cut_off(to, aim.goal_row) }
  claim if is_cut_off(aim.start_row, to) { is_cut_off(aim.start_row, from) }

  // Each estimate is no more than going by way of the other row.
  triangle(from, to, aim.goal_row, aim.unit)

  // The same, from the start.
  triangle(aim.start_row, from, to, aim.unit)
}

pub proof fn too_late_at_start(run: Finished, gate: Gate) {
  require run.holds(), run.task.starts.has(gate)
  claim run.is_too_late(gate.place, gate.seconds)

  // The start's row stands for every gate, so no time is estimated between it and this one.
  takes_no_time(run.search.aim.start_row, row_at(run.saved, gate.place), run.search.aim.unit)
}

pub proof fn too_late_along_edge(run: Finished, place: PlaceIndex, seconds: Int, edge: Edge) {
  require run.holds(), run.is_too_late(place, seconds)
  require has_edge(run.saved, place, leaves, edge), not run.closed.has(edge.link)
  claim run.is_too_late(edge.other, seconds + edge.seconds)

  spec search = run.search
  spec row = row_at(run.saved, place)
  estimates_follow(search.aim, row, row_at(run.saved, edge.other), edge.seconds)
  if not is_cut_off(search.aim.start_row, search.aim.goal_row) {
    spec there = search.marks.seconds(forward, place)
    if search.marks.reach_within(forward, place, seconds) {
      reached_place(run, forward, place)
      if has_tried(search.marks, run.read, forward, place, there) {
        tried_edge(run, forward, place, there, edge)
      } else {
        // The place was too far out of the way, or was still waiting when the search could stop.
        prove takes_at_most(search.best, seconds + search.aim.ahead(forward, row))
          or run.is_past_forward_side(place, seconds)
      }
    }

    if run.is_past_forward_side(place, seconds) { still_past(run, place, seconds, edge) }
  }
}

proof fn still_past(run: Finished, place: PlaceIndex, seconds: Int, edge: Edge) {
  require run.holds(), run.is_past_forward_side(place, seconds)
  require seconds >= run.search.aim.ahead(backward, row_at(run.saved, place))
  require has_edge(run.saved, place, leaves, edge), not run.closed.has(edge.link)
  claim run.is_past_forward_side(edge.other, seconds + edge.seconds)

  spec search = run.search
  spec back = search.marks.seconds(backward, edge.other)
  prove is_sound_edge(run.saved, search.unit(), place, edge)
  estimates_follow(
    search.aim,
    row_at(run.saved, place),
    row_at(run.saved, edge.other),
    edge.seconds,
  )
  if back != unreached { reached_place(run, backward, edge.other) }
}

pub proof fn too_late_at_goal(run: Finished, gate: Gate, seconds: Int) {
  require run.holds(), run.task.goals.has(gate), run.is_too_late(gate.place, seconds)
  claim takes_at_most(run.search.best, seconds + gate.seconds)
}
