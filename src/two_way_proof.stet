// What's true of a search from both ends as it runs. None of this is compiled.
//
// Each place that a side has reached is open or closed. A closed one's edges have all been tried.
// An open one is about to be queued, or is in the queue, or is too far out of the way to be of use.
// And the best time is no slower than any place at which the two sides have met.
part of two_way

pub spec fn TwoWay.unit(self) -> u32 { @aim.unit }

spec fn Aim.ahead(self, side: Side, row: [u16]) -> Int {
  opaque
  if row.size != row_size { return 0 }
  if side == forward {
    lower_bound(row, @goal_row) * @unit
  } else {
    lower_bound(@start_row, row) * @unit
  }
}

spec fn Aim.key(self, side: Side, row: [u16], seconds: Int) -> Int {
  opaque
  (2 * seconds + @ahead(side, row) - @ahead(1 - side, row)).floor_div(keys_per_bucket)
}

spec fn Aim.fits(self, tiles: [Tile], task: Task) -> Bool {
  (every gate in task.starts {
    is_read(tiles, gate.place) and is_no_way_before(@start_row, row_at(tiles, gate.place))
  })
    and every gate in task.goals {
      is_read(tiles, gate.place) and is_no_way_before(row_at(tiles, gate.place), @goal_row)
    }
}

// Each side has reached its own gates, unless the landmarks show that there's no way.
spec fn TwoWay.is_set_for(self, tiles: [Tile], task: Task) -> Bool {
  @aim.fits(tiles, task)
    and (if task.to_beat is some(seconds) { takes_at_most(@best, seconds) })
    and (is_cut_off(@aim.start_row, @aim.goal_row)
      or ((every gate in task.starts { @marks.reach_within(forward, gate.place, gate.seconds) })
        and every gate in task.goals { @marks.reach_within(backward, gate.place, gate.seconds) }))
}

spec fn has_tried(
  marks: Marks,
  tiles: [Tile],
  side: Side,
  place: PlaceIndex,
  seconds: Int,
) -> Bool {
  is_read(tiles, place) and every edge: Edge {
    if has_edge(tiles, place, if side == forward { leaves } else { arrives }, edge) {
      marks.reach_within(side, edge.other, seconds + edge.seconds)
    }
  }
}

spec fn TwoWay.is_waiting(self, tiles: [Tile], side: Side, place: PlaceIndex) -> Bool {
  (row, seconds) = (row_at(tiles, place), @marks.seconds(side, place))
  is_read(tiles, place)
    and (takes_at_most(@best, seconds + @aim.ahead(side, row)) or any key: Int {
      @queues[side].has(key, place) and key == @aim.key(side, row, seconds)
    })
}

spec fn TwoWay.has_noted(self, place: PlaceIndex) -> Bool {
  (there, back) = (@marks.seconds(forward, place), @marks.seconds(backward, place))
  there == unreached or back == unreached or takes_at_most(@best, there + back)
}

spec fn TwoWay.is_queued(self, tiles: [Tile], side: Side, place: PlaceIndex) -> Bool {
  @is_waiting(tiles, side, place) and @has_noted(place)
}

spec fn is_listed(places: [PlaceIndex], count: Int, place: PlaceIndex) -> Bool {
  any i in 0..min(count, places.size) { places[i] == place }
}

spec fn TwoWay.accounts_for(self, tiles: [Tile], side: Side, place: PlaceIndex) -> Bool {
  if @marks.seconds(side, place) == unreached { return true }
  if is_open(@marks.at(side, place)) {
    (side == @side and is_listed(@improved, @improved_count, place))
      or @is_waiting(tiles, side, place)
  } else {
    has_tried(@marks, tiles, side, place, @marks.seconds(side, place))
  }
}

spec fn TwoWay.is_sound(self, tiles: [Tile]) -> Bool {
  (every place: PlaceIndex {
    @has_noted(place) or is_listed(@improved, @improved_count, place)
  })
    and every side: Side {
      every place: PlaceIndex { @accounts_for(tiles, side, place) }
    }
}

spec fn Departure.fits(self, tiles: [Tile], marks: Marks, side: Side) -> Bool {
  tile = tiles.get(@place / tile_size) else return false
  tile.starts.get(@place % tile_size) == @first_edge
    and tile.starts.get(@place % tile_size + 1) == @end_edge
    and marks.seconds(side, @place) <= @seconds
}

// The departures have been closed, but their edges have yet to be tried.
spec fn TwoWay.is_sound_but_for(self, tiles: [Tile], departures: [Departure]) -> Bool {
  (every departure in departures { departure.fits(tiles, @marks, @side) })
    and (every place: PlaceIndex { @has_noted(place) })
    and every side: Side {
      every place: PlaceIndex {
        @accounts_for(tiles, side, place)
          or (side == @side
            and not is_open(@marks.at(side, place))
            and any departure in departures {
              departure.place == place and departure.seconds == @marks.seconds(side, place)
            })
      }
    }
}

// Each mark that has changed is one side's, is open at an earlier time, and has been listed.
spec fn only_improves(
  marks: Marks,
  earlier: Marks,
  side: Side,
  improved: [PlaceIndex],
  count: Int,
) -> Bool {
  (count == 0
      or (improved.first() is some(first)
        and marks.seconds(side, first) < earlier.seconds(side, first)))
    and every s: Side {
      every place: PlaceIndex {
        marks.at(s, place) == earlier.at(s, place)
          or (s == side
            and marks.seconds(s, place) < earlier.seconds(s, place)
            and is_open(marks.at(s, place))
            and is_listed(improved, count, place))
      }
    }
}

// It's the same search, further on.
spec fn TwoWay.follows(self, earlier: TwoWay) -> Bool {
  identical(@task, earlier.task)
    and identical(@aim, earlier.aim)
    and are_no_later(@marks, earlier.marks)
    and if earlier.best is some(seconds) { takes_at_most(@best, seconds) }
}

spec fn TwoWay.only_queues_more_than(self, earlier: TwoWay) -> Bool {
  identical(self, TwoWay { ..earlier, best: @best, meeting: @meeting, queues: @queues })
    and (if earlier.best is some(seconds) { takes_at_most(@best, seconds) })
    and every side: Side {
      every key: Int {
        every place: PlaceIndex {
          if earlier.queues[side].has(key, place) { @queues[side].has(key, place) }
        }
      }
    }
}

// The places that are in a queue, or are about to be.
spec fn TwoWay.backlog(self) -> Int {
  @queues[forward].count() + @queues[backward].count() + @improved_count
}

spec fn TwoWay.has_more_at_key(self) -> Bool { @queues[@side].has_more_at_key() }

// Nothing that's waiting on one side can meet anything on the other in less than the best time.
spec fn TwoWay.can_stop(self) -> Bool {
  @improved_count == 0
    and (@queues[forward].count() == 0
      or @queues[backward].count() == 0
      or (@best is some(best)
        and (@queues[forward].key + @queues[backward].key) * keys_per_bucket >= 2 * best))
}

// Any search that has begun is in a fit state to go on over these tiles.
pub spec fn TwoWay.can_go_on(self, tiles: [Tile]) -> Bool {
  if @task is some(task) { @is_set_for(tiles, task) and @is_sound(tiles) }
}

pub spec fn TwoWay.has_finished(self, tiles: [Tile], task: Task) -> Bool {
  @is_set_for(tiles, task) and @is_sound(tiles) and @can_stop()
}

pub proof fn goes_on_with_more(search: TwoWay, tiles: [Tile], more: [Tile]) {
  require search.can_go_on(tiles), extends(more, tiles)
  claim search.can_go_on(more)
}
