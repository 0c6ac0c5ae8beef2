// The A* search over an atlas. It spreads from both ends of a trip, until the two sides have met
// and neither can find a quicker way to meet.
//
// Both sides have to rank places by the same measure, or they couldn't tell when to stop. So a
// place's *lead* is how much nearer it seems to the start than to the goal. The forward side takes
// places in order of twice their time plus their lead, and the backward side less their lead. A
// route's two keys at any of its places then add up to twice its time.
part two_way_proof, two_way_bound

import bitset { BitSet }
import masks
import ./atlas { Atlas }
import ./bucket_queue { BucketQueue }
import ./marks {
  Marks, Side, are_no_later, backward, forward, is_open, seconds_in, total_falls, unreached,
}
import ./places { PlaceIndex }
import ./route { takes_at_most }
import ./rows {
  Row, add_goal, add_start, allow, is_cut_off, is_no_way_before, lower_bound, no_goal, no_start,
  row_size, takes_no_time, triangle,
}
import ./tiles {
  Edge, Tile, are_from, are_sound, arrives, extends, has_edge, is_read, is_sound_edge, leaves,
  row_at, row_of, tile_size,
}

// A place where a trip may join or leave the links, and the time between it and the trip's end.
pub data Gate { place: PlaceIndex, seconds: u32 }

// A search is for a way from a start to a goal that's quicker than `to_beat`.
pub data Task { starts: List<Gate>, goals: List<Gate>, to_beat: Int? }

// A side takes a handful of places whose keys are nearly the lowest, and does each stage of the
// work for all of them. It may then have to leave a place again, but it has few branches to guess,
// and waits for several places' memory at once. Where many routes tie, it follows a handful side by
// side.
const handful = 16
const keys_per_bucket = 16

// These two rows stand for whichever gate is the nearest, and count in `unit` seconds.
data Aim { start_row: Row = no_start, goal_row: Row = no_goal, unit: u32 = 1 }

// Working memory, which is kept from one search to the next.
pub type TwoWay {
  pub readonly task: Task? = none,  // None until a search has begun.
  pub readonly best: Int? = none,   // The time to beat, which falls as the sides meet.
  meeting: PlaceIndex? = none,
  aim: Aim = Aim {},
  marks: Marks,
  queues: [BucketQueue; 2] = [BucketQueue.new(), BucketQueue.new()],
  stood_at: List<u64>,  // A bit for each place.

  // The side whose turn it is, and the places that it has reached sooner but not yet queued.
  side: Side = forward,
  improved: List<PlaceIndex> = [],
  improved_count: Size = 0,
}

pub fn TwoWay.new(atlas: Atlas) -> TwoWay {
  claim result.task is none

  place_count = atlas.tiles.size * tile_size
  TwoWay { marks: Marks.new(place_count), stood_at: List.filled(place_count / 64, u64(0)) }
}

// Runs a search to its end. If this fails for want of a tile, ask for the same task again once
// that's been read, and it goes on where it left off.
pub fn TwoWay.run(edit self, atlas: Atlas, task: Task) {
  proved require @can_go_on(atlas.tiles)
  claim @can_go_on(atlas.tiles)
  claim if succeeds {
    @has_finished(atlas.tiles, task) and @unit() == atlas.contents.unit
  }

  claim terminates

  if @task != task or @aim.unit != atlas.contents.unit { @begin(atlas, task) }
  @finish(atlas, task)
}

fn TwoWay.begin(edit self, atlas: Atlas, task: Task) {
  claim if fails { identical(self, old self) }
  claim if succeeds {
    @task == task and @aim.unit == atlas.contents.unit and @is_set_for(atlas.tiles, task)
  }

  claim if succeeds { @is_sound(atlas.tiles) }

  @aim = Aim.of(atlas, task)
  @marks.clear()
  @stood_at.fill(0)
  (@task, @best, @meeting, @improved_count) = (task, task.to_beat, none, 0)
  @queues[forward].restart(0)
  @queues[backward].restart(0)
  if is_cut_off(@aim.start_row, @aim.goal_row) { return }
  @open_gates(atlas.tiles, forward, task.starts)
  @open_gates(atlas.tiles, backward, task.goals)
}

fn Aim.of(atlas: Atlas, task: Task) -> Aim {
  claim if succeeds {
    result.fits(atlas.tiles, task) and result.unit == atlas.contents.unit
  }

  for gate in task.starts { _ = atlas.tile_of(gate.place) }
  for gate in task.goals { _ = atlas.tile_of(gate.place) }

  var aim = Aim { unit: u32(atlas.contents.unit) }
  for gate in task.starts {
    add_start(edit aim.start_row, row_of(atlas.tiles, gate.place))
  }

  for gate in task.goals { add_goal(edit aim.goal_row, row_of(atlas.tiles, gate.place)) }
  aim
}

// The least time from a place to the other side's gates, and the bucket that the place goes in.
inline fn Aim.rank(self, side: Side, row: [u16], seconds: u32) -> (Int, Int) {
  require row.size == row_size
  claim result.0 == @ahead(side, row) and result.1 == @key(side, row, seconds)

  to_goal = lower_bound(row, @goal_row) * @unit
  from_start = lower_bound(@start_row, row) * @unit
  (ahead, behind) = if side == forward { (to_goal, from_start) } else { (from_start, to_goal) }
  (ahead, (2 * Int(seconds) + ahead - behind).floor_div(keys_per_bucket))
}

fn TwoWay.open_gates(edit self, tiles: [Tile], side: Side, gates: [Gate]) {
  proved require @is_sound(tiles), @improved_count == 0, @queues[side].count() == 0
  proved require every gate in gates { is_read(tiles, gate.place) }
  claim @is_sound(tiles) and @follows(old self) and @improved_count == 0
  claim identical(@queues[1 - side], (old @queues)[1 - side])
  claim every gate in gates { @marks.reach_within(side, gate.place, gate.seconds) }

  keys = gates.map(gate => @aim.rank(side, row_of(tiles, gate.place), gate.seconds).1)
  @queues[side].restart(keys.min() else return)
  @marks.make_room(gates.size)
  for gate in gates {
    invariant @is_sound(tiles) and @follows(old self) and @improved_count == 0

    _ = @marks.reach(side, gate.place, gate.seconds, gate.place, is_allowed: true)
    @queue(tiles, side, gate.place)
  }
}

// Counts a place as examined.
inline fn TwoWay.examine(edit self, place: PlaceIndex) {
  claim identical(self, TwoWay { ..old self, stood_at: @stood_at })

  @stood_at[place / 64] |= u64(1) << (place % 64)
}

// The number of crossings that the latest search has stood at, each at any of its places, along
// with those of `others`.
pub simd fn TwoWay.count_examined(edit self, atlas: Atlas, others: [PlaceIndex]) -> Int {
  claim identical(self, TwoWay { ..old self, stood_at: @stood_at })

  for place in others { @examine(place) }
  for k in 0..@stood_at.size {
    if @stood_at[k] == 0 { continue }
    var restricted = @stood_at[k] & atlas.tile_of(u32(64 * k)).restricted[k % (tile_size / 64)]
    while restricted != 0 {
      bit = masks.first_set_bit(restricted)
      @examine(atlas.own_place(u32(64 * k + bit)))
      @stood_at[k] ^= u64(1) << bit
      restricted = masks.clear_first_set_bit(restricted)
    }
  }

  @stood_at.sum(bits => Int(bits.count_ones()))
}

simd fn TwoWay.finish(edit self, atlas: Atlas, task: Task) {
  proved require @is_sound(atlas.tiles), @is_set_for(atlas.tiles, task)
  claim @is_sound(atlas.tiles) and @follows(old self)
  claim if succeeds { @can_stop() }
  claim terminates

  loop {
    // Each place that has been reached is accounted for, even if a missing tile ends the loop.
    invariant @is_sound(atlas.tiles) and @follows(old self)
    decreases (@marks.total(), @backlog())

    @queue_improved(atlas)
    if @queues[forward].size() == 0 or @queues[backward].size() == 0 { return }

    @take_turn(atlas.tiles)
    lowest = (@queues[forward].key + @queues[backward].key) * keys_per_bucket
    if @best is some(best) and lowest >= 2 * best { return }
    @leave_handful(atlas.tiles)
  }
}

// It's the turn of the side that has less to do.
inline fn TwoWay.take_turn(edit self, _tiles: [Tile]) {
  proved require @is_sound(_tiles), @improved_count == 0
  claim @is_sound(_tiles) and @follows(old self) and @improved_count == 0
  claim @has_more_at_key() and @backlog() == (old self).backlog() and identical(@marks, old @marks)

  @side = if @queues[backward].size() < @queues[forward].size() { backward } else { forward }
  @queues[@side].advance()
}

// An open place, with its time, and where its edges are in its tile.
data Departure { place: PlaceIndex = 0, seconds: u32 = 0, first_edge: u32 = 0, end_edge: u32 = 0 }

// Tries the edges of a handful of places from the queue. It's only given the tiles, so that it
// can't fail for want of one and lose those places. A queued place's own tile has been read.
inline fn TwoWay.leave_handful(edit self, tiles: [Tile]) {
  proved require @is_sound(tiles), @improved_count == 0, @has_more_at_key()
  claim @is_sound(tiles) and @follows(old self)

  // It reaches some place sooner than before, or else has less left to do.
  claim @marks.total() <= (old @marks).total()
  claim @marks.total() < (old @marks).total() or @backlog() < (old self).backlog()

  var departures = [Departure {}; handful]
  (count, edge_count) = @take_handful(tiles, edit departures)
  for departure in departures[..count] { @examine(departure.place) }
  if @improved.size < edge_count { @improved.grow_to(edge_count, 0) }
  @marks.make_room(edge_count)
  @improved_count = try_edges(tiles, @side, departures[..count], edit @marks, edit @improved)
  proof total_falls(@marks, old @marks, @side, @improved.first() else 0)
}

// Closes some open places, and returns how many, and how many edges they may have.
inline fn TwoWay.take_handful(
  edit self,
  tiles: [Tile],
  edit departures: [Departure; handful],
) -> (Size, Size) {
  proved require @is_sound(tiles), @improved_count == 0
  claim result.0 <= handful and @is_sound_but_for(tiles, departures[..result.0])
  claim @follows(old self) and @improved_count == 0
  claim if (old self).has_more_at_key() { @backlog() < (old self).backlog() }

  side = @side
  var count: Size = 0, edge_count: Size = 0
  while count < handful and @queues[side].has_more_at_key() {
    invariant count <= handful and @is_sound_but_for(tiles, departures[..count])
    invariant @backlog() < (old self).backlog() or (count == 0 and identical(self, old self))
    decreases @backlog()

    place = @queues[side].pop()
    mark = @marks.close(side, place)
    starts = tiles[place / tile_size].starts[place % tile_size..]
    departures[count] = Departure {
      place,
      seconds: seconds_in(mark),
      first_edge: starts[0],
      end_edge: starts[1],
    }

    edge_count += starts[1] - starts[0]
    count += Int(is_open(mark))
  }

  (count, edge_count)
}

// Returns how many places it has put in `improved`.
fn try_edges(
  tiles: [Tile],
  side: Side,
  departures: [Departure],
  edit marks: Marks,
  edit improved: [PlaceIndex],
) -> Size {
  proved require every departure in departures { departure.fits(tiles, marks, side) }
  claim only_improves(marks, old marks, side, improved, result)
  claim every departure in departures {
    has_tried(marks, tiles, side, departure.place, departure.seconds)
  }

  way = if side == forward { leaves } else { arrives }
  var count: Size = 0
  for departure in departures {
    invariant only_improves(marks, old marks, side, improved, count)

    spec before = marks
    tile = tiles[departure.place / tile_size]
    targets = tile.targets[departure.first_edge..departure.end_edge]
    seconds = tile.seconds[departure.first_edge..departure.end_edge]
    for i, target in targets {
      invariant only_improves(marks, old marks, side, improved, count)
      invariant are_no_later(marks, before)
      invariant every k in departure.first_edge..departure.first_edge + i {
        tile.targets[k] & way == 0
          or marks.reach_within(side, tile.targets[k] / 4, departure.seconds + tile.seconds[k])
      }

      total = departure.seconds + seconds[i]
      is_better = marks.reach(side, target / 4, total, departure.place, target & way != 0)
      improved[count] = target / 4
      count += Int(is_better)
    }
  }

  count
}

// Nothing is changed until every place's tile is known to have been read.
inline fn TwoWay.queue_improved(edit self, atlas: Atlas) {
  proved require @is_sound(atlas.tiles)
  claim @is_sound(atlas.tiles) and @follows(old self)
  claim if succeeds { @improved_count == 0 and @backlog() <= (old self).backlog() }
  claim identical(@marks, old @marks)

  for i in 0..@improved_count {
    invariant every k in 0..i { k < @improved.size and is_read(atlas.tiles, @improved[k]) }

    place = @improved[i]
    tile = atlas.tile_of(place)
    tile.rows.prefetch(place % tile_size * row_size)
    tile.rows.prefetch(place % tile_size * row_size + row_size - 1)
    tile.starts.prefetch(place % tile_size)
  }

  for i in 0..@improved_count {
    invariant @only_queues_more_than(old self) and @backlog() <= (old self).backlog() + i
    invariant every k in 0..i { @is_queued(atlas.tiles, @side, @improved[k]) }

    @queue(atlas.tiles, @side, @improved[i])
  }

  @improved_count = 0
}

// Notes any meeting at a place, and queues it unless it's too far out of the way to be of use.
inline fn TwoWay.queue(edit self, tiles: [Tile], side: Side, place: PlaceIndex) {
  proved require is_read(tiles, place)
  claim @only_queues_more_than(old self) and @is_queued(tiles, side, place)
  claim @backlog() <= (old self).backlog() + 1
  claim identical(@queues[1 - side], (old @queues)[1 - side])

  seconds = seconds_in(@marks.get(side, place))
  from_other_side = seconds_in(@marks.get(1 - side, place))
  if from_other_side != unreached and not is_no_slower(@best, Int(seconds) + from_other_side) {
    (@best, @meeting) = (Int(seconds) + from_other_side, place)
  }

  (ahead, key) = @aim.rank(side, row_of(tiles, place), seconds)
  if is_no_slower(@best, seconds + ahead) { return }

  @queues[side].push(key, place)
  tile = tiles[place / tile_size]
  tile.targets.prefetch(tile.starts[place % tile_size])
  tile.seconds.prefetch(tile.starts[place % tile_size])
}

inline fn is_no_slower(best: Int?, seconds: Int) -> Bool {
  claim result == takes_at_most(best, seconds)

  best is some(known) and known <= seconds
}

// The places of the quickest route from gate to gate, or none if nothing beat the task's time.
pub fn TwoWay.passage(self) -> List<PlaceIndex>? {
  meeting = try @meeting
  var places: List<PlaceIndex> = [meeting]
  @marks.add_way_back(forward, meeting, edit places)
  places.reverse()
  @marks.add_way_back(backward, meeting, edit places)
  places
}
