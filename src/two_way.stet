// The A* search over an atlas. It spreads from both ends of a trip, until the two sides have met
// and neither can find a quicker way to meet.
//
// Both sides have to rank places by the same measure, or they couldn't tell when to stop. So a
// place's *lead* is how much nearer it seems to the start than to the goal. The forward side takes
// places in order of twice their time plus their lead, and the backward side less their lead. A
// route's two keys at any of its places then add up to twice its time.
import masks
import ./atlas { Atlas }
import ./bucket_queue { BucketQueue }
import ./places { PlaceIndex }
import ./rows { Row, add_goal, add_start, is_cut_off, lower_bound, row_size }
import ./marks { Marks, Side, backward, forward, is_open, previous_in, seconds_in, unreached }
import ./tiles { Tile, arrives, leaves, tile_size }

// A place where a trip may join or leave the links, and the time between it and the trip's end.
pub data Gate { place: PlaceIndex, seconds: u32 }

// A side takes a handful of places whose keys are nearly the lowest, and does each stage of the
// work for all of them. It may then have to leave a place again, but it has few branches to guess,
// and waits for several places' memory at once. Where many routes tie, it follows a handful side by
// side.
const handful = 16
const keys_per_bucket = 16

// Working memory, which is kept from one search to the next.
pub type TwoWay {
  marks: Marks,
  queues: [BucketQueue; 2] = [BucketQueue.new(), BucketQueue.new()],
  start_row: Row = [0; row_size],
  goal_row: Row = [0; row_size],
  best: Int = 0,
  meeting: PlaceIndex? = none,
  stood_at: List<u64>,  // A bit for each place.

  // The side whose turn it is, and the places that it has reached sooner but not yet queued.
  side: Side = forward,
  improved: List<PlaceIndex> = [],
  improved_count: Size = 0,
}

pub fn TwoWay.new(atlas: Atlas) -> TwoWay {
  place_count = atlas.tiles.size * tile_size
  TwoWay { marks: Marks.new(place_count), stood_at: List.filled(place_count / 64, u64(0)) }
}

// Begins a search for a route that's quicker than `to_beat`.
pub fn TwoWay.begin(edit self, atlas: Atlas, starts: [Gate], goals: [Gate], to_beat: Int?) {
  require starts.size > 0, goals.size > 0

  @marks.clear()
  @stood_at.fill(0)
  (@best, @meeting, @improved_count) = (to_beat else Int(unreached), none, 0)

  // These two rows stand for whichever gate is the nearest.
  (@start_row, @goal_row) = (row_of(atlas, starts[0].place), row_of(atlas, goals[0].place))
  for gate in starts { add_start(edit @start_row, row_of(atlas, gate.place)) }
  for gate in goals { add_goal(edit @goal_row, row_of(atlas, gate.place)) }

  for queue in 0..2 { @queues[queue].restart(0) }
  if is_cut_off(@start_row, @goal_row) { return }
  @open_gates(atlas, forward, starts)
  @open_gates(atlas, backward, goals)
}

fn row_of(atlas: Atlas, place: PlaceIndex) -> Row {
  var row = [u16(0); row_size]
  row.copy_from(atlas.tile_of(place).rows.chunk(place % tile_size, row_size))
  row
}

// The least time from a place to the other side's gates, and the least from its own side's.
inline fn TwoWay.bounds(self, atlas: Atlas, side: Side, place: PlaceIndex) -> (Int, Int) {
  row = atlas.tiles[place / tile_size].rows.chunk(place % tile_size, row_size)
  to_goal = lower_bound(row, @goal_row) * atlas.contents.unit
  from_start = lower_bound(@start_row, row) * atlas.contents.unit
  if side == forward { (to_goal, from_start) } else { (from_start, to_goal) }
}

fn bucket_for(seconds: Int, ahead: Int, behind: Int) -> Int {
  (2 * seconds + ahead - behind).floor_div(keys_per_bucket)
}

fn TwoWay.open_gates(edit self, atlas: Atlas, side: Side, gates: [Gate]) {
  buckets = gates.map(gate => {
    (ahead, behind) = @bounds(atlas, side, gate.place)
    bucket_for(gate.seconds, ahead, behind)
  })

  @queues[side].restart(buckets.min() else panic("there's a gate"))
  @make_room(gates.size)
  for i, gate in gates {
    _ = @marks.reach(side, gate.place, gate.seconds, gate.place, is_allowed: true)
    @note_meeting(gate.place)
    @queues[side].push(buckets[i], gate.place)
  }
}

// Makes sure that this many more places can be reached.
inline fn TwoWay.make_room(edit self, place_count: Size) {
  @marks.make_room(place_count)
  if @improved.size < place_count { @improved.grow_to(place_count, 0) }
}

inline fn TwoWay.note_meeting(edit self, place: PlaceIndex) {
  total = Int(seconds_in(@marks.get(forward, place))) + seconds_in(@marks.get(backward, place))
  if total < @best { (@best, @meeting) = (total, place) }
}

// Counts a place as examined.
pub inline fn TwoWay.examine(edit self, place: PlaceIndex) {
  @stood_at[place / 64] |= u64(1) << (place % 64)
}

// The number of crossings that the latest search has stood at, each at any of its places.
pub simd fn TwoWay.count_examined(edit self, atlas: Atlas) -> Int {
  for k in 0..@stood_at.size {
    if @stood_at[k] == 0 { continue }
    var restricted = @stood_at[k] & atlas.tile_of(u32(64 * k)).restricted[k % (tile_size / 64)]
    while restricted != 0 {
      bit = masks.first_set_bit(restricted)
      @examine(atlas.own_place(u32(64 * k + bit)))
      @stood_at[k] ^= u64(1) << bit
      restricted = masks.clear_first_set_bit(restricted)
    }
  }

  @stood_at.sum(bits => Int(bits.count_ones()))
}

// Runs the search to its end. If it fails for want of a tile, call it again once that's been read.
pub simd fn TwoWay.finish(edit self, atlas: Atlas) {
  loop {
    @queue_improved(atlas)
    if @queues[forward].size() == 0 or @queues[backward].size() == 0 { return }

    @side = if @queues[backward].size() < @queues[forward].size() { backward } else { forward }
    @queues[@side].advance()
    if (@queues[forward].key + @queues[backward].key) * keys_per_bucket >= 2 * @best { return }
    @leave_handful(atlas.tiles)
  }
}

// An open place, with its time, and where its edges are in its tile.
data Departure { place: PlaceIndex = 0, seconds: u32 = 0, first_edge: u32 = 0, end_edge: u32 = 0 }

// Tries the edges of a handful of places from the queue. It's only given the tiles, so that it
// can't fail for want of one and lose those places. A queued place's own tile has been read.
inline fn TwoWay.leave_handful(edit self, tiles: [Tile]) {
  side = @side
  var departures = [Departure {}; handful], count = 0, edge_count = 0
  while count < handful and @queues[side].has_more_at_key() {
    place = @queues[side].pop()
    mark = @marks.close(side, place)
    starts = tiles[place / tile_size].starts[place % tile_size..]
    departures[count] = Departure {
      place,
      seconds: seconds_in(mark),
      first_edge: starts[0],
      end_edge: starts[1],
    }

    edge_count += starts[1] - starts[0]
    count += Int(is_open(mark))
  }

  for departure in departures[..count] { @examine(departure.place) }
  @make_room(edge_count)
  @improved_count = try_edges(tiles, side, departures[..count], edit @marks, edit @improved)
}

// Returns how many places it has put in `improved`.
fn try_edges(
  tiles: [Tile],
  side: Side,
  departures: [Departure],
  edit marks: Marks,
  edit improved: [PlaceIndex],
) -> Size {
  way = if side == forward { leaves } else { arrives }
  var count = 0
  for departure in departures {
    tile = tiles[departure.place / tile_size]
    targets = tile.targets[departure.first_edge..departure.end_edge]
    seconds = tile.seconds[departure.first_edge..departure.end_edge]
    for i, target in targets {
      total = departure.seconds + seconds[i]
      is_better = marks.reach(side, target / 4, total, departure.place, target & way != 0)
      improved[count] = target / 4
      count += Int(is_better)
    }
  }

  count
}

// Nothing is changed until every place's tile is known to have been read.
inline fn TwoWay.queue_improved(edit self, atlas: Atlas) {
  side = @side
  for place in @improved[..@improved_count] {
    tile = atlas.tile_of(place)
    tile.rows.prefetch(place % tile_size * row_size)
    tile.rows.prefetch(place % tile_size * row_size + row_size - 1)
    tile.starts.prefetch(place % tile_size)
  }

  for i in 0..@improved_count {
    place = @improved[i]
    @note_meeting(place)
    seconds = Int(seconds_in(@marks.get(side, place)))
    (ahead, behind) = @bounds(atlas, side, place)
    if seconds + ahead >= @best { continue }

    @queues[side].push(bucket_for(seconds, ahead, behind), place)
    tile = atlas.tiles[place / tile_size]
    tile.targets.prefetch(tile.starts[place % tile_size])
    tile.seconds.prefetch(tile.starts[place % tile_size])
  }

  @improved_count = 0
}

// The places of the quickest route from gate to gate, and its time with the gates' own.
pub data Passage { places: List<PlaceIndex>, seconds: Int }

// Returns none if nothing was quicker than the time to beat.
pub fn TwoWay.passage(self) -> Passage? {
  meeting = try @meeting
  var places: List<PlaceIndex> = [meeting]
  @add_way_back(edit places, forward, meeting)
  places.reverse()
  @add_way_back(edit places, backward, meeting)
  Passage { places, seconds: @best }
}

fn TwoWay.add_way_back(self, edit places: List<PlaceIndex>, side: Side, meeting: PlaceIndex) {
  var at = meeting
  while previous_in(@marks.get(side, at)) != at {
    at = previous_in(@marks.get(side, at))
    places.push(at)
  }
}
