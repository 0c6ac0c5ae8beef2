// The A* search over an atlas. It spreads from both ends of a trip, until the two sides have met
// and neither can find a quicker way to meet.
//
// Both sides have to rank places by the same measure, or they couldn't tell when to stop. So a
// place's *lead* is how much nearer it seems to the start than to the goal. The forward side takes
// places in order of twice their time plus their lead, and the backward side less their lead. A
// route's two keys at any of its places then add up to twice its time.
import ./atlas { Atlas }
import ./bucket_queue { BucketQueue }
import ./landmarks { landmark_count }
import ./places { PlaceIndex }
import ./survey { Row, far }
import ./tiles { arrives, leaves, row_size, tile_size }

// A place where a trip may join or leave the links, and the time between it and the trip's end.
pub data Gate { place: PlaceIndex, seconds: u32 }

type Side = Int where 0 <= it <= 1

const forward: Side = 0
const backward: Side = 1
const unreached = u32.max_value()

// What each side has found. `previous` leads back to that side's gate, where it's the place itself.
data Mark {
  seconds: [u32; 2] = [unreached; 2],
  previous: [PlaceIndex; 2] = [0; 2],
  is_done: [Bool; 2] = [false; 2],
  is_examined: Bool = false,
}

// Marks are only made for the blocks of places that a search reaches, so they stay in the cache.
const block_size = 32

// Working memory, which is kept from one search to the next.
pub type TwoWay {
  block_starts: List<u32>,  // For each block, where it is in `marks`, or `unreached`.
  used_blocks: List<u32> = [],
  marks: List<Mark> = [],
  queues: [BucketQueue; 2] = [BucketQueue.new(), BucketQueue.new()],
  start_row: Row = [0; row_size],
  goal_row: Row = [0; row_size],
  best: Int = 0,
  meeting: PlaceIndex? = none,
  pub readonly examined: Size = 0,  // The crossings that the latest search has stood at.
}

pub fn TwoWay.new(atlas: Atlas) -> TwoWay {
  TwoWay { block_starts: List.filled(atlas.tiles.size * tile_size / block_size, unreached) }
}

// Begins a search for a route that's quicker than `to_beat`.
pub fn TwoWay.begin(edit self, atlas: Atlas, starts: [Gate], goals: [Gate], to_beat: Int?) {
  require starts.size > 0, goals.size > 0

  for block in @used_blocks { @block_starts[block] = unreached }
  @used_blocks.clear()
  @marks.clear()
  (@best, @meeting, @examined) = (to_beat else Int(unreached), none, 0)

  // These two rows stand for whichever gate is the nearest.
  (@start_row, @goal_row) = (row_of(atlas, starts[0].place), row_of(atlas, goals[0].place))
  for gate in starts { blend(edit @start_row, row_of(atlas, gate.place), forward) }
  for gate in goals { blend(edit @goal_row, row_of(atlas, gate.place), backward) }

  for queue in 0..2 { @queues[queue].restart(0) }
  if is_cut_off(@start_row, @goal_row) { return }
  @open_gates(atlas, forward, starts)
  @open_gates(atlas, backward, goals)
}

fn row_of(atlas: Atlas, place: PlaceIndex) -> Row {
  var row = [u16(0); row_size]
  row.copy_from(atlas.tile_of(place).rows.chunk(place % tile_size, row_size))
  row
}

fn blend(edit row: Row, other: Row, side: Side) {
  for k in 0..row_size {
    takes_less = (k < landmark_count) == (side == forward)
    row[k] = if takes_less { min(row[k], other[k]) } else { max(row[k], other[k]) }
  }
}

// With a route, the start would reach any landmark that the goal does, and so would a landmark that
// reaches the start reach the goal.
fn is_cut_off(start: Row, goal: Row) -> Bool {
  for k in 0..landmark_count {
    if start[k] == far and goal[k] < far { return true }
    if start[landmark_count + k] < far and goal[landmark_count + k] == far { return true }
  }

  false
}

// The least time that there can be between two rows' places, as in guide.stet.
inline fn lower_bound(start: [u16], end: [u16]) -> Int {
  require start.size == row_size, end.size == row_size

  var bound: u16 = 0
  for k in 0..landmark_count {
    by_time_to = start[k].saturating_sub(end[k])
    by_time_from = end[landmark_count + k].saturating_sub(start[landmark_count + k])
    bound = max(bound, max(by_time_to, by_time_from))
  }

  bound
}

// The least time from a place to the other side's gates, and the least from its own side's.
inline fn TwoWay.bounds(self, atlas: Atlas, side: Side, place: PlaceIndex) -> (Int, Int) {
  row = atlas.tiles[place / tile_size].rows.chunk(place % tile_size, row_size)
  to_goal = lower_bound(row, @goal_row) * atlas.contents.unit
  from_start = lower_bound(@start_row, row) * atlas.contents.unit
  if side == forward { (to_goal, from_start) } else { (from_start, to_goal) }
}

fn TwoWay.open_gates(edit self, atlas: Atlas, side: Side, gates: [Gate]) {
  keys = gates.map(gate => {
    (ahead, behind) = @bounds(atlas, side, gate.place)
    2 * Int(gate.seconds) + ahead - behind
  })

  @queues[side].restart(keys.min() else panic("there's a gate"))
  for i, gate in gates {
    at = @mark_for(atlas, gate.place)
    if gate.seconds < @marks[at].seconds[side] {
      @reach(side, at, gate.place, gate.seconds, gate.place)
      @queues[side].push(keys[i], gate.place)
    }
  }
}

// Where a place's mark is. Once a place has one, its tile has been read.
inline fn TwoWay.mark_for(edit self, atlas: Atlas, place: PlaceIndex) -> Int {
  if @block_starts[place / block_size] == unreached { @add_block(atlas, place) }
  @mark_of(place)
}

inline fn TwoWay.mark_of(self, place: PlaceIndex) -> Int {
  Int(@block_starts[place / block_size]) + place % block_size
}

fn TwoWay.add_block(edit self, atlas: Atlas, place: PlaceIndex) {
  _ = atlas.tile_of(place)
  @block_starts[place / block_size] = u32(@marks.size)
  @used_blocks.push(place / block_size)
  @marks.grow_by(block_size, Mark {})
}

inline fn TwoWay.reach(
  edit self,
  side: Side,
  at: Int,
  place: PlaceIndex,
  seconds: u32,
  previous: PlaceIndex,
) {
  edit mark = @marks[at]
  (mark.seconds[side], mark.previous[side]) = (seconds, previous)
  total = Int(seconds) + mark.seconds[1 - side]
  if total < @best { (@best, @meeting) = (total, place) }
}

// Counts a place's crossing, unless it's been counted.
pub inline fn TwoWay.examine(edit self, atlas: Atlas, place: PlaceIndex) {
  at = @mark_for(atlas, place - atlas.tile_of(place).offsets[place % tile_size])
  @examined += Int(not @marks[at].is_examined)
  @marks[at].is_examined = true
}

// Runs the search to its end. If it fails for want of a tile, call it again once that's been read.
pub simd fn TwoWay.finish(edit self, atlas: Atlas) {
  while @queues[forward].size > 0 and @queues[backward].size > 0 {
    side = if @queues[backward].size < @queues[forward].size { backward } else { forward }
    @queues[side].advance()
    if @queues[forward].key + @queues[backward].key >= 2 * @best { return }

    place = @queues[side].pop()
    if @marks[@mark_of(place)].is_done[side] { continue }
    @leave(atlas, side, place) catch unread {
      @queues[side].push(@queues[side].key, place)
      fail unread
    }
  }
}

// Tries each edge of a place. Doing so twice does no harm.
inline fn TwoWay.leave(edit self, atlas: Atlas, side: Side, place: PlaceIndex) {
  @examine(atlas, place)
  tile = atlas.tiles[place / tile_size]
  way = if side == forward { leaves } else { arrives }
  so_far = @marks[@mark_of(place)].seconds[side]
  for i in tile.starts[place % tile_size]..tile.starts[place % tile_size + 1] {
    (next, seconds) = (tile.targets[i] / 4, so_far + tile.seconds[i])
    at = @mark_for(atlas, next)
    if (tile.targets[i] & way == 0) | (seconds >= @marks[at].seconds[side]) { continue }

    (ahead, behind) = @bounds(atlas, side, next)
    if seconds + ahead >= @best { continue }
    @reach(side, at, next, seconds, place)
    @queues[side].push(2 * Int(seconds) + ahead - behind, next)
  }

  @marks[@mark_of(place)].is_done[side] = true
}

// The places of the quickest route from gate to gate, and its time with the gates' own.
pub data Passage { places: List<PlaceIndex>, seconds: Int }

// Returns none if nothing was quicker than the time to beat.
pub fn TwoWay.passage(self) -> Passage? {
  meeting = try @meeting
  var places: List<PlaceIndex> = [meeting]
  @add_way_back(edit places, forward, meeting)
  places.reverse()
  @add_way_back(edit places, backward, meeting)
  Passage { places, seconds: @best }
}

fn TwoWay.add_way_back(self, edit places: List<PlaceIndex>, side: Side, meeting: PlaceIndex) {
  var at = meeting
  while @marks[@mark_of(at)].previous[side] != at {
    at = @marks[@mark_of(at)].previous[side]
    places.push(at)
  }
}
