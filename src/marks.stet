// What each side of a search knows of each place. Marks are only made for the blocks of places that
// the search reaches, so they stay in the cache.
import ./places { PlaceIndex }

pub type Side = Int where 0 <= it <= 1

pub const forward: Side = 0
pub const backward: Side = 1
pub const unreached = u32.max_value()

// It's one number so that it can be replaced without a branch. The seconds are in the top half.
// Below them are `open_flag`, if the side has yet to go on from there, and the place before it,
// which at a gate is the place itself.
pub type Mark = u64

const no_mark: Mark = u64.max_value()
const open_flag: Mark = 1 << 31

pub fn seconds_in(mark: Mark) -> u32 { u32(mark >> 32) }
pub fn is_open(mark: Mark) -> Bool { mark & open_flag != 0 }
fn previous_in(mark: Mark) -> PlaceIndex { u32(mark % open_flag) }

inline fn open_mark(seconds: u32, previous: PlaceIndex) -> Mark {
  require previous < open_flag
  claim seconds_in(result) == seconds and is_open(result) and previous_in(result) == previous

  (u64(seconds) << 32) | open_flag | u64(previous)
}

inline fn closed_mark(mark: Mark) -> Mark {
  claim seconds_in(result) == seconds_in(mark) and not is_open(result)
  claim previous_in(result) == previous_in(mark)

  mark & ~open_flag
}

inline fn choose(takes_new: Bool, new: Mark, mark: Mark) -> Mark {
  claim result == if takes_new { new } else { mark }

  mark ^ ((mark ^ new) & (0 -% u64(takes_new)))
}

const block_size = 16
const marks_per_block = 2 * block_size

pub type Marks {
  block_starts: List<u32>,  // For each block, where it is in `marks`, or `unreached`.
  marks: List<Mark> = [],   // One for each side. Those from `used` on are blank.
  used: Size = 0,
  depths: ProofOnly<SpecMap<(Int, Int), Depth>> = proof_only(SpecMap<(Int, Int), Depth>()),
}
  claim @used % marks_per_block == 0, every at in @used..@marks.size { @marks[at] == no_mark }
  claim every start in @block_starts {
    start == unreached or (start % marks_per_block == 0 and start < @used)
  }
  claim every block in 0..@block_starts.size {
    every other in 0..block {
      @block_starts[block] == unreached or @block_starts[block] != @block_starts[other]
    }
  }
  claim every side: Side {
    every place: PlaceIndex { @comes_after_previous(side, place) }
  }

// How many places come before one. It orders the places along links that take no time.
spec data Depth { count: Int }

spec fn Marks.depth(self, side: Side, place: PlaceIndex) -> Int {
  max(@depths.get((side, place))?.count else 0, 0)
}

spec fn Marks.comes_after_previous(self, side: Side, place: PlaceIndex) -> Bool {
  (seconds, previous) = (@seconds(side, place), previous_in(@at(side, place)))
  seconds == unreached
    or previous == place
    or @seconds(side, previous) < seconds
    or (@seconds(side, previous) == seconds and @depth(side, previous) < @depth(side, place))
}

pub spec fn Marks.at(self, side: Side, place: PlaceIndex) -> Mark {
  opaque
  start = @block_starts.get(place / block_size) else return no_mark
  if start == unreached { return no_mark }
  @marks.get(start + 2 * (place % block_size) + side) else no_mark
}

pub spec fn Marks.seconds(self, side: Side, place: PlaceIndex) -> Int {
  seconds_in(@at(side, place))
}

pub spec fn Marks.reach_within(self, side: Side, place: PlaceIndex, seconds: Int) -> Bool {
  @seconds(side, place) != unreached and @seconds(side, place) <= seconds
}

// Every mark's seconds added up, which falls whenever one is improved.
pub spec fn Marks.total(self) -> Int {
  opaque

  claim result >= 0

  range_list(0, 1 << 32).sum(place => @both_seconds(place))
}

spec fn Marks.both_seconds(self, place: Int) -> Int {
  claim result >= 0

  if not 0 <= place < 1 << 32 { return 0 }
  @seconds(forward, u32(place)) + @seconds(backward, u32(place))
}

pub spec fn are_no_later(marks: Marks, earlier: Marks) -> Bool {
  every side: Side {
    every place: PlaceIndex { marks.seconds(side, place) <= earlier.seconds(side, place) }
  }
}

pub proof fn total_falls(marks: Marks, earlier: Marks, side: Side, place: PlaceIndex) {
  require are_no_later(marks, earlier)
  claim marks.total() + earlier.seconds(side, place) - marks.seconds(side, place) <= earlier.total()

  falls_up_to(marks, earlier, place, 1 << 32)
}

proof fn falls_up_to(marks: Marks, earlier: Marks, place: Int, end: Int) {
  spec gain = if place < end { earlier.both_seconds(place) - marks.both_seconds(place) } else { 0 }

  require are_no_later(marks, earlier), place >= 0, end >= 0

  claim range_list(0, end).sum(other => marks.both_seconds(other)) + gain
    <= range_list(0, end).sum(other => earlier.both_seconds(other))

  decreases end

  if end > 0 { falls_up_to(marks, earlier, place, end - 1) }
}

pub fn Marks.new(place_count: Size) -> Marks {
  Marks { block_starts: List.filled(place_count.ceil_div(block_size), unreached) }
}

pub fn Marks.clear(edit self) {
  claim every side: Side {
    every place: PlaceIndex { @seconds(side, place) == unreached }
  }

  @block_starts.fill(unreached)
  @marks[..@used].fill(no_mark)
  @used = 0
}

// Makes sure that this many more places can be reached.
pub inline fn Marks.make_room(edit self, place_count: Size) {
  claim every side: Side {
    every place: PlaceIndex { @at(side, place) == (old self).at(side, place) }
  }

  needed = min(@used + place_count * marks_per_block, @block_starts.size * marks_per_block)
  if @marks.size < needed { @marks.grow_to(needed, no_mark) }
}

pub inline fn Marks.get(self, side: Side, place: PlaceIndex) -> Mark {
  claim result == @at(side, place)

  start = @block_starts[place / block_size]
  if start == unreached { no_mark } else { @marks[Int(start) + 2 * (place % block_size) + side] }
}

// Where a place's marks are. Its block is given the next blank ones if it has none.
inline fn Marks.position(edit self, place: PlaceIndex) -> Int {
  claim @block_starts.get(place / block_size) is some(start)
    and start != unreached
    and result == start + 2 * (place % block_size)
  claim every side: Side {
    every other: PlaceIndex { @at(side, other) == (old self).at(side, other) }
  }

  edit start = @block_starts[place / block_size]
  if start == unreached {
    start = u32(@used)
    @used += marks_per_block
  }

  Int(start) + 2 * (place % block_size)
}

// Opens the place again, and returns true, if this way there is allowed and is the quickest so far.
pub inline fn Marks.reach(
  edit self,
  side: Side,
  place: PlaceIndex,
  seconds: u32,
  previous: PlaceIndex,
  is_allowed: Bool,
) -> Bool {
  proved require previous == place or @seconds(side, previous) <= seconds
  claim result == (is_allowed and seconds < (old self).seconds(side, place))
  claim if is_allowed { @reach_within(side, place, seconds) }
  claim if result {
    @seconds(side, place) == seconds and is_open(@at(side, place))
  }

  claim every s: Side {
    every other: PlaceIndex {
      (result and s == side and other == place) or @at(s, other) == (old self).at(s, other)
    }
  }

  if seconds == unreached { panic("an atlas's roads take far less time in all") }
  at = @position(place) + side
  is_better = is_allowed & (seconds < seconds_in(@marks[at]))
  spec depth = Depth { count: @depth(side, previous) + 1 }
  @depths = proof_only(if is_better { @depths.with_entry((side, place), depth) } else { @depths })
  @marks[at] = choose(is_better, open_mark(seconds, previous), @marks[at])
  is_better
}

// Returns the mark as it was.
pub inline fn Marks.close(edit self, side: Side, place: PlaceIndex) -> Mark {
  claim result == (old self).at(side, place)
  claim @seconds(side, place) == seconds_in(result) and not is_open(@at(side, place))
  claim every s: Side {
    every other: PlaceIndex {
      (s == side and other == place) or @at(s, other) == (old self).at(s, other)
    }
  }

  at = @position(place) + side
  mark = @marks[at]
  @marks[at] = closed_mark(mark)
  mark
}

// Adds the places before this one, back to the gate that the side came from.
pub fn Marks.add_way_back(self, side: Side, place: PlaceIndex, edit places: List<PlaceIndex>) {
  claim terminates

  var at = place
  loop {
    decreases (@seconds(side, at), @depth(side, at))

    mark = @get(side, at)
    if seconds_in(mark) == unreached { panic("the side has been this way") }
    if previous_in(mark) == at { return }
    at = previous_in(mark)
    places.push(at)
  }
}
