// Picks landmarks among a skeleton's crossings, and measures the travel times between them and
// every crossing. As in landmarks.stet, every road counts as open and every turn as allowed.
import graph
import parallel
import ./groups { Groups }
import ./landmarks { landmark_count }
import ./rows { Row, far }
import ./skeleton { CrossingIndex, LinkEnd, Skeleton }

// Every crossing's time to one landmark, or from it.
type Column = List<u16>

// Times are counted in units of `unit` seconds, with each link's rounded down, which can only lower
// an estimate. The unit is 1 unless some time is over about 16 hours.
pub type Survey {
  pub readonly unit: Int,
  pub readonly chosen: List<CrossingIndex> = [],
  inward: List<Column> = [],
  outward: List<Column> = [],
}

pub fn Survey.rows(self, start: Int, end: Int) -> List<Row> {
  var rows = List.filled(end - start, [u16(0); 2 * landmark_count])
  for k in 0..@chosen.size {
    (to, from) = (@inward[k][start..end], @outward[k][start..end])
    for i, edit row in rows { (row[k], row[landmark_count + k]) = (to[i], from[i]) }
  }

  rows
}

// Some time is more than a Row can hold.
type TooFar {}

// How many units of a valley's depth are counted. At first that's as many as a depth can hold. If
// some time is then too long for a Row, the valleys are flattened before the unit is made larger.
const no_depth_limit = u16.max_value()
const flattened_depth: u16 = 8000

pub fn Survey.of(skeleton: Skeleton, ends: Groups<LinkEnd>) -> Survey {
  ways_out = skeleton.ways_out_of_valleys(ends)
  var unit = 1, depth_limit = no_depth_limit
  loop {
    streets = Streets.of(skeleton, ends, link_units(skeleton, ways_out, unit, depth_limit))
    return measure(streets, unit) catch TooFar(_) {
      // A valley's true depth helps the trips that end in it, but isn't worth a coarser unit.
      if depth_limit == no_depth_limit and not ways_out.is_empty() {
        depth_limit = flattened_depth
      } else {
        unit *= 2
      }

      continue
    }
  }
}

// Landmarks are picked from a sample of the main part's crossings.
const most_candidates = 8192

// Each landmark is as far as can be from the earlier ones. They're measured two at a time, to keep
// four cores busy, so the second's distance from the first is only estimated.
fn measure(streets: Streets, unit: Int) -> Survey {
  var survey = Survey { unit }
  if streets.crossing_count == 0 { return survey }

  part = survey.begin_in_main_part(streets)
  step = part.size.ceil_div(most_candidates)
  candidates = List.filled_by(part.size / step, i => part[i * step])
  var rows = List.filled(candidates.size, [u16(0); 2 * landmark_count])
  var gaps = List.filled(candidates.size, Int.max_value())
  while survey.chosen.size < landmark_count {
    for k in survey.chosen.size - 2..survey.chosen.size {
      for i, crossing in candidates {
        (to, from) = (survey.inward[k][crossing], survey.outward[k][crossing])
        (rows[i][k], rows[i][landmark_count + k]) = (to, from)
        gaps[i] = min(gaps[i], Int(to) + from)
      }
    }

    first = farthest(gaps)
    second = farthest(List.filled_by(gaps.size, i => min(gaps[i], 2 * apart(rows[i], rows[first]))))
    survey.add_landmarks(streets, [candidates[first], candidates[second]])
  }

  survey
}

fn farthest(gaps: [Int]) -> Int {
  gaps.find_max_by(gap => gap) else panic("there's a candidate")
}

// About the least time that there can be between two crossings.
simd fn apart(a: Row, b: Row) -> Int {
  var most: u16 = 0
  for k in 0..2 * landmark_count { most = max(most, max(a[k], b[k]) - min(a[k], b[k])) }
  most
}

// Adds the first two landmarks, and returns the largest group of crossings that can all be reached
// from each other. Nearly any two are in it, and measuring them shows whether they are.
fn Survey.begin_in_main_part(edit self, streets: Streets) -> List<CrossingIndex> {
  @add_landmarks(streets, [0, u32(streets.crossing_count / 2)])
  var part = List<CrossingIndex>()
  for crossing in 0..streets.crossing_count {
    if @inward[0][crossing] < far and @outward[0][crossing] < far { part.push(u32(crossing)) }
  }

  if 2 * part.size > streets.crossing_count and part.has(@chosen[1]) { return part }

  part = streets.largest_part()
  self = Survey { unit: @unit }
  @add_landmarks(streets, [part[0], part[part.size / 2]])
  part
}

fn Survey.add_landmarks(edit self, streets: Streets, crossings: [CrossingIndex]) {
  columns = parallel.filled_by(2 * crossings.size, job => {
    streets.times_around(crossings[job / 2], if job % 2 == 0 { inward } else { outward })
  })

  @chosen.extend(crossings)
  for job, column in take columns {
    if job % 2 == 0 { @inward.push(column) } else { @outward.push(column) }
  }
}

type Direction = Int where 0 <= it <= 1

const inward: Direction = 0
const outward: Direction = 1

// A longer link counts as this many units, which can only lower an estimate. So one absurd road
// doesn't coarsen every time.
const longest_link = 8000

// What each link counts as. Those that are deeper into a valley than the limit count as nothing.
fn link_units(skeleton: Skeleton, ways_out: [LinkEnd], unit: Int, depth_limit: u16) -> List<u16> {
  var units = skeleton.links.map(link => u16(min(link.seconds / unit, longest_link)))
  var depths = List.filled(skeleton.crossings.size, u16(0))
  for end in ways_out {
    outer_depth = depths[skeleton.crossing_at(end ^ 1)]
    units[end / 2] = min(units[end / 2], depth_limit - outer_depth)
    depths[skeleton.crossing_at(end)] = outer_depth + units[end / 2]
  }

  units
}

// Four of a crossing's links, so that a search needn't ask how many there are. Each has its units
// in each Direction, or `far` if it can't be driven that way.
data Fork { others: [u32; 4] = [0; 4], units: [[u16; 4]; 2] = [[far; 4]; 2] }

// Each crossing's Fork comes at its own position. If it has more links, its last leads in no time
// to another Fork, after all of those.
type Streets { crossing_count: Size, forks: List<Fork> }

fn Streets.of(skeleton: Skeleton, ends: Groups<LinkEnd>, units: [u16]) -> Streets {
  var crowded = List<CrossingIndex>(), extra_count = 0
  for crossing in 0..ends.count() {
    link_count = ends.group(crossing).size
    if link_count > 4 {
      crowded.push(u32(crossing))
      extra_count += (link_count - 2) / 3
    }
  }

  var forks = parallel.filled_by(ends.count() + extra_count, crossing => {
    if crossing < ends.count() { Fork.of(skeleton, ends.group(crossing), units) } else { Fork {} }
  })

  var next = ends.count()
  for crossing in crowded {
    var at = Int(crossing), rest = ends.group(crossing)
    while rest.size > 4 {
      rest = rest[3..]
      (forks[at].others[3], forks[at].units[inward][3], forks[at].units[outward][3]) =
        (u32(next), 0, 0)
      forks[next] = Fork.of(skeleton, rest, units)
      (at, next) = (next, next + 1)
    }
  }

  Streets { crossing_count: ends.count(), forks }
}

fn Fork.of(skeleton: Skeleton, ends: [LinkEnd], units: [u16]) -> Fork {
  var fork = Fork {}
  for k, end in ends.first_items(4) {
    fork.others[k] = skeleton.crossing_at(end ^ 1)
    fork.units[inward][k] = if skeleton.can_leave(end ^ 1) { units[end / 2] } else { far }
    fork.units[outward][k] = if skeleton.can_leave(end) { units[end / 2] } else { far }
  }

  fork
}

fn Streets.largest_part(self) -> List<CrossingIndex> {
  successors = graph.Graph.of(@forks, (edit successors, fork) => {
    for k in 0..4 {
      if fork.units[outward][k] != far { successors.add(fork.others[k]) }
    }
  })

  parts = successors.strongly_connected_components()
    .to_lists()
    .map(part => part.filter(fork => fork < @crossing_count))
  largest = parts.max_by(part => part.size) else panic("there's a crossing")
  largest.map(crossing => u32(crossing))
}

// A Fork, and the time that it was reached in.
data Waypoint { fork: u32, time: u32 }

// A search takes all the waypoints within a few units at once, in any order. It may then have to
// leave a Fork again, but it has almost no branches to guess, and can fetch each Fork well ahead.
const bucket_width = 8
const bucket_count = 1024

expect bucket_width * (bucket_count - 1) > longest_link

// Every crossing's time to or from `center`, by Dijkstra's search.
fn Streets.times_around(self, center: CrossingIndex, direction: Direction) -> Column {
  var times = List.filled(@forks.size, far), buckets = List.filled(bucket_count, List<Waypoint>())
  var improved = List<Waypoint>(), current = 0, waiting = 1
  times[center] = 0
  buckets[0].push(Waypoint { fork: center, time: 0 })
  while waiting > 0 {
    while buckets[current % bucket_count].is_empty() { current += 1 }
    if (current + 1) * bucket_width + longest_link > far { fail TooFar {} }

    edit bucket = buckets[current % bucket_count]
    improved.grow_to(4 * bucket.size, Waypoint { fork: 0, time: 0 })
    improved_count = leave_forks(@forks, direction, edit bucket, edit times, edit improved)
    waiting += improved_count - bucket.size
    bucket.clear()
    for waypoint in improved[..improved_count] {
      @forks.prefetch(waypoint.fork)
      buckets[waypoint.time / bucket_width % bucket_count].push(waypoint)
    }
  }

  times.truncate(@crossing_count)
  times
}

// Goes on from each waypoint that hasn't been bettered. Returns how many it has put in `improved`.
fn leave_forks(
  forks: [Fork],
  direction: Direction,
  edit waypoints: [Waypoint],
  edit times: [u16],
  edit improved: [Waypoint],
) -> Size {
  var live_count = 0, improved_count = 0
  for i in 0..waypoints.size {
    waypoint = waypoints[i]
    waypoints[live_count] = waypoint
    live_count += Int(times[waypoint.fork] == waypoint.time)
  }

  for waypoint in waypoints[..live_count] {
    fork = forks[waypoint.fork]
    for k in 0..4 {
      (other, time) = (fork.others[k], waypoint.time + fork.units[direction][k])
      known = u32(times[other])
      times[other] = u16(min(known, time))
      improved[improved_count] = Waypoint { fork: other, time }
      improved_count += Int(time < known)
    }
  }

  improved_count
}
