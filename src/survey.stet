// Picks landmarks among a skeleton's crossings, and measures the travel times between them and
// every crossing. As in landmarks.stet, every road counts as open and every turn as allowed.
import graph
import parallel
import ./bucket_queue { BucketQueue }
import ./groups { Groups }
import ./landmarks { landmark_count }
import ./skeleton { CrossingIndex, LinkEnd, Skeleton }

// Stands for "no route". Every real time is less.
pub const far = u16.max_value()

// One crossing's times to each landmark, and then from each.
pub type Row = [u16; 2 * landmark_count]

// Every crossing's time to one landmark, or from it.
type Column = List<u16>

// Times are counted in units of `unit` seconds, with each link's rounded down, which can only lower
// an estimate. The unit is 1 unless some time is over 18 hours.
pub type Survey {
  pub readonly unit: Int,
  pub readonly chosen: List<CrossingIndex> = [],
  inward: List<Column> = [],
  outward: List<Column> = [],
}

pub fn Survey.rows(self, start: Int, end: Int) -> List<Row> {
  var rows = List.filled(end - start, [u16(0); 2 * landmark_count])
  for k in 0..@chosen.size {
    (inward, outward) = (@inward[k][start..end], @outward[k][start..end])
    for i, edit row in rows { (row[k], row[landmark_count + k]) = (inward[i], outward[i]) }
  }

  rows
}

// Some time came to this many units, which a Row can't hold.
type TooFar { units: Int }

// The links may take up to 2^31 seconds in all.
pub fn Survey.of(skeleton: Skeleton, ends: Groups<LinkEnd>) -> Survey {
  var unit = 1
  loop {
    return measure(Streets.of(skeleton, ends, unit), unit) catch TooFar(too_far) {
      unit *= too_far.units / far + 1
      continue
    }
  }
}

// Landmarks are picked from a sample of the main part's crossings.
const most_candidates = 8192

// Each landmark is as far as can be from the earlier ones. They're measured two at a time, to keep
// four cores busy, so the second's distance from the first is only estimated.
fn measure(streets: Streets, unit: Int) -> Survey {
  var survey = Survey { unit }
  if streets.count() == 0 { return survey }

  part = survey.begin_in_main_part(streets)
  step = part.size.ceil_div(most_candidates)
  candidates = List.filled_by(part.size / step, i => part[i * step])
  var rows = List.filled(candidates.size, [u16(0); 2 * landmark_count])
  var gaps = List.filled(candidates.size, Int.max_value())
  while survey.chosen.size < landmark_count {
    for k in survey.chosen.size - 2..survey.chosen.size {
      for i, crossing in candidates {
        (inward, outward) = (survey.inward[k][crossing], survey.outward[k][crossing])
        (rows[i][k], rows[i][landmark_count + k]) = (inward, outward)
        gaps[i] = min(gaps[i], Int(inward) + outward)
      }
    }

    first = farthest(gaps)
    second = farthest(List.filled_by(gaps.size, i => min(gaps[i], 2 * apart(rows[i], rows[first]))))
    survey.add_landmarks(streets, [candidates[first], candidates[second]])
  }

  survey
}

fn farthest(gaps: [Int]) -> Int {
  gaps.find_max_by(gap => gap) else panic("there's a candidate")
}

// About the least time that there can be between two crossings.
simd fn apart(a: Row, b: Row) -> Int {
  var most: u16 = 0
  for k in 0..2 * landmark_count { most = max(most, max(a[k], b[k]) - min(a[k], b[k])) }
  most
}

// Adds the first two landmarks, and returns the largest group of crossings that can all be reached
// from each other. Nearly any two are in it, and measuring them shows whether they are.
fn Survey.begin_in_main_part(edit self, streets: Streets) -> List<CrossingIndex> {
  @add_landmarks(streets, [0, u32(streets.count() / 2)])
  var part = List<CrossingIndex>()
  for crossing in 0..streets.count() {
    if @inward[0][crossing] < far and @outward[0][crossing] < far { part.push(u32(crossing)) }
  }

  if 2 * part.size > streets.count() and part.has(@chosen[1]) { return part }

  part = streets.largest_part()
  self = Survey { unit: @unit }
  @add_landmarks(streets, [part[0], part[part.size / 2]])
  part
}

fn Survey.add_landmarks(edit self, streets: Streets, crossings: [CrossingIndex]) {
  columns = parallel.filled_by(2 * crossings.size, job => {
    streets.times_around(crossings[job / 2], if job % 2 == 0 { arrives } else { leaves })
  })

  @chosen.extend(crossings)
  for job, column in take columns {
    if job % 2 == 0 { @inward.push(column) } else { @outward.push(column) }
  }
}

// The bits that say whether a driver may leave a crossing by a link, and arrive by it.
pub const leaves: u32 = 1
pub const arrives: u32 = 2

// A link as it's seen from one end. `target` is four times the other end, plus those bits.
data Street { target: u32, units: u32 }

type Streets { at_crossing: Groups<Street> }

fn Streets.of(skeleton: Skeleton, ends: Groups<LinkEnd>, unit: Int) -> Streets {
  items = parallel.map(ends.items, end => {
    ways = leaves * u32(skeleton.can_leave(end)) + arrives * u32(skeleton.can_leave(end ^ 1))
    Street {
      target: 4 * skeleton.crossing_at(end ^ 1) + ways,
      units: u32(skeleton.links[end / 2].seconds / unit),
    }
  })

  Streets { at_crossing: Groups { starts: ends.starts, items } }
}

fn Streets.count(self) -> Size { @at_crossing.count() }

fn Streets.largest_part(self) -> List<CrossingIndex> {
  successors = graph.Graph.filled_by(@count(), (edit successors, crossing) => {
    for street in @at_crossing.group(crossing) {
      if street.target & leaves != 0 { successors.add(street.target / 4) }
    }
  })

  parts = successors.strongly_connected_components().to_lists()
  largest = parts.max_by(part => part.size) else panic("there's a crossing")
  largest.map(crossing => u32(crossing))
}

// Dijkstra's search from `center`, along the links that have the bit `way`.
fn Streets.times_around(self, center: CrossingIndex, way: u32) -> Column {
  unreached = u32.max_value()
  var times = List.filled(@count(), unreached), queue = BucketQueue.new(), longest: u32 = 0
  times[center] = 0
  queue.push(0, center)
  while queue.size > 0 {
    crossing = queue.pop()
    time = times[crossing]
    if time != queue.key { continue }

    longest = time
    for street in @at_crossing.group(crossing) {
      next = street.target / 4
      if (street.target & way != 0) & (time + street.units < times[next]) {
        times[next] = time + street.units
        queue.push(times[next], next)
        @at_crossing.items.prefetch(@at_crossing.starts[next])
      }
    }
  }

  if longest >= far { fail TooFar { units: longest } }
  times.map(time => if time == unreached { far } else { u16(time) })
}
