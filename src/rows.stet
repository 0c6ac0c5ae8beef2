// What a crossing's times to and from the landmarks say about the time between two crossings.
import ./landmarks { landmark_count }

pub const row_size = 2 * landmark_count

// Stands for "no route". Every real time is less.
pub const far = u16.max_value()

// One crossing's times to each landmark, and then from each.
pub type Row = [u16; row_size]

// The least time that there can be between two rows' places, as in guide.stet.
pub inline fn lower_bound(start: [u16], end: [u16]) -> Size {
  require start.size == row_size, end.size == row_size
  claim never panics
  claim every k in 0..landmark_count { bound_by(start, end, k) <= result }
  claim result == 0 or any k in 0..landmark_count { bound_by(start, end, k) == result }

  var bound: u16 = 0
  for k in 0..landmark_count {
    by_time_to = start[k].saturating_sub(end[k])
    by_time_from = end[landmark_count + k].saturating_sub(start[landmark_count + k])
    bound = max(bound, max(by_time_to, by_time_from))
  }

  bound
}

spec fn bound_by(start: [u16], end: [u16], k: Int) -> Int {
  require start.size == row_size, end.size == row_size, 0 <= k < landmark_count

  max(start[k] - end[k], end[landmark_count + k] - start[landmark_count + k])
}

// With a route, the start would reach any landmark that the end does, and so would a landmark that
// reaches the start reach the end.
pub inline fn is_cut_off(start: [u16], end: [u16]) -> Bool {
  require start.size == row_size, end.size == row_size
  claim never panics
  claim result == any k in 0..landmark_count { is_cut_off_by(start, end, k) }

  var count: u16 = 0
  for k in 0..landmark_count {
    by_time_to = (start[k] == far) & (end[k] < far)
    by_time_from = (start[landmark_count + k] < far) & (end[landmark_count + k] == far)
    count += u16(by_time_to | by_time_from)
  }

  count > 0
}

spec fn is_cut_off_by(start: [u16], end: [u16], k: Int) -> Bool {
  require start.size == row_size, end.size == row_size, 0 <= k < landmark_count

  (start[k] == far and end[k] < far)
    or (start[landmark_count + k] < far and end[landmark_count + k] == far)
}

// The rows don't overestimate a way that takes this long, where they count in `unit` seconds.
pub spec fn allow(start: [u16], end: [u16], unit: u32, seconds: Int) -> Bool {
  start.size == row_size
    and end.size == row_size
    and lower_bound(start, end) * unit <= seconds
    and not is_cut_off(start, end)
}

// By these rows, it takes no time to get from the start to the end.
pub spec fn is_no_way_before(start: [u16], end: [u16]) -> Bool {
  start.size == row_size and end.size == row_size and every k in 0..landmark_count {
    start[k] <= end[k] and start[landmark_count + k] >= end[landmark_count + k]
  }
}

// These stand for no start and no goal, until some are added.
pub const no_start: Row = row_of_halves(far, 0)
pub const no_goal: Row = row_of_halves(0, far)

fn row_of_halves(to_landmarks: u16, from_landmarks: u16) -> Row {
  var row = [to_landmarks; row_size]
  row[landmark_count..].fill(from_landmarks)
  row
}

// Changes a row so that it stands for another start too, whichever is the nearer.
pub fn add_start(edit row: Row, other: [u16]) {
  require other.size == row_size
  claim is_no_way_before(row, other) and is_no_way_before(row, old row)

  for k in 0..landmark_count {
    row[k] = min(row[k], other[k])
    row[landmark_count + k] = max(row[landmark_count + k], other[landmark_count + k])
  }
}

// The same for another goal.
pub fn add_goal(edit row: Row, other: [u16]) {
  require other.size == row_size
  claim is_no_way_before(other, row) and is_no_way_before(old row, row)

  for k in 0..landmark_count {
    row[k] = max(row[k], other[k])
    row[landmark_count + k] = min(row[landmark_count + k], other[landmark_count + k])
  }
}

pub proof fn takes_no_time(start: [u16], end: [u16], unit: u32) {
  require is_no_way_before(start, end)
  claim allow(start, end, unit, 0)
}

// Whatever the rows are, going by way of a third can't lower an estimate.
pub proof fn triangle(a: [u16], b: [u16], c: [u16], unit: u32) {
  require a.size == row_size, b.size == row_size, c.size == row_size
  claim lower_bound(a, c) * unit <= lower_bound(a, b) * unit + lower_bound(b, c) * unit
  claim if is_cut_off(a, c) { is_cut_off(a, b) or is_cut_off(b, c) }
}
