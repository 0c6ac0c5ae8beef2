// The network without the junctions where a driver has no real choice.
//
// A dead end is only any use to a trip that starts or ends in it, so those are peeled off first.
// Of the junctions that are left, most just join two roads. The others are the *crossings*, and
// the roads from one crossing to the next are a *link*.
//
// Only the last few roads of a dead end are peeled. What's left of a long one is a *valley*, which
// is made of links like any other road. It ends at a crossing, its *head*, and may fork.
//
// Turning around inside a link or a dead end only leads back to where the driver was, which is no
// help unless a turn is banned there. So a junction with a ban, and each next to it, is a crossing.
import bitset { BitSet }
import parallel
import ./groups { Groups }
import ./layout { Course, Layout, blocks_of }
import ./network { JunctionIndex, RoadIndex }

pub type CrossingIndex = u32

// A crossing with no other link has one to itself, with no roads, that goes neither way.
pub data Link {
  from: CrossingIndex,
  to: CrossingIndex,
  seconds: u32 = 0,
  first_road: u32 = 0,  // Where its roads are in the skeleton's `link_roads`.
  road_count: u32 = 0,
  goes_forward: Bool = false,
  goes_backward: Bool = false,
}

// Its roads and its other end have yet to be added.
fn Link.begin(from: CrossingIndex, first_road: u32) -> Link {
  Link { from, to: from, first_road, goes_forward: true, goes_backward: true }
}

// Adds a road that's driven from `near`, which is one of its ends.
inline fn Link.add_road(edit self, course: Course, near: JunctionIndex) {
  @road_count += 1
  @seconds += course.seconds
  if course.is_one_way {
    if course.from == near { @goes_backward = false } else { @goes_forward = false }
  }
}

// A junction in a dead end, and the road that leads out.
pub data DeadEnd { junction: JunctionIndex, road: RoadIndex }

// Each road is in one link or one dead end. A dead end comes after the one that it leads out to.
pub data Skeleton {
  crossings: List<JunctionIndex>,
  links: List<Link>,
  link_roads: List<RoadIndex>,
  dead_ends: List<DeadEnd>,
  heads: List<CrossingIndex> = [],
}

pub fn Skeleton.roads_of(self, link: Link) -> [RoadIndex] {
  @link_roads[link.first_road..link.first_road + link.road_count]
}

// Long roads are limited here, since a trip walks every road of the link or the dead end at each of
// its ends, and `assign` does that for every vehicle at every call. This is the most roads in a
// link, and on the way out of a dead end.
pub type WalkLimit = u32 where it > 0

pub const usual_walk_limit: WalkLimit = 16

// Atlases from before there was a limit are audited with this one.
pub const no_walk_limit: WalkLimit = u32.max_value()

// The stride is the older way to keep links short: one junction in this many is a crossing even if
// it just joins two roads. It bounds nothing, since a road's junctions may be numbered so as to
// miss it, and the walk limit now does its job. But it has to stay, because every saved atlas has
// those crossings, and the audit makes the same skeleton again to compare with.
const stride = 256

fn is_on_stride(junction: Int) -> Bool { junction % stride == stride - 1 }

// No link may take 2^32 seconds or more.
pub fn Skeleton.of(layout: Layout, walk_limit: WalkLimit = usual_walk_limit) -> Skeleton {
  var census = Census.of(layout)
  (dead_ends, heads) = census.peel_dead_ends(layout, walk_limit)
  var skeleton = Skeleton { dead_ends, crossings: [], links: [], link_roads: [] }
  var roles = skeleton.pick_crossings(census)
  skeleton.heads = heads.map(head => skeleton.add_crossing(head, edit roles))

  found = parallel.map(blocks_of(layout.roads.count), ((start, end)) => {
    trace_links(layout, roles, start, end)
  })

  skeleton.links.reserve(found.sum(traced => traced.links.size))
  for traced in take found { skeleton.add_links(traced) }
  skeleton.add_rings(layout, edit roles)
  for i in 0..skeleton.links.size {
    if skeleton.links[i].road_count > walk_limit { skeleton.cut_link(layout, i, walk_limit) }
  }

  skeleton
}

// `degree` counts a junction's roads, and `mix` is their exclusive or. That's the road itself if
// there's one, and gives either from the other if there are two, so no junction needs a list.
data Tally { degree: u32 = 0, mix: u32 = 0 }

// Every junction's Tally. A pinned junction has to be a crossing, however few roads it has.
data Census { tallies: List<Tally>, is_pinned: List<Bool> }

fn Census.of(layout: Layout) -> Census {
  var tallies = List.filled(layout.junctions.count, Tally {})
  var is_pinned = List.filled(layout.junctions.count, false)
  var has_ban = List.filled(layout.junctions.count, false)
  for turn in layout.banned_turns { has_ban[turn.via] = true }

  for i in 0..layout.roads.count {
    road = u32(i)
    if i + 16 < layout.roads.count {
      ahead = layout.course(road + 16)
      tallies.prefetch(ahead.from)
      tallies.prefetch(ahead.to)
    }

    // A loop pins its junction too, since it would cancel itself out of the mix.
    course = layout.course(road)
    pins_its_ends = has_ban[course.from] | has_ban[course.to] | (course.from == course.to)
    for junction in [course.from, course.to] {
      tallies[junction].degree += 1
      tallies[junction].mix ^= road
      if pins_its_ends { is_pinned[junction] = true }
    }
  }

  Census { tallies, is_pinned }
}

inline fn Census.is_tip(self, junction: Int) -> Bool {
  @tallies[junction].degree == 1 and not @is_pinned[junction]
}

// Peels `walk_limit` roads off each dead end, and returns the valleys' heads too. A road that's
// peeled stops counting at its outer end, so each junction that's peeled is left a tip.
fn Census.peel_dead_ends(
  edit self,
  layout: Layout,
  walk_limit: WalkLimit,
) -> (List<DeadEnd>, List<JunctionIndex>) {
  var tips = List<JunctionIndex>(), dead_ends = List<DeadEnd>()
  for junction in 0..@tallies.size {
    if @is_tip(junction) { tips.push(u32(junction)) }
  }

  for _ in 0..walk_limit {
    if tips.is_empty() { break }
    for junction in replace(edit tips, []) {
      if @tallies[junction].degree == 0 { continue }  // It's the last of a part with no circuit.

      road = @tallies[junction].mix
      dead_ends.push(DeadEnd { junction, road })
      next = layout.course(road).other_end(junction)
      @tallies[next].degree -= 1
      @tallies[next].mix ^= road
      if @is_tip(next) { tips.push(next) }
    }
  }

  dead_ends.reverse()
  (dead_ends, tips.filter(junction => @is_tip(junction)))
}

// What a junction is to the skeleton. One that's inside a link has the mix of its two roads.
type Role = in_dead_end | in_link(u32) | crossing(CrossingIndex)

inline fn Role.mix(self) -> u32 {
  if self is :in_link(mix) { mix } else { 0 }
}

// Returns every junction's role. The valleys' heads and the rings get their crossings later.
fn Skeleton.pick_crossings(edit self, take census: Census) -> List<Role> {
  var roles = List.filled(census.tallies.size, Role.in_dead_end)
  for junction, tally in census.tallies {
    if census.is_tip(junction) { continue }
    if tally.degree == 2 and not census.is_pinned[junction] and not is_on_stride(junction) {
      roles[junction] = :in_link(tally.mix)
      continue
    }

    crossing = @add_crossing(u32(junction), edit roles)
    if tally.degree == 0 { @links.push(Link { from: crossing, to: crossing }) }
  }

  roles
}

fn Skeleton.add_crossing(edit self, junction: JunctionIndex, edit roles: [Role]) -> CrossingIndex {
  crossing = u32(@crossings.size)
  @crossings.push(junction)
  roles[junction] = :crossing(crossing)
  crossing
}

// Some links, with their own list of roads.
data Traced { links: List<Link> = [], roads: List<RoadIndex> = [] }

// Finds each link whose first road is from `start` up to `end`.
fn trace_links(layout: Layout, roles: [Role], start: RoadIndex, end: RoadIndex) -> Traced {
  var traced = Traced {}
  for i in start..end {
    if (i - start) % 256 == 0 {
      prefetch_links(layout, roles, u32(i), u32(min(i + 256, end)))
    }

    road = u32(i)
    course = layout.course(road)
    match (roles[course.from], roles[course.to]) {
      (:in_dead_end, _) | (_, :in_dead_end) | (:in_link(_), :in_link(_)) => {}
      (:crossing(crossing), _) => traced.trace(layout, roles, crossing, course.from, road)
      (_, :crossing(crossing)) => traced.trace(layout, roles, crossing, course.to, road)
    }
  }

  traced
}

// Fetches the memory for these roads' ends and the roads just beyond, which is all of most links.
fn prefetch_links(layout: Layout, roles: [Role], start: RoadIndex, end: RoadIndex) {
  var beyond = [RoadIndex(0); 257], count = 0
  for road in start..end {
    course = layout.course(u32(road))
    roles.prefetch(course.from)
    roles.prefetch(course.to)
  }

  for road in start..end {
    course = layout.course(u32(road))
    (from, to) = (roles[course.from], roles[course.to])
    beyond[count] = u32(road) ^ from.mix() ^ to.mix()
    count += Int(
      ((from is :in_link(_)) & (to is :crossing(_)))
        | ((from is :crossing(_)) & (to is :in_link(_)))
    )
  }

  for road in beyond[..count] { layout.prefetch_course(road) }
  for road in beyond[..count] {
    course = layout.course(road)
    roles.prefetch(course.from)
    roles.prefetch(course.to)
  }
}

// Follows a road from a crossing, whose junction is `start`, to the next. A link of several roads
// is met from both of its ends, so it's only kept from the end that has the lower road.
fn Traced.trace(
  edit self,
  layout: Layout,
  roles: [Role],
  from: CrossingIndex,
  start: JunctionIndex,
  first: RoadIndex,
) {
  var link = Link.begin(from, u32(@roads.size)), at = start, road = first
  loop {
    course = layout.course(road)
    @roads.push(road)
    link.add_road(course, at)
    at = course.other_end(at)
    match roles[at] {
      :in_link(mix) => road ^= mix
      :crossing(to) => {
        link.to = to
        break
      }
      :in_dead_end => panic("a link's roads haven't been peeled")
    }
  }

  if road < first { @roads.truncate(link.first_road) } else { @links.push(link) }
}

fn Skeleton.add_links(edit self, traced: Traced) {
  offset = u32(@link_roads.size)
  for link in traced.links {
    @links.push(Link { ..link, first_road: link.first_road + offset })
  }

  @link_roads.extend(traced.roads)
}

// A ring that meets no other road has no crossing so far, so it's given one.
fn Skeleton.add_rings(edit self, layout: Layout, edit roles: [Role]) {
  if @link_roads.size + @dead_ends.size == layout.roads.count { return }

  var is_placed = List.filled(layout.roads.count, false)
  for road in @link_roads { is_placed[road] = true }
  for dead_end in @dead_ends { is_placed[dead_end.road] = true }

  // Its lowest road is met first, so the link is kept.
  for road in 0..layout.roads.count {
    if is_placed[road] { continue }
    start = layout.course(u32(road)).from
    crossing = @add_crossing(start, edit roles)

    var ring = Traced {}
    ring.trace(layout, roles, crossing, start, u32(road))
    for other in ring.roads { is_placed[other] = true }
    @add_links(ring)
  }
}

// Puts a crossing after every `walk_limit` roads of a link. The last piece keeps its position.
fn Skeleton.cut_link(edit self, layout: Layout, index: Size, walk_limit: WalkLimit) {
  whole = copy @links[index]
  var piece = Link.begin(whole.from, whole.first_road), at = @crossings[whole.from]
  for i in whole.first_road..whole.first_road + whole.road_count {
    if piece.road_count == walk_limit {
      crossing = u32(@crossings.size)
      @crossings.push(at)
      @links.push(Link { ..piece, to: crossing })
      piece = Link.begin(crossing, u32(i))
    }

    course = layout.course(@link_roads[i])
    piece.add_road(course, at)
    at = course.other_end(at)
  }

  @links[index] = Link { ..piece, to: whole.to }
}

// Twice a link's position, plus 1 for the end that it goes to.
pub type LinkEnd = u32

pub inline fn Skeleton.crossing_at(self, end: LinkEnd) -> CrossingIndex {
  link = @links[end / 2]
  if end % 2 == 0 { link.from } else { link.to }
}

// Whether the link can be driven from this end to the other.
pub inline fn Skeleton.can_leave(self, end: LinkEnd) -> Bool {
  link = @links[end / 2]
  if end % 2 == 0 { link.goes_forward } else { link.goes_backward }
}

pub fn Skeleton.ends_by_crossing(self) -> Groups<LinkEnd> {
  Groups.of(@crossings.size, 2 * @links.size, end => @crossing_at(u32(end)), end => u32(end))
}

// For each crossing in a valley, the end of the link that leads out from it. Each comes after the
// one that it leads out to.
pub fn Skeleton.ways_out_of_valleys(self, ends: Groups<LinkEnd>) -> List<LinkEnd> {
  var links_left = List.filled_by(ends.count(), crossing => u32(ends.group(crossing).size))
  var tips = copy @heads, peeled = BitSet.new(), ways_out = List<LinkEnd>()
  while tips.pop() is some(tip) {
    // The last crossing of a part with no circuit has none.
    way_out = ends.group(tip).first_where(end => not peeled.has(end / 2)) else continue
    peeled.add(way_out / 2)
    ways_out.push(way_out)
    next = @crossing_at(way_out ^ 1)
    links_left[next] -= 1
    if links_left[next] == 1 { tips.push(next) }
  }

  ways_out.reversed()
}
