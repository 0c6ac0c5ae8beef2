// The loader's network without its names and closures, and where an atlas has each part of it.
//
// How a plan is made isn't proved. The audit takes the numbers, courses and bans as the truth, and
// the rest only as hints about where to look.
import parallel
import ./groups { Groups }
import ./layout { Course, LabelBlocks, Layout }
import ./network { JunctionIndex, RoadIndex, Turn }
import ./places { PlaceIndex }
import ./skeleton { Skeleton }
import ./strands { StrandIndex, strand_count, strands_per_page }
import ./tiles { PlaceNumbers }

// A junction or a road, and its position in its strand. A crossing's is 0, in any of its links.
pub data Listing { number: Int, strand: StrandIndex = 0, position: u32 = 0 }

// A junction in a strand, and the road that comes after it, if there is one.
pub data Stop { junction: JunctionIndex, road: RoadIndex = 0 }

pub data Plan {
  junctions: List<Listing>,
  roads: List<Listing>,
  courses: List<Course>,
  banned_turns: Set<Turn>,
  stops: List<Groups<Stop>>,     // For each page of strands.
  own_places: List<PlaceIndex>,  // For each junction that's a crossing.
  arrivals: List<RoadIndex>,     // For each restricted place, the road that arrives there.
}

pub fn Plan.of(layout: Layout, skeleton: Skeleton, numbers: PlaceNumbers) -> Plan {
  courses = parallel.filled_by(layout.roads.count, road => layout.course(u32(road)))
  page_count = strand_count(skeleton).ceil_div(strands_per_page)
  stops = parallel.filled_by(page_count, page => stops_on(page, skeleton, courses))

  var own_places = List.filled(layout.junctions.count, PlaceIndex(0))
  for crossing, junction in skeleton.crossings {
    own_places[junction] = numbers.own_place(u32(crossing))
  }

  var listings = [unplaced(layout.junctions), unplaced(layout.roads)]
  listings.parallel_each((kind, edit list) => if kind == 0 {
    place_junctions(edit list, stops, skeleton.links.size)
  } else {
    place_roads(edit list, stops)
  })

  Plan {
    junctions: replace(edit listings[0], []),
    roads: replace(edit listings[1], []),
    courses,
    banned_turns: layout.banned_turns,
    stops,
    own_places,
    arrivals: numbers.arrivals(),
  }
}

fn unplaced(labels: LabelBlocks) -> List<Listing> {
  parallel.filled_by(labels.count, i => Listing { number: labels.number(u32(i)) })
}

fn stops_on(page: Int, skeleton: Skeleton, courses: [Course]) -> Groups<Stop> {
  start = page * strands_per_page
  end = min(start + strands_per_page, strand_count(skeleton))
  for strand in start..min(end, skeleton.links.size) {
    for road in skeleton.roads_of(skeleton.links[strand]) { courses.prefetch(road) }
  }

  var stops = Groups<Stop> { starts: [0], items: [] }
  for strand in start..end {
    if skeleton.links.get(strand) is some(link) {
      var junction = skeleton.crossings[link.from]
      for road in skeleton.roads_of(link) {
        stops.items.push(Stop { junction, road })
        junction = courses[road].other_end(junction)
      }

      stops.items.push(Stop { junction })
    } else {
      tip = skeleton.dead_ends[strand - skeleton.links.size]
      stops.items.push(Stop { junction: courses[tip.road].other_end(tip.junction), road: tip.road })
      stops.items.push(Stop { junction: tip.junction })
    }

    stops.starts.push(u32(stops.items.size))
  }

  stops
}

fn place_junctions(edit junctions: [Listing], pages: [Groups<Stop>], link_count: Size) {
  for page, stops in pages {
    for stop in stops.items { junctions.prefetch(stop.junction) }
    for k in 0..stops.count() {
      strand = u32(page * strands_per_page + k)
      for position, stop in stops.group(k) {
        is_link = strand < link_count
        if position == 0 and not is_link { continue }
        is_crossing = is_link and position == stops.group(k).size - 1
        junctions[stop.junction].strand = strand
        junctions[stop.junction].position = if is_crossing { 0 } else { u32(position) }
      }
    }
  }
}

fn place_roads(edit roads: [Listing], pages: [Groups<Stop>]) {
  for page, stops in pages {
    for stop in stops.items { roads.prefetch(stop.road) }
    for k in 0..stops.count() {
      for position, stop in stops.group(k)[..stops.group(k).size - 1] {
        roads[stop.road].strand = u32(page * strands_per_page + k)
        roads[stop.road].position = u32(position)
      }
    }
  }
}

// A strand's stops, which are none if there's no such strand.
pub inline fn Plan.stops_of(self, strand: StrandIndex) -> [Stop] {
  claim never panics

  page = @stops.get(strand / strands_per_page) else return []
  start = page.starts.get(strand % strands_per_page) else return []
  end = page.starts.get(strand % strands_per_page + 1) else return []
  page.items.slice(start, end) else []
}
