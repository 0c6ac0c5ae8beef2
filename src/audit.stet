// Checks a whole atlas against the loader's network, so that the code that makes one needn't be
// trusted. A link that's too quick can pass, and is left to the check on each route.
import parallel
import ./edges { check_edges, check_tiles }
import ./evidence { Evidence, follows_stops, is_true_ban, is_true_leg }
import ./itinerary { Ban, Leg }
import ./layout { Label, Layout }
import ./lookup { check_index }
import ./network { JunctionIndex, RoadIndex, Turn }
import ./plan { Listing, Plan, Stop }
import ./strands { Strand, StrandIndex, printable, strands_per_page }

pub fn passes(evidence: Evidence) -> Bool {
  claim if result { evidence.is_true() }

  (parts, plan) = (evidence.parts, evidence.plan)
  check_index(parts.contents.junctions, parts.junction_pages, plan.junctions)
    and check_index(parts.contents.roads, parts.road_pages, plan.roads)
    and check_strands(evidence)
    and (u32.of(parts.contents.unit) is some(unit) and check_tiles(parts.tiles, unit))
    and check_roads(evidence)
    and plan.banned_turns.all(turn => check_ban(evidence, turn))
    and check_closed_strands(evidence)
}

fn check_strands(evidence: Evidence) -> Bool {
  claim if result {
    every index: StrandIndex {
      if evidence.has_strand(index) { evidence.is_true_strand(index) }
    }
  }

  verdicts =
    parallel.filled_by(evidence.parts.strand_pages.size, page => check_page(evidence, page))
  prove every index: StrandIndex {
    if evidence.has_strand(index) and verdicts[index / strands_per_page] {
      check_page(evidence, index / strands_per_page) and evidence.is_true_strand(index)
    }
  }

  verdicts.all(is_true => is_true)
}

fn check_page(evidence: Evidence, page_number: Int) -> Bool {
  claim if result {
    every index: StrandIndex {
      if index / strands_per_page == page_number and evidence.has_strand(index) {
        evidence.is_true_strand(index)
      }
    }
  }

  (page, plan) = (evidence.parts.strand_pages[page_number], evidence.plan)
  prefetch_stops(plan, page_number)
  for k in 0..min(page.starts.size - 1, strands_per_page) {
    index = u32.of(page_number * strands_per_page + k) else return false
    strand = page.strand(k) else return false
    stops = plan.stops_of(index)
    if not check_strand(plan, index, strand, stops) { return false }
    if not check_edges(evidence.parts.tiles, plan, index, strand, stops) { return false }
  }

  true
}

// Junctions and roads are all over memory, so a whole page's are fetched at once.
fn prefetch_stops(plan: Plan, page_number: Int) {
  stops = plan.stops.get(page_number) else return
  for stop in stops.items {
    plan.junctions.prefetch(stop.junction)
    plan.own_places.prefetch(stop.junction)
    plan.roads.prefetch(stop.road)
    plan.courses.prefetch(stop.road)
  }
}

fn check_strand(plan: Plan, index: StrandIndex, strand: Strand, stops: [Stop]) -> Bool {
  claim if result { follows_stops(plan, index, strand, stops) }

  last = strand.legs.size
  if stops.size != last + 1 { return false }
  start = plan.junctions.get(stops[0].junction) else return false
  end = plan.junctions.get(stops[last].junction) else return false
  if start.number != strand.first.number { return false }
  for i, leg in strand.legs {
    if not check_leg(plan, index, i, leg, stops[i], stops[i + 1].junction) { return false }
    listing = plan.junctions[stops[i].junction]
    if i > 0 and (listing.strand != index or listing.position != i) { return false }
  }

  (first_place, last_place) = strand.places
    else return last == 1 and end.strand == index and end.position == 1 and start.strand < index
  start.position == 0
    and end.position == 0
    and plan.own_places.get(stops[0].junction) == first_place
    and plan.own_places.get(stops[last].junction) == last_place
}

inline fn check_leg(
  plan: Plan,
  index: StrandIndex,
  position: Size,
  leg: Leg,
  stop: Stop,
  next: JunctionIndex,
) -> Bool {
  claim if result { is_true_leg(plan, index, position, leg, stop, next) }

  road = plan.roads.get(stop.road) else return false
  course = plan.courses.get(stop.road) else return false
  from = plan.junctions.get(stop.junction) else return false
  to = plan.junctions.get(next) else return false
  if not leg.bans.all(ban => check_recorded_ban(plan, stop.road, ban)) { return false }

  is_along = (course.from == stop.junction) & (course.to == next)
  is_against = (course.from == next) & (course.to == stop.junction)
  (is_along | is_against)
    & (road.number == leg.road.number)
    & (road.strand == index)
    & (road.position == position)
    & (from.number == leg.from.number)
    & (to.number == leg.to.number)
    & (course.seconds == leg.seconds)
    & (leg.goes_forward == (is_along | (not course.is_one_way)))
    & (leg.goes_backward == ((not is_along) | (not course.is_one_way)))
}

// A made-up ban would keep a moving driver from a legal first turn.
fn check_recorded_ban(plan: Plan, from_road: RoadIndex, ban: Ban) -> Bool {
  claim if result { is_true_ban(plan, from_road, ban) }

  via = find_listing(plan.junctions, ban.via) else return false
  to_road = find_listing(plan.roads, ban.to_road) else return false
  plan.banned_turns.has(Turn { from_road, via, to_road })
}

fn find_listing(listings: [Listing], number: Int) -> u32? {
  at = listings.partition_point(listing => listing.number < number)
  if listings.get(at)?.number == number { u32.of(at) } else { none }
}

// No road has been left out.
fn check_roads(evidence: Evidence) -> Bool {
  claim if result {
    every road in 0..evidence.plan.roads.size { evidence.is_in_a_strand(road) }
  }

  verdicts = parallel.filled_by(evidence.plan.roads.size, road => check_road(evidence, road))
  verdicts.all(is_true => is_true)
}

inline fn check_road(evidence: Evidence, road: Int) -> Bool {
  claim if result { evidence.is_in_a_strand(road) }

  listing = evidence.plan.roads[road]
  page = evidence.parts.strand_pages.get(listing.strand / strands_per_page) else return false
  stops = evidence.plan.stops_of(listing.strand)
  listing.strand % strands_per_page + 1 < page.starts.size
    and listing.position < stops.size - 1
    and stops[listing.position].road == road
}

fn check_ban(evidence: Evidence, turn: Turn) -> Bool {
  claim if result { evidence.records_ban(turn) }

  from = evidence.plan.roads.get(turn.from_road) else return false
  via = evidence.plan.junctions.get(turn.via) else return false
  to = evidence.plan.roads.get(turn.to_road) else return false
  page = evidence.parts.strand_pages.get(from.strand / strands_per_page) else return false
  strand = page.strand(from.strand % strands_per_page) else return false
  strand.legs.get(from.position) is some(leg)
    and leg.bans.has(Ban { via: via.number, to_road: to.number })
}

fn check_closed_strands(evidence: Evidence) -> Bool {
  spec contents = evidence.parts.contents
  claim if result {
    every k in 0..contents.closed_roads.size {
      any road in evidence.plan.roads {
        road.number == contents.closed_roads[k] and contents.closed_strands.get(k) == road.strand
      }
    }
  }

  roads = evidence.plan.roads
  for k, number in evidence.parts.contents.closed_roads {
    road = roads.get(roads.partition_point(other => other.number < number)) else return false
    if road.number != number { return false }
    if evidence.parts.contents.closed_strands.get(k) != road.strand { return false }
  }

  true
}

// An atlas's names are printed as they are, so a false one could pass for a line of directions.
// The evidence has to have passed already.
pub fn has_true_names(evidence: Evidence, layout: Layout) -> Bool {
  verdicts =
    parallel.filled_by(evidence.plan.stops.size, page => { check_names(evidence, layout, page) })

  verdicts.all(is_true => is_true)
}

fn check_names(evidence: Evidence, layout: Layout, page_number: Int) -> Bool {
  page = evidence.parts.strand_pages.get(page_number) else return false
  stops = evidence.plan.stops[page_number]
  for k in 0..stops.count() {
    strand = page.strand(k) else return false
    for at, stop in stops.group(k) {
      if not has_name_of(strand.junction_at(at), layout.junctions.label(stop.junction)) {
        return false
      }

      if strand.legs.get(at) is some(leg)
          and not has_name_of(leg.road, layout.roads.label(stop.road)) {
        return false
      }
    }
  }

  true
}

fn has_name_of(saved: Label, loaded: Label) -> Bool { saved.name == printable(loaded.name) }
