// What it means for an atlas to be true to the loader's network. audit.stet checks it, and the
// proofs about an atlas's answers start from it.
import ./atlas_file { Contents, IndexPage, Source }
import ./itinerary { Ban, Leg }
import ./lookup { lists }
import ./network { JunctionIndex, RoadIndex, Turn }
import ./places { PlaceIndex }
import ./plan { Plan, Stop }
import ./strands { Strand, StrandIndex, StrandPage, strand_in, strands_per_page }
import ./edges { has_its_edges }
import ./tiles { Tile, are_sound }

// All of an atlas, as it's saved.
pub data Parts {
  contents: Contents,
  tiles: List<Tile>,
  strand_pages: List<StrandPage>,
  junction_pages: List<IndexPage>,
  road_pages: List<IndexPage>,
}

pub fn Parts.read(source: Source, take contents: Contents) -> Parts {
  Parts {
    tiles: source.read_shelf<Tile>(contents.tiles),
    strand_pages: source.read_shelf<StrandPage>(contents.strand_pages),
    junction_pages: source.read_shelf<IndexPage>(contents.junctions.pages),
    road_pages: source.read_shelf<IndexPage>(contents.roads.pages),
    contents,
  }
}

pub data Evidence { parts: Parts, plan: Plan }

// The atlas has the plan's junctions, roads and bans, and no others. Its tiles have an edge for
// each way that a link can be driven, and its landmarks overestimate none of them.
pub spec fn Evidence.is_true(self) -> Bool {
  opaque
  contents = @parts.contents
  lists(contents.junctions, @parts.junction_pages, @plan.junctions)
    and lists(contents.roads, @parts.road_pages, @plan.roads)
    and (every index: StrandIndex {
      if @has_strand(index) { @is_true_strand(index) }
    })
    and (u32.of(contents.unit) is some(unit) and are_sound(@parts.tiles, unit))
    and (every road in 0..@plan.roads.size { @is_in_a_strand(road) })
    and (every turn in @plan.banned_turns { @records_ban(turn) })
    and every k in 0..contents.closed_roads.size {
      any road in @plan.roads {
        road.number == contents.closed_roads[k] and contents.closed_strands.get(k) == road.strand
      }
    }
}

pub spec fn Evidence.has_strand(self, index: StrandIndex) -> Bool {
  page = @parts.strand_pages.get(index / strands_per_page) else return false
  index % strands_per_page + 1 < page.starts.size
}

pub spec fn Evidence.strand(self, index: StrandIndex) -> Strand? {
  strand_in(@parts.strand_pages, index)
}

pub spec fn Evidence.is_true_strand(self, index: StrandIndex) -> Bool {
  opaque
  @strand(index) is some(strand)
    and follows_stops(@plan, index, strand, @plan.stops_of(index))
    and has_its_edges(@parts.tiles, @plan, index, strand, @plan.stops_of(index))
}

pub spec fn follows_stops(plan: Plan, index: StrandIndex, strand: Strand, stops: [Stop]) -> Bool {
  stops.size == strand.legs.size + 1
    and plan.junctions.get(stops[0].junction)?.number == strand.first.number
    and (every i in 0..strand.legs.size {
      is_true_leg(plan, index, i, strand.legs[i], stops[i], stops[i + 1].junction)
    })
    and if strand.places is some((first, last)) {
      is_crossing(plan, stops[0].junction, first)
        and is_crossing(plan, stops[strand.legs.size].junction, last)
        and every i in 1..strand.legs.size { is_listed_at(plan, stops[i].junction, index, i) }
    } else {
      // A dead end is one road, and comes after the strand that it leads out to.
      strand.legs.size == 1
        and is_listed_at(plan, stops[1].junction, index, 1)
        and plan.junctions[stops[0].junction].strand < index
    }
}

// The leg is the stop's road, from the stop's junction to the next.
pub spec fn is_true_leg(
  plan: Plan,
  index: StrandIndex,
  position: Int,
  leg: Leg,
  stop: Stop,
  next: JunctionIndex,
) -> Bool {
  (some(road), some(course)) =
    (plan.roads.get(stop.road), plan.courses.get(stop.road)) else return false
  is_along = course.from == stop.junction and course.to == next
  (is_along or (course.from == next and course.to == stop.junction))
    and road.strand == index
    and road.position == position
    and leg.road.number == road.number
    and plan.junctions.get(stop.junction)?.number == leg.from.number
    and plan.junctions.get(next)?.number == leg.to.number
    and leg.seconds == course.seconds
    and leg.goes_forward == (is_along or not course.is_one_way)
    and leg.goes_backward == (not is_along or not course.is_one_way)
    and every ban in leg.bans { is_true_ban(plan, stop.road, ban) }
}

// The turn really is banned after that road.
pub spec fn is_true_ban(plan: Plan, from_road: RoadIndex, ban: Ban) -> Bool {
  opaque
  any turn: Turn {
    plan.banned_turns.has(turn)
      and turn.from_road == from_road
      and plan.junctions.get(turn.via)?.number == ban.via
      and plan.roads.get(turn.to_road)?.number == ban.to_road
  }
}

pub spec fn is_crossing(plan: Plan, junction: JunctionIndex, own: PlaceIndex) -> Bool {
  plan.junctions.get(junction)?.position == 0 and plan.own_places.get(junction) == own
}

pub spec fn is_listed_at(plan: Plan, junction: JunctionIndex, index: StrandIndex, at: Int) -> Bool {
  plan.junctions.get(junction) is some(listing)
    and listing.strand == index
    and listing.position == at
}

pub spec fn Evidence.is_in_a_strand(self, road: Int) -> Bool {
  listing = @plan.roads.get(road) else return false
  stops = @plan.stops_of(listing.strand)
  @has_strand(listing.strand)
    and listing.position + 1 < stops.size
    and stops[listing.position].road == road
}

pub spec fn Evidence.records_ban(self, turn: Turn) -> Bool {
  from = @plan.roads.get(turn.from_road) else return false
  via = @plan.junctions.get(turn.via) else return false
  to = @plan.roads.get(turn.to_road) else return false
  @strand(from.strand) is some(strand)
    and from.position < strand.legs.size
    and strand.legs[from.position].bans.has(Ban { via: via.number, to_road: to.number })
}
