// An atlas in memory, with today's closures. Its parts are read when they're needed, or all at
// once.
import bitset { BitSet }
import ./atlas_file { Contents, Damaged, IndexPage, Source, index_page_size }
import ./chart { Chart, leg_is_found_by_number, numbers_ascend }
import ./evidence { Parts }
import ./itinerary { Leg }
import ./lookup {
  are_read_from, entry_is_listed, is_page_for, is_position_in, listing_is_found, page_for,
  position_in,
}
import ./network { JunctionIndex, RoadIndex }
import ./old_router { max_lines }
import ./places { PlaceIndex }
import ./skim { Skim }
import ./strands { Strand, StrandIndex, StrandPage, strand_in, strands_per_page }
import ./tiles { Tile, are_from, extends, has_bans, is_read, may_be_restricted, tile_size }

// The part that has to be read before the work can go on.
pub type Unread = tile(Int) | strand_page(Int) | junction_page(Int)

// A part that hasn't been read is empty. The tiles have no way along a link with a closed road.
pub type Atlas {
  pub readonly contents: Contents,
  pub readonly closed: Set<Int>,
  pub readonly tiles: List<Tile>,
  pub readonly closed_strands: BitSet,
  pub readonly strand_pages: List<StrandPage>,
  junction_pages: List<IndexPage>,
  pub readonly road_pages: List<IndexPage>,
  parts_read: Size = 0,
}
  // Only a strand that has a closed road is closed.
  claim are_closed_for(@closed_strands, @closed, @contents, @road_pages)

spec fn are_closed_for(
  strands: BitSet,
  closed: Set<Int>,
  contents: Contents,
  road_pages: [IndexPage],
) -> Bool {
  opaque
  every strand: StrandIndex {
    if strands.has(strand) {
      any number: Int {
        closed.has(number) and is_said_to_have(contents, road_pages, strand, number)
      }
    }
  }
}

// The atlas says that the strand has the road with this number.
pub spec fn is_said_to_have(
  contents: Contents,
  road_pages: [IndexPage],
  strand: StrandIndex,
  number: Int,
) -> Bool {
  (any k in 0..contents.closed_roads.size {
    contents.closed_roads[k] == number and contents.closed_strands.get(k) == strand
  })
    or any k in 0..min(road_pages.size, contents.roads.firsts.size) {
      any at in 0..road_pages[k].offsets.size {
        contents.roads.firsts[k] + road_pages[k].offsets[at] == number
          and road_pages[k].strands.get(at) == strand
      }
    }
}

// Each part that has been read is one of these.
pub spec fn Atlas.is_from(self, parts: Parts) -> Bool {
  identical(@contents, parts.contents)
    and are_from(@tiles, parts.tiles, @closed_strands)
    and are_read_from(@junction_pages, parts.junction_pages)
    and are_read_from(@road_pages, parts.road_pages)
    and @strand_pages.size == parts.strand_pages.size
    and every k in 0..@strand_pages.size {
      @strand_pages[k].starts.size == 0 or identical(@strand_pages[k], parts.strand_pages[k])
    }
}

// Returns none unless the skimmed file is the one that the atlas was made from, but for comments
// and closures, and the loader would accept it.
pub fn Atlas.for_roads(source: Source, take contents: Contents, skim: Skim) -> Atlas? {
  claim if succeeds and result is some(atlas) {
    atlas.contents.fingerprint == skim.fingerprint()
      and every number: Int { atlas.closed.has(number) == skim.closed.has(number) }
  }

  if skim.fingerprint() != contents.fingerprint { return none }
  if contents.line_count > max_lines - skim.left_out_lines { return none }

  closed = Set.of(skim.closed)
  var road_pages = List.filled(contents.roads.pages.count(), IndexPage {})
  for number in closed {
    if strand_closed_before(contents, number) is not none { continue }
    k = try page_for(contents.roads, number)
    if road_pages[k].offsets.is_empty() {
      road_pages[k] = source.read_part<IndexPage>(contents.roads.pages, k)
    }
  }

  Atlas {
    closed_strands: try find_closed_strands(contents, road_pages, closed),
    tiles: List.filled(contents.tiles.count(), Tile {}),
    strand_pages: List.filled(contents.strand_pages.count(), StrandPage {}),
    junction_pages: List.filled(contents.junctions.pages.count(), IndexPage {}),
    road_pages,
    closed,
    contents,
  }
}

// A road's strand, if the road was already closed when the atlas was made.
fn strand_closed_before(contents: Contents, number: Int) -> StrandIndex? {
  k = contents.closed_roads.partition_point(other => other < number)
  if contents.closed_roads.get(k) == number { contents.closed_strands[k] } else { none }
}

// Returns none if one of the roads isn't there.
fn find_closed_strands(contents: Contents, road_pages: [IndexPage], closed: Set<Int>) -> BitSet? {
  claim if result is some(strands) { are_closed_for(strands, closed, contents, road_pages) }

  var strands = BitSet.new()
  for number in closed { strands.add(try find_strand(contents, road_pages, number)) }

  strands
}

fn find_strand(contents: Contents, road_pages: [IndexPage], number: Int) -> StrandIndex? {
  claim if result is some(strand) { is_said_to_have(contents, road_pages, strand, number) }

  if strand_closed_before(contents, number) is some(strand) { return strand }
  k = try page_for(contents.roads, number)
  road_pages[k].strands[try position_in(road_pages[k], number - contents.roads.firsts[k])]
}

// The search is only kept off a link that really has a closed road.
pub proof fn closed_strand_has_closed_road(chart: Chart, atlas: Atlas, strand: StrandIndex) {
  spec (parts, plan) = (chart.evidence.parts, chart.evidence.plan)

  require chart.backs(atlas), atlas.closed_strands.has(strand)

  claim any road in plan.roads { road.strand == strand and chart.closed.has(road.number) }

  prove every number: Int {
    if is_said_to_have(atlas.contents, atlas.road_pages, strand, number) {
      any road in plan.roads { road.strand == strand and road.number == number }
    }
  } by {
    prove every k in 0..atlas.road_pages.size {
      every at in 0..atlas.road_pages[k].offsets.size {
        any road in plan.roads {
          atlas.road_pages[k].strands.get(at) == road.strand
            and parts.contents.roads.firsts.get(k) == road.number - atlas.road_pages[k].offsets[at]
        }
      }
    } by {
      entry_is_listed(parts.contents.roads, parts.road_pages, plan.roads, k, at)
    }
  }
}

// Reads all that `route` and `batch` can need, which is everything but the index of the roads.
pub fn Atlas.read_for_trips(edit self, source: Source) {
  claim extends(@tiles, old @tiles)

  var tiles = source.read_shelf<Tile>(@contents.tiles)
  tiles.parallel_each((_, edit tile) => tile.close_links(@closed_strands))
  for k in 0..@tiles.size {
    if @tiles[k].starts.is_empty() { swap(edit @tiles[k], edit tiles[k]) }
  }

  @strand_pages = source.read_shelf<StrandPage>(@contents.strand_pages)
  @junction_pages = source.read_shelf<IndexPage>(@contents.junctions.pages)
}

// `assign` needs the index of the roads too, for each `by` road and each step of every route.
pub fn Atlas.read_all(edit self, source: Source) {
  @read_for_trips(source)

  var pages = source.read_shelf<IndexPage>(@contents.roads.pages)
  for k in 0..@road_pages.size {
    if @road_pages[k].offsets.is_empty() { swap(edit @road_pages[k], edit pages[k]) }
  }
}

// For work on an atlas whose parts have been read beforehand, so that it can't lack one.
pub inline fn already_read<T>(work: fn() -> T fails Unread) -> T {
  work() catch _ { panic("it's all been read") }
}

// Some work is done again after each part, so a trip that needs very many reads the rest at once.
const most_single_parts = 500

// Calls `work` again and again, reading each part that it lacks, until it returns.
pub inline fn Atlas.reading_as_needed<T: Owned>(
  edit self,
  source: Source,
  work: fn(Atlas) -> T fails Unread,
) -> T {
  loop {
    return work(self) catch Unread(part) {
      @read(source, part)
      continue
    }
  }
}

pub fn Atlas.read(edit self, source: Source, part: Unread) {
  claim extends(@tiles, old @tiles)

  @parts_read += 1
  if @parts_read > most_single_parts + 1 { fail Damaged {} }  // A saved part must be empty.
  if @parts_read > most_single_parts { return @read_for_trips(source) }
  match part {
    :tile(k) => if @tiles[k].starts.is_empty() {
      @tiles[k] = source.read_part<Tile>(@contents.tiles, k)
      @tiles[k].close_links(@closed_strands)
    }
    :strand_page(k) => @strand_pages[k] = source.read_part<StrandPage>(@contents.strand_pages, k)
    :junction_page(k) =>
      @junction_pages[k] = source.read_part<IndexPage>(@contents.junctions.pages, k)
  }
}

pub fn Atlas.tile_of(self, place: PlaceIndex) -> read Tile {
  claim if succeeds {
    is_read(@tiles, place) and identical(result, @tiles[place / tile_size])
  }

  tile = @tiles[place / tile_size]
  if tile.starts.is_empty() { fail Unread.tile(place / tile_size) }
  @tiles[place / tile_size]
}

// The first of the places at the same crossing.
pub inline fn Atlas.own_place(self, place: PlaceIndex) -> PlaceIndex {
  var own = place
  while @tile_of(own).is_restricted(own % tile_size) { own -= 1 }
  own
}

// The last of them. A trip may end at any, whatever is banned from there.
pub fn Atlas.last_place(self, own: PlaceIndex) -> PlaceIndex {
  claim if succeeds { result >= own and not may_be_restricted(@tiles, result + 1) }
  claim if succeeds and result != own { has_bans(@tiles, own) }

  var next = own + 1
  while next / tile_size < @tiles.size and @tile_of(next).is_restricted(next % tile_size) {
    next += 1
  }

  next - 1
}

pub fn Atlas.strand(self, index: StrandIndex) -> Strand {
  from self
  claim if succeeds { identical(strand_in(@strand_pages, index), some(result)) }

  @page_of(index).strand(index % strands_per_page) else panic("an atlas's strands make sense")
}

pub fn Atlas.prefetch_strand(self, index: StrandIndex) {
  @page_of(index).prefetch(index % strands_per_page)
}

fn Atlas.page_of(self, strand: StrandIndex) -> read StrandPage {
  k = strand / strands_per_page
  if @strand_pages[k].starts.is_empty() { fail Unread.strand_page(k) }
  @strand_pages[k]
}

pub fn Atlas.find_junction(self, number: Int) -> JunctionIndex? {
  // A junction's number finds that junction, and is only refused if there's no such junction.
  claim every chart: Chart {
    if succeeds and chart.backs(self) {
      if result is some(index) {
        chart.network.junctions.get(index)?.number == number
      } else {
        every junction in chart.network.junctions { junction.number != number }
      }
    }
  }

  k = try page_for(@contents.junctions, number)
  at = position_in(@junction_page(k), number - @contents.junctions.firsts[k]) else {
    proof @is_in_no_junction(number, k)
    return none
  }

  u32(k * index_page_size + at)
}

// A junction's number and its strand.
pub fn Atlas.junction(self, index: JunctionIndex) -> (Int, StrandIndex) {
  claim every chart: Chart {
    if succeeds and chart.backs(self) {
      chart.evidence.plan.junctions.get(index) is some(listing)
        and listing.number == result.0
        and listing.strand == result.1
    }
  }

  (k, at) = (index / index_page_size, index % index_page_size)
  page = @junction_page(k)
  (@contents.junctions.firsts[k] + page.offsets[at], page.strands[at])
}

fn Atlas.junction_page(self, k: Int) -> read IndexPage {
  if @junction_pages[k].offsets.is_empty() { fail Unread.junction_page(k) }
  @junction_pages[k]
}

pub fn Atlas.find_road(self, number: Int) -> RoadIndex? {
  claim every chart: Chart {
    if chart.backs(self) and result is some(index) {
      chart.network.roads.get(index)?.number == number
    }
  }

  k = try page_for(@contents.roads, number)
  at = try position_in(@road_page(k), number - @contents.roads.firsts[k])
  u32(k * index_page_size + at)
}

// A road as its strand has it, which may be either way round.
pub fn Atlas.leg_of(self, road: RoadIndex) -> Leg {
  from self
  claim every chart: Chart {
    if succeeds and chart.backs(self) { chart.has_leg(road, result) }
  }

  (number, index) = @road(road)
  strand = @strand(index)
  at = strand.legs.find_where(leg => leg.road.number == number) else panic("it's in its strand")
  prove every chart: Chart {
    if chart.backs(self) { chart.has_leg(road, strand.legs[at]) }
  } by {
    leg_is_found_by_number(chart, road, index, at)
  }

  strand.legs[at]
}

// A road's number and its strand.
fn Atlas.road(self, index: RoadIndex) -> (Int, StrandIndex) {
  claim every chart: Chart {
    if chart.backs(self) { chart.evidence.plan.roads.get(index)?.number == result.0 }
  }

  (k, at) = (index / index_page_size, index % index_page_size)
  page = @road_page(k)
  (@contents.roads.firsts[k] + page.offsets[at], page.strands[at])
}

fn Atlas.road_page(self, k: Int) -> read IndexPage {
  if @road_pages[k].offsets.is_empty() { panic("read_all has been called") }
  @road_pages[k]
}

proof fn Atlas.is_in_no_junction(self, number: Int, k: Int) {
  require is_page_for(@contents.junctions, number, k)
  require k == -1
    or (@junction_pages.get(k) is some(page)
      and page.offsets.size > 0
      and is_position_in(page, number - @contents.junctions.firsts[k], none))
  claim every chart: Chart {
    if chart.backs(self) {
      every junction in chart.network.junctions { junction.number != number }
    }
  } by {
    spec (parts, plan) = (chart.evidence.parts, chart.evidence.plan)
    numbers_ascend(chart)
    if plan.junctions.find_where(listing => listing.number == number) is some(i) {
      listing_is_found(@contents.junctions, parts.junction_pages, plan.junctions, i, k, none)
    }
  }
}
