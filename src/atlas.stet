// An atlas in memory, with today's closures. Its parts are read when they're needed, or all at
// once.
import bitset { BitSet }
import ./atlas_file { Contents, Index, IndexPage, Source, index_page_size }
import ./network { JunctionIndex }
import ./old_router { max_lines }
import ./places { PlaceIndex }
import ./skim { Skim }
import ./strands { Strand, StrandIndex, StrandPage, strand_in, strands_per_page }
import ./tiles { Tile, extends, is_read, may_be_restricted, tile_size }

// The part that has to be read before the work can go on.
pub type Unread = tile(Int) | strand_page(Int) | junction_page(Int)

// A part that hasn't been read is empty. The tiles have no way along a link with a closed road.
pub type Atlas {
  pub readonly contents: Contents,
  pub readonly closed: Set<Int>,
  pub readonly tiles: List<Tile>,
  pub readonly closed_strands: BitSet,
  pub readonly strand_pages: List<StrandPage>,
  junction_pages: List<IndexPage>,
  parts_read: Size = 0,
}

// Returns none unless the skimmed file is the one that the atlas was made from, but for comments
// and closures, and the loader would accept it.
pub fn Atlas.for_roads(source: Source, take contents: Contents, skim: Skim) -> Atlas? {
  claim if succeeds and result is some(atlas) { atlas.contents.fingerprint == skim.fingerprint() }

  if skim.fingerprint() != contents.fingerprint { return none }
  if contents.line_count + skim.left_out_lines > max_lines { return none }

  Atlas {
    closed: Set.of(skim.closed),
    closed_strands: try find_closed_strands(source, contents, skim.closed),
    tiles: List.filled(contents.tiles.count(), Tile {}),
    strand_pages: List.filled(contents.strand_pages.count(), StrandPage {}),
    junction_pages: List.filled(contents.junctions.pages.count(), IndexPage {}),
    contents,
  }
}

// Returns none if one of the roads isn't there.
fn find_closed_strands(source: Source, contents: Contents, roads: [Int]) -> BitSet? {
  var strands = BitSet.new(), page = IndexPage {}, page_read = -1
  for number in roads.sorted() {
    known = contents.closed_roads.partition_point(other => other < number)
    if contents.closed_roads.get(known) == number {
      strands.add(contents.closed_strands[known])
      continue
    }

    k = try page_for(contents.roads, number)
    if k != page_read {
      (page, page_read) = (source.read_part<IndexPage>(contents.roads.pages, k), k)
    }

    strands.add(page.strands[try position_in(page, number - contents.roads.firsts[k])])
  }

  strands
}

fn page_for(index: Index, number: Int) -> Size? {
  Size.of(index.firsts.partition_point(first => first <= number) - 1)
}

fn position_in(page: IndexPage, offset: Int) -> Size? {
  at = page.offsets.partition_point(other => other < offset)
  if page.offsets.get(at) == offset { at } else { none }
}

pub fn Atlas.read_all(edit self, source: Source) {
  claim extends(@tiles, old @tiles)

  var tiles = source.read_shelf<Tile>(@contents.tiles)
  tiles.parallel_each((_, edit tile) => tile.close_links(@closed_strands))
  for k in 0..@tiles.size {
    if @tiles[k].starts.is_empty() { swap(edit @tiles[k], edit tiles[k]) }
  }

  @strand_pages = source.read_shelf<StrandPage>(@contents.strand_pages)
  @junction_pages = source.read_shelf<IndexPage>(@contents.junctions.pages)
}

// Some work is done again after each part, so a trip that needs very many gets them all.
const most_single_parts = 500

// Calls `work` again and again, reading each part that it lacks, until it returns.
pub inline fn Atlas.reading_as_needed<T: Owned>(
  edit self,
  source: Source,
  work: fn(Atlas) -> T fails Unread,
) -> T {
  loop {
    return work(self) catch Unread(part) {
      @read(source, part)
      continue
    }
  }
}

pub fn Atlas.read(edit self, source: Source, part: Unread) {
  claim extends(@tiles, old @tiles)

  @parts_read += 1
  if @parts_read > most_single_parts { return @read_all(source) }
  match part {
    :tile(k) => if @tiles[k].starts.is_empty() {
      @tiles[k] = source.read_part<Tile>(@contents.tiles, k)
      @tiles[k].close_links(@closed_strands)
    }
    :strand_page(k) => @strand_pages[k] = source.read_part<StrandPage>(@contents.strand_pages, k)
    :junction_page(k) =>
      @junction_pages[k] = source.read_part<IndexPage>(@contents.junctions.pages, k)
  }
}

pub fn Atlas.tile_of(self, place: PlaceIndex) -> read Tile {
  claim if succeeds {
    is_read(@tiles, place) and identical(result, @tiles[place / tile_size])
  }

  tile = @tiles[place / tile_size]
  if tile.starts.is_empty() { fail Unread.tile(place / tile_size) }
  @tiles[place / tile_size]
}

// The first of the places at the same crossing.
pub inline fn Atlas.own_place(self, place: PlaceIndex) -> PlaceIndex {
  var own = place
  while @tile_of(own).is_restricted(own % tile_size) { own -= 1 }
  own
}

// The last of them. A trip may end at any, whatever is banned from there.
pub fn Atlas.last_place(self, own: PlaceIndex) -> PlaceIndex {
  claim if succeeds { result >= own and not may_be_restricted(@tiles, result + 1) }

  var next = own + 1
  while next / tile_size < @tiles.size and @tile_of(next).is_restricted(next % tile_size) {
    next += 1
  }

  next - 1
}

pub fn Atlas.strand(self, index: StrandIndex) -> Strand {
  from self
  claim if succeeds { identical(strand_in(@strand_pages, index), some(result)) }

  @page_of(index).strand(index % strands_per_page) else panic("an atlas's strands make sense")
}

pub fn Atlas.prefetch_strand(self, index: StrandIndex) {
  @page_of(index).prefetch(index % strands_per_page)
}

fn Atlas.page_of(self, strand: StrandIndex) -> read StrandPage {
  k = strand / strands_per_page
  if @strand_pages[k].starts.is_empty() { fail Unread.strand_page(k) }
  @strand_pages[k]
}

// The position is the same as the loader's.
pub fn Atlas.find_junction(self, number: Int) -> JunctionIndex? {
  k = try page_for(@contents.junctions, number)
  at = try position_in(@junction_page(k), number - @contents.junctions.firsts[k])
  u32(k * index_page_size + at)
}

// A junction's number and its strand.
pub fn Atlas.junction(self, index: JunctionIndex) -> (Int, StrandIndex) {
  (k, at) = (index / index_page_size, index % index_page_size)
  page = @junction_page(k)
  (@contents.junctions.firsts[k] + page.offsets[at], page.strands[at])
}

fn Atlas.junction_page(self, k: Int) -> read IndexPage {
  if @junction_pages[k].offsets.is_empty() { fail Unread.junction_page(k) }
  @junction_pages[k]
}
