// The numbers and names that directions need. A *strand* is a link or one road of a dead end, with
// its roads and junctions in order. The links come first, so each has the same position as in the
// skeleton.
import bytes { Bytes }
import leb128
import printf
import ./itinerary { Ban, Leg }
import ./layout { Label, Layout }
import ./network { JunctionIndex, RoadIndex, Turn }
import ./places { PlaceIndex }
import ./skeleton { Skeleton }
import ./tiles { PlaceNumbers }

pub type StrandIndex = u32

pub const strands_per_page = 512

// Strand k's record is records[starts[k]..starts[k + 1]]. It's a series of LEB128 numbers:
// - 0 for a dead end. For a link, 1 more than its first place, and then how far on its last is.
// - The first junction's label, which is its number and the position of its name in `names`.
// - For each road: its label, its seconds and flags, where its bans start and end if it has any,
//   and the next junction's label.
pub data StrandPage {
  starts: List<u32> = [],
  records: List<u8> = [],
  name_starts: List<u32> = [],
  names: List<u8> = [],  // These are safe to print.
  bans: List<Ban> = [],
}

pub StrandPage is Bytes { is_saved = true }

const forward_flag: u64 = 1
const backward_flag: u64 = 2
const bans_flag: u64 = 4
const flag_bits = 3

// A link's two crossings' own places. A dead end has none, and leads in from its first junction.
pub type LinkPlaces = (PlaceIndex, PlaceIndex)

pub inline fn StrandPage.prefetch(self, k: Int) {
  @records.prefetch(@starts[k])
  @records.prefetch(@starts[k + 1] - 1)
}

// The legs lead from the first junction to the last. A *position* counts the legs before a
// junction.
pub data Strand { places: LinkPlaces?, first: Label, legs: List<Leg> }

pub fn Strand.junction_at(self, position: Size) -> Label {
  require position <= @legs.size
  from self

  if position == 0 { @first } else { @legs[position - 1].to }
}

// The own place of the crossing at one end of a link. A dead end has none, so that gives 0.
pub fn Strand.place_at(self, end: Size) -> PlaceIndex {
  (first, last) = @places else return 0
  if end == 0 { first } else { last }
}

// Returns none if the page has no strand k, or its record makes no sense.
pub fn StrandPage.strand(self, k: Size) -> Strand? {
  from self
  claim never panics
  claim if result is not none { k + 1 < @starts.size }

  record = try @records.slice(try @starts.get(k), try @starts.get(k + 1))
  var at = 0, places: LinkPlaces? = none
  first_place = try read_number(record, edit at)
  if first_place > 0 {
    from = try u32.of(first_place - 1)
    distance = leb128.from_zigzag(try leb128.read(record, edit at))
    places = (from, try u32.of(try distance.checked_add(from)))
  }

  first = try @read_label(record, edit at)
  var legs = List<Leg>(), junction = first
  while at < record.size {
    road = try @read_label(record, edit at)
    flags = try leb128.read(record, edit at)
    bans_start = if flags & bans_flag == 0 { 0 } else { try read_number(record, edit at) }
    bans_end = if flags & bans_flag == 0 { 0 } else { try read_number(record, edit at) }
    next = try @read_label(record, edit at)
    legs.push(Leg {
      road,
      from: junction,
      to: next,
      seconds: try u32.of(flags >> flag_bits),
      goes_forward: flags & forward_flag != 0,
      goes_backward: flags & backward_flag != 0,
      bans: try @bans.slice(bans_start, bans_end),
    })

    junction = next
  }

  Strand { places, first, legs }
}

inline fn read_number(record: [u8], edit at: Int) -> Int? {
  Int.of(try leb128.read(record, edit at))
}

inline fn StrandPage.read_label(self, record: [u8], edit at: Int) -> Label? {
  from self

  number = try read_number(record, edit at)
  name = try read_number(record, edit at)
  Label {
    number,
    name: try @names.slice(try @name_starts.get(name), try @name_starts.get(name + 1)),
  }
}

// A strand in a list of pages, in which one that hasn't been read is empty.
pub spec fn strand_in(pages: [StrandPage], index: StrandIndex) -> Strand? {
  page = pages.get(index / strands_per_page) else return none
  if page.starts.size == 0 { none } else { page.strand(index % strands_per_page) }
}

// All that pages are made from.
pub data Pager {
  layout: read Layout,
  skeleton: read Skeleton,
  numbers: read PlaceNumbers,
  bans_after: read Map<RoadIndex, List<Turn>>,
}

pub fn strand_count(skeleton: Skeleton) -> Size { skeleton.links.size + skeleton.dead_ends.size }

// Where a strand starts, and how many roads it has.
data Outline { places: LinkPlaces?, first: JunctionIndex, road_count: u32 }

// Roads and junctions are all over memory. So each kind of fact is fetched for the whole page by a
// loop of its own, which lets the processor wait for many at once.
pub fn Pager.page(self, index: Int) -> StrandPage {
  start = index * strands_per_page
  var outlines = List<Outline>(), roads = List<RoadIndex>()
  for strand in start..min(start + strands_per_page, strand_count(@skeleton)) {
    outlines.push(@outline(strand, edit roads))
  }

  for road in roads { @layout.prefetch_course(road) }
  courses = roads.map(road => {
    @layout.roads.prefetch(road)
    @layout.course(road)
  })

  var junctions = List<JunctionIndex>(), at = 0
  for outline in outlines {
    var junction = outline.first
    junctions.push(junction)
    for course in courses[at..at + outline.road_count] {
      junction = course.other_end(junction)
      junctions.push(junction)
    }

    at += outline.road_count
  }

  for junction in junctions { @layout.junctions.prefetch(junction) }
  road_labels = roads.map(road => @layout.roads.label(road))
  for label in road_labels { label.name.prefetch(0) }
  junction_labels = junctions.map(junction => @layout.junctions.label(junction))

  var writer = PageWriter {}
  at = 0
  for k, outline in outlines {
    writer.put_places(outline.places)
    writer.put_label(junction_labels[at + k])
    for i in at..at + outline.road_count {
      (course, near) = (courses[i], junctions[i + k])
      flags = forward_flag * u64(not course.is_one_way or course.from == near)
        + backward_flag * u64(not course.is_one_way or course.from != near)
      writer.put_label(road_labels[i])
      @put_rules(edit writer.page, roads[i], (u64(course.seconds) << flag_bits) + flags)
      writer.put_label(junction_labels[i + k + 1])
    }

    writer.page.starts.push(u32(writer.page.records.size))
    at += outline.road_count
  }

  writer.page
}

// Adds the strand's roads to `roads`.
fn Pager.outline(self, strand: Int, edit roads: List<RoadIndex>) -> Outline {
  if @skeleton.links.get(strand) is some(link) {
    roads.extend(@skeleton.roads_of(link))
    return Outline {
      places: (@numbers.own_place(link.from), @numbers.own_place(link.to)),
      first: @skeleton.crossings[link.from],
      road_count: link.road_count,
    }
  }

  dead_end = @skeleton.dead_ends[strand - @skeleton.links.size]
  roads.push(dead_end.road)
  first = @layout.course(dead_end.road).other_end(dead_end.junction)
  Outline { places: none, first, road_count: 1 }
}

fn Pager.put_rules(self, edit page: StrandPage, road: RoadIndex, flags: u64) {
  turns = @bans_after.get(road) else return leb128.put(edit page.records, flags)
  leb128.put(edit page.records, flags + bans_flag)
  leb128.put(edit page.records, u64(page.bans.size))
  for turn in turns {
    page.bans.push(Ban {
      via: @layout.junctions.number(turn.via),
      to_road: @layout.roads.number(turn.to_road),
    })
  }

  leb128.put(edit page.records, u64(page.bans.size))
}

// A page has each name once. The first is the empty one.
type PageWriter {
  page: StrandPage = StrandPage { starts: [0], name_starts: [0, 0] },
  name_positions: Map<[u8], u32> = Map(),
}

fn PageWriter.put_places(edit self, places: LinkPlaces?) {
  (from, to) = places else return leb128.put(edit @page.records, 0)
  leb128.put(edit @page.records, u64(from) + 1)
  leb128.put_zigzag(edit @page.records, Int(to) - from)
}

inline fn PageWriter.put_label(edit self, label: Label) {
  from label

  leb128.put(edit @page.records, u64(label.number))
  position = if label.name.is_empty() { 0 } else { @position_of(label.name) }
  leb128.put(edit @page.records, position)
}

fn PageWriter.position_of(edit self, name: [u8]) -> u32 {
  from name

  unused = u32(@page.name_starts.size - 1)
  position = @name_positions.get_or_insert(name, unused)
  if position != unused { return position }

  @page.names.extend(printable(name))
  @page.name_starts.push(u32(@page.names.size))
  position
}

// A name from the roads file, as a page holds it.
pub fn printable(name: [u8]) -> List<u8> {
  if name.all(byte => ' ' <= byte <= '~') { return copy name }
  printf.replace_control_chars(name.utf8() else panic("the file is UTF-8")).into_bytes()
}
