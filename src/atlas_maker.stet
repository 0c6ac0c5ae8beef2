// Makes an atlas from the loader's network.
import bytes
import file_changes { Writer }
import parallel
import ./atlas_file { Contents, Index, IndexPage, index_page_size, shelve }
import ./layout { LabelBlocks, Layout, blocks_of }
import ./skeleton { Skeleton }
import ./skim { Skim }
import ./strands { Pager, StrandIndex, strand_count, strands_per_page }
import ./survey { Survey }
import ./tiles { PlaceNumbers, Tiler, tile_size }

// A small file is loaded in a few milliseconds, so it keeps the plain router, of which more is
// proved. And a Layout counts bytes in 32 bits.
pub fn suits(skim: Skim) -> Bool { 64 * 1024 <= skim.fingerprint.size < 1 << 32 }

// A search counts seconds in 32 bits. A route may use each road in both directions, and the search
// looks one link beyond it, so the roads have to take well under 2^32 seconds in all.
pub fn can_hold(layout: Layout) -> Bool {
  totals = parallel.map(blocks_of(layout.roads.count), ((start, end)) => {
    var seconds = 0
    for road in start..end { seconds += layout.course(u32(road)).seconds }
    seconds
  })

  totals.sum() < 1 << 30
}

// Returns the numbers of the landmark junctions. `line_count` is the whole file's.
pub fn save(path: Path, layout: Layout, skim: Skim, line_count: Size) -> List<Int> {
  var skeleton = Skeleton.of(layout)
  skeleton.gather_neighbors()
  ends = skeleton.ends_by_crossing()
  numbers = PlaceNumbers.of(skeleton, layout.junctions.count, layout.banned_turns)
  survey = Survey.of(skeleton, ends)

  var chosen = List<Int>()
  for crossing in survey.chosen {
    chosen.push_unique(layout.junctions.number(skeleton.crossings[crossing]))
  }

  (junction_strands, road_strands) = find_strands(layout, skeleton)
  var closed_roads = skim.closed.sorted()
  closed_roads.dedup()

  bans_after = layout.banned_turns.keys().group_by(turn => turn.from_road)
  pager = Pager { layout, skeleton, numbers, bans_after }
  tiler = Tiler { skeleton, ends, numbers, banned_turns: layout.banned_turns }
  atlas_file.save(path, (edit writer) => Contents {
    fingerprint: skim.fingerprint,
    line_count: line_count - skim.left_out_lines,
    chosen,
    unit: survey.unit,
    tiles: shelve(
      edit writer,
      numbers.count().ceil_div(tile_size),
      k => bytes.encode(tiler.tile(survey, k)),
    ),
    strand_pages: shelve(
      edit writer,
      strand_count(skeleton).ceil_div(strands_per_page),
      k => bytes.encode(pager.page(k)),
    ),
    junctions: add_index(edit writer, layout.junctions, junction_strands),
    roads: add_index(edit writer, layout.roads, road_strands),
    closed_roads,
    closed_strands: closed_roads.map(number => road_strands[layout.roads.position(number)]),
  })

  chosen
}

// The strand of each junction, and of each road.
fn find_strands(layout: Layout, skeleton: Skeleton) -> (List<StrandIndex>, List<StrandIndex>) {
  var of_junction = List.filled(layout.junctions.count, u32(0))
  var of_road = List.filled(layout.roads.count, u32(0))
  for strand, link in skeleton.links {
    if link.road_count == 0 { of_junction[skeleton.crossings[link.from]] = u32(strand) }
    for road in skeleton.roads_of(link) { of_road[road] = u32(strand) }
  }

  for i, dead_end in skeleton.dead_ends {
    strand = u32(skeleton.links.size + i)
    (of_junction[dead_end.junction], of_road[dead_end.road]) = (strand, strand)
  }

  for road, strand in of_road {
    if strand >= skeleton.links.size { continue }
    course = layout.course(u32(road))
    (of_junction[course.from], of_junction[course.to]) = (strand, strand)
  }

  (of_junction, of_road)
}

fn add_index(edit writer: Writer, labels: LabelBlocks, strands: [StrandIndex]) -> Index {
  firsts = List.filled_by(
    labels.count.ceil_div(index_page_size),
    k => labels.number(u32(k * index_page_size)),
  )
  pages = shelve(edit writer, firsts.size, k => {
    page = strands.chunk_up_to(k, index_page_size)
    offsets =
      List.filled_by(page.size, i => labels.number(u32(k * index_page_size + i)) - firsts[k])
    bytes.encode(IndexPage { offsets, strands: page })
  })

  Index { firsts, pages }
}
