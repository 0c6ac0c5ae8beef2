// Makes an atlas from the loader's network.
import bytes
import file_changes { Writer }
import parallel
import tasks
import ./atlas_file { Contents, Index, IndexPage, Shelf, index_page_size, shelve }
import ./layout { Layout, blocks_of }
import ./network { Turn }
import ./plan { Listing, Plan }
import ./skeleton { Skeleton }
import ./skim { Skim }
import ./strands { Pager, StrandIndex, strand_count, strands_per_page }
import ./survey { Survey }
import ./tiles { PlaceNumbers, Tiler, tile_size }

// A small file is loaded in a few milliseconds, so it keeps the plain router, of which more is
// proved. And a Layout counts bytes in 32 bits.
pub fn suits(skim: Skim) -> Bool { 64 * 1024 <= skim.kept.size < 1 << 32 }

// A search counts seconds in 32 bits. A route may use each road in both directions, and the search
// looks one link beyond it, so the roads have to take well under 2^32 seconds in all.
pub fn can_hold(layout: Layout) -> Bool {
  totals = parallel.map(blocks_of(layout.roads.count), ((start, end)) => {
    var seconds = 0
    for road in start..end { seconds += layout.course(u32(road)).seconds }
    seconds
  })

  totals.sum() < 1 << 30
}

// Returns the numbers of the landmark junctions. `line_count` is the whole file's.
pub fn save(path: Path, take layout: Layout, skim: Skim, line_count: Size) -> List<Int> {
  var skeleton = Skeleton.of(layout)
  skeleton.gather_neighbors()
  numbers = PlaceNumbers.of(skeleton, layout.junctions.count, layout.banned_turns)

  var closed_roads = skim.closed.sorted(), chosen = List<Int>()
  closed_roads.dedup()
  var unsaved: Layout? = layout  // A closure can't give away what it captures, but can take this.
  atlas_file.save(path, (edit writer) => {
    named = add_named_parts(
      edit writer,
      unsaved.take() else panic("a file is only filled once"),
      skeleton,
      numbers,
      closed_roads,
    )
    (ends, survey) = while_syncing(edit writer, () => {
      ends = skeleton.ends_by_crossing()
      survey = Survey.of(skeleton, ends)
      (ends, survey)
    })

    for crossing in survey.chosen { chosen.push_unique(named.crossing_numbers[crossing]) }
    tiler = Tiler { skeleton, ends, numbers, banned_turns: named.banned_turns }
    Contents {
      fingerprint: skim.fingerprint(),
      line_count: line_count - skim.left_out_lines,
      chosen,
      unit: survey.unit,
      tiles: shelve(
        edit writer,
        numbers.count().ceil_div(tile_size),
        k => bytes.encode(tiler.tile(survey, k)),
      ),
      strand_pages: named.strand_pages,
      junctions: named.junctions,
      roads: named.roads,
      closed_roads,
      closed_strands: named.closed_strands,
    }
  })

  chosen
}

// Has the disk take what's been written so far during the work, so that the last sync is short.
inline fn while_syncing<T: Owned>(edit writer: Writer, work: concurrent fn() -> T) -> T {
  writer.flush()
  tasks.all(
    () => writer.sync(),
    () => {
      _ = tasks.yield_now()  // This lets the sync begin.
      work()
    },
  ).1
}

// The parts that have numbers and names, and the little that the tiles need from a Layout.
data NamedParts {
  strand_pages: Shelf,
  junctions: Index,
  roads: Index,
  closed_strands: List<StrandIndex>,
  crossing_numbers: List<Int>,
  banned_turns: Set<Turn>,
}

// These come first, so that the layout's memory is free for the survey.
fn add_named_parts(
  edit writer: Writer,
  take layout: Layout,
  skeleton: Skeleton,
  numbers: PlaceNumbers,
  closed_roads: [Int],
) -> NamedParts {
  bans_after = layout.banned_turns.keys().group_by(turn => turn.from_road)
  pager = Pager { layout, skeleton, numbers, bans_after }
  page_count = strand_count(skeleton).ceil_div(strands_per_page)
  strand_pages = shelve(edit writer, page_count, k => bytes.encode(pager.page(k)))
  plan = Plan.of(layout, skeleton, numbers)
  NamedParts {
    strand_pages,
    junctions: add_index(edit writer, plan.junctions),
    roads: add_index(edit writer, plan.roads),
    closed_strands: parallel.map(
      closed_roads,
      number => plan.roads[layout.roads.position(number)].strand,
    ),
    crossing_numbers: parallel.map(
      skeleton.crossings,
      junction => layout.junctions.number(junction),
    ),
    banned_turns: layout.banned_turns,
  }
}

fn add_index(edit writer: Writer, listings: [Listing]) -> Index {
  firsts = listings.chunks(index_page_size).map(page => page[0].number)
  pages = shelve(edit writer, firsts.size, k => {
    page = listings.chunk_up_to(k, index_page_size)
    bytes.encode(IndexPage {
      offsets: page.map(listing => listing.number - firsts[k]),
      strands: page.map(listing => listing.strand),
    })
  })

  Index { firsts, pages }
}
