// Makes an atlas from the loader's network, if the roads suit one, and audits a saved one again.
import file_changes { Writer }
import io
import parallel
import tasks
import ./atlas_file { Contents, Damaged, Index, IndexPage, Shelf, Source, index_page_size, shelve }
import ./audit
import ./evidence { Evidence, Parts }
import ./layout { Layout, blocks_of }
import ./locality { gather_neighbors }
import ./plan { Listing, Plan }
import ./roads_file { Loaded }
import ./skeleton { Skeleton, WalkLimit, usual_walk_limit }
import ./skim { Skim }
import ./strands { Pager, StrandPage, strand_count, strands_per_page }
import ./survey { Survey }
import ./tiles { PlaceNumbers, Tiler, tile_size }

// A small file is loaded in a few milliseconds, so it keeps the plain router, which takes nothing
// on trust. And a Layout counts bytes in 32 bits.
pub fn suits(loaded: Loaded) -> Bool {
  64 * 1024 <= loaded.skim.kept.size < 1 << 32 and loaded.agrees_on_closures()
}

// A search counts seconds in 32 bits. A route may use each road in both directions, and the search
// looks one link beyond it, so the roads have to take well under 2^32 seconds in all.
pub fn can_hold(layout: Layout) -> Bool {
  totals = parallel.map(blocks_of(layout.roads.count), ((start, end)) => {
    var seconds = 0
    for road in start..end { seconds += layout.course(u32(road)).seconds }
    seconds
  })

  totals.sum() < 1 << 30
}

// Returns the numbers of the landmark junctions. `line_count` is the whole file's.
pub fn save(path: Path, take layout: Layout, skim: Skim, line_count: Size) -> List<Int> {
  claim if succeeds { approve returned _ }

  var chosen = List<Int>()
  var unsaved: Layout? = layout  // A closure can't give away what it captures, but can take this.
  atlas_file.save(path, (edit writer) => {
    evidence = add_parts(
      edit writer,
      unsaved.take() else panic("a file is only filled once"),
      skim,
      line_count,
    )
    chosen = evidence.parts.contents.chosen
    approve(edit writer, evidence)
  })

  chosen
}

// Only an atlas that has passed its audit gets the Contents that complete it.
fn approve(edit writer: Writer, evidence: Evidence) -> Contents {
  claim if succeeds {
    evidence.is_true() and identical(result, evidence.parts.contents)
  }

  if not while_syncing(edit writer, () => audit.passes(evidence)) {
    panic("the atlas that was made isn't true to the roads")
  }

  evidence.parts.contents
}

// The same roads and limit always give the same skeleton, so an atlas can be audited again later.
fn skeleton_of(layout: Layout, walk_limit: WalkLimit) -> (Skeleton, PlaceNumbers) {
  var skeleton = Skeleton.of(layout, walk_limit)
  gather_neighbors(edit skeleton)
  numbers = PlaceNumbers.of(skeleton, layout.junctions.count, layout.banned_turns)
  (skeleton, numbers)
}

pub fn plan_for(layout: Layout, walk_limit: WalkLimit = usual_walk_limit) -> Plan {
  (skeleton, numbers) = skeleton_of(layout, walk_limit)
  Plan.of(layout, skeleton, numbers)
}

// `something_else` is a file that isn't an atlas of these roads, or that can't be read.
pub type Verdict = true_atlas | false_atlas | something_else

// Audits a saved atlas again, names included, whatever its checksums say.
pub fn judge(source: Source, loaded: Loaded) -> Verdict {
  {
    contents = source.read_contents() else return :something_else
    if contents.fingerprint != loaded.skim.fingerprint() or not suits(loaded) {
      return :something_else
    }

    layout = Layout.fetch(loaded.old_router)
    if not can_hold(layout) { return :false_atlas }

    plan = plan_for(layout, contents.walk_limit)
    evidence = Evidence { parts: Parts.read(source, contents), plan }
    is_true = audit.passes(evidence) and audit.has_true_names(evidence, layout)
    if is_true { Verdict.true_atlas } else { :false_atlas }
  } catch e {
    match e {
      Damaged(_) => :false_atlas
      io.Error(_) => :something_else
    }
  }
}

fn add_parts(edit writer: Writer, take layout: Layout, skim: Skim, line_count: Size) -> Evidence {
  (skeleton, numbers) = skeleton_of(layout, usual_walk_limit)

  // The names come first, so that the layout's memory is free for the survey.
  (strand_shelf, strand_pages) = add_strands(edit writer, layout, skeleton, numbers)
  plan = Plan.of(layout, skeleton, numbers)
  _ = take layout
  (junctions, junction_pages) = add_index(edit writer, plan.junctions)
  (roads, road_pages) = add_index(edit writer, plan.roads)

  (ends, survey) = while_syncing(edit writer, () => {
    ends = skeleton.ends_by_crossing()
    survey = Survey.of(skeleton, ends)
    (ends, survey)
  })

  tiler = Tiler { skeleton, ends, numbers, banned_turns: plan.banned_turns }
  (tile_shelf, tiles) =
    shelve(edit writer, numbers.count().ceil_div(tile_size), k => tiler.tile(survey, k))

  var closed_roads = skim.closed.sorted(), chosen = List<Int>()
  closed_roads.dedup()
  for crossing in survey.chosen {
    chosen.push_unique(plan.junctions[skeleton.crossings[crossing]].number)
  }

  contents = Contents {
    fingerprint: skim.fingerprint(),
    line_count: line_count - skim.left_out_lines,
    chosen,
    unit: survey.unit,
    tiles: tile_shelf,
    strand_pages: strand_shelf,
    junctions,
    roads,
    closed_strands: parallel.map(closed_roads, number => {
      plan.roads[plan.roads.partition_point(road => road.number < number)].strand
    }),
    closed_roads,
    walk_limit: usual_walk_limit,
  }

  Evidence { parts: Parts { contents, tiles, strand_pages, junction_pages, road_pages }, plan }
}

// Has the disk take what's been written so far during the work, so that the last sync is short.
inline fn while_syncing<T: Owned>(edit writer: Writer, work: concurrent fn() -> T) -> T {
  writer.flush()
  tasks.all(
    () => writer.sync(),
    () => {
      _ = tasks.yield_now()  // This lets the sync begin.
      work()
    },
  ).1
}

fn add_strands(
  edit writer: Writer,
  layout: Layout,
  skeleton: Skeleton,
  numbers: PlaceNumbers,
) -> (Shelf, List<StrandPage>) {
  bans_after = layout.banned_turns.keys().group_by(turn => turn.from_road)
  pager = Pager { layout, skeleton, numbers, bans_after }
  shelve(edit writer, strand_count(skeleton).ceil_div(strands_per_page), k => pager.page(k))
}

fn add_index(edit writer: Writer, listings: [Listing]) -> (Index, List<IndexPage>) {
  firsts = listings.chunks(index_page_size).map(page => page[0].number)
  (shelf, pages) = shelve(edit writer, firsts.size, k => {
    page = listings.chunk_up_to(k, index_page_size)
    IndexPage {
      offsets: page.map(listing => listing.number - firsts[k]),
      strands: page.map(listing => listing.strand),
    }
  })

  (Index { firsts, pages: shelf }, pages)
}
