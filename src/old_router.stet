// The old C module in legacy/, which runs in a sandbox. old_router.c answers the port.
import ./network { Junction, JunctionIndex, Network, Road, Turn }
import ./route { Trip }

// The loader refuses a longer file.
pub const max_lines = 500_000_000

pub data BadLine { line_number: Size, problem: Text }

// `seconds` is none if there's no route, and `examined` counts the junctions that were searched.
pub data OldAnswer { seconds: Int?, examined: Size }

pub data Counts { junctions: Size, roads: Size, lines: Size }

// The numbers and names of some junctions or roads. Each has three words, which are where its name
// starts, and its number's low and high halves. One more says where the last name ends.
pub data Labels { words: List<u32>, names: Text }

// A road map that's held in C.
pub foreign type OldRouter

// A roads file that's being loaded. Its pieces each hold whole lines, and may be given to it in any
// order, from several cores at once.
pub foreign type Loader

pub port OldModule {
  Loader.begin(piece_count: Size) -> Loader
  Loader.read_piece(self, index: Size, text: Str)
  Loader.finish(take self, threads: Size) -> OldRouter fails BadLine
  OldRouter.junctions(self) readonly -> List<Junction>
  OldRouter.roads(self) readonly -> List<Road>
  OldRouter.banned_turns(self) readonly -> List<Turn>
  OldRouter.closed_roads(self) readonly -> List<Int>  // Their numbers.
  OldRouter.counts(self) readonly -> Counts

  // These give the same as flat lists, which cross much faster. For each road, `road_courses` has
  // four numbers: where it's from, where it's to, its seconds, and 1 if it's one-way.
  OldRouter.junction_labels(self, start: u32, end: u32) readonly -> Labels
  OldRouter.road_labels(self, start: u32, end: u32) readonly -> Labels
  OldRouter.road_courses(self, start: u32, end: u32) readonly -> List<u32>

  OldRouter.search(self, trip: Trip) readonly -> OldAnswer

  // The quickest time on from a trip's end, after any of the trip's quickest routes.
  OldRouter.search_onward(self, trip: Trip, to: JunctionIndex) readonly -> Int?
}

pub fn OldRouter.load(text: Str) -> OldRouter {
  loader = Loader.begin(1)
  loader.read_piece(0, text)
  loader.finish(1)
}

pub fn OldRouter.network(self) -> Network {
  // allow(slow-guard): this is the one place where the C code's lists are tested.
  Network { junctions: @junctions(), roads: @roads(), banned_turns: Set.of(@banned_turns()) }
}
