// The loader's junctions, roads and bans, without the closures. It's a Network in a few large
// blocks, which is many times quicker to fetch from C.
import cores
import ./network { JunctionIndex, RoadIndex, Turn }
import ./old_router { Labels, OldRouter }

pub const block_size = 4096

pub data Course { from: JunctionIndex, to: JunctionIndex, seconds: u32, is_one_way: Bool }

// The end of the road that isn't `near`, which is one of them.
pub fn Course.other_end(self, near: JunctionIndex) -> JunctionIndex { @from ^ @to ^ near }

pub data Label { number: Int, name: [u8] }

// Every junction's or every road's label, in order of their numbers.
pub data LabelBlocks { count: Size, blocks: List<Labels> }

pub inline fn LabelBlocks.number(self, index: u32) -> Int { @label(index).number }

pub inline fn LabelBlocks.label(self, index: u32) -> Label {
  block = @blocks[index / block_size]
  at = 3 * (index % block_size)
  words = block.words[at..at + 4]
  Label { number: (Int(words[2]) << 32) + words[1], name: block.names.bytes[words[0]..words[3]] }
}

pub inline fn LabelBlocks.prefetch(self, index: u32) {
  words = @blocks[index / block_size].words[..]
  words.prefetch(3 * (index % block_size))
  words.prefetch(3 * (index % block_size) + 3)
}

pub type Layout {
  pub readonly junctions: LabelBlocks,
  pub readonly roads: LabelBlocks,
  pub readonly banned_turns: Set<Turn>,
  courses: List<List<u32>>,
}

// The names have to take less than 4 GiB.
pub fn Layout.fetch(old_router: OldRouter) -> Layout {
  counts = old_router.counts()
  junctions = cores.map(blocks_of(counts.junctions), ((start, end)) => {
    old_router.junction_labels(start, end)
  })

  road_blocks = blocks_of(counts.roads)
  roads = cores.map(road_blocks, ((start, end)) => old_router.road_labels(start, end))
  Layout {
    junctions: LabelBlocks { count: counts.junctions, blocks: junctions },
    roads: LabelBlocks { count: counts.roads, blocks: roads },
    banned_turns: Set.of(old_router.banned_turns()),
    courses: cores.map(road_blocks, ((start, end)) => old_router.road_courses(start, end)),
  }
}

// Where each block starts and ends.
pub fn blocks_of(count: Size) -> List<(u32, u32)> {
  List.filled_by(count.ceil_div(block_size), k => {
    (u32(k * block_size), u32(min((k + 1) * block_size, count)))
  })
}

pub inline fn Layout.course(self, road: RoadIndex) -> Course {
  numbers = @courses[road / block_size].chunk(road % block_size, 4)
  Course { from: numbers[0], to: numbers[1], seconds: numbers[2], is_one_way: numbers[3] == 1 }
}

pub inline fn Layout.prefetch_course(self, road: RoadIndex) {
  @courses[road / block_size].prefetch(road % block_size * 4)
}
