// The maps and atlases that several modules' tests start from.
import io
import ./atlas { Atlas }
import ./atlas_file { Contents, Source }
import ./atlas_maker
import ./evidence { Parts }
import ./layout { Layout }
import ./old_router { OldRouter }
import ./skim { Skim }

const town_bytes: [u8] = embed "../examples/town.roads"

pub fn town() -> Text { town_bytes.utf8_lossy() }

// A roads file has to be this large for `prepare` to save an atlas.
pub const least_atlas_size = 64 * 1024

// A junction's line that's long enough to earn any map an atlas. With a blank `fill`, it has no
// name, and is the very line that the atlases in test/samples were made with.
pub fn padding(junction: Int = 99, fill: Str = "x") -> Text {
  "junction {junction} {fill.repeat(least_atlas_size - 1)}\n"
}

pub fn layout_of(roads: Str) -> Layout { Layout.fetch(OldRouter.load(roads)) }

// Saves an atlas of the roads, however small they are, on the test's disk.
pub fn saved_atlas(roads: Str) -> Source {
  old_router = OldRouter.load(roads)
  skim = Skim.of(roads, is_file_start: true)
  _ = atlas_maker.save("atlas", Layout.fetch(old_router), skim, old_router.counts().lines)
  Source.open("atlas")
}

pub fn atlas_bytes(roads: Str) -> List<u8> {
  _ = saved_atlas(roads)
  io.read("atlas")
}

pub fn contents_of(source: Source) -> Contents {
  source.read_contents() else panic("it's an atlas")
}

pub fn parts_of(source: Source) -> Parts { Parts.read(source, contents_of(source)) }

// Returns none if more has changed in today's roads than closures and comments.
pub fn try_to_open(source: Source, today: Str) -> Atlas? {
  Atlas.for_roads(source, contents_of(source), Skim.of(today, is_file_start: true))
}

// None of its parts has been read yet.
pub fn open_atlas(source: Source, today: Str) -> Atlas {
  try_to_open(source, today) else panic("only closures have changed")
}
