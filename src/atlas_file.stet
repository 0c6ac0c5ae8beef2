// An atlas is a landmarks file that also holds the network, ready to search. It's in small parts,
// so that one trip only reads those along its way.
//
// The file is `magic`, the parts, the Contents, and then the size and checksum of the Contents.
// Those hold each part's checksum, so nothing that's been damaged by accident is used.
import bytes { Bytes }
import cores
import crc
import file_changes { Writer }
import io
import ./fingerprint { Fingerprint }
import ./skeleton { WalkLimit, no_walk_limit }
import ./strands { StrandIndex }

const magic = "directions atlas 1\n"
const trailer_size = 16

// Parts of one kind, which follow each other. Part k is from starts[k] up to starts[k + 1].
pub data Shelf { starts: List<Int>, checksums: List<u64> }

pub fn Shelf.count(self) -> Size { @checksums.size }

pub const index_page_size = 1024

// The junctions or the roads, in order of their numbers. `firsts` has each page's first number.
pub data Index { firsts: List<Int>, pages: Shelf }

// How far each number is above the page's first, and the strand that it's in. A crossing's strand
// is one of its links.
pub data IndexPage { offsets: List<Int> = [], strands: List<StrandIndex> = [] }

pub IndexPage is Bytes { is_saved = true }

pub data Contents {
  fingerprint: Fingerprint,  // Of the roads file that the atlas was made from.
  line_count: Size,          // The lines that the fingerprint covers.
  chosen: List<Int>,         // The landmark junctions.
  unit: Int,                 // The seconds in a unit of the tiles' rows.
  tiles: Shelf,
  strand_pages: Shelf,
  junctions: Index,
  roads: Index,

  // Most closures outlast the atlas, so those that it saw needn't be looked up. They're in order.
  closed_roads: List<Int>,
  closed_strands: List<StrandIndex>,

  // What the skeleton was made with. An atlas from before there was a limit doesn't have the field.
  walk_limit: WalkLimit = no_walk_limit,
}

pub Contents is Bytes { is_saved = true }

// Saves a file whole or not at all. `add_parts` returns where it put them.
pub fn save(path: Path, add_parts: fn(edit Writer) -> Contents fails io.Error) {
  file_changes.save_by_writer(path, (edit writer) => {
    writer.add(magic)
    contents = bytes.encode(add_parts(edit writer))
    writer.add(contents)
    writer.add(u64(contents.size).le_bytes())
    writer.add(crc.crc64(0, contents).le_bytes())
  })
}

// Makes `count` parts on every core, and adds them to the file. Returns where they are, and each
// as it will be read back.
pub inline fn shelve<T: Bytes<bytes.Anywhere> + Copy + Owned>(
  edit writer: Writer,
  count: Size,
  make: concurrent fn(Int) -> T,
) -> (Shelf, List<T>) {
  start = Shelf { starts: [writer.position()], checksums: [] }
  (used, shelf, parts) = cores.fold(
    List.filled_by(count, k => k),
    :in_order,
    (writer.take(), start, List<T>()),
    k => {
      encoded = bytes.encode(make(k))
      part = bytes.try_decode<T>(encoded) else panic("what's encoded can be decoded")
      (crc.crc64(0, encoded), encoded, part)
    },
    (edit so_far, take made) => {
      so_far.0.add(made.1)
      so_far.1.starts.push(so_far.0.position())
      so_far.1.checksums.push(made.0)
      so_far.2.push(take made.2)
    },
  )

  writer = used
  (shelf, parts)
}

// A landmarks file of either kind. One that's open stays as it is if `prepare` replaces it.
pub type Source = file(io.File) | contents(List<u8>)

pub data Damaged {}

// A pipe is read whole.
pub fn Source.open(path: Path) -> Source {
  if io.stat(path) is some(stat) and stat.kind is :file {
    :file(io.open(path))
  } else {
    :contents(io.read(path))
  }
}

fn Source.size(self) -> Size {
  match self {
    :file(file) => file.size()
    :contents(contents) => contents.size
  }
}

fn Source.read_bytes(self, start: Int, end: Int) -> List<u8>? {
  if not 0 <= start <= end <= @size() { return none }
  match self {
    :file(file) => file.read_exact(start, end - start)
    :contents(contents) => contents.slice(start, end).map(part => copy part)
  }
}

fn Source.read_checked<T: Bytes<bytes.Anywhere> + Owned>(
  self,
  start: Int,
  end: Int,
  checksum: u64,
) -> T {
  encoded = @read_bytes(start, end) else fail Damaged {}
  if crc.crc64(0, encoded) != checksum { fail Damaged {} }
  bytes.try_decode<T>(encoded) else fail Damaged {}
}

// For a file that isn't an atlas.
pub fn Source.decode_whole<T: Bytes<bytes.Anywhere> + Owned>(self) -> T {
  decoded = match self {
    :file(file) => bytes.try_decode<T>(file.read_all())
    :contents(contents) => bytes.try_decode<T>(contents)
  }

  decoded else fail Damaged {}
}

// Returns none if the file isn't an atlas.
pub fn Source.read_contents(self) -> Contents? {
  if @read_bytes(0, magic.size) != copy magic.bytes { return none }

  end = @size() - trailer_size
  trailer = @read_bytes(end, end + trailer_size) else fail Damaged {}
  size = Size.of(trailer.load_le64(0)) else fail Damaged {}
  @read_checked<Contents>(end - size, end, trailer.load_le64(8))
}

pub fn Source.read_part<T: Bytes<bytes.Anywhere> + Owned>(self, shelf: Shelf, k: Int) -> T {
  (some(start), some(end)) = (shelf.starts.get(k), shelf.starts.get(k + 1)) else fail Damaged {}
  @read_checked<T>(start, end, shelf.checksums[k])
}

pub fn Source.read_shelf<T: Bytes<bytes.Anywhere> + Copy + Owned>(self, shelf: Shelf) -> List<T> {
  cores.map(List.filled_by(shelf.count(), k => k), k => @read_part<T>(shelf, k))
}
