// Reads the roads file, a piece at a time on every core, so that it's never all in memory.
import cores
import io
import ./old_router { Loader, OldRouter }
import ./skim { Skim }

// A piece stays in a core's cache from when it's read until it's been used.
const usual_piece_size = 256 * 1024

// The whole lines that begin within one stretch of a file.
type Piece { buffer: List<u8>, start: Size, end: Size }

fn Piece.lines(self) -> [u8] { @buffer[@start..@end] }

// An open file that's cut into stretches of `piece_size`.
type Pieces { file: io.File, size: Size, piece_size: Size }

// Returns none for a pipe, which can only be read once and from its start, and for a file with no
// size, which the system may make up as it's read.
fn Pieces.open(path: Path, piece_size: Size) -> Pieces? {
  stat = try io.stat(path)
  if stat.kind is not :file or stat.size == 0 { return none }
  Pieces { file: io.open(path), size: stat.size, piece_size }
}

fn Pieces.count(self) -> Size { @size.ceil_div(@piece_size) }

fn Pieces.read_bytes(self, from: Int, to: Int) -> List<u8> {
  @file.read_exact(from, min(to, @size) - from) else fail @file.error(:changed)
}

// A line begins after a line feed, so this looks at the stretch that's one byte earlier.
fn Pieces.read(self, index: Int) -> Piece {
  from = max(index * @piece_size - 1, 0)
  length = min((index + 1) * @piece_size, @size) - 1 - from
  var buffer = @read_bytes(from, from + length + 1 + @piece_size / 256)
  start = if index == 0 { 0 } else { buffer[..length].find_or_end('\n') + 1 }
  if start > length { return Piece { buffer, start: 0, end: 0 } }

  var end = length
  loop {
    end += buffer[end..].find_or_end('\n')
    if end < buffer.size or from + end == @size { break }
    buffer.append(@read_bytes(from + end, from + end + @piece_size))
  }

  Piece { start, end: min(end + 1, buffer.size), buffer }
}

// Returns `f` of each piece's index and lines, or fails if the file changes meanwhile.
inline fn Pieces.map<T: Copy + Owned>(
  self,
  f: concurrent fn(Size, [u8]) -> T fails io.Error,
) -> List<T> {
  @file.fail_if_changed(() => {
    if @file.size() != @size { fail @file.error(:changed) }
    cores.map(List.filled_by(@count(), index => index), index => f(index, @read(index).lines()))
  })
}

fn joined(skims: [Skim]) -> Skim {
  var whole = Skim {}
  for skim in skims { whole.extend(skim) }
  whole
}

// Returns none if the file has to be loaded, since it can't be read twice or can't be read at all.
pub fn skim_file(path: Path, piece_size: Size = usual_piece_size) -> Skim? {
  {
    pieces = try Pieces.open(path, piece_size)
    some(joined(pieces.map((index, lines) => Skim.of(lines, is_file_start: index == 0))))
  } catch io.Error(_) {
    none
  }
}

// The skim is of the very bytes that the loader was given.
pub data Loaded { old_router: OldRouter, skim: Skim }

fn read_in_pieces(path: Path, piece_size: Size) -> (Loader, Skim)? {
  pieces = try Pieces.open(path, piece_size)
  loader = Loader.begin(pieces.count())
  skims = pieces.map((index, lines) => {
    loader.read_piece(index, lines.utf8() else fail io.error(path, :not_utf8))
    Skim.of(lines, is_file_start: index == 0)
  })

  (loader, joined(skims))
}

// Gives the file to the C loader.
pub fn load(path: Path, piece_size: Size = usual_piece_size) -> Loaded {
  if (read_in_pieces(path, piece_size) catch io.Error(_) { none }) is some((loader, skim)) {
    return Loaded { old_router: loader.finish(cores.count()), skim }
  }

  // Reading it whole tries again if the file was being edited, and words any other trouble.
  text = io.read_text(path)
  Loaded { old_router: OldRouter.load(text), skim: Skim.of(text, is_file_start: true) }
}
