// Reads the roads file, a piece at a time on every core, to skim it or to load it. It's only read
// whole if it's a pipe, or if reading it in pieces meets any trouble.
import cores
import io
import ./line_breaks { find_unusual_break, unusual_break_problem }
import ./old_router { BadLine, Loader, OldRouter }
import ./skim { Skim }

// A piece stays in a core's cache from when it's read until it's been used.
const usual_piece_size = 128 * 1024

// An open file that's cut into stretches of `piece_size`.
type Pieces { file: io.File, size: Size, piece_size: Size }

// Returns none for a pipe, which can only be read once and from its start, and for a file with no
// size, which the system may make up as it's read.
fn Pieces.open(path: Path, piece_size: Size) -> Pieces? {
  stat = try io.stat(path)
  if stat.kind is not :file or stat.size == 0 { return none }
  Pieces { file: io.open(path), size: stat.size, piece_size }
}

fn Pieces.count(self) -> Size { @size.ceil_div(@piece_size) }

// Reads up to `length` more bytes into the buffer, after the `filled` that it has from `from` on.
// Returns how many it then has.
fn Pieces.read_more(self, edit buffer: List<u8>, from: Int, filled: Int, length: Int) -> Int {
  end = min(filled + length, @size - from)
  buffer.grow_to(end, 0)
  if @file.read_at(from + filled, edit buffer[filled..end]) != end - filled {
    fail @file.error(:changed)
  }

  end
}

// Reads the whole lines that begin within a piece, and returns where they are in the buffer. A line
// begins after a line feed, so this looks at the stretch that's one byte earlier.
fn Pieces.read(self, index: Int, edit buffer: List<u8>) -> (Int, Int) {
  from = max(index * @piece_size - 1, 0)
  length = min((index + 1) * @piece_size, @size) - 1 - from
  var filled = @read_more(edit buffer, from, 0, length + 1 + @piece_size / 256)
  start = if index == 0 { 0 } else { buffer[..length].find_or_end('\n') + 1 }
  if start > length { return (0, 0) }

  var end = length
  loop {
    end += buffer[end..filled].find_or_end('\n')
    if end < filled or from + end == @size { return (start, min(end + 1, filled)) }
    filled = @read_more(edit buffer, from, filled, @piece_size)
  }
}

fn is_cut_short(lines: [u8]) -> Bool { not lines.is_empty() and not lines.ends_with("\n") }

// A core takes a run of pieces at a time, for which it needs one buffer and one Skim.
const most_runs = 32

// Also passes each piece's index and lines to `visit`. Fails if the file changes meanwhile, is
// cut short or has an unusual line break.
inline fn Pieces.skim(self, visit: concurrent fn(Size, [u8]) fails io.Error) -> Skim {
  run_size = @count().ceil_div(most_runs)
  skims = @file.fail_if_changed(() => {
    if @file.size() != @size { fail @file.error(:changed) }
    cores.map(List.filled_by(@count().ceil_div(run_size), run => run * run_size), first => {
      var buffer = List<u8>(), skim = Skim {}
      for index in first..min(first + run_size, @count()) {
        (start, end) = @read(index, edit buffer)
        lines = buffer[start..end]
        if is_cut_short(lines) or find_unusual_break(lines) is not none {
          fail @file.error(:invalid)
        }

        visit(index, lines)
        skim.add_lines(lines, is_file_start: index == 0)
      }

      skim
    })
  })

  var whole = Skim {}
  for skim in skims { whole.extend(skim) }
  whole
}

// Returns none if the file has to be loaded, since it can't be read twice or has to be refused.
pub fn skim_file(path: Path, piece_size: Size = usual_piece_size) -> Skim? {
  {
    pieces = try Pieces.open(path, piece_size)
    some(pieces.skim((_, _) => {}))
  } catch io.Error(_) {
    none
  }
}

// The skim is of the very bytes that the loader was given.
pub data Loaded { old_router: OldRouter, skim: Skim }

// A closure that a skim missed would be in its fingerprint, and so would pass for part of the map.
pub fn Loaded.agrees_on_closures(self) -> Bool {
  Set.of(@skim.closed) == Set.of(@old_router.closed_roads())
}

fn read_in_pieces(path: Path, piece_size: Size) -> (Loader, Skim)? {
  pieces = try Pieces.open(path, piece_size)
  loader = Loader.begin(pieces.count())
  skim = pieces.skim((index, lines) => {
    loader.read_piece(index, lines.utf8() else fail io.error(path, :not_utf8))
  })

  (loader, skim)
}

// Gives the file to the C loader.
pub fn load(path: Path, piece_size: Size = usual_piece_size) -> Loaded {
  if (read_in_pieces(path, piece_size) catch io.Error(_) { none }) is some((loader, skim)) {
    return Loaded { old_router: loader.finish(cores.count()), skim }
  }

  // Reading it whole tries again if the file was being edited, and words any other trouble.
  contents = io.read(path)
  if is_cut_short(contents) {  // This comes first, since the cut may be inside a character.
    fail BadLine {
      line_number: contents.count(byte => byte == '\n') + 1,
      problem: "the last line has no line feed, so the file may be cut short",
    }
  }

  text = contents.utf8() else fail io.error(path, :not_utf8)
  if find_unusual_break(text) is some(at) {
    fail mistake_up_to_break(text[..(text.bytes[..at].find_last('\n') else -1) + 1])
  }

  Loaded { old_router: OldRouter.load(text), skim: Skim.of(text, is_file_start: true) }
}

// As with a carriage return, a malformed line that comes earlier is reported first. The loader is
// given one in place of the break's line, so that it stops there and looks up no numbers.
fn mistake_up_to_break(earlier_lines: Str) -> BadLine {
  line_number = earlier_lines.count("\n") + 1
  loader = Loader.begin(2)
  loader.read_piece(0, earlier_lines)
  loader.read_piece(1, "stop\n")
  _router = loader.finish(1) catch BadLine(bad) {
    if bad.line_number < line_number { return bad }
    return BadLine { line_number, problem: unusual_break_problem }
  }

  panic("the loader refuses a malformed line")
}
