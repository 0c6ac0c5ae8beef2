// Skims a roads file, to tell whether anything has changed in it but closures and comments.
import masks
import ./fingerprint { Fingerprint, Fingerprinter }

// `kept` has the lines that lay out the network: junctions, roads and bans. A line with a mistake
// in it counts as one of those, so that it's left for the loader to refuse.
pub data Skim {
  kept: Fingerprinter = Fingerprinter.new(),
  closed: List<Int> = [],    // The road of each closure, which may not exist.
  left_out_lines: Size = 0,  // Closures, comments and blank lines.
}

const blank = ascii_set(" \t")
const byte_order_mark = "\u{feff}"

pub fn Skim.fingerprint(self) -> Fingerprint { @kept.finish() }

pub fn Skim.of(lines: [u8], is_file_start: Bool) -> Skim {
  var skim = Skim {}
  skim.add_lines(lines, is_file_start)
  skim
}

// Skims the next whole lines of a file.
pub fn Skim.add_lines(edit self, lines: [u8], is_file_start: Bool) {
  text = if is_file_start { lines.strip_prefix(byte_order_mark) else lines } else { lines }
  var kept_from = 0, at = 0
  while at < text.size {
    end = at + text[at..].find_or_end('\n')
    if @leave_out(text[at..end]) {
      @kept.add(text[kept_from..at])
      kept_from = min(end + 1, text.size)
    }

    at = next_unusual_line(text, end)
  }

  @kept.add(text[kept_from..])
  if kept_from < text.size and not text.ends_with("\n") { @kept.add("\n") }
}

// Adds a skim of the lines that come next in the file.
pub fn Skim.extend(edit self, later: Skim) {
  @kept.extend(later.kept)
  @closed.extend(later.closed)
  @left_out_lines += later.left_out_lines
}

// Returns true if the loader would take the line as a closure, a comment or a blank line.
fn Skim.leave_out(edit self, line: [u8]) -> Bool {
  words = line.trim_end_chars(ascii_set(" \t\r")).trim_start_chars(blank)
  if words.strip_prefix("closed") is some(rest) {
    digits = rest.trim_start_chars(blank)
    road = digits.parse_digits(10) else return false
    if digits.size == rest.size { return false }
    @closed.push(road)
  } else if not words.is_empty() and not is_comment(words) {
    return false
  }

  @left_out_lines += 1
  true
}

fn is_comment(words: [u8]) -> Bool {
  words.starts_with("#") and not words.has(0) and not words.has('\r') and words.utf8() is not none
}

// Every keyword but "closed" begins with a byte that comes after c, as no blank or # does.
fn is_unusual_start(before: u8, byte: u8) -> Bool { (before == '\n') & (byte <= 'c') }

// Where the next line that might be left out begins, or else the end of the text.
simd fn next_unusual_line(text: [u8], from: Size) -> Size {
  var at = from
  while at + 65 <= text.size {
    found = masks.bitmask_x64(k => is_unusual_start(text[at + k], text[at + k + 1]))
    if found != 0 { return at + masks.first_set_bit(found) + 1 }
    at += 64
  }

  for start in at + 1..text.size {
    if is_unusual_start(text[start - 1], text[start]) { return start }
  }

  text.size
}
