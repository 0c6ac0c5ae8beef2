// Skims a roads file, to find its closures, and to tell whether anything else has changed in it but
// comments and blank lines.
part skim_proof

import masks
import ./fingerprint { Fingerprint, Fingerprinter }

// `kept` has the lines that lay out the network: junctions, roads and bans. A line with a mistake
// in it counts as one of those, so that it's left for the loader to refuse.
pub data Skim {
  kept: Fingerprinter = Fingerprinter.new(),
  closed: List<Int> = [],    // The road of each closure, which may not exist.
  left_out_lines: Size = 0,  // Closures, comments and blank lines.
}

const blank = ascii_set(" \t")
const blank_or_return = ascii_set(" \t\r")
const byte_order_mark = "\u{feff}"

pub fn Skim.fingerprint(self) -> Fingerprint { @kept.finish() }

pub fn Skim.of(lines: [u8], is_file_start: Bool) -> Skim {
  var skim = Skim {}
  skim.add_lines(lines, is_file_start)
  skim
}

// Skims the next whole lines of a file.
pub fn Skim.add_lines(edit self, lines: [u8], is_file_start: Bool) {
  spec body = if is_file_start { lines.strip_prefix(byte_order_mark) else lines } else { lines }

  // No closure is missed, and none is made up.
  claim @closed == old @closed + closures_from(body, 0)

  // Every line is fingerprinted unless it's a closure, a comment or blank.
  claim @kept.text == old @kept.text + kept_from(body, 0)

  text = if is_file_start { lines.strip_prefix(byte_order_mark) else lines } else { lines }
  var start: Size = 0, at: Size = 0  // The lines from `start` up to `at` have yet to be added.
  while at < text.size {
    invariant @closed + closures_from(text, at) == old @closed + closures_from(text, 0)
    invariant @kept.text + text[start..at] + kept_from(text, at)
      == old @kept.text + kept_from(text, 0)

    end = at + text[at..].find_or_end('\n')
    spec next = min(end + 1, text.size)
    if @leave_out(text[at..end]) {
      @kept.add(text[start..at])
      start = min(end + 1, text.size)
    }

    at = next_unusual_line(text, end)
    proof usual_lines_are_kept(text, next, at)
  }

  @kept.add(text[start..])
}

// Adds a skim of the lines that come next in the file.
pub fn Skim.extend(edit self, later: Skim) {
  @kept.extend(later.kept)
  @closed.extend(later.closed)
  @left_out_lines += later.left_out_lines
}

// Returns true if the loader would take the line as a closure, a comment or a blank line.
fn Skim.leave_out(edit self, line: [u8]) -> Bool {
  claim result == is_left_out(line) and identical(@kept, old @kept)
  claim @closed == old @closed + closures_on(line)

  words = line.trim_end_chars(blank_or_return).trim_start_chars(blank)
  if words.strip_prefix("closed") is some(rest) {
    digits = rest.trim_start_chars(blank)
    road = digits.parse_digits(10) else return false
    if digits.size == rest.size { return false }
    @closed.push(road)
  } else if not words.is_empty() and not is_comment(words) {
    return false
  }

  @left_out_lines += 1
  true
}

fn is_comment(words: [u8]) -> Bool {
  claim result == is_a_comment(words)

  words.starts_with("#") and not words.has(0) and not words.has('\r') and words.utf8() is not none
}

// Every keyword but "closed" begins with a byte that comes after c, as no blank or # does.
fn is_unusual_start(before: u8, byte: u8) -> Bool { (before == '\n') & (byte <= 'c') }

// Where the next line that might be left out begins, or else the end of the text.
simd fn next_unusual_line(text: [u8], from: Size) -> Size {
  require from <= text.size
  claim min(from + 1, text.size) <= result <= text.size
  claim result == text.size or text[result - 1] == '\n'
  claim every start in from + 1..result { not is_unusual_start(text[start - 1], text[start]) }

  var at = from
  while at + 65 <= text.size {
    found = masks.bitmask_x64(k => is_unusual_start(text[at + k], text[at + k + 1]))
    if found != 0 { return at + masks.first_set_bit(found) + 1 }
    at += 64
  }

  for start in at + 1..text.size {
    if is_unusual_start(text[start - 1], text[start]) { return start }
  }

  text.size
}
