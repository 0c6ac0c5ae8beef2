// The characters that end a line in some editors, though only a line feed does here. A comment or a
// name would swallow whatever came after one.
import masks

pub const unusual_break_problem = "the line has an unusual line break in it"

pub spec fn has_unusual_break(text: [u8]) -> Bool {
  any at in 0..text.size { starts_with_break(text[at..]) }
}

spec fn starts_with_break(text: [u8]) -> Bool {
  text.starts_with("\u{b}")
    or text.starts_with("\u{c}")
    or text.starts_with("\u{85}")
    or text.starts_with("\u{2028}")
    or text.starts_with("\u{2029}")
}

// Where the first one begins. Every run looks through the whole roads file with this.
pub simd fn find_unusual_break(text: [u8]) -> Size? {
  claim (result is not none) == has_unusual_break(text)
  claim if result is some(first) {
    first < text.size and every end in 0..first + 1 { not has_unusual_break(text[..end]) }
  }

  var at: Size = 0
  while at + 66 <= text.size {
    invariant every k in 0..at { not starts_with_break(text[k..]) }

    found = masks.bitmask_x64(k => begin_break(text[at + k], text[at + k + 1], text[at + k + 2]))
    if found != 0 { break }
    at += 64
  }

  for start in at..text.size {
    if begin_break(text[start], text.get(start + 1) else 0, text.get(start + 2) else 0) {
      return start
    }
  }

  none
}

// Whether these bytes begin with the UTF-8 for one.
inline fn begin_break(first: u8, second: u8, third: u8) -> Bool {
  (first == 0x0b)
    | (first == 0x0c)
    | ((first == 0xc2) & (second == 0x85))
    | ((first == 0xe2) & (second == 0x80) & ((third == 0xa8) | (third == 0xa9)))
}
