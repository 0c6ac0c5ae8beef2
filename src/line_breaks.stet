// The characters that end a line in some editors, though only a line feed does here. A comment or a
// name would swallow whatever came after one.

pub spec fn has_unusual_break(text: [u8]) -> Bool {
  any at in 0..text.size { starts_with_break(text[at..]) }
}

spec fn starts_with_break(text: [u8]) -> Bool {
  text.starts_with("\u{b}")
    or text.starts_with("\u{c}")
    or text.starts_with("\u{85}")
    or text.starts_with("\u{2028}")
    or text.starts_with("\u{2029}")
}
