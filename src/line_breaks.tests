import ./messy { unusual_breaks }

test "a break is found at any distance from either end of a text" {
  for line_break in unusual_breaks {
    for at in 0..140 {
      for rest in [0, 1, 2, 70] {
        expect find_unusual_break("{"x".repeat(at)}{line_break}{"x".repeat(rest)}") == at
      }
    }
  }
}

// These share bytes with a break.
expect find_unusual_break("\t\r\n Å … ¨ © \u{84} \u{2027} \u{202a} \u{3028}".repeat(9)) is none
expect find_unusual_break([0x85, 0xa8, 0xc2, 0xe2, 0x80]) is none
