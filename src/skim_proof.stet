// What a skim has to find, said a line at a time. None of this is compiled.
part of skim

spec fn words_of(line: [u8]) -> [u8] {
  line.trim_end_chars(blank_or_return).trim_start_chars(blank)
}

// The road that a line closes, as a list of one or none.
spec fn closures_on(line: [u8]) -> [Int] {
  rest = words_of(line).strip_prefix("closed") else return []
  digits = rest.trim_start_chars(blank)
  if digits.size < rest.size and digits.parse_digits(10) is some(road) { [road] } else { [] }
}

spec fn is_a_comment(words: [u8]) -> Bool {
  words.starts_with("#") and not words.has(0) and not words.has('\r') and is_utf8(words)
}

spec fn is_left_out(line: [u8]) -> Bool {
  closures_on(line).size > 0 or words_of(line).size == 0 or is_a_comment(words_of(line))
}

// The roads that are closed by the line that begins at `at`, and by all the later lines.
spec fn closures_from(text: [u8], at: Int) -> [Int] {
  decreases text.size - at

  if not 0 <= at < text.size { return [] }
  end = at + text[at..].find_or_end('\n')
  closures_on(text[at..end]) + closures_from(text, min(end + 1, text.size))
}

// Those of the same lines that aren't left out.
spec fn kept_from(text: [u8], at: Int) -> [u8] {
  decreases text.size - at

  if not 0 <= at < text.size { return [] }
  end = at + text[at..].find_or_end('\n')
  next = min(end + 1, text.size)
  if is_left_out(text[at..end]) {
    kept_from(text, next)
  } else {
    text[at..next] + kept_from(text, next)
  }
}

// So the skim may pass over a run of lines that all begin in the usual way.
proof fn usual_lines_are_kept(text: [u8], from: Int, to: Int) {
  require 0 <= from <= to <= text.size
  require from == to
    or (from > 0 and text[from - 1] == '\n' and (to == text.size or text[to - 1] == '\n'))
  require every start in from..to { not is_unusual_start(text[start - 1], text[start]) }
  claim closures_from(text, from) == closures_from(text, to)
  claim kept_from(text, from) == text[from..to] + kept_from(text, to)
  decreases to - from

  if from < to {
    spec end = from + text[from..].find_or_end('\n')
    spec next = min(end + 1, text.size)
    usual_lines_are_kept(text, next, to)
  }
}
