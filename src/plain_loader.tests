// A slow, obvious reader of roads files, which says what loading one has to do.
import ./messy { unusual_breaks }
import ./network { Junction, Network, Road, Turn }
import ./old_router { BadLine }

// A line's numbers and name, before anything is looked up.
data Line { line_number: Size, keyword: Text, numbers: List<Int>, name: Text }

const blank = ascii_set(" \t")
const junction_field = ("a junction's number", Int.max_value())
const road_field = ("a road's number", Int.max_value())

fn next_word(text: Str) -> (Str, Str) {
  end = text.find_in(blank) else text.size
  (text[..end], text[end..].trim_start_chars(blank))
}

fn read_line(line_number: Size, whole: Str) -> Line? {
  if unusual_breaks.any(line_break => whole.contains(line_break)) {
    fail BadLine { line_number, problem: "the line has an unusual line break in it" }
  }

  if whole.has(0) {
    fail BadLine { line_number, problem: "the line has a zero byte" }
  }

  text = whole.trim_end_chars(ascii_set(" \t\r")).trim_start_chars(blank)
  if text.has('\r') {
    fail BadLine { line_number, problem: "the line has a carriage return in it" }
  }

  if text.is_empty() or text.starts_with("#") { return none }

  (keyword, after_keyword) = next_word(text)
  fields: List<(Str, Int)> = match keyword {
    "junction" => [junction_field]
    "road" | "oneway" => [road_field, junction_field, junction_field, ("the seconds", 4294967295)]
    "noturn" => [road_field, junction_field, road_field]
    "closed" => [road_field]
    else => fail BadLine {
      line_number,
      problem: "expected junction, road, oneway, noturn or closed",
    }
  }

  var numbers = List<Int>(), rest = after_keyword
  for (what, limit) in fields {
    (word, after) = next_word(rest)
    digits = word[..word.skip(0, ascii_set("0123456789"))]
    number = digits.parse_digits_max(10, limit)
    if number is none and not digits.is_empty() {
      fail BadLine { line_number, problem: "{what} can't be more than {limit}" }
    }

    if digits.size < word.size or word.is_empty() {
      fail BadLine { line_number, problem: "expected {what}, as a whole number" }
    }

    numbers.push(number else panic("it's in range"))
    rest = after
  }

  if (keyword == "noturn" or keyword == "closed") and not rest.is_empty() {
    fail BadLine { line_number, problem: "expected the end of the line" }
  }

  Line { line_number, keyword, numbers, name: rest }
}

fn Line.mistake(self, problem: Str) -> BadLine { BadLine { line_number: @line_number, problem } }

// Each number's position among the lines, which are in order.
fn positions(kind: Str, lines: [Line]) -> Map<Int, u32> {
  var found = Map<Int, u32>()
  for i, line in lines {
    if found.has(line.numbers[0]) {
      fail line.mistake("there's already a {kind} {line.numbers[0]}")
    }

    found[line.numbers[0]] = u32(i)
  }

  found
}

fn Line.look_up(self, field: Int, kind: Str, found: Map<Int, u32>) -> u32 {
  found.get(@numbers[field]) else fail @mistake("there's no {kind} {@numbers[field]}")
}

pub fn load(text: Str) -> Network {
  var lines = List<Line>()
  for i, whole in text.trim_prefix("\u{feff}").split('\n').list() {
    if read_line(i + 1, whole) is some(line) { lines.push(line) }
  }

  junction_lines =
    lines.filter(line => line.keyword == "junction").sorted_by(line => line.numbers[0])
  road_lines = lines
    .filter(line => line.keyword == "road" or line.keyword == "oneway")
    .sorted_by(line => line.numbers[0])
  junction_at = positions("junction", junction_lines)
  road_at = positions("road", road_lines)

  var roads = road_lines.map(line => Road {
    number: line.numbers[0],
    name: line.name,
    from: line.look_up(1, "junction", junction_at),
    to: line.look_up(2, "junction", junction_at),
    seconds: u32(line.numbers[3]),
    is_one_way: line.keyword == "oneway",
    is_closed: false,
  })

  for line in lines.filter(line => line.keyword == "closed") {
    roads[line.look_up(0, "road", road_at)].is_closed = true
  }

  var banned_turns = Set<Turn>()
  for line in lines.filter(line => line.keyword == "noturn") {
    from_road = line.look_up(0, "road", road_at)
    via = line.look_up(1, "junction", junction_at)
    to_road = line.look_up(2, "road", road_at)
    (before, after) = (roads[from_road], roads[to_road])
    if before.to != via and (before.is_one_way or before.from != via) {
      fail line.mistake("road {before.number} doesn't lead into junction {line.numbers[1]}")
    }

    if after.from != via and (after.is_one_way or after.to != via) {
      fail line.mistake("road {after.number} doesn't lead out of junction {line.numbers[1]}")
    }

    banned_turns.add(Turn { from_road, via, to_road })
  }

  Network {
    junctions: junction_lines.map(line => Junction { number: line.numbers[0], name: line.name }),
    roads,
    banned_turns,
  }
}

// The real loader has to make the same network of the text, or find the same mistake.
pub fn expect_loaded_plainly<E>(text: Str, really_load: fn() -> Network fails BadLine | E) {
  network = load(text) catch mistake {
    _ = really_load() catch BadLine(e) {
      expect e == mistake
      return
    }

    panic("the loader missed a mistake on line {mistake.line_number}")
  }

  expect really_load() == network
}
