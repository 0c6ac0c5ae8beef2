// These tests call the real C code, in its sandbox.
import random
import ./messy
import ./model { Sketch, junction_count }
import ./plain_loader { expect_loaded_plainly }

test "lines may come in any order, with comments, blank lines and any spacing" {
  network = OldRouter.load(
    "\u{feff}closed 7\r\nnoturn 9 20 7\n\n # a comment\noneway\t9  5 20 0\n"
      + "road 7 5 20 4294967295 Rue #1 d'Été \r\njunction 20 Mill\njunction 5"
  ).network()

  expect network.junctions
    == [Junction { number: 5, name: "" }, Junction { number: 20, name: "Mill" }]
  expect network.roads == [
    Road {
      number: 7,
      name: "Rue #1 d'Été",
      from: 0,
      to: 1,
      seconds: 4294967295,
      is_one_way: false,
      is_closed: true,
    },
    Road { number: 9, name: "", from: 0, to: 1, seconds: 0, is_one_way: true, is_closed: false },
  ]
  expect network.banned_turns.keys() == [Turn { from_road: 1, via: 1, to_road: 0 }]
}

expect OldRouter.load("").network().junctions.is_empty()

// Loads a small map with one more line, and returns what's wrong with that line.
fn problem_with(line: Str) -> Text? {
  _ = OldRouter.load(
    "junction 1\njunction 2\njunction 3\noneway 1 1 2 5\nroad 2 2 3 5\n{line}\n"
  ) catch e {
    expect e.line_number == 6
    return e.problem
  }

  none
}

test problem_with {
  "junction 9223372036854775807" => none
  "junction 9223372036854775808" => "a junction's number can't be more than 9223372036854775807"
  "junction"                     => "expected a junction's number, as a whole number"
  "junction 2"                   => "there's already a junction 2"
  "junction 4 a\0b"              => "the line has a zero byte"
  "# note\rclosed 1"             => "the line has a carriage return in it"
  "street 3 1 2 5"               => "expected junction, road, oneway, noturn or closed"
  "road 1 1 2 5"                 => "there's already a road 1"
  "road 3 1 4 5"                 => "there's no junction 4"
  "road 3 1 2 -5"                => "expected the seconds, as a whole number"
  "road 3 1 2 1.5"               => "expected the seconds, as a whole number"
  "road 3 1 2 4294967296"        => "the seconds can't be more than 4294967295"
  "closed 3"                     => "there's no road 3"
  "closed 1 2"                   => "expected the end of the line"
  "noturn 1 2 2"                 => none
  "noturn 1 2 2 2"               => "expected the end of the line"
  "noturn 1 2 3"                 => "there's no road 3"
  "noturn 1 1 1"                 => "road 1 doesn't lead into junction 1"
  "noturn 2 2 1"                 => "road 1 doesn't lead out of junction 2"
}

const sample = "junction 1 A\njunction 2\noneway 1 1 2 5 B\nroad 2 2 1 5\nnoturn 1 2 2\nclosed 2\n"

test "a damaged file is loaded or refused, and never crashes the loader" (at: u8, byte: u8?) {
  var text = copy sample.bytes
  index = Int(at) % text.size
  if byte is some(other) { text[index] = other } else { text.truncate(index) }

  router = OldRouter.load(text.utf8_lossy()) catch e {
    expect 1 <= e.line_number <= 7
    return
  }

  expect router.network().roads.size <= 2
}

// Loads the text as it is, and then with a few mistakes in it.
fn try_whole_and_spoiled(edit rng: random.Rng, whole: Str) {
  spoiled = messy.spoiled(edit rng, whole)
  for text in [whole, spoiled[..]] {
    expect_loaded_plainly(text, () => OldRouter.load(text).network())
  }
}

test "the loader reads a file as the plain one does, or finds the same mistake" (seed: u64) {
  var rng = random.new(seed)
  text = messy.roads_text(edit rng, 1 + rng.below(60))
  try_whole_and_spoiled(edit rng, text)
}

test "a file that's large enough to be sorted in parts is read as the plain loader reads it" {
  set_time_limit(120s)
  var rng = random.new(each(1, 2, 3))
  text = messy.roads_text(edit rng, 5000)
  try_whole_and_spoiled(edit rng, text)
}

test "a banned turn sends the search round the block, through one junction twice" {
  router = OldRouter.load("""
    junction 0
    junction 1
    junction 2
    junction 3
    junction 4
    oneway 0 0 1 10
    oneway 1 1 2 10
    oneway 2 1 3 1
    oneway 3 3 1 1
    noturn 0 1 1
    """)

  expect router.search(Trip { from: 0, to: 2 }) == OldAnswer { seconds: 22, examined: 4 }
  expect router.search(Trip { from: 0, to: 4 }) == OldAnswer { seconds: none, examined: 4 }
  expect router.search(Trip { from: 4, to: 4 }) == OldAnswer { seconds: 0, examined: 1 }
}

test "the old router's times are the model's" (seed: u64) {
  var rng = random.new(seed)
  sketch = Sketch.random(edit rng)
  router = OldRouter.load(sketch.file_text())
  for from in 0..junction_count {
    for to, seconds in sketch.times_from(from) {
      expect router.search(Trip { from: u32(from), to: u32(to) }).seconds == seconds
    }
  }
}
