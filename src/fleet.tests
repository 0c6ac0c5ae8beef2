import random

// There are junctions and roads from 0 to 9, and each road only leads to the junction of its
// number.
fn one_digit(number: Int) -> u32? {
  if 0 <= number <= 9 { u32(number) } else { none }
}

fn fleet_in(text: [u8]) -> List<Vehicle> {
  parse_fleet(text, one_digit, (number, junction) => {
    Approach { road: try one_digit(number), leads_there: number == junction }
  })
}

fn fleet_problem(line: Str) -> Text? {
  _ = fleet_in("A1 van 1\n\n{line}") catch e {
    return e.message.strip_prefix("line 3 of the fleet: ") else panic("it names the wrong line")
  }

  none
}

fn calls_problem(line: Str) -> Text? {
  _ = parse_calls("C1 van 1\n\n{line}", one_digit) catch e {
    return e.message.strip_prefix("line 3 of the calls: ") else panic("it names the wrong line")
  }

  none
}

test "a vehicle's options come in either order, among comments and any spacing" {
  fleet = fleet_in(
    "\u{feff}# Monday\r\n by\tfree 2 by 2 free 4294967295 \r\n\r\nB x 3 free 7 by 3\nb x 4"
  )
  expect fleet.map(vehicle => vehicle.driver) == [
    Driver { from: 2, arrived_by: 2, wait: 4294967295 },
    Driver { from: 3, arrived_by: 3, wait: 7 },
    Driver { from: 4 },
  ]
  expect fleet[0].name == "by".bytes and fleet[0].kind == "free".bytes
}

test "a call's destination comes before or after its limit" {
  calls = parse_calls("A x 1 then 2 within 9\nB x 1 within 8 then 1\nthen then 3", one_digit)
  expect calls.map(call => call.destination) == [some(2), some(1), none]
  expect calls.map(call => call.time_limit) == [some(9), some(8), none]
}

test "names and kinds that aren't UTF-8 stay different" {
  fleet = fleet_in(concat([[0xe8], " ", [0xe8], " 1\n", [0xe9], " ", [0xe9], " 1\n"]))
  expect fleet[0].name != fleet[1].name and fleet[0].kind != fleet[1].kind
}

test fleet_problem {
  "a1 van 1"         => none
  "A1 tow 2"         => "the name A1 is repeated"
  "A2 van 10"        => "there's no junction 10"
  "A2 van 1 by 10"   => "there's no road 10"
  "A2 van 1 by 2"    => "road 2 doesn't lead into junction 1"
  "# note\rA2 van 1" => "the line has a carriage return in it"
}

test calls_problem {
  "C2 any 1 within 0"          => none
  "C2 any 1 within 4294967295" => none
  "C2 van 1 then 10"           => "there's no junction 10"
  "C1 tow 2"                   => "the name C1 is repeated"
  "C2 van -1"                  => "there's no junction -1"
}

test "a line with a part that's missing, repeated, unknown or out of range is malformed" {
  for rest in [
    "", "x", "1 by", "1 by x", "1 by 1 by 1", "1 free 1 free 1", "1 free -1", "1 free 4294967296",
    "1 free 1.5", "1 within 5", "1 then 2", "1 BY 1", "1 # note",
  ] {
    expect fleet_problem("A2 van {rest}")
      == "expected NAME KIND JUNCTION, and perhaps by ROAD and free SECONDS"
  }

  for rest in [
    "",
    "1 within",
    "1 within -1",
    "1 within 4294967296",
    "1 within 1 within 1",
    "1 then",
    "1 then x",
    "1 then within 5",
    "1 then 2 then 2",
    "1 then 2 within 5 then 3",
    "1 by 1",
    "1 free 1",
  ] {
    expect calls_problem("C2 van {rest}")
      == "expected NAME KIND JUNCTION, and perhaps within SECONDS and then JUNCTION"
  }
}

// It may be empty, and its last line may have no line feed.
fn some_list(edit rng: random.Rng) -> Text {
  lines = List.filled_by(rng.below(4), _ => {
    ["A{rng.below(6)} van 1", " Å{rng.below(6)} van 2", "# Monday", "", " \t"][rng.below(5)]
  })

  ending = ["\n", "\r\n"][rng.below(2)]
  "{lines.join(ending)}{if rng.below(4) > 0 { ending } else { "" }}"
}

// The names in a fleet and in the same text as calls, or why it's refused.
fn reading_of(text: Str) -> Text {
  {
    "{fleet_in(text).map(vehicle => vehicle.name)} {parse_calls(text, one_digit).map(call => call.name)}"
  } catch e {
    e.message
  }
}

test "lists that are joined read the same with byte-order marks as without" (seed: u64) {
  var rng = random.new(seed), plain = "", marked = ""
  for _ in 0..=rng.below(4) {
    list = some_list(edit rng)
    is_line_start = plain.split('\n').last() is some(line) and line.is_blank()
    plain.add(list)
    marked.add("{"\u{feff}".repeat(if is_line_start { rng.below(3) } else { 0 })}{list}")
  }

  expect reading_of(marked) == reading_of(plain)
}

test "wherever lists are joined, no two vehicles' names differ only by marks" (seed: u64) {
  var rng = random.new(seed), text = ""
  for _ in 0..=rng.below(6) { text.add("\u{feff}{some_list(edit rng)}") }

  fleet = fleet_in(text) catch _ { return }
  expect Set.of(fleet.map(vehicle => vehicle.name.replace("\u{feff}", ""))).size == fleet.size
}

test "in either list, # and a digit is refused, and # and anything else is a comment" {
  for before in ["", " \t", "\u{feff}", "\u{feff} \u{feff}"] {
    for next in "0123456789/:A#- \t٣".chars {
      problem = if "0123456789".contains("{next}") {
        some("a name can't begin with #")
      } else {
        none
      }

      for rest in ["", "7 van 1", " things to do\r\n"] {
        line = "{before}#{next}{rest}"
        expect fleet_problem(line) == problem and calls_problem(line) == problem
      }
    }
  }

  expect fleet_in("#\n#A7 van 1\nA#7 #1 1").map(vehicle => vehicle.name) == ["A#7".bytes]
}

test "any bytes are read or refused" (text: List<u8>) {
  _ = fleet_in(concat(["A1 van 1 ", text])) catch e { expect e.message.starts_with("line ") }
}
