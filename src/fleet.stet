// Reads the fleet, and the calls that it's to answer.
import ./drivers { Driver }
import ./network { JunctionIndex, RoadIndex }
import ./trips { BadRequest, has_entry }

const indent = ascii_set(" \t\r")

// Names and kinds are bytes, since decoding could make two that differ the same.
pub data Vehicle { name: List<u8>, kind: List<u8>, driver: Driver }

pub data Call {
  name: List<u8>,
  kind: List<u8>,
  junction: JunctionIndex,
  time_limit: u32?,
  destination: JunctionIndex? = none,  // Where the vehicle goes on to, if it's a pickup.
}

// A road, and whether it runs into the junction that was asked about.
pub data Approach { road: RoadIndex, leads_there: Bool }

// `find_junction` and `find_approach` look up a junction and a road by their numbers.
pub fn parse_fleet<E>(
  text: [u8],
  find_junction: fn(Int) -> JunctionIndex? fails E,
  find_approach: fn(Int, JunctionIndex) -> Approach? fails E,
) -> List<Vehicle> {
  var fleet = List<Vehicle>()
  each_entry(text, :fleet, entry => {
    from = entry.locate(entry.junction, find_junction)
    var driver = Driver { from, wait: entry.wait else 0 }
    if entry.road is some(number) {
      approach = find_approach(number, from) else fail entry.mistake("there's no road {number}")
      if not approach.leads_there {
        fail entry.mistake("road {number} doesn't lead into junction {entry.junction}")
      }

      driver.arrived_by = approach.road
    }

    fleet.push(Vehicle { name: entry.name, kind: entry.kind, driver })
  })

  fleet
}

pub fn parse_calls<E>(text: [u8], find_junction: fn(Int) -> JunctionIndex? fails E) -> List<Call> {
  var calls = List<Call>()
  each_entry(text, :calls, entry => {
    junction = entry.locate(entry.junction, find_junction)
    calls.push(Call {
      name: entry.name,
      kind: entry.kind,
      junction,
      time_limit: entry.time_limit,
      destination: entry.destination.map(number => entry.locate(number, find_junction)),
    })
  })

  calls
}

table ListKind | options: Str {
  fleet        | "by ROAD and free SECONDS"
  calls        | "within SECONDS and then JUNCTION"
}

// A line of either list, with its numbers as they were written. `context` says which line it is.
data Entry {
  context: Str,
  name: [u8],
  kind: [u8],
  junction: Int,
  road: Int? = none,
  wait: u32? = none,
  time_limit: u32? = none,
  destination: Int? = none,
}

fn Entry.mistake(self, problem: Str) -> BadRequest { BadRequest { message: "{@context}{problem}" } }

fn Entry.locate<E>(self, number: Int, find: fn(Int) -> JunctionIndex? fails E) -> JunctionIndex {
  find(number) else fail @mistake("there's no junction {number}")
}

fn each_entry<E>(text: [u8], list: ListKind, handle: fn(Entry) fails E) {
  var names = Set<List<u8>>()
  for index, line in text.split('\n').map(without_marks) {
    context = "line {index + 1} of the {list.name}: "
    if not has_entry(line.utf8_lossy(), context) {
      if line.trim_start() is ['#', '0'..='9', ..] {
        fail BadRequest { message: "{context}a name can't begin with #" }
      }

      continue
    }

    entry = parse_entry(line, list, context) else fail BadRequest {
      message: "{context}expected NAME KIND JUNCTION, and perhaps {list.options}",
    }

    if names.has(entry.name) {
      fail entry.mistake("the name {entry.name.utf8_lossy()} is repeated")
    }

    names.add(entry.name)
    handle(entry)
  }
}

// Each of several lists that have been joined may begin with a byte-order mark. It comes after any
// blanks that the list before it ended with.
fn without_marks(line: [u8]) -> [u8] {
  var rest = line
  while rest.trim_start_chars(indent).strip_prefix("\u{feff}") is some(after) { rest = after }
  rest
}

fn parse_entry(line: [u8], list: ListKind, context: Str) -> Entry? {
  from line, context

  words = line.words().list()
  [name, kind, junction, ..] = words else return none
  var entry = Entry { context, name, kind, junction: try junction.to_int() }
  for option in words[3..].chunks(2) {
    [keyword, value] = option else return none
    number = try value.to_int()
    match (list, try keyword.utf8()) {
      (:fleet, "by") if entry.road is none => entry.road = number
      (:fleet, "free") if entry.wait is none => entry.wait = try u32.of(number)
      (:calls, "within") if entry.time_limit is none => entry.time_limit = try u32.of(number)
      (:calls, "then") if entry.destination is none => entry.destination = number
      else => return none
    }
  }

  entry
}
