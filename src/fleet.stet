// Reads the fleet, and the calls that it's to answer.
import ./drivers { Driver }
import ./lists { Line, ListKind, each_entry }
import ./network { JunctionIndex, RoadIndex }

// Names and kinds are bytes, since decoding could make two that differ the same.
pub data Vehicle { name: List<u8>, kind: List<u8>, driver: Driver }

pub data Call {
  name: List<u8>,
  kind: List<u8>,
  junction: JunctionIndex,
  time_limit: u32?,
  destination: JunctionIndex? = none,  // Where the vehicle goes on to, if it's a pickup.
}

// A road, and whether it runs into the junction that was asked about.
pub data Approach { road: RoadIndex, leads_there: Bool }

// `find_junction` and `find_approach` look up a junction and a road by their numbers.
pub fn parse_fleet<E>(
  text: [u8],
  find_junction: fn(Int) -> JunctionIndex? fails E,
  find_approach: fn(Int, JunctionIndex) -> Approach? fails E,
) -> List<Vehicle> {
  var fleet = List<Vehicle>()
  each_named_entry(text, :fleet, (line, entry) => {
    from = line.junction(entry.junction, find_junction)
    var driver = Driver { from, wait: entry.wait else 0 }
    if entry.road is some(number) {
      approach = find_approach(number, from) else fail line.mistake("there's no road {number}")
      if not approach.leads_there {
        fail line.mistake("road {number} doesn't lead into junction {entry.junction}")
      }

      driver.arrived_by = approach.road
    }

    fleet.push(Vehicle { name: entry.name, kind: entry.kind, driver })
  })

  fleet
}

pub fn parse_calls<E>(text: [u8], find_junction: fn(Int) -> JunctionIndex? fails E) -> List<Call> {
  var calls = List<Call>()
  each_named_entry(text, :calls, (line, entry) => {
    junction = line.junction(entry.junction, find_junction)
    calls.push(Call {
      name: entry.name,
      kind: entry.kind,
      junction,
      time_limit: entry.time_limit,
      destination: entry.destination.map(number => line.junction(number, find_junction)),
    })
  })

  calls
}

// A vehicle or a call, with its numbers as they were written.
data Entry {
  name: [u8],
  kind: [u8],
  junction: Int,
  road: Int? = none,
  wait: u32? = none,
  time_limit: u32? = none,
  destination: Int? = none,
}

fn each_named_entry<E>(text: [u8], list: ListKind, handle: fn(Line, Entry) fails E) {
  var names = Set<List<u8>>()
  each_entry(text, list, line => {
    entry = parse_entry(line) else fail line.malformed()
    if names.has(entry.name) {
      fail line.mistake("the name {entry.name.utf8_lossy()} is repeated")
    }

    names.add(entry.name)
    handle(line, entry)
  })
}

fn parse_entry(line: Line) -> Entry? {
  from line

  words = line.text.words().list()
  [name, kind, junction, ..] = words else return none
  var entry = Entry { name, kind, junction: try junction.to_int() }
  for option in words[3..].chunks(2) {
    [keyword, value] = option else return none
    number = try value.to_int()
    match (line.list, try keyword.utf8()) {
      (:fleet, "by") if entry.road is none => entry.road = number
      (:fleet, "free") if entry.wait is none => entry.wait = try u32.of(number)
      (:calls, "within") if entry.time_limit is none => entry.time_limit = try u32.of(number)
      (:calls, "then") if entry.destination is none => entry.destination = number
      else => return none
    }
  }

  entry
}
