// Reads the trips that people ask for.
import ./line_breaks { find_unusual_break, has_unusual_break, unusual_break_problem }
import ./network { JunctionIndex }
import ./route { Trip }

// The numbers of two junctions, or the text of a file of trips.
pub type Request = one(Int, Int) | batch(Text)

pub data BadRequest { message: Text }

// `find` looks up a junction by its number.
pub fn Request.trips<E>(self, find: fn(Int) -> JunctionIndex? fails E) -> List<Trip> {
  match self {
    :one(from, to) => [between(from, to, "", find)]
    :batch(text) => parse(text, find)
  }
}

// `context` begins the message if a junction isn't there.
fn between<E>(from: Int, to: Int, context: Str, find: fn(Int) -> JunctionIndex? fails E) -> Trip {
  Trip {
    from: find(from) else fail BadRequest { message: "{context}there's no junction {from}" },
    to: find(to) else fail BadRequest { message: "{context}there's no junction {to}" },
  }
}

// Returns false for a blank line, and for a comment that begins with #.
pub fn has_entry(line: Str, context: Str) -> Bool {
  claim if succeeds { not has_unusual_break(line) }

  if find_unusual_break(line) is not none {
    fail BadRequest { message: "{context}{unusual_break_problem}" }
  }

  if line.is_blank() { return false }

  // Otherwise a comment would swallow the entries after it.
  if line.trim().has('\r') {
    fail BadRequest { message: "{context}the line has a carriage return in it" }
  }

  not line.trim().starts_with("#")
}

// Each entry has the numbers of two junctions.
fn parse<E>(text: Str, find: fn(Int) -> JunctionIndex? fails E) -> List<Trip> {
  var trips = List<Trip>()
  for index, line in text.trim_prefix("\u{feff}").lines() {
    context = "line {index + 1} of the trips: "
    if not has_entry(line, context) { continue }
    [some(from), some(to)] = line.words().map(word => word.to_int())
      else fail BadRequest { message: "{context}expected the numbers of two junctions" }
    trips.push(between(from, to, context, find))
  }

  trips
}
