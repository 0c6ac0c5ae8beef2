// Reads the trips that people ask for.
import ./network { JunctionIndex }
import ./route { Trip }

// The numbers of two junctions, or the text of a file of trips.
pub type Request = one(Int, Int) | batch(Text)

pub data BadRequest { message: Text }

// `find` looks up a junction by its number.
pub fn Request.trips<E>(self, find: fn(Int) -> JunctionIndex? fails E) -> List<Trip> {
  match self {
    :one(from, to) => [between(from, to, "", find)]
    :batch(text) => parse(text, find)
  }
}

// `context` begins the message if a junction isn't there.
fn between<E>(from: Int, to: Int, context: Str, find: fn(Int) -> JunctionIndex? fails E) -> Trip {
  Trip {
    from: find(from) else fail BadRequest { message: "{context}there's no junction {from}" },
    to: find(to) else fail BadRequest { message: "{context}there's no junction {to}" },
  }
}

// Each line has the numbers of two junctions, or is blank, or is a comment that begins with #.
fn parse<E>(text: Str, find: fn(Int) -> JunctionIndex? fails E) -> List<Trip> {
  var trips = List<Trip>()
  for index, line in text.trim_prefix("\u{feff}").lines() {
    if line.is_blank() { continue }
    context = "line {index + 1} of the trips: "

    // Otherwise a comment would swallow the trips after it.
    if line.trim().has('\r') {
      fail BadRequest { message: "{context}the line has a carriage return in it" }
    }

    if line.trim().starts_with("#") { continue }
    [some(from), some(to)] = line.words().map(word => word.to_int())
      else fail BadRequest { message: "{context}expected the numbers of two junctions" }
    trips.push(between(from, to, context, find))
  }

  trips
}
