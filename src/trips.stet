// Reads the trips that people ask for.
import ./network { JunctionIndex, Network }
import ./route { Trip }

pub data UnknownJunction { number: Int }
pub data BadTrip { line_number: Int, problem: Text }

pub fn between(network: Network, from: Int, to: Int) -> Trip {
  Trip { from: junction_numbered(network, from), to: junction_numbered(network, to) }
}

fn junction_numbered(network: Network, number: Int) -> JunctionIndex {
  network.find_junction(number) else fail UnknownJunction { number }
}

// Each line has the numbers of two junctions, or is blank, or is a comment that begins with #.
pub fn parse(network: Network, text: Str) -> List<Trip> {
  var trips = List<Trip>()
  for index, line in text.trim_prefix("\u{feff}").lines() {
    line_number = index + 1
    if line.is_blank() or line.trim().starts_with("#") { continue }
    [some(from), some(to)] = line.words().map(word => word.to_int())
      else fail BadTrip { line_number, problem: "expected the numbers of two junctions" }
    trip = between(network, from, to) catch e {
      fail BadTrip { line_number, problem: "there's no junction {e.number}" }
    }

    trips.push(trip)
  }

  trips
}
