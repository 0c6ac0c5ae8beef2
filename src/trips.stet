// Reads the trips that people ask for.
import ./lists { BadRequest, each_entry, no_junction }
import ./network { JunctionIndex }
import ./route { Trip }

// `find` looks up a junction by its number.
pub fn trip_between<E>(from: Int, to: Int, find: fn(Int) -> JunctionIndex? fails E) -> Trip {
  Trip {
    from: find(from) else fail BadRequest { message: no_junction(from) },
    to: find(to) else fail BadRequest { message: no_junction(to) },
  }
}

pub fn parse_trips<E>(text: [u8], find: fn(Int) -> JunctionIndex? fails E) -> List<Trip> {
  var trips = List<Trip>()
  each_entry(text, :trips, line => {
    [some(from), some(to)] = line.text.words().map(word => word.to_int()) else fail line.malformed()
    trips.push(Trip { from: line.junction(from, find), to: line.junction(to, find) })
  })

  trips
}
