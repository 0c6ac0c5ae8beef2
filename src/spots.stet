// Finds where a trip's ends are in an atlas, and the way out of any dead ends that they're in.
import ./atlas { Atlas }
import ./itinerary { Leg, time_along }
import ./layout { Label }
import ./network { JunctionIndex }
import ./places { PlaceIndex }
import ./strands { Strand, StrandIndex }

// Where a junction is: in which strand, and at what position there.
pub data Spot { junction: JunctionIndex, index: StrandIndex, strand: Strand, position: Size }

pub fn locate(atlas: Atlas, junction: JunctionIndex) -> Spot {
  from atlas

  (number, index) = atlas.junction(junction)
  strand = atlas.strand(index)
  position = if strand.first.number == number {
    0
  } else {
    1 + (strand.legs.find_where(leg => leg.to.number == number) else panic("it's in its strand"))
  }

  Spot { junction, index, strand, position }
}

pub fn Spot.label(self) -> Label { @strand.junction_at(@position) }
pub fn Spot.is_in_dead_end(self) -> Bool { @strand.places is none }
pub fn Spot.is_at_end(self) -> Bool { @position == 0 or @position == @strand.legs.size }

// The positions of the nearest crossings on the spot's link.
pub fn Spot.exits(self) -> List<Size> {
  if @is_at_end() { [@position] } else { [0, @strand.legs.size] }
}

// Adds a strand's legs from one position to another.
pub inline fn add_legs(take strand: Strand, from: Size, to: Size, edit legs: List<Leg>) {
  for i in from..to { legs.push(strand.legs[i]) }
  for i in reverse to..from { legs.push(strand.legs[i].turned()) }
}

// The two ends of a trip, moved out of their dead ends until they meet or are both on links. Every
// route has to drive those legs, which take `seconds`, or none if one can't be driven today.
pub data Climb {
  start: Spot,
  goal: Spot,
  first_legs: List<Leg> = [],
  last_legs: List<Leg> = [],  // The very last comes first.
  seconds: Int? = 0,
}

pub fn Climb.of(atlas: Atlas, take start: Spot, take goal: Spot) -> Climb {
  from atlas, start, goal

  var climb = Climb { start, goal }
  while climb.start.junction != climb.goal.junction {
    // A dead end comes after the one that it leads out to, so the later can't have the other in it.
    if climb.start.is_in_dead_end()
        and (not climb.goal.is_in_dead_end() or climb.start.index > climb.goal.index) {
      climb.seconds = sum(climb.seconds, time_along(climb.start.strand.legs, atlas.closed, 1, 0))
      add_legs(climb.start.strand, 1, 0, edit climb.first_legs)
      climb.start = way_out(atlas, climb.start)
    } else if climb.goal.is_in_dead_end() {
      climb.seconds = sum(climb.seconds, time_along(climb.goal.strand.legs, atlas.closed, 0, 1))
      add_legs(climb.goal.strand, 0, 1, edit climb.last_legs)
      climb.goal = way_out(atlas, climb.goal)
    } else {
      break
    }
  }

  climb
}

pub fn sum(first: Int?, second: Int?) -> Int? { (try first) + (try second) }

// The next junction out of a dead end.
fn way_out(atlas: Atlas, spot: Spot) -> Spot {
  from atlas

  next = atlas.find_junction(spot.strand.first.number) else panic("a road's ends are junctions")
  locate(atlas, next)
}

// The own places of whichever of the trip's ends are crossings themselves.
pub fn Climb.crossings_at_ends(self) -> List<PlaceIndex> {
  var places = List<PlaceIndex>()
  if @first_legs.is_empty() and @start.is_at_end() {
    places.push(@start.strand.place_at(@start.position))
  }

  if @last_legs.is_empty() and @goal.is_at_end() {
    places.push(@goal.strand.place_at(@goal.position))
  }

  places
}
