// Finds where a trip's ends are in an atlas, and the way out of any dead ends that they're in.
part spots_proof

import ./atlas { Atlas }
import ./chart { Chart, step_is_leg, strand_is_true }
import ./itinerary { Leg, time_along }
import ./layout { Label }
import ./network { JunctionIndex, Network, RoadIndex }
import ./places { PlaceIndex }
import ./route { Step, Trip, can_drive, is_legal, takes_at_most, nothing_beats, travel_time }
import ./strands { Strand, StrandIndex, StrandPage, strand_in }
import ./true_legs { are_recorded }

// Where a junction is: in which strand, and at what position there.
pub data Spot { junction: JunctionIndex, index: StrandIndex, strand: Strand, position: Size }

pub fn locate(atlas: Atlas, junction: JunctionIndex) -> Spot {
  from atlas
  claim if succeeds { result.junction == junction and result.is_in(atlas) }

  (number, index) = atlas.junction(junction)
  strand = atlas.strand(index)
  position = if strand.first.number == number {
    0
  } else {
    1 + (strand.legs.find_where(leg => leg.to.number == number) else panic("it's in its strand"))
  }

  spot = Spot { junction, index, strand, position }
  prove every chart: Chart {
    if chart.backs(atlas) { spot.is_on(chart) }
  } by {
    found_by_number(chart, spot)
  }

  spot
}

pub fn Spot.label(self) -> Label { @strand.junction_at(@position) }
pub fn Spot.is_in_dead_end(self) -> Bool { @strand.places is none }
pub fn Spot.is_at_end(self) -> Bool { @position == 0 or @position == @strand.legs.size }

// The positions of the nearest crossings on the spot's link.
pub fn Spot.exits(self) -> List<Size> {
  if @is_at_end() { [@position] } else { [0, @strand.legs.size] }
}

// Adds a strand's legs from one position to another.
pub inline fn add_legs(take strand: Strand, from: Size, to: Size, edit legs: List<Leg>) {
  claim every pages: List<StrandPage> {
    every index: StrandIndex {
      if identical(strand_in(pages, index), some(old strand)) and are_recorded(pages, old legs) {
        are_recorded(pages, legs)
      }
    }
  }

  for i in from..to { legs.push(strand.legs[i]) }
  for i in reverse to..from { legs.push(strand.legs[i].turned()) }
}

// The two ends of a trip, moved out of their dead ends until they meet or are both on links. Every
// route has to drive those legs, which take `seconds`, or none if one can't be driven today.
pub data Climb {
  start: Spot,
  goal: Spot,
  arrived_by: RoadIndex?,  // None once the start has moved, as no ban is next to a dead end.
  first_legs: List<Leg> = [],
  last_legs: List<Leg> = [],  // The very last comes first.
  seconds: Int? = 0,
}

pub fn Climb.of(atlas: Atlas, take start: Spot, take goal: Spot, arrived_by: RoadIndex?) -> Climb {
  from atlas, start, goal
  spec trip = Trip { from: old start.junction, to: old goal.junction, arrived_by }
  proved require start.is_in(atlas), goal.is_in(atlas)
  claim if succeeds { result.is_for(atlas, trip) }
  claim if succeeds and result.start.junction != result.goal.junction {
    not result.start.is_in_dead_end() and not result.goal.is_in_dead_end()
  }

  var climb = Climb { start, goal, arrived_by }
  while climb.start.junction != climb.goal.junction {
    decreases climb.depth()

    // A dead end comes after the one that it leads out to, so the later can't have the other in it.
    if climb.start.is_in_dead_end()
        and (not climb.goal.is_in_dead_end() or climb.start.index >= climb.goal.index) {
      climb.move_start(atlas, proof_only(trip))
    } else if climb.goal.is_in_dead_end() {
      climb.move_goal(atlas, proof_only(trip))
    } else {
      break
    }
  }

  climb
}

fn Climb.move_start(edit self, atlas: Atlas, trip: ProofOnly<Trip>) {
  from atlas
  proved require @is_for(atlas, trip), @start.is_deeper_than(@goal)
  claim if succeeds { @is_for(atlas, trip) and @depth() < (old self).depth() }

  next = way_out(atlas, @start)
  @seconds = sum(@seconds, time_along(@start.strand.legs, atlas.closed, 1, 0))
  add_legs(@start.strand, 1, 0, edit @first_legs)
  @start = next
  @arrived_by = none
  prove every chart: Chart {
    if chart.backs(atlas) { leads_to(chart.network, trip, @trip(), @seconds) }
  } by {
    start_moves_out(chart, old @start, @goal, old @arrived_by)
    leads_on(
      chart.network,
      trip,
      (old self).trip(),
      @trip(),
      old @seconds,
      chart.time(old @start.index, 1, 0),
    )
  }
}

fn Climb.move_goal(edit self, atlas: Atlas, trip: ProofOnly<Trip>) {
  from atlas
  proved require @is_for(atlas, trip), @goal.is_deeper_than(@start)
  claim if succeeds { @is_for(atlas, trip) and @depth() < (old self).depth() }

  next = way_out(atlas, @goal)
  @seconds = sum(@seconds, time_along(@goal.strand.legs, atlas.closed, 0, 1))
  add_legs(@goal.strand, 0, 1, edit @last_legs)
  @goal = next
  prove every chart: Chart {
    if chart.backs(atlas) { leads_to(chart.network, trip, @trip(), @seconds) }
  } by {
    goal_moves_out(chart, @start, old @goal, @arrived_by)
    leads_on(
      chart.network,
      trip,
      (old self).trip(),
      @trip(),
      old @seconds,
      chart.time(old @goal.index, 0, 1),
    )
  }
}

pub fn sum(first: Int?, second: Int?) -> Int? {
  claim result == plus(first, second)

  (try first) + (try second)
}

// The next junction out of a dead end.
fn way_out(atlas: Atlas, spot: Spot) -> Spot {
  from atlas
  proved require spot.is_in(atlas)
  claim if succeeds { result.is_in(atlas) and result.index < spot.index }
  claim every chart: Chart {
    if succeeds and chart.backs(atlas) {
      chart.stops(spot.index).get(0)?.junction == result.junction
    }
  }

  next = atlas.find_junction(spot.strand.first.number) else panic("a road's ends are junctions")
  prove every chart: Chart {
    if chart.backs(atlas) { chart.stops(spot.index).get(0)?.junction == next }
  } by {
    same_number(chart, chart.stops(spot.index)[0].junction, next)
  }

  outer = locate(atlas, next)
  if outer.index >= spot.index {
    panic("a dead end comes after the strand that it leads out to")
  }

  outer
}

// The own places of whichever of the trip's ends are crossings themselves.
pub fn Climb.crossings_at_ends(self) -> List<PlaceIndex> {
  var places = List<PlaceIndex>()
  if @first_legs.is_empty() and @start.is_at_end() {
    places.push(@start.strand.place_at(@start.position))
  }

  if @last_legs.is_empty() and @goal.is_at_end() {
    places.push(@goal.strand.place_at(@goal.position))
  }

  places
}
