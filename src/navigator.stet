// Answers trips from an atlas. A route leads out of any dead end that it starts in, along a link to
// a crossing, from crossing to crossing, and then to its destination in the same way backward.
part first_turns
part navigator_soonest
part navigator_ties
part first_turns_proof
part navigator_proof
part navigator_soonest_proof

import ./atlas { Atlas, Unread, closed_strand_has_closed_road }
import ./atlas_file { Source }
import ./chart { Chart, is_plan_of, step_is_leg, strand_is_true }
import ./drivers { Arrival, Driver }
import ./edges { Way, has_way, is_banned_from, is_edge_for, stands_for }
import ./evidence { is_true_leg }
import ./itinerary { Ban, Itinerary, Leg, is_legal, no_quicker_by_way_of, time_along, time_between }
import ./layout { Label }
import ./network { JunctionIndex, RoadIndex, Turn }
import ./places { PlaceIndex }
import ./route {
  Step, Trip, can_drive, takes_at_most, may_turn, nothing_beats, step_time, travel_time,
}
import ./spots { Climb, Spot, add_legs, locate, parent, parent_of_stop, strand_of, sum }
import ./strands { StrandIndex, strand_in }
import ./tiles {
  Edge, has_bans, has_edge, is_place_of, is_read, leaves, may_be_restricted, tile_size,
}
import ./true_legs { are_recorded, bans_are_true, is_recorded, is_route, legal_by_record }
import ./two_way {
  Finished, Gate, Task, TwoWay, goes_on_with_more, too_late_along_edge, too_late_at_goal,
  too_late_at_start,
}

// `itinerary` is none if there's no route. `examined` counts the crossings that were searched, the
// other junctions along the route, and both ends. A moving driver's start may be counted twice.
pub data Directions { from: Label, to: Label, itinerary: Itinerary?, examined: Size }

pub type Navigator { search: TwoWay }

// Any search that was cut short for want of a part can go on with this atlas.
pub spec fn Navigator.suits(self, atlas: Atlas) -> Bool { @search.can_go_on(atlas.tiles) }

pub fn Navigator.new(atlas: Atlas) -> Navigator {
  claim result.suits(atlas)

  Navigator { search: TwoWay.new(atlas) }
}

// Reads the part that an answer was waiting for.
pub fn Navigator.read(self, edit atlas: Atlas, source: Source, part: Unread) {
  proved require @suits(atlas)
  claim @suits(atlas)

  atlas.read(source, part)
  proof goes_on_with_more(@search, (old atlas).tiles, atlas.tiles)
}

// If this fails for want of a part, it goes on where it left off when it's asked again.
pub fn Navigator.answer(edit self, atlas: Atlas, trip: Trip) -> Directions {
  from atlas
  proved require @suits(atlas)
  claim @suits(atlas)
  claim terminates

  // The directions are legal, by what the atlas says of each road and by today's closures.
  claim if succeeds and result.itinerary is some(itinerary) {
    is_legal(atlas.closed, result.from.number, result.to.number, itinerary.legs)
  }

  // They're between the trip's junctions, are legal in the loader's network too, and have its
  // times.
  claim every chart: Chart {
    if succeeds and chart.backs(atlas) {
      chart.network.junctions.get(trip.from)?.number == result.from.number
        and chart.network.junctions.get(trip.to)?.number == result.to.number
        and if result.itinerary is some(itinerary) { is_route(chart.network, trip, itinerary) }
    }
  }

  // No legal route in the loader's network is quicker, and "no route" means that there is none.
  claim every chart: Chart {
    if succeeds and chart.backs(atlas) {
      nothing_beats(chart.network, trip, result.itinerary?.seconds)
    }
  }

  (start, goal) = (locate(atlas, trip.from), locate(atlas, trip.to))
  (from, to) = (start.label(), goal.label())
  Found { legs, seconds, examined } =
    take @find(atlas, Climb.of(atlas, start, goal, trip.arrived_by), proof_only(trip))
  total = seconds else return Directions { from, to, itinerary: none, examined }
  Directions { from, to, itinerary: checked(atlas, trip, from, to, legs, total), examined }
}

// Stops the program unless the legs are a legal route for the trip, and take this long.
fn checked(
  atlas: Atlas,
  trip: Trip,
  from: Label,
  to: Label,
  take legs: List<Leg>,
  seconds: Int,
) -> Itinerary {
  from legs, atlas
  proved require are_recorded(atlas.strand_pages, legs)
  proved require every chart: Chart {
    if chart.backs(atlas) {
      chart.network.junctions.get(trip.from)?.number == from.number
        and chart.network.junctions.get(trip.to)?.number == to.number
    }
  }

  claim if succeeds {
    result.seconds == seconds and is_legal(atlas.closed, from.number, to.number, result.legs)
  }

  claim every chart: Chart {
    if succeeds and chart.backs(atlas) { is_route(chart.network, trip, result) }
  }

  itinerary = Itinerary.checked(atlas.closed, from.number, to.number, legs)
    else panic("the search's route isn't legal")
  if itinerary.seconds != seconds { panic("the search's time isn't its route's") }
  arrival = trip.arrived_by.map(road => atlas.leg_of(road))
  if arrival is some(leg) and itinerary.legs.first() is some(first) and leg.bans_turn(from, first) {
    panic("the search's first turn is banned")
  }

  prove every chart: Chart {
    if chart.backs(atlas) { is_route(chart.network, trip, itinerary) }
  } by {
    legal_by_record(chart, atlas, trip, arrival, itinerary)
  }

  itinerary
}

// `seconds` is none if there's no route.
data Found { legs: List<Leg> = [], seconds: Int? = none, examined: Size }

fn Navigator.find(edit self, atlas: Atlas, take climb: Climb, trip: ProofOnly<Trip>) -> Found {
  from atlas, climb
  proved require @suits(atlas), climb.is_for(atlas, trip)
  proved require climb.start.junction == climb.goal.junction
    or not (climb.start.is_in_dead_end() or climb.goal.is_in_dead_end())
  claim @suits(atlas)
  claim if succeeds { are_recorded(atlas.strand_pages, result.legs) }
  claim every chart: Chart {
    if succeeds and chart.backs(atlas) { nothing_beats(chart.network, trip, result.seconds) }
  }

  proof takes_the_climb(atlas, climb, trip)
  if climb.seconds is none { return Found { examined: 2 } }

  var legs = copy climb.first_legs
  if climb.start.junction == climb.goal.junction {
    legs.extend(climb.last_legs.reversed())
    return Found { examined: legs.size + 1, legs, seconds: climb.seconds }
  }

  task = task_for(atlas, climb.start, climb.goal, climb.arrived_by)
  @search.run(atlas, task)
  proof takes_the_best(atlas, climb, trip, @search, task, task, 0)

  // The search counts the crossings, which mustn't be counted twice.
  if @search.best is none {
    ends = climb.crossings_at_ends()
    return Found { examined: @search.count_examined(atlas, ends) + 2 - ends.size }
  }

  places = @search.passage() else []
  add_middle(atlas, climb.start, climb.goal, climb.arrived_by, places, edit legs)
  legs.extend(climb.last_legs.reversed())
  examined = @search.count_examined(atlas, places) + legs.size + 1 - places.size
  Found { legs, seconds: sum(climb.seconds, @search.best), examined }
}

// The time from a start to an end of its link, or from there to a goal.
fn ramp_time(atlas: Atlas, spot: Spot, end: Size, is_start: Bool) -> Int? {
  (from, to) = if is_start { (spot.position, end) } else { (end, spot.position) }
  time_along(spot.strand.legs, atlas.closed, from, to)
}

// The search for a route between two spots on links.
fn task_for(atlas: Atlas, start: Spot, goal: Spot, arrived_by: RoadIndex?) -> Task {
  proved require start.is_in(atlas), not start.is_in_dead_end()
  claim if succeeds { is_task_for(result, atlas, start, goal, arrived_by) }

  var task = Task {
    starts: if first_turns(atlas, start, arrived_by) is some(turns) {
      turns.map(turn => turn.gate)
    } else {
      start_gates(atlas, start)
    },
    goals: goal_gates(atlas, goal),
    to_beat: none,
  }

  // Two spots inside one link may be joined without passing any crossing.
  if start.index == goal.index and not start.is_at_end() and not goal.is_at_end() {
    task.to_beat = time_along(start.strand.legs, atlas.closed, start.position, goal.position)
  }

  task
}

fn start_gates(atlas: Atlas, start: Spot) -> List<Gate> {
  claim every end: Size {
    if is_exit(start, end) { has_start_gate(result, atlas, start, end) }
  }

  var gates = List<Gate>()
  exits = start.exits()
  for i, end in exits {
    invariant every k in 0..i { has_start_gate(gates, atlas, start, exits[k]) }

    seconds = ramp_time(atlas, start, end, is_start: true) else continue
    gates.push(Gate { place: start.strand.place_at(end), seconds: u32(seconds) })
  }

  gates
}

fn goal_gates(atlas: Atlas, goal: Spot) -> List<Gate> {
  claim every end: Size {
    if succeeds and is_exit(goal, end) { has_goal_gates(result, atlas, goal, end) }
  }

  var gates = List<Gate>()
  exits = goal.exits()
  for i, end in exits {
    invariant every k in 0..i { has_goal_gates(gates, atlas, goal, exits[k]) }

    seconds = ramp_time(atlas, goal, end, is_start: false) else continue
    gates.append(gates_at(atlas, goal.strand.place_at(end), u32(seconds)))
  }

  gates
}

// A gate for each of a crossing's places.
fn gates_at(atlas: Atlas, own: PlaceIndex, seconds: u32) -> List<Gate> {
  claim every place: PlaceIndex {
    if succeeds and is_place_of(atlas.tiles, place, own) { has_gate(result, place, seconds) }
  }

  last = atlas.last_place(own)
  gates = List.filled_by(last - own + 1, i => Gate { place: u32(own + i), seconds })
  prove every place: PlaceIndex {
    if is_place_of(atlas.tiles, place, own) { place <= last and gates[place - own].place == place }
  }

  gates
}

// Adds the legs between two spots on links, by way of these places. With none, they share a link.
fn add_middle(
  atlas: Atlas,
  take start: Spot,
  take goal: Spot,
  arrived_by: RoadIndex?,
  places: [PlaceIndex],
  edit legs: List<Leg>,
) {
  from atlas
  proved require start.is_in(atlas), goal.is_in(atlas), are_recorded(atlas.strand_pages, legs)
  proved require not start.is_in_dead_end()
  claim if succeeds { are_recorded(atlas.strand_pages, legs) }

  if places.is_empty() {
    return add_legs(start.strand, start.position, goal.position, edit legs)
  }

  if first_turns(atlas, start, arrived_by) is some(turns) {
    to_gate = turns.filter(turn => turn.gate.place == places[0])
    quickest = to_gate.min_by(turn => turn.gate.seconds) else panic("the search starts at a gate")
    legs.push(quickest.leg)
  } else {
    on_ramp = exit_at(atlas, start, places[0], is_start: true)
    add_legs(start.strand, start.position, on_ramp, edit legs)
  }

  off_ramp = exit_at(atlas, goal, places[places.size - 1], is_start: false)
  add_links(atlas, places, edit legs)
  add_legs(goal.strand, off_ramp, goal.position, edit legs)
}

// The end of a spot's link that's at this place. Both may be, and then it's the quicker.
fn exit_at(atlas: Atlas, spot: Spot, place: PlaceIndex, is_start: Bool) -> Size {
  own_place = atlas.own_place(place)
  ramps = spot.exits().filter_map(end => if spot.strand.place_at(end) == own_place {
    some((try ramp_time(atlas, spot, end, is_start), end))
  } else {
    none
  })

  (ramps.min() else panic("the search ends at a gate")).1
}

// Adds the legs from each place to the next. Each loop lets the processor wait for many at once.
fn add_links(atlas: Atlas, places: [PlaceIndex], edit legs: List<Leg>) {
  from atlas
  proved require are_recorded(atlas.strand_pages, legs)
  claim if succeeds { are_recorded(atlas.strand_pages, legs) }

  edges = List.filled_by(places.size - 1, i => quickest_edge(atlas, places[i], places[i + 1]))
  ends = List.filled_by(edges.size, i => atlas.tile_of(places[i]).ends[edges[i]])
  for end in ends { atlas.prefetch_strand(end / 2) }

  legs.reserve(2 * ends.size)
  for end in ends {
    link = atlas.strand(end / 2)
    (from, to) = if end % 2 == 0 { (0, link.legs.size) } else { (link.legs.size, 0) }
    add_legs(link, from, to, edit legs)
  }
}

// Returns its position in the first place's tile.
fn quickest_edge(atlas: Atlas, from: PlaceIndex, to: PlaceIndex) -> Int {
  tile = atlas.tile_of(from)
  var best: Int? = none
  for i in tile.starts[from % tile_size]..tile.starts[from % tile_size + 1] {
    if tile.targets[i] / 4 != to or tile.targets[i] & leaves == 0 { continue }
    if best is none or (best is some(other) and tile.seconds[i] < tile.seconds[other]) { best = i }
  }

  best else panic("the search came this way")
}
