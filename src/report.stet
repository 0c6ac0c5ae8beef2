// The words that the command prints.
import printf
import ./fleet { Call, Vehicle }
import ./guide { Distrust }
import ./itinerary { Leg }
import ./layout { Label }
import ./navigator { Directions }
import ./network { JunctionIndex, Network }
import ./old_router { OldAnswer }
import ./roster { Outcome }
import ./route { Step, Trip }
import ./router { Answer }

// The number is always given, since two roads from one junction may share a name.
fn label(kind: Str, number: Int, name: Str) -> Text {
  if name.is_empty() { return "{kind} {number}" }
  "{printf.replace_control_chars(name)} ({kind} {number})"
}

pub fn junction_label(network: Network, index: JunctionIndex) -> Text {
  junction = network.junctions[index]
  label("junction", junction.number, junction.name)
}

fn examined_text(count: Int) -> Text { "{count.with_noun("junction", "junctions")} examined" }

fn outcome(seconds: Int?, examined: Int) -> Text {
  time = if seconds is some(total) { "{total} s" } else { "no route" }
  "{time}, {examined_text(examined)}"
}

pub fn from_line(from: Str, to: Str) -> Text { "From {from} to {to}\n" }

pub fn directions(network: Network, trip: Trip, answer: Answer) -> Text {
  var text = from_line(junction_label(network, trip.from), junction_label(network, trip.to))
  if answer.route is some(route) { text.add(step_lines(network, route.steps, 1)) }
  text.add("Result: {outcome(answer.route?.seconds, answer.examined)}\n")
  text
}

// A line for each step, numbered from `first`.
pub fn step_lines(network: Network, steps: [Step], first: Int) -> Text {
  var text = ""
  for i, step in steps {
    road = network.roads[step.road]
    road_label = label("road", road.number, road.name)
    text.add(
      "  {first + i}. Take {road_label} to {junction_label(network, step.to)}, {road.seconds} s\n"
    )
  }

  text
}

// The same words as `directions`, for a route from an atlas.
pub fn add_directions(edit out: List<u8>, found: Directions) {
  out.extend("From ")
  add_label(edit out, "junction ", found.from)
  out.extend(" to ")
  add_label(edit out, "junction ", found.to)
  out.push('\n')
  if found.itinerary is some(itinerary) { add_legs(edit out, itinerary.legs, 1) }
  out.extend("Result: {outcome(found.itinerary?.seconds, found.examined)}\n")
}

pub fn add_legs(edit out: List<u8>, legs: [Leg], first: Int) {
  for i, leg in legs {
    out.extend("  ")
    out.extend_number(first + i, 10)
    out.extend(". Take ")
    add_label(edit out, "road ", leg.road)
    out.extend(" to ")
    add_label(edit out, "junction ", leg.to)
    out.extend(", ")
    out.extend_number(leg.seconds, 10)
    out.extend(" s\n")
  }
}

pub fn atlas_junction_label(junction: Label) -> Text {
  label("junction", junction.number, junction.name.utf8_lossy())
}

// An atlas's names are already safe to print.
inline fn add_label(edit out: List<u8>, kind: Str, labeled: Label) {
  if not labeled.name.is_empty() {
    out.extend(labeled.name)
    out.extend(" (")
  }

  out.extend(kind)
  out.extend_number(labeled.number, 10)
  if not labeled.name.is_empty() { out.push(')') }
}

pub fn agrees(seconds: Int?, old_answer: OldAnswer) -> Bool { seconds == old_answer.seconds }

pub fn verdict(is_agreed: Bool) -> Str {
  if is_agreed { "Old router agrees" } else { "Old router DISAGREES" }
}

pub fn comparison(seconds: Int?, old_answer: OldAnswer) -> Text {
  "{verdict(agrees(seconds, old_answer))}: {outcome(old_answer.seconds, old_answer.examined)}\n"
}

// What a run has done so far. The old router's counts stay at zero unless it's asked.
pub data Totals { trips: Int = 0, examined: Int = 0, old_examined: Int = 0, disagreements: Int = 0 }

pub fn Totals.add(edit self, more: Totals) {
  @trips += more.trips
  @examined += more.examined
  @old_examined += more.old_examined
  @disagreements += more.disagreements
}

pub fn summary(totals: Totals, was_compared: Bool) -> Text {
  text = "Total: {totals.trips.with_noun("trip", "trips")}, {examined_text(totals.examined)}\n"
  if not was_compared { return text }

  disagreements = totals.disagreements.with_noun("disagreement", "disagreements")
  "{text}Old router: {disagreements}, {examined_text(totals.old_examined)}\n"
}

fn name_text(name: [u8]) -> Text { printf.replace_control_chars(name.utf8_lossy()) }

pub fn decision(fleet: [Vehicle], call: Call, decided: Outcome) -> Text {
  words = match decided {
    :send(arrival) => "send {name_text(fleet[arrival.who].name)}"
    :no_vehicle_left => "no vehicle left"
    :no_route => "no route"
    :none_in_time(arrival) =>
      "none in time, the soonest is {name_text(fleet[arrival.who].name)} in {arrival.seconds} s"
  }

  "Call {name_text(call.name)}: {words}\n"
}

pub fn arrival_time(seconds: Int, driving: Int) -> Text {
  "Result: arrives in {seconds} s, {driving} s driving\n"
}

pub fn then_line(to: Str) -> Text { "Then to {to}\n" }

// `driving` is none if there's no way on.
pub fn finish_time(wait: Int, driving: Int?) -> Text {
  seconds = driving else return "Finish: no route\n"
  "Finish: arrives in {wait + seconds} s, {seconds} s driving\n"
}

pub fn calls_summary(calls: Int, sent: Int) -> Text {
  "Total: {calls.with_noun("call", "calls")}, {sent.with_commas()} sent\n"
}

pub fn distrust_reason(distrust: Distrust) -> Text {
  match distrust {
    :faster_road(number) => "road {number} has got faster"
    :new_road(number) => "road {number} is new"
    :new_direction(number) => "road {number} goes a way that it didn't"
    :wrong_distances => "their distances don't fit these roads"
  }
}
