// The words of the answers that `route`, `batch` and `assign` print, and of their warnings.
import printf
import system
import ./fleet { Call, Vehicle }
import ./guide { Distrust }
import ./itinerary { Leg }
import ./layout { Label }
import ./network { JunctionIndex, Network }
import ./old_router { OldAnswer }
import ./roster { Outcome }
import ./route { Step }

// A junction or a road to print. A name from the roads file may hold control characters. An atlas
// has replaced those already, which saves looking through every step's names again.
pub type Caption = raw(Label) | printable(Label)

pub fn junction_caption(network: Network, index: JunctionIndex) -> Caption {
  junction = network.junctions[index]
  :raw(Label { number: junction.number, name: junction.name })
}

fn name_text(name: [u8]) -> Text { printf.replace_control_chars(name.utf8_lossy()) }

// The number is always given, since two roads from one junction may share a name.
inline fn add_caption(edit out: List<u8>, kind: Str, caption: Caption) {
  label = match caption {
    :raw(label) | :printable(label) => label
  }

  has_name = not label.name.is_empty()
  if has_name {
    if caption is :raw(_) { out.extend(name_text(label.name)) } else { out.extend(label.name) }
    out.extend(" (")
  }

  out.extend(kind)
  out.extend_number(label.number, 10)
  if has_name { out.push(')') }
}

pub fn add_from_line(edit out: List<u8>, from: Caption, to: Caption) {
  out.extend("From ")
  add_caption(edit out, "junction ", from)
  out.extend(" to ")
  add_caption(edit out, "junction ", to)
  out.push('\n')
}

pub fn add_then_line(edit out: List<u8>, to: Caption) {
  out.extend("Then to ")
  add_caption(edit out, "junction ", to)
  out.push('\n')
}

// A batch has millions of these lines, so they're written straight into the output.
inline fn add_step_line(edit out: List<u8>, count: Int, road: Caption, to: Caption, seconds: u32) {
  out.extend("  ")
  out.extend_number(count, 10)
  out.extend(". Take ")
  add_caption(edit out, "road ", road)
  out.extend(" to ")
  add_caption(edit out, "junction ", to)
  out.extend(", ")
  out.extend_number(seconds, 10)
  out.extend(" s\n")
}

// Adds a line for each step of the plain router's, numbered from `first`.
pub fn add_step_lines(edit out: List<u8>, network: Network, steps: [Step], first: Int) {
  for i, step in steps {
    road = network.roads[step.road]
    caption: Caption = :raw(Label { number: road.number, name: road.name })
    add_step_line(edit out, first + i, caption, junction_caption(network, step.to), road.seconds)
  }
}

// The same for an atlas's legs.
pub fn add_leg_lines(edit out: List<u8>, legs: [Leg], first: Int) {
  for i, leg in legs {
    add_step_line(edit out, first + i, :printable(leg.road), :printable(leg.to), leg.seconds)
  }
}

fn examined_text(count: Int) -> Text { "{count.with_noun("junction", "junctions")} examined" }

fn outcome(seconds: Int?, examined: Int) -> Text {
  time = if seconds is some(total) { "{total} s" } else { "no route" }
  "{time}, {examined_text(examined)}"
}

pub fn result_line(seconds: Int?, examined: Int) -> Text {
  "Result: {outcome(seconds, examined)}\n"
}

pub fn agrees(seconds: Int?, old_answer: OldAnswer) -> Bool { seconds == old_answer.seconds }

pub fn verdict(is_agreed: Bool) -> Str {
  if is_agreed { "Old router agrees" } else { "Old router DISAGREES" }
}

pub fn comparison(seconds: Int?, old_answer: OldAnswer) -> Text {
  "{verdict(agrees(seconds, old_answer))}: {outcome(old_answer.seconds, old_answer.examined)}\n"
}

// What a run has done so far. The old router's counts stay at zero unless it's asked.
pub data Totals { trips: Int = 0, examined: Int = 0, old_examined: Int = 0, disagreements: Int = 0 }

pub fn Totals.add(edit self, more: Totals) {
  @trips += more.trips
  @examined += more.examined
  @old_examined += more.old_examined
  @disagreements += more.disagreements
}

pub fn summary(totals: Totals, was_compared: Bool) -> Text {
  text = "Total: {totals.trips.with_noun("trip", "trips")}, {examined_text(totals.examined)}\n"
  if not was_compared { return text }

  disagreements = totals.disagreements.with_noun("disagreement", "disagreements")
  "{text}Old router: {disagreements}, {examined_text(totals.old_examined)}\n"
}

pub fn decision(fleet: [Vehicle], call: Call, decided: Outcome) -> Text {
  words = match decided {
    :send(arrival) => "send {name_text(fleet[arrival.who].name)}"
    :no_vehicle_left => "no vehicle left"
    :no_route => "no route"
    :none_in_time(arrival) =>
      "none in time, the soonest is {name_text(fleet[arrival.who].name)} in {arrival.seconds} s"
  }

  "Call {name_text(call.name)}: {words}\n"
}

pub fn arrival_time(seconds: Int, driving: Int) -> Text {
  "Result: arrives in {seconds} s, {driving} s driving\n"
}

// `driving` is none if there's no way on.
pub fn finish_time(wait: Int, driving: Int?) -> Text {
  seconds = driving else return "Finish: no route\n"
  "Finish: arrives in {wait + seconds} s, {seconds} s driving\n"
}

pub fn calls_summary(calls: Int, sent: Int) -> Text {
  "Total: {calls.with_noun("call", "calls")}, {sent.with_commas()} sent\n"
}

pub fn slow_warning() -> LogLine { "directions: searching slowly until prepare is run again" }

pub fn unsteered_warning(reason: Str) -> LogLine {
  "directions: searching without landmarks until prepare is run again: {system.unquoted_line(reason)}"
}

pub fn damage_reason(file: Str) -> Text { "{file} is damaged, or isn't a landmarks file" }

pub fn distrust_reason(distrust: Distrust) -> Text {
  match distrust {
    :faster_road(number) => "road {number} has got faster"
    :new_road(number) => "road {number} is new"
    :new_direction(number) => "road {number} goes a way that it didn't"
    :wrong_distances => "their distances don't fit these roads"
  }
}
