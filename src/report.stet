// The words that the command prints.
import printf
import ./guide { Distrust }
import ./network { JunctionIndex, Network }
import ./old_router { OldAnswer }
import ./route { Trip }
import ./router { Answer }

// The number is always given, since two roads from one junction may share a name.
fn label(kind: Str, number: Int, name: Str) -> Text {
  if name.is_empty() { return "{kind} {number}" }
  "{printf.replace_control_chars(name)} ({kind} {number})"
}

fn junction_label(network: Network, index: JunctionIndex) -> Text {
  junction = network.junctions[index]
  label("junction", junction.number, junction.name)
}

fn examined_text(count: Int) -> Text { "{count.with_noun("junction", "junctions")} examined" }

fn outcome(seconds: Int?, examined: Int) -> Text {
  time = if seconds is some(total) { "{total} s" } else { "no route" }
  "{time}, {examined_text(examined)}"
}

pub fn directions(network: Network, trip: Trip, answer: Answer) -> Text {
  var text = "From {junction_label(network, trip.from)} to {junction_label(network, trip.to)}\n"
  if answer.route is some(route) {
    for i, step in route.steps {
      road = network.roads[step.road]
      road_label = label("road", road.number, road.name)
      text.add(
        "  {i + 1}. Take {road_label} to {junction_label(network, step.to)}, {road.seconds} s\n"
      )
    }
  }

  text.add("Result: {outcome(answer.route?.seconds, answer.examined)}\n")
  text
}

pub fn agrees(answer: Answer, old_answer: OldAnswer) -> Bool {
  answer.route?.seconds == old_answer.seconds
}

pub fn comparison(answer: Answer, old_answer: OldAnswer) -> Text {
  verdict = if agrees(answer, old_answer) { "agrees" } else { "DISAGREES" }
  "Old router {verdict}: {outcome(old_answer.seconds, old_answer.examined)}\n"
}

// What a run has done so far. The old router's counts stay at zero unless it's asked.
pub data Totals { trips: Int = 0, examined: Int = 0, old_examined: Int = 0, disagreements: Int = 0 }

pub fn summary(totals: Totals, was_compared: Bool) -> Text {
  text = "Total: {totals.trips.with_noun("trip", "trips")}, {examined_text(totals.examined)}\n"
  if not was_compared { return text }

  disagreements = totals.disagreements.with_noun("disagreement", "disagreements")
  "{text}Old router: {disagreements}, {examined_text(totals.old_examined)}\n"
}

pub fn distrust_reason(distrust: Distrust) -> Text {
  match distrust {
    :faster_road(number) => "road {number} has got faster"
    :new_road(number) => "road {number} is new"
    :new_direction(number) => "road {number} goes a way that it didn't"
    :wrong_distances => "their distances don't fit these roads"
  }
}
