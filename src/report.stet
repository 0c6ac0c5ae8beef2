// The words that the command prints.
import printf
import ./network { JunctionIndex, Network }
import ./old_router { OldAnswer }
import ./route { Trip }
import ./router { Answer }

// The number is always given, since two roads from one junction may share a name.
fn label(kind: Str, number: Int, name: Str) -> Text {
  if name.is_empty() { return "{kind} {number}" }
  "{printf.replace_control_chars(name)} ({kind} {number})"
}

fn junction_label(network: Network, index: JunctionIndex) -> Text {
  junction = network.junctions[index]
  label("junction", junction.number, junction.name)
}

fn outcome(seconds: Int?, examined: Int) -> Text {
  time = if seconds is some(total) { "{total} s" } else { "no route" }
  "{time}, {examined.with_noun("junction", "junctions")} examined"
}

pub fn directions(network: Network, trip: Trip, answer: Answer) -> Text {
  var text = "From {junction_label(network, trip.from)} to {junction_label(network, trip.to)}\n"
  if answer.route is some(route) {
    for i, step in route.steps {
      road = network.roads[step.road]
      road_label = label("road", road.number, road.name)
      text.add(
        "  {i + 1}. Take {road_label} to {junction_label(network, step.to)}, {road.seconds} s\n"
      )
    }
  }

  text.add("Result: {outcome(answer.route?.seconds, answer.examined)}\n")
  text
}

pub fn agrees(answer: Answer, old_answer: OldAnswer) -> Bool {
  answer.route?.seconds == old_answer.seconds
}

pub fn comparison(answer: Answer, old_answer: OldAnswer) -> Text {
  verdict = if agrees(answer, old_answer) { "agrees" } else { "DISAGREES" }
  "Old router {verdict}: {outcome(old_answer.seconds, old_answer.examined)}\n"
}
