// Small generated maps, and a slow, obvious router for them that shares no code with the real ones.
// There's a slow `assign` too. In a sketch, each junction's and road's number is also its position.
import random

pub const junction_count = 12

pub data SketchRoad { from: Int, to: Int, seconds: Int, is_one_way: Bool, is_closed: Bool }

// A ban is a road's number, a junction's and another road's.
pub data Sketch { roads: List<SketchRoad>, bans: List<(Int, Int, Int)> }

// Times are mostly small, so that there are ties, with some of zero and some as long as can be.
pub fn random_road(edit rng: random.Rng) -> SketchRoad {
  SketchRoad {
    from: rng.below(junction_count),
    to: rng.below(junction_count),
    seconds: if rng.below(12) == 0 { 4294967295 - rng.below(2) } else { rng.below(10) },
    is_one_way: rng.below(3) == 0,
    is_closed: rng.below(8) == 0,
  }
}

pub fn Sketch.random(edit rng: random.Rng) -> Sketch {
  var sketch = Sketch { roads: [], bans: [] }
  for _ in 0..rng.below(30) { sketch.roads.push(random_road(edit rng)) }
  sketch.ban_some_turns(edit rng)
  sketch
}

// Few junctions have roads, and those take 0 or 1 s, so that many routes tie.
pub fn Sketch.full_of_ties(edit rng: random.Rng) -> Sketch {
  roads = List.filled_by(rng.below(16), _ => SketchRoad {
    ..random_road(edit rng),
    from: rng.below(6),
    to: rng.below(6),
    seconds: min(rng.below(5), 1),
  })

  var sketch = Sketch { roads, bans: [] }
  sketch.ban_some_turns(edit rng)
  sketch
}

// Replaces the bans with up to half of all the turns.
pub fn Sketch.ban_some_turns(edit self, edit rng: random.Rng) {
  share = rng.below(6)
  ways = @ways()
  @bans.clear()
  for (before, _, via) in ways {
    for (after, start, _) in ways {
      if start == via and rng.below(10) < share { @bans.push((before, via, after)) }
    }
  }
}

// Each way that a road can be driven when it's open: its number, where it starts and where it ends.
pub fn Sketch.ways(self) -> List<(Int, Int, Int)> {
  var ways = List<(Int, Int, Int)>()
  for number, road in @roads {
    ways.push((number, road.from, road.to))
    if not road.is_one_way { ways.push((number, road.to, road.from)) }
  }

  ways
}

// Each junction, for a driver who's standing there, and for one who's arriving by each road.
pub fn Sketch.starts(self) -> List<(Int, Int?)> {
  var starts = List<(Int, Int?)>()
  for junction in 0..junction_count { starts.push((junction, none)) }
  for (road, _, to) in @ways() { starts.push((to, road)) }
  starts
}

pub fn Sketch.file_text(self) -> Text {
  var text = ""
  for number in 0..junction_count { text.add("junction {number}\n") }
  for number, road in @roads {
    keyword = if road.is_one_way { "oneway" } else { "road" }
    text.add("{keyword} {number} {road.from} {road.to} {road.seconds}\n")
    if road.is_closed { text.add("closed {number}\n") }
  }

  for (before, via, after) in @bans { text.add("noturn {before} {via} {after}\n") }
  text
}

// The quickest times, by the last road driven, or -1, and the junction reached. It extends every
// known trip until none gets any quicker.
fn Sketch.arrivals_from(self, start: Int, arrived_by: Int?) -> Map<(Int, Int), Int> {
  ways = @ways()
  var best = Map.of_pairs([((arrived_by else -1, start), 0)])
  loop {
    before = copy best
    for (last_road, junction), seconds in before {
      for (road, from, to) in ways {
        if from != junction or @roads[road].is_closed or @bans.has((last_road, from, road)) {
          continue
        }

        total = seconds + @roads[road].seconds
        best[(road, to)] = min(total, best.get((road, to)) else total)
      }
    }

    if best == before { return best }
  }
}

// The quickest time to each junction.
pub fn Sketch.times_from(self, start: Int, arrived_by: Int? = none) -> List<Int?> {
  best = @arrivals_from(start, arrived_by)
  List.filled_by(junction_count, goal => {
    best
      .filter_map(((_, junction), seconds) => if junction == goal { some(seconds) } else { none })
      .min()
  })
}

// The quickest time on from a stop to each junction, of all the quickest routes to that stop.
pub fn Sketch.times_on(self, start: Int, arrived_by: Int?, stop: Int) -> List<Int?> {
  soonest = @times_from(start, arrived_by)[stop]
  var ways_on = List<List<Int?>>()
  for (road, junction), seconds in @arrivals_from(start, arrived_by) {
    if junction == stop and seconds == soonest { ways_on.push(@times_from(stop, road)) }
  }

  List.filled_by(junction_count, goal => ways_on.filter_map(times => times[goal]).min())
}

// Vehicle i is named Vi, and call i is Ci.
data SketchVehicle { kind: Text, junction: Int, road: Int?, wait: Int }
data SketchCall { kind: Text, junction: Int, limit: Int?, destination: Int? }
pub type SketchShift { fleet: List<SketchVehicle>, calls: List<SketchCall> }

pub fn SketchShift.random(edit rng: random.Rng, sketch: Sketch) -> SketchShift {
  (starts, kinds) = (sketch.starts(), ["van", "van", "Van", "any"])
  fleet = List.filled_by(rng.below(14), _ => {
    (junction, road) = starts[rng.below(starts.size)]
    wait = [0, 0, rng.below(10), 4294967295 - rng.below(10)][rng.below(4)]
    SketchVehicle { kind: kinds[rng.below(4)], junction, road, wait }
  })

  calls = List.filled_by(rng.below(14), _ => SketchCall {
    kind: kinds[rng.below(4)],
    junction: starts[rng.below(starts.size)].0,
    limit: if rng.below(3) == 0 { rng.below(15) } else { none },
    destination: if rng.below(3) > 0 { starts[rng.below(starts.size)].0 } else { none },
  })

  SketchShift { fleet, calls }
}

pub fn SketchShift.fleet_text(self) -> Text {
  var text = ""
  for i, vehicle in @fleet {
    text.add("\nV{i} {vehicle.kind} {vehicle.junction}")
    if vehicle.road is some(road) { text.add(" by {road}") }
    if vehicle.wait > 0 { text.add(" free {vehicle.wait}") }
  }

  text
}

pub fn SketchShift.calls_text(self) -> Text {
  var text = ""
  for i, call in @calls {
    text.add("\nC{i} {call.kind} {call.junction}")
    if call.limit is some(limit) { text.add(" within {limit}") }
    if call.destination is some(junction) { text.add(" then {junction}") }
  }

  text
}

// The Call, Result and Finish lines that `assign` should print, from timing every candidate.
pub fn SketchShift.decisions(self, sketch: Sketch) -> List<Text> {
  times = @fleet.map(vehicle => sketch.times_from(vehicle.junction, vehicle.road))
  var lines = List<Text>(), left = List.filled_by(@fleet.size, i => i)
  for k, call in @calls {
    candidates = left.filter(i => call.kind == "any" or call.kind == @fleet[i].kind)
    arrivals =
      candidates.filter_map(i => times[i][call.junction].map(drive => (@fleet[i].wait + drive, i)))
    (seconds, who) = arrivals.min() else {
      lines.push("Call C{k}: {if candidates.is_empty() { "no vehicle left" } else { "no route" }}")
      continue
    }

    if seconds <= (call.limit else seconds) {
      lines.push("Call C{k}: send V{who}")
      lines.push("Result: arrives in {seconds} s, {seconds - @fleet[who].wait} s driving")
      left.retain(i => i != who)
      destination = call.destination else continue
      vehicle = @fleet[who]
      lines.push(match sketch.times_on(vehicle.junction, vehicle.road, call.junction)[destination] {
        some(more) =>
          "Finish: arrives in {seconds + more} s, {seconds + more - vehicle.wait} s driving"
        none => "Finish: no route"
      })
    } else {
      lines.push("Call C{k}: none in time, the soonest is V{who} in {seconds} s")
    }
  }

  lines
}

// Follows the steps that `assign` printed on the sketch itself. Each vehicle's have to be one legal
// journey, which is where it should be at its Result and Finish lines, and adds up to them.
pub fn SketchShift.follow(self, sketch: Sketch, printed: Str) {
  ways = sketch.ways()
  for k, call in @calls {
    lines = printed.split_text("\n\n")[k].lines()
    vehicle = @fleet[lines[0].cut_text("send V").1?.to_int() else continue]
    var at = vehicle.junction, last_road = vehicle.road else -1, count = 0, driving = 0
    for line in lines {
      if line.words().list() is [number, "Take", "road", road_text, "to", "junction", to_text, ..] {
        road = road_text.to_int() else panic("it's a number")
        to = to_text.trim_suffix(",").to_int() else panic("it's a number")
        expect ways.has((road, at, to)) and not sketch.roads[road].is_closed
        expect not sketch.bans.has((last_road, at, road))
        expect number == "{count + 1}." and line.ends_with(", {sketch.roads[road].seconds} s")
        (at, last_road, count) = (to, road, count + 1)
        driving += sketch.roads[road].seconds
      } else if line.starts_with("Result") or line.starts_with("Finish: arrives") {
        expect at == if line.starts_with("Result") { some(call.junction) } else { call.destination }
        expect line.ends_with(", {driving} s driving")
      }
    }
  }
}
