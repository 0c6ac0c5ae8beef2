// Generated roads files with every kind of number, spacing, shape and mistake, and trips and
// drivers for them.
import random
import ./drivers { Driver }
import ./network { Network }
import ./route { Trip }

fn pick<T: Copy>(edit rng: random.Rng, choices: [T]) -> T { choices[rng.below(choices.size)] }

// Different numbers, which may be dense, spread over any number of digits, or in far-apart clumps.
fn numbers(edit rng: random.Rng, count: Int) -> List<Int> {
  spread = count + (1 << rng.below(62))
  has_clumps = rng.below(3) == 0
  var found = Set<Int>()
  while found.size < count {
    number = rng.below(spread)
    found.add(if has_clumps and rng.below(9) == 0 { Int.max_value() - number } else { number })
  }

  found.keys()
}

fn line(edit rng: random.Rng, words: Str) -> Text {
  if rng.below(4) > 0 { return "{words}\n" }
  spaced = words.replace(" ", pick(edit rng, [" ", "\t", " \t "]))
  "{pick(edit rng, ["", " ", "\t"])}{spaced}{pick(edit rng, ["", " ", "\r", "\t\r \r"])}\n"
}

// A file with no mistakes, of up to about three lines for each junction.
pub fn roads_text(edit rng: random.Rng, junction_count: Int, longest: Int = 1 << 32) -> Text {
  names = ["", " A", " closed 1", " 12 Rue d'Été", " #9", " \u{1b}[2J", " Åby… ¨\u{2027}"]
  junctions = numbers(edit rng, junction_count)
  var lines = junctions.map(number => line(edit rng, "junction {number}{pick(edit rng, names)}"))
  for road in numbers(edit rng, rng.below(junction_count * 2)) {
    (from, to) = (pick(edit rng, junctions), pick(edit rng, junctions))
    keyword = pick(edit rng, ["road", "oneway"])
    seconds = rng.below(min(1 << rng.below(33), longest)).zero_pad(pick(edit rng, [1, 1, 8, 25]))
    lines.push(line(edit rng, "{keyword} {road} {from} {to} {seconds}{pick(edit rng, names)}"))
    if rng.below(5) == 0 { lines.push(line(edit rng, "closed {road}")) }
    if rng.below(5) == 0 and keyword == "road" {
      lines.push(line(edit rng, "noturn {road} {to} {road}"))
    }

    if rng.below(9) == 0 {
      lines.push(line(edit rng, pick(edit rng, ["", "# closed 1"])))
    }
  }

  rng.shuffle(edit lines)
  text = pick(edit rng, ["", "\u{feff}"]) + lines.join("")
  if rng.below(2) == 0 { text } else { text.trim_suffix("\n") }
}

// Drops, repeats or misspells a few lines, so that it matters which mistake is reported.
pub fn spoiled(edit rng: random.Rng, text: Str) -> Text {
  var lines = text.split('\n').map(line => copy line.bytes)
  for _ in 0..=rng.below(3) {
    at = rng.below(lines.size)
    match rng.below(3) {
      0 => lines[at].clear()
      1 => lines.insert(rng.below(lines.size), copy lines[at])
      else => lines[at].insert(rng.below(lines[at].size + 1), pick(edit rng, "09:/ c\r\0".bytes))
    }
  }

  lines.join("\n").utf8_lossy()
}

pub const unusual_breaks: List<Text> = ["\u{b}", "\u{c}", "\u{85}", "\u{2028}", "\u{2029}"]

// Puts an unusual line break between any two characters, and returns the number of its line too.
pub fn with_unusual_break(edit rng: random.Rng, text: Str) -> (Text, Size) {
  before = text.first_bytes(rng.below(text.size + 1))
  ("{before}{pick(edit rng, unusual_breaks)}{text[before.size..]}", before.count("\n") + 1)
}

// A map with long streets, dead ends, rings, loops, islands and ties. Each junction's and road's
// number is its position, and no road is closed.
pub fn streets_text(edit rng: random.Rng, junction_count: Int, longest: Int = 10) -> Text {
  var text = "", ends = List<(Int, Int)>()
  for at in 0..junction_count {
    text.add("junction {at}{pick(edit rng, ["", "", " Été", " \u{1b}[2J"])}\n")
    if at > 0 and rng.below(12) > 0 {
      ends.push((max(at - pick(edit rng, [1, 1, 1, 2, 5]), 0), at))
    }
  }

  for _ in 0..rng.below(junction_count / pick(edit rng, [1, 2, 8]) + 2) {
    at = rng.below(junction_count)
    ends.push((at, max(at - rng.below(30), 0)))
  }

  text + roads_between(edit rng, ends, longest)
}

// The same, but with long roads that may have a driveway at each junction. Each sets off from an
// earlier junction or from nowhere, and may come back to one. They're numbered in order or
// shuffled.
pub fn long_roads_text(edit rng: random.Rng, road_count: Int, longest: Int = 10) -> Text {
  var ends = List<(Int, Int)>(), count = 1
  for _ in 0..road_count {
    if rng.below(8) == 0 { count += 1 }
    start = if rng.below(2) == 0 { count - 1 } else { rng.below(count) }
    (earlier, has_driveways) = (count, rng.below(2) == 0)
    var at = start
    for _ in 0..rng.below(pick(edit rng, [20, 70, 200])) {
      ends.push((at, count))
      (at, count) = (count, count + 1)
      if has_driveways {
        ends.push((at, count))
        count += 1
      }
    }

    if rng.below(2) == 0 { ends.push((at, pick(edit rng, [start, rng.below(earlier)]))) }
  }

  var number_of = List.filled_by(count, at => at)
  if rng.below(2) == 0 { rng.shuffle(edit number_of) }
  number_of.map(number => "junction {number}\n").join("")
    + roads_between(edit rng, ends.map(((a, b)) => (number_of[a], number_of[b])), longest)
}

// Some are one-way, and some have bans.
fn roads_between(edit rng: random.Rng, take ends: List<(Int, Int)>, longest: Int) -> Text {
  var text = "", ways = List<(Int, Int, Int)>()
  rng.shuffle(edit ends)
  one_way_odds = pick(edit rng, [3, 12, 100])
  for road, (a, b) in ends {
    (from, to) = if rng.below(2) == 0 { (a, b) } else { (b, a) }
    keyword = if rng.below(one_way_odds) == 0 { "oneway" } else { "road" }
    name = pick(edit rng, ["", " High Street", " High Street", " Mill\tLane"])
    text.add("{keyword} {road} {from} {to} {rng.below(longest)}{name}\n")
    ways.push((road, from, to))
    if keyword == "road" { ways.push((road, to, from)) }
  }

  ban_odds = pick(edit rng, [2, 10, 1000])
  leaving = ways.group_by(way => way.1)
  for (before, _, via) in ways {
    exits = leaving.get(via) else continue
    for (after, _, _) in exits {
      if via % 3 == 0 and rng.below(ban_odds) == 0 { text.add("noturn {before} {via} {after}\n") }
    }
  }

  text
}

// A trip that begins at the end of a road, if there are any. Half the time, that road has a ban.
pub fn moving_trip(edit rng: random.Rng, network: Network) -> Trip {
  to = u32(rng.below(network.junctions.size))
  if network.roads.is_empty() { return Trip { from: 0, to } }
  if network.banned_turns.size > 0 and rng.below(2) == 0 {
    turn = pick(edit rng, network.banned_turns.keys())
    return Trip { from: turn.via, to, arrived_by: turn.from_road }
  }

  index = rng.below(network.roads.size)
  road = network.roads[index]
  from = if road.is_one_way { road.to } else { pick(edit rng, [road.from, road.to]) }
  Trip { from, to, arrived_by: u32(index) }
}

// Some are moving. Their waits are short, or on both sides of the end of a heat, or as long as can
// be.
pub fn some_drivers(edit rng: random.Rng, network: Network) -> List<Driver> {
  long_wait = pick(edit rng, [0, 0, 1019, (1 << 30) - 5, (3 << 30) - 5, (1 << 32) - 10])
  List.filled_by(rng.below(9), _ => {
    trip = moving_trip(edit rng, network)
    wait = u32(rng.below(10) + if rng.below(8) == 0 { 0 } else { long_wait })
    if rng.below(2) == 0 { return Driver { from: trip.to, wait } }
    Driver { from: trip.from, arrived_by: trip.arrived_by, wait }
  })
}
