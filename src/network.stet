// The road network, as the old loader gives it. Junctions and roads have the numbers that people
// know them by, but refer to each other by their positions in the network's lists.

pub type JunctionIndex = u32
pub type RoadIndex = u32

pub data Junction { number: Int, name: Text }

pub data Road {
  number: Int,
  name: Text,
  from: JunctionIndex,
  to: JunctionIndex,
  seconds: u32,
  is_one_way: Bool,
  is_closed: Bool,
}

pub fn Road.leads_into(self, junction: JunctionIndex) -> Bool {
  @to == junction or (@from == junction and not @is_one_way)
}

pub data Turn { from_road: RoadIndex, via: JunctionIndex, to_road: RoadIndex }

// Nothing is proved about the C code that fills these lists, so their rules are tested once, here.
pub data Network { junctions: List<Junction>, roads: List<Road>, banned_turns: Set<Turn> }
  where every road in roads { road.from < junctions.size and road.to < junctions.size },
    every turn in banned_turns { turn.via < junctions.size },
    every i in 1..junctions.size { junctions[i - 1].number < junctions[i].number },
    every i in 1..roads.size { roads[i - 1].number < roads[i].number }

pub fn Network.find_junction(self, number: Int) -> JunctionIndex? {
  claim if result is some(index) {
    index < @junctions.size and @junctions[index].number == number
  }

  claim if result is none {
    every junction in @junctions { junction.number != number }
  }

  at = @junctions.partition_point(junction => junction.number < number)
  if @junctions.get(at)?.number == number { u32(at) } else { none }
}

pub fn Network.find_road(self, number: Int) -> RoadIndex? {
  at = @roads.partition_point(road => road.number < number)
  if @roads.get(at)?.number == number { u32(at) } else { none }
}
