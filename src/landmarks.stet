// Plain landmarks: picks some junctions, and measures the travel times between them and every
// junction. survey.stet does that for an atlas.
//
// Every road counts as open here, and every turn as allowed. Closures and bans only make trips
// longer, so the same measurements hold however those change.
import bytes { Bytes }
import graph
import parallel
import ./network { Network }

pub const landmark_count = 16

// Stands for "no route", and for any time that's longer. Cutting long times short like this can
// only lower an estimate, which is safe.
pub const far = u32.max_value()

// One junction's travel times to and from each landmark, in seconds.
pub data Distances {
  to_landmark: [u32; landmark_count] = [0; landmark_count],
  from_landmark: [u32; landmark_count] = [0; landmark_count],
}

// These hold numbers and not positions, which change when the roads file is edited.
pub data MeasuredJunction { number: Int, distances: Distances }
pub data MeasuredRoad { number: Int, from: Int, to: Int, seconds: u32, is_one_way: Bool }

pub data Landmarks {
  chosen: List<Int>,
  junctions: List<MeasuredJunction>,
  roads: List<MeasuredRoad>,  // The roads as they were, to tell whether one has got faster since.
}

pub Landmarks is Bytes { is_saved = true }

// Landmarks steer best from the edges of the map, so each is as far as can be from the earlier
// ones. They're all in the main part of the network, or tiny islands would take every one.
pub fn Landmarks.measure(network: Network) -> Landmarks {
  var landmarks = Landmarks {
    chosen: [],
    junctions: network.junctions.map(junction => MeasuredJunction {
      number: junction.number,
      distances: Distances {},
    }),
    roads: measured_roads(network),
  }

  road_graph = RoadGraph.new(network)
  candidates = road_graph.main_part()
  var next = candidates.first() else return landmarks

  // The first candidate may be anywhere, so it's only used to find an edge of the map.
  seed_times = road_graph.times_around(next)
  next =
    candidates.max_by(junction => seed_times.round_trip(junction)) else panic("there's a candidate")

  // To the nearest landmark and back.
  var gaps = List.filled(network.junctions.size, Int.max_value())
  for k in 0..landmark_count {
    landmarks.chosen.push_unique(network.junctions[next].number)
    times = road_graph.times_around(next)
    for i, edit junction in landmarks.junctions {
      junction.distances.to_landmark[k] = times.inward[i]
      junction.distances.from_landmark[k] = times.outward[i]
      gaps[i] = min(gaps[i], times.round_trip(i))
    }

    next = candidates.max_by(junction => gaps[junction]) else panic("there's a candidate")
  }

  landmarks
}

fn measured_roads(network: Network) -> List<MeasuredRoad> {
  network.roads.map(road => MeasuredRoad {
    number: road.number,
    from: network.junctions[road.from].number,
    to: network.junctions[road.to].number,
    seconds: road.seconds,
    is_one_way: road.is_one_way,
  })
}

// The network as a plain graph, in both directions, with the seconds for each edge.
type RoadGraph { forward: graph.Network, backward: graph.Network, seconds: List<u32> }

// Every junction's travel time to and from one junction.
data Times { inward: List<u32>, outward: List<u32> }

fn Times.round_trip(self, junction: Int) -> Int { Int(@inward[junction]) + @outward[junction] }

fn RoadGraph.new(network: Network) -> RoadGraph {
  var edges = List<(Int, Int)>(), seconds = List<u32>()
  for road in network.roads {
    edges.push((road.from, road.to))
    seconds.push(road.seconds)
    if not road.is_one_way {
      edges.push((road.to, road.from))
      seconds.push(road.seconds)
    }
  }

  forward = graph.Network.from_edges(network.junctions.size, edges)
    else panic("the loader's limit on lines keeps a network small enough")
  RoadGraph { backward: forward.reversed(), forward, seconds }
}

// The largest group of junctions that can all be reached from each other.
fn RoadGraph.main_part(self) -> List<Int> {
  @forward.graph.strongly_connected_components().to_lists().max_by(part => part.size) else []
}

fn RoadGraph.times_around(self, center: Int) -> Times {
  both = parallel.filled_by(2, side => {
    roads = if side == 0 { @backward } else { @forward }

    // allow(slow-guard): the guard looks at a list of one.
    paths = roads.shortest_paths([center], @seconds)
    List.filled_by(paths.node_count, junction => u32(min(paths.cost(junction) else far, far)))
  })

  Times { inward: both[0], outward: both[1] }
}
