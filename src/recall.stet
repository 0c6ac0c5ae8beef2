// Gets plain landmarks back out of an atlas that can't answer for itself, as when the roads have
// been edited since it was made. They're then checked against today's roads like any others.
import ./atlas_file { Damaged }
import ./chart { Chart, strand_is_true }
import ./evidence { Parts, is_true_leg }
import ./itinerary { Leg }
import ./landmarks { Distances, Landmarks, MeasuredJunction, MeasuredRoad, landmark_count }
import ./network { Network }
import ./places { PlaceIndex }
import ./rows { far }
import ./strands { Strand, StrandIndex, StrandPage, strand_in, strands_per_page }
import ./tiles { Tile, find_row }

const nowhere = Distances {
  to_landmark: [landmarks.far; landmark_count],
  from_landmark: [landmarks.far; landmark_count],
}

// The network has a road with this number, these ends and directions, and this time.
pub spec fn is_road_of(network: Network, measured: MeasuredRoad) -> Bool {
  opaque
  any road in network.roads {
    ends = (network.junctions[road.from].number, network.junctions[road.to].number)
    road.number == measured.number
      and road.seconds == measured.seconds
      and road.is_one_way == measured.is_one_way
      and (ends == (measured.from, measured.to)
        or (not road.is_one_way and ends == (measured.to, measured.from)))
  }
}

// Fails with Damaged if the parts make no sense.
pub fn landmarks_in(parts: Parts) -> Landmarks {
  // The roads that are recalled are those that the atlas was audited against.
  claim every chart: Chart {
    if succeeds and chart.holds() and identical(chart.evidence.parts, parts) {
      every road in result.roads { is_road_of(chart.network, road) }
    }
  }

  // Only crossings were measured. The other junctions' times follow from those at the ends of their
  // strand, since a dead end comes after the strand that it leads out to.
  var times = Times.unknown(parts), roads = List<MeasuredRoad>()
  for index in 0..strand_count(parts.strand_pages) {
    page = parts.strand_pages[index / strands_per_page]
    strand = page.strand(index % strands_per_page) else fail Damaged {}
    times.work_out(parts, strand)
    roads.append(roads_of(strand, proof_only(parts), u32.of(index) else fail Damaged {}))
  }

  roads.sort_by_int(road => road.number)
  Landmarks { chosen: parts.contents.chosen, junctions: take times.junctions, roads }
}

fn strand_count(pages: [StrandPage]) -> Int {
  last = pages.last() else return 0
  (pages.size - 1) * strands_per_page + min(last.starts.size - 1, strands_per_page)
}

spec fn are_true(parts: Parts, roads: [MeasuredRoad]) -> Bool {
  every chart: Chart {
    if chart.holds() and identical(chart.evidence.parts, parts) {
      every road in roads { is_road_of(chart.network, road) }
    }
  }
}

fn roads_of(strand: Strand, parts: ProofOnly<Parts>, _index: StrandIndex) -> List<MeasuredRoad> {
  proved require identical(strand_in(parts.strand_pages, _index), some(strand))
  claim are_true(parts, result)

  prove every chart: Chart {
    every at in 0..strand.legs.size {
      if chart.holds() and identical(chart.evidence.parts, parts) {
        is_road_of(chart.network, measured_road(strand.legs[at]))
      }
    }
  } by {
    leg_is_road(chart, _index, at)
  }

  strand.legs.map(leg => measured_road(leg))
}

proof fn leg_is_road(chart: Chart, index: StrandIndex, at: Int) {
  spec (legs, stops) = (chart.legs(index), chart.stops(index))

  require chart.holds(), 0 <= at < legs.size

  claim is_road_of(chart.network, measured_road(legs[at]))

  strand_is_true(chart, index)
  prove is_true_leg(chart.evidence.plan, index, at, legs[at], stops[at], stops[at + 1].junction)
}

// Every junction's distances, and where each is by its number.
type Times { junctions: List<MeasuredJunction> = [], positions: Map<Int, Size> = Map() }

fn Times.unknown(parts: Parts) -> Times {
  var times = Times {}
  for k, page in parts.junction_pages {
    first = parts.contents.junctions.firsts.get(k) else fail Damaged {}
    for offset in page.offsets {
      number = first.checked_add(offset) else fail Damaged {}
      times.positions[number] = times.junctions.size
      times.junctions.push(MeasuredJunction { number, distances: nowhere })
    }
  }

  times
}

fn Times.work_out(edit self, parts: Parts, strand: Strand) {
  legs = strand.legs
  stops = List.filled_by(legs.size + 1, at => {
    @positions.get(strand.junction_at(at).number) else fail Damaged {}
  })

  if strand.places is some((first, last)) {
    @junctions[stops[0]].distances = distances_at(parts.tiles, first, parts.contents.unit)
    @junctions[stops[legs.size]].distances = distances_at(parts.tiles, last, parts.contents.unit)
  }

  for i, leg in legs { spread(edit @junctions, stops[i], stops[i + 1], leg) }
  for i, leg in reverse legs { spread(edit @junctions, stops[i], stops[i + 1], leg) }
}

fn distances_at(tiles: [Tile], place: PlaceIndex, unit: Int) -> Distances {
  row = find_row(tiles, place) else fail Damaged {}
  var distances = nowhere
  for k in 0..landmark_count {
    distances.to_landmark[k] = in_seconds(row[k], unit)
    distances.from_landmark[k] = in_seconds(row[landmark_count + k], unit)
  }

  distances
}

inline fn in_seconds(units: u16, unit: Int) -> u32 {
  if units == far { return landmarks.far }
  seconds = unit.checked_mul(units) else fail Damaged {}
  u32.of(seconds) else fail Damaged {}
}

// Lowers the times at each end of a leg, wherever going by the other end is quicker.
fn spread(edit junctions: [MeasuredJunction], from: Size, to: Size, leg: Leg) {
  if from == to { return }
  junctions.edit_two(from, to, (edit start, edit end) => {
    if leg.goes_forward { drive(edit start.distances, edit end.distances, leg.seconds) }
    if leg.goes_backward { drive(edit end.distances, edit start.distances, leg.seconds) }
  })
}

// A sum that's too large stays at `far`, which stands for any longer time too.
simd fn drive(edit start: Distances, edit end: Distances, seconds: u32) {
  for k in 0..landmark_count {
    start.to_landmark[k] = min(start.to_landmark[k], end.to_landmark[k].saturating_add(seconds))
    end.from_landmark[k] = min(end.from_landmark[k], start.from_landmark[k].saturating_add(seconds))
  }
}

fn measured_road(leg: Leg) -> MeasuredRoad {
  (from, to) = if leg.goes_forward {
    (leg.from.number, leg.to.number)
  } else {
    (leg.to.number, leg.from.number)
  }

  MeasuredRoad {
    number: leg.road.number,
    from,
    to,
    seconds: leg.seconds,
    is_one_way: not (leg.goes_forward and leg.goes_backward),
  }
}
