// Gets plain landmarks back out of an atlas, for a roads file that's been edited since it was made.
// They're then checked against today's roads like any others.
import ./atlas_file { Contents, Damaged, IndexPage, Source }
import ./itinerary { Leg }
import ./landmarks { Distances, Landmarks, MeasuredJunction, MeasuredRoad, landmark_count }
import ./places { PlaceIndex }
import ./strands { StrandPage }
import ./rows { far, row_size }
import ./tiles { Tile, tile_size }

const nowhere = Distances {
  to_landmark: [landmarks.far; landmark_count],
  from_landmark: [landmarks.far; landmark_count],
}

pub fn landmarks_in(source: Source, contents: Contents) -> Landmarks {
  var junctions = List<MeasuredJunction>(), positions = Map<Int, u32>()
  for k, page in source.read_shelf<IndexPage>(contents.junctions.pages) {
    for offset in page.offsets {
      number = contents.junctions.firsts[k] + offset
      positions[number] = u32(junctions.size)
      junctions.push(MeasuredJunction { number, distances: nowhere })
    }
  }

  // Only crossings were measured. The other junctions' times follow from those at the ends of their
  // strand, since a dead end comes after the strand that it leads out to.
  tiles = source.read_shelf<Tile>(contents.tiles)
  var roads = List<MeasuredRoad>()
  for page_number in 0..contents.strand_pages.count() {
    page = source.read_part<StrandPage>(contents.strand_pages, page_number)
    for k in 0..page.starts.size - 1 {
      strand = page.strand(k) else fail Damaged {}
      legs = strand.legs
      stops = ([strand.first.number] + legs.map(leg => leg.to.number)).map(
        number => positions.get(number) else panic("a road's ends are junctions")
      )
      if strand.places is some((first, last)) {
        junctions[stops[0]].distances = distances_at(tiles, first, contents.unit)
        junctions[stops[legs.size]].distances = distances_at(tiles, last, contents.unit)
      }

      for i, leg in legs { spread(edit junctions, stops[i], stops[i + 1], leg) }
      for i, leg in reverse legs { spread(edit junctions, stops[i], stops[i + 1], leg) }
      for leg in legs { roads.push(measured_road(leg)) }
    }
  }

  roads.sort_by_int(road => road.number)
  Landmarks { chosen: contents.chosen, junctions, roads }
}

fn distances_at(tiles: [Tile], place: PlaceIndex, unit: Int) -> Distances {
  row = tiles[place / tile_size].rows.chunk(place % tile_size, row_size)
  var distances = nowhere
  for k in 0..landmark_count {
    if row[k] != far { distances.to_landmark[k] = u32(unit * row[k]) }
    if row[landmark_count + k] != far {
      distances.from_landmark[k] = u32(unit * row[landmark_count + k])
    }
  }

  distances
}

// Lowers the times at each end of a leg, wherever going by the other end is quicker.
fn spread(edit junctions: [MeasuredJunction], from: u32, to: u32, leg: Leg) {
  if from == to { return }
  junctions.edit_two(from, to, (edit start, edit end) => {
    if leg.goes_forward { drive(edit start.distances, edit end.distances, leg.seconds) }
    if leg.goes_backward { drive(edit end.distances, edit start.distances, leg.seconds) }
  })
}

// A sum that's too large stays at `far`, which stands for any longer time too.
simd fn drive(edit start: Distances, edit end: Distances, seconds: u32) {
  for k in 0..landmark_count {
    start.to_landmark[k] = min(start.to_landmark[k], end.to_landmark[k].saturating_add(seconds))
    end.from_landmark[k] = min(end.from_landmark[k], start.from_landmark[k].saturating_add(seconds))
  }
}

fn measured_road(leg: Leg) -> MeasuredRoad {
  (from, to) = if leg.goes_forward {
    (leg.from.number, leg.to.number)
  } else {
    (leg.to.number, leg.from.number)
  }

  MeasuredRoad {
    number: leg.road.number,
    from,
    to,
    seconds: leg.seconds,
    is_one_way: not (leg.goes_forward and leg.goes_backward),
  }
}
