import random
import ./fixtures { layout_of }
import ./locality { gather_neighbors }
import ./messy

fn crossings_of(roads: Str) -> List<JunctionIndex> {
  junctions = "junction 0\njunction 1\njunction 2\njunction 3\n"
  Skeleton.of(layout_of(junctions + roads.replace("; ", "\n"))).crossings.sorted()
}

const ring = "road 0 0 1 5; road 1 1 2 5; road 2 2 3 5; road 3 3 0 5"

test crossings_of {
  "road 0 0 1 5; road 1 1 2 5; road 2 1 3 5" => [1]
  "road 0 0 0 5; road 1 0 1 5"               => [0, 2, 3]
  ring                                       => [0]
  "{ring}; oneway 4 1 3 5"                   => [1, 3]
  "{ring}; noturn 1 2 2"                     => [1, 2, 3]
}

test "every road and junction is in the skeleton once, and links are as their roads are" (
  seed: u64,
) {
  var rng = random.new(seed)
  layout = layout_of(
    if each(true, false) {
      messy.streets_text(edit rng, 1 + rng.below(80))
    } else {
      messy.long_roads_text(edit rng, 1 + rng.below(4))
    }
  )

  var skeleton = Skeleton.of(layout)
  gather_neighbors(edit skeleton)

  var junctions = copy skeleton.crossings, roads = List<RoadIndex>()
  for link in skeleton.links {
    var at = skeleton.crossings[link.from], seconds = 0
    var goes_forward = link.road_count > 0, goes_backward = link.road_count > 0
    for i, road in skeleton.roads_of(link) {
      course = layout.course(road)
      expect at == course.from or at == course.to
      if i > 0 { junctions.push(at) }
      goes_forward = goes_forward and (not course.is_one_way or course.from == at)
      goes_backward = goes_backward and (not course.is_one_way or course.from != at)
      seconds += course.seconds
      at = course.other_end(at)
      roads.push(road)
    }

    expect at == skeleton.crossings[link.to] and seconds == link.seconds
    expect (goes_forward, goes_backward) == (link.goes_forward, link.goes_backward)
  }

  for dead_end in skeleton.dead_ends {
    expect junctions.has(layout.course(dead_end.road).other_end(dead_end.junction))
    junctions.push(dead_end.junction)
    roads.push(dead_end.road)
  }

  expect junctions.sorted() == List.filled_by(layout.junctions.count, i => u32(i))
  expect roads.sorted() == List.filled_by(layout.roads.count, i => u32(i))
}

test "a long ring is cut into short links" {
  var text = ""
  for at in 0..1000 {
    text.add("junction {at}\nroad {at} {at} {(at + 1) % 1000} 5\n")
  }

  expect Skeleton.of(layout_of(text), walk_limit: no_walk_limit).crossings == [255, 511, 767]

  lengths = Skeleton.of(layout_of(text)).links.map(link => link.road_count)
  expect lengths.sorted() == [u32(8)] + List.filled(62, u32(16))
}
