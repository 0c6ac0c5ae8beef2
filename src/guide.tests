import ./old_router { OldRouter }

const junctions = "junction 2\njunction 4\njunction 6\n"

fn network_with(roads: Str) -> Network {
  OldRouter.load("{junctions}{roads.replace("; ", "\n")}").network()
}

fn measured() -> Landmarks {
  Landmarks.measure(network_with("road 1 2 4 10; oneway 3 4 6 20; road 5 2 4 99"))
}

fn distrust_of(roads: Str) -> Distrust? {
  _ = Guide.trust(measured(), network_with(roads)) catch Distrust(reason) { return reason }
  none
}

test distrust_of {
  "road 1 2 4 10; oneway 3 4 6 20; road 5 2 4 99" => none
  "road 1 2 4 11; oneway 3 4 6 20; closed 3; noturn 1 4 3" => none
  "road 1 4 2 10; oneway 5 4 2 99"                => none
  "junction 1; junction 5; junction 7; road 1 2 4 10; oneway 3 4 6 20" => none
  "road 1 2 4 9"                                  => :faster_road(1)
  "oneway 3 4 6 19; closed 3"                     => :faster_road(3)
  "road 1 2 4 10; road 5 2 4 98"                  => :faster_road(5)
  "road 2 2 4 1000"                               => :new_road(2)
  "road 6 2 4 1000"                               => :new_road(6)
  "road 3 4 6 20"                                 => :new_direction(3)
  "oneway 3 6 4 20"                               => :new_direction(3)
  "road 1 2 6 10"                                 => :new_direction(1)
}

test "a road that was closed when it was measured may reopen" {
  landmarks = Landmarks.measure(network_with("road 1 2 4 10; road 5 2 4 99; closed 1"))
  guide = Guide.trust(landmarks, network_with("road 1 2 4 10; road 5 2 4 99"))
  expect guide.estimate(0, 1) == 10
}

test "each junction keeps its own distances when another is added before it" {
  guide = Guide.trust(measured(), network_with("junction 1; road 1 2 4 10; oneway 3 4 6 20"))
  expect guide.estimate(1, 3) == 30 and guide.estimate(2, 1) == 10
}

test "a distance that would overestimate a road by a second isn't trusted" {
  network = network_with("road 1 2 4 10")
  var landmarks = Landmarks.measure(network)
  edit distances = landmarks.junctions[each(0, 1)].distances
  edit column = if each(true, false) { distances.to_landmark } else { distances.from_landmark }
  k = column.find(10) else panic("both junctions are landmarks")
  column[k] = 11
  expect Guide.trust(landmarks, network) fails :wrong_distances
}
