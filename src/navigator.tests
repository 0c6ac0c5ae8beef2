import random
import system { FakeDisk }
import ./fixtures { open_atlas, saved_atlas }
import ./messy
import ./model { Sketch }
import ./network { Network }
import ./old_router { OldRouter }
import ./route { Route, Step }
import ./router { Router }

with Fs, Disk, FileInfo, FileControl = FakeDisk.new()

// An atlas of the roads, with the parts that a trip needs.
fn atlas_of(roads: Str) -> Atlas {
  source = saved_atlas(roads)
  var atlas = open_atlas(source, roads)
  atlas.read_for_trips(source)
  atlas
}

fn with_closures(edit rng: random.Rng, text: Str) -> Text {
  road_count = OldRouter.load(text).counts().roads
  closures = List.filled_by(rng.below(road_count / 8 + 1), _ => "closed {rng.below(road_count)}\n")
  "{text}{closures.join("")}"
}

fn steps_of(itinerary: Itinerary) -> List<Step> {
  itinerary.legs.map(leg => Step {
    road: u32(leg.road.number),
    from: u32(leg.from.number),
    to: u32(leg.to.number),
  })
}

// The route has to pass the plain router's check, on the loader's own network. Returns its time.
fn checked_time(network: Network, trip: Trip, directions: Directions) -> Int? {
  expect directions.from.number == trip.from and directions.to.number == trip.to
  most_examined = network.junctions.size + Int(trip.arrived_by is not none)
  expect 1 + Int(trip.from != trip.to) <= directions.examined <= most_examined

  itinerary = try directions.itinerary
  steps = steps_of(itinerary)
  expect Route.checked(network, trip, steps)?.seconds == itinerary.seconds
  expect directions.examined >= Set.of(steps.map(step => step.to)).size
  itinerary.seconds
}

// The roads that one of these routes could go on by without a banned turn.
fn next_roads(network: Network, trip: Trip, routes: [Route]) -> List<RoadIndex> {
  arrivals = routes.map(route => route.steps.last()?.road else trip.arrived_by)
  List.filled_by(network.roads.size, road => u32(road)).filter(to_road => arrivals.any(arrival => {
    from_road = arrival else return true
    not network.banned_turns.has(Turn { from_road, via: trip.to, to_road })
  }))
}

// Closures come and go after the atlas is made, and its parts are read as they're needed.
fn expect_plain_answers(edit rng: random.Rng, text: Str, trip_count: Int) {
  today = with_closures(edit rng, text)
  source = saved_atlas(with_closures(edit rng, text))
  unread = open_atlas(source, today)
  router = Router.new(OldRouter.load(today).network())
  var atlas = copy unread, navigator = Navigator.new(unread), search = router.new_search()
  count = router.network.junctions.size
  for i in 0..trip_count {
    if i % 8 == 0 { atlas = copy unread }
    trip = Trip { from: u32(rng.below(count)), to: u32(rng.below(count)) }
    seconds = atlas.reading_as_needed(source, partial => {
      checked_time(router.network, trip, navigator.answer(partial, trip))
    })

    expect seconds == router.answer(trip, edit search).route?.seconds
  }

  atlas.read_all(source)
  for _ in 0..trip_count {
    trip = messy.moving_trip(edit rng, router.network)
    expect checked_time(router.network, trip, navigator.answer(atlas, trip))
      == router.answer(trip, edit search).route?.seconds
  }

  for _ in 0..trip_count / 2 {
    to = messy.moving_trip(edit rng, router.network).from  // This often has a ban.
    trip = Trip { ..messy.moving_trip(edit rng, router.network), to }
    plain = router.ties(trip, edit search)
    routes = navigator.ties(atlas, trip).map(itinerary => {
      Route.checked(router.network, trip, steps_of(itinerary)) else panic("it's legal")
    })

    expect routes.all(route => route.seconds == plain.first()?.seconds)
    expect next_roads(router.network, trip, routes) == next_roads(router.network, trip, plain)
  }

  for _ in 0..trip_count / 2 {
    (drivers, to) = (messy.some_drivers(edit rng, router.network), u32(rng.below(count)))
    soonest = navigator.soonest(atlas, drivers, to)
    expect soonest?.seconds == router.soonest(drivers, to, edit search)?.seconds
    if soonest is some(arrival) {
      expect router.soonest([drivers[arrival.who]], to, edit search)?.seconds == arrival.seconds
    }
  }
}

test "an atlas's times are the plain router's, by routes that pass its check" (seed: u64) {
  var rng = random.new(seed)
  longest = [1, 3, 10, 3000, 1_000_000][rng.below(5)]
  expect_plain_answers(edit rng, messy.streets_text(edit rng, 1 + rng.below(50), longest), 60)
}

test "an atlas's times are the plain router's where many routes tie" (seed: u64) {
  var rng = random.new(seed)
  var sketch = Sketch.full_of_ties(edit rng)
  for edit road in sketch.roads { road.is_closed = false }
  expect_plain_answers(edit rng, sketch.file_text(), 40)
}

test "an atlas's times are the plain router's on long roads" (seed: u64) {
  var rng = random.new(seed)
  longest = [1, 10, 3000, 100_000][rng.below(4)]
  expect_plain_answers(edit rng, messy.long_roads_text(edit rng, 1 + rng.below(5), longest), 16)
}

test "an atlas's times are the plain router's across many tiles and pages" {
  set_time_limit(120s)
  var rng = random.new(each(1, 2, 3, 4))
  expect_plain_answers(edit rng, messy.streets_text(edit rng, 2500), 40)
}

test "an atlas's times are the plain router's at busy crossings, whose places run from one tile into the next" (
  seed: u64,
) {
  var rng = random.new(seed)
  var text = List.filled_by(100, at => "junction {at}\n").join("")
  var roads_at = List.filled(100, List<Int>())
  for road in 0..330 {
    (from, to) = (rng.below(100), rng.below(if road < 60 { 3 } else { 100 }))
    text.add("road {road} {from} {to} {rng.below(20)}\n")
    roads_at[from].push(road)
    roads_at[to].push(road)
  }

  for via, roads in roads_at {
    for road in roads {
      if rng.below(4) > 0 {
        text.add("noturn {road} {via} {roads[rng.below(roads.size)]}\n")
      }
    }
  }

  expect_plain_answers(edit rng, text, 30)
}

// It has 100 x 100 junctions, and every road takes the same time.
fn grid() -> Text {
  var text = ""
  for at in 0..10000 {
    text.add("junction {at}\n")
    if at % 100 > 0 { text.add("road {at} {at - 1} {at} 10\n") }
    if at >= 100 { text.add("road {10000 + at} {at - 100} {at} 10\n") }
  }

  text
}

fn examined(today: Str, trip: Trip) -> Int {
  atlas = atlas_of(today)
  var navigator = Navigator.new(atlas)
  navigator.answer(atlas, trip).examined
}

test "landmarks keep a search across a grid to a handful of the routes that tie" {
  // The two sides may pass each other, so each may follow 16 routes of 195 junctions to the end.
  expect examined(grid(), Trip { from: 101, to: 9898 }) <= 2 * 16 * 195
}

test "a destination behind closed roads is given up at once" {
  expect examined("{grid()}closed 9998\nclosed 9999\nclosed 19998", Trip { from: 101, to: 9998 })
    <= 3
}

// Each vehicle costs this much for each call, and so does each step that's printed.
test "whatever the map, finding a junction or a road only reads a few roads" (seed: u64) {
  var rng = random.new(seed)
  text = messy.long_roads_text(edit rng, 1 + rng.below(6))
  atlas = atlas_of(text)
  for junction in 0..OldRouter.load(text).counts().junctions {
    expect locate(atlas, u32(junction)).strand.legs.size <= 16
  }
}

// Each vehicle costs this much for each call too.
test "whatever the map, a trip's ends are only a few roads from a link" (seed: u64) {
  var rng = random.new(seed)
  text = messy.long_roads_text(edit rng, 1 + rng.below(6))
  atlas = atlas_of(text)
  count = OldRouter.load(text).counts().junctions
  for from in 0..count {
    (start, goal) = (locate(atlas, u32(from)), locate(atlas, u32(rng.below(count))))
    climb = Climb.of(atlas, start, goal, none)
    expect climb.first_legs.size <= 16 and climb.last_legs.size <= 16
  }
}

test "the longest roads and the longest waits that an atlas allows don't overflow a search" {
  junctions = List.filled_by(5, at => "junction {at}\n").join("")
  roads = "oneway 0 0 1 0\noneway 1 1 2 0\nroad 2 1 3 {(1 << 30) - 1}\nroad 3 3 4 0\n"
  text = "{junctions}{roads}noturn 0 1 1\nnoturn 2 3 3\n"
  atlas = atlas_of(text)
  var navigator = Navigator.new(atlas)
  wait = u32.max_value()
  for from in 0..5 {
    for to in 0..5 {
      driver = Driver { from: u32(from), wait }
      driving = navigator.answer(atlas, driver.trip_to(u32(to))).itinerary?.seconds
      expect navigator.soonest(atlas, [driver], u32(to))?.seconds
        == driving.map(seconds => seconds + wait)
    }
  }
}
