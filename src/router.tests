import random
import ./messy
import ./model { Sketch, junction_count, random_road }
import ./old_router { OldRouter }

// Follows the directions on the sketch itself, and returns how long that takes.
fn drive(sketch: Sketch, trip: Trip, route: Route) -> Int {
  var at = Int(trip.from), last_road = trip.arrived_by.map(road => Int(road)) else -1, seconds = 0
  for step in route.steps {
    road = Int(step.road)
    expect sketch.ways().has((road, at, Int(step.to)))
    expect not sketch.roads[road].is_closed and not sketch.bans.has((last_road, at, road))
    (at, last_road) = (Int(step.to), road)
    seconds += sketch.roads[road].seconds
  }

  expect at == trip.to
  seconds
}

// Tries every trip, with one Search, against both the model and the old router.
fn expect_right_answers(sketch: Sketch, router: Router) {
  old_router = OldRouter.load(sketch.file_text())
  var search = router.new_search()
  for (from, arrived_by) in sketch.starts() {
    for to, seconds in sketch.times_from(from, arrived_by) {
      trip = Trip { from: u32(from), to: u32(to), arrived_by: arrived_by.map(road => u32(road)) }
      answer = router.answer(trip, edit search)
      expect answer.route?.seconds == seconds
      expect old_router.search(trip).seconds == seconds
      expect answer.route.map(route => drive(sketch, trip, route)) == seconds
      expect 1 <= answer.examined <= junction_count
    }
  }
}

fn network_of(sketch: Sketch) -> Network { OldRouter.load(sketch.file_text()).network() }

test "every answer is the model's and the old router's, and can be driven" (seed: u64) {
  var rng = random.new(seed)
  sketch = Sketch.random(edit rng)
  expect_right_answers(sketch, Router.new(network_of(sketch)))
}

test "the soonest of several drivers is the model's, with or without landmarks" (seed: u64) {
  var rng = random.new(seed)
  sketch = Sketch.random(edit rng)
  var router = Router.new(network_of(sketch))
  if rng.below(2) == 0 { router.steer_by(Landmarks.measure(router.network)) }

  drivers = messy.some_drivers(edit rng, router.network)
  times =
    drivers.map(driver => sketch.times_from(driver.from, driver.arrived_by.map(road => Int(road))))
  var search = router.new_search()
  for to in 0..junction_count {
    arrivals = List.filled_by(drivers.size, i => times[i][to].map(drive => drive + drivers[i].wait))
    soonest = router.soonest(drivers, u32(to), edit search)
    expect soonest?.seconds == arrivals.filter_map(seconds => seconds).min()
    if soonest is some(arrival) { expect arrivals[arrival.who] == arrival.seconds }
  }
}

test "of the routes that tie, one has the model's and the old router's quickest way on" (
  seed: u64,
) {
  var rng = random.new(seed)
  sketch = Sketch.full_of_ties(edit rng)
  var router = Router.new(network_of(sketch))
  if rng.below(2) == 0 { router.steer_by(Landmarks.measure(router.network)) }

  old_router = OldRouter.load(sketch.file_text())
  var search = router.new_search()
  trip = messy.moving_trip(edit rng, router.network)
  arrived_by = trip.arrived_by.map(road => Int(road))
  for stop, seconds in sketch.times_from(trip.from, arrived_by) {
    to_stop = Trip { ..trip, to: u32(stop) }
    routes = router.ties(to_stop, edit search)
    expect routes.all(route => drive(sketch, to_stop, route) == seconds)

    ways_on = routes.map(route => {
      sketch.times_from(stop, route.steps.last().map(step => Int(step.road)) else arrived_by)
    })

    for goal, onward in sketch.times_on(trip.from, arrived_by, stop) {
      expect ways_on.filter_map(times => times[goal]).min() == onward
      expect old_router.search_onward(to_stop, u32(goal)) == onward
    }
  }
}

test "a junction that's passed twice is examined once" {
  roads = "oneway 0 0 1 10\noneway 1 1 2 10\nroad 2 1 3 1\nnoturn 0 1 1"
  router =
    Router.new(OldRouter.load("junction 0\njunction 1\njunction 2\njunction 3\n{roads}").network())
  var search = router.new_search()
  answer = router.answer(Trip { from: 0, to: 2 }, edit search)
  expect answer.route is some(route) and route.steps.map(step => step.to) == [1, 3, 1, 2]
  expect answer.examined == 4
}

test "landmarks stay trusted and right after slower roads, closures and other bans" (seed: u64) {
  var rng = random.new(seed)
  var sketch = Sketch.random(edit rng)
  landmarks = Landmarks.measure(network_of(sketch))

  for edit road in sketch.roads {
    if rng.below(4) == 0 and road.seconds < 10 { road.seconds += rng.below(10) }
    if rng.below(8) == 0 { road.is_one_way = true }
    road.is_closed = rng.below(8) == 0
  }

  sketch.ban_some_turns(edit rng)

  var router = Router.new(network_of(sketch))
  router.steer_by(landmarks)
  expect_right_answers(sketch, router)
}

test "landmarks are refused after any road gets faster or is added" (seed: u64) {
  var rng = random.new(seed)
  var sketch = Sketch.random(edit rng)
  landmarks = Landmarks.measure(network_of(sketch))

  at = rng.below(sketch.roads.size + 1)
  if at < sketch.roads.size and sketch.roads[at].seconds > 0 {
    sketch.roads[at].seconds -= 1
  } else {
    sketch.roads.push(random_road(edit rng))
  }

  var router = Router.new(network_of(sketch))
  expect router.steer_by(landmarks) fails :faster_road(_) | :new_road(_)
  expect router.guide == Guide.blind()
}

test "a damaged distance never changes an answer" (seed: u64, damage: u32) {
  var rng = random.new(seed)
  sketch = Sketch.random(edit rng)
  var landmarks = Landmarks.measure(network_of(sketch))
  edit distances = landmarks.junctions[rng.below(junction_count)].distances
  edit column = if rng.below(2) == 0 { distances.to_landmark } else { distances.from_landmark }
  column[rng.below(column.size)] = damage

  var router = Router.new(network_of(sketch))
  router.steer_by(landmarks) catch :wrong_distances {}
  expect_right_answers(sketch, router)
}

test "landmarks keep a search across a grid to its route" {
  var text = ""
  for at in 0..400 {
    text.add("junction {at}\n")
    if at % 20 > 0 { text.add("road {at} {at - 1} {at} 10\n") }
    if at >= 20 { text.add("road {400 + at} {at - 20} {at} 10\n") }
  }

  var router = Router.new(OldRouter.load(text).network())
  var search = router.new_search()
  trip = Trip { from: 21, to: 378 }
  expect router.answer(trip, edit search).examined > 390

  router.steer_by(Landmarks.measure(router.network))
  expect router.answer(trip, edit search).examined == 35
}
