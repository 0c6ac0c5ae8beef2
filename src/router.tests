import random
import ./model { Sketch, junction_count }
import ./old_router { OldRouter }

// Follows the directions on the sketch itself, and returns how long that takes.
fn drive(sketch: Sketch, trip: Trip, route: Route) -> Int {
  var at = Int(trip.from), last_road = -1, seconds = 0
  for step in route.steps {
    road = Int(step.road)
    expect sketch.ways().has((road, at, Int(step.to)))
    expect not sketch.roads[road].is_closed and not sketch.bans.has((last_road, at, road))
    (at, last_road) = (Int(step.to), road)
    seconds += sketch.roads[road].seconds
  }

  expect at == trip.to
  seconds
}

// Tries every trip, with one Search, against both the model and the old router.
fn expect_right_answers(sketch: Sketch, router: Router) {
  old_router = OldRouter.load(sketch.file_text())
  var search = router.new_search()
  for from in 0..junction_count {
    for to, seconds in sketch.times_from(from) {
      trip = Trip { from: u32(from), to: u32(to) }
      answer = router.answer(trip, edit search)
      expect answer.route?.seconds == seconds
      expect old_router.search(trip.from, trip.to).seconds == seconds
      expect answer.route.map(route => drive(sketch, trip, route)) == seconds
      expect 1 <= answer.examined <= junction_count
    }
  }
}

fn network_of(sketch: Sketch) -> Network { OldRouter.load(sketch.file_text()).network() }

test "every answer is the model's and the old router's, and can be driven" (seed: u64) {
  var rng = random.new(seed)
  sketch = Sketch.random(edit rng)
  expect_right_answers(sketch, Router.new(network_of(sketch)))
}

test "a junction that's passed twice is examined once" {
  roads = "oneway 0 0 1 10\noneway 1 1 2 10\nroad 2 1 3 1\nnoturn 0 1 1"
  router =
    Router.new(OldRouter.load("junction 0\njunction 1\njunction 2\njunction 3\n{roads}").network())
  var search = router.new_search()
  answer = router.answer(Trip { from: 0, to: 2 }, edit search)
  expect answer.route is some(route) and route.steps.map(step => step.to) == [1, 3, 1, 2]
  expect answer.examined == 4
}
