import random
import ./messy
import ./old_router { OldRouter }

test "a plan has the network's numbers, courses and bans, each listed where its stop is" {
  var rng = random.new(each(1, 2, 3))
  old_router = OldRouter.load(messy.roads_text(edit rng, each(1, 30, 1500), longest: 100))
  (layout, network) = (Layout.fetch(old_router), old_router.network())
  skeleton = Skeleton.of(layout)
  numbers = PlaceNumbers.of(skeleton, layout.junctions.count, layout.banned_turns)
  plan = Plan.of(layout, skeleton, numbers)

  expect plan.junctions.map(it => it.number) == network.junctions.map(it => it.number)
  expect plan.roads.map(it => it.number) == network.roads.map(it => it.number)
  expect plan.banned_turns == network.banned_turns
  expect plan.courses == network.roads.map(road => Course {
    from: road.from,
    to: road.to,
    seconds: road.seconds,
    is_one_way: road.is_one_way,
  })

  for i, road in plan.roads { expect plan.stops_of(road.strand)[road.position].road == i }
  for i, junction in plan.junctions {
    expect plan.stops_of(junction.strand).any(stop => stop.junction == i)
  }
}
