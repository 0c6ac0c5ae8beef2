import random
import ./messy

test "a layout has the network's junctions, roads and bans" {
  var rng = random.new(7)
  old_router = OldRouter.load(messy.roads_text(edit rng, each(1, 30, 2 * block_size + 1)))
  (layout, network) = (Layout.fetch(old_router), old_router.network())

  expect layout.junctions.count == network.junctions.size
    and layout.roads.count == network.roads.size
  expect layout.banned_turns == network.banned_turns
  for i, junction in network.junctions {
    expect layout.junctions.label(u32(i)) == Label { number: junction.number, name: junction.name }
  }

  for i, road in network.roads {
    expect layout.roads.label(u32(i)) == Label { number: road.number, name: road.name }
    expect layout.course(u32(i))
      == Course { from: road.from, to: road.to, seconds: road.seconds, is_one_way: road.is_one_way }
  }
}
