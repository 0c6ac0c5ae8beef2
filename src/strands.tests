import random
import ./messy
import ./old_router { OldRouter }

test "a page gives back each strand's roads, as the network has them" (seed: u64) {
  var rng = random.new(seed)
  old_router = OldRouter.load(messy.streets_text(edit rng, 1 + rng.below(40), longest: 1000))
  (layout, network) = (Layout.fetch(old_router), old_router.network())
  skeleton = Skeleton.of(layout)
  numbers = PlaceNumbers.of(skeleton, layout.junctions.count, layout.banned_turns)
  bans_after = layout.banned_turns.keys().group_by(turn => turn.from_road)
  page = Pager { layout, skeleton, numbers, bans_after }.page(0)

  var all_legs = List<Leg>()
  for k in 0..strand_count(skeleton) {
    Strand { places, first, legs } = take page.strand(k) else panic("it's there")
    if skeleton.links.get(k) is some(link) {
      expect places == (numbers.own_place(link.from), numbers.own_place(link.to))
      expect first.number == skeleton.crossings[link.from]
      expect legs.map(leg => u32(leg.road.number)) == skeleton.roads_of(link)
    } else {
      expect places is none
      expect legs[0].to.number == skeleton.dead_ends[k - skeleton.links.size].junction
    }

    all_legs.append(legs)
  }

  expect all_legs.size == network.roads.size
  for leg in all_legs {
    road = network.roads[leg.road.number]
    is_along = leg.from.number == road.from and leg.to.number == road.to
    is_against = leg.from.number == road.to and leg.to.number == road.from
    expect (is_along or is_against) and leg.seconds == road.seconds
    expect leg.goes_forward == (is_along or not road.is_one_way)
    expect leg.goes_backward == (not is_along or not road.is_one_way)
    expect leg.road.name == printf.replace_control_chars(road.name).bytes
    expect leg.to.name == printf.replace_control_chars(network.junctions[leg.to.number].name).bytes
    expect leg.bans
      == network.banned_turns.keys()
        .filter(turn => turn.from_road == road.number)
        .map(turn => Ban { via: turn.via, to_road: turn.to_road })
  }
}
