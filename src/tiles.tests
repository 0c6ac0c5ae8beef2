import random
import ./fixtures { layout_of }
import ./messy

test "a place has an edge for each allowed turn, and each edge is known at both ends" (seed: u64) {
  var rng = random.new(seed)
  layout = layout_of(messy.streets_text(edit rng, 1 + rng.below(40)))
  skeleton = Skeleton.of(layout)
  ends = skeleton.ends_by_crossing()
  numbers = PlaceNumbers.of(skeleton, layout.junctions.count, layout.banned_turns)
  tile = Tiler { skeleton, ends, numbers, banned_turns: layout.banned_turns }.tile(
    Survey.of(skeleton, ends),
    0,
  )
  expect tile.starts.size - 1 == numbers.count()

  // Each is where it's from, where it's to, and the end of its link that it starts at.
  var leaving = List<(Int, Int, LinkEnd)>(), arriving = List<(Int, Int, LinkEnd)>()
  for place in 0..numbers.count() {
    for i in tile.starts[place]..tile.starts[place + 1] {
      other = Int(tile.targets[i] / 4)
      if tile.targets[i] & leaves != 0 { leaving.push((place, other, tile.ends[i])) }
      if tile.targets[i] & arrives != 0 { arriving.push((other, place, tile.ends[i] ^ 1)) }
    }
  }

  expect leaving.sorted() == arriving.sorted()
  for (_, place, before) in leaving {
    crossing = skeleton.crossing_at(before ^ 1)
    expect numbers.own_place(crossing) <= place < numbers.own_place(crossing + 1)
    expect tile.is_restricted(place) == (place != numbers.own_place(crossing))
    allowed = ends.group(crossing).filter(
      after => skeleton.can_leave(after) and not layout.banned_turns.has(Turn {
        from_road: skeleton.roads_of(skeleton.links[before / 2])[0],
        via: skeleton.crossings[crossing],
        to_road: skeleton.roads_of(skeleton.links[after / 2])[0],
      })
    )

    expect leaving.filter(edge => edge.0 == place).map(edge => edge.2) == allowed
  }
}
