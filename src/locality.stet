// Orders a skeleton so that crossings that are near each other on the map mostly are in memory too,
// and a trip only needs a few parts of an atlas.
import ./groups { Groups }
import ./network { RoadIndex }
import ./skeleton { CrossingIndex, Skeleton }

// Renumbers the crossings and the links.
pub fn gather_neighbors(edit skeleton: Skeleton) {
  order = patch_order(
    Groups.of(
      skeleton.crossings.size,
      2 * skeleton.links.size,
      end => skeleton.crossing_at(u32(end)),
      end => skeleton.crossing_at(u32(end ^ 1)),
    )
  )

  var new_index = List.filled(order.size, u32(0))
  for i, crossing in order { new_index[crossing] = u32(i) }
  skeleton.crossings = order.map(crossing => skeleton.crossings[crossing])
  skeleton.heads = skeleton.heads.map(crossing => new_index[crossing])
  skeleton.links.parallel_each((_, edit link) => {
    (link.from, link.to) = (new_index[link.from], new_index[link.to])
  })

  skeleton.links = Groups.of(
    order.size,
    skeleton.links.size,
    i => min(skeleton.links[i].from, skeleton.links[i].to),
    i => skeleton.links[i],
  ).items
  gather_roads(edit skeleton)
}

// Puts `link_roads` in the order of the links.
fn gather_roads(edit skeleton: Skeleton) {
  var gathered = List.filled(skeleton.link_roads.size, RoadIndex(0)), at = 0
  for i in 0..skeleton.links.size {
    if i + 32 < skeleton.links.size {
      skeleton.link_roads.prefetch(skeleton.links[i + 32].first_road)
    }

    for k, road in skeleton.roads_of(skeleton.links[i]) { gathered[at + k] = road }
    skeleton.links[i].first_road = u32(at)
    at += skeleton.links[i].road_count
  }

  skeleton.link_roads = gathered
}

// A patch is a few cache lines of a search's memory, and a district is about one part of a file.
const patch_size = 16
const district_size = 512

// Lists the crossings a patch at a time. A district's patches spread from its first, and each
// district starts at the edge of the latest one.
fn patch_order(neighbors: Groups<CrossingIndex>) -> List<CrossingIndex> {
  var patches = Patches { is_listed: List.filled(neighbors.count(), false) }
  var seeds = List<CrossingIndex>()
  patches.order.reserve(neighbors.count())
  for root in 0..neighbors.count() {
    if not patches.is_listed[root] { seeds.push(u32(root)) }

    // The seeds from `at` on are the current district's.
    while seeds.size > 0 {
      var at = seeds.size - 1
      (start, end) = (at, patches.order.size + district_size)
      while at < seeds.size and patches.order.size < end {
        patches.add(neighbors, seeds[at], edit seeds)
        at += 1
      }

      seeds.remove_range(start, at)
    }
  }

  patches.order
}

// `order` has the crossings of the patches so far.
type Patches { order: List<CrossingIndex> = [], is_listed: List<Bool> }

// Lists the crossings that are nearest to the seed, and adds those just beyond them to `seeds`.
inline fn Patches.add(
  edit self,
  neighbors: Groups<CrossingIndex>,
  seed: CrossingIndex,
  edit seeds: List<CrossingIndex>,
) {
  if @is_listed[seed] { return }

  var at = @order.size
  end = at + patch_size
  @is_listed[seed] = true
  @order.push(seed)
  while at < @order.size {
    for next in neighbors.group(@order[at]) {
      if @is_listed[next] { continue }
      neighbors.items.prefetch(neighbors.starts[next])
      if @order.size < end {
        @is_listed[next] = true
        @order.push(next)
      } else {
        seeds.push(next)
      }
    }

    at += 1
  }
}
