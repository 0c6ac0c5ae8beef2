import random
import system { FakeDisk }
import ./atlas_file { Source }
import ./fixtures { atlas_bytes, parts_of, saved_atlas }
import ./forger
import ./guide { Distrust, Guide }
import ./messy
import ./old_router { OldRouter }
import ./route { Trip }
import ./router { Router }

with Fs, Disk, FileInfo, FileControl = FakeDisk.new()

// A two-way road may be recorded from either end.
fn in_order(road: MeasuredRoad) -> MeasuredRoad {
  if road.is_one_way { return road }
  MeasuredRoad { ..road, from: min(road.from, road.to), to: max(road.from, road.to) }
}

test "an atlas recalls the roads that plain landmarks record, and is trusted" (seed: u64) {
  var rng = random.new(seed)
  text = messy.streets_text(edit rng, 1 + rng.below(40), [10, 1_000_000][rng.below(2)])
  network = OldRouter.load(text).network()
  from_atlas = landmarks_in(parts_of(saved_atlas(text)))
  expect from_atlas.roads.map(in_order) == Landmarks.measure(network).roads.map(in_order)
  _ = Guide.trust(from_atlas, network)
}

test "every junction's times are the old router's with every turn allowed" (seed: u64) {
  var rng = random.new(seed)
  text = messy.streets_text(edit rng, 1 + rng.below(40))
  open = OldRouter.load(text.lines().filter(line => not line.starts_with("noturn")).join("\n"))
  from_atlas = landmarks_in(parts_of(saved_atlas(text)))
  landmark = u32(from_atlas.chosen[0])
  for i, junction in from_atlas.junctions {
    expect junction.distances.to_landmark[0]
      == (open.search(Trip { from: u32(i), to: landmark }).seconds else landmarks.far)
    expect junction.distances.from_landmark[0]
      == (open.search(Trip { from: landmark, to: u32(i) }).seconds else landmarks.far)
  }
}

test "whatever an atlas is forged to say, the plain router's times are right" (seed: u64) {
  var rng = random.new(seed)
  text = messy.streets_text(edit rng, 2 + rng.below(20))
  saved = atlas_bytes(text)
  blind = Router.new(OldRouter.load(text).network())
  for _ in 0..20 {
    source: Source =
      :contents(forger.forged(saved, (edit parts) => forger.garble(edit rng, edit parts)))
    parts = parts_of(source)
    var router = copy blind, search = blind.new_search()
    router.steer_by(landmarks_in(parts)) catch _ { continue }
    for to in 0..blind.network.junctions.size {
      trip = Trip { from: 0, to: u32(to) }
      expect router.answer(trip, edit search).route?.seconds
        == blind.answer(trip, edit search).route?.seconds
    }
  }
}
