import random
import ./fixtures { layout_of }
import ./locality { gather_neighbors }
import ./messy
import ./old_router { OldRouter }
import ./route { Trip }

fn surveyed(text: Str) -> (Skeleton, Survey) {
  var skeleton = Skeleton.of(layout_of(text))
  gather_neighbors(edit skeleton)
  survey = Survey.of(skeleton, skeleton.ends_by_crossing())
  (skeleton, survey)
}

test "a survey's times are the old router's with every turn allowed" (seed: u64) {
  var rng = random.new(seed)
  text = if each(true, false) {
    messy.streets_text(edit rng, 1 + rng.below(30))
  } else {
    messy.long_roads_text(edit rng, 1 + rng.below(4))
  }

  open = OldRouter.load(text.lines().filter(line => not line.starts_with("noturn")).join("\n"))
  (skeleton, survey) = surveyed(text)

  expect survey.unit == 1
  k = rng.below(landmark_count)
  landmark = skeleton.crossings[survey.chosen[k]]
  for i, row in survey.rows(0, skeleton.crossings.size) {
    expect row[k]
      == (open.search(Trip { from: skeleton.crossings[i], to: landmark }).seconds else far)
    expect row[landmark_count + k]
      == (open.search(Trip { from: landmark, to: skeleton.crossings[i] }).seconds else far)
  }
}

// A street of crossings, which each have a loop.
fn street(first: Int, last: Int, seconds: Int) -> Text {
  var text = ""
  for at in first..=last {
    text.add("junction {at}\nroad {2 * at} {at} {at} 1\n")
    if at > first { text.add("road {2 * at + 1} {at - 1} {at} {seconds}\n") }
  }

  text
}

test "landmarks spread along the main street to its ends, and ignore an island" {
  (skeleton, survey) = surveyed(street(0, 64, 10) + street(65, each(66, 120), 999))
  chosen = survey.chosen.map(crossing => skeleton.crossings[crossing]).sorted()
  expect chosen[0] == 0 and chosen[landmark_count - 1] == 64
  for k in 1..landmark_count { expect 1 <= chosen[k] - chosen[k - 1] <= 8 }
}

test "landmarks aren't on an island that comes first" {
  (skeleton, survey) = surveyed(street(0, 9, 10) + street(10, 30, 10))
  expect survey.chosen.all(crossing => skeleton.crossings[crossing] >= 10)
}

test "times that are too long for a row are counted in larger units" {
  expect surveyed(street(0, 10, 5700)).1.unit == 1
  expect surveyed(street(0, 10, 6554)).1.unit == 2
  expect surveyed(street(0, 10, 1_000_000)).1.rows(0, 11).all(row => not row.has(far))
}

test "one absurd road doesn't make the units larger" {
  expect surveyed(street(0, 10, 60) + street(11, 12, 60) + "road 99 10 11 100000000").1.unit == 1
}

// A street with a dead end of 496 roads at its middle, of which 480 are a valley.
fn with_valley(seconds: Int) -> Text {
  valley = List.filled_by(496, i => {
    "junction {100 + i}\nroad {1000 + i} {100 + i} {if i == 0 { 30 } else { 99 + i }} {seconds}\n"
  })

  street(0, 60, 10) + valley.join("")
}

test "one absurdly long dead end doesn't make the units larger, and a shorter one is measured in full" {
  expect surveyed(with_valley(900)).1.unit == 1

  (skeleton, survey) = surveyed(with_valley(100))
  expect survey.unit == 1
  expect survey.rows(0, skeleton.crossings.size).any(row => row.has(480 * 100 + 300))
}

expect surveyed("").1.chosen.is_empty()
