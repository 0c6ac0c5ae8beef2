import random
import ./model { Sketch, SketchRoad, junction_count }
import ./old_router { OldRouter }

fn measure(text: Str) -> Landmarks { Landmarks.measure(OldRouter.load(text).network()) }

test "distances are the model's with every road open and no bans" (seed: u64) {
  var rng = random.new(seed)
  sketch = Sketch.random(edit rng)
  landmarks = measure(sketch.file_text())

  open = Sketch {
    roads: sketch.roads.map(road => SketchRoad { ..road, is_closed: false }),
    bans: [],
  }

  times = List.filled_by(
    junction_count,
    from => open.times_from(from).map(time => min(time else 4294967295, 4294967295)),
  )
  for k, landmark in landmarks.chosen {
    for junction in landmarks.junctions {
      expect junction.distances.to_landmark[k] == times[junction.number][landmark]
      expect junction.distances.from_landmark[k] == times[landmark][junction.number]
    }
  }
}

test "landmarks spread along the main road from its ends, and ignore an island" {
  var text = "junction 0\njunction 1\nroad 0 0 1 99999\njunction 100\n"
  for number in 101..=164 {
    text.add("junction {number}\nroad {number} {number - 1} {number} 10\n")
  }

  chosen = measure(text).chosen
  expect chosen[..2].sorted() == [100, 164] and chosen[2] == 132
  expect chosen.size == landmark_count and chosen.all(number => number >= 100 and number % 4 == 0)
}

expect measure("").chosen.is_empty()
expect measure("junction 7").chosen == [7]
