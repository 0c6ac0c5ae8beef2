import random

test "whatever ends its lines, a batch has every trip that was written, or is refused" (seed: u64) {
  var rng = random.new(seed), written = List<Trip>()
  var text = ["", "\u{feff}"][rng.below(2)] + "", has_lone_return = false
  for _ in 0..rng.below(6) {
    trip = Trip { from: u32(rng.below(100)), to: u32(rng.below(100)) }
    text.add(["", " ", "\t"][rng.below(3)])
    match rng.below(3) {
      0 => text.add(["", "#", "# Monday", "# 1 4"][rng.below(4)])
      else => {
        text.add("{trip.from}{[" ", "\t"][rng.below(2)]}{trip.to}")
        written.push(trip)
      }
    }

    ending = ["\n", "\r\n", " \r\r\n", "\r"][rng.below(4)]
    has_lone_return = has_lone_return or ending == "\r"
    text.add(ending)
  }

  trips = parse_trips(text, number => u32.of(number)) catch BadRequest(_) {
    expect has_lone_return
    return
  }

  expect trips == written
}
