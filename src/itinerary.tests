const bans: List<Ban> = [Ban { via: 1, to_road: 2 }]

// Road 1 is one-way, road 3 is closed, and road 2 may not follow road 0 at junction 1. Each step is
// a road, where it starts and where it ends.
fn checked_time(from: Int, to: Int, steps: List<(Int, Int, Int)>) -> Int? {
  legs = steps.map(((road, start, end)) => Leg {
    road: Label { number: road, name: "" },
    from: Label { number: start, name: "" },
    to: Label { number: end, name: "" },
    seconds: u32(10 << road),
    goes_forward: road != 1 or start < end,
    goes_backward: road != 1 or start > end,
    bans: if road == 0 { bans[..] } else { bans[..0] },
  })

  Itinerary.checked(Set.of([3]), from, to, legs)?.seconds
}

test "a legal itinerary passes the check, with its time" {
  expect checked_time(1, 1, []) == 0
  expect checked_time(0, 2, [(0, 0, 1), (1, 1, 2)]) == 30
  expect checked_time(1, 2, [(0, 1, 0), (2, 0, 2)]) == 50  // The ban is only at one end.
}

test "a closed road, a banned turn, the wrong way, a gap and a wrong end are each refused" {
  expect checked_time(0, 2, [(3, 0, 2)]) is none
  expect checked_time(0, 2, [(0, 0, 1), (2, 1, 2)]) is none
  expect checked_time(2, 1, [(1, 2, 1)]) is none
  expect checked_time(0, 1, [(0, 0, 1), (2, 2, 1)]) is none
  expect checked_time(0, 2, [(1, 1, 2)]) is none
  expect checked_time(0, 2, [(0, 0, 1)]) is none
  expect checked_time(0, 1, []) is none
}
