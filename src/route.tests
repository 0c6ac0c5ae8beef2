import ./old_router { OldRouter }

const triangle = """
  junction 0
  junction 1
  junction 2
  road 0 0 1 10
  oneway 1 1 2 20
  road 2 1 2 40
  road 3 0 2 5
  closed 3
  noturn 0 1 2
  """

// Each step is a road, where it starts and where it ends.
fn checked_time(from: u32, to: u32, steps: List<(u32, u32, u32)>, arrived_by: u32? = none) -> Int? {
  network = OldRouter.load(triangle).network()
  proposed = steps.map(step => Step { road: step.0, from: step.1, to: step.2 })
  Route.checked(network, Trip { from, to, arrived_by }, proposed)?.seconds
}

test "a legal route passes the check, with its time" {
  expect checked_time(1, 1, []) == 0
  expect checked_time(0, 2, [(0, 0, 1), (1, 1, 2)]) == 30
  expect checked_time(2, 0, [(2, 2, 1), (0, 1, 0)]) == 50  // The ban is only in one direction.
}

test "a closed road, a banned turn and the wrong way are each refused" {
  expect checked_time(0, 2, [(3, 0, 2)]) is none
  expect checked_time(0, 2, [(0, 0, 1), (2, 1, 2)]) is none
  expect checked_time(2, 1, [(1, 2, 1)]) is none
}

test "a moving driver's first turn is checked too" {
  expect checked_time(1, 2, [(2, 1, 2)]) == 40
  expect checked_time(1, 2, [(2, 1, 2)], arrived_by: 0) is none
  expect checked_time(1, 2, [(1, 1, 2)], arrived_by: 0) == 20
  expect checked_time(1, 1, [], arrived_by: 0) == 0
}

test "a route with a gap, a wrong end or a made-up road is refused" {
  expect checked_time(0, 1, []) is none
  expect checked_time(0, 2, [(1, 1, 2)]) is none
  expect checked_time(0, 2, [(0, 0, 1)]) is none
  expect checked_time(0, 1, [(0, 0, 1), (2, 2, 1)]) is none
  expect checked_time(0, 2, [(0, 0, 2)]) is none
  expect checked_time(0, 2, [(4, 0, 2)]) is none
}
