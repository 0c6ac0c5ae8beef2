// Calls with `then`.
import server/scenarios { CommandResult }
import ../main { edit_large_town, in_town, prepare_town, run_assign, with_each_router }
import ../old_router { OldModule }

// Roads 20 and 21 both take 10 s to the Island, and each may only go on by one road. Road 22 could
// go on to junction 9, but is slower, and there's no way back to it.
const island_roads = """
  oneway 20 7 8 10
  oneway 21 7 8 10
  oneway 22 7 8 11
  oneway 23 8 3 5
  oneway 24 8 4 5
  oneway 25 8 9 5
  junction 9
  closed 18
  noturn 20 8 24
  noturn 20 8 25
  noturn 21 8 23
  noturn 21 8 25
  """

test "a pickup's steps carry on to its destination, and Finish counts the wait" with scenarios {
  with_each_router(options => {
    stdout = """
      Call C1: send A1
      From Depot (junction 1) to School (junction 6)
        1. Take Ring Road (road 16) to School (junction 6), 90 s
      Result: arrives in 120 s, 90 s driving
      Then to Hospital (junction 4)
        2. Take Ring Road (road 17) to Hospital (junction 4), 120 s
      Finish: arrives in 240 s, 210 s driving

      Total: 1 call, 1 sent

      """
    fleet = "A1 ambulance 1 free 30\n"
    calls = "C1 ambulance 6 then 4\n"
    expect run_assign(fleet, calls, options) == CommandResult { stdout }
  })
}

test "a pickup's limit only applies to reaching the call" with scenarios {
  with_each_router(options => {
    stdout = """
      Call C1: send A1
      From Old Mill (junction 5) to Depot (junction 1)
        1. Take Mill Lane (road 14) to Depot (junction 1), 30 s
      Result: arrives in 30 s, 30 s driving
      Then to Hospital (junction 4)
        2. Take High Street (road 10) to Market Square (junction 2), 60 s
        3. Take Station Road (road 11) to Station (junction 3), 45 s
        4. Take Goods Yard (road 13) to Hospital (junction 4), 40 s
      Finish: arrives in 175 s, 175 s driving

      Call C2: none in time, the soonest is A2 in 120 s

      Call C3: send A2
      From Hospital (junction 4) to School (junction 6)
        1. Take Ring Road (road 17) to School (junction 6), 120 s
      Result: arrives in 120 s, 120 s driving
      Then to Depot (junction 1)
        2. Take Ring Road (road 16) to Depot (junction 1), 90 s
      Finish: arrives in 210 s, 210 s driving

      Call C4: no vehicle left

      Total: 4 calls, 2 sent

      """
    fleet = "A1 ambulance 5\nA2 ambulance 4\n"
    calls = "C1 ambulance 1 then 4 within 30\nC2 any 6 within 119 then 1\nC3 any 6 within 120 then 1\nC4 any 3 then 4\n"
    expect run_assign(fleet, calls, options) == CommandResult { stdout }
  })
}

test "a vehicle may be at the call already, and so may the destination" with scenarios {
  with_each_router(options => {
    stdout = """
      Call C1: send A1
      From Station (junction 3) to Station (junction 3)
      Result: arrives in 5 s, 0 s driving
      Then to Hospital (junction 4)
        1. Take Goods Yard (road 13) to Hospital (junction 4), 40 s
      Finish: arrives in 45 s, 40 s driving

      Call C2: send T1
      From Depot (junction 1) to Old Mill (junction 5)
        1. Take Mill Lane (road 14) to Old Mill (junction 5), 30 s
      Result: arrives in 30 s, 30 s driving
      Then to Old Mill (junction 5)
      Finish: arrives in 30 s, 30 s driving

      Total: 2 calls, 2 sent

      """
    fleet = "A1 ambulance 3 free 5\nT1 tow 1\n"
    calls = "C1 ambulance 3 then 4\nC2 tow 5 then 5\n"
    expect run_assign(fleet, calls, options) == CommandResult { stdout }
  })
}

test "a vehicle is still sent to a pickup that has no way on" with scenarios {
  with_each_router(options => {
    stdout = """
      Call C1: no route

      Call C2: send A1
      From Depot (junction 1) to Old Mill (junction 5)
        1. Take Mill Lane (road 14) to Old Mill (junction 5), 30 s
      Result: arrives in 30 s, 30 s driving
      Then to Island (junction 8)
      Finish: no route

      Call C3: send A2
      From School (junction 6) to Depot (junction 1)
        1. Take Ring Road (road 16) to Depot (junction 1), 90 s
      Result: arrives in 90 s, 90 s driving

      Total: 3 calls, 2 sent

      """
    fleet = "A1 ambulance 1\nA2 ambulance 6\n"
    calls = "C1 ambulance 8 then 4\nC2 ambulance 5 then 8\nC3 ambulance 1\n"
    expect run_assign(fleet, calls, options) == CommandResult { stdout }
  })
}

test "a pickup's way on doesn't begin with a turn that's banned from the way in" with scenarios {
  with_each_router(options => {
    stdout = """
      Call C1: send A1
      From Market Square (junction 2) to Market Square (junction 2)
      Result: arrives in 0 s, 0 s driving
      Then to Hospital (junction 4)
        1. Take Station Road (road 11) to Station (junction 3), 45 s
        2. Take Goods Yard (road 13) to Hospital (junction 4), 40 s
      Finish: arrives in 85 s, 85 s driving

      Call C2: send A2
      From Depot (junction 1) to Market Square (junction 2)
        1. Take High Street (road 10) to Market Square (junction 2), 60 s
      Result: arrives in 60 s, 60 s driving
      Then to Hospital (junction 4)
        2. Take Station Road (road 11) to Station (junction 3), 45 s
        3. Take Goods Yard (road 13) to Hospital (junction 4), 40 s
      Finish: arrives in 145 s, 145 s driving

      Total: 2 calls, 2 sent

      """
    fleet = "A1 van 2 by 10\nA2 van 1\n"
    calls = "C1 van 2 then 4\nC2 van 2 then 4\n"
    expect run_assign(fleet, calls, options) == CommandResult { stdout }
  })
}

test "of the ways to a call that tie, a pickup takes the one with the quickest way on"
    with scenarios {
  in_town(() => {
    edit_large_town("closed 15", island_roads)
    expect prepare_town()
    options = each("", "--landmarks marks")
    for (destination, way_in, finish) in [
      (3, "road 20", "arrives in 15 s, 15 s driving"),
      (4, "road 21", "arrives in 15 s, 15 s driving"),
      (9, "road", "no route"),
    ] {
      lines = run_assign("A1 van 7", "C1 van 8 then {destination}", options).stdout.lines()
      expect lines[2].starts_with("  1. Take {way_in} ")
      expect lines[3] == "Result: arrives in 10 s, 10 s driving" and lines.has("Finish: {finish}")
    }
  })
}

test "a pickup's one verdict comes after its Finish line" with scenarios {
  with_each_router(options => {
    stdout = """
      Call C1: send A1
      From Station (junction 3) to Hospital (junction 4)
        1. Take Goods Yard (road 13) to Hospital (junction 4), 40 s
      Result: arrives in 40 s, 40 s driving
      Then to Station (junction 3)
        2. Take Church Lane (road 12) to Market Square (junction 2), 50 s
        3. Take Station Road (road 11) to Station (junction 3), 45 s
      Finish: arrives in 135 s, 135 s driving
      Old router agrees

      Call C2: send A2
      From Depot (junction 1) to School (junction 6)
        1. Take Ring Road (road 16) to School (junction 6), 90 s
      Result: arrives in 100 s, 90 s driving
      Then to Island (junction 8)
      Finish: no route
      Old router agrees

      Call C3: no vehicle left
      Old router agrees

      Total: 3 calls, 2 sent

      """
    fleet = "A1 ambulance 3\nA2 ambulance 1 by 14 free 10\n"
    calls = "C1 ambulance 4 then 3\nC2 ambulance 6 then 8\nC3 any 1 then 4\n"
    expect run_assign(fleet, calls, "--compare {options}") == CommandResult { stdout }
  })
}

test "a pickup's verdict covers the onward time, and whether there's a way on" with scenarios {
  in_town(() => {
    (destination, old_time): (Int, Int?) = each((4, some(119)), (4, none), (8, some(120)))
    OldModule.search_onward.answer_next(old_time)
    outcome =
      run_assign("A1 van 1\nA2 van 1", "C1 van 6 then {destination}\nC2 van 6 then 4", "--compare")
    expect outcome.exit_code == 1 and outcome.stderr == "directions: the two routers disagree\n"
    expect outcome.stdout.lines().filter(line => line.starts_with("Old"))
      == ["Old router DISAGREES", "Old router agrees"]
  })
}
