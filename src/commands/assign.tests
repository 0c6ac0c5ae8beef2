// Which vehicle `assign` sends to each call, and how it gets there.
import random
import server/scenarios { CommandResult, run_command, write_file }
import ../fixtures { padding }
import ../main { edit_large_town, in_town, prepare_town, run_assign, with_atlas }
import ../model { Sketch, SketchShift }
import ../old_router { OldAnswer, OldModule }

test "each call gets the soonest vehicle of its kind that's left" with scenarios {
  in_town(() => {
    stdout = """
      Call C1: send A2
      From School (junction 6) to Hospital (junction 4)
        1. Take Ring Road (road 17) to Hospital (junction 4), 120 s
      Result: arrives in 120 s, 120 s driving

      Call C2: send A1
      From Depot (junction 1) to School (junction 6)
        1. Take Ring Road (road 16) to School (junction 6), 90 s
      Result: arrives in 90 s, 90 s driving

      Call C3: no vehicle left

      Call C4: send T1
      From Station (junction 3) to Market Square (junction 2)
        1. Take Station Road (road 11) to Market Square (junction 2), 45 s
      Result: arrives in 45 s, 45 s driving

      Total: 4 calls, 3 sent

      """
    fleet = "A1 ambulance 1\nA2 ambulance 6\nT1 tow 3\n"
    calls = "C1 ambulance 4\nC2 ambulance 6\nC3 ambulance 2\nC4 any 2\n"
    expect run_assign(fleet, calls) == CommandResult { stdout }
  })
}

test "a vehicle may arrive by a closed road, and a tie goes to the first in the fleet"
    with scenarios {
  in_town(() => {
    stdout = """
      Call C1: send Z9
      From Old Mill (junction 5) to Depot (junction 1)
        1. Take Mill Lane (road 14) to Depot (junction 1), 30 s
      Result: arrives in 40 s, 30 s driving

      Call C2: send B1
      From Depot (junction 1) to Depot (junction 1)
      Result: arrives in 40 s, 0 s driving

      Total: 2 calls, 2 sent

      """
    fleet =
      "# Z9 is just off the closed bridge.\r\nZ9 van 5 free 10 by 15\r\n\r\nB1 van 1 free 40\r\n"
    calls = "C1 van 1\nC2 van 1"
    expect run_assign(fleet, calls) == CommandResult { stdout }
  })
}

test "vehicles are sent by an atlas after the bridge reopens, however long they wait"
    with scenarios {
  with_atlas(() => {
    stdout = """
      Call C1: send A4
      From Farm (junction 7) to Hospital (junction 4)
        1. Take road 18 to Old Mill (junction 5), 70 s
        2. Take River Bridge (road 15) to Hospital (junction 4), 35 s
      Result: arrives in 105 s, 105 s driving

      Call C2: send A2
      From School (junction 6) to Hospital (junction 4)
        1. Take Ring Road (road 17) to Hospital (junction 4), 120 s
      Result: arrives in 120 s, 120 s driving

      Call C3: send A1
      From Market Square (junction 2) to Hospital (junction 4)
        1. Take High Street (road 10) to Depot (junction 1), 60 s
        2. Take Mill Lane (road 14) to Old Mill (junction 5), 30 s
        3. Take River Bridge (road 15) to Hospital (junction 4), 35 s
      Result: arrives in 125 s, 125 s driving

      Call C4: send A3
      From Station (junction 3) to Hospital (junction 4)
        1. Take Goods Yard (road 13) to Hospital (junction 4), 40 s
      Result: arrives in 4294967335 s, 40 s driving

      Total: 4 calls, 4 sent

      """
    edit_large_town("closed 15", "closed 11")
    write_file(
      "fleet",
      "A1 ambulance 2 by 10\nA2 ambulance 6\nA3 ambulance 3 free 4294967295\nA4 ambulance 7 by 18\n",
    )
    write_file("calls", "C1 ambulance 4\nC2 ambulance 4\nC3 ambulance 4\nC4 ambulance 4\n")
    expect run_command("assign town fleet calls --landmarks marks") == CommandResult { stdout }
    expect OldModule.finish.calls.size == 1
  })
}

test "a moving vehicle obeys its ban, as the old router's does" with scenarios {
  in_town(() => {
    stdout = """
      Call C1: send A2
      From Market Square (junction 2) to Hospital (junction 4)
        1. Take Church Lane (road 12) to Hospital (junction 4), 50 s
      Result: arrives in 80 s, 50 s driving
      Old router agrees

      Call C2: send A1
      From Market Square (junction 2) to Hospital (junction 4)
        1. Take Station Road (road 11) to Station (junction 3), 45 s
        2. Take Goods Yard (road 13) to Hospital (junction 4), 40 s
      Result: arrives in 85 s, 85 s driving
      Old router agrees

      Total: 2 calls, 2 sent

      """
    fleet = "A1 ambulance 2 by 10\nA2 ambulance 2 free 30\n"
    calls = "C1 ambulance 4\nC2 ambulance 4\n"
    expect run_assign(fleet, calls, "--compare") == CommandResult { stdout }
  })
}

test "a call that isn't served says why, and the old router agrees" with scenarios {
  in_town(() => {
    stdout = """
      Call C1: no route
      Old router agrees

      Call C2: none in time, the soonest is A1 in 150 s
      Old router agrees

      Call C3: send A1
      From Depot (junction 1) to Hospital (junction 4)
        1. Take High Street (road 10) to Market Square (junction 2), 60 s
        2. Take Station Road (road 11) to Station (junction 3), 45 s
        3. Take Goods Yard (road 13) to Hospital (junction 4), 40 s
      Result: arrives in 150 s, 145 s driving
      Old router agrees

      Call C4: no vehicle left
      Old router agrees

      Total: 4 calls, 1 sent

      """
    fleet = "A1 ambulance 1 free 5\n"
    calls =
      "C1 ambulance 8 within 600\nC2 ambulance 4 within 149\nC3 ambulance 4 within 150\nC4 any 8\n"
    expect run_assign(fleet, calls, "--compare") == CommandResult { stdout }
  })
}

test "assign goes on after a disagreement about the time, the vehicle or there being a route"
    with scenarios {
  in_town(() => {
    (first, second): (Int?, Int?) = each((some(59), none), (none, some(60)), (none, none))
    OldModule.search.answer_next(OldAnswer { seconds: first, examined: 1 })
    OldModule.search.answer_next(OldAnswer { seconds: second, examined: 1 })
    late = "none in time, the soonest is A1 in 60 s\nOld router"
    expect run_assign("A1 van 1\nA2 van 1", "C1 van 2 within 9\nC2 van 2 within 9", "--compare")
      == CommandResult {
        exit_code: 1,
        stdout: "Call C1: {late} DISAGREES\n\nCall C2: {late} agrees\n\nTotal: 2 calls, 0 sent\n",
        stderr: "directions: the two routers disagree\n",
      }
  })
}

test "the model's vehicles are sent, with no landmarks, plain ones or an atlas" (seed: u64)
    with scenarios {
  set_time_limit(120s)
  var rng = random.new(seed)
  var sketch = if each(true, false) {
    Sketch.random(edit rng)
  } else {
    Sketch.full_of_ties(edit rng)
  }

  has_atlas = rng.below(3) > 0
  if has_atlas {
    for edit road in sketch.roads { road.seconds = min(road.seconds, (1 << 30) / 31) }
  }

  shift = SketchShift.random(edit rng, sketch)
  in_town(() => {
    write_file("town", sketch.file_text() + if has_atlas { padding() } else { "" })
    expect prepare_town() == has_atlas
    for options in ["", "--landmarks marks", "--landmarks marks --compare"] {
      outcome = run_assign(shift.fleet_text(), shift.calls_text(), options)
      expect outcome.exit_code == 0 and outcome.stderr == ""
      lines = outcome.stdout.lines()
        .filter(line => ["Call", "Result", "Finish"].any(word => line.starts_with(word)))
      expect lines.join("\n") == shift.decisions(sketch).join("\n")
      shift.follow(sketch, outcome.stdout)
    }
  })
}
