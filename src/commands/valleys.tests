// Directions through an atlas of the town with a dead end that's too long to be peeled whole.
import server/scenarios { CommandResult, run_command, write_file }
import ../fixtures { padding, town }
import ../main { in_town, run_assign }

// Glen Road runs from the Farm through junctions 100 to 135. Road N leads in to junction N.
fn glen_seconds(road: Int) -> Int { 10 + (road - 100) % 3 }

// After the atlas is saved, the bridge reopens and Station Road closes.
fn in_glen(scene: fn()) {
  glen = List.filled_by(36, i => {
    (at, outer) = (100 + i, if i == 0 { 7 } else { 99 + i })
    "junction {at}\nroad {at} {outer} {at} {glen_seconds(at)} Glen Road\n"
  })

  roads = town() + glen.join("") + padding()
  in_town(() => {
    write_file("town", roads)
    expect run_command("prepare town --out marks")
      == CommandResult { stdout: "Landmark junctions: 1, 3, 119, 4, 114, 2, 5\n" }
    write_file("town", roads.replace("closed 15", "closed 11"))
    scene()
  })
}

// The lines between two of the glen's junctions, for a driver who set off from its far end.
fn steps_out(from: Int, to: Int) -> Text {
  lines = List.filled_by(from - to, i => {
    road = from - i
    "  {136 - road}. Take Glen Road (road {road}) to junction {road - 1}, {glen_seconds(road)} s"
  })

  lines.join("\n")
}

test "a route leads into a valley" with scenarios {
  in_glen(() => {
    stdout = """
      From Station (junction 3) to junction 101
        1. Take Goods Yard (road 13) to Hospital (junction 4), 40 s
        2. Take River Bridge (road 15) to Old Mill (junction 5), 35 s
        3. Take road 18 to Farm (junction 7), 70 s
        4. Take Glen Road (road 100) to junction 100, 10 s
        5. Take Glen Road (road 101) to junction 101, 11 s
      Result: 166 s, 6 junctions examined

      """
    expect run_command("route town 3 101 --landmarks marks") == CommandResult { stdout }
  })
}

test "a moving vehicle makes a pickup on its way out of a valley" with scenarios {
  in_glen(() => {
    stdout = """
      Call C1: send A1
      From junction 135 to junction 117
      {steps_out(135, 117)}
      Result: arrives in 203 s, 198 s driving
      Then to Hospital (junction 4)
      {steps_out(117, 100)}
        36. Take Glen Road (road 100) to Farm (junction 7), 10 s
        37. Take road 18 to Old Mill (junction 5), 70 s
        38. Take River Bridge (road 15) to Hospital (junction 4), 35 s
      Finish: arrives in 506 s, 501 s driving
      Old router agrees

      Call C2: none in time, the soonest is T1 in 166 s
      Old router agrees

      Call C3: send A2
      From Market Square (junction 2) to School (junction 6)
        1. Take High Street (road 10) to Depot (junction 1), 60 s
        2. Take Ring Road (road 16) to School (junction 6), 90 s
      Result: arrives in 150 s, 150 s driving
      Then to Station (junction 3)
      Finish: no route
      Old router agrees

      Total: 3 calls, 2 sent

      """
    fleet = "A1 van 135 by 135 free 5\nA2 van 2 by 10\nT1 tow 3\n"
    calls = "C1 van 117 then 4\nC2 any 101 within 100\nC3 van 6 then 3\n"
    expect run_assign(fleet, calls, "--landmarks marks --compare") == CommandResult { stdout }
  })
}
