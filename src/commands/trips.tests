// The directions that `route` and `batch` print, and their comparison with the old router.
import server/scenarios { CommandResult, run_command, write_file }
import ../main { in_town, refusal, to_hospital }
import ../old_router { OldAnswer, OldModule }

test "directions avoid the closed bridge and the banned turn" with scenarios {
  in_town(() => {
    expect run_command("route town 1 4")
      == CommandResult { stdout: "{to_hospital}\nResult: 145 s, 7 junctions examined\n" }
  })
}

test "a trip may have no route, no steps or an unknown junction" with scenarios {
  in_town(() => {
    expect run_command("route town 8 1") == CommandResult {
      stdout: "From Island (junction 8) to Depot (junction 1)\nResult: no route, 1 junction examined\n",
    }

    expect run_command("route town 7 7") == CommandResult {
      stdout: "From Farm (junction 7) to Farm (junction 7)\nResult: 0 s, 1 junction examined\n",
    }

    expect run_command("route town 1 9") == refusal("there's no junction 9")
    expect run_command("route town 0 1") == refusal("there's no junction 0")
  })
}

test "a name may be missing, and can't control the terminal" with scenarios {
  in_town(() => {
    write_file("city", "junction 1\njunction 2 \u{1b}[2J\nroad 3 1 2 9\n")
    expect run_command("route city 1 2").stdout
      .contains("Take road 3 to \u{fffd}[2J (junction 2), 9 s")
  })
}

test "the old router's answer is shown when it's asked for" with scenarios {
  in_town(() => {
    expect run_command("route town 1 4 --compare") == CommandResult {
      stdout: "{to_hospital}\nResult: 145 s, 7 junctions examined\nOld router agrees: 145 s, 7 junctions examined\n",
    }

    expect run_command("route town 1 8 --compare").stdout.contains("Old router agrees: no route")
  })
}

test "a disagreement of one second, or about there being a route, exits with 1" with scenarios {
  in_town(() => {
    OldModule.search.answer_next(OldAnswer { seconds: each(144, 146, none), examined: 7 })
    outcome = run_command("route town 1 4 --compare")
    expect outcome.exit_code == 1 and outcome.stdout.contains("Old router DISAGREES")
  })
}

test "a batch answers each trip in order, and adds them up" with scenarios {
  in_town(() => {
    expected = """
      {to_hospital}
      Result: 145 s, 7 junctions examined

      From Island (junction 8) to Depot (junction 1)
      Result: no route, 1 junction examined

      Total: 2 trips, 8 junctions examined

      """
    write_file("trips", "# Monday\r\n 1\t4\r\n\r\n8 1")
    expect run_command("batch town trips") == CommandResult { stdout: expected }
    expect run_command("batch town -", input: "1 4\n8 1\n") == CommandResult { stdout: expected }
    expect run_command("batch town -", input: "8 1").stdout
      .ends_with("\n\nTotal: 1 trip, 1 junction examined\n")
    expect run_command("batch town -").stdout == "Total: 0 trips, 0 junctions examined\n"
  })
}

test "a batch that's compared has a verdict for each trip, and the old router's totals"
    with scenarios {
  in_town(() => {
    stdout = """
      From Depot (junction 1) to Hospital (junction 4)
        1. Take High Street (road 10) to Market Square (junction 2), 60 s
        2. Take Station Road (road 11) to Station (junction 3), 45 s
        3. Take Goods Yard (road 13) to Hospital (junction 4), 40 s
      Result: 145 s, 7 junctions examined
      Old router agrees: 145 s, 7 junctions examined

      From Farm (junction 7) to Farm (junction 7)
      Result: 0 s, 1 junction examined
      Old router agrees: 0 s, 1 junction examined

      From Island (junction 8) to Depot (junction 1)
      Result: no route, 1 junction examined
      Old router agrees: no route, 1 junction examined

      Total: 3 trips, 9 junctions examined
      Old router: 0 disagreements, 9 junctions examined

      """
    expect run_command("batch town - --compare", input: "\u{feff}#1 4\r\n1 4\r\n\r\n7 7\r\n8 1")
      == CommandResult { stdout }
  })
}

test "a batch goes on after a disagreement, and counts it" with scenarios {
  in_town(() => {
    OldModule.search.answer_next(OldAnswer { seconds: 1, examined: 1000 })
    outcome = run_command("batch town - --compare", input: "1 4\n8 1\n")
    expect outcome.exit_code == 1 and outcome.stderr == "directions: the two routers disagree\n"
    expect outcome.stdout.ends_with("Old router: 1 disagreement, 1,001 junctions examined\n")
  })
}
