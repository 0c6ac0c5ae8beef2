// Preparing plain landmarks, steering by them, and falling back when they are no use.
import server/scenarios {
  CommandResult, check_all_or_nothing, check_concurrent, run_command, write_file,
}
import ../main {
  damage_warning, edit_town, in_town, refusal, saved_marks, to_hospital, warning, with_landmarks,
}

test "landmarks give the same directions from fewer junctions" with scenarios {
  in_town(() => {
    expect run_command("prepare town --out marks")
      == CommandResult { stdout: "Landmark junctions: 7, 6, 3, 1, 4, 2, 5\n" }
    expect run_command("route town 1 4 --landmarks marks")
      == CommandResult { stdout: "{to_hospital}\nResult: 145 s, 5 junctions examined\n" }
  })
}

test "the bridge reopens with no need for new landmarks" with scenarios {
  with_landmarks(() => {
    edit_town("closed 15", "")
    outcome = run_command("route town 1 4 --landmarks marks")
    expect outcome.stderr == "" and outcome.stdout.ends_with("Result: 65 s, 3 junctions examined\n")
  })
}

test "a faster road makes the command fall back, until the landmarks are prepared again"
    with scenarios {
  with_landmarks(() => {
    edit_town("6 4 120", "6 4 1")
    unsteered = run_command("route town 1 4").stdout
    expect unsteered == """
      From Depot (junction 1) to Hospital (junction 4)
        1. Take Ring Road (road 16) to School (junction 6), 90 s
        2. Take Ring Road (road 17) to Hospital (junction 4), 1 s
      Result: 91 s, 5 junctions examined

      """
    expect run_command("route town 1 4 --landmarks marks")
      == CommandResult { stdout: unsteered, stderr: warning("road 17 has got faster") }

    expect run_command("prepare town --out marks").exit_code == 0
    outcome = run_command("route town 1 4 --landmarks marks")
    expect outcome.stderr == "" and outcome.stdout.contains("Result: 91 s")
  })
}

test "a new road or a new direction makes the command fall back" with scenarios {
  with_landmarks(() => {
    edit_town("closed 15", "road 19 7 8 600")
    outcome = run_command("batch town - --landmarks marks", input: "1 8")
    expect outcome.stderr == warning("road 19 is new") and outcome.stdout.contains("Result: 700 s")

    edit_town("oneway 13", "road 13")
    expect run_command("route town 4 3 --landmarks marks").stderr
      == warning("road 13 goes a way that it didn't")
  })
}

test "missing or damaged landmarks still get an answer" with scenarios {
  with_landmarks(() => {
    stdout = run_command("route town 1 4").stdout
    expect run_command("route town 1 4 --landmarks lost")
      == CommandResult { stdout, stderr: warning("lost: no such file or folder") }

    saved = saved_marks()
    write_file("marks", saved[..saved.size - 1])
    expect run_command("route town 1 4 --landmarks marks")
      == CommandResult { stdout, stderr: damage_warning() }
  })
}

test "prepare won't overwrite the roads, and says when it can't save" with scenarios {
  in_town(() => {
    expect run_command("prepare town --out ./town") == refusal("--out is the roads file")
    expect run_command("prepare town --out nowhere/marks").exit_code == 3
  })
}

test "whatever fails during prepare, the landmarks are the old ones or the new ones"
    with scenarios {
  with_landmarks(() => {
    edit_town("6 4 120", "6 4 1")
    check_all_or_nothing("prepare town --out marks", reads: ["route town 1 4 --landmarks marks"])
  })
}

test "a command that runs during prepare sees the old landmarks or the new ones" with scenarios {
  with_landmarks(() => {
    edit_town("6 4 120", "6 4 1")
    check_concurrent(
      "prepare town --out marks",
      each("prepare town --out marks", "route town 1 4 --landmarks marks"),
    )
  })
}
