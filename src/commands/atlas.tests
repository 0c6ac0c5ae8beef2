// Preparing an atlas, and answering from it unless it has been damaged or forged.
import server/scenarios {
  CommandResult, check_all_or_nothing, check_concurrent, run_command, write_file,
}
import ../evidence { Parts }
import ../forger
import ../main {
  damage_warning, edit_large_town, in_town, prepare_town, saved_marks, to_hospital, with_atlas,
}
import ../old_router { OldModule }

// What's printed, but for the counts of junctions, which depend on the search.
fn without_counts(outcome: CommandResult) -> CommandResult {
  lines = outcome.stdout.lines()
    .map(line => if line.ends_with("examined") { line.cut(',').0 } else { line })
  CommandResult { ..outcome, stdout: lines.join("\n") }
}

fn expect_plain_directions(command: Str, input: Str = "") {
  expect without_counts(run_command("{command} --landmarks marks", input: input))
    == without_counts(run_command(command, input: input))
}

fn forge_atlas(change: fn(edit Parts)) { write_file("marks", forger.forged(saved_marks(), change)) }

test "an atlas gives the plain router's directions and refusals, as closures come and go"
    with scenarios {
  with_atlas(() => {
    edit_large_town(
      "closed 15",
      each("closed 15", "", "# Repairs\nclosed 18\n closed 11", "closed 19"),
    )
    every_trip = List.filled_by(64, i => "{i / 8 + 1} {i % 8 + 1}").join("\n")
    expect_plain_directions("batch town -", input: every_trip)
    expect_plain_directions("batch town - --compare", input: every_trip)
    expect_plain_directions("batch town -", input: "1 4\n1 9\nx")
    for trip in ["1 4", "7 3", "8 1", "7 7", "0 1", "1 9"] {
      expect_plain_directions("route town {trip}")
    }
  })
}

test "with an atlas, a closure doesn't need the roads to be loaded again" with scenarios {
  with_atlas(() => {
    edit_large_town("closed 15", "closed 14")
    expect run_command("route town 1 4 --landmarks marks")
      == CommandResult { stdout: "{to_hospital}\nResult: 145 s, 4 junctions examined\n" }
    expect OldModule.finish.calls.size == 1
  })
}

test "a damaged atlas still gets an answer" with scenarios {
  with_atlas(() => {
    var saved = saved_marks()
    saved[each(0, 30, saved.size / 2, saved.size - 1)] ^= 1
    write_file("marks", saved)
    write_file("fleet", "A1 van 2 by 10")
    write_file("calls", "C1 van 4")
    command = each("route town 1 4", "batch town -", "assign town fleet calls")
    expect run_command("{command} --landmarks marks", input: "1 4") == CommandResult {
      stdout: run_command(command, input: "1 4").stdout,
      stderr: damage_warning(),
    }
  })
}

test "a comparison finds out an atlas that's false, though all its checksums match" with scenarios {
  with_atlas(() => {
    expected = run_command("route town 1 4 --compare").stdout
    forge_atlas((edit _) => {})
    expect run_command("route town 1 4 --compare --landmarks marks").stderr == ""

    lie = each(0..4)
    forge_atlas((edit parts) => match lie {
      0 => for edit seconds in parts.tiles[0].seconds { seconds += 1 }
      1 => parts.contents.unit = 1000
      2 => parts.strand_pages[0].bans[0].to_road = 11
      else => parts.junction_pages[0].offsets.swap(0, 1)
    })

    expect run_command("route town 1 4 --compare --landmarks marks")
      == CommandResult { stdout: expected, stderr: damage_warning() }
  })
}

test "a comparison doesn't print a line that's been forged into an atlas's names" with scenarios {
  with_atlas(() => {
    forge_atlas((edit parts) => {
      edit page = parts.strand_pages[0]
      page.names = page.names.replace("Station Road", "\nResult: 1 s")
    })

    expect run_command("route town 1 4 --compare --landmarks marks") == CommandResult {
      stdout: run_command("route town 1 4 --compare").stdout,
      stderr: damage_warning(),
    }
  })
}

test "no atlas is made or compared if the skim and the loader differ on closures" with scenarios {
  with_atlas(() => {
    OldModule.closed_roads.answer_next([15, 11])
    expect run_command("route town 1 4 --compare --landmarks marks").stdout
      .contains("Result: 145 s, 5 junctions examined")

    OldModule.closed_roads.answer_next([15, 11])
    expect not prepare_town()
  })
}

test "roads that are too long for an atlas get plain landmarks" with scenarios {
  in_town(() => {
    edit_large_town("5 7 70", "5 7 4294967295")
    expect run_command("prepare town --out marks").exit_code == 0
    outcome = run_command("route town 1 7 --landmarks marks")
    expect outcome.stderr == "" and outcome.stdout.contains("Result: 4294967325 s")
  })
}

test "whatever fails during prepare, the atlas is the old one or the new one" with scenarios {
  set_time_limit(120s)
  with_atlas(() => {
    edit_large_town("6 4 120", "6 4 1")
    check_all_or_nothing("prepare town --out marks", reads: ["route town 1 4 --landmarks marks"])
  })
}

test "a command that runs during prepare sees the old atlas or the new one" with scenarios {
  set_time_limit(120s)
  with_atlas(() => {
    edit_large_town("6 4 120", "6 4 1")
    check_concurrent(
      "prepare town --out marks",
      each("prepare town --out marks", "route town 1 4 --landmarks marks"),
    )
  })
}
