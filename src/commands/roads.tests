// What every command does with a roads file that has a mistake, is cut short or hides a line.
import random
import server/scenarios { CommandResult, read_file_bytes, run_command, write_file }
import ../fixtures { padding, town }
import ../main {
  edit_town, in_town, large_town, refusal, run_assign, two_ways, unusual_break, with_atlas,
}
import ../messy

fn cut_short(file: Str, line_number: Int) -> CommandResult {
  refusal(
    "{file}: line {line_number}: the last line has no line feed, so the file may be cut short"
  )
}

const bridge_closed = "{two_ways}# The bridge is being repaired.\nclosed 14\n"

fn expect_cut_short(roads: [u8]) {
  write_file("town", roads)
  expect_roads_refused(cut_short("town", roads.split('\n').count()))
}

fn expect_roads_refused(expected: CommandResult) {
  expect run_command("check town") == expected
  expect run_command("prepare town --out marks") == expected
  for options in ["", "--compare", "--landmarks marks", "--landmarks marks --compare"] {
    expect run_command("route town 1 4 {options}") == expected
    expect run_command("batch town - {options}", input: "1 4\n") == expected
    expect run_assign("A1 van 1\n", "C1 van 4\n", options) == expected
  }
}

test "check counts what's in a roads file, or says what's wrong with it" with scenarios {
  in_town(() => {
    expect run_command("check town")
      == CommandResult { stdout: "Junctions: 8\nRoads: 9 (1 closed)\nBanned turns: 1\n" }
    expect run_command("check city") == refusal("city: no such file or folder")

    write_file("city", "junction 1\nclosed 4\n")
    expect run_command("check city") == refusal("city: line 2: there's no road 4")
  })
}

test "a roads file that's cut short doesn't send a driver over the closed bridge" with scenarios {
  in_town(() => {
    write_file("city", "{two_ways}# The bridge is being rep")
    expect run_command("route city 1 2") == cut_short("city", 5)

    write_file("city", bridge_closed.trim_suffix("4\n"))
    expect run_command("batch city - --compare", input: "1 2\n") == cut_short("city", 6)

    write_file("city", bridge_closed.replace("\n", "\r\n").trim_suffix("\n"))
    expect run_command("check city") == cut_short("city", 6)

    write_file("city", "junction 1 Depot\njunction 2 Hospital\nroad 1 1 2 21")
    expect run_command("prepare city --out marks") == cut_short("city", 3)
    expect read_file_bytes("marks") is none
  })
}

test "trips need no final line feed, and nor does an empty roads file" with scenarios {
  in_town(() => {
    write_file("city", bridge_closed.replace("\n", "\r\n"))
    expected = """
      From Depot (junction 1) to Hospital (junction 2)
        1. Take Ring Road (road 1) to Hospital (junction 2), 210 s
      Result: 210 s, 2 junctions examined

      Total: 1 trip, 2 junctions examined

      """
    expect run_command("batch city -", input: "1 2") == CommandResult { stdout: expected }

    write_file("city", "")
    expect run_command("check city")
      == CommandResult { stdout: "Junctions: 0\nRoads: 0 (0 closed)\nBanned turns: 0\n" }
  })
}

test "wherever a line is cut, every command refuses the roads, though its atlas matches the rest"
    with scenarios {
  set_time_limit(120s)
  with_atlas(() => {
    saved = read_file_bytes("marks")
    lines = each(" \t\r\n# Été\nclosed 11\r\n", "junction 98\n")
    for end in 1..lines.size {
      if lines[end - 1] == '\n' { continue }
      expect_cut_short(concat([large_town(), lines.bytes[..end]]))
    }

    expect_cut_short(large_town().trim_end())
    expect_cut_short(town().trim_end())
    expect_cut_short("\u{feff}")
    expect read_file_bytes("marks") == saved
  })
}

test "an unusual line break doesn't hide a closure" with scenarios {
  in_town(() => {
    edit_town("closed 15", "# shut\u{2028}closed 15")
    expect run_command("route town 1 4") == unusual_break("town: line 25")

    edit_town("closed 15", "road 19 7 8 600 Ferry\u{b}closed 15")
    expect run_command("check town") == unusual_break("town: line 25")
  })
}

test "every command refuses an unusual line break anywhere in any of its files" (seed: u64)
    with scenarios {
  set_time_limit(120s)
  var rng = random.new(seed)
  (roads, line_number) = messy.with_unusual_break(edit rng, town())
  (trips, trip_line) = messy.with_unusual_break(edit rng, "\u{feff}1 4\r\n\n # Åby\n7 3")
  (list, list_line) = messy.with_unusual_break(edit rng, "\u{feff}Å1 van 1\r\n\n # Åby\nB van 2")
  options = ["", "--landmarks marks", "--landmarks marks --compare"][rng.below(3)]
  with_atlas(() => {
    expect run_command("batch town - {options}", input: trips)
      == unusual_break("line {trip_line} of the trips")
    expect run_assign(list, "C1 van 4", options) == unusual_break("line {list_line} of the fleet")
    expect run_assign("A1 van 1", list, options) == unusual_break("line {list_line} of the calls")

    saved = read_file_bytes("marks")
    write_file("town", roads + padding())
    expect_roads_refused(unusual_break("town: line {line_number}"))
    expect read_file_bytes("marks") == saved
  })
}
