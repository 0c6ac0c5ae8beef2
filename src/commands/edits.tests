// What becomes of an atlas when the roads are edited, and the warning that each edit gets.
import crc
import random
import server/scenarios { CommandResult, run_command, write_file }
import ../fixtures { least_atlas_size, padding }
import ../main {
  edit_large_town, expect_warning, in_town, prepare_town, saved_marks, slow_warning, two_ways,
  warning, with_atlas,
}
import ../messy

// These roads are about as large as an atlas needs, and about as long as it can hold.
fn borderline_roads(edit rng: random.Rng, streets: Str, seconds: Int) -> Text {
  roads = "{streets}road 999 0 0 {seconds}\njunction 999 "
  "{roads}{"x".repeat(least_atlas_size - roads.size - 2 + rng.below(4))}\n"
}

test "an atlas still steers after harmless edits, and not after others" with scenarios {
  with_atlas(() => {
    edit_large_town("noturn 10 2 12", "")
    expect run_command("route town 1 4 --landmarks marks").stdout
      .ends_with("110 s, 4 junctions examined\n")

    edit_large_town("3 4 40", "3 4 41")
    outcome = run_command("route town 1 4 --landmarks marks")
    expect outcome.stderr == slow_warning
      and outcome.stdout.ends_with("146 s, 5 junctions examined\n")

    edit_large_town("6 4 120", "6 4 019")
    expect run_command("route town 1 4 --landmarks marks") == CommandResult {
      stdout: run_command("route town 1 4").stdout,
      stderr: warning("road 17 has got faster"),
    }
  })
}

test "a slower road costs the atlas's speed, and the command says so until prepare is run"
    with scenarios {
  in_town(() => {
    roads = "{two_ways}road 2 2 3 10 Car Park\n{padding(junction: 3)}"
    write_file("then", roads)
    write_file("now", roads.replace("65 River", "300 River"))
    expect run_command("prepare then --out marks")
      == CommandResult { stdout: "Landmark junctions: 1\n" }

    stdout = """
      From Depot (junction 1) to Hospital (junction 2)
        1. Take Ring Road (road 1) to Hospital (junction 2), 210 s
      Result: 210 s, 2 junctions examined

      """
    expect run_command("route now 1 2 --landmarks marks")
      == CommandResult { stdout, stderr: slow_warning }

    expect run_command("prepare now --out marks").exit_code == 0
    expect run_command("route now 1 2 --landmarks marks") == CommandResult { stdout }
  })
}

test "each kind of edit gets the right warning or none, and prepare ends it" with scenarios {
  set_time_limit(120s)
  with_atlas(() => {
    edits: List<(Str, Str, Text)> = [
      ("3 4 40", "3 4 41", slow_warning),
      ("Goods Yard", "Goods Road", slow_warning),
      ("road 18 5 7 70\n", "", slow_warning),
      ("road 18", "oneway 18", slow_warning),
      ("noturn 10 2 12", "", slow_warning),
      ("closed 15", "noturn 10 2 11", slow_warning),
      ("closed 15", "junction 9", slow_warning),
      ("closed 15", "closed 14\n\n# Repairs", ""),
      ("5 7 70", "5 7 1073741824", ""),  // The roads are now too long for an atlas,
      ("xx", "x", ""),                   // or too small.
      ("6 4 120", "6 4 119", warning("road 17 has got faster")),
    ]
    (before, after, stderr) = edits[each(0..edits.size)]
    edit_large_town(before, after)
    expect_warning(stderr)
    expect run_command("route town 1 4").stderr == ""

    expect run_command("prepare town --out marks").exit_code == 0
    expect_warning("")
  })
}

test "on any map, a run is told to prepare just when that would give it an atlas" (seed: u64)
    with scenarios {
  set_time_limit(120s)
  var rng = random.new(seed)
  junction_count = 1 + rng.below(20)
  streets = messy.streets_text(edit rng, junction_count)
  trip = "{rng.below(junction_count)} {[999, rng.below(junction_count)][rng.below(2)]}"
  seconds = (1 << 30) - 1 - rng.below(500)
  before = borderline_roads(edit rng, streets, seconds)
  after = borderline_roads(edit rng, streets, seconds + 1 + rng.below(100))
  in_town(() => {
    write_file("town", before)
    _ = prepare_town()
    write_file("town", "# Repairs\nclosed 999\n\n{before}")
    expect_warning("", trip)

    stale = saved_marks()
    write_file("town", after)
    would_help = prepare_town()
    expect_warning("", trip)
    write_file("marks", stale)
    expect_warning(if would_help { slow_warning } else { "" }, trip)
  })
}

test "a faster road is noticed, though a name is respelled to keep the file's CRC" with scenarios {
  roads = "junction 1\njunction 2\nroad 7 1 2 60\nroad 9 1 2"
  before = "{roads} 70\njunction 3 hhhhhhhhhhhhhhhhhhhhhhhhhhhhhh\n{padding()}"
  after = "{roads} 10\njunction 3 mmhljnnknkhonihoololihhhhhhhhh\n{padding()}"
  expect crc.crc64(0, before) == crc.crc64(0, after)

  in_town(() => {
    write_file("city", before)
    expect run_command("prepare city --out marks").exit_code == 0
    write_file("city", after)
    outcome = run_command("route city 1 2 --landmarks marks")
    expect outcome.stderr == warning("road 9 has got faster")
    expect outcome.stdout.contains("Result: 10 s")
  })
}
