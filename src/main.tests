// These tests run the real main, and the real C code, on a simulated machine.
import crc
import random
import server/scenarios {
  CommandResult, check_all_or_nothing, check_concurrent, read_file_bytes, run_command, write_file,
}
import ./evidence { Parts }
import ./fixtures { least_atlas_size, padding, town }
import ./forger
import ./messy
import ./old_router { OldModule }

pub fn in_town(scene: fn()) {
  scenarios.run(main, autostart: false, files: [("town", town().bytes)], scene)
}

pub fn edit_town(before: Str, after: Str) { write_file("town", town().replace(before, after)) }

pub fn large_town() -> Text { town() + padding() }

pub fn edit_large_town(before: Str, after: Str) {
  write_file("town", large_town().replace(before, after))
}

pub fn saved_marks() -> List<u8> { read_file_bytes("marks") else panic("prepare saved it") }

// Returns true if it saved an atlas.
pub fn prepare_town() -> Bool {
  expect run_command("prepare town --out marks").exit_code == 0
  saved_marks().starts_with("directions atlas")
}

pub fn with_landmarks(scene: fn()) {
  in_town(() => {
    expect run_command("prepare town --out marks").exit_code == 0
    scene()
  })
}

pub fn with_atlas(scene: fn()) {
  in_town(() => {
    write_file("town", large_town())
    expect prepare_town()
    scene()
  })
}

// Gives the scene the options for the plain router, or for an atlas.
pub fn with_each_router(scene: fn(Str)) { with_atlas(() => scene(each("", "--landmarks marks"))) }

pub fn run_assign(fleet: Str, calls: Str, options: Str = "") -> CommandResult {
  write_file("fleet", fleet)
  run_command("assign town fleet - {options}", input: calls)
}

pub const two_ways =
  "junction 1 Depot\njunction 2 Hospital\nroad 1 1 2 210 Ring Road\nroad 14 1 2 65 River Bridge\n"

pub const to_hospital = """
  From Depot (junction 1) to Hospital (junction 4)
    1. Take High Street (road 10) to Market Square (junction 2), 60 s
    2. Take Station Road (road 11) to Station (junction 3), 45 s
    3. Take Goods Yard (road 13) to Hospital (junction 4), 40 s
  """

pub fn refusal(message: Str) -> CommandResult {
  CommandResult { exit_code: 2, stderr: "directions: {message}\n" }
}

pub fn unusual_break(line: Str) -> CommandResult {
  refusal("{line}: the line has an unusual line break in it")
}

pub fn warning(reason: Str) -> Text {
  "directions: searching without landmarks until prepare is run again: {reason}\n"
}

pub fn damage_warning() -> Text { warning("marks is damaged, or isn't a landmarks file") }

pub const slow_warning = "directions: searching slowly until prepare is run again\n"

// Each command says just this, with or without a comparison.
pub fn expect_warning(stderr: Str, trip: Str = "1 4") {
  ends = trip.words().list()
  write_file("fleet", "A1 van {ends[0]}")
  write_file("calls", "C1 van {ends[1]}")
  for command in ["route town {trip}", "batch town -", "assign town fleet calls"] {
    for options in ["--landmarks marks", "--landmarks marks --compare"] {
      outcome = run_command("{command} {options}", input: "{trip}\n{trip}\n")
      expect outcome.exit_code == 0 and outcome.stderr == stderr
    }
  }
}

test "landmarks give the same directions from fewer junctions" with scenarios {
  in_town(() => {
    expect run_command("prepare town --out marks")
      == CommandResult { stdout: "Landmark junctions: 7, 6, 3, 1, 4, 2, 5\n" }
    expect run_command("route town 1 4 --landmarks marks")
      == CommandResult { stdout: "{to_hospital}\nResult: 145 s, 5 junctions examined\n" }
  })
}

test "the bridge reopens with no need for new landmarks" with scenarios {
  with_landmarks(() => {
    edit_town("closed 15", "")
    outcome = run_command("route town 1 4 --landmarks marks")
    expect outcome.stderr == "" and outcome.stdout.ends_with("Result: 65 s, 3 junctions examined\n")
  })
}

test "a faster road makes the command fall back, until the landmarks are prepared again"
    with scenarios {
  with_landmarks(() => {
    edit_town("6 4 120", "6 4 1")
    unsteered = run_command("route town 1 4").stdout
    expect unsteered.contains("Result: 91 s")
    expect run_command("route town 1 4 --landmarks marks")
      == CommandResult { stdout: unsteered, stderr: warning("road 17 has got faster") }

    expect run_command("prepare town --out marks").exit_code == 0
    outcome = run_command("route town 1 4 --landmarks marks")
    expect outcome.stderr == "" and outcome.stdout.contains("Result: 91 s")
  })
}

test "a new road or a new direction makes the command fall back" with scenarios {
  with_landmarks(() => {
    edit_town("closed 15", "road 19 7 8 600")
    outcome = run_command("batch town - --landmarks marks", input: "1 8")
    expect outcome.stderr == warning("road 19 is new") and outcome.stdout.contains("Result: 700 s")

    edit_town("oneway 13", "road 13")
    expect run_command("route town 4 3 --landmarks marks").stderr
      == warning("road 13 goes a way that it didn't")
  })
}

test "missing or damaged landmarks still get an answer" with scenarios {
  with_landmarks(() => {
    stdout = run_command("route town 1 4").stdout
    expect run_command("route town 1 4 --landmarks lost")
      == CommandResult { stdout, stderr: warning("lost: no such file or folder") }

    saved = saved_marks()
    write_file("marks", saved[..saved.size - 1])
    expect run_command("route town 1 4 --landmarks marks")
      == CommandResult { stdout, stderr: damage_warning() }
  })
}

test "prepare won't overwrite the roads, and says when it can't save" with scenarios {
  in_town(() => {
    expect run_command("prepare town --out ./town") == refusal("--out is the roads file")
    expect run_command("prepare town --out nowhere/marks").exit_code == 3
  })
}

test "whatever fails during prepare, the landmarks are the old ones or the new ones"
    with scenarios {
  with_landmarks(() => {
    edit_town("6 4 120", "6 4 1")
    check_all_or_nothing("prepare town --out marks", reads: ["route town 1 4 --landmarks marks"])
  })
}

test "a command that runs during prepare sees the old landmarks or the new ones" with scenarios {
  with_landmarks(() => {
    edit_town("6 4 120", "6 4 1")
    check_concurrent(
      "prepare town --out marks",
      each("prepare town --out marks", "route town 1 4 --landmarks marks"),
    )
  })
}

// What's printed, but for the counts of junctions, which depend on the search.
fn without_counts(outcome: CommandResult) -> CommandResult {
  lines = outcome.stdout.lines()
    .map(line => if line.ends_with("examined") { line.cut(',').0 } else { line })
  CommandResult { ..outcome, stdout: lines.join("\n") }
}

fn expect_plain_directions(command: Str, input: Str = "") {
  expect without_counts(run_command("{command} --landmarks marks", input: input))
    == without_counts(run_command(command, input: input))
}

fn forge_atlas(change: fn(edit Parts)) { write_file("marks", forger.forged(saved_marks(), change)) }

test "an atlas gives the plain router's directions and refusals, as closures come and go"
    with scenarios {
  with_atlas(() => {
    edit_large_town(
      "closed 15",
      each("closed 15", "", "# Repairs\nclosed 18\n closed 11", "closed 19"),
    )
    every_trip = List.filled_by(64, i => "{i / 8 + 1} {i % 8 + 1}").join("\n")
    expect_plain_directions("batch town -", input: every_trip)
    expect_plain_directions("batch town - --compare", input: every_trip)
    expect_plain_directions("batch town -", input: "1 4\n1 9\nx")
    for trip in ["1 4", "7 3", "8 1", "7 7", "0 1", "1 9"] {
      expect_plain_directions("route town {trip}")
    }
  })
}

test "with an atlas, a closure doesn't need the roads to be loaded again" with scenarios {
  with_atlas(() => {
    edit_large_town("closed 15", "closed 14")
    expect run_command("route town 1 4 --landmarks marks")
      == CommandResult { stdout: "{to_hospital}\nResult: 145 s, 4 junctions examined\n" }
    expect OldModule.finish.calls.size == 1
  })
}

test "a damaged atlas still gets an answer" with scenarios {
  with_atlas(() => {
    var saved = saved_marks()
    saved[each(0, 30, saved.size / 2, saved.size - 1)] ^= 1
    write_file("marks", saved)
    write_file("fleet", "A1 van 2 by 10")
    write_file("calls", "C1 van 4")
    command = each("route town 1 4", "batch town -", "assign town fleet calls")
    expect run_command("{command} --landmarks marks", input: "1 4") == CommandResult {
      stdout: run_command(command, input: "1 4").stdout,
      stderr: damage_warning(),
    }
  })
}

test "a comparison finds out an atlas that's false, though all its checksums match" with scenarios {
  with_atlas(() => {
    expected = run_command("route town 1 4 --compare").stdout
    forge_atlas((edit _) => {})
    expect run_command("route town 1 4 --compare --landmarks marks").stderr == ""

    lie = each(0..4)
    forge_atlas((edit parts) => match lie {
      0 => for edit seconds in parts.tiles[0].seconds { seconds += 1 }
      1 => parts.contents.unit = 1000
      2 => parts.strand_pages[0].bans[0].to_road = 11
      else => parts.junction_pages[0].offsets.swap(0, 1)
    })

    expect run_command("route town 1 4 --compare --landmarks marks")
      == CommandResult { stdout: expected, stderr: damage_warning() }
  })
}

test "a comparison doesn't print a line that's been forged into an atlas's names" with scenarios {
  with_atlas(() => {
    forge_atlas((edit parts) => {
      edit page = parts.strand_pages[0]
      page.names = page.names.replace("Station Road", "\nResult: 1 s")
    })

    expect run_command("route town 1 4 --compare --landmarks marks") == CommandResult {
      stdout: run_command("route town 1 4 --compare").stdout,
      stderr: damage_warning(),
    }
  })
}

test "no atlas is made or compared if the skim and the loader differ on closures" with scenarios {
  with_atlas(() => {
    OldModule.closed_roads.answer_next([15, 11])
    expect run_command("route town 1 4 --compare --landmarks marks").stdout
      .contains("Result: 145 s, 5 junctions examined")

    OldModule.closed_roads.answer_next([15, 11])
    expect not prepare_town()
  })
}

test "roads that are too long for an atlas get plain landmarks" with scenarios {
  in_town(() => {
    edit_large_town("5 7 70", "5 7 4294967295")
    expect run_command("prepare town --out marks").exit_code == 0
    outcome = run_command("route town 1 7 --landmarks marks")
    expect outcome.stderr == "" and outcome.stdout.contains("Result: 4294967325 s")
  })
}

test "whatever fails during prepare, the atlas is the old one or the new one" with scenarios {
  set_time_limit(120s)
  with_atlas(() => {
    edit_large_town("6 4 120", "6 4 1")
    check_all_or_nothing("prepare town --out marks", reads: ["route town 1 4 --landmarks marks"])
  })
}

test "a command that runs during prepare sees the old atlas or the new one" with scenarios {
  set_time_limit(120s)
  with_atlas(() => {
    edit_large_town("6 4 120", "6 4 1")
    check_concurrent(
      "prepare town --out marks",
      each("prepare town --out marks", "route town 1 4 --landmarks marks"),
    )
  })
}

// These roads are about as large as an atlas needs, and about as long as it can hold.
fn borderline_roads(edit rng: random.Rng, streets: Str, seconds: Int) -> Text {
  roads = "{streets}road 999 0 0 {seconds}\njunction 999 "
  "{roads}{"x".repeat(least_atlas_size - roads.size - 2 + rng.below(4))}\n"
}

test "an atlas still steers after harmless edits, and not after others" with scenarios {
  with_atlas(() => {
    edit_large_town("noturn 10 2 12", "")
    expect run_command("route town 1 4 --landmarks marks").stdout
      .ends_with("110 s, 4 junctions examined\n")

    edit_large_town("3 4 40", "3 4 41")
    outcome = run_command("route town 1 4 --landmarks marks")
    expect outcome.stderr == slow_warning
      and outcome.stdout.ends_with("146 s, 5 junctions examined\n")

    edit_large_town("6 4 120", "6 4 019")
    expect run_command("route town 1 4 --landmarks marks") == CommandResult {
      stdout: run_command("route town 1 4").stdout,
      stderr: warning("road 17 has got faster"),
    }
  })
}

test "a slower road costs the atlas's speed, and the command says so until prepare is run"
    with scenarios {
  in_town(() => {
    roads = "{two_ways}road 2 2 3 10 Car Park\n{padding(junction: 3)}"
    write_file("then", roads)
    write_file("now", roads.replace("65 River", "300 River"))
    expect run_command("prepare then --out marks")
      == CommandResult { stdout: "Landmark junctions: 1\n" }

    stdout = """
      From Depot (junction 1) to Hospital (junction 2)
        1. Take Ring Road (road 1) to Hospital (junction 2), 210 s
      Result: 210 s, 2 junctions examined

      """
    expect run_command("route now 1 2 --landmarks marks")
      == CommandResult { stdout, stderr: slow_warning }

    expect run_command("prepare now --out marks").exit_code == 0
    expect run_command("route now 1 2 --landmarks marks") == CommandResult { stdout }
  })
}

test "each kind of edit gets the right warning or none, and prepare ends it" with scenarios {
  set_time_limit(120s)
  with_atlas(() => {
    edits: List<(Str, Str, Text)> = [
      ("3 4 40", "3 4 41", slow_warning),
      ("Goods Yard", "Goods Road", slow_warning),
      ("road 18 5 7 70\n", "", slow_warning),
      ("road 18", "oneway 18", slow_warning),
      ("noturn 10 2 12", "", slow_warning),
      ("closed 15", "noturn 10 2 11", slow_warning),
      ("closed 15", "junction 9", slow_warning),
      ("closed 15", "closed 14\n\n# Repairs", ""),
      ("5 7 70", "5 7 1073741824", ""),  // The roads are now too long for an atlas,
      ("xx", "x", ""),                   // or too small.
      ("6 4 120", "6 4 119", warning("road 17 has got faster")),
    ]
    (before, after, stderr) = edits[each(0..edits.size)]
    edit_large_town(before, after)
    expect_warning(stderr)
    expect run_command("route town 1 4").stderr == ""

    expect run_command("prepare town --out marks").exit_code == 0
    expect_warning("")
  })
}

test "on any map, a run is told to prepare just when that would give it an atlas" (seed: u64)
    with scenarios {
  set_time_limit(120s)
  var rng = random.new(seed)
  junction_count = 1 + rng.below(20)
  streets = messy.streets_text(edit rng, junction_count)
  trip = "{rng.below(junction_count)} {[999, rng.below(junction_count)][rng.below(2)]}"
  seconds = (1 << 30) - 1 - rng.below(500)
  before = borderline_roads(edit rng, streets, seconds)
  after = borderline_roads(edit rng, streets, seconds + 1 + rng.below(100))
  in_town(() => {
    write_file("town", before)
    _ = prepare_town()
    write_file("town", "# Repairs\nclosed 999\n\n{before}")
    expect_warning("", trip)

    stale = saved_marks()
    write_file("town", after)
    would_help = prepare_town()
    expect_warning("", trip)
    write_file("marks", stale)
    expect_warning(if would_help { slow_warning } else { "" }, trip)
  })
}

test "a faster road is noticed, though a name is respelled to keep the file's CRC" with scenarios {
  roads = "junction 1\njunction 2\nroad 7 1 2 60\nroad 9 1 2"
  before = "{roads} 70\njunction 3 hhhhhhhhhhhhhhhhhhhhhhhhhhhhhh\n{padding()}"
  after = "{roads} 10\njunction 3 mmhljnnknkhonihoololihhhhhhhhh\n{padding()}"
  expect crc.crc64(0, before) == crc.crc64(0, after)

  in_town(() => {
    write_file("city", before)
    expect run_command("prepare city --out marks").exit_code == 0
    write_file("city", after)
    outcome = run_command("route city 1 2 --landmarks marks")
    expect outcome.stderr == warning("road 9 has got faster")
    expect outcome.stdout.contains("Result: 10 s")
  })
}

// The release whose fingerprint was a CRC-64 prepared this from the test's roads.
const crc_only_atlas: [u8] = embed "../test/samples/crc_only.atlas"

// The release that left links and dead ends as long as they came prepared this from the test's
// roads.
const long_strands_atlas: [u8] = embed "../test/samples/long_strands.atlas"

// The release that allowed unusual line breaks prepared this from the test's roads.
const hidden_closure_atlas: [u8] = embed "../test/samples/hidden_closure.atlas"

test "an atlas from before the audit only steers the plain router" with scenarios {
  in_town(() => {
    write_file("town", town() + padding(fill: " "))
    write_file("marks", crc_only_atlas)
    expect run_command("route town 1 4 --landmarks marks") == CommandResult {
      stdout: "{to_hospital}\nResult: 145 s, 5 junctions examined\n",
      stderr: slow_warning,
    }

    expect OldModule.finish.calls.size == 1
  })
}

test "an atlas with a long link and a long dead end still answers, and passes its audit"
    with scenarios {
  in_town(() => {
    ring_and_valley = List.filled_by(80, at => {
      "junction {at}\nroad {at} {at} {if at < 40 { (at + 1) % 40 } else { at - 1 }} 5\n"
    })

    write_file("town", ring_and_valley.join("") + padding(fill: " "))
    write_file("marks", long_strands_atlas)
    expect run_command("route town 79 10 --landmarks marks").stdout.contains("Result: 255 s")
    expect OldModule.finish.calls.size == 0
    expect_warning("", "79 10")
  })
}

test "an unusual line break hides no closure from an atlas, even one made with it in a name"
    with scenarios {
  with_atlas(() => {
    write_file("town", "{large_town()}# Flooded.\u{c}closed 13\n")
    expect run_command("route town 1 4 --landmarks marks") == unusual_break("town: line 27")

    roads = town().replace("closed 15", "road 19 7 8 600 Ferry\u{2028}closed 15")
    write_file("town", roads + padding(fill: " "))
    write_file("marks", hidden_closure_atlas)
    expect run_command("route town 1 4 --landmarks marks") == unusual_break("town: line 25")
  })
}
