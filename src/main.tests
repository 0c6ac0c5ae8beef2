// What the tests in commands/ share. They run the real main, and the real C code, on a simulated
// machine, where the roads are in the file `town` and the landmarks are saved as `marks`.
import server/scenarios { CommandResult, read_file_bytes, run_command, write_file }
import ./fixtures { padding, town }

pub fn in_town(scene: fn()) {
  scenarios.run(main, autostart: false, files: [("town", town().bytes)], scene)
}

pub fn edit_town(before: Str, after: Str) { write_file("town", town().replace(before, after)) }

pub fn large_town() -> Text { town() + padding() }

pub fn edit_large_town(before: Str, after: Str) {
  write_file("town", large_town().replace(before, after))
}

pub fn saved_marks() -> List<u8> { read_file_bytes("marks") else panic("prepare saved it") }

// Returns true if it saved an atlas.
pub fn prepare_town() -> Bool {
  expect run_command("prepare town --out marks").exit_code == 0
  saved_marks().starts_with("directions atlas")
}

pub fn with_landmarks(scene: fn()) {
  in_town(() => {
    expect run_command("prepare town --out marks").exit_code == 0
    scene()
  })
}

pub fn with_atlas(scene: fn()) {
  in_town(() => {
    write_file("town", large_town())
    expect prepare_town()
    scene()
  })
}

// Gives the scene the options for the plain router, or for an atlas.
pub fn with_each_router(scene: fn(Str)) { with_atlas(() => scene(each("", "--landmarks marks"))) }

pub fn run_assign(fleet: Str, calls: Str, options: Str = "") -> CommandResult {
  write_file("fleet", fleet)
  run_command("assign town fleet - {options}", input: calls)
}

pub const two_ways =
  "junction 1 Depot\njunction 2 Hospital\nroad 1 1 2 210 Ring Road\nroad 14 1 2 65 River Bridge\n"

pub const to_hospital = """
  From Depot (junction 1) to Hospital (junction 4)
    1. Take High Street (road 10) to Market Square (junction 2), 60 s
    2. Take Station Road (road 11) to Station (junction 3), 45 s
    3. Take Goods Yard (road 13) to Hospital (junction 4), 40 s
  """

pub fn refusal(message: Str) -> CommandResult {
  CommandResult { exit_code: 2, stderr: "directions: {message}\n" }
}

pub fn unusual_break(line: Str) -> CommandResult {
  refusal("{line}: the line has an unusual line break in it")
}

pub fn warning(reason: Str) -> Text {
  "directions: searching without landmarks until prepare is run again: {reason}\n"
}

pub fn damage_warning() -> Text { warning("marks is damaged, or isn't a landmarks file") }

pub const slow_warning = "directions: searching slowly until prepare is run again\n"

// Each command says just this, with or without a comparison.
pub fn expect_warning(stderr: Str, trip: Str = "1 4") {
  ends = trip.words().list()
  write_file("fleet", "A1 van {ends[0]}")
  write_file("calls", "C1 van {ends[1]}")
  for command in ["route town {trip}", "batch town -", "assign town fleet calls"] {
    for options in ["--landmarks marks", "--landmarks marks --compare"] {
      outcome = run_command("{command} {options}", input: "{trip}\n{trip}\n")
      expect outcome.exit_code == 0 and outcome.stderr == stderr
    }
  }
}
