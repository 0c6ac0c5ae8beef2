// The command line: reads the files, and prints the answers.
import bytes
import cli
import io
import system
import ./guide { Distrust }
import ./landmarks { Landmarks }
import ./network { Network }
import ./old_router { BadLine, OldRouter }
import ./report { Totals }
import ./roads_file
import ./route { Trip }
import ./router { Router }
import ./trips

// Gives the quickest driving directions across a road network.
data Options { command: Command }

type Command =
  | check(roads: cli.File)  // look for mistakes in a roads file
  | prepare(roads: cli.File, Preparing)  // pick landmarks, and save the distances to them
  | route(roads: cli.File, from: Int, to: Int, Routing)  // give directions between two junctions
  // give directions for each line of a file
  | batch(roads: cli.File, trips: cli.FileOrDash, Routing)

data Preparing {
  out: cli.File,  // where to save the landmarks
}

data Routing {
  landmarks: cli.File?,  // steer the search by the file that prepare saved
  compare: Bool,         // ask the old router too, and compare the travel times
}

Options is cli.Cli { command as "COMMAND" }
Preparing is cli.Cli
Routing is cli.Cli

table Trouble  | exit_code: u8 {
  disagreement | 1
  bad_input    | 2
  lost_output  | 3
}

type Failure { trouble: Trouble, message: Text }

fn bad_input(message: Str) -> Failure { Failure { trouble: :bad_input, message } }

fn print(text: Str) {
  io.write_stdout(text) catch e {
    fail Failure { trouble: :lost_output, message: "the output is incomplete: {e}" }
  }
}

fn load_roads(file: cli.File) -> OldRouter {
  roads_file.load(file.path()).old_router catch e {
    match e {
      io.Error(error) => fail bad_input(error.unquoted())
      BadLine(bad) => fail bad_input("{file}: line {bad.line_number}: {bad.problem}")
    }
  }
}

fn check(roads: cli.File) {
  network = load_roads(roads).network()
  print("Junctions: {network.junctions.size}\n")
  print("Roads: {network.roads.size} ({network.roads.count(road => road.is_closed)} closed)\n")
  print("Banned turns: {network.banned_turns.size}\n")
}

fn prepare(roads: cli.File, out: cli.File) {
  is_input = io.is_same_file(roads.path(), out.path()) catch e { fail bad_input(e.unquoted()) }
  if is_input { fail bad_input("--out is the roads file") }

  landmarks = Landmarks.measure(load_roads(roads).network())
  io.save(out.path(), bytes.encode(landmarks)) catch e {
    fail Failure { trouble: :lost_output, message: "the landmarks weren't saved: {e.unquoted()}" }
  }

  print("Landmark junctions: {landmarks.chosen.map(number => "{number}").join(", ")}\n")
}

type Unreadable { reason: Text }

fn read_landmarks(file: cli.File) -> Landmarks {
  contents = io.read(file.path()) catch e { fail Unreadable { reason: e.unquoted() } }
  bytes.try_decode<Landmarks>(contents)
    else fail Unreadable { reason: "{file} is damaged, or isn't a landmarks file" }
}

// Dispatch still needs its routes if the landmarks are no use, so that's only a warning.
fn steer_or_fall_back(edit router: Router, file: cli.File) {
  router.steer_by(read_landmarks(file)) catch e {
    reason = match e {
      Unreadable(unreadable) => unreadable.reason
      Distrust(distrust) => report.distrust_reason(distrust)
    }

    Log.line(
      "directions: searching without landmarks until prepare is run again: {system.unquoted_line(reason)}"
    )
  }
}

// Prints each trip's directions. A batch has a blank line after each, and ends with its totals.
fn answer_trips(
  old_router: OldRouter,
  take network: Network,
  requested: [Trip],
  options: Routing,
  is_batch: Bool,
) {
  var router = Router.new(network)
  if options.landmarks is some(file) { steer_or_fall_back(edit router, file) }

  var search = router.new_search(), totals = Totals { trips: requested.size }
  for trip in requested {
    answer = router.answer(trip, edit search)
    print(report.directions(router.network, trip, answer))
    totals.examined += answer.examined

    if options.compare {
      old_answer = old_router.search(trip.from, trip.to)
      print(report.comparison(answer, old_answer))
      totals.old_examined += old_answer.examined
      totals.disagreements += Int(not report.agrees(answer, old_answer))
    }

    if is_batch { print("\n") }
  }

  if is_batch { print(report.summary(totals, options.compare)) }
  if totals.disagreements > 0 {
    fail Failure { trouble: :disagreement, message: "the two routers disagree" }
  }
}

fn route_one(roads: cli.File, from: Int, to: Int, options: Routing) {
  old_router = load_roads(roads)
  network = old_router.network()
  trip = trips.between(network, from, to) catch e {
    fail bad_input("there's no junction {e.number}")
  }

  answer_trips(old_router, network, [trip], options, is_batch: false)
}

fn route_batch(roads: cli.File, trips_file: cli.FileOrDash, options: Routing) {
  // The trips are read first, so that a road that's closed while they're being typed is avoided.
  contents = io.reader_or_stdin(trips_file.path()).read_all() catch e {
    fail bad_input(e.unquoted())
  }

  old_router = load_roads(roads)
  network = old_router.network()
  requested = trips.parse(network, contents.utf8_lossy()) catch e {
    fail bad_input("line {e.line_number} of the trips: {e.problem}")
  }

  answer_trips(old_router, network, requested, options, is_batch: true)
}

fn run(command: Command) {
  match command {
    :check(roads) => check(roads)
    :prepare(roads, options) => prepare(roads, options.out)
    :route(roads, from, to, options) => route_one(roads, from, to, options)
    :batch(roads, trips_file, options) => route_batch(roads, trips_file, options)
  }
}

fn main() -> u8 {
  options = cli.read<Options>("directions") catch e { return cli.report(e) }
  run(options.command) catch e {
    return io.report(e.trouble.exit_code, "directions: {system.unquoted_line(e.message)}")
  }

  0
}
