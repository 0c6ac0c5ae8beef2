// The command line: reads the files, and prints the answers.
import cli
import io
import system
import ./network { JunctionIndex, Network }
import ./old_router { OldRouter }
import ./report
import ./route { Trip }
import ./router { Router }

// Gives the quickest driving directions across a road network.
data Options { command: Command }

type Command =
  | check(roads: cli.File)                               // look for mistakes in a roads file
  | route(roads: cli.File, from: Int, to: Int, Routing)  // give directions between two junctions

data Routing {
  compare: Bool,  // ask the old router too, and compare the travel times
}

Options is cli.Cli { command as "COMMAND" }
Routing is cli.Cli

table Trouble  | exit_code: u8 {
  disagreement | 1
  bad_input    | 2
  lost_output  | 3
}

type Failure { trouble: Trouble, message: Text }

fn bad_input(message: Str) -> Failure { Failure { trouble: :bad_input, message } }

fn print(text: Str) {
  io.write_stdout(text) catch e {
    fail Failure { trouble: :lost_output, message: "the output is incomplete: {e}" }
  }
}

fn load_roads(file: cli.File) -> OldRouter {
  text = io.read_text(file.path()) catch e { fail bad_input(e.unquoted()) }
  OldRouter.load(text) catch e { fail bad_input("{file}: line {e.line_number}: {e.problem}") }
}

fn check(roads: cli.File) {
  network = load_roads(roads).network()
  print("Junctions: {network.junctions.size}\n")
  print("Roads: {network.roads.size} ({network.roads.count(road => road.is_closed)} closed)\n")
  print("Banned turns: {network.banned_turns.size}\n")
}

fn junction_numbered(network: Network, number: Int) -> JunctionIndex {
  network.find_junction(number) else fail bad_input("there's no junction {number}")
}

fn route_one(roads: cli.File, from: Int, to: Int, options: Routing) {
  old_router = load_roads(roads)
  network = old_router.network()
  trip = Trip { from: junction_numbered(network, from), to: junction_numbered(network, to) }

  router = Router.new(network)
  var search = router.new_search()
  answer = router.answer(trip, edit search)
  print(report.directions(router.network, trip, answer))
  if not options.compare { return }

  old_answer = old_router.search(trip.from, trip.to)
  print(report.comparison(answer, old_answer))
  if not report.agrees(answer, old_answer) {
    fail Failure { trouble: :disagreement, message: "the two routers disagree" }
  }
}

fn run(command: Command) {
  match command {
    :check(roads) => check(roads)
    :route(roads, from, to, options) => route_one(roads, from, to, options)
  }
}

fn main() -> u8 {
  options = cli.read<Options>("directions") catch e { return cli.report(e) }
  run(options.command) catch e {
    return io.report(e.trouble.exit_code, "directions: {system.unquoted_line(e.message)}")
  }

  0
}
