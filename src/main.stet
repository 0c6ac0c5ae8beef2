// The command line: reads the files, and prints the answers.
import cli
import io
import system
import ./old_router { OldRouter }

// Gives the quickest driving directions across a road network.
data Options { command: Command }

type Command =
  | check(roads: cli.File)  // look for mistakes in a roads file

Options is cli.Cli { command as "COMMAND" }

table Trouble | exit_code: u8 {
  bad_input   | 2
  lost_output | 3
}

type Failure { trouble: Trouble, message: Text }

fn bad_input(message: Str) -> Failure { Failure { trouble: :bad_input, message } }

fn print(text: Str) {
  io.write_stdout(text) catch e {
    fail Failure { trouble: :lost_output, message: "the output is incomplete: {e}" }
  }
}

fn load_roads(file: cli.File) -> OldRouter {
  text = io.read_text(file.path()) catch e { fail bad_input(e.unquoted()) }
  OldRouter.load(text) catch e { fail bad_input("{file}: line {e.line_number}: {e.problem}") }
}

fn check(roads: cli.File) {
  network = load_roads(roads).network()
  print("Junctions: {network.junctions.size}\n")
  print("Roads: {network.roads.size} ({network.roads.count(road => road.is_closed)} closed)\n")
  print("Banned turns: {network.banned_turns.size}\n")
}

fn run(command: Command) {
  match command {
    :check(roads) => check(roads)
  }
}

fn main() -> u8 {
  options = cli.read<Options>("directions") catch e { return cli.report(e) }
  run(options.command) catch e {
    return io.report(e.trouble.exit_code, "directions: {system.unquoted_line(e.message)}")
  }

  0
}
