// The command line. `check` and `prepare` are here, and the other commands go on to dispatch.stet.
import bytes
import cli
import cores
import io
import system
import ./atlas_maker
import ./dispatch
import ./inputs { load_roads, read_list }
import ./landmarks { Landmarks }
import ./layout { Layout }
import ./line_breaks { has_unusual_break }
import ./lists { BadRequest }
import ./old_router { OldModule }
import ./request { Request }
import ./roads_file { Loaded }
import ./skim { Skim }
import ./trouble { Failure, bad_input, print }

// All that's known of the roads comes from the loader or a skim, and neither is ever given part of
// a line.
claim before OldModule.read_piece(_, _, text) { text.is_empty() or text.ends_with("\n") }
claim before Skim.add_lines(_, lines, _) { lines.is_empty() or lines.ends_with("\n") }

// Nor is either given a line that could be hiding another.
claim before OldModule.read_piece(_, _, text) { not has_unusual_break(text) }
claim before Skim.add_lines(_, lines, _) { not has_unusual_break(lines) }

// Gives the quickest driving directions across a road network.
data Options { command: Command }

type Command =
  | check(roads: cli.File)  // look for mistakes in a roads file
  | prepare(roads: cli.File, Preparing)  // pick landmarks, and save the distances to them
  | route(roads: cli.File, from: Int, to: Int, Routing)  // give directions between two junctions
  // give directions for each line of a file
  | batch(roads: cli.File, trips: cli.FileOrDash, Routing)
  // send each call the vehicle that can get there soonest
  | assign(roads: cli.File, fleet: cli.File, calls: cli.FileOrDash, Routing)

data Preparing {
  out: cli.File,  // where to save the landmarks
}

data Routing {
  landmarks: cli.File?,  // steer the search by the file that prepare saved
  compare: Bool,         // ask the old router too, and compare the travel times
}

Options is cli.Cli { command as "COMMAND" }
Preparing is cli.Cli
Routing is cli.Cli

fn check(roads: cli.File) {
  network = load_roads(roads).old_router.network()
  print("Junctions: {network.junctions.size}\n")
  print("Roads: {network.roads.size} ({network.roads.count(road => road.is_closed)} closed)\n")
  print("Banned turns: {network.banned_turns.size}\n")
}

fn prepare(roads: cli.File, out: cli.File) {
  is_input = io.is_same_file(roads.path(), out.path()) catch e { fail bad_input(e.unquoted()) }
  if is_input { fail bad_input("--out is the roads file") }

  is_stdout = io.is_same_file(out.path(), "/dev/stdout") catch e { fail bad_input(e.unquoted()) }
  chosen = save_landmarks(load_roads(roads), out.path()) catch io.Error(e) {
    fail Failure { trouble: :lost_output, message: "the landmarks weren't saved: {e.unquoted()}" }
  }

  if is_stdout { return }  // Anything printed now would end up in the landmarks.
  print("Landmark junctions: {chosen.map(number => "{number}").join(", ")}\n")
}

// Saves an atlas if the roads suit one, and otherwise plain landmarks. Returns their numbers.
fn save_landmarks(take loaded: Loaded, out: Path) -> List<Int> {
  suits_atlas = atlas_maker.suits(loaded)
  Loaded { old_router, skim } = take loaded
  is_device = (io.stat(out) catch _ { none }) is some(stat) and stat.kind is not :file
  if suits_atlas and not is_device {
    cores.use_huge_pages()
    layout = Layout.fetch(old_router)
    if atlas_maker.can_hold(layout) {
      line_count = old_router.counts().lines
      _ = take old_router  // The C module's memory is freed before the atlas takes its own.
      return atlas_maker.save(out, layout, skim, line_count)
    }
  }

  landmarks = Landmarks.measure(old_router.network())
  io.save(out, bytes.encode(landmarks))
  landmarks.chosen
}

fn answer(request: Request, roads: cli.File, options: Routing) {
  if request is not :route(_, _) { cores.use_huge_pages() }
  dispatch.answer(request, roads, options.landmarks, options.compare)
}

fn run(command: Command) {
  // A run gives at most one warning.
  claim Log.line.calls.size <= 1

  {
    match command {
      :check(roads) => check(roads)
      :prepare(roads, options) => prepare(roads, options.out)
      :route(roads, from, to, options) => answer(:route(from, to), roads, options)

      // The lists are read first, so a road that's closed while they're being typed is avoided.
      :batch(roads, trips, options) => answer(:batch(read_list(trips.path())), roads, options)
      :assign(roads, fleet, calls, options) =>
        answer(:assign(read_list(fleet.path()), read_list(calls.path())), roads, options)
    }
  } catch BadRequest(bad) {
    fail bad_input(bad.message)
  }
}

fn main() -> u8 {
  options = cli.read<Options>("directions") catch e { return cli.report(e) }
  run(options.command) catch e {
    return io.report(e.trouble.exit_code, "directions: {system.unquoted_line(e.message)}")
  }

  0
}
