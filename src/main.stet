// The command line: reads the files, and prints the answers.
import bytes
import cli
import cores
import io
import system
import ./assign { Lists }
import ./atlas_file { Damaged, Source }
import ./atlas_maker
import ./dispatch { Job, Order }
import ./evidence { Parts }
import ./guide { Distrust }
import ./landmarks { Landmarks }
import ./layout { Layout }
import ./line_breaks { has_unusual_break }
import ./lists { BadRequest }
import ./old_router { BadLine, OldModule }
import ./recall
import ./report
import ./roads_file { Loaded }
import ./router { Router }
import ./skim { Skim }
import ./trouble { Failure, bad_input, print }

// All that's known of the roads comes from the loader or a skim, and neither is ever given part of
// a line.
claim before OldModule.read_piece(_, _, text) { text.is_empty() or text.ends_with("\n") }
claim before Skim.add_lines(_, lines, _) { lines.is_empty() or lines.ends_with("\n") }

// Nor is either given a line that could be hiding another.
claim before OldModule.read_piece(_, _, text) { not has_unusual_break(text) }
claim before Skim.add_lines(_, lines, _) { not has_unusual_break(lines) }

// Gives the quickest driving directions across a road network.
data Options { command: Command }

type Command =
  | check(roads: cli.File)  // look for mistakes in a roads file
  | prepare(roads: cli.File, Preparing)  // pick landmarks, and save the distances to them
  | route(roads: cli.File, from: Int, to: Int, Routing)  // give directions between two junctions
  // give directions for each line of a file
  | batch(roads: cli.File, trips: cli.FileOrDash, Routing)
  // send each call the vehicle that can get there soonest
  | assign(roads: cli.File, fleet: cli.File, calls: cli.FileOrDash, Routing)

data Preparing {
  out: cli.File,  // where to save the landmarks
}

data Routing {
  landmarks: cli.File?,  // steer the search by the file that prepare saved
  compare: Bool,         // ask the old router too, and compare the travel times
}

Options is cli.Cli { command as "COMMAND" }
Preparing is cli.Cli
Routing is cli.Cli

fn load_roads(file: cli.File) -> Loaded {
  roads_file.load(file.path()) catch e {
    match e {
      io.Error(error) => fail bad_input(error.unquoted())
      BadLine(bad) => fail bad_input("{file}: line {bad.line_number}: {bad.problem}")
    }
  }
}

fn check(roads: cli.File) {
  network = load_roads(roads).old_router.network()
  print("Junctions: {network.junctions.size}\n")
  print("Roads: {network.roads.size} ({network.roads.count(road => road.is_closed)} closed)\n")
  print("Banned turns: {network.banned_turns.size}\n")
}

fn prepare(roads: cli.File, out: cli.File) {
  is_input = io.is_same_file(roads.path(), out.path()) catch e { fail bad_input(e.unquoted()) }
  if is_input { fail bad_input("--out is the roads file") }

  is_stdout = io.is_same_file(out.path(), "/dev/stdout") catch e { fail bad_input(e.unquoted()) }
  chosen = save_landmarks(load_roads(roads), out.path()) catch io.Error(e) {
    fail Failure { trouble: :lost_output, message: "the landmarks weren't saved: {e.unquoted()}" }
  }

  if is_stdout { return }  // Anything printed now would end up in the landmarks.
  print("Landmark junctions: {chosen.map(number => "{number}").join(", ")}\n")
}

// Saves an atlas if the roads suit one, and otherwise plain landmarks. Returns their numbers.
fn save_landmarks(take loaded: Loaded, out: Path) -> List<Int> {
  suits_atlas = atlas_maker.suits(loaded)
  Loaded { old_router, skim } = take loaded
  is_device = (io.stat(out) catch _ { none }) is some(stat) and stat.kind is not :file
  if suits_atlas and not is_device {
    cores.use_huge_pages()
    layout = Layout.fetch(old_router)
    if atlas_maker.can_hold(layout) {
      line_count = old_router.counts().lines
      _ = take old_router  // The C module's memory is freed before the atlas takes its own.
      return atlas_maker.save(out, layout, skim, line_count)
    }
  }

  landmarks = Landmarks.measure(old_router.network())
  io.save(out, bytes.encode(landmarks))
  landmarks.chosen
}

// The landmarks file, or why it can't be used.
type Opened = source(Source) | unreadable(Text)

fn open_landmarks(file: cli.File) -> Opened {
  :source(Source.open(file.path()) catch e { return :unreadable(e.unquoted()) })
}

fn read_landmarks(source: Source) -> Landmarks {
  if source.read_contents() is some(contents) {
    return recall.landmarks_in(Parts.read(source, contents))
  }

  source.decode_whole<Landmarks>()
}

fn damage_to(file: cli.File) -> Text { "{file} is damaged, or isn't a landmarks file" }

// Returns why the landmarks are no use, if they aren't.
fn try_to_steer(edit router: Router, file: cli.File, opened: Opened) -> Text? {
  source = match opened {
    :source(source) => source
    :unreadable(reason) => return reason
  }

  router.steer_by(read_landmarks(source)) catch e {
    return match e {
      io.Error(error) => error.unquoted()
      Damaged(_) => damage_to(file)
      Distrust(distrust) => report.distrust_reason(distrust)
    }
  }

  none
}

// An atlas holds what the loader made of the roads, so while they stand, they needn't be loaded.
fn give_directions(roads: cli.File, order: Order, options: Routing) {
  // A comparison only answers from an atlas that it has just audited.
  claim before Job.run_by_atlas(_, _, _) {
    not options.compare or last atlas_maker.judge returned :true_atlas
  }

  // Given landmarks, the plain router only answers without a warning if the roads suit no atlas.
  claim before Job.run_by_router(_, _, _) {
    options.landmarks is none
      or Log.line called
      or last atlas_maker.suits returned false
      or last atlas_maker.can_hold returned false
  }

  var opened = options.landmarks.map(file => open_landmarks(file))
  if opened is some(:source(source))
      and not options.compare
      and roads_file.skim_file(roads.path()) is some(skim)
      and Job { order, second_opinion: none }.run_by_atlas(source, skim) {
    return
  }

  loaded = load_roads(roads)
  job = Job { order, second_opinion: if options.compare { loaded.old_router } else { none } }

  // With the loader's network at hand, nothing in an atlas has to be taken on trust.
  if options.landmarks is some(file) and opened is some(:source(source)) {
    match atlas_maker.judge(source, loaded) {
      :true_atlas => if job.run_by_atlas(source, loaded.skim) { return }
      :false_atlas => opened = :unreadable(damage_to(file))
      :something_else => {}
    }
  }

  var router = Router.new(loaded.old_router.network())
  work = order.look_up(router)

  // Dispatch still needs its routes if the landmarks are no use, so that's only a warning.
  if options.landmarks is some(file) and opened is some(landmarks) {
    if try_to_steer(edit router, file, landmarks) is some(reason) {
      Log.line(
        "directions: searching without landmarks until prepare is run again: {system.unquoted_line(reason)}"
      )
    } else if atlas_maker.suits(loaded) and atlas_maker.can_hold(Layout.fetch(loaded.old_router)) {
      Log.line("directions: searching slowly until prepare is run again")
    }
  }

  job.run_by_router(router, work)
}

// Reads standard input if there's no path.
fn read_list(path: Path?) -> List<u8> {
  io.reader_or_stdin(path).read_all() catch e { fail bad_input(e.unquoted()) }
}

fn route_batch(roads: cli.File, trips_file: cli.FileOrDash, options: Routing) {
  // The trips are read first, so that a road that's closed while they're being typed is avoided.
  contents = read_list(trips_file.path())
  cores.use_huge_pages()
  give_directions(roads, :trips(:batch(contents)), options)
}

fn assign_calls(roads: cli.File, fleet: cli.File, calls: cli.FileOrDash, options: Routing) {
  lists = Lists { fleet: read_list(fleet.path()), calls: read_list(calls.path()) }
  cores.use_huge_pages()
  give_directions(roads, :calls(lists), options)
}

fn run(command: Command) {
  // A run gives at most one warning.
  claim Log.line.calls.size <= 1

  {
    match command {
      :check(roads) => check(roads)
      :prepare(roads, options) => prepare(roads, options.out)
      :route(roads, from, to, options) => give_directions(roads, :trips(:one(from, to)), options)
      :batch(roads, trips_file, options) => route_batch(roads, trips_file, options)
      :assign(roads, fleet, calls, options) => assign_calls(roads, fleet, calls, options)
    }
  } catch BadRequest(bad) {
    fail bad_input(bad.message)
  }
}

fn main() -> u8 {
  options = cli.read<Options>("directions") catch e { return cli.report(e) }
  run(options.command) catch e {
    return io.report(e.trouble.exit_code, "directions: {system.unquoted_line(e.message)}")
  }

  0
}
