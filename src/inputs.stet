// Opens the files that the command line names. Trouble with the roads or a list refuses the run,
// but trouble with the landmarks is only kept, for a warning.
import cli
import io
import ./atlas_file { Source }
import ./old_router { BadLine }
import ./roads_file { Loaded }
import ./trouble { bad_input }

pub fn load_roads(file: cli.File) -> Loaded {
  roads_file.load(file.path()) catch e {
    match e {
      io.Error(error) => fail bad_input(error.unquoted())
      BadLine(bad) => fail bad_input("{file}: line {bad.line_number}: {bad.problem}")
    }
  }
}

// Reads standard input if there's no path.
pub fn read_list(path: Path?) -> List<u8> {
  io.reader_or_stdin(path).read_all() catch e { fail bad_input(e.unquoted()) }
}

// It may hold plain landmarks or an atlas.
pub data LandmarksFile { name: Text, opened: Opened }

// The file's contents, or why it couldn't be opened.
pub type Opened = source(Source) | unreadable(Text)

pub fn LandmarksFile.open(file: cli.File) -> LandmarksFile {
  opened = Opened.source(Source.open(file.path())) catch e { Opened.unreadable(e.unquoted()) }
  LandmarksFile { name: "{file}", opened }
}
