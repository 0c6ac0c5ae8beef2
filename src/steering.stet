// Gives the plain router its landmarks, and warns if `prepare` would make the run quicker.
import io
import ./atlas_file { Damaged, Source }
import ./atlas_maker { Verdict }
import ./evidence { Parts }
import ./guide { Distrust }
import ./inputs { LandmarksFile }
import ./landmarks { Landmarks }
import ./layout { Layout }
import ./recall
import ./report
import ./roads_file { Loaded }
import ./router { Router }

// Dispatch still needs its routes if the landmarks are no use, so that's only a warning. `verdict`
// is what the audit made of the file.
pub fn steer_or_warn(
  edit router: Router,
  loaded: Loaded,
  landmarks: LandmarksFile?,
  verdict: Verdict,
) {
  file = landmarks else return
  if try_to_steer(edit router, file, verdict) is some(reason) {
    Log.line(report.unsteered_warning(reason))
  } else if atlas_maker.suits(loaded) and atlas_maker.can_hold(Layout.fetch(loaded.old_router)) {
    Log.line(report.slow_warning())
  }
}

// Returns why the landmarks are no use, if they aren't.
fn try_to_steer(edit router: Router, file: LandmarksFile, verdict: Verdict) -> Text? {
  source = match file.opened {
    :source(source) => source
    :unreadable(reason) => return reason
  }

  if verdict is :false_atlas { return report.damage_reason(file.name) }
  router.steer_by(read_landmarks(source)) catch e {
    return match e {
      io.Error(error) => error.unquoted()
      Damaged(_) => report.damage_reason(file.name)
      Distrust(distrust) => report.distrust_reason(distrust)
    }
  }

  none
}

fn read_landmarks(source: Source) -> Landmarks {
  if source.read_contents() is some(contents) {
    return recall.landmarks_in(Parts.read(source, contents))
  }

  source.decode_whole<Landmarks>()
}
