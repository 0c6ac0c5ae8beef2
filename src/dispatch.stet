// Picks the router that answers a request: an atlas if there's a true one of today's roads, and
// otherwise the plain router.
import cli
import ./atlas_maker { Verdict }
import ./by_atlas
import ./by_plain_router
import ./inputs { LandmarksFile, load_roads }
import ./old_router { OldRouter }
import ./request { Request }
import ./roads_file

// With `compare`, the old router is asked too.
pub fn answer(request: Request, roads: cli.File, landmarks_path: cli.File?, compare: Bool) {
  // A comparison only answers from an atlas that it has just audited.
  claim before by_atlas.try_to_answer(_, _, _, _) {
    not compare or last atlas_maker.judge returned :true_atlas
  }

  // Given landmarks, the plain router only answers without a warning if the roads suit no atlas.
  claim before by_plain_router.print_route(_, _, _) { landmarks_path is none or owes_no_warning() }
  claim before by_plain_router.print_batch(_, _, _) { landmarks_path is none or owes_no_warning() }
  claim before by_plain_router.print_calls(_, _, _) { landmarks_path is none or owes_no_warning() }

  landmarks = landmarks_path.map(path => LandmarksFile.open(path))

  // An atlas holds what the loader made of the roads, so while they stand, they needn't be loaded.
  if not compare
      and landmarks?.opened is some(:source(source))
      and roads_file.skim_file(roads.path()) is some(skim)
      and by_atlas.try_to_answer(request, source, skim, none) {
    return
  }

  loaded = load_roads(roads)
  second_opinion: read OldRouter? = if compare { loaded.old_router } else { none }

  // With the loader's network at hand, nothing in an atlas has to be taken on trust.
  var verdict = Verdict.something_else
  if landmarks?.opened is some(:source(source)) {
    verdict = atlas_maker.judge(source, loaded)
    if verdict is :true_atlas
        and by_atlas.try_to_answer(request, source, loaded.skim, second_opinion) {
      return
    }
  }

  by_plain_router.answer(request, loaded, landmarks, verdict, second_opinion)
}

// The run has given its warning, or has found that `prepare` would save no atlas.
spec fn owes_no_warning() -> Bool {
  Log.line called
    or last atlas_maker.suits returned false
    or last atlas_maker.can_hold returned false
}
