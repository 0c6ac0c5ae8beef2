// Answers a request by either router, and prints the directions in order.
import cores
import io
import ./assign { Lists, Shift }
import ./atlas { Atlas, Unread, already_read }
import ./atlas_file { Damaged, Source }
import ./finder { Finder }
import ./navigator { Navigator }
import ./old_router { OldRouter }
import ./report { Totals }
import ./route { Trip }
import ./router { Router }
import ./skim { Skim }
import ./trips { Request }
import ./trouble { Failure, print }

// What a command was asked for.
pub type Order = trips(Request) | calls(Lists)

// The same, once its junctions and roads have been looked up.
pub type Work = trips(List<Trip>) | calls(Shift)

pub fn Order.look_up(self, router: Router) -> Work {
  match self {
    :trips(request) => :trips(request.trips(number => router.network.find_junction(number)))
    :calls(lists) => :calls(lists.parse(Finder.of(router)))
  }
}

// `second_opinion` is the old router, if the travel times are to be compared with its.
pub data Job { order: read Order, second_opinion: read OldRouter? }

// What's to be printed for some trips.
data Sheet { text: List<u8> = [], totals: Totals = Totals {} }

// Adds what follows a trip's steps. A batch has a blank line after each.
fn Job.end_trip(self, edit sheet: Sheet, trip: Trip, seconds: Int?, examined: Size) {
  sheet.text.extend(report.result_line(seconds, examined))
  sheet.totals.trips += 1
  sheet.totals.examined += examined
  if @second_opinion is some(old_router) {
    old_answer = old_router.search(trip)
    sheet.text.extend(report.comparison(seconds, old_answer))
    sheet.totals.old_examined += old_answer.examined
    sheet.totals.disagreements += Int(not report.agrees(seconds, old_answer))
  }

  if @order is :trips(:batch(_)) { sheet.text.push('\n') }
}

// Shares the trips among the cores, a sheet at a time.
inline fn print_sheets(
  trips: [Trip],
  per_sheet: Size,
  answer: concurrent fn([Trip]) -> Sheet,
) -> Totals {
  cores.fold(
    List.filled_by(trips.size.ceil_div(per_sheet), k => k),
    :in_order,
    Totals {},
    k => answer(trips.chunk_up_to(k, per_sheet)),
    (edit totals, take sheet) => {
      print(sheet.text)
      totals.add(sheet.totals)
    },
  )
}

fn Job.finish(self, totals: Totals) {
  if @order is :trips(:batch(_)) { print(report.summary(totals, @second_opinion is not none)) }
  if totals.disagreements > 0 {
    fail Failure { trouble: :disagreement, message: "the two routers disagree" }
  }
}

pub fn Job.run_by_router(self, router: Router, work: Work) {
  @finish(match work {
    :trips(requested) => @print_trips(router, requested)
    :calls(shift) => @print_calls(Finder.of(router), shift)
  })
}

fn Job.print_calls(self, take finder: Finder, shift: Shift) -> Totals {
  Totals { disagreements: shift.run(finder, @second_opinion) }
}

// A Search takes a while to make, so each is used for many trips.
fn Job.print_trips(self, router: Router, requested: [Trip]) -> Totals {
  print_sheets(requested, 64, trips => {
    var search = router.new_search(), sheet = Sheet {}
    for trip in trips {
      answer = router.answer(trip, edit search)
      network = router.network
      report.add_from_line(
        edit sheet.text,
        report.junction_caption(network, trip.from),
        report.junction_caption(network, trip.to),
      )
      if answer.route is some(route) {
        report.add_step_lines(edit sheet.text, network, route.steps, 1)
      }

      @end_trip(edit sheet, trip, answer.route?.seconds, answer.examined)
    }

    sheet
  })
}

// Returns false, having printed nothing, unless the source is a sound atlas of the skimmed roads.
pub fn Job.run_by_atlas(self, source: Source, skim: Skim) -> Bool {
  totals = {
    contents = source.read_contents() else return false
    var atlas = Atlas.for_roads(source, contents, skim) else return false
    match @order {
      :trips(request) if request is :batch(_) => @print_batch(edit atlas, source, request)
      :trips(request) => @print_one(edit atlas, source, request)
      :calls(lists) => {
        atlas.read_all(source)
        @print_calls(:atlas(atlas), lists.parse(:atlas(atlas)))
      }
    }
  } catch e {
    match e {
      Damaged(_) | io.Error(_) => return false
      else => fail e
    }
  }

  @finish(totals)
  true
}

fn Job.print_one(self, edit atlas: Atlas, source: Source, request: Request) -> Totals {
  requested = request.trips(number => {
    atlas.reading_as_needed(source, partial => partial.find_junction(number))
  })

  var navigator = Navigator.new(atlas)
  loop {
    sheet = @navigate(atlas, edit navigator, requested) catch Unread(part) {
      navigator.read(edit atlas, source, part)
      continue
    }

    print(sheet.text)
    return sheet.totals
  }
}

fn Job.print_batch(self, edit atlas: Atlas, source: Source, request: Request) -> Totals {
  atlas.read_for_trips(source)
  requested = request.trips(number => already_read(() => atlas.find_junction(number)))
  print_sheets(requested, 16, trips => {
    var navigator = Navigator.new(atlas)
    already_read(() => @navigate(atlas, edit navigator, trips))
  })
}

fn Job.navigate(self, atlas: Atlas, edit navigator: Navigator, trips: [Trip]) -> Sheet {
  proved require navigator.suits(atlas)
  claim navigator.suits(atlas)

  var sheet = Sheet {}
  for trip in trips {
    found = navigator.answer(atlas, trip)
    report.add_from_line(edit sheet.text, :printable(found.from), :printable(found.to))
    if found.itinerary is some(itinerary) {
      report.add_leg_lines(edit sheet.text, itinerary.legs, 1)
    }

    @end_trip(edit sheet, trip, found.itinerary?.seconds, found.examined)
  }

  sheet
}
