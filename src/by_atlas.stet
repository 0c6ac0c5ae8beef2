// Answers a request from an atlas, reading only the parts that the request can need.
import io
import ./assign { Shift }
import ./atlas { Atlas, Unread, already_read }
import ./atlas_file { Damaged, Source }
import ./navigator { Navigator }
import ./old_router { OldRouter }
import ./report
import ./request { Request }
import ./route { Trip }
import ./sheets { Sheet, print_sheets }
import ./skim { Skim }
import ./trips { parse_trips, trip_between }

// Returns false, having printed nothing, unless the source is a sound atlas of the skimmed roads.
pub fn try_to_answer(
  request: Request,
  source: Source,
  skim: Skim,
  second_opinion: read OldRouter?,
) -> Bool {
  {
    contents = source.read_contents() else return false
    var atlas = Atlas.for_roads(source, contents, skim) else return false
    match request {
      :route(from, to) => {
        trip = trip_between(from, to, number => {
          atlas.reading_as_needed(source, partial => partial.find_junction(number))
        })

        print_route(edit atlas, source, trip, second_opinion)
      }
      :batch(text) => {
        atlas.read_for_trips(source)
        batch = parse_trips(text, number => already_read(() => atlas.find_junction(number)))
        print_batch(atlas, batch, second_opinion)
      }
      :assign(fleet, calls) => {
        atlas.read_all(source)
        Shift.parse(fleet, calls, :atlas(atlas)).run(:atlas(atlas), second_opinion)
      }
    }
  } catch e {
    match e {
      Damaged(_) | io.Error(_) => return false
      else => fail e
    }
  }

  true
}

// The search stops at each part that it lacks, and goes on once that has been read.
fn print_route(edit atlas: Atlas, source: Source, trip: Trip, second_opinion: read OldRouter?) {
  var navigator = Navigator.new(atlas)
  loop {
    var sheet = Sheet {}
    add_trip(edit sheet, atlas, edit navigator, trip, second_opinion) catch Unread(part) {
      navigator.read(edit atlas, source, part)
      continue
    }

    return sheet.print_alone()
  }
}

fn print_batch(atlas: Atlas, batch: [Trip], second_opinion: read OldRouter?) {
  print_sheets(batch, 16, second_opinion is not none, trips => already_read(() => {
    var navigator = Navigator.new(atlas), sheet = Sheet {}
    for trip in trips {
      add_trip(edit sheet, atlas, edit navigator, trip, second_opinion)
      sheet.add_blank_line()
    }

    sheet
  }))
}

fn add_trip(
  edit sheet: Sheet,
  atlas: Atlas,
  edit navigator: Navigator,
  trip: Trip,
  second_opinion: read OldRouter?,
) {
  proved require navigator.suits(atlas)
  claim navigator.suits(atlas)

  found = navigator.answer(atlas, trip)
  report.add_from_line(edit sheet.text, :printable(found.from), :printable(found.to))
  if found.itinerary is some(itinerary) { report.add_leg_lines(edit sheet.text, itinerary.legs, 1) }
  sheet.add_result(trip, found.itinerary?.seconds, found.examined, second_opinion)
}
