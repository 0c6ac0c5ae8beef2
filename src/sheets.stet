// Gathers either router's directions for `route` and `batch`, compares them with the old router's
// times, and prints them in order.
import cores
import ./old_router { OldRouter }
import ./report { Totals }
import ./route { Trip }
import ./trouble { fail_on_disagreement, print }

// What's to be printed for some trips.
pub data Sheet { text: List<u8> = [], totals: Totals = Totals {} }

// Adds what follows a trip's steps. `second_opinion` is the old router, if it's to be asked too.
pub fn Sheet.add_result(
  edit self,
  trip: Trip,
  seconds: Int?,
  examined: Size,
  second_opinion: read OldRouter?,
) {
  @text.extend(report.result_line(seconds, examined))
  @totals.trips += 1
  @totals.examined += examined
  if second_opinion is some(old_router) {
    old_answer = old_router.search(trip)
    @text.extend(report.comparison(seconds, old_answer))
    @totals.old_examined += old_answer.examined
    @totals.disagreements += Int(not report.agrees(seconds, old_answer))
  }
}

// A batch has one after each trip.
pub fn Sheet.add_blank_line(edit self) { @text.push('\n') }

pub fn Sheet.print_alone(self) {
  print(@text)
  fail_on_disagreement(@totals.disagreements)
}

// Shares a batch's trips among the cores, a sheet at a time, and ends with their totals.
pub inline fn print_sheets(
  trips: [Trip],
  per_sheet: Size,
  is_compared: Bool,
  make_sheet: concurrent fn([Trip]) -> Sheet,
) {
  totals = cores.fold(
    List.filled_by(trips.size.ceil_div(per_sheet), k => k),
    :in_order,
    Totals {},
    k => make_sheet(trips.chunk_up_to(k, per_sheet)),
    (edit so_far, take sheet) => {
      print(sheet.text)
      so_far.add(sheet.totals)
    },
  )

  print(report.summary(totals, is_compared))
  fail_on_disagreement(totals.disagreements)
}
