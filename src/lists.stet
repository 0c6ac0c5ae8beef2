// The rules for the lines of the three lists: the trips, the fleet and the calls.
//
// In all three, a line is blank, a comment that begins with #, or an entry. The first mistake
// refuses the whole list, and no line may have anything in it that could hide the next.
//
// The trips differ on purpose in two ways, both because their entries have no names:
// - `#1 4` is a trip that's been commented out, but `#1042 van 3` could be a call that's meant to
//   be served. So only the fleet and the calls refuse # and a digit.
// - A byte-order mark in the middle of joined lists would become an invisible part of a name, so
//   the fleet and the calls ignore one on any line. It just makes a trip malformed.
import ./line_breaks { find_unusual_break, has_unusual_break, unusual_break_problem }
import ./network { JunctionIndex }

pub table ListKind | has_names: Bool | form: Str {
  trips            | false           | "the numbers of two junctions"
  fleet            | true            | "NAME KIND JUNCTION, and perhaps by ROAD and free SECONDS"
  calls            | true            | "NAME KIND JUNCTION, and perhaps within SECONDS and then JUNCTION"
}

// Lines are numbered from 1.
pub data Line { list: ListKind, number: Int, text: [u8] }

pub data BadRequest { message: Text }

// Passes on each line that has an entry, in order.
pub fn each_entry<E>(text: [u8], list: ListKind, handle: fn(Line) fails E) {
  var number = 0
  for whole in text.split('\n') {
    number += 1
    line = Line { list, number, text: without_marks(whole, list, number) }
    line.check()
    if not line.is_blank() and not line.is_comment() { handle(line) }
  }
}

const byte_order_mark = "\u{feff}"
const indent = ascii_set(" \t\r")

// The trips may begin with a mark, or with two.
const most_leading_marks = 2

fn without_marks(line: [u8], list: ListKind, number: Int) -> [u8] {
  var rest = line
  if list.has_names {
    // A joined list's mark comes after any blanks that the list before it ended with.
    while rest.trim_start_chars(indent).strip_prefix(byte_order_mark) is some(after) {
      rest = after
    }
  } else if number == 1 {
    for _ in 0..most_leading_marks { rest = rest.strip_prefix(byte_order_mark) else rest }
  }

  rest
}

fn Line.is_blank(self) -> Bool { @text.utf8() is some(text) and text.is_blank() }

fn Line.is_comment(self) -> Bool { @text.trim_start().starts_with("#") }

// Refuses a line that could be hiding an entry, even if it looks like a comment.
fn Line.check(self) {
  claim if succeeds { not has_unusual_break(@text) }

  if find_unusual_break(@text) is not none { fail @mistake(unusual_break_problem) }
  if @text.trim().has('\r') and not @is_blank() {
    fail @mistake("the line has a carriage return in it")
  }

  if @list.has_names and @text.trim_start() is ['#', '0'..='9', ..] {
    fail @mistake("a name can't begin with #")
  }
}

pub fn Line.mistake(self, problem: Str) -> BadRequest {
  BadRequest { message: "line {@number} of the {@list.name}: {problem}" }
}

pub fn Line.malformed(self) -> BadRequest { @mistake("expected {@list.form}") }

pub fn no_junction(number: Int) -> Text { "there's no junction {number}" }

// `find` looks up a junction by its number.
pub fn Line.junction<E>(
  self,
  number: Int,
  find: fn(Int) -> JunctionIndex? fails E,
) -> JunctionIndex {
  find(number) else fail @mistake(no_junction(number))
}
