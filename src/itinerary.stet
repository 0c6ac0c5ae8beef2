// A route in the terms that people use, which needs no Network, and the check that it has to pass
// before it's shown. It's route.stet's check, for roads that come from an atlas.
import ./layout { Label }

// These are all numbers, and not positions.
pub data Ban { via: Int, to_road: Int }

// One road, as it would be driven from `from` to `to`, with the turns that are banned after it.
pub data Leg {
  road: Label,
  from: Label,
  to: Label,
  seconds: u32,
  goes_forward: Bool,
  goes_backward: Bool,
  bans: [Ban],
}

// The same road, driven the other way.
pub fn Leg.turned(self) -> Leg {
  from self

  Leg { ..self, from: @to, to: @from, goes_forward: @goes_backward, goes_backward: @goes_forward }
}

pub fn Leg.is_open(self, closed: Set<Int>) -> Bool {
  @goes_forward and not closed.has(@road.number)
}

// `junction` is a number, and not a position.
pub fn Leg.leads_into(self, junction: Int) -> Bool {
  (@goes_forward and @to.number == junction) or (@goes_backward and @from.number == junction)
}

// Whether a driver who has come by this road mustn't turn into the next at that junction.
pub fn Leg.bans_turn(self, via: Label, next: Leg) -> Bool {
  @bans.has(Ban { via: via.number, to_road: next.road.number })
}

// The time along some legs, between the junctions at two positions. It's none if the way is closed
// or one-way against the driver.
pub spec fn time_between(legs: [Leg], closed: Set<Int>, from: Int, to: Int) -> Int? {
  opaque

  claim if result is some(seconds) {
    seconds >= 0 and 0 <= min(from, to) and max(from, to) <= legs.size
  }

  (low, high) = (min(from, to), max(from, to))
  if low < 0 or high > legs.size { return none }
  is_clear = every i in low..high {
    not closed.has(legs[i].road.number)
      and if from < to { legs[i].goes_forward } else { legs[i].goes_backward }
  }

  if is_clear { legs[low..high].sum(leg => Int(leg.seconds)) } else { none }
}

pub fn time_along(legs: [Leg], closed: Set<Int>, from: Size, to: Size) -> Int? {
  require from <= legs.size, to <= legs.size
  claim result == time_between(legs, closed, from, to)

  var seconds = 0
  for i in min(from, to)..max(from, to) {
    leg = legs[i]
    may_drive = if from < to { leg.goes_forward } else { leg.goes_backward }
    if not may_drive or closed.has(leg.road.number) { return none }
    seconds += leg.seconds
  }

  seconds
}

pub proof fn one_leg(legs: [Leg], closed: Set<Int>, at: Int) {
  require 0 <= at < legs.size, not closed.has(legs[at].road.number)
  claim if legs[at].goes_forward { time_between(legs, closed, at, at + 1) == legs[at].seconds }
  claim if legs[at].goes_backward { time_between(legs, closed, at + 1, at) == legs[at].seconds }
}

// Going by way of a third position is no quicker.
pub proof fn no_quicker_by_way_of(legs: [Leg], closed: Set<Int>, from: Int, via: Int, to: Int) {
  spec (first, second) =
    (time_between(legs, closed, from, via), time_between(legs, closed, via, to))

  require first is not none, second is not none

  claim time_between(legs, closed, from, to) is some(direct)
    and direct <= (first else 0) + (second else 0)
}

pub spec fn is_legal(closed: Set<Int>, from: Int, to: Int, legs: [Leg]) -> Bool {
  if legs.size == 0 { return from == to }
  legs[0].from.number == from
    and legs[legs.size - 1].to.number == to
    and (every i in 0..legs.size { legs[i].goes_forward and not closed.has(legs[i].road.number) })
    and every i in 1..legs.size {
      legs[i - 1].to.number == legs[i].from.number
        and not legs[i - 1].bans.has(Ban { via: legs[i].from.number, to_road: legs[i].road.number })
    }
}

// The fields are read-only, so the only way to get an Itinerary is to pass the check.
pub type Itinerary { pub readonly legs: List<Leg>, pub readonly seconds: Int }

// `closed` has the numbers of the closed roads, and `from` and `to` are junctions' numbers.
pub fn Itinerary.checked(closed: Set<Int>, from: Int, to: Int, take legs: List<Leg>) -> Itinerary? {
  claim (result is not none) == is_legal(closed, from, to, old legs)
  claim if result is some(itinerary) {
    itinerary.legs == old legs and itinerary.seconds == itinerary.legs.sum(leg => Int(leg.seconds))
  }

  var at = from, seconds = 0
  for i, leg in legs {
    invariant at == if i == 0 { from } else { legs[i - 1].to.number }
    invariant i == 0 or legs[0].from.number == from

    if leg.from.number != at or not leg.is_open(closed) { return none }
    if i > 0 and legs[i - 1].bans.has(Ban { via: at, to_road: leg.road.number }) { return none }
    at = leg.to.number
    seconds += leg.seconds
  }

  if at == to { Itinerary { legs, seconds } } else { none }
}
