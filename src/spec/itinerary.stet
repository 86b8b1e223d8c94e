// The rules on lateness, as the claims state them. Times here are exact counts of microseconds.
part of itinerary

spec fn in_reach(leaves: Moment, to: Visit, speed: Speed) -> Bool {
  at_sea = to.call.arrival.micros() - leaves.micros()
  at_sea > 0 and units.covers(at_sea, speed, to.miles)
}

// A ship that leaves after her window's end arrives when she gets there, or when the call is due if
// that's later. She's no further past its window's opening than she left late, if her top speed
// allows that.
spec fn unrounded_arrival(from: Call, to: Visit, recovery: Speed, top: Speed) -> Int {
  due = due_micros(to.call)
  left_late = from.departure.micros() - from.window.departure.micros()
  gets_there = from.departure.micros() + units.passage_micros(to.miles, recovery)
  holds_ground = to.call.window.arrival.micros() + left_late
  soonest = from.departure.micros() + units.passage_micros(to.miles, top)
  if left_late > 0 { max(due, min(gets_there, max(holds_ground, soonest))) } else { due }
}

// At an hourly port, an arrival that's past due moves to the nearest hour, or to when it's due if
// that hour isn't later. If she couldn't be there by then at her top speed, it moves to the next
// hour.
spec fn arrives_by_rules(from: Call, to: Visit, port: Port, recovery: Speed, top: Speed) -> Bool {
  due = due_micros(to.call)
  unrounded = unrounded_arrival(from, to, recovery, top)
  if not port.is_hourly or unrounded == due { return to.call.arrival.micros() == unrounded }
  any hour: Moment {
    rounded = if hour.micros() > due { hour.micros() } else { due }
    at_sea = rounded - from.departure.micros()
    hourly.is_nearest_hour(port.clock, unrounded, hour)
      and if at_sea > 0 and units.covers(at_sea, top, to.miles) {
        to.call.arrival.micros() == rounded
      } else {
        hourly.is_next_hour(port.clock, unrounded, to.call.arrival)
      }
  }
}

spec fn due_micros(call: Call) -> Int { call.window.arrival.micros() + call.delay.micros() }

spec fn can_be_booked(call: Call, port: Port) -> Bool {
  not (port.is_hourly and call.is_past_due()) or hourly.is_on_hour(port.clock, call.arrival)
}

// Only a carried call has a cause, which is the latest earlier one that could be.
spec fn has_right_cause(visits: [Visit], index: Int) -> Bool {
  visit = visits.get(index) else return false
  at = visit.cause else return not visit.call.is_past_due()
  visit.call.is_past_due()
    and at < index
    and could_be_cause(visits[at].call)
    and every i in at + 1..index { not could_be_cause(visits[i].call) }
}

spec fn could_be_cause(call: Call) -> Bool {
  call.hold > 0s or (call.delay > 0s and not call.is_past_due())
}

// If a leg can be sailed from its window's end, no lateness makes it need more than the top speed.
proof fn stays_in_reach(from: Call, to: Visit, port: Port, recovery: Speed, top: Speed) {
  require recovery <= top, arrives_by_rules(from, to, port, recovery, top)
  require units.covers(allowed_micros(from, to.call), top, to.miles)
  claim units.covers(to.call.arrival.micros() - from.departure.micros(), top, to.miles)
}

spec fn allowed_micros(from: Call, to: Call) -> Int {
  due_micros(to) - from.window.departure.micros()
}
