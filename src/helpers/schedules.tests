// Schedules a plan without running the command, and shows what its ships do.
import ../itinerary { Itinerary }
import ../parser
import ../schedule { Schedule }
import ../units
import ../voyages { Call }
import ./times { moment }

pub const end_of_march: Moment = moment("2027-03-31T00:00:00Z")

pub fn march(text: Str) -> Schedule { schedule.build(parser.parse(text), end_of_march) }

// Shows a ship's visits as voyage.number, with the miles between them. An empty ship's are in
// brackets.
pub fn track_of(ship: Int, text: Str) -> Text {
  steps = march(text).itineraries[ship].visits.map(visit => {
    miles = if visit.has_cargo { "{visit.miles}" } else { "({visit.miles})" }
    "{miles} {visit.call.voyage}.{visit.call.number}"
  })

  steps.join(" ")
}

pub fn complaint(text: Str) -> Text {
  _ = march(text) catch e { return e.message }
  "accepted"
}

// Shows each call that a ship is late for as voyage.number, with the hours since its window opened.
pub fn lateness_of(ship: Int, text: Str) -> List<Text> {
  late = march(text).itineraries[ship].visits
    .map(visit => visit.call)
    .filter(call => call.lateness() > 0s)
  late.map(call => "{call.voyage}.{call.number} {units.hours_text(call.lateness())}")
}

pub fn legs(route: Itinerary) -> List<(Int, Int, Size, Bool)> {
  route.visits.map(visit => (visit.call.voyage, visit.call.number, visit.miles, visit.has_cargo))
}

// Checks that only this call and its ship's later ones have moved, and none of them earlier.
pub fn check_knock_on(before: Schedule, after: Schedule, named: (Int, Int, Int)) {
  expect after.dropped.size == before.dropped.size
  for i, call in after.dropped {
    expect call == before.dropped[i] or numbers_of(call) == named
  }

  for ship, route in after.itineraries {
    expect legs(route) == legs(before.itineraries[ship])
    var may_move = false
    for i, visit in route.visits {
      was = before.itineraries[ship].visits[i].call
      if numbers_of(was) == named { may_move = true }
      expect may_move or visit.call == was
      expect visit.call.arrival >= was.arrival and visit.call.departure >= was.departure
    }
  }
}

fn numbers_of(call: Call) -> (Int, Int, Int) { (Int(call.service), call.voyage, call.number) }
