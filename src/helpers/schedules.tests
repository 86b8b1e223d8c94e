// Schedules a plan without running the command, and shows what its ships do.
import ../parser
import ../schedule { Schedule }
import ../units
import ./times { moment }

pub fn march(text: Str) -> Schedule {
  schedule.build(parser.parse(text), moment("2027-03-31T00:00:00Z"))
}

// Shows a ship's visits as voyage.number, with the miles between them. An empty ship's are in
// brackets.
pub fn track_of(ship: Int, text: Str) -> Text {
  steps = march(text).itineraries[ship].visits.map(visit => {
    miles = if visit.has_cargo { "{visit.miles}" } else { "({visit.miles})" }
    "{miles} {visit.call.voyage}.{visit.call.number}"
  })

  steps.join(" ")
}

pub fn complaint(text: Str) -> Text {
  _ = march(text) catch e { return e.message }
  "accepted"
}

// Shows each call that a ship is late for as voyage.number, with the hours since its window opened.
pub fn lateness_of(ship: Int, text: Str) -> List<Text> {
  late = march(text).itineraries[ship].visits
    .map(visit => visit.call)
    .filter(call => call.lateness() > 0s)
  late.map(call => "{call.voyage}.{call.number} {units.hours_text(call.lateness())}")
}
