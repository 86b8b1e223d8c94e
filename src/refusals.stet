// The words in which a plan is refused, when it was read but its ships couldn't sail it.
import ./itinerary { Visit }
import ./plan { Mistake, Plan, Service }
import ./units
import ./voyages { Call }

pub fn too_long(service: Service) -> Mistake {
  Mistake { message: "{service.code} runs past the year 9999" }
}

pub fn two_places(plan: Plan, from: Call, to: Call) -> Mistake {
  ship = plan.ships[to.ship]
  Mistake { message: "{ship.code} would be in two places at once: {describe(plan, from, to)}" }
}

pub fn too_slow(plan: Plan, from: Call, to: Visit) -> Mistake {
  ship = plan.ships[from.ship]
  speed = units.needed_speed(to.miles, to.call.arrival - from.window.departure)
  var message = "{ship.code} would need {speed} kn for {to.miles} nm, but its top speed is "
    + "{ship.top_speed} kn: {describe(plan, from, to.call)}"
  if to.is_added_up {
    message += ". Those miles were added up past each port that it skips. A line "
      + "{distance_line(plan, from, to.call)} would give the direct miles"
  }

  Mistake { message }
}

// The plan doesn't say how far it is from one call to the other.
pub fn unknown_miles(plan: Plan, from: Call, to: Call) -> Mistake {
  // If she's due before she can leave, no distance would help.
  if to.arrival <= from.window.departure { return two_places(plan, from, to) }

  Mistake {
    message: "{plan.ships[to.ship].code} needs a line {distance_line(plan, from, to)}: "
      + describe(plan, from, to),
  }
}

fn distance_line(plan: Plan, from: Call, to: Call) -> Text {
  "\"distance {plan.ports[from.port].code} {plan.ports[to.port].code} … nm\""
}

// Lateness never gets a leg refused, so this has the ship leave at her window's end.
fn describe(plan: Plan, from: Call, to: Call) -> Text {
  leaves = from.window.departure
  "it leaves {place(plan, from, leaves)}, and is due at {place(plan, to, to.arrival)}"
}

fn place(plan: Plan, call: Call, moment: Moment) -> Text {
  port = plan.ports[call.port]
  service = plan.services[call.service]
  "{port.code} on {port.clock.format("%F %R %:z", moment)} ({service.code} {call.voyage})"
}
