// Puts the voyages of all services together, ship by ship. Every output is drawn from the result.
import ./itinerary { Conflict, Itinerary, Visit }
import ./plan { Mistake, Plan, ServiceId, ShipId }
import ./units
import ./voyages { Call, Voyage }
import ./berth

pub data Schedule {
  itineraries: List<Itinerary>,  // One for each of the plan's ships, in the same order.
}

// Schedules every voyage that's due to begin by `horizon`, or fails if a ship couldn't sail them.
pub fn build(plan: Plan, horizon: Moment) -> Schedule {
  var by_ship = List.filled(plan.ships.size, List<Voyage>())
  for id: ServiceId, service in plan.services {
    expanded = voyages.expand(plan, id, horizon) catch berth.PastCalendar(_) {
      fail Mistake { message: "{service.code} runs past the year 9999" }
    }

    for voyage in take expanded { by_ship[Int(voyage.ship)].push(voyage) }
  }

  var itineraries = List<Itinerary>()
  for ship: ShipId, _ in plan.ships { itineraries.push(follow(plan, ship, by_ship[Int(ship)])) }
  Schedule { itineraries }
}

// A ship finishes one voyage before it begins another.
fn follow(plan: Plan, ship: ShipId, assigned: [Voyage]) -> Itinerary {
  track = assigned.sorted_by(voyage => voyage.calls[0].arrival).flat_map(voyage => voyage.calls)
  var route = Itinerary(ship, plan.ships[ship].top_speed)
  for index, call in track {
    visit = if index > 0 {
      passage(plan, track[index - 1], call)
    } else {
      Visit { call, miles: 0, has_cargo: false }
    }

    route.add(visit) catch conflict { fail explain(plan, conflict, visit) }
  }

  route
}

// Works out how a ship comes from one call to its next.
fn passage(plan: Plan, from: Call, to: Call) -> Visit {
  miles = leg_miles(plan, from, to)
    else fail Mistake { message: "{plan.ships[to.ship].code} sails on two services" }
  Visit { call: to, miles, has_cargo: true }
}

// Returns the leg's length, or none unless `to` is next as the ship goes on around the same loop.
fn leg_miles(plan: Plan, from: Call, to: Call) -> units.Miles? {
  service = plan.services[from.service]
  next = if from.number < service.rotation.size {
    (from.voyage, from.number + 1)
  } else {
    (from.voyage + service.ships.size, 1)
  }

  if to.service != from.service or (to.voyage, to.number) != next { return none }
  service.rotation[from.number - 1].miles
}

fn explain(plan: Plan, conflict: Conflict, visit: Visit) -> Mistake {
  ship = plan.ships[visit.call.ship]
  message = match conflict {
    :overlap(from) =>
      "{ship.code} would be in two places at once: {describe(plan, from, visit.call)}"
    :too_slow(from) => {
      speed = units.needed_speed(visit.miles, visit.call.arrival - from.departure)
      "{ship.code} would need {speed} kn for {visit.miles} nm, but its top speed is "
        + "{ship.top_speed} kn: {describe(plan, from, visit.call)}"
    }
  }

  Mistake { message }
}

fn describe(plan: Plan, from: Call, to: Call) -> Text {
  "it leaves {place(plan, from, from.departure)}, and is due at {place(plan, to, to.arrival)}"
}

fn place(plan: Plan, call: Call, moment: Moment) -> Text {
  port = plan.ports[call.port]
  service = plan.services[call.service]
  "{port.code} on {port.clock.format("%F %R %:z", moment)} ({service.code} {call.voyage})"
}
