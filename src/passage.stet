// How a ship gets from one call that she makes to the next: the miles, and whether cargo stays
// aboard.
import ./itinerary { Itinerary, Visit }
import ./plan { Plan, PortId }
import ./refusals
import ./units
import ./voyages { Call }

part spec/passage

// Works out how a ship comes from the first of these calls to the last, skipping those between.
pub fn visit_after(plan: Plan, calls: [Call]) -> Visit {
  proved require calls.size >= 2, every call in calls { call.as_due() == call }
  claim if succeeds {
    result.passed == calls[1..calls.size - 1]
      and result.call == calls[calls.size - 1]
      and result.cause is none
  }

  spec planned = way_between(plan, calls[0], calls[1..calls.size - 1], calls[calls.size - 1])
  claim if succeeds {
    result.miles == planned_miles(plan, planned) and result.has_cargo == is_laden(plan, planned)
  }

  // A distance is asked for only if the plan has no way to tell it.
  claim fails == (planned_miles(plan, planned) is none)

  from = calls[0]
  to = calls[calls.size - 1]
  skipped = calls[1..calls.size - 1]
  way = way_past(plan, from, skipped, to)
  if way.size == 2 and leg_miles(plan, from, to) is some(leg) {
    return Visit { call: to, miles: leg, has_cargo: true, passed: proof_only(skipped) }
  }

  direct = direct_miles(plan, from, to)
  miles = direct else miles_past(plan, way) else fail refusals.unknown_miles(plan, from, to)
  keeps_to_loop = every i in 1..way.size { leg_miles(plan, way[i - 1], way[i]) is not none }
  Visit {
    call: to,
    miles,
    is_added_up: direct is none,
    has_cargo: keeps_to_loop or brings_cargo_home(plan, way),
    passed: proof_only(skipped),
  }
}

// Returns the calls that a passage goes by. A ship doesn't leave her loop for an idle voyage.
fn way_past(plan: Plan, from: Call, skipped: [Call], to: Call) -> List<Call> {
  claim result == way_between(plan, from, skipped, to)

  passed = skipped.filter(call => {
    call.service == from.service or not plan.services[call.service].is_idle(call.voyage)
  })

  [from] + passed + [to]
}

// Whether a ship that leaves her loop for another service takes its cargo to its first port. If she
// skips a closing call, she has to be there sooner than it would have opened.
fn brings_cargo_home(plan: Plan, calls: [Call]) -> Bool {
  proved require calls.size >= 2
  claim result == is_homeward(plan, calls)

  from = calls[0]
  to = calls[calls.size - 1]
  joins_at_first_port(plan, from, to)
    and not from.is_closing(plan)
    and every i in 1..calls.size - 1 {
      not calls[i].is_closing(plan) or to.window.arrival < calls[i].window.arrival
    }
}

// Whether `to` is on another service, at the first port of the loop that the ship is leaving.
fn joins_at_first_port(plan: Plan, from: Call, to: Call) -> Bool {
  to.service != from.service and to.port == plan.services[from.service].rotation[0].port
}

// Without a distance line, a loop's last leg gives the way home, to another service's call.
fn direct_miles(plan: Plan, from: Call, to: Call) -> units.Miles? {
  claim result == straight_miles(plan, from, to)

  if plan.distance(from.port, to.port) is some(miles) { return miles }
  rotation = plan.services[from.service].rotation
  if from.number != rotation.size or not joins_at_first_port(plan, from, to) { return none }
  rotation[rotation.size - 1].miles
}

// Without a direct distance, a ship is taken to sail past each port that it skips.
fn miles_past(plan: Plan, calls: [Call]) -> Int? {
  proved require calls.size >= 1
  claim result == miles_along(plan, calls)

  var total = 0
  for i in 1..calls.size {
    from = calls[i - 1]
    to = calls[i]
    total += try (leg_miles(plan, from, to) else direct_miles(plan, from, to))
  }

  total
}

// Returns the leg's length, or none unless `to` is next as the ship goes on around the same loop.
fn leg_miles(plan: Plan, from: Call, to: Call) -> units.Miles? {
  claim result == loop_leg(plan, from, to)

  if to.service != from.service or from.is_closing(plan) { return none }
  service = plan.services[from.service]
  continues = to.voyage == from.voyage and to.number == from.number + 1
  comes_around = from.number == service.rotation.size and to.number == 1
  if continues or comes_around { service.rotation[from.number - 1].miles } else { none }
}
