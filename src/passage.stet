// How a ship gets from one call that she makes to the next: the miles, and whether cargo stays
// aboard. Both depend on her *way*, which is those two calls with the skipped ones between them.
//
// A function here that's called `x` is proved to agree with `x_by_rule` in spec/passage.stet. They
// look alike, but share no code, so that one slip can't change both.
import ./itinerary { Itinerary, Visit }
import ./plan { Plan, PortId }
import ./refusals
import ./units { Miles }
import ./voyages { Call }

part spec/passage

type Mileage { miles: Int, is_added_up: Bool = false }

// Returns a ship's visit to the last of these calls. She comes from the first, and skips the rest.
pub fn visit_after(plan: Plan, calls: [Call]) -> Visit {
  proved require calls.size >= 2, every call in calls { call.as_due() == call }
  claim if succeeds {
    result.passed == calls[1..calls.size - 1]
      and result.call == calls[calls.size - 1]
      and result.cause is none
  }

  spec planned =
    way_between_by_rule(plan, calls[0], calls[1..calls.size - 1], calls[calls.size - 1])
  claim if succeeds {
    result.miles == mileage_by_rule(plan, planned)
      and result.has_cargo == is_laden_by_rule(plan, planned)
  }

  // A distance is asked for only if the plan has no way to tell it.
  claim fails == (mileage_by_rule(plan, planned) is none)

  (from, to) = (calls[0], calls[calls.size - 1])
  skipped = calls[1..calls.size - 1]
  way = way_between(plan, from, skipped, to)
  Mileage { miles, is_added_up } =
    mileage(plan, way) else fail refusals.unknown_miles(plan, from, to)
  Visit {
    call: to,
    miles,
    is_added_up,
    has_cargo: is_laden(plan, way),
    passed: proof_only(skipped),
  }
}

// A ship doesn't leave her loop for an idle voyage, so its calls aren't on her way.
fn way_between(plan: Plan, from: Call, skipped: [Call], to: Call) -> List<Call> {
  claim result == way_between_by_rule(plan, from, skipped, to)

  passed = skipped.filter(call => {
    call.service == from.service or not plan.services[call.service].is_idle(call.voyage)
  })

  [from] + passed + [to]
}

// There are three sources of miles, and the first that has an answer wins.
fn mileage(plan: Plan, way: [Call]) -> Mileage? {
  proved require way.size >= 2
  claim result?.miles == mileage_by_rule(plan, way)

  (from, to) = (way[0], way[way.size - 1])
  if way.size == 2 and leg_miles(plan, from, to) is some(miles) { return Mileage { miles } }
  if direct_miles(plan, from, to) is some(miles) { return Mileage { miles } }
  if added_up_miles(plan, way) is some(miles) { return Mileage { miles, is_added_up: true } }
  none
}

// Returns the leg's length, or none unless `to` is next as the ship goes on around the same loop.
fn leg_miles(plan: Plan, from: Call, to: Call) -> Miles? {
  claim result == leg_miles_by_rule(plan, from, to)

  if to.service != from.service or from.is_discharge_only(plan) { return none }
  service = plan.services[from.service]
  continues = to.voyage == from.voyage and to.number == from.number + 1
  comes_around = from.number == service.rotation.size and to.number == 1
  if continues or comes_around { service.rotation[from.number - 1].miles } else { none }
}

// Without a distance line, a loop's last leg gives the way home, to another service's call.
fn direct_miles(plan: Plan, from: Call, to: Call) -> Miles? {
  claim result == direct_miles_by_rule(plan, from, to)

  if plan.distance(from.port, to.port) is some(miles) { return miles }
  rotation = plan.services[from.service].rotation
  if from.number != rotation.size or not is_handover(plan, from, to) { return none }
  rotation[rotation.size - 1].miles
}

// Takes the ship past each port that she skips.
fn added_up_miles(plan: Plan, way: [Call]) -> Int? {
  proved require way.size >= 1
  claim result == added_up_miles_by_rule(plan, way)

  var total = 0
  for i in 1..way.size {
    (from, to) = (way[i - 1], way[i])
    total += try (leg_miles(plan, from, to) else direct_miles(plan, from, to))
  }

  total
}

// Whether cargo stays aboard all the way.
fn is_laden(plan: Plan, way: [Call]) -> Bool {
  proved require way.size >= 2
  claim result == is_laden_by_rule(plan, way)

  is_on_loop(plan, way) or is_homeward(plan, way)
}

fn is_on_loop(plan: Plan, way: [Call]) -> Bool {
  claim result == is_on_loop_by_rule(plan, way)

  every i in 1..way.size { leg_miles(plan, way[i - 1], way[i]) is not none }
}

// Whether a ship that leaves her loop for another service takes its cargo to its first port. If she
// skips a "discharge only" call, she has to be there sooner than it would have opened.
fn is_homeward(plan: Plan, way: [Call]) -> Bool {
  proved require way.size >= 2
  claim result == is_homeward_by_rule(plan, way)

  (from, to) = (way[0], way[way.size - 1])
  is_handover(plan, from, to) and not from.is_discharge_only(plan) and every i in 1..way.size - 1 {
    not way[i].is_discharge_only(plan) or to.window.arrival < way[i].window.arrival
  }
}

// Whether `to` is on another service, at the first port of the loop that the ship is leaving.
fn is_handover(plan: Plan, from: Call, to: Call) -> Bool {
  claim result == is_handover_by_rule(plan, from, to)

  to.service != from.service and to.port == plan.services[from.service].rotation[0].port
}
