// The rules on a passage's miles and cargo, as the claims state them.
part of passage

// Each visit has the plan's miles from the one before, by way of its ship's skipped calls. Cargo
// stays aboard just if the ship keeps to her loop, or brings it home to another service's call.
pub spec fn has_planned_legs(plan: Plan, route: Itinerary) -> Bool {
  every i in 1..route.visits.size {
    is_planned_leg(plan, route.visits[i - 1].call, route.visits[i])
  }
}

pub spec fn is_planned_leg(plan: Plan, from: Call, to: Visit) -> Bool {
  opaque
  way = way_between_by_rule(plan, from.as_due(), to.passed, to.call.as_due())
  to.miles == mileage_by_rule(plan, way)
    and to.has_cargo == is_laden_by_rule(plan, way)
    and every call in to.passed {
      call.is_planned(plan) and call.ship == to.call.ship and call.status is :skipped
    }
}

// A voyage with every call skipped counts for nothing, unless it's on the service that the ship
// comes from.
spec fn way_between_by_rule(plan: Plan, from: Call, skipped: [Call], to: Call) -> [Call] {
  [from] + skipped.filter(call => call.service == from.service or not is_idle(plan, call)) + [to]
}

spec fn is_idle(plan: Plan, call: Call) -> Bool {
  service = plan.services.get(Int(call.service)) else return false
  service.makes_no_call(call.voyage)
}

// A loop's own leg comes first, then the direct miles, and last the way past each skipped port.
spec fn mileage_by_rule(plan: Plan, way: [Call]) -> Int? {
  (from, to) = (try way.first(), try way.last())
  if way.size == 2 and leg_miles_by_rule(plan, from, to) is some(leg) { return leg }
  if direct_miles_by_rule(plan, from, to) is some(direct) { return direct }
  added_up_miles_by_rule(plan, way)
}

// A leg leads to its voyage's next call. The last leg also leads to the start of any voyage of that
// loop. No leg leaves a "discharge only" call.
spec fn leg_miles_by_rule(plan: Plan, from: Call, to: Call) -> Miles? {
  service = try plan.services.get(Int(from.service))
  if to.service != from.service or not 1 <= from.number <= service.rotation.size { return none }
  is_next = if to.number == 1 {
    from.number == service.rotation.size
  } else {
    to.voyage == from.voyage and to.number == from.number + 1
  }

  if is_next { service.rotation[from.number - 1].miles } else { none }
}

// Without a distance line, a loop's last leg leads to another service's call at its first port.
spec fn direct_miles_by_rule(plan: Plan, from: Call, to: Call) -> Miles? {
  if plan.given_distance(from.port, to.port) is some(miles) { return miles }
  service = try plan.services.get(Int(from.service))
  if from.number != service.rotation.size or not is_handover_by_rule(plan, from, to) { return none }
  service.rotation[service.rotation.size - 1].miles
}

spec fn added_up_miles_by_rule(plan: Plan, way: [Call]) -> Int? {
  claim (result is none) == any i in 1..way.size { step_miles(plan, way[i - 1], way[i]) is none }

  if way.size < 2 { return 0 }
  before = try added_up_miles_by_rule(plan, way[..way.size - 1])
  before + try step_miles(plan, way[way.size - 2], way[way.size - 1])
}

spec fn step_miles(plan: Plan, from: Call, to: Call) -> Miles? {
  leg_miles_by_rule(plan, from, to) else direct_miles_by_rule(plan, from, to)
}

spec fn is_laden_by_rule(plan: Plan, way: [Call]) -> Bool {
  is_on_loop_by_rule(plan, way) or is_homeward_by_rule(plan, way)
}

spec fn is_on_loop_by_rule(plan: Plan, way: [Call]) -> Bool {
  every i in 1..way.size { leg_miles_by_rule(plan, way[i - 1], way[i]) is not none }
}

// The way ends in a handover. It doesn't begin at a "discharge only" call, and passes one only if
// that would have opened later.
spec fn is_homeward_by_rule(plan: Plan, way: [Call]) -> Bool {
  from = way.first() else return false
  to = way.last() else return false
  is_handover_by_rule(plan, from, to)
    and is_in_rotation(plan, from)
    and every i in 1..way.size - 1 {
      is_in_rotation(plan, way[i]) or to.window.arrival < way[i].window.arrival
    }
}

// `to` is another service's call, at the first port of the loop that the ship is leaving.
spec fn is_handover_by_rule(plan: Plan, from: Call, to: Call) -> Bool {
  service = plan.services.get(Int(from.service)) else return false
  to.service != from.service and to.port == service.rotation[0].port
}

// Any call but a "discharge only" one.
spec fn is_in_rotation(plan: Plan, call: Call) -> Bool {
  plan.services.get(Int(call.service)) is some(service) and call.number <= service.rotation.size
}

// Whether `sea` could be the true distances between ports: no detour is shorter than going direct,
// and none of the plan's legs or distance lines is too short.
pub spec fn could_be_true(plan: Plan, sea: fn(PortId, PortId) -> Int) -> Bool {
  has_no_shortcuts = every a: PortId {
    every b: PortId {
      every c: PortId { sea(a, c) <= sea(a, b) + sea(b, c) }
    }
  }

  fits_distances = every a: PortId {
    every b: PortId {
      if plan.given_distance(a, b) is some(miles) { sea(a, b) <= miles }
    }
  }

  fits_legs = every service in plan.services {
    every i, stop in service.rotation {
      sea(stop.port, (service.rotation.get(i + 1) else service.rotation[0]).port) <= stop.miles
    }
  }

  has_no_shortcuts and fits_distances and fits_legs
}

// If the planners' own figures aren't too short, no skip or change of service makes a passage seem
// shorter than it is, which would let a ship pass that's too slow.
pub proof fn miles_are_never_too_few(
  plan: Plan,
  sea: fn(PortId, PortId) -> Int,
  from: Call,
  to: Visit,
) {
  require could_be_true(plan, sea)
  require from.follows(plan), to.call.follows(plan), is_planned_leg(plan, from, to)
  claim to.miles >= sea(from.port, to.call.port)

  way_is_long_enough(
    plan,
    sea,
    way_between_by_rule(plan, from.as_due(), to.passed, to.call.as_due()),
  )
}

proof fn way_is_long_enough(plan: Plan, sea: fn(PortId, PortId) -> Int, way: [Call]) {
  require could_be_true(plan, sea), way.size >= 1, every call in way { call.is_planned(plan) }
  claim if added_up_miles_by_rule(plan, way) is some(miles) {
    miles >= sea(way[0].port, way[way.size - 1].port)
  }

  if way.size >= 2 {
    way_is_long_enough(plan, sea, way[..way.size - 1])
    step_is_long_enough(plan, sea, way[way.size - 2], way[way.size - 1])
  }
}

proof fn step_is_long_enough(plan: Plan, sea: fn(PortId, PortId) -> Int, from: Call, to: Call) {
  require could_be_true(plan, sea), from.is_planned(plan), to.is_planned(plan)
  claim if step_miles(plan, from, to) is some(miles) { miles >= sea(from.port, to.port) }
}

// The first call isn't a "discharge only" one, and the second is of its service or at its loop's
// first port.
pub spec fn ends_on_loop_or_at_home(plan: Plan, from: Call, to: Call) -> Bool {
  is_in_rotation(plan, from) and (to.service == from.service or is_handover_by_rule(plan, from, to))
}

// Cargo comes off on its own service, or at another's call at its loop's first port. It isn't
// loaded at a call that's only for discharging.
pub proof fn rides_end_on_loop_or_at_home(plan: Plan, route: Itinerary, to: Int) {
  require has_planned_legs(plan, route)
  claim every from in 0..to {
    if route.carries(from, to) {
      ends_on_loop_or_at_home(plan, route.visits[from].call, route.visits[to].call)
    }
  }

  if 0 < to < route.visits.size {
    rides_end_on_loop_or_at_home(plan, route, to - 1)
    (last, next) = (route.visits[to - 1], route.visits[to])
    loop_has_one_service(
      plan,
      way_between_by_rule(plan, last.call.as_due(), next.passed, next.call.as_due()),
    )
  }
}

proof fn loop_has_one_service(plan: Plan, way: [Call]) {
  require way.size >= 2
  claim if is_on_loop_by_rule(plan, way) {
    is_in_rotation(plan, way[0]) and way[way.size - 1].service == way[0].service
  }

  if way.size > 2 { loop_has_one_service(plan, way[..way.size - 1]) }
}
