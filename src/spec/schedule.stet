// What it means for a schedule to follow its plan, as the claims state it.
part of schedule

// A call that's made is in its ship's itinerary, and any other is among the dropped ones.
pub spec fn Schedule.has(self, call: Call) -> Bool {
  if call.status is not :made { return @dropped.has(call) }
  @itineraries.get(Int(call.ship)) is some(route) and route.has(call)
}

// Every call here is one that the plan has, with the plan's ship, port, times and status.
pub spec fn Schedule.is_planned(self, plan: Plan) -> Bool {
  (every route in @itineraries { route.is_planned(plan) })
    and every call in @dropped { call.is_planned(plan) and call.status is not :made }
}

// No plan is accepted that has a ship in two places. This speaks of the plan's calls alone, so it
// holds however the itineraries are put together.
pub proof fn never_in_two_places(plan: Plan, horizon: Moment, a: Call, b: Call) {
  require a.is_planned_by(plan, horizon), b.is_planned_by(plan, horizon)
  require a != b, a.ship == b.ship, a.status is :made, b.status is :made
  claim if build(plan, horizon) returns _ { a.departure < b.arrival or b.departure < a.arrival }
}

spec fn are_planned(plan: Plan, by_ship: [List<Voyage>], dropped: [Call]) -> Bool {
  (every own in by_ship {
    every voyage in own { voyage.is_planned(plan) }
  }) and every call in dropped { call.is_planned(plan) and call.status is not :made }
}

spec fn is_assigned(by_ship: [List<Voyage>], dropped: [Call], call: Call) -> Bool {
  if call.status is not :made { return dropped.has(call) }
  by_ship.get(Int(call.ship)) is some(own) and any_has(own, call)
}

spec fn makes_all(route: Itinerary, assigned: [Voyage]) -> Bool {
  every call: Call {
    if call.status is :made and any_has(assigned, call) { route.has(call) }
  }
}
