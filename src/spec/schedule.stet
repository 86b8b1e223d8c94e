// What it means for a schedule to follow its plan, as the claims state it.
part of schedule

// A call that's made is in its ship's itinerary, and any other is among the dropped ones.
pub spec fn Schedule.has(self, call: Call) -> Bool {
  if call.status is not :made { return @dropped.has(call) }
  @itineraries.get(Int(call.ship)) is some(route) and route.has(call)
}

// Whether it has this call, which may be later than it's due if it's made.
pub spec fn Schedule.keeps(self, due: Call) -> Bool {
  if due.status is not :made { return @dropped.has(due) }
  @itineraries.get(Int(due.ship)) is some(route) and route.makes(due)
}

// Every call here is one that the plan has, with the plan's ship, port, due times and status. Only
// one that's made takes lateness. The miles that a ship's speed is checked against are the plan's
// too.
pub spec fn Schedule.is_planned(self, plan: Plan) -> Bool {
  (every i, route in @itineraries {
    Int(route.ship) == i and route.is_planned(plan) and has_planned_legs(plan, route)
  }) and every call in @dropped { call.is_planned(plan) and call.status is not :made }
}

// No accepted plan has a ship in two places. Any two calls that the plan has her make are both
// scheduled, and however late they are, one ends before the other begins.
pub proof fn never_in_two_places(plan: Plan, horizon: Moment, a: Call, b: Call) {
  require a.is_planned_by(plan, horizon), b.is_planned_by(plan, horizon)
  require a != b, a.ship == b.ship, a.status is :made, b.status is :made
  claim if build(plan, horizon) returns dated {
    any x: Call {
      any y: Call {
        dated.has(x)
          and x.as_due() == a
          and dated.has(y)
          and y.as_due() == b
          and (x.departure < y.arrival or y.departure < x.arrival)
      }
    }
  }
}

// The calls that a ship comes by, whether or not it stops.
spec fn course(visits: [Visit]) -> [Call] {
  visits.flat_map(visit => visit.passed + [visit.call.as_due()])
}

spec fn are_planned(plan: Plan, by_ship: [List<Voyage>], dropped: [Call]) -> Bool {
  are_own = every ship, own in by_ship {
    every voyage in own {
      voyage.is_planned(plan)
        and Int(voyage.ship) == ship
        and voyage.calls[0].status is not :canceled
    }
  }

  are_own and every call in dropped { call.is_planned(plan) and call.status is not :made }
}

// A skipped call is in both places, since its ship still sails past it.
spec fn is_assigned(by_ship: [List<Voyage>], dropped: [Call], call: Call) -> Bool {
  (call.status is :made or dropped.has(call))
    and (call.status is :canceled
      or (by_ship.get(Int(call.ship)) is some(own) and any_has(own, call)))
}

spec fn makes_all(route: Itinerary, track: [Call]) -> Bool {
  every call in track {
    if call.status is :made { route.makes(call) }
  }
}

proof fn copies_add_up(own: [Voyage]) {
  claim every call: Call {
    copies(own.flat_map(voyage => voyage.calls), call) == copies_among(own, call)
  }

  if own.size > 0 { copies_add_up(own[..own.size - 1]) }
}
